// Reads blocks either way up at their real size, with every second one upside down.

import polar { Channel, Code, Decoder, Design, Lost, WayUp }
import random

// An answer is wrong if its reading is, or the way up that it's said to be.
data Outcome { lost: Int = 0, wrong: Int = 0 }
data Unmet { expectation: Text }

// Each block is cut short by `unheard` bits.
fn send<n>(code: Code, snr: F64, readings: Size, unheard: Size = 0) -> Outcome {
  var rng = random.new(5), channel = Channel(snr, 6), decoder = Decoder<n>(code)
  var block = List.filled(code.block_bytes(), u8(0)), soft = List.filled(code.block_bits, i8(0))
  var received = List.filled(code.reading_bytes, u8(0)), outcome = Outcome {}
  for i in 0..readings {
    sent = rng.bytes(code.reading_bytes)
    code.encode(sent, edit block)
    channel.send(block, edit soft)
    for edit value in soft[soft.size - unheard..] { value = 0 }
    way_up = WayUp.all[i % 2]
    if way_up is :upside_down {
      for edit value in soft { value = -value }
    }

    told = decoder.decode_either_way_up(soft, edit received) catch Lost(_) {
      outcome.lost += 1
      continue
    }

    if received != sent or told != way_up { outcome.wrong += 1 }
  }

  Console.print("{code.block_bits} bits, {n} paths, {snr} dB, {unheard} unheard: {outcome}")
  outcome
}

fn ensure(holds: Bool, expectation: Str) {
  if not holds { fail Unmet { expectation } }
}

fn main() {
  code = Design { block_bits: 256, reading_bytes: 8, snr: -3.0 }.code()
  start = Clock.monotonic()
  weak = send<8>(code, -3.0, 10_000)
  ensure(Clock.monotonic() - start < 2s, "ten thousand readings take seconds at most")
  ensure(weak.lost + weak.wrong <= 25, "no more fail than the owner accepts")

  frame = Design { block_bits: 200, reading_bytes: 8, snr: -2.0 }.code()
  framed = send<8>(frame, -2.0, 10_000)
  ensure(framed.lost + framed.wrong <= 80, "nor in a frame of 25 bytes")

  // Each of 8 paths passes twice in 2^16 times, so 49 are to be expected.
  ensure(send<8>(code, -F64.infinity(), 200_000).wrong <= 70, "noise is seldom taken for a reading")
  buried = send<8>(code, -6.0, 200_000)
  ensure(2000 * buried.wrong <= buried.lost, "a block that's too weak seldom gives a wrong reading")

  largest = Code(List.filled(1024, false))
  ensure(send<32>(largest, F64.infinity(), 10_000) == Outcome {}, "the largest readings come back")

  sparse = Design { block_bits: 1016, reading_bytes: 2, snr: -9.0 }.code()
  half_heard = send<32>(sparse, -7.0, 1000, unheard: 500)
  ensure(half_heard == Outcome {}, "long blocks come back through a long dropout")
}
