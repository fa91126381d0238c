// Runs the package at its real size, on codes that were designed with the usual number of trials.

import codec
import polar { Channel, Code, Decoder, Design, Lost }
import random

data Outcome { lost: Int = 0, wrong: Int = 0 }
data Unmet { expectation: Text }

// Each block is cut short by `unheard` bits.
fn send<n>(code: Code, snr: F64, readings: Size, unheard: Size = 0) -> Outcome {
  var rng = random.new(5), channel = Channel(snr, 6), decoder = Decoder<n>(code)
  var block = List.filled(code.block_bytes(), u8(0)), soft = List.filled(code.block_bits, i8(0))
  var received = List.filled(code.reading_bytes, u8(0)), outcome = Outcome {}
  for _ in 0..readings {
    sent = rng.bytes(code.reading_bytes)
    code.encode(sent, edit block)
    channel.send(block, edit soft)
    for edit value in soft[soft.size - unheard..] { value = 0 }
    decoder.decode(soft, edit received) catch Lost(_) {
      outcome.lost += 1
      continue
    }

    if received != sent { outcome.wrong += 1 }
  }

  Console.print("{code.block_bits} bits, {n} paths, {snr} dB, {unheard} unheard: {outcome}")
  outcome
}

// Counts the blocks of a noisy, unmodulated carrier that are taken for a reading.
fn false_alarms(code: Code, snr: F64, blocks: Size) -> Int {
  var channel = Channel(snr, 6), decoder = Decoder<8>(code), count = 0
  var soft = List.filled(code.block_bits, i8(0)), received = List.filled(code.reading_bytes, u8(0))
  carrier = List.filled(code.block_bytes(), u8(0))
  for _ in 0..blocks {
    channel.send(carrier, edit soft)
    decoder.decode(soft, edit received) catch Lost(_) { continue }
    count += 1
  }

  count
}

// A 1 for each position that isn't frozen.
fn free_in_hex(code: Code) -> Text {
  var bytes = List.filled(code.block_bytes(), u8(0))
  for at, is_frozen in code.frozen { bytes[at / 8] |= u8(not is_frozen) << (7 - at % 8) }
  codec.hex(bytes)
}

fn ensure(holds: Bool, expectation: Str) {
  if not holds { fail Unmet { expectation } }
}

fn main() {
  code = Design { block_bits: 256, reading_bytes: 8, snr: -3.0 }.code()
  in_service = "0000000000000001000000010001077f000000070017177f01171fff7fffffff"
  ensure(free_in_hex(code) == in_service, "a design gives the code that meters already have")
  ensure(send<8>(code, F64.infinity(), 10_000) == Outcome {}, "without noise, all come back")

  start = Clock.monotonic()
  weak = send<8>(code, -3.0, 10_000)
  ensure(Clock.monotonic() - start < 10s, "ten thousand readings take seconds")
  ensure(weak.lost <= 30 and weak.wrong == 0, "99.7% come back when one bit in six is misheard")
  ensure(
    send<1>(code, -3.0, 10_000).lost > 10 * weak.lost,
    "eight paths lose a tenth of what one does",
  )

  // Each of 8 paths passes once in 2^16 times, so 1.2 are to be expected.
  ensure(send<8>(code, -F64.infinity(), 10_000).wrong <= 6, "noise is seldom taken for a reading")
  buried = send<8>(code, -6.0, 200_000)
  ensure(2000 * buried.wrong <= buried.lost, "a block that's too weak seldom gives a wrong reading")
  short = Design { block_bits: 128, reading_bytes: 4, snr: -3.0 }.code()
  ensure(false_alarms(code, 0.0, 10_000) <= 6, "a bare carrier is seldom taken for one")
  ensure(false_alarms(short, 0.0, 10_000) <= 6, "with a shorter block too")

  // In this code, one reading's block is among the carrier's nearest neighbors.
  crowded = Design { block_bits: 128, reading_bytes: 12, snr: 3.0 }.code()
  ensure(false_alarms(crowded, 3.0, 10_000) <= 6, "and when a reading's block is close to it")

  largest = Design { block_bits: 1024, reading_bytes: 126, snr: 6.0 }.code()
  ensure(send<32>(largest, F64.infinity(), 200) == Outcome {}, "the largest readings come back")

  punctured = Design { block_bits: 1016, reading_bytes: 125, snr: 6.0 }.code()
  ensure(send<32>(punctured, F64.infinity(), 200) == Outcome {}, "in a punctured block too")

  dense = Design { block_bits: 256, reading_bytes: 18, snr: 0.0 }.code()
  cut_short = send<8>(dense, F64.infinity(), 2000, unheard: 59)
  ensure(cut_short == Outcome { lost: 2000 }, "every reading is lost if two would sound the same")

  // The signal is weak, since only a block that the shortcut isn't sure of is searched for twins.
  sparse = Design { block_bits: 1024, reading_bytes: 2, snr: -9.0 }.code()
  half_heard = send<32>(sparse, -7.0, 1000, unheard: 512)
  ensure(half_heard == Outcome {}, "the longest blocks come back through a long dropout")
  mostly_unsent = Design { block_bits: 520, reading_bytes: 2, snr: -6.0 }.code()
  ensure(
    send<32>(mostly_unsent, -3.0, 1000, unheard: 256) == Outcome {},
    "and so do punctured ones",
  )
}
