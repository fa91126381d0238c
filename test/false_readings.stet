// Noise, a block that's too weak and a bare carrier are seldom taken for a reading.

import polar { Channel, Code, Decoder, Design }
import /harness/checks { ensure, send, test_seed }
import /harness/traffic { Call, only_noise }

// Counts the blocks of a noisy, unmodulated carrier that are taken for a reading.
fn false_alarms(code: Code, snr: F64, blocks: Size) -> Int {
  var channel = Channel(snr, test_seed + 1), decoder = Decoder<8>(code), count = 0
  var soft = List.filled(code.block_bits, i8(0)), reading = List.filled(code.reading_bytes, u8(0))
  carrier = List.filled(code.block_bytes(), u8(0))
  for _ in 0..blocks {
    channel.send(carrier, edit soft)
    if Call.decode.read(edit decoder, soft, edit reading) is not none { count += 1 }
  }

  count
}

fn main() {
  code = Design { block_bits: 256, reading_bytes: 8, snr: -3.0 }.code()

  // Each of 8 paths passes once in 2^16 times, so 1.2 are to be expected.
  ensure(send<8>(code, only_noise, 10_000).wrong <= 6, "noise is seldom taken for a reading")
  buried = send<8>(code, :steady(-6.0), 200_000)
  ensure(2000 * buried.wrong <= buried.lost, "a block that's too weak seldom gives a wrong reading")

  ensure(false_alarms(code, 0.0, 10_000) <= 6, "a bare carrier is seldom taken for a reading")
  short = Design { block_bits: 128, reading_bytes: 4, snr: -3.0 }.code()
  ensure(false_alarms(short, 0.0, 10_000) <= 6, "a carrier seldom passes in a shorter block")

  // In this code, one reading's block is among the carrier's nearest neighbors.
  crowded = Design { block_bits: 128, reading_bytes: 12, snr: 3.0 }.code()
  ensure(false_alarms(crowded, 3.0, 10_000) <= 6, "a carrier seldom passes for a reading near it")
}
