// Counts the 8-byte readings that don't come back, at several lengths of block. Each code is
// designed for the signal that it's heard at.

import polar { BlockBits, Channel, Decoder, Design, Lost }
import random

const readings = 100_000

fn percent_failing(block_bits: BlockBits, snr: F64) -> F64 {
  code = Design { block_bits, reading_bytes: 8, snr }.code()
  var rng = random.new(2), channel = Channel(snr, 3), decoder = Decoder<8>(code)
  var block = List.filled(code.block_bytes(), u8(0)), soft = List.filled(block_bits, i8(0))
  var reading = [u8(0); 8], right = 0
  for _ in 0..readings {
    sent = rng.bytes(8)
    code.encode(sent, edit block)
    channel.send(block, edit soft)
    decoder.decode(soft, edit reading) catch Lost(_) { continue }
    if reading == sent { right += 1 }
  }

  100.0 * F64(readings - right) / F64(readings)
}

fn print_row(cells: [Text]) { Console.print(cells.map(cell => cell.pad_start(9)).join("")) }

fn main() {
  signals = List.filled_by(8, i => F64(-i))
  print_row(["bits"] + signals.map(snr => "{snr} dB"))
  for bits in [128, 136, 160, 200, 224, 256, 288, 320, 384, 448, 512] {
    print_row(["{bits}"] + signals.map(snr => "{percent_failing(bits, snr).to_fixed(2)}%"))
  }
}
