// Counts the 8-byte readings that don't come back, at several lengths of block. Each code is
// designed for the signal that it's heard at.

import polar { BlockBits, Design }
import /harness/columns { print_row }
import /harness/traffic { Traffic }

const readings = 100_000

fn percent_failing(block_bits: BlockBits, snr: F64) -> F64 {
  code = Design { block_bits, reading_bytes: 8, snr }.code()
  tally = Traffic { code, signal: :steady(snr), readings }.send<8>()
  100.0 * F64(tally.failed()) / F64(readings)
}

fn main() {
  signals = List.filled_by(8, i => F64(-i))
  print_row(["bits"] + signals.map(snr => "{snr} dB"))
  for bits in [128, 136, 160, 200, 224, 256, 288, 320, 384, 448, 512] {
    print_row(["{bits}"] + signals.map(snr => "{percent_failing(bits, snr).to_fixed(2)}%"))
  }
}
