// Times the decoder on ten thousand readings at a time, and counts how many get through.

import polar { BlockBits, Design }
import /harness/columns { print_row }
import /harness/traffic { Traffic }

fn measure<n>(block_bits: BlockBits, reading_bytes: Size, snr: F64) {
  code = Design { block_bits, reading_bytes, snr }.code()
  tally = Traffic { code, signal: :steady(snr), readings: 10_000 }.send<n>()
  results = [tally.lost, tally.wrong, tally.decoding.ms()].map(number => "{number}")
  print_row(["{block_bits}", "{reading_bytes}", "{n}", "{snr}"] + results)
}

fn main() {
  print_row(["bits", "bytes", "paths", "dB", "lost", "wrong", "ms"])
  for snr in [-20.0, -4.0, -3.0, -2.0, 10.0] { measure<8>(256, 8, snr) }
  measure<1>(256, 8, -3.0)
  measure<4>(256, 8, -3.0)
  measure<16>(256, 8, -3.0)
  measure<32>(256, 8, -3.0)
  measure<8>(128, 4, -2.0)
  measure<32>(1024, 126, 6.0)
}
