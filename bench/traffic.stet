// Times a busy receiver's traffic: different readings, heard at all strengths and in no order.

import polar { BlockBits, Design }
import /harness/traffic { Tally, Traffic }

fn measure<n>(block_bits: BlockBits, reading_bytes: Size, readings: Size) {
  start = Clock.monotonic()
  code = Design { block_bits, reading_bytes, snr: -3.0 }.code()
  designing = Clock.monotonic() - start

  Tally { lost, wrong, encoding, decoding } = Traffic { code, signal: :mixed, readings }.send<n>()
  Console.print(
    "{readings} readings in {block_bits} bits with {n} paths: {lost} lost, {wrong} wrong"
  )
  Console.print(
    "  design {designing.ms()} ms, encode {encoding.ms()} ms, decode {decoding.ms()} ms"
  )
}

fn main() {
  measure<8>(256, 8, 1_000_000)
  measure<4>(128, 4, 100_000)
  measure<16>(512, 16, 100_000)
}
