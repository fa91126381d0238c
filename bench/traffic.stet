// Times a busy receiver's traffic: different readings, heard at all strengths and in no order.

import polar { BlockBits, Channel, Decoder, Design, Lost }
import random { Rng }

// Soft values are made this many blocks at a time, outside the timing.
const batch = 1000

// Seven blocks in ten can be read, two are doubtful, and one is only noise.
fn any_snr(edit rng: Rng) -> F64 {
  match rng.below(10) {
    0..=6 => -3.0 + 6.0 * rng.float()
    7 | 8 => -6.0 + 3.0 * rng.float()
    else => -F64.infinity()
  }
}

fn measure<n>(block_bits: BlockBits, reading_bytes: Size, readings: Size) {
  began = Clock.monotonic()
  code = Design { block_bits, reading_bytes, snr: -3.0 }.code()
  var decoder = Decoder<n>(code), rng = random.new(2)
  designing = Clock.monotonic() - began

  block_bytes = code.block_bytes()
  var blocks = List.filled(batch * block_bytes, u8(0))
  var heard = List.filled(batch * block_bits, i8(0))
  var reading = List.filled(reading_bytes, u8(0))
  var encoding = 0s, decoding = 0s, lost = 0, wrong = 0
  for _ in 0..readings / batch {
    sent = rng.bytes(batch * reading_bytes)
    var start = Clock.monotonic()
    for i in 0..batch {
      code.encode(
        sent[i * reading_bytes..][..reading_bytes],
        edit blocks[i * block_bytes..][..block_bytes],
      )
    }

    encoding += Clock.monotonic() - start
    for i in 0..batch {
      var channel = Channel(any_snr(edit rng), rng.below(1 << 62))
      channel.send(
        blocks[i * block_bytes..][..block_bytes],
        edit heard[i * block_bits..][..block_bits],
      )
    }

    start = Clock.monotonic()
    for i in 0..batch {
      decoder.decode(heard[i * block_bits..][..block_bits], edit reading) catch Lost(_) {
        lost += 1
        continue
      }

      if reading != sent[i * reading_bytes..][..reading_bytes] { wrong += 1 }
    }

    decoding += Clock.monotonic() - start
  }

  Console.print(
    "{readings} readings in {block_bits} bits with {n} paths: {lost} lost, {wrong} wrong"
  )
  Console.print(
    "  design {designing.ms()} ms, encode {encoding.ms()} ms, decode {decoding.ms()} ms"
  )
}

fn main() {
  measure<8>(256, 8, 1_000_000)
  measure<4>(128, 4, 100_000)
  measure<16>(512, 16, 100_000)
}
