// Times the decoder on ten thousand readings at a time, and counts how many get through.

import polar { BlockBits, Channel, Decoder, Design, Lost }
import random

const readings = 10_000

fn measure<n>(block_bits: BlockBits, reading_bytes: Size, snr: F64) {
  code = Design { block_bits, reading_bytes, snr }.code()
  var rng = random.new(2), channel = Channel(snr, 3)
  sent = rng.bytes(readings * reading_bytes)
  var block = List.filled(code.block_bytes(), u8(0))
  var heard = List.filled(readings * block_bits, i8(0))
  for i in 0..readings {
    code.encode(sent[i * reading_bytes..][..reading_bytes], edit block)
    channel.send(block, edit heard[i * block_bits..][..block_bits])
  }

  var decoder = Decoder<n>(code), reading = List.filled(reading_bytes, u8(0))
  var lost = 0, wrong = 0
  start = Clock.monotonic()
  for i in 0..readings {
    decoder.decode(heard[i * block_bits..][..block_bits], edit reading) catch Lost(_) {
      lost += 1
      continue
    }

    if reading != sent[i * reading_bytes..][..reading_bytes] { wrong += 1 }
  }

  elapsed = Clock.monotonic() - start
  print_row([
    "{block_bits}",
    "{reading_bytes}",
    "{n}",
    "{snr}",
    "{lost}",
    "{wrong}",
    "{elapsed.ms()}",
  ])
}

fn print_row(cells: [Text]) { Console.print(cells.map(cell => cell.pad_start(7)).join("")) }

fn main() {
  print_row(["bits", "bytes", "paths", "dB", "lost", "wrong", "ms"])
  for snr in [-20.0, -4.0, -3.0, -2.0, 10.0] { measure<8>(256, 8, snr) }
  measure<1>(256, 8, -3.0)
  measure<4>(256, 8, -3.0)
  measure<16>(256, 8, -3.0)
  measure<32>(256, 8, -3.0)
  measure<8>(128, 4, -2.0)
  measure<32>(1024, 126, 6.0)
}
