// Counts lost and wrong readings, and prints them as the rows of README.md's tables.

import polar { Channel, Decoder, Design, Lost }
import random

data Tally { lost: Int = 0, wrong: Int = 0 }

fn measure(design: Design, snr: F64, readings: Size) -> Tally {
  code = design.code()
  var rng = random.new(2), channel = Channel(snr, 3)
  var block = List.filled(code.block_bytes(), u8(0)), soft = List.filled(code.block_bits, i8(0))
  var decoder = Decoder<8>(code), reading = List.filled(code.reading_bytes, u8(0)), tally = Tally {}
  for _ in 0..readings {
    sent = rng.bytes(code.reading_bytes)
    code.encode(sent, edit block)
    channel.send(block, edit soft)
    decoder.decode(soft, edit reading) catch Lost(_) {
      tally.lost += 1
      continue
    }

    if reading != sent { tally.wrong += 1 }
  }

  tally
}

fn in_decibels(snr: F64) -> Text {
  if snr == -F64.infinity() { "only noise" } else if snr > 0.0 { "+{snr} dB" } else { "{snr} dB" }
}

fn print_row(design: Design, snr: F64, cells: [Text]) {
  code = "{design.reading_bytes} bytes in {design.block_bits} bits"
  Console.print("| {code} | {in_decibels(design.snr)} | {in_decibels(snr)} | {cells.join(" | ")} |")
}

fn print_noise(design: Design, snr: F64) {
  Tally { lost, wrong } = measure(design, snr, 1_000_000)
  ratio = if wrong == 0 { "-" } else { ((lost + wrong / 2) / wrong).with_commas() }
  print_row(design, snr, [lost.with_commas(), wrong.with_commas(), ratio])
}

fn main() {
  meter = Design { block_bits: 256, reading_bytes: 8, snr: -3.0 }
  Console.print("| Code | Designed for | Heard at | Lost | Wrong | Lost for each wrong one |")
  for snr in [-3.0, -4.0, -6.0, -F64.infinity()] { print_noise(meter, snr) }
  print_noise(Design { block_bits: 144, reading_bytes: 5, snr: -3.0 }, -3.0)
  for snr in [1.0, 0.0, -1.0] {
    print_noise(Design { block_bits: 80, reading_bytes: 4, snr: 0.0 }, snr)
  }
}
