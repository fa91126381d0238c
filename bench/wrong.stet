// Counts lost and wrong readings, and prints them as the rows of README.md's tables.

import polar { Design }
import /harness/traffic { Mishap, Tally, Traffic }

fn in_words(mishap: Mishap) -> Text {
  match mishap {
    :turns_over(from) => "Signs changed from {from} on"
    :fades(from) => "-4 to 4 from {from} on"
    :ends(from) => "0 from {from} on"
  }
}

fn measure(design: Design, snr: F64, readings: Size, mishap: Mishap? = none) -> Tally {
  Traffic { code: design.code(), signal: :steady(snr), readings, mishap }.send<8>()
}

fn in_decibels(snr: F64) -> Text {
  if snr == -F64.infinity() { "only noise" } else if snr > 0.0 { "+{snr} dB" } else { "{snr} dB" }
}

fn print_markdown(design: Design, snr: F64, cells: [Text]) {
  code = "{design.reading_bytes} bytes in {design.block_bits} bits"
  Console.print("| {code} | {in_decibels(design.snr)} | {in_decibels(snr)} | {cells.join(" | ")} |")
}

fn print_noise(design: Design, snr: F64) {
  Tally { lost, wrong, .. } = measure(design, snr, 1_000_000)
  ratio = if wrong == 0 { "-" } else { ((lost + wrong / 2) / wrong).with_commas() }
  print_markdown(design, snr, [lost.with_commas(), wrong.with_commas(), ratio])
}

fn print_mishap(design: Design, snr: F64, mishap: Mishap) {
  readings = 100_000
  Tally { lost, wrong, .. } = measure(design, snr, readings, mishap)
  shares = [lost, wrong].map(count => "{(100.0 * F64(count) / F64(readings)).to_fixed(1)}%")
  print_markdown(design, snr, [in_words(mishap)] + shares)
}

fn main() {
  meter = Design { block_bits: 256, reading_bytes: 8, snr: -3.0 }
  dense = Design { block_bits: 256, reading_bytes: 18, snr: 0.0 }

  Console.print("| Code | Designed for | Heard at | Lost | Wrong | Lost for each wrong one |")
  for snr in [-3.0, -4.0, -6.0, -F64.infinity()] { print_noise(meter, snr) }
  print_noise(Design { block_bits: 144, reading_bytes: 5, snr: -3.0 }, -3.0)
  for snr in [1.0, 0.0, -1.0] {
    print_noise(Design { block_bits: 80, reading_bytes: 4, snr: 0.0 }, snr)
  }

  Console.print("\n| Code | Designed for | Heard at | Soft values | Lost | Wrong |")
  print_mishap(Design { block_bits: 152, reading_bytes: 12, snr: 2.0 }, 5.0, :turns_over(89))
  print_mishap(meter, 3.0, :turns_over(110))
  print_mishap(dense, 6.0, :fades(197))
  print_mishap(meter, 3.0, :fades(129))
  print_mishap(dense, 6.0, :ends(197))
  print_mishap(dense, 3.0, :ends(199))
}
