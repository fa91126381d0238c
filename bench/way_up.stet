// Measures what it costs to read blocks either way up. `decode` hears them all upright, and
// `decode_either_way_up` hears the same ones with every second block upside down.

import polar { Design }
import /harness/columns { print_row }
import /harness/traffic { Call, Traffic }

const readings = 1_000_000

fn measure<n>(design: Design, snr: F64) {
  var cells: List<Text> = ["{design.block_bits}", "{design.reading_bytes}", "{n}", "{snr}"]
  for call in Call.all {
    tally = Traffic { code: design.code(), signal: :steady(snr), readings, call }.send<n>()
    micros = F64(tally.decoding.micros()) / F64(readings)
    cells += ["{tally.lost}", "{tally.wrong}", micros.to_fixed(1)]
  }

  print_row(cells)
}

fn main() {
  print_row(["", "", "", "", "upright", "", "", "either way"])
  print_row(["bits", "bytes", "paths", "dB", "lost", "wrong", "µs", "lost", "wrong", "µs"])
  meter = Design { block_bits: 256, reading_bytes: 8, snr: -3.0 }
  for snr in [3.0, -2.0, -3.0, -4.0, -6.0, -F64.infinity()] { measure<8>(meter, snr) }
  measure<1>(meter, -3.0)
  measure<4>(meter, -3.0)
  measure<16>(meter, -3.0)
  measure<32>(meter, -3.0)
  measure<8>(Design { block_bits: 200, reading_bytes: 8, snr: -2.0 }, -2.0)
  measure<8>(Design { block_bits: 64, reading_bytes: 2, snr: -1.0 }, -1.0)
  measure<8>(Design { block_bits: 32, reading_bytes: 2, snr: 4.0 }, 4.0)
}
