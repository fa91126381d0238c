// Measures what it costs to read blocks either way up. `decode` hears them all upright, and
// `decode_either_way_up` hears the same ones with every second block upside down.

import polar { Channel, Decoder, Design, Lost, WayUp }
import random

const blocks = 1_000_000

// Soft values are made this many blocks at a time, outside the timing.
const batch = 1000

// An answer is wrong if its reading is, or the way up that it's said to be.
data Tally { lost: Int = 0, wrong: Int = 0, time: Duration = 0s }

fn Tally.cells(self) -> List<Text> {
  ["{@lost}", "{@wrong}", (F64(@time.micros()) / F64(blocks)).to_fixed(1)]
}

fn measure<n>(design: Design, snr: F64) {
  code = design.code()
  (bits, bytes) = (code.block_bits, code.reading_bytes)
  var rng = random.new(2), channel = Channel(snr, 3), decoder = Decoder<n>(code)
  var block = List.filled(code.block_bytes(), u8(0)), heard = List.filled(batch * bits, i8(0))
  var reading = List.filled(bytes, u8(0)), known = Tally {}, either = Tally {}
  for _ in 0..blocks / batch {
    sent = rng.bytes(batch * bytes)
    for i in 0..batch {
      code.encode(sent[i * bytes..][..bytes], edit block)
      channel.send(block, edit heard[i * bits..][..bits])
    }

    var start = Clock.monotonic()
    for i in 0..batch {
      decoder.decode(heard[i * bits..][..bits], edit reading) catch Lost(_) {
        known.lost += 1
        continue
      }

      if reading != sent[i * bytes..][..bytes] { known.wrong += 1 }
    }

    known.time += Clock.monotonic() - start
    for i in 1..batch by 2 {
      for edit value in heard[i * bits..][..bits] { value = -value }
    }

    start = Clock.monotonic()
    for i in 0..batch {
      way_up = decoder.decode_either_way_up(heard[i * bits..][..bits], edit reading) catch Lost(_) {
        either.lost += 1
        continue
      }

      if reading != sent[i * bytes..][..bytes] or way_up != WayUp.all[i % 2] { either.wrong += 1 }
    }

    either.time += Clock.monotonic() - start
  }

  print_row(["{bits}", "{bytes}", "{n}", "{snr}"] + known.cells() + either.cells())
}

fn print_row(cells: [Text]) {
  Console.print(cells.map(cell => cell.pad_start(10)).join(""))
}

fn main() {
  print_row(["", "", "", "", "upright", "", "", "either way"])
  print_row(["bits", "bytes", "paths", "dB", "lost", "wrong", "µs", "lost", "wrong", "µs"])
  meter = Design { block_bits: 256, reading_bytes: 8, snr: -3.0 }
  for snr in [3.0, -2.0, -3.0, -4.0, -6.0, -F64.infinity()] { measure<8>(meter, snr) }
  measure<1>(meter, -3.0)
  measure<4>(meter, -3.0)
  measure<16>(meter, -3.0)
  measure<32>(meter, -3.0)
  measure<8>(Design { block_bits: 200, reading_bytes: 8, snr: -2.0 }, -2.0)
  measure<8>(Design { block_bits: 64, reading_bytes: 2, snr: -1.0 }, -1.0)
  measure<8>(Design { block_bits: 32, reading_bytes: 2, snr: 4.0 }, 4.0)
}
