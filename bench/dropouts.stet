// Finds the dropout that takes longest to decode, for several sizes of reading in the longest
// block.

import polar { Channel, Decoder, Design, Lost }
import random

const block_bits = 1024

// The quickest of a few tries leaves out whatever else the machine is doing.
fn time_of<E>(decode: fn() fails E) -> Duration fails E {
  var quickest = 1h
  for _ in 0..5 {
    start = Clock.monotonic()
    for _ in 0..4 { decode() }
    quickest = min(quickest, Clock.monotonic() - start)
  }

  quickest * 2500
}

// A reading of zeros wins every tie, so the list finds it through the longest dropouts, and the
// decoder has to look for twins.
fn measure(reading_bytes: Size) {
  code = Design { block_bits, reading_bytes, snr: -3.0 }.code()
  var decoder = Decoder<8>(code), reading = List.filled(reading_bytes, u8(0))
  var channel = Channel(F64.infinity(), 0), block = [u8(0); block_bits / 8]
  code.encode(reading, edit block)

  in_order = List.filled_by(block_bits, at => at)
  var rng = random.new(1), scattered = copy in_order, upright = 0s, either_way = 0s
  rng.shuffle(edit scattered)
  for order in [in_order, in_order.reversed(), scattered] {
    var soft = [i8(0); block_bits]
    channel.send(block, edit soft)
    for next in order.chunks(8) {
      for at in next { soft[at] = 0 }
      upright = max(upright, time_of(() => {
        decoder.decode(soft, edit reading) catch Lost(_) {}
      }))

      either_way = max(either_way, time_of(() => {
        _ = decoder.decode_either_way_up(soft, edit reading) catch Lost(_) { return }
      }))
    }
  }

  print_row(["{reading_bytes}", "{upright.ms()} ms", "{either_way.ms()} ms"])
}

fn print_row(cells: [Text]) {
  Console.print(cells.map(cell => cell.pad_start(12)).join(""))
}

fn main() {
  Console.print("The longest time for ten thousand blocks:")
  print_row(["bytes", "upright", "either way"])
  for reading_bytes in [2, 8, 16, 24, 32, 48, 64, 72, 80, 88, 96, 112, 126] {
    measure(reading_bytes)
  }
}
