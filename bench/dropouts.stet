// Finds the dropout that takes longest to decode, for several sizes of reading in the longest
// block.

import polar { Channel, Decoder, Design }
import random
import /harness/columns { print_row }
import /harness/traffic { Call }

const block_bits = 1024

// A reading of zeros wins every tie, so the list finds it through the longest dropouts, and the
// decoder has to look for twins.
fn measure(reading_bytes: Size) {
  code = Design { block_bits, reading_bytes, snr: -3.0 }.code()
  var decoder = Decoder<8>(code), reading = List.filled(reading_bytes, u8(0))
  var channel = Channel(F64.infinity(), 0), block = [u8(0); block_bits / 8]
  code.encode(reading, edit block)

  in_order = List.filled_by(block_bits, at => at)
  var rng = random.new(1), scattered = copy in_order, slowest = Call.all.map(_ => 0s)
  rng.shuffle(edit scattered)
  for order in [in_order, in_order.reversed(), scattered] {
    var soft = [i8(0); block_bits]
    channel.send(block, edit soft)
    for next in order.chunks(8) {
      for at in next { soft[at] = 0 }
      for call in Call.all {
        time =
          call.time_for_ten_thousand(edit decoder, soft, edit reading, tries: 5, blocks_per_try: 4)
        slowest[Int(call)] = max(slowest[Int(call)], time)
      }
    }
  }

  print_row(["{reading_bytes}"] + slowest.map(time => "{time.ms()} ms"))
}

fn main() {
  Console.print("The longest time for ten thousand blocks:")
  print_row(["bytes", "upright", "either way"])
  for reading_bytes in [2, 8, 16, 24, 32, 48, 64, 72, 80, 88, 96, 112, 126] {
    measure(reading_bytes)
  }
}
