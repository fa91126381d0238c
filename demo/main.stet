// A meter reports its number and its total from under heavier and heavier covers.

import polar { Channel, Code, Decoder, Design, Lost }

data Reading { meter: u32, liters: u32 }

const reports = 1000

// This is the meter's side.
fn transmit(code: Code, reading: Reading, edit block: [u8]) {
  var bytes = [u8(0); 8]
  bytes.store_be32(0, reading.meter)
  bytes.store_be32(4, reading.liters)
  code.encode(bytes, edit block)
}

// This is the receiver's side. It returns none if the reading was lost.
fn receive(edit decoder: Decoder<8>, soft: [i8]) -> Reading? {
  var bytes = [u8(0); 8]
  decoder.decode(soft, edit bytes) catch Lost(_) { return none }
  Reading { meter: bytes.load_be32(0), liters: bytes.load_be32(4) }
}

fn listen(code: Code, cover: Str, snr: F64) {
  var channel = Channel(snr, seed: 7), decoder = Decoder<8>(code)
  var block = [u8(0); 32], soft = [i8(0); 256], right = 0, lost = 0, wrong = 0
  for hour in 0..reports {
    sent = Reading { meter: 4711, liters: u32(250_000 + 12 * hour) }
    transmit(code, sent, edit block)
    channel.send(block, edit soft)
    match receive(edit decoder, soft) {
      none => lost += 1
      some(reading) => if reading == sent { right += 1 } else { wrong += 1 }
    }
  }

  Console.print("{cover} ({snr} dB): {right} right, {lost} lost, {wrong} wrong")
}

fn main() {
  code = Design { block_bits: 256, reading_bytes: 8, snr: -3.0 }.code()
  listen(code, "plastic lid", 0.0)
  listen(code, "iron cover", -3.0)
  listen(code, "iron cover, flooded", -5.0)
  listen(code, "iron cover, under a truck", -8.0)
}
