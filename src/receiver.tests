// A decoder for the tests, which returns each answer as a value.

import ./code { Code }
import ./decoder { Decoder, Lost }
import ./way_up { WayUp }

pub data Receiver<n> { code: Code, decoder: Decoder<n> }

pub fn Receiver.new<n>(code: Code) -> Receiver<n> { Receiver { code, decoder: Decoder<n>(code) } }

// Returns none if the block is lost.
pub fn Receiver.decode<n>(edit self, soft: [i8]) -> List<u8>? {
  var reading = List.filled(@code.reading_bytes, untouched)
  @decoder.decode(soft, edit reading) catch Lost(_) {
    expect_untouched(reading)
    return none
  }

  reading
}

pub fn Receiver.decode_either_way_up<n>(edit self, soft: [i8]) -> (List<u8>, WayUp)? {
  var reading = List.filled(@code.reading_bytes, untouched)
  way_up = @decoder.decode_either_way_up(soft, edit reading) catch Lost(_) {
    expect_untouched(reading)
    return none
  }

  (reading, way_up)
}

// Decodes a block by each call. They have to agree, and any reading has to be upright.
pub fn Receiver.decode_by_both_calls<n>(edit self, soft: [i8]) -> List<u8>? {
  answer = @decode(soft)
  expect @decode_either_way_up(soft) == answer.map(reading => (reading, WayUp.upright))
  answer
}

const untouched: u8 = 0xa5

// A lost block has to leave the caller's buffer as it was.
fn expect_untouched(reading: [u8]) { expect reading.all(byte => byte == untouched) }
