import codec
import ./code { Code, WrongSize }
import ./decoder { Decoder, Lost }
import ./design { Design }
import ./plain
import ./samples { soft_for }

const meter = Design { block_bits: 256, reading_bytes: 8, snr: -3.0 }

// Returns none if the reading was lost, which has to leave the caller's buffer as it was.
fn read<n>(edit decoder: Decoder<n>, code: Code, soft: [i8]) -> (List<u8>, WayUp)? {
  var reading = List.filled(code.reading_bytes, u8(0xa5))
  way_up = decoder.decode_either_way_up(soft, edit reading) catch Lost(_) {
    expect reading.all(byte => byte == 0xa5)
    return none
  }

  (reading, way_up)
}

// There's no noise, and each value has this size.
fn heard(code: Code, reading: [u8], way_up: WayUp, size: i8 = 32) -> List<i8> {
  zero = if way_up is :upright { size } else { -size }
  soft_for(code, reading, F64.infinity(), 0).map(value => value.sign() * zero)
}

fn expect_both_ways_up<n>(edit decoder: Decoder<n>, code: Code, sent: [u8], size: i8 = 32) {
  for way_up in WayUp.all {
    expect read(edit decoder, code, heard(code, sent, way_up, size)) == (copy sent, way_up)
  }
}

test "a reading comes back either way up, and says which" {
  set_time_limit(120s)
  code = meter.code()
  var single = Decoder<1>(code), decoder = Decoder<8>(code), widest = Decoder<32>(code)
  for size in [i8(1), 32, 127] {
    expect_both_ways_up(edit single, code, "00421337", size)
    expect_both_ways_up(edit decoder, code, "00421337", size)
    expect_both_ways_up(edit widest, code, "00421337", size)
  }
}

test "a receiver that doesn't ask still loses a block that's upside down" {
  set_time_limit(120s)
  code = meter.code()
  var decoder = Decoder<8>(code), reading = [u8(0); 8]
  expect decoder.decode(heard(code, "00421337", :upside_down), edit reading) fails Lost {}
}

test "a block and its complement give the same reading" {
  code = Design { block_bits: 64, reading_bytes: 2, snr: -1.0 }.code()
  var decoder = Decoder<8>(code)
  for (hex, way_up) in [("6b85836d31dfd937", WayUp.upright), ("947a7c92ce2026c8", :upside_down)] {
    block = codec.from_hex(hex) else panic("it's hex")
    soft = plain.bits_of(block).map(bit => i8(32 - 64 * bit))
    expect read(edit decoder, code, soft) == ([0x12, 0x34], way_up)
  }
}

test "a frame comes back upside down from the loudest values, if it's the right size" {
  set_time_limit(120s)
  code = Design { block_bits: 200, reading_bytes: 8, snr: -2.0 }.code()
  var decoder = Decoder<8>(code), reading = [u8(7); 9]
  soft = heard(code, "00421337", :upright).map(value => if value > 0 { i8(-128) } else { 127 })
  expect read(edit decoder, code, soft) == (copy "00421337".bytes, :upside_down)

  expect decoder.decode_either_way_up([32; 256], edit reading[..8]) fails WrongSize {
    expected: 200,
    found: 256,
  }

  expect decoder.decode_either_way_up(soft, edit reading) fails WrongSize { expected: 8, found: 9 }
  expect reading == [7; 9]
}

// Turning a block over changes only the last position of its path.
test "it makes no difference whether the last position is frozen" {
  sparse = Code(List.filled_by(40, at => at >= 24))
  var decoder = Decoder<8>(sparse)
  for byte in 0..256 { expect_both_ways_up(edit decoder, sparse, [u8(byte)]) }

  full = Code(List.filled(40, false))
  decoder = Decoder<8>(full)
  for byte in [u8(0), 0xff] { expect_both_ways_up(edit decoder, full, [byte; 3]) }
}

test "silence and a carrier are lost either way up" {
  set_time_limit(120s)
  code = meter.code()
  var decoder = Decoder<8>(code)
  for value in [i8(32), -32, 0] { expect read(edit decoder, code, [value; 256]) is none }
}
