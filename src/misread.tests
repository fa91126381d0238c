// Blocks that give a wrong reading, because the same values could have come from that reading's
// block. README.md warns of each kind. The decoder mustn't start to guess which reading was meant.

import codec
import ./code { Code }
import ./decoder { Decoder, Lost }
import ./design { Design }
import ./samples { partly_heard }

fn from_hex(hex: Str) -> List<u8> { codec.from_hex(hex) else panic("it's hex") }

// Returns none if the block is lost. Either way up, the answer has to be the same, and upright.
fn read(code: Code, soft: [i8]) -> List<u8>? {
  var decoder = Decoder<8>(code)
  var reading = List.filled(code.reading_bytes, u8(0)), again = copy reading
  decoder.decode(soft, edit reading) catch Lost(_) {
    expect decoder.decode_either_way_up(soft, edit again) fails Lost {}
    return none
  }

  expect decoder.decode_either_way_up(soft, edit again) == :upright
  expect again == reading
  reading
}

fn clear(code: Code, reading: [u8]) -> List<i8> { partly_heard(code, reading, _ => false) }

fn differences(a: [i8], b: [i8]) -> List<Int> {
  List.filled_by(a.size, at => at).filter(at => a[at] != b[at])
}

test "five misheard bits give another reading, if its block is only eight away" {
  code = Design { block_bits: 80, reading_bytes: 4, snr: 0.0 }.code()
  (sent, other) = (from_hex("00421337"), from_hex("02625137"))
  var soft = clear(code, sent)
  expect differences(soft, clear(code, other)) == [40, 42, 44, 46, 48, 50, 52, 54]

  for at in [40, 42, 44, 46, 48] { soft[at] = -soft[at] }
  expect read(code, soft) == other
}

test "a block that turns over partway can be nearly another reading's" {
  set_time_limit(120s)
  code = Design { block_bits: 152, reading_bytes: 12, snr: 2.0 }.code()
  (sent, other) = (from_hex("0102030405060708090a0b0c"), from_hex("0122030405062f08090a830c"))
  var turned = clear(code, sent)
  for edit value in turned[89..] { value = -value }
  expect differences(turned, clear(code, other)).size == 3
  expect read(code, turned) == other
  expect read(code, partly_heard(code, sent, at => at >= 89)) is none
}

const dense = Design { block_bits: 256, reading_bytes: 18, snr: 0.0 }
const text = "METER-0042 0001336"
const twin = "218554451261f0303432a0a9b03031333337"

test "faint values in place of 0s choose between two readings that begin the same" {
  set_time_limit(120s)
  code = dense.code()
  var soft = partly_heard(code, text, at => at >= 197)
  expect read(code, soft) is none

  for edit value in soft[197..] { value = 1 }
  expect read(code, soft) == from_hex(twin)
}

test "one misheard bit gives another reading, if a block only just tells them apart" {
  set_time_limit(120s)
  code = dense.code()
  var soft = partly_heard(code, text, at => at >= 199)
  expect read(code, soft) == text.bytes

  soft[5] = -soft[5]
  expect read(code, soft) == from_hex(twin)
}
