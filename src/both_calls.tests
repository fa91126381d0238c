// What `decode` and `decode_either_way_up` each make of the same blocks, in one short code.

import ./code { WrongSize }
import ./decoder { Decoder, Lost }
import ./receiver { Receiver }
import ./samples { noiseless, partly_heard, short }

const smaller: List<u8> = [0x12, 0x34]
const larger: List<u8> = [0x1a, 0xb5]

// Where the blocks of those two readings differ.
const differences = [10, 14, 24, 28, 32, 36, 40, 42, 44, 46, 48, 52]

test "-128 outweighs 127 for decode, and ties with it either way up" {
  code = short.code()
  var receiver = Receiver<8>(code), soft = partly_heard(code, larger, at => differences.has(at))
  soft[10] = -128
  soft[14] = 127
  expect receiver.decode(soft) == larger
  expect receiver.decode_either_way_up(soft) == (smaller, :upright)

  soft[10] = -127
  expect receiver.decode_by_both_calls(soft) == smaller
}

// The search for twins changes its kind of row once more than a reading's 16 bits are unheard.
test "both calls need one difference to be heard, whether 16 bits are unheard or 17" {
  code = short.code()
  var receiver = Receiver<8>(code)
  for last in [3, 4] {
    soft = partly_heard(code, smaller, at => at <= last or differences.has(at))
    expect receiver.decode_by_both_calls(soft) is none
  }

  for last in [4, 5] {
    soft = partly_heard(code, smaller, at => at <= last or (at != 10 and differences.has(at)))
    expect receiver.decode_by_both_calls(soft) == smaller
  }
}

test "one decoder takes the two calls in turn, and no block affects the next" {
  code = short.code()
  var receiver = Receiver<8>(code)
  upside_down = noiseless(code, smaller, :upside_down)
  with_twins = partly_heard(code, smaller, at => differences.has(at))
  expect receiver.decode(noiseless(code, larger)) == larger
  expect receiver.decode_either_way_up(upside_down) == (smaller, :upside_down)
  expect receiver.decode(upside_down) is none
  expect receiver.decode_either_way_up(with_twins) is none
  expect receiver.decode(noiseless(code, smaller)) == smaller
}

test "both calls check the size of the block before that of the reading" {
  var decoder = Decoder<8>(short.code()), reading = List.filled(each(2, 3), u8(0))
  expect decoder.decode([32; 63], edit reading) fails WrongSize { expected: 64, found: 63 }
  expect decoder.decode_either_way_up([32; 63], edit reading) fails WrongSize {
    expected: 64,
    found: 63,
  }
}

test "each way that decoding can fail says what went wrong" {
  expect "{WrongSize { expected: 64, found: 63 }}" == "expected a size of 64, and found 63"
  expect "{Lost {}}" == "the reading was lost in the noise"
}
