import random { Rng }
import ./code { Code, WrongSize }
import ./design { Design }
import ./plain
import ./receiver { Receiver }
import ./samples {
  Signal, any_code, drawn_code, frame, from_hex, meter, noiseless, partly_heard, punctured_code,
  short, soft_values,
}

fn expect_both_ways_up<n>(edit receiver: Receiver<n>, sent: [u8], size: i8 = 32) {
  for way_up in WayUp.all {
    soft = noiseless(receiver.code, sent, way_up, size)
    expect receiver.decode_either_way_up(soft) == (copy sent, way_up)
  }
}

test "a reading comes back either way up, and says which" {
  set_time_limit(120s)
  code = meter.code()
  var single = Receiver<1>(code), receiver = Receiver<8>(code), widest = Receiver<32>(code)
  for size in [i8(1), 32, 127] {
    expect_both_ways_up(edit single, "00421337", size)
    expect_both_ways_up(edit receiver, "00421337", size)
    expect_both_ways_up(edit widest, "00421337", size)
  }
}

test "a receiver that doesn't ask still loses a block that's upside down" {
  set_time_limit(120s)
  code = meter.code()
  var receiver = Receiver<8>(code)
  expect receiver.decode(noiseless(code, "00421337", :upside_down)) is none
}

test "a block and its complement give the same reading" {
  code = short.code()
  var receiver = Receiver<8>(code)
  for (hex, way_up) in [("6b85836d31dfd937", WayUp.upright), ("947a7c92ce2026c8", :upside_down)] {
    soft = plain.bits_of(from_hex(hex)).map(bit => i8(32 - 64 * bit))
    expect receiver.decode_either_way_up(soft) == ([0x12, 0x34], way_up)
  }
}

test "a frame comes back upside down from the loudest values, if it's the right size" {
  set_time_limit(120s)
  code = frame.code()
  var receiver = Receiver<8>(code), reading = [u8(7); 9]
  soft = noiseless(code, "00421337").map(value => if value > 0 { i8(-128) } else { 127 })
  expect receiver.decode_either_way_up(soft) == (copy "00421337".bytes, :upside_down)

  edit decoder = receiver.decoder
  expect decoder.decode_either_way_up([32; 256], edit reading[..8]) fails WrongSize {
    expected: 200,
    found: 256,
  }

  expect decoder.decode_either_way_up(soft, edit reading) fails WrongSize { expected: 8, found: 9 }
  expect reading == [7; 9]
}

// Turning a block over changes only the last position of its path.
test "a reading comes back either way up, whether or not the last position is frozen" {
  sparse = Code(List.filled_by(40, at => at >= 24))
  var receiver = Receiver<8>(sparse)
  for byte in 0..256 { expect_both_ways_up(edit receiver, [u8(byte)]) }

  full = Code(List.filled(40, false))
  receiver = Receiver<8>(full)
  for byte in [u8(0), 0xff] { expect_both_ways_up(edit receiver, [byte; 3]) }
}

test "silence and a carrier are lost either way up" {
  set_time_limit(120s)
  code = meter.code()
  var receiver = Receiver<8>(code)
  for value in [i8(32), -32, 0] { expect receiver.decode_either_way_up([value; 256]) is none }
}

test "without noise, a reading comes back either way up at every length" {
  set_time_limit(120s)
  var rng = random.new(1)
  for bits in 32..=1024 by 8 {
    code = any_code(edit rng, bits)
    var receiver = Receiver<3>(code)
    expect_both_ways_up(edit receiver, rng.bytes(code.reading_bytes), i8(rng.between(1, 127)))
  }
}

fn negated(soft: [i8]) -> List<i8> {
  soft.map(value => if value == -128 { i8(127) } else { -value })
}

fn turned_over(way_up: WayUp) -> WayUp {
  if way_up is :upright { :upside_down } else { :upright }
}

// Also expects that changing every sign changes only which way up the block is said to be.
fn expect_plain_answer<n>(edit receiver: Receiver<n>, soft: [i8]) {
  answer = receiver.decode_either_way_up(soft)
  expect answer.map(((reading, way_up)) => (plain.bits_of(reading), way_up is :upside_down))
    == plain.answer_either_way_up(receiver.code.frozen, soft, n)
  expect receiver.decode_either_way_up(negated(soft))
    == answer.map(((reading, way_up)) => (reading, turned_over(way_up)))
}

fn expect_plain_answers<n>(edit rng: Rng, code: Code, signal: Signal) {
  var receiver = Receiver<n>(code)
  for kind in [signal, :coarse] {
    soft = soft_values(edit rng, kind, code)
    expect_plain_answer(edit receiver, if rng.chance(0.5) { soft } else { negated(soft) })
  }
}

test "the answer is the likeliest survivor of either way up that passes, for any code and signal" (
  seed: u32,
  is_punctured: Bool,
  signal: Signal,
) {
  set_time_limit(120s)
  var rng = random.new(seed)
  code = if is_punctured { punctured_code(edit rng, 256) } else { drawn_code(edit rng, 256) }
  match rng.below(5) {
    0 => expect_plain_answers<1>(edit rng, code, signal)
    1 => expect_plain_answers<3>(edit rng, code, signal)
    2 => expect_plain_answers<8>(edit rng, code, signal)
    3 => expect_plain_answers<9>(edit rng, code, signal)
    else => expect_plain_answers<32>(edit rng, code, signal)
  }
}

// Each reading is heard at its own strength, one upright and the other upside down.
fn both_at_once(code: Code, up: [u8], up_size: i8, down: [u8], down_size: i8) -> List<i8> {
  (a, b) = (noiseless(code, up, :upright, up_size), noiseless(code, down, :upside_down, down_size))
  List.filled_by(code.block_bits, at => a[at] + b[at])
}

test "if a reading passes each way up, the likelier wins, and in a tie the smaller" {
  (low_size, high_size, winner) = each((i8(51), i8(50), u8(3)), (50, 51, 200), (50, 50, 3))
  code = Design { ..short, reading_bytes: 1, trials: 300 }.code()
  var soft = both_at_once(code, [3], low_size, [200], high_size)

  // Equal sizes cancel wherever the two disagree. One faint value for each keeps it a tie.
  faint = noiseless(code, [3], size: 1)
  if soft.find(0) is some(at) { soft[at] = faint[at] }
  if soft.find(0) is some(at) { soft[at] = -faint[at] }

  var receiver = Receiver<32>(code)
  expect receiver.decode(soft) == [3]
  expect receiver.decode(negated(soft)) == [200]

  way_up: WayUp = if winner == 3 { :upright } else { :upside_down }
  expect receiver.decode_either_way_up(soft) == ([winner], way_up)
  expect_plain_answer(edit receiver, soft)
}

test "a block is lost if one reading, upside down, would sound just like another" {
  code = Design { ..short, reading_bytes: 1, trials: 300 }.code()
  soft = both_at_once(code, [3], 16, [200], 16)
  var receiver = Receiver<32>(code)
  expect receiver.decode_either_way_up(soft) is none
  expect receiver.decode_either_way_up(negated(soft)) is none

  // A receiver that knows its phase can tell them apart.
  expect receiver.decode(soft) == [3]

  // And any one of the unheard bits settles it.
  for (sent, way_up) in [([u8(3)], WayUp.upright), ([200], :upside_down)] {
    for at, value in noiseless(code, sent, way_up) {
      if soft[at] != 0 { continue }
      var told_apart = copy soft
      told_apart[at] = value
      expect receiver.decode_either_way_up(told_apart) == (copy sent, way_up)
    }
  }
}

test "a block of any code is lost if it's one reading upright and another upside down" (
  seed: u32,
  is_punctured: Bool,
) {
  var rng = random.new(seed)
  code = if is_punctured { punctured_code(edit rng, 1024) } else { drawn_code(edit rng, 1024) }
  soft = both_at_once(code, rng.bytes(code.reading_bytes), 16, rng.bytes(code.reading_bytes), 16)
  var receiver = Receiver<8>(code)
  expect receiver.decode_either_way_up(soft) is none
}

test "a reading comes back either way up through a long dropout, if no other fits" {
  set_time_limit(120s)
  code = meter.code()
  var receiver = Receiver<8>(code)
  for (first, last) in [(200, 255), (0, 55), (96, 159)] {
    soft = partly_heard(code, "00421337", at => first <= at <= last)
    expect receiver.decode_either_way_up(soft) == (copy "00421337".bytes, :upright)
    expect receiver.decode_either_way_up(negated(soft)) == (copy "00421337".bytes, :upside_down)
  }
}
