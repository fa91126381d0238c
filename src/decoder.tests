import codec
import random { Rng }
import ./code { BlockBits }
import ./design { Design }
import ./plain { Survivor }
import ./receiver { Receiver }
import ./samples {
  Signal, any_code, dense, designed_code, drawn_code, frame, from_hex, meter, noiseless,
  partly_heard, punctured_code, short, soft_for, soft_values,
}

// Blocks without noise.

fn expect_clear_reading(edit rng: Rng, code: Code) {
  reading = rng.bytes(code.reading_bytes)
  soft = noiseless(code, reading)
  var receiver = Receiver<8>(code), single = Receiver<1>(code)
  expect receiver.decode(soft) == reading
  expect single.decode(soft) == reading

  // It makes no difference how strong each value is, so long as its sign is right.
  uneven = soft.map(value => value.sign() * i8(rng.between(1, 127)))
  expect receiver.decode(uneven) == reading
}

test "without noise, a reading comes back as it was sent" (seed: u32) {
  var rng = random.new(seed)
  expect_clear_reading(edit rng, any_code(edit rng, 32 << rng.below(6)))
}

test "without noise, a reading comes back at every length" {
  set_time_limit(120s)
  var rng = random.new(1)
  for bits in 32..=1024 by 8 { expect_clear_reading(edit rng, any_code(edit rng, bits)) }
}

test "without noise, each of the shortest readings comes back" {
  code = each(
    Design { ..short, block_bits: 32, reading_bytes: 1, trials: 300 }.code(),
    Code(List.filled_by(40, at => at >= 24)),
    Code(List.filled_by(1016, at => at >= 24)),
  )

  var receiver = Receiver<8>(code)
  for byte in 0..256 {
    expect receiver.decode(noiseless(code, [u8(byte)])) == [u8(byte)]
  }
}

test "a reading comes back from a frame of 25 bytes, and by its frozen list alone" {
  set_time_limit(120s)
  designed = frame.code()
  code = Code(designed.frozen)
  expect code.frozen.size == 200 and code.frozen.count(is_frozen => is_frozen) == 120
  expect samples.block_for(code, "00421337").size == 25
  expect samples.block_for(code, "00421337") == samples.block_for(designed, "00421337")

  clear = noiseless(designed, "00421337")
  var single = Receiver<1>(code), receiver = Receiver<8>(code), widest = Receiver<32>(code)
  for soft in [clear, clear.map(value => value.sign())] {
    expect single.decode(soft) == "00421337".bytes
    expect receiver.decode(soft) == "00421337".bytes
    expect widest.decode(soft) == "00421337".bytes
  }
}

test "a code may have no frozen positions" {
  code = Design { block_bits: 32, reading_bytes: 2, snr: -1.0 }.code()
  expect not code.frozen.has(true)

  var receiver = Receiver<8>(code)
  expect receiver.decode(noiseless(code, [0xff, 0xff])) == [0xff, 0xff]
}

test "a message may fill a punctured block" {
  set_time_limit(120s)
  (block_bits, reading_bytes) = each((40, 3), (200, 23), (1016, 125))
  code = Design { block_bits, reading_bytes, snr: 0.0 }.code()
  expect not code.frozen.has(true)

  var receiver = Receiver<8>(code)
  for byte in [u8(0), 0xff] {
    sent = List.filled(reading_bytes, byte)
    expect receiver.decode(noiseless(code, sent)) == sent
    expect receiver.decode(partly_heard(code, sent, at => at <= 16)) is none
  }
}

// Comparisons with the plain decoder.

// Returns the plain decoder's survivors.
fn expect_plain_answer<n>(edit receiver: Receiver<n>, soft: [i8]) -> List<Survivor> {
  survivors = plain.survivors(receiver.code.frozen, soft, n)
  expect receiver.decode(soft).map(reading => plain.bits_of(reading))
    == plain.answer(receiver.code.frozen, soft, survivors)
  survivors
}

test "the answer is the likeliest survivor that passes its checksum, or else none" {
  code = Design { ..short, trials: 300 }.code()
  var receiver = Receiver<8>(code), lost = 0, rescued = 0
  for seed in 0..60 {
    soft = soft_for(code, [u8(seed), 7], -2.0, seed)
    survivors = expect_plain_answer(edit receiver, soft)
    likeliest = survivors.sorted_by(path => path.metric)[..1]
    if receiver.decode(soft) is none {
      lost += 1
    } else if plain.reading_of(likeliest, soft) is none {
      rescued += 1
    }
  }

  expect lost > 0 and rescued > 0
}

fn expect_plain_answers<n>(edit rng: Rng, code: Code, signals: [Signal]) {
  var receiver = Receiver<n>(code)
  for signal in signals {
    _ = expect_plain_answer(edit receiver, soft_values(edit rng, signal, code))
  }
}

test "the answer is the plain decoder's, for any code and any signal" (
  seed: u32,
  is_designed: Bool,
  signals: [Signal; 2],
) {
  var rng = random.new(seed)
  bits = 32 << rng.below(3)
  code = if is_designed { designed_code(edit rng, bits) } else { any_code(edit rng, bits) }
  expect_plain_answers<1>(edit rng, code, signals)
  expect_plain_answers<8>(edit rng, code, signals)
}

// The list's size decides its lanes, and how many of those are unused.
fn expect_plain_answers_of_any_list(edit rng: Rng, code: Code, signal: Signal) {
  signals = [signal, :marginal, :coarse]
  match rng.below(10) {
    0 => expect_plain_answers<1>(edit rng, code, signals)
    1 => expect_plain_answers<2>(edit rng, code, signals)
    2 => expect_plain_answers<3>(edit rng, code, signals)
    3 => expect_plain_answers<4>(edit rng, code, signals)
    4 => expect_plain_answers<5>(edit rng, code, signals)
    5 => expect_plain_answers<8>(edit rng, code, signals)
    6 => expect_plain_answers<9>(edit rng, code, signals)
    7 => expect_plain_answers<16>(edit rng, code, signals)
    8 => expect_plain_answers<17>(edit rng, code, signals)
    else => expect_plain_answers<32>(edit rng, code, signals)
  }
}

test "the answer is the plain decoder's at every power of two, with lists of every width" (
  seed: u32,
  signal: Signal,
) {
  set_time_limit(120s)
  var rng = random.new(seed)
  expect_plain_answers_of_any_list(edit rng, drawn_code(edit rng, 1024), signal)
}

test "the answer is the plain decoder's for punctured blocks, with lists of every width" (
  seed: u32,
  signal: Signal,
) {
  set_time_limit(120s)
  var rng = random.new(seed)
  expect_plain_answers_of_any_list(edit rng, punctured_code(edit rng, 1024), signal)
}

// How a block comes to its answer.
type Route = alone | leader | first_survivor | later_survivor | lost

fn Decoder.route_of<n>(edit self, soft: [i8], survivors: [Survivor]) -> Route {
  if plain.reading_of(survivors, soft) is none { return :lost }
  if plain.reading_of(survivors.sorted_by(path => path.metric)[..1], soft) is none {
    return :later_survivor
  }

  full = List.filled(plain.unsent(soft.size), i8(0)) + soft
  if @greedy.decode(full, edit @block) { return :alone }
  var step: Size = 0
  while @paths.search(full, step) is some(paused) {
    (start, standing) = @paths.read_leader(paused, edit @block)
    if @greedy.resume(start, standing, edit @block) { return :leader }
    step = paused
  }

  :first_survivor
}

// A comparison says nothing about a shortcut that no block took.
test "the answer is the plain decoder's by each route to it, at lengths of every scale" {
  set_time_limit(120s)
  block_bits: BlockBits = each(64, 128, 136, 200, 256, 264, 512, 1024)

  // A long code with much to spare hardly ever needs a later survivor.
  code = Design { block_bits, reading_bytes: 3 * block_bits / 32 - 2, snr: 2.0, trials: 50 }.code()
  var receiver = Receiver<8>(code), rng = random.new(1), routes = Set<Route>()
  for _ in 0..300 {
    soft = soft_values(edit rng, if rng.chance(0.5) { :marginal } else { :coarse }, code)
    survivors = expect_plain_answer(edit receiver, soft)
    routes.add(receiver.decoder.route_of(soft, survivors))
    if routes.size == Route.all.size { break }
  }

  expect routes == Set.of(Route.all)
}

// At these strengths, some blocks take the shortcut, some leave the list early and some are lost.
fn expect_plain_traffic<n>(block_bits: BlockBits, reading_bytes: Size, blocks: Size) {
  code = Design { block_bits, reading_bytes, snr: -3.0, trials: 200 }.code()
  var receiver = Receiver<n>(code), rng = random.new(1)
  for seed in 0..blocks {
    soft = soft_for(code, rng.bytes(reading_bytes), -6.5 + 5.0 * F64(seed) / F64(blocks), seed)
    _ = expect_plain_answer(edit receiver, soft)
  }
}

test "the answer is the plain decoder's on a receiver's traffic" {
  set_time_limit(120s)
  expect_plain_traffic<4>(128, 4, 60)
  expect_plain_traffic<8>(200, 6, 40)
  expect_plain_traffic<8>(256, 8, 40)
  expect_plain_traffic<16>(512, 16, 10)
}

// These make the largest sums, for test/no_wrap.sh. A block of zeros that's heard as ones has the
// highest metric, and a clear one has the largest beliefs.
test "the answer is the plain decoder's on the loudest blocks" {
  set_time_limit(120s)
  code = each(
    Code(List.filled_by(1024, at => at < 1000)),
    Code(List.filled_by(1024, at => at >= 24)),
    Code(List.filled_by(1024, at => at.count_ones() < 8)),
    Code(List.filled_by(1024, at => at % 512 < 500)),
  )

  clear = noiseless(code, List.filled(code.reading_bytes, u8(0x5c)))
  var receiver = Receiver<5>(code)

  // The first two are either side of the most that the shortcut takes.
  for (zero, one) in [(i8(31), i8(-31)), (32, -32), (127, -128), (-128, 127), (-128, -128)] {
    soft = clear.map(value => if value > 0 { zero } else { one })
    _ = expect_plain_answer(edit receiver, soft)
  }
}

// Two readings' blocks are heard at once, so both survive, and both pass.
test "of two paths that pass, the likelier wins, and in a tie the smaller reading" {
  (low_strength, high_strength, winner) = each((51, 50, u8(3)), (50, 51, u8(200)), (50, 50, u8(3)))
  code = Design { ..short, reading_bytes: 1, trials: 300 }.code()
  low = noiseless(code, [3])
  high = noiseless(code, [200])
  var soft =
    List.filled_by(64, i => i8(low_strength * low[i].sign() + high_strength * high[i].sign()))

  // Equal strengths cancel where the blocks differ. One faint value for each keeps it a tie.
  if soft.find(0) is some(at) { soft[at] = low[at].sign() }
  if soft.find(0) is some(at) { soft[at] = high[at].sign() }
  passing = plain.survivors(code.frozen, soft, 32)
    .filter(path => plain.reading_of([path], soft) is not none)
  expect passing.size == 2

  var receiver = Receiver<32>(code)
  expect receiver.decode(soft) == [winner]
}

// Dropouts.

test "a block that's cut short is lost once another reading begins with the same bits" {
  code = dense.code()
  sent = "METER-0042 0001337"
  twin = from_hex("218554451261f0303432a0a9b03031333336")
  var receiver = Receiver<8>(code)
  expect receiver.decode(partly_heard(code, sent, at => at >= 197)) is none
  expect receiver.decode(partly_heard(code, twin, at => at >= 197)) is none
  expect receiver.decode(partly_heard(code, sent, at => at >= 198)) == sent.bytes
}

test "two readings are lost if all their differences are unheard, and come back if one is heard" {
  code = short.code()
  expect codec.hex(samples.block_for(code, [0x12, 0x34])) == "6b85836d31dfd937"
  expect codec.hex(samples.block_for(code, [0x1a, 0xb5])) == "6ba783e5b9755137"

  differences = [10, 14, 24, 28, 32, 36, 40, 42, 44, 46, 48, 52]
  var single = Receiver<1>(code), receiver = Receiver<8>(code), widest = Receiver<32>(code)
  for sent in [[u8(0x12), 0x34], [0x1a, 0xb5]] {
    soft = partly_heard(code, sent, at => differences.has(at))
    expect single.decode(soft) is none
    expect receiver.decode(soft) is none
    expect widest.decode(soft) is none
    for heard in differences {
      told_apart = partly_heard(code, sent, at => at != heard and differences.has(at))
      expect receiver.decode(told_apart) == sent
      expect receiver.decode(told_apart.map(value => value.sign())) == sent
    }
  }
}

// The first two readings differ in one bit, which is often only a few bits of their blocks.
test "no reading is given when any two of any code differ only where nothing was heard" (
  seed: u32,
) {
  var rng = random.new(seed)
  expect_twins_are_lost(edit rng, drawn_code(edit rng, 1024))
  expect_twins_are_lost(edit rng, punctured_code(edit rng, 1024))
}

fn expect_twins_are_lost(edit rng: Rng, code: Code) {
  first = rng.bytes(code.reading_bytes)
  var second = copy first
  second[rng.below(second.size)] ^= u8(1 << rng.below(8))
  (a, b) = (noiseless(code, first), noiseless(code, second))
  var single = Receiver<1>(code), receiver = Receiver<8>(code), widest = Receiver<32>(code)
  for sent in [first, second, rng.bytes(code.reading_bytes)] {
    soft = partly_heard(code, sent, at => a[at] != b[at])
    expect single.decode(soft) is none
    expect receiver.decode(soft) is none
    expect widest.decode(soft) is none
  }
}

test "a reading comes back through a long dropout, if no other fits what was heard" {
  (design, dropouts) =
    each((meter, [(0, 55), (96, 159), (200, 255)]), (frame, [(0, 31), (80, 111), (168, 199)]))

  code = design.code()
  var receiver = Receiver<8>(code)
  for (first, last) in dropouts {
    soft = partly_heard(code, "00421337", at => first <= at <= last)
    expect receiver.decode(soft) == "00421337".bytes
  }
}

test "a frame is lost if fewer bits are heard than its reading has" {
  code = frame.code()
  var receiver = Receiver<8>(code)
  expect receiver.decode(partly_heard(code, "00421337", at => at >= 63)) is none
}

// Silence and carriers.

test "silence is never taken for a reading" (seed: u32) {
  var rng = random.new(seed)
  code = any_code(edit rng, 32 << rng.below(6))
  var receiver = Receiver<32>(code)
  expect receiver.decode(List.filled(code.block_bits, i8(0))) is none
}

test "silence fails the checksum for every size of reading" {
  for reading_bytes in 1..=126 {
    // In silence every path ties, so the survivors are the messages 0 to 31.
    expect checksum(List.filled(reading_bytes, u8(0))) >= max_paths
  }
}

test "a carrier that says nothing isn't taken for a reading" {
  (block_bits, reading_bytes) = each((128, 4), (128, 8), (256, 8))
  code = Design { block_bits, reading_bytes, snr: -3.0, trials: 500 }.code()
  var receiver = Receiver<32>(code)
  expect receiver.decode(List.filled(block_bits, each(i8(32), -32))) is none
}

test "a frame of silence or of a carrier is lost" {
  var receiver = Receiver<8>(frame.code())
  for value in [i8(32), -32, 0] { expect receiver.decode([value; 200]) is none }
}

// The reading ff ff has a checksum of 0, and its block has a single 1.
test "a carrier is lost even when a reading's block is nearly the same" {
  code = Design { ..short, block_bits: 32, trials: 300 }.code()
  expect samples.block_for(code, [0xff, 0xff]) == [0, 1, 0, 0]

  var receiver = Receiver<32>(code)
  expect receiver.decode([32; 32]) is none
  expect receiver.decode(noiseless(code, [0xff, 0xff])) == [0xff, 0xff]
}

// Noise weakens the carrier just where some reading's block differs from it, which puts that
// reading on the list. It even turns one of those values over, but the carrier is still as likely.
test "a carrier is lost when noise brings it close to any reading of any code" (
  seed: u32,
  is_inverted: Bool,
) {
  var rng = random.new(seed)
  expect_carrier_is_lost(edit rng, drawn_code(edit rng, 1024), is_inverted)
  expect_carrier_is_lost(edit rng, punctured_code(edit rng, 1024), is_inverted)
}

fn expect_carrier_is_lost(edit rng: Rng, code: Code, is_inverted: Bool) {
  carrier: i8 = if is_inverted { -1 } else { 1 }
  clear = noiseless(code, rng.bytes(code.reading_bytes))
  var soft = clear.map(value => if value.sign() == carrier { 127 * carrier } else { carrier })
  if soft.count(value => value == carrier) > 1 and soft.find(carrier) is some(weak) {
    soft[weak] = -carrier
  }

  var receiver = Receiver<32>(code)
  expect receiver.decode(soft) is none
}

// Wrong sizes.

test "a block or a reading of the wrong size is refused" {
  var decoder = Decoder<8>(Design { ..short, trials: 300 }.code()), reading = [u8(0); 3]
  size = each(0, 63, 65)
  soft = List.filled(size, i8(1))
  expect decoder.decode(soft, edit reading[..2]) fails WrongSize { expected: 64, found: size }
  expect decoder.decode([1; 64], edit reading) fails WrongSize { expected: 2, found: 3 }
}

test "a frame's decoder takes only the bits that are sent" {
  code = frame.code()
  var decoder = Decoder<8>(code), block = [u8(7); 32], reading = [u8(7); 8]
  expect code.encode("00421337", edit block) fails WrongSize { expected: 25, found: 32 }
  expect decoder.decode([32; 256], edit reading) fails WrongSize { expected: 200, found: 256 }
  expect block == [7; 32] and reading == [7; 8]
}
