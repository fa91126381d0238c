// With 8 paths and a reading of up to 16 bytes, ten thousand blocks take under a second, whatever
// is unheard.

import polar { BlockBits, Channel, Code, Decoder, Design, WayUp }
import random { Rng }
import /harness/checks { ensure }
import /harness/traffic { Call }

// A reading and which way up it was, or none if the block was lost.
type Answer = (List<u8>, WayUp)?

// There's no noise, so each value that's heard is 32 or -32.
fn partly_heard(code: Code, reading: [u8], is_unheard: fn(Int) -> Bool) -> List<i8> {
  var channel = Channel(F64.infinity(), 0)
  var block = List.filled(code.block_bytes(), u8(0)), soft = List.filled(code.block_bits, i8(0))
  code.encode(reading, edit block)
  channel.send(block, edit soft)
  for at, edit value in soft {
    if is_unheard(at) { value = 0 }
  }

  soft
}

fn time_of(call: Call, code: Code, soft: [i8]) -> Duration {
  var decoder = Decoder<8>(code), reading = List.filled(code.reading_bytes, u8(0))
  call.time_for_ten_thousand(edit decoder, soft, edit reading, tries: 10, blocks_per_try: 20)
}

fn check(name: Str, code: Code, soft: [i8], upright: Answer, either_way_up: Answer) {
  var decoder = Decoder<8>(code), reading = List.filled(code.reading_bytes, u8(0))
  for (call, expected) in [(Call.decode, upright), (Call.decode_either_way_up, either_way_up)] {
    way_up = call.read(edit decoder, soft, edit reading)
    time = time_of(call, code, soft)
    Console.print("{name}, {call}: {time}")
    ensure(way_up.map(told => (reading, told)) == expected, "the answer is the expected one")
    ensure(time < 1s, "ten thousand blocks take under a second")
  }
}

fn check_two_bytes() {
  code = Design { block_bits: 1024, reading_bytes: 2, snr: -9.0 }.code()
  sent: List<u8> = [0x12, 0x34]
  back: Answer = (sent, :upright)
  for count in [600, 800, 955] {
    check("the last {count}", code, partly_heard(code, sent, at => at >= 1024 - count), back, back)
  }

  check("three in five", code, partly_heard(code, sent, at => at % 5 < 3), back, back)

  (own, other) =
    (partly_heard(code, sent, _ => false), partly_heard(code, [0x13, 0x34], _ => false))
  differs = List.filled_by(1024, at => own[at] != other[at])
  ensure(
    differs.count(it => it) == 512 and differs.find(true) == 1,
    "the two blocks differ in 512 bits",
  )
  check("every difference", code, partly_heard(code, sent, at => differs[at]), none, none)
  check("all but one", code, partly_heard(code, sent, at => differs[at] and at != 1), back, back)
  check("all the rest", code, partly_heard(code, sent, at => not differs[at]), back, none)
}

fn check_sixteen_bytes() {
  code = Design { block_bits: 1000, reading_bytes: 16, snr: -6.0 }.code()
  sent = copy "METER-42 0001337".bytes
  for (name, first) in [("the first 480", 0), ("the last 480", 520)] {
    soft = partly_heard(code, sent, at => first <= at < first + 480)
    check(name, code, soft, (sent, :upright), (sent, :upright))
    check("{name}, upside down", code, soft.map(value => -value), none, (sent, :upside_down))
  }
}

// Half are designed. The others have any positions frozen, which gives the list the most to do.
fn drawn_code(edit rng: Rng, block_bits: BlockBits) -> Code {
  reading_bytes = min(if rng.chance(0.5) { 16 } else { rng.between(1, 16) }, block_bits / 8 - 2)
  if rng.chance(0.5) {
    return Design { block_bits, reading_bytes, snr: -3.0, trials: 200 }.code()
  }

  var frozen = List.filled_by(block_bits, at => at >= 8 * reading_bytes + 16)
  rng.shuffle(edit frozen)
  Code(frozen)
}

// Each block has a dropout of a drawn size, or the largest that its reading comes back through.
// That leaves the most to rule out.
fn drawn_dropouts(edit rng: Rng, code: Code) -> List<List<i8>> {
  (size, sent) = (code.block_bits, rng.bytes(code.reading_bytes))
  var decoder = Decoder<8>(code), reading = copy sent, blocks = List<List<i8>>()
  var scattered = List.filled_by(size, at => at)
  rng.shuffle(edit scattered)

  // Each says how soon each position goes unheard.
  start = rng.below(size)
  orders = [
    List.filled_by(size, at => at),
    List.filled_by(size, at => size - 1 - at),
    List.filled_by(size, at => (start + at) % size),
    scattered,
  ]

  for order in orders {
    var bearable = 0, too_many = Int(size)
    while bearable + 1 < too_many {
      count = (bearable + too_many) / 2
      soft = partly_heard(code, sent, at => order[at] < count)
      is_lost = Call.decode.read(edit decoder, soft, edit reading) is none
      if is_lost { too_many = count } else { bearable = count }
    }

    for count in [bearable, rng.between(0, size)] {
      blocks.push(partly_heard(code, sent, at => order[at] < count))
    }
  }

  // This one gives a reading each way up.
  own = partly_heard(code, sent, _ => false)
  blocks.push(partly_heard(code, rng.bytes(code.reading_bytes), _ => false))
  for at, edit value in blocks[blocks.size - 1] {
    if value == own[at] { value = 0 }
  }

  blocks
}

fn check_every_length() {
  var rng = random.new(1), slowest = 0s
  for block_bits in 32..=1024 by 8 {
    code = drawn_code(edit rng, block_bits)
    for soft in drawn_dropouts(edit rng, code) {
      for call in Call.all {
        time = time_of(call, code, soft)
        if time <= slowest { continue }
        slowest = time
        unheard = soft.count(value => value == 0)
        Console.print(
          "{code.reading_bytes} bytes in {block_bits} bits, {unheard} unheard, {call}: {time}"
        )
      }
    }
  }

  ensure(slowest < 1s, "ten thousand blocks take under a second, at every length")
}

fn main() {
  check_every_length()
  check_two_bytes()
  check_sixteen_bytes()
}
