import ./plain
import ./samples { block_for, frame, from_hex }

fn free_positions(code: Code) -> List<Int> {
  List.filled_by(code.block_bits, position => position).filter(at => not code.frozen[at])
}

test "no frozen position did better than a free one" (results: List<(u8, i8)>, pick: u8) {
  tallies =
    results.map(((failures, belief)) => Tally { half_failures: failures % 4, total_belief: belief })
  count = Int(pick) % (tallies.size + 1)
  frozen = freeze_worst(tallies, count)
  expect frozen.count(is_frozen => is_frozen) == count
  for i, worse in tallies {
    for j, better in tallies {
      if not frozen[i] or frozen[j] { continue }
      expect worse.half_failures >= better.half_failures
      expect worse.half_failures > better.half_failures or worse.total_belief <= better.total_belief
    }
  }
}

// At -6 dB a bit is misheard 23.92% of the time. The first position is the xor of all 32, which is
// a coin toss, and the last one hears its bit 32 times, which fails 3 times in 100,000.
test "the first position fails half of the time, and the last almost never" {
  tallies = Design { block_bits: 32, reading_bytes: 1, snr: -6.0, trials: 2000 }.simulate()
  expect 1850 < tallies[0].half_failures < 2150
  expect tallies[31].half_failures <= 2
}

// These are the eight least reliable of 32 positions in 5G's code (3GPP TS 38.212, 5.3.1.2).
test "a short code freezes what 5G does" {
  code = Design { block_bits: 32, reading_bytes: 1, snr: 0.0, trials: 4000 }.code()
  expect [0, 1, 2, 4, 8, 16, 3, 5].all(position => code.frozen[position])
}

// A position's belief then doubles for each 1 in its number, which gives a Reed-Muller code.
test "when nothing fails, the surest positions are free" {
  code = Design { block_bits: 128, reading_bytes: 6, snr: F64.infinity(), trials: 1 }.code()
  expect free_positions(code).size == 64
  expect free_positions(code).all(position => position.count_ones() >= 4)
}

test "a seed decides the code" {
  design = Design { block_bits: 256, reading_bytes: 8, snr: -3.0, trials: 20 }
  expect design.code().frozen == design.code().frozen
  expect design.code().frozen != Design { ..design, seed: 2 }.code().frozen
}

// A list is in hex, with a 1 for each position that isn't frozen.
test "a frame's design gives a known list and block, by its trials and seed" {
  (design, list, block) = each(
    (
      frame,
      "00000000010001077f000000030017177f011f3fff7fffffff",
      "10beb67d70bdbf71762885eb432b8ce7458de34e258eea4223",
    ),
    (
      Design { ..frame, trials: 500, seed: -7 },
      "00000000010001037f000000070017177f01177fff7fffffff",
      "ba18e324da2415e8dcdbb6e78f2b8ce745b21c8e258eea4223",
    ),
  )

  code = design.code()
  expect code.frozen == plain.bits_of(from_hex(list)).map(bit => bit == 0)
  expect block_for(code, "00421337") == from_hex(block)
}

test "a reading has to have a byte, and to fit with its checksum" {
  design = Design { block_bits: 32, reading_bytes: 2, snr: 0.0, trials: 1 }
  expect design.code().reading_bytes == 2
  expect Design { ..design, reading_bytes: 3 }.code() fails :unsupported_message(40)
  expect Design { ..design, reading_bytes: 0 }.code() fails :unsupported_message(16)
  expect "{CodeError.unsupported_message(40)}"
    == "a message has 40 bits with its checksum, and needs 3 or more whole bytes that fit a block"
}

test "a length that no block can have is refused" {
  bits = each(-8, 0, 24, 201, 204, 1032, Int.max_value())
  design = Design { block_bits: bits, reading_bytes: 1, snr: 0.0 }
  expect design.code() fails :unsupported_block(bits)
}

test "a reading may fill the bits that are sent, and no more" {
  design = Design { block_bits: 200, reading_bytes: 23, snr: 0.0, trials: 1 }
  expect design.code().frozen == List.filled(200, false)
  expect Design { ..design, reading_bytes: 24 }.code() fails :unsupported_message(208)
}

// The belief about a position, when all those before it are 0.
fn plain_belief(beliefs: [Int], position: Size) -> Int {
  if beliefs.size == 1 { return beliefs[0] }
  half = beliefs.size / 2
  below = List.filled_by(half, i => {
    (a, b) = (beliefs[i], beliefs[half + i])
    if position < half { a.sign() * b.sign() * Int(min(a.abs(), b.abs())) } else { a + b }
  })

  plain_belief(below, position % half)
}

fn expect_plain_tallies(block_bits: BlockBits, seed: u32, snr: i8) {
  design = Design { block_bits, reading_bytes: 1, snr: F64(snr) / 8.0, trials: 2, seed }
  unheard = List.filled(plain.unsent(block_bits), 0)
  extra = block_bits - (1 << (block_bits.bit_width() - 1))
  var channel = Channel(design.snr, seed), extra_channel = Channel(design.snr, ~Int(seed))
  var soft = List.filled(design.block_bits, i8(0))
  var expected = List.filled(design.block_bits, Tally {})
  for _ in 0..design.trials {
    extra_channel.send(List.filled(extra / 8, u8(0)), edit soft[..extra])
    channel.send(List.filled((block_bits - extra) / 8, u8(0)), edit soft[extra..])
    for position, edit tally in expected {
      belief = plain_belief(unheard + soft.map(value => Int(value)), unheard.size + position)
      tally.half_failures += 1 - belief.sign()
      tally.total_belief += belief
    }
  }

  expect design.simulate() == expected
}

test "the tallies are those of one position at a time" (seed: u32, snr: i8) {
  expect_plain_tallies(32 << (seed % 3), seed, snr)
}

test "a design's simulation hears only the bits that are sent" (seed: u32, snr: i8) {
  expect_plain_tallies(40 + 8 * (seed % 13), seed, snr)
}
