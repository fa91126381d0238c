import random { Rng }
import ./plain
import ./samples { drawn_code, punctured_code }

type Dropout = cut_short | run | scattered

// Bits go unheard one by one. The plain version judges the two blocks either side of the change.
fn expect_plain_twins(edit rng: Rng, code: Code, dropout: Dropout) {
  size = code.block_bits
  start = if dropout is :cut_short { 0 } else { rng.below(size) }
  var order = List.filled_by(size, at => (start + at) % size)
  if dropout is :scattered { rng.shuffle(edit order) }

  var twins = Twins(code), too_few = 0, enough = Int(size)
  while too_few + 1 < enough {
    count = (too_few + enough) / 2
    if twins.exist(first_heard(order, count)) { too_few = count } else { enough = count }
  }

  expect plain.has_twins(code.frozen, first_heard(order, too_few))
  expect not plain.has_twins(code.frozen, first_heard(order, enough))
  expect twins.exist(first_heard(order, 0)) and not twins.exist(first_heard(order, size))

  // Opposites can outlast the twins.
  while twins.exist_either_way_up(first_heard(order, enough)) { enough += 1 }
  expect plain.has_twins_either_way_up(code.frozen, first_heard(order, enough - 1))
  expect not plain.has_twins_either_way_up(code.frozen, first_heard(order, enough))
  expect twins.exist_either_way_up(first_heard(order, too_few))
  expect twins.exist_either_way_up(first_heard(order, 0))
  expect not twins.exist_either_way_up(first_heard(order, size))
}

test "twins appear at just the bit that makes two readings sound the same" (
  seed: u32,
  dropout: Dropout,
) {
  var rng = random.new(seed)
  expect_plain_twins(edit rng, drawn_code(edit rng, 1024), dropout)
}

test "twins appear at just the right bit among those that a punctured block sends" (
  seed: u32,
  dropout: Dropout,
) {
  var rng = random.new(seed)
  expect_plain_twins(edit rng, punctured_code(edit rng, 1024), dropout)
}

// The unheard bits are some or all of those where two readings differ, or where they agree.
test "twins are found either side of where the rows change from one kind to the other" (seed: u32) {
  var rng = random.new(seed)
  code = if rng.chance(0.5) { drawn_code(edit rng, 256) } else { punctured_code(edit rng, 256) }
  var twins = Twins(code), reading = rng.bytes(code.reading_bytes)
  first = plain.encode(code.frozen, reading)
  reading[rng.below(reading.size)] ^= u8(1 << rng.below(8))
  (second, are_opposite) = (plain.encode(code.frozen, reading), rng.chance(0.5))
  var order = List.filled_by(code.block_bits, at => at)
  rng.shuffle(edit order)
  order.sort_by(at => (first[at] == second[at]) != are_opposite)

  for unheard in [8 * code.reading_bytes, 8 * code.reading_bytes + 1] {
    var soft = List.filled(code.block_bits, i8(1))
    for at in order[..unheard] { soft[at] = 0 }
    expect twins.exist(soft) == plain.has_twins(code.frozen, soft)
    expect twins.exist_either_way_up(soft) == plain.has_twins_either_way_up(code.frozen, soft)
  }
}

fn first_heard(order: [Int], count: Int) -> List<i8> {
  values = [i8(1), -1, 127, -128]
  order.map(turn => if turn < count { values[turn % 4] } else { 0 })
}
