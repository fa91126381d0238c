import random { Rng }
import ./plain
import ./samples { drawn_code, punctured_code }

type Dropout = cut_short | run | scattered

// Bits go unheard one by one. The plain version judges the two blocks either side of the change.
fn expect_plain_twins(edit rng: Rng, code: Code, dropout: Dropout) {
  size = code.block_bits
  start = if dropout is :cut_short { 0 } else { rng.below(size) }
  var order = List.filled_by(size, at => (start + at) % size)
  if dropout is :scattered { rng.shuffle(edit order) }

  var twins = Twins(code), too_few = 0, enough = Int(size)
  while too_few + 1 < enough {
    count = (too_few + enough) / 2
    if twins.exist(first_heard(order, count)) { too_few = count } else { enough = count }
  }

  expect plain.has_twins(code.frozen, first_heard(order, too_few))
  expect not plain.has_twins(code.frozen, first_heard(order, enough))
  expect twins.exist(first_heard(order, 0)) and not twins.exist(first_heard(order, size))

  // Opposites can outlast the twins.
  while twins.exist_either_way_up(first_heard(order, enough)) { enough += 1 }
  expect plain.has_twins_either_way_up(code.frozen, first_heard(order, enough - 1))
  expect not plain.has_twins_either_way_up(code.frozen, first_heard(order, enough))
  expect twins.exist_either_way_up(first_heard(order, too_few))
  expect twins.exist_either_way_up(first_heard(order, 0))
  expect not twins.exist_either_way_up(first_heard(order, size))
}

test "twins appear at just the bit that makes two readings sound the same" (
  seed: u32,
  dropout: Dropout,
) {
  var rng = random.new(seed)
  expect_plain_twins(edit rng, drawn_code(edit rng, 1024), dropout)
}

test "and so they do among the bits that a punctured block sends" (seed: u32, dropout: Dropout) {
  var rng = random.new(seed)
  expect_plain_twins(edit rng, punctured_code(edit rng, 1024), dropout)
}

fn first_heard(order: [Int], count: Int) -> List<i8> {
  values = [i8(1), -1, 127, -128]
  order.map(turn => if turn < count { values[turn % 4] } else { 0 })
}
