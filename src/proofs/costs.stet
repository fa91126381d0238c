// How costs, weights and codewords split into halves.

part of costs

// Two sums are compared a pair of items at a time.
pub proof fn sums_by_pairs(all: [Int], a: [Int], b: [Int], count: Int) {
  spec half = a.size
  spec is_at_least = every i in 0..half { all[i] + all[half + i] >= a[i] + b[i] }
  spec is_at_most = every i in 0..half { all[i] + all[half + i] <= a[i] + b[i] }

  require all.size == 2 * half, b.size == half, 0 <= count <= half
  decreases count

  claim if is_at_least {
    all[..count].sum() + all[half..half + count].sum() >= a[..count].sum() + b[..count].sum()
  }

  claim if is_at_most {
    all[..count].sum() + all[half..half + count].sum() <= a[..count].sum() + b[..count].sum()
  }

  if count > 0 { sums_by_pairs(all, a, b, count - 1) }
}

pub proof fn sums_by_halves(all: [Int], a: [Int], b: [Int]) {
  spec half = a.size

  require all.size == 2 * half, b.size == half

  claim if every i in 0..half { all[i] + all[half + i] >= a[i] + b[i] } {
    all.sum() >= a.sum() + b.sum()
  }

  claim if every i in 0..half { all[i] + all[half + i] <= a[i] + b[i] } {
    all.sum() <= a.sum() + b.sum()
  }

  sums_by_pairs(all, a, b, half)
}

pub proof fn a_cost_has_its_items(beliefs: [Int], block: [Bool], i: Int, j: Int) {
  require block.size == beliefs.size, 0 <= i < block.size, 0 <= j < block.size
  claim cost(beliefs, block)
    >= cost_of(beliefs[i], block[i]) + if i == j { 0 } else { cost_of(beliefs[j], block[j]) }
}

pub proof fn a_cost_is_at_most_the_weight(beliefs: [Int], block: [Bool]) {
  require block.size == beliefs.size
  claim 0 <= cost(beliefs, block) <= weight(beliefs)
}

pub proof fn sums_in_order(low: [Int], high: [Int]) {
  require low.size == high.size, every i in 0..low.size { low[i] <= high[i] }
  decreases low.size
  claim low.sum() <= high.sum()

  if low.size > 0 { sums_in_order(low[..low.size - 1], high[..low.size - 1]) }
}

pub proof fn pairs_are_within_the_weight(beliefs: [Int]) {
  spec half = beliefs.size / 2

  claim every i in 0..half {
    magnitude(beliefs[i]) + magnitude(beliefs[half + i]) <= weight(beliefs)
  }

  claim every i in 0..beliefs.size { magnitude(beliefs[i]) <= weight(beliefs) }
}

// A node costs what its halves do, so a path's metric adds up to the cost of its block.
pub proof fn cost_of_halves(beliefs: [Int], left: [Bool], right: [Bool]) {
  require beliefs.size == 2 * left.size, right.size == left.size
  claim cost(beliefs, whole(left, right))
    == cost(left_beliefs(beliefs), left) + cost(right_beliefs(beliefs, left), right)

  (firsts, seconds) = (left_beliefs(beliefs), right_beliefs(beliefs, left))
  sums_by_halves(costs(beliefs, whole(left, right)), costs(firsts, left), costs(seconds, right))
}

// What the left half costs, and the most that the right half still could, are within the weight.
pub proof fn weight_of_right(beliefs: [Int], left: [Bool]) {
  require beliefs.size == 2 * left.size
  claim cost(left_beliefs(beliefs), left) + weight(right_beliefs(beliefs, left)) <= weight(beliefs)
  claim cost(left_beliefs(beliefs), left) >= 0

  sums_by_halves(
    magnitudes(beliefs),
    costs(left_beliefs(beliefs), left),
    magnitudes(right_beliefs(beliefs, left)),
  )
}

pub proof fn weight_of_left(beliefs: [Int]) {
  require beliefs.size % 2 == 0
  claim 0 <= 2 * weight(left_beliefs(beliefs)) <= weight(beliefs)

  sums_by_halves(
    magnitudes(beliefs),
    magnitudes(left_beliefs(beliefs)),
    magnitudes(left_beliefs(beliefs)),
  )
}

pub proof fn codeword_of_halves(frozen: [Bool], left: [Bool], right: [Bool]) {
  spec half = left.size

  require is_node_size(half), right.size == half, frozen.size == 2 * half

  claim is_codeword(frozen, whole(left, right))
    == (is_codeword(frozen[..half], left) and is_codeword(frozen[half..], right))

  polar_mixes_first(xor(left, right), right)
}

pub proof fn a_block_has_halves(block: [Bool]) {
  require block.size % 2 == 0
  claim block == whole(first_half(block), block[block.size / 2..])
}

pub proof fn signs_cost_nothing(beliefs: [Int]) { claim cost(beliefs, signs(beliefs)) == 0 }

// The codewords of the commonest nodes.

pub spec fn same_bits(size: Int, bit: Bool) -> [Bool] {
  opaque

  require size >= 0
  claim result.size == size and every i in 0..size { result[i] == bit }

  range_list(0, size).map(_ => bit)
}

pub proof fn all_frozen(frozen: [Bool], block: [Bool]) {
  require is_node_size(frozen.size),
    block.size == frozen.size,
    every i in 0..frozen.size { frozen[i] }
  claim is_codeword(frozen, block) == (block == same_bits(block.size, false))

  if is_zero(block) { polar_keeps_zeros(block) }
  if is_zero(polar(block)) { polar_undoes_itself(block) }
}

pub proof fn only_last_is_free(frozen: [Bool], block: [Bool]) {
  spec size = frozen.size

  require is_node_size(size), block.size == size, every i in 0..size { frozen[i] == (i < size - 1) }
  decreases size

  claim is_codeword(frozen, block) == (block == same_bits(size, block[size - 1]))

  if size == 1 { return }

  half = size / 2

  // A block is a codeword just if both of its halves are.
  a_block_has_halves(block)

  // The first is all frozen, and the second is a smaller case of this one.
  codeword_of_halves(frozen, first_half(block), block[half..])
  all_frozen(frozen[..half], first_half(block))
  only_last_is_free(frozen[half..], block[half..])
}

pub spec fn has_odd_ones(block: [Bool]) -> Bool {
  opaque

  require block.size >= 1

  polar(block)[0]
}

pub proof fn odd_in_halves(block: [Bool]) {
  require is_node_size(block.size)
  claim has_odd_ones(block)
    == if block.size == 1 { block[0] } else { has_odd_ones(first_half(block)) }

  if block.size == 1 { return }

  (a, b) = (block[..block.size / 2], block[block.size / 2..])
  polar_mixes_first(a, b)
}

pub proof fn only_first_is_frozen(frozen: [Bool], block: [Bool]) {
  require block.size == frozen.size,
    block.size >= 1,
    every i in 0..frozen.size { frozen[i] == (i == 0) }
  claim is_codeword(frozen, block) == (not has_odd_ones(block))
}

pub proof fn a_flip_changes_the_parity(a: [Bool], b: [Bool], at: Int) {
  require is_node_size(a.size), b.size == a.size, 0 <= at < a.size
  require every i in 0..a.size { (a[i] != b[i]) == (i == at) }
  decreases a.size
  claim has_odd_ones(a) != has_odd_ones(b)

  odd_in_halves(a)
  half = a.size / 2
  if a.size > 1 {
    a_flip_changes_the_parity(first_half(a), first_half(b), if at < half { at } else { at - half })
  }
}

// The beliefs' total and their weight give the cost of all 0s, and of all 1s.
pub proof fn cost_of_same_bits(beliefs: [Int], bit: Bool) {
  claim 2 * cost(beliefs, same_bits(beliefs.size, bit))
    == weight(beliefs) + if bit { beliefs.sum() } else { -beliefs.sum() }

  items = costs(beliefs, same_bits(beliefs.size, bit))
  prove every end in 0..=beliefs.size {
    2 * items[..end].sum()
      == magnitudes(beliefs)[..end].sum()
        + if bit { beliefs[..end].sum() } else { -beliefs[..end].sum() }
  }
}

pub proof fn a_total_is_within_the_weight(beliefs: [Int]) {
  claim magnitude(beliefs.sum()) <= weight(beliefs)
}

// A node's beliefs, added up into `size` of them. That's what a decoder believes of the node's last
// positions, once it has put zeros in the others.
pub spec fn folded(beliefs: [Int], size: Int) -> [Int] {
  opaque

  require is_node_size(beliefs.size), is_node_size(size), size <= beliefs.size
  decreases beliefs.size - size
  claim result.size == size

  if size == beliefs.size {
    beliefs
  } else {
    right_beliefs(folded(beliefs, 2 * size), same_bits(size, false))
  }
}

pub proof fn folding_keeps_the_total(beliefs: [Int], size: Int) {
  require is_node_size(beliefs.size), is_node_size(size), size <= beliefs.size
  decreases beliefs.size - size
  claim folded(beliefs, size).sum() == beliefs.sum()
    and weight(folded(beliefs, size)) <= weight(beliefs)

  unfold folded(beliefs, size)
  if size == beliefs.size { return }
  folding_keeps_the_total(beliefs, 2 * size)
  above = folded(beliefs, 2 * size)
  zeros = range_list(0, size).map(_ => 0)
  sums_by_halves(above, folded(beliefs, size), zeros)
  weight_of_right(above, same_bits(size, false))
}

// Takes the items as rows of `width`, and adds up one column of the first `count` rows.
pub spec fn column_sum(items: [Int], width: Int, column: Int, count: Int) -> Int {
  require width is 8 | 32, 0 <= column < width, count >= 0, width * count <= items.size

  if count == 0 {
    0
  } else {
    column_sum(items, width, column, count - 1) + items[width * (count - 1) + column]
  }
}

pub spec fn column_sums(items: [Int], width: Int, count: Int) -> [Int] {
  opaque

  require width is 8 | 32, count >= 0, width * count <= items.size
  claim result.size == width
    and every k in 0..width { result[k] == column_sum(items, width, k, count) }

  range_list(0, width).map(k => column_sum(items, width, k, count))
}

pub proof fn columns_add_up(items: [Int], width: Int, count: Int) {
  require width is 8 | 32, count >= 0, width * count <= items.size
  decreases count
  claim column_sums(items, width, count).sum() == items[..width * count].sum()

  if count == 0 { return }

  columns_add_up(items, width, count - 1)
  (before, after) = (column_sums(items, width, count - 1), column_sums(items, width, count))
  row = items[width * (count - 1)..width * count]
  prove every end in 0..=width { after[..end].sum() == before[..end].sum() + row[..end].sum() }
}

proof fn columns_of_halves(beliefs: [Int], column: Int, half: Int, count: Int) {
  spec below = right_beliefs(beliefs, same_bits(8 * half, false))

  require beliefs.size == 16 * half, 0 <= column < 8, 0 <= count <= half
  decreases count

  claim column_sum(below, 8, column, count)
    == column_sum(beliefs, 8, column, count)
      + column_sum(beliefs, 8, column, half + count)
      - column_sum(beliefs, 8, column, half)

  if count > 0 { columns_of_halves(beliefs, column, half, count - 1) }
}

pub proof fn folding_keeps_the_columns(beliefs: [Int], size: Int, column: Int) {
  require is_node_size(beliefs.size), is_node_size(size), 8 <= size <= beliefs.size, 0 <= column < 8
  decreases beliefs.size - size
  claim column_sum(folded(beliefs, size), 8, column, size / 8)
    == column_sum(beliefs, 8, column, beliefs.size / 8)

  if size == beliefs.size { return }
  folding_keeps_the_columns(beliefs, 2 * size, column)
  columns_of_halves(folded(beliefs, 2 * size), column, size / 8, size / 8)
}

pub proof fn a_column_is_bounded(beliefs: [Int], limit: Int, column: Int, count: Int) {
  require is_bounded(beliefs, limit), 0 <= column < 8, count >= 0, 8 * count <= beliefs.size
  decreases count
  claim magnitude(column_sum(beliefs, 8, column, count))
    <= column_sum(magnitudes(beliefs), 8, column, count)
    <= limit * count

  if count > 0 { a_column_is_bounded(beliefs, limit, column, count - 1) }
}

pub spec fn small_sum(items: [Int]) -> Int {
  require items.size is 1 | 2 | 4 | 8

  items[0]
    + (if items.size > 1 { items[1] } else { 0 })
    + (if items.size > 2 { items[2] + items[3] } else { 0 })
    + (if items.size > 4 { items[4] + items[5] + items[6] + items[7] } else { 0 })
}

pub proof fn a_small_sum(items: [Int]) {
  require items.size is 1 | 2 | 4 | 8
  claim items.sum() == small_sum(items)

  prove every end in 0..items.size { items[..end + 1].sum() == items[..end].sum() + items[end] }
}
