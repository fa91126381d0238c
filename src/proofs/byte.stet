// Why deciding a small node in every lane takes the textbook's list through that node.

part of byte

// Decisions.

pub spec fn is_short(word: u32, size: Int) -> Bool {
  opaque

  every k in 0..32 { k >= 32 - size or not has_bit32(word, k) }
}

// No bits follow the node's.
pub spec fn Decision.is_short(self, size: Int) -> Bool {
  every k in 0..lanes { is_short(@bits[k], size) }
}

pub spec fn Decision.parent(self, k: Int) -> Int {
  require lanes is 4 | 8 | 16 | 32, 0 <= k < lanes

  lane_in(@origins[k], lanes)
}

pub spec fn Decision.blocks(self, size: Int) -> [[Bool]] {
  opaque

  require size >= 0
  claim result.size == lanes and every k in 0..lanes { result[k] == top_bits(@bits[k], size) }

  range_list(0, lanes).map(k => top_bits(@bits[k], size))
}

// The lineup that it leads to.
pub spec fn Decision.moves(self, from: Lineup, size: Int) -> Lineup {
  require lanes is 4 | 8 | 16 | 32, from.paths.size == lanes, size >= 0

  from.after(@origins, @blocks(size), size)
}

pub spec fn is_decided<n, lanes>(
  ranking: Ranking<n, lanes>,
  decision: Decision<lanes>,
  from: Lineup,
  size: Int,
) -> Bool {
  require lanes is 4 | 8 | 16 | 32, from.paths.size == lanes, size >= 0

  decision.is_short(size) and ranking.ranks(decision.moves(from, size))
}

pub spec fn is_whole(word: u32, left: u32, right: u32, half: Int) -> Bool {
  require half >= 0

  is_short(word, 2 * half)
    and top_bits(word, 2 * half) == whole(top_bits(left, half), top_bits(right, half))
}

pub spec fn Decision.is_join_of(
  self,
  left: Decision<lanes>,
  right: Decision<lanes>,
  half: Int,
) -> Bool {
  require lanes is 4 | 8 | 16 | 32, half >= 0

  every k in 0..lanes {
    @origins[k] == left.origins[right.parent(k)]
      and is_whole(@bits[k], left.bits[right.parent(k)], right.bits[k], half)
  }
}

pub spec fn Decision.is_double_of(self, right: Decision<lanes>, half: Int) -> Bool {
  require half >= 0

  @origins == right.origins and every k in 0..lanes { is_whole(@bits[k], 0, right.bits[k], half) }
}

pub proof fn zero_is_short(size: Int) {
  require size >= 0
  claim is_short(0, size) and top_bits(0, size) == same_bits(size, false)
}

proof fn halves_in_a_word(left: u32, right: u32, half: Int) {
  spec word = left ^ (right | (right >> half))

  require 1 <= half <= 16, is_short(left, half), is_short(right, half)

  claim is_whole(word, left, right, half)
}

// Two nodes' encodings lead where the whole one's does.
pub proof fn a_path_in_halves(path: [Bool], left: [Bool], right: [Bool]) {
  require left.size == right.size, definition.is_node_size(left.size), left.size <= 512
  claim (path + polar(left)) + polar(right) == path + polar(whole(left, right))

  encoding_of_halves(polar(left), polar(right))
  polar_undoes_itself(left)
}

pub proof fn moved_in_halves<lanes>(
  from: Lineup,
  left: Decision<lanes>,
  right: Decision<lanes>,
  both: Decision<lanes>,
  half: Int,
) {
  spec (middle, end) = (left.moves(from, half), both.moves(from, 2 * half))

  require lanes is 4 | 8 | 16 | 32,
    from.paths.size == lanes,
    half is 1 | 2 | 4 | 8 | 16,
    both.is_join_of(left, right, half)

  claim end == right.moves(middle, half) and both.is_short(2 * half)

  prove every k in 0..lanes { end.paths[k] == right.moves(middle, half).paths[k] } by {
    a_path_in_halves(
      from.paths[both.parent(k)],
      top_bits(left.bits[right.parent(k)], half),
      top_bits(right.bits[k], half),
    )
  }
}

pub proof fn moved_past_frozen<lanes>(
  from: Lineup,
  right: Decision<lanes>,
  both: Decision<lanes>,
  half: Int,
) {
  spec (middle, end) = (from.skipped(half), both.moves(from, 2 * half))

  require lanes is 4 | 8 | 16 | 32,
    from.paths.size == lanes,
    half is 1 | 2 | 4 | 8 | 16,
    both.is_double_of(right, half)

  claim end == right.moves(middle, half) and both.is_short(2 * half)

  textbook.zeros_encode_to_zeros(half)
  prove every k in 0..lanes { end.paths[k] == right.moves(middle, half).paths[k] } by {
    a_path_in_halves(
      from.paths[both.parent(k)],
      same_bits(half, false),
      top_bits(right.bits[k], half),
    )
  }
}

proof fn moved_by_zeros<lanes>(from: Lineup, zeros: Decision<lanes>, size: Int) {
  require lanes is 4 | 8 | 16 | 32, from.paths.size == lanes, size is 1 | 2 | 4 | 8
  require every k in 0..lanes { zeros.origins[k] == k and zeros.bits[k] == 0 }
  claim zeros.moves(from, size) == from.skipped(size) and zeros.is_short(size)

  textbook.zeros_encode_to_zeros(size)
}

spec fn same_blocks<lanes>(chosen: Fork<lanes>, size: Int) -> [[Bool]] {
  opaque

  require size >= 0
  claim result.size == lanes
    and every k in 0..lanes { result[k] == same_bits(size, chosen.bits[k] < 0) }

  range_list(0, lanes).map(k => same_bits(size, chosen.bits[k] < 0))
}

// Bit i of each path's encoding, as 0 or -1.
spec fn has_bit_row<lanes>(decision: Decision<lanes>, i: Int, row: Row<lanes>) -> Bool {
  every k in 0..lanes {
    row[k] == if has_bit32(decision.bits[k], 31 - i) { -1 } else { 0 }
  }
}

// Frozen positions.

// `free` has a 1 for each of the next `size` positions that isn't frozen.
pub spec fn has_free(frozen: [Bool], at: Int, free: u8, size: Int) -> Bool {
  0 <= size <= 8
    and free < 1 << size
    and 0 <= at
    and at + size <= frozen.size
    and every i in at..at + size { frozen[i] == not has_bit(free, at + size - 1 - i) }
}

proof fn shapes_of_free(lineup: Lineup, free: u8, size: Int) {
  require size is 1 | 2 | 4 | 8, has_free(lineup.book.frozen, lineup.at, free, size)
  claim if free == 0 { lineup.is_frozen_for(size) }
  claim if free == 1 {
    lineup.is_frozen_for(size - 1) and not lineup.book.frozen[lineup.at + size - 1]
  }

  claim if free == (1 << size) - 1 {
    every i in lineup.at..lineup.at + size { not lineup.book.frozen[i] }
  }
}

proof fn halves_of_free(lineup: Lineup, free: u8, size: Int) {
  spec (frozen, half) = (lineup.book.frozen, size / 2)

  require size is 2 | 4 | 8, has_free(frozen, lineup.at, free, size)

  claim has_free(frozen, lineup.at, free >> half, half)
  claim has_free(frozen, lineup.at + half, free & u8((1 << half) - 1), half)
  claim if free >> half == 0 { lineup.is_frozen_for(half) }
}

// Beliefs.

// The rows have each path's beliefs about the next node, shifted as a ranking takes them.
pub spec fn has_node<lanes>(rows: [Row<lanes>], lineup: Lineup) -> Bool {
  lanes is 4 | 8 | 16 | 32
    and rows.size is 1 | 2 | 4 | 8
    and lineup.is_shaped(lanes)
    and lineup.is_at_node(rows.size)
    and are_beliefs(rows, lineup)
}

pub spec fn are_beliefs<lanes>(rows: [Row<lanes>], lineup: Lineup) -> Bool {
  opaque

  require lineup.paths.size == lanes, lineup.is_at_node(rows.size)

  every k in 0..lanes {
    every i in 0..rows.size { rows[i][k] == 2048 * lineup.node(k, rows.size)[i] }
  }
}

pub spec fn is_ready<n, lanes>(
  ranking: Ranking<n, lanes>,
  rows: [Row<lanes>],
  free: u8,
  lineup: Lineup,
) -> Bool {
  ranking.ranks(lineup)
    and has_node(rows, lineup)
    and has_free(lineup.book.frozen, lineup.at, free, rows.size)
}

proof fn rows_are_bounded<lanes>(rows: [Row<lanes>], lineup: Lineup) {
  require has_node(rows, lineup)
  claim every k in 0..lanes {
    every i in 0..rows.size {
      magnitude(rows[i][k]) <= 2048 * textbook.belief_limit(rows.size)
    }
  } by {
    metrics_are_bounded(lineup, k, rows.size)
  }
}

proof fn rows_on_the_left<lanes>(above: [Row<lanes>], lineup: Lineup, below: [Row<lanes>]) {
  spec half = below.size

  require has_node(above, lineup), above.size == 2 * half
  require every i in 0..half {
    every k in 0..lanes {
      below[i][k] == belief_in_xor(above[i][k], above[half + i][k])
    }
  }

  claim has_node(below, lineup)

  rows_are_bounded(above, lineup)
  unfold are_beliefs(above, lineup)
  prove every k in 0..lanes {
    every i in 0..half { below[i][k] == 2048 * lineup.node(k, half)[i] }
  }
}

proof fn rows_past_frozen<lanes>(above: [Row<lanes>], lineup: Lineup, below: [Row<lanes>]) {
  spec (half, middle) = (below.size, lineup.skipped(below.size))

  require has_node(above, lineup), above.size == 2 * half
  require every i in 0..half {
    every k in 0..lanes { below[i][k] == above[i][k] +% above[half + i][k] }
  }

  claim has_node(below, middle)

  rows_are_bounded(above, lineup)
  unfold are_beliefs(above, lineup)
  prove every k in 0..lanes {
    every i in 0..half { below[i][k] == 2048 * middle.node(k, half)[i] }
  } by {
    textbook.cost_of_a_frozen_left(lineup.book.heard, lineup.paths[k], half)
  }

  unfold are_beliefs(below, middle)
}

spec fn is_right_row<lanes>(
  above: [Row<lanes>],
  left: Decision<lanes>,
  i: Int,
  row: Row<lanes>,
) -> Bool {
  require lanes is 4 | 8 | 16 | 32, 0 <= i < above.size / 2

  every k in 0..lanes {
    flip = if has_bit32(left.bits[k], 31 - i) { i32(-1) } else { 0 }
    row[k]
      == belief_in_second(above[i][left.parent(k)], above[above.size / 2 + i][left.parent(k)], flip)
  }
}

proof fn rows_on_the_right<lanes>(
  above: [Row<lanes>],
  lineup: Lineup,
  left: Decision<lanes>,
  below: [Row<lanes>],
) {
  spec (half, middle) = (below.size, left.moves(lineup, below.size))

  require has_node(above, lineup),
    above.size == 2 * half,
    every i in 0..half { is_right_row(above, left, i, below[i]) }

  claim has_node(below, middle)

  halves_are_nodes(lineup.at, 2 * half)
  rows_are_bounded(above, lineup)
  prove every k in 0..lanes {
    every i in 0..half { below[i][k] == 2048 * middle.node(k, half)[i] }
  } by {
    bits = top_bits(left.bits[k], half)
    beliefs_of_right(lineup.book.heard, lineup.paths[left.parent(k)], polar(bits))
    polar_undoes_itself(bits)
    prove middle.node(k, half) == right_beliefs(lineup.node(left.parent(k), 2 * half), bits)
  }
}

// What `reduce` leaves in a lane.
spec fn reduced<lanes>(
  rows: [Row<lanes>],
  k: Int,
  f: fn(i32) -> i32,
  op: fn(i32, i32) -> i32,
) -> i32 {
  require rows.size is 1 | 2 | 4 | 8, 0 <= k < lanes

  match rows.size {
    1 => f(rows[0][k])
    2 => op(f(rows[0][k]), f(rows[1][k]))
    4 => op(op(f(rows[0][k]), f(rows[2][k])), op(f(rows[1][k]), f(rows[3][k])))
    else => op(
      op(op(f(rows[0][k]), f(rows[4][k])), op(f(rows[2][k]), f(rows[6][k]))),
      op(op(f(rows[1][k]), f(rows[5][k])), op(f(rows[3][k]), f(rows[7][k]))),
    )
  }
}

proof fn sums_in_a_lane<lanes>(rows: [Row<lanes>], lineup: Lineup, k: Int) {
  spec beliefs = lineup.node(k, rows.size)

  require has_node(rows, lineup), 0 <= k < lanes

  claim reduced(rows, k, belief => belief, (a, b) => a +% b) == 2048 * beliefs.sum()
  claim reduced(rows, k, size_of, (a, b) => a +% b) == 2048 * weight(beliefs)
  claim reduced(rows, k, belief => size_of(belief) -% belief, (a, b) => a +% b)
    == 2048 * (weight(beliefs) - beliefs.sum())

  unfold are_beliefs(rows, lineup)
  metrics_are_bounded(lineup, k, rows.size)
  a_small_sum(beliefs)
  a_small_sum(magnitudes(beliefs))
  prove every i in 0..rows.size {
    rows[i][k] == 2048 * beliefs[i]
      and size_of(rows[i][k]) == 2048 * magnitudes(beliefs)[i]
      and size_of(rows[i][k]) -% rows[i][k] == 2048 * (magnitudes(beliefs)[i] - beliefs[i])
  }

  cases rows.size
}

// Nodes that are settled.

// Every path has followed its beliefs through the next node.
spec fn believing(lineup: Lineup, size: Int) -> Lineup {
  opaque

  require lineup.paths.size is 4 | 8 | 16 | 32, lineup.is_at_node(size)

  lineup.after(own_lanes(lineup.paths.size), believed_blocks(lineup, size), size)
}

spec fn own_lanes(count: Int) -> [i32] {
  require 0 <= count <= 32

  range_list(0, count).map(k => i32.wrap(k))
}

spec fn believed_blocks(lineup: Lineup, size: Int) -> [[Bool]] {
  require lineup.is_at_node(size)

  range_list(0, lineup.paths.size).map(k => signs(lineup.node(k, size)))
}

proof fn settled_by_margins<n, lanes>(
  ranking: Ranking<n, lanes>,
  rows: [Row<lanes>],
  lineup: Lineup,
  margins: Row<lanes>,
) {
  spec size = rows.size

  require ranking.ranks(lineup), has_node(rows, lineup), ranking.beats_branches(margins)
  require every i in lineup.at..lineup.at + size { not lineup.book.frozen[i] }
  require every k in 0..lanes {
    (every i in 0..size { margins[k] <= magnitude(rows[i][k]) })
      and any i in 0..size { margins[k] == magnitude(rows[i][k]) }
  }

  claim ranking.ranks(believing(lineup, size))

  ranked_past_a_settled_node(
    ranking,
    lineup,
    size,
    margins,
    own_lanes(lanes),
    believed_blocks(lineup, size),
  )
}

// The signs of a lane's first `count` beliefs, at the top of a word.
spec fn sign_bits<lanes>(rows: [Row<lanes>], k: Int, count: Int) -> u32 {
  require 0 <= k < lanes, 0 <= count <= rows.size <= 8

  if count == 0 { return 0 }
  sign_bits(rows, k, count - 1) | ((u32.wrap(rows[count - 1][k]) & 0x8000_0000) >> (count - 1))
}

proof fn bits_of_signs<lanes>(rows: [Row<lanes>], k: Int, count: Int) {
  require 0 <= k < lanes, 0 <= count <= rows.size <= 8
  decreases count
  claim every j in 0..32 {
    has_bit32(sign_bits(rows, k, count), j) == (31 - j < count and rows[31 - j][k] < 0)
  }

  if count == 0 { return }
  bits_of_signs(rows, k, count - 1)
}

proof fn moved_as_believed<lanes>(rows: [Row<lanes>], lineup: Lineup, decision: Decision<lanes>) {
  spec size = rows.size

  require has_node(rows, lineup)
  require every k in 0..lanes {
    decision.origins[k] == k and decision.bits[k] == sign_bits(rows, k, size)
  }

  claim decision.is_short(size) and decision.moves(lineup, size) == believing(lineup, size)

  prove every k in 0..lanes {
    is_short(decision.bits[k], size)
      and top_bits(decision.bits[k], size) == signs(lineup.node(k, size))
  } by {
    bits_of_signs(rows, k, size)
  }
}
