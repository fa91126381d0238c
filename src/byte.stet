// Decides a node of eight positions for every path on the list, without leaving the registers.
//
// A belief adds up at most 2^10 soft values of 2^7, and is shifted by 11, so it fits in an i32.
//
// Each step takes the `lineup` of paths that the lanes stand for, which only its proof uses.

part proofs/byte

import ./costs {
  a_small_sum, magnitude, magnitudes, right_beliefs, same_bits, signs, weight, whole,
}
import ./definition { halves_are_nodes, polar, polar_undoes_itself }
import ./min_sum { belief_in_second, belief_in_xor, size_of }
import ./ranking {
  Fork, Lineup, Ranking, Row, inherit, lane_in, metrics_are_bounded, ranked_past_a_fork,
  ranked_past_a_settled_node, ranked_past_frozen, ready_to_fork,
}
import ./rows { combine, row_of }
import ./textbook { beliefs_of_right, encoding_of_halves }
import ./words { top_bits }

// How a node was decided: which lane each path was in as the node began, in the low bits, and the
// path's encoding of the node, with the first bit at the top.
pub data Decision<lanes> { origins: Row<lanes>, bits: [u32; lanes] }

// Puts two halves of `half` positions together, where the whole fits in a word.
pub inline fn joined<lanes>(
  left: Decision<lanes>,
  right: Decision<lanes>,
  half: Int,
) -> Decision<lanes> {
  require lanes is 4 | 8 | 16 | 32, 1 <= half <= 16
  claim if left.is_short(half) and right.is_short(half) { result.is_join_of(left, right, half) }

  lefts = inherit(left.bits, right.origins)
  bits = row_of<u32, lanes>(k => lefts[k] ^ (right.bits[k] | (right.bits[k] >> half)))
  prove every k in 0..lanes {
    not is_short(lefts[k], half)
      or not is_short(right.bits[k], half)
      or is_whole(bits[k], lefts[k], right.bits[k], half)
  } by {
    halves_in_a_word(lefts[k], right.bits[k], half)
  }

  Decision { origins: inherit(left.origins, right.origins), bits }
}

// The same, if the left half is frozen.
pub inline fn doubled<lanes>(right: Decision<lanes>, half: Int) -> Decision<lanes> {
  require 1 <= half <= 16
  claim if right.is_short(half) { result.is_double_of(right, half) }

  bits = row_of<u32, lanes>(k => right.bits[k] | (right.bits[k] >> half))
  prove every k in 0..lanes {
    not is_short(right.bits[k], half) or is_whole(bits[k], 0, right.bits[k], half)
  } by {
    zero_is_short(half)
  }

  Decision { ..right, bits }
}

type Node<lanes, size> = [Row<lanes>; size]

// Decides a node whose only free position is its last, while the list has `count` paths and room
// for all their branches.
pub inline fn double_8<n, lanes>(
  edit ranking: Ranking<n, lanes>,
  node: Node<lanes, 8>,
  count: u8,
  lineup: ProofOnly<Lineup>,
) -> Decision<lanes> {
  proved require is_ready(ranking, node, 1, lineup),
    count is 1 | 2 | 4 | 8 | 16,
    2 * count <= n,
    ranking.is_filling(count)
  claim never panics
  claim is_decided(ranking, result, lineup, 8) and ranking.is_filling(2 * count)

  (sums, sizes) = totals(node, lineup)
  proof ready_to_fork(ranking, lineup, 8, sums, sizes)
  chosen = ranking.double(sums, sizes, count)
  proof ranked_past_a_fork(
    old ranking,
    lineup,
    8,
    sums,
    sizes,
    chosen,
    same_blocks(chosen, 8),
    ranking,
  )
  repeated(chosen, 8)
}

// An inline function can't call itself, so each size is given the next one down.
pub inline fn decide_8<n, lanes>(
  edit ranking: Ranking<n, lanes>,
  node: Node<lanes, 8>,
  free: u8,
  lineup: ProofOnly<Lineup>,
) -> Decision<lanes> {
  proved require is_ready(ranking, node, free, lineup)
  claim never panics
  claim is_decided(ranking, result, lineup, 8)
  claim if free == 0 { ranking.has_classes_of(old ranking) }

  decide<n, lanes, 8>(edit ranking, node, free, true, lineup, decide_4<n, lanes>)
}

inline fn decide_4<n, lanes>(
  edit ranking: Ranking<n, lanes>,
  node: Node<lanes, 4>,
  free: u8,
  may_settle: Bool,
  lineup: ProofOnly<Lineup>,
) -> Decision<lanes> {
  decide<n, lanes, 4>(edit ranking, node, free, may_settle, lineup, decide_2<n, lanes>)
}

inline fn decide_2<n, lanes>(
  edit ranking: Ranking<n, lanes>,
  node: Node<lanes, 2>,
  free: u8,
  may_settle: Bool,
  lineup: ProofOnly<Lineup>,
) -> Decision<lanes> {
  decide<n, lanes, 2>(edit ranking, node, free, may_settle, lineup, decide_1<n, lanes>)
}

inline fn decide_1<n, lanes>(
  edit ranking: Ranking<n, lanes>,
  node: Node<lanes, 1>,
  free: u8,
  may_settle: Bool,
  lineup: ProofOnly<Lineup>,
) -> Decision<lanes> {
  proved require is_ready(ranking, node, free, lineup)
  claim never panics
  claim is_decided(ranking, result, lineup, 1)

  if free == 0 { return freeze(edit ranking, node, lineup) }
  if may_settle and is_settled(ranking, node, lineup) { return as_believed(node, lineup) }
  repeated(fork(edit ranking, node, lineup), 1)
}

// `free` has a bit for each position. A node that's all free often displaces no path, and can then
// be taken as it's believed. `may_settle` says whether that's worth asking.
inline fn decide<n, lanes, size>(
  edit ranking: Ranking<n, lanes>,
  node: Node<lanes, size>,
  free: u8,
  may_settle: Bool,
  lineup: ProofOnly<Lineup>,
  decide_half: fn(
    edit Ranking<n, lanes>,
    Node<lanes, size / 2>,
    u8,
    Bool,
    ProofOnly<Lineup>,
  ) -> Decision<lanes>,
) -> Decision<lanes> {
  proved require is_ready(ranking, node, free, lineup)
  claim never panics
  claim is_decided(ranking, result, lineup, size)
  claim if free == 0 { ranking.has_classes_of(old ranking) }

  if free == 1 { return repeated(fork(edit ranking, node, lineup), size) }
  all = u8(0xff) >> (8 - size)
  if may_settle and free == all and is_settled(ranking, node, lineup) {
    return as_believed(node, lineup)
  }

  if free == 0 { return freeze(edit ranking, node, lineup) }

  half = size / 2
  proof halves_of_free(lineup, free, size)
  var rows = [[i32(0); lanes]; size / 2]
  var left = Decision { origins: [i32(0); lanes], bits: [u32(0); lanes] }
  if free >> half == 0 {
    rows = skip_left(edit ranking, node, lineup)
  } else {
    rows = firsts(node, lineup)
    if free >> half == 1 {
      chosen = fork(edit ranking, rows, lineup)
      left = repeated(chosen, half)
      rows = seconds<lanes, size>(node, left, lineup, _ => chosen.bits)
    } else {
      left = decide_half(edit ranking, rows, free >> half, false, lineup)
      rows = seconds<lanes, size>(
        node,
        left,
        lineup,
        i => row_of<i32, lanes>(k => i32.wrap(left.bits[k] <<% i) >> 31),
      )
    }
  }

  spec middle = if free >> half == 0 { lineup.skipped(half) } else { left.moves(lineup, half) }
  right = decide_half(edit ranking, rows, free & (all >> half), true, proof_only(middle))
  both = if free >> half == 0 { doubled(right, half) } else { joined(left, right, half) }
  proof if free >> half == 0 {
    moved_past_frozen(lineup, right, both, half)
  } else {
    moved_in_halves(lineup, left, right, both, half)
  }

  both
}

// The beliefs of a node's left half.
inline fn firsts<lanes, size>(
  node: Node<lanes, size>,
  lineup: ProofOnly<Lineup>,
) -> Node<lanes, size / 2> {
  proved require has_node(node, lineup)
  claim never panics
  claim has_node(result, lineup)

  var rows = [[i32(0); lanes]; size / 2]
  for i in 0..size / 2 {
    rows[i] = combine(node[i], node[size / 2 + i], belief_in_xor)
  }

  proof rows_on_the_left(node, lineup, rows)
  rows
}

// Goes past a left half that's frozen, and returns the beliefs of the right one.
inline fn skip_left<n, lanes, size>(
  edit ranking: Ranking<n, lanes>,
  node: Node<lanes, size>,
  lineup: ProofOnly<Lineup>,
) -> Node<lanes, size / 2> {
  spec middle = lineup.skipped(size / 2)

  proved require ranking.ranks(lineup), has_node(node, lineup), lineup.is_frozen_for(size / 2)
  claim never panics
  claim ranking.ranks(middle) and has_node(result, middle)

  var rows = [[i32(0); lanes]; size / 2]
  for i in 0..size / 2 {
    rows[i] = combine(node[i], node[size / 2 + i], (a, b) => a +% b)
  }

  proof rows_past_frozen(node, lineup, rows)

  // Where two beliefs disagree and cancel out, one is contradicted whatever is chosen.
  charges =
    combine(total_size(node, lineup), total_size(rows, proof_only(middle)), (a, b) => a -% b)
  prove every k in 0..lanes { charges[k] == 4096 * lineup.cost_of_zeros(k, size / 2) } by {
    metrics_are_bounded(lineup, k, size)
    metrics_are_bounded(middle, k, size / 2)
    textbook.cost_of_a_frozen_left(lineup.book.heard, lineup.paths[k], size / 2)
  }

  ranking.charge(charges)
  proof ranked_past_frozen(old ranking, lineup, size / 2, charges, ranking)
  rows
}

// The beliefs of a node's right half, given each bit of its left half as 0 or -1.
inline fn seconds<lanes, size>(
  node: Node<lanes, size>,
  left: Decision<lanes>,
  lineup: ProofOnly<Lineup>,
  bits_at: fn(Int) -> Row<lanes>,
) -> Node<lanes, size / 2> {
  proved require has_node(node, lineup)
  proved require every i in 0..size / 2 { has_bit_row(left, i, bits_at(i)) }
  claim has_node(result, left.moves(lineup, size / 2))

  var rows = [[i32(0); lanes]; size / 2]
  for i in 0..size / 2 {
    invariant every j in 0..i { is_right_row(node, left, j, rows[j]) }

    (a, b, bits) =
      (inherit(node[i], left.origins), inherit(node[size / 2 + i], left.origins), bits_at(i))
    rows[i] = row_of<i32, lanes>(k => belief_in_second(a[k], b[k], bits[k]))
  }

  proof rows_on_the_right(node, lineup, left, rows)
  rows
}

inline fn freeze<n, lanes, size>(
  edit ranking: Ranking<n, lanes>,
  node: Node<lanes, size>,
  lineup: ProofOnly<Lineup>,
) -> Decision<lanes> {
  proved require is_ready(ranking, node, 0, lineup)
  claim never panics
  claim is_decided(ranking, result, lineup, size) and ranking.has_classes_of(old ranking)

  proof rows_are_bounded(node, lineup)
  charges = total(node, belief => size_of(belief) -% belief)
  prove every k in 0..lanes { charges[k] == 4096 * lineup.cost_of_zeros(k, size) } by {
    sums_in_a_lane(node, lineup, k)
    textbook.cost_of_a_frozen_node(lineup.book.heard, lineup.paths[k], size)
  }

  ranking.charge(charges)
  proof ranked_past_frozen(old ranking, lineup, size, charges, ranking)
  zeros = Decision { origins: row_of<i32, lanes>(k => i32(k)), bits: [u32(0); lanes] }
  proof moved_by_zeros(lineup, zeros, size)
  zeros
}

// Only the node's last position is free, so it's all 0s or all 1s.
inline fn fork<n, lanes, size>(
  edit ranking: Ranking<n, lanes>,
  node: Node<lanes, size>,
  lineup: ProofOnly<Lineup>,
) -> Fork<lanes> {
  proved require is_ready(ranking, node, 1, lineup)
  claim never panics
  claim ranking.ranks(lineup.after(result.origins, same_blocks(result, size), size))
  claim every k in 0..lanes { result.bits[k] is 0 | -1 }

  (sums, sizes) = totals(node, lineup)
  proof ready_to_fork(ranking, lineup, size, sums, sizes)
  chosen = ranking.fork(sums, sizes)
  proof ranked_past_a_fork(
    old ranking,
    lineup,
    size,
    sums,
    sizes,
    chosen,
    same_blocks(chosen, size),
    ranking,
  )
  chosen
}

inline fn repeated<lanes>(chosen: Fork<lanes>, size: Int) -> Decision<lanes> {
  require 1 <= size <= 8
  proved require every k in 0..lanes { chosen.bits[k] is 0 | -1 }
  claim result.origins == chosen.origins
    and result.is_short(size)
    and result.blocks(size) == same_blocks(chosen, size)
  claim every i in 0..size { has_bit_row(result, i, chosen.bits) }

  ones = u32.max_value() <<% (32 - size)
  bits = row_of<u32, lanes>(k => u32.wrap(chosen.bits[k]) & ones)
  prove every k in 0..lanes {
    is_short(bits[k], size) and top_bits(bits[k], size) == same_bits(size, chosen.bits[k] < 0)
  }

  Decision { origins: chosen.origins, bits }
}

// Whether no branch of a node that's all free can displace a path.
inline fn is_settled<n, lanes, size>(
  ranking: Ranking<n, lanes>,
  node: Node<lanes, size>,
  lineup: ProofOnly<Lineup>,
) -> Bool {
  proved require is_ready(ranking, node, u8((1 << size) - 1), lineup)
  claim never panics
  claim if result { ranking.ranks(believing(lineup, size)) }

  proof rows_are_bounded(node, lineup)
  weakest = reduce(node, size_of, (a, b) => min(a, b))
  prove every k in 0..lanes {
    (every i in 0..size { weakest[k] <= magnitude(node[i][k]) })
      and any i in 0..size { weakest[k] == magnitude(node[i][k]) }
  }

  proof shapes_of_free(lineup, u8((1 << size) - 1), size)
  is_far_enough = ranking.is_settled(weakest)
  proof if is_far_enough { settled_by_margins(ranking, node, lineup, weakest) }
  is_far_enough
}

inline fn as_believed<lanes, size>(
  node: Node<lanes, size>,
  lineup: ProofOnly<Lineup>,
) -> Decision<lanes> {
  proved require has_node(node, lineup)
  claim never panics
  claim result.is_short(size) and result.moves(lineup, size) == believing(lineup, size)

  var bits = [u32(0); lanes]
  for i in 0..size {
    invariant every k in 0..lanes { bits[k] == sign_bits(node, k, i) }

    bits = row_of<u32, lanes>(k => bits[k] | ((u32.wrap(node[i][k]) & 0x8000_0000) >> i))
  }

  believed = Decision { origins: row_of<i32, lanes>(k => i32(k)), bits }
  proof moved_as_believed(node, lineup, believed)
  believed
}

// The total of each path's beliefs, and of their sizes.
inline fn totals<lanes, size>(
  node: Node<lanes, size>,
  lineup: ProofOnly<Lineup>,
) -> (Row<lanes>, Row<lanes>) {
  proved require has_node(node, lineup)
  claim never panics
  claim lineup.has_totals(size, result.0, result.1)

  proof rows_are_bounded(node, lineup)
  sums = total(node, belief => belief)
  prove every k in 0..lanes { sums[k] == 2048 * lineup.node(k, size).sum() } by {
    sums_in_a_lane(node, lineup, k)
  }

  (sums, total_size(node, lineup))
}

inline fn total_size<lanes, size>(
  node: Node<lanes, size>,
  lineup: ProofOnly<Lineup>,
) -> Row<lanes> {
  proved require has_node(node, lineup)
  claim never panics
  claim every k in 0..lanes { result[k] == 2048 * weight(lineup.node(k, size)) }

  proof rows_are_bounded(node, lineup)
  sizes = total(node, size_of)
  prove every k in 0..lanes { sizes[k] == 2048 * weight(lineup.node(k, size)) } by {
    sums_in_a_lane(node, lineup, k)
  }

  sizes
}

inline fn total<lanes, size>(node: Node<lanes, size>, f: fn(i32) -> i32) -> Row<lanes> {
  reduce(node, f, (a, b) => a +% b)
}

// Combines the rows in pairs, so that few steps wait for each other.
inline fn reduce<lanes, size>(
  node: Node<lanes, size>,
  f: fn(i32) -> i32,
  op: fn(i32, i32) -> i32,
) -> Row<lanes> {
  claim every k in 0..lanes { result[k] == reduced(node, k, f, op) }

  var rows = copy node
  for i in 0..size {
    invariant every j in 0..i {
      every k in 0..lanes { rows[j][k] == f(node[j][k]) }
    }

    rows[i] = row_of<i32, lanes>(k => f(node[i][k]))
  }

  if size > 4 { combine_halves(edit rows, 4, op) }
  if size > 2 { combine_halves(edit rows, 2, op) }
  if size > 1 { combine(rows[0], rows[1], op) } else { rows[0] }
}

inline fn combine_halves<lanes, size>(
  edit rows: Node<lanes, size>,
  half: Size,
  op: fn(i32, i32) -> i32,
) {
  require 2 * half <= size
  claim every i in 0..half {
    every k in 0..lanes { rows[i][k] == op((old rows)[i][k], (old rows)[half + i][k]) }
  }

  for i in 0..half { rows[i] = combine(rows[i], rows[half + i], op) }
}
