// Decides a node of eight positions for every path on the list, without leaving the registers.
//
// A belief adds up at most 2^10 soft values of 2^7, and is shifted by 11, so it fits in an i32.

import ./min_sum { belief_in_second, belief_in_xor, size_of }
import ./ranking { Fork, Ranking, Row, inherit }
import ./rows { combine, row_of }

// How a node was decided: which lane each path was in as the node began, in the low bits, and the
// path's encoding of the node, with the first bit at the top.
pub data Decision<lanes> { origins: Row<lanes>, bits: [u32; lanes] }

// Puts two halves of `half` positions together, where the whole fits in a word.
pub inline fn joined<lanes>(
  left: Decision<lanes>,
  right: Decision<lanes>,
  half: Int,
) -> Decision<lanes> {
  lefts = inherit(left.bits, right.origins)
  bits = row_of<u32, lanes>(k => lefts[k] ^ (right.bits[k] | (right.bits[k] >> half)))
  Decision { origins: inherit(left.origins, right.origins), bits }
}

// The same, if the left half is frozen.
pub inline fn doubled<lanes>(right: Decision<lanes>, half: Int) -> Decision<lanes> {
  Decision { ..right, bits: row_of<u32, lanes>(k => right.bits[k] | (right.bits[k] >> half)) }
}

type Node<lanes, size> = [Row<lanes>; size]

// Decides a node whose only free position is its last, while the list has `count` paths and room
// for all their branches.
pub inline fn double_8<n, lanes>(
  edit ranking: Ranking<n, lanes>,
  node: Node<lanes, 8>,
  count: u8,
) -> Decision<lanes> {
  repeated(ranking.double(total(node, belief => belief), total(node, size_of), count), 8)
}

// An inline function can't call itself, so each size is given the next one down.
pub inline fn decide_8<n, lanes>(
  edit ranking: Ranking<n, lanes>,
  node: Node<lanes, 8>,
  free: u8,
) -> Decision<lanes> {
  decide<n, lanes, 8>(edit ranking, node, free, true, decide_4<n, lanes>)
}

inline fn decide_4<n, lanes>(
  edit ranking: Ranking<n, lanes>,
  node: Node<lanes, 4>,
  free: u8,
  may_settle: Bool,
) -> Decision<lanes> {
  decide<n, lanes, 4>(edit ranking, node, free, may_settle, decide_2<n, lanes>)
}

inline fn decide_2<n, lanes>(
  edit ranking: Ranking<n, lanes>,
  node: Node<lanes, 2>,
  free: u8,
  may_settle: Bool,
) -> Decision<lanes> {
  decide<n, lanes, 2>(edit ranking, node, free, may_settle, decide_1<n, lanes>)
}

inline fn decide_1<n, lanes>(
  edit ranking: Ranking<n, lanes>,
  node: Node<lanes, 1>,
  free: u8,
  may_settle: Bool,
) -> Decision<lanes> {
  if free == 0 { return freeze(edit ranking, node) }
  if may_settle and ranking.is_settled(weakest(node)) { return as_believed(node) }
  repeated(fork(edit ranking, node), 1)
}

// `free` has a bit for each position. A node that's all free often displaces no path, and can then
// be taken as it's believed. `may_settle` says whether that's worth asking.
inline fn decide<n, lanes, size>(
  edit ranking: Ranking<n, lanes>,
  node: Node<lanes, size>,
  free: u8,
  may_settle: Bool,
  decide_half: fn(edit Ranking<n, lanes>, Node<lanes, size / 2>, u8, Bool) -> Decision<lanes>,
) -> Decision<lanes> {
  if free == 1 { return repeated(fork(edit ranking, node), size) }
  all = u8(0xff) >> (8 - size)
  if may_settle and free == all and ranking.is_settled(weakest(node)) { return as_believed(node) }
  if free == 0 { return freeze(edit ranking, node) }

  half = size / 2
  var rows = [[i32(0); lanes]; size / 2]
  var left = Decision { origins: [i32(0); lanes], bits: [u32(0); lanes] }
  if free >> half == 0 {
    for i in 0..half { rows[i] = combine(node[i], node[half + i], (a, b) => a +% b) }

    // Where two beliefs disagree and cancel out, one is contradicted whatever is chosen.
    ranking.charge(combine(total(node, size_of), total(rows, size_of), (a, b) => a -% b))
  } else {
    for i in 0..half { rows[i] = combine(node[i], node[half + i], belief_in_xor) }
    if free >> half == 1 {
      chosen = fork(edit ranking, rows)
      left = repeated(chosen, half)
      rows = seconds<lanes, size>(node, chosen.origins, _ => chosen.bits)
    } else {
      left = decide_half(edit ranking, rows, free >> half, false)
      rows = seconds<lanes, size>(
        node,
        left.origins,
        i => row_of<i32, lanes>(k => i32.wrap(left.bits[k] <<% i) >> 31),
      )
    }
  }

  right = decide_half(edit ranking, rows, free & (all >> half), true)
  if free >> half == 0 { doubled(right, half) } else { joined(left, right, half) }
}

// The beliefs of a node's right half, given each bit of its left half as 0 or -1.
inline fn seconds<lanes, size>(
  node: Node<lanes, size>,
  origins: Row<lanes>,
  bits_at: fn(Int) -> Row<lanes>,
) -> Node<lanes, size / 2> {
  var rows = [[i32(0); lanes]; size / 2]
  for i in 0..size / 2 {
    (a, b, bits) = (inherit(node[i], origins), inherit(node[size / 2 + i], origins), bits_at(i))
    rows[i] = row_of<i32, lanes>(k => belief_in_second(a[k], b[k], bits[k]))
  }

  rows
}

inline fn freeze<n, lanes, size>(
  edit ranking: Ranking<n, lanes>,
  node: Node<lanes, size>,
) -> Decision<lanes> {
  ranking.charge(total(node, belief => size_of(belief) -% belief))
  Decision { origins: row_of<i32, lanes>(k => i32(k)), bits: [0; lanes] }
}

// Only the node's last position is free, so it's all 0s or all 1s.
inline fn fork<n, lanes, size>(
  edit ranking: Ranking<n, lanes>,
  node: Node<lanes, size>,
) -> Fork<lanes> {
  ranking.fork(total(node, belief => belief), total(node, size_of))
}

inline fn repeated<lanes>(chosen: Fork<lanes>, size: Int) -> Decision<lanes> {
  ones = u32.max_value() <<% (32 - size)
  Decision {
    origins: chosen.origins,
    bits: row_of<u32, lanes>(k => u32.wrap(chosen.bits[k]) & ones),
  }
}

inline fn as_believed<lanes, size>(node: Node<lanes, size>) -> Decision<lanes> {
  var bits = [u32(0); lanes]
  for i in 0..size {
    for k in 0..lanes { bits[k] |= (u32.wrap(node[i][k]) & 0x8000_0000) >> i }
  }

  Decision { origins: row_of<i32, lanes>(k => i32(k)), bits }
}

inline fn weakest<lanes, size>(node: Node<lanes, size>) -> Row<lanes> {
  reduce(node, size_of, (a, b) => min(a, b))
}

inline fn total<lanes, size>(node: Node<lanes, size>, f: fn(i32) -> i32) -> Row<lanes> {
  reduce(node, f, (a, b) => a +% b)
}

// Combines the rows in pairs, so that few steps wait for each other.
inline fn reduce<lanes, size>(
  node: Node<lanes, size>,
  f: fn(i32) -> i32,
  op: fn(i32, i32) -> i32,
) -> Row<lanes> {
  var rows = copy node
  for i in 0..size { rows[i] = row_of<i32, lanes>(k => f(node[i][k])) }
  if size > 4 {
    for i in 0..4 { rows[i] = combine(rows[i], rows[4 + i], op) }
  }

  if size > 2 {
    for i in 0..2 { rows[i] = combine(rows[i], rows[2 + i], op) }
  }

  if size > 1 { combine(rows[0], rows[1], op) } else { rows[0] }
}
