// The list's steps between nodes of eight positions or more, on 16-bit beliefs.
//
// A belief about such a node adds up at most 2^7 soft values of 2^7, and so does any sum here. So
// they fit in an i16, whatever the block.

import ./byte { Decision }
import ./min_sum { narrow_belief_in_xor, narrow_size_of }
import ./ranking { Ranking, Row, belief_shift, inherit }
import ./rows { combine, row_of }

// Each path's beliefs about two positions in a row, which move between lanes as one 32-bit number.
type Pairs<lanes> = [i16; 2 * lanes]

// Each path's beliefs about 8 positions.
pub type Octet<lanes> = [Pairs<lanes>; 4]

pub inline fn go_left<lanes>(above: [Octet<lanes>], edit below: [Octet<lanes>]) {
  require above.size == 2 * below.size

  for i in 0..below.size {
    store<lanes>(edit below[i], firsts(above[i], above[below.size + i]))
  }
}

pub inline fn go_right<lanes>(
  above: [Octet<lanes>],
  edit below: [Octet<lanes>],
  left: Decision<lanes>,
  words: [[u32; lanes]],
) {
  require above.size == 2 * below.size

  fill_right(edit below, left.bits, words, i => inherit_octet(above[i], left.origins))
}

// The same, from beliefs that all paths have in common.
pub inline fn go_right_in_common<lanes>(
  above: [i16],
  edit below: [Octet<lanes>],
  left: Decision<lanes>,
  words: [[u32; lanes]],
) {
  require above.size == 16 * below.size

  fill_right(edit below, left.bits, words, i => spread<lanes>(above[8 * i..][..8]))
}

// The same, from a node of two octets.
pub inline fn last_seconds<lanes>(
  a: Octet<lanes>,
  b: Octet<lanes>,
  left: Decision<lanes>,
) -> Octet<lanes> {
  seconds(inherit_octet(a, left.origins), inherit_octet(b, left.origins), signs_of(left.bits), 0)
}

// The left half's encoding is in `bits` if it fits, and otherwise in `words`.
inline fn fill_right<lanes>(
  edit below: [Octet<lanes>],
  bits: [u32; lanes],
  words: [[u32; lanes]],
  above: fn(Int) -> Octet<lanes>,
) {
  size = below.size
  if size == 1 {
    store<lanes>(edit below[0], seconds(above(0), above(1), signs_of(bits), 0))
  }

  for i in 0..size / 2 {
    word = if size <= 4 { bits } else { words[i / 2] }
    signs = signs_of(row_of<u32, lanes>(k => word[k] <<% (16 * (i % 2))))
    store<lanes>(edit below[2 * i], seconds(above(2 * i), above(size + 2 * i), signs, 0))
    store<lanes>(
      edit below[2 * i + 1],
      seconds(above(2 * i + 1), above(size + 2 * i + 1), signs, 8),
    )
  }
}

// Adds up the octets of a node whose last is the only one with free positions, and charges each
// path for the beliefs that cancel out.
pub inline fn fold<n, lanes>(
  node: [Octet<lanes>],
  edit ranking: Ranking<n, lanes>,
) -> Octet<lanes> {
  var sums = [[i16(0); 2 * lanes]; 4], sizes = [[i16(0); 2 * lanes]; 4], canceled = [i32(0); lanes]
  for octet in node {
    for j in 0..4 {
      sums[j] = combine(sums[j], octet[j], (a, b) => a +% b)
      sizes[j] = combine(sizes[j], octet[j], (a, b) => a +% narrow_size_of(b))
    }
  }

  for j in 0..4 {
    pairs = combine(sizes[j], sums[j], (a, b) => a -% narrow_size_of(b))
    for k in 0..lanes {
      canceled[k] = canceled[k] +% (i32(pairs[2 * k]) + i32(pairs[2 * k + 1]))
    }
  }

  ranking.charge(row_of<i32, lanes>(k => canceled[k] *% (1 << belief_shift)))
  sums
}

// Assigning a whole octet would copy it through the stack.
inline fn store<lanes>(edit place: Octet<lanes>, octet: Octet<lanes>) {
  for j in 0..4 { place[j] = octet[j] }
}

pub inline fn firsts<lanes>(a: Octet<lanes>, b: Octet<lanes>) -> Octet<lanes> {
  var octet = [[i16(0); 2 * lanes]; 4]
  for j in 0..4 { octet[j] = combine(a[j], b[j], narrow_belief_in_xor) }
  octet
}

// The beliefs about `b`, given the 8 bits of `signs` from `first` on.
inline fn seconds<lanes>(
  a: Octet<lanes>,
  b: Octet<lanes>,
  signs: Pairs<lanes>,
  first: Int,
) -> Octet<lanes> {
  var octet = [[i16(0); 2 * lanes]; 4]
  for j in 0..4 {
    // Up to 32 bytes, one instruction applies a sign. Wider vectors have masks instead.
    if lanes <= 8 {
      sign = row_of<i16, 2 * lanes>(k => signs[k] <<% (first + 2 * j))
      octet[j] = row_of<i16, 2 * lanes>(
        k => b[j][k]
          +% (if sign[k] < 0 { 0 -% a[j][k] } else if sign[k] == 0 { 0 } else { a[j][k] })
      )
    } else {
      bit = i16.wrap(0x8000 >> (first + 2 * j))
      octet[j] = row_of<i16, 2 * lanes>(k => if (signs[k] & bit) != 0 {
        b[j][k] -% a[j][k]
      } else {
        b[j][k] +% a[j][k]
      })
    }
  }

  octet
}

// Lays out each path's top 16 bits so that a shift left by 2j gives pair j its signs, and never 0.
inline fn signs_of<lanes>(bits: [u32; lanes]) -> Pairs<lanes> {
  split(row_of<u32, lanes>(k => ((bits[k] <<% 1) & 0xffff_0000) | (bits[k] >> 16) | 0x0001_0001))
}

pub inline fn spread<lanes>(beliefs: [i16]) -> Octet<lanes> {
  require beliefs.size == 8

  var octet = [[i16(0); 2 * lanes]; 4]
  for j in 0..4 {
    octet[j] = row_of<i16, 2 * lanes>(k => beliefs[2 * j + k % 2])
  }

  octet
}

inline fn inherit_octet<lanes>(octet: Octet<lanes>, origins: Row<lanes>) -> Octet<lanes> {
  var inherited = [[i16(0); 2 * lanes]; 4]
  for j in 0..4 {
    inherited[j] = split(inherit(packed<lanes>(octet[j]), origins))
  }

  inherited
}

// Returns a row for each position, as a ranking takes them.
pub inline fn widened<lanes>(octet: Octet<lanes>) -> [Row<lanes>; 8] {
  var rows = [[i32(0); lanes]; 8]
  for j in 0..4 {
    pairs = packed<lanes>(octet[j])
    rows[2 * j] = row_of<i32, lanes>(k => i32.wrap(pairs[k] <<% 16) >> (16 - belief_shift))
    rows[2 * j + 1] =
      row_of<i32, lanes>(k => i32.wrap(pairs[k] & 0xffff_0000) >> (16 - belief_shift))
  }

  rows
}

// These two only change how a vector is seen, and take no instructions.
inline fn packed<lanes>(pairs: Pairs<lanes>) -> [u32; lanes] {
  row_of<u32, lanes>(k => u32(u16.wrap(pairs[2 * k])) | (u32(u16.wrap(pairs[2 * k + 1])) << 16))
}

inline fn split<lanes>(row: [u32; lanes]) -> Pairs<lanes> {
  row_of<i16, 2 * lanes>(k => i16.wrap(row[k / 2] >> (16 * (k % 2))))
}
