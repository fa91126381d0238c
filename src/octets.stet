// The list's steps between nodes of eight positions or more, on 16-bit beliefs.
//
// A belief about such a node adds up at most 2^7 soft values of 2^7, and so does any sum here. So
// they fit in an i16, whatever the block.

part proofs/octets

import ./byte { Decision, are_beliefs }
import ./costs { column_sum, is_bounded, left_beliefs, magnitudes, right_beliefs }
import ./min_sum { narrow_belief_in_xor, narrow_size_of }
import ./ranking { Lineup, Ranking, Row, belief_shift, inherit, lane_in, ranked_past_frozen }
import ./rows { combine, row_of }
import ./textbook { canceled_in, canceled_up_to, columns_are_bounded, frozen_up_to_a_byte }
import ./words { block_in_lane, top_bits }

// Each path's beliefs about two positions in a row, which move between lanes as one 32-bit number.
type Pairs<lanes> = [i16; 2 * lanes]

// Each path's beliefs about 8 positions.
pub type Octet<lanes> = [Pairs<lanes>; 4]

pub inline fn go_left<lanes>(above: [Octet<lanes>], edit below: [Octet<lanes>]) {
  require above.size == 2 * below.size
  claim never panics
  claim below.size == old below.size and are_lefts<lanes>(above, below)

  for i in 0..below.size {
    store<lanes>(edit below[i], firsts(above[i], above[below.size + i]))
  }

  proof octets_on_the_left<lanes>(above, below)
}

pub inline fn go_right<lanes>(
  above: [Octet<lanes>],
  edit below: [Octet<lanes>],
  left: Decision<lanes>,
  words: [[u32; lanes]],
) {
  require above.size == 2 * below.size
  proved require lanes is 4 | 8 | 16 | 32, has_room_for(below.size, words.size)
  claim never panics
  claim below.size == old below.size
  claim every k in 0..lanes {
    is_right_of(
      beliefs_in<lanes>(above, left.parent(k)),
      left_block(left.bits, words, below.size, k),
      beliefs_in<lanes>(below, k),
    )
  }

  spec model = range_list(0, lanes).map(k => beliefs_in<lanes>(above, left.parent(k)))
  fill_right(
    edit below,
    left.bits,
    words,
    proof_only(model),
    i => inherit_octet(above[i], left.origins),
  )
}

// The same, from beliefs that all paths have in common.
pub inline fn go_right_in_common<lanes>(
  above: [i16],
  edit below: [Octet<lanes>],
  left: Decision<lanes>,
  words: [[u32; lanes]],
) {
  require above.size == 16 * below.size
  proved require lanes is 4 | 8 | 16 | 32, has_room_for(below.size, words.size)
  claim never panics
  claim below.size == old below.size
  claim every k in 0..lanes {
    is_right_of(
      common_beliefs(above),
      left_block(left.bits, words, below.size, k),
      beliefs_in<lanes>(below, k),
    )
  }

  spec model = range_list(0, lanes).map(_ => common_beliefs(above))
  fill_right(
    edit below,
    left.bits,
    words,
    proof_only(model),
    i => spread<lanes>(above[8 * i..][..8]),
  )
}

// The same, from a node of two octets.
pub inline fn last_seconds<lanes>(
  a: Octet<lanes>,
  b: Octet<lanes>,
  left: Decision<lanes>,
) -> Octet<lanes> {
  proved require lanes is 4 | 8 | 16 | 32
  claim never panics
  claim every k in 0..lanes {
    is_right_of(
      beliefs_in<lanes>([a, b], left.parent(k)),
      top_bits(left.bits[k], 8),
      beliefs_in<lanes>([result], k),
    )
  }

  (first, second) = (inherit_octet(a, left.origins), inherit_octet(b, left.origins))
  seconds(first, second, signs_of(left.bits), 0, proof_only(left.bits))
}

// The left half's encoding is in `bits` if it fits, and otherwise in `words`. Each lane's beliefs
// in `above` are those of the `model`.
inline fn fill_right<lanes>(
  edit below: [Octet<lanes>],
  bits: [u32; lanes],
  words: [[u32; lanes]],
  model: ProofOnly<List<List<Int>>>,
  above: fn(Int) -> Octet<lanes>,
) {
  proved require lanes is 4 | 8 | 16 | 32,
    has_room_for(below.size, words.size),
    has_shape(model, lanes, 16 * below.size)
  proved require every i in 0..2 * below.size {
    if above(i) returns octet { is_octet_of<lanes>(octet, model, i) }
  }

  claim below.size == old below.size
  claim every k in 0..lanes {
    is_right_of(model[k], left_block(bits, words, below.size, k), beliefs_in<lanes>(below, k))
  }

  size = below.size
  if size == 1 {
    (a, b) = (above(0), above(1))
    store<lanes>(edit below[0], seconds(a, b, signs_of(bits), 0, proof_only(bits)))
    proof an_octet_on_the_right(a, b, bits, 0, below[0], model, bits, words, size, 0)
  }

  for i in 0..size / 2 {
    invariant every j in 0..max(2 * i, size % 2) {
      is_right_octet(below[j], model, bits, words, size, j)
    }

    word = if size <= 4 { bits } else { words[i / 2] }
    shifted = next_half(word, i % 2)
    signs = signs_of(shifted)
    (a, b) = (above(2 * i), above(size + 2 * i))
    store<lanes>(edit below[2 * i], seconds(a, b, signs, 0, proof_only(shifted)))
    proof an_octet_on_the_right(a, b, shifted, 0, below[2 * i], model, bits, words, size, 2 * i)
    (c, d) = (above(2 * i + 1), above(size + 2 * i + 1))
    store<lanes>(edit below[2 * i + 1], seconds(c, d, signs, 8, proof_only(shifted)))
    proof an_octet_on_the_right(
      c,
      d,
      shifted,
      8,
      below[2 * i + 1],
      model,
      bits,
      words,
      size,
      2 * i + 1,
    )
  }
}

// Brings the first or the second half of each word to its top.
inline fn next_half<lanes>(word: [u32; lanes], half: Int) -> [u32; lanes] {
  require half is 0 | 1
  claim is_half_of(word, half, result)

  row_of<u32, lanes>(k => word[k] <<% (16 * half))
}

// Adds up the octets of a node whose last is the only one with free positions, and charges each
// path for the beliefs that cancel out.
pub inline fn fold<n, lanes>(
  node: [Octet<lanes>],
  edit ranking: Ranking<n, lanes>,
  lineup: ProofOnly<Lineup>,
) -> Octet<lanes> {
  spec size = 8 * node.size

  proved require ranking.ranks(lineup),
    has_octets<lanes>(node, lineup),
    lineup.is_frozen_for(size - 8)
  claim never panics
  claim ranking.ranks(lineup.skipped(size - 8)) and ranking.has_classes_of(old ranking)
  claim has_octets<lanes>([result], lineup.skipped(size - 8))

  var sums = [[i16(0); 2 * lanes]; 4], sizes = [[i16(0); 2 * lanes]; 4], canceled = [i32(0); lanes]
  proof no_octets_yet<lanes>(sums, lineup, size)
  for i, octet in node {
    // Each column adds up the beliefs at one place in every octet so far, and their sizes.
    invariant are_columns<lanes>(sums, sizes, lineup, size, i)

    spec (earlier_sums, earlier_sizes) = (sums, sizes)
    for j in 0..4 {
      sums[j] = combine(sums[j], octet[j], (a, b) => a +% b)
      sizes[j] = combine(sizes[j], octet[j], (a, b) => a +% narrow_size_of(b))
    }

    proof one_more_octet<lanes>(node, lineup, i, earlier_sums, earlier_sizes, sums, sizes)
  }

  for j in 0..4 {
    invariant every k in 0..lanes {
      canceled[k] == canceled_up_to(lineup.node(k, size), 2 * j) and 0 <= canceled[k] <= 32_768 * j
    }

    pairs = combine(sizes[j], sums[j], (a, b) => a -% narrow_size_of(b))
    proof a_pair_of_columns<lanes>(sums, sizes, lineup, size, j, pairs)
    canceled = row_of<i32, lanes>(k => canceled[k] +% (i32(pairs[2 * k]) + i32(pairs[2 * k + 1])))
  }

  charges = row_of<i32, lanes>(k => canceled[k] *% (1 << belief_shift))
  proof all_the_columns<lanes>(sums, sizes, lineup, size)
  ranking.charge(charges)
  proof ranked_past_frozen(old ranking, lineup, size - 8, charges, ranking)
  sums
}

// Assigning a whole octet would copy it through the stack.
inline fn store<lanes>(edit place: Octet<lanes>, octet: Octet<lanes>) {
  claim place == octet

  for j in 0..4 { place[j] = octet[j] }
}

pub inline fn firsts<lanes>(a: Octet<lanes>, b: Octet<lanes>) -> Octet<lanes> {
  claim is_left<lanes>(a, b, result)

  var octet = [[i16(0); 2 * lanes]; 4]
  for j in 0..4 { octet[j] = combine(a[j], b[j], narrow_belief_in_xor) }
  octet
}

// The beliefs about `b`, given the 8 bits of `signs` from `first` on.
inline fn seconds<lanes>(
  a: Octet<lanes>,
  b: Octet<lanes>,
  signs: Pairs<lanes>,
  first: Int,
  bits: ProofOnly<[u32; lanes]>,
) -> Octet<lanes> {
  proved require first is 0 | 8, are_signs(signs, bits)
  claim never panics
  claim is_right(a, b, bits, first, result)

  var octet = [[i16(0); 2 * lanes]; 4]
  for j in 0..4 {
    invariant every done in 0..j {
      every k in 0..2 * lanes {
        octet[done][k] == mixed(a[done][k], b[done][k], has_sign(signs[k], first + 2 * done))
      }
    }

    proof signs_by_shifting<lanes>(signs, first + 2 * j)

    // Up to 32 bytes, one instruction applies a sign. Wider vectors have masks instead.
    if lanes <= 8 {
      sign = row_of<i16, 2 * lanes>(k => signs[k] <<% (first + 2 * j))
      octet[j] = row_of<i16, 2 * lanes>(
        k => b[j][k]
          +% (if sign[k] < 0 { 0 -% a[j][k] } else if sign[k] == 0 { 0 } else { a[j][k] })
      )
    } else {
      bit = i16.wrap(0x8000 >> (first + 2 * j))
      octet[j] = row_of<i16, 2 * lanes>(k => if (signs[k] & bit) != 0 {
        b[j][k] -% a[j][k]
      } else {
        b[j][k] +% a[j][k]
      })
    }
  }

  octet
}

// Lays out each path's top 16 bits so that a shift left by 2j gives pair j its signs, and never 0.
inline fn signs_of<lanes>(bits: [u32; lanes]) -> Pairs<lanes> {
  claim are_signs(result, bits)

  signs =
    split(row_of<u32, lanes>(k => ((bits[k] <<% 1) & 0xffff_0000) | (bits[k] >> 16) | 0x0001_0001))
  prove every k in 0..lanes { are_signs_of(signs[2 * k], signs[2 * k + 1], bits[k]) }

  signs
}

pub inline fn spread<lanes>(beliefs: [i16]) -> Octet<lanes> {
  require beliefs.size == 8
  claim every k in 0..lanes {
    every p in 0..8 { belief_at<lanes>(result, k, p) == beliefs[p] }
  }

  var octet = [[i16(0); 2 * lanes]; 4]
  for j in 0..4 {
    octet[j] = row_of<i16, 2 * lanes>(k => beliefs[2 * j + k % 2])
  }

  octet
}

inline fn inherit_octet<lanes>(octet: Octet<lanes>, origins: Row<lanes>) -> Octet<lanes> {
  require lanes is 4 | 8 | 16 | 32
  claim every k in 0..lanes {
    every p in 0..8 {
      belief_at<lanes>(result, k, p) == belief_at<lanes>(octet, lane_in(origins[k], lanes), p)
    }
  }

  var inherited = [[i16(0); 2 * lanes]; 4]
  for j in 0..4 {
    invariant every done in 0..j {
      every k in 0..lanes {
        from = lane_in(origins[k], lanes)
        inherited[done][2 * k] == octet[done][2 * from]
          and inherited[done][2 * k + 1] == octet[done][2 * from + 1]
      }
    }

    inherited[j] = split(inherit(packed<lanes>(octet[j]), origins))
  }

  inherited
}

// Returns a row for each position, as a ranking takes them.
pub inline fn widened<lanes>(octet: Octet<lanes>) -> [Row<lanes>; 8] {
  claim every k in 0..lanes {
    every p in 0..8 { result[p][k] == 2048 * belief_at<lanes>(octet, k, p) }
  }

  var rows = [[i32(0); lanes]; 8]
  for j in 0..4 {
    invariant every k in 0..lanes {
      every p in 0..2 * j { rows[p][k] == 2048 * belief_at<lanes>(octet, k, p) }
    }

    pairs = packed<lanes>(octet[j])
    rows[2 * j] = row_of<i32, lanes>(k => i32.wrap(pairs[k] <<% 16) >> (16 - belief_shift))
    rows[2 * j + 1] =
      row_of<i32, lanes>(k => i32.wrap(pairs[k] & 0xffff_0000) >> (16 - belief_shift))
  }

  rows
}

// These two only change how a vector is seen, and take no instructions.
inline fn packed<lanes>(pairs: Pairs<lanes>) -> [u32; lanes] {
  claim every k in 0..lanes {
    half_of(result[k], 0) == pairs[2 * k] and half_of(result[k], 1) == pairs[2 * k + 1]
  }

  row_of<u32, lanes>(k => u32(u16.wrap(pairs[2 * k])) | (u32(u16.wrap(pairs[2 * k + 1])) << 16))
}

inline fn split<lanes>(row: [u32; lanes]) -> Pairs<lanes> {
  claim every k in 0..lanes {
    result[2 * k] == half_of(row[k], 0) and result[2 * k + 1] == half_of(row[k], 1)
  }

  row_of<i16, 2 * lanes>(k => i16.wrap(row[k / 2] >> (16 * (k % 2))))
}
