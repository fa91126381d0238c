// Why the 16-bit steps give each lane the textbook's beliefs, and never wrap.

part of octets

// What the lanes hold.

pub spec fn belief_at<lanes>(octet: Octet<lanes>, k: Int, p: Int) -> i16 {
  require 0 <= k < lanes, 0 <= p < 8

  octet[p / 2][2 * k + p % 2]
}

pub spec fn beliefs_in<lanes>(octets: [Octet<lanes>], k: Int) -> [Int] {
  opaque

  require 0 <= k < lanes
  claim result.size == 8 * octets.size
  claim every at in 0..8 * octets.size { result[at] == belief_at<lanes>(octets[at / 8], k, at % 8) }

  range_list(0, 8 * octets.size).map(at => Int(belief_at<lanes>(octets[at / 8], k, at % 8)))
}

pub spec fn common_beliefs(values: [i16]) -> [Int] {
  opaque

  claim result.size == values.size and every at in 0..values.size { result[at] == values[at] }

  values.map(value => Int(value))
}

// The octets have each path's beliefs about the next node.
pub spec fn has_octets<lanes>(octets: [Octet<lanes>], lineup: Lineup) -> Bool {
  lineup.is_shaped(lanes) and lineup.is_at_node(8 * octets.size) and every k in 0..lanes {
    beliefs_in<lanes>(octets, k) == lineup.node(k, 8 * octets.size)
  }
}

spec fn half_of(word: u32, half: Int) -> i16 {
  require half is 0 | 1

  i16.wrap(word >> (16 * half))
}

// Left halves. A belief about a node of two octets or more is at most 8192.

pub spec fn is_left<lanes>(a: Octet<lanes>, b: Octet<lanes>, octet: Octet<lanes>) -> Bool {
  opaque

  every k in 0..lanes {
    every p in 0..8 {
      belief_at<lanes>(octet, k, p)
        == narrow_belief_in_xor(belief_at<lanes>(a, k, p), belief_at<lanes>(b, k, p))
    }
  }
}

pub spec fn are_lefts<lanes>(above: [Octet<lanes>], below: [Octet<lanes>]) -> Bool {
  every k in 0..lanes {
    not is_bounded(beliefs_in<lanes>(above, k), 8192)
      or beliefs_in<lanes>(below, k) == left_beliefs(beliefs_in<lanes>(above, k))
  }
}

pub proof fn octets_on_the_left<lanes>(above: [Octet<lanes>], below: [Octet<lanes>]) {
  require above.size == 2 * below.size,
    every i in 0..below.size { is_left<lanes>(above[i], above[below.size + i], below[i]) }
  claim are_lefts<lanes>(above, below)

  prove every k in 0..lanes {
    every at in 0..8 * below.size {
      beliefs = beliefs_in<lanes>(above, k)
      not is_bounded(beliefs, 8192) or beliefs_in<lanes>(below, k)[at] == left_beliefs(beliefs)[at]
    }
  }
}

// Right halves.

pub spec fn is_right_of(above: [Int], left: [Bool], below: [Int]) -> Bool {
  above.size == 2 * left.size
    and (not is_bounded(above, 8192) or below == right_beliefs(above, left))
}

pub spec fn has_room_for(octets: Int, words: Int) -> Bool {
  octets is 1 | 2 | 4 | 8 | 16 | 32 | 64 and (octets <= 4 or octets <= 4 * words)
}

// A lane's encoding of a left half of `size` octets.
pub spec fn left_block<lanes>(
  bits: [u32; lanes],
  words: [[u32; lanes]],
  size: Int,
  k: Int,
) -> [Bool] {
  require 0 <= k < lanes, has_room_for(size, words.size)

  if size <= 4 { top_bits(bits[k], 8 * size) } else { block_in_lane(words[..size / 4], k) }
}

spec fn has_shape(model: [[Int]], count: Int, size: Int) -> Bool {
  model.size == count and every k in 0..count { model[k].size == size }
}

spec fn is_octet_of<lanes>(octet: Octet<lanes>, model: [[Int]], i: Int) -> Bool {
  model.size == lanes and i >= 0 and every k in 0..lanes {
    8 * i + 8 <= model[k].size
      and every p in 0..8 { belief_at<lanes>(octet, k, p) == model[k][8 * i + p] }
  }
}

spec fn mixed(a: i16, b: i16, bit: Bool) -> i16 {
  if bit { b -% a } else { b +% a }
}

spec fn is_right<lanes>(
  a: Octet<lanes>,
  b: Octet<lanes>,
  bits: [u32; lanes],
  first: Int,
  octet: Octet<lanes>,
) -> Bool {
  every k in 0..lanes {
    every p in 0..8 {
      belief_at<lanes>(octet, k, p) == mixed(
        belief_at<lanes>(a, k, p),
        belief_at<lanes>(b, k, p),
        has_bit32(bits[k], 31 - first - p),
      )
    }
  }
}

spec fn has_sign(signs: i16, shift: Int) -> Bool {
  opaque

  require 0 <= shift < 16

  signs <<% shift < 0
}

spec fn are_signs_of(even: i16, odd: i16, word: u32) -> Bool {
  even & 1 == 1 and odd & 1 == 1 and every j in 0..8 {
    has_sign(even, 2 * j) == has_bit32(word, 31 - 2 * j)
      and has_sign(odd, 2 * j) == has_bit32(word, 30 - 2 * j)
  }
}

spec fn are_signs<lanes>(signs: Pairs<lanes>, bits: [u32; lanes]) -> Bool {
  every k in 0..lanes { are_signs_of(signs[2 * k], signs[2 * k + 1], bits[k]) }
}

proof fn signs_by_shifting<lanes>(signs: Pairs<lanes>, shift: Int) {
  require 0 <= shift < 16,
    every k in 0..lanes { signs[2 * k] & 1 == 1 and signs[2 * k + 1] & 1 == 1 }
  claim every k in 0..2 * lanes {
    signs[k] <<% shift != 0
      and (signs[k] <<% shift < 0) == has_sign(signs[k], shift)
      and ((signs[k] & i16.wrap(0x8000 >> shift)) != 0) == has_sign(signs[k], shift)
  } by {
    prove signs[2 * (k / 2)] & 1 == 1 and signs[2 * (k / 2) + 1] & 1 == 1
  }
}

spec fn is_half_of(words: [u32], half: Int, shifted: [u32]) -> Bool {
  opaque

  shifted.size == words.size and every k in 0..words.size {
    every bit in 16..32 {
      has_bit32(shifted[k], bit) == has_bit32(words[k], bit - 16 * half)
    }
  }
}

spec fn is_right_octet<lanes>(
  octet: Octet<lanes>,
  model: [[Int]],
  bits: [u32; lanes],
  words: [[u32; lanes]],
  size: Int,
  i: Int,
) -> Bool {
  opaque

  require has_room_for(size, words.size), has_shape(model, lanes, 16 * size), 0 <= i < size

  every k in 0..lanes {
    not is_bounded(model[k], 8192) or every p in 0..8 {
      belief_at<lanes>(octet, k, p)
        == right_beliefs(model[k], left_block(bits, words, size, k))[8 * i + p]
    }
  }
}

proof fn an_octet_on_the_right<lanes>(
  a: Octet<lanes>,
  b: Octet<lanes>,
  shifted: [u32; lanes],
  first: Int,
  octet: Octet<lanes>,
  model: [[Int]],
  bits: [u32; lanes],
  words: [[u32; lanes]],
  size: Int,
  i: Int,
) {
  spec word = if size <= 4 { bits } else { words[i / 4] }

  require has_room_for(size, words.size),
    has_shape(model, lanes, 16 * size),
    0 <= i < size,
    first == 8 * (i % 2)
  require is_octet_of<lanes>(a, model, i),
    is_octet_of<lanes>(b, model, size + i),
    is_right(a, b, shifted, first, octet)
  require is_half_of(word, i / 2 % 2, shifted)

  claim is_right_octet(octet, model, bits, words, size, i)
}

// Folding.

// The sums of each column of the first `count` octets of the next node, and of their sizes.
spec fn are_columns<lanes>(
  sums: Octet<lanes>,
  sizes: Octet<lanes>,
  lineup: Lineup,
  size: Int,
  count: Int,
) -> Bool {
  opaque

  require lineup.is_shaped(lanes), lineup.is_at_node(size), 0 <= count <= size / 8

  every k in 0..lanes {
    every p in 0..8 {
      belief_at<lanes>(sums, k, p) == column_sum(lineup.node(k, size), 8, p, count)
        and belief_at<lanes>(sizes, k, p)
          == column_sum(magnitudes(lineup.node(k, size)), 8, p, count)
    }
  }
}

proof fn no_octets_yet<lanes>(zeros: Octet<lanes>, lineup: Lineup, size: Int) {
  require lineup.is_shaped(lanes), lineup.is_at_node(size)
  require every j in 0..4 {
    every k in 0..2 * lanes { zeros[j][k] == 0 }
  }

  claim are_columns<lanes>(zeros, zeros, lineup, size, 0)
}

proof fn one_more_octet<lanes>(
  node: [Octet<lanes>],
  lineup: Lineup,
  i: Int,
  sums: Octet<lanes>,
  sizes: Octet<lanes>,
  next_sums: Octet<lanes>,
  next_sizes: Octet<lanes>,
) {
  spec size = 8 * node.size

  require has_octets<lanes>(node, lineup),
    0 <= i < node.size,
    are_columns<lanes>(sums, sizes, lineup, size, i)
  require every j in 0..4 {
    every k in 0..2 * lanes {
      next_sums[j][k] == sums[j][k] +% node[i][j][k]
        and next_sizes[j][k] == sizes[j][k] +% narrow_size_of(node[i][j][k])
    }
  }

  claim are_columns<lanes>(next_sums, next_sizes, lineup, size, i + 1)

  unfold are_columns<lanes>(sums, sizes, lineup, size, i)
  prove every k in 0..lanes {
    every p in 0..8 {
      belief_at<lanes>(next_sums, k, p) == column_sum(lineup.node(k, size), 8, p, i + 1)
        and belief_at<lanes>(next_sizes, k, p)
          == column_sum(magnitudes(lineup.node(k, size)), 8, p, i + 1)
    }
  } by {
    columns_are_bounded(lineup.book.heard, lineup.paths[k], size, i + 1)
    prove lineup.node(k, size)[8 * i + p] == belief_at<lanes>(node[i], k, p)
  }
}

proof fn a_pair_of_columns<lanes>(
  sums: Octet<lanes>,
  sizes: Octet<lanes>,
  lineup: Lineup,
  size: Int,
  j: Int,
  pairs: Pairs<lanes>,
) {
  require lineup.is_shaped(lanes),
    lineup.is_at_node(size),
    size >= 8,
    0 <= j < 4,
    are_columns<lanes>(sums, sizes, lineup, size, size / 8)
  require every k in 0..2 * lanes { pairs[k] == sizes[j][k] -% narrow_size_of(sums[j][k]) }
  claim every k in 0..lanes {
    0 <= pairs[2 * k] <= 16_384
      and 0 <= pairs[2 * k + 1] <= 16_384
      and canceled_up_to(lineup.node(k, size), 2 * j + 2)
        == canceled_up_to(lineup.node(k, size), 2 * j) + pairs[2 * k] + pairs[2 * k + 1]
  } by {
    beliefs = lineup.node(k, size)
    columns_are_bounded(lineup.book.heard, lineup.paths[k], size, size / 8)
    prove every p in 2 * j..2 * j + 2 {
      pairs[2 * k + p % 2] == canceled_in(beliefs, p) and 0 <= canceled_in(beliefs, p) <= 16_384
    }
  }
}

proof fn all_the_columns<lanes>(
  sums: Octet<lanes>,
  sizes: Octet<lanes>,
  lineup: Lineup,
  size: Int,
) {
  spec next = lineup.skipped(size - 8)

  require lineup.is_shaped(lanes),
    lineup.is_at_node(size),
    size >= 8,
    lanes >= 1,
    are_columns<lanes>(sums, sizes, lineup, size, size / 8)

  claim has_octets<lanes>([sums], next)
  claim every k in 0..lanes {
    canceled_up_to(lineup.node(k, size), 8) == 2 * lineup.cost_of_zeros(k, size - 8)
  }

  prove every k in 0..lanes {
    beliefs_in<lanes>([sums], k) == next.node(k, 8)
      and canceled_up_to(lineup.node(k, size), 8) == 2 * lineup.cost_of_zeros(k, size - 8)
  } by {
    frozen_up_to_a_byte(lineup.book.heard, lineup.paths[k], size)
  }
}

pub proof fn a_widened_octet<lanes>(octet: Octet<lanes>, rows: [Row<lanes>], lineup: Lineup) {
  require has_octets<lanes>([octet], lineup), rows.size == 8
  require every k in 0..lanes {
    every p in 0..8 { rows[p][k] == 2048 * belief_at<lanes>(octet, k, p) }
  }

  claim are_beliefs(rows, lineup)
}
