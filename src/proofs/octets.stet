// Why the 16-bit steps give each lane the textbook's beliefs, and never wrap.

part of octets

// What the lanes hold.

pub spec fn belief_at<lanes>(octet: Octet<lanes>, k: Int, p: Int) -> i16 {
  require 0 <= k < lanes, 0 <= p < 8

  octet[p / 2][2 * k + p % 2]
}

pub spec fn beliefs_in<lanes>(octets: [Octet<lanes>], k: Int) -> [Int] {
  opaque

  require 0 <= k < lanes
  claim result.size == 8 * octets.size
  claim every at in 0..8 * octets.size { result[at] == belief_at<lanes>(octets[at / 8], k, at % 8) }

  range_list(0, 8 * octets.size).map(at => Int(belief_at<lanes>(octets[at / 8], k, at % 8)))
}

pub spec fn common_beliefs(values: [i16]) -> [Int] {
  opaque

  claim result.size == values.size and every at in 0..values.size { result[at] == values[at] }

  values.map(value => Int(value))
}

// The octets have each path's beliefs about the next node.
pub spec fn has_octets<lanes>(octets: [Octet<lanes>], lineup: Lineup) -> Bool {
  lineup.is_shaped(lanes) and lineup.is_at_node(8 * octets.size) and every k in 0..lanes {
    beliefs_in<lanes>(octets, k) == lineup.node(k, 8 * octets.size)
  }
}

spec fn half_of(word: u32, half: Int) -> i16 {
  require half is 0 | 1

  i16.wrap(word >> (16 * half))
}

proof fn a_pair_packs(a: i16, b: i16) {
  spec word = u32(u16.wrap(a)) | (u32(u16.wrap(b)) <<% 16)

  claim half_of(word, 0) == a and half_of(word, 1) == b by bits
}

proof fn a_pair_widens(word: u32) {
  claim i32.wrap(word <<% 16) >> 5 == 2048 * half_of(word, 0) by bits
  claim i32.wrap(word & 0xffff_0000) >> 5 == 2048 * half_of(word, 1) by bits
}

proof fn pairs_widen(words: [u32]) {
  claim every k in 0..words.size {
    i32.wrap(words[k] <<% 16) >> 5 == 2048 * half_of(words[k], 0)
      and i32.wrap(words[k] & 0xffff_0000) >> 5 == 2048 * half_of(words[k], 1)
  } by {
    a_pair_widens(words[k])
  }
}

// Left halves. A belief about a node of two octets or more is at most 8192.

pub spec fn is_left<lanes>(a: Octet<lanes>, b: Octet<lanes>, octet: Octet<lanes>) -> Bool {
  opaque

  every k in 0..lanes {
    every p in 0..8 {
      belief_at<lanes>(octet, k, p)
        == narrow_belief_in_xor(belief_at<lanes>(a, k, p), belief_at<lanes>(b, k, p))
    }
  }
}

pub spec fn are_lefts<lanes>(above: [Octet<lanes>], below: [Octet<lanes>]) -> Bool {
  every k in 0..lanes {
    not is_bounded(beliefs_in<lanes>(above, k), 8192)
      or beliefs_in<lanes>(below, k) == left_beliefs(beliefs_in<lanes>(above, k))
  }
}

pub proof fn octets_on_the_left<lanes>(above: [Octet<lanes>], below: [Octet<lanes>]) {
  require above.size == 2 * below.size,
    every i in 0..below.size { is_left<lanes>(above[i], above[below.size + i], below[i]) }
  claim are_lefts<lanes>(above, below)

  prove every k in 0..lanes {
    every at in 0..8 * below.size {
      beliefs = beliefs_in<lanes>(above, k)
      not is_bounded(beliefs, 8192) or beliefs_in<lanes>(below, k)[at] == left_beliefs(beliefs)[at]
    }
  } by {
    unfold is_left<lanes>(above[at / 8], above[below.size + at / 8], below[at / 8])
    prove beliefs_in<lanes>(above, k)[at] == belief_at<lanes>(above[at / 8], k, at % 8)
    prove beliefs_in<lanes>(above, k)[8 * below.size + at]
      == belief_at<lanes>(above[below.size + at / 8], k, at % 8)
  }
}

// Right halves.

pub spec fn is_right_of(above: [Int], left: [Bool], below: [Int]) -> Bool {
  above.size == 2 * left.size
    and (not is_bounded(above, 8192) or below == right_beliefs(above, left))
}

pub spec fn has_room_for(octets: Int, words: Int) -> Bool {
  octets is 1 | 2 | 4 | 8 | 16 | 32 | 64 and (octets <= 4 or octets <= 4 * words)
}

// A lane's encoding of a left half of `size` octets.
pub spec fn left_block<lanes>(
  bits: [u32; lanes],
  words: [[u32; lanes]],
  size: Int,
  k: Int,
) -> [Bool] {
  require 0 <= k < lanes, has_room_for(size, words.size)

  if size <= 4 { top_bits(bits[k], 8 * size) } else { block_in_lane(words[..size / 4], k) }
}

spec fn has_shape(model: [[Int]], count: Int, size: Int) -> Bool {
  model.size == count and every k in 0..count { model[k].size == size }
}

spec fn is_octet_of<lanes>(octet: Octet<lanes>, model: [[Int]], i: Int) -> Bool {
  model.size == lanes and i >= 0 and every k in 0..lanes {
    8 * i + 8 <= model[k].size
      and every p in 0..8 { belief_at<lanes>(octet, k, p) == model[k][8 * i + p] }
  }
}

spec fn mixed(a: i16, b: i16, bit: Bool) -> i16 {
  if bit { b -% a } else { b +% a }
}

spec fn is_right<lanes>(
  a: Octet<lanes>,
  b: Octet<lanes>,
  bits: [u32; lanes],
  first: Int,
  octet: Octet<lanes>,
) -> Bool {
  every k in 0..lanes {
    every p in 0..8 {
      belief_at<lanes>(octet, k, p) == mixed(
        belief_at<lanes>(a, k, p),
        belief_at<lanes>(b, k, p),
        has_bit32(bits[k], 31 - first - p),
      )
    }
  }
}

spec fn has_sign(signs: i16, shift: Int) -> Bool {
  opaque

  require 0 <= shift < 16

  signs <<% shift < 0
}

spec fn are_signs_of(even: i16, odd: i16, word: u32) -> Bool {
  even & 1 == 1 and odd & 1 == 1 and every j in 0..8 {
    has_sign(even, 2 * j) == has_bit32(word, 31 - 2 * j)
      and has_sign(odd, 2 * j) == has_bit32(word, 30 - 2 * j)
  }
}

spec fn are_signs<lanes>(signs: Pairs<lanes>, bits: [u32; lanes]) -> Bool {
  every k in 0..lanes { are_signs_of(signs[2 * k], signs[2 * k + 1], bits[k]) }
}

proof fn signs_in_a_word(word: u32) {
  spec both = ((word <<% 1) & 0xffff_0000) | (word >> 16) | 0x0001_0001
  spec (even, odd) = (half_of(both, 0), half_of(both, 1))

  claim are_signs_of(even, odd, word)

  prove even & 1 == 1 and odd & 1 == 1 by bits
  prove every j in 0..8 {
    (even <<% (2 * j) < 0) == has_bit32(word, 31 - 2 * j)
      and (odd <<% (2 * j) < 0) == has_bit32(word, 30 - 2 * j)
  } by bits
}

proof fn a_sign_by_shifting(signs: i16, shift: Int) {
  require 0 <= shift < 16, signs & 1 == 1
  claim signs <<% shift != 0
    and ((signs & i16.wrap(0x8000 >> shift)) != 0) == (signs <<% shift < 0) by bits
  claim has_sign(signs, shift) == (signs <<% shift < 0)
}

proof fn signs_by_shifting<lanes>(signs: Pairs<lanes>, shift: Int) {
  require 0 <= shift < 16,
    every k in 0..lanes { signs[2 * k] & 1 == 1 and signs[2 * k + 1] & 1 == 1 }
  claim every k in 0..2 * lanes {
    signs[k] <<% shift != 0
      and (signs[k] <<% shift < 0) == has_sign(signs[k], shift)
      and ((signs[k] & i16.wrap(0x8000 >> shift)) != 0) == has_sign(signs[k], shift)
  } by {
    prove signs[2 * (k / 2)] & 1 == 1 and signs[2 * (k / 2) + 1] & 1 == 1
    a_sign_by_shifting(signs[k], shift)
  }
}

proof fn right_by_signs<lanes>(
  a: Octet<lanes>,
  b: Octet<lanes>,
  signs: Pairs<lanes>,
  first: Int,
  bits: [u32; lanes],
  octet: Octet<lanes>,
) {
  require first is 0 | 8, are_signs(signs, bits)
  require every j in 0..4 {
    every k in 0..2 * lanes {
      octet[j][k] == mixed(a[j][k], b[j][k], has_sign(signs[k], first + 2 * j))
    }
  }

  claim is_right(a, b, bits, first, octet)

  prove every k in 0..lanes {
    every p in 0..8 {
      has_sign(signs[2 * k + p % 2], first + 2 * (p / 2)) == has_bit32(bits[k], 31 - first - p)
    }
  } by {
    j = first / 2 + p / 2
    prove are_signs_of(signs[2 * k], signs[2 * k + 1], bits[k])
    prove has_sign(signs[2 * k], 2 * j) == has_bit32(bits[k], 31 - 2 * j)
    prove has_sign(signs[2 * k + 1], 2 * j) == has_bit32(bits[k], 30 - 2 * j)
  }
}

proof fn a_half_of_a_word(word: u32, half: Int) {
  require half is 0 | 1
  claim every k in 16..32 {
    has_bit32(word <<% (16 * half), k) == has_bit32(word, k - 16 * half)
  } by bits
}

proof fn halves_of_words(words: [u32], shifted: [u32], half: Int) {
  require half is 0 | 1,
    shifted.size == words.size,
    every k in 0..words.size { shifted[k] == words[k] <<% (16 * half) }
  claim is_half_of(words, half, shifted)

  prove every k in 0..words.size {
    every bit in 16..32 {
      has_bit32(shifted[k], bit) == has_bit32(words[k], bit - 16 * half)
    }
  } by {
    a_half_of_a_word(words[k], half)
  }

  unfold is_half_of(words, half, shifted)
}

spec fn is_half_of(words: [u32], half: Int, shifted: [u32]) -> Bool {
  opaque

  shifted.size == words.size and every k in 0..words.size {
    every bit in 16..32 {
      has_bit32(shifted[k], bit) == has_bit32(words[k], bit - 16 * half)
    }
  }
}

spec fn is_right_octet<lanes>(
  octet: Octet<lanes>,
  model: [[Int]],
  bits: [u32; lanes],
  words: [[u32; lanes]],
  size: Int,
  i: Int,
) -> Bool {
  opaque

  require has_room_for(size, words.size), has_shape(model, lanes, 16 * size), 0 <= i < size

  every k in 0..lanes {
    not is_bounded(model[k], 8192) or every p in 0..8 {
      belief_at<lanes>(octet, k, p)
        == right_beliefs(model[k], left_block(bits, words, size, k))[8 * i + p]
    }
  }
}

proof fn an_octet_on_the_right<lanes>(
  a: Octet<lanes>,
  b: Octet<lanes>,
  shifted: [u32; lanes],
  first: Int,
  octet: Octet<lanes>,
  model: [[Int]],
  bits: [u32; lanes],
  words: [[u32; lanes]],
  size: Int,
  i: Int,
) {
  spec word = if size <= 4 { bits } else { words[i / 4] }

  require has_room_for(size, words.size),
    has_shape(model, lanes, 16 * size),
    0 <= i < size,
    first == 8 * (i % 2)
  require is_octet_of<lanes>(a, model, i),
    is_octet_of<lanes>(b, model, size + i),
    is_right(a, b, shifted, first, octet)
  require is_half_of(word, i / 2 % 2, shifted)

  claim is_right_octet(octet, model, bits, words, size, i)

  unfold is_half_of(word, i / 2 % 2, shifted)
  prove every k in 0..lanes {
    every p in 0..8 {
      has_bit32(shifted[k], 31 - first - p) == left_block(bits, words, size, k)[8 * i + p]
    }
  } by {
    prove (8 * i + p) / 32 == i / 4 and (8 * i + p) % 32 == 16 * (i / 2 % 2) + first + p
    prove left_block(bits, words, size, k)[8 * i + p] == has_bit32(word[k], 31 - (8 * i + p) % 32)
  }

  unfold is_right_octet(octet, model, bits, words, size, i)
}

proof fn octets_on_the_right<lanes>(
  below: [Octet<lanes>],
  model: [[Int]],
  bits: [u32; lanes],
  words: [[u32; lanes]],
) {
  spec size = below.size

  require has_room_for(size, words.size), has_shape(model, lanes, 16 * size)
  require every i in 0..size { is_right_octet(below[i], model, bits, words, size, i) }

  claim every k in 0..lanes {
    is_right_of(model[k], left_block(bits, words, size, k), beliefs_in<lanes>(below, k))
  }

  prove every k in 0..lanes {
    every at in 0..8 * size {
      not is_bounded(model[k], 8192)
        or beliefs_in<lanes>(below, k)[at]
          == right_beliefs(model[k], left_block(bits, words, size, k))[at]
    }
  } by {
    unfold is_right_octet(below[at / 8], model, bits, words, size, at / 8)
    prove at == 8 * (at / 8) + at % 8
  }
}

// Folding.

// The sums of each column of the first `count` octets of the next node, and of their sizes.
spec fn are_columns<lanes>(
  sums: Octet<lanes>,
  sizes: Octet<lanes>,
  lineup: Lineup,
  size: Int,
  count: Int,
) -> Bool {
  opaque

  require lineup.is_shaped(lanes), lineup.is_at_node(size), 0 <= count <= size / 8

  every k in 0..lanes {
    every p in 0..8 {
      belief_at<lanes>(sums, k, p) == column_sum(lineup.node(k, size), 8, p, count)
        and belief_at<lanes>(sizes, k, p)
          == column_sum(magnitudes(lineup.node(k, size)), 8, p, count)
    }
  }
}

proof fn no_octets_yet<lanes>(zeros: Octet<lanes>, lineup: Lineup, size: Int) {
  require lineup.is_shaped(lanes), lineup.is_at_node(size)
  require every j in 0..4 {
    every k in 0..2 * lanes { zeros[j][k] == 0 }
  }

  claim are_columns<lanes>(zeros, zeros, lineup, size, 0)

  unfold are_columns<lanes>(zeros, zeros, lineup, size, 0)
}

proof fn one_more_octet<lanes>(
  node: [Octet<lanes>],
  lineup: Lineup,
  i: Int,
  sums: Octet<lanes>,
  sizes: Octet<lanes>,
  next_sums: Octet<lanes>,
  next_sizes: Octet<lanes>,
) {
  spec size = 8 * node.size

  require has_octets<lanes>(node, lineup),
    0 <= i < node.size,
    are_columns<lanes>(sums, sizes, lineup, size, i)
  require every j in 0..4 {
    every k in 0..2 * lanes {
      next_sums[j][k] == sums[j][k] +% node[i][j][k]
        and next_sizes[j][k] == sizes[j][k] +% narrow_size_of(node[i][j][k])
    }
  }

  claim are_columns<lanes>(next_sums, next_sizes, lineup, size, i + 1)

  unfold are_columns<lanes>(sums, sizes, lineup, size, i)
  prove every k in 0..lanes {
    every p in 0..8 {
      belief_at<lanes>(next_sums, k, p) == column_sum(lineup.node(k, size), 8, p, i + 1)
        and belief_at<lanes>(next_sizes, k, p)
          == column_sum(magnitudes(lineup.node(k, size)), 8, p, i + 1)
    }
  } by {
    columns_are_bounded(lineup.book.heard, lineup.paths[k], size, i + 1)
    prove lineup.node(k, size)[8 * i + p] == belief_at<lanes>(node[i], k, p)
    unfold column_sum(lineup.node(k, size), 8, p, i + 1)
    unfold column_sum(magnitudes(lineup.node(k, size)), 8, p, i + 1)
  }

  unfold are_columns<lanes>(next_sums, next_sizes, lineup, size, i + 1)
}

proof fn a_pair_of_columns<lanes>(
  sums: Octet<lanes>,
  sizes: Octet<lanes>,
  lineup: Lineup,
  size: Int,
  j: Int,
  pairs: Pairs<lanes>,
) {
  require lineup.is_shaped(lanes),
    lineup.is_at_node(size),
    size >= 8,
    0 <= j < 4,
    are_columns<lanes>(sums, sizes, lineup, size, size / 8)
  require every k in 0..2 * lanes { pairs[k] == sizes[j][k] -% narrow_size_of(sums[j][k]) }
  claim every k in 0..lanes {
    0 <= pairs[2 * k] <= 16_384
      and 0 <= pairs[2 * k + 1] <= 16_384
      and canceled_up_to(lineup.node(k, size), 2 * j + 2)
        == canceled_up_to(lineup.node(k, size), 2 * j) + pairs[2 * k] + pairs[2 * k + 1]
  } by {
    beliefs = lineup.node(k, size)
    unfold are_columns<lanes>(sums, sizes, lineup, size, size / 8)
    columns_are_bounded(lineup.book.heard, lineup.paths[k], size, size / 8)
    prove every p in 2 * j..2 * j + 2 {
      pairs[2 * k + p % 2] == canceled_in(beliefs, p) and 0 <= canceled_in(beliefs, p) <= 16_384
    } by {
      prove belief_at<lanes>(sums, k, p) == column_sum(beliefs, 8, p, size / 8)
      prove belief_at<lanes>(sizes, k, p) == column_sum(magnitudes(beliefs), 8, p, size / 8)
    }

    prove pairs[2 * k] == canceled_in(beliefs, 2 * j)
      and pairs[2 * k + 1] == canceled_in(beliefs, 2 * j + 1)
    unfold canceled_up_to(beliefs, 2 * j + 2) 2
  }
}

proof fn all_the_columns<lanes>(
  sums: Octet<lanes>,
  sizes: Octet<lanes>,
  lineup: Lineup,
  size: Int,
) {
  spec next = lineup.skipped(size - 8)

  require lineup.is_shaped(lanes),
    lineup.is_at_node(size),
    size >= 8,
    lanes >= 1,
    are_columns<lanes>(sums, sizes, lineup, size, size / 8)

  claim has_octets<lanes>([sums], next)
  claim every k in 0..lanes {
    canceled_up_to(lineup.node(k, size), 8) == 2 * lineup.cost_of_zeros(k, size - 8)
  }

  unfold are_columns<lanes>(sums, sizes, lineup, size, size / 8)
  frozen_up_to_a_byte(lineup.book.heard, lineup.paths[0], size)
  prove every k in 0..lanes {
    beliefs_in<lanes>([sums], k) == next.node(k, 8)
      and canceled_up_to(lineup.node(k, size), 8) == 2 * lineup.cost_of_zeros(k, size - 8)
  } by {
    frozen_up_to_a_byte(lineup.book.heard, lineup.paths[k], size)
  }
}

pub proof fn a_widened_octet<lanes>(octet: Octet<lanes>, rows: [Row<lanes>], lineup: Lineup) {
  require has_octets<lanes>([octet], lineup), rows.size == 8
  require every k in 0..lanes {
    every p in 0..8 { rows[p][k] == 2048 * belief_at<lanes>(octet, k, p) }
  }

  claim are_beliefs(rows, lineup)

  prove every k in 0..lanes {
    every p in 0..8 { lineup.node(k, 8)[p] == belief_at<lanes>(octet, k, p) }
  } by {
    prove lineup.node(k, 8)[p] == beliefs_in<lanes>([octet], k)[p]
  }

  unfold are_beliefs(rows, lineup)
}
