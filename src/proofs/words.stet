// Why work on whole words does to each bit what the definitions say.

part of words

spec fn group_of(words: Words, group: Int) -> [u32] {
  require 0 <= group < 4

  words[group_words * group..group_words * group + group_words]
}

// A group, once it has taken in those before `end`.
spec fn taken_in(words: Words, group: Int, end: Int) -> [u32] {
  opaque

  require 0 <= group < 4
  claim result.size == group_words
  claim every k in 0..group_words { result[k] == word_taken_in(words, group, end, k) }

  range_list(0, group_words).map(k => word_taken_in(words, group, end, k))
}

spec fn word_taken_in(words: Words, group: Int, end: Int, k: Int) -> u32 {
  require 0 <= group < 4, 0 <= k < group_words

  words[8 * group + k]
    ^ (if group == 0 and end > 1 { words[8 + k] } else { 0 })
    ^ (if group == 0 and end > 2 { words[16 + k] } else { 0 })
    ^ (if group < 3 and end > 3 { words[24 + k] } else { 0 })
}

pub proof fn bits_of_xor(a: u32, b: u32) {
  claim every k in 0..32 { has_bit32(a ^ b, k) == (has_bit32(a, k) != has_bit32(b, k)) } by bits
}

pub proof fn bits_in_part(words: [u32], from: Int, to: Int) {
  require 0 <= from <= to <= words.size
  claim bits_in(words[from..to]) == bits_in(words)[word_bits * from..word_bits * to]
}

pub proof fn bits_in_xor(a: [u32], b: [u32], both: [u32]) {
  require a.size == b.size, both.size == a.size, every k in 0..a.size { both[k] == a[k] ^ b[k] }
  claim bits_in(both) == xor(bits_in(a), bits_in(b))
}

proof fn words_mix_as_bits(row: Group, next: Group, half: Int) {
  require half is 1 | 2 | 4
  require every k in 0..group_words {
    next[k]
      == if k % (2 * half) < half and k + half < group_words {
        row[k] ^ row[k + half]
      } else {
        row[k]
      }
  }

  claim bits_in(next) == mixed(bits_in(row), word_bits * half)

  prove every at in 0..256 {
    bits_in(next)[at] == mixed(bits_in(row), word_bits * half)[at]
  } by {
    bits_of_xor(row[at / 32], row[min(at / 32 + half, 7)])
  }
}

spec fn mixed_word(word: u32, half: Int) -> u32 {
  match half {
    1 => word ^ ((word & 0x5555_5555) <<% 1)
    2 => word ^ ((word & 0x3333_3333) <<% 2)
    4 => word ^ ((word & 0x0f0f_0f0f) <<% 4)
    8 => word ^ ((word & 0x00ff_00ff) <<% 8)
    else => word ^ ((word & 0x0000_ffff) <<% 16)
  }
}

proof fn a_word_mixes_as_bits(word: u32, half: Int, k: Int) {
  require half is 1 | 2 | 4 | 8 | 16, 0 <= k < 32
  claim has_bit32(mixed_word(word, half), 31 - k)
    == (has_bit32(word, 31 - k) != (k % (2 * half) < half and has_bit32(word, 31 - k - half)))

  prove (k % (2 * half) < half) == ((k & half) == 0)

  a_word_mixes_by_masks(word, half, k)
}

proof fn a_word_mixes_by_masks(word: u32, half: Int, k: Int) {
  require half is 1 | 2 | 4 | 8 | 16, 0 <= k < 32
  claim has_bit32(mixed_word(word, half), 31 - k)
    == (has_bit32(word, 31 - k) != ((k & half) == 0 and has_bit32(word, 31 - k - half))) by bits
}

proof fn next_scale(group: Group, words: [u32], half: Int) {
  require half is 1 | 2 | 4 | 8 | 16, bits_in(words) == mixed_up_to(bits_in(group), half)
  claim bits_in(words.map(word => mixed_word(word, half))) == mixed_up_to(bits_in(group), 2 * half)

  next = words.map(word => mixed_word(word, half))
  prove every at in 0..256 { bits_in(next)[at] == mixed(bits_in(words), half)[at] } by {
    a_word_mixes_as_bits(words[at / 32], half, at % 32)
  }
}

proof fn words_make_a_group(group: Group, row: Group) {
  require every k in 0..group_words { row[k] == transform_word(group[k]) }
  claim mixed(mixed(mixed(bits_in(row), 32), 64), 128) == polar(bits_in(group))

  bits = bits_in(group)
  pairs = group.map(word => mixed_word(word, 1))
  next_scale(group, group, 1)
  fours = pairs.map(word => mixed_word(word, 2))
  next_scale(group, pairs, 2)
  eights = fours.map(word => mixed_word(word, 4))
  next_scale(group, fours, 4)
  sixteens = eights.map(word => mixed_word(word, 8))
  next_scale(group, eights, 8)
  next_scale(group, sixteens, 16)
  prove row == sixteens.map(word => mixed_word(word, 16))
  unfold mixed_up_to(bits, 256) 3
  scales_make_the_transform(bits, 0, 256)
}

proof fn groups_make_the_transform(before: Words, after: Words, count: Int) {
  spec groups = (count + group_words - 1) / group_words

  require count is 1 | 2 | 4 | 8 | 16 | 32, is_padded(before, count)
  require every i in group_words * groups..max_words { after[i] == before[i] }
  require every group in 0..groups {
    bits_in(group_of(after, group)) == polar(bits_in(taken_in(before, group, groups)))
  }

  claim bits_in(after[..count]) == polar(bits_in(before[..count]))
  claim is_padded(after, count)

  (was, now) = (bits_in(before), bits_in(after))
  bits_in_part(before, 0, count)
  bits_in_part(after, 0, count)
  prove every group in 0..4 {
    bits_in(group_of(before, group)) == was[256 * group..256 * group + 256]
      and bits_in(group_of(after, group)) == now[256 * group..256 * group + 256]
  }

  (a, b, c, d) = (was[0..256], was[256..512], was[512..768], was[768..1024])
  prove bits_in(group_of(after, 0)) == polar(bits_in(taken_in(before, 0, groups)))
  if count <= 8 {
    prove taken_in(before, 0, 1) == group_of(before, 0)
    polar_ignores_padding(a, 32 * count)
  } else if count == 16 {
    bits_in_xor(group_of(before, 0), group_of(before, 1), taken_in(before, 0, 2))
    prove taken_in(before, 1, 2) == group_of(before, 1)
    prove now[0..256] == polar(xor(a, b)) and now[256..512] == polar(b)
    polar_mixes_first(a, b)
  } else {
    evens = range_list(0, 8).map(k => before[k] ^ before[16 + k])
    bits_in_xor(group_of(before, 0), group_of(before, 2), evens)
    bits_in_xor(group_of(before, 1), group_of(before, 3), taken_in(before, 1, 4))
    bits_in_xor(evens, taken_in(before, 1, 4), taken_in(before, 0, 4))
    bits_in_xor(group_of(before, 2), group_of(before, 3), taken_in(before, 2, 4))
    prove taken_in(before, 3, 4) == group_of(before, 3)
    prove now[0..256] == polar(xor(xor(a, c), xor(b, d))) and now[256..512] == polar(xor(b, d))
    prove now[512..768] == polar(xor(c, d)) and now[768..1024] == polar(d)
    polar_mixes_first(a + b, c + d)
    prove xor(a + b, c + d) == xor(a, c) + xor(b, d)
    polar_mixes_first(xor(a, c), xor(b, d))
    polar_mixes_first(c, d)
  }
}

proof fn one_more_wire(before: Move, after: Move, from: Int, to: Int) {
  spec lane = to / 32 % 8

  require 0 <= from < max_block_bits,
    0 <= to < max_block_bits,
    before.from == from / 32,
    before.to == to / 256
  require before.masks[lane] == 0 or before.turns[lane] == (from - to).floor_mod(32)
  require after.from == before.from, after.to == before.to
  require after.turns[lane] == (from - to).floor_mod(32)
  require after.masks[lane] == before.masks[lane] | (0x8000_0000 >> (to % 32))
  require every k in 0..8 {
    k == lane or (after.masks[k] == before.masks[k] and after.turns[k] == before.turns[k])
  }

  claim every a in 0..max_block_bits {
    every b in 0..max_block_bits {
      after.connects(a, b) == (before.connects(a, b) or (a == from and b == to))
    }
  }
}

pub proof fn one_more_bit(word: u32, at: Int) {
  require 0 <= at < 32
  claim every k in 0..32 {
    has_bit32(word | (0x8000_0000 >> at), k) == (has_bit32(word, k) or k == 31 - at)
  } by bits
}

// What the first `count` moves give to word `i`.
spec fn gathered(moves: [Move], count: Int, words: Words, i: Int) -> u32 {
  require 0 <= count <= moves.size, 0 <= i < max_words

  if count == 0 { return 0 }
  (move, before) = (moves[count - 1], gathered(moves, count - 1, words, i))
  if move.to != i / group_words { return before }
  before | (words[move.from].rotate_left(move.turns[i % group_words]) & move.masks[i % group_words])
}

proof fn a_turn_moves_a_bit(before: u32, word: u32, turn: u8, mask: u32, k: Int) {
  require 0 <= k < 32
  claim has_bit32(before | (word.rotate_left(turn) & mask), 31 - k)
    == (has_bit32(before, 31 - k)
      or (has_bit32(mask, 31 - k) and has_bit32(word, 31 - (k + turn) % 32))) by bits
}

spec fn Move.source(self, to: Int) -> Int {
  claim 0 <= result < max_block_bits

  32 * @from + (to + @turns[(to / 32).floor_mod(8)]).floor_mod(32)
}

spec fn Move.sets(self, words: Words, to: Int) -> Bool {
  @connects(@source(to), to) and bits_in(words)[@source(to)]
}

proof fn gathers_a_bit(moves: [Move], count: Int, words: Words, to: Int) {
  require 0 <= count <= moves.size, 0 <= to < max_block_bits
  decreases count
  claim has_bit32(gathered(moves, count, words, to / 32), 31 - to % 32)
    == any i in 0..count { moves[i].sets(words, to) }

  if count == 0 { return }
  gathers_a_bit(moves, count - 1, words, to)
  (move, before) = (moves[count - 1], gathered(moves, count - 1, words, to / 32))
  a_turn_moves_a_bit(
    before,
    words[move.from],
    move.turns[to / 32 % 8],
    move.masks[to / 32 % 8],
    to % 32,
  )
}

proof fn gathers_each_wire(moves: [Move], words: Words, moved: Words) {
  require every i in 0..max_words { moved[i] == gathered(moves, moves.size, words, i) }
  claim every to in 0..max_block_bits {
    bits_in(moved)[to]
      == any from in 0..max_block_bits { connected(moves, from, to) and bits_in(words)[from] }
  } by {
    gathers_a_bit(moves, moves.size, words, to)
  }
}

pub spec fn byte_in(words: Words, at: Int) -> u8 {
  require 0 <= at < 4 * max_words

  u8.wrap(words[at / 4] >> (24 - 8 * (at % 4)))
}

pub spec fn is_written(words: Words, bytes: [u8], count: Int) -> Bool {
  0 <= count <= bytes.size <= 4 * max_words
    and every at in 0..count { bytes[at] == byte_in(words, at) }
}

proof fn bit_of_a_byte(word: u32, byte: Int, k: Int) {
  require 0 <= byte < 4, 0 <= k < 8
  claim has_bit(u8.wrap(word >> (24 - 8 * byte)), 7 - k)
    == has_bit32(word, 31 - 8 * byte - k) by bits
}

pub proof fn bytes_have_the_bits(words: Words, bytes: [u8]) {
  require is_written(words, bytes, bytes.size)
  claim bits_of(bytes) == bits_in(words)[..8 * bytes.size]

  prove every at in 0..8 * bytes.size { bits_of(bytes)[at] == bits_in(words)[at] } by {
    bit_of_a_byte(words[at / 32], at / 8 % 4, at % 8)
  }
}

// The word has the i-th 32 of some bits.
pub spec fn is_word(word: u32, bits: [Bool], i: Int) -> Bool {
  opaque

  0 <= i
    and 32 * i + 32 <= bits.size
    and every k in 0..32 { has_bit32(word, 31 - k) == bits[32 * i + k] }
}

pub proof fn words_have_the_bits(words: [u32], bits: [Bool]) {
  require bits.size == 32 * words.size, every i in 0..words.size { is_word(words[i], bits, i) }
  claim bits_in(words) == bits
}

// The first bits of a word.
pub spec fn top_bits(word: u32, size: Int) -> [Bool] {
  opaque

  require size >= 0
  claim result.size == size and every i in 0..size { result[i] == has_bit32(word, 31 - i) }

  range_list(0, size).map(i => has_bit32(word, 31 - i))
}

pub proof fn same_bits_are_equal(a: u32, b: u32) {
  require every k in 0..32 { has_bit32(a, k) == has_bit32(b, k) }
  claim a == b by bits
}
