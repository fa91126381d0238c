// A block or a message as machine words, with its first bit in the top of the first word. Eight
// words make a group, which is one vector.

part proofs/words

import ./definition {
  bits_of, is_node_size, mixed, mixed_up_to, polar, polar_ignores_padding, polar_mixes_first,
  scales_make_the_transform, xor,
}

must not panic

// The longest block. The decoder's 32-bit arithmetic is sized for it.
pub const max_block_bits = 1024

pub const word_bits = 32
pub const max_words = max_block_bits / word_bits
pub const group_words = 8

// The words after the end of a shorter block or message are 0.
pub type Words = [u32; max_words]
pub type WordCount = Int where 1 <= it <= max_words

pub spec fn bits_in(words: [u32]) -> [Bool] {
  opaque

  claim result.size == word_bits * words.size
  claim every at in 0..word_bits * words.size {
    result[at] == has_bit32(words[at / word_bits], 31 - at % word_bits)
  }

  range_list(0, word_bits * words.size)
    .map(at => has_bit32(words[at / word_bits], 31 - at % word_bits))
}

// Several blocks can lie side by side, with a lane of each word for each.
pub spec fn block_in_lane<lanes>(words: [[u32; lanes]], lane: Int) -> [Bool] {
  require 0 <= lane < lanes

  bits_in(words.map(row => row[lane]))
}

pub spec fn is_padded(words: Words, count: Int) -> Bool {
  every i in 0..max_words { i < count or words[i] == 0 }
}

type Group = [u32; group_words]
type WordNumber = u8 where it < max_words
type GroupNumber = u8 where it < max_words / group_words

// Gives each word of a group some bits of one word: it's rotated left by `turns`, and then `masks`
// picks the bits.
type Move {
  masks: Group = [0; group_words],
  turns: [u8; group_words] = [0; group_words],
  from: WordNumber,
  to: GroupNumber,
}

spec fn Move.connects(self, from: Int, to: Int) -> Bool {
  lane = (to / word_bits).floor_mod(group_words)
  from / word_bits == @from
    and to / (word_bits * group_words) == @to
    and has_bit32(@masks[lane], 31 - to % word_bits)
    and (to + @turns[lane]) % word_bits == from % word_bits
}

// Moves bits from some positions to others, many at a time. The moves to a group are together.
pub type Wiring { moves: List<Move> }
  claim every j in 0..@moves.size {
    every i in 0..j { @moves[i].to <= @moves[j].to }
  }

pub spec fn Wiring.connects(self, from: Int, to: Int) -> Bool { connected(@moves, from, to) }

spec fn connected(moves: [Move], from: Int, to: Int) -> Bool {
  any i in 0..moves.size { moves[i].connects(from, to) }
}

// Takes the position that each bit comes from, and the one that it goes to.
pub fn Wiring.new(wires: [(u16, u16)]) -> Wiring {
  proved require every wire in wires { max(wire.0, wire.1) < max_block_bits }
  claim every from in 0..max_block_bits {
    every to in 0..max_block_bits { result.connects(from, to) == is_wired(wires, from, to) }
  }

  var moves = List<Move>()
  for done, (from, to) in wires {
    invariant every a in 0..max_block_bits {
      every b in 0..max_block_bits { connected(moves, a, b) == is_wired(wires[..done], a, b) }
    }

    add_wire(edit moves, from, to)
  }

  moves.sort_by(move => move.to)
  Wiring { moves }
}

pub spec fn is_wired(wires: [(u16, u16)], from: Int, to: Int) -> Bool {
  any i in 0..wires.size { wires[i].0 == from and wires[i].1 == to }
}

fn add_wire(edit moves: List<Move>, from: u16, to: u16) {
  require max(from, to) < max_block_bits
  claim every a in 0..max_block_bits {
    every b in 0..max_block_bits {
      connected(moves, a, b) == (connected(old moves, a, b) or (a == from and b == to))
    }
  }

  empty = Move { from: u8(from / word_bits), to: u8(to / (word_bits * group_words)) }
  (lane, turn) = (to / word_bits % group_words, u8((Int(from) - to).floor_mod(word_bits)))
  found = moves.find_where(move => {
    has_room = move.masks[lane] == 0 or move.turns[lane] == turn
    move.from == empty.from and move.to == empty.to and has_room
  })

  at = found else moves.size
  if found is none { moves.push(empty) }
  spec before = moves[at]
  edit move = moves[at]
  move.turns[lane] = turn
  move.masks[lane] |= 0x8000_0000 >> (to % word_bits)
  proof one_more_wire(before, moves[at], from, to)
}

// A position that nothing is wired to gets a 0.
pub inline fn Wiring.apply(self, words: Words) -> Words {
  claim every to in 0..max_block_bits {
    bits_in(result)[to]
      == any from in 0..max_block_bits { @connects(from, to) and bits_in(words)[from] }
  }

  var moved = [u32(0); max_words], row = [u32(0); group_words], to: GroupNumber = 0
  for done, move in @moves {
    invariant to == if done == 0 { 0 } else { @moves[done - 1].to }
    invariant every i in 0..max_words {
      moved[i] == if i / group_words < to { gathered(@moves, done, words, i) } else { 0 }
    }

    invariant every i in 0..max_words {
      i / group_words < to
        or gathered(@moves, done, words, i)
          == if i / group_words == to { row[i % group_words] } else { 0 }
    }

    if move.to != to {
      store(edit moved, to, row)
      (row, to) = ([0; group_words], move.to)
    }

    for k in 0..group_words {
      row[k] |= words[move.from].rotate_left(move.turns[k]) & move.masks[k]
    }
  }

  store(edit moved, to, row)
  proof gathers_each_wire(@moves, words, moved)
  moved
}

inline fn load(words: Words, group: GroupNumber) -> Group {
  claim result == group_of(words, group)

  var row = [u32(0); group_words]
  for k in 0..group_words { row[k] = words[group_words * Int(group) + k] }
  row
}

inline fn store(edit words: Words, group: GroupNumber, row: Group) {
  claim group_of(words, group) == row
  claim every i in 0..max_words { i / group_words == group or words[i] == (old words)[i] }

  for k in 0..group_words { words[group_words * Int(group) + k] = row[k] }
}

// The polar transform, without bit reversal: halves (a, b) become (a xor b, b), at every scale.
pub inline fn transform(edit words: Words, count: WordCount) {
  claim if is_node_size(count) and is_padded(old words, count) {
    bits_in(words[..count]) == polar(bits_in((old words)[..count])) and is_padded(words, count)
  }

  spec before = words
  groups = (count + group_words - 1) / group_words
  for group in 0..groups {
    invariant every i in group_words * group..max_words { words[i] == before[i] }

    // Each finished group is the transform of all that it took in.
    invariant every done in 0..group {
      bits_in(group_of(words, done)) == polar(bits_in(taken_in(before, done, groups)))
    }

    // A group takes in each later one whose number has all the bits of its own.
    var row = load(words, u8(group))
    for later in group + 1..groups {
      invariant every k in 0..group_words { row[k] == taken_in(before, group, later)[k] }

      if (later & group) != group { continue }
      other = load(words, u8(later))
      for k in 0..group_words { row[k] ^= other[k] }
    }

    store(edit words, u8(group), transform_group(row))
  }

  proof if is_node_size(count) and is_padded(before, count) {
    groups_make_the_transform(before, words, count)
  }
}

inline fn transform_group(group: Group) -> Group {
  claim bits_in(result) == polar(bits_in(group))

  var row = group
  for k in 0..group_words { row[k] = transform_word(row[k]) }
  proof words_make_a_group(group, row)
  mix_words<4>(mix_words<2>(mix_words<1>(row)))
}

// Fills `bytes` from the first words. Reading a group at a time, as they were written, lets the
// processor forward its stores.
pub inline fn write_bytes(words: Words, edit bytes: [u8]) {
  require bytes.size <= 4 * max_words
  claim bytes.size == old bytes.size and bits_of(bytes) == bits_in(words)[..8 * bytes.size]

  groups = bytes.size / (4 * group_words)
  for group in 0..groups {
    row = load(words, u8(group))
    for k in 0..group_words {
      invariant is_written(words, bytes, 4 * (group_words * group + k))

      bytes.store_be32(4 * (group_words * group + k), row[k])
    }
  }

  var at = 4 * group_words * groups
  while at + 8 <= bytes.size {
    invariant at % 4 == 0 and is_written(words, bytes, at)

    bytes.store_be64(at, (u64(words[at / 4]) << 32) | u64(words[at / 4 + 1]))
    at += 8
  }

  if at + 4 <= bytes.size {
    bytes.store_be32(at, words[at / 4])
    at += 4
  }

  for i in at..bytes.size { bytes[i] = u8.wrap(words[i / 4] >> (24 - 8 * (i % 4))) }

  proof bytes_have_the_bits(words, bytes)
}

inline fn transform_word(bits: u32) -> u32 {
  var word = bits
  word ^= (word & 0x5555_5555) << 1
  word ^= (word & 0x3333_3333) << 2
  word ^= (word & 0x0f0f_0f0f) << 4
  word ^= (word & 0x00ff_00ff) << 8
  word ^ ((word & 0x0000_ffff) << 16)
}

inline fn mix_words<half>(row: Group) -> Group {
  claim bits_in(result) == mixed(bits_in(row), word_bits * half)

  var next = [u32(0); group_words]
  for k in 0..group_words {
    next[k] = row[k] ^ (if (k & half) == 0 { row[k ^ half] } else { 0 })
  }

  proof words_mix_as_bits(row, next, half)
  next
}
