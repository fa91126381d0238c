// A block or a message as machine words, with its first bit in the top of the first word. Eight
// words make a group, which is one vector.

must not panic

pub const word_bits = 32
pub const max_words = 32
pub const group_words = 8

// The words after the end of a shorter block or message are 0.
pub type Words = [u32; max_words]
pub type WordCount = Int where 1 <= it <= max_words

type Group = [u32; group_words]
type WordNumber = u8 where it < max_words
type GroupNumber = u8 where it < max_words / group_words

// Gives each word of a group some bits of one word: it's rotated left by `turns`, and then `masks`
// picks the bits.
type Move {
  masks: Group = [0; group_words],
  turns: [u8; group_words] = [0; group_words],
  from: WordNumber,
  to: GroupNumber,
}

// Moves bits from some positions to others, many at a time. The moves to a group are together.
pub type Wiring { moves: List<Move> }

// Takes the position that each bit comes from, and the one that it goes to.
pub fn Wiring.new(wires: [(u16, u16)]) -> Wiring {
  proved require every wire in wires { max(wire.0, wire.1) < word_bits * max_words }

  var moves = List<Move>()
  for (from, to) in wires {
    empty = Move { from: u8(from / word_bits), to: u8(to / (word_bits * group_words)) }
    (lane, turn) = (to / word_bits % group_words, u8((Int(from) - to).floor_mod(word_bits)))
    found = moves.find_where(move => {
      has_room = move.masks[lane] == 0 or move.turns[lane] == turn
      move.from == empty.from and move.to == empty.to and has_room
    })

    at = found else moves.size
    if found is none { moves.push(empty) }
    edit move = moves[at]
    move.turns[lane] = turn
    move.masks[lane] |= 0x8000_0000 >> (to % word_bits)
  }

  moves.sort_by(move => move.to)
  Wiring { moves }
}

// A position that nothing is wired to gets a 0.
pub inline fn Wiring.apply(self, words: Words) -> Words {
  var moved = [u32(0); max_words], row = [u32(0); group_words], to: GroupNumber = 0
  for move in @moves {
    if move.to != to {
      store(edit moved, to, row)
      (row, to) = ([0; group_words], move.to)
    }

    for k in 0..group_words {
      row[k] |= words[move.from].rotate_left(move.turns[k]) & move.masks[k]
    }
  }

  store(edit moved, to, row)
  moved
}

inline fn load(words: Words, group: GroupNumber) -> Group {
  var row = [u32(0); group_words]
  for k in 0..group_words { row[k] = words[group_words * Int(group) + k] }
  row
}

inline fn store(edit words: Words, group: GroupNumber, row: Group) {
  for k in 0..group_words { words[group_words * Int(group) + k] = row[k] }
}

// The polar transform, without bit reversal: halves (a, b) become (a xor b, b), at every scale.
pub inline fn transform(edit words: Words, count: WordCount) {
  groups = (count + group_words - 1) / group_words
  for group in 0..groups {
    // A group takes in each later one whose number has all the bits of its own.
    var row = load(words, u8(group))
    for later in group + 1..groups {
      if (later & group) != group { continue }
      other = load(words, u8(later))
      for k in 0..group_words { row[k] ^= other[k] }
    }

    for k in 0..group_words { row[k] = transform_word(row[k]) }
    store(edit words, u8(group), mix_words<4>(mix_words<2>(mix_words<1>(row))))
  }
}

// Fills `bytes` from the first words. Reading a group at a time, as they were written, lets the
// processor forward its stores.
pub inline fn write_bytes(words: Words, edit bytes: [u8]) {
  require bytes.size <= 4 * max_words

  groups = bytes.size / (4 * group_words)
  for group in 0..groups {
    row = load(words, u8(group))
    for k in 0..group_words { bytes.store_be32(4 * (group_words * group + k), row[k]) }
  }

  var at = 4 * group_words * groups
  while at + 8 <= bytes.size {
    bytes.store_be64(at, (u64(words[at / 4]) << 32) | u64(words[at / 4 + 1]))
    at += 8
  }

  if at + 4 <= bytes.size {
    bytes.store_be32(at, words[at / 4])
    at += 4
  }

  for i in at..bytes.size { bytes[i] = u8.wrap(words[i / 4] >> (24 - 8 * (i % 4))) }
}

inline fn transform_word(bits: u32) -> u32 {
  var word = bits
  word ^= (word & 0x5555_5555) << 1
  word ^= (word & 0x3333_3333) << 2
  word ^= (word & 0x0f0f_0f0f) << 4
  word ^= (word & 0x00ff_00ff) << 8
  word ^ ((word & 0x0000_ffff) << 16)
}

inline fn mix_words<half>(row: Group) -> Group {
  var mixed = [u32(0); group_words]
  for k in 0..group_words {
    mixed[k] = row[k] ^ (if (k & half) == 0 { row[k ^ half] } else { 0 })
  }

  mixed
}
