// Slow and obvious versions for the tests to compare with. They call nothing of the package's, and
// keep each bit in an Int.

pub fn bits_of(bytes: [u8]) -> List<Int> {
  List.filled_by(8 * bytes.size, i => Int(bytes[i / 8] >> (7 - i % 8)) % 2)
}

// CRC-16/IBM-3740, by long division, with the first 16 bits inverted.
pub fn checksum_of(bits: [Int]) -> List<Int> {
  divisor = [1, 0, 0, 0, 1, 0, 0, 0, 0, 0, 0, 1, 0, 0, 0, 0, 1]
  var rest = copy bits
  rest.grow_by(16, 0)
  for at in 0..16 { rest[at] ^= 1 }
  for at in 0..bits.size {
    if rest[at] == 0 { continue }
    for i, bit in divisor { rest[at + i] ^= bit }
  }

  copy rest[bits.size..]
}

pub fn encode(frozen: [Bool], reading: [u8]) -> List<Int> {
  block_of(frozen, bits_of(reading) + checksum_of(bits_of(reading)))
}

// How many bits a block is short of a power of two. That many are left off the full block's start.
pub fn unsent(block_bits: Size) -> Size {
  var full = 1
  while full < block_bits { full *= 2 }
  full - block_bits
}

// Multiplies by the polar matrix, which has a 1 wherever the row's number has all the column's
// bits.
pub fn block_of(frozen: [Bool], message: [Int]) -> List<Int> {
  full_frozen = List.filled(unsent(frozen.size), true) + frozen
  var block = List.filled(full_frozen.size, 0), used = 0
  for row, is_frozen in full_frozen {
    if is_frozen { continue }
    if message[used] == 1 {
      for column in 0..=row {
        if (row & column) == column { block[column] ^= 1 }
      }
    }

    used += 1
  }

  copy block[unsent(frozen.size)..]
}

// Whether two readings send the same bits wherever the soft value isn't 0. Each bit of a reading
// flips certain bits of its block, so they do if the heard flips of some of its bits cancel out.
pub fn has_twins(frozen: [Bool], soft: [i8]) -> Bool { some_cancel(heard_flips(frozen, soft)) }

// The same, if either reading may be upside down, which flips every bit.
pub fn has_twins_either_way_up(frozen: [Bool], soft: [i8]) -> Bool {
  some_cancel(heard_flips(frozen, soft) + [heard_bits(List.filled(soft.size, 1), soft)])
}

fn heard_flips(frozen: [Bool], soft: [i8]) -> List<List<u32>> {
  var reading = List.filled(frozen.count(is_frozen => not is_frozen) / 8 - 2, u8(0))
  blank = heard_bits(encode(frozen, reading), soft)
  var rows = List<List<u32>>()
  for bit in 0..8 * reading.size {
    reading[bit / 8] = 0x80 >> (bit % 8)
    var flips = heard_bits(encode(frozen, reading), soft)
    reading[bit / 8] = 0
    for i, word in blank { flips[i] ^= word }
    rows.push(flips)
  }

  rows
}

fn some_cancel(rows: [List<u32>]) -> Bool {
  var by_first_flip = Map<Int, List<u32>>()
  for row in rows {
    var flips = copy row
    loop {
      first_word = flips.find_where(word => word != 0) else return true
      first = 32 * first_word + flips[first_word].trailing_zeros()
      earlier = by_first_flip.get(first) else {
        by_first_flip[first] = flips
        break
      }

      for i, word in earlier { flips[i] ^= word }
    }
  }

  false
}

// These are packed into words, or the longest blocks would take too long.
fn heard_bits(block: [Int], soft: [i8]) -> List<u32> {
  var words = List.filled(block.size.ceil_div(32), u32(0))
  for at, bit in block {
    if soft[at] != 0 { words[at / 32] |= u32(bit) << (at % 32) }
  }

  words
}

// The textbook's list decoder. Each path owns all of its buffers, and is copied whole at a fork.

// `beliefs[d]` is about the node that the path is in, d levels below the root, and `sums[d]` is the
// encoding of that node's left half, once it's been decided.
data Path { metric: Int, message: List<Int>, beliefs: List<List<Int>>, sums: List<List<Int>> }

// A message with its checksum, and the total size of the soft values that its block contradicts.
pub data Survivor { metric: Int, message: List<Int> }

// Returns the paths that are left at the end, in the order of their messages. It has no idea about
// the bits that aren't sent.
pub fn survivors(frozen: [Bool], soft: [i8], list_size: Size) -> List<Survivor> {
  heard = List.filled(unsent(soft.size), 0) + soft.map(value => Int(value))
  var paths: List<Path> = [Path { metric: 0, message: [], beliefs: [heard], sums: [] }]
  for is_frozen in List.filled(unsent(frozen.size), true) + frozen {
    var forks = List<Path>()
    for edit path in paths {
      belief = path.descend()
      for bit in 0..if is_frozen { 1 } else { 2 } {
        var fork = copy path
        if (belief < 0) != (bit == 1) { fork.metric += belief.abs() }
        if not is_frozen { fork.message.push(bit) }
        fork.ascend(bit)
        forks.push(fork)
      }
    }

    forks.sort_by(path => (path.metric, path.message[..]))
    forks.truncate(list_size)
    paths = forks
  }

  paths.sort_by(path => path.message[..])
  paths.map(path => Survivor { metric: path.metric, message: path.message })
}

// Goes down to the next position, and returns the belief about it.
fn Path.descend(edit self) -> Int {
  loop {
    above = @beliefs[@beliefs.size - 1]
    if above.size == 1 { return above[0] }
    half = above.size / 2
    var below = List<Int>()
    is_left = @sums.size < @beliefs.size
    for i in 0..half {
      (a, b) = (above[i], above[half + i])
      below.push(
        if is_left {
          a.sign() * b.sign() * Int(min(a.abs(), b.abs()))
        } else if @sums[@sums.size - 1][i] == 0 {
          b + a
        } else {
          b - a
        }
      )
    }

    if is_left { @sums.push([]) }
    @beliefs.push(below)
  }
}

// Goes up from a position that's been decided, to the first node whose right half is still to do.
fn Path.ascend(edit self, bit: Int) {
  var encoded: List<Int> = [bit]
  while @sums.pop() is some(left) {
    _ = @beliefs.pop()
    if left.is_empty() {
      @sums.push(encoded)
      return
    }

    encoded = List.filled_by(left.size, i => left[i] ^ encoded[i]) + encoded
  }
}

// What `decode` should give for a block, with none for a lost one.
pub fn answer(frozen: [Bool], soft: [i8], paths: [Survivor]) -> List<Int>? {
  reading = try reading_of(paths, soft)
  if soft.has(0) and has_twins(frozen, soft) { none } else { reading }
}

// What `decode_either_way_up` should give, and whether the block was upside down. The survivors of
// both ways up are tried as one list. A carrier is as likely either way.
pub fn answer_either_way_up(frozen: [Bool], soft: [i8], list_size: Size) -> (List<Int>, Bool)? {
  upright = soft.map(value => if value == -128 { i8(-127) } else { value })
  paths = survivors(frozen, upright, list_size).map(path => (path, false))
    + survivors(frozen, upright.map(value => -value), list_size).map(path => (path, true))
  for (path, is_upside_down) in paths.sorted_by(((path, _)) => (path.metric, path.message[..])) {
    reading = reading_of([path], upright) else continue
    if soft.has(0) and has_twins_either_way_up(frozen, soft) { return none }
    return (reading, is_upside_down)
  }

  none
}

// Returns the bits of the reading on the likeliest survivor that passes its checksum, unless a bare
// carrier is as likely.
pub fn reading_of(paths: [Survivor], soft: [i8]) -> List<Int>? {
  carrier = min(soft.sum(value => max(Int(value), 0)), soft.sum(value => max(-Int(value), 0)))
  for path in paths.filter(path => path.metric < carrier).sorted_by(path => path.metric) {
    end = path.message.size - 16
    if checksum_of(path.message[..end]) == path.message[end..] { return copy path.message[..end] }
  }

  none
}
