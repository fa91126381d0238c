// Why the shortcut's buffers hold the textbook's beliefs as it goes from word to word. Sizes and
// starts are in words here.

part of greedy

spec fn Walk.node(self, size: Int) -> [Int] {
  require is_node_size(size), word_bits * size <= @heard.size

  node_beliefs(@heard, @path, word_bits * size)
}

spec fn Walk.after(self, block: [Bool]) -> Walk {
  Walk { heard: @heard, path: @path + polar(block) }
}

// A node of this size begins where the path has got to, in a block of `count` words.
spec fn Walk.is_at_node(self, size: Int, count: Int) -> Bool {
  @heard.size == word_bits * count
    and is_node_size(size)
    and size <= count
    and @path.size % (word_bits * size) == 0
}

spec fn is_row(row: Lanes, beliefs: [Int], i: Int) -> Bool {
  opaque

  0 <= i and 32 * i + 32 <= beliefs.size and every k in 0..32 { row[k] == beliefs[32 * i + k] }
}

spec fn is_bit_row(row: Lanes, bits: [Bool], i: Int) -> Bool {
  opaque

  0 <= i and 32 * i + 32 <= bits.size and every k in 0..32 {
    row[k] == if bits[32 * i + k] { -1 } else { 0 }
  }
}

spec fn has_rows(rows: [Lanes], first: Int, beliefs: [Int]) -> Bool {
  0 <= first
    and first + beliefs.size / 32 <= rows.size
    and every i in 0..beliefs.size / 32 { is_row(rows[first + i], beliefs, i) }
}

spec fn has_bit_rows(rows: [Lanes], first: Int, bits: [Bool]) -> Bool {
  0 <= first
    and first + bits.size / 32 <= rows.size
    and every i in 0..bits.size / 32 { is_bit_row(rows[first + i], bits, i) }
}

spec fn is_same_outside(rows: [Lanes], before: [Lanes], from: Int, to: Int) -> Bool {
  rows.size == before.size and every i in 0..rows.size { from <= i < to or rows[i] == before[i] }
}

// The buffer has the beliefs of the path's current node of each size, from `smallest` up.
spec fn has_beliefs(rows: [Lanes], walk: Walk, smallest: Int) -> Bool {
  every size in smallest..walk.heard.size / 32 + 1 {
    not is_node_size(size) or has_rows(rows, size, walk.node(size))
  }
}

// The encoding of the left half that comes before the right half of this size which a word is in.
spec fn left_half(path: [Bool], word: Int, size: Int) -> [Bool] {
  require size >= 1, word >= 0, word % (2 * size) >= size, 32 * word <= path.size

  start = word - word % (2 * size)
  polar(path[32 * start..32 * (start + size)])
}

spec fn has_lefts(rows: [Lanes], path: [Bool], word: Int, smallest: Int) -> Bool {
  word >= 0 and 32 * word <= path.size and every size in smallest..rows.size {
    not is_node_size(size)
      or word % (2 * size) < size
      or has_bit_rows(rows, size, left_half(path, word, size))
  }
}

// The encoding of the node that the path has just finished.
spec fn ending(path: [Bool], size: Int) -> [Bool] {
  require 0 <= 32 * size <= path.size

  polar(path[path.size - 32 * size..])
}

// Each left half that a path has finished, if it's smaller than `end`, is in its own words of a
// block of `count`.
pub spec fn has_left_halves(block: Words, path: [Bool], count: Int, end: Int) -> Bool {
  count <= max_words and every size in 1..end {
    not is_node_size(size)
      or 2 * size > count
      or 32 * (count - size) > path.size
      or bits_in(block[count - 2 * size..count - size])
        == polar(path[32 * (count - 2 * size)..32 * (count - size)])
  }
}

pub proof fn left_halves_make_the_path(block: Words, path: [Bool], count: Int, size: Int) {
  spec end = 32 * (count - size)

  require is_node_size(count),
    is_node_size(size),
    size <= count,
    end <= path.size,
    has_left_halves(block, path, count, count)
  decreases count - size

  claim path_before(block, count, size) == path[..end]

  if size == count { return }
  left_halves_make_the_path(block, path, count, 2 * size)
  polar_undoes_itself(path[32 * (count - 2 * size)..end])
}

// A path that leads the textbook's list, and goes on to a block that the shortcut is sure of, is
// the first that the textbook tries.
pub proof fn a_sure_block_is_chosen(book: Textbook, path: [Bool], rival: Int, block: [Bool]) {
  spec found = polar(block)

  require block.size == book.frozen.size,
    book.is_led_by(path, rival),
    is_sure(book.frozen, book.heard, path, rival, block)

  claim if book.accepts(found) { book.chooses(found) }

  textbook.a_leader_stays_ahead(book, found, path.size, metric(book.heard, found) + 1, found.size)

  // It leads the list at the end, so it's the first to be tried.
  textbook.a_leader_that_passes_is_chosen(book, found)
}

proof fn a_path_has_its_left_halves(block: Words, count: Int, size: Int) {
  require is_node_size(count), is_node_size(size), size <= count <= max_words
  decreases count - size
  claim has_left_halves(block, path_before(block, count, size), count, count)

  if size == count { return }
  a_path_has_its_left_halves(block, count, 2 * size)
  left = bits_in(block[count - 2 * size..count - size])
  polar_undoes_itself(left)
}

// The first `count` positions have their marks, and no others do.
spec fn marks_free(free: Words, frozen: [Bool], count: Int) -> Bool {
  frozen.size <= max_block_bits and every at in 0..frozen.size {
    has_bit32(free[at / 32], 31 - at % 32) == (at < count and not frozen[at])
  }
}

// A row at a time.

proof fn a_right_row(
  a: Lanes,
  b: Lanes,
  bits: Lanes,
  row: Lanes,
  above: [Int],
  left: [Bool],
  i: Int,
) {
  require above.size == 2 * left.size, left.size % 32 == 0, is_bounded(above, 4096)
  require is_row(a, above, i), is_row(b, above, left.size / 32 + i), is_bit_row(bits, left, i)
  require every k in 0..32 { row[k] == narrow_belief_in_second(a[k], b[k], bits[k]) }
  claim is_row(row, right_beliefs(above, left), i)
}

proof fn joined_rows(a: Lanes, b: Lanes, both: Lanes, left: [Bool], right: [Bool], i: Int) {
  require left.size == right.size,
    left.size % 32 == 0,
    is_bit_row(a, left, i),
    is_bit_row(b, right, i)
  require every k in 0..32 { both[k] == a[k] ^ b[k] }
  claim is_bit_row(both, whole(left, right), i)
    and is_bit_row(b, whole(left, right), left.size / 32 + i)
}

proof fn a_row_as_a_word(word: u32, row: Lanes, bits: [Bool], i: Int) {
  require is_bit_row(row, bits, i), every k in 0..32 { has_bit32(word, k) == (row[31 - k] < 0) }
  claim is_word(word, bits, i)
}

// A node at a time.

proof fn last_nodes_are_right_halves(start: Int, count: Int, size: Int) {
  require is_node_size(count),
    is_node_size(count - start),
    is_node_size(size),
    count - start <= size < count,
    count <= 32
  claim start % (2 * size) >= size and start - start % (2 * size) == count - 2 * size
}

proof fn no_smaller_lefts(start: Int, count: Int) {
  require is_node_size(count), is_node_size(count - start), start >= 0
  claim every size in 1..count - start { not is_node_size(size) or start % (2 * size) == 0 }
}

proof fn a_right_half(walk: Walk, word: Int, size: Int) {
  require is_node_size(size),
    64 * size <= walk.heard.size,
    walk.path.size == 32 * word,
    word % (2 * size) >= size
  claim walk.node(size) == right_beliefs(walk.node(2 * size), left_half(walk.path, word, size))
  claim is_bounded(walk.node(2 * size), 4096)
  claim if word % (2 * size) == size { left_half(walk.path, word, size) == ending(walk.path, size) }

  textbook.beliefs_are_bounded(walk.heard, walk.path, 64 * size)
}

proof fn an_ending_has_halves(path: [Bool], half: Int) {
  spec word = path.size / 32 - 1

  require half is 1 | 2 | 4 | 8 | 16, path.size > 0, path.size % (64 * half) == 0

  claim word % (2 * half) >= half and path.size >= 64 * half
  claim ending(path, 2 * half) == whole(left_half(path, word, half), ending(path, half))

  prove word - word % (2 * half) == word + 1 - 2 * half and path.size == 32 * (word + 1)
}

proof fn lefts_last(rows: [Lanes], path: [Bool], more: [Bool], word: Int) {
  require has_lefts(rows, path, word, 1)
  claim has_lefts(rows, path + more, word, 1)
}

// Past a left half of size `half`, smaller nodes start afresh and larger ones go on.
proof fn past_a_left_half(done: Int, half: Int, size: Int) {
  require half is 1 | 2 | 4 | 8 | 16,
    size is 1 | 2 | 4 | 8 | 16 | 32,
    done >= 0,
    done % (2 * half) == half
  claim if size < half { done % (2 * size) == 0 }
  claim if size > half {
    done % size != 0 and done % (2 * size) == (done - 1) % (2 * size) + 1
  }

  claim if size > half {
    (done % (2 * size) < size) == ((done - 1) % (2 * size) < size)
  }
}

proof fn one_more_left(before: [Lanes], after: [Lanes], path: [Bool], half: Int) {
  spec done = path.size / 32

  require half is 1 | 2 | 4 | 8 | 16,
    path.size % 32 == 0,
    done % (2 * half) == half,
    after.size <= 32
  require has_lefts(before, path, done - 1, 1), is_same_outside(after, before, half, 2 * half)
  require has_bit_rows(after, half, ending(path, half))

  claim has_lefts(after, path, done, 1)

  prove every size in 1..after.size {
    not is_node_size(size)
      or done % (2 * size) < size
      or has_bit_rows(after, size, left_half(path, done, size))
  } by {
    past_a_left_half(done, half, size)
  }
}

// The nodes that the next word is in too keep their beliefs.
proof fn larger_nodes_go_on(rows: [Lanes], walk: Walk, block: [Bool]) {
  spec (done, count) = (walk.path.size / 32 + 1, walk.heard.size / 32)
  spec half = 1 << done.trailing_zeros()

  require walk.path.size % 32 == 0, block.size == 32, done < count, has_beliefs(rows, walk, 2)

  claim done.trailing_zeros() <= 4 and 2 * half <= count and done % (2 * half) == half

  claim has_beliefs(rows, walk.after(block), 2 * half)

  prove half is 1 | 2 | 4 | 8 | 16 and done % (2 * half) == half
  prove every size in 2 * half..count + 1 {
    not is_node_size(size) or walk.after(block).node(size) == walk.node(size)
  } by {
    past_a_left_half(done, half, size)
    textbook.beliefs_last_for_a_node(walk.heard, walk.path, polar(block), 32 * size)
  }
}

proof fn no_heavier_than_above(heard: [Int], path: [Bool], size: Int, above: Int) {
  require is_node_size(heard.size),
    is_node_size(size),
    is_node_size(above),
    size <= above <= heard.size
  decreases above - size
  claim weight(node_beliefs(heard, path, size)) <= weight(node_beliefs(heard, path, above))

  if size == above { return }
  no_heavier_than_above(heard, path, 2 * size, above)
  (parent, start) = (node_beliefs(heard, path, 2 * size), path.size - path.size % (2 * size))
  if path.size < start + size {
    costs.weight_of_left(parent)
  } else {
    costs.weight_of_right(parent, polar(path[start..start + size]))
  }
}

proof fn a_word_is_light(from: Walk, walk: Walk, row: Lanes) {
  spec size = from.heard.size - from.path.size

  require walk.heard == from.heard, is_node(from.path.size, size), size >= 32
  require from.path.size <= walk.path.size < from.heard.size,
    walk.path[..from.path.size] == from.path
  require weight(node_beliefs(from.heard, from.path, size)) < i16.max_value(),
    is_row(row, walk.node(1), 0)

  claim is_light(row, 32) and beliefs_in(row, 32) == walk.node(1)

  prove from.path + walk.path[from.path.size..] == walk.path
  textbook.beliefs_last_for_a_node(from.heard, from.path, walk.path[from.path.size..], size)
  no_heavier_than_above(walk.heard, walk.path, 32, size)
}

proof fn one_more_word(
  frozen: [Bool],
  free: Words,
  walk: Walk,
  first: Int,
  offset: Int,
  beliefs: Lanes,
  bits: Lanes,
  before: Standing,
  after: Standing,
) {
  spec (start, next) = (walk.path.size, walk.after(flags_in(bits, 32)))

  require frozen.size == walk.heard.size,
    marks_free(free, frozen, frozen.size),
    start % 32 == 0,
    start + 32 <= frozen.size
  require first >= 0,
    follows(frozen, walk.heard, walk.path, first, offset, before),
    beliefs_in(beliefs, 32) == walk.node(1)
  require decides(beliefs, free[start / 32], 32, bits, before, after)

  claim follows(frozen, walk.heard, next.path, first, offset, after)
  claim is_bit_row(bits, ending(next.path, 1), 0)

  block = flags_in(bits, 32)
  one_more_node(frozen, walk.heard, walk.path, first, offset, block, before, after)
  polar_undoes_itself(block)
}
