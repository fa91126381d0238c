// Why sharing buffers is safe. Each lane of a buffer holds what the path that wrote it would have
// in its own copy, and each path finds its ancestor's lane by the origins of the left halves since.

part of paths

// The history.

spec fn is_history(history: [Lineup], book: Textbook, count: Int) -> Bool {
  history.size >= 1 and every at in 0..history.size { is_lineup(history[at], book, at, count) }
}

spec fn is_lineup(lineup: Lineup, book: Textbook, at: Int, count: Int) -> Bool {
  lineup.book == book and lineup.at == at and lineup.is_shaped(count)
}

// The paths went on with zeros up to a step's last byte.
spec fn is_skipped_from(history: [Lineup], start: Int, end: Int) -> Bool {
  0 <= start
    and end < history.size
    and every at in start..end { history[at] == history[start].skipped(at - start) }
}

spec fn extended(history: [Lineup], size: Int, last: Lineup) -> [Lineup] {
  opaque

  require history.size >= 1, size >= 1

  history + range_list(1, size).map(more => history[history.size - 1].skipped(more)) + [last]
}

// The history's last node was decided in this way.
spec fn ends_with<lanes>(history: [Lineup], node: Decision<lanes>, size: Int) -> Bool {
  end = history.size - 1
  lanes is 4 | 8 | 16 | 32
    and 0 <= size <= end
    and is_history(history, history[0].book, lanes)
    and node.is_short(size)
    and history[end] == node.moves(history[end - size], size)
}

spec fn ends_with_step<lanes>(
  history: [Lineup],
  start: Int,
  size: Int,
  node: Decision<lanes>,
) -> Bool {
  history.size == start + size + 1
    and is_skipped_from(history, start, start + size)
    and ends_with(history, node, 8)
}

proof fn nothing_skipped(lineup: Lineup) { claim lineup.skipped(0) == lineup }

proof fn skips_add_up(lineup: Lineup, first: Int, second: Int) {
  require first >= 0, second >= 0
  claim lineup.skipped(first).skipped(second) == lineup.skipped(first + second)
}

proof fn a_longer_history<lanes>(
  book: Textbook,
  before: [Lineup],
  size: Int,
  node: Decision<lanes>,
) {
  spec start = before.size - 1
  spec last = node.moves(before[start].skipped(size - 8), 8)
  spec after = extended(before, size, last)

  require lanes is 4 | 8 | 16 | 32,
    is_history(before, book, lanes),
    size >= 8,
    start + size <= book.heard.size,
    node.is_short(8)

  claim ends_with_step(after, start, size, node) and is_history(after, book, lanes)
  claim after[start + size] == last and every at in 0..=start { after[at] == before[at] }

  unfold extended(before, size, last)
  prove every at in 0..after.size { is_lineup(after[at], book, at, lanes) }
}

// Where a search has got to.

// A left half of this size ends just before `end`. The whole block counts as one.
spec fn ends_left_half(end: Int, size: Int) -> Bool {
  is_node_size(size) and size >= 8 and end >= size and (end - size) % (2 * size) == 0
}

// The search is about to take a step, and last finished a left half of `size`.
spec fn Paths.is_at(
  self,
  book: Textbook,
  history: [Lineup],
  ranking: Ranking<n, lanes>,
  step: Int,
  size: Int,
) -> Bool {
  require 0 <= step <= @steps.size

  start = if step < @steps.size { Int(@steps[step].start) } else { @frozen.size }
  count = filled(@steps[..step])
  book.frozen == @frozen
    and history.size == start + 1
    and is_history(history, book, lanes)
    and ranking.ranks(history[start])
    and (count == 0 or ranking.is_filling(count))
    and has_lefts(@words, @left_origins, @left_bits, history, start)
    and if step == 0 {
      size == 0
    } else {
      ends_left_half(start, size) and has_nodes<lanes>(@beliefs, @common, history, 2 * size)
    }
}

// The paths have come to the last byte of a step, and the octet has their beliefs about it.
spec fn is_in_byte<n, lanes>(
  ranking: Ranking<n, lanes>,
  octet: Octet<lanes>,
  lineup: Lineup,
  size: Int,
) -> Bool {
  size >= 8
    and ranking.ranks(lineup.skipped(size - 8))
    and has_octets<lanes>([octet], lineup.skipped(size - 8))
}

proof fn a_step_is_in_its_half(start: Int, size: Int, half: Int, end: Int) {
  require ends_left_half(start, half), is_node(start, size), is_node_size(end), start + size <= end
  claim size <= half and start + half <= end and 2 * half <= end
  claim is_node(start, half) and is_node(start - half, 2 * half) and start % (2 * half) == half
}

proof fn a_step_ends_on_a_byte(start: Int, size: Int) {
  spec end = start + size

  require is_node(start, size), size >= 8, start < max_block_bits

  claim end % 8 == 0 and (size <= 8 or end % 16 == 0) and (size <= 16 or end % 32 == 0)

  claim ((start & 8) != 0) == (start % 16 >= 8) and ((start & 16) != 0) == (start % 32 >= 16)
}

proof fn a_step_in_words(start: Int, size: Int) {
  spec (first, count) = (start / 32, max(size / 32, 1))

  require is_node(start, size), (start + size) % 32 == 0

  claim is_node(first, count)
    and 32 * (first + count) == start + size
    and (count == 1 or 32 * first == start)
}

proof fn a_node_by_its_bit(first: Int, count: Int, words: Int) {
  require is_node(first, count), first + count <= words <= 32
  claim if (first & count) != 0 {
    is_node(first - count, 2 * count)
  } else {
    ends_left_half(32 * (first + count), 32 * count)
  }

  claim 2 + count.trailing_zeros() == level_of(32 * count)
}

// Beliefs.

// The buffers have the beliefs of each path that began the current node of this size.
spec fn has_beliefs<lanes>(
  beliefs: [Octet<lanes>],
  common: [i16],
  lineup: Lineup,
  size: Int,
) -> Bool {
  is_node_size(size)
    and 8 <= size <= lineup.book.heard.size
    and if lineup.at == 0 {
      2 * size <= common.size
        and common_beliefs(common[size..2 * size]) == node_beliefs(lineup.book.heard, [], size)
    } else {
      size / 4 <= beliefs.size and has_level<lanes>(beliefs[size / 8..size / 4], lineup)
    }
}

spec fn has_level<lanes>(octets: [Octet<lanes>], lineup: Lineup) -> Bool {
  opaque

  has_octets<lanes>(octets, lineup)
}

spec fn node_start(at: Int, size: Int) -> Int {
  require size >= 1, at >= 0
  claim 0 <= result <= at

  at - at % size
}

// So it is for each size of node from `smallest` up.
spec fn has_nodes<lanes>(
  beliefs: [Octet<lanes>],
  common: [i16],
  history: [Lineup],
  smallest: Int,
) -> Bool {
  history.size >= 1 and every size in smallest..common.size / 2 + 1 {
    not is_node_size(size)
      or has_beliefs<lanes>(beliefs, common, history[node_start(history.size - 1, size)], size)
  }
}

spec fn has_common(common: [i16], heard: [Int], smallest: Int) -> Bool {
  is_node_size(heard.size)
    and common.size == 2 * heard.size
    and every size in smallest..heard.size + 1 {
      not is_node_size(size)
        or common_beliefs(common[size..2 * size]) == node_beliefs(heard, [], size)
    }
}

proof fn one_more_in_common(before: [i16], after: [i16], heard: [Int], half: Int) {
  require is_node_size(half),
    2 * half <= heard.size,
    has_common(before, heard, 2 * half),
    after.size == before.size
  require every i in 2 * half..after.size { after[i] == before[i] }
  require common_beliefs(after[half..2 * half])
    == left_beliefs(common_beliefs(before[2 * half..4 * half]))
  claim has_common(after, heard, half)
}

proof fn the_parent_is_there<lanes>(
  beliefs: [Octet<lanes>],
  common: [i16],
  history: [Lineup],
  half: Int,
) {
  spec start = history.size - 1
  spec parent = history[start - half]

  require is_history(history, history[0].book, lanes),
    ends_left_half(start, half),
    is_node_size(2 * half),
    4 * half <= common.size
  require has_nodes<lanes>(beliefs, common, history, 2 * half)

  claim is_lineup(parent, history[0].book, start - half, lanes)
    and has_beliefs<lanes>(beliefs, common, parent, 2 * half)
  claim every k in 0..lanes {
    parent.node(k, 2 * half)
      == if start == half {
        common_beliefs(common[2 * half..4 * half])
      } else {
        beliefs_in<lanes>(beliefs[half / 4..half / 2], k)
      }
  }
}

proof fn octets_of_a_right_half<lanes>(
  parent: Lineup,
  left: Decision<lanes>,
  words: [[u32; lanes]],
  lineup: Lineup,
  below: [Octet<lanes>],
) {
  spec half = 8 * below.size

  require lanes is 4 | 8 | 16 | 32,
    has_room_for(below.size, words.size),
    parent.is_shaped(lanes),
    parent.is_at_node(2 * half),
    lineup.is_shaped(lanes)
  require lineup == parent.after(left.origins, left_blocks(left.bits, words, below.size), half)
  require every k in 0..lanes {
    is_right_of(
      parent.node(left.parent(k), 2 * half),
      left_block(left.bits, words, below.size, k),
      beliefs_in<lanes>(below, k),
    )
  }

  claim has_octets<lanes>(below, lineup)

  prove every k in 0..lanes { beliefs_in<lanes>(below, k) == lineup.node(k, half) } by {
    (heard, path, block) =
      (parent.book.heard, parent.paths[left.parent(k)], left_block(left.bits, words, below.size, k))
    textbook.beliefs_of_right(heard, path, polar(block))
    textbook.beliefs_are_bounded(heard, path, 2 * half)
    polar_undoes_itself(block)
  }
}

proof fn octets_of_a_left_half<lanes>(
  above: [Octet<lanes>],
  lineup: Lineup,
  below: [Octet<lanes>],
) {
  spec half = 8 * below.size

  require has_octets<lanes>(above, lineup),
    above.size == 2 * below.size,
    are_lefts<lanes>(above, below)

  claim has_octets<lanes>(below, lineup)

  prove every k in 0..lanes { beliefs_in<lanes>(below, k) == lineup.node(k, half) } by {
    textbook.beliefs_are_bounded(lineup.book.heard, lineup.paths[k], 2 * half)
  }
}

// Writing one node's beliefs leaves those of the larger ones.
proof fn one_more_node<lanes>(
  before: [Octet<lanes>],
  after: [Octet<lanes>],
  common: [i16],
  history: [Lineup],
  size: Int,
) {
  spec start = history.size - 1

  require start > 0,
    history[start].at == start,
    is_node_size(size),
    8 <= size,
    size / 4 <= after.size,
    after.size == before.size
  require has_nodes<lanes>(before, common, history, 2 * size),
    has_octets<lanes>(after[size / 8..size / 4], history[start])
  require every i in size / 4..after.size { after[i] == before[i] }

  claim has_nodes<lanes>(after, common, history, size)
}

// The nodes that the next step is in too are the ones that this one was in.
proof fn larger_nodes_go_on<lanes>(
  beliefs: [Octet<lanes>],
  common: [i16],
  book: Textbook,
  before: [Lineup],
  after: [Lineup],
  step: Int,
  half: Int,
) {
  spec (start, end) = (before.size - 1, after.size - 1)

  require common.size == 2 * book.heard.size,
    end == start + step,
    8 <= step <= half,
    ends_left_half(end, half)
  require has_nodes<lanes>(beliefs, common, before, max(step, 16)),
    every at in 0..=start { after[at] == before[at] }

  claim has_nodes<lanes>(beliefs, common, after, 2 * half)

  prove every size in 2 * half..book.heard.size + 1 {
    not is_node_size(size) or node_start(end, size) == node_start(start, size)
  } by {
    inside_a_node(end - half, 2 * half, end, size)
  }
}

// Left halves.

spec fn level_of(size: Int) -> Int {
  claim 0 <= result < 8

  match size {
    8 => 0
    16 => 1
    32 => 2
    64 => 3
    128 => 4
    256 => 5
    512 => 6
    else => 7
  }
}

spec fn word_blocks<lanes>(words: [[u32; lanes]]) -> [[Bool]] {
  opaque

  claim result.size == lanes and every k in 0..lanes { result[k] == block_in_lane(words, k) }

  range_list(0, lanes).map(k => block_in_lane(words, k))
}

spec fn left_blocks<lanes>(bits: [u32; lanes], words: [[u32; lanes]], size: Int) -> [[Bool]] {
  opaque

  require has_room_for(size, words.size)
  claim result.size == lanes
    and every k in 0..lanes { result[k] == left_block(bits, words, size, k) }

  range_list(0, lanes).map(k => left_block(bits, words, size, k))
}

// The lineup came from an earlier one, by these origins and these words.
spec fn is_reached<lanes>(
  lineup: Lineup,
  from: Lineup,
  origins: Row<lanes>,
  words: [[u32; lanes]],
) -> Bool {
  lanes is 4 | 8 | 16 | 32
    and from.paths.size == lanes
    and lineup == from.after(origins, word_blocks(words), 32 * words.size)
}

spec fn ends_with_words<lanes>(
  history: [Lineup],
  origins: Row<lanes>,
  words: [[u32; lanes]],
) -> Bool {
  end = history.size - 1
  32 * words.size <= end
    and is_reached(history[end], history[end - 32 * words.size], origins, words)
}

// The buffers say how the left half of this start and size was decided.
spec fn has_left<lanes>(
  words: [[u32; lanes]],
  origins: [Row<lanes>; 8],
  bits: [[u32; lanes]; 2],
  history: [Lineup],
  start: Int,
  size: Int,
) -> Bool {
  if start < 0 or size < 8 or start + size >= history.size { return false }
  (from, to, level) = (history[start], history[start + size], level_of(size))
  if size > 16 {
    return (start + size) / 32 <= words.size
      and is_reached(to, from, origins[level], words[start / 32..(start + size) / 32])
  }

  node = Decision { origins: origins[level], bits: bits[min(level, 1)] }
  lanes is 4 | 8 | 16 | 32
    and from.paths.size == lanes
    and node.is_short(size)
    and to == node.moves(from, size)
}

// So they do for each right half that a position is in.
spec fn has_lefts<lanes>(
  words: [[u32; lanes]],
  origins: [Row<lanes>; 8],
  bits: [[u32; lanes]; 2],
  history: [Lineup],
  at: Int,
) -> Bool {
  at >= 0 and every size in 8..1025 {
    not is_node_size(size)
      or at % (2 * size) < size
      or has_left(words, origins, bits, history, node_start(at, 2 * size), size)
  }
}

// This is how the history's last left half was decided. The whole block isn't needed in this form.
spec fn is_last<lanes>(
  left: Decision<lanes>,
  words: [[u32; lanes]],
  history: [Lineup],
  size: Int,
) -> Bool {
  end = history.size - 1
  if size == max_block_bits { return true }
  if size < 8 or size > end or (end - size) / 32 > words.size or not lanes is 4 | 8 | 16 | 32 {
    return false
  }

  (from, rest) = (history[end - size], words[(end - size) / 32..])
  has_room_for(size / 8, rest.size)
    and from.paths.size == lanes
    and history[end] == from.after(left.origins, left_blocks(left.bits, rest, size / 8), size)
}

proof fn lefts_last<lanes>(
  words: [[u32; lanes]],
  origins: [Row<lanes>; 8],
  bits: [[u32; lanes]; 2],
  before: [Lineup],
  after: [Lineup],
) {
  require has_lefts(words, origins, bits, before, before.size - 1), after.size >= before.size
  require every at in 0..before.size { after[at] == before[at] }
  claim has_lefts(words, origins, bits, after, before.size - 1)
}

proof fn one_word_blocks<lanes>(node: Decision<lanes>, words: [[u32; lanes]]) {
  require words.size == 1, words[0] == node.bits
  claim word_blocks(words) == node.blocks(32)
}

proof fn the_last_left_half<lanes>(
  words: [[u32; lanes]],
  origins: [Row<lanes>; 8],
  bits: [[u32; lanes]; 2],
  history: [Lineup],
  left: Decision<lanes>,
  size: Int,
) {
  spec end = history.size - 1

  require has_lefts(words, origins, bits, history, end),
    ends_left_half(end, size),
    end <= 32 * words.size
  require left.origins == origins[level_of(size)]
  require if size <= 16 {
    left.bits == bits[level_of(size)]
  } else {
    size > 32 or left.bits == words[end / 32 - 1]
  }

  claim is_last(left, words, history, size)

  prove end % (2 * size) == size and (size < 32 or end % 32 == 0)
  prove has_left(words, origins, bits, history, end - size, size)
  if size == max_block_bits { return }
  (first, rest) = ((end - size) / 32, words[(end - size) / 32..])
  if size <= 32 {
    prove left_blocks(left.bits, rest, size / 8) == left.blocks(size)
  }

  if size == 32 { one_word_blocks(left, words[first..end / 32]) }
}

// Finishing a left half leaves the larger ones, and the smaller ones start afresh.
proof fn one_more_left<lanes>(
  words: [[u32; lanes]],
  origins: [Row<lanes>; 8],
  bits: [[u32; lanes]; 2],
  next_words: [[u32; lanes]],
  next_origins: [Row<lanes>; 8],
  next_bits: [[u32; lanes]; 2],
  history: [Lineup],
  start: Int,
  half: Int,
) {
  spec end = history.size - 1

  require has_lefts(words, origins, bits, history, start),
    ends_left_half(end, half),
    end - half <= start < end
  require has_left(next_words, next_origins, next_bits, history, end - half, half)
  require next_words.size == words.size,
    end <= 32 * words.size <= max_block_bits,
    every i in 0..(end - half) / 32 { next_words[i] == words[i] }
  require every level in level_of(half) + 1..8 { next_origins[level] == origins[level] }
  require half > 8 or next_bits[1] == bits[1]

  claim has_lefts(next_words, next_origins, next_bits, history, end)

  prove every size in 8..1025 {
    not is_node_size(size)
      or end % (2 * size) < size
      or has_left(next_words, next_origins, next_bits, history, node_start(end, 2 * size), size)
  } by {
    if size <= half {
      smaller_halves_are_done(end, half, size)
    } else {
      larger_halves_go_on(start, end, half, size)
    }
  }
}

proof fn smaller_halves_are_done(end: Int, half: Int, size: Int) {
  require ends_left_half(end, half), is_node_size(size), size <= half
  claim end % (2 * size) == if size == half { half } else { 0 }
}

proof fn larger_halves_go_on(start: Int, end: Int, half: Int, size: Int) {
  require ends_left_half(end, half),
    end - half <= start < end,
    is_node_size(size),
    size > half,
    end % (2 * size) >= size
  claim start % (2 * size) >= size and node_start(start, 2 * size) == node_start(end, 2 * size)
  claim node_start(start, 2 * size) + size <= end - half and level_of(size) > level_of(half)

  inside_a_node(end - half, 2 * half, end, 2 * size)
  prove (end - half) % (2 * size) >= size
}

proof fn a_doubled_node<lanes>(
  history: [Lineup],
  start: Int,
  size: Int,
  right: Decision<lanes>,
  both: Decision<lanes>,
  half: Int,
) {
  spec end = start + size

  require half is 8 | 16,
    2 * half <= size,
    history.size == end + 1,
    is_skipped_from(history, start, end)
  require ends_with(history, right, half), both.is_double_of(right, half)

  claim ends_with(history, both, 2 * half)

  moved_past_frozen(history[end - 2 * half], right, both, half)
}

proof fn a_joined_node<lanes>(
  words: [[u32; lanes]],
  origins: [Row<lanes>; 8],
  bits: [[u32; lanes]; 2],
  history: [Lineup],
  start: Int,
  left: Decision<lanes>,
  right: Decision<lanes>,
  both: Decision<lanes>,
  half: Int,
) {
  spec end = history.size - 1

  require half is 8 | 16,
    end % (2 * half) == 0,
    end - half <= start < end,
    has_lefts(words, origins, bits, history, start)
  require left.origins == origins[level_of(half)],
    left.bits == bits[level_of(half)],
    ends_with(history, right, half)
  require not left.is_short(half) or both.is_join_of(left, right, half)

  claim ends_with(history, both, 2 * half)

  prove start % (2 * half) >= half and node_start(start, 2 * half) == end - 2 * half

  moved_in_halves(history[end - 2 * half], left, right, both, half)
}

spec fn is_mix<lanes>(
  row: [u32; lanes],
  left: [u32; lanes],
  right: [u32; lanes],
  origins: Row<lanes>,
) -> Bool {
  lanes is 4 | 8 | 16 | 32
    and every k in 0..lanes { row[k] == left[lane_in(origins[k], lanes)] ^ right[k] }
}

proof fn halves_in_words<lanes>(
  both: [[u32; lanes]],
  left: [[u32; lanes]],
  right: [[u32; lanes]],
  from: Int,
  k: Int,
) {
  spec count = right.size

  require left.size == count, both.size == 2 * count, 0 <= from < lanes, 0 <= k < lanes
  require every i in 0..count {
    both[i][k] == left[i][from] ^ right[i][k] and both[count + i][k] == right[i][k]
  }

  claim block_in_lane(both, k) == whole(block_in_lane(left, from), block_in_lane(right, k))

  prove every at in 0..64 * count {
    block_in_lane(both, k)[at] == whole(block_in_lane(left, from), block_in_lane(right, k))[at]
  }
}

// A step of several words has the same bits in each.
proof fn repeated_words<lanes>(
  history: [Lineup],
  start: Int,
  word: Decision<lanes>,
  words: [[u32; lanes]],
) {
  spec (end, count) = (history.size - 1, words.size)

  require is_node_size(count),
    count <= 32,
    count == 1 or 32 * count <= end - start,
    every i in 0..count { words[i] == word.bits }
  require is_skipped_from(history, start, end), ends_with(history, word, 32)
  decreases count

  claim ends_with_words(history, word.origins, words)

  if count == 1 {
    one_word_blocks(word, words)
    return
  }

  (right, half) = (words[count / 2..], 16 * count)
  repeated_words(history, start, word, right)
  from = history[end - 2 * half]
  skips_add_up(history[start], end - 2 * half - start, half)
  prove history[end - half] == from.skipped(half) and from.paths.size == lanes
  textbook.zeros_encode_to_zeros(half)
  reached = from.after(word.origins, word_blocks(words), 2 * half)
  prove every k in 0..lanes { history[end].paths[k] == reached.paths[k] } by {
    prove block_in_lane(words, k) == whole(same_bits(half, false), block_in_lane(right, k))
    a_path_in_halves(from.paths[word.parent(k)], same_bits(half, false), block_in_lane(right, k))
  }
}

proof fn joined_words<lanes>(
  words: [[u32; lanes]],
  origins: [Row<lanes>; 8],
  bits: [[u32; lanes]; 2],
  history: [Lineup],
  start: Int,
  first: Int,
  count: Int,
  before: [[u32; lanes]],
  right_origins: Row<lanes>,
  after: [[u32; lanes]],
  both_origins: Row<lanes>,
) {
  spec (end, half) = (history.size - 1, 32 * count)
  spec left_origins = origins[level_of(half)]

  require is_node_size(count),
    is_node(first - count, 2 * count),
    32 * (first + count) == end,
    32 * first <= start < end
  require first + count <= words.size <= 32, before.size == words.size, after.size == words.size
  require has_lefts(words, origins, bits, history, start),
    every i in 0..first { before[i] == words[i] }
  require ends_with_words(history, right_origins, before[first..first + count])
  require every i in first..first + count { after[i] == before[i] }
  require every i in first - count..first {
    is_mix(after[i], before[i], before[i + count], right_origins)
  }

  require every k in 0..lanes {
    both_origins[k] == left_origins[lane_in(right_origins[k], lanes)]
  }

  claim ends_with_words(history, both_origins, after[first - count..first + count])

  (left, right, both) =
    (words[first - count..first], before[first..first + count], after[first - count..first + count])
  from = history[end - 2 * half]
  prove is_reached(history[end - half], from, left_origins, left)
  reached = from.after(both_origins, word_blocks(both), 2 * half)
  prove every k in 0..lanes { history[end].paths[k] == reached.paths[k] } by {
    middle = lane_in(right_origins[k], lanes)

    halves_in_words(both, left, right, middle, k)
    a_path_in_halves(
      from.paths[lane_in(both_origins[k], lanes)],
      block_in_lane(left, middle),
      block_in_lane(right, k),
    )
  }
}

proof fn the_words_have_the_paths<lanes>(
  words: [[u32; lanes]],
  origins: [Row<lanes>; 8],
  bits: [[u32; lanes]; 2],
  book: Textbook,
  history: [Lineup],
) {
  spec end = 32 * words.size

  require is_history(history, book, lanes),
    history.size == end + 1,
    end == book.frozen.size,
    has_lefts(words, origins, bits, history, end)

  claim history[end].paths == range_list(0, lanes).map(k => polar(block_in_lane(words, k)))

  prove has_left(words, origins, bits, history, 0, end)
  prove every k in 0..lanes { history[end].paths[k] == polar(block_in_lane(words, k)) }
}

// The leader's ancestor wrote the left half of `count` words, and came from an earlier one.
proof fn an_ancestor<lanes>(
  words: [[u32; lanes]],
  origins: [Row<lanes>; 8],
  bits: [[u32; lanes]; 2],
  book: Textbook,
  history: [Lineup],
  path: [Bool],
  count: Int,
  lane: Int,
  before: Words,
  after: Words,
) {
  spec (all, at) = (words.size, history.size - 1)
  spec (first, end) = (32 * (all - 2 * count), 32 * (all - count))

  require is_node_size(all),
    all <= 32,
    is_node_size(count),
    2 * count <= all,
    end <= at < 32 * all,
    path.size == at,
    0 <= lane < lanes
  require is_history(history, book, lanes),
    has_lefts(words, origins, bits, history, at),
    path[..end] == history[end].paths[lane]
  require has_left_halves(before, path, all, count)
  require every i in 0..max_words {
    after[i] == if all - 2 * count <= i < all - count { words[i][lane] } else { before[i] }
  }

  claim has_left_halves(after, path, all, 2 * count)
  claim lanes is 4 | 8 | 16 | 32
    and path[..first] == history[first].paths[lane_in(origins[level_of(32 * count)][lane], lanes)]

  size = 32 * count
  prove at % (2 * size) >= size and node_start(at, 2 * size) == first by { cases count, all }
  prove has_left(words, origins, bits, history, first, size)
  left = words[all - 2 * count..all - count]
  parent = history[first].paths[lane_in(origins[level_of(size)][lane], lanes)]
  prove is_lineup(history[first], book, first, lanes)
  prove path[..end] == parent + polar(block_in_lane(left, lane))
  prove path[..end][..first] == parent and path[..end][first..] == path[first..end]
  polar_undoes_itself(block_in_lane(left, lane))
}

proof fn a_level_in_words(level: Int, smallest: Int, all: Int) {
  spec count = 1 << level

  require is_node_size(smallest),
    is_node_size(all),
    all <= 32,
    smallest.trailing_zeros() <= level < all.trailing_zeros()

  claim is_node_size(count) and smallest <= count and 2 * count <= all
  claim level_of(32 * count) == 2 + level and 1 << (level + 1) == 2 * count
}
