// The list of likeliest paths, and the buffers that they share.
//
// Every buffer is a table with a lane for each path, so that one vector instruction takes a step on
// all of them. A fork copies no buffer. It only says which lane each survivor came from, and the
// survivors go on reading their ancestors' lanes, often several from the same one. A path gets a
// lane of its own when it next writes that buffer. All paths write a buffer at the same step, so
// none can overwrite a lane that another still needs, and nothing counts references.

import cpu/simd512
import ./byte { Decision, decide_8, double_8, doubled, joined }
import ./definition { is_node, is_node_size }
import ./greedy { Standing, growth }
import ./min_sum { narrow_belief_in_xor, narrow_size_of }
import ./octets {
  Octet, firsts, fold, go_left, go_right, go_right_in_common, last_seconds, spread, widened,
}
import ./ranking { Ranking, Row, belief_shift, inherit }
import ./rows { combine }
import ./schedule { Step, covers, schedule }
import ./words { Words, max_words, word_bits }

pub type Paths<n, lanes> {
  steps: List<Step>,
  // The beliefs of the current node of each size in octets are at `size..2 * size`.
  beliefs: List<Octet<lanes>>,
  // But the nodes that start the block come before any fork, so all paths share these, likewise.
  common: List<i16>,
  // The encoding of each finished node of a word or more, in its own words.
  pub readonly words: List<[u32; lanes]>,
  // Which lane each path came from during the last left half of size 8 << i.
  left_origins: [Row<lanes>; 8],
  // The encoding of the last left half of 8 positions, and of 16.
  left_bits: [[u32; lanes]; 2],
  pub readonly ranking: Ranking<n, lanes>,
}
  claim is_node_size(@words.size) and @words.size <= max_words
  claim @beliefs.size == 4 * @words.size and @common.size == 2 * word_bits * @words.size
  claim covers(@steps, word_bits * @words.size)
  claim every method { @words.size == old @words.size and @steps == old @steps }

// A search can pause at a step that begins the block's last half, last quarter and so on.
pub spec fn Paths.is_pause(self, step: Int) -> Bool {
  0 < step < @steps.size
    and is_node_size(word_bits * @words.size - @steps[step].start)
    and word_bits <= word_bits * @words.size - @steps[step].start < word_bits * @words.size
}

// A left half of this size ends just before `end`.
spec fn ends_left_half(end: Int, size: Int) -> Bool {
  is_node_size(size) and size >= 8 and end >= size and is_node(end - size, 2 * size)
}

// A list of n paths, in as few lanes as will hold it.
pub type PathsFor<n> =
  Paths<n, (4 << (min((n - 1) / 4, 1) + min((n - 1) / 8, 1) + min((n - 1) / 16, 1)))>

pub fn Paths.new(frozen: [Bool]) -> Paths<n, lanes> {
  proved require is_node_size(frozen.size), frozen.size >= word_bits
  claim word_bits * result.words.size == frozen.size

  Paths {
    steps: schedule(frozen, n),
    beliefs: List.filled(frozen.size / 8, [[0; 2 * lanes]; 4]),
    common: List.filled(2 * frozen.size, 0),
    words: List.filled(frozen.size / word_bits, [0; lanes]),
    left_origins: [[0; lanes]; 8],
    left_bits: [[0; lanes]; 2],
    ranking: Ranking<n, lanes>(),
  }
}

// Decodes a block's soft values from `first_step` on, and leaves the paths that survive. It pauses
// if one is far ahead as it comes to the block's last half, last quarter and so on, and returns the
// step to go on from.
pub simd fn Paths.search(edit self, soft: [i8], first_step: Size) -> Size? {
  require 1 <= n <= lanes, lanes is 4 | 8 | 16 | 32
  proved require soft.size == word_bits * @words.size, first_step == 0 or @is_pause(first_step)
  claim never panics
  claim if result is some(step) { first_step < step and @is_pause(step) }

  simd512.enable()

  // `size` and `last` are about the left half that was finished last.
  var ranking = Ranking<n, lanes>(), size: Size = 0
  var last = Decision { origins: [i32(0); lanes], bits: [u32(0); lanes] }
  if first_step > 0 {
    start = Int(@steps[first_step].start)
    (ranking, size) = (@ranking, soft.size - start)
    prove ends_left_half(start, size) by { cases size }
    last = Decision {
      origins: @left_origins[size.trailing_zeros() - 3],
      bits: @words[start / word_bits - 1],
    }
  }

  var paused: Size? = none
  for at in first_step..@steps.size {
    invariant @steps == old @steps and @words.size == old @words.size and paused is none
    invariant if at == 0 {
      size == 0
    } else {
      at == @steps.size or ends_left_half(@steps[at].start, size)
    }

    step = @steps[at]
    is_last_node = step.start + size == soft.size and size >= word_bits

    // A pause that comes to nothing is costly, so it takes twice the lead that should be enough.
    if is_last_node
        and at > first_step
        and ranking.has_leader(2 * growth(size / word_bits, soft.size / word_bits)) {
      paused = at
      break
    }

    octet = if at == 0 { @open(soft, edit ranking) } else { @enter(step, size, last, edit ranking) }
    byte = if step.doubles > 0 {
      double_8(edit ranking, widened(octet), step.doubles)
    } else {
      decide_8(edit ranking, widened(octet), step.free)
    }

    (last, size) = @finish(step, byte)
  }

  @ranking = ranking
  paused
}

// Takes the step where a search paused. Returns that step's word and the leader's standing, and
// fills the start of `block` with the leader's encoding of each left half that's been finished.
pub simd fn Paths.read_leader(self, step: Size, edit block: Words) -> (Size, Standing) {
  proved require @is_pause(step)
  claim never panics
  claim is_node_size(@words.size - result.0) and result.1.is_within(1 << 32)
  claim every i in @words.size..max_words { block[i] == (old block)[i] }

  leader = @ranking.likeliest(@ranking.in_use())
  start = @steps[step].start / word_bits
  var lane: Size = leader
  for level in (@words.size - start).trailing_zeros()..@words.size.trailing_zeros() {
    count = 1 << level
    for i in @words.size - 2 * count..@words.size - count { block[i] = @words[i][lane] }
    lane = @left_origins[2 + level][lane] & i32(lanes - 1)
  }

  (start, Standing { metric: @ranking.metric(leader), rival: @ranking.rival(leader) })
}

// Fills `block` with a surviving path's encoding.
pub inline fn Paths.read_block(self, path: Size, edit block: Words) {
  proved require path < lanes
  claim never panics
  claim every i in 0..max_words {
    block[i] == if i < @words.size { @words[i][path] } else { (old block)[i] }
  }

  for i, row in @words { block[i] = row[path] }
}

// Goes down the left of the block, and returns the beliefs for the first step.
inline fn Paths.open(edit self, soft: [i8], edit ranking: Ranking<n, lanes>) -> Octet<lanes> {
  proved require soft.size == word_bits * @words.size
  claim never panics

  widen(soft, edit @common[soft.size..])
  var size: Size = soft.size
  while size > @steps[0].size {
    invariant is_node_size(size) and @steps[0].size <= size <= soft.size

    go_left_in_common(@common[size..2 * size], edit @common[size / 2..size])
    size /= 2
  }

  // This is what `fold` does, but once for all paths.
  node = @common[size..2 * size]
  var sums = [i16(0); 8], sizes = [i16(0); 8], canceled: i32 = 0
  for i in 0..size / 8 {
    for k in 0..8 {
      sums[k] = sums[k] +% node[8 * i + k]
      sizes[k] = sizes[k] +% narrow_size_of(node[8 * i + k])
    }
  }

  for k in 0..8 { canceled += i32(sizes[k]) - i32(sums[k].abs()) }
  ranking.charge([canceled << belief_shift; lanes])
  spread<lanes>(sums)
}

// Takes the size of the left half that was just finished, and how it was decided. Goes down the
// right half, and returns the beliefs for `step`.
inline fn Paths.enter(
  edit self,
  step: Step,
  half: Size,
  left: Decision<lanes>,
  edit ranking: Ranking<n, lanes>,
) -> Octet<lanes> {
  proved require ends_left_half(step.start, half), is_node(step.start, step.size), step.size >= 8
  proved require step.start + step.size <= word_bits * @words.size
  claim never panics

  start = Int(step.start)
  prove step.size <= half and start + half <= word_bits * @words.size by { cases half }
  if half == 8 and start != 8 { return last_seconds(@beliefs[2], @beliefs[3], left) }
  var size: Size = half / 8
  first_word = (start - half) / word_bits
  if start == half {
    go_right_in_common(@common[2 * half..4 * half], edit @beliefs[size..2 * size], left, @words)
  } else {
    go_right(
      @beliefs[2 * size..4 * size],
      edit @beliefs[size..2 * size],
      left,
      @words[first_word..],
    )
  }

  goal = Int(step.size) / 8
  while size > max(goal, 2) {
    invariant is_node_size(size) and goal <= size <= half / 8

    go_left(@beliefs[size..2 * size], edit @beliefs[size / 2..size])
    size /= 2
  }

  if size > goal {
    firsts(@beliefs[2], @beliefs[3])
  } else {
    fold(@beliefs[size..2 * size], edit ranking)
  }
}

// Takes how a step's last byte was decided, and encodes each node that ends with it. Returns how
// the largest of those was decided, and its size.
inline fn Paths.finish(edit self, step: Step, byte: Decision<lanes>) -> (Decision<lanes>, Size) {
  spec end = step.start + step.size

  proved require is_node(step.start, step.size), step.size >= 8, end <= word_bits * @words.size
  claim never panics
  claim end == word_bits * @words.size or ends_left_half(end, result.1)

  start = Int(step.start)
  var node = byte
  if step.size > 8 {
    node = doubled(node, 8)
  } else if (start & 8) != 0 {
    node = joined(Decision { origins: @left_origins[0], bits: @left_bits[0] }, node, 8)
  } else {
    (@left_origins[0], @left_bits[0]) = (node.origins, node.bits)
    return (node, 8)
  }

  if step.size > 16 {
    node = doubled(node, 16)
  } else if (start & 16) != 0 {
    node = joined(Decision { origins: @left_origins[1], bits: @left_bits[1] }, node, 16)
  } else {
    (@left_origins[1], @left_bits[1]) = (node.origins, node.bits)
    return (node, 16)
  }

  var first: Size = start / word_bits, count: Size = max(Int(step.size) / word_bits, 1)
  for i in first..first + count { @words[i] = node.bits }
  while (first & count) != 0 {
    decreases first
    invariant is_node(first, count) and word_bits * (first + count) == end

    for i in first - count..first {
      @words[i] = combine(inherit(@words[i], node.origins), @words[i + count], (a, b) => a ^ b)
    }

    node.origins = inherit(@left_origins[2 + count.trailing_zeros()], node.origins)
    (first, count) = (first - count, 2 * count)
  }

  @left_origins[2 + count.trailing_zeros()] = node.origins
  (node, word_bits * count)
}

inline fn widen(soft: [i8], edit beliefs: [i16]) {
  require beliefs.size == soft.size

  for word in 0..soft.size / word_bits {
    for k in 0..word_bits { beliefs[word_bits * word + k] = soft[word_bits * word + k] }
  }
}

inline fn go_left_in_common(above: [i16], edit below: [i16]) {
  require above.size == 2 * below.size

  for i in 0..below.size {
    below[i] = narrow_belief_in_xor(above[i], above[below.size + i])
  }
}
