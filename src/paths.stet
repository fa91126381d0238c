// The list of likeliest paths, and the buffers that they share.
//
// Every buffer is a table with a lane for each path, so that one vector instruction takes a step on
// all of them. A fork copies no buffer. It only says which lane each survivor came from, and the
// survivors go on reading their ancestors' lanes, often several from the same one. A path gets a
// lane of its own when it next writes that buffer. All paths write a buffer at the same step, so
// none can overwrite a lane that another still needs, and nothing counts references.
//
// The proof keeps a `history` of the path that was in each lane at each position. It says whose
// beliefs and bits each buffer holds, and none of it is compiled.

part proofs/paths

import cpu/simd512
import ./byte {
  Decision, a_path_in_halves, decide_8, double_8, doubled, joined, moved_in_halves,
  moved_past_frozen,
}
import ./costs { as_beliefs, column_sum, is_bounded, left_beliefs, magnitudes, same_bits, whole }
import ./definition { inside_a_node, is_node, is_node_size, polar, polar_undoes_itself }
import ./greedy { Standing, growth, has_left_halves, left_halves_make_the_path, path_before }
import ./min_sum { narrow_belief_in_xor, narrow_size_of }
import ./octets {
  Octet, a_widened_octet, are_lefts, beliefs_in, common_beliefs, firsts, fold, go_left, go_right,
  go_right_in_common, has_octets, has_room_for, is_right_of, last_seconds, left_block,
  octets_on_the_left, spread, widened,
}
import ./ranking {
  Lineup, Ranking, Row, a_key_has_its_lane, a_new_ranking, a_ranking_has_keys, belief_shift,
  inherit, is_width, lane_in, ranked_past_frozen, the_likeliest_leads,
}
import ./rows { combine }
import ./schedule { Step, filled, is_schedule, is_step_of, schedule }
import ./textbook { Textbook, canceled_up_to, metric, node_beliefs }
import ./words { Words, block_in_lane, max_block_bits, max_words, word_bits }

pub type Paths<n, lanes> {
  steps: List<Step>,
  // The beliefs of the current node of each size in octets are at `size..2 * size`.
  beliefs: List<Octet<lanes>>,
  // But the nodes that start the block come before any fork, so all paths share these, likewise.
  common: List<i16>,
  // The encoding of each finished node of a word or more, in its own words.
  pub readonly words: List<[u32; lanes]>,
  // Which lane each path came from during the last left half of size 8 << i.
  left_origins: [Row<lanes>; 8],
  // The encoding of the last left half of 8 positions, and of 16.
  left_bits: [[u32; lanes]; 2],
  pub readonly ranking: Ranking<n, lanes>,
  pub readonly frozen: ProofOnly<List<Bool>>,
  // The history up to where the last search paused.
  paused_history: ProofOnly<List<Lineup>>,
}
  claim is_width(n, lanes) and is_node_size(@words.size) and @words.size <= max_words
  claim @beliefs.size == 4 * @words.size and @common.size == 2 * word_bits * @words.size
  claim @frozen.size == word_bits * @words.size and is_schedule(@steps, @frozen, n)
  claim every method {
    @words.size == old @words.size and @steps == old @steps and @frozen == old @frozen
  }

// The textbook's decoder of the same block.
pub spec fn Paths.textbook(self, soft: [i8]) -> Textbook {
  require soft.size == @frozen.size

  Textbook { frozen: @frozen, heard: as_beliefs(soft), list_size: n }
}

// A search pauses at a step that begins the block's last half, last quarter and so on.
pub spec fn Paths.is_paused(self, book: Textbook, step: Int) -> Bool {
  0 < step < @steps.size
    and is_node_size(@frozen.size - @steps[step].start)
    and word_bits <= @frozen.size - @steps[step].start < @frozen.size
    and @is_at(book, @paused_history, @ranking, step, @frozen.size - @steps[step].start)
}

// The paths whose encodings are in `words`.
pub spec fn Paths.lineup(self, book: Textbook) -> Lineup {
  Lineup {
    book,
    at: @frozen.size,
    paths: range_list(0, lanes).map(k => polar(block_in_lane(@words, k))),
  }
}

// A list of n paths, in as few lanes as will hold it.
pub type PathsFor<n> =
  Paths<n, (4 << (min((n - 1) / 4, 1) + min((n - 1) / 8, 1) + min((n - 1) / 16, 1)))>

pub fn Paths.new(frozen: [Bool]) -> Paths<n, lanes> {
  proved require is_width(n, lanes), is_node_size(frozen.size), frozen.size >= word_bits
  claim result.frozen == frozen

  Paths {
    steps: schedule(frozen, n),
    beliefs: List.filled(frozen.size / 8, [[0; 2 * lanes]; 4]),
    common: List.filled(2 * frozen.size, 0),
    words: List.filled(frozen.size / word_bits, [0; lanes]),
    left_origins: [[0; lanes]; 8],
    left_bits: [[0; lanes]; 2],
    ranking: Ranking<n, lanes>(),
    frozen: proof_only(frozen),
    paused_history: proof_only([]),
  }
}

// Decodes a block's soft values from `first_step` on, and leaves the paths that survive. It pauses
// if one is far ahead as it comes to the block's last half, last quarter and so on, and returns the
// step to go on from.
pub simd fn Paths.search(edit self, soft: [i8], first_step: Size) -> Size? {
  spec book = (old self).textbook(soft)

  require 1 <= n <= lanes, lanes is 4 | 8 | 16 | 32
  proved require soft.size == @frozen.size, first_step == 0 or @is_paused(book, first_step)
  claim never panics
  claim if result is some(step) { first_step < step and @is_paused(book, step) }

  // The paths that it ends with are the textbook's, with the same metrics and in the same order.
  claim if result is none { @ranking.ranks(@lineup(book)) }

  simd512.enable()

  // `size` and `last` are about the left half that was finished last.
  var ranking = Ranking<n, lanes>(), size: Size = 0
  var last = Decision { origins: [i32(0); lanes], bits: [u32(0); lanes] }
  spec var history: [Lineup] = [Lineup.first(book, lanes)]
  proof a_new_ranking(ranking, book)
  if first_step > 0 {
    start = Int(@steps[first_step].start)
    (ranking, size) = (@ranking, soft.size - start)
    last = Decision {
      origins: @left_origins[size.trailing_zeros() - 3],
      bits: @words[start / word_bits - 1],
    }

    spec history = @paused_history
    proof the_last_left_half(@words, @left_origins, @left_bits, history, last, size)
  }

  var paused: Size? = none
  for at in first_step..@steps.size {
    // The prover can find this by itself, but the search's proof is then slower.
    invariant @steps == old @steps
      and @frozen == old @frozen
      and @words.size == old @words.size
      and paused is none
    invariant @is_at(book, history, ranking, at, size)
    invariant at == 0 or at == @steps.size or is_last(last, @words, history, size)

    step = @steps[at]
    is_last_node = step.start + size == soft.size and size >= word_bits

    // A pause that comes to nothing is costly, so it takes twice the lead that should be enough.
    if is_last_node
        and at > first_step
        and ranking.has_leader(2 * growth(size / word_bits, soft.size / word_bits)) {
      paused = at
      break
    }

    spec (before, earlier) = (history, ranking)
    spec in_byte = history[step.start].skipped(step.size - 8)
    proof unfold is_step_of(@steps, at, @frozen, n)
    octet = if at == 0 {
      @open(soft, edit ranking, proof_only(history))
    } else {
      @enter(step, size, last, edit ranking, proof_only(history))
    }

    rows = widened(octet)
    proof a_widened_octet<lanes>(octet, rows, in_byte)
    decided = if step.doubles > 0 {
      double_8(edit ranking, rows, step.doubles, proof_only(in_byte))
    } else {
      decide_8(edit ranking, rows, step.free, proof_only(in_byte))
    }

    spec history = extended(before, step.size, decided.moves(in_byte, 8))
    proof a_longer_history(book, before, step.size, decided)
    proof lefts_last(@words, @left_origins, @left_bits, before, history)
    (last, size) = @finish(step, decided, proof_only(history))
    proof larger_nodes_go_on<lanes>(@beliefs, @common, book, before, history, step.size, size)
    prove @steps[..at + 1][..at] == @steps[..at]
  }

  @ranking = ranking
  @paused_history = proof_only(history)
  proof if paused is none {
    the_words_have_the_paths(@words, @left_origins, @left_bits, book, history)
  }

  paused
}

// Takes the step where a search paused. Returns that step's word and the leader's standing, and
// fills the start of `block` with the leader's encoding of each left half that's been finished.
pub simd fn Paths.read_leader(self, step: Size, edit block: Words) -> (Size, Standing) {
  spec history = @paused_history
  spec book = history[0].book

  proved require @paused_history.size > 0, @is_paused(book, step)
  claim never panics
  claim is_node_size(@words.size - result.0) and result.1.is_within(1 << 32)
  claim leads(book, path_before(block, @words.size, @words.size - result.0), result.1)
  claim every i in @words.size..max_words { block[i] == (old block)[i] }

  proof a_ranking_has_keys(@ranking, history[history.size - 1])
  leader = @ranking.likeliest(@ranking.in_use())
  rival = @ranking.rival(leader)
  start = @steps[step].start / word_bits
  proof the_likeliest_leads(@ranking, history[word_bits * start], leader, rival)
  spec path = history[word_bits * start].paths[leader]
  prove path[..word_bits * start] == path
  var lane: Size = leader
  for level in (@words.size - start).trailing_zeros()..@words.size.trailing_zeros() {
    spec end = word_bits * (@words.size - (1 << level))

    invariant lane < lanes and path[..end] == history[end].paths[lane]
    invariant has_left_halves(block, path, @words.size, 1 << level)

    count = 1 << level
    proof a_level_in_words(level, @words.size - start, @words.size)
    spec before = block
    for i in @words.size - 2 * count..@words.size - count { block[i] = @words[i][lane] }

    proof an_ancestor(
      @words, @left_origins, @left_bits, book, history, path, count, lane, before, block,
    )
    proof a_key_has_its_lane(@left_origins[2 + level][lane], lanes)
    lane = @left_origins[2 + level][lane] & i32(lanes - 1)
  }

  proof left_halves_make_the_path(block, path, @words.size, @words.size - start)
  (start, Standing { metric: @ranking.metric(leader), rival })
}

// The path is on the textbook's list and has this metric, and each other one has its rival's or
// more.
pub spec fn leads(book: Textbook, path: [Bool], standing: Standing) -> Bool {
  book.is_led_by(path, standing.rival) and standing.metric == metric(book.heard, path)
}

// Fills `block` with a surviving path's encoding.
pub inline fn Paths.copy_encoding(self, path: Size, edit block: Words) {
  proved require path < lanes
  claim never panics
  claim block[..@words.size] == @words.map(row => row[path])
  claim every i in @words.size..max_words { block[i] == (old block)[i] }

  for i, row in @words { block[i] = row[path] }
}

// Goes down the left of the block, and returns the beliefs for the first step.
inline fn Paths.open(
  edit self,
  soft: [i8],
  edit ranking: Ranking<n, lanes>,
  history: ProofOnly<List<Lineup>>,
) -> Octet<lanes> {
  spec lineup = history[0]
  spec first_size = Int((old @steps)[0].size)
  spec heard = lineup.book.heard

  proved require soft.size == @frozen.size,
    history.size == 1,
    lineup.at == 0,
    heard == as_beliefs(soft)
  proved require ranking.ranks(lineup), lineup.is_frozen_for(first_size - 8)
  claim never panics
  claim is_in_byte<n, lanes>(ranking, result, lineup, first_size)
    and ranking.has_classes_of(old ranking)
  claim has_nodes<lanes>(@beliefs, @common, history, max(first_size, 16))
  claim @words == old @words and @left_origins == old @left_origins and @left_bits == old @left_bits

  widen(soft, edit @common[soft.size..])
  var size: Size = soft.size
  while size > @steps[0].size {
    invariant is_node_size(size)
      and @steps[0].size <= size <= soft.size
      and has_common(@common, heard, size)

    spec before = @common
    go_left_in_common(@common[size..2 * size], edit @common[size / 2..size])
    proof one_more_in_common(before, @common, heard, size / 2)
    size /= 2
  }

  fold_in_common(@common[size..2 * size], edit ranking, proof_only(lineup))
}

// This is what `fold` does, but once for all paths.
inline fn fold_in_common<n, lanes>(
  node: [i16],
  edit ranking: Ranking<n, lanes>,
  lineup: ProofOnly<Lineup>,
) -> Octet<lanes> {
  spec heard = lineup.book.heard
  spec size = node.size
  spec beliefs = common_beliefs(node)

  proved require ranking.ranks(lineup),
    lineup.at == 0,
    lineup.is_at_node(size),
    size >= 8,
    lineup.is_frozen_for(size - 8)
  proved require beliefs == node_beliefs(heard, [], size)
  claim never panics
  claim is_in_byte<n, lanes>(ranking, result, lineup, size) and ranking.has_classes_of(old ranking)

  var sums = [i16(0); 8], sizes = [i16(0); 8], canceled: i32 = 0
  for i in 0..node.size / 8 {
    invariant every k in 0..8 {
      sums[k] == column_sum(beliefs, 8, k, i)
        and sizes[k] == column_sum(magnitudes(beliefs), 8, k, i)
    }

    proof textbook.columns_are_bounded(heard, [], size, i + 1)
    for k in 0..8 {
      sums[k] = sums[k] +% node[8 * i + k]
      sizes[k] = sizes[k] +% narrow_size_of(node[8 * i + k])
    }

    prove every k in 0..8 {
      sums[k] == column_sum(beliefs, 8, k, i + 1)
        and sizes[k] == column_sum(magnitudes(beliefs), 8, k, i + 1)
    }
  }

  proof textbook.columns_are_bounded(heard, [], size, size / 8)
  for k in 0..8 {
    invariant canceled == canceled_up_to(beliefs, k) and 0 <= canceled <= 16_384 * k

    canceled += i32(sizes[k]) - i32(sums[k].abs())
  }

  charges = [canceled << belief_shift; lanes]
  proof textbook.frozen_up_to_a_byte(heard, [], size)
  prove every k in 0..lanes { lineup.paths[k] == [] }
  ranking.charge(charges)
  proof ranked_past_frozen(old ranking, lineup, size - 8, charges, ranking)
  spread<lanes>(sums)
}

// Takes the size of the left half that was just finished, and how it was decided. Goes down the
// right half, and returns the beliefs for `step`.
inline fn Paths.enter(
  edit self,
  step: Step,
  half: Size,
  left: Decision<lanes>,
  edit ranking: Ranking<n, lanes>,
  history: ProofOnly<List<Lineup>>,
) -> Octet<lanes> {
  spec lineup = history[history.size - 1]

  proved require history.size == step.start + 1,
    is_history(history, lineup.book, lanes),
    lineup.book.frozen == @frozen
  proved require ends_left_half(step.start, half), lineup.is_at_node(step.size), step.size >= 8
  proved require ranking.ranks(lineup), lineup.is_frozen_for(step.size - 8)
  proved require is_last(left, @words, history, half),
    has_nodes<lanes>(@beliefs, @common, history, 2 * half)
  claim never panics
  claim is_in_byte<n, lanes>(ranking, result, lineup, step.size)
    and ranking.has_classes_of(old ranking)
  claim has_nodes<lanes>(@beliefs, @common, history, max(step.size, 16))
  claim @words == old @words and @left_origins == old @left_origins and @left_bits == old @left_bits

  start = Int(step.start)
  spec parent = history[start - half]
  proof a_step_is_in_its_half(start, step.size, half, @frozen.size)
  proof the_parent_is_there<lanes>(@beliefs, @common, history, half)
  proof nothing_skipped(lineup)
  if half == 8 and start != 8 {
    octet = last_seconds(@beliefs[2], @beliefs[3], left)
    proof octets_of_a_right_half(parent, left, @words[(start - half) / word_bits..], lineup, [
      octet,
    ])
    return octet
  }

  var size: Size = half / 8
  first_word = (start - half) / word_bits
  if start == half {
    prove @words[first_word..] == @words
    go_right_in_common(@common[2 * half..4 * half], edit @beliefs[size..2 * size], left, @words)
  } else {
    go_right(
      @beliefs[2 * size..4 * size],
      edit @beliefs[size..2 * size],
      left,
      @words[first_word..],
    )
  }

  proof octets_of_a_right_half(parent, left, @words[first_word..], lineup, @beliefs[size..2 * size])
  proof one_more_node<lanes>(old @beliefs, @beliefs, @common, history, half)
  goal = Int(step.size) / 8
  while size > max(goal, 2) {
    invariant is_node_size(size) and goal <= size <= half / 8 and (size >= 2 or half == 8)
    invariant has_octets<lanes>(@beliefs[size..2 * size], lineup)
      and has_nodes<lanes>(@beliefs, @common, history, 8 * size)

    spec before = @beliefs
    go_left(@beliefs[size..2 * size], edit @beliefs[size / 2..size])
    proof octets_of_a_left_half<lanes>(before[size..2 * size], lineup, @beliefs[size / 2..size])
    proof one_more_node<lanes>(before, @beliefs, @common, history, 4 * size)
    size /= 2
  }

  if size > goal {
    octet = firsts(@beliefs[2], @beliefs[3])
    proof octets_on_the_left<lanes>(@beliefs[2..4], [octet])
    octet
  } else {
    fold(@beliefs[size..2 * size], edit ranking, proof_only(lineup))
  }
}

// Takes how a step's last byte was decided, and encodes each node that ends with it. Returns how
// the largest of those was decided, and its size.
inline fn Paths.finish(
  edit self,
  step: Step,
  byte: Decision<lanes>,
  history: ProofOnly<List<Lineup>>,
) -> (Decision<lanes>, Size) {
  spec end = step.start + step.size

  proved require is_node(step.start, step.size), step.size >= 8, end <= @frozen.size
  proved require ends_with_step(history, step.start, step.size, byte)
  proved require has_lefts(@words, @left_origins, @left_bits, history, step.start)
  claim never panics
  claim ends_left_half(end, result.1) and step.size <= result.1
  claim has_lefts(@words, @left_origins, @left_bits, history, end)
    and is_last(result.0, @words, history, result.1)
  claim @beliefs == old @beliefs and @common == old @common

  start = Int(step.start)
  spec (words, origins, bits) = (@words, @left_origins, @left_bits)
  proof a_step_ends_on_a_byte(start, step.size)
  var node = byte
  if step.size > 8 {
    node = doubled(node, 8)
    proof a_doubled_node(history, start, step.size, byte, node, 8)
  } else if (start & 8) != 0 {
    left = Decision { origins: @left_origins[0], bits: @left_bits[0] }
    node = joined(left, node, 8)
    proof a_joined_node(words, origins, bits, history, start, left, byte, node, 8)
  } else {
    (@left_origins[0], @left_bits[0]) = (node.origins, node.bits)
    proof one_more_left(words, origins, bits, @words, @left_origins, @left_bits, history, start, 8)
    proof the_last_left_half(@words, @left_origins, @left_bits, history, node, 8)
    return (node, 8)
  }

  spec pair = node
  if step.size > 16 {
    node = doubled(node, 16)
    proof a_doubled_node(history, start, step.size, pair, node, 16)
  } else if (start & 16) != 0 {
    left = Decision { origins: @left_origins[1], bits: @left_bits[1] }
    node = joined(left, node, 16)
    proof a_joined_node(words, origins, bits, history, start, left, pair, node, 16)
  } else {
    (@left_origins[1], @left_bits[1]) = (node.origins, node.bits)
    proof one_more_left(words, origins, bits, @words, @left_origins, @left_bits, history, start, 16)
    return (node, 16)
  }

  @finish_words(step, node, history)
}

// Goes on from the step's last word.
inline fn Paths.finish_words(
  edit self,
  step: Step,
  word: Decision<lanes>,
  history: ProofOnly<List<Lineup>>,
) -> (Decision<lanes>, Size) {
  spec end = step.start + step.size

  proved require is_node(step.start, step.size), end % word_bits == 0, end <= @frozen.size
  proved require is_skipped_from(history, step.start, end),
    ends_with(history, word, word_bits),
    history.size == end + 1
  proved require has_lefts(@words, @left_origins, @left_bits, history, step.start)
  claim never panics
  claim ends_left_half(end, result.1) and step.size <= result.1
  claim has_lefts(@words, @left_origins, @left_bits, history, end)
    and is_last(result.0, @words, history, result.1)
  claim @beliefs == old @beliefs and @common == old @common

  var node = word
  var first: Size = step.start / word_bits, count: Size = max(Int(step.size) / word_bits, 1)
  proof a_step_in_words(step.start, step.size)
  for i in first..first + count { @words[i] = node.bits }
  proof repeated_words(history, step.start, word, @words[first..first + count])
  while (first & count) != 0 {
    decreases first

    // These words are a node that ends with the step.
    invariant is_node(first, count)
      and word_bits * (first + count) == end
      and word_bits * first <= step.start

    // They have each path's encoding of it.
    invariant ends_with_words(history, node.origins, @words[first..first + count])

    proof a_node_by_its_bit(first, count, @words.size)
    spec (before, right_origins) = (@words, node.origins)
    for i in first - count..first {
      invariant every j in 0..before.size { first - count <= j < i or @words[j] == before[j] }
      invariant every j in first - count..i {
        is_mix(@words[j], before[j], before[j + count], right_origins)
      }

      @words[i] = combine(inherit(@words[i], node.origins), @words[i + count], (a, b) => a ^ b)
    }

    node.origins = inherit(@left_origins[2 + count.trailing_zeros()], node.origins)
    proof joined_words(
      old @words,
      @left_origins,
      @left_bits,
      history,
      step.start,
      first,
      count,
      before,
      right_origins,
      @words,
      node.origins,
    )
    (first, count) = (first - count, 2 * count)
  }

  proof a_node_by_its_bit(first, count, @words.size)
  @left_origins[2 + count.trailing_zeros()] = node.origins
  proof one_more_left(
    old @words,
    old @left_origins,
    old @left_bits,
    @words,
    @left_origins,
    @left_bits,
    history,
    step.start,
    word_bits * count,
  )
  proof the_last_left_half(@words, @left_origins, @left_bits, history, node, word_bits * count)
  (node, word_bits * count)
}

inline fn widen(soft: [i8], edit beliefs: [i16]) {
  require beliefs.size == soft.size
  proved require soft.size % word_bits == 0
  claim common_beliefs(beliefs) == as_beliefs(soft)

  for word in 0..soft.size / word_bits {
    invariant every i in 0..word_bits * word { beliefs[i] == soft[i] }

    for k in 0..word_bits { beliefs[word_bits * word + k] = soft[word_bits * word + k] }
  }
}

inline fn go_left_in_common(above: [i16], edit below: [i16]) {
  require above.size == 2 * below.size
  proved require is_bounded(common_beliefs(above), 8192)
  claim common_beliefs(below) == left_beliefs(common_beliefs(above))

  for i in 0..below.size {
    below[i] = narrow_belief_in_xor(above[i], above[below.size + i])
  }
}
