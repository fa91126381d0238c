// A shortcut that follows only the likeliest path, and tells when no other could have mattered.
//
// A path's metric never falls. So if the path that takes the better bit at every fork ends with a
// lower metric than any of the others had when they left it, then it leads the list at every fork,
// however long the list is, and it's the first to be tried at the end. A tie is left to the list.
// The same goes for a path that leads the list partway through a block.
//
// The positions of a node run side by side in 16-bit lanes. Every number here is at most a sum of
// different soft values, and the shortcut is only taken if all their sizes together fit in an i16.

part proofs/greedy, proofs/greedy_nodes

import masks
import cpu/simd512
import ./costs {
  as_beliefs, cost, is_bounded, is_codeword, left_beliefs, magnitude, magnitudes, right_beliefs,
  same_bits, signs, weight, whole,
}
import ./definition { is_node, is_node_size, polar, polar_undoes_itself }
import ./min_sum { narrow_belief_in_second, narrow_belief_in_xor, narrow_size_of }
import ./rows { across, combine, row_of, swapped }
import ./textbook { Textbook, branch, metric, node_beliefs, outruns, outruns_at }
import ./words {
  WordCount, Words, bits_in, is_word, max_block_bits, max_words, word_bits, words_have_the_bits,
}

// A belief, or a bit as 0 or -1, for each position of a word.
pub type Lanes = [i16; word_bits]

// The same for a node in a word. One that's too small to fill a vector is repeated.
type Node<size> = [i16; max(size, 8)]

// A path's metric, and the lowest that any other had when it was last seen.
pub data Standing { metric: Int, rival: Int }

// Stands for the rival of a path that hasn't forked yet. It only has to be above every real metric,
// and those are at most the total size of a block's soft values, which is 2^17.
pub const no_rival = 1 << 20

// Far more than any metric comes to, and far less than would overflow.
pub spec fn Standing.is_within(self, limit: Int) -> Bool {
  -limit <= @metric <= limit and -limit <= @rival <= limit
}

spec fn Standing.has_moved(self, from: Standing, most: Int) -> Bool {
  from.metric - most <= @metric <= from.metric + most
    and min(from.rival, from.metric - most) <= @rival <= from.rival
}

// What was heard of a block, and the bit that one path has chosen at each position so far.
spec type Walk { heard: [Int], path: [Bool] }
  claim is_node_size(@heard.size), is_bounded(@heard, 128)

// Guesses how much a path's metric will grow, in 256ths of itself, with `left` of a block's `count`
// words to go. Most of it comes early, with the frozen positions. A wrong guess costs time, and
// changes no answer.
pub inline fn growth(left: WordCount, count: WordCount) -> u16 {
  proved require is_node_size(count), left <= count
  claim result <= if 2 * left <= count { 48 } else { 192 }

  u16((192 * left * left) >> (2 * count.trailing_zeros()))
}

// Takes what a node costs the path, and what it would cost at best if it were decided otherwise.
inline fn Standing.note(edit self, own_cost: Int, other_cost: Int) {
  (@metric, @rival) = (@metric + own_cost, min(@rival, @metric + other_cost))
}

pub type Greedy {
  // A 1 for each position that isn't frozen.
  free: Words,
  // The beliefs of the current node of each size in words are at `size..2 * size`.
  beliefs: List<Lanes>,
  // The encoding of the last left half of each size, likewise.
  lefts: List<Lanes>,
  pub readonly frozen: ProofOnly<List<Bool>>,
  heard: ProofOnly<List<Int>>,
}
  claim is_node_size(@lefts.size) and @lefts.size <= max_words and @beliefs.size == 2 * @lefts.size
  claim @frozen.size == word_bits * @lefts.size and marks_free(@free, @frozen, @frozen.size)
  claim every method { @lefts.size == old @lefts.size and @frozen == old @frozen }
  claim every method except [decode] { @heard == old @heard }

pub spec fn Greedy.words(self) -> Int { @lefts.size }

// The soft values of the last block that it was given.
pub spec fn Greedy.has_heard(self, heard: [Int]) -> Bool {
  @heard == heard
    and heard.size == @frozen.size
    and is_bounded(heard, 128)
    and has_rows(@beliefs, @words(), heard)
}

// The path up to the last `size` of a block's `count` words, from the left halves that it finished.
pub spec fn path_before(block: Words, count: Int, size: Int) -> [Bool] {
  require is_node_size(count), is_node_size(size), size <= count <= max_words
  decreases count - size
  claim result.size == word_bits * (count - size)

  if size == count { return [] }
  path_before(block, count, 2 * size) + polar(bits_in(block[count - 2 * size..count - size]))
}

// The block's path goes on from `path`, and keeps to the frozen bits. It ends with a lower metric
// than `rival`, and than each branch had as it left.
pub spec fn is_sure(frozen: [Bool], heard: [Int], path: [Bool], rival: Int, block: [Bool]) -> Bool {
  opaque

  require is_node_size(heard.size), frozen.size == heard.size, block.size == heard.size

  found = polar(block)
  path.size <= found.size
    and found[..path.size] == path
    and metric(heard, found) < rival
    and outruns(frozen, heard, found, path.size, metric(heard, found) + 1)
}

pub fn Greedy.new(frozen: [Bool]) -> Greedy {
  proved require is_node_size(frozen.size), frozen.size >= word_bits
  claim result.frozen == frozen

  var free = [u32(0); max_words]
  for position, is_frozen in frozen {
    invariant marks_free(free, frozen, position)

    free[position / word_bits] |= u32(not is_frozen) << (word_bits - 1 - position % word_bits)
  }

  count = frozen.size / word_bits
  Greedy {
    free,
    beliefs: List.filled(2 * count, [0; word_bits]),
    lefts: List.filled(count, [0; word_bits]),
    frozen: proof_only(frozen),
    heard: proof_only([]),
  }
}

// Returns whether a block's likeliest path is sure to lead the list, and if so leaves its encoding
// in `block`.
pub simd fn Greedy.decode(edit self, soft: [i8], edit block: Words) -> Bool {
  spec heard = as_beliefs(soft)

  proved require soft.size == word_bits * @words()
  claim never panics
  claim @has_heard(heard)
  claim if result {
    is_sure(@frozen, heard, [], no_rival, bits_in(block[..@words()]))
  }

  claim every i in @words()..max_words { block[i] == (old block)[i] }

  simd512.enable()
  count = soft.size / word_bits
  for word in 0..count {
    invariant every i in 0..word { is_row(@beliefs[count + i], heard, i) }

    values = soft[word_bits * word..][..word_bits]
    @beliefs[count + word] = row_of<i16, word_bits>(k => values[k])
  }

  @heard = proof_only(heard)
  proof textbook.at_the_root(heard, [])
  spec walk = Walk { heard, path: [] }
  @follow(0, count, Standing { metric: 0, rival: no_rival }, edit block, proof_only(walk))
}

// Does the same from word `start` on, for a path that leads the list there. That has to begin a
// node that ends the block, and `decode` has to have been given the block. For each larger such
// node, `block` has the path's encoding of its left half.
pub simd fn Greedy.resume(edit self, start: Size, standing: Standing, edit block: Words) -> Bool {
  spec heard = old @heard
  spec path = path_before(old block, old @words(), old @words() - start)

  proved require is_node_size(@words() - start), standing.is_within(1 << 32), @has_heard(@heard)
  claim never panics
  claim @has_heard(heard)
  claim if result and standing.metric == metric(heard, path) {
    is_sure(@frozen, heard, path, standing.rival, bits_in(block[..@words()]))
  }

  claim every i in @words()..max_words { block[i] == (old block)[i] }

  simd512.enable()
  count = @lefts.size
  spec leader = Walk { heard, path }
  proof textbook.at_the_root(heard, path)
  proof a_path_has_its_left_halves(block, count, count - start)
  for level in reverse (count - start).trailing_zeros()..count.trailing_zeros() {
    invariant has_beliefs(@beliefs, leader, 1 << level)
      and has_lefts(@lefts, leader.path, start, 1 << level)

    (half, size) = (1 << level, 2 << level)
    prove is_node_size(half) and size == 2 * half and count - start <= half and size <= count

    spec left = left_half(leader.path, start, half)
    spec (above, below) = (leader.node(size), leader.node(half))
    proof last_nodes_are_right_halves(start, count, half)
    proof a_right_half(leader, start, half)
    prove left == bits_in(block[count - size..count - half])
    spec (earlier_beliefs, earlier_lefts) = (@beliefs, @lefts)
    for i in 0..half {
      invariant is_same_outside(@beliefs, earlier_beliefs, half, size)
        and is_same_outside(@lefts, earlier_lefts, half, size)
      invariant every j in 0..i {
        is_row(@beliefs[half + j], below, j) and is_bit_row(@lefts[half + j], left, j)
      }

      word = block[count - size + i]
      bits = row_of<i16, word_bits>(k => if (word & (0x8000_0000 >> k)) != 0 { -1 } else { 0 })
      (a, b) = (@beliefs[size + i], @beliefs[size + half + i])
      prove is_word(word, left, i) by { unfold is_word(word, left, i) }
      @lefts[half + i] = bits
      @beliefs[half + i] = row_of<i16, word_bits>(k => narrow_belief_in_second(a[k], b[k], bits[k]))
      proof a_right_row(
        earlier_beliefs[size + i],
        earlier_beliefs[size + half + i],
        bits,
        @beliefs[half + i],
        above,
        left,
        i,
      )
    }
  }

  proof no_smaller_lefts(start, count)
  @follow(start, count, standing, edit block, proof_only(leader))
}

// Decodes a block of `count` words from `start` on, once the beliefs of the rest are in place. The
// steps between words have a copy for each size of node, so that they're unrolled into registers.
simd fn Greedy.follow(
  edit self,
  start: Size,
  count: WordCount,
  first: Standing,
  edit block: Words,
  from: ProofOnly<Walk>,
) -> Bool {
  proved require count == @words(), is_node_size(count - start), first.is_within(1 << 32)
  proved require from.heard.size == word_bits * count, from.path.size == word_bits * start
  proved require has_beliefs(@beliefs, from, count - start), has_lefts(@lefts, from.path, start, 1)
  claim never panics
  claim has_rows(@beliefs, count, from.heard)
  claim if result and first.metric == metric(from.heard, from.path) {
    is_sure(@frozen, from.heard, from.path, first.rival, bits_in(block[..count]))
  }

  claim every i in count..max_words { block[i] == (old block)[i] }

  simd512.enable()
  var beliefs: Lanes = [0; word_bits], total = 0
  match count - start {
    1 => (beliefs, total) = @begin<1>(from)
    2 => (beliefs, total) = @begin<2>(from)
    4 => (beliefs, total) = @begin<4>(from)
    8 => (beliefs, total) = @begin<8>(from)
    16 => (beliefs, total) = @begin<16>(from)
    else => (beliefs, total) = @begin<32>(from)
  }

  proof textbook.at_the_root(from.heard, from.path)
  if total >= i16.max_value() { return false }
  var standing = first, done = start
  spec var walk = from
  spec offset = first.metric - metric(from.heard, from.path)
  prove from.path[..word_bits * start] == from.path
  loop {
    invariant start <= done < count
      and count == @words()
      and @frozen == old @frozen
      and @heard == old @heard
    invariant standing.is_within((1 << 32) + done * (1 << 23)) and standing.rival <= first.rival
    invariant walk.heard == from.heard
      and walk.path.size == word_bits * done
      and walk.path[..word_bits * start] == from.path

    // The buffers have the beliefs for the walk's next word.
    invariant is_row(beliefs, walk.node(1), 0) and has_beliefs(@beliefs, walk, min(2, count))

    // They also have the left halves that it has finished.
    invariant has_lefts(@lefts, walk.path, done, 1)

    // The standing has the walk's metric, and no branch that left it did better than the rival.
    invariant follows(@frozen, walk.heard, walk.path, word_bits * start, offset, standing)

    spec (before, earlier) = (standing, walk)
    proof a_word_is_light(from, walk, beliefs)
    bits = decide_32(beliefs, @free[done], edit standing)
    spec walk = walk.after(flags_in(bits, word_bits))
    proof one_more_word(
      @frozen,
      @free,
      earlier,
      word_bits * start,
      offset,
      beliefs,
      bits,
      before,
      standing,
    )
    proof lefts_last(@lefts, earlier.path, polar(flags_in(bits, word_bits)), done)
    proof textbook.at_the_root(walk.heard, earlier.path)
    prove walk.path[..word_bits * start] == earlier.path[..word_bits * start]
    done += 1
    if done == count {
      if standing.metric >= standing.rival { return false }
      edit words = block[..count]
      spec path = walk.path
      match count {
        1 => write(@encoding<1>(bits, proof_only(path)), edit words, proof_only(path))
        2 => write(@encoding<2>(bits, proof_only(path)), edit words, proof_only(path))
        4 => write(@encoding<4>(bits, proof_only(path)), edit words, proof_only(path))
        8 => write(@encoding<8>(bits, proof_only(path)), edit words, proof_only(path))
        16 => write(@encoding<16>(bits, proof_only(path)), edit words, proof_only(path))
        else => write(@encoding<32>(bits, proof_only(path)), edit words, proof_only(path))
      }

      return true
    }

    lead = standing.rival - standing.metric
    if lead * 256 <= standing.metric * growth(count - done, count) { return false }
    proof larger_nodes_go_on(@beliefs, earlier, flags_in(bits, word_bits))
    beliefs = match done.trailing_zeros() {
      0 => @go_right<1>(bits, proof_only(walk))
      1 => @go_right<2>(bits, proof_only(walk))
      2 => @go_right<4>(bits, proof_only(walk))
      3 => @go_right<8>(bits, proof_only(walk))
      else => @go_right<16>(bits, proof_only(walk))
    }
  }
}

// Returns the beliefs of a node's first word, and the total size of all of the node's.
inline fn Greedy.begin<size>(edit self, walk: ProofOnly<Walk>) -> (Lanes, Int) {
  proved require walk.is_at_node(size, @words()), has_beliefs(@beliefs, walk, size)
  claim never panics
  claim is_row(result.0, walk.node(1), 0) and result.1 == weight(walk.node(size))
  claim has_beliefs(@beliefs, walk, min(2, size)) and @lefts == old @lefts

  node = rows_at<size>(@beliefs)
  (@descend<size>(node, walk), weight_of<size>(node, walk))
}

inline fn weight_of<size>(node: [Lanes; size], walk: ProofOnly<Walk>) -> Int {
  spec all = magnitudes(walk.node(size))

  proved require is_node_size(size),
    word_bits * size <= walk.heard.size,
    has_rows(node, 0, walk.node(size))
  claim never panics
  claim result == weight(walk.node(size))

  var sizes = [u16(0); word_bits], total: u32 = 0
  proof textbook.beliefs_are_bounded(walk.heard, walk.path, word_bits * size)
  for i in 0..size {
    invariant every k in 0..word_bits {
      sizes[k] == costs.column_sum(all, word_bits, k, i) and sizes[k] <= i * (4096 / size)
    }

    sizes = row_of<u16, word_bits>(k => sizes[k] +% node[i][k].abs())
  }

  for k in 0..word_bits {
    invariant total == costs.column_sums(all, word_bits, size)[..k].sum() and total <= 4096 * k

    total += u32(sizes[k])
  }

  proof costs.columns_add_up(all, word_bits, size)
  total
}

// Goes down the left of a node, and returns the beliefs of its first word.
inline fn Greedy.descend<size>(edit self, node: [Lanes; size], walk: ProofOnly<Walk>) -> Lanes {
  proved require walk.is_at_node(size, @words()), has_rows(node, 0, walk.node(size))
  proved require has_beliefs(@beliefs, walk, max(size, min(2, @words())))
  claim never panics
  claim is_row(result, walk.node(1), 0) and has_beliefs(@beliefs, walk, min(2, @words()))
  claim @lefts == old @lefts

  var rows = copy node
  if size > 16 { @go_left<size, 16>(edit rows, walk) }
  if size > 8 { @go_left<size, 8>(edit rows, walk) }
  if size > 4 { @go_left<size, 4>(edit rows, walk) }
  if size > 2 { @go_left<size, 2>(edit rows, walk) }
  if size > 1 { @go_left<size, 1>(edit rows, walk) }
  rows[0]
}

inline fn Greedy.go_left<size, half>(edit self, edit rows: [Lanes; size], walk: ProofOnly<Walk>) {
  proved require is_node_size(half), 2 * half <= size, walk.is_at_node(2 * half, @words())
  proved require has_rows(rows, 0, walk.node(2 * half)), has_beliefs(@beliefs, walk, 2 * half)
  claim never panics
  claim has_rows(rows, 0, walk.node(half)) and has_beliefs(@beliefs, walk, max(half, 2))
  claim @lefts == old @lefts

  proof textbook.beliefs_of_left(walk.heard, walk.path, word_bits * half)
  proof textbook.beliefs_are_bounded(walk.heard, walk.path, 2 * word_bits * half)
  for i in 0..half {
    invariant is_same_outside(@beliefs, old @beliefs, half, if half > 1 { 2 * half } else { half })
    invariant every j in i..size { rows[j] == (old rows)[j] }
    invariant every j in 0..i {
      is_row(rows[j], walk.node(half), j) and (half == 1 or @beliefs[half + j] == rows[j])
    }

    rows[i] = combine(rows[i], rows[half + i], narrow_belief_in_xor)
    if half > 1 { @beliefs[half + i] = rows[i] }
  }
}

// Takes the encoding of a left half's last word, and returns the beliefs of the next word.
inline fn Greedy.go_right<size>(edit self, last: Lanes, walk: ProofOnly<Walk>) -> Lanes {
  spec done = walk.path.size / word_bits

  proved require walk.is_at_node(size, @words()), 2 * size <= @words(), done % (2 * size) == size
  proved require has_lefts(@lefts, walk.path, done - 1, 1),
    is_bit_row(last, ending(walk.path, 1), 0)
  proved require has_beliefs(@beliefs, walk, 2 * size)
  claim never panics
  claim is_row(result, walk.node(1), 0) and has_beliefs(@beliefs, walk, 2)
  claim has_lefts(@lefts, walk.path, done, 1)

  bits = @encoding<size>(last, proof_only(walk.path))
  put_rows(edit @lefts, bits)
  proof one_more_left(old @lefts, @lefts, walk.path, size)
  proof a_right_half(walk, done, size)
  above = rows_at<2 * size>(@beliefs)
  var right: [Lanes; size] = [[0; word_bits]; size]
  for i in 0..size {
    invariant every j in 0..i { is_row(right[j], walk.node(size), j) }

    right[i] = row_of<i16, word_bits>(
      k => narrow_belief_in_second(above[i][k], above[size + i][k], bits[i][k])
    )

    proof a_right_row(
      above[i],
      above[size + i],
      bits[i],
      right[i],
      walk.node(2 * size),
      ending(walk.path, size),
      i,
    )
  }

  if size > 1 { put_rows(edit @beliefs, right) }
  @descend<size>(right, walk)
}

// Takes the encoding of a node's last word, and returns that of the node.
inline fn Greedy.encoding<size>(self, last: Lanes, path: ProofOnly<List<Bool>>) -> [Lanes; size] {
  proved require is_node_size(size),
    size <= @words(),
    path.size > 0,
    path.size % (word_bits * size) == 0
  proved require has_lefts(@lefts, path, path.size / word_bits - 1, 1),
    is_bit_row(last, ending(path, 1), 0)
  claim never panics
  claim has_bit_rows(result, 0, ending(path, size))

  var bits = [last; size]
  if size > 1 { @join<size, 1>(edit bits, path) }
  if size > 2 { @join<size, 2>(edit bits, path) }
  if size > 4 { @join<size, 4>(edit bits, path) }
  if size > 8 { @join<size, 8>(edit bits, path) }
  if size > 16 { @join<size, 16>(edit bits, path) }
  bits
}

inline fn Greedy.join<size, half>(self, edit bits: [Lanes; size], path: ProofOnly<List<Bool>>) {
  spec word = path.size / word_bits - 1

  proved require is_node_size(half),
    2 * half <= size <= @words(),
    path.size > 0,
    path.size % (2 * word_bits * half) == 0
  proved require has_lefts(@lefts, path, word, 1),
    has_bit_rows(bits, size - half, ending(path, half))
  claim never panics
  claim has_bit_rows(bits, size - 2 * half, ending(path, 2 * half))

  left = rows_at<half>(@lefts)
  proof an_ending_has_halves(path, half)
  for i in 0..half {
    invariant every j in size - half..size { bits[j] == (old bits)[j] }
    invariant every j in 0..i {
      is_bit_row(bits[size - 2 * half + j], ending(path, 2 * half), j)
        and is_bit_row(bits[size - half + j], ending(path, 2 * half), half + j)
    }

    bits[size - 2 * half + i] = combine(left[i], bits[size - half + i], (a, b) => a ^ b)
    proof joined_rows(
      left[i],
      bits[size - half + i],
      bits[size - 2 * half + i],
      left_half(path, word, half),
      ending(path, half),
      i,
    )
  }
}

inline fn write<size>(bits: [Lanes; size], edit words: [u32], path: ProofOnly<List<Bool>>) {
  proved require words.size == size,
    path.size == word_bits * size,
    has_bit_rows(bits, 0, ending(path, size))
  claim never panics
  claim words.size == size and bits_in(words) == polar(path)

  for i in 0..size {
    words[i] = masks.bitmask_x32(k => bits[i][word_bits - 1 - k] < 0)
    proof a_row_as_a_word(words[i], bits[i], polar(path), i)
  }

  proof words_have_the_bits(words, polar(path))
}

inline fn rows_at<size>(levels: [Lanes]) -> [Lanes; size] {
  claim every i in 0..size { result[i] == levels[size + i] }

  level = levels[size..2 * size]
  var rows: [Lanes; size] = [[0; word_bits]; size]
  for i in 0..size { rows[i] = level[i] }
  rows
}

inline fn put_rows<size>(edit levels: [Lanes], rows: [Lanes; size]) {
  claim is_same_outside(levels, old levels, size, 2 * size)
  claim every i in 0..size { levels[size + i] == rows[i] }

  edit level = levels[size..2 * size]
  for i in 0..size { level[i] = rows[i] }
}

// An inline function can't call itself, so each size is given the next one down.
inline fn decide_32(beliefs: Node<32>, free: u32, edit standing: Standing) -> Node<32> {
  decide<32>(beliefs, free, edit standing, decide_16)
}

inline fn decide_16(beliefs: Node<16>, free: u32, edit standing: Standing) -> Node<16> {
  decide<16>(beliefs, free, edit standing, decide_8)
}

inline fn decide_8(beliefs: Node<8>, free: u32, edit standing: Standing) -> Node<8> {
  decide<8>(beliefs, free, edit standing, decide_4)
}

inline fn decide_4(beliefs: Node<4>, free: u32, edit standing: Standing) -> Node<4> {
  decide<4>(beliefs, free, edit standing, decide_2)
}

inline fn decide_2(beliefs: Node<2>, free: u32, edit standing: Standing) -> Node<2> {
  decide<2>(beliefs, free, edit standing, decide_1)
}

inline fn decide_1(beliefs: Node<1>, free: u32, edit standing: Standing) -> Node<1> {
  decide<1>(beliefs, free, edit standing, (node, _, edit _standing) => node)
}

// Returns the likeliest encoding of a node in a word. `free` has a bit for each of its positions.
//
// Where no frozen position follows a free one, taking the better bit at each fork finds the
// encoding that contradicts the node's beliefs least, and the best path to leave is the runner-up.
// The commonest such nodes are decided in one step.
inline fn decide<size>(
  beliefs: Node<size>,
  free: u32,
  edit standing: Standing,
  decide_half: fn(Node<size / 2>, u32, edit Standing) -> Node<size / 2>,
) -> Node<size> {
  proved require is_light(beliefs, size), free < 1 << size
  proved require standing.is_within((1 << 40) - size * (1 << 18))
  claim never panics
  claim standing.has_moved(old standing, size * (1 << 18))
  claim decides(beliefs, free, size, result, old standing, standing)

  all = u32.max_value() >> (word_bits - size)
  if free == 0 { return decide_frozen<size>(beliefs, edit standing) }
  if size > 1 {
    if free == 1 { return decide_repeat<size>(beliefs, edit standing) }
    if size > 2 {
      if free == all >> 1 { return decide_even<size>(beliefs, edit standing) }
    }

    if free != all {
      return decide_halves<size>(beliefs, free, edit standing, decide_half)
    }
  }

  decide_free<size>(beliefs, edit standing)
}

inline fn decide_halves<size>(
  beliefs: Node<size>,
  free: u32,
  edit standing: Standing,
  decide_half: fn(Node<size / 2>, u32, edit Standing) -> Node<size / 2>,
) -> Node<size> {
  proved require is_light(beliefs, size), free < 1 << size
  proved require standing.is_within((1 << 40) - size * (1 << 18))
  claim never panics
  claim standing.has_moved(old standing, size * (1 << 18))
  claim decides(beliefs, free, size, result, old standing, standing)

  half = size / 2

  // No sum of two beliefs is more than the node's weight, so each one fits its lane.
  proof costs.pairs_are_within_the_weight(beliefs_in(beliefs, size))
  proof halves_of_free(free, size)
  a = row_of<i16, max(size / 2, 8)>(k => beliefs[k % half])
  b = row_of<i16, max(size / 2, 8)>(k => beliefs[half + k % half])
  lefts = combine(a, b, narrow_belief_in_xor)
  proof a_left_node(beliefs, lefts, size)
  left = decide_half(lefts, free >> half, edit standing)
  spec between = standing
  seconds = row_of<i16, max(size / 2, 8)>(k => narrow_belief_in_second(a[k], b[k], left[k]))
  proof a_right_node(beliefs, left, seconds, size)
  right = decide_half(seconds, free & ((1 << half) - 1), edit standing)
  firsts = row_of<i16, max(size, 8)>(k => if k % size < half { left[k % max(half, 8)] } else { 0 })
  bits = row_of<i16, max(size, 8)>(k => firsts[k] ^ right[k % max(half, 8)])
  proof a_whole_node(left, right, bits, size)
  proof decided_by_halves(
    frozen_in(free, size),
    beliefs_in(beliefs, size),
    flags_in(left, half),
    flags_in(right, half),
    old standing,
    between,
    standing,
  )
  bits
}

inline fn decide_frozen<size>(beliefs: Node<size>, edit standing: Standing) -> Node<size> {
  proved require is_light(beliefs, size), standing.is_within(1 << 40)
  claim never panics
  claim standing.has_moved(old standing, 1 << 18)
  claim decides(beliefs, 0, size, result, old standing, standing)

  against = each_of<size>(beliefs, belief => max(0 -% belief, 0))
  proof against_zeros(beliefs, against, size)
  standing.metric += total<size>(against)[0]
  zeros: Node<size> = [0; max(size, 8)]
  proof decided_as_frozen(beliefs, size, zeros, old standing, standing)
  zeros
}

inline fn decide_free<size>(beliefs: Node<size>, edit standing: Standing) -> Node<size> {
  proved require is_light(beliefs, size), standing.is_within(1 << 40)
  claim never panics
  claim standing.has_moved(old standing, 1 << 18)
  claim decides(beliefs, u32((1 << size) - 1), size, result, old standing, standing)

  weakest = least<size>(sizes_of<size>(beliefs))[0]
  standing.note(0, weakest)
  bits = each_of<size>(beliefs, belief => belief >> 15)
  proof decided_as_believed(beliefs, size, bits, weakest, old standing, standing)
  bits
}

// Only the last position is free, so the node is all 0s or all 1s.
inline fn decide_repeat<size>(beliefs: Node<size>, edit standing: Standing) -> Node<size> {
  proved require is_light(beliefs, size), standing.is_within(1 << 40)
  claim never panics
  claim standing.has_moved(old standing, 1 << 18)
  claim decides(beliefs, 1, size, result, old standing, standing)

  sum = total<size>(beliefs)
  margin = Int(sum[0]).abs()
  least_cost = (total<size>(sizes_of<size>(beliefs))[0] - margin) >> 1
  standing.note(least_cost, least_cost + margin)
  bits = each_of<size>(sum, belief => belief >> 15)
  proof decided_as_repeat(beliefs, size, bits, least_cost, old standing, standing)
  bits
}

// Only the first position is frozen, so the node has an even number of 1s. If its beliefs have an
// odd number, the weakest gives way. If two are the weakest the result is wrong, but it has a rival
// with the same metric.
inline fn decide_even<size>(beliefs: Node<size>, edit standing: Standing) -> Node<size> {
  proved require is_light(beliefs, size), standing.is_within(1 << 40)
  claim never panics
  claim standing.has_moved(old standing, 1 << 18)
  claim decides(beliefs, u32((1 << (size - 1)) - 1), size, result, old standing, standing)

  sizes = sizes_of<size>(beliefs)
  believed = each_of<size>(beliefs, belief => belief >> 15)
  prove flags_in(believed, size) == signs(beliefs_in(beliefs, size))
  odd = parity<size>(believed)
  (weakest, next) = two_least<size>(sizes)
  flip = Int(odd[0])
  least_cost = Int(weakest[0]) & flip
  standing.note(least_cost, Int(next[0]) + Int(weakest[0]) - least_cost)
  bits =
    row_of<i16, max(size, 8)>(k => believed[k] ^ (odd[k] & ((sizes[k] -% 1 -% weakest[k]) >> 15)))
  prove every k in 0..max(size, 8) {
    bits[k] == if (beliefs[k] < 0) != (flip != 0 and sizes[k] == weakest[0]) { -1 } else { 0 }
  } by {
    a_flip_of_the_weakest(believed[k], odd[k], sizes[k], weakest[k])
  }

  proof decided_as_even(beliefs, size, bits, weakest[0], next[0], old standing, standing)
  bits
}

inline fn two_least<size>(node: Node<size>) -> (Node<size>, Node<size>) {
  proved require size is 4 | 8 | 16 | 32, is_repeated(node, size)
  claim never panics
  claim are_two_least(node, size, 1, result.0, result.1)

  other = swapped<i16, max(size, 8), size / 2>(node)
  var first = combine(node, other, (a, b) => min(a, b))
  var second = combine(node, other, (a, b) => max(a, b))
  proof two_least_of_pairs(node, size, first, second)
  if size > 16 {
    merge_least<size, 8>(edit first, edit second, proof_only(node))
  }

  if size > 8 {
    merge_least<size, 4>(edit first, edit second, proof_only(node))
  }

  if size > 4 {
    merge_least<size, 2>(edit first, edit second, proof_only(node))
  }

  merge_least<size, 1>(edit first, edit second, proof_only(node))
  (first, second)
}

inline fn merge_least<size, flip>(
  edit first: Node<size>,
  edit second: Node<size>,
  node: ProofOnly<Node<size>>,
) {
  proved require size is 4 | 8 | 16 | 32, is_node_size(flip), 2 * flip < size
  proved require are_two_least(node, size, 2 * flip, first, second)
  claim never panics
  claim are_two_least(node, size, flip, first, second)

  other_first = swapped<i16, max(size, 8), flip>(first)
  other_second = swapped<i16, max(size, 8), flip>(second)
  second = row_of<i16, max(size, 8)>(
    k => min(max(first[k], other_first[k]), min(second[k], other_second[k]))
  )

  first = combine(first, other_first, (a, b) => min(a, b))
  proof two_least_of_both(node, size, flip, old first, old second, first, second)
}

inline fn each_of<size>(node: Node<size>, f: fn(i16) -> i16) -> Node<size> {
  row_of<i16, max(size, 8)>(k => f(node[k]))
}

inline fn sizes_of<size>(node: Node<size>) -> Node<size> {
  proved require is_light(node, size)
  claim every k in 0..max(size, 8) { result[k] == magnitude(node[k]) }
  claim is_light(result, size) and beliefs_in(result, size) == magnitudes(beliefs_in(node, size))

  proof lanes_are_small(node, size)
  sizes = each_of<size>(node, narrow_size_of)
  prove magnitudes(beliefs_in(sizes, size)) == magnitudes(beliefs_in(node, size))
  sizes
}

inline fn total<size>(node: Node<size>) -> Node<size> {
  proved require is_light(node, size)
  claim every k in 0..max(size, 8) { result[k] == beliefs_in(node, size).sum() }

  sums = across<i16, max(size, 8), size>(node, (a, b) => a +% b)
  prove every k in 0..max(size, 8) { sums[k] == reduced(node, size, :sum, 1, k) } by {
    unfold reduced(node, size, :sum, 1, k) 6
  }

  proof reduced_to_the_total(node, size)
  sums
}

inline fn least<size>(node: Node<size>) -> Node<size> {
  proved require is_node_size(size), size <= word_bits, is_repeated(node, size)
  claim every i in 0..size { result[0] <= node[i] }

  lowest = across<i16, max(size, 8), size>(node, (a, b) => min(a, b))
  prove every i in 0..size { lowest[0] <= node[i] } by { cases i }
  lowest
}

// Whether an odd number of a node's bits are 1s.
inline fn parity<size>(bits: Node<size>) -> Node<size> {
  proved require is_node_size(size), size <= word_bits, are_bits(bits, size)
  claim every k in 0..max(size, 8) {
    result[k] == if costs.has_odd_ones(flags_in(bits, size)) { -1 } else { 0 }
  }

  odd = across<i16, max(size, 8), size>(bits, (a, b) => a ^ b)
  prove every k in 0..max(size, 8) { odd[k] == reduced(bits, size, :xor, 1, k) } by {
    unfold reduced(bits, size, :xor, 1, k) 6
  }

  proof reduced_to_the_parity(bits, size)
  odd
}
