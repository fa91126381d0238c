// A shortcut that follows only the likeliest path, and tells when no other could have mattered.
//
// A path's metric never falls. So if the path that takes the better bit at every fork ends with a
// lower metric than any of the others had when they left it, then it leads the list at every fork,
// however long the list is, and it's the first to be tried at the end. A tie is left to the list.
// The same goes for a path that leads the list partway through a block.
//
// The positions of a node run side by side in 16-bit lanes. Every number here is at most a sum of
// different soft values, and the shortcut is only taken if all their sizes together fit in an i16.

import masks
import cpu/simd512
import ./definition { is_node_size }
import ./min_sum { narrow_belief_in_second, narrow_belief_in_xor, narrow_size_of }
import ./rows { across, combine, row_of, swapped }
import ./words { WordCount, Words, max_words, word_bits }

// A belief, or a bit as 0 or -1, for each position of a word.
pub type Lanes = [i16; word_bits]

// The same for a node in a word. One that's too small to fill a vector is repeated.
type Node<size> = [i16; max(size, 8)]

// A path's metric, and the lowest that any other had when it was last seen.
pub data Standing { metric: Int, rival: Int }

// Far more than any metric comes to, and far less than would overflow.
pub spec fn Standing.is_within(self, limit: Int) -> Bool {
  -limit <= @metric <= limit and -limit <= @rival <= limit
}

spec fn Standing.has_moved(self, from: Standing, most: Int) -> Bool {
  from.metric - most <= @metric <= from.metric + most
    and min(from.rival, from.metric - most) <= @rival <= from.rival
}

// Guesses how much a path's metric will grow, in 256ths of itself, with `left` of a block's `count`
// words to go. Most of it comes early, with the frozen positions. A wrong guess costs time, and
// changes no answer.
pub inline fn growth(left: WordCount, count: WordCount) -> u16 {
  proved require is_node_size(count), left <= count
  claim result <= if 2 * left <= count { 48 } else { 192 } by { cases count, left }

  u16((192 * left * left) >> (2 * count.trailing_zeros()))
}

// Takes what a node costs the path, and what it would cost at best if it were decided otherwise.
inline fn Standing.note(edit self, cost: Int, other_cost: Int) {
  (@metric, @rival) = (@metric + cost, min(@rival, @metric + other_cost))
}

pub type Greedy {
  // A 1 for each position that isn't frozen.
  free: Words,
  // The beliefs of the current node of each size in words are at `size..2 * size`.
  beliefs: List<Lanes>,
  // The encoding of the last left half of each size, likewise.
  lefts: List<Lanes>,
}
  claim is_node_size(@lefts.size) and @lefts.size <= max_words and @beliefs.size == 2 * @lefts.size
  claim every method { @lefts.size == old @lefts.size }

pub spec fn Greedy.words(self) -> Int { @lefts.size }

pub fn Greedy.new(frozen: [Bool]) -> Greedy {
  proved require is_node_size(frozen.size), frozen.size >= word_bits
  claim word_bits * result.words() == frozen.size

  var free = [u32(0); max_words]
  for position, is_frozen in frozen {
    free[position / word_bits] |= u32(not is_frozen) << (word_bits - 1 - position % word_bits)
  }

  count = frozen.size / word_bits
  Greedy {
    free,
    beliefs: List.filled(2 * count, [0; word_bits]),
    lefts: List.filled(count, [0; word_bits]),
  }
}

// Returns whether a block's likeliest path is sure to lead the list, and if so leaves its encoding
// in `block`.
pub simd fn Greedy.decode(edit self, soft: [i8], edit block: Words) -> Bool {
  proved require soft.size == word_bits * @words()
  claim never panics
  claim every i in @words()..max_words { block[i] == (old block)[i] }

  simd512.enable()
  count = soft.size / word_bits
  for word in 0..count {
    values = soft[word_bits * word..][..word_bits]
    @beliefs[count + word] = row_of<i16, word_bits>(k => values[k])
  }

  @follow(0, count, Standing { metric: 0, rival: 1 << 20 }, edit block)
}

// Does the same from word `start` on, for a path that leads the list there. That has to begin a
// node that ends the block, and `decode` has to have been given the block. For each larger such
// node, `block` has the path's encoding of its left half.
pub simd fn Greedy.resume(edit self, start: Size, standing: Standing, edit block: Words) -> Bool {
  proved require is_node_size(@words() - start), standing.is_within(1 << 32)
  claim never panics
  claim every i in @words()..max_words { block[i] == (old block)[i] }

  simd512.enable()
  count = @lefts.size
  for level in reverse (count - start).trailing_zeros()..count.trailing_zeros() {
    (half, size) = (1 << level, 2 << level)
    for i in 0..half {
      word = block[count - size + i]
      bits = row_of<i16, word_bits>(k => if (word & (0x8000_0000 >> k)) != 0 { -1 } else { 0 })
      (a, b) = (@beliefs[size + i], @beliefs[size + half + i])
      @lefts[half + i] = bits
      @beliefs[half + i] = row_of<i16, word_bits>(k => narrow_belief_in_second(a[k], b[k], bits[k]))
    }
  }

  @follow(start, count, standing, edit block)
}

// Decodes a block of `count` words from `start` on, once the beliefs of the rest are in place. The
// steps between words have a copy for each size of node, so that they're unrolled into registers.
simd fn Greedy.follow(
  edit self,
  start: Size,
  count: WordCount,
  first: Standing,
  edit block: Words,
) -> Bool {
  proved require count == @words(), is_node_size(count - start), first.is_within(1 << 32)
  claim never panics
  claim every i in count..max_words { block[i] == (old block)[i] }

  simd512.enable()
  var beliefs: Lanes = [0; word_bits], total = 0
  match count - start {
    1 => (beliefs, total) = @begin<1>()
    2 => (beliefs, total) = @begin<2>()
    4 => (beliefs, total) = @begin<4>()
    8 => (beliefs, total) = @begin<8>()
    16 => (beliefs, total) = @begin<16>()
    else => (beliefs, total) = @begin<32>()
  }

  if total >= i16.max_value() { return false }
  var standing = first, done = start
  loop {
    invariant 0 <= done < count and count == @words()
    invariant standing.is_within((1 << 32) + done * (1 << 23))
    invariant block == old block

    bits = decide_32(beliefs, @free[done], edit standing)
    done += 1
    if done == count {
      if standing.metric >= standing.rival { return false }
      edit words = block[..count]
      match count {
        1 => write(@encoding<1>(bits), edit words)
        2 => write(@encoding<2>(bits), edit words)
        4 => write(@encoding<4>(bits), edit words)
        8 => write(@encoding<8>(bits), edit words)
        16 => write(@encoding<16>(bits), edit words)
        else => write(@encoding<32>(bits), edit words)
      }

      return true
    }

    lead = standing.rival - standing.metric
    if lead * 256 <= standing.metric * growth(count - done, count) { return false }
    prove 2 << done.trailing_zeros() <= count by { cases count }
    beliefs = match done.trailing_zeros() {
      0 => @go_right<1>(bits)
      1 => @go_right<2>(bits)
      2 => @go_right<4>(bits)
      3 => @go_right<8>(bits)
      else => @go_right<16>(bits)
    }
  }
}

// Returns the beliefs of a node's first word, and the total size of all of the node's.
inline fn Greedy.begin<size>(edit self) -> (Lanes, Int) {
  proved require size <= @words()
  claim never panics

  node = rows_at<size>(@beliefs)
  var sizes = [u16(0); word_bits], total: u32 = 0
  for i in 0..size {
    for k in 0..word_bits { sizes[k] = sizes[k] +% node[i][k].abs() }
  }

  for k in 0..word_bits { total += u32(sizes[k]) }
  (@descend<size>(node), total)
}

// Goes down the left of a node, and returns the beliefs of its first word.
inline fn Greedy.descend<size>(edit self, node: [Lanes; size]) -> Lanes {
  proved require size <= @words()
  claim never panics

  var rows = copy node
  if size > 16 { @go_left<size, 16>(edit rows) }
  if size > 8 { @go_left<size, 8>(edit rows) }
  if size > 4 { @go_left<size, 4>(edit rows) }
  if size > 2 { @go_left<size, 2>(edit rows) }
  if size > 1 { @go_left<size, 1>(edit rows) }
  rows[0]
}

inline fn Greedy.go_left<size, half>(edit self, edit rows: [Lanes; size]) {
  for i in 0..half {
    rows[i] = combine(rows[i], rows[half + i], narrow_belief_in_xor)
    if half > 1 { @beliefs[half + i] = rows[i] }
  }
}

// Takes the encoding of a left half's last word, and returns the beliefs of the next word.
inline fn Greedy.go_right<size>(edit self, last: Lanes) -> Lanes {
  proved require 2 * size <= @words()
  claim never panics

  bits = @encoding<size>(last)
  put_rows(edit @lefts, bits)
  above = rows_at<2 * size>(@beliefs)
  var right: [Lanes; size] = [[0; word_bits]; size]
  for i in 0..size {
    right[i] = row_of<i16, word_bits>(
      k => narrow_belief_in_second(above[i][k], above[size + i][k], bits[i][k])
    )
  }

  if size > 1 { put_rows(edit @beliefs, right) }
  @descend<size>(right)
}

// Takes the encoding of a node's last word, and returns that of the node.
inline fn Greedy.encoding<size>(self, last: Lanes) -> [Lanes; size] {
  proved require size <= @words()
  claim never panics

  var bits = [last; size]
  if size > 1 { @join<size, 1>(edit bits) }
  if size > 2 { @join<size, 2>(edit bits) }
  if size > 4 { @join<size, 4>(edit bits) }
  if size > 8 { @join<size, 8>(edit bits) }
  if size > 16 { @join<size, 16>(edit bits) }
  bits
}

inline fn Greedy.join<size, half>(self, edit bits: [Lanes; size]) {
  left = rows_at<half>(@lefts)
  for i in 0..half {
    bits[size - 2 * half + i] = combine(left[i], bits[size - half + i], (a, b) => a ^ b)
  }
}

inline fn write<size>(bits: [Lanes; size], edit words: [u32]) {
  for i in 0..size {
    words[i] = masks.bitmask_x32(k => bits[i][word_bits - 1 - k] < 0)
  }
}

inline fn rows_at<size>(levels: [Lanes]) -> [Lanes; size] {
  level = levels[size..2 * size]
  var rows: [Lanes; size] = [[0; word_bits]; size]
  for i in 0..size { rows[i] = level[i] }
  rows
}

inline fn put_rows<size>(edit levels: [Lanes], rows: [Lanes; size]) {
  edit level = levels[size..2 * size]
  for i in 0..size { level[i] = rows[i] }
}

// An inline function can't call itself, so each size is given the next one down.
inline fn decide_32(beliefs: Node<32>, free: u32, edit standing: Standing) -> Node<32> {
  decide<32>(beliefs, free, edit standing, decide_16)
}

inline fn decide_16(beliefs: Node<16>, free: u32, edit standing: Standing) -> Node<16> {
  decide<16>(beliefs, free, edit standing, decide_8)
}

inline fn decide_8(beliefs: Node<8>, free: u32, edit standing: Standing) -> Node<8> {
  decide<8>(beliefs, free, edit standing, decide_4)
}

inline fn decide_4(beliefs: Node<4>, free: u32, edit standing: Standing) -> Node<4> {
  decide<4>(beliefs, free, edit standing, decide_2)
}

inline fn decide_2(beliefs: Node<2>, free: u32, edit standing: Standing) -> Node<2> {
  decide<2>(beliefs, free, edit standing, decide_1)
}

inline fn decide_1(beliefs: Node<1>, free: u32, edit standing: Standing) -> Node<1> {
  decide<1>(beliefs, free, edit standing, (node, _, edit _standing) => node)
}

// Returns the likeliest encoding of a node in a word. `free` has a bit for each of its positions.
//
// Where no frozen position follows a free one, taking the better bit at each fork finds the
// encoding that contradicts the node's beliefs least, and the best path to leave is the runner-up.
// The commonest such nodes are decided in one step.
inline fn decide<size>(
  beliefs: Node<size>,
  free: u32,
  edit standing: Standing,
  decide_half: fn(Node<size / 2>, u32, edit Standing) -> Node<size / 2>,
) -> Node<size> {
  proved require standing.is_within((1 << 40) - size * (1 << 18))
  claim never panics
  claim standing.has_moved(old standing, size * (1 << 18))

  all = u32.max_value() >> (word_bits - size)
  if free == 0 {
    standing.metric += total<size>(each_of<size>(beliefs, belief => max(0 -% belief, 0)))[0]
    return [0; max(size, 8)]
  }

  if size > 1 {
    if free == 1 { return decide_repeat<size>(beliefs, edit standing) }
    if size > 2 {
      if free == all >> 1 { return decide_even<size>(beliefs, edit standing) }
    }

    if free != all {
      return decide_halves<size>(beliefs, free, edit standing, decide_half)
    }
  }

  standing.note(0, least<size>(sizes_of<size>(beliefs))[0])
  each_of<size>(beliefs, belief => belief >> 15)
}

inline fn decide_halves<size>(
  beliefs: Node<size>,
  free: u32,
  edit standing: Standing,
  decide_half: fn(Node<size / 2>, u32, edit Standing) -> Node<size / 2>,
) -> Node<size> {
  half = size / 2
  a = row_of<i16, max(size / 2, 8)>(k => beliefs[k % half])
  b = row_of<i16, max(size / 2, 8)>(k => beliefs[half + k % half])
  left = decide_half(combine(a, b, narrow_belief_in_xor), free >> half, edit standing)
  seconds = row_of<i16, max(size / 2, 8)>(k => narrow_belief_in_second(a[k], b[k], left[k]))
  right = decide_half(seconds, free & ((1 << half) - 1), edit standing)
  firsts = row_of<i16, max(size, 8)>(k => if k % size < half { left[k % max(half, 8)] } else { 0 })
  row_of<i16, max(size, 8)>(k => firsts[k] ^ right[k % max(half, 8)])
}

// Only the last position is free, so the node is all 0s or all 1s.
inline fn decide_repeat<size>(beliefs: Node<size>, edit standing: Standing) -> Node<size> {
  sum = total<size>(beliefs)
  margin = Int(sum[0]).abs()
  cost = (total<size>(sizes_of<size>(beliefs))[0] - margin) >> 1
  standing.note(cost, cost + margin)
  each_of<size>(sum, belief => belief >> 15)
}

// Only the first position is frozen, so the node has an even number of 1s. If its beliefs have an
// odd number, the weakest gives way. If two are the weakest the result is wrong, but it has a rival
// with the same metric.
inline fn decide_even<size>(beliefs: Node<size>, edit standing: Standing) -> Node<size> {
  sizes = sizes_of<size>(beliefs)
  signs = each_of<size>(beliefs, belief => belief >> 15)
  odd = across<i16, max(size, 8), size>(signs, (a, b) => a ^ b)
  (weakest, next) = two_least<size>(sizes)
  flip = Int(odd[0])
  cost = Int(weakest[0]) & flip
  standing.note(cost, Int(next[0]) + Int(weakest[0]) - cost)
  row_of<i16, max(size, 8)>(k => signs[k] ^ (odd[k] & ((sizes[k] -% 1 -% weakest[k]) >> 15)))
}

inline fn two_least<size>(node: Node<size>) -> (Node<size>, Node<size>) {
  other = swapped<i16, max(size, 8), size / 2>(node)
  var first = combine(node, other, (a, b) => min(a, b))
  var second = combine(node, other, (a, b) => max(a, b))
  if size > 16 { merge_least<max(size, 8), 8>(edit first, edit second) }
  if size > 8 { merge_least<max(size, 8), 4>(edit first, edit second) }
  if size > 4 { merge_least<max(size, 8), 2>(edit first, edit second) }
  merge_least<max(size, 8), 1>(edit first, edit second)
  (first, second)
}

inline fn merge_least<n, flip>(edit first: [i16; n], edit second: [i16; n]) {
  (other_first, other_second) = (swapped<i16, n, flip>(first), swapped<i16, n, flip>(second))
  second = row_of<i16, n>(k => min(max(first[k], other_first[k]), min(second[k], other_second[k])))
  first = combine(first, other_first, (a, b) => min(a, b))
}

inline fn each_of<size>(node: Node<size>, f: fn(i16) -> i16) -> Node<size> {
  row_of<i16, max(size, 8)>(k => f(node[k]))
}

inline fn sizes_of<size>(node: Node<size>) -> Node<size> { each_of<size>(node, narrow_size_of) }

inline fn total<size>(node: Node<size>) -> Node<size> {
  across<i16, max(size, 8), size>(node, (a, b) => a +% b)
}

inline fn least<size>(node: Node<size>) -> Node<size> {
  across<i16, max(size, 8), size>(node, (a, b) => min(a, b))
}
