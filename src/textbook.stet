// The textbook's list decoder, which `Decoder.decode` is proved to match. A path is just the bit
// that it chose at each position so far. Each is copied whole at a fork, and works out all of its
// beliefs afresh, so nothing is shared and no number has a limit. None of this is compiled.

part proofs/textbook

import ./carrier { a_message_has_an_early_one, a_winner_needs_both_signs }
import ./costs {
  as_beliefs, beats_a_carrier, a_cost_has_its_items, a_cost_is_at_most_the_weight, cost, cost_of,
  cost_of_halves, cost_of_same_bits, column_sum, column_sums, columns_add_up, a_small_sum,
  a_column_is_bounded, folding_keeps_the_columns, folded, folding_keeps_the_total, costs,
  is_bounded, is_codeword, left_beliefs, magnitude, magnitudes, others_cost, right_beliefs,
  same_bits, signs, signs_cost_nothing, weight, weight_of_left, weight_of_right, whole,
}
import ./definition {
  bits_decide_bytes, block_for, message_for, placed, free_positions, halves_are_nodes, in_full,
  is_block_size, unsent_of, is_node, is_node_size, passes, polar, polar_undoes_itself,
}

// The beliefs about the node of `size` positions that a path's next position is in.
pub spec fn node_beliefs(heard: [Int], path: [Bool], size: Int) -> [Int] {
  opaque

  require is_node_size(heard.size), is_node_size(size), size <= heard.size
  decreases heard.size - size
  claim result.size == size

  if size == heard.size { return heard }
  above = node_beliefs(heard, path, 2 * size)
  start = path.size - path.size % (2 * size)
  if path.size < start + size { return left_beliefs(above) }
  right_beliefs(above, polar(path[start..start + size]))
}

// The total size of the beliefs that a path has gone against.
pub spec fn metric(heard: [Int], path: [Bool]) -> Int {
  opaque

  require is_node_size(heard.size)
  claim result >= 0

  bit = path.last() else return 0
  before = path[..path.size - 1]
  metric(heard, before) + cost_of(node_beliefs(heard, before, 1)[0], bit)
}

// A path as a binary number, with its first bit at the top.
pub spec fn number_of(path: [Bool]) -> Int {
  opaque

  bit = path.last() else return 0
  2 * number_of(path[..path.size - 1]) + Int(bit)
}

// The decoder of one block.
pub spec data Textbook { frozen: [Bool], heard: [Int], list_size: Int }
  where is_node_size(heard.size), frozen.size == heard.size, list_size >= 1

// It decodes a full block. The positions of the bits that aren't sent are frozen, and it has no
// idea about those bits.
pub spec fn Textbook.is_for(self, frozen: [Bool], soft: [i8]) -> Bool {
  is_block_size(frozen.size)
    and soft.size == frozen.size
    and @frozen == in_full(true, frozen)
    and @heard == as_beliefs(in_full(i8(0), soft))
}

// The likelier path wins, and in a tie the smaller one.
pub spec fn Textbook.beats(self, a: [Bool], b: [Bool]) -> Bool {
  (a_metric, b_metric) = (metric(@heard, a), metric(@heard, b))
  a_metric < b_metric or (a_metric == b_metric and number_of(a) < number_of(b))
}

// The paths that are on the list once `count` positions have been decided.
pub spec fn Textbook.list(self, count: Int) -> [[Bool]] {
  opaque

  require 0 <= count <= @frozen.size
  decreases count
  claim every path in result { path.size == count }

  if count == 0 { return [[]] }
  before = @list(count - 1)
  zeros = before.map(path => path + [false])
  if @frozen[count - 1] { return zeros }
  forks = zeros + before.map(path => path + [true])
  forks.filter(path => forks.count(other => @beats(other, path)) < @list_size)
}

pub spec fn Textbook.survivors(self) -> [[Bool]] { @list(@frozen.size) }

pub spec fn Textbook.message_of(self, path: [Bool]) -> [Bool] {
  require path.size == @frozen.size

  free_positions(@frozen).map(at => path[at])
}

// A path counts if it passes its checksum, and its block is likelier than a bare carrier.
pub spec fn Textbook.accepts(self, path: [Bool]) -> Bool {
  require path.size == @frozen.size

  passes(@message_of(path)) and beats_a_carrier(@heard, polar(path))
}

// The decoder's answer is the survivor that counts, and beats each other that does.
pub spec fn Textbook.chooses(self, path: [Bool]) -> Bool {
  @survivors().has(path)
    and @accepts(path)
    and every other in @survivors() { other == path or not @accepts(other) or @beats(path, other) }
}

pub spec fn Textbook.answers(self, reading: [u8]) -> Bool {
  any path in @survivors() { @chooses(path) and @message_of(path) == message_for(reading) }
}

pub spec fn Textbook.is_lost(self) -> Bool {
  every path in @survivors() { not @accepts(path) }
}

// So `decode`'s claims leave it no choice, and nothing that it decoded earlier can matter.
pub proof fn a_block_has_one_answer(book: Textbook, a: [u8], b: [u8]) {
  require book.answers(a)
  claim not book.is_lost() and book.answers(b) == (a == b)

  if message_for(a) == message_for(b) { messages_decide_readings(a, b) }
}

pub proof fn a_carrier_is_lost(book: Textbook, soft: [i8]) {
  require book.heard == as_beliefs(in_full(i8(0), soft))
  claim book.is_lost() or (soft.any(value => value > 0) and soft.any(value => value < 0))

  if soft.any(value => value > 0) and soft.any(value => value < 0) { return }
  prove every path in book.survivors() { not book.accepts(path) } by {
    if book.accepts(path) { a_winner_needs_both_signs(in_full(i8(0), soft), polar(path)) }
  }
}

// Each soft value has the sign of the bit that was sent for this reading, whatever its size.
pub spec fn arrives_clearly(frozen: [Bool], reading: [u8], heard: [Int]) -> Bool {
  block = block_for(frozen, reading)
  free_positions(frozen).size == 8 * reading.size + 16
    and heard.size == block.size
    and every at in 0..block.size {
      if block[at] { heard[at] < 0 } else { heard[at] > 0 }
    }
}

pub proof fn a_clear_block_gives_what_was_sent(book: Textbook, frozen: [Bool], soft: [i8]) {
  require book.is_for(frozen, soft)
  claim every sent: List<u8> {
    if arrives_clearly(frozen, sent, as_beliefs(soft)) {
      not book.is_lost() and every reading: List<u8> { book.answers(reading) == (reading == sent) }
    }
  } by {
    if arrives_clearly(frozen, sent, as_beliefs(soft)) {
      without_noise_it_chooses_what_was_sent(book, frozen, soft, sent)
      prove every reading: List<u8> { book.answers(reading) == (reading == sent) } by {
        a_block_has_one_answer(book, sent, reading)
      }
    }
  }
}
