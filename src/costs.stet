// What it means for a block to be likely, and why a decoder can find that out a half at a time. As
// in definition.stet, none of this is compiled.

part proofs/costs

import ./definition {
  is_node_size, is_zero, polar, polar_keeps_zeros, polar_mixes_first, polar_undoes_itself, xor,
}

// A block that a meter could send, if it weren't for the checksum.
pub spec fn is_codeword(frozen: [Bool], block: [Bool]) -> Bool {
  opaque

  block.size == frozen.size and every at in 0..frozen.size { not (frozen[at] and polar(block)[at]) }
}

// The total size of the beliefs that a block contradicts. The lower it is, the likelier the block.
pub spec fn cost(beliefs: [Int], block: [Bool]) -> Int {
  opaque

  require block.size == beliefs.size

  costs(beliefs, block).sum()
}

pub spec fn costs(beliefs: [Int], block: [Bool]) -> [Int] {
  opaque

  require block.size == beliefs.size
  claim result.size == beliefs.size
  claim every i in 0..beliefs.size { result[i] == cost_of(beliefs[i], block[i]) }

  range_list(0, beliefs.size).map(i => cost_of(beliefs[i], block[i]))
}

pub spec fn cost_of(belief: Int, bit: Bool) -> Int {
  max(if bit { belief } else { -belief }, 0)
}

pub spec fn magnitude(belief: Int) -> Int { max(belief, -belief) }

pub spec fn magnitudes(beliefs: [Int]) -> [Int] {
  opaque

  claim result.size == beliefs.size
  claim every i in 0..beliefs.size { result[i] == magnitude(beliefs[i]) }

  beliefs.map(belief => magnitude(belief))
}

// The total size of all the beliefs.
pub spec fn weight(beliefs: [Int]) -> Int { magnitudes(beliefs).sum() }

// A block is likelier than a bare carrier, whichever way up that's heard.
pub spec fn beats_a_carrier(beliefs: [Int], block: [Bool]) -> Bool {
  opaque

  require block.size == beliefs.size

  cost(beliefs, block) < cost(beliefs, same_bits(block.size, false))
    and cost(beliefs, block) < cost(beliefs, same_bits(block.size, true))
}

// Every codeword but `block` costs at least `least`.
pub spec fn others_cost(frozen: [Bool], beliefs: [Int], block: [Bool], least: Int) -> Bool {
  opaque

  every other: List<Bool> { other_costs(frozen, beliefs, block, least, other) }
}

pub spec fn other_costs(
  frozen: [Bool],
  beliefs: [Int],
  block: [Bool],
  least: Int,
  other: [Bool],
) -> Bool {
  other.size != beliefs.size
    or not is_codeword(frozen, other)
    or other == block
    or cost(beliefs, other) >= least
}

// The bits as they're believed to be.
pub spec fn signs(beliefs: [Int]) -> [Bool] {
  opaque

  claim result.size == beliefs.size and every i in 0..beliefs.size { result[i] == (beliefs[i] < 0) }

  beliefs.map(belief => belief < 0)
}

pub spec fn as_beliefs(soft: [i8]) -> [Int] {
  opaque

  claim result.size == soft.size and every i in 0..soft.size { result[i] == soft[i] }

  soft.map(value => Int(value))
}

// A node's encoding, from those of its halves.
pub spec fn whole(left: [Bool], right: [Bool]) -> [Bool] {
  opaque

  require left.size == right.size
  claim result.size == 2 * left.size
  claim every i in 0..2 * left.size {
    result[i] == if i < left.size { left[i] != right[i] } else { right[i - left.size] }
  }

  xor(left, right) + right
}

pub spec fn first_half(block: [Bool]) -> [Bool] {
  opaque

  claim result.size == block.size / 2
  claim every i in 0..block.size / 2 { result[i] == (block[i] != block[block.size / 2 + i]) }

  xor(block[..block.size / 2], block[block.size / 2..])
}

// The beliefs about a node's left half, by min-sum.
pub spec fn left_beliefs(beliefs: [Int]) -> [Int] {
  opaque

  claim result.size == beliefs.size / 2
  claim every i in 0..beliefs.size / 2 {
    result[i] == left_belief(beliefs[i], beliefs[beliefs.size / 2 + i])
  }

  range_list(0, beliefs.size / 2).map(i => left_belief(beliefs[i], beliefs[beliefs.size / 2 + i]))
}

pub spec fn left_belief(a: Int, b: Int) -> Int {
  weaker = min(magnitude(a), magnitude(b))
  if (a < 0) != (b < 0) { -weaker } else { weaker }
}

// The beliefs about its right half, once the left one has been decided.
pub spec fn right_beliefs(beliefs: [Int], left: [Bool]) -> [Int] {
  opaque

  require beliefs.size == 2 * left.size
  claim result.size == left.size
  claim every i in 0..left.size {
    result[i] == right_belief(beliefs[i], beliefs[left.size + i], left[i])
  }

  range_list(0, left.size).map(i => right_belief(beliefs[i], beliefs[left.size + i], left[i]))
}

pub spec fn right_belief(a: Int, b: Int, left: Bool) -> Int {
  if left { b - a } else { b + a }
}

// No belief is larger than `limit`.
pub spec fn is_bounded(beliefs: [Int], limit: Int) -> Bool {
  every i in 0..beliefs.size { -limit <= beliefs[i] <= limit }
}
