// A punctured transform has the same algebra as a full one.

part of definition

pub spec fn is_block_size(size: Int) -> Bool { 32 <= size <= 1024 }

// Each bit of the transform depends only on the bits from its own on.
pub proof fn polar_looks_ahead(a: [Bool], b: [Bool], from: Int) {
  require is_node_size(a.size), b.size == a.size, from >= 0
  require every at in from..a.size { a[at] == b[at] }
  decreases a.size
  claim every at in from..a.size { polar(a)[at] == polar(b)[at] }

  if a.size == 1 { return }
  half = a.size / 2
  polar_looks_ahead(a[..half], b[..half], from)
  polar_looks_ahead(a[half..], b[half..], max(from - half, 0))
}

// So it makes no difference what's at the positions of the bits that aren't sent.
pub proof fn the_end_of_a_transform(full: [Bool], size: Int) {
  spec unsent = unsent_of(size)

  require is_block_size(size), full.size == full_size(size)

  claim polar(full)[unsent..] == punctured(full[unsent..])

  polar_looks_ahead(full, in_full(false, full[unsent..]), unsent)
}

pub proof fn punctured_undoes_itself(bits: [Bool]) {
  require is_block_size(bits.size)
  claim punctured(punctured(bits)) == bits

  the_end_of_a_transform(polar(in_full(false, bits)), bits.size)
  polar_undoes_itself(in_full(false, bits))
}

pub proof fn punctured_is_linear(a: [Bool], b: [Bool]) {
  require is_block_size(a.size), b.size == a.size
  claim punctured(xor(a, b)) == xor(punctured(a), punctured(b))

  polar_is_linear(in_full(false, a), in_full(false, b))
}

pub proof fn punctured_keeps_zeros(bits: [Bool]) {
  require is_block_size(bits.size), is_zero(bits)
  claim punctured(bits) == bits

  punctured_is_linear(bits, bits)
}

// The meters that were made before blocks could be punctured send what they always did.
pub proof fn a_power_of_two_is_sent_whole(frozen: [Bool], reading: [u8]) {
  require frozen.size is 32 | 64 | 128 | 256 | 512 | 1024
  claim in_full(true, frozen) == frozen
  claim block_for(frozen, reading) == polar(placed(frozen, message_for(reading)))
}

proof fn free_up_to(frozen: [Bool], count: Int) {
  spec (full, unsent) = (in_full(true, frozen), unsent_of(frozen.size))

  require 0 <= count <= frozen.size
  decreases count

  claim range_list(0, unsent + count).filter(at => not full[at])
    == range_list(0, count).filter(at => not frozen[at]).map(at => unsent + at)

  if count > 0 { free_up_to(frozen, count - 1) }
}

// A full block has the same free positions, further along.
pub proof fn free_in_full(frozen: [Bool]) {
  spec (free, full_free) = (free_positions(frozen), free_positions(in_full(true, frozen)))

  claim full_free.size == free.size
  claim every i in 0..free.size { full_free[i] == unsent_of(frozen.size) + free[i] }

  free_up_to(frozen, frozen.size)
}

pub proof fn placed_in_full(frozen: [Bool], message: [Bool]) {
  claim placed(in_full(true, frozen), message) == in_full(false, placed(frozen, message))

  free_in_full(frozen)
}

pub proof fn a_block_ends_a_full_one(frozen: [Bool], reading: [u8]) {
  claim block_for(frozen, reading)
    == polar(placed(in_full(true, frozen), message_for(reading)))[unsent_of(frozen.size)..]

  placed_in_full(frozen, message_for(reading))
}
