// The algebra of the polar transform.

part of definition

pub proof fn polar_is_linear(a: [Bool], b: [Bool]) {
  require a.size == b.size, is_node_size(a.size)
  decreases a.size
  claim polar(xor(a, b)) == xor(polar(a), polar(b))

  if a.size == 1 { return }

  half = a.size / 2
  prove xor(a, b)[..half] == xor(a[..half], b[..half])
  prove xor(a, b)[half..] == xor(a[half..], b[half..])
  polar_is_linear(a[..half], b[..half])
  polar_is_linear(a[half..], b[half..])
}

// The halves can as well be mixed before they're transformed.
pub proof fn polar_mixes_first(a: [Bool], b: [Bool]) {
  require a.size == b.size, is_node_size(a.size)
  claim polar(a + b) == polar(xor(a, b)) + polar(b)

  polar_is_linear(a, b)
}

pub proof fn polar_undoes_itself(bits: [Bool]) {
  require is_node_size(bits.size)
  decreases bits.size
  claim polar(polar(bits)) == bits

  if bits.size == 1 { return }
  (a, b) = (bits[..bits.size / 2], bits[bits.size / 2..])
  polar_mixes_first(xor(polar(a), polar(b)), polar(b))
  polar_undoes_itself(a)
  polar_undoes_itself(b)
}

pub spec fn is_zero(bits: [Bool]) -> Bool {
  every i in 0..bits.size { not bits[i] }
}

pub proof fn polar_keeps_zeros(bits: [Bool]) {
  require is_node_size(bits.size), is_zero(bits)
  claim polar(bits) == bits
}

// A short block can be transformed as the start of a longer one.
pub proof fn polar_ignores_padding(bits: [Bool], size: Int) {
  require is_node_size(bits.size), is_node_size(size), size <= bits.size, is_zero(bits[size..])
  decreases bits.size
  claim polar(bits) == polar(bits[..size]) + bits[size..]

  if size == bits.size { return }

  (a, b) = (bits[..bits.size / 2], bits[bits.size / 2..])
  polar_keeps_zeros(b)
  polar_ignores_padding(a, size)
}

// One scale of the transform, on a whole block.
pub spec fn mixed(bits: [Bool], half: Int) -> [Bool] {
  opaque

  require half >= 1
  claim result.size == bits.size
  claim every at in 0..bits.size {
    result[at]
      == (bits[at] != (at % (2 * half) < half and at + half < bits.size and bits[at + half]))
  }

  range_list(0, bits.size).map(at => {
    bits[at] != (at % (2 * half) < half and at + half < bits.size and bits[at + half])
  })
}

// All the scales up to runs of `size`.
pub spec fn mixed_up_to(bits: [Bool], size: Int) -> [Bool] {
  opaque

  decreases size
  claim result.size == bits.size

  if size <= 1 { bits } else { mixed(mixed_up_to(bits, size / 2), size / 2) }
}

pub proof fn scales_make_the_transform(bits: [Bool], start: Int, size: Int) {
  require is_node_size(size), 0 <= start, start + size <= bits.size, start % size == 0
  decreases size
  claim mixed_up_to(bits, size)[start..start + size] == polar(bits[start..start + size])

  if size == 1 { return }
  half = size / 2
  scales_make_the_transform(bits, start, half)
  scales_make_the_transform(bits, start + half, half)
  prove bits[start..start + size][half..] == bits[start + half..start + half + half]
  prove every at in start..start + size { at % (2 * half) == at - start }
}

pub proof fn bits_of_parts(bytes: [u8], at: Int) {
  require 0 <= at <= bytes.size
  claim bits_of(bytes[..at]) == bits_of(bytes)[..8 * at]
  claim bits_of(bytes[at..]) == bits_of(bytes)[8 * at..]
}

pub proof fn bits_decide_bytes(a: [u8], b: [u8]) {
  require bits_of(a) == bits_of(b)
  claim a == b

  prove every i in 0..a.size { a[i] == b[i] } by {
    prove every k in 0..8 { has_bit(a[i], k) == bits_of(a)[8 * i + 7 - k] }
  }
}

// A message passes just if its last two bytes are the checksum of the others.
pub proof fn passes_as_bytes(bytes: [u8]) {
  spec end = bytes.size - 2

  require bytes.size >= 2

  claim passes(bits_of(bytes)) == (256 * bytes[end] + bytes[end + 1] == crc(bits_of(bytes[..end])))
  claim if passes(bits_of(bytes)) { bits_of(bytes) == message_for(bytes[..end]) }

  bits_of_parts(bytes, end)
  checksum = crc(bits_of(bytes[..end]))
  ending = [u8.wrap(checksum >> 8), u8.wrap(checksum)]
  if passes(bits_of(bytes)) { bits_decide_bytes(bytes[end..], ending) }
}

pub proof fn halves_are_nodes(start: Int, size: Int) {
  require is_node(start, size), size >= 2
  claim is_node(start, size / 2) and is_node(start + size / 2, size / 2)
}

// Larger nodes don't change within a smaller one.
pub proof fn inside_a_node(start: Int, size: Int, at: Int, larger: Int) {
  require is_node(start, size),
    start <= at < start + size,
    is_node_size(larger) or larger == 2048,
    larger >= size
  claim at % larger == start % larger + (at - start) by { cases size, larger }
}

// Only the bit at `at` is set, if there is one.
pub spec fn unit(size: Int, at: Int) -> [Bool] {
  opaque

  require size >= 0
  claim result.size == size and every i in 0..size { result[i] == (i == at) }

  range_list(0, size).map(i => i == at)
}

pub proof fn crc_is_affine(a: [Bool], b: [Bool], c: [Bool], all: [Bool]) {
  require a.size == all.size, b.size == all.size, c.size == all.size
  require every i in 0..all.size { all[i] == ((a[i] != b[i]) != c[i]) }
  decreases all.size
  claim crc(all) == crc(a) ^ crc(b) ^ crc(c)

  if all.size == 0 { return }
  last = all.size - 1
  crc_is_affine(a[..last], b[..last], c[..last], all[..last])
  a_shift_is_affine(crc(a[..last]), crc(b[..last]), crc(c[..last]), a[last], b[last], c[last])
}

proof fn a_shift_is_affine(a: u16, b: u16, c: u16, x: Bool, y: Bool, z: Bool) {
  claim shifted_in(a ^ b ^ c, (x != y) != z)
    == shifted_in(a, x) ^ shifted_in(b, y) ^ shifted_in(c, z) by bits
}
