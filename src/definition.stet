// What the package computes, a bit at a time. Claims are stated in these words, and none of this is
// compiled.

part proofs/definition, proofs/punctured

// A byte's top bit comes first.
pub spec fn bits_of(bytes: [u8]) -> [Bool] {
  opaque

  claim result.size == 8 * bytes.size
  claim every at in 0..8 * bytes.size { result[at] == has_bit(bytes[at / 8], 7 - at % 8) }

  range_list(0, 8 * bytes.size).map(at => has_bit(bytes[at / 8], 7 - at % 8))
}

// CRC-16/IBM-3740, as a shift register.
pub spec fn crc(bits: [Bool]) -> u16 {
  last = bits.last() else return 0xffff
  shifted_in(crc(bits[..bits.size - 1]), last)
}

pub spec fn shifted_in(register: u16, bit: Bool) -> u16 {
  (register <<% 1) ^ (if (register >= 0x8000) != bit { 0x1021 } else { 0 })
}

// The checksum's high byte comes first.
pub spec fn checksum_of(bits: [Bool]) -> [Bool] {
  bits_of([u8.wrap(crc(bits) >> 8), u8.wrap(crc(bits))])
}

// A message is a reading and then its checksum.
pub spec fn message_for(reading: [u8]) -> [Bool] {
  bits_of(reading) + checksum_of(bits_of(reading))
}

pub spec fn passes(message: [Bool]) -> Bool {
  end = message.size - 16
  end >= 0 and message[end..] == checksum_of(message[..end])
}

pub spec fn free_positions(frozen: [Bool]) -> [Int] {
  claim every at in result { 0 <= at < frozen.size and not frozen[at] }
  claim every j in 0..result.size {
    every i in 0..j { result[i] < result[j] }
  }

  range_list(0, frozen.size).filter(at => not frozen[at])
}

// A message's bits go in the free positions, in order, and the frozen ones are 0.
pub spec fn placed(frozen: [Bool], message: [Bool]) -> [Bool] {
  opaque

  claim result.size == frozen.size
  claim every at in 0..frozen.size { result[at] == is_placed(frozen, message, at) }

  range_list(0, frozen.size).map(at => is_placed(frozen, message, at))
}

spec fn is_placed(frozen: [Bool], message: [Bool], at: Int) -> Bool {
  free = free_positions(frozen)
  any i in 0..min(free.size, message.size) { free[i] == at and message[i] }
}

// The bits that a meter sends.
pub spec fn block_for(frozen: [Bool], reading: [u8]) -> [Bool] {
  punctured(placed(frozen, message_for(reading)))
}

// A block is the end of a full block, whose size is the next power of two.
pub spec fn full_size(size: Int) -> Int {
  match size {
    ..=32 => 32
    33..=64 => 64
    65..=128 => 128
    129..=256 => 256
    257..=512 => 512
    else => max(size, 1024)
  }
}

pub spec fn unsent_of(size: Int) -> Int { full_size(size) - size }

// Takes an item for each bit of a block, and puts `filler` before them for each that isn't sent.
pub spec fn in_full<T: Exact>(filler: T, items: [T]) -> [T] {
  opaque

  claim result.size == full_size(items.size) and result[unsent_of(items.size)..] == items
  claim every at in 0..result.size {
    result[at]
      == if at < unsent_of(items.size) { filler } else { items[at - unsent_of(items.size)] }
  }

  range_list(0, unsent_of(items.size)).map(_ => filler) + items
}

// The bits are transformed as a full block that starts with 0s, and then its start is left off.
pub spec fn punctured(bits: [Bool]) -> [Bool] {
  opaque

  claim result.size == bits.size

  polar(in_full(false, bits))[unsent_of(bits.size)..]
}

// Twins are different readings whose blocks differ only where the soft value is 0.
pub spec fn are_twins(frozen: [Bool], soft: [i8], a: [u8], b: [u8]) -> Bool {
  opaque

  a != b
    and a.size == b.size
    and free_positions(frozen).size == 8 * a.size + 16
    and soft.size == frozen.size
    and every at in 0..soft.size {
      soft[at] == 0 or block_for(frozen, a)[at] == block_for(frozen, b)[at]
    }
}

pub spec fn has_twins(frozen: [Bool], soft: [i8]) -> Bool {
  opaque

  any a: List<u8> {
    any b: List<u8> { are_twins(frozen, soft, a, b) }
  }
}

// Opposites are readings whose blocks differ wherever the soft value isn't 0. So one of them sounds
// upside down just as the other does upright.
pub spec fn are_opposites(frozen: [Bool], soft: [i8], a: [u8], b: [u8]) -> Bool {
  opaque

  a.size == b.size
    and free_positions(frozen).size == 8 * a.size + 16
    and soft.size == frozen.size
    and every at in 0..soft.size {
      soft[at] == 0 or block_for(frozen, a)[at] != block_for(frozen, b)[at]
    }
}

pub spec fn has_opposites(frozen: [Bool], soft: [i8]) -> Bool {
  opaque

  any a: List<u8> {
    any b: List<u8> { are_opposites(frozen, soft, a, b) }
  }
}

// The transform is its own inverse, so this is the message that a block encodes.
pub spec fn message_in(frozen: [Bool], block: [Bool]) -> [Bool] {
  opaque

  require block.size == frozen.size
  claim result.size == free_positions(frozen).size
  claim every i in 0..result.size { result[i] == polar(block)[free_positions(frozen)[i]] }

  free_positions(frozen).map(at => polar(block)[at])
}

// The polar transform: each half is transformed, and then (a, b) become (a xor b, b).
pub spec fn polar(bits: [Bool]) -> [Bool] {
  opaque

  decreases bits.size
  claim result.size == bits.size

  if bits.size <= 1 { return bits }
  half = bits.size / 2
  xor(polar(bits[..half]), polar(bits[half..])) + polar(bits[half..])
}

pub spec fn xor(a: [Bool], b: [Bool]) -> [Bool] {
  opaque

  require a.size <= b.size
  claim result.size == a.size
  claim every i in 0..a.size { result[i] == (a[i] != b[i]) }

  range_list(0, a.size).map(i => a[i] != b[i])
}

// The sizes that a block can be halved to.
pub spec fn is_node_size(size: Int) -> Bool {
  size is 1 | 2 | 4 | 8 | 16 | 32 | 64 | 128 | 256 | 512 | 1024
}

// A block is a binary tree whose leaves are its positions. A node of it has such a start and size.
pub spec fn is_node(start: Int, size: Int) -> Bool {
  is_node_size(size) and start >= 0 and start % size == 0
}
