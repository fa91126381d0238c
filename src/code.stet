// A polar code, which a meter and its receiver have to agree on, and its encoder.
//
// A message is a reading and then its checksum. Its bits go, in order, in the positions of a block
// that aren't frozen, and the frozen ones are 0. The polar transform of that is what's sent.
//
// The transform needs a power of two, so any other block is punctured: it's the end of a full block
// whose first positions are frozen, and whose first bits aren't sent. Each bit of the transform
// depends only on the positions from its own on, so the bits that are sent always decide the
// message, whichever of the block's own positions are frozen.

part proofs/code

import cpu/simd512
import ./checksum { checksum, checksum_bits }
import ./definition {
  bits_of, block_for, free_positions, full_size, in_full, is_zero, message_for, placed,
}
import ./words {
  Wiring, Words, bits_in, bits_in_part, byte_in, bytes_have_the_bits, is_padded, max_block_bits,
  max_words, transform, word_bits, write_bytes,
}

must not panic

// The shortest block is the first that has room for a byte and its checksum.
pub const min_block_bits = 32

pub type BlockBits = Int where min_block_bits <= it <= max_block_bits and it % 8 == 0

// The length of a full block.
pub type FullBits = Int where min_block_bits <= it <= max_block_bits and it.is_power_of_two()

pub fn full_bits_for(block_bits: BlockBits) -> FullBits {
  claim result == full_size(block_bits)

  1 << (block_bits - 1).bit_width()
}

pub type CodeError = unsupported_block(Int) | unsupported_message(Int)

pub CodeError is Shown {
  fn text(self) -> Text {
    match self {
      :unsupported_block(bits) => "a block has {bits} bits, and needs a multiple of 8 from {min_block_bits} to {max_block_bits}"
      :unsupported_message(bits) => "a message has {bits} bits with its checksum, and needs 3 or more whole bytes that fit a block"
    }
  }
}

// A reading or a buffer isn't the size that the code calls for.
pub data WrongSize { expected: Size, found: Size }

pub WrongSize is Shown {
  fn text(self) -> Text { "expected a size of {@expected}, and found {@found}" }
}

pub fn check_size(expected: Size, found: Size) fails WrongSize {
  claim fails == (found != expected)

  if found != expected { fail WrongSize { expected, found } }
}

pub type Code {
  pub readonly block_bits: BlockBits,
  pub readonly reading_bytes: Size,
  // Whether each position of a block is frozen. Passing this to `Code.new` rebuilds the code.
  pub readonly frozen: List<Bool>,
  internal readonly full_bits: FullBits,
  internal readonly full_frozen: List<Bool>,
  // The position of each bit of a message, in the full block.
  internal readonly positions: List<u16>,
  // Takes a whole message's bits to those positions.
  to_positions: Wiring,
  // Takes the end of a full block to the front.
  to_block: Wiring,
}
  claim @frozen.size == @block_bits and @full_bits == full_size(@block_bits)
  claim @full_frozen == in_full(true, @frozen)
  claim @reading_bytes >= 1 and @positions.size == 8 * @reading_bytes + checksum_bits
  claim @positions.size == @frozen.count(is_frozen => not is_frozen)
  claim every position in @positions { position < @full_bits and not @full_frozen[position] }
  claim @positions.size == free_positions(@full_frozen).size
  claim every bit, position in @positions { position == free_positions(@full_frozen)[bit] }
  // No two bits of a message share a position.
  claim every i in 1..@positions.size { @positions[i - 1] < @positions[i] }
  // Each bit of a message is wired to its position, and nothing else is wired.
  claim every bit in 0..max_block_bits {
    every at in 0..max_block_bits {
      @to_positions.connects(bit, at) == (bit < @positions.size and @positions[bit] == at)
    }
  }

  claim every at in 0..max_block_bits {
    every bit in 0..max_block_bits {
      @to_block.connects(at, bit) == (bit < @block_bits and at == @full_bits - @block_bits + bit)
    }
  }

// Makes the code that has these frozen positions. The others decide the size of a reading.
pub fn Code.new(frozen: [Bool]) -> Code fails CodeError {
  spec free = frozen.count(is_frozen => not is_frozen)

  claim succeeds
    == (32 <= frozen.size <= 1024 and frozen.size % 8 == 0 and free >= 24 and free % 8 == 0)
  claim if succeeds {
    result.frozen == frozen and 8 * result.reading_bytes + 16 == free
  }

  block_bits = BlockBits.of(frozen.size) else fail :unsupported_block(frozen.size)
  full_bits = full_bits_for(block_bits)
  unsent = full_bits - block_bits
  var full_frozen = List.filled(unsent, true), positions = List<u16>()
  full_frozen.extend(frozen)
  prove full_frozen == in_full(true, frozen)
  proof definition.free_in_full(frozen)
  prove free_positions(frozen).size == frozen.count(is_frozen => not is_frozen)
  for position, is_frozen in full_frozen {
    invariant positions.map(at => Int(at))
      == range_list(0, position).filter(at => not full_frozen[at])

    if not is_frozen { positions.push(u16(position)) }
  }

  reading_bits = positions.size - checksum_bits
  if reading_bits < 8 or reading_bits % 8 != 0 { fail :unsupported_message(positions.size) }
  to_positions = Wiring(List.filled_by(positions.size, bit => (u16(bit), positions[bit])))
  to_block = Wiring(List.filled_by(block_bits, bit => (u16(unsent + bit), u16(bit))))
  Code {
    block_bits,
    reading_bytes: reading_bits / 8,
    frozen,
    full_bits,
    full_frozen,
    positions,
    to_positions,
    to_block,
  }
}

pub fn Code.block_bytes(self) -> Size { @block_bits / 8 }

pub spec fn reads_free_positions(wiring: Wiring, frozen: [Bool]) -> Bool {
  free = free_positions(frozen)
  every at in 0..max_block_bits {
    every bit in 0..max_block_bits {
      wiring.connects(at, bit) == (bit < free.size and free[bit] == at)
    }
  }
}

// Takes the bits at a full block's free positions back to a message.
internal fn Code.to_message(self) -> Wiring {
  claim reads_free_positions(result, @full_frozen)

  Wiring(List.filled_by(@positions.size, bit => (@positions[bit], u16(bit))))
}

// Fills `block` with the bits to send. The first of them is the top bit of the first byte.
pub simd fn Code.encode(self, reading: [u8], edit block: [u8]) fails WrongSize {
  claim never allocates
  claim never panics
  claim terminates
  claim succeeds == (reading.size == @reading_bytes and 8 * block.size == @block_bits)
  claim if fails { block == old block }
  claim if succeeds { bits_of(block) == block_for(@frozen, reading) }

  check_size(@reading_bytes, reading.size)
  check_size(@block_bytes(), block.size)
  simd512.enable()
  write_bytes(@block_words(reading), edit block)
}

// The bits to send are the first of these.
internal inline fn Code.block_words(self, reading: [u8]) -> Words {
  proved require reading.size == @reading_bytes
  claim bits_in(result)[..@block_bits] == block_for(@frozen, reading)

  var words = @place(reading)
  proof bits_in_part(words, 0, @full_bits / word_bits)
  transform(edit words, @full_bits / word_bits)
  proof definition.a_block_ends_a_full_one(@frozen, reading)
  if @block_bits < @full_bits { words = @puncture(words) }
  words
}

// Leaves off the bits of a full block that aren't sent.
internal inline fn Code.puncture(self, full: Words) -> Words {
  claim bits_in(result)[..@block_bits] == bits_in(full)[@full_bits - @block_bits..@full_bits]
  claim is_zero(bits_in(result)[@block_bits..])

  @to_block.apply(full)
}

// Puts a reading and its checksum at a full block's free positions.
internal inline fn Code.place(self, reading: [u8]) -> Words {
  proved require reading.size == @reading_bytes
  claim bits_in(result)[..@full_bits] == placed(@full_frozen, message_for(reading))
  claim is_padded(result, @full_bits / word_bits)

  words = @to_positions.apply(message_of(reading))
  prove is_zero(bits_in(words)[@full_bits..])
  words
}

inline fn message_of(reading: [u8]) -> Words {
  require reading.size <= max_block_bits / 8 - 2
  claim bits_in(result)[..8 * reading.size + checksum_bits] == message_for(reading)

  var message = [u32(0); max_words]
  whole = reading.size / 4
  for i in 0..whole { message[i] = reading.load_be32(4 * i) }

  // What's left of the reading is followed by its checksum, which may cross into another word.
  rest = reading[4 * whole..]
  ending = rest.load_le64_padded().swap_bytes() | (u64(checksum(reading)) << (48 - 8 * rest.size))
  message[whole] = u32(ending >> 32)
  if rest.size == 3 { message[whole + 1] = u32.wrap(ending) }
  spec check = checksum(reading)
  spec bytes = reading + [u8.wrap(check >> 8), u8.wrap(check)]
  proof ending_has_the_checksum(rest.load_le64_padded(), check, rest.size)
  prove every k in 0..rest.size + 2 { bytes[4 * whole + k] == u8.wrap(ending >> (56 - 8 * k)) }
  prove every k in 0..rest.size + 2 {
    byte_in(message, 4 * whole + k) == u8.wrap(ending >> (56 - 8 * k))
  }

  proof bytes_have_the_bits(message, bytes)
  message
}
