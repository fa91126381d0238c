// Why dividing a word at a time gives what the shift register does.

part of checksum

spec fn after_byte(register: u16, byte: u8) -> u16 {
  opaque

  remainder(u16(byte) ^ (register >> 8)) ^ (register <<% 8)
}

proof fn a_byte_is_eight_shifts(register: u16, byte: u8) {
  spec first = shifted_in(shifted_in(register, has_bit(byte, 7)), has_bit(byte, 6))
  spec second = shifted_in(shifted_in(first, has_bit(byte, 5)), has_bit(byte, 4))
  spec third = shifted_in(shifted_in(second, has_bit(byte, 3)), has_bit(byte, 2))
  spec fourth = shifted_in(shifted_in(third, has_bit(byte, 1)), has_bit(byte, 0))

  claim remainder(u16(byte) ^ (register >> 8)) ^ (register <<% 8) == fourth by bits
}

proof fn one_more_byte(reading: [u8], at: Int) {
  require 0 <= at < reading.size
  claim crc(bits_of(reading)[..8 * at + 8])
    == after_byte(crc(bits_of(reading)[..8 * at]), reading[at])

  bits = bits_of(reading)
  prove every k in 0..8 {
    crc(bits[..8 * at + k + 1]) == shifted_in(crc(bits[..8 * at + k]), has_bit(reading[at], 7 - k))
  }

  a_byte_is_eight_shifts(crc(bits[..8 * at]), reading[at])
}

// The register takes the place of the top of the next word.
proof fn four_more_bytes(reading: [u8], at: Int) {
  require 0 <= at, at + 4 <= reading.size

  spec register = crc(bits_of(reading)[..8 * at])

  claim crc(bits_of(reading)[..8 * at + 32])
    == remainder(reading.load_be32(at) ^ (u32(register) << 16))

  one_more_byte(reading, at)
  one_more_byte(reading, at + 1)
  one_more_byte(reading, at + 2)
  one_more_byte(reading, at + 3)
  word = reading.load_be32(at)
  prove reading[at] == u8.wrap(word >> 24) and reading[at + 1] == u8.wrap(word >> 16)
  prove reading[at + 2] == u8.wrap(word >> 8) and reading[at + 3] == u8.wrap(word)

  // Dividing a whole word at once leaves what four bytes would, one at a time.
  a_word_is_four_bytes(register, word)
}

spec fn after_word(register: u16, word: u32) -> u16 {
  half = after_byte(after_byte(register, u8.wrap(word >> 24)), u8.wrap(word >> 16))
  after_byte(after_byte(half, u8.wrap(word >> 8)), u8.wrap(word))
}

proof fn a_word_is_four_bytes(register: u16, word: u32) {
  claim remainder(word ^ (u32(register) << 16)) == after_word(register, word) by bits
}

proof fn eight_more_bytes(reading: [u8], at: Int) {
  require 0 <= at, at + 8 <= reading.size

  spec register = crc(bits_of(reading)[..8 * at])

  claim crc(bits_of(reading)[..8 * at + 64])
    == remainder(reading.load_be64(at) ^ (u64(register) << 48))

  four_more_bytes(reading, at)
  four_more_bytes(reading, at + 4)
  word = reading.load_be64(at)
  prove reading.load_be32(at) == u32.wrap(word >> 32)
    and reading.load_be32(at + 4) == u32.wrap(word)

  // Dividing two words at once leaves what one and then the other would.
  two_words_at_once(register, word)
}

proof fn two_words_at_once(register: u16, words: u64) {
  spec half = remainder(u32.wrap(words >> 32) ^ (u32(register) << 16))

  claim remainder(words ^ (u64(register) << 48))
    == remainder(u32.wrap(words) ^ (u32(half) << 16)) by bits
}
