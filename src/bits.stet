// Bits that are packed into bytes, with the first bit in the top of the first byte.

must not panic

pub fn bit_at(bytes: [u8], position: Size) -> u8 {
  require position < 8 * bytes.size
  claim result <= 1

  (bytes[position / 8] >> (7 - position % 8)) & 1
}

expect bit_at([0x80, 0x01], each(0, 15)) == 1
expect bit_at([0x80, 0x01], each(1..15)) == 0
