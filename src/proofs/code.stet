// Why the last word of a reading has its checksum after it.

part of code

proof fn ending_has_the_checksum(rest: u64, check: u16, size: Int) {
  spec ending = rest.swap_bytes() | (u64(check) << (48 - 8 * size))

  require 0 <= size <= 3, every k in 0..8 { k < size or u8.wrap(rest >> (8 * k)) == 0 }

  claim every k in 0..3 {
    k >= size or u8.wrap(ending >> (56 - 8 * k)) == u8.wrap(rest >> (8 * k))
  } by bits

  claim u8.wrap(ending >> (56 - 8 * size)) == u8.wrap(check >> 8) by bits
  claim u8.wrap(ending >> (48 - 8 * size)) == u8.wrap(check) by bits
}
