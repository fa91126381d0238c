// What the package computes, a bit at a time. Claims are stated in these words, and none of this is
// compiled.

// A byte's top bit comes first.
pub spec fn bits_of(bytes: [u8]) -> [Bool] {
  opaque

  claim result.size == 8 * bytes.size
  claim every at in 0..8 * bytes.size { result[at] == has_bit(bytes[at / 8], 7 - at % 8) }

  range_list(0, 8 * bytes.size).map(at => has_bit(bytes[at / 8], 7 - at % 8))
}

// CRC-16/IBM-3740, as a shift register.
pub spec fn crc(bits: [Bool]) -> u16 {
  last = bits.last() else return 0xffff
  shifted_in(crc(bits[..bits.size - 1]), last)
}

pub spec fn shifted_in(register: u16, bit: Bool) -> u16 {
  (register <<% 1) ^ (if (register >= 0x8000) != bit { 0x1021 } else { 0 })
}
