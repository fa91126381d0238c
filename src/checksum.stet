// The checksum that follows each reading: CRC-16/IBM-3740, also known as CCITT-FALSE.

part proofs/checksum

import ./definition { bits_of, crc, shifted_in }

must not panic

pub const checksum_bits = 16

// The register mustn't start at 0, or a reading of zeros would have a checksum of all 0s, or of all
// 1s if it's inverted, as in wireless M-Bus. Both encode to a block that's all or nearly all 0s, so
// silence or a bare carrier would often pass for that reading.
pub inline fn checksum(reading: [u8]) -> u16 {
  claim result == crc(bits_of(reading))

  var register: u16 = 0xffff, at: Size = 0
  while at + 8 <= reading.size {
    invariant at <= reading.size and register == crc(bits_of(reading)[..8 * at])

    proof eight_more_bytes(reading, at)
    register = remainder(reading.load_be64(at) ^ (u64(register) << 48))
    at += 8
  }

  if at + 4 <= reading.size {
    proof four_more_bytes(reading, at)
    register = remainder(reading.load_be32(at) ^ (u32(register) << 16))
    at += 4
  }

  for i, byte in reading[at..] {
    invariant register == crc(bits_of(reading)[..8 * (at + i)])

    proof one_more_byte(reading, at + i)
    register = remainder(u16(byte) ^ (register >> 8)) ^ (register <<% 8)
  }

  register
}

// Divides `bits`, followed by 16 zeros, by x^16 + x^12 + x^5 + 1, with no table.
//
// Read from the top, the divisor is P = 1 + y^4 + y^11 + y^16. Squaring it only doubles each
// exponent, so P^16 is 1 within 64 bits, and dividing by P is multiplying by P, P^2, P^4 and P^8.
inline fn remainder(bits: u64) -> u16 {
  var quotient = bits
  quotient ^= (quotient >> 4) ^ (quotient >> 11) ^ (quotient >> 16)
  quotient ^= (quotient >> 8) ^ (quotient >> 22) ^ (quotient >> 32)
  quotient ^= (quotient >> 16) ^ (quotient >> 44)
  quotient ^= quotient >> 32
  u16.wrap(quotient ^ (quotient <<% 5) ^ (quotient <<% 12))
}

// This is the check value in the catalog of CRCs.
expect checksum("123456789") == 0x29b1
