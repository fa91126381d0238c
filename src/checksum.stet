// The checksum that follows each reading: CRC-16/EN-13757, which wireless M-Bus meters also use.

import crc { HighCrc }

must not panic

pub const checksum_bits = 16

const tables = HighCrc.of(0x3d65, checksum_bits)

// The register is inverted at the end, so a message of nothing but zeros never passes. That matters
// because it's the message that a decoder finds in silence.
pub fn checksum(reading: [u8]) -> u16 { ~u16.wrap(tables.update_raw(0, reading)) }

// This is the check value in the catalog of CRCs.
expect checksum("123456789") == 0xc2b7
