// The checksum that follows each reading: CRC-16/IBM-3740, also known as CCITT-FALSE.

import crc { HighCrc }

must not panic

pub const checksum_bits = 16

const tables = HighCrc.of(0x1021, checksum_bits)

// The register mustn't start at 0, or a reading of zeros would have a checksum of all 0s, or of all
// 1s if it's inverted, as in wireless M-Bus. Both encode to a block that's all or nearly all 0s, so
// silence or a bare carrier would often pass for that reading.
pub fn checksum(reading: [u8]) -> u16 { u16.wrap(tables.update_raw(0xffff, reading)) }

// This is the check value in the catalog of CRCs.
expect checksum("123456789") == 0x29b1
