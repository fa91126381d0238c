// Slow and obvious versions for the tests to compare with. They call nothing of the package's, and
// keep each bit in an Int.

pub fn bits_of(bytes: [u8]) -> List<Int> {
  List.filled_by(8 * bytes.size, i => Int(bytes[i / 8] >> (7 - i % 8)) % 2)
}

// CRC-16/EN-13757, by long division.
pub fn checksum_of(bits: [Int]) -> List<Int> {
  divisor = [1, 0, 0, 1, 1, 1, 1, 0, 1, 0, 1, 1, 0, 0, 1, 0, 1]
  var rest = copy bits
  rest.grow_by(16, 0)
  for at in 0..bits.size {
    if rest[at] == 0 { continue }
    for i, bit in divisor { rest[at + i] ^= bit }
  }

  rest[bits.size..].map(bit => 1 - bit)
}

// Multiplies by the polar matrix, which has a 1 wherever the row's number has all the column's
// bits.
pub fn encode(frozen: [Bool], reading: [u8]) -> List<Int> {
  message = bits_of(reading) + checksum_of(bits_of(reading))
  var block = List.filled(frozen.size, 0), used = 0
  for row, is_frozen in frozen {
    if is_frozen { continue }
    for column in 0..frozen.size {
      if (row & column) == column { block[column] ^= message[used] }
    }

    used += 1
  }

  block
}
