import ./plain

test "the checksum is the remainder of a long division" (reading: List<u8>) {
  expect plain.bits_of(checksum(reading).be_bytes()) == plain.checksum_of(plain.bits_of(reading))
}

test "the checksum is that of a long division, for every size of reading" {
  reading = List.filled_by(each(0..=126), i => u8(i * i * 37 % 251))
  expect plain.bits_of(checksum(reading).be_bytes()) == plain.checksum_of(plain.bits_of(reading))
}
