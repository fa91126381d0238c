import ./plain

test "the checksum is the remainder of a long division" (reading: List<u8>) {
  expect plain.bits_of(checksum(reading).be_bytes()) == plain.checksum_of(plain.bits_of(reading))
}
