import random
import ./plain
import ./samples { any_code }

test "a block passes just if the low byte of its checksum is right" (seed: u32) {
  var rng = random.new(seed)
  code = any_code(edit rng, 32 << rng.below(5))
  reading = plain.bits_of(rng.bytes(code.reading_bytes))
  right = reading + plain.checksum_of(reading)

  // The lanes have the right message, and mistakes in the checksum's two bytes and in the reading.
  var messages = List.filled(4, right), words = List.filled(code.block_bits / 32, [u32(0); 4])
  messages[1][reading.size + rng.below(8)] ^= 1
  messages[2][reading.size + 8 + rng.below(8)] ^= 1
  messages[3][rng.below(reading.size)] ^= 1
  for lane, message in messages {
    for at, bit in plain.block_of(code.frozen, message) {
      words[at / 32][lane] |= u32(bit) << (31 - at % 32)
    }
  }

  by_chance = plain.checksum_of(messages[3][..reading.size])[8..] == right[reading.size + 8..]
  expect Parities(code).passing(words) == if by_chance { 0b1011 } else { 0b0011 }
}
