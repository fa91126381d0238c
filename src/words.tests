import random
import ./plain

fn bits_in(words: Words, bytes: Size) -> List<Int> {
  var written = List.filled(bytes, u8(0xa5))
  write_bytes(words, edit written)
  plain.bits_of(written)
}

test "each wire takes its bit, and the other positions are 0" (seed: u32, words: Words) {
  var rng = random.new(seed), targets = List.filled_by(max_block_bits, position => u16(position))
  rng.shuffle(edit targets)
  wires = targets[..rng.below(200)].map(to => (u16(rng.below(max_block_bits)), to))
  before = bits_in(words, 128)
  var expected = List.filled(max_block_bits, 0)
  for (from, to) in wires { expected[to] = before[from] }
  expect bits_in(Wiring(wires).apply(words), 128) == expected
}

test "any number of bytes can be written" {
  var words = [u32(0); max_words]
  for i, edit word in words { word = 0x0001_0203 + 0x0404_0404 * u32(i) }
  size = each(0..=128)
  expect bits_in(words, size) == plain.bits_of(List.filled_by(size, i => u8(i)))
}
