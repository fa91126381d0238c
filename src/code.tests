import random
import ./design { Design }
import ./plain
import ./samples { any_code }

fn last_are_free(block_bits: Size, free: Size) -> List<Bool> {
  List.filled_by(block_bits, position => position < block_bits - free)
}

test "the encoder multiplies by the polar matrix" (seed: u32) {
  var rng = random.new(seed)
  code = any_code(edit rng, 32 << rng.below(6))
  reading = rng.bytes(code.reading_bytes)
  expect plain.bits_of(samples.block_for(code, reading)) == plain.encode(code.frozen, reading)
}

test "the encoder leaves off the bits that aren't sent, at every length" {
  var rng = random.new(1)
  for bits in 32..=1024 by 8 {
    code = any_code(edit rng, bits)
    reading = rng.bytes(code.reading_bytes)
    expect code.block_bits == bits and code.frozen.size == bits
    expect plain.bits_of(samples.block_for(code, reading)) == plain.encode(code.frozen, reading)
  }
}

test "a block's length is a multiple of 8 from 32 to 1024" {
  bits = each(0, 16, 24, 31, 201, 204, 1032, 2048)
  expect Code(List.filled(bits, false)) fails :unsupported_block(bits)
  expect "{CodeError.unsupported_block(bits)}"
    == "a block has {bits} bits, and needs a multiple of 8 from 32 to 1024"
}

test "a code has room for whole bytes and a checksum" {
  free = each(0, 16, 23, 25)
  expect Code(last_are_free(32, free)) fails :unsupported_message(free)
  expect Code(last_are_free(200, free)) fails :unsupported_message(free)
  expect Code(last_are_free(32, 24)).reading_bytes == 1
  expect Code(last_are_free(1024, 1024)).reading_bytes == 126
}

test "a reading or a block of the wrong size is refused" {
  code = Code(last_are_free(64, 32))
  var block = [u8(7); 8]
  expect code.encode("abc", edit block) fails WrongSize { expected: 2, found: 3 }
  expect code.encode("ab", edit block[..7]) fails WrongSize { expected: 8, found: 7 }
  expect code.encode("abc", edit block[..7]) fails WrongSize { expected: 2, found: 3 }
  expect block == [7; 8]
}

test "a block has room for just the bits that are sent" {
  code = Code(last_are_free(200, 80))
  var block = [u8(7); 32]
  expect code.block_bytes() == 25
  expect code.encode("00421337", edit block) fails WrongSize { expected: 25, found: 32 }
  expect block == [7; 32]
}

test "README.md's worked example is what's sent" {
  frozen = List.filled_by(40, at => at is 0..=4 | 8..=14 | 16..=18 | 24)
  expect Design { block_bits: 40, reading_bytes: 1, snr: 0.0 }.code().frozen == frozen
  expect samples.block_for(Code(frozen), [0x42]) == [0x5c, 0xb2, 0xc5, 0x81, 0xf6]
}
