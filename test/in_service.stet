// Meters in the ground can't be changed, so this list and these fingerprints have to stay as they
// are.

import codec
import polar { BlockBits, Channel, Code, Decoder, Design, Lost }
import random
import sha256
import /harness/checks { ensure }

// A 1 for each position that isn't frozen.
fn free_in_hex(code: Code) -> Text {
  var bytes = List.filled(code.block_bytes(), u8(0))
  for at, is_frozen in code.frozen { bytes[at / 8] |= u8(not is_frozen) << (7 - at % 8) }
  codec.hex(bytes)
}

// Covers a design, the blocks of the code that its list rebuilds, and the answers to those blocks.
// They're heard from well below the design's signal to above it, and some have a dropout.
fn fingerprint(block_bits: BlockBits) -> Text {
  design = Design { block_bits, reading_bytes: block_bits / 32, snr: -3.0 }
  code = Code(design.code().frozen)
  var rng = random.new(1), decoder = Decoder<8>(code)
  var block = List.filled(code.block_bytes(), u8(0)), soft = List.filled(block_bits, i8(0))
  var reading = List.filled(code.reading_bytes, u8(0))
  var record = code.frozen.map(is_frozen => u8(is_frozen))
  for seed in 0..5000 {
    code.encode(rng.bytes(code.reading_bytes), edit block)
    record.extend(block)
    var channel = Channel(-7.0 + 10.0 * rng.float(), seed)
    channel.send(block, edit soft)
    if rng.chance(0.25) {
      for edit value in soft[rng.below(block_bits)..] { value = 0 }
    }

    decoder.decode(soft, edit reading) catch Lost(_) {
      record.extend("lost")
      continue
    }

    record.extend(reading)
  }

  codec.hex(sha256.sha256(record)[..8])
}

fn main() {
  meter = Design { block_bits: 256, reading_bytes: 8, snr: -3.0 }.code()
  stored = "0000000000000001000000010001077f000000070017177f01171fff7fffffff"
  ensure(free_in_hex(meter) == stored, "a design gives the code that meters already have")

  in_service = [
    (32, "44add47166dd3e27"),
    (64, "f230251f76e5ea62"),
    (128, "d6112dfd48925dfb"),
    (256, "c73332ae3e791ed1"),
    (512, "b800d5173ac7b24f"),
    (1024, "28f9d29070e323d4"),
  ]

  for (block_bits, expected) in in_service {
    found = fingerprint(block_bits)
    Console.print("{block_bits} bits: {found}")
    ensure(found == expected, "a code in service keeps its design, its blocks and its answers")
  }
}
