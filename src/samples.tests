// Codes and blocks for the tests.

import random { Rng }
import ./channel { Channel, Decibels }
import ./code { Code }

// Any positions may be frozen, so most of these codes are poor ones that no design would choose.
pub fn any_code(edit rng: Rng, block_bits: Size) -> Code {
  message_bits = 8 * rng.between(3, block_bits / 8)
  var frozen = List.filled_by(block_bits, position => position >= message_bits)
  rng.shuffle(edit frozen)
  Code(frozen)
}

pub fn block_for(code: Code, reading: [u8]) -> List<u8> {
  var block = List.filled(code.block_bytes(), u8(0xa5))
  code.encode(reading, edit block)
  block
}

pub fn soft_for(code: Code, reading: [u8], snr: Decibels, seed: Int) -> List<i8> {
  var channel = Channel(snr, seed), soft = List.filled(code.block_bits, i8(0))
  channel.send(block_for(code, reading), edit soft)
  soft
}
