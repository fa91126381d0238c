// Codes and blocks for the tests.

import codec
import random { Rng }
import ./channel { Channel, Decibels }
import ./code { BlockBits, Code }
import ./design { Design }
import ./way_up { WayUp }

// The design in README.md's first example.
pub const meter = Design { block_bits: 256, reading_bytes: 8, snr: -3.0 }

// The same reading in 25 bytes, so that the block is punctured.
pub const frame = Design { block_bits: 200, reading_bytes: 8, snr: -2.0 }

// These two have readings whose blocks are close together.
pub const short = Design { block_bits: 64, reading_bytes: 2, snr: -1.0 }
pub const dense = Design { block_bits: 256, reading_bytes: 18, snr: 0.0 }

pub fn from_hex(hex: Str) -> List<u8> { codec.from_hex(hex) else panic("it's hex") }

// Any positions may be frozen, so most of these codes are poor ones that no design would choose.
pub fn any_code(edit rng: Rng, block_bits: Size) -> Code {
  message_bits = 8 * rng.between(3, block_bits / 8)
  var frozen = List.filled_by(block_bits, position => position >= message_bits)
  rng.shuffle(edit frozen)
  Code(frozen)
}

// A few trials give a code with long frozen runs, and some positions that are out of their order.
pub fn designed_code(edit rng: Rng, block_bits: BlockBits) -> Code {
  reading_bytes = rng.between(1, block_bits / 16)
  Design { block_bits, reading_bytes, snr: -3.0, trials: 20, seed: rng.below(1000) }.code()
}

pub fn block_for(code: Code, reading: [u8]) -> List<u8> {
  var block = List.filled(code.block_bytes(), u8(0xa5))
  code.encode(reading, edit block)
  block
}

pub fn soft_for(code: Code, reading: [u8], snr: Decibels, seed: Int) -> List<i8> {
  var channel = Channel(snr, seed), soft = List.filled(code.block_bits, i8(0))
  channel.send(block_for(code, reading), edit soft)
  soft
}

// A reading's block with no noise, in which every value has this size.
pub fn noiseless(code: Code, reading: [u8], way_up: WayUp = :upright, size: i8 = 32) -> List<i8> {
  zero = if way_up is :upright { size } else { -size }
  soft_for(code, reading, F64.infinity(), 0).map(value => value.sign() * zero)
}

// A noiseless block that has 0 at some positions.
pub fn partly_heard(code: Code, reading: [u8], is_unheard: fn(Int) -> Bool) -> List<i8> {
  var soft = noiseless(code, reading)
  for at, edit value in soft {
    if is_unheard(at) { value = 0 }
  }

  soft
}

// Either kind of code, with a block of any power of two up to `max_bits`.
pub fn drawn_code(edit rng: Rng, max_bits: BlockBits) -> Code {
  bits = 32 << rng.between(0, max_bits.trailing_zeros() - 5)
  if rng.chance(0.75) { designed_code(edit rng, bits) } else { any_code(edit rng, bits) }
}

// Either kind of code, with a block that's between two powers of two, and shorter than `max_bits`.
pub fn punctured_code(edit rng: Rng, max_bits: BlockBits) -> Code {
  below = 32 << rng.between(0, max_bits.trailing_zeros() - 6)
  bits = below + 8 * rng.between(1, below / 8 - 1)
  if rng.chance(0.75) { designed_code(edit rng, bits) } else { any_code(edit rng, bits) }
}

// Faint values make paths tie at most forks, and extreme ones make the largest sums. A marginal
// block is about as weak as its code can bear, so that a small slip changes what's decoded. A
// coarse one is that with few levels, and a clipped one is that with too much gain. A patchy one is
// noisy, and has a dropout that may take out just some of its bits.
pub type Signal =
  | clean
  | noisy
  | buried
  | faint
  | extreme
  | silent
  | marginal
  | coarse
  | clipped
  | patchy

fn marginal_soft(edit rng: Rng, code: Code, reading: [u8]) -> List<i8> {
  rate = F64(code.positions.size) / F64(code.block_bits)
  shannon_limit = 10.0 * ((F64(4).pow(rate) - 1.0) / 2.0).log10()
  soft_for(code, reading, shannon_limit + 1.0 + 5.0 * rng.float(), rng.below(1 << 32))
}

fn patchy_soft(edit rng: Rng, code: Code, reading: [u8]) -> List<i8> {
  var soft = soft_for(code, reading, 6.0, rng.below(1 << 32))
  length = rng.between(1, code.block_bits - 8 * code.reading_bytes)
  start = rng.between(0, code.block_bits - length)
  share_unheard = min(2.0 * rng.float(), 1.0)
  for edit value in soft[start..start + length] {
    if rng.chance(share_unheard) { value = 0 }
  }

  soft
}

pub fn soft_values(edit rng: Rng, signal: Signal, code: Code) -> List<i8> {
  reading = rng.bytes(code.reading_bytes)
  match signal {
    :clean => noiseless(code, reading)
    :noisy => soft_for(code, reading, 3.0, rng.below(1 << 32))
    :buried => soft_for(code, reading, -4.0, rng.below(1 << 32))
    :faint => soft_for(code, reading, 0.0, rng.below(1 << 32)).map(value => value / 16)
    :extreme => List.filled_by(code.block_bits, _ => if rng.chance(0.9) { i8(-128) } else { 127 })
    :silent => List.filled(code.block_bits, i8(0))
    :marginal => marginal_soft(edit rng, code, reading)
    :coarse => marginal_soft(edit rng, code, reading).map(value => value / 12)
    :clipped => {
      marginal_soft(edit rng, code, reading).map(value => i8((8 * Int(value)).clamp(-128, 127)))
    }
    :patchy => patchy_soft(edit rng, code, reading)
  }
}
