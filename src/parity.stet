// Rules out nearly every path that would fail its checksum, without reading its message.
//
// A message is linear in its block, and so is its checksum, apart from a constant. So each bit of
// the checksum is right only if a certain set of the block's bits has a certain parity.

import ./checksum { checksum, checksum_bits }
import ./code { Code }
import ./words { word_bits }

// The checksum's low byte is enough to rule out 255 in 256.
const checks = 8

pub type Parities {
  // For each word of a block, the bits that each check takes in.
  masks: List<[u32; checks]>,
  // A bit for each check whose parity should be odd.
  odd: u8,
}

pub spec fn Parities.words(self) -> Int { @masks.size }

pub fn Parities.new(code: Code) -> Parities {
  claim word_bits * result.words() == code.block_bits

  var reading = List.filled(code.reading_bytes, u8(0))
  odd = u8.wrap(checksum(reading))

  // The checks that each position is in, before the transform.
  var effects = List.filled(code.block_bits, u8(0))
  for bit in 0..8 * reading.size {
    reading[bit / 8] = 0x80 >> (bit % 8)
    effects[code.positions[bit]] = u8.wrap(checksum(reading)) ^ odd
    reading[bit / 8] = 0
  }

  for check in 0..checks {
    effects[code.positions[8 * reading.size + checksum_bits - 1 - check]] = 1 << check
  }

  // A bit that's sent counts toward each position whose number has only bits of its own.
  for level in 0..code.block_bits.trailing_zeros() {
    for at in 0..effects.size {
      if (at & (1 << level)) != 0 { effects[at] ^= effects[at - (1 << level)] }
    }
  }

  var masks = List.filled(code.block_bits / word_bits, [u32(0); checks])
  for at, effect in effects {
    for check in 0..checks {
      masks[at / word_bits][check] |= u32((effect >> check) & 1) << (word_bits - 1 - at % word_bits)
    }
  }

  Parities { masks, odd }
}

// Takes each word of a block for every lane, and returns a bit for each lane that might pass.
pub inline fn Parities.passing<lanes>(self, words: [[u32; lanes]]) -> u32 {
  require words.size == @masks.size

  var taken = [[u32(0); lanes]; checks]
  for i, word in words {
    for check in 0..checks {
      for k in 0..lanes { taken[check][k] ^= word[k] & @masks[i][check] }
    }
  }

  var found = [u32(0); lanes], passing: u32 = 0
  for check in 0..checks {
    for k in 0..lanes { found[k] |= (u32(taken[check][k].count_ones()) & 1) << check }
  }

  for k in 0..lanes {
    passing |= if found[k] == @odd { u32(1) << k } else { 0 }
  }

  passing
}
