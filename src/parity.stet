// Rules out nearly every path that would fail its checksum, without reading its message.
//
// A message is linear in its block, and so is its checksum, apart from a constant. So each bit of
// the checksum is right only if a certain set of the block's bits has a certain parity.

part proofs/parity

import ./checksum { checksum, checksum_bits }
import ./code { Code }
import ./definition {
  bits_of, crc, crc_is_affine, free_positions, is_node_size, message_in, passes, polar, unit, xor,
}
import ./rows { row_of }
import ./words { block_in_lane, max_block_bits, word_bits }

// The checksum's low byte is enough to rule out 255 in 256.
const checks = 8

pub type Parities {
  // For each word of a block, the bits that each check takes in.
  masks: List<[u32; checks]>,
  // A bit for each check whose parity should be odd.
  odd: u8,
  pub readonly frozen: ProofOnly<List<Bool>>,
  // The checks that each bit of a block is in.
  effects: ProofOnly<List<u8>>,
}
  claim @frozen.size == word_bits * @masks.size and @effects.size == @frozen.size
  claim @frozen.size <= max_block_bits and are_masks_of(@masks, @effects, @effects.size)
  claim admits_good_blocks(@frozen, @effects, @odd)

pub fn Parities.new(code: Code) -> Parities {
  claim result.frozen == code.full_frozen

  var reading = List.filled(code.reading_bytes, u8(0))
  odd = u8.wrap(checksum(reading))

  // The checks that each position is in, before the transform.
  spec bits = 8 * code.reading_bytes
  prove bits_of(reading) == unit(bits, -1)
  var effects = List.filled(code.full_bits, u8(0))
  for bit in 0..8 * reading.size {
    invariant has_effects(code, effects, bit, bits + 16)

    reading[bit / 8] = 0x80 >> (bit % 8)
    proof a_reading_has_one_bit(reading, bit)
    effects[code.positions[bit]] = u8.wrap(checksum(reading)) ^ odd
    reading[bit / 8] = 0
  }

  for check in 0..checks {
    invariant has_effects(code, effects, bits, bits + 16 - check)

    effects[code.positions[8 * reading.size + checksum_bits - 1 - check]] = 1 << check
  }

  // A bit that's sent counts toward each position whose number has only bits of its own.
  spec before = effects
  for level in 0..code.full_bits.trailing_zeros() {
    invariant effects == spread_up_to(before, 1 << level)

    spread(edit effects, 1 << level)
  }

  proof checks_pass_good_blocks(code, before, effects)
  Parities {
    masks: masks_of(effects),
    odd,
    frozen: proof_only(code.full_frozen),
    effects: proof_only(effects),
  }
}

fn spread(edit effects: [u8], half: Size) {
  proved require is_node_size(half), effects.size <= max_block_bits
  claim effects == spread_once(old effects, half)

  for at in 0..effects.size {
    invariant every i in 0..effects.size {
      effects[i] == if i < at { spread_once(old effects, half)[i] } else { (old effects)[i] }
    }

    proof halves_by_bits(at, half)
    if (at & half) != 0 { effects[at] ^= effects[at - half] }
  }
}

fn masks_of(effects: [u8]) -> List<[u32; checks]> {
  proved require effects.size % word_bits == 0
  claim word_bits * result.size == effects.size and are_masks_of(result, effects, effects.size)

  var masks = List.filled(effects.size / word_bits, [u32(0); checks])
  for at, effect in effects {
    invariant word_bits * masks.size == effects.size and are_masks_of(masks, effects, at)

    spec before = masks
    for check in 0..checks {
      masks[at / word_bits][check] |= u32((effect >> check) & 1) << (word_bits - 1 - at % word_bits)
    }

    proof one_more_effect(before, masks, effects, at)
  }

  masks
}

// Takes each word of a block for every lane, and returns a bit for each lane that might pass.
pub inline fn Parities.passing<lanes>(self, words: [[u32; lanes]]) -> u32 {
  require words.size == @masks.size, lanes is 4 | 8 | 16 | 32
  claim never panics

  // No path that would pass its checksum is ruled out.
  claim every k in 0..lanes {
    if passes(message_in(@frozen, block_in_lane(words, k))) { has_bit32(result, k) }
  }

  var taken = [[u32(0); lanes]; checks]
  for i, word in words {
    invariant every check in 0..checks {
      every k in 0..lanes { taken[check][k] == taken_in(@masks, words, i, check, k) }
    }

    for check in 0..checks {
      invariant every other in 0..checks {
        every k in 0..lanes {
          taken[other][k]
            == taken_in(@masks, words, if other < check { i + 1 } else { i }, other, k)
        }
      }

      taken[check] = row_of<u32, lanes>(k => taken[check][k] ^ (word[k] & @masks[i][check]))
    }
  }

  var found = [u32(0); lanes], passing: u32 = 0
  for check in 0..checks {
    invariant every k in 0..lanes {
      found[k] == u32(picked(@effects, block_in_lane(words, k))) & ((1 << check) - 1)
    }

    prove every k in 0..lanes {
      found[k] | ((u32(taken[check][k].count_ones()) & 1) << check)
        == u32(picked(@effects, block_in_lane(words, k))) & ((2 << check) - 1)
    } by {
      words_have_the_parity(@masks, @effects, words, words.size, check, k)
      one_more_check(picked(@effects, block_in_lane(words, k)), taken[check][k], check)
    }

    for k in 0..lanes { found[k] |= (u32(taken[check][k].count_ones()) & 1) << check }
  }

  prove every k in 0..lanes { found[k] == picked(@effects, block_in_lane(words, k)) }
  prove every k in 0..lanes {
    not passes(message_in(@frozen, block_in_lane(words, k))) or found[k] == @odd
  }

  for k in 0..lanes {
    passing |= if found[k] == @odd { u32(1) << k } else { 0 }
  }

  passing
}
