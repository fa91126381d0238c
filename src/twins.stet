// Tells whether a code has twins: two readings whose blocks differ only where nothing was heard.
//
// There are two ways to tell, and each looks for rows of bits that cancel out. A block takes
// whichever has fewer rows.
//
// One has a row for each unheard bit. A block's flaws are its frozen bits that aren't 0, and the
// bits of its checksum that are wrong. Turning one of its bits over always has the same effect on
// those, whatever the others are. So there are twins just if the effects of some unheard bits
// cancel out, and opposites just if they cancel the effect of turning the whole block over.
//
// The other has a row for each bit of a reading. Changing one of those always flips the same bits
// of the block. So there are twins just if some of those flips cancel out wherever a bit was heard,
// and opposites just if they add up to all of the heard bits.
//
// The bits of a full block that aren't sent only reach the positions that are frozen for them. Both
// are left out, so they cost nothing here.

part proofs/flips, proofs/twins

import masks
import ./code { Code, reads_free_positions }
import ./costs { as_beliefs, costs, same_bits }
import ./definition {
  a_block_ends_a_full_one, are_opposites, are_twins, bits_decide_bytes, bits_of, block_for,
  checksum_of, crc_is_affine, free_in_full, free_positions, full_size, has_opposites, has_twins,
  in_full, is_block_size, is_zero, message_for, placed, polar, polar_is_linear, punctured,
  punctured_is_linear, punctured_undoes_itself, the_end_of_a_transform, unit, unsent_of, xor,
}
import ./elimination { eliminate, no_rows_add_up_to_nothing, some_add_up_to, some_cancel }
import ./greedy { is_sure, no_rival }
import ./parity { a_reading_has_one_bit }
import ./rows { combine, row_of }
import ./textbook
import ./words {
  Wiring, Words, bits_in, bits_in_part, bits_in_xor, is_padded, max_block_bits, max_words,
  one_more_bit, transform, word_bits, write_bytes,
}

pub type Twins {
  // The effect of each bit of a block on its flaws.
  effects: List<Words>,
  // The effect of turning all of them over.
  turning: Words,
  // The bits of a block that each bit of a reading flips.
  flips: List<Words>,
  // Room for the rows of either kind, and for one that turns the block over.
  rows: List<Words>,
  pub readonly frozen: ProofOnly<List<Bool>>,
}
  claim @effects.size == @frozen.size and @rows.size == @frozen.size + 1
  claim are_effects(@frozen, @effects)
  claim @flips.size <= @frozen.size and are_flips(@frozen, @flips)
  claim bits_in(@turning) == effect(@frozen, same_bits(@frozen.size, true))

pub fn Twins.new(code: Code) -> Twins {
  claim result.frozen == code.frozen

  (effects, turning) = effects_of(code)
  Twins {
    effects,
    turning,
    flips: flips_of(code),
    rows: List.filled(code.block_bits + 1, [0; max_words]),
    frozen: proof_only(code.frozen),
  }
}

// Returns the effect of each bit of a block, and that of turning all of them over.
fn effects_of(code: Code) -> (List<Words>, Words) {
  claim result.0.size == code.block_bits and are_effects(code.frozen, result.0)
  claim bits_in(result.1) == effect(code.frozen, same_bits(code.block_bits, true))

  to_message = code.to_message()
  unsent = code.full_bits - code.block_bits
  proof free_in_full(code.frozen)
  blank = [u32(0); max_words]
  prove bits_in(blank)[unsent..code.full_bits] == same_bits(code.block_bits, false)

  blank_flaws = flaws_in(code, to_message, blank)
  var effects = List<Words>()
  for at in 0..code.block_bits {
    invariant effects.size == at
    invariant every i in 0..at {
      bits_in(effects[i]) == effect(code.frozen, unit(code.block_bits, i))
    }

    var block = copy blank
    block[(unsent + at) / word_bits] = 0x8000_0000 >> ((unsent + at) % word_bits)
    proof a_block_has_one_bit(block, code.full_bits, unsent + at)
    prove bits_in(block)[unsent..code.full_bits] == unit(code.block_bits, at)
    effects.push(changed_flaws(code, to_message, blank_flaws, block))
  }

  ones = row_of<u32, max_words>(k => if k < code.full_bits / word_bits { 0xffff_ffff } else { 0 })
  proof all_bits_are_set(ones, code.full_bits)
  prove bits_in(ones)[unsent..code.full_bits] == same_bits(code.block_bits, true)
  (effects, changed_flaws(code, to_message, blank_flaws, ones))
}

// Returns the effect of turning over the bits that are set in `change`, which is a full block.
fn changed_flaws(code: Code, to_message: Wiring, blank_flaws: Words, change: Words) -> Words {
  spec bits = bits_in(change)[code.full_bits - code.block_bits..code.full_bits]

  proved require reads_free_positions(to_message, code.full_frozen)
  proved require is_padded(change, code.full_bits / word_bits)
  proved require bits_in(blank_flaws) == flaws(code.frozen, same_bits(code.block_bits, false))
  claim bits_in(result) == effect(code.frozen, bits)

  found = flaws_in(code, to_message, change)
  changed = combine(found, blank_flaws, (a, b) => a ^ b)
  proof bits_in_xor(found, blank_flaws, changed)
  changed
}

// Takes a full block, and returns the flaws of the part that's sent.
fn flaws_in(code: Code, to_message: Wiring, block: Words) -> Words {
  spec bits = bits_in(block)[code.full_bits - code.block_bits..code.full_bits]

  proved require reads_free_positions(to_message, code.full_frozen)
  proved require is_padded(block, code.full_bits / word_bits)
  claim bits_in(result) == flaws(code.frozen, bits)

  count = code.full_bits / word_bits
  var path = block, reading = List.filled(code.reading_bytes, u8(0))
  transform(edit path, count)
  proof bits_in_part(block, 0, count)
  proof bits_in_part(path, 0, count)
  write_bytes(to_message.apply(path), edit reading)
  spec full = bits_in(block)[..code.full_bits]
  prove full[unsent_of(code.block_bits)..] == bits
  proof free_in_full(code.frozen)
  proof a_full_path_has_the_reading(code.frozen, full)
  prove bits_of(reading) == reading_in(code.frozen, bits)
  proper = code.place(reading)
  both = combine(path, proper, (a, b) => a ^ b)
  found = code.puncture(both)
  proof words_have_the_flaws(code.frozen, full, path, proper, both, found)
  found
}

// The reading's last bit comes first. Its first bits are the least protected, and the elimination
// starts from the last row, so this way it stops soonest if there are twins.
fn flips_of(code: Code) -> List<Words> {
  claim result.size == 8 * code.reading_bytes and are_flips(code.frozen, result)

  spec size = 8 * code.reading_bytes
  proof free_in_full(code.frozen)
  var reading = List.filled(code.reading_bytes, u8(0)), flips = List<Words>()
  prove bits_of(reading) == same_bits(size, false) by { zero_has_no_bits() }
  blank = code.block_words(reading)
  for bit in reverse 0..8 * code.reading_bytes {
    invariant reading.size == code.reading_bytes and every byte in reading { byte == 0 }
    invariant flips.size == size - bit
    invariant every i in 0..flips.size { is_flip(code.frozen, flips[i], size - 1 - i) }

    reading[bit / 8] = 0x80 >> (bit % 8)
    proof a_reading_has_one_bit(reading, bit)
    block = code.block_words(reading)
    flipped = combine(block, blank, (a, b) => a ^ b)
    proof words_have_the_flip(code.frozen, bit, block, blank, flipped)
    flips.push(flipped)
    reading[bit / 8] = 0
  }

  flips
}

pub simd fn Twins.exist(edit self, soft: [i8]) -> Bool {
  proved require soft.size == @frozen.size
  claim never panics
  claim @frozen == old @frozen and result == has_twins(@frozen, soft)

  count = @gather(soft)
  eliminate(edit @rows[..count])
}

// Returns whether there are twins or opposites.
pub simd fn Twins.exist_either_way_up(edit self, soft: [i8]) -> Bool {
  proved require soft.size == @frozen.size
  claim never panics
  claim @frozen == old @frozen
  claim result == (has_twins(@frozen, soft) or has_opposites(@frozen, soft))

  count = @gather(soft)
  eliminate(edit @rows[..count + 1])
}

// The first `count` rows cancel out just if there are twins. With the next one, which turns the
// block over, they do so just if there are twins or opposites.
spec fn Twins.has_rows_for(self, soft: [i8], count: Size) -> Bool {
  count < @rows.size
    and some_cancel(@rows[..count]) == has_twins(@frozen, soft)
    and some_cancel(@rows[..count + 1])
      == (has_twins(@frozen, soft) or has_opposites(@frozen, soft))
}

// Fills the first rows, and returns how many there are before the one that turns the block over.
// Eliminating takes time with the square of their number, so they're of the kind that has fewer.
inline fn Twins.gather(edit self, soft: [i8]) -> Size {
  proved require soft.size == @frozen.size
  claim never panics
  claim @frozen == old @frozen and @has_rows_for(soft, result)

  unheard_bits = soft.count(value => value == 0)
  if @flips.size < unheard_bits { @gather_flips(soft) } else { @gather_effects(soft) }
}

// Gathers a row for each unheard bit, with its effect.
inline fn Twins.gather_effects(edit self, soft: [i8]) -> Size {
  proved require soft.size == @frozen.size
  claim never panics
  claim @frozen == old @frozen and @has_rows_for(soft, result)

  var count: Size = 0
  for word in 0..soft.size / word_bits {
    // There's a row for each unheard bit before this word.
    invariant are_gathered(@rows, count, @effects, soft, word_bits * word)

    start = word_bits * word
    values = soft[start..][..word_bits]
    var zeros = u64(masks.bitmask_x32(k => values[k] == 0))
    spec var from = 0
    while zeros != 0 {
      decreases word_bits - from
      invariant 0 <= from <= word_bits and are_gathered(@rows, count, @effects, soft, start + from)
      invariant every k in 0..64 {
        has_bit(zeros, k) == (from <= k < word_bits and values[k] == 0)
      }

      bit = masks.first_set_bit(zeros)
      proof heard_bits_add_no_rows(@effects, soft, start + from, start + bit)
      @rows[count] = @effects[start + bit]
      count += 1
      zeros = masks.clear_first_set_bit(zeros)
      spec from = bit + 1
    }

    proof heard_bits_add_no_rows(@effects, soft, start + from, start + word_bits)
  }

  for at in soft.size - soft.size % word_bits..soft.size {
    invariant are_gathered(@rows, count, @effects, soft, at)

    if soft[at] != 0 { continue }
    @rows[count] = @effects[at]
    count += 1
  }

  @rows[count] = @turning
  proof twins_cancel(@frozen, @effects, soft)
  proof twins_or_opposites_cancel(@frozen, @effects, @turning, soft)
  count
}

// Gathers a row for each bit of a reading, with those of its flips that were heard.
inline fn Twins.gather_flips(edit self, soft: [i8]) -> Size {
  proved require soft.size == @frozen.size
  claim never panics
  claim @frozen == old @frozen and @has_rows_for(soft, result)

  heard = heard_bits(soft)
  for i, flip in @flips { @rows[i] = combine(flip, heard, (a, b) => a & b) }
  @rows[@flips.size] = heard
  proof heard_flips_cancel(@frozen, @flips, soft, heard, @rows[..@flips.size])
  @flips.size
}

// A 1 for each soft value that isn't 0.
inline fn heard_bits(soft: [i8]) -> Words {
  require soft.size <= max_block_bits
  claim bits_in(result) == heard_part(soft, same_bits(soft.size, true))

  var padded = [i8(0); max_block_bits], heard = [u32(0); max_words]
  padded[..soft.size].copy_from(soft)
  for word in 0..soft.size.ceil_div(word_bits) {
    invariant every i in 0..max_words {
      every k in 0..word_bits {
        has_bit32(heard[i], 31 - k) == (i < word and padded[word_bits * i + k] != 0)
      }
    }

    values = padded[word_bits * word..][..word_bits]
    heard[word] = masks.bitmask_x32(k => values[31 - k] != 0)
  }

  heard
}
