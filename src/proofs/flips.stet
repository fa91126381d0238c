// Why a code has twins just if the flips of some of a reading's bits cancel out where they're
// heard.

part of twins

spec fn reading_bits(frozen: [Bool]) -> Int { free_positions(frozen).size - 16 }

spec fn encoded(frozen: [Bool], bits: [Bool]) -> [Bool] {
  punctured(placed(frozen, with_checksum(bits)))
}

// The bits of a block that flip when those of `change` are changed in its reading.
spec fn flips_for(frozen: [Bool], change: [Bool]) -> [Bool] {
  opaque

  claim result.size == frozen.size

  xor(encoded(frozen, change), encoded(frozen, same_bits(change.size, false)))
}

spec fn is_flip(frozen: [Bool], row: Words, bit: Int) -> Bool {
  opaque

  is_code(frozen)
    and bits_in(row)[..frozen.size] == flips_for(frozen, unit(reading_bits(frozen), bit))
}

spec fn are_flips(frozen: [Bool], flips: [Words]) -> Bool {
  opaque

  is_code(frozen)
    and flips.size == reading_bits(frozen)
    and every i in 0..flips.size { is_flip(frozen, flips[i], flips.size - 1 - i) }
}

proof fn words_have_the_flip(frozen: [Bool], bit: Int, block: Words, blank: Words, row: Words) {
  spec size = reading_bits(frozen)

  require is_code(frozen)
  require bits_in(block)[..frozen.size] == encoded(frozen, unit(size, bit))
  require bits_in(blank)[..frozen.size] == encoded(frozen, same_bits(size, false))
  require every k in 0..max_words { row[k] == block[k] ^ blank[k] }

  claim is_flip(frozen, row, bit)

  bits_in_xor(block, blank, row)
}

// Flips add up.

proof fn two_blocks_differ_by_flips(frozen: [Bool], a: [Bool], b: [Bool]) {
  require is_code(frozen), a.size == reading_bits(frozen), b.size == a.size
  claim xor(encoded(frozen, a), encoded(frozen, b)) == flips_for(frozen, xor(a, b))

  blank = same_bits(a.size, false)
  prove xor(xor(a, b), blank) == xor(a, b)
  messages_are_affine(a, b, blank)
  (x, y, z) = (with_checksum(a), with_checksum(b), with_checksum(blank))
  placing_is_linear(frozen, x, y)
  placing_is_linear(frozen, xor(x, y), z)
  punctured_is_linear(placed(frozen, x), placed(frozen, y))
  punctured_is_linear(placed(frozen, xor(x, y)), placed(frozen, z))
  unfold flips_for(frozen, xor(a, b))
}

// This is padded with 0s to fill a row.
spec fn heard_part(soft: [i8], bits: [Bool]) -> [Bool] {
  opaque

  require bits.size == soft.size
  claim result.size == max_block_bits
  claim every at in 0..max_block_bits {
    result[at] == (at < soft.size and soft[at] != 0 and bits[at])
  }

  range_list(0, max_block_bits).map(at => at < soft.size and soft[at] != 0 and bits[at])
}

spec fn heard_flips(frozen: [Bool], soft: [i8], change: [Bool]) -> [Bool] {
  require soft.size == frozen.size

  heard_part(soft, flips_for(frozen, change))
}

proof fn flips_add_up(frozen: [Bool], soft: [i8], a: [Bool], b: [Bool]) {
  require is_code(frozen),
    soft.size == frozen.size,
    a.size == reading_bits(frozen),
    b.size == a.size
  claim heard_flips(frozen, soft, xor(a, b))
    == xor(heard_flips(frozen, soft, a), heard_flips(frozen, soft, b))

  two_blocks_differ_by_flips(frozen, a, b)
}

// The rows add up to the heard flips of every change to a reading, and to nothing else.

spec fn is_masked(flip: Words, heard: Words, row: Words) -> Bool {
  opaque

  every k in 0..max_words { row[k] == flip[k] & heard[k] }
}

spec fn are_heard_flips(frozen: [Bool], soft: [i8], rows: [Words]) -> Bool {
  is_code(frozen)
    and soft.size == frozen.size
    and rows.size == reading_bits(frozen)
    and every i in 0..rows.size {
      bits_in(rows[i]) == heard_flips(frozen, soft, unit(rows.size, rows.size - 1 - i))
    }
}

proof fn masking_keeps_the_heard_part(soft: [i8], flip: Words, heard: Words, row: Words) {
  require soft.size <= max_block_bits, is_masked(flip, heard, row)
  require bits_in(heard) == heard_part(soft, same_bits(soft.size, true))
  claim bits_in(row) == heard_part(soft, bits_in(flip)[..soft.size])

  prove every at in 0..max_block_bits {
    bits_in(row)[at] == (bits_in(flip)[at] and bits_in(heard)[at])
  }
}

// It changes some bits of a reading, and they're all among the last `count`.
spec fn changes_the_end(change: [Bool], count: Int) -> Bool {
  not is_zero(change)
    and every bit in 0..change.size { not change[bit] or bit >= change.size - count }
}

proof fn a_change_is_a_sum(frozen: [Bool], soft: [i8], rows: [Words], count: Int, change: [Bool]) {
  require are_heard_flips(frozen, soft, rows), 0 <= count <= rows.size
  require change.size == rows.size, changes_the_end(change, count)
  decreases count
  claim some_add_up_to(rows[..count], heard_flips(frozen, soft, change))

  (last, bit) = (count - 1, unit(rows.size, rows.size - count))
  if not change[rows.size - count] {
    a_change_is_a_sum(frozen, soft, rows, last, change)
  } else if is_zero(xor(change, bit)) {
    // The last row is the whole sum.
    prove change == bit
  } else {
    a_change_is_a_sum(frozen, soft, rows, last, xor(change, bit))
    flips_add_up(frozen, soft, change, bit)
  }
}

// A change to a reading that has these heard flips.
spec fn change_with(
  frozen: [Bool],
  soft: [i8],
  rows: [Words],
  count: Int,
  total: [Bool],
) -> [Bool] {
  opaque

  require are_heard_flips(frozen, soft, rows), 0 <= count <= rows.size
  require total.size == max_block_bits, some_add_up_to(rows[..count], total)
  decreases count
  claim result.size == rows.size and changes_the_end(result, count)
  claim heard_flips(frozen, soft, result) == total

  proof no_rows_add_up_to_nothing(rows[..0], total)

  (last, bit) = (count - 1, unit(rows.size, rows.size - count))
  if some_add_up_to(rows[..last], total) { return change_with(frozen, soft, rows, last, total) }
  prove rows[..count] == rows[..last] + [rows[last]]
  proof one_more_row(rows[..last], rows[last], total)
  prove bits_in(rows[last]) == heard_flips(frozen, soft, bit)
  prove bit[rows.size - count]
  if heard_flips(frozen, soft, bit) == total { return bit }
  rest = change_with(frozen, soft, rows, last, xor(total, heard_flips(frozen, soft, bit)))
  proof flips_add_up(frozen, soft, rest, bit)
  prove xor(rest, bit)[rows.size - count]
  xor(rest, bit)
}

// Twins differ by a change that flips none of the heard bits, and opposites by one that flips all.

proof fn two_readings_differ_by_a_sum(frozen: [Bool], soft: [i8], rows: [Words], a: [u8], b: [u8]) {
  require are_heard_flips(frozen, soft, rows), 8 * a.size == rows.size, b.size == a.size, a != b
  claim some_add_up_to(rows, heard_part(soft, xor(block_for(frozen, a), block_for(frozen, b))))

  change = xor(bits_of(a), bits_of(b))
  if is_zero(change) { bits_decide_bytes(a, b) }
  two_blocks_differ_by_flips(frozen, bits_of(a), bits_of(b))
  a_change_is_a_sum(frozen, soft, rows, rows.size, change)
}

// Two readings whose blocks differ at just these heard bits.
spec fn readings_with(frozen: [Bool], soft: [i8], rows: [Words], total: [Bool]) -> ([u8], [u8]) {
  opaque

  require are_heard_flips(frozen, soft, rows),
    total.size == max_block_bits,
    some_add_up_to(rows, total)
  claim result.0 != result.1 and 8 * result.0.size == rows.size and 8 * result.1.size == rows.size
  claim every at in 0..soft.size {
    soft[at] == 0
      or total[at] == (block_for(frozen, result.0)[at] != block_for(frozen, result.1)[at])
  }

  prove rows[..rows.size] == rows

  change = change_with(frozen, soft, rows, rows.size, total)
  (a, b) = (bytes_of(change), bytes_of(same_bits(rows.size, false)))
  prove flips_for(frozen, change) == xor(block_for(frozen, a), block_for(frozen, b)) by {
    unfold flips_for(frozen, change)
  }

  (a, b)
}

proof fn twins_flip_nothing(frozen: [Bool], soft: [i8], rows: [Words]) {
  require are_heard_flips(frozen, soft, rows)
  claim has_twins(frozen, soft) == some_cancel(rows)

  zeros = same_bits(max_block_bits, false)
  if some_cancel(rows) {
    (a, b) = readings_with(frozen, soft, rows, zeros)
    prove are_twins(frozen, soft, a, b)
    return
  }

  prove every a: List<u8> {
    every b: List<u8> { not are_twins(frozen, soft, a, b) }
  } by {
    if are_twins(frozen, soft, a, b) {
      two_readings_differ_by_a_sum(frozen, soft, rows, a, b)
      prove heard_part(soft, xor(block_for(frozen, a), block_for(frozen, b))) == zeros
    }
  }
}

// If nothing was heard, a reading is its own opposite.
proof fn opposites_flip_everything(frozen: [Bool], soft: [i8], rows: [Words]) {
  spec heard = heard_part(soft, same_bits(soft.size, true))

  require are_heard_flips(frozen, soft, rows)

  claim has_opposites(frozen, soft)
    == (heard == same_bits(max_block_bits, false) or some_add_up_to(rows, heard))

  if heard == same_bits(max_block_bits, false) {
    a = repeated_byte(0, rows.size / 8)
    prove every at in 0..soft.size { not heard[at] and soft[at] == 0 }
    prove are_opposites(frozen, soft, a, a)
    return
  }

  if some_add_up_to(rows, heard) {
    (a, b) = readings_with(frozen, soft, rows, heard)
    prove are_opposites(frozen, soft, a, b)
    return
  }

  prove every a: List<u8> {
    every b: List<u8> { not are_opposites(frozen, soft, a, b) }
  } by {
    if are_opposites(frozen, soft, a, b) {
      prove heard_part(soft, xor(block_for(frozen, a), block_for(frozen, b))) == heard
      if a != b { two_readings_differ_by_a_sum(frozen, soft, rows, a, b) }
    }
  }
}

proof fn heard_flips_cancel(
  frozen: [Bool],
  flips: [Words],
  soft: [i8],
  heard: Words,
  rows: [Words],
) {
  require are_flips(frozen, flips), soft.size == frozen.size, rows.size == flips.size
  require bits_in(heard) == heard_part(soft, same_bits(soft.size, true))
  require every i in 0..rows.size { is_masked(flips[i], heard, rows[i]) }
  claim some_cancel(rows) == has_twins(frozen, soft)
  claim some_cancel(rows + [heard]) == (has_twins(frozen, soft) or has_opposites(frozen, soft))

  prove every i in 0..rows.size {
    bits_in(rows[i]) == heard_flips(frozen, soft, unit(rows.size, rows.size - 1 - i))
  } by {
    masking_keeps_the_heard_part(soft, flips[i], heard, rows[i])
  }

  twins_flip_nothing(frozen, soft, rows)
  opposites_flip_everything(frozen, soft, rows)
}
