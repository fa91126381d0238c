// Why a code has twins just if the effects of some unheard bits cancel out.

part of twins

spec fn is_code(frozen: [Bool]) -> Bool {
  free = free_positions(frozen).size
  is_block_size(frozen.size) and 16 <= free <= frozen.size and free % 8 == 0
}

spec fn reading_in(frozen: [Bool], block: [Bool]) -> [Bool] {
  require is_code(frozen), block.size == frozen.size

  free_positions(frozen).map(at => punctured(block)[at])[..free_positions(frozen).size - 16]
}

// What a block's path would be, if a meter had sent the reading that's in it.
spec fn proper_path(frozen: [Bool], block: [Bool]) -> [Bool] {
  require is_code(frozen), block.size == frozen.size

  placed(frozen, with_checksum(reading_in(frozen, block)))
}

spec fn with_checksum(bits: [Bool]) -> [Bool] { bits + checksum_of(bits) }

// These are padded with 0s to fill a row.
spec fn flaws(frozen: [Bool], block: [Bool]) -> [Bool] {
  opaque

  require is_code(frozen), block.size == frozen.size
  claim result.size == max_block_bits

  xor(punctured(block), proper_path(frozen, block)) + same_bits(max_block_bits - block.size, false)
}

// The flaws that come or go when the bits of `change` are turned over.
spec fn effect(frozen: [Bool], change: [Bool]) -> [Bool] {
  opaque

  require is_code(frozen), change.size == frozen.size
  claim result.size == max_block_bits

  xor(flaws(frozen, change), flaws(frozen, same_bits(frozen.size, false)))
}

spec fn are_effects(frozen: [Bool], effects: [Words]) -> Bool {
  opaque

  is_code(frozen) and effects.size == frozen.size and every at in 0..frozen.size {
    bits_in(effects[at]) == effect(frozen, unit(frozen.size, at))
  }
}

proof fn a_block_has_one_bit(block: Words, size: Int, at: Int) {
  require 0 <= at < size <= max_block_bits
  require every i in 0..max_words {
    block[i] == if i == at / 32 { 0x8000_0000 >> (at % 32) } else { 0 }
  }

  claim bits_in(block)[..size] == unit(size, at)

  one_more_bit(0, at % 32)
}

proof fn all_bits_are_set(block: Words, size: Int) {
  require 0 <= size <= max_block_bits,
    size % 32 == 0,
    every i in 0..size / 32 { block[i] == 0xffff_ffff }
  claim every at in 0..size { bits_in(block)[at] }
}

proof fn a_full_path_has_the_reading(frozen: [Bool], full: [Bool]) {
  spec size = free_positions(frozen).size - 16

  require is_code(frozen), full.size == full_size(frozen.size)

  claim free_positions(in_full(true, frozen)).size == size + 16
  claim every i in 0..size {
    reading_in(frozen, full[unsent_of(frozen.size)..])[i]
      == polar(full)[free_positions(in_full(true, frozen))[i]]
  }

  free_in_full(frozen)
  the_end_of_a_transform(full, frozen.size)
}

proof fn words_have_the_flaws(
  frozen: [Bool],
  full: [Bool],
  path: Words,
  proper: Words,
  both: Words,
  found: Words,
) {
  spec (size, unsent) = (full.size, unsent_of(frozen.size))
  spec block = full[unsent..]

  require is_code(frozen), full.size == full_size(frozen.size)
  require bits_in(path)[..size] == polar(full)
  require bits_in(proper)[..size]
    == placed(in_full(true, frozen), with_checksum(reading_in(frozen, block)))
  require every k in 0..max_words { both[k] == path[k] ^ proper[k] }
  require bits_in(found)[..frozen.size] == bits_in(both)[unsent..size]
  require is_zero(bits_in(found)[frozen.size..])

  claim bits_in(found) == flaws(frozen, block)

  bits_in_xor(path, proper, both)
  the_end_of_a_transform(full, frozen.size)
  definition.placed_in_full(frozen, with_checksum(reading_in(frozen, block)))
}

// Effects add up.

proof fn a_message_is_in_its_place(frozen: [Bool], message: [Bool]) {
  spec free = free_positions(frozen)

  require message.size == free.size

  claim every i in 0..free.size { placed(frozen, message)[free[i]] == message[i] }
}

proof fn placing_is_linear(frozen: [Bool], a: [Bool], b: [Bool]) {
  require a.size == free_positions(frozen).size, b.size == a.size
  claim placed(frozen, xor(a, b)) == xor(placed(frozen, a), placed(frozen, b))
}

proof fn messages_are_affine(a: [Bool], b: [Bool], c: [Bool]) {
  spec all = xor(xor(a, b), c)

  require a.size == b.size, b.size == c.size

  claim with_checksum(all) == xor(xor(with_checksum(a), with_checksum(b)), with_checksum(c))

  crc_is_affine(a, b, c, all)
  prove checksum_of(all) == xor(xor(checksum_of(a), checksum_of(b)), checksum_of(c))
}

proof fn a_change_has_its_effect(frozen: [Bool], block: [Bool], change: [Bool]) {
  require is_code(frozen), block.size == frozen.size, change.size == frozen.size
  claim flaws(frozen, xor(block, change)) == xor(flaws(frozen, block), effect(frozen, change))

  (blank, changed) = (same_bits(frozen.size, false), xor(block, change))
  punctured_is_linear(block, change)
  definition.punctured_keeps_zeros(blank)
  (a, b, c) = (reading_in(frozen, block), reading_in(frozen, change), reading_in(frozen, blank))
  prove reading_in(frozen, changed) == xor(xor(a, b), c)
  messages_are_affine(a, b, c)
  placing_is_linear(frozen, with_checksum(a), with_checksum(b))
  placing_is_linear(frozen, xor(with_checksum(a), with_checksum(b)), with_checksum(c))
  prove proper_path(frozen, changed)
    == xor(xor(proper_path(frozen, block), proper_path(frozen, change)), proper_path(frozen, blank))
  unfold effect(frozen, change)
  unfold flaws(frozen, block)
  unfold flaws(frozen, change)
  unfold flaws(frozen, blank)
  unfold flaws(frozen, changed)
}

proof fn effects_add_up(frozen: [Bool], a: [Bool], b: [Bool]) {
  require is_code(frozen), a.size == frozen.size, b.size == frozen.size
  claim effect(frozen, xor(a, b)) == xor(effect(frozen, a), effect(frozen, b))

  a_change_has_its_effect(frozen, a, b)
}

// The blocks with no flaws are those that meters send.

proof fn a_sent_block_is_flawless(frozen: [Bool], reading: [u8]) {
  spec block = block_for(frozen, reading)

  require is_code(frozen), free_positions(frozen).size == 8 * reading.size + 16

  claim reading_in(frozen, block) == bits_of(reading)
  claim flaws(frozen, block) == same_bits(max_block_bits, false)

  punctured_undoes_itself(placed(frozen, message_for(reading)))
  a_message_is_in_its_place(frozen, message_for(reading))
}

spec fn byte_of(bits: [Bool]) -> u8 {
  opaque

  require bits.size <= 8
  decreases bits.size
  claim every k in 0..bits.size { has_bit(result, bits.size - 1 - k) == bits[k] }

  last = bits.last() else return 0
  before = byte_of(bits[..bits.size - 1])
  proof a_bit_is_shifted_in(before, last)
  (before <<% 1) | u8(last)
}

proof fn a_bit_is_shifted_in(byte: u8, bit: Bool) {
  claim every k in 0..8 {
    has_bit((byte <<% 1) | u8(bit), k) == if k == 0 { bit } else { has_bit(byte, k - 1) }
  } by bits
}

spec fn bytes_of(bits: [Bool]) -> [u8] {
  opaque

  require bits.size % 8 == 0
  claim 8 * result.size == bits.size and bits_of(result) == bits

  bytes = range_list(0, bits.size / 8).map(i => byte_of(bits[8 * i..8 * i + 8]))
  prove every at in 0..bits.size { bits_of(bytes)[at] == bits[at] } by {
    prove bits[8 * (at / 8)..8 * (at / 8) + 8][at % 8] == bits[at]
  }

  bytes
}

proof fn a_flawless_block_is_sent(frozen: [Bool], block: [Bool]) {
  require is_code(frozen),
    block.size == frozen.size,
    flaws(frozen, block) == same_bits(max_block_bits, false)
  claim block == block_for(frozen, bytes_of(reading_in(frozen, block)))

  prove punctured(block) == proper_path(frozen, block)

  punctured_undoes_itself(block)
}

// The unheard bits' effects add up to those of the changes that nobody would hear.

// The effects of the unheard bits before `end`.
spec fn unheard(effects: [Words], soft: [i8], end: Int) -> [Words] {
  require effects.size == soft.size, 0 <= end <= soft.size

  if end == 0 { return [] }
  before = unheard(effects, soft, end - 1)
  if soft[end - 1] == 0 { before + [effects[end - 1]] } else { before }
}

spec fn are_gathered(rows: [Words], count: Int, effects: [Words], soft: [i8], end: Int) -> Bool {
  rows.size == soft.size + 1
    and effects.size == soft.size
    and 0 <= count <= end <= soft.size
    and rows[..count] == unheard(effects, soft, end)
}

proof fn heard_bits_add_no_rows(effects: [Words], soft: [i8], from: Int, end: Int) {
  require effects.size == soft.size, 0 <= from <= end <= soft.size
  require every at in from..end { soft[at] != 0 }
  decreases end
  claim unheard(effects, soft, end) == unheard(effects, soft, from)

  if end > from { heard_bits_add_no_rows(effects, soft, from, end - 1) }
}

// It turns some bits over, and they're all unheard and before `end`.
spec fn is_hidden(change: [Bool], soft: [i8], end: Int) -> Bool {
  change.size == soft.size
    and not is_zero(change)
    and every at in 0..soft.size { not change[at] or (at < end and soft[at] == 0) }
}

proof fn one_more_row(rows: [Words], row: Words, total: [Bool]) {
  require total.size == max_block_bits
  claim some_add_up_to(rows + [row], total)
    == (bits_in(row) == total
      or some_add_up_to(rows, total)
      or some_add_up_to(rows, xor(total, bits_in(row))))
}

proof fn a_hidden_change_is_a_sum(
  frozen: [Bool],
  effects: [Words],
  soft: [i8],
  end: Int,
  change: [Bool],
) {
  require is_code(frozen),
    are_effects(frozen, effects),
    effects.size == frozen.size,
    soft.size == frozen.size
  require 0 <= end <= soft.size, is_hidden(change, soft, end)
  decreases end
  claim some_add_up_to(unheard(effects, soft, end), effect(frozen, change))

  at = end - 1
  bit = unit(soft.size, at)
  if not change[at] {
    a_hidden_change_is_a_sum(frozen, effects, soft, at, change)
  } else if is_zero(xor(change, bit)) {
    // The last row is the whole sum.
    prove change == bit
  } else {
    a_hidden_change_is_a_sum(frozen, effects, soft, at, xor(change, bit))
    effects_add_up(frozen, change, bit)
  }
}

// A hidden change that has this effect.
spec fn change_for(
  frozen: [Bool],
  effects: [Words],
  soft: [i8],
  end: Int,
  total: [Bool],
) -> [Bool] {
  opaque

  require is_code(frozen),
    are_effects(frozen, effects),
    effects.size == frozen.size,
    soft.size == frozen.size
  require 0 <= end <= soft.size,
    total.size == max_block_bits,
    some_add_up_to(unheard(effects, soft, end), total)
  decreases end
  claim is_hidden(result, soft, end) and effect(frozen, result) == total

  proof no_rows_add_up_to_nothing(unheard(effects, soft, 0), total)

  at = end - 1
  (bit, earlier) = (unit(soft.size, at), unheard(effects, soft, at))
  if some_add_up_to(earlier, total) { return change_for(frozen, effects, soft, at, total) }
  proof one_more_row(earlier, effects[at], total)
  prove bits_in(effects[at]) == effect(frozen, bit) by { unfold are_effects(frozen, effects) }
  prove soft[at] == 0 and bit[at]
  if effect(frozen, bit) == total { return bit }
  rest = change_for(frozen, effects, soft, at, xor(total, effect(frozen, bit)))
  proof effects_add_up(frozen, rest, bit)
  prove xor(rest, bit)[at]
  xor(rest, bit)
}

// Twins differ by a hidden change that has no effect.

proof fn twins_hide_a_change(frozen: [Bool], soft: [i8], a: [u8], b: [u8]) {
  spec change = xor(block_for(frozen, a), block_for(frozen, b))

  require is_code(frozen), are_twins(frozen, soft, a, b)

  claim is_hidden(change, soft, soft.size)
    and effect(frozen, change) == same_bits(max_block_bits, false)

  a_sent_block_is_flawless(frozen, a)
  a_sent_block_is_flawless(frozen, b)
  a_change_has_its_effect(frozen, block_for(frozen, a), change)
  if is_zero(change) { bits_decide_bytes(a, b) }
}

proof fn a_hidden_change_makes_twins(frozen: [Bool], soft: [i8], change: [Bool]) {
  require is_code(frozen), soft.size == frozen.size, is_hidden(change, soft, soft.size)
  require effect(frozen, change) == same_bits(max_block_bits, false)
  claim has_twins(frozen, soft)

  a = repeated_byte(0, free_positions(frozen).size / 8 - 2)
  other = xor(block_for(frozen, a), change)
  b = bytes_of(reading_in(frozen, other))
  a_sent_block_is_flawless(frozen, a)
  a_change_has_its_effect(frozen, block_for(frozen, a), change)
  a_flawless_block_is_sent(frozen, other)

  // The change turns the block of the all-zero reading into that of another.
  prove other != block_for(frozen, a)
  prove are_twins(frozen, soft, a, b)
}

proof fn twins_cancel(frozen: [Bool], effects: [Words], soft: [i8]) {
  require are_effects(frozen, effects), effects.size == frozen.size, soft.size == frozen.size
  claim has_twins(frozen, soft) == some_cancel(unheard(effects, soft, soft.size))

  if some_cancel(unheard(effects, soft, soft.size)) {
    change = change_for(frozen, effects, soft, soft.size, same_bits(max_block_bits, false))
    a_hidden_change_makes_twins(frozen, soft, change)
    return
  }

  prove every a: List<u8> {
    every b: List<u8> { not are_twins(frozen, soft, a, b) }
  } by {
    if are_twins(frozen, soft, a, b) {
      twins_hide_a_change(frozen, soft, a, b)
      a_hidden_change_is_a_sum(
        frozen,
        effects,
        soft,
        soft.size,
        xor(block_for(frozen, a), block_for(frozen, b)),
      )
    }
  }
}

pub proof fn twins_need_an_unheard_bit(frozen: [Bool], soft: [i8]) {
  require is_block_size(frozen.size)
  claim soft.has(0) or not has_twins(frozen, soft)

  prove every a: List<u8> {
    every b: List<u8> { soft.has(0) or not are_twins(frozen, soft, a, b) }
  } by {
    if are_twins(frozen, soft, a, b) { twins_hide_a_change(frozen, soft, a, b) }
  }
}

// Adding the twins' difference to the sure path would give another that's just as likely.
proof fn twins_tie_with_any_block(frozen: [Bool], soft: [i8], block: [Bool], a: [u8], b: [u8]) {
  require is_block_size(frozen.size), soft.size == frozen.size, block.size == full_size(soft.size)
  require are_twins(frozen, soft, a, b)
  claim not is_sure(in_full(true, frozen), as_beliefs(in_full(i8(0), soft)), [], no_rival, block)

  twins_hide_a_change(frozen, soft, a, b)
  (full, heard, found) = (in_full(true, frozen), as_beliefs(in_full(i8(0), soft)), polar(block))
  (first, second) = (placed(full, message_for(a)), placed(full, message_for(b)))
  difference = xor(first, second)
  other = xor(found, difference)

  // Each twin's block is the end of a full one.
  a_block_ends_a_full_one(frozen, a)
  a_block_ends_a_full_one(frozen, b)
  polar_is_linear(first, second)

  // The twins' full blocks may differ in bits that aren't sent, but nothing is heard of those.
  prove every at in 0..full.size { heard[at] == 0 or not polar(difference)[at] }
  polar_is_linear(found, difference)
  prove costs(heard, polar(other)) == costs(heard, polar(found))

  // So both paths have the same metric.
  textbook.metric_of_a_block(heard, found)
  textbook.metric_of_a_block(heard, other)

  fork = difference.find_where(bit => bit) else {
    definition.polar_keeps_zeros(difference)
    return
  }

  prove other[..fork + 1] == textbook.branch(found, fork) and not full[fork]
  textbook.a_metric_never_falls(heard, other, fork + 1)
}

pub proof fn a_sure_block_has_no_twins(frozen: [Bool], soft: [i8], block: [Bool]) {
  require is_block_size(frozen.size), soft.size == frozen.size, block.size == full_size(soft.size)
  require is_sure(in_full(true, frozen), as_beliefs(in_full(i8(0), soft)), [], no_rival, block)
  claim not has_twins(frozen, soft)

  prove every a: List<u8> {
    every b: List<u8> { not are_twins(frozen, soft, a, b) }
  } by {
    if are_twins(frozen, soft, a, b) { twins_tie_with_any_block(frozen, soft, block, a, b) }
  }
}

// Opposites agree on some unheard bits, whose effect is that of turning the whole block over.

proof fn opposites_hide_a_turn(frozen: [Bool], soft: [i8], a: [u8], b: [u8]) {
  spec ones = same_bits(frozen.size, true)
  spec change = xor(xor(block_for(frozen, a), block_for(frozen, b)), ones)

  require is_code(frozen), are_opposites(frozen, soft, a, b)

  claim is_hidden(change, soft, soft.size) and effect(frozen, change) == effect(frozen, ones)

  difference = xor(block_for(frozen, a), block_for(frozen, b))
  a_sent_block_is_flawless(frozen, a)
  a_sent_block_is_flawless(frozen, b)
  a_change_has_its_effect(frozen, block_for(frozen, a), difference)
  effects_add_up(frozen, difference, ones)
  turning_has_an_effect(frozen)
}

// It changes only the last position, which is either frozen or in the checksum.
proof fn turning_has_an_effect(frozen: [Bool]) {
  require is_code(frozen)
  claim effect(frozen, same_bits(frozen.size, true))[frozen.size - 1]

  size = frozen.size
  (ones, blank) = (same_bits(size, true), same_bits(size, false))
  textbook.encoding_of_same_bits(full_size(size), true)
  the_end_of_a_transform(same_bits(full_size(size), true), size)
  prove punctured(ones) == unit(size, size - 1)
  definition.punctured_keeps_zeros(blank)
  prove reading_in(frozen, ones) == reading_in(frozen, blank)
  unfold effect(frozen, ones)
}

proof fn a_hidden_turn_makes_opposites(frozen: [Bool], soft: [i8], change: [Bool]) {
  spec ones = same_bits(frozen.size, true)

  require is_code(frozen), soft.size == frozen.size, is_hidden(change, soft, soft.size)
  require effect(frozen, change) == effect(frozen, ones)

  claim has_opposites(frozen, soft)

  a = repeated_byte(0, free_positions(frozen).size / 8 - 2)
  other = xor(block_for(frozen, a), xor(change, ones))
  b = bytes_of(reading_in(frozen, other))
  a_sent_block_is_flawless(frozen, a)
  effects_add_up(frozen, change, ones)
  a_change_has_its_effect(frozen, block_for(frozen, a), xor(change, ones))
  a_flawless_block_is_sent(frozen, other)
  prove are_opposites(frozen, soft, a, b)
}

proof fn twins_or_opposites_cancel(frozen: [Bool], effects: [Words], turning: Words, soft: [i8]) {
  spec ones = same_bits(frozen.size, true)

  require are_effects(frozen, effects), effects.size == frozen.size, soft.size == frozen.size
  require is_code(frozen), bits_in(turning) == effect(frozen, ones)

  claim (has_twins(frozen, soft) or has_opposites(frozen, soft))
    == some_cancel(unheard(effects, soft, soft.size) + [turning])

  (rows, zeros) = (unheard(effects, soft, soft.size), same_bits(max_block_bits, false))
  twins_cancel(frozen, effects, soft)
  turning_has_an_effect(frozen)
  prove xor(zeros, bits_in(turning)) == effect(frozen, ones)
  if some_add_up_to(rows, effect(frozen, ones)) {
    change = change_for(frozen, effects, soft, soft.size, effect(frozen, ones))
    a_hidden_turn_makes_opposites(frozen, soft, change)
    return
  }

  prove every a: List<u8> {
    every b: List<u8> { not are_opposites(frozen, soft, a, b) }
  } by {
    if are_opposites(frozen, soft, a, b) {
      opposites_hide_a_turn(frozen, soft, a, b)
      change = xor(xor(block_for(frozen, a), block_for(frozen, b)), ones)
      a_hidden_change_is_a_sum(frozen, effects, soft, soft.size, change)
    }
  }
}

// So no reading's block is another's upside down.
pub proof fn opposites_need_an_unheard_bit(frozen: [Bool], soft: [i8]) {
  require is_block_size(frozen.size)
  claim soft.has(0) or not has_opposites(frozen, soft)

  prove every a: List<u8> {
    every b: List<u8> { soft.has(0) or not are_opposites(frozen, soft, a, b) }
  } by {
    if are_opposites(frozen, soft, a, b) { opposites_hide_a_turn(frozen, soft, a, b) }
  }
}
