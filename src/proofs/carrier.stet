// How a block compares with a carrier, and why no reading is sent as one.

part of carrier

// The total of the first `count` beliefs, at a block's 1s.
spec fn total_at_ones(heard: [Int], block: [Bool], count: Int) -> Int {
  require block.size == heard.size, 0 <= count <= heard.size

  if count == 0 { return 0 }
  total_at_ones(heard, block, count - 1) + if block[count - 1] { heard[count - 1] } else { 0 }
}

spec fn are_totals(all: Int, ones: Int, heard: [Int], block: [Bool], count: Int) -> Bool {
  block.size == heard.size
    and 0 <= count <= heard.size
    and all == heard[..count].sum()
    and ones == total_at_ones(heard, block, count)
    and -128 * count <= all <= 128 * count
    and -128 * count <= ones <= 128 * count
}

proof fn a_mask_picks_its_bit(word: u32, k: Int) {
  require 0 <= k < 32
  claim ((word & (u32(0x8000_0000) >> k)) != 0) == has_bit32(word, 31 - k) by bits
}

proof fn ones_add_to_the_cost(heard: [Int], block: [Bool], count: Int) {
  require block.size == heard.size, 0 <= count <= heard.size
  decreases count
  claim costs(heard, block)[..count].sum()
    == costs(heard, same_bits(heard.size, false))[..count].sum()
      + total_at_ones(heard, block, count)

  if count > 0 { ones_add_to_the_cost(heard, block, count - 1) }
}

proof fn totals_compare_the_costs(heard: [Int], block: [Bool]) {
  require block.size == heard.size
  claim beats_a_carrier(heard, block)
    == (total_at_ones(heard, block, heard.size) < min(0, heard.sum()))

  ones_add_to_the_cost(heard, block, heard.size)
  cost_of_same_bits(heard, true)
}

// A carrier that contradicts nothing can't be beaten.
pub proof fn a_winner_needs_both_signs(soft: [i8], block: [Bool]) {
  require block.size == soft.size, beats_a_carrier(as_beliefs(soft), block)
  claim soft.any(value => value > 0) and soft.any(value => value < 0)

  (heard, zeros, ones) = (as_beliefs(soft), same_bits(soft.size, false), same_bits(soft.size, true))
  unfold beats_a_carrier(heard, block)
  a_cost_is_at_most_the_weight(heard, block)
  unfold cost(heard, zeros)
  unfold cost(heard, ones)
  prove soft.any(value => value < 0) or every item in costs(heard, zeros) { item == 0 }
  prove soft.any(value => value > 0) or every item in costs(heard, ones) { item == 0 }
}

proof fn totals_change_sign(heard: [Int], negated: [Int], block: [Bool], count: Int) {
  require negated.size == heard.size, block.size == heard.size, 0 <= count <= heard.size
  require every at in 0..heard.size { negated[at] == -heard[at] }
  decreases count
  claim total_at_ones(negated, block, count) == -total_at_ones(heard, block, count)

  if count > 0 { totals_change_sign(heard, negated, block, count - 1) }
}

pub proof fn only_one_sign_wins(heard: [Int], negated: [Int], block: [Bool]) {
  require negated.size == heard.size, block.size == heard.size
  require every at in 0..heard.size { negated[at] == -heard[at] }
  claim not (beats_a_carrier(heard, block) and beats_a_carrier(negated, block))

  totals_change_sign(heard, negated, block, heard.size)

  // Each would need the total at the block's 1s to be below 0.
  totals_compare_the_costs(heard, block)
  totals_compare_the_costs(negated, block)
}

// A carrier's message has no 1 before its last bit. If a reading has none, its checksum has two.
pub proof fn a_message_has_an_early_one(reading: [u8]) {
  claim not is_zero(message_for(reading)[..8 * reading.size + 15])

  (bits, early) = (bits_of(reading), message_for(reading)[..8 * reading.size + 15])
  if is_zero(early) {
    zeros_leave_an_even_register(bits)
    prove every k in 0..8 {
      has_bit(u8.wrap(crc(bits) >> 8), k) == early[bits.size + 7 - k]
    }

    prove every k in 1..8 { has_bit(u8.wrap(crc(bits)), k) == early[bits.size + 15 - k] }
    an_even_register_has_a_high_bit(crc(bits))
  }
}

// The register starts with an even number of 1s, and shifting a 0 in never clears it or makes that
// odd.
spec fn is_even(register: u16) -> Bool { register != 0 and register.count_ones() % 2 == 0 }

proof fn zeros_leave_an_even_register(bits: [Bool]) {
  require is_zero(bits)
  decreases bits.size
  claim is_even(crc(bits))

  if bits.size == 0 { return }
  zeros_leave_an_even_register(bits[..bits.size - 1])
  a_zero_keeps_it_even(crc(bits[..bits.size - 1]))
}

proof fn a_zero_keeps_it_even(register: u16) {
  require is_even(register)
  claim is_even(shifted_in(register, false)) by bits
}

proof fn an_even_register_has_a_high_bit(register: u16) {
  require is_even(register)
  claim not ((every k in 0..8 { not has_bit(u8.wrap(register >> 8), k) })
    and every k in 1..8 { not has_bit(u8.wrap(register), k) }) by bits
}
