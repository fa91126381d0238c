// Why a block that passes its checksum has the parities that are looked for.

part of parity

// The xor of the effects whose bits are set.
spec fn picked(effects: [u8], bits: [Bool]) -> u8 {
  require effects.size == bits.size

  if bits.size == 0 { return 0 }
  last = bits.size - 1
  picked(effects[..last], bits[..last]) ^ (if bits[last] { effects[last] } else { 0 })
}

proof fn one_more_pick(effects: [u8], bits: [Bool], at: Int) {
  require 0 <= at < effects.size, at < bits.size
  claim picked(effects[..at + 1], bits[..at + 1])
    == picked(effects[..at], bits[..at]) ^ (if bits[at] { effects[at] } else { 0 })
}

proof fn picked_in_parts(effects: [u8], bits: [Bool], at: Int) {
  require effects.size == bits.size, 0 <= at <= bits.size
  decreases bits.size
  claim picked(effects, bits)
    == picked(effects[..at], bits[..at]) ^ picked(effects[at..], bits[at..])

  if at == bits.size { return }
  last = bits.size - 1
  picked_in_parts(effects[..last], bits[..last], at)
}

proof fn picked_is_linear_in_bits(effects: [u8], a: [Bool], b: [Bool]) {
  require effects.size == a.size, a.size == b.size
  decreases a.size
  claim picked(effects, xor(a, b)) == picked(effects, a) ^ picked(effects, b)

  if a.size == 0 { return }
  last = a.size - 1
  picked_is_linear_in_bits(effects[..last], a[..last], b[..last])
  picks_add_up(
    picked(effects[..last], a[..last]),
    picked(effects[..last], b[..last]),
    effects[last],
    a[last],
    b[last],
  )
}

proof fn picks_add_up(a: u8, b: u8, effect: u8, in_a: Bool, in_b: Bool) {
  claim (a ^ b) ^ (if in_a != in_b { effect } else { 0 })
    == (a ^ (if in_a { effect } else { 0 })) ^ (b ^ (if in_b { effect } else { 0 })) by bits
}

proof fn picked_is_linear_in_effects(a: [u8], b: [u8], both: [u8], bits: [Bool]) {
  require a.size == bits.size, b.size == bits.size, both.size == bits.size
  require every i in 0..bits.size { both[i] == a[i] ^ b[i] }
  decreases bits.size
  claim picked(both, bits) == picked(a, bits) ^ picked(b, bits)

  if bits.size == 0 { return }
  last = bits.size - 1
  picked_is_linear_in_effects(a[..last], b[..last], both[..last], bits[..last])
}

// The checksum, from its effects.

pub proof fn a_reading_has_one_bit(reading: [u8], bit: Int) {
  require 0 <= bit < 8 * reading.size
  require every i in 0..reading.size {
    reading[i] == if i == bit / 8 { 0x80 >> (bit % 8) } else { 0 }
  }

  claim bits_of(reading) == unit(8 * reading.size, bit)
}

// The checks that each bit of a message is in, if its reading has `size` bits.
spec fn effect_of(size: Int, bit: Int) -> u8 {
  require size >= 0

  if bit < size {
    return u8.wrap(crc(unit(size, bit))) ^ u8.wrap(crc(unit(size, -1)))
  }

  if size + 8 <= bit < size + 16 { u8(1 << (size + 15 - bit)) } else { 0 }
}

spec fn effects_of(size: Int) -> [u8] {
  opaque

  require size >= 0
  claim result.size == size + 16
    and every bit in 0..size + 16 { result[bit] == effect_of(size, bit) }

  range_list(0, size + 16).map(bit => effect_of(size, bit))
}

spec fn first_bits(bits: [Bool], count: Int) -> [Bool] {
  opaque

  claim result.size == bits.size
    and every i in 0..bits.size { result[i] == (i < count and bits[i]) }

  range_list(0, bits.size).map(i => i < count and bits[i])
}

proof fn a_reading_adds_its_effects(bits: [Bool], count: Int) {
  spec size = bits.size

  require 0 <= count <= size
  decreases count

  claim picked(effects_of(size)[..count], bits[..count])
    == u8.wrap(crc(first_bits(bits, count))) ^ u8.wrap(crc(unit(size, -1)))

  if count == 0 { return }

  at = count - 1
  a_reading_adds_its_effects(bits, at)
  one_more_pick(effects_of(size), bits, at)
  if bits[at] {
    crc_is_affine(first_bits(bits, at), unit(size, at), unit(size, -1), first_bits(bits, count))
  }
}

proof fn a_checksum_adds_its_low_byte(size: Int, high: u8, low: u8, count: Int) {
  require size >= 0, 0 <= count <= 16
  decreases count
  claim picked(effects_of(size)[size..][..count], bits_of([high, low])[..count])
    == top_bits(low, max(count - 8, 0))

  if count == 0 { return }
  a_checksum_adds_its_low_byte(size, high, low, count - 1)
  one_more_pick(effects_of(size)[size..], bits_of([high, low]), count - 1)
  if count > 8 { one_more_top_bit(low, count - 9) }
}

spec fn top_bits(byte: u8, count: Int) -> u8 {
  require 0 <= count <= 8

  byte & u8.wrap(0xff00 >> count)
}

proof fn one_more_top_bit(byte: u8, count: Int) {
  require 0 <= count < 8
  claim top_bits(byte, count + 1)
    == top_bits(byte, count)
      ^ (if has_bit(byte, 7 - count) { u8(1 << (7 - count)) } else { 0 }) by bits
}

proof fn a_good_message_is_odd(message: [Bool]) {
  spec size = message.size - 16

  require passes(message)

  claim picked(effects_of(size), message) == u8.wrap(crc(unit(size, -1)))

  reading = message[..size]
  (high, low) = (u8.wrap(crc(reading) >> 8), u8.wrap(crc(reading)))
  picked_in_parts(effects_of(size), message, size)
  a_reading_adds_its_effects(reading, size)
  prove first_bits(reading, size) == reading and reading[..size] == reading
  a_checksum_adds_its_low_byte(size, high, low, 16)
  prove bits_of([high, low])[..16] == message[size..]
}

// From a message's bits to a block's positions.

// The bits before `first`, and from `last` on, have been given their effects.
spec fn has_effects(code: Code, effects: [u8], first: Int, last: Int) -> Bool {
  effects.size == code.full_bits
    and (every at in 0..effects.size { not code.full_frozen[at] or effects[at] == 0 })
    and every bit in 0..code.positions.size {
      effects[code.positions[bit]]
        == if first <= bit < last { 0 } else { effect_of(8 * code.reading_bytes, bit) }
    }
}

proof fn only_free_bits_count(frozen: [Bool], effects: [u8], bits: [Bool], end: Int) {
  spec free = range_list(0, end).filter(at => not frozen[at])

  require effects.size == frozen.size, bits.size == frozen.size, 0 <= end <= frozen.size
  require every at in 0..frozen.size { not frozen[at] or effects[at] == 0 }
  decreases end

  claim picked(effects[..end], bits[..end])
    == picked(free.map(at => effects[at]), free.map(at => bits[at]))

  if end == 0 { return }
  only_free_bits_count(frozen, effects, bits, end - 1)
  one_more_pick(effects, bits, end - 1)
  before = range_list(0, end - 1).filter(at => not frozen[at])
  prove free == if frozen[end - 1] { before } else { before + [end - 1] }
  prove free.map(at => effects[at])[..before.size] == before.map(at => effects[at])
  prove free.map(at => bits[at])[..before.size] == before.map(at => bits[at])
}

// From a block's positions to the bits that are sent.

spec fn spread_once(effects: [u8], half: Int) -> [u8] {
  opaque

  require half >= 1
  claim result.size == effects.size
  claim every at in 0..effects.size { result[at] == spread_at(effects, half, at) }

  range_list(0, effects.size).map(at => spread_at(effects, half, at))
}

spec fn spread_at(effects: [u8], half: Int, at: Int) -> u8 {
  require half >= 1, 0 <= at < effects.size

  if at >= half and at % (2 * half) >= half {
    effects[at] ^ effects[at - half]
  } else {
    effects[at]
  }
}

proof fn halves_by_bits(at: Int, half: Int) {
  require 0 <= at < max_block_bits, is_node_size(half)
  claim ((at & half) != 0) == (at % (2 * half) >= half) by { cases half }
  claim if (at & half) != 0 { at >= half and (at - half) % (2 * half) < half } by { cases half }
}

spec fn spread_up_to(effects: [u8], size: Int) -> [u8] {
  decreases size
  claim result.size == effects.size

  if size <= 1 { effects } else { spread_once(spread_up_to(effects, size / 2), size / 2) }
}

proof fn spreading_mirrors_the_transform(effects: [u8], start: Int, bits: [Bool]) {
  spec size = bits.size

  require is_node_size(size), 0 <= start, start + size <= effects.size, start % size == 0
  decreases size

  claim picked(spread_up_to(effects, size)[start..start + size], bits)
    == picked(effects[start..start + size], polar(bits))

  if size == 1 { return }
  half = size / 2
  (middle, end) = (start + half, start + size)
  (p, q) = (bits[..half], bits[half..])
  spreading_mirrors_the_transform(effects, start, p)
  spreading_mirrors_the_transform(effects, start, q)
  spreading_mirrors_the_transform(effects, middle, q)
  (below, above) = (spread_up_to(effects, half), spread_up_to(effects, size))
  prove every at in start..end { at % (2 * half) == at - start }
  prove above == spread_once(below, half)
  prove above[start..end][..half] == below[start..middle]
  picked_is_linear_in_effects(
    below[start..middle],
    below[middle..end],
    above[start..end][half..],
    q,
  )
  picked_in_parts(above[start..end], bits, half)
  picked_in_parts(effects[start..end], polar(bits), half)
  prove polar(bits)[..half] == xor(polar(p), polar(q)) and polar(bits)[half..] == polar(q)
  picked_is_linear_in_bits(effects[start..middle], polar(p), polar(q))
}

spec fn admits(frozen: [Bool], effects: [u8], odd: u8, block: [Bool]) -> Bool {
  opaque

  block.size != frozen.size
    or effects.size != frozen.size
    or not passes(message_in(frozen, block))
    or picked(effects, block) == odd
}

spec fn admits_good_blocks(frozen: [Bool], effects: [u8], odd: u8) -> Bool {
  every block: List<Bool> { admits(frozen, effects, odd, block) }
}

proof fn checks_pass_good_blocks(code: Code, before: [u8], effects: [u8]) {
  spec size = 8 * code.reading_bytes
  spec odd = u8.wrap(crc(unit(size, -1)))

  require has_effects(code, before, size, size + 8), effects == spread_up_to(before, code.full_bits)

  claim every block: List<Bool> { admits(code.full_frozen, effects, odd, block) } by {
    end = code.full_bits
    spreading_mirrors_the_transform(before, 0, block)
    only_free_bits_count(code.full_frozen, before, polar(block), end)
    prove free_positions(code.full_frozen).map(at => before[at]) == effects_of(size)
    a_good_message_is_odd(message_in(code.full_frozen, block))
  }
}

// From bits to words.

// The masks have the first `count` effects, and no others.
spec fn are_masks_of(masks: [[u32; checks]], effects: [u8], count: Int) -> Bool {
  effects.size == word_bits * masks.size and every at in 0..effects.size {
    every check in 0..checks {
      has_bit32(masks[at / 32][check], 31 - at % 32) == (at < count and has_bit(effects[at], check))
    }
  }
}

spec fn with_effect(mask: u32, effect: u8, check: Int, at: Int) -> u32 {
  require 0 <= check < checks, 0 <= at < 32

  mask | (u32((effect >> check) & 1) <<% (31 - at))
}

proof fn one_more_effect(before: [[u32; checks]], after: [[u32; checks]], effects: [u8], at: Int) {
  require are_masks_of(before, effects, at), 0 <= at < effects.size, after.size == before.size
  require every i in 0..after.size { i == at / 32 or after[i] == before[i] }
  require every check in 0..checks {
    after[at / 32][check] == with_effect(before[at / 32][check], effects[at], check, at % 32)
  }

  claim are_masks_of(after, effects, at + 1)
}

spec fn taken_in<lanes>(
  masks: [[u32; checks]],
  words: [[u32; lanes]],
  count: Int,
  check: Int,
  k: Int,
) -> u32 {
  require 0 <= count <= words.size, masks.size == words.size, 0 <= check < checks, 0 <= k < lanes

  if count == 0 { return 0 }
  taken_in(masks, words, count - 1, check, k) ^ (words[count - 1][k] & masks[count - 1][check])
}

spec fn is_odd(word: u32) -> Bool { word.count_ones() % 2 == 1 }

spec fn with_top_bits(taken: u32, word: u32, count: Int) -> u32 {
  require 0 <= count <= 32

  taken ^ (word & u32.wrap(u64(0xffff_ffff_0000_0000) >> count))
}

proof fn a_bit_flips_the_parity(taken: u32, word: u32, mask: u32, at: Int) {
  require 0 <= at < 32
  claim is_odd(with_top_bits(taken, word & mask, at + 1))
    == (is_odd(with_top_bits(taken, word & mask, at))
      != (has_bit32(word, 31 - at) and has_bit32(mask, 31 - at))) by bits
}

proof fn a_bit_of_xor(a: u8, b: u8, check: Int) {
  require 0 <= check < checks
  claim has_bit(a ^ b, check) == (has_bit(a, check) != has_bit(b, check)) by bits
}

proof fn a_word_has_the_parity(
  effects: [u8],
  bits: [Bool],
  start: Int,
  taken: u32,
  word: u32,
  mask: u32,
  check: Int,
  count: Int,
) {
  require 0 <= start,
    start + 32 <= bits.size,
    effects.size == bits.size,
    0 <= check < checks,
    0 <= count <= 32
  require every k in 0..32 {
    bits[start + k] == has_bit32(word, 31 - k)
      and has_bit(effects[start + k], check) == has_bit32(mask, 31 - k)
  }

  require is_odd(taken) == has_bit(picked(effects[..start], bits[..start]), check)
  decreases count
  claim is_odd(with_top_bits(taken, word & mask, count))
    == has_bit(picked(effects[..start + count], bits[..start + count]), check)

  if count == 0 { return }
  at = start + count - 1
  a_word_has_the_parity(effects, bits, start, taken, word, mask, check, count - 1)
  a_bit_flips_the_parity(taken, word, mask, count - 1)
  one_more_pick(effects, bits, at)
  a_bit_of_xor(picked(effects[..at], bits[..at]), effects[at], check)
}

proof fn words_have_the_parity<lanes>(
  masks: [[u32; checks]],
  effects: [u8],
  words: [[u32; lanes]],
  count: Int,
  check: Int,
  k: Int,
) {
  require are_masks_of(masks, effects, effects.size), masks.size == words.size
  require 0 <= count <= words.size, 0 <= check < checks, 0 <= k < lanes
  decreases count
  claim is_odd(taken_in(masks, words, count, check, k))
    == has_bit(picked(effects[..32 * count], block_in_lane(words, k)[..32 * count]), check)

  if count == 0 { return }
  i = count - 1
  words_have_the_parity(masks, effects, words, i, check, k)
  taken = taken_in(masks, words, i, check, k)
  a_word_has_the_parity(
    effects,
    block_in_lane(words, k),
    32 * i,
    taken,
    words[i][k],
    masks[i][check],
    check,
    32,
  )
}

proof fn one_more_check(byte: u8, taken: u32, check: Int) {
  require 0 <= check < checks, is_odd(taken) == has_bit(byte, check)
  claim (u32(byte) & u32((1 << check) - 1)) | ((u32(taken.count_ones()) & 1) <<% check)
    == u32(byte) & u32((2 << check) - 1) by bits
}
