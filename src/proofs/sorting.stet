// Why the sorting network keeps the lower half of its keys.
//
// Take any limit, and mark each key that's below it with a bit. A comparison then just moves those
// bits, so the network is a function of two masks, and can be checked for all of them.

part of ranking

spec fn count_below(keys: [i32], limit: Int) -> Int { keys.count(key => key < limit) }

// Below any limit, as many keys are kept as there's room for.
spec fn is_lower_half(low: [i32], high: [i32], kept: [i32]) -> Bool {
  opaque

  every limit: Int {
    count_below(kept, limit) == min(kept.size, count_below(low, limit) + count_below(high, limit))
  }
}

data Masks { low: u32, high: u32 }

spec fn mask_below(keys: [i32], limit: Int) -> u32 {
  opaque

  require keys.size <= 32
  decreases keys.size

  last = keys.last() else return 0
  mask_below(keys[..keys.size - 1], limit)
    | (if last < limit { u32(1) <<% (keys.size - 1) } else { 0 })
}

spec fn Rows.below(self, limit: Int) -> Masks {
  require lanes <= 32

  Masks { low: mask_below(@low, limit), high: mask_below(@high, limit) }
}

proof fn a_mask_marks_its_keys(keys: [i32], limit: Int) {
  spec mask = mask_below(keys, limit)

  require keys.size <= 32
  decreases keys.size

  claim every k in 0..32 { has_bit32(mask, k) == (k < keys.size and keys[k] < limit) }
  claim mask.count_ones() == count_below(keys, limit)

  unfold mask_below(keys, limit)
  zero_has_no_bits()
  if keys.size == 0 { return }
  (before, last) = (keys[..keys.size - 1], keys.size - 1)
  a_mask_marks_its_keys(before, limit)
  set_bit_if32(mask_below(before, limit), last, keys[last] < limit)
  one_more_one(mask_below(before, limit), last)
}

proof fn one_more_one(mask: u32, k: Int) {
  require 0 <= k < 32, not has_bit32(mask, k)
  claim (mask | (u32(1) <<% k)).count_ones() == mask.count_ones() + 1 by bits
}

spec fn are_ordered<lanes>(a: Row<lanes>, b: Row<lanes>, rows: Rows<lanes>) -> Bool {
  every k in 0..lanes {
    rows.low[k] == min(a[k], b[k]) and rows.high[k] == max(a[k], b[k])
  }
}

spec fn in_order(a: u32, b: u32) -> Masks { Masks { low: a | b, high: a & b } }

proof fn ordering_on_masks<lanes>(
  a: Row<lanes>,
  b: Row<lanes>,
  rows: Rows<lanes>,
  limit: Int,
  of_a: u32,
  of_b: u32,
) {
  require lanes <= 32, are_ordered(a, b, rows)
  require every k in 0..32 { has_bit32(of_a, k) == (k < lanes and a[k] < limit) }
  require every k in 0..32 { has_bit32(of_b, k) == (k < lanes and b[k] < limit) }
  claim rows.below(limit) == in_order(of_a, of_b)

  a_mask_marks_its_keys(rows.low, limit)
  a_mask_marks_its_keys(rows.high, limit)
  bits_in_order(of_a, of_b)
  same_bits_are_equal(mask_below(rows.low, limit), of_a | of_b)
  same_bits_are_equal(mask_below(rows.high, limit), of_a & of_b)
}

proof fn bits_in_order(a: u32, b: u32) {
  claim every k in 0..32 { has_bit32(a | b, k) == (has_bit32(a, k) or has_bit32(b, k)) } by bits
  claim every k in 0..32 { has_bit32(a & b, k) == (has_bit32(a, k) and has_bit32(b, k)) } by bits
}

// The lanes whose number doesn't have this bit.
spec fn first_lanes(step: Int) -> u32 {
  match step {
    1 => 0x5555_5555
    2 => 0x3333_3333
    4 => 0x0f0f_0f0f
    8 => 0x00ff_00ff
    else => 0x0000_ffff
  }
}

spec fn swapped_by(mask: u32, step: Int) -> u32 {
  require 0 <= step < 32

  ((mask & first_lanes(step)) <<% step) | ((mask >> step) & first_lanes(step))
}

spec fn reversed_in(mask: u32, span: Int) -> u32 {
  pairs = swapped_by(mask, 1)
  fours = if span > 2 { swapped_by(pairs, 2) } else { pairs }
  eights = if span > 4 { swapped_by(fours, 4) } else { fours }
  sixteens = if span > 8 { swapped_by(eights, 8) } else { eights }
  if span > 16 { swapped_by(sixteens, 16) } else { sixteens }
}

spec fn Masks.mirrored(self, span: Int) -> Masks { in_order(@low, reversed_in(@high, span)) }

proof fn bits_of_a_mirror(mask: u32, span: Int, k: Int) {
  require span is 2 | 4 | 8 | 16 | 32, 0 <= k < 32
  claim has_bit32(reversed_in(mask, span), k) == has_bit32(mask, k ^ (span - 1)) by bits
}

proof fn a_swap_stays_in_its_row(k: Int, flip: Int, count: Int) {
  require count is 4 | 8 | 16 | 32, 0 <= flip < count, 0 <= k < 32
  claim 0 <= k ^ flip < 32 and (k ^ flip < count) == (k < count) by bits
}

proof fn a_mirror_on_masks<lanes>(
  rows: Rows<lanes>,
  reversed: Row<lanes>,
  after: Rows<lanes>,
  span: Int,
  limit: Int,
) {
  require lanes is 4 | 8 | 16 | 32,
    span is 2 | 4 | 8 | 16 | 32,
    span <= lanes,
    are_ordered(rows.low, reversed, after)
  require every k in 0..lanes {
    0 <= k ^ (span - 1) < lanes and reversed[k] == rows.high[k ^ (span - 1)]
  }

  claim after.below(limit) == rows.below(limit).mirrored(span)

  masks = rows.below(limit)
  a_mask_marks_its_keys(rows.low, limit)
  a_mask_marks_its_keys(rows.high, limit)
  prove every k in 0..32 {
    has_bit32(reversed_in(masks.high, span), k) == (k < lanes and reversed[k] < limit)
  } by {
    bits_of_a_mirror(masks.high, span, k)
    a_swap_stays_in_its_row(k, span - 1, lanes)
  }

  ordering_on_masks(rows.low, reversed, after, limit, masks.low, reversed_in(masks.high, span))
}

// Of every four lanes, takes two from each mask, starting with lane `first`.
spec fn Masks.every_other(self, first: Int) -> u32 {
  require first is 0 | 1

  (low, high) = (@low >> first, @high >> first)
  (low & 0x1111_1111)
    | ((low & 0x4444_4444) >> 1)
    | ((high & 0x1111_1111) <<% 2)
    | ((high & 0x4444_4444) <<% 1)
}

spec fn Masks.unzipped(self) -> Masks { in_order(@every_other(0), @every_other(1)) }

spec fn unzip_source(k: Int, first: Int) -> Int { (k & ~3) + 2 * (k & 1) + first }

proof fn bits_of_an_unzip(masks: Masks, first: Int, k: Int) {
  require first is 0 | 1, 0 <= k < 32
  claim has_bit32(masks.every_other(first), k)
    == has_bit32(if (k & 2) == 0 { masks.low } else { masks.high }, unzip_source(k, first)) by bits
  claim unzip_source(k, first) >= 0 and unzip_source(k, first) / 4 == k / 4
}

spec fn is_unzip<lanes>(rows: Rows<lanes>, first: Int, row: Row<lanes>) -> Bool {
  every k in 0..lanes {
    from = unzip_source(k, first)
    0 <= from < lanes and row[k] == if (k & 2) == 0 { rows.low[from] } else { rows.high[from] }
  }
}

proof fn an_unzip_on_masks<lanes>(
  rows: Rows<lanes>,
  evens: Row<lanes>,
  odds: Row<lanes>,
  after: Rows<lanes>,
  limit: Int,
) {
  require lanes is 4 | 8 | 16 | 32,
    are_ordered(evens, odds, after),
    is_unzip(rows, 0, evens),
    is_unzip(rows, 1, odds)
  claim after.below(limit) == rows.below(limit).unzipped()

  masks = rows.below(limit)
  a_mask_marks_its_keys(rows.low, limit)
  a_mask_marks_its_keys(rows.high, limit)
  prove every k in 0..32 {
    has_bit32(masks.every_other(0), k) == (k < lanes and evens[k] < limit)
  } by {
    bits_of_an_unzip(masks, 0, k)
  }

  prove every k in 0..32 {
    has_bit32(masks.every_other(1), k) == (k < lanes and odds[k] < limit)
  } by {
    bits_of_an_unzip(masks, 1, k)
  }

  ordering_on_masks(evens, odds, after, limit, masks.every_other(0), masks.every_other(1))
}

spec fn Masks.firsts(self, step: Int) -> u32 {
  require 0 <= step < 32

  (@low & first_lanes(step)) | ((@high & first_lanes(step)) <<% step)
}

spec fn Masks.seconds(self, step: Int) -> u32 {
  require 0 <= step < 32

  ((@low >> step) & first_lanes(step)) | (@high & ~first_lanes(step))
}

spec fn Masks.exchanged(self, step: Int) -> Masks {
  require 0 <= step < 32

  in_order(@firsts(step), @seconds(step))
}

proof fn bits_of_an_exchange(masks: Masks, step: Int, k: Int) {
  require step is 2 | 4 | 8, 0 <= k < 32
  claim has_bit32(masks.firsts(step), k)
    == if (k & step) == 0 {
      has_bit32(masks.low, k)
    } else {
      has_bit32(masks.high, k ^ step)
    } by bits

  claim has_bit32(masks.seconds(step), k)
    == if (k & step) == 0 {
      has_bit32(masks.low, k ^ step)
    } else {
      has_bit32(masks.high, k)
    } by bits
}

proof fn an_exchange_on_masks<lanes>(
  rows: Rows<lanes>,
  firsts: Row<lanes>,
  seconds: Row<lanes>,
  after: Rows<lanes>,
  step: Int,
  limit: Int,
) {
  require lanes is 4 | 8 | 16 | 32,
    step is 2 | 4 | 8,
    step < lanes,
    are_ordered(firsts, seconds, after)
  require every k in 0..lanes {
    0 <= k ^ step < lanes
      and firsts[k] == (if (k & step) == 0 { rows.low[k] } else { rows.high[k ^ step] })
      and seconds[k] == (if (k & step) == 0 { rows.low[k ^ step] } else { rows.high[k] })
  }

  claim after.below(limit) == rows.below(limit).exchanged(step)

  masks = rows.below(limit)
  a_mask_marks_its_keys(rows.low, limit)
  a_mask_marks_its_keys(rows.high, limit)
  prove every k in 0..32 {
    has_bit32(masks.firsts(step), k) == (k < lanes and firsts[k] < limit)
      and has_bit32(masks.seconds(step), k) == (k < lanes and seconds[k] < limit)
  } by {
    bits_of_an_exchange(masks, step, k)
    a_swap_stays_in_its_row(k, step, lanes)
  }

  ordering_on_masks(firsts, seconds, after, limit, masks.firsts(step), masks.seconds(step))
}

// The whole network, for a number of lanes.
spec fn Masks.sorted(self, count: Int) -> Masks {
  four = @mirrored(2).unzipped().mirrored(4)
  eight = if count > 4 { four.exchanged(2).unzipped().mirrored(8) } else { four }
  sixteen = if count > 8 { eight.unzipped().unzipped().exchanged(4).mirrored(16) } else { eight }
  if count > 16 {
    sixteen.unzipped().unzipped().exchanged(4).exchanged(8).mirrored(32)
  } else {
    sixteen
  }
}

spec fn sorts_masks(masks: Masks, count: Int) -> Bool {
  require 0 <= count <= 32

  masks.high & ~masks.low != 0
    or u64(masks.low) >> count != 0
    or masks.sorted(count).low.count_ones()
      == min(count, masks.low.count_ones() + masks.high.count_ones())
}

proof fn the_network_sorts_masks(low: u32, high: u32) {
  claim sorts_masks(Masks { low, high }, 4) by bits
  claim sorts_masks(Masks { low, high }, 8) by bits
  claim sorts_masks(Masks { low, high }, 16) by bits
  claim sorts_masks(Masks { low, high }, 32) by bits
}

proof fn a_mask_within(low: u32, high: u32, count: Int) {
  require 0 <= count <= 32
  require every k in 0..32 {
    (has_bit32(low, k) or not has_bit32(high, k)) and (k < count or not has_bit32(low, k))
  }

  claim high & ~low == 0 and u64(low) >> count == 0 by bits
}

proof fn sorting_keeps_the_lower_half<lanes>(first: Rows<lanes>, last: Rows<lanes>) {
  require lanes is 4 | 8 | 16 | 32, every k in 0..lanes { first.low[k] <= first.high[k] }
  require every limit: Int { last.below(limit) == first.below(limit).sorted(lanes) }
  claim is_lower_half(first.low, first.high, last.low)

  prove every limit: Int {
    count_below(last.low, limit)
      == min(lanes, count_below(first.low, limit) + count_below(first.high, limit))
  } by {
    a_mask_marks_its_keys(first.low, limit)
    a_mask_marks_its_keys(first.high, limit)
    a_mask_marks_its_keys(last.low, limit)
    a_mask_within(first.below(limit).low, first.below(limit).high, lanes)
    the_network_sorts_masks(first.below(limit).low, first.below(limit).high)
  }
}

// What that says of one key.

proof fn one_more_limit(keys: [i32], key: Int) {
  decreases keys.size
  claim count_below(keys, key + 1) == count_below(keys, key) + keys.count(each => each == key)

  if keys.size > 0 { one_more_limit(keys[..keys.size - 1], key) }
}

proof fn a_key_is_kept_or_beaten(low: [i32], high: [i32], kept: [i32], key: i32) {
  spec (offered, taken) = (
    low.count(each => each == key) + high.count(each => each == key),
    kept.count(each => each == key),
  )

  require is_lower_half(low, high, kept)

  claim taken <= offered
  claim taken > 0 or offered == 0 or every each in kept { each < key }

  one_more_limit(low, key)
  one_more_limit(high, key)
}
