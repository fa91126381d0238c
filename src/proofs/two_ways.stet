// Why reading a block both ways up never leaves a choice.

part of two_ways

// Twins and opposites depend only on which bits are unheard.
proof fn only_zeros_make_twins(frozen: [Bool], soft: [i8], other: [i8]) {
  require other.size == soft.size, every at in 0..soft.size { (other[at] == 0) == (soft[at] == 0) }
  claim if has_twins(frozen, soft) { has_twins(frozen, other) }
  claim if has_opposites(frozen, soft) { has_opposites(frozen, other) }
}

// A reading that fitted a clear block the other way up would be an opposite of the one that was
// sent.
proof fn the_other_way_up_costs(both: TwoWays, sent: List<u8>, way_up: WayUp, other: List<u8>) {
  spec heard = as_beliefs(righted(turned_over(way_up), both.soft))

  require both.hears_clearly(sent, way_up), not has_opposites(both.frozen, both.soft)
  require both.book(turned_over(way_up)).answers(other)

  claim both.cost_of(other, turned_over(way_up)) > 0

  if both.cost_of(other, turned_over(way_up)) > 0 { return }
  definition.free_in_full(both.frozen)
  prove every at in 0..heard.size {
    block_for(both.frozen, other)[at] != block_for(both.frozen, sent)[at]
  } by {
    costs.a_cost_has_its_items(heard, block_for(both.frozen, other), at, at)
  }

  prove are_opposites(both.frozen, both.soft, sent, other)
}

// A block that beats a carrier one way up can't do so the other.
pub proof fn no_reading_is_found_both_ways_up(both: TwoWays, reading: [u8]) {
  spec (up, down) = (both.book(:upright), both.book(:upside_down))

  claim not (up.answers(reading) and down.answers(reading))

  if not (up.answers(reading) and down.answers(reading)) { return }

  // The same block would have to win with both signs.
  textbook.an_answer_beats_a_carrier(up, reading)
  textbook.an_answer_beats_a_carrier(down, reading)
  block = polar(definition.placed(up.frozen, message_for(reading)))
  carrier.only_one_sign_wins(up.heard, down.heard, block)
}

proof fn without_noise_it_answers_what_was_sent(both: TwoWays, sent: List<u8>, way_up: WayUp) {
  require both.hears_clearly(sent, way_up)
  claim both.answers(sent, way_up)

  other_way = turned_over(way_up)
  textbook.a_clear_block_gives_what_was_sent(
    both.book(way_up),
    both.frozen,
    righted(way_up, both.soft),
  )
  prove not both.soft.has(0)
  twins.twins_need_an_unheard_bit(both.frozen, both.soft)
  twins.opposites_need_an_unheard_bit(both.frozen, both.soft)
  prove both.cost_of(sent, way_up) == 0 by {
    costs.signs_cost_nothing(as_beliefs(righted(way_up, both.soft)))
  }

  prove every other: List<u8> {
    if both.book(other_way).answers(other) { both.cost_of(other, other_way) > 0 }
  } by {
    the_other_way_up_costs(both, sent, way_up, other)
  }
}
