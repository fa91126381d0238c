// What it means to read a block either way up: the textbook's decoder takes it both ways, and the
// likelier reading wins. None of this is compiled.

part proofs/two_ways

import ./carrier
import ./costs { as_beliefs, cost }
import ./definition {
  are_opposites, block_for, has_opposites, has_twins, in_full, is_block_size, message_for, polar,
}
import ./textbook { Textbook, arrives_clearly }
import ./twins
import ./way_up { WayUp }

pub spec fn turned_over(way_up: WayUp) -> WayUp {
  if way_up is :upright { :upside_down } else { :upright }
}

// The soft values of a block that was heard this way up, as they'd be upright. -128 counts as -127.
pub spec fn righted(way_up: WayUp, soft: [i8]) -> [i8] {
  opaque

  claim result.size == soft.size
  claim every at in 0..soft.size {
    result[at] == if way_up is :upright { max(soft[at], -127) } else { min(-soft[at], 127) }
  }

  soft.map(value => i8(if way_up is :upright { max(value, -127) } else { min(-value, 127) }))
}

// The decoder of one block. It has the bits that are sent, and their positions.
pub spec data TwoWays { frozen: [Bool], soft: [i8], list_size: Int }
  where is_block_size(frozen.size), soft.size == frozen.size, list_size >= 1

pub spec fn TwoWays.book(self, way_up: WayUp) -> Textbook {
  Textbook {
    frozen: in_full(true, @frozen),
    heard: as_beliefs(in_full(i8(0), righted(way_up, @soft))),
    list_size: @list_size,
  }
}

// The total size of the soft values that contradict a reading, if it was heard this way up.
pub spec fn TwoWays.cost_of(self, reading: [u8], way_up: WayUp) -> Int {
  cost(as_beliefs(righted(way_up, @soft)), block_for(@frozen, reading))
}

// Too little was heard to tell every reading, either way up, from every other.
pub spec fn TwoWays.is_ambiguous(self) -> Bool {
  has_twins(@frozen, @soft) or has_opposites(@frozen, @soft)
}

// The list finds the reading this way up. Any that it finds the other way is less likely, or is as
// likely and larger.
pub spec fn TwoWays.answers(self, reading: [u8], way_up: WayUp) -> Bool {
  (own, other_way) = (@cost_of(reading, way_up), turned_over(way_up))
  not @is_ambiguous() and @book(way_up).answers(reading) and every other: List<u8> {
    not @book(other_way).answers(other)
      or own < @cost_of(other, other_way)
      or (own == @cost_of(other, other_way) and reading < other)
  }
}

pub spec fn TwoWays.is_lost(self) -> Bool {
  @is_ambiguous() or (@book(:upright).is_lost() and @book(:upside_down).is_lost())
}

// So `decode_either_way_up`'s claims leave it no choice.
pub proof fn a_block_has_one_answer(
  both: TwoWays,
  a: List<u8>,
  a_way: WayUp,
  b: List<u8>,
  b_way: WayUp,
) {
  require both.answers(a, a_way)
  claim not both.is_lost() and both.answers(b, b_way) == (a == b and a_way == b_way)

  textbook.a_block_has_one_answer(both.book(a_way), a, b)
}

// Changing the sign of every soft value changes which way up the answer is, and nothing else.
pub proof fn signs_change_only_the_way_up(
  one: TwoWays,
  other: TwoWays,
  reading: [u8],
  way_up: WayUp,
) {
  require other.frozen == one.frozen, other.list_size == one.list_size
  require every at in 0..one.soft.size { other.soft[at] == -one.soft[at] }
  claim other.is_lost() == one.is_lost()
  claim other.answers(reading, turned_over(way_up)) == one.answers(reading, way_up)

  prove righted(:upright, other.soft) == righted(:upside_down, one.soft)
  prove righted(:upside_down, other.soft) == righted(:upright, one.soft)

  only_zeros_make_twins(one.frozen, one.soft, other.soft)
  only_zeros_make_twins(one.frozen, other.soft, one.soft)
}

// Each soft value has the sign of the bit that was sent for this reading, or each has the other.
pub spec fn TwoWays.hears_clearly(self, reading: [u8], way_up: WayUp) -> Bool {
  arrives_clearly(@frozen, reading, as_beliefs(righted(way_up, @soft)))
}

pub proof fn a_clear_block_gives_what_was_sent(both: TwoWays) {
  claim every sent: List<u8> {
    every way_up: WayUp {
      if both.hears_clearly(sent, way_up) {
        not both.is_lost() and every reading: List<u8> {
          every told: WayUp {
            both.answers(reading, told) == (reading == sent and told == way_up)
          }
        }
      }
    }
  } by {
    without_noise_it_answers_what_was_sent(both, sent, way_up)
    prove every reading: List<u8> {
      every told: WayUp {
        both.answers(reading, told) == (reading == sent and told == way_up)
      }
    } by {
      a_block_has_one_answer(both, sent, way_up, reading, told)
    }
  }
}

pub proof fn a_carrier_is_lost(both: TwoWays) {
  claim (both.book(:upright).is_lost() and both.book(:upside_down).is_lost())
    or (both.soft.any(value => value > 0) and both.soft.any(value => value < 0))

  textbook.a_carrier_is_lost(both.book(:upright), righted(:upright, both.soft))
  textbook.a_carrier_is_lost(both.book(:upside_down), righted(:upside_down, both.soft))
}
