// A receiver can lock on half a turn out of phase, and then every soft value has the wrong sign.

import ./costs { as_beliefs, cost, costs }
import ./definition { bits_of }
import ./two_ways
import ./words { max_block_bits }

// Which way up a block was heard.
pub type WayUp = upright | upside_down

// Fills `righted` with the soft values of a block that was heard this way up, as they'd be upright.
// -128 has no opposite, so it's taken as -127 both ways up, and neither is favored.
internal simd fn WayUp.turn_upright(self, soft: [i8], edit righted: [i8]) {
  require righted.size == soft.size
  claim never panics
  claim righted == two_ways.righted(self, soft)

  for at, value in soft {
    even = max(value, -127)
    righted[at] = if self is :upright { even } else { -even }
  }
}

// The total size of the soft values that a block contradicts.
pub simd fn cost_of_block(soft: [i8], block: [u8]) -> Int {
  require soft.size == 8 * block.size, soft.size <= max_block_bits
  claim never panics
  claim result == cost(as_beliefs(soft), bits_of(block))

  var total = 0
  for at, value in soft {
    invariant 0 <= total <= 128 * at
      and total == costs(as_beliefs(soft), bits_of(block))[..at].sum()

    is_one = (block[at / 8] & (0x80 >> (at % 8))) != 0
    total += max(if is_one { Int(value) } else { -Int(value) }, 0)
  }

  total
}

// The reading that the list found with a block taken one way up. It's the first `size` bytes.
pub data Candidate { way_up: WayUp, cost: Int, bytes: [u8; max_block_bits / 8], size: Size }
  where size <= max_block_bits / 8

pub fn Candidate.reading(self) -> [u8] { @bytes[..@size] }

// The likelier reading wins, and in a tie the smaller one. Which way up it is mustn't count, or
// turning a block over could change its reading.
pub fn Candidate.beats(self, other: Candidate) -> Bool {
  @cost < other.cost or (@cost == other.cost and @reading() < other.reading())
}
