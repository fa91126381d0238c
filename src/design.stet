// Chooses a code's frozen positions, by simulating the channel and seeing which ones fail most.

import ./channel { Channel, Decibels }
import ./checksum { checksum_bits }
import ./code { BlockBits, Code, CodeError, full_bits_for }
import ./min_sum { belief_in_xor }
import ./rows { row_of, swapped }

pub type Trials = u32 where it >= 1

pub data Design {
  // A multiple of 8 from 32 to 1024.
  block_bits: Int,
  reading_bytes: Size,
  // Choose about the weakest signal that has to get through.
  snr: Decibels,
  // How many blocks to simulate.
  trials: Trials = 20_000,
  seed: Int = 1,
}

// How a position fared in the simulation. A belief of 0 is a coin toss, and so half a failure.
data Tally { half_failures: Int = 0, total_belief: Int = 0 }

// Runs the simulation. It fails if a block can't have that length, or if the reading is empty or
// doesn't fit with its checksum.
pub fn Design.code(self) -> Code fails CodeError {
  claim succeeds
    == (32 <= @block_bits <= 1024
      and @block_bits % 8 == 0
      and 1 <= @reading_bytes <= @block_bits / 8 - 2)
  claim if succeeds {
    result.block_bits == @block_bits and result.reading_bytes == @reading_bytes
  }

  claim if succeeds { are_the_worst(result.frozen, @simulate()) }

  if BlockBits.of(@block_bits) is none { fail :unsupported_block(@block_bits) }
  message_bits = 8 * @reading_bytes + checksum_bits
  if message_bits > @block_bits { fail :unsupported_message(message_bits) }
  Code(freeze_worst(@simulate(), @block_bits - message_bits))
}

// The code is linear and the channel is symmetric, so a block of zeros stands for any block.
// Nothing is heard of the bits that aren't sent, and their positions have no tally.
simd fn Design.simulate(self) -> List<Tally> {
  full_bits = full_bits_for(@block_bits)
  unsent = full_bits - @block_bits

  // A punctured block ends with as many bits as the power of two below it has, and they hear the
  // same noise as in its design. Otherwise chance could settle a close call the other way, and cost
  // more than a few extra bits gain.
  extra = if unsent == 0 { 0 } else { @block_bits - full_bits / 2 }
  var channel = Channel(@snr, @seed), extra_channel = Channel(@snr, ~@seed)
  var soft = List.filled(full_bits, i8(0))
  var beliefs = List.filled(full_bits / 8, [i32(0); 8])
  var half_failures = List.filled(beliefs.size, [0; 8]), totals = List.filled(beliefs.size, [0; 8])
  zeros = List.filled(@block_bits / 8, u8(0))
  for _ in 0..@trials {
    extra_channel.hear(zeros[..extra / 8], edit soft[unsent..unsent + extra])
    channel.hear(zeros[extra / 8..], edit soft[unsent + extra..])
    for i, edit row in beliefs { row = row_of<i32, 8>(k => soft[8 * i + k]) }
    cancel_zeros(edit beliefs)
    for i, row in beliefs {
      half_failures[i] = row_of<Int, 8>(k => half_failures[i][k] + (1 - row[k].sign()))
      totals[i] = row_of<Int, 8>(k => totals[i][k] + row[k])
    }
  }

  List.filled_by(@block_bits, at => Tally {
    half_failures: half_failures[(unsent + at) / 8][at % 8],
    total_belief: totals[(unsent + at) / 8][at % 8],
  })
}

// Turns beliefs about the bits that were sent into a decoder's belief about each position, once
// it's been told that those before it are 0. That way no position is blamed for another's failure.
inline fn cancel_zeros(edit beliefs: [[i32; 8]]) {
  var half = beliefs.size / 2
  while half > 0 {
    for pair in 0..beliefs.size / 2 {
      at = pair + (pair & -half)
      (a, b) = (beliefs[at], beliefs[at + half])
      beliefs[at] = row_of<i32, 8>(k => belief_in_xor(a[k], b[k]))
      beliefs[at + half] = row_of<i32, 8>(k => a[k] + b[k])
    }

    half /= 2
  }

  for edit row in beliefs {
    row = cancel_in_row<1>(cancel_in_row<2>(cancel_in_row<4>(row)))
  }
}

inline fn cancel_in_row<half>(row: [i32; 8]) -> [i32; 8] {
  other = swapped<i32, 8, half>(row)
  row_of<i32, 8>(k => if (k & half) == 0 {
    belief_in_xor(row[k], other[k])
  } else {
    other[k] + row[k]
  })
}

// Good positions may never fail in any trial, so a tie goes by how sure the decoder was.
fn freeze_worst(tallies: [Tally], count: Size) -> List<Bool> {
  require count <= tallies.size
  claim result.size == tallies.size and result.count(is_frozen => is_frozen) == count
  claim are_the_worst(result, tallies)

  var worst_first = List.filled_by(tallies.size, position => position)
  worst_first.sort_by(at => (-tallies[at].half_failures, tallies[at].total_belief))
  var frozen = List.filled(tallies.size, false)
  for done, position in worst_first[..count] {
    invariant every later in done..worst_first.size { not frozen[worst_first[later]] }
    invariant every earlier in 0..done { frozen[worst_first[earlier]] }

    frozen[position] = true
  }

  frozen
}

// No free position failed more often than a frozen one. Of two that failed equally often, the
// frozen one is the one that the decoder was less sure of, and then the earlier.
spec fn are_the_worst(frozen: [Bool], tallies: [Tally]) -> Bool {
  frozen.size == tallies.size and every bad, a in tallies {
    every good, b in tallies {
      if frozen[bad] and not frozen[good] {
        (b.half_failures, a.total_belief, bad) < (a.half_failures, b.total_belief, good)
      }
    }
  }
}
