// Chooses a code's frozen positions, by simulating the channel and seeing which ones fail most.

import ./channel { Channel, Decibels }
import ./checksum { checksum_bits }
import ./code { BlockBits, Code, CodeError }
import ./min_sum { belief_in_xor }

pub type Trials = u32 where it >= 1

pub data Design {
  block_bits: BlockBits,
  reading_bytes: Size,
  // Choose about the weakest signal that has to get through.
  snr: Decibels,
  // How many blocks to simulate.
  trials: Trials = 20_000,
  seed: Int = 1,
}

// How a position fared in the simulation. A belief of 0 is a coin toss, and so half a failure.
data Tally { half_failures: Int = 0, total_belief: Int = 0 }

// Runs the simulation. It fails if the reading is empty, or doesn't fit with its checksum.
pub fn Design.code(self) -> Code fails CodeError {
  claim succeeds == (1 <= @reading_bytes <= @block_bits / 8 - 2)
  claim if succeeds {
    result.block_bits == @block_bits and result.reading_bytes == @reading_bytes
  }

  message_bits = 8 * @reading_bytes + checksum_bits
  if message_bits > @block_bits { fail :unsupported_message(message_bits) }
  Code(freeze_worst(@simulate(), @block_bits - message_bits))
}

// The code is linear and the channel is symmetric, so a block of zeros stands for any block.
fn Design.simulate(self) -> List<Tally> {
  var channel = Channel(@snr, @seed)
  var beliefs = List.filled(@block_bits, i32(0)), tallies = List.filled(@block_bits, Tally {})
  for _ in 0..@trials {
    for edit belief in beliefs { belief = channel.hear(0) }
    cancel_zeros(edit beliefs)
    for position, edit tally in tallies {
      tally.half_failures += 1 - beliefs[position].sign()
      tally.total_belief += beliefs[position]
    }
  }

  tallies
}

// Turns beliefs about the bits that were sent into a decoder's belief about each position, once
// it's been told that those before it are 0. That way no position is blamed for another's failure.
fn cancel_zeros(edit beliefs: [i32]) {
  var half = beliefs.size / 2
  while half > 0 {
    for start in 0..beliefs.size by 2 * half {
      for at in start..start + half {
        a = beliefs[at]
        b = beliefs[at + half]
        beliefs[at] = belief_in_xor(a, b)
        beliefs[at + half] = a + b
      }
    }

    half /= 2
  }
}

// Good positions may never fail in any trial, so a tie goes by how sure the decoder was.
fn freeze_worst(tallies: [Tally], count: Size) -> List<Bool> {
  require count <= tallies.size
  claim result.size == tallies.size and result.count(is_frozen => is_frozen) == count

  var worst_first = List.filled_by(tallies.size, position => position)
  worst_first.sort_by(at => (-tallies[at].half_failures, tallies[at].total_belief))
  var frozen = List.filled(tallies.size, false)
  for done, position in worst_first[..count] {
    invariant frozen.count(is_frozen => is_frozen) == done
    invariant every later in done..worst_first.size { not frozen[worst_first[later]] }

    frozen[position] = true
  }

  frozen
}
