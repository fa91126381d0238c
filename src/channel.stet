// A simulated radio link: binary phase-shift keying in white Gaussian noise. An iron cover only
// weakens the signal, so it shows up as a lower signal-to-noise ratio.

import random { Rng }
import ./bits { bit_at }
import ./code { WrongSize, check_size }

must not panic

// The energy of each sent bit over the noise's density (Es/N0), in decibels. Infinity is no noise.
pub type Decibels = F64 where not it.is_nan()

// The receiver's gain keeps the root mean square of its soft values here. That leaves room for
// four times as much, so almost none are clipped.
const level = 32.0

pub type Channel { amplitude: F64, deviation: F64, rng: Rng }

pub fn Channel.new(snr: Decibels, seed: Int) -> Channel {
  signal_share = 1.0 / (1.0 + 0.5 * F64(10).pow(-snr / 10.0))
  Channel {
    amplitude: level * signal_share.sqrt(),
    deviation: level * (1.0 - signal_share).sqrt(),
    rng: random.new(seed),
  }
}

// Fills `soft` with what a receiver hears of each bit of `block`: above 0 for a likely 0, and below
// 0 for a likely 1.
pub fn Channel.send(edit self, block: [u8], edit soft: [i8]) fails WrongSize {
  claim never allocates
  claim succeeds == (soft.size == 8 * block.size)

  check_size(8 * block.size, soft.size)
  for position, edit value in soft { value = @hear(bit_at(block, position)) }
}

// Returns what a receiver hears of one bit.
internal fn Channel.hear(edit self, bit: u8) -> i8 {
  signal = @amplitude * (1.0 - 2.0 * F64(bit))
  i8((signal + @deviation * @rng.normal()).round_half_even().to_int_clamped(-127, 127))
}
