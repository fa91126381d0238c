// A simulated radio link: binary phase-shift keying in white Gaussian noise. An iron cover only
// weakens the signal, so it shows up as a lower signal-to-noise ratio.

import random { Rng }
import ./code { WrongSize, check_size }

must not panic

// The energy of each sent bit over the noise's density (Es/N0), in decibels. Infinity is no noise.
pub type Decibels = F64 where not it.is_nan()

// The receiver's gain keeps the root mean square of its soft values here. That leaves room for
// four times as much, so almost none are clipped.
const level = 32.0

pub type Channel { amplitude: F64, deviation: F64, rng: Rng }

pub fn Channel.new(snr: Decibels, seed: Int) -> Channel {
  signal_share = 1.0 / (1.0 + 0.5 * F64(10).pow(-snr / 10.0))
  Channel {
    amplitude: level * signal_share.sqrt(),
    deviation: level * (1.0 - signal_share).sqrt(),
    rng: random.new(seed),
  }
}

// Fills `soft` with what a receiver hears of each bit of `block`: above 0 for a likely 0, and below
// 0 for a likely 1.
pub fn Channel.send(edit self, block: [u8], edit soft: [i8]) fails WrongSize {
  claim never allocates
  claim succeeds == (soft.size == 8 * block.size)

  check_size(8 * block.size, soft.size)
  @hear(block, edit soft)
}

// The noise is drawn this far ahead, so that the rest can be done in vectors.
const batch_bytes = 16

internal simd fn Channel.hear(edit self, block: [u8], edit soft: [i8]) {
  require soft.size == 8 * block.size

  var noise = [0.0; 8 * batch_bytes]
  for first in 0..block.size by batch_bytes {
    count = min(block.size - first, batch_bytes)
    for edit value in noise[..8 * count] { value = @rng.normal() }
    for i in 0..count {
      byte = block[first + i]
      for k in 0..8 {
        signal = if (byte & (0x80 >> k)) == 0 { @amplitude } else { -@amplitude }
        heard = (signal + @deviation * noise[8 * i + k]).round_half_even()
        soft[8 * (first + i) + k] = i8(heard.to_int_clamped(-127, 127))
      }
    }
  }
}
