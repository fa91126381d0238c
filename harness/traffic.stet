// Sends random readings through the simulated channel, and counts those that don't come back. The
// programs in test/ and bench/ share this, so they differ only in the fields of their `Traffic`.

import polar { Channel, Code, Decoder, Lost, WayUp }
import random { Rng }

pub type Call = decode | decode_either_way_up

// Returns which way up the block was, or none if it's lost.
pub fn Call.read<n>(self, edit decoder: Decoder<n>, soft: [i8], edit reading: [u8]) -> WayUp? {
  if self is :decode_either_way_up {
    return decoder.decode_either_way_up(soft, edit reading) catch Lost(_) { return none }
  }

  decoder.decode(soft, edit reading) catch Lost(_) { return none }
  :upright
}

// How long ten thousand copies of one block would take with 8 paths. It goes by the quickest of
// several tries, which leaves out whatever else the machine is doing.
pub fn Call.time_for_ten_thousand(
  self,
  edit decoder: Decoder<8>,
  soft: [i8],
  edit reading: [u8],
  tries: Size,
  blocks_per_try: Size,
) -> Duration {
  var quickest = 1h
  for _ in 0..tries {
    start = Clock.monotonic()
    for _ in 0..blocks_per_try { _ = @read(edit decoder, soft, edit reading) }
    quickest = min(quickest, Clock.monotonic() - start)
  }

  quickest * 10_000 / blocks_per_try
}

// The blocks are all heard at one Es/N0, or each at its own, as on a busy receiver.
pub type Signal = steady(F64) | mixed

pub const no_noise = Signal.steady(F64.infinity())
pub const only_noise = Signal.steady(-F64.infinity())

// Seven blocks in ten can be read, two are doubtful, and one is only noise.
fn mixed_snr(edit rng: Rng) -> F64 {
  match rng.below(10) {
    0..=6 => -3.0 + 6.0 * rng.float()
    7 | 8 => -6.0 + 3.0 * rng.float()
    else => -F64.infinity()
  }
}

// What happens to each block from some position on.
pub type Mishap = turns_over(Size) | fades(Size) | ends(Size)

fn Mishap.spoil(self, edit rng: Rng, edit soft: [i8]) {
  match self {
    :turns_over(from) => for edit value in soft[from..] { value = -value }
    :fades(from) => for edit value in soft[from..] { value = i8(rng.between(-4, 4)) }
    :ends(from) => for edit value in soft[from..] { value = 0 }
  }
}

pub data Traffic {
  code: Code,
  signal: Signal,
  readings: Size,
  // For `decode_either_way_up`, every second block is upside down.
  call: Call = :decode,
  mishap: Mishap? = none,
  // The default gives the readings and the noise of README.md's way to measure a code.
  seed: Int = 2,
}

// An answer is wrong if its reading is, or the way up that it's said to be.
pub data Tally { lost: Int = 0, wrong: Int = 0, encoding: Duration = 0s, decoding: Duration = 0s }

pub fn Tally.failed(self) -> Int { @lost + @wrong }

// Blocks are made this many at a time, so that encoding and decoding can each be timed alone.
const batch = 1000

// Decodes with a list of n paths.
pub fn Traffic.send<n>(self) -> Tally {
  (bits, block_bytes, bytes) = (@code.block_bits, @code.block_bytes(), @code.reading_bytes)
  var rng = random.new(@seed), faint = random.new(@seed + 2)
  var channel = Channel(if @signal is :steady(snr) { snr } else { 0.0 }, @seed + 1)
  var blocks = List.filled(batch * block_bytes, u8(0)), heard = List.filled(batch * bits, i8(0))
  var decoder = Decoder<n>(@code), reading = List.filled(bytes, u8(0)), tally = Tally {}
  for first in 0..@readings by batch {
    sent = List.filled_by(min(batch, @readings - first), _ => rng.bytes(bytes))
    var start = Clock.monotonic()
    for i, own in sent {
      @code.encode(own, edit blocks[i * block_bytes..][..block_bytes])
    }

    tally.encoding += Clock.monotonic() - start

    for i in 0..sent.size {
      edit soft = heard[i * bits..][..bits]
      if @signal is :mixed { channel = Channel(mixed_snr(edit rng), rng.below(1 << 62)) }
      channel.send(blocks[i * block_bytes..][..block_bytes], edit soft)
      if @mishap is some(mishap) { mishap.spoil(edit faint, edit soft) }
      if @way_up_of(first + i) is :upside_down {
        for edit value in soft { value = -value }
      }
    }

    start = Clock.monotonic()
    for i, own in sent {
      match @call.read(edit decoder, heard[i * bits..][..bits], edit reading) {
        none => tally.lost += 1
        some(told) => if reading != own or told != @way_up_of(first + i) { tally.wrong += 1 }
      }
    }

    tally.decoding += Clock.monotonic() - start
  }

  tally
}

fn Traffic.way_up_of(self, block: Size) -> WayUp {
  if @call is :decode_either_way_up and block % 2 == 1 { :upside_down } else { :upright }
}
