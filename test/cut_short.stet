// A block that's cut short gives its reading, unless two readings would sound the same.

import polar { Design }
import /harness/checks { ensure, send }
import /harness/traffic { no_noise }

fn main() {
  dense = Design { block_bits: 256, reading_bytes: 18, snr: 0.0 }.code()
  with_twins = send<8>(dense, no_noise, 2000, unheard: 59)
  ensure(with_twins.lost == 2000, "every reading is lost if two would sound the same")

  // The signal is weak, since only a block that the shortcut isn't sure of is searched for twins.
  sparse = Design { block_bits: 1024, reading_bytes: 2, snr: -9.0 }.code()
  half_heard = send<32>(sparse, :steady(-7.0), 1000, unheard: 512)
  ensure(half_heard.failed() == 0, "the longest blocks come back through a long dropout")

  mostly_unsent = Design { block_bits: 520, reading_bytes: 2, snr: -6.0 }.code()
  punctured = send<32>(mostly_unsent, :steady(-3.0), 1000, unheard: 256)
  ensure(punctured.failed() == 0, "punctured blocks come back through a long dropout")
}
