// The largest readings come back from the longest blocks, with the longest list.

import polar { Design }
import /harness/checks { ensure, send }
import /harness/traffic { no_noise }

fn main() {
  for (block_bits, reading_bytes) in [(1024, 126), (1016, 125)] {
    code = Design { block_bits, reading_bytes, snr: 6.0 }.code()
    ensure(send<32>(code, no_noise, 200).failed() == 0, "the largest readings come back")
  }
}
