// Ten thousand of a meter's readings take seconds, and few of them are lost.

import polar { Design }
import /harness/checks { ensure, send }
import /harness/traffic { no_noise }

fn main() {
  code = Design { block_bits: 256, reading_bytes: 8, snr: -3.0 }.code()
  ensure(send<8>(code, no_noise, 10_000).failed() == 0, "without noise, all come back")

  start = Clock.monotonic()
  weak = send<8>(code, :steady(-3.0), 10_000)
  ensure(Clock.monotonic() - start < 10s, "ten thousand readings take seconds")
  ensure(weak.lost <= 30 and weak.wrong == 0, "99.7% come back when one bit in six is misheard")

  single = send<1>(code, :steady(-3.0), 10_000)
  ensure(single.lost > 10 * weak.lost, "eight paths lose a tenth of what one does")
}
