// Reads blocks either way up at their real size, with every second one upside down.

import polar { Code, Design }
import /harness/checks { ensure, send }
import /harness/traffic { Call, no_noise, only_noise }

const call = Call.decode_either_way_up

fn main() {
  code = Design { block_bits: 256, reading_bytes: 8, snr: -3.0 }.code()
  start = Clock.monotonic()
  weak = send<8>(code, :steady(-3.0), 10_000, call)
  ensure(Clock.monotonic() - start < 2s, "ten thousand readings take seconds at most")
  ensure(weak.failed() <= 25, "no more fail than the owner accepts")

  frame = Design { block_bits: 200, reading_bytes: 8, snr: -2.0 }.code()
  framed = send<8>(frame, :steady(-2.0), 10_000, call)
  ensure(framed.failed() <= 80, "no more frames of 25 bytes fail than the owner accepts")

  // Each of 8 paths passes twice in 2^16 times, so 49 are to be expected.
  noise = send<8>(code, only_noise, 200_000, call)
  ensure(noise.wrong <= 70, "noise is seldom taken for a reading")
  buried = send<8>(code, :steady(-6.0), 200_000, call)
  ensure(2000 * buried.wrong <= buried.lost, "a block that's too weak seldom gives a wrong reading")

  largest = Code(List.filled(1024, false))
  ensure(send<32>(largest, no_noise, 10_000, call).failed() == 0, "the largest readings come back")

  sparse = Design { block_bits: 1016, reading_bytes: 2, snr: -9.0 }.code()
  half_heard = send<32>(sparse, :steady(-7.0), 1000, call, unheard: 500)
  ensure(half_heard.failed() == 0, "long blocks come back through a long dropout")
}
