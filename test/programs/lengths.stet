// Measures the losses and the speed of blocks that aren't a power of two, at their real size.

import polar { BlockBits, Design }
import /harness/checks { ensure, send, test_seed }
import /harness/traffic { Traffic }

// Each code here is heard at the signal that it's designed for.
fn losses(block_bits: BlockBits, reading_bytes: Size, snr: F64, readings: Size) -> Int {
  send<8>(Design { block_bits, reading_bytes, snr }.code(), :steady(snr), readings).failed()
}

fn traffic_to_time(block_bits: BlockBits, snr: F64) -> Traffic {
  code = Design { block_bits, reading_bytes: 8, snr }.code()
  Traffic { code, signal: :steady(snr), readings: 500, seed: test_seed }
}

fn check_accepted_losses() {
  accepted = [
    (8, 136, 0.0, 210),
    (8, 160, -1.0, 180),
    (8, 200, -2.0, 80),
    (18, 200, 2.0, 700),
    (8, 288, -4.0, 130),
    (16, 384, -3.0, 430),
    (16, 640, -5.0, 80),
  ]

  for (bytes, bits, snr, most) in accepted {
    ensure(losses(bits, bytes, snr, 10_000) <= most, "no more are lost than the owner accepts")
  }
}

// One more byte gains least, above all where a reading is small for its block. Chance is taken to
// be three standard deviations of the difference.
fn check_extra_bits() {
  powers_of_two = [
    (1, 32, -1.0),
    (1, 64, -5.0),
    (6, 64, 4.0),
    (2, 128, -6.0),
    (8, 128, -1.0),
    (2, 256, -9.0),
    (8, 256, -4.0),
    (28, 256, 4.0),
    (1, 512, -13.5),  // Two positions of this design fail about equally often.
    (4, 512, -10.0),
    (16, 512, -4.0),
  ]

  for (bytes, bits, snr) in powers_of_two {
    before = losses(bits, bytes, snr, 40_000)
    for longer in [bits + 8, bits + bits / 2] {
      after = losses(longer, bytes, snr, 40_000)
      ensure(F64(after - before) <= 3.0 * F64(after + before).sqrt(), "extra bits never hurt")
    }
  }
}

// Both signals of a pair lose about one reading in ten, so that most blocks need the list and the
// search for twins. The best of many turns leaves out whatever else the machine is doing.
fn check_speed() {
  pairs = [(200, -3.2, 256, -4.5), (264, -4.6, 512, -7.9), (520, -8.0, 1024, -11.0)]
  for (bits, snr, full_bits, full_snr) in pairs {
    (short, full) = (traffic_to_time(bits, snr), traffic_to_time(full_bits, full_snr))
    var short_time = 1h, full_time = 1h
    for _ in 0..50 {
      short_time = min(short_time, short.send<8>().decoding)
      full_time = min(full_time, full.send<8>().decoding)
    }

    Console.print("{bits} bits: {short.send<8>().failed()} failed, in {short_time}")
    Console.print("{full_bits} bits: {full.send<8>().failed()} failed, in {full_time}")
    ensure(short_time <= full_time * 2, "a block takes at most twice as long as its full one")
  }
}

fn main() {
  check_accepted_losses()
  check_extra_bits()
  check_speed()
}
