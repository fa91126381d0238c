// Measures the losses and the speed of blocks that aren't a power of two, at their real size.

import polar { BlockBits, Channel, Code, Decoder, Design, Lost }
import random

data Unmet { expectation: Text }

// Some random readings, and what's heard of their blocks at the signal that the code is for.
data Traffic { code: Code, sent: List<u8>, heard: List<i8> }

fn Traffic.new(block_bits: BlockBits, reading_bytes: Size, snr: F64, readings: Size) -> Traffic {
  code = Design { block_bits, reading_bytes, snr }.code()
  var rng = random.new(5), channel = Channel(snr, 6)
  var block = List.filled(code.block_bytes(), u8(0))
  var heard = List.filled(readings * block_bits, i8(0))
  sent = rng.bytes(readings * reading_bytes)
  for i in 0..readings {
    code.encode(sent[i * reading_bytes..][..reading_bytes], edit block)
    channel.send(block, edit heard[i * block_bits..][..block_bits])
  }

  Traffic { code, sent, heard }
}

// Returns how many readings don't come back as they were sent, and how long decoding takes.
fn Traffic.decode(self) -> (Int, Duration) {
  (bits, bytes) = (@code.block_bits, @code.reading_bytes)
  var decoder = Decoder<8>(@code), reading = List.filled(bytes, u8(0)), right = 0
  start = Clock.monotonic()
  for i in 0..@sent.size / bytes {
    decoder.decode(@heard[i * bits..][..bits], edit reading) catch Lost(_) { continue }
    if reading == @sent[i * bytes..][..bytes] { right += 1 }
  }

  (@sent.size / bytes - right, Clock.monotonic() - start)
}

fn losses(block_bits: BlockBits, reading_bytes: Size, snr: F64, readings: Size) -> Int {
  (failed, _) = Traffic(block_bits, reading_bytes, snr, readings).decode()
  Console.print(
    "{reading_bytes} bytes in {block_bits} bits at {snr} dB: {failed} of {readings} failed"
  )
  failed
}

fn ensure(holds: Bool, expectation: Str) {
  if not holds { fail Unmet { expectation } }
}

fn check_accepted_losses() {
  accepted = [
    (8, 136, 0.0, 210),
    (8, 160, -1.0, 180),
    (8, 200, -2.0, 80),
    (18, 200, 2.0, 700),
    (8, 288, -4.0, 130),
    (16, 384, -3.0, 430),
    (16, 640, -5.0, 80),
  ]

  for (bytes, bits, snr, most) in accepted {
    ensure(losses(bits, bytes, snr, 10_000) <= most, "no more are lost than the owner accepts")
  }
}

// One more byte gains least, above all where a reading is small for its block. Chance is taken to
// be three standard deviations of the difference.
fn check_extra_bits() {
  powers_of_two = [
    (1, 32, -1.0),
    (1, 64, -5.0),
    (6, 64, 4.0),
    (2, 128, -6.0),
    (8, 128, -1.0),
    (2, 256, -9.0),
    (8, 256, -4.0),
    (28, 256, 4.0),
    (1, 512, -13.5),  // Two positions of this design fail about equally often.
    (4, 512, -10.0),
    (16, 512, -4.0),
  ]

  for (bytes, bits, snr) in powers_of_two {
    before = losses(bits, bytes, snr, 40_000)
    for longer in [bits + 8, bits + bits / 2] {
      after = losses(longer, bytes, snr, 40_000)
      ensure(F64(after - before) <= 3.0 * F64(after + before).sqrt(), "extra bits never hurt")
    }
  }
}

// Both signals of a pair lose about one reading in ten, so that most blocks need the list and the
// search for twins. The best of many turns leaves out whatever else the machine is doing.
fn check_speed() {
  pairs = [(200, -3.2, 256, -4.5), (264, -4.6, 512, -7.9), (520, -8.0, 1024, -11.0)]
  for (bits, snr, full_bits, full_snr) in pairs {
    (short, full) = (Traffic(bits, 8, snr, 500), Traffic(full_bits, 8, full_snr, 500))
    var short_time = 1h, full_time = 1h
    for _ in 0..50 {
      short_time = min(short_time, short.decode().1)
      full_time = min(full_time, full.decode().1)
    }

    Console.print("{bits} bits: {short.decode().0} failed, in {short_time}")
    Console.print("{full_bits} bits: {full.decode().0} failed, in {full_time}")
    ensure(short_time <= full_time * 2, "a block takes at most twice as long as its full one")
  }
}

fn main() {
  check_accepted_losses()
  check_extra_bits()
  check_speed()
}
