import ./plain

fn heard(snr: Decibels, seed: Int, block: [u8]) -> List<i8> {
  var channel = Channel(snr, seed), soft = List.filled(8 * block.size, i8(0))
  channel.send(block, edit soft)
  soft
}

test "without noise, a 0 is positive and a 1 is negative" {
  expect heard(F64.infinity(), 1, [0b1100_0010]) == [-32, -32, 32, 32, 32, 32, -32, 32]
}

// The rates are the textbook's, erfc(sqrt(Es/N0)) / 2. A value of 0 is half an error.
test "bits are misheard as often as theory says" {
  (snr, rate) = each((-F64.infinity(), 0.5), (-6.0, 0.2392), (0.0, 0.0786), (4.0, 0.0125))
  soft = heard(snr, 1, List.filled(5000, u8(0)))
  errors = F64(soft.count(value => value < 0)) + 0.5 * F64(soft.count(value => value == 0))
  expected = rate * F64(soft.size)
  expect (errors - expected).abs() < 3.0 * expected.sqrt()
}

test "a seed decides the noise" {
  expect heard(0.0, 1, "meter") == heard(0.0, 1, "meter")
  expect heard(0.0, 1, "meter") != heard(0.0, 2, "meter")
}

test "there has to be one soft value for each bit" {
  var channel = Channel(0.0, 1), soft = [i8(0); 9]
  expect channel.send([0], edit soft) fails WrongSize { expected: 8, found: 9 }
}

test "the channel hears what drawing one bit's noise at a time would" (
  seed: u32,
  block: List<u8>,
  snr: i8,
) {
  long = block + List.filled(Int(seed % 70), u8(0x5c))
  var channel = Channel(F64(snr) / 4.0, seed), rng = random.new(seed)
  var soft = List.filled(8 * long.size, i8(0))
  for _ in 0..2 {
    channel.send(long, edit soft)
    for at, bit in plain.bits_of(long) {
      value = channel.amplitude * (1.0 - 2.0 * F64(bit)) + channel.deviation * rng.normal()
      expect Int(soft[at]) == value.round_half_even().to_int_clamped(-127, 127)
    }
  }
}
