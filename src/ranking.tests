import random { Rng }

// A path, with the bits that it has chosen.
data Entry { metric: Int, message: List<Int> }

// Forks a list again and again, beside a plain one that sorts. A small `spread` makes many ties.
fn expect_likeliest_to_stay<n, lanes>(edit rng: Rng, spread: Int) {
  var ranking = Ranking<n, lanes>(), messages = List.filled(lanes, List<Int>())
  var expected: List<Entry> = [Entry { metric: 0, message: [] }]
  doublings = rng.below(6)
  for round in 0..12 {
    beliefs = row_of<i32, lanes>(_ => i32(rng.between(-spread, spread)))
    var candidates = List<Entry>()
    for lane in ranking.real_lanes() {
      for bit in 0..2 {
        cost = if (beliefs[lane] < 0) == (bit == 1) { 0 } else { Int(beliefs[lane].abs()) }
        candidates.push(Entry {
          metric: ranking.metric(lane) + cost,
          message: messages[lane] + [bit],
        })
      }
    }

    expected = candidates.sorted_by(entry => (entry.metric, entry.message[..]))
    expected.truncate(n)
    shifted = row_of<i32, lanes>(k => beliefs[k] << belief_shift)
    sizes = row_of<i32, lanes>(k => i32(shifted[k].abs()))
    is_settled = ranking.is_settled(sizes)
    fork = if round < doublings and 2 << round <= n {
      ranking.double(shifted, sizes, u8(1 << round))
    } else {
      ranking.fork(shifted, sizes)
    }

    origins = List.filled_by(lanes, k => Int(fork.origins[k]) & (lanes - 1))
    if is_settled { expect Set.of(origins).size == lanes }
    messages = List.filled_by(lanes, k => messages[origins[k]] + [-Int(fork.bits[k])])
    kept = ranking.real_lanes().map(k => Entry { metric: ranking.metric(k), message: messages[k] })
    expect kept == expected
  }
}

// The lanes that are neither vacant nor unused, with the likeliest first.
fn Ranking.real_lanes(self) -> List<Size> {
  var left = @in_use(), found = List<Size>()
  while left != 0 {
    lane = @likeliest(left)
    left ^= u32(1) << lane
    if @metric(lane) < vacant { found.push(lane) }
  }

  found
}

test "a fork keeps the likeliest paths, and in a tie the smaller messages" (seed: u32) {
  var rng = random.new(seed)
  spread = rng.choice([0, 1, 5, 10_000]) else panic("there's a choice")
  expect_likeliest_to_stay<1, 4>(edit rng, spread)
  expect_likeliest_to_stay<4, 4>(edit rng, spread)
  expect_likeliest_to_stay<5, 8>(edit rng, spread)
  expect_likeliest_to_stay<8, 8>(edit rng, spread)
  expect_likeliest_to_stay<16, 16>(edit rng, spread)
  expect_likeliest_to_stay<23, 32>(edit rng, spread)
  expect_likeliest_to_stay<32, 32>(edit rng, spread)
}
