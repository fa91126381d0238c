// Checks plain.tests against first principles, since the real decoder is judged by it.

import random
import ./plain
import ./samples { any_code }

fn contradicted(block: [Int], soft: [i8]) -> Int {
  var total = 0
  for i, value in soft {
    if (value < 0) != (block[i] == 1) { total += value.abs() }
  }

  total
}

test "a survivor's metric is the size of the soft values that it contradicts" (seed: u32) {
  var rng = random.new(seed)
  frozen = any_code(edit rng, each(32, 40, 56)).frozen
  soft = rng.bytes(frozen.size).map(byte => i8.wrap(byte))
  paths = plain.survivors(frozen, soft, 4)
  expect paths.size == 4
  for path in paths {
    expect path.metric == contradicted(plain.block_of(frozen, path.message), soft)
  }
}

// Only two free positions come before the last frozen one, so four paths are sure to be enough.
test "a list that's long enough finds the likeliest block" (seed: u32) {
  var rng = random.new(seed)
  frozen = List.filled_by(16, position => position.count_ones() < 3)
  soft = rng.bytes(16).map(byte => i8.wrap(byte))
  messages = List.filled_by(32, n => plain.bits_of([u8(n)])[3..].map(bit => bit))
  best = messages.map(message => contradicted(plain.block_of(frozen, message), soft)).min()
  expect plain.survivors(frozen, soft, 4).map(path => path.metric).min() == best
}

test "there are twins just if two readings send the same bits wherever one is heard" (seed: u32) {
  var rng = random.new(seed)
  bits = each(32, 40)
  var frozen = List.filled_by(bits, position => position >= 24)
  rng.shuffle(edit frozen)
  share_heard = 0.6 * rng.float()
  soft = List.filled_by(bits, _ => i8(rng.chance(share_heard)))
  sounds = List.filled_by(256, byte => {
    block = plain.encode(frozen, [u8(byte)])
    List.filled_by(bits, at => block[at] * soft[at])
  })

  expect plain.has_twins(frozen, soft) == (Set.of(sounds).size < 256)

  upside_down = sounds.map(sound => List.filled_by(bits, at => soft[at] - sound[at]))
  expect plain.has_twins_either_way_up(frozen, soft) == (Set.of(sounds + upside_down).size < 512)
}
