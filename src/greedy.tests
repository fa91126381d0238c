import random { Rng }
import ./code { Code }
import ./design { Design }
import ./paths { Paths, PathsFor }
import ./plain
import ./samples {
  Signal, any_code, block_for, designed_code, drawn_code, noiseless, soft_for, soft_values,
}
import ./words { write_bytes }

// Returns the bits of the block that the shortcut is sure of.
fn Greedy.sure_of(edit self, soft: [i8]) -> List<Int>? {
  var block = [u32(0); max_words], bytes = List.filled(soft.size / 8, u8(0))
  if not @decode(soft, edit block) { return none }
  write_bytes(block, edit bytes)
  plain.bits_of(bytes)
}

test "a block that the shortcut is sure of is the likeliest on any list, with no tie" (
  seed: u32,
  is_designed: Bool,
  signal: Signal,
) {
  var rng = random.new(seed)
  bits = 32 << rng.below(6)
  code = if is_designed { designed_code(edit rng, bits) } else { any_code(edit rng, bits) }
  soft = soft_values(edit rng, signal, code)
  var greedy = Greedy(code.frozen)
  block = greedy.sure_of(soft) else return
  paths = plain.survivors(code.frozen, soft, rng.between(2, 4)).sorted_by(path => path.metric)
  expect plain.block_of(code.frozen, paths[0].message) == block
  expect paths[0].metric < paths[1].metric
}

test "the shortcut is sure of a meter's blocks at a fair strength, and never of noise" {
  (block_bits, reading_bytes) = each((128, 4), (256, 8), (512, 16), (1024, 32))
  code = Design { block_bits, reading_bytes, snr: -3.0, trials: 100 }.code()
  reading = List.filled_by(reading_bytes, i => u8(7 * i))
  var greedy = Greedy(code.frozen)
  for seed in 0..5 {
    expect greedy.sure_of(soft_for(code, reading, 1.0, seed)) == plain.encode(code.frozen, reading)
    expect greedy.sure_of(soft_for(code, reading, -F64.infinity(), seed)) is none
  }
}

test "the shortcut finishes a list's leader as the list would have" {
  code = Design { block_bits: 256, reading_bytes: 8, snr: -3.0, trials: 200 }.code()
  var greedy = Greedy(code.frozen), paths = Paths<8, 8>(code.frozen), starts = Set<Int>()
  var block = [u32(0); max_words], expected = [u32(0); max_words]
  for seed in 0..100 {
    soft = soft_for(code, [u8(seed); 8], -3.5, seed)
    var step: Size = 0, finished = List<Words>()
    _ = greedy.decode(soft, edit block)
    while paths.search(soft, step) is some(paused) {
      (start, standing) = paths.read_leader(paused, edit block)
      if greedy.resume(start, standing, edit block) {
        finished.push(block)
        starts.add(start)
      }

      step = paused
    }

    paths.copy_encoding(paths.ranking.likeliest(0xff), edit expected)
    expect finished.all(words => words == expected)
  }

  expect starts == Set.of([4, 6, 7])
}

// The checksum would hide most of a shortcut's mistakes from a test of the whole decoder. So this
// compares each block that it's sure of, whether or not that would pass.
fn expect_plain_leaders<n>(edit rng: Rng, code: Code, signals: [Signal]) {
  var greedy = Greedy(code.frozen), paths: PathsFor<n> = Paths(code.frozen)
  var block = [u32(0); max_words], bytes = List.filled(code.block_bytes(), u8(0))
  for signal in signals {
    soft = soft_values(edit rng, signal, code)
    var step: Size = 0, sure = List<Words>()
    if greedy.decode(soft, edit block) { sure.push(block) }
    while paths.search(soft, step) is some(paused) {
      (start, standing) = paths.read_leader(paused, edit block)
      if greedy.resume(start, standing, edit block) { sure.push(block) }
      step = paused
    }

    if sure.is_empty() { continue }
    survivors = plain.survivors(code.frozen, soft, n).sorted_by(path => path.metric)
    expect survivors[1..].all(path => path.metric > survivors[0].metric)
    for words in sure {
      write_bytes(words, edit bytes)
      expect plain.bits_of(bytes) == plain.block_of(code.frozen, survivors[0].message)
    }
  }
}

test "the shortcut is only sure of the plain decoder's leader, for any code, signal and list" (
  seed: u32,
  signal: Signal,
) {
  set_time_limit(120s)
  var rng = random.new(seed)
  code = drawn_code(edit rng, 1024)
  signals = [signal, :marginal, :coarse, :clipped]
  match rng.below(5) {
    0 => expect_plain_leaders<1>(edit rng, code, signals)
    1 => expect_plain_leaders<3>(edit rng, code, signals)
    2 => expect_plain_leaders<8>(edit rng, code, signals)
    3 => expect_plain_leaders<16>(edit rng, code, signals)
    else => expect_plain_leaders<23>(edit rng, code, signals)
  }
}

test "the shortcut leaves a block whose sums might not fit to the list" {
  code = Code(List.filled_by(256, position => position < 232))
  var greedy = Greedy(code.frozen), soft = List.filled(256, i8(-128))
  expect greedy.sure_of(soft) is none
  soft[0] = -126
  expect greedy.sure_of(soft) == List.filled(256, 1)
}

test "the shortcut is right about the loudest blocks that it takes" (seed: u32) {
  var rng = random.new(seed)
  code = designed_code(edit rng, 256 << rng.below(3))
  reading = rng.bytes(code.reading_bytes)
  strength = i8(i16.max_value() / i16(code.block_bits))
  soft = noiseless(code, reading, size: strength)
  var greedy = Greedy(code.frozen)
  expect greedy.sure_of(soft) == plain.bits_of(block_for(code, reading))
}
