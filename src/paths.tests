import random { Rng }
import ./code { Code }
import ./design { Design }
import ./plain { Survivor }
import ./samples { Signal, any_code, designed_code, soft_values }
import ./words { max_words, transform, write_bytes }

// Returns the paths that survive, in the order that they'd be tried.
fn Paths.survivors(edit self, code: Code, soft: [i8]) -> List<Survivor> {
  var step: Size = 0
  while @search(soft, step) is some(paused) { step = paused }
  to_message = code.to_message()
  var block = [u32(0); max_words], message = List.filled(code.reading_bytes + 2, u8(0))
  var untried = @ranking.in_use(), found = List<Survivor>()
  while untried != 0 {
    path = @ranking.likeliest(untried)
    untried ^= u32(1) << path
    @copy_encoding(path, edit block)
    transform(edit block, code.block_bits / word_bits)
    write_bytes(to_message.apply(block), edit message)
    found.push(Survivor { metric: @ranking.metric(path), message: plain.bits_of(message) })
  }

  found
}

fn plain_survivors(code: Code, soft: [i8], n: Size) -> List<Survivor> {
  plain.survivors(code.frozen, soft, n).sorted_by(path => path.metric)
}

// The same buffers take each block in turn, and the plain decoder starts afresh.
fn expect_same_survivors<n>(edit rng: Rng, code: Code, signals: [Signal]) {
  var paths: PathsFor<n> = Paths(code.frozen)
  for signal in signals {
    soft = soft_values(edit rng, signal, code)
    expect paths.survivors(code, soft) == plain_survivors(code, soft, n)
  }
}

test "sharing buffers leaves the same paths as copying them" (seed: u32, signals: [Signal; 2]) {
  var rng = random.new(seed)
  expect_same_survivors<8>(edit rng, any_code(edit rng, 32 << rng.below(3)), signals)
}

// A designed code has long frozen runs, which the decoder takes in one step and random codes lack.
test "sharing buffers leaves the same paths with a meter's code" (seed: u32, signals: [Signal; 2]) {
  var rng = random.new(seed)
  design = Design { block_bits: 256, reading_bytes: rng.between(1, 16), snr: -3.0, trials: 20 }
  expect_same_survivors<8>(edit rng, design.code(), signals)
}

test "sharing buffers leaves the same paths with lists of other sizes" (
  seed: u32,
  signals: [Signal; 2],
) {
  var rng = random.new(seed)
  code = any_code(edit rng, 32 << rng.below(2))
  expect_same_survivors<1>(edit rng, code, signals)
  expect_same_survivors<2>(edit rng, code, signals)
  expect_same_survivors<4>(edit rng, code, signals)
  expect_same_survivors<5>(edit rng, code, signals)
  expect_same_survivors<16>(edit rng, code, signals)
  expect_same_survivors<32>(edit rng, code, signals)
}

test "sharing buffers leaves the same paths with the longest blocks" (seed: u32, signal: Signal) {
  set_time_limit(120s)
  var rng = random.new(seed)
  bits = 512 << rng.below(2)
  code = if rng.chance(0.5) { designed_code(edit rng, bits) } else { any_code(edit rng, bits) }
  match rng.below(4) {
    0 => expect_same_survivors<3>(edit rng, code, [:marginal, signal])
    1 => expect_same_survivors<8>(edit rng, code, [:marginal, signal])
    2 => expect_same_survivors<16>(edit rng, code, [:marginal, signal])
    else => expect_same_survivors<17>(edit rng, code, [:marginal, signal])
  }
}

// The last position adds up all 1024 values.
test "the longest block's largest sums don't wrap" {
  code = Code(List.filled_by(1024, position => position < 1000))
  soft = List.filled(1024, each(i8(-128), 127))
  var paths = Paths<32, 32>(code.frozen)
  expect paths.survivors(code, soft) == plain_survivors(code, soft, 32)
}

// The first code has two long frozen runs, and the second has short ones at every depth.
test "the largest sums don't wrap in 16 bits, whatever is frozen" {
  code = each(
    Code(List.filled_by(1024, at => at % 512 < 500)),
    Code(List.filled_by(1024, at => at.count_ones() < 8)),
  )
  period = each(1, 2, 1024)
  soft = List.filled_by(1024, at => if at % period * 2 < period { i8(-128) } else { 127 })
  var paths = Paths<3, 4>(code.frozen)
  expect paths.survivors(code, soft) == plain_survivors(code, soft, 3)
}
