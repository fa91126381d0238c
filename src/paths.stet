// The list of likeliest paths, and the buffers that they share.
//
// Every buffer is a table with a column for each of the n paths, so that one vector instruction
// takes a step on all of them. A fork copies no buffer. It only says which path each survivor came
// from, and the survivors go on reading their ancestors' columns, often several from the same one.
// A path gets a column of its own when it next writes that buffer. All paths write a buffer at the
// same step, so none can overwrite a column that another still needs, and nothing counts
// references.
//
// The paths are kept in the order of their messages, and a tie goes to the earlier one.
//
// A metric is at most the total size of a block's soft values, which is 2^17, on top of `vacant`.
// So the wrapping operators here never wrap, and only keep overflow tests out of vector loops.

import ./min_sum { belief_in_second, belief_in_xor, cost_of_one, cost_of_zero }
import ./schedule { Step }

// A fork has two candidates for each path, and keeps a bit for each of them in one u64.
pub const max_paths = 32
const candidate_bits = 6

// The list starts with one path. The other places get a metric that loses to any real one, and are
// all filled after five forks.
const vacant: i32 = 1 << 18

// A number for each path.
type Row<n> = [i32; n]

pub type Paths<n> {
  // The beliefs of the current node of each size are at `size..2 * size`.
  beliefs: List<Row<n>>,
  // The encoding of each finished node, at its own positions, with 0 for a 0 and -1 for a 1.
  sums: List<Row<n>>,
  // For the current node of size 2^i, which path each one came from during its left half.
  left_origins: [Row<n>; 11],
  // For each free position, twice the path that each one came from, plus the bit that it chose.
  choices: List<Row<n>>,
  // The total size of the soft values that each path contradicts. The lowest is the likeliest.
  pub readonly metrics: Row<n>,
}

pub fn Paths.new<n>(block_bits: Size) -> Paths<n> {
  zeros = [i32(0); n]
  Paths {
    beliefs: List.filled(2 * block_bits, zeros),
    sums: List.filled(block_bits, zeros),
    left_origins: [zeros; 11],
    choices: List.filled(block_bits, zeros),
    metrics: zeros,
  }
}

// Runs a code's steps on a block's soft values, and leaves the paths that survive.
pub simd fn Paths.search<n>(edit self, steps: [Step], soft: [i8]) {
  require 1 <= n <= max_paths

  spread(soft, edit @beliefs[soft.size..])
  var metrics = [vacant; n], forks: Size = 0
  metrics[0] = 0

  // Which path each one came from during the node that was finished last.
  var origins = unmoved<n>()
  for step in steps {
    (start, size, half) = (Int(step.start), Int(step.size), Int(step.size) / 2)
    match step.action {
      :go_left => go_left(@beliefs[size..2 * size], edit @beliefs[half..size])
      :go_right => {
        @left_origins[step.size.trailing_zeros()] = origins
        go_right(
          @beliefs[size..2 * size],
          origins,
          @sums[start..start + half],
          edit @beliefs[half..size],
        )
      }
      :join => {
        join(edit @sums[start..start + half], origins, @sums[start + half..start + size])
        origins = inherit(@left_origins[step.size.trailing_zeros()], origins)
      }
      :freeze => {
        metrics = add_costs(metrics, @beliefs[size..2 * size], cost_of_zero)
        fill(edit @sums[start..start + size], [0; n])
        origins = unmoved<n>()
      }
      :fork => {
        if_zero = add_costs(metrics, @beliefs[size..2 * size], cost_of_zero)
        if_one = add_costs(metrics, @beliefs[size..2 * size], cost_of_one)
        chosen = fork(if_zero, if_one)
        var bits = [i32(0); n]
        for k in 0..n {
          (origins[k], bits[k]) = (chosen[k] >> 1, 0 -% (chosen[k] & 1))
        }

        (zeros, ones) = (inherit(if_zero, origins), inherit(if_one, origins))
        for k in 0..n {
          metrics[k] = if bits[k] == 0 { zeros[k] } else { ones[k] }
        }

        fill(edit @sums[start..start + size], bits)
        @choices[forks] = chosen
        forks += 1
      }
    }
  }

  @metrics = metrics
}

// Fills `message` with the bits that a surviving path chose, by following its ancestors back.
pub fn Paths.read_message<n>(self, path: Size, edit message: [u8]) {
  var column = path
  for at in reverse 0..message.size {
    var byte: u8 = 0
    for shift in 0..8 {
      choice = @choices[8 * at + 7 - shift][column]
      byte |= u8(choice & 1) << shift
      column = choice >> 1
    }

    message[at] = byte
  }
}

inline fn unmoved<n>() -> Row<n> {
  var origins = [i32(0); n]
  for k in 0..n { origins[k] = i32(k) }
  origins
}

// Gives each path its ancestor's number from a row that was written before some forks. An origin
// is always below n, and the remainder only shows that to the compiler, so that this is one
// shuffle.
inline fn inherit<n>(row: Row<n>, origins: Row<n>) -> Row<n> {
  var inherited = [i32(0); n]
  for k in 0..n { inherited[k] = row[Int(u32.wrap(origins[k]) % u32(n))] }
  inherited
}

inline fn spread<n>(soft: [i8], edit beliefs: [Row<n>]) {
  require beliefs.size == soft.size

  for i, value in soft {
    for k in 0..n { beliefs[i][k] = value }
  }
}

inline fn go_left<n>(above: [Row<n>], edit below: [Row<n>]) {
  require above.size == 2 * below.size

  for i in 0..below.size {
    (a, b) = (above[i], above[below.size + i])
    var row = [i32(0); n]
    for k in 0..n { row[k] = belief_in_xor(a[k], b[k]) }
    below[i] = row
  }
}

inline fn go_right<n>(above: [Row<n>], origins: Row<n>, left: [Row<n>], edit below: [Row<n>]) {
  require above.size == 2 * below.size, left.size == below.size

  for i in 0..below.size {
    (a, b) = (inherit(above[i], origins), inherit(above[below.size + i], origins))
    var row = left[i]
    for k in 0..n { row[k] = belief_in_second(a[k], b[k], row[k]) }
    below[i] = row
  }
}

inline fn join<n>(edit left: [Row<n>], origins: Row<n>, right: [Row<n>]) {
  require left.size == right.size

  for i in 0..left.size {
    var row = inherit(left[i], origins)
    for k in 0..n { row[k] ^= right[i][k] }
    left[i] = row
  }
}

inline fn fill<n>(edit rows: [Row<n>], row: Row<n>) {
  for i in 0..rows.size { rows[i] = row }
}

inline fn add_costs<n>(metrics: Row<n>, beliefs: [Row<n>], cost: fn(i32) -> i32) -> Row<n> {
  var totals = metrics
  for row in beliefs {
    for k in 0..n { totals[k] = totals[k] +% cost(row[k]) }
  }

  totals
}

// Takes each path's metric if it goes on with a 0, and with a 1, and keeps the likeliest n of those
// candidates. Returns their numbers in order, where path k's candidates are 2k and 2k + 1.
inline fn fork<n>(if_zero: Row<n>, if_one: Row<n>) -> Row<n> {
  // Usually each path's better candidate beats all the worse ones, and nothing has to be ranked.
  var better = if_zero, worse = if_zero, chosen = [i32(0); n]
  for k in 0..n {
    (better[k], worse[k]) = (min(if_zero[k], if_one[k]), max(if_zero[k], if_one[k]))
    chosen[k] = i32(2 * k) | i32(if_one[k] < if_zero[k])
  }

  if all_below(better, worse) { chosen } else { rank(if_zero, if_one) }
}

inline fn all_below<n>(low: Row<n>, high: Row<n>) -> Bool {
  var highest = i32.min_value(), lowest = i32.max_value()
  for k in 0..n {
    (highest, lowest) = (max(highest, low[k]), min(lowest, high[k]))
  }

  highest < lowest
}

// Does a fork's work in full, by counting the candidates that beat each one.
inline fn rank<n>(if_zero: Row<n>, if_one: Row<n>) -> Row<n> {
  // A key is a metric with the candidate's number below it, so no two are equal.
  var zero_keys = [i32(0); n], one_keys = [i32(0); n]
  for k in 0..n {
    zero_keys[k] = (if_zero[k] <<% candidate_bits) | i32(2 * k)
    one_keys[k] = (if_one[k] <<% candidate_bits) | i32(2 * k + 1)
  }

  var zero_ranks = [i32(0); n], one_ranks = [i32(0); n]
  for other in 0..n {
    (zero, one) = (zero_keys[other], one_keys[other])
    for k in 0..n {
      zero_ranks[k] = zero_ranks[k] +% i32(zero < zero_keys[k]) +% i32(one < zero_keys[k])
      one_ranks[k] = one_ranks[k] +% i32(zero < one_keys[k]) +% i32(one < one_keys[k])
    }
  }

  var kept: u64 = 0
  for k in 0..n {
    kept |= u64(zero_ranks[k] < n) << (2 * k)
    kept |= u64(one_ranks[k] < n) << (2 * k + 1)
  }

  var chosen = [i32(0); n]
  for k in 0..n {
    chosen[k] = i32(kept.trailing_zeros())
    kept &= kept -% 1
  }

  chosen
}
