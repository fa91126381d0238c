// The list of likeliest paths, and the buffers that they share.
//
// Every buffer is a table with a column for each of the n paths, so that one vector instruction
// takes a step on all of them. A fork copies no buffer. It only says which path each survivor came
// from, and the survivors go on reading their ancestors' columns, often several from the same one.
// A path gets a column of its own when it next writes that buffer. All paths write a buffer at the
// same step, so none can overwrite a column that another still needs, and nothing counts
// references.
//
// A metric is at most the total size of a block's soft values, which is 2^17. So the
// wrapping operators here never wrap, and only keep overflow tests out of vector loops.

import ./min_sum { belief_in_second, belief_in_xor, cost_of_one, cost_of_zero }
import ./ranking { Ranking, Row, max_paths }
import ./rows { combine, row_of }
import ./schedule { Step }

pub type Paths<n, lanes> {
  // The beliefs of the current node of each size are at `size..2 * size`.
  beliefs: List<Row<lanes>>,
  // The encoding of each finished node, at its own positions, with 0 for a 0 and -1 for a 1.
  sums: List<Row<lanes>>,
  // For the current node of size 2^i, which path each one came from during its left half.
  left_origins: [Row<lanes>; 11],
  // For each free position, twice the path that each one came from, plus the bit that it chose.
  choices: List<Row<lanes>>,
  pub readonly ranking: Ranking<n, lanes>,
}

// A list of n paths, in as few lanes as will hold it.
pub type PathsFor<n> =
  Paths<n, (4 << (min((n - 1) / 4, 1) + min((n - 1) / 8, 1) + min((n - 1) / 16, 1)))>

pub fn Paths.new(block_bits: Size) -> Paths<n, lanes> {
  zeros = [i32(0); lanes]
  Paths {
    beliefs: List.filled(2 * block_bits, zeros),
    sums: List.filled(block_bits, zeros),
    left_origins: [zeros; 11],
    choices: List.filled(block_bits, zeros),
    ranking: Ranking<n, lanes>(),
  }
}

// Runs a code's steps on a block's soft values, and leaves the paths that survive.
pub simd fn Paths.search(edit self, steps: [Step], soft: [i8]) {
  require 1 <= n <= max_paths

  spread(soft, edit @beliefs[soft.size..])
  var ranking = Ranking<n, lanes>(), forks: Size = 0

  // Which path each one came from during the node that was finished last.
  var origins = unmoved<lanes>()
  for step in steps {
    (start, size, half) = (Int(step.start), Int(step.size), Int(step.size) / 2)
    match step.action {
      :go_left => go_left(@beliefs[size..2 * size], edit @beliefs[half..size])
      :go_right => {
        @left_origins[step.size.trailing_zeros()] = origins
        go_right(
          @beliefs[size..2 * size],
          origins,
          @sums[start..start + half],
          edit @beliefs[half..size],
        )
      }
      :join => {
        join(edit @sums[start..start + half], origins, @sums[start + half..start + size])
        origins = inherit(@left_origins[step.size.trailing_zeros()], origins)
      }
      :freeze => {
        ranking.charge(total_cost(@beliefs[size..2 * size], cost_of_zero))
        fill(edit @sums[start..start + size], [0; lanes])
        origins = unmoved<lanes>()
      }
      :fork => {
        if_zero = total_cost(@beliefs[size..2 * size], cost_of_zero)
        if_one = total_cost(@beliefs[size..2 * size], cost_of_one)
        ranking.charge(combine(if_zero, if_one, (a, b) => min(a, b)))
        fork = ranking.fork(combine(if_zero, if_one, (a, b) => b -% a))
        origins = fork.origins
        fill(edit @sums[start..start + size], fork.bits)
        @choices[forks] =
          row_of<i32, lanes>(k => 2 * (origins[k] & i32(lanes - 1)) + (fork.bits[k] & 1))
        forks += 1
      }
    }
  }

  @ranking = ranking
}

// Fills `message` with the bits that a surviving path chose, by following its ancestors back.
pub fn Paths.read_message(self, path: Size, edit message: [u8]) {
  var column = path
  for at in reverse 0..message.size {
    var byte: u8 = 0
    for shift in 0..8 {
      choice = @choices[8 * at + 7 - shift][column]
      byte |= u8(choice & 1) << shift
      column = choice >> 1
    }

    message[at] = byte
  }
}

inline fn unmoved<lanes>() -> Row<lanes> {
  var origins = [i32(0); lanes]
  for k in 0..lanes { origins[k] = i32(k) }
  origins
}

// Gives each path its ancestor's number from a row that was written before some forks. An origin
// is in the low bits.
inline fn inherit<lanes>(row: Row<lanes>, origins: Row<lanes>) -> Row<lanes> {
  var inherited = [i32(0); lanes]
  for k in 0..lanes { inherited[k] = row[Int(u32.wrap(origins[k]) % u32(lanes))] }
  inherited
}

inline fn spread<lanes>(soft: [i8], edit beliefs: [Row<lanes>]) {
  require beliefs.size == soft.size

  for i, value in soft {
    for k in 0..lanes { beliefs[i][k] = value }
  }
}

inline fn go_left<lanes>(above: [Row<lanes>], edit below: [Row<lanes>]) {
  require above.size == 2 * below.size

  for i in 0..below.size {
    (a, b) = (above[i], above[below.size + i])
    var row = [i32(0); lanes]
    for k in 0..lanes { row[k] = belief_in_xor(a[k], b[k]) }
    below[i] = row
  }
}

inline fn go_right<lanes>(
  above: [Row<lanes>],
  origins: Row<lanes>,
  left: [Row<lanes>],
  edit below: [Row<lanes>],
) {
  require above.size == 2 * below.size, left.size == below.size

  for i in 0..below.size {
    (a, b) = (inherit(above[i], origins), inherit(above[below.size + i], origins))
    var row = left[i]
    for k in 0..lanes { row[k] = belief_in_second(a[k], b[k], row[k]) }
    below[i] = row
  }
}

inline fn join<lanes>(edit left: [Row<lanes>], origins: Row<lanes>, right: [Row<lanes>]) {
  require left.size == right.size

  for i in 0..left.size {
    var row = inherit(left[i], origins)
    for k in 0..lanes { row[k] ^= right[i][k] }
    left[i] = row
  }
}

inline fn fill<lanes>(edit rows: [Row<lanes>], row: Row<lanes>) {
  for i in 0..rows.size { rows[i] = row }
}

inline fn total_cost<lanes>(beliefs: [Row<lanes>], cost: fn(i32) -> i32) -> Row<lanes> {
  var totals = [i32(0); lanes]
  for row in beliefs {
    for k in 0..lanes { totals[k] = totals[k] +% cost(row[k]) }
  }

  totals
}
