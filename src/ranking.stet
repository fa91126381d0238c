// Which paths stay on the list at a fork.
//
// Each path has a lane, and a key. From the top, that holds its metric, its parent's place in the
// order of their messages, the last bit that it chose, room for the next, and its lane. So the
// lower key is the likelier path, or in a tie the smaller message, and a key that's been sorted
// still says where it came from.
//
// A metric is at most the total size of a block's soft values, which is 2^17, on top of `vacant` or
// `unused`. So a key fits in an i32.

import ./min_sum { size_of }
import ./rows { across, combine, row_of, swapped }

pub const max_paths = 32

// A number for each lane.
pub type Row<lanes> = [i32; lanes]

const next_bit: i32 = 1 << 5
const last_bit_shift = 6
const place_shift = 7
const metric_shift = 12

// Beliefs come shifted left by this, so that twice a belief lines up with a key's metric. Deciding
// on a 0 then adds |belief| - belief to the key, and a 1 adds |belief| + belief.
pub const belief_shift = metric_shift - 1

// The list starts with one path. Its other lanes get a metric that loses to any real one, and are
// all filled after five forks.
const vacant: i32 = 1 << 18

// There are 4, 8, 16 or 32 lanes. Those that a list of n doesn't need are held by paths that beat
// any real one, and never branch.
const unused: i32 = -(1 << 18)

pub type Ranking<n, lanes> { keys: Row<lanes> }

// Which lane each path came from, in its low bits, and the bit that it chose, as 0 or -1.
pub data Fork<lanes> { origins: Row<lanes>, bits: Row<lanes> }

pub inline fn Ranking.new() -> Ranking<n, lanes> {
  keys = row_of<i32, lanes>(k => {
    metric = if k == 0 { 0 } else if k < n { vacant } else { unused }
    (metric << metric_shift) | i32((k << place_shift) | k)
  })

  Ranking { keys }
}

// The total size of the soft values that a lane's path contradicts.
pub inline fn Ranking.metric(self, lane: Size) -> i32 { @keys[lane] >> metric_shift }

// A bit for each lane that holds a path of the list.
pub inline fn Ranking.in_use(self) -> u32 {
  var found: u32 = 0
  for k in 0..lanes {
    found |= if @keys[k] >= 0 { u32(1) << k } else { 0 }
  }

  found
}

// Takes a bit for each of some lanes, and returns the one with the likeliest path.
pub inline fn Ranking.likeliest(self, among: u32) -> Size {
  claim result < lanes

  var lowest = i32.max_value()
  for k in 0..lanes {
    lowest = min(lowest, if (among & (u32(1) << k)) != 0 { @keys[k] } else { i32.max_value() })
  }

  lowest & i32(lanes - 1)
}

// Returns whether the likeliest path would still be that, if its metric grew by `growth` 256ths.
pub inline fn Ranking.has_leader(self, growth: u16) -> Bool {
  require lanes is 4 | 8 | 16 | 32, growth <= 256
  claim never panics

  // The unused lanes' keys are the highest, once they're unsigned.
  keys = row_of<u32, lanes>(k => u32.wrap(@keys[k]))
  lowest = across<u32, lanes, lanes>(keys, (a, b) => min(a, b))
  var close: u32 = 0
  for k in 0..lanes {
    close |= if keys[k] - lowest[k] <= (lowest[k] >> 8) * u32(growth) { u32(1) << k } else { 0 }
  }

  close.count_ones() == 1
}

// Returns the lowest metric of the paths that aren't in `lane`. If there are none, it's higher than
// any real one.
pub inline fn Ranking.rival(self, lane: Size) -> i32 {
  var lowest = i32.max_value()
  for k in 0..lanes {
    lowest = min(lowest, if k == lane or @keys[k] < 0 { i32.max_value() } else { @keys[k] })
  }

  lowest >> metric_shift
}

// Takes twice what each path contradicts, in the units of a belief.
pub inline fn Ranking.charge(edit self, costs: Row<lanes>) {
  @keys = combine(@keys, costs, (key, cost) => key +% cost)
}

// Returns whether every path beats every branch, if a branch contradicts a belief of at least
// the size that's in `margins`.
pub inline fn Ranking.is_settled(self, margins: Row<lanes>) -> Bool {
  highest = across<i32, lanes, lanes>(@keys, (a, b) => max(a, b))
  branches = @branches(@keys, row_of<i32, lanes>(k => 2 *% margins[k]))
  var beaten: u32 = 0
  for k in 0..lanes {
    beaten |= if branches[k] > highest[k] { u32(1) << k } else { 0 }
  }

  beaten == u32.max_value() >> (32 - lanes)
}

// Has each path go on with both values of a bit that some beliefs are all about, and keeps the
// likeliest half of them. Takes the total of those beliefs, and of their sizes.
pub inline fn Ranking.fork(edit self, total: Row<lanes>, sizes: Row<lanes>) -> Fork<lanes> {
  // The keys for a 0 and for a 1 are the same distance either side of a middle.
  middles = combine(@keys, sizes, (key, size) => key +% (size +% next_bit / 2))
  distances = row_of<i32, lanes>(k => size_of(total[k] +% next_bit / 2))
  kept = lower_half(combine(middles, distances, (a, b) => a -% b), @branches(middles, distances))
  @adopt(kept, kept)
  Fork { origins: kept, bits: row_of<i32, lanes>(k => (kept[k] <<% 26) >> 31) }
}

// Does the same while there are only `count` paths, in the first lanes, and room for twice as many.
// Nothing is ranked, so what follows needn't wait for the beliefs.
pub inline fn Ranking.double(
  edit self,
  total: Row<lanes>,
  sizes: Row<lanes>,
  count: u8,
) -> Fork<lanes> {
  bits = row_of<i32, lanes>(k => if i32(count) <= i32(k) < 2 * i32(count) { -1 } else { 0 })
  origins = row_of<i32, lanes>(k => i32(k) ^ (bits[k] & i32(count)))
  zeros = row_of<i32, lanes>(k => @keys[k] +% (sizes[k] -% total[k]))
  ones = inherit(row_of<i32, lanes>(k => @keys[k] +% (sizes[k] +% total[k] +% next_bit)), origins)
  @adopt(row_of<i32, lanes>(k => if bits[k] < 0 { ones[k] } else { zeros[k] }), origins)
  Fork { origins, bits }
}

// Takes the keys that a fork kept. Their parents are numbered meanwhile, from the old keys.
inline fn Ranking.adopt(edit self, kept: Row<lanes>, origins: Row<lanes>) {
  places = inherit(places_of(@keys), origins)
  @keys = row_of<i32, lanes>(k => {
    last_bit = (kept[k] <<% 1) & (1 << last_bit_shift)
    (kept[k] & (-1 << metric_shift)) | i32(k) | last_bit | places[k]
  })
}

inline fn Ranking.branches(self, keys: Row<lanes>, costs: Row<lanes>) -> Row<lanes> {
  row_of<i32, lanes>(k => if n < lanes and @keys[k] < 0 {
    i32.max_value()
  } else {
    keys[k] +% costs[k]
  })
}

// Gives each path its ancestor's number from a row that was written before some forks.
pub inline fn inherit<T: Number, lanes>(row: [T; lanes], origins: Row<lanes>) -> [T; lanes] {
  // The compiler only makes this a shuffle for 8 lanes or more.
  table = row_of<T, max(lanes, 8)>(k => if k < lanes { row[k] } else { 0 })
  indexes =
    row_of<u32, max(lanes, 8)>(k => if k < lanes { u32.wrap(origins[k]) % u32(lanes) } else { 0 })
  found = row_of<T, max(lanes, 8)>(k => table[Int(indexes[k] % u32(max(lanes, 8)))])
  row_of<T, lanes>(k => found[k])
}

// Numbers the paths in the order of their messages, and shifts each number to its place in a key.
inline fn places_of<lanes>(keys: Row<lanes>) -> Row<lanes> {
  if lanes <= 16 {
    marks = row_of<u32, lanes>(k => u32(1) << ((keys[k] >> last_bit_shift) & 31))
    all = across<u32, lanes, lanes>(marks, (a, b) => a | b)
    row_of<i32, lanes>(k => i32((all[k] & (marks[k] - 1)).count_ones()) << place_shift)
  } else {
    marks = row_of<u64, lanes>(k => u64(1) << ((keys[k] >> last_bit_shift) & 63))
    var all: u64 = 0
    for k in 0..lanes { all |= marks[k] }
    row_of<i32, lanes>(k => i32((all & (marks[k] - 1)).count_ones()) << place_shift)
  }
}

// Returns the lower half of the keys in two rows, in no order. Each lane's lower key is in `low`.
//
// This is a bitonic sorting network that stops once it knows the halves. Every comparison is
// between the two rows. A `mirror` sets two sorted runs against each other, end to end, and the
// steps after it sort the result, with shuffles that seldom cross 16 bytes.
inline fn lower_half<lanes>(low: Row<lanes>, high: Row<lanes>) -> Row<lanes> {
  var rows = Rows<lanes> { low, high }
  rows = rows.mirror<2>().unzip().mirror<4>()
  if lanes > 4 { rows = rows.exchange<2>().unzip().mirror<8>() }
  if lanes > 8 { rows = rows.unzip().unzip().exchange<4>().mirror<16>() }
  if lanes > 16 {
    rows = rows.unzip().unzip().exchange<4>().exchange<8>().mirror<32>()
  }

  rows.low
}

data Rows<lanes> { low: Row<lanes>, high: Row<lanes> }

inline fn ordered<lanes>(a: Row<lanes>, b: Row<lanes>) -> Rows<lanes> {
  Rows { low: combine(a, b, (x, y) => min(x, y)), high: combine(a, b, (x, y) => max(x, y)) }
}

// Compares each run of `span` lanes with the other row's, reversed.
inline fn Rows.mirror<lanes, span>(self) -> Rows<lanes> {
  ordered(@low, swapped<i32, lanes, span - 1>(@high))
}

// Compares neighbors in the same row. Of every four lanes, the first two get the low row's results.
inline fn Rows.unzip(self) -> Rows<lanes> {
  evens = row_of<i32, lanes>(k => if (k & 2) == 0 {
    @low[(k & ~3) + 2 * (k & 1)]
  } else {
    @high[(k & ~3) + 2 * (k & 1)]
  })

  odds = row_of<i32, lanes>(k => if (k & 2) == 0 {
    @low[(k & ~3) + 2 * (k & 1) + 1]
  } else {
    @high[(k & ~3) + 2 * (k & 1) + 1]
  })

  ordered(evens, odds)
}

// Compares lanes that are `step` apart in the same row. The first gets the low row's results.
inline fn Rows.exchange<lanes, step>(self) -> Rows<lanes> {
  firsts = row_of<i32, lanes>(k => if (k & step) == 0 { @low[k] } else { @high[k ^ step] })
  seconds = row_of<i32, lanes>(k => if (k & step) == 0 { @low[k ^ step] } else { @high[k] })
  ordered(firsts, seconds)
}
