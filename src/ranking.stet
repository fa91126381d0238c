// Which paths stay on the list at a fork.
//
// Each path has a lane, and a key. From the top, that holds its metric, its parent's place in the
// order of their messages, the last bit that it chose, room for the next, and its lane. So the
// lower key is the likelier path, or in a tie the smaller message, and a key that's been sorted
// still says where it came from.
//
// A metric is at most the total size of a block's soft values, which is 2^17, on top of `vacant` or
// `unused`. So a key fits in an i32.

part proofs/lineup, proofs/ranking, proofs/sorting

import ./costs { cost, is_bounded, magnitude, same_bits, signs, weight }
import ./definition { free_positions, is_node, is_node_size, polar, polar_undoes_itself }
import ./textbook { Textbook, is_distinct, metric, node_beliefs, number_of }
import ./words { same_bits_are_equal }
import ./min_sum { size_of }
import ./rows { across, combine, row_of, swapped }

pub const max_paths = 32

// A number for each lane.
pub type Row<lanes> = [i32; lanes]

const next_bit: i32 = 1 << 5
const last_bit_shift = 6
const place_shift = 7
const metric_shift = 12

// Beliefs come shifted left by this, so that twice a belief lines up with a key's metric. Deciding
// on a 0 then adds |belief| - belief to the key, and a 1 adds |belief| + belief.
pub const belief_shift = metric_shift - 1

// The list starts with one path. Its other lanes get a metric that loses to any real one, and are
// all filled after five forks.
const vacant: i32 = 1 << 18

// There are 4, 8, 16 or 32 lanes. Those that a list of n doesn't need are held by paths that beat
// any real one, and never branch.
const unused: i32 = -(1 << 18)

pub type Ranking<n, lanes> { keys: Row<lanes> }

// Which lane each path came from, in its low bits, and the bit that it chose, as 0 or -1.
pub data Fork<lanes> { origins: Row<lanes>, bits: Row<lanes> }

pub inline fn Ranking.new() -> Ranking<n, lanes> {
  claim if is_width(n, lanes) { result.is_new() }

  keys = row_of<i32, lanes>(k => {
    metric = if k == 0 { 0 } else if k < n { vacant } else { unused }
    (metric << metric_shift) | i32((k << place_shift) | k)
  })

  Ranking { keys }
}

// The total size of the soft values that a lane's path contradicts.
pub inline fn Ranking.metric(self, lane: Size) -> i32 { @keys[lane] >> metric_shift }

// A bit for each lane that holds a path of the list.
pub inline fn Ranking.in_use(self) -> u32 {
  require lanes <= max_paths
  claim every k in 0..32 { has_bit32(result, k) == (k < lanes and @keys[k] >= 0) }

  var found: u32 = 0
  for k in 0..lanes {
    found |= if @keys[k] >= 0 { u32(1) << k } else { 0 }
  }

  found
}

// Takes a bit for each of some lanes, and returns the one with the likeliest path.
pub inline fn Ranking.likeliest(self, among: u32) -> Size {
  require lanes is 4 | 8 | 16 | 32
  claim result < lanes
  claim if are_keys(@keys) and any k in 0..lanes { has_bit32(among, k) } {
    has_bit32(among, result)
      and every k in 0..lanes { not has_bit32(among, k) or @keys[result] <= @keys[k] }
  }

  var lowest = i32.max_value()
  for k in 0..lanes {
    invariant every j in 0..k { not has_bit32(among, j) or lowest <= @keys[j] }
    invariant lowest == i32.max_value()
      or any j in 0..k { has_bit32(among, j) and lowest == @keys[j] }

    lowest = min(lowest, if (among & (u32(1) << k)) != 0 { @keys[k] } else { i32.max_value() })
  }

  lowest & i32(lanes - 1)
}

// Returns whether the likeliest path would still be that, if its metric grew by `growth` 256ths.
pub inline fn Ranking.has_leader(self, growth: u16) -> Bool {
  require lanes is 4 | 8 | 16 | 32, growth <= 256
  claim never panics

  // The unused lanes' keys are the highest, once they're unsigned.
  keys = row_of<u32, lanes>(k => u32.wrap(@keys[k]))
  lowest = across<u32, lanes, lanes>(keys, (a, b) => min(a, b))
  var close: u32 = 0
  for k in 0..lanes {
    close |= if keys[k] - lowest[k] <= (lowest[k] >> 8) * u32(growth) { u32(1) << k } else { 0 }
  }

  close.count_ones() == 1
}

// Returns the lowest metric of the paths that aren't in `lane`. If there are none, it's higher than
// any real one.
pub inline fn Ranking.rival(self, lane: Size) -> i32 {
  claim every k in 0..lanes { k == lane or @keys[k] < 0 or result <= metric_in(@keys[k]) }
  claim 0 <= result < 1 << 20

  var lowest = i32.max_value()
  for k in 0..lanes {
    lowest = min(lowest, if k == lane or @keys[k] < 0 { i32.max_value() } else { @keys[k] })
  }

  lowest >> metric_shift
}

// Takes twice what each path contradicts, in the units of a belief.
pub inline fn Ranking.charge(edit self, charges: Row<lanes>) {
  claim (old self).is_charged(charges, self)

  @keys = combine(@keys, charges, (key, charge) => key +% charge)
}

// Returns whether every path beats every branch, if a branch contradicts a belief of at least
// the size that's in `margins`.
pub inline fn Ranking.is_settled(self, margins: Row<lanes>) -> Bool {
  require lanes is 4 | 8 | 16 | 32
  claim if result { @beats_branches(margins) }

  highest = across<i32, lanes, lanes>(@keys, (a, b) => max(a, b))
  prove every k in 0..lanes {
    every j in 0..lanes { highest[k] >= @keys[j] }
  } by {
    cases k
  }

  branches = @branches(@keys, row_of<i32, lanes>(k => 2 *% margins[k]))
  var beaten: u32 = 0
  proof zero_has_no_bits()
  for k in 0..lanes {
    invariant every j in 0..32 { has_bit32(beaten, j) == (j < k and branches[j] > highest[j]) }

    proof set_bit_if32(beaten, k, branches[k] > highest[k])
    beaten |= if branches[k] > highest[k] { u32(1) << k } else { 0 }
  }

  proof a_full_mask_has_every_lane(lanes)
  beaten == u32.max_value() >> (32 - lanes)
}

// Has each path go on with both values of a bit that some beliefs are all about, and keeps the
// likeliest half of them. Takes the total of those beliefs, and of their sizes.
pub inline fn Ranking.fork(edit self, total: Row<lanes>, sizes: Row<lanes>) -> Fork<lanes> {
  require lanes is 4 | 8 | 16 | 32
  claim if (old self).can_fork(total, sizes) { (old self).is_forked(total, sizes, result, self) }

  // The keys for a 0 and for a 1 are the same distance either side of a middle.
  middles = combine(@keys, sizes, (key, size) => key +% (size +% next_bit / 2))
  distances = row_of<i32, lanes>(k => size_of(total[k] +% next_bit / 2))
  low = combine(middles, distances, (a, b) => a -% b)
  high = @branches(middles, distances)
  kept = lower_half(low, high)
  @adopt(kept, kept)
  chosen = Fork { origins: kept, bits: row_of<i32, lanes>(k => (kept[k] <<% 26) >> 31) }
  proof if (old self).can_fork(total, sizes) {
    prove every k in 0..lanes { chosen.bits[k] == -next_bit_in(kept[k]) }

    forked_by_sorting(old self, total, sizes, low, high, chosen, self)
  }

  chosen
}

// Does the same while there are only `count` paths, in the first lanes, and room for twice as many.
// Nothing is ranked, so what follows needn't wait for the beliefs.
pub inline fn Ranking.double(
  edit self,
  total: Row<lanes>,
  sizes: Row<lanes>,
  count: u8,
) -> Fork<lanes> {
  require lanes is 4 | 8 | 16 | 32
  claim if (old self).can_double(total, sizes, count) {
    (old self).is_forked(total, sizes, result, self) and @is_filling(2 * count)
  }

  bits = row_of<i32, lanes>(k => if i32(count) <= i32(k) < 2 * i32(count) { -1 } else { 0 })
  origins = row_of<i32, lanes>(k => i32(k) ^ (bits[k] & i32(count)))
  zeros = row_of<i32, lanes>(k => @keys[k] +% (sizes[k] -% total[k]))
  ones = inherit(row_of<i32, lanes>(k => @keys[k] +% (sizes[k] +% total[k] +% next_bit)), origins)
  kept = row_of<i32, lanes>(k => if bits[k] < 0 { ones[k] } else { zeros[k] })
  @adopt(kept, origins)
  proof if (old self).can_double(total, sizes, count) {
    prove every k in 0..lanes {
      origins[k] == if bits[k] < 0 { k - count } else { k }
    }

    forked_by_doubling(old self, total, sizes, count, kept, Fork { origins, bits }, self)
  }

  Fork { origins, bits }
}

// Takes the keys that a fork kept. Their parents are numbered meanwhile, from the old keys.
inline fn Ranking.adopt(edit self, kept: Row<lanes>, origins: Row<lanes>) {
  require lanes is 4 | 8 | 16 | 32
  claim if are_keys(old @keys) { are_adopted(old @keys, kept, origins, @keys) }

  numbers = places_of(@keys)
  places = inherit(numbers, origins)
  @keys = row_of<i32, lanes>(k => {
    last_bit = (kept[k] <<% 1) & (1 << last_bit_shift)
    (kept[k] & (-1 << metric_shift)) | i32(k) | last_bit | places[k]
  })

  proof if are_keys(old @keys) { adopted_in_order(old @keys, numbers, kept, origins, @keys) }
}

inline fn Ranking.branches(self, keys: Row<lanes>, charges: Row<lanes>) -> Row<lanes> {
  row_of<i32, lanes>(k => if n < lanes and @keys[k] < 0 {
    i32.max_value()
  } else {
    keys[k] +% charges[k]
  })
}

// Gives each path its ancestor's number from a row that was written before some forks.
pub inline fn inherit<T: Number, lanes>(row: [T; lanes], origins: Row<lanes>) -> [T; lanes] {
  require lanes is 4 | 8 | 16 | 32
  claim every k in 0..lanes { identical(result[k], row[lane_in(origins[k], lanes)]) }

  // The compiler only makes this a shuffle for 8 lanes or more.
  table = row_of<T, max(lanes, 8)>(k => if k < lanes { row[k] } else { 0 })
  indexes =
    row_of<u32, max(lanes, 8)>(k => if k < lanes { u32.wrap(origins[k]) % u32(lanes) } else { 0 })
  found = row_of<T, max(lanes, 8)>(k => table[Int(indexes[k] % u32(max(lanes, 8)))])
  row_of<T, lanes>(k => found[k])
}

// Numbers the paths in the order of their messages, and shifts each number to its place in a key.
inline fn places_of<lanes>(keys: Row<lanes>) -> Row<lanes> {
  require lanes is 4 | 8 | 16 | 32
  claim if are_keys(keys) { are_places(keys, result) }

  if lanes <= 16 {
    marks = row_of<u32, lanes>(k => u32(1) << ((keys[k] >> last_bit_shift) & 31))
    all = across<u32, lanes, lanes>(marks, (a, b) => a | b)
    places = row_of<i32, lanes>(k => i32((all[k] & (marks[k] - 1)).count_ones()) << place_shift)
    proof if are_keys(keys) {
      prove every k in 0..lanes { u64(marks[k]) == mark_of(keys[k]) }

      // This is one of the slowest goals, so it's told how to go.
      prove every k in 0..lanes { all[k] == narrow_union(marks, lanes) } by {
        unfold narrow_union(marks, lanes) 17
        cases k
      }

      narrow_places(keys, marks, places)
    }

    places
  } else {
    marks = row_of<u64, lanes>(k => u64(1) << ((keys[k] >> last_bit_shift) & 63))
    prove every k in 0..lanes { marks[k] == mark_of(keys[k]) } by { a_narrow_mark(keys[k]) }
    var all: u64 = 0
    for k in 0..lanes {
      invariant all == union(keys, k)

      all |= marks[k]
    }

    places = row_of<i32, lanes>(k => i32((all & (marks[k] - 1)).count_ones()) << place_shift)
    proof if are_keys(keys) { places_by_counting(keys, places) }
    places
  }
}

// Returns the lower half of the keys in two rows, in no order. Each lane's lower key is in `low`.
//
// This is a bitonic sorting network that stops once it knows the halves. Every comparison is
// between the two rows. A `mirror` sets two sorted runs against each other, end to end, and the
// steps after it sort the result, with shuffles that seldom cross 16 bytes.
inline fn lower_half<lanes>(low: Row<lanes>, high: Row<lanes>) -> Row<lanes> {
  require lanes is 4 | 8 | 16 | 32
  claim if every k in 0..lanes { low[k] <= high[k] } { is_lower_half(low, high, result) }

  var rows = Rows<lanes> { low, high }
  spec first = rows
  rows = rows.mirror<2>().unzip().mirror<4>()
  if lanes > 4 { rows = rows.exchange<2>().unzip().mirror<8>() }
  if lanes > 8 { rows = rows.unzip().unzip().exchange<4>().mirror<16>() }
  if lanes > 16 {
    rows = rows.unzip().unzip().exchange<4>().exchange<8>().mirror<32>()
  }

  // For any limit, the network moves the keys that are below it just as it would move 0s and 1s.
  prove every limit: Int { rows.below(limit) == first.below(limit).sorted(lanes) } by {
    unfold first.below(limit).sorted(lanes)
  }

  proof if every k in 0..lanes { low[k] <= high[k] } { sorting_keeps_the_lower_half(first, rows) }
  rows.low
}

data Rows<lanes> { low: Row<lanes>, high: Row<lanes> }

inline fn ordered<lanes>(a: Row<lanes>, b: Row<lanes>) -> Rows<lanes> {
  claim are_ordered(a, b, result)

  Rows { low: combine(a, b, (x, y) => min(x, y)), high: combine(a, b, (x, y) => max(x, y)) }
}

// Compares each run of `span` lanes with the other row's, reversed.
inline fn Rows.mirror<lanes, span>(self) -> Rows<lanes> {
  claim every limit: Int { result.below(limit) == @below(limit).mirrored(span) }

  reversed = swapped<i32, lanes, span - 1>(@high)
  rows = ordered(@low, reversed)
  prove every limit: Int { rows.below(limit) == @below(limit).mirrored(span) } by {
    a_mirror_on_masks(self, reversed, rows, span, limit)
  }

  rows
}

// Compares neighbors in the same row. Of every four lanes, the first two get the low row's results.
inline fn Rows.unzip(self) -> Rows<lanes> {
  claim every limit: Int { result.below(limit) == @below(limit).unzipped() }

  evens = row_of<i32, lanes>(k => if (k & 2) == 0 {
    @low[(k & ~3) + 2 * (k & 1)]
  } else {
    @high[(k & ~3) + 2 * (k & 1)]
  })

  odds = row_of<i32, lanes>(k => if (k & 2) == 0 {
    @low[(k & ~3) + 2 * (k & 1) + 1]
  } else {
    @high[(k & ~3) + 2 * (k & 1) + 1]
  })

  rows = ordered(evens, odds)
  prove every limit: Int { rows.below(limit) == @below(limit).unzipped() } by {
    an_unzip_on_masks(self, evens, odds, rows, limit)
  }

  rows
}

// Compares lanes that are `step` apart in the same row. The first gets the low row's results.
inline fn Rows.exchange<lanes, step>(self) -> Rows<lanes> {
  claim every limit: Int { result.below(limit) == @below(limit).exchanged(step) }

  firsts = row_of<i32, lanes>(k => if (k & step) == 0 { @low[k] } else { @high[k ^ step] })
  seconds = row_of<i32, lanes>(k => if (k & step) == 0 { @low[k ^ step] } else { @high[k] })
  rows = ordered(firsts, seconds)
  prove every limit: Int { rows.below(limit) == @below(limit).exchanged(step) } by {
    an_exchange_on_masks(self, firsts, seconds, rows, step, limit)
  }

  rows
}
