// What a fork does to the keys, whatever paths they stand for.

part of ranking

pub spec fn is_width(n: Int, lanes: Int) -> Bool { lanes is 4 | 8 | 16 | 32 and 1 <= n <= lanes }

// The fields of a key.

spec fn metric_in(key: Int) -> Int { key.floor_div(4096) }

// Its parent's place and its last bit.
spec fn order_in(key: Int) -> Int { key.floor_div(64).floor_mod(64) }

spec fn next_bit_in(key: Int) -> Int { key.floor_div(32).floor_mod(2) }

pub spec fn lane_in(origin: Int, lanes: Int) -> Int {
  require lanes is 4 | 8 | 16 | 32
  claim 0 <= result < lanes

  match lanes {
    4 => origin.floor_mod(4)
    8 => origin.floor_mod(8)
    16 => origin.floor_mod(16)
    else => origin.floor_mod(32)
  }
}

spec fn are_keys(keys: [i32]) -> Bool {
  keys.size is 4 | 8 | 16 | 32 and every k in 0..keys.size {
    Int(keys[k]).floor_mod(64) == k and order_in(keys[k]) < 2 * keys.size
  }
}

// A lane is unused, or holds a path of the textbook's list, or is vacant.
spec fn is_real(key: Int) -> Bool { 0 <= key < 4096 * vacant }

spec fn first_key(n: Int, k: Int) -> Int {
  129 * k + 4096 * (if k == 0 { 0 } else if k < n { Int(vacant) } else { Int(unused) })
}

pub spec fn Ranking.is_new(self) -> Bool {
  every k in 0..lanes { @keys[k] == first_key(n, k) }
}

// The first `count` lanes have the paths, and the rest of the first n are vacant.
pub spec fn Ranking.is_filling(self, count: Int) -> Bool {
  every k in 0..lanes {
    is_real(@keys[k]) == (k < count) and (@keys[k] < 0) == (k >= n)
  }
}

pub spec fn Ranking.is_charged(self, charges: Row<lanes>, after: Ranking<n, lanes>) -> Bool {
  every k in 0..lanes { after.keys[k] == @keys[k] +% charges[k] }
}

pub spec fn Ranking.beats_branches(self, margins: Row<lanes>) -> Bool {
  every k in 0..lanes {
    every j in 0..lanes { @keys[k] < 0 or @keys[k] +% 2 *% margins[k] > @keys[j] }
  }
}

proof fn a_full_mask_has_every_lane(count: Int) {
  require 1 <= count <= 32
  claim every k in 0..32 { has_bit32(u32.max_value() >> (32 - count), k) == (k < count) } by bits
}

pub proof fn a_key_has_its_lane(key: i32, count: Int) {
  require count is 4 | 8 | 16 | 32
  claim key & i32(count - 1) == lane_in(key, count)
  claim if Int(key).floor_mod(64) < count { lane_in(key, count) == Int(key).floor_mod(64) }
}

// Places.

spec fn are_places(keys: [i32], places: [i32]) -> Bool {
  places.size == keys.size and every k in 0..keys.size {
    0 <= places[k] < 128 * keys.size and places[k] % 128 == 0 and every j in 0..keys.size {
      order_in(keys[j]) >= order_in(keys[k]) or places[j] < places[k]
    }
  }
}

spec fn mark_of(key: Int) -> u64 { u64(1) <<% order_in(key) }

proof fn a_narrow_mark(key: i32) {
  claim (key >> 6) & 63 == order_in(key)
  claim if order_in(key) < 32 {
    (key >> 6) & 31 == order_in(key) and u64(u32(1) <<% order_in(key)) == mark_of(key)
  }
}

spec fn union(keys: [i32], count: Int) -> u64 {
  require 0 <= count <= keys.size

  if count == 0 { 0 } else { union(keys, count - 1) | mark_of(keys[count - 1]) }
}

spec fn narrow_union(marks: [u32], count: Int) -> u32 {
  require 0 <= count <= marks.size

  if count == 0 { 0 } else { narrow_union(marks, count - 1) | marks[count - 1] }
}

spec fn marks_below(all: u64, order: Int) -> Int {
  opaque

  require 0 <= order < 64

  (all & ((u64(1) <<% order) -% 1)).count_ones()
}

proof fn one_more_mark(all: u64, order: Int) {
  require 0 <= order < 64
  claim (all | (u64(1) <<% order)).count_ones() <= all.count_ones() + 1 by bits
}

proof fn a_union_has_its_marks(keys: [i32], count: Int) {
  require 0 <= count <= keys.size
  decreases count
  claim union(keys, count).count_ones() <= count
  claim every k in 0..count { has_bit(union(keys, count), order_in(keys[k])) }

  if count == 0 { return }
  a_union_has_its_marks(keys, count - 1)
  one_more_mark(union(keys, count - 1), order_in(keys[count - 1]))
  set_bit_if(union(keys, count - 1), order_in(keys[count - 1]), true)
}

proof fn one_more_order(all: u64, order: Int) {
  require 0 <= order < 64
  claim marks_below(all, order) + Int(has_bit(all, order))
    == if order == 63 { all.count_ones() } else { marks_below(all, order + 1) } by bits
  claim marks_below(all, order) >= 0 by bits
}

proof fn a_mark_counts_for_later_ones(all: u64, order: Int, later: Int) {
  require 0 <= order < later <= 64, has_bit(all, order)
  decreases later
  claim 0
    <= marks_below(all, order)
    < if later == 64 { all.count_ones() } else { marks_below(all, later) }

  one_more_order(all, later - 1)
  if later > order + 1 { a_mark_counts_for_later_ones(all, order, later - 1) }
}

proof fn places_by_counting(keys: [i32], places: [i32]) {
  spec all = union(keys, keys.size)

  require places.size == keys.size
  require every k in 0..keys.size {
    places[k] == 128 * (all & (mark_of(keys[k]) -% 1)).count_ones()
  }

  claim are_places(keys, places)

  a_union_has_its_marks(keys, keys.size)
  prove every k in 0..keys.size {
    places[k] == 128 * marks_below(all, order_in(keys[k])) and 0 <= places[k] < 128 * keys.size
  } by {
    unfold marks_below(all, order_in(keys[k]))
    a_mark_counts_for_later_ones(all, order_in(keys[k]), 64)
  }

  prove every k in 0..keys.size {
    every j in 0..keys.size {
      order_in(keys[j]) >= order_in(keys[k]) or places[j] < places[k]
    }
  }
}

proof fn narrow_places(keys: [i32], marks: [u32], places: [i32]) {
  spec all = narrow_union(marks, marks.size)

  require marks.size == keys.size, places.size == keys.size
  require every k in 0..keys.size { u64(marks[k]) == mark_of(keys[k]) and marks[k] != 0 }
  require every k in 0..keys.size { places[k] == 128 * (all & (marks[k] -% 1)).count_ones() }

  claim are_places(keys, places)

  a_narrow_union(keys, marks, keys.size)

  places_by_counting(keys, places)
}

proof fn a_narrow_union(keys: [i32], marks: [u32], count: Int) {
  require marks.size == keys.size,
    0 <= count <= keys.size,
    every k in 0..keys.size { u64(marks[k]) == mark_of(keys[k]) }
  decreases count
  claim u64(narrow_union(marks, count)) == union(keys, count)

  if count == 0 { return }
  a_narrow_union(keys, marks, count - 1)
}

// The new keys have the metrics of those that were kept, and are in the order of their messages.
spec fn are_adopted(before: [i32], kept: [i32], origins: [i32], after: [i32]) -> Bool {
  count = before.size
  are_keys(after)
    and after.size == count
    and kept.size == count
    and origins.size == count
    and (every k in 0..count { metric_in(after[k]) == metric_in(kept[k]) })
    and every j in 0..count {
      every k in 0..count {
        (a, b) = (lane_in(origins[j], count), lane_in(origins[k], count))
        if order_in(before[a]) < order_in(before[b])
            or (a == b and next_bit_in(kept[j]) < next_bit_in(kept[k])) {
          order_in(after[j]) < order_in(after[k])
        }
      }
    }
}

proof fn adopted_in_order(before: [i32], places: [i32], kept: [i32], origins: [i32], after: [i32]) {
  spec count = before.size

  require are_keys(before),
    are_places(before, places),
    kept.size == count,
    origins.size == count,
    after.size == count
  require every k in 0..count {
    after[k]
      == 4096 * metric_in(kept[k])
        + places[lane_in(origins[k], count)]
        + 64 * next_bit_in(kept[k])
        + k
  }

  claim are_adopted(before, kept, origins, after)

  prove every k in 0..count {
    metric_in(after[k]) == metric_in(kept[k])
      and Int(after[k]).floor_mod(64) == k
      and order_in(after[k])
        == 2 * (places[lane_in(origins[k], count)] / 128) + next_bit_in(kept[k])
  }
}

// Forks.

// The key of the path in a lane, once it has taken a bit.
spec fn fork_key(keys: [i32], total: [i32], sizes: [i32], lane: Int, bit: Bool) -> Int {
  require 0 <= lane < keys.size, total.size == keys.size, sizes.size == keys.size

  keys[lane] + sizes[lane] + if bit { total[lane] + 32 } else { -Int(total[lane]) }
}

// Each charge is a whole metric, and none can wrap a key or take it out of its class.
spec fn has_room(key: Int, total: Int, sizes: Int) -> Bool {
  magnitude(total) <= sizes <= 1 << 28
    and (sizes - total) % 4096 == 0
    and (sizes + total) % 4096 == 0
    and key + 2 * sizes + 32
      < if key < 0 { 0 } else if is_real(key) { 4096 * vacant } else { Int(i32.max_value()) }
}

pub spec fn Ranking.can_fork(self, total: Row<lanes>, sizes: Row<lanes>) -> Bool {
  is_width(n, lanes)
    and are_keys(@keys)
    and count_below(@keys, 0) == lanes - n
    and every k in 0..lanes { has_room(@keys[k], total[k], sizes[k]) }
}

pub spec fn Ranking.can_double(self, total: Row<lanes>, sizes: Row<lanes>, count: Int) -> Bool {
  @can_fork(total, sizes) and count is 1 | 2 | 4 | 8 | 16 and 2 * count <= n and @is_filling(count)
}

pub spec fn Fork.parent(self, k: Int) -> Int {
  require lanes is 4 | 8 | 16 | 32, 0 <= k < lanes

  lane_in(@origins[k], lanes)
}

spec fn Ranking.key_taken(
  self,
  total: Row<lanes>,
  sizes: Row<lanes>,
  chosen: Fork<lanes>,
  k: Int,
) -> Int {
  require lanes is 4 | 8 | 16 | 32, 0 <= k < lanes

  fork_key(@keys, total, sizes, chosen.parent(k), chosen.bits[k] < 0)
}

spec fn Ranking.takes_or_beats(
  self,
  total: Row<lanes>,
  sizes: Row<lanes>,
  chosen: Fork<lanes>,
  lane: Int,
  bit: Bool,
) -> Bool {
  opaque

  require lanes is 4 | 8 | 16 | 32, 0 <= lane < lanes

  (any k in 0..lanes { chosen.parent(k) == lane and (chosen.bits[k] < 0) == bit })
    or every k in 0..lanes {
      @key_taken(total, sizes, chosen, k) < fork_key(@keys, total, sizes, lane, bit)
    }
}

// Each lane takes a different fork, and a real path's fork is only dropped for lower keys.
pub spec fn Ranking.is_forked(
  self,
  total: Row<lanes>,
  sizes: Row<lanes>,
  chosen: Fork<lanes>,
  after: Ranking<n, lanes>,
) -> Bool {
  opaque

  is_width(n, lanes)
    and are_keys(after.keys)
    and count_below(after.keys, 0) == lanes - n
    and (every k in 0..lanes {
      chosen.bits[k] is 0 | -1
        and metric_in(after.keys[k]) == metric_in(@key_taken(total, sizes, chosen, k))
    })
    and (every j in 0..lanes {
      every k in 0..lanes {
        (a, b) = (chosen.parent(j), chosen.parent(k))
        (j == k or a != b or chosen.bits[j] != chosen.bits[k])
          and if order_in(@keys[a]) < order_in(@keys[b])
              or (a == b and chosen.bits[j] > chosen.bits[k]) {
                order_in(after.keys[j]) < order_in(after.keys[k])
              } else {
                true
              }
      }
    })
    and every lane in 0..lanes {
      not is_real(@keys[lane])
        or (@takes_or_beats(total, sizes, chosen, lane, false)
          and @takes_or_beats(total, sizes, chosen, lane, true))
    }
}

proof fn same_counts(a: [i32], b: [i32], limit: Int) {
  require a.size == b.size, every k in 0..a.size { (a[k] < limit) == (b[k] < limit) }
  decreases a.size
  claim count_below(a, limit) == count_below(b, limit)

  if a.size > 0 { same_counts(a[..a.size - 1], b[..a.size - 1], limit) }
}

proof fn only_in_its_lane(keys: [i32], key: i32, lane: Int) {
  require every k in 0..keys.size { k == lane or keys[k] != key }
  decreases keys.size
  claim keys.count(each => each == key) == Int(0 <= lane < keys.size and keys[lane] == key)

  if keys.size > 0 { only_in_its_lane(keys[..keys.size - 1], key, lane) }
}

proof fn twice_counts_twice(keys: [i32], j: Int, k: Int) {
  require 0 <= j < keys.size, 0 <= k < keys.size
  claim keys.count(each => each == keys[k]) >= if j != k and keys[j] == keys[k] { 2 } else { 1 }
}

spec fn Ranking.are_offered(
  self,
  total: Row<lanes>,
  sizes: Row<lanes>,
  low: Row<lanes>,
  high: Row<lanes>,
) -> Bool {
  every k in 0..lanes {
    low[k] == fork_key(@keys, total, sizes, k, total[k] < 0)
      and high[k]
        == if @keys[k] < 0 {
          i32.max_value()
        } else {
          fork_key(@keys, total, sizes, k, total[k] >= 0)
        }
  }
}

proof fn fields_of_a_fork<n, lanes>(
  before: Ranking<n, lanes>,
  total: Row<lanes>,
  sizes: Row<lanes>,
  lane: Int,
  bit: Bool,
) {
  spec key = fork_key(before.keys, total, sizes, lane, bit)

  require before.can_fork(total, sizes), 0 <= lane < lanes

  claim key.floor_mod(32) == lane and lane_in(key, lanes) == lane and next_bit_in(key) == Int(bit)
  claim before.keys[lane] <= key < i32.max_value()
  claim (key < 0) == (before.keys[lane] < 0) and is_real(key) == is_real(before.keys[lane])
}

// Each key that's kept is that of a fork, and is kept once.
proof fn a_kept_key<n, lanes>(
  before: Ranking<n, lanes>,
  total: Row<lanes>,
  sizes: Row<lanes>,
  low: Row<lanes>,
  high: Row<lanes>,
  kept: Row<lanes>,
  k: Int,
) {
  require before.can_fork(total, sizes),
    before.are_offered(total, sizes, low, high),
    is_lower_half(low, high, kept),
    0 <= k < lanes
  claim kept[k]
    == fork_key(before.keys, total, sizes, lane_in(kept[k], lanes), next_bit_in(kept[k]) == 1)
  claim every j in 0..lanes { j == k or kept[j] != kept[k] }

  (key, lane, highest) = (kept[k], Int(kept[k]).floor_mod(32), Int(i32.max_value()))
  prove every j in 0..lanes {
    Int(low[j]).floor_mod(32) == j
      and low[j] < highest
      and low[j] != high[j]
      and (high[j] == highest or Int(high[j]).floor_mod(32) == j)
  } by {
    fields_of_a_fork(before, total, sizes, j, false)
    fields_of_a_fork(before, total, sizes, j, true)
  }

  prove count_below(low, highest) == lanes
  prove count_below(kept, highest) == lanes by { unfold is_lower_half(low, high, kept) }
  prove key < highest
  only_in_its_lane(low, key, lane)
  only_in_its_lane(high, key, lane)
  a_key_is_kept_or_beaten(low, high, kept, key)
  twice_counts_twice(kept, k, k)
  fields_of_a_fork(before, total, sizes, lane, false)
  fields_of_a_fork(before, total, sizes, lane, true)
  prove every j in 0..lanes { j == k or kept[j] != kept[k] } by { twice_counts_twice(kept, j, k) }
}

proof fn a_real_fork<n, lanes>(
  before: Ranking<n, lanes>,
  total: Row<lanes>,
  sizes: Row<lanes>,
  low: Row<lanes>,
  high: Row<lanes>,
  chosen: Fork<lanes>,
  lane: Int,
  bit: Bool,
) {
  require before.can_fork(total, sizes),
    before.are_offered(total, sizes, low, high),
    is_lower_half(low, high, chosen.origins)
  require every k in 0..lanes {
    chosen.bits[k] == -next_bit_in(chosen.origins[k])
      and chosen.origins[k] == before.key_taken(total, sizes, chosen, k)
  }

  require 0 <= lane < lanes, is_real(before.keys[lane])
  claim before.takes_or_beats(total, sizes, chosen, lane, bit)

  key = i32(fork_key(before.keys, total, sizes, lane, bit))
  a_key_is_kept_or_beaten(low, high, chosen.origins, key)
  prove chosen.origins.has(key) or every k in 0..lanes { chosen.origins[k] < key }
}

proof fn forked_by_sorting<n, lanes>(
  before: Ranking<n, lanes>,
  total: Row<lanes>,
  sizes: Row<lanes>,
  low: Row<lanes>,
  high: Row<lanes>,
  chosen: Fork<lanes>,
  after: Ranking<n, lanes>,
) {
  spec kept = chosen.origins

  require before.can_fork(total, sizes),
    before.are_offered(total, sizes, low, high),
    is_lower_half(low, high, kept)
  require are_adopted(before.keys, kept, kept, after.keys),
    every k in 0..lanes { chosen.bits[k] == -next_bit_in(kept[k]) }

  claim before.is_forked(total, sizes, chosen, after)

  prove every k in 0..lanes { kept[k] == before.key_taken(total, sizes, chosen, k) } by {
    a_kept_key(before, total, sizes, low, high, kept, k)
  }

  prove every k in 0..lanes {
    every j in 0..lanes { j == k or kept[j] != kept[k] }
  } by {
    a_kept_key(before, total, sizes, low, high, kept, k)
  }

  prove every lane in 0..lanes {
    not is_real(before.keys[lane])
      or (before.takes_or_beats(total, sizes, chosen, lane, false)
        and before.takes_or_beats(total, sizes, chosen, lane, true))
  } by {
    a_real_fork(before, total, sizes, low, high, chosen, lane, false)
    a_real_fork(before, total, sizes, low, high, chosen, lane, true)
  }

  same_counts(low, before.keys, 0)
  same_counts(kept, after.keys, 0)
  prove count_below(high, 0) == 0
}

proof fn forked_by_doubling<n, lanes>(
  before: Ranking<n, lanes>,
  total: Row<lanes>,
  sizes: Row<lanes>,
  count: Int,
  kept: Row<lanes>,
  chosen: Fork<lanes>,
  after: Ranking<n, lanes>,
) {
  require before.can_double(total, sizes, count),
    are_adopted(before.keys, kept, chosen.origins, after.keys)
  require every k in 0..lanes {
    is_twin = count <= k < 2 * count
    chosen.bits[k] == -Int(is_twin)
      and chosen.origins[k] == (if is_twin { k - count } else { k })
      and kept[k] == before.key_taken(total, sizes, chosen, k)
  }

  claim before.is_forked(total, sizes, chosen, after) and after.is_filling(2 * count)

  prove every k in 0..lanes { chosen.parent(k) == chosen.origins[k] }
  prove every k in 0..lanes {
    next_bit_in(kept[k]) == -chosen.bits[k]
      and is_real(after.keys[k]) == (k < 2 * count)
      and (after.keys[k] < 0) == (k >= n)
  }

  prove every lane in 0..count {
    before.takes_or_beats(total, sizes, chosen, lane, false)
      and before.takes_or_beats(total, sizes, chosen, lane, true)
  } by {
    prove chosen.parent(lane) == lane and chosen.parent(lane + count) == lane
  }
}
