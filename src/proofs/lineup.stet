// Which of the textbook's paths each lane stands for, and why the keys keep just its list.

part of ranking

// The path in each lane, once `at` positions have been decided. Vacant and unused lanes have paths
// too, which are what keeps their keys in range.
pub spec data Lineup { book: Textbook, at: Int, paths: [[Bool]] }

pub spec fn Lineup.first(book: Textbook, count: Int) -> Lineup {
  Lineup { book, at: 0, paths: range_list(0, count).map(_ => book.frozen[..0]) }
}

pub spec fn Lineup.is_shaped(self, count: Int) -> Bool {
  @paths.size == count
    and 0 <= @at <= @book.heard.size
    and is_bounded(@book.heard, 128)
    and every k in 0..count { @paths[k].size == @at }
}

// A node of this size comes next.
pub spec fn Lineup.is_at_node(self, size: Int) -> Bool {
  is_node(@at, size) and @at + size <= @book.heard.size
}

pub spec fn Lineup.node(self, k: Int, size: Int) -> [Int] {
  require 0 <= k < @paths.size, is_node_size(size), size <= @book.heard.size

  node_beliefs(@book.heard, @paths[k], size)
}

pub spec fn Lineup.is_frozen_for(self, size: Int) -> Bool {
  @at >= 0
    and size >= 0
    and @at + size <= @book.frozen.size
    and every i in @at..@at + size { @book.frozen[i] }
}

// Every path has gone on with zeros.
pub spec fn Lineup.skipped(self, size: Int) -> Lineup {
  opaque

  require size >= 0
  claim result.book == @book and result.at == @at + size and result.paths.size == @paths.size
  claim every k in 0..@paths.size { result.paths[k] == @paths[k] + same_bits(size, false) }

  Lineup { book: @book, at: @at + size, paths: @paths.map(path => path + same_bits(size, false)) }
}

// Each lane's path has come from its origin, and has decided a node whose encoding is its block.
pub spec fn Lineup.after(self, origins: [i32], blocks: [[Bool]], size: Int) -> Lineup {
  opaque

  require @paths.size is 4 | 8 | 16 | 32, origins.size == @paths.size, blocks.size == @paths.size
  claim result.book == @book and result.at == @at + size and result.paths.size == @paths.size
  claim every k in 0..@paths.size {
    result.paths[k] == @paths[lane_in(origins[k], @paths.size)] + polar(blocks[k])
  }

  paths =
    range_list(0, @paths.size).map(k => @paths[lane_in(origins[k], @paths.size)] + polar(blocks[k]))
  Lineup { book: @book, at: @at + size, paths }
}

spec fn real_paths(keys: [i32], paths: [[Bool]]) -> [[Bool]] {
  opaque

  require paths.size == keys.size

  real_lanes(keys).map(k => paths[k])
}

spec fn real_lanes(keys: [i32]) -> [Int] {
  claim every k in result { 0 <= k < keys.size and is_real(keys[k]) }
  claim every k in 0..keys.size { not is_real(keys[k]) or result.has(k) }
  claim every j in 0..result.size {
    every i in 0..j { result[i] < result[j] }
  }

  range_list(0, keys.size).filter(k => is_real(keys[k]))
}

// The lanes' real paths are the textbook's list, and their keys have its metrics and its order.
pub spec fn Ranking.ranks(self, lineup: Lineup) -> Bool {
  is_width(n, lanes)
    and lineup.book.list_size == n
    and lineup.is_shaped(lanes)
    and are_ranked(@keys, lineup)
}

spec fn are_ranked(keys: [i32], lineup: Lineup) -> Bool {
  opaque

  require lineup.paths.size == keys.size

  paths = lineup.paths
  are_keys(keys)
    and count_below(keys, 0) == keys.size - lineup.book.list_size
    and (every k in 0..keys.size { has_metric(keys[k], metric(lineup.book.heard, paths[k])) })
    and lineup.book.has_list(lineup.at, real_paths(keys, paths))
    and every j in 0..keys.size {
      every k in 0..keys.size {
        not is_real(keys[j])
          or not is_real(keys[k])
          or number_of(paths[j]) >= number_of(paths[k])
          or order_in(keys[j]) < order_in(keys[k])
      }
    }
}

spec fn has_metric(key: Int, own: Int) -> Bool {
  0 <= own <= 1 << 17
    and metric_in(key)
      == own + if key < 0 { Int(unused) } else if is_real(key) { 0 } else { Int(vacant) }
}

pub spec fn Ranking.has_classes_of(self, other: Ranking<n, lanes>) -> Bool {
  every k in 0..lanes {
    is_real(@keys[k]) == is_real(other.keys[k]) and (@keys[k] < 0) == (other.keys[k] < 0)
  }
}

proof fn real_paths_by_lane(keys: [i32], paths: [[Bool]]) {
  spec real = real_paths(keys, paths)

  require paths.size == keys.size

  claim every k in 0..keys.size { not is_real(keys[k]) or real.has(paths[k]) }
  claim every path in real {
    any k in 0..keys.size { is_real(keys[k]) and paths[k] == path }
  }

  claim is_distinct(real) == every j in 0..keys.size {
    every k in 0..keys.size {
      j == k or not is_real(keys[j]) or not is_real(keys[k]) or paths[j] != paths[k]
    }
  }
}

// There are n lanes in use, and each is real or vacant.
proof fn real_and_vacant(keys: [i32]) {
  decreases keys.size
  claim real_lanes(keys).size + count_below(keys, 0) <= keys.size
  claim (real_lanes(keys).size + count_below(keys, 0) == keys.size)
    == every k in 0..keys.size { keys[k] < 4096 * vacant }

  if keys.size == 0 { return }
  last = keys.size - 1
  real_and_vacant(keys[..last])
  filter_same(
    range_list(0, last),
    k => 0 <= k < last and is_real(keys[..last][k]),
    k => 0 <= k <= last and is_real(keys[k]),
  )
  prove real_lanes(keys).size == real_lanes(keys[..last]).size + Int(is_real(keys[last]))
}

proof fn what_is_ranked(keys: [i32], lineup: Lineup) {
  spec real = real_paths(keys, lineup.paths)

  require lineup.paths.size == keys.size, are_ranked(keys, lineup)

  claim is_distinct(real) and 1 <= real.size <= lineup.book.list_size
  claim (real.size == lineup.book.list_size) == every k in 0..keys.size { keys[k] < 4096 * vacant }
  claim any k in 0..keys.size { is_real(keys[k]) }

  unfold are_ranked(keys, lineup)
  unfold real_paths(keys, lineup.paths)
  real_and_vacant(keys)
  prove is_real(keys[real_lanes(keys)[0]])
}

// Of two real paths, the one with the lower key beats the other.
proof fn keys_rank_paths(keys: [i32], lineup: Lineup, j: Int, k: Int, lead: Int) {
  spec (a, b, heard) = (lineup.paths[j], lineup.paths[k], lineup.book.heard)

  require lineup.is_shaped(keys.size),
    are_ranked(keys, lineup),
    0 <= j < keys.size,
    0 <= k < keys.size
  require is_real(keys[j]),
    is_real(keys[k]),
    j != k,
    keys[j] < keys[k] + 4096 * lead + 64 - Int(keys[k]).floor_mod(64)

  claim metric(heard, a) < metric(heard, b) + lead
    or (metric(heard, a) == metric(heard, b) + lead and number_of(a) < number_of(b))

  real_paths_by_lane(keys, lineup.paths)
  if number_of(a) == number_of(b) { textbook.numbers_differ(a, b) }
}

pub proof fn a_new_ranking<n, lanes>(ranking: Ranking<n, lanes>, book: Textbook) {
  require is_width(n, lanes), ranking.is_new(), book.list_size == n, is_bounded(book.heard, 128)
  claim ranking.ranks(Lineup.first(book, lanes)) and ranking.is_filling(1)

  (lineup, keys) = (Lineup.first(book, lanes), ranking.keys)
  textbook.at_the_root(book.heard, [])
  prove every k in 0..lanes { lineup.paths[k] == [] }
  prove every end in 0..=lanes { count_below(keys[..end], 0) == max(end - n, 0) }
  real_paths_by_lane(keys, lineup.paths)
  prove real_paths(keys, lineup.paths).has(lineup.paths[0])
  textbook.the_empty_path_leads(book, 0)
  unfold book.has_list(0, real_paths(keys, lineup.paths))
  unfold are_ranked(keys, lineup)
}

// No path's metric can pass the weight of what was heard, even with the next node's.
pub proof fn metrics_are_bounded(lineup: Lineup, k: Int, size: Int) {
  require lineup.is_shaped(lineup.paths.size), lineup.is_at_node(size), 0 <= k < lineup.paths.size
  claim metric(lineup.book.heard, lineup.paths[k]) + weight(lineup.node(k, size)) <= 1 << 17
  claim is_bounded(lineup.node(k, size), textbook.belief_limit(size))
  claim magnitude(lineup.node(k, size).sum()) <= weight(lineup.node(k, size)) <= 1 << 17

  textbook.within_what_was_heard(lineup.book.heard, lineup.paths[k], size)
  textbook.weight_is_bounded(lineup.book.heard, 128)
  textbook.beliefs_are_bounded(lineup.book.heard, lineup.paths[k], size)
  costs.a_total_is_within_the_weight(lineup.node(k, size))
}

pub spec fn Lineup.cost_of_zeros(self, k: Int, size: Int) -> Int {
  require 0 <= k < @paths.size, size >= 0

  metric(@book.heard, @paths[k] + same_bits(size, false)) - metric(@book.heard, @paths[k])
}

pub proof fn ranked_past_frozen<n, lanes>(
  before: Ranking<n, lanes>,
  lineup: Lineup,
  size: Int,
  charges: Row<lanes>,
  after: Ranking<n, lanes>,
) {
  require before.ranks(lineup), lineup.is_frozen_for(size), before.is_charged(charges, after)
  require every k in 0..lanes { charges[k] == 4096 * lineup.cost_of_zeros(k, size) }
  claim after.ranks(lineup.skipped(size)) and after.has_classes_of(before)

  charged_keys(before.keys, lineup, size, charges, after.keys)
}

proof fn charged_keys(before: [i32], lineup: Lineup, size: Int, charges: [i32], after: [i32]) {
  spec (count, next, heard) = (before.size, lineup.skipped(size), lineup.book.heard)

  require lineup.is_shaped(count),
    are_ranked(before, lineup),
    lineup.is_frozen_for(size),
    charges.size == count,
    after.size == count
  require every k in 0..count {
    after[k] == before[k] +% charges[k] and charges[k] == 4096 * lineup.cost_of_zeros(k, size)
  }

  claim are_ranked(after, next)
  claim every k in 0..count {
    is_real(after[k]) == is_real(before[k]) and (after[k] < 0) == (before[k] < 0)
  }

  unfold are_ranked(before, lineup)
  textbook.weight_is_bounded(heard, 128)
  prove every k in 0..count {
    has_metric(after[k], metric(heard, next.paths[k]))
      and is_real(after[k]) == is_real(before[k])
      and (after[k] < 0) == (before[k] < 0)
      and Int(after[k]).floor_mod(64) == k
      and order_in(after[k]) == order_in(before[k])
  } by {
    textbook.a_metric_is_within_the_weight(heard, next.paths[k])
  }

  same_counts(before, after, 0)
  filter_same(
    range_list(0, count),
    k => 0 <= k < count and is_real(before[k]),
    k => 0 <= k < count and is_real(after[k]),
  )
  prove real_lanes(after) == real_lanes(before)
  unfold real_paths(before, lineup.paths)
  unfold real_paths(after, next.paths)
  textbook.list_after_frozen(
    lineup.book,
    lineup.at,
    real_paths(before, lineup.paths),
    size,
    real_paths(after, next.paths),
  )
  prove every j in 0..count {
    every k in 0..count {
      number_of(next.paths[j]) >= number_of(next.paths[k])
        or number_of(lineup.paths[j]) < number_of(lineup.paths[k])
    }
  } by {
    order_of_parents(
      lineup.paths[j],
      lineup.paths[k],
      same_bits(size, false),
      same_bits(size, false),
    )
  }

  unfold are_ranked(after, next)
}

// If one path is the smaller, so was its parent, unless they have the same one.
proof fn order_of_parents(a: [Bool], b: [Bool], more_a: [Bool], more_b: [Bool]) {
  require a.size == b.size,
    more_a.size == more_b.size,
    number_of(a + more_a) < number_of(b + more_b)
  claim number_of(a) < number_of(b) or a == b

  if number_of(b) < number_of(a) { textbook.order_lasts(b, a, more_b, more_a) }
  if number_of(a) == number_of(b) { textbook.numbers_differ(a, b) }
}

// The total of each path's beliefs about the next node, and of their sizes.
pub spec fn Lineup.has_totals(self, size: Int, total: [i32], sizes: [i32]) -> Bool {
  @is_at_node(size)
    and total.size == @paths.size
    and sizes.size == @paths.size
    and every k in 0..@paths.size {
      total[k] == 2048 * @node(k, size).sum() and sizes[k] == 2048 * weight(@node(k, size))
    }
}

pub proof fn ready_to_fork<n, lanes>(
  ranking: Ranking<n, lanes>,
  lineup: Lineup,
  size: Int,
  total: Row<lanes>,
  sizes: Row<lanes>,
) {
  require ranking.ranks(lineup), lineup.has_totals(size, total, sizes)
  claim ranking.can_fork(total, sizes)

  unfold are_ranked(ranking.keys, lineup)
  prove every k in 0..lanes { has_room(ranking.keys[k], total[k], sizes[k]) } by {
    metrics_are_bounded(lineup, k, size)
    costs.cost_of_same_bits(lineup.node(k, size), false)
  }
}

// A path that has gone through a node whose only free position is its last.
spec fn forked(path: [Bool], size: Int, bit: Bool) -> [Bool] {
  require size >= 1

  (path + same_bits(size - 1, false)) + [bit]
}

proof fn a_fork_has_its_metric(
  keys: [i32],
  lineup: Lineup,
  size: Int,
  total: [i32],
  sizes: [i32],
  lane: Int,
  bit: Bool,
) {
  spec (key, path) =
    (fork_key(keys, total, sizes, lane, bit), forked(lineup.paths[lane], size, bit))
  spec heard = lineup.book.heard

  require lineup.is_shaped(keys.size),
    are_ranked(keys, lineup),
    lineup.has_totals(size, total, sizes),
    0 <= lane < keys.size

  claim path == lineup.paths[lane] + polar(same_bits(size, bit))
  claim key
    == keys[lane] + 4096 * (metric(heard, path) - metric(heard, lineup.paths[lane])) + 32 * Int(bit)
  claim has_metric(key, metric(heard, path))
    and is_real(key) == is_real(keys[lane])
    and (key < 0) == (keys[lane] < 0)
  claim number_of(path) == 2 * number_of(lineup.paths[lane] + same_bits(size - 1, false)) + Int(bit)

  unfold are_ranked(keys, lineup)
  textbook.encoding_of_same_bits(size, bit)
  prove path == lineup.paths[lane] + polar(same_bits(size, bit))
  textbook.metric_of_node(heard, lineup.paths[lane], polar(same_bits(size, bit)))
  polar_undoes_itself(same_bits(size, bit))
  costs.cost_of_same_bits(lineup.node(lane, size), bit)
  costs.a_cost_is_at_most_the_weight(lineup.node(lane, size), same_bits(size, bit))
  metrics_are_bounded(lineup, lane, size)
  textbook.one_more_position(heard, lineup.paths[lane] + same_bits(size - 1, false), bit)
}

// Of two real paths' forks, the one with the lower key beats the other.
proof fn keys_rank_forks(
  keys: [i32],
  lineup: Lineup,
  size: Int,
  total: [i32],
  sizes: [i32],
  j: Int,
  a: Bool,
  k: Int,
  b: Bool,
) {
  require lineup.is_shaped(keys.size),
    are_ranked(keys, lineup),
    lineup.has_totals(size, total, sizes)
  require 0 <= j < keys.size, 0 <= k < keys.size, is_real(keys[j]), is_real(keys[k])
  require fork_key(keys, total, sizes, j, a) < fork_key(keys, total, sizes, k, b)
  claim lineup.book.beats(forked(lineup.paths[j], size, a), forked(lineup.paths[k], size, b))

  a_fork_has_its_metric(keys, lineup, size, total, sizes, j, a)
  a_fork_has_its_metric(keys, lineup, size, total, sizes, k, b)
  heard = lineup.book.heard
  if j == k
      or metric(heard, forked(lineup.paths[j], size, a))
        != metric(heard, forked(lineup.paths[k], size, b)) {
    return
  }

  keys_rank_paths(
    keys,
    lineup,
    j,
    k,
    metric(heard, lineup.paths[j]) - metric(heard, lineup.paths[k]),
  )
  textbook.order_lasts(
    lineup.paths[j],
    lineup.paths[k],
    polar(same_bits(size, a)),
    polar(same_bits(size, b)),
  )
}

pub proof fn ranked_past_a_fork<n, lanes>(
  before: Ranking<n, lanes>,
  lineup: Lineup,
  size: Int,
  total: Row<lanes>,
  sizes: Row<lanes>,
  chosen: Fork<lanes>,
  blocks: [[Bool]],
  after: Ranking<n, lanes>,
) {
  require before.ranks(lineup),
    lineup.has_totals(size, total, sizes),
    before.is_forked(total, sizes, chosen, after)
  require lineup.is_frozen_for(size - 1), not lineup.book.frozen[lineup.at + size - 1]
  require blocks.size == lanes,
    every k in 0..lanes { blocks[k] == same_bits(size, chosen.bits[k] < 0) }
  claim after.ranks(lineup.after(chosen.origins, blocks, size))
  claim every k in 0..lanes { chosen.bits[k] is 0 | -1 }

  next = lineup.after(chosen.origins, blocks, size)
  (heard, keys, zeros) = (lineup.book.heard, before.keys, same_bits(size - 1, false))
  unfold before.is_forked(total, sizes, chosen, after)
  prove every k in 0..lanes {
    next.paths[k] == forked(lineup.paths[chosen.parent(k)], size, chosen.bits[k] < 0)
      and has_metric(after.keys[k], metric(heard, next.paths[k]))
      and is_real(after.keys[k]) == is_real(keys[chosen.parent(k)])
  } by {
    a_fork_has_its_metric(keys, lineup, size, total, sizes, chosen.parent(k), chosen.bits[k] < 0)
  }

  what_is_ranked(keys, lineup)
  real_paths_by_lane(keys, lineup.paths)
  prove every j in 0..lanes {
    every k in 0..lanes {
      j == k
        or not is_real(after.keys[j])
        or not is_real(after.keys[k])
        or (next.paths[j] != next.paths[k]
          and (number_of(next.paths[j]) >= number_of(next.paths[k])
            or order_in(after.keys[j]) < order_in(after.keys[k])))
    }
  } by {
    forks_are_in_order(
      keys,
      lineup,
      size,
      chosen.parent(j),
      chosen.bits[j] < 0,
      chosen.parent(k),
      chosen.bits[k] < 0,
    )
  }

  kept = real_paths(after.keys, next.paths)
  real_paths_by_lane(after.keys, next.paths)
  real_and_vacant(after.keys)
  prove kept.size == real_lanes(after.keys).size by { unfold real_paths(after.keys, next.paths) }
  prove every lane in 0..lanes {
    not is_real(keys[lane])
      or (lineup.book.is_kept_or_beaten(kept, forked(lineup.paths[lane], size, false))
        and lineup.book.is_kept_or_beaten(kept, forked(lineup.paths[lane], size, true)))
  } by {
    a_fork_is_kept_or_beaten(
      before, lineup, size, total, sizes, chosen, next.paths, after, lane, false,
    )
    a_fork_is_kept_or_beaten(
      before, lineup, size, total, sizes, chosen, next.paths, after, lane, true,
    )
  }

  list_after_a_node(keys, lineup, size, kept)
  unfold are_ranked(after.keys, next)
}

proof fn forks_are_in_order(
  keys: [i32],
  lineup: Lineup,
  size: Int,
  j: Int,
  a: Bool,
  k: Int,
  b: Bool,
) {
  spec (first, second) = (forked(lineup.paths[j], size, a), forked(lineup.paths[k], size, b))

  require lineup.is_shaped(keys.size), are_ranked(keys, lineup), size >= 1
  require 0 <= j < keys.size, 0 <= k < keys.size, is_real(keys[j]), is_real(keys[k])

  claim first != second or (j == k and a == b)
  claim number_of(first) >= number_of(second)
    or order_in(keys[j]) < order_in(keys[k])
    or (j == k and b and not a)

  zeros = same_bits(size - 1, false)
  real_paths_by_lane(keys, lineup.paths)
  if number_of(first) < number_of(second) {
    order_of_parents(lineup.paths[j], lineup.paths[k], zeros + [a], zeros + [b])
  }
}

proof fn a_fork_is_kept_or_beaten<n, lanes>(
  before: Ranking<n, lanes>,
  lineup: Lineup,
  size: Int,
  total: Row<lanes>,
  sizes: Row<lanes>,
  chosen: Fork<lanes>,
  paths: [[Bool]],
  after: Ranking<n, lanes>,
  lane: Int,
  bit: Bool,
) {
  spec (kept, own) = (real_paths(after.keys, paths), forked(lineup.paths[lane], size, bit))

  require before.ranks(lineup), lineup.has_totals(size, total, sizes), paths.size == lanes
  require 0 <= lane < lanes,
    is_real(before.keys[lane]),
    before.takes_or_beats(total, sizes, chosen, lane, bit)
  require count_below(after.keys, 0) == lanes - n
  require every k in 0..lanes {
    paths[k] == forked(lineup.paths[chosen.parent(k)], size, chosen.bits[k] < 0)
      and is_real(after.keys[k]) == is_real(before.keys[chosen.parent(k)])
      and metric_in(after.keys[k]) == metric_in(before.key_taken(total, sizes, chosen, k))
  }

  claim lineup.book.is_kept_or_beaten(kept, own)

  real_paths_by_lane(after.keys, paths)
  if kept.has(own) { return }

  a_fork_has_its_metric(before.keys, lineup, size, total, sizes, lane, bit)
  prove every k in 0..lanes { after.keys[k] < 4096 * vacant }
  real_and_vacant(after.keys)
  prove every k in 0..lanes {
    not is_real(after.keys[k]) or lineup.book.beats(paths[k], own)
  } by {
    keys_rank_forks(
      before.keys,
      lineup,
      size,
      total,
      sizes,
      chosen.parent(k),
      chosen.bits[k] < 0,
      lane,
      bit,
    )
  }
}

proof fn list_after_a_node(keys: [i32], lineup: Lineup, size: Int, kept: [[Bool]]) {
  spec (book, last) = (lineup.book, lineup.at + size - 1)

  require lineup.is_shaped(keys.size), are_ranked(keys, lineup), lineup.is_at_node(size)
  require lineup.is_frozen_for(size - 1),
    not book.frozen[last],
    is_distinct(kept),
    kept.size <= book.list_size
  require every path in kept {
    any k in 0..keys.size {
      is_real(keys[k])
        and (path == forked(lineup.paths[k], size, false)
          or path == forked(lineup.paths[k], size, true))
    }
  }

  require every k in 0..keys.size {
    not is_real(keys[k])
      or (book.is_kept_or_beaten(kept, forked(lineup.paths[k], size, false))
        and book.is_kept_or_beaten(kept, forked(lineup.paths[k], size, true)))
  }

  claim book.has_list(lineup.at + size, kept)

  (real, zeros) = (real_paths(keys, lineup.paths), same_bits(size - 1, false))
  parents = real.map(path => path + zeros)
  textbook.list_after_frozen(book, lineup.at, real, size - 1, parents)
  real_paths_by_lane(keys, lineup.paths)

  textbook.list_after_fork(book, last, parents, kept)
}

// Each margin is at most the size of every belief that its path has about the next node.
pub spec fn Lineup.has_margins(self, size: Int, margins: [i32]) -> Bool {
  @is_at_node(size) and margins.size == @paths.size and every k in 0..@paths.size {
    margins[k] >= 0
      and margins[k] % 2048 == 0
      and every i in 0..size { margins[k] <= 2048 * magnitude(@node(k, size)[i]) }
  }
}

pub proof fn ranked_past_a_settled_node<n, lanes>(
  ranking: Ranking<n, lanes>,
  lineup: Lineup,
  size: Int,
  margins: Row<lanes>,
  origins: [i32],
  blocks: [[Bool]],
) {
  require ranking.ranks(lineup), lineup.has_margins(size, margins), ranking.beats_branches(margins)
  require every i in lineup.at..lineup.at + size { not lineup.book.frozen[i] }
  require origins.size == lanes,
    blocks.size == lanes,
    every k in 0..lanes { origins[k] == k and blocks[k] == signs(lineup.node(k, size)) }
  claim ranking.ranks(lineup.after(origins, blocks, size))

  next = lineup.after(origins, blocks, size)
  settled_keys(ranking.keys, lineup, size, margins, next)
}

proof fn settled_keys(keys: [i32], lineup: Lineup, size: Int, margins: [i32], next: Lineup) {
  spec (count, book, heard) = (keys.size, lineup.book, lineup.book.heard)

  require lineup.is_shaped(count), are_ranked(keys, lineup), lineup.has_margins(size, margins)
  require every i in lineup.at..lineup.at + size { not book.frozen[i] }
  require every k in 0..count {
    every j in 0..count { keys[k] < 0 or keys[k] +% 2 *% margins[k] > keys[j] }
  }

  require next.book == book, next.at == lineup.at + size, next.paths.size == count
  require every k in 0..count {
    next.paths[k] == lineup.paths[k] + polar(signs(lineup.node(k, size)))
  }

  claim are_ranked(keys, next)

  unfold are_ranked(keys, lineup)
  what_is_ranked(keys, lineup)
  prove every k in 0..count {
    not is_real(keys[k])
      or (keys[k] +% 2 *% margins[k] == keys[k] + 2 * margins[k]
        and is_real(keys[k] + 2 * margins[k]))
  } by {
    metrics_are_bounded(lineup, k, size)
    costs.pairs_are_within_the_weight(lineup.node(k, size))
    prove margins[k] <= 2048 * magnitude(lineup.node(k, size)[0])
  }

  prove every k in 0..count { keys[k] < 4096 * vacant }
  (chosen, real) = (real_lanes(keys), real_paths(keys, lineup.paths))
  leads = chosen.map(k => Int(margins[k]) / 2048)
  unfold real_paths(keys, lineup.paths)
  prove every j in 0..real.size {
    every k in 0..real.size {
      lead = metric(heard, real[k]) + leads[k] - metric(heard, real[j])
      lead > 0 or (lead == 0 and number_of(real[j]) < number_of(real[k]))
    }
  } by {
    if chosen[j] != chosen[k] {
      keys_rank_paths(keys, lineup, chosen[j], chosen[k], leads[k])
    }
  }

  textbook.list_after_settled(book, lineup.at, real, leads, size, size)
  prove every k in 0..count {
    next.paths[k] == textbook.as_believed(heard, lineup.paths[k], size, size)
      and metric(heard, next.paths[k]) == metric(heard, lineup.paths[k])
  } by {
    prove polar(signs(lineup.node(k, size)))[..size] == polar(signs(lineup.node(k, size)))
    textbook.following_the_beliefs(heard, lineup.paths[k], size, 0, size - 1)
  }

  unfold real_paths(keys, next.paths)
  prove real_paths(keys, next.paths)
    == real.map(path => textbook.as_believed(heard, path, size, size))
  prove every j in 0..count {
    every k in 0..count {
      number_of(next.paths[j]) >= number_of(next.paths[k])
        or number_of(lineup.paths[j]) < number_of(lineup.paths[k])
    }
  } by {
    order_of_parents(
      lineup.paths[j],
      lineup.paths[k],
      polar(signs(lineup.node(j, size))),
      polar(signs(lineup.node(k, size))),
    )
  }

  unfold are_ranked(keys, next)
}

// Reading the list.

pub spec fn Ranking.is_in_use(self, k: Int) -> Bool { 0 <= k < lanes and @keys[k] >= 0 }

// Whether a lane's key is at most another's.
pub spec fn Ranking.is_before(self, j: Int, k: Int) -> Bool {
  require 0 <= j < lanes, 0 <= k < lanes

  @keys[j] <= @keys[k]
}

pub spec fn Ranking.has_keys(self) -> Bool { are_keys(@keys) }

pub proof fn a_ranking_has_keys<n, lanes>(ranking: Ranking<n, lanes>, lineup: Lineup) {
  require ranking.ranks(lineup)
  claim ranking.has_keys() and any k in 0..lanes { ranking.is_in_use(k) }
}

pub proof fn the_likeliest_leads<n, lanes>(
  ranking: Ranking<n, lanes>,
  lineup: Lineup,
  leader: Int,
  rival: Int,
) {
  spec (keys, path) = (ranking.keys, lineup.paths[leader])

  require ranking.ranks(lineup), ranking.is_in_use(leader)
  require every k in 0..lanes {
    k == leader or keys[k] < 0 or (keys[leader] <= keys[k] and rival <= metric_in(keys[k]))
  }

  claim lineup.book.is_led_by(path, rival)
    and keys[leader] >> metric_shift == metric(lineup.book.heard, path)

  unfold are_ranked(keys, lineup)
  what_is_ranked(keys, lineup)
  prove is_real(keys[leader])
  real_paths_by_lane(keys, lineup.paths)
}

// At the end of a block no lane is vacant, so those in use are the survivors.
pub proof fn lanes_are_the_survivors<n, lanes>(ranking: Ranking<n, lanes>, lineup: Lineup) {
  spec (book, paths) = (lineup.book, lineup.paths)

  require ranking.ranks(lineup),
    lineup.at == book.frozen.size,
    free_positions(book.frozen).size >= 5

  claim every k in 0..lanes { not ranking.is_in_use(k) or book.survivors().has(paths[k]) }
  claim every path in book.survivors() {
    any k in 0..lanes { ranking.is_in_use(k) and paths[k] == path }
  }

  claim every j in 0..lanes {
    every k in 0..lanes {
      j == k
        or not ranking.is_in_use(j)
        or not ranking.is_before(j, k)
        or book.beats(paths[j], paths[k])
    }
  }

  (keys, real) = (ranking.keys, real_paths(ranking.keys, paths))
  unfold book.has_list(lineup.at, real)
  textbook.five_free_positions_fill_a_list(book.frozen, lineup.at)
  what_is_ranked(keys, lineup)
  real_paths_by_lane(keys, paths)
  prove every path in real { book.survivors().has(path) }
  prove every j in 0..lanes {
    every k in 0..lanes {
      j == k
        or not ranking.is_in_use(j)
        or not ranking.is_before(j, k)
        or book.beats(paths[j], paths[k])
    }
  } by {
    keys_rank_paths(keys, lineup, j, k, 0)
  }
}
