// What the textbook's decoder does over a whole node, so that the real one can take it in one step.

part of textbook

// Beliefs and metrics.

pub proof fn beliefs_last_for_a_node(heard: [Int], path: [Bool], more: [Bool], size: Int) {
  require is_node_size(heard.size), is_node_size(size), size <= heard.size
  require path.size % size + more.size < size
  decreases heard.size - size
  claim node_beliefs(heard, path + more, size) == node_beliefs(heard, path, size)

  if size == heard.size { return }
  still_in_the_parent(path.size, more.size, size)
  beliefs_last_for_a_node(heard, path, more, 2 * size)
}

proof fn still_in_the_parent(at: Int, more: Int, size: Int) {
  require is_node_size(size), at >= 0, more >= 0, at % size + more < size
  claim (at + more) % (2 * size) == at % (2 * size) + more
  claim at % (2 * size) >= size or at % (2 * size) + more < size
}

pub proof fn beliefs_of_left(heard: [Int], path: [Bool], half: Int) {
  require is_node_size(heard.size),
    is_node_size(half),
    is_node(path.size, 2 * half),
    2 * half <= heard.size
  claim node_beliefs(heard, path, half) == left_beliefs(node_beliefs(heard, path, 2 * half))
}

pub proof fn beliefs_of_right(heard: [Int], path: [Bool], left: [Bool]) {
  spec half = left.size

  require is_node_size(heard.size),
    is_node_size(half),
    is_node(path.size, 2 * half),
    2 * half <= heard.size

  claim node_beliefs(heard, path + left, half)
    == right_beliefs(node_beliefs(heard, path, 2 * half), polar(left))

  beliefs_last_for_a_node(heard, path, left, 2 * half)
}

pub proof fn one_more_position(heard: [Int], path: [Bool], bit: Bool) {
  require is_node_size(heard.size)
  claim metric(heard, path + [bit])
    == metric(heard, path) + cost_of(node_beliefs(heard, path, 1)[0], bit)
  claim number_of(path + [bit]) == 2 * number_of(path) + Int(bit)
}

pub proof fn encoding_of_halves(left: [Bool], right: [Bool]) {
  require left.size == right.size, left.size >= 1
  claim polar(left + right) == whole(polar(left), polar(right))
}

// Over a whole node, a path's metric grows by what the node's encoding contradicts.
pub proof fn metric_of_node(heard: [Int], path: [Bool], more: [Bool]) {
  spec size = more.size

  require is_node_size(heard.size), is_node(path.size, size), size <= heard.size
  decreases size

  claim metric(heard, path + more)
    == metric(heard, path) + cost(node_beliefs(heard, path, size), polar(more))

  beliefs = node_beliefs(heard, path, size)
  if size == 1 { return }

  (left, right) = (more[..size / 2], more[size / 2..])
  halves_are_nodes(path.size, size)
  metric_of_node(heard, path, left)
  metric_of_node(heard, path + left, right)

  // Each half costs what its own beliefs say, and those two costs add up to the node's.
  beliefs_of_left(heard, path, size / 2)
  beliefs_of_right(heard, path, left)
  cost_of_halves(beliefs, polar(left), polar(right))
}

pub proof fn a_metric_never_falls(heard: [Int], path: [Bool], count: Int) {
  require is_node_size(heard.size), 0 <= count <= path.size
  decreases path.size
  claim metric(heard, path[..count]) <= metric(heard, path)

  if count == path.size { return }

  a_metric_never_falls(heard, path[..path.size - 1], count)
}

// What a path has cost, and the most that its next node could, are within what was heard.
pub proof fn within_what_was_heard(heard: [Int], path: [Bool], size: Int) {
  require is_node_size(heard.size), is_node(path.size, size), path.size + size <= heard.size
  decreases heard.size - size
  claim metric(heard, path) + weight(node_beliefs(heard, path, size)) <= weight(heard)

  if size == heard.size { return }

  if path.size % (2 * size) == 0 {
    within_what_was_heard(heard, path, 2 * size)
    weight_of_left(node_beliefs(heard, path, 2 * size))
  } else {
    (before, left) = (path[..path.size - size], path[path.size - size..])
    within_what_was_heard(heard, before, 2 * size)
    beliefs_of_right(heard, before, left)
    metric_of_node(heard, before, left)
    weight_of_right(node_beliefs(heard, before, 2 * size), polar(left))
  }
}

pub proof fn a_metric_is_within_the_weight(heard: [Int], path: [Bool]) {
  require is_node_size(heard.size), path.size <= heard.size
  claim metric(heard, path) <= weight(heard)

  all = path + same_bits(heard.size - path.size, false)
  metric_of_a_block(heard, all)
  a_cost_is_at_most_the_weight(heard, polar(all))
}

pub proof fn metric_of_a_block(heard: [Int], path: [Bool]) {
  require is_node_size(heard.size), path.size == heard.size
  claim metric(heard, path) == cost(heard, polar(path))

  metric_of_node(heard, [], path)
}

pub proof fn at_the_root(heard: [Int], path: [Bool]) {
  require is_node_size(heard.size)
  claim node_beliefs(heard, path, heard.size) == heard and metric(heard, []) == 0
}

// The most that a belief about a node can be, since a soft value is at most 128.
pub spec fn belief_limit(size: Int) -> Int {
  require is_node_size(size)

  match size {
    1 => 131_072
    2 => 65_536
    4 => 32_768
    8 => 16_384
    16 => 8192
    32 => 4096
    64 => 2048
    128 => 1024
    256 => 512
    512 => 256
    else => 128
  }
}

pub proof fn beliefs_are_bounded(heard: [Int], path: [Bool], size: Int) {
  require is_node_size(heard.size), is_node_size(size), size <= heard.size, is_bounded(heard, 128)
  decreases heard.size - size
  claim is_bounded(node_beliefs(heard, path, size), belief_limit(size))

  if size < heard.size { beliefs_are_bounded(heard, path, 2 * size) }
}

pub proof fn weight_is_bounded(beliefs: [Int], limit: Int) {
  require is_bounded(beliefs, limit)
  claim weight(beliefs) <= limit * beliefs.size
}

// Inside a node, a path goes as if that node's beliefs were what was heard.
proof fn beliefs_inside(heard: [Int], path: [Bool], more: [Bool], size: Int, part: Int) {
  require is_node_size(heard.size), is_node(path.size, size), size <= heard.size, more.size < size
  require is_node_size(part), part <= size
  decreases size - part
  claim node_beliefs(heard, path + more, part)
    == node_beliefs(node_beliefs(heard, path, size), more, part)

  if part == size {
    beliefs_last_for_a_node(heard, path, more, size)
    return
  }

  beliefs_inside(heard, path, more, size, 2 * part)
  nodes_nest(path.size, size, 2 * part)
  prove (path.size + more.size) % (2 * part) == more.size % (2 * part)
}

pub proof fn nodes_nest(start: Int, size: Int, part: Int) {
  require is_node(start, size), is_node_size(part), part <= size
  decreases size
  claim is_node(start, part)

  if part < size { nodes_nest(start, size / 2, part) }
}

pub proof fn metric_inside(heard: [Int], path: [Bool], more: [Bool], size: Int) {
  require is_node_size(heard.size), is_node(path.size, size), size <= heard.size, more.size <= size
  decreases more.size
  claim metric(heard, path + more)
    == metric(heard, path) + metric(node_beliefs(heard, path, size), more)

  if more.size == 0 { return }

  (before, bit) = (more[..more.size - 1], more[more.size - 1])
  metric_inside(heard, path, before, size)
  beliefs_inside(heard, path, before, size, 1)
}

// A path that goes on as it believes, and so at no cost.
spec fn completed(heard: [Int], path: [Bool]) -> [Bool] {
  require is_node_size(heard.size), path.size <= heard.size
  decreases heard.size - path.size
  claim result.size == heard.size and every at in 0..path.size { result[at] == path[at] }

  if path.size == heard.size {
    path
  } else {
    completed(heard, path + [node_beliefs(heard, path, 1)[0] < 0])
  }
}

proof fn completing_is_free(heard: [Int], path: [Bool]) {
  require is_node_size(heard.size), path.size <= heard.size
  decreases heard.size - path.size
  claim metric(heard, completed(heard, path)) == metric(heard, path)

  if path.size == heard.size { return }
  bit = node_beliefs(heard, path, 1)[0] < 0
  completing_is_free(heard, path + [bit])
}

// The path that leaves another at a position.
pub spec fn branch(path: [Bool], at: Int) -> [Bool] {
  require 0 <= at < path.size

  path[..at] + [not path[at]]
}

// Where no frozen position follows, a branch leads at no further cost to another codeword.
pub proof fn a_branch_is_another_codeword(
  frozen: [Bool],
  beliefs: [Int],
  block: [Bool],
  least: Int,
  at: Int,
) {
  require is_node_size(beliefs.size), frozen.size == beliefs.size, is_codeword(frozen, block)
  require others_cost(frozen, beliefs, block, least),
    0 <= at < frozen.size,
    block.size == frozen.size
  require every later in at..frozen.size { not frozen[later] }
  claim metric(beliefs, branch(polar(block), at)) >= least

  other = completed(beliefs, branch(polar(block), at))
  completing_is_free(beliefs, branch(polar(block), at))
  metric_of_a_block(beliefs, other)
  polar_undoes_itself(other)
  prove other[at] != polar(block)[at]
  unfold is_codeword(frozen, polar(other))
}

// Any block but the one that's believed contradicts a belief.
pub proof fn others_cost_the_weakest(frozen: [Bool], beliefs: [Int], least: Int) {
  require every i in 0..beliefs.size { magnitude(beliefs[i]) >= least }
  claim others_cost(frozen, beliefs, signs(beliefs), least)
}

// Following the beliefs through a node costs nothing, and leaving them costs at least the weakest.
pub proof fn following_the_beliefs(heard: [Int], path: [Bool], size: Int, least: Int, at: Int) {
  spec beliefs = node_beliefs(heard, path, size)
  spec believed = polar(signs(beliefs))

  require is_node_size(heard.size), is_node(path.size, size), size <= heard.size, 0 <= at < size
  require every i in 0..size { magnitude(beliefs[i]) >= least }

  claim metric(heard, path + believed[..at + 1]) == metric(heard, path)
  claim metric(heard, path + branch(believed, at)) >= metric(heard, path) + least

  metric_inside(heard, path, believed[..at + 1], size)
  a_metric_never_falls(beliefs, believed, at + 1)
  metric_of_a_block(beliefs, believed)
  polar_undoes_itself(signs(beliefs))
  signs_cost_nothing(beliefs)
  others_cost_the_weakest(same_bits(size, false), beliefs, least)
  a_branch_is_another_codeword(same_bits(size, false), beliefs, signs(beliefs), least, at)
}

// The order of paths.

pub proof fn numbers_differ(a: [Bool], b: [Bool]) {
  require a.size == b.size, number_of(a) == number_of(b)
  decreases a.size
  claim a == b

  if a.size == 0 { return }
  numbers_differ(a[..a.size - 1], b[..a.size - 1])
}

pub proof fn order_lasts(a: [Bool], b: [Bool], more_a: [Bool], more_b: [Bool]) {
  require more_a.size == more_b.size, number_of(a) < number_of(b)
  decreases more_a.size
  claim number_of(a + more_a) < number_of(b + more_b)

  if more_a.size == 0 { return }

  last = more_a.size - 1
  order_lasts(a, b, more_a[..last], more_b[..last])
}

// The list.

pub spec fn is_distinct(paths: [[Bool]]) -> Bool {
  every j in 0..paths.size {
    every i in 0..j { paths[i] != paths[j] }
  }
}

spec fn Textbook.forks(self, at: Int) -> [[Bool]] {
  opaque

  require 0 <= at < @frozen.size

  @list(at).map(path => path + [false]) + @list(at).map(path => path + [true])
}

pub spec fn Textbook.is_listed(self, path: [Bool]) -> Bool {
  opaque

  path.size <= @frozen.size and @list(path.size).has(path)
}

proof fn forks_have_parents(book: Textbook, at: Int, path: [Bool]) {
  require 0 <= at < book.frozen.size
  claim book.forks(at).has(path) == (path.size == at + 1 and book.is_listed(path[..at]))
}

// Whether a path is listed, from its parent and its rivals.
pub proof fn listed_by_its_parent(book: Textbook, path: [Bool]) {
  spec at = path.size - 1

  require 1 <= path.size <= book.frozen.size

  claim book.is_listed(path)
    == (book.is_listed(path[..at])
      and if book.frozen[at] { not path[at] } else { book.rivals_ahead(path) < book.list_size })

  unfold book.is_listed(path)
  unfold book.list(at + 1)
  unfold book.forks(at)
  unfold book.rivals_ahead(path)
  forks_have_parents(book, at, path)
  if book.frozen[at] {
    unfold book.is_listed(path[..at])
    prove path == path[..at] + [path[at]]
    prove every i in 0..book.list(at).size { book.list(at + 1)[i][..at] == book.list(at)[i] }
  }
}

pub spec fn Textbook.rivals_ahead(self, path: [Bool]) -> Int {
  opaque

  require 1 <= path.size <= @frozen.size

  @forks(path.size - 1).count(other => @beats(other, path))
}

pub proof fn the_empty_path_leads(book: Textbook, rival: Int) { claim book.is_led_by([], rival) }

proof fn a_list_is_distinct(book: Textbook, count: Int) {
  require 0 <= count <= book.frozen.size
  decreases count
  claim is_distinct(book.list(count))

  if count == 0 { return }
  a_list_is_distinct(book, count - 1)
  forks_are_distinct(book, count - 1)
  forks = book.forks(count - 1)
  if not book.frozen[count - 1] {
    filtering_keeps_distinct(
      forks,
      path => forks.count(other => book.beats(other, path)) < book.list_size,
    )
  }
}

proof fn forks_are_distinct(book: Textbook, at: Int) {
  require 0 <= at < book.frozen.size, is_distinct(book.list(at))
  claim is_distinct(book.forks(at))
}

proof fn filtering_keeps_distinct(paths: [[Bool]], keeps: fn([Bool]) -> Bool) {
  require is_distinct(paths)
  decreases paths.size
  claim is_distinct(paths.filter(keeps))

  if paths.size == 0 { return }
  (before, last) = (paths[..paths.size - 1], paths[paths.size - 1])
  filtering_keeps_distinct(before, keeps)
}

proof fn no_more_than_it_is_among(few: [[Bool]], many: [[Bool]]) {
  require is_distinct(few), every path in few { many.has(path) }
  decreases few.size
  claim few.size <= many.size

  if few.size == 0 { return }
  (before, last) = (few[..few.size - 1], few[few.size - 1])
  if many.find(last) is some(at) { no_more_than_it_is_among(before, many.without(at)) }
}

// How many ways there are to choose the first `count` positions.
pub spec fn choices(frozen: [Bool], count: Int) -> Int {
  require 0 <= count <= frozen.size
  claim result >= 1

  if count == 0 {
    1
  } else {
    choices(frozen, count - 1) * if frozen[count - 1] { 1 } else { 2 }
  }
}

pub proof fn five_free_positions_fill_a_list(frozen: [Bool], count: Int) {
  spec free = range_list(0, count).filter(at => not frozen[at]).size

  require 0 <= count <= frozen.size
  decreases count

  claim choices(frozen, count) >= match free {
    0 => 1
    1 => 2
    2 => 4
    3 => 8
    4 => 16
    else => 32
  }

  if count > 0 { five_free_positions_fill_a_list(frozen, count - 1) }
}

// These are the paths of the list after `count` positions, each once and in any order.
pub spec fn Textbook.has_list(self, count: Int, paths: [[Bool]]) -> Bool {
  opaque

  0 <= count <= @frozen.size
    and paths.size >= min(@list_size, choices(@frozen, count))
    and is_distinct(paths)
    and (every path in paths { path.size == count and @is_listed(path) })
    and every path in @list(count) { paths.has(path) }
}

pub proof fn the_list_has_listed_paths(book: Textbook, count: Int) {
  require 0 <= count <= book.frozen.size
  claim every path in book.list(count) { book.is_listed(path) }
}

pub proof fn listed_over_frozen(book: Textbook, path: [Bool], at: Int) {
  require 0 <= at <= path.size <= book.frozen.size, every i in at..path.size { book.frozen[i] }
  decreases path.size
  claim book.is_listed(path)
    == (book.is_listed(path[..at]) and every i in at..path.size { not path[i] })

  if at == path.size { return }

  before = path[..path.size - 1]
  listed_over_frozen(book, before, at)
}

// Every path goes through frozen positions with zeros.
pub proof fn list_after_frozen(
  book: Textbook,
  at: Int,
  paths: [[Bool]],
  size: Int,
  after: [[Bool]],
) {
  require book.has_list(at, paths), size >= 0, 0 <= at, at + size <= book.frozen.size
  require every i in at..at + size { book.frozen[i] }
  require after.size == paths.size,
    every k in 0..paths.size { after[k] == paths[k] + same_bits(size, false) }
  claim book.has_list(at + size, after)

  prove every k in 0..paths.size { book.is_listed(after[k]) } by {
    listed_over_frozen(book, after[k], at)
  }

  prove every path in book.list(at + size) { after.has(path) } by {
    listed_over_frozen(book, path, at)
  }

  prove every more in 0..=size { choices(book.frozen, at + more) == choices(book.frozen, at) }
}

// A fork is kept, or else the list is full of paths that beat it.
pub spec fn Textbook.is_kept_or_beaten(self, kept: [[Bool]], fork: [Bool]) -> Bool {
  kept.has(fork) or (kept.size == @list_size and every path in kept { @beats(path, fork) })
}

pub proof fn list_after_fork(book: Textbook, at: Int, paths: [[Bool]], kept: [[Bool]]) {
  require book.has_list(at, paths), 0 <= at < book.frozen.size, not book.frozen[at]
  require is_distinct(kept), kept.size <= book.list_size
  require every path in kept { path.size == at + 1 and paths.has(path[..at]) }
  require every path in paths {
    book.is_kept_or_beaten(kept, path + [false]) and book.is_kept_or_beaten(kept, path + [true])
  }

  claim book.has_list(at + 1, kept)

  forks = book.forks(at)
  prove every fork in forks { book.is_kept_or_beaten(kept, fork) }

  prove every path in kept { book.is_listed(path[..at]) and forks.has(path) }

  prove every path in kept { book.is_listed(path) } by {
    few_beat_a_kept_path(book, at, kept, path)
  }

  the_list_has_listed_paths(book, at + 1)
  prove every path in book.list(at + 1) { kept.has(path) } by {
    listed_by_its_parent(book, path)
    forks_have_parents(book, at, path)
    ahead = forks.filter(other => book.beats(other, path))
    no_more_than_it_is_among(kept, ahead)
  }

  if kept.size < book.list_size {
    a_list_is_distinct(book, at)
    forks_are_distinct(book, at)
    no_more_than_it_is_among(forks, kept)
    no_more_than_it_is_among(paths, book.list(at))
  }
}

proof fn few_beat_a_kept_path(book: Textbook, at: Int, kept: [[Bool]], path: [Bool]) {
  require 0 <= at < book.frozen.size, kept.has(path), path.size == at + 1
  require every fork in book.forks(at) { book.is_kept_or_beaten(kept, fork) }
  claim book.rivals_ahead(path) < kept.size

  a_list_is_distinct(book, at)
  forks_are_distinct(book, at)
  ahead = book.forks(at).filter(other => book.beats(other, path))
  no_more_than_it_is_among(ahead + [path], kept)
}

// Each path of a full list beats each branch that contradicts a belief of at least its margin.
pub spec fn Textbook.is_settled(self, paths: [[Bool]], margins: [Int]) -> Bool {
  paths.size == @list_size and margins.size == paths.size and every j in 0..paths.size {
    every k in 0..paths.size {
      lead = metric(@heard, paths[k]) + margins[k] - metric(@heard, paths[j])
      lead > 0 or (lead == 0 and number_of(paths[j]) < number_of(paths[k]))
    }
  }
}

// A path that has followed its beliefs through the first `count` positions of a node.
pub spec fn as_believed(heard: [Int], path: [Bool], size: Int, count: Int) -> [Bool] {
  require is_node_size(heard.size), is_node_size(size), 0 <= count <= size <= heard.size

  path + polar(signs(node_beliefs(heard, path, size)))[..count]
}

pub proof fn list_after_settled(
  book: Textbook,
  at: Int,
  paths: [[Bool]],
  margins: [Int],
  size: Int,
  count: Int,
) {
  require book.has_list(at, paths),
    is_node(at, size),
    at + size <= book.frozen.size,
    0 <= count <= size
  require book.is_settled(paths, margins), every i in at..at + size { not book.frozen[i] }
  require every k in 0..paths.size {
    every i in 0..size {
      magnitude(node_beliefs(book.heard, paths[k], size)[i]) >= margins[k]
    }
  }

  decreases count
  claim book.has_list(at + count, paths.map(path => as_believed(book.heard, path, size, count)))

  kept = paths.map(path => as_believed(book.heard, path, size, count))
  if count == 0 { return }

  last = count - 1
  list_after_settled(book, at, paths, margins, size, last)
  before = paths.map(path => as_believed(book.heard, path, size, last))

  prove every k in 0..paths.size { kept[k] == before[k] + [kept[k][at + last]] }
  prove every k in 0..paths.size {
    every j in 0..paths.size { book.beats(kept[j], before[k] + [not kept[k][at + last]]) }
  } by {
    (own, other) = (
      polar(signs(node_beliefs(book.heard, paths[j], size))),
      polar(signs(node_beliefs(book.heard, paths[k], size))),
    )
    following_the_beliefs(book.heard, paths[j], size, margins[j], last)
    following_the_beliefs(book.heard, paths[k], size, margins[k], last)
    if number_of(paths[j]) < number_of(paths[k]) {
      order_lasts(paths[j], paths[k], own[..count], branch(other, last))
    }
  }

  list_after_fork(book, at + last, before, kept)
}

// A node that's all 0s or all 1s has only its last position set.
pub proof fn encoding_of_same_bits(size: Int, bit: Bool) {
  require is_node_size(size)
  decreases size
  claim polar(same_bits(size, bit)) == same_bits(size - 1, false) + [bit]

  if size == 1 { return }
  encoding_of_same_bits(size / 2, bit)
}

pub proof fn zeros_encode_to_zeros(size: Int) {
  require is_node_size(size)
  claim polar(same_bits(size, false)) == same_bits(size, false)

  encoding_of_same_bits(size, false)
}

pub proof fn cost_of_a_frozen_node(heard: [Int], path: [Bool], size: Int) {
  spec beliefs = node_beliefs(heard, path, size)

  require is_node_size(heard.size), is_node(path.size, size), size <= heard.size

  claim 2 * (metric(heard, path + same_bits(size, false)) - metric(heard, path))
    == weight(beliefs) - beliefs.sum()

  zeros_encode_to_zeros(size)
  metric_of_node(heard, path, same_bits(size, false))
  cost_of_same_bits(beliefs, false)
}

// A frozen left half costs what cancels out as the halves' beliefs are added.
pub proof fn cost_of_a_frozen_left(heard: [Int], path: [Bool], half: Int) {
  spec (above, zeros) = (node_beliefs(heard, path, 2 * half), same_bits(half, false))
  spec below = node_beliefs(heard, path + zeros, half)

  require is_node_size(heard.size),
    is_node_size(half),
    is_node(path.size, 2 * half),
    2 * half <= heard.size

  claim below == right_beliefs(above, zeros)
  claim 2 * (metric(heard, path + zeros) - metric(heard, path)) == weight(above) - weight(below)

  halves_are_nodes(path.size, 2 * half)
  zeros_encode_to_zeros(half)
  beliefs_of_right(heard, path, zeros)
  prove (path + zeros) + zeros == path + same_bits(2 * half, false)
  cost_of_a_frozen_node(heard, path, 2 * half)
  cost_of_a_frozen_node(heard, path + zeros, half)
  folding_keeps_the_total(above, half)
  unfold folded(above, half)
}

proof fn frozen_up_to_a_part(heard: [Int], path: [Bool], size: Int, part: Int) {
  spec (beliefs, after) = (node_beliefs(heard, path, size), path + same_bits(size - part, false))

  require is_node_size(heard.size),
    is_node(path.size, size),
    size <= heard.size,
    is_node_size(part),
    part <= size
  decreases size - part

  claim node_beliefs(heard, after, part) == folded(beliefs, part) and is_node(after.size, part)
  claim 2 * (metric(heard, after) - metric(heard, path))
    == weight(beliefs) - weight(folded(beliefs, part))

  if part == size { return }

  frozen_up_to_a_part(heard, path, size, 2 * part)
  before = path + same_bits(size - 2 * part, false)
  cost_of_a_frozen_left(heard, before, part)
}

// What cancels out in a column, as a node's beliefs are added up eight at a time.
pub spec fn canceled_in(beliefs: [Int], column: Int) -> Int {
  require 0 <= column < 8

  count = beliefs.size / 8
  column_sum(magnitudes(beliefs), 8, column, count)
    - magnitude(column_sum(beliefs, 8, column, count))
}

pub spec fn canceled_up_to(beliefs: [Int], count: Int) -> Int {
  require 0 <= count <= 8

  if count == 0 {
    0
  } else {
    canceled_up_to(beliefs, count - 1) + canceled_in(beliefs, count - 1)
  }
}

// A node that's frozen up to its last byte adds up its beliefs, and costs what cancels out.
pub proof fn frozen_up_to_a_byte(heard: [Int], path: [Bool], size: Int) {
  spec (beliefs, after) = (node_beliefs(heard, path, size), path + same_bits(size - 8, false))

  require is_node_size(heard.size), is_node(path.size, size), 8 <= size <= heard.size

  claim every p in 0..8 {
    node_beliefs(heard, after, 8)[p] == column_sum(beliefs, 8, p, size / 8)
  }

  claim 2 * (metric(heard, after) - metric(heard, path)) == canceled_up_to(beliefs, 8)
  claim is_node(after.size, 8)

  frozen_up_to_a_part(heard, path, size, 8)
  prove every p in 0..8 { folded(beliefs, 8)[p] == column_sum(beliefs, 8, p, size / 8) } by {
    folding_keeps_the_columns(beliefs, 8, p)
  }

  columns_add_up(magnitudes(beliefs), 8, size / 8)
  prove magnitudes(beliefs)[..8 * (size / 8)] == magnitudes(beliefs)
  a_small_sum(column_sums(magnitudes(beliefs), 8, size / 8))
  a_small_sum(magnitudes(folded(beliefs, 8)))
  unfold canceled_up_to(beliefs, 8) 9
}

// So those sums fit in 16 bits.
pub proof fn columns_are_bounded(heard: [Int], path: [Bool], size: Int, count: Int) {
  spec beliefs = node_beliefs(heard, path, size)

  require is_node_size(heard.size),
    is_node_size(size),
    8 <= size <= heard.size,
    is_bounded(heard, 128),
    0 <= count <= size / 8

  claim is_bounded(beliefs, 16_384)
  claim every p in 0..8 {
    magnitude(column_sum(beliefs, 8, p, count))
      <= column_sum(magnitudes(beliefs), 8, p, count)
      <= 16_384
  } by {
    beliefs_are_bounded(heard, path, size)
    a_column_is_bounded(beliefs, belief_limit(size), p, count)
  }
}

// A path that stays ahead.

// From `first` on, the path keeps to the frozen bits, and each branch has a metric of `rival` or
// more.
pub spec fn outruns(frozen: [Bool], heard: [Int], path: [Bool], first: Int, rival: Int) -> Bool {
  require is_node_size(heard.size), path.size <= frozen.size, first >= 0

  every at in first..path.size { outruns_at(frozen, heard, path, at, rival) }
}

pub spec fn outruns_at(frozen: [Bool], heard: [Int], path: [Bool], at: Int, rival: Int) -> Bool {
  require is_node_size(heard.size), 0 <= at < path.size <= frozen.size

  if frozen[at] { not path[at] } else { metric(heard, branch(path, at)) >= rival }
}

// The path is listed, and each other one that is has a metric of `rival` or more.
pub spec fn Textbook.is_led_by(self, path: [Bool], rival: Int) -> Bool {
  path.size <= @frozen.size
    and @is_listed(path)
    and every other in @list(path.size) { other == path or metric(@heard, other) >= rival }
}

pub proof fn a_leader_stays_ahead(
  book: Textbook,
  path: [Bool],
  first: Int,
  rival: Int,
  count: Int,
) {
  require 0 <= first <= count <= path.size <= book.frozen.size, metric(book.heard, path) < rival
  require book.is_led_by(path[..first], rival), outruns(book.frozen, book.heard, path, first, rival)
  decreases count
  claim book.is_led_by(path[..count], rival)

  if count == first { return }
  (at, next) = (count - 1, path[..count])
  a_leader_stays_ahead(book, path, first, rival, at)
  prove every fork in book.forks(at) {
    fork.size == count
      and (fork == next or (book.frozen[at] and fork[at]) or metric(book.heard, fork) >= rival)
  }

  listed_by_its_parent(book, next)
  if not book.frozen[at] { prove book.rivals_ahead(next) == 0 }

  prove every other in book.list(count) { other == next or metric(book.heard, other) >= rival } by {
    forks_have_parents(book, at, other)
  }
}

pub proof fn a_leader_that_passes_is_chosen(book: Textbook, path: [Bool]) {
  require path.size == book.frozen.size, book.is_led_by(path, metric(book.heard, path) + 1)
  claim if book.accepts(path) { book.chooses(path) }
}

// From `first` on, each belief has the sign of the block's bit. Before that there are none.
spec fn is_clear(heard: [Int], block: [Bool], first: Int) -> Bool {
  block.size == heard.size and every at in 0..heard.size {
    if at < first { heard[at] == 0 } else if block[at] { heard[at] < 0 } else { heard[at] > 0 }
  }
}

// The bits that are sent decide the positions from `first` on.
proof fn a_clear_block_tells_paths_apart(
  heard: [Int],
  sent: [Bool],
  other: [Bool],
  first: Int,
  at: Int,
) {
  require is_node_size(heard.size), sent.size == heard.size, other.size == heard.size
  require is_clear(heard, polar(sent), first), 0 <= first <= at < heard.size, other[at] != sent[at]
  claim cost(heard, polar(other)) > 0

  prove every i in first..heard.size {
    polar(other)[i] == polar(sent)[i] or cost(heard, polar(other)) > 0
  } by {
    a_cost_has_its_items(heard, polar(other), i, i)
  }

  if cost(heard, polar(other)) <= 0 {
    definition.polar_looks_ahead(polar(other), polar(sent), first)
    polar_undoes_itself(other)
  }
}

proof fn a_clear_path_outruns_a_branch(heard: [Int], sent: [Bool], first: Int, at: Int) {
  require is_node_size(heard.size), sent.size == heard.size
  require is_clear(heard, polar(sent), first), 0 <= first <= at < heard.size
  claim metric(heard, branch(sent, at)) > 0

  other = completed(heard, branch(sent, at))
  completing_is_free(heard, branch(sent, at))
  metric_of_a_block(heard, other)
  a_clear_block_tells_paths_apart(heard, sent, other, first, at)
}

// A carrier's path has no 1 before its last position.
proof fn a_clear_block_beats_a_carrier(heard: [Int], sent: [Bool], first: Int, at: Int) {
  require is_node_size(heard.size), sent.size == heard.size
  require is_clear(heard, polar(sent), first), 0 <= first <= at < heard.size - 1, sent[at]
  claim cost(heard, polar(sent)) == 0 and beats_a_carrier(heard, polar(sent))

  prove every item in costs(heard, polar(sent)) { item == 0 }

  unfold cost(heard, polar(sent))
  prove every bit: Bool { cost(heard, same_bits(heard.size, bit)) > 0 } by {
    encoding_of_same_bits(heard.size, bit)
    polar_undoes_itself(same_bits(heard.size, bit))
    a_clear_block_tells_paths_apart(heard, sent, polar(same_bits(heard.size, bit)), first, at)
  }

  unfold beats_a_carrier(heard, polar(sent))
}

proof fn without_noise_it_chooses_what_was_sent(
  book: Textbook,
  frozen: [Bool],
  soft: [i8],
  reading: [u8],
) {
  spec sent = placed(book.frozen, message_for(reading))

  require book.is_for(frozen, soft), arrives_clearly(frozen, reading, as_beliefs(soft))

  claim book.chooses(sent) and book.message_of(sent) == message_for(reading)

  (size, unsent) = (book.frozen.size, unsent_of(frozen.size))
  definition.free_in_full(frozen)
  definition.a_block_ends_a_full_one(frozen, reading)
  prove every at in unsent..size { polar(sent)[at] == block_for(frozen, reading)[at - unsent] }
  prove is_clear(book.heard, polar(sent), unsent)
  prove every at in 0..size { outruns_at(book.frozen, book.heard, sent, at, 1) } by {
    if not book.frozen[at] { a_clear_path_outruns_a_branch(book.heard, sent, unsent, at) }
  }

  a_clear_block_beats_a_carrier(book.heard, sent, unsent, an_early_one(book.frozen, reading))
  metric_of_a_block(book.heard, sent)
  a_leader_stays_ahead(book, sent, 0, 1, size)
  prove book.message_of(sent) == message_for(reading)
  a_leader_that_passes_is_chosen(book, sent)
}

// A position before the last at which a reading's path has a 1.
spec fn an_early_one(frozen: [Bool], reading: [u8]) -> Int {
  opaque

  require free_positions(frozen).size == 8 * reading.size + 16
  claim 0 <= result < frozen.size - 1 and not frozen[result]
  claim placed(frozen, message_for(reading))[result]

  proof a_message_has_an_early_one(reading)

  free = free_positions(frozen)
  first = message_for(reading)[..free.size - 1].find_where(bit => bit) else return 0
  prove free[first] < free[free.size - 1] < frozen.size
  free[first]
}

proof fn messages_decide_readings(a: [u8], b: [u8]) {
  require message_for(a) == message_for(b)
  claim a == b

  bits_decide_bytes(a, b)
}

proof fn a_listed_path_keeps_the_frozen_bits(book: Textbook, path: [Bool]) {
  require path.size <= book.frozen.size, book.is_listed(path)
  decreases path.size
  claim every at in 0..path.size { not (book.frozen[at] and path[at]) }

  if path.size == 0 { return }
  listed_by_its_parent(book, path)
  a_listed_path_keeps_the_frozen_bits(book, path[..path.size - 1])
}

proof fn a_survivor_is_its_message(book: Textbook, path: [Bool]) {
  require book.survivors().has(path)
  claim path == placed(book.frozen, book.message_of(path))

  a_listed_path_keeps_the_frozen_bits(book, path)
}

pub proof fn an_answer_beats_a_carrier(book: Textbook, reading: [u8]) {
  require book.answers(reading)
  claim beats_a_carrier(book.heard, polar(placed(book.frozen, message_for(reading))))

  prove every path in book.survivors() { path == placed(book.frozen, book.message_of(path)) } by {
    a_survivor_is_its_message(book, path)
  }
}
