// Why the shortcut decides a node in a word as the textbook's best path does, and knows its rivals.

part of greedy

// A path's standing is right, unless a rival has caught up. Its metric counts from `offset`.
spec fn follows(
  frozen: [Bool],
  heard: [Int],
  path: [Bool],
  first: Int,
  offset: Int,
  standing: Standing,
) -> Bool {
  require is_node_size(heard.size), path.size <= frozen.size, first >= 0

  standing.metric >= standing.rival
    or (standing.metric == offset + metric(heard, path)
      and outruns(frozen, heard, path, first, standing.rival - offset))
}

spec fn is_decided(
  frozen: [Bool],
  beliefs: [Int],
  block: [Bool],
  before: Standing,
  after: Standing,
) -> Bool {
  opaque

  require is_node_size(beliefs.size), frozen.size == beliefs.size, block.size == beliefs.size

  after.metric >= before.metric
    and after.rival <= before.rival
    and follows(frozen, beliefs, polar(block), 0, before.metric, after)
}

proof fn one_more_node(
  frozen: [Bool],
  heard: [Int],
  path: [Bool],
  first: Int,
  offset: Int,
  block: [Bool],
  before: Standing,
  after: Standing,
) {
  spec (start, size) = (path.size, block.size)

  require is_node_size(heard.size),
    frozen.size == heard.size,
    is_node(start, size),
    start + size <= heard.size
  require first >= 0, follows(frozen, heard, path, first, offset, before)
  require is_decided(
    frozen[start..start + size],
    node_beliefs(heard, path, size),
    block,
    before,
    after,
  )

  claim follows(frozen, heard, path + polar(block), first, offset, after)
  claim after.metric >= before.metric and after.rival <= before.rival

  (beliefs, more) = (node_beliefs(heard, path, size), polar(block))
  unfold is_decided(frozen[start..start + size], beliefs, block, before, after)
  if after.metric >= after.rival { return }
  textbook.metric_inside(heard, path, more, size)

  // A branch leaves either before the node or inside it, and the path outruns both kinds.
  prove every at in first..start + size {
    outruns_at(frozen, heard, path + more, at, after.rival - offset)
  } by {
    if at < start {
      prove outruns_at(frozen, heard, path, at, before.rival - offset)
      prove branch(path + more, at) == branch(path, at)
    } else {
      prove outruns_at(
        frozen[start..start + size],
        beliefs,
        more,
        at - start,
        after.rival - before.metric,
      )
      prove branch(path + more, at) == path + branch(more, at - start)
      textbook.metric_inside(heard, path, branch(more, at - start), size)
    }
  }
}

proof fn decided_by_halves(
  frozen: [Bool],
  beliefs: [Int],
  left: [Bool],
  right: [Bool],
  before: Standing,
  between: Standing,
  after: Standing,
) {
  spec half = left.size

  require is_node_size(half),
    half <= 16,
    right.size == half,
    beliefs.size == 2 * half,
    frozen.size == 2 * half
  require is_decided(frozen[..half], left_beliefs(beliefs), left, before, between)
  require is_decided(frozen[half..], right_beliefs(beliefs, left), right, between, after)

  claim is_decided(frozen, beliefs, whole(left, right), before, after)

  nothing = left[..0]
  polar_undoes_itself(left)
  one_more_node(frozen, beliefs, nothing, 0, before.metric, left, before, between)
  one_more_node(frozen, beliefs, polar(left), 0, before.metric, right, between, after)
  textbook.encoding_of_halves(polar(left), polar(right))
}

// Where no frozen position follows a free one, it's enough to know the runner-up.
proof fn decided_at_once(
  frozen: [Bool],
  beliefs: [Int],
  block: [Bool],
  first_free: Int,
  before: Standing,
  after: Standing,
) {
  require is_node_size(beliefs.size), frozen.size == beliefs.size, block.size == beliefs.size
  require every at in 0..frozen.size { frozen[at] == (at < first_free) }
  require is_codeword(frozen, block),
    after.metric == before.metric + cost(beliefs, block),
    after.rival <= before.rival
  require first_free >= frozen.size
    or costs.others_cost(frozen, beliefs, block, after.rival - before.metric)
  claim is_decided(frozen, beliefs, block, before, after)

  textbook.metric_of_a_block(beliefs, polar(block))
  polar_undoes_itself(block)
  prove every at in 0..frozen.size {
    outruns_at(frozen, beliefs, polar(block), at, after.rival - before.metric)
  } by {
    if not frozen[at] {
      textbook.a_branch_is_another_codeword(frozen, beliefs, block, after.rival - before.metric, at)
    }
  }
}

// What a vector's lanes stand for.

spec fn beliefs_in(node: [i16], size: Int) -> [Int] {
  opaque

  require 0 <= size <= node.size
  claim result.size == size and every i in 0..size { result[i] == node[i] }

  range_list(0, size).map(i => Int(node[i]))
}

spec fn flags_in(node: [i16], size: Int) -> [Bool] {
  opaque

  require 0 <= size <= node.size
  claim result.size == size and every i in 0..size { result[i] == (node[i] < 0) }

  range_list(0, size).map(i => node[i] < 0)
}

spec fn frozen_in(free: u32, size: Int) -> [Bool] {
  opaque

  require 0 <= size
  claim result.size == size
    and every i in 0..size { result[i] == not has_bit32(free, size - 1 - i) }

  range_list(0, size).map(i => not has_bit32(free, size - 1 - i))
}

spec fn is_repeated(node: [i16], size: Int) -> Bool {
  size is 1 | 2 | 4 | 8 | 16 | 32
    and node.size == max(size, 8)
    and every k in 0..node.size { node[k] == node[k % size] }
}

spec fn are_bits(node: [i16], size: Int) -> Bool {
  is_repeated(node, size) and every k in 0..node.size { node[k] is 0 | -1 }
}

// No sum of these beliefs can wrap.
spec fn is_light(node: [i16], size: Int) -> Bool {
  is_repeated(node, size) and weight(beliefs_in(node, size)) < i16.max_value()
}

spec fn decides(
  beliefs: [i16],
  free: u32,
  size: Int,
  bits: [i16],
  before: Standing,
  after: Standing,
) -> Bool {
  is_repeated(beliefs, size)
    and are_bits(bits, size)
    and is_decided(
      frozen_in(free, size),
      beliefs_in(beliefs, size),
      flags_in(bits, size),
      before,
      after,
    )
}

spec fn is_noted(before: Standing, after: Standing, own_cost: Int, other_cost: Int) -> Bool {
  after.metric == before.metric + own_cost
    and after.rival == min(before.rival, before.metric + other_cost)
}

proof fn lanes_are_small(node: [i16], size: Int) {
  require is_light(node, size)
  claim every k in 0..node.size { magnitude(node[k]) < i16.max_value() }
}

proof fn lowest_bits(count: Int) {
  require 0 <= count <= 32
  claim every k in 0..32 { has_bit32(u32((1 << count) - 1), k) == (k < count) } by bits
}

proof fn halves_of_free(free: u32, size: Int) {
  spec half = size / 2
  spec low = free & u32((1 << half) - 1)

  require size is 2 | 4 | 8 | 16 | 32, free < 1 << size

  claim free >> half < 1 << half and low < 1 << half by bits
  claim frozen_in(free >> half, half) == frozen_in(free, size)[..half]
  claim frozen_in(low, half) == frozen_in(free, size)[half..]
}

// A node in halves.

proof fn a_left_node(node: [i16], below: [i16], size: Int) {
  spec half = size / 2

  require is_light(node, size), size >= 2, below.size == max(half, 8)
  require every k in 0..below.size {
    below[k] == narrow_belief_in_xor(node[k % half], node[half + k % half])
  }

  claim is_light(below, half) and beliefs_in(below, half) == left_beliefs(beliefs_in(node, size))

  beliefs = beliefs_in(node, size)
  costs.pairs_are_within_the_weight(beliefs)
  costs.weight_of_left(beliefs)
  prove beliefs_in(below, half) == left_beliefs(beliefs)
}

proof fn a_right_node(node: [i16], left: [i16], below: [i16], size: Int) {
  spec half = size / 2

  require is_light(node, size), size >= 2, are_bits(left, half), below.size == max(half, 8)
  require every k in 0..below.size {
    below[k] == narrow_belief_in_second(node[k % half], node[half + k % half], left[k])
  }

  claim is_light(below, half)
    and beliefs_in(below, half) == right_beliefs(beliefs_in(node, size), flags_in(left, half))

  beliefs = beliefs_in(node, size)
  costs.pairs_are_within_the_weight(beliefs)
  costs.weight_of_right(beliefs, flags_in(left, half))

  prove beliefs_in(below, half) == right_beliefs(beliefs, flags_in(left, half))
}

proof fn a_whole_node(left: [i16], right: [i16], bits: [i16], size: Int) {
  spec half = size / 2

  require size is 2 | 4 | 8 | 16 | 32,
    are_bits(left, half),
    are_bits(right, half),
    bits.size == max(size, 8)
  require every k in 0..bits.size {
    bits[k] == (if k % size < half { left[k % left.size] } else { 0 }) ^ right[k % left.size]
  }

  claim are_bits(bits, size)
    and flags_in(bits, size) == whole(flags_in(left, half), flags_in(right, half))

  prove every k in 0..bits.size {
    bits[k] == if whole(flags_in(left, half), flags_in(right, half))[k % size] { -1 } else { 0 }
  } by {
    prove k % left.size % half == k % half
      and k % half == k % size - if k % size < half { 0 } else { half }

    prove left[k % left.size] == left[k % half] and right[k % left.size] == right[k % half]
  }
}

// A node in one step.

proof fn against_zeros(node: [i16], against: [i16], size: Int) {
  require is_light(node, size), against.size == node.size
  require every k in 0..node.size { against[k] == max(0 -% node[k], 0) }
  claim is_light(against, size)
  claim beliefs_in(against, size).sum() == cost(beliefs_in(node, size), same_bits(size, false))

  beliefs = beliefs_in(node, size)
  prove beliefs_in(against, size) == costs.costs(beliefs, same_bits(size, false))
  prove magnitudes(beliefs_in(against, size)) == beliefs_in(against, size)
  costs.a_cost_is_at_most_the_weight(beliefs, same_bits(size, false))
}

proof fn decided_as_frozen(node: [i16], size: Int, bits: [i16], before: Standing, after: Standing) {
  require is_light(node, size), bits.size == node.size, every k in 0..bits.size { bits[k] == 0 }
  require after.metric == before.metric + cost(beliefs_in(node, size), same_bits(size, false)),
    after.rival == before.rival
  claim decides(node, 0, size, bits, before, after)

  costs.all_frozen(frozen_in(0, size), same_bits(size, false))
  decided_at_once(
    frozen_in(0, size),
    beliefs_in(node, size),
    same_bits(size, false),
    size,
    before,
    after,
  )
}

proof fn decided_as_believed(
  node: [i16],
  size: Int,
  bits: [i16],
  weakest: Int,
  before: Standing,
  after: Standing,
) {
  spec all = u32((1 << size) - 1)

  require is_light(node, size),
    bits.size == node.size,
    every k in 0..bits.size { bits[k] == node[k] >> 15 }
  require is_noted(before, after, 0, weakest), every i in 0..size { magnitude(node[i]) >= weakest }

  claim decides(node, all, size, bits, before, after)

  (frozen, beliefs) = (frozen_in(all, size), beliefs_in(node, size))
  prove flags_in(bits, size) == signs(beliefs)
  costs.signs_cost_nothing(beliefs)
  textbook.others_cost_the_weakest(frozen, beliefs, after.rival - before.metric)
  decided_at_once(frozen, beliefs, signs(beliefs), 0, before, after)
}

proof fn decided_as_repeat(
  node: [i16],
  size: Int,
  bits: [i16],
  least_cost: Int,
  before: Standing,
  after: Standing,
) {
  spec beliefs = beliefs_in(node, size)
  spec margin = magnitude(beliefs.sum())

  require is_light(node, size), bits.size == node.size
  require every k in 0..bits.size {
    bits[k] == if beliefs.sum() < 0 { -1 } else { 0 }
  }

  require least_cost == (weight(beliefs) - margin) >> 1,
    is_noted(before, after, least_cost, least_cost + margin)

  claim decides(node, 1, size, bits, before, after)

  (frozen, block) = (frozen_in(1, size), same_bits(size, beliefs.sum() < 0))
  lowest_bits(1)
  prove flags_in(bits, size) == block
  costs.cost_of_same_bits(beliefs, false)
  costs.cost_of_same_bits(beliefs, true)
  prove every other: List<Bool> {
    costs.other_costs(frozen, beliefs, block, after.rival - before.metric, other)
  } by {
    costs.only_last_is_free(frozen, other)
  }

  decided_at_once(frozen, beliefs, block, size - 1, before, after)
}

proof fn a_flip_of_the_weakest(bit: i16, odd: i16, size: i16, weakest: i16) {
  require bit is 0 | -1, odd is 0 | -1, 0 <= weakest <= size
  claim bit ^ (odd & ((size -% 1 -% weakest) >> 15))
    == if (bit < 0) != (odd < 0 and size == weakest) { -1 } else { 0 } by bits
}

proof fn decided_as_even(
  node: [i16],
  size: Int,
  bits: [i16],
  weakest: Int,
  next: Int,
  before: Standing,
  after: Standing,
) {
  spec beliefs = beliefs_in(node, size)
  spec is_odd = costs.has_odd_ones(signs(beliefs))
  spec free = u32((1 << (size - 1)) - 1)

  require is_light(node, size), bits.size == node.size
  require every k in 0..bits.size {
    bits[k] == if (node[k] < 0) != (is_odd and magnitude(node[k]) == weakest) { -1 } else { 0 }
  }

  require every i in 0..size { weakest <= magnitude(node[i]) }
  require any i in 0..size { weakest == magnitude(node[i]) }
  require every i in 0..size {
    every j in 0..size {
      i == j or next <= max(magnitude(node[i]), magnitude(node[j]))
    }
  }

  require if is_odd {
    is_noted(before, after, weakest, next)
  } else {
    is_noted(before, after, 0, next + weakest)
  }

  claim decides(node, free, size, bits, before, after)

  (frozen, block) = (frozen_in(free, size), flags_in(bits, size))
  prove are_bits(bits, size)
  if after.metric >= after.rival { return }

  costs.only_first_is_frozen(frozen, block)
  least = after.rival - before.metric
  if not is_odd {
    prove block == signs(beliefs)
    costs.signs_cost_nothing(beliefs)
    prove every other: List<Bool> { costs.other_costs(frozen, beliefs, block, least, other) } by {
      two_bits_differ(beliefs, other, weakest, next)
    }
  } else if beliefs.find_where(belief => magnitude(belief) == weakest) is some(at) {
    prove every i in 0..size { (block[i] != signs(beliefs)[i]) == (i == at) }
    costs.a_flip_changes_the_parity(block, signs(beliefs), at)
    prove costs.costs(beliefs, block)
      == costs.costs(beliefs, signs(beliefs)).with_item_at(at, weakest)
    unfold cost(beliefs, signs(beliefs))
    prove every other: List<Bool> { costs.other_costs(frozen, beliefs, block, least, other) } by {
      costs.only_first_is_frozen(frozen, other)
      prove every i in 0..size { i == at or other[i] == block[i] } by {
        costs.a_cost_has_its_items(beliefs, other, i, i)
      }
    }
  }

  decided_at_once(frozen, beliefs, block, 1, before, after)
}

proof fn two_bits_differ(beliefs: [Int], block: [Bool], weakest: Int, next: Int) {
  spec size = beliefs.size

  require is_node_size(size), block.size == size, block != signs(beliefs)
  require costs.has_odd_ones(block) == costs.has_odd_ones(signs(beliefs))
  require every i in 0..size { weakest <= magnitude(beliefs[i]) }
  require every i in 0..size {
    every j in 0..size {
      i == j or next <= max(magnitude(beliefs[i]), magnitude(beliefs[j]))
    }
  }

  claim cost(beliefs, block) >= weakest + next

  prove every i in 0..size {
    block[i] == signs(beliefs)[i] or cost(beliefs, block) >= weakest + next
  } by {
    prove every j in 0..size { j == i or block[j] == signs(beliefs)[j] } by {
      costs.a_cost_has_its_items(beliefs, block, i, j)
    }

    costs.a_flip_changes_the_parity(block, signs(beliefs), i)
  }
}

// Across the lanes.

// Lane k has taken in the lanes that are a multiple of `step` from it.
spec fn are_two_least(node: [i16], size: Int, step: Int, first: [i16], second: [i16]) -> Bool {
  step >= 1
    and size <= node.size
    and first.size == node.size
    and second.size == node.size
    and every k in 0..node.size {
      has_two_least(node, size, step, k % step, first[k], second[k])
    }
}

spec fn has_two_least(
  node: [i16],
  size: Int,
  step: Int,
  rest: Int,
  first: Int,
  second: Int,
) -> Bool {
  require step >= 1, size <= node.size

  (any i in 0..size { first == node[i] })
    and (every i in 0..size { i % step != rest or first <= node[i] })
    and every i in 0..size {
      every j in 0..size {
        i == j or i % step != rest or j % step != rest or second <= max(node[i], node[j])
      }
    }
}

proof fn lanes_pair_up(k: Int, step: Int, count: Int) {
  require step is 1 | 2 | 4 | 8 | 16, count is 8 | 16 | 32, step < count, 0 <= k < count
  claim 0 <= k ^ step < count
  claim (k % (2 * step) == k % step and (k ^ step) % (2 * step) == k % step + step)
    or (k % (2 * step) == k % step + step and (k ^ step) % (2 * step) == k % step)
}

proof fn two_least_of_pairs(node: [i16], size: Int, first: [i16], second: [i16]) {
  spec step = size / 2

  require is_repeated(node, size), size >= 4, first.size == node.size, second.size == node.size
  require every k in 0..node.size {
    0 <= k ^ step < node.size
      and first[k] == min(node[k], node[k ^ step])
      and second[k] == max(node[k], node[k ^ step])
  }

  claim are_two_least(node, size, step, first, second)

  prove every k in 0..node.size {
    has_two_least(node, size, step, k % step, first[k], second[k])
  } by {
    lanes_pair_up(k, step, node.size)
    prove every i in 0..size {
      i % step == if i < step { i } else { i - step }
    }
  }
}

proof fn two_least_of_both(
  node: [i16],
  size: Int,
  step: Int,
  firsts: [i16],
  seconds: [i16],
  first: [i16],
  second: [i16],
) {
  require step is 1 | 2 | 4 | 8, node.size is 8 | 16 | 32, 2 * step < node.size
  require are_two_least(node, size, 2 * step, firsts, seconds),
    first.size == node.size,
    second.size == node.size
  require every k in 0..node.size {
    0 <= k ^ step < node.size
      and first[k] == min(firsts[k], firsts[k ^ step])
      and second[k] == min(max(firsts[k], firsts[k ^ step]), min(seconds[k], seconds[k ^ step]))
  }

  claim are_two_least(node, size, step, first, second)

  prove every i in 0..size {
    i % (2 * step) == i % step or i % (2 * step) == i % step + step
  }

  prove every k in 0..node.size {
    has_two_least(node, size, step, k % step, first[k], second[k])
  } by {
    lanes_pair_up(k, step, node.size)
  }
}

spec type Reduction = sum | xor

// What `across` has in lane k, once it has come down to `step`.
spec fn reduced(node: [i16], size: Int, how: Reduction, step: Int, k: Int) -> i16 {
  require step >= 1
  decreases size - step

  if step >= size { return node.get(k) else 0 }
  (a, b) = (reduced(node, size, how, 2 * step, k), reduced(node, size, how, 2 * step, k ^ step))
  if how is :sum { a +% b } else { a ^ b }
}

proof fn reduced_to_sums(node: [i16], size: Int, step: Int, k: Int) {
  require is_light(node, size), is_node_size(step), step <= size, 0 <= k < node.size
  decreases size - step
  claim reduced(node, size, :sum, step, k) == costs.folded(beliefs_in(node, size), step)[k % step]

  beliefs = beliefs_in(node, size)
  if step == size { return }
  lanes_pair_up(k, step, node.size)
  reduced_to_sums(node, size, 2 * step, k)
  reduced_to_sums(node, size, 2 * step, k ^ step)
  costs.folding_keeps_the_total(beliefs, step)
  costs.pairs_are_within_the_weight(costs.folded(beliefs, step))
}

proof fn reduced_to_the_total(node: [i16], size: Int) {
  require is_light(node, size)
  claim every k in 0..node.size {
    reduced(node, size, :sum, 1, k) == beliefs_in(node, size).sum()
  } by {
    reduced_to_sums(node, size, 1, k)
    costs.folding_keeps_the_total(beliefs_in(node, size), 1)
  }
}

spec fn halved(block: [Bool], size: Int) -> [Bool] {
  require is_node_size(block.size), is_node_size(size), size <= block.size
  decreases block.size - size
  claim result.size == size

  if size == block.size { block } else { costs.first_half(halved(block, 2 * size)) }
}

proof fn reduced_to_halves(bits: [i16], size: Int, step: Int, k: Int) {
  spec block = flags_in(bits, size)

  require are_bits(bits, size), is_node_size(step), step <= size, 0 <= k < bits.size
  decreases size - step

  claim reduced(bits, size, :xor, step, k) == if halved(block, step)[k % step] { -1 } else { 0 }
  claim costs.has_odd_ones(halved(block, step)) == costs.has_odd_ones(block)

  if step == size { return }
  lanes_pair_up(k, step, bits.size)
  reduced_to_halves(bits, size, 2 * step, k)
  reduced_to_halves(bits, size, 2 * step, k ^ step)
  costs.odd_in_halves(halved(block, 2 * step))
}

proof fn reduced_to_the_parity(bits: [i16], size: Int) {
  require are_bits(bits, size)
  claim every k in 0..bits.size {
    reduced(bits, size, :xor, 1, k) == if costs.has_odd_ones(flags_in(bits, size)) { -1 } else { 0 }
  } by {
    reduced_to_halves(bits, size, 1, k)
  }
}
