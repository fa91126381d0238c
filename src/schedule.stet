// The order of a decoder's work, which depends only on the frozen positions.
//
// A block is a binary tree whose leaves are its positions, and the decoder finishes a node's left
// half before it begins its right half. It goes down as far as a node whose free positions are all
// in its last byte.

import ./definition { is_node, is_node_size }

pub data Step {
  start: u16,
  size: u16,
  // A 1 for each position of the node's last byte that isn't frozen, with the first at the top.
  free: u8,
  // If the step only doubles a list that has room for that, how many paths there are before it.
  doubles: u8 = 0,
}

// The steps are nodes of a byte or more, which follow each other from the first position to `end`.
pub spec fn covers(steps: [Step], end: Int) -> Bool {
  (every i in 0..steps.size {
    is_node(steps[i].start, steps[i].size)
      and steps[i].size >= 8
      and steps[i].start + steps[i].size <= end
      and steps[i].start + steps[i].size
        == if i + 1 < steps.size { Int(steps[i + 1].start) } else { end }
  }) and (if steps.size == 0 { end == 0 } else { steps[0].start == 0 })
}

pub fn schedule(frozen: [Bool], list_size: Size) -> List<Step> {
  proved require is_node_size(frozen.size), frozen.size >= 8
  claim covers(result, frozen.size)

  var steps = List<Step>()
  add_node(edit steps, frozen, 0, u16(frozen.size))
  var count = 1
  for edit step in steps {
    if step.free > 1 or 2 * count > list_size { break }
    if step.free == 1 { (step.doubles, count) = (u8(count), 2 * count) }
  }

  steps
}

fn add_node(edit steps: List<Step>, frozen: [Bool], start: u16, size: u16) {
  decreases size
  proved require is_node(start, size), size >= 8, start + size <= frozen.size, covers(steps, start)
  claim covers(steps, start + size)

  last_byte = start + size - 8
  if frozen[start..last_byte].all(is_frozen => is_frozen) {
    var free: u8 = 0
    for i in 0..8 { free |= u8(not frozen[last_byte + i]) << (7 - i) }
    steps.push(Step { start, size, free })
    return
  }

  prove is_node(start, size / 2) and is_node(start + size / 2, size / 2) by { cases size }
  add_node(edit steps, frozen, start, size / 2)
  add_node(edit steps, frozen, start + size / 2, size / 2)
}

test "a node with no choice before its last byte takes one step" {
  expect schedule(List.filled_by(32, at => at < 31), 1) == [Step { start: 0, size: 32, free: 1 }]
  steps = schedule(List.filled_by(32, at => at != 16), 1)
  expect steps.map(step => (step.start, step.size, step.free))
    == [(0, 16, 0), (16, 8, 0x80), (24, 8, 0)]
}

test "the first forks only double the list, until it's full" {
  steps = schedule(List.filled_by(32, at => at % 8 != 7), 5)
  expect steps.map(step => step.doubles) == [1, 2, 0, 0]
}
