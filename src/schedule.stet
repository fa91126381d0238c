// The order of a decoder's work, which depends only on the frozen positions.
//
// A block is a binary tree whose leaves are its positions, and the decoder finishes a node's left
// half before it begins its right half. It goes down as far as a node whose free positions are all
// in its last byte.

import ./byte { has_free }
import ./definition { is_node, is_node_size }

pub data Step {
  start: u16,
  size: u16,
  // A 1 for each position of the node's last byte that isn't frozen, with the first at the top.
  free: u8,
  // If the step only doubles a list that has room for that, how many paths there are before it.
  doubles: u8 = 0,
}

// The steps are nodes of a byte or more, which follow each other from the first position to `end`.
pub spec fn covers(steps: [Step], end: Int) -> Bool {
  (every i in 0..steps.size {
    is_node(steps[i].start, steps[i].size)
      and steps[i].size >= 8
      and steps[i].start + steps[i].size <= end
      and steps[i].start + steps[i].size
        == if i + 1 < steps.size { Int(steps[i + 1].start) } else { end }
  }) and (if steps.size == 0 { end == 0 } else { steps[0].start == 0 })
}

// A step is frozen up to its last byte, and has that byte's free positions.
pub spec fn Step.fits(self, frozen: [Bool]) -> Bool {
  last_byte = @start + @size - 8
  has_free(frozen, last_byte, @free, 8) and every at in @start..last_byte { frozen[at] }
}

// How many paths there are after these steps, if they've only doubled the list, and otherwise 0.
pub spec fn filled(steps: [Step]) -> Int {
  last = steps.last() else return 1
  if last.doubles > 0 { return 2 * last.doubles }
  if last.free == 0 { filled(steps[..steps.size - 1]) } else { 0 }
}

pub spec fn Step.may_double(self, count: Int, list_size: Int) -> Bool {
  @doubles == 0
    or (@doubles == count and count is 1 | 2 | 4 | 8 | 16 and 2 * count <= list_size and @free == 1)
}

pub spec fn is_schedule(steps: [Step], frozen: [Bool], list_size: Int) -> Bool {
  covers(steps, frozen.size)
    and every i in 0..steps.size { is_step_of(steps, i, frozen, list_size) }
}

pub spec fn is_step_of(steps: [Step], i: Int, frozen: [Bool], list_size: Int) -> Bool {
  opaque

  require 0 <= i < steps.size

  steps[i].fits(frozen) and steps[i].may_double(filled(steps[..i]), list_size)
}

pub fn schedule(frozen: [Bool], list_size: Size) -> List<Step> {
  proved require is_node_size(frozen.size), frozen.size >= 8, list_size <= 32
  claim is_schedule(result, frozen, list_size)

  var steps = List<Step>()
  add_node(edit steps, frozen, 0, u16(frozen.size))
  spec plain = steps
  var count = 1
  for i in 0..steps.size {
    invariant steps.size == plain.size
      and count == filled(steps[..i])
      and count is 1 | 2 | 4 | 8 | 16 | 32
    invariant every j in 0..steps.size {
      steps[j] == Step { ..plain[j], doubles: if j < i { steps[j].doubles } else { 0 } }
        and steps[j].may_double(filled(steps[..j]), list_size)
    }

    if steps[i].free > 1 or 2 * count > list_size { break }
    if steps[i].free == 1 { (steps[i].doubles, count) = (u8(count), 2 * count) }
  }

  steps
}

fn add_node(edit steps: List<Step>, frozen: [Bool], start: u16, size: u16) {
  decreases size
  proved require is_node(start, size), size >= 8, start + size <= frozen.size, covers(steps, start)
  proved require every step in steps { step.fits(frozen) and step.doubles == 0 }
  claim covers(steps, start + size)
  claim every step in steps { step.fits(frozen) and step.doubles == 0 }

  last_byte = start + size - 8
  if frozen[start..last_byte].all(is_frozen => is_frozen) {
    var free: u8 = 0
    for i in 0..8 {
      invariant every k in 0..8 {
        has_bit(free, k) == (7 - k < i and not frozen[last_byte + 7 - k])
      }

      free |= u8(not frozen[last_byte + i]) << (7 - i)
    }

    steps.push(Step { start, size, free })
    return
  }

  add_node(edit steps, frozen, start, size / 2)
  add_node(edit steps, frozen, start + size / 2, size / 2)
}

test "a node with no choice before its last byte takes one step" {
  expect schedule(List.filled_by(32, at => at < 31), 1) == [Step { start: 0, size: 32, free: 1 }]
  steps = schedule(List.filled_by(32, at => at != 16), 1)
  expect steps.map(step => (step.start, step.size, step.free))
    == [(0, 16, 0), (16, 8, 0x80), (24, 8, 0)]
}

test "the first forks only double the list, until it's full" {
  steps = schedule(List.filled_by(32, at => at % 8 != 7), 5)
  expect steps.map(step => step.doubles) == [1, 2, 0, 0]
}
