// The order of a decoder's work, which depends only on the frozen positions.
//
// A block is a binary tree whose leaves are its positions. A node's `size` positions begin at
// `start`, and the decoder finishes its left half before it begins its right half.

pub type Action =
  // Work out the beliefs of the node's left half.
  | go_left
  // Work out the beliefs of its right half, now that the left is decided.
  | go_right
  // Encode the node from its two halves.
  | join
  // Decide a node whose positions are all frozen.
  | freeze
  // Try both values of a node's last position, when that's its only free one.
  | fork

pub data Step { action: Action, start: u16, size: u16 }

pub fn schedule(frozen: [Bool]) -> List<Step> {
  var steps = List<Step>()
  add_node(edit steps, frozen, 0, u16(frozen.size))
  steps
}

fn add_node(edit steps: List<Step>, frozen: [Bool], start: u16, size: u16) {
  decreases size

  // Such a node encodes to all 0s or all 1s. In min-sum, what that contradicts in the node's own
  // beliefs is exactly what its positions would cost one by one, so there's no need to go down.
  last = start + size - 1
  if frozen[start..last].all(is_frozen => is_frozen) {
    steps.push(Step { action: if frozen[last] { :freeze } else { :fork }, start, size })
    return
  }

  steps.push(Step { action: :go_left, start, size })
  add_node(edit steps, frozen, start, size / 2)
  steps.push(Step { action: :go_right, start, size })
  add_node(edit steps, frozen, start + size / 2, size / 2)

  // A node is only encoded for the sake of the positions after it.
  if start + size < frozen.size { steps.push(Step { action: :join, start, size }) }
}

test "a node with no choice, or only its last, takes one step" {
  steps = schedule([true, true, true, true, true, true, true, false])
  expect steps == [Step { action: :fork, start: 0, size: 8 }]
  actions = schedule([true, false, true, true]).map(step => step.action)
  expect actions == [:go_left, :fork, :go_right, :freeze]
}
