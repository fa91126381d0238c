// The order of a decoder's work, which depends only on the frozen positions.
//
// A block is a binary tree whose leaves are its positions. A node's `size` positions begin at
// `start`, and the decoder finishes its left half before it begins its right half.

pub type Action =
  // Work out the beliefs of the node's left half.
  | go_left
  // Work out the beliefs of its right half, now that the left is decided.
  | go_right
  // Encode the node from its two halves.
  | join
  // Decide a position that's frozen.
  | freeze
  // Try both values of a position that isn't.
  | fork

pub data Step { action: Action, start: u16, size: u16 }

pub fn schedule(frozen: [Bool]) -> List<Step> {
  var steps = List<Step>()
  add_node(edit steps, frozen, 0, u16(frozen.size))
  steps
}

fn add_node(edit steps: List<Step>, frozen: [Bool], start: u16, size: u16) {
  decreases size

  if size == 1 {
    steps.push(Step { action: if frozen[start] { :freeze } else { :fork }, start, size })
    return
  }

  steps.push(Step { action: :go_left, start, size })
  add_node(edit steps, frozen, start, size / 2)
  steps.push(Step { action: :go_right, start, size })
  add_node(edit steps, frozen, start + size / 2, size / 2)
  steps.push(Step { action: :join, start, size })
}

expect schedule([true, false]).map(step => step.action)
  == [:go_left, :freeze, :go_right, :fork, :join]
