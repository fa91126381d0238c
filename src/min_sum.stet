// The arithmetic of successive cancellation, in its min-sum form.
//
// A belief about a bit is above 0 if the bit is likely a 0, and below 0 if it's likely a 1. Min-sum
// only compares and adds beliefs, so it's exact in integers and needn't know the level of the
// noise.
//
// A soft value is at most 2^7 in size, and a belief adds up at most 2^10 of them. Each of the
// decoder's files says why its sums fit their lanes, so `+%`, `-%` and `*%` never wrap in them, and
// only keep overflow tests out of vector code. The claims give each step's result in exact
// integers, so a wrap that changed one would fail its proof. test/no_wrap.sh tests that nothing
// wraps at all.

import ./costs { left_belief, magnitude, right_belief }

must not panic

// The belief about `a xor b`, which is only as strong as the weaker of the two.
pub inline fn belief_in_xor(a: i32, b: i32) -> i32 {
  claim if magnitude(a) + magnitude(b) <= i32.max_value() { result == left_belief(a, b) }

  min(a, b) -% min(a +% b, 0)
}

test belief_in_xor {
  5, 3   => 3
  -5, 3  => -3
  3, -5  => -3
  -5, -3 => 3
  0, -3  => 0
}

// The belief about `b`, once `a xor b` has been decided. `flip` is 0 for a 0, and -1 for a 1.
pub inline fn belief_in_second(a: i32, b: i32, flip: i32) -> i32 {
  claim if magnitude(a) + magnitude(b) <= i32.max_value() and flip is 0 | -1 {
    result == right_belief(a, b, flip < 0)
  }

  (b -% flip) +% (a ^ flip)
}

test belief_in_second {
  5, 3, 0  => 8
  5, 3, -1 => -2
}

pub inline fn size_of(belief: i32) -> i32 { i32.wrap(belief.abs()) }

// The same in 16 bits, for callers that know their beliefs to fit.
pub inline fn narrow_belief_in_xor(a: i16, b: i16) -> i16 {
  claim if magnitude(a) + magnitude(b) <= i16.max_value() { result == left_belief(a, b) }

  min(a, b) -% min(a +% b, 0)
}

pub inline fn narrow_belief_in_second(a: i16, b: i16, flip: i16) -> i16 {
  claim if magnitude(a) + magnitude(b) <= i16.max_value() and flip is 0 | -1 {
    result == right_belief(a, b, flip < 0)
  }

  (b -% flip) +% (a ^ flip)
}

pub inline fn narrow_size_of(belief: i16) -> i16 { i16.wrap(belief.abs()) }
