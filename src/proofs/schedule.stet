// Why a step's byte marks its free positions.

part of schedule

proof fn one_more_free_bit(free: u8, at: Int, is_free: Bool) {
  require 0 <= at < 8
  claim every k in 0..8 {
    has_bit(free | (u8(is_free) <<% (7 - at)), k) == (has_bit(free, k) or (is_free and k == 7 - at))
  } by bits
}
