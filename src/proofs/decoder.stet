// Facts about the masks that say which surviving paths are still to be tried.

part of decoder

proof fn bits_of_both(a: u32, b: u32) {
  claim every k in 0..32 { has_bit32(a & b, k) == (has_bit32(a, k) and has_bit32(b, k)) } by bits
}

proof fn a_mask_has_a_bit(mask: u32) {
  claim if mask.count_ones() == 0 {
    mask == 0
  } else {
    has_bit32(mask, mask.trailing_zeros())
  } by bits

  claim every k in 0..32 { not has_bit32(0, k) } by bits
}

proof fn one_bit_fewer(mask: u32, at: Int) {
  spec rest = mask ^ (u32(1) <<% at)

  require has_bit32(mask, at)

  claim rest.count_ones() == mask.count_ones() - 1 by bits
  claim every k in 0..32 { has_bit32(rest, k) == (k != at and has_bit32(mask, k)) } by bits
}
