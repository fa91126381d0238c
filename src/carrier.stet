// Tells a reading from a bare carrier, which is a block of all 0s or all 1s.
//
// A carrier fills the list with its nearest neighbors, which are much the same every time. If one
// of them happens to pass its checksum, it does so again and again.

part proofs/carrier

import ./costs {
  a_cost_is_at_most_the_weight, as_beliefs, beats_a_carrier, cost, cost_of_same_bits, costs,
  same_bits,
}
import ./definition { bits_of, crc, is_zero, message_for, shifted_in }
import ./words { bits_in, max_words, word_bits }

// A block is likelier than a carrier just if, on balance, its 0s were heard as 0s and its 1s as 1s.
// Each total is of at most 2^10 soft values, so it fits in an i32.
pub inline fn stands_out(soft: [i8], block: [u32]) -> Bool {
  spec heard = as_beliefs(soft)
  spec bits = bits_in(block)

  require soft.size == word_bits * block.size, block.size <= max_words
  claim never panics
  claim result == beats_a_carrier(heard, bits)

  var all: i32 = 0, ones: i32 = 0
  for i, word in block {
    values = soft[word_bits * i..][..word_bits]
    for k in 0..word_bits {
      invariant are_totals(all, ones, heard, bits, word_bits * i + k)

      proof a_mask_picks_its_bit(word, k)
      value = i32(values[k])
      all = all +% value
      ones = ones +% (if (word & (0x8000_0000 >> k)) != 0 { value } else { 0 })
    }
  }

  proof totals_compare_the_costs(heard, bits)
  ones < 0 and ones < all
}

test "a block has to be likelier than both carriers, and a tie won't do" {
  (zero, one, is_likelier) =
    each((1, -1, true), (127, -128, true), (9, 0, false), (0, -9, false), (-1, 1, false))
  soft = List.filled_by(1024, at => i8(if at % 32 < 4 { one } else { zero }))
  expect stands_out(soft, [0xf000_0000; 32]) == is_likelier
}
