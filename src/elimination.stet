// Gaussian elimination on rows of bits, where adding is xor.

part proofs/elimination

import cpu/simd512
import ./costs { same_bits }
import ./definition { xor }
import ./words { Words, bits_in, bits_in_xor, max_block_bits, max_words, word_bits }

// One or more of the rows add up to `total`.
pub spec fn some_add_up_to(rows: [Words], total: [Bool]) -> Bool {
  opaque

  require total.size == max_block_bits
  decreases rows.size

  if rows.size == 0 { return false }
  (rest, last) = (rows[..rows.size - 1], bits_in(rows[rows.size - 1]))
  last == total or some_add_up_to(rest, total) or some_add_up_to(rest, xor(total, last))
}

pub spec fn some_cancel(rows: [Words]) -> Bool {
  some_add_up_to(rows, same_bits(max_block_bits, false))
}

// Returns whether some of the rows cancel out. They're overwritten.
pub simd fn eliminate(edit rows: [Words]) -> Bool {
  claim never panics
  claim result == some_cancel(old rows)

  simd512.enable()
  for last in reverse 0..rows.size {
    // Each pass uses up the last row, and those that are left have the same answer.
    invariant some_cancel(rows[..last]) == some_cancel(old rows)

    spec before = rows[..last + 1]
    pivot = rows[last]
    word = pivot.find_where(bits => bits != 0) else {
      proof an_empty_row_cancels(before)
      return true
    }

    bit = pivot[word].trailing_zeros()
    clear_column(edit rows[..last], pivot, word, bit)
    proof a_pivot_can_go(before, rows[..last], word_bits * word + 31 - bit)
  }

  false
}

// Adds the pivot to each row that has this bit. A branch would be mispredicted half of the time,
// and the compiler makes one of an `if` here, so it takes a mask.
inline fn clear_column(edit rows: [Words], pivot: Words, word: Size, bit: Size) {
  spec column = word_bits * word + 31 - bit

  require word < max_words, bit < word_bits
  claim every i in 0..rows.size { is_cleared((old rows)[i], rows[i], bits_in(pivot), column) }

  for at in 0..rows.size {
    var row = rows[at]
    mask = ((row[word] >> bit) & 1) * 0xffff_ffff
    for k in 0..max_words { row[k] ^= pivot[k] & mask }

    proof words_clear_a_column(rows[at], row, pivot, word, bit)
    rows[at] = row
  }
}
