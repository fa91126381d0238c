// Why clearing a pivot's column, and then dropping it, keeps whether some rows cancel.

part of elimination

spec fn is_cleared(before: Words, after: Words, pivot: [Bool], column: Int) -> Bool {
  opaque

  require pivot.size == max_block_bits, 0 <= column < max_block_bits

  bits = bits_in(before)
  bits_in(after) == if bits[column] { xor(bits, pivot) } else { bits }
}

proof fn words_clear_a_column(before: Words, after: Words, pivot: Words, word: Int, bit: Int) {
  spec column = word_bits * word + 31 - bit

  require 0 <= word < max_words, 0 <= bit < word_bits
  require every k in 0..max_words {
    after[k] == if ((before[word] >> bit) & 1) == 1 { before[k] ^ pivot[k] } else { before[k] }
  }

  claim is_cleared(before, after, bits_in(pivot), column)

  if bits_in(before)[column] { bits_in_xor(before, pivot, after) } else { prove after == before }
}

pub proof fn no_rows_add_up_to_nothing(rows: [Words], total: [Bool]) {
  require rows.size == 0, total.size == max_block_bits
  claim not some_add_up_to(rows, total)
}

proof fn an_empty_row_cancels(rows: [Words]) {
  require rows.size > 0, every word in rows[rows.size - 1] { word == 0 }
  claim some_cancel(rows)
}

// The cleared rows add up to just what they did before, give or take the pivot.
proof fn clearing_keeps_the_sums(
  before: [Words],
  after: [Words],
  pivot: [Bool],
  column: Int,
  total: [Bool],
) {
  require pivot.size == max_block_bits, total.size == max_block_bits, after.size == before.size
  require 0 <= column < max_block_bits, pivot[column], not total[column]
  require every i in 0..after.size { is_cleared(before[i], after[i], pivot, column) }
  decreases after.size
  claim some_add_up_to(after, total)
    == (some_add_up_to(before, total) or some_add_up_to(before, xor(total, pivot)))

  if after.size == 0 { return }
  last = after.size - 1
  (was, now) = (bits_in(before[last]), bits_in(after[last]))
  clearing_keeps_the_sums(before[..last], after[..last], pivot, column, total)
  clearing_keeps_the_sums(before[..last], after[..last], pivot, column, xor(total, now))
  if was[column] {
    prove xor(total, now) == xor(xor(total, pivot), was)
    prove xor(xor(total, now), pivot) == xor(total, was)
  } else {
    prove xor(xor(total, now), pivot) == xor(xor(total, pivot), was)
  }
}

proof fn a_pivot_can_go(before: [Words], after: [Words], column: Int) {
  require before.size == after.size + 1, 0 <= column < max_block_bits

  spec pivot = bits_in(before[after.size])

  require pivot[column], every i in 0..after.size { is_cleared(before[i], after[i], pivot, column) }

  claim some_cancel(after) == some_cancel(before)

  zeros = same_bits(max_block_bits, false)
  clearing_keeps_the_sums(before[..after.size], after, pivot, column, zeros)
}
