import random

// The bits are all in a few columns, anywhere in a row, so that they cancel about half of the time.
test "elimination finds what trying every choice of rows does" (seed: u32) {
  var rng = random.new(seed)
  columns = List.filled_by(6, _ => rng.below(max_block_bits))
  var rows = List.filled(rng.below(8), [u32(0); max_words])
  for edit row in rows {
    for at in columns { row[at / word_bits] ^= u32(rng.below(2)) << (at % word_bits) }
  }

  var do_cancel = false
  for choice in 1..1 << rows.size {
    var total = [u32(0); max_words]
    for i, row in rows {
      if (choice >> i) % 2 == 0 { continue }
      for k, word in row { total[k] ^= word }
    }

    if total.all(word => word == 0) { do_cancel = true }
  }

  expect eliminate(edit rows) == do_cancel
}
