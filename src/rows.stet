// Small arrays that stand for vectors. Each of these functions is about one instruction.

pub inline fn row_of<T: Number, n>(item: fn(Int) -> T) -> [T; n] {
  var row: [T; n] = [0; n]
  for k in 0..n { row[k] = item(k) }
  row
}

pub inline fn combine<T: Number, n>(a: [T; n], b: [T; n], op: fn(T, T) -> T) -> [T; n] {
  row_of<T, n>(k => op(a[k], b[k]))
}

// Swaps each lane with the one whose number differs by the bits of `flip`.
pub inline fn swapped<T: Number, n, flip>(row: [T; n]) -> [T; n] {
  row_of<T, n>(k => row[k ^ flip])
}

// Combines each run of `span` lanes, and leaves the result in all of them.
pub inline fn across<T: Number, n, span>(row: [T; n], op: fn(T, T) -> T) -> [T; n] {
  var all = row
  if span > 16 { all = combine(all, swapped<T, n, 16>(all), op) }
  if span > 8 { all = combine(all, swapped<T, n, 8>(all), op) }
  if span > 4 { all = combine(all, swapped<T, n, 4>(all), op) }
  if span > 2 { all = combine(all, swapped<T, n, 2>(all), op) }
  if span > 1 { all = combine(all, swapped<T, n, 1>(all), op) }
  all
}
