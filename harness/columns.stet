// Prints the benchmarks' results in columns.

pub fn print_row(cells: [Text]) {
  Console.print(cells.map(cell => cell.pad_start(11)).join(""))
}
