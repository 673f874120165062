import random

// They're around a place that may be at the tile's border, or where two words meet.
fn random_cells(seed: u32, count: Size, spread: Int) -> List<(Int, Int)> {
  var rng = random.new(seed)
  centers = List.filled_by(2, _ => [0, 64, 200, max_extent - 1][rng.below(4)])
  List.filled_by(count, _ => {
    row = (centers[0] + rng.between(-spread, spread)).clamp(0, max_extent - 1)
    (row, (centers[1] + rng.between(-spread, spread)).clamp(0, max_extent - 1))
  })
}

// Fills a table that has had another tile, and returns it with its cells in order.
fn table_of(cells: [(Int, Int)], seed: u32) -> (Box<CellTable>, List<(Int, Int)>) {
  var table = CellTable.new()
  earlier = random_cells(seed +% 1, 200, 100).map(((row, column)) => key_of(column, row))
  _ = table.fill(earlier)
  table.clear(earlier)
  distinct = Set.of(cells).keys().sorted()
  expect table.fill(cells.map(((row, column)) => key_of(column, row))) == distinct.size
  (table, distinct)
}

test "the occupied cells are numbered row by row" (seed: u32, count: u8, spread: u8) {
  (table, cells) = table_of(random_cells(seed, count, spread), seed)
  for number, (row, column) in cells { expect table.number_of(key_of(column, row)) == number }
}

test "the table finds exactly the occupied cells in the 5 by 5 square" (seed: u32, count: u8) {
  (table, cells) = table_of(random_cells(seed, count, 12), seed)
  for (row, column) in cells.first_items(40) {
    for k in 0..rows_near {
      run = table.near(key_of(column, row), key_of(column, row), k)
      found = List.filled_by(run.size(), i => cells[run.start + i])
      expect found == cells.filter(cell => cell.0 == row + k - 2 and (cell.1 - column).abs() <= 2)
    }
  }
}
