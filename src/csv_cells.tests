import random

// The rows between the first and the last eight are loaded by other code than those are.
test "a column is loaded as its cells are written, in any number of rows" (seed: u32) {
  (row_count, ending) = (each(1, 8, 17, 25, 70), each("\n", "\r\n"))
  var rng = random.new(seed)
  rows =
    List.filled_by(row_count, _ => List.filled_by(3, _ => "{rng.below(10.pow(rng.below(18)))}"))
  piece = "\n" + rows.map(row => row.join(",") + ending).join("")
  var cells = CsvCells.new(3), endings = List<Endings>()
  expect cells.find(piece) and cells.row_count == row_count
  expect cells.has_odd_bytes == (ending != "\n")
  for column in 0..3 {
    cells.load(piece, column, edit endings)
    expect endings.size == row_count.ceil_div(lanes)
    for i in 0..lanes * endings.size {
      (group, text) = (endings[i / lanes], rows[min(i, row_count - 1)][column])
      loaded = concat([group.highs[i % lanes].le_bytes(), group.lows[i % lanes].le_bytes()])
      expect group.sizes[i % lanes] == text.size and loaded.ends_with(text.last_bytes(16))
    }
  }
}

test "a piece that doesn't begin and end between rows is left to the CSV library" {
  var cells = CsvCells.new(3)
  expect not cells.find(each("\na,1,2\nb", "b\na,1,2\n"))
}

test "a quote, a bare CR or a byte that isn't UTF-8, anywhere, leaves a piece to the CSV library" {
  var cells = CsvCells.new(3), piece = copy ("\n" + "abc,1,2\n".repeat(20)).bytes
  expect cells.find(piece)
  piece[2 + 8 * each(0, 7, 8, 19)] = each('"', '\r', 0x80, 0xff)
  expect not cells.find(piece)
}
