import sim

test "three decimals are read exactly" (x: Coordinate) {
  meters = "{if x < 0 { "-" } else { "" }}{x.abs() / 1000}.{(x.abs() % 1000).zero_pad(3)}"
  expect millimeters(meters, "x") == x
}

test "a plain decimal is read as a float would be" (x: Coordinate, scale: u8, places: u8) {
  meters = (F64(x / 10.pow(scale % 12)) / 1000.0).to_fixed(places % 4)
  piece = "\nthe first cell 99,{meters}{each("", "\r")}\n"
  found = plain_decimal(piece, 19, piece.size - 1)
  expect found == millimeters(meters, "x") or (found is none and x.abs() >= 99_999_999_500)
}

const odd_cells: List<Text> = [
  "",
  " ",
  "-",
  ".",
  "-.5",
  "5.",
  "+5",
  "1.2.3",
  "1..2",
  "--1",
  "1-",
  "1e3",
  "1.e1",
  "1.2:",
  "1./",
  " 7 ",
  "\t7",
  "7\r",
  "7\r7",
  "é",
  "1.é",
  "\"7\"",
  "7\"",
  "1,2",
  "1\n",
  "99999999.999",
  "1.0005",
  "123456789",
  "1000000000.001",
  "-0",
  "\u{feff}7",
]

fn any_cell(odd_one_in: Int) -> Text {
  if Sim.below(odd_one_in) == 0 { return sim.one_of(odd_cells) }
  (F64(Sim.below(2_000_000) - 1_000_000) / 7.0).to_fixed(Sim.below(5))
}

fn ids_and_points(ids: [u8], rows: [Row]) -> List<(List<u8>, Point)> {
  rows.map(row => (copy ids[row.id_start..row.id_end], row.point))
}

test "a piece that's read as simple has the rows that the CSV library finds" (size: u8) {
  header = each("id,x,y", "y,note,x,id", "a,b,c,d,e,x,f,g,h,id,i,y")
  var reader = RowReader.new(Columns.of_header(header))
  for odd_one_in in [4, 20, 100, 1_000_000_000] {
    var piece = "\n"
    for _ in 0..size % 8 {
      piece += List.filled_by(header.count(",") + 1, _ => any_cell(odd_one_in)).join(",")
      piece += sim.one_of(["\n", "\n", "\r\n"])
    }

    trace(piece)
    if reader.read_simple(piece) {
      found = ids_and_points(piece, reader.rows)
      ids = reader.read_any(piece, false)
      expect found == ids_and_points(ids, reader.rows)
    }
  }
}

test "each odd cell is read as the CSV library reads it, or is left to it" {
  var reader = RowReader.new(Columns.of_header("id,x,y"))
  for cell in odd_cells {
    for row in ["{cell},1,2", "b,{cell},2", "b,1.,{cell}", "b.,{cell},{cell}"] {
      piece = "\nthe first of the rows,1,2\n{row}\n"
      if not reader.read_simple(piece) { continue }
      found = ids_and_points(piece, reader.rows)
      ids = reader.read_any(piece, false)
      expect found == ids_and_points(ids, reader.rows)
    }
  }
}

test "usual rows are simple, and rows of the wrong length aren't" {
  var reader = RowReader.new(Columns.of_header("id,x,y"))
  expect reader.read_simple("\nSH-1,512345.67,-1.5\r\n é , 1e3,0.12345\n")
  expect not reader.read_simple(each("\n1,2\n3,4,5,6\n", "\n1,2,3\n\n", "\n1,2,3"))
  expect not reader.read_simple(concat(["\n", [0xff], ",1,2\n"]))
}
