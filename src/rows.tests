import sim

const odd_cells: List<Text> = [
  "",
  " ",
  "-",
  ".",
  "-.5",
  "5.",
  "+5",
  "1.2.3",
  "1..2",
  "--1",
  "1-",
  "1e3",
  "1.e1",
  "1.2:",
  "1./",
  " 7 ",
  "\t7",
  "7\r",
  "7\r7",
  "é",
  "1.é",
  "\"7\"",
  "7\"",
  "1,2",
  "1\n",
  "99999999.999",
  "1.0005",
  "123456789",
  "1000000000.001",
  "-0",
  "\u{feff}7",
  "\u{a0}",
  "\u{a0}7 \u{a0}",
]

fn any_cell(odd_one_in: Int) -> Text {
  if Sim.below(odd_one_in) == 0 { return sim.one_of(odd_cells) }
  (F64(Sim.below(2_000_000) - 1_000_000) / 7.0).to_fixed(Sim.below(5))
}

// Returns false if the piece was left to the CSV library. Otherwise the two have to agree.
fn is_simple(edit reader: RowReader, piece: [u8]) -> Bool {
  var batch = Batch {}
  if not reader.read_points(piece, edit batch) { return false }
  listed = reader.list_ids(piece, batch) else return false
  expect listed == reader.read_any(piece, false)
  true
}

test "a piece that's read as simple has the rows that the CSV library finds" (size: u8) {
  header = each("id,x,y", "y,note,x,id", "a,b,c,d,e,x,f,g,h,id,i,y")
  var reader = RowReader.new(Columns.of_header(header))
  for odd_one_in in [4, 20, 100, 1_000_000_000] {
    var piece = "\n"
    for _ in 0..size % 12 {
      piece += List.filled_by(header.count(",") + 1, _ => any_cell(odd_one_in)).join(",")
      piece += sim.one_of(["\n", "\n", "\r\n"])
    }

    trace(piece)
    _ = is_simple(edit reader, piece)
  }
}

test "each odd cell is read as the CSV library reads it, or is left to it" {
  var reader = RowReader.new(Columns.of_header("id,x,y"))
  for cell in odd_cells {
    for row in ["{cell},1,2", "b,{cell},2", "b,1.,{cell}", "b.,{cell},{cell}"] {
      _ = is_simple(edit reader, "\nthe first of the rows,1,2\n{row}\n")
    }
  }
}

test "usual rows are simple, and rows of the wrong length aren't" {
  var reader = RowReader.new(Columns.of_header("id,x,y"))
  expect is_simple(edit reader, "\nSH-1,512345.67,-1.5\r\n é , 1e3,0.12345\n")
  expect not is_simple(edit reader, each("\n1,2\n3,4,5,6\n", "\n1,2,3\n\n", "\n1,2,3"))
  expect not is_simple(edit reader, concat(["\n", [0xff], ",1,2\n"]))
}

test "numbered ids become serials, however they're written" {
  var reader = RowReader.new(Columns.of_header("x,y,id")), batch = Batch {}
  piece = "\n1,2,n07\n3,4,n10\r\n5,6,{each("n99", " n99 ", "\"n99\"")}\n"
  expect reader.read(piece, false, Numbering.of("n00"), edit batch) is none
  expect List.filled_by(batch.count, i => Int(batch.get(i).serial)) == [7, 10, 99]
  expect reader.read(piece + "7,8,m11\n", false, Numbering.of("n00"), edit batch)?.count() == 4
}

test "an id of another form keeps its text, in whichever row it is" {
  var reader = RowReader.new(Columns.of_header("id,x,y")), batch = Batch {}
  var ids = List.filled_by(30, i => "n{i + 10}")
  ids[each(0..30)] = each("m50", "n5x", "nn50")
  piece = "\n" + ids.map(id => "{id},1,2\n").join("")
  listed = try reader.read(piece, false, Numbering.of("n00"), edit batch)
  expect List.filled_by(listed.count(), i => listed.id(i).utf8_lossy()) == ids
}
