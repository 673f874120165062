import random
import system { FakeDisk }
import ./shelters { blank_lines, check_pieces, complaint, people_of, rows_of }

with Fs, Disk, FileInfo, FileControl = FakeDisk.new()

// Draws up to `most` shelters. Returns them, and the cells of their rows under these names, with
// "note" in every other column.
fn draw_rows(
  names: [Text],
  most: Int,
  edit rng: random.Rng,
) -> (List<(Text, Int, Int)>, List<List<Text>>) {
  shelters = List.filled_by(rng.between(1, most), i => ("n{i}", 1000 * i, -1000 * i))
  rows = shelters.map(((id, x, y)) => names.map(name => match name {
    "id" => "{id}"
    "x" => "{x / 1000}"
    "y" => "{y / 1000}"
    else => "note"
  }))

  (shelters, rows)
}

const typed_notes: List<Text> = ["\"", "\"", "\"tin", "6 ft\"", "\"\"", "\"torn, wet\"", "hut", ""]

fn with_notes(cells: [Text], edit rng: random.Rng) -> Text {
  cells
    .map(cell => if cell == "note" { typed_notes[rng.below(typed_notes.size)] } else { cell })
    .join(",")
}

// Each line is a whole row, so the map has to have a shelter for each, in its own place.
test "stray quotes in a survey's header and notes lose no shelter and move none" (seed: u32) {
  var rng = random.new(seed)
  has_typed_header = each(false, true)
  for _ in 0..200 {
    var names: List<Text> = ["id", "x", "y"] + List.filled(rng.between(1, 4), "note")
    rng.shuffle(edit names)
    ending = if rng.below(2) == 0 { "\n" } else { "\r\n" }
    (shelters, rows) = draw_rows(names, 4, edit rng)
    header = if has_typed_header { with_notes(names, edit rng) } else { names.join(",") }
    var input = header + ending
    for cells in rows { input += with_notes(cells, edit rng) + ending }
    piece_size = rng.between(1, 80)
    check_pieces(input, piece_size)
    found = rows_of(input, piece_size) catch _ { continue }
    expect (input, found.size) == (input, shelters.size)

    // Stray quotes that join two of the header's names can move a column, as NOTES.md says.
    if csv.rows(input, ',')[0].size < names.size { continue }
    expect (input, found) == (input, shelters)
  }
}

const two_line_names: List<Text> = [
  "\"roof\ntype\"",
  "\"roof (tin, tarp, mud, straw)\ntype\"",
  "\"built\r\n2026\"",
  "\"\nroof\"",
]

// Three lines in four get a stray quote, in one of their notes.
fn with_stray_quote(take cells: List<Text>, notes: [Int], edit rng: random.Rng) -> Text {
  var line = cells
  if rng.below(4) > 0 { line[notes[rng.below(notes.size)]] = "\"" }
  line.join(",") + "\n"
}

test "stray quotes lose no shelter and move none, if the header has names on two lines" (
  seed: u32,
) {
  var rng = random.new(seed)
  for _ in 0..1000 {
    var names: List<Text> = ["id", "x", "y"] + List.filled(rng.between(1, 2), "note")
    for _ in 0..rng.between(1, 2) { names.push(two_line_names[rng.below(two_line_names.size)]) }
    rng.shuffle(edit names)
    notes = List.filled_by(names.size, i => i).filter(i => names[i].size > "id".size)
    (shelters, rows) = draw_rows(names, 3, edit rng)
    var input = with_stray_quote(names, notes, edit rng)
    for cells in rows { input += with_stray_quote(cells, notes, edit rng) }
    found = rows_of(input, rng.between(1, 80)) catch _ { continue }
    expect (input, found) == (input, shelters)
  }
}

test "a header that spans lines is refused just when only blank lines come after it" (
  seed: u32,
  piece_size: u8,
) {
  var rng = random.new(seed)
  name = two_line_names[each(0..two_line_names.size)]
  before = "\n".repeat(rng.below(3))
  after = List.filled_by(rng.below(30), _ => blank_lines[rng.below(blank_lines.size)]).join("")
  size = piece_size % 60 + 1
  refusal = "line {before.size + 1}: a stray quote"

  // It comes before any column that's missing or repeated, which may be the quote's doing.
  for header in ["{name},id,x,y,,", "id,x,y,{name},,", "id,x,{name}", "id,x,y,y,{name},"] {
    input = before + header + if after.is_empty() { "" } else { "\n{after}" }
    check_pieces(input, size)
    expect complaint(input, size).starts_with(refusal)
    expect people_of(input, none, size).starts_with(refusal)
  }

  for row in ["tin,a,1,2,,", "\"tin\nroof\",a,1,2,,\n"] {
    input = "{before}{name},id,x,y,,\n{after}{row}"
    check_pieces(input, size)
    expect rows_of(input, size) == [("a", 1000, 2000)]
  }

  expect rows_of("{before}id,x,y,\"roof, type\"\n{after}", size).is_empty()
}

test "stray quotes that join two cells of one line are read as CSV, though that moves a column" {
  input = "x,\"\",\"torn, wet\",id,\"tin,\",y\r\n0,\",\",n0,hut,\"\",0\r\n"
  expect rows_of(input) == [("hut", 0, 0)]
}

test "a row or a header is refused just when it spans lines and has the commas of two" {
  (column_count, enough) = each((4, 6), (5, 8), (9, 16))
  (in_header, line_break) = (each(false, true), each("", "\n", "\r\n", "\n\n"))
  padding = ",".repeat(column_count - 4)
  for commas in column_count - 1..enough + 3 {
    note = "\"{",".repeat(commas - (column_count - 1))}torn{line_break}wet\""
    (name, cell) = if in_header { (note, "") } else { ("", note) }
    input = "\nid,x,y,{name}{padding}\na,1,2,{padding}\nb,3,4,{cell}{padding}\nc,5,6,{padding}\n"
    for piece_size in [1, 20, 1000] {
      check_pieces(input, piece_size)
      if line_break != "" and commas >= enough {
        line = if in_header { 2 } else { 4 }
        expect complaint(input, piece_size).starts_with("line {line}: a stray quote")
      } else {
        expect rows_of(input, piece_size).size == 3
      }
    }
  }
}

test "a header that has swallowed a shelter is refused, though that gave it more columns" {
  header = "id,x,y,roof,\"\na,1,2,\",earth\n"
  expect complaint(header + each("", "b,3,4,tin,\"\nc,5,6,\",earth\n"))
    .starts_with("line 1: a stray quote")
}

test "a real header may span lines, and have most of its columns after the break" {
  header = each(
    "id,x,y,\"roof\n(main)\",walls,floor,2026",
    "\"people\nin\",2024,2025,2026,id,x,y",
    "id,x,y,\"torn, wet\nin\",2024,2025,2026",
  )

  expect rows_of("{header}\n1,1,1,1,1,1,1\n") == [("1", 1000, 1000)]
}

test "one row that can't be two bears out a header that could be, wherever that row is" {
  header = "\"roof\ntype\",id,x,y,\"people\nin\",2024,2025,2026,2027\n"
  var rows = List.filled_by(5, i => "tin,n{i},1,2,\"by\ncount\",4,5,6,7\n")
  piece_size = each(1, 100, 1000)
  expect complaint(header + rows.join(""), piece_size).starts_with("line 1: a stray quote")
  rows.insert(each(0..6), each("tin,a,1,2,,4,5,6,7\n", "tin,a,1,2,\"not\nknown\",,,,\n"))
  check_pieces(header + rows.join(""), piece_size)
  expect rows_of(header + rows.join(""), piece_size).size == 6
}

test "a stray quote is reported before the other mistakes that it makes in its row" {
  expect complaint("id,x,y,\"\na,1,2,\"\n").starts_with("line 1: a stray quote")
  expect complaint("id,x,\"y\na,1,2\"\n").starts_with("line 1: a stray quote")
  expect complaint("id,x,y,p,q\na,1,2,\",\nb,3,4,,\"\n").starts_with("line 2: a stray quote")
  expect complaint("id,x,y\na,1,\"2\nb,3,4\"\n").starts_with("line 2: a stray quote")
}

test "a line feed is found between quotes, wherever the blocks begin and end" {
  size = 2 * block_size + 5
  for close in 0..size {
    for open in 0..close {
      for at in 0..size {
        if at == open or at == close { continue }
        var piece = List.filled(size, u8('a'))
        (piece[0], piece[size - 1]) = (u8('\n'), u8('\n'))
        (piece[open], piece[close], piece[at]) = (u8('"'), u8('"'), u8('\n'))
        expect has_quoted_line_feed(piece) == (open < at < close)
      }
    }
  }
}
