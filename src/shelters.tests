import csv
import random
import system { FakeDisk }
import tasks
import ./census { People }
import ./printer { Printer }
import ./survey { Survey }
import ./pipeline

fn in_pieces(piece_size: PieceSize, census: Census? = none) -> ReadOptions {
  ReadOptions { radius: 1000, census, piece_size }
}

pub fn rows_of(input: Str, piece_size: Size = 1000) -> List<(Text, Int, Int)> {
  rows_in(parse(input, in_pieces(piece_size)).shelters)
}

fn rows_in(take shelters: Shelters) -> List<(Text, Int, Int)> {
  Shelters { ids, piles, .. } = take shelters
  pipeline.listed(Survey.of(piles, 1, :all)).map(placed => {
    var id = Printer.new(0)
    ids.print(placed.shelter.serial, :csv, edit id)
    cells = csv.rows("\n" + id.finish().utf8_lossy(), ',') catch _ { panic("it's CSV") }
    (cells[0][0], placed.shelter.point.x, placed.shelter.point.y)
  })
}

pub fn complaint(input: [u8], piece_size: Size = 1000) -> Text {
  _ = parse(input, in_pieces(piece_size)) catch e { return e.message() }
  "accepted"
}

test "shelters come out in the byte order of their ids" {
  expect rows_of("id,x,y\nb,1,2\n9,3,4\n10,-5,6\nB,0,0")
    == [("10", -5000, 6000), ("9", 3000, 4000), ("B", 0, 0), ("b", 1000, 2000)]
  expect rows_of("id,x,y").is_empty()
}

test "a spreadsheet's export is read" {
  export = "\u{feff}\r\nY,note, ID ,X,note\r\n 2.5 ,\"two\nlines\",\"a, \"\"1\"\"\",1e+05,\r\n\r\n"
  expect rows_of(export) == [("a, \"1\"", 100_000_000, 2500)]
}

test "a line of spaces is a blank line" {
  expect rows_of("id,x,y\na,1,2\n \n") == [("a", 1000, 2000)]
  expect rows_of("\t\r\nid,x,y\na,1,2\n") == [("a", 1000, 2000)]
}

test "finer digits are rounded to the nearest millimeter" {
  expect rows_of("id,x,y\na,512345.678901,-0.00149") == [("a", 512_345_679, -1)]
}

test "each mistake is reported with its line" {
  expect complaint("") == "line 1: the header has no column named id"
  expect complaint("id,lat,lon\n") == "line 1: the header has no column named x"
  expect complaint("\nid,x,y,Y\n") == "line 2: the header has more than one column named y"
  expect complaint("id,x,y\n\n ,1,2") == "line 3: the id is blank"
  expect complaint("id,x,y\na,,2") == "line 2: x isn't a number"
  expect complaint("id,x,y\na,1,nan") == "line 2: y isn't a number"
  expect complaint("id,x,y\na,1e9,-1e9") == "accepted"
  expect complaint("id,x,y\na,1000000000.001,0") == "line 2: x is more than 1,000,000,000 m from 0"
  expect complaint("id,x,y\na,0,-1e308") == "line 2: y is more than 1,000,000,000 m from 0"
  expect complaint("id,x,y\na,1,2\n\"b,1,2") == "line 3: a quote isn't closed"
  expect complaint(concat(["id,x,y\na", [0xff], ",1,2"])) == "line 2: the text isn't UTF-8"
  expect parse(each("id,x,y\na,1", "id,x,y\na,1,5,2,5"), ReadOptions {
    radius: 1000,
  }) fails :on_line(2, :bad_csv(:wrong_cell_count))
}

test "a repeated id is refused" {
  expect complaint("id,x,y\na,1,2\nb,1,2\n a,3,4") == "more than one shelter has the id a"
}

fn csv_of(ids: [Text]) -> Text {
  "id,x,y\n" + List.filled_by(ids.size, i => "{ids[i]},{i % 5 + 177},{i}\n").join("")
}

// These shelters are guests of a second tile, and one is too far away to pack.
test "numbered ids come out in order, and so do those that only begin that way" (seed: u32) {
  var ids = List.filled_by(60, i => "SH-{(3 * i + 50).zero_pad(10)}"), rng = random.new(seed)
  other = each("SH-0000000049", "SH-9999999999", "SH-00000000500", "SH-000000005", "ford")
  ids.push(other)
  rng.shuffle(edit ids)
  input = csv_of(ids).replace(",7\n", ",-9e6\n")
  expected = List.filled_by(ids.size, i => {
    (ids[i], 1000 * (i % 5 + 177), if i == 7 { -9_000_000_000 } else { 1000 * i })
  })

  expect rows_of(input, 100) == expected.sorted()
  expect parse(input, in_pieces(100)).shelters.piles.piles.sum(pile => pile.count()) > 100
  expect (parse(input, in_pieces(100)).shelters.ids is :numbered(_)) == (other == "SH-0000000049")
}

test "the least repeated number is reported" {
  ids = List.filled_by(60, i => "n{i + 10}") + ["n50", "n20"]
  expect complaint(csv_of(ids), each(30, 1000)) == "more than one shelter has the id n20"
}

test "text that isn't UTF-8 is reported before an earlier mistake" {
  input = concat(["id,x,y\na,?,2\nb,1,2\n", [0xff], ",1,2\n"])
  expect complaint(input, each(1, 1000)) == "line 4: the text isn't UTF-8"
}

test "damaged input is read or refused, with no panic" (position: u16, new_byte: u8?) {
  var input = copy "id,x,y\r\n\"a,\n\",1.5,-2e3\nb,3,4\n".bytes
  index = Int(position) % input.size
  if new_byte is some(byte) { input[index] = byte } else { input.truncate(index) }
  _ = tasks.isolated(limits: tasks.Limits { cpu: :total(1s) }, () => complaint(input))
}

const awkward = "\u{feff}\n\r\n\nid,x,y\n\u{feff}a,1,2\r\n\n\"b\n\"\"c\",3,4\na,5,6\n"

test "the size of the pieces doesn't change what's read" {
  expect rows_of(awkward, each(1..50))
    == [("a", 5000, 6000), ("b\n\"c", 3000, 4000), ("\u{feff}a", 1000, 2000)]
}

test "the size of the pieces doesn't change which mistake is reported" {
  expect complaint("{awkward}d,1,?\ne,?,1\n", each(1, 7, 1000)) == "line 10: y isn't a number"
  for index in 0..awkward.size {
    for byte in "\"\n\r,a".bytes {
      var input = copy awkward.bytes
      input[index] = byte
      for piece_size in [1, 5, 13] { expect complaint(input, piece_size) == complaint(input) }
    }
  }
}

fn people_in(take shelters: Shelters) -> List<People> {
  Shelters { piles, people, .. } = take shelters
  pipeline.listed(Survey.of(piles, 1, :all)).map(placed => people.at(placed.shelter.serial))
}

// Returns the rows and any people that were read, or else the error.
fn outcome<E: Shown>(load: fn() -> Shelters fails E) -> Text {
  shelters = load() catch e { return "{e}" }
  people = if shelters.people.cells.items.is_empty() { "" } else { "{people_in(shelters)}" }
  "{rows_in(shelters)} {people}"
}

with Fs, Disk, FileInfo, FileControl = FakeDisk.new()

// Reading in pieces, from a file or from memory, has to give what reading whole does.
pub fn check_pieces(input: [u8], piece_size: Size, census: Census? = none) {
  Fs.files["in.csv"] = copy input
  whole = outcome(() => parse(input, ReadOptions { radius: 1000, census }).shelters)
  expect outcome(() => read("in.csv", in_pieces(piece_size, census)).shelters) == whole
  expect outcome(() => parse(input, in_pieces(piece_size, census)).shelters) == whole
}

test "a file that's read in pieces gives what it does when it's read whole" {
  (two_rows, long_id) = ("\n\"\nn99,1,1\n\",0,0\n", "\n\"\nn99,1\n\",0,0\n")
  ending = each("", "\n", "\r\n\n", "\nn10,0,0", two_rows, long_id, "\nn99,1,?\n")
  input = csv_of(List.filled_by(20, i => "n{i + 10}")).trim() + ending
  for piece_size in 1..60 { check_pieces(input, piece_size) }
  expect try_streaming(io.open("in.csv"), input.size, in_pieces(60)) is not none
    or ending.contains("99")
}

test "an awkward or damaged file gives the same in pieces as it does whole" (
  position: u8,
  piece_size: u8,
) {
  var input = copy (awkward + "d,7,8\ne,9,10\n\u{feff}f,11,12\ng,13,14\n").bytes
  check_pieces(input, piece_size % 40 + 1)
  input[Int(position) % input.size] = each('"', '\n', '\r', ',', 0xff)
  check_pieces(input, piece_size % 40 + 1)
}

// If it were cut short, its id would still look whole.
test "a long row that crosses a cut is read whole" {
  var rows = List.filled_by(6, i => "{i},0,n{i}\n")
  rows[each(3, 5)] = "9,9,n{"7".repeat(each(20, 40, 70))}\n"
  for piece_size in 8..60 { check_pieces("x,y,id\n" + rows.join(""), piece_size) }
}

test "a usual file is read in pieces, each of which ends with its line feed" {
  input = csv_of(List.filled_by(300, i => "n{i + 100}"))
  Fs.files["in.csv"] = copy input.bytes
  expect try_streaming(io.open("in.csv"), input.size, in_pieces(1000)) is not none
  var buffer = List.filled(1100, u8(0))
  (start, end) = load_piece(io.open("in.csv"), input.size, 1000, 1000, edit buffer)
  expect buffer[start] == '\n' and buffer[end - 1] == '\n'
}

pub const blank_lines: List<Text> = [
  "\n",
  "\r\n",
  " \n",
  "\t \r\n",
  "\u{c}\n",
  "\"\"\n",
  "\" \"\r\n",
]

test "blank lines change only the line numbers, wherever they are" (seed: u32, piece_size: u8) {
  var rng = random.new(seed), padded = each("", "\u{feff}")
  plain = csv_of(List.filled_by(8, i => "n{i + 10}"))
  for line in plain.lines() + [""] {
    for _ in 0..rng.below(4) { padded += try rng.choice(blank_lines) }
    padded += "{line}\n"
  }

  size = piece_size % 60 + 1
  expect rows_of(padded + each("", " "), size) == rows_of(plain)
  check_pieces(padded, size)

  // A row that has anything in it is never taken for a blank line.
  found = complaint(padded + each("n99", " ,", ",,", " ,1,2"), size)
  expect found.starts_with("line {padded.count("\n") + 1}: ")
}

// Returns the people in order of id, or the error.
pub fn people_of(input: Str, household: Int? = none, piece_size: Size = 1000) -> Text {
  census = Census { household }
  check_pieces(input, piece_size, census)
  "{people_in(parse(input, in_pieces(piece_size, census)).shelters)}" catch e { e.message() }
}

test "each shelter keeps its own people, however it's named, ordered and read" (seed: u32) {
  var rng = random.new(seed)

  // The ids are numbered, with or without gaps, or are too sparse for that, or only some are.
  (width, step) = each((4, 1), (4, 3), (4, 100), (0, 1))
  ending = each("\n", "\r\n")
  shelters = List.filled_by(40, i => {
    ("n{(5 + step * i).zero_pad(width)}", rng.below(3) * rng.below(500_001))
  })

  var rows = shelters.map(((id, people)) => {
    cells = ["{people}", "{people}", " 00{people}\t", "\"{people}\""]
    "{id},1,2,{cells[rng.below(cells.size)]}{ending}"
  })

  rng.shuffle(edit rows)
  input = "id,x,y, People {ending}{rows.join("")}"
  expect people_of(input, none, rng.between(1, 200))
    == "{shelters.sorted().map(((_, people)) => people)}"
  expect (parse(input, in_pieces(100, Census { household: none })).shelters.ids is :numbered(_))
    == (width == 4 and step < 100)
}

test "a household stands in for a blank cell or a missing column, which are otherwise refused" {
  piece_size = each(1, 20, 1000)
  blank = "id,people,x,y\na,0,1,2\nb,1000000,1,2\nc,{each("", " ", "\"\"")},1,2\n"
  expect people_of(blank, 6, piece_size) == "[0, 1000000, 6]"
  expect people_of(blank, none, piece_size)
    == "line 4: people is blank, and there's no --household to stand in for it"
  missing = "\nid,x,y\na,1,2\nb,1,2\nc,1,2\n"
  expect people_of(missing, 6, piece_size) == "[6, 6, 6]"
  expect people_of(missing, none, piece_size) == "line 2: the header has no column named people"
}

test "any other cell of people, or a second column, is refused only if there's a census" {
  cell = each("1000001", "4294967297", "9".repeat(30), "-0", "+4", "4.0", "1e3", "4 5", "1_0", "٤")
  (household, piece_size) = (each(none, 6), each(1, 20, 1000))
  bad = "id,x,y,people\na,1,2,3\nb,1,2,3\nc,1,2,{cell}\n"
  expect people_of(bad, household, piece_size)
    == "line 4: people isn't a number from 0 to 1,000,000, in digits alone"
  repeated = "people,id,x,y,PEOPLE\n1,a,1,2,1\n"
  expect people_of(repeated, household, piece_size)
    == "line 1: the header has more than one column named people"
  for input in [bad, repeated] {
    expect parse(input, in_pieces(piece_size)).shelters.people.cells.items.is_empty()
  }
}

const spaces: List<Text> = ["\u{a0}", "\u{a0}", " ", "\t", "\u{c}"]

// Half the time, it leaves the text as it is, so that some pieces have no spaces at all.
fn padded(text: Str, edit rng: random.Rng) -> Text {
  var cell = "{text}"
  for _ in 0..rng.below(2) * rng.between(1, 5) {
    space = spaces[rng.below(spaces.size)]
    cell = if rng.below(2) == 0 { space + cell } else { cell + space }
  }

  if rng.below(10) == 0 { "\"{cell}\"" } else { cell }
}

// The letters share a byte with a no-break space, and the last three forms have other spaces.
const id_forms: List<Text> = [
  "n#",
  "n\u{a0}#",
  "#",
  "¡#à",
  "à\u{a0} #¡",
  "\u{202f}#\u{200b}",
  "\u{2003}#\u{3000}",
  "\u{b}#\u{85}",
]

test "spaces around names and ids change nothing, and never hide a repeat" (seed: u32) {
  var rng = random.new(seed)
  (form, ending) = (id_forms[each(0..id_forms.size)], each("\n", "\r\n"))
  ids = List.filled_by(rng.between(1, 30), i => form.replace("#", "{i + 10}"))
  header = ["x", "Y", "people", "id"].map(name => padded(name, edit rng)).join(",") + ending
  var rows = List.filled_by(ids.size, i => "{i},2,{i},{padded(ids[i], edit rng)}{ending}")
  rng.shuffle(edit rows)
  (input, piece_size) = (header + rows.join(""), rng.between(1, 400))
  check_pieces(input, piece_size)
  expect rows_of(input, piece_size) == List.filled_by(ids.size, i => (ids[i], 1000 * i, 2000))
  expect people_of(input, 99, piece_size) == "{List.filled_by(ids.size, i => i)}"

  repeated = ids[rng.below(ids.size)]
  rows.insert(rng.below(rows.size + 1), "1,2,3,{padded(repeated, edit rng)}{ending}")
  expect people_of(header + rows.join(""), 99, piece_size)
    == InputError.repeated_id(repeated).message()
}

test "no-break spaces make no id or name of their own, and aren't ignored anywhere else" {
  (piece_size, space) = (each(1, 20, 1000), each("\u{a0}", " \u{a0}\t\u{a0} "))
  start = "id,x,y,people\na,1,2,3\nb,1,2,3\n"
  expect people_of("{start}{space},1,2,3\n", 6, piece_size) == "line 4: the id is blank"
  expect people_of("{start}c,1{space},2,3\n", 6, piece_size) == "line 4: x isn't a number"
  expect people_of("{start}c,1,{space}2,3\n", 6, piece_size) == "line 4: y isn't a number"
  for cell in [space, "3{space}"] {
    expect people_of("{start}c,1,2,{cell}\n", 6, piece_size).starts_with("line 4: people isn't")
  }

  expect parse("{start}{space}\n", in_pieces(piece_size)) fails :on_line(
    4,
    :bad_csv(:wrong_cell_count),
  )
  expect complaint("id,x,y,x{space}\n") == "line 1: the header has more than one column named x"
  expect complaint("id{space},x,y,roof,\"\na,1,2,\",earth\nb,3,4,tin,\"\nc,5,6,\",earth\n")
    .starts_with("line 1: a stray quote")
}
