// Reads the list of shelters from CSV, and sorts it by identifier. Nothing after this module sees
// the order of the rows, which is why shuffling them changes nothing.
import csv
import printf
import ./geometry { Coordinate, Point, max_millimeters }

pub type Shelters { ids: List<Text>, pub readonly points: List<Point> }

pub inline fn Shelters.id(self, shelter: Int) -> Str { @ids[shelter] }

pub type Problem =
  | not_utf8
  | bad_csv(csv.ErrorKind)
  | missing_column(Text)
  | repeated_column(Text)
  | blank_id
  | not_a_number(Text)
  | off_the_map(Text)

pub type InputError = on_line(Int, Problem) | repeated_id(Text)

pub fn InputError.message(self) -> Text {
  match self {
    :on_line(line, problem) => "line {line}: {problem.message()}"
    :repeated_id(id) => "more than one shelter has the id {printf.replace_control_chars(id)}"
  }
}

fn Problem.message(self) -> Text {
  match self {
    :not_utf8 => "the text isn't UTF-8"
    :bad_csv(kind) => "{kind.message()}"
    :missing_column(name) => "the header has no column named {name}"
    :repeated_column(name) => "the header has more than one column named {name}"
    :blank_id => "the id is blank"
    :not_a_number(name) => "{name} isn't a number"
    :off_the_map(name) => "{name} is more than {(max_millimeters / 1000).with_commas()} m from 0"
  }
}

pub fn Shelters.parse(input: [u8]) -> Shelters {
  text = input.utf8() else {
    at = input.find_invalid_utf8() else panic("it isn't UTF-8")
    fail InputError.on_line(line_at(input, at), :not_utf8)
  }

  var reader = csv.reader(text, ','), rows = List<(Text, Point)>()
  {
    _ = reader.next()
    columns = Columns.of(reader.row)
    while reader.next() {
      (id, point) = columns.read(reader.row)
      rows.push((id, point))
    }
  } catch e {
    fail match e {
      csv.ParseError(error) => InputError.on_line(error.line, :bad_csv(error.kind))
      Problem(problem) => InputError.on_line(reader.line, problem)
    }
  }

  rows.sort_by(row => row.0[..])
  for i in 1..rows.size {
    if rows[i].0 == rows[i - 1].0 { fail InputError.repeated_id(rows[i].0) }
  }

  Shelters { ids: rows.map(row => row.0), points: rows.map(row => row.1) }
}

fn line_at(input: [u8], offset: Int) -> Int { 1 + input[..offset].count(byte => byte == '\n') }

type Columns { id: Int, x: Int, y: Int, count: Int }

fn Columns.of(header: [Text]) -> Columns {
  names = header.map(name => name.trim().lower_ascii())
  Columns {
    id: find_column(names, "id"),
    x: find_column(names, "x"),
    y: find_column(names, "y"),
    count: names.size,
  }
}

fn find_column(names: [Text], wanted: Str) -> Int {
  if names.count(name => name == wanted) > 1 { fail Problem.repeated_column(wanted) }
  names.find_where(name => name == wanted) else fail Problem.missing_column(wanted)
}

fn Columns.read(self, row: [Text]) -> (Str, Point) {
  if row.size != @count { fail Problem.bad_csv(:wrong_cell_count) }
  id = row[@id].trim()
  if id.is_empty() { fail Problem.blank_id }
  (id, Point { x: millimeters(row[@x], "x"), y: millimeters(row[@y], "y") })
}

// Within the map, a float is off by less than a thousandth of a millimeter, so meters with up to
// three decimals are read exactly.
fn millimeters(meters: Str, column: Str) -> Coordinate {
  number = meters.trim().to_float() else fail Problem.not_a_number(column)
  (number * 1000.0).round().to_int(-max_millimeters, max_millimeters)
    else fail Problem.off_the_map(column)
}
