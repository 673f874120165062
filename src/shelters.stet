// Reads the list of shelters from CSV, and sorts it by identifier. Nothing after this module sees
// the order of the rows, which is why shuffling them changes nothing.
import csv
import parallel
import printf
import csv/split
import ./geometry { Coordinate, Point, max_millimeters }

const byte_order_mark = "\u{feff}"
const line_endings = ascii_set("\r\n")
const rows_per_batch = 4096
const prefetch_distance = 16

// The ids are packed into one text, in order, which saves an allocation and a cache miss for each.
pub type Shelters { ids: Text, starts: List<Int>, pub readonly points: List<Point> }

pub inline fn Shelters.id(self, shelter: Int) -> Str {
  Span { start: @starts[shelter], end: @starts[shelter + 1] }.within(@ids)
}

type Span { start: Int, end: Int }

inline fn Span.within(self, ids: Str) -> Str {
  from ids

  ids.slice(@start, @end) else panic("a span covers a whole id")
}

pub type Problem =
  | not_utf8
  | bad_csv(csv.ErrorKind)
  | missing_column(Text)
  | repeated_column(Text)
  | blank_id
  | not_a_number(Text)
  | off_the_map(Text)

pub type InputError = on_line(Int, Problem) | repeated_id(Text)

pub fn InputError.message(self) -> Text {
  match self {
    :on_line(line, problem) => "line {line}: {problem.message()}"
    :repeated_id(id) => "more than one shelter has the id {printf.replace_control_chars(id)}"
  }
}

fn Problem.message(self) -> Text {
  match self {
    :not_utf8 => "the text isn't UTF-8"
    :bad_csv(kind) => "{kind.message()}"
    :missing_column(name) => "the header has no column named {name}"
    :repeated_column(name) => "the header has more than one column named {name}"
    :blank_id => "the id is blank"
    :not_a_number(name) => "{name} isn't a number"
    :off_the_map(name) => "{name} is more than {(max_millimeters / 1000).with_commas()} m from 0"
  }
}

// Reads pieces of about `piece_size` bytes on all cores.
pub fn Shelters.parse(input: [u8], piece_size: Size = 1 << 20) -> Shelters {
  require piece_size > 0

  text = input.utf8() else {
    at = input.find_invalid_utf8() else panic("it isn't UTF-8")
    fail InputError.on_line(line_at(input, at), :not_utf8)
  }

  columns = read_header(text)
  bounds = piece_bounds(text, piece_size)
  pieces = parallel.filled_by(bounds.size - 1, k => {
    read_piece(text, bounds[k], bounds[k + 1], columns)
  })

  Rows.join(pieces).sorted_by_id()
}

type Row { id: Span, point: Point }
type Rows { ids: Text = "", rows: List<Row> = [] }

fn Rows.join(take pieces: List<Rows>) -> Rows {
  var all = Rows {}
  all.rows.reserve(pieces.sum(piece => piece.rows.size))
  for piece in take pieces {
    base = all.ids.size
    all.ids.add(piece.ids)
    for row in piece.rows {
      all.rows.push(Row { ..row, id: Span { start: base + row.id.start, end: base + row.id.end } })
    }
  }

  all
}

fn Rows.sorted_by_id(take self) -> Shelters {
  ids = take @ids
  var rows = take @rows
  rows.sort_by(row => row.id.within(ids))
  packed = parallel.map(rows.chunks(rows_per_batch).list(), batch => pack_ids(batch, ids))
  var starts = List.filled(rows.size + 1, 0)
  for i, row in rows { starts[i + 1] = starts[i] + row.id.end - row.id.start }
  sorted = Shelters { ids: packed.join(""), starts, points: parallel.map(rows, row => row.point) }
  for i in 1..rows.size {
    if sorted.id(i) == sorted.id(i - 1) { fail InputError.repeated_id(sorted.id(i)) }
  }

  sorted
}

fn pack_ids(rows: [Row], ids: Str) -> Text {
  var packed = ""
  for i, row in rows {
    if rows.get(i + prefetch_distance) is some(later) { ids.bytes.prefetch(later.id.start) }
    packed.add(row.id.within(ids))
  }

  packed
}

// The first piece has the header, however many blank lines come before it.
fn piece_bounds(text: Str, piece_size: Size) -> List<Size> {
  require piece_size > 0

  mark_size = if text.starts_with(byte_order_mark) { byte_order_mark.size } else { 0 }
  header_start = text.bytes.skip(mark_size, line_endings)
  var bounds: List<Size> = [0]
  bounds.extend(split.split_offsets(text.bytes, piece_size).filter(at => at > header_start))
  bounds.push(text.size)
  bounds
}

fn read_header(text: Str) -> Columns {
  var reader = csv.reader(text, ',')
  _ = reader.next() catch e { fail InputError.on_line(e.line, :bad_csv(e.kind)) }
  Columns.of(reader.row) catch problem { fail InputError.on_line(reader.line, problem) }
}

fn read_piece(text: Str, start: Size, end: Size, columns: Columns) -> Rows {
  // A reader drops a byte-order mark at its start, which here would be part of an id. So a later
  // piece begins with the line feed before it.
  first = max(start - 1, 0)
  var reader = csv.reader(text.slice(first, end) else panic("a piece is whole lines"), ',')
  var piece = Rows {}
  {
    if start == 0 { _ = reader.next() }
    while reader.next() {
      (id, point) = columns.read(reader.row)
      span = Span { start: piece.ids.size, end: piece.ids.size + id.size }
      piece.rows.push(Row { id: span, point })
      piece.ids.add(id)
    }
  } catch e {
    lines_before = line_at(text, first) - 1
    fail match e {
      csv.ParseError(error) => InputError.on_line(lines_before + error.line, :bad_csv(error.kind))
      Problem(problem) => InputError.on_line(lines_before + reader.line, problem)
    }
  }

  piece
}

fn line_at(input: [u8], offset: Int) -> Int { 1 + input[..offset].count(byte => byte == '\n') }

type Columns { id: Int, x: Int, y: Int, count: Int }

fn Columns.of(header: [Text]) -> Columns {
  names = header.map(name => name.trim().lower_ascii())
  Columns {
    id: find_column(names, "id"),
    x: find_column(names, "x"),
    y: find_column(names, "y"),
    count: names.size,
  }
}

fn find_column(names: [Text], wanted: Str) -> Int {
  if names.count(name => name == wanted) > 1 { fail Problem.repeated_column(wanted) }
  names.find_where(name => name == wanted) else fail Problem.missing_column(wanted)
}

fn Columns.read(self, row: [Text]) -> (Str, Point) {
  if row.size != @count { fail Problem.bad_csv(:wrong_cell_count) }
  id = row[@id].trim()
  if id.is_empty() { fail Problem.blank_id }
  (id, Point { x: millimeters(row[@x], "x"), y: millimeters(row[@y], "y") })
}

// Within the map, a float is off by less than a thousandth of a millimeter, so meters with up to
// three decimals are read exactly.
fn millimeters(meters: Str, column: Str) -> Coordinate {
  number = meters.trim().to_float() else fail Problem.not_a_number(column)
  (number * 1000.0).round().to_int(-max_millimeters, max_millimeters)
    else fail Problem.off_the_map(column)
}
