// Reads the list of shelters from CSV, and sorts it by identifier. Nothing after this module sees
// the order of the rows, which is why shuffling them changes nothing.
import parallel
import printf
import csv/split
import ./geometry { Point }
import ./rows as csv_rows { Columns, Problem, RowReader }

const byte_order_mark = "\u{feff}"
const line_endings = ascii_set("\r\n")
const rows_per_batch = 4096
const prefetch_distance = 16

// The ids are packed into one text, in order, which saves an allocation and a cache miss for each.
pub type Shelters { ids: Text, starts: List<Int>, pub readonly points: List<Point> }

pub inline fn Shelters.id(self, shelter: Int) -> Str {
  Span { start: @starts[shelter], end: @starts[shelter + 1] }.within(@ids)
}

type Span { start: Int, end: Int }

inline fn Span.within(self, ids: Str) -> Str {
  from ids

  ids.slice(@start, @end) else panic("a span covers a whole id")
}

pub type InputError = on_line(Int, Problem) | repeated_id(Text)

pub fn InputError.message(self) -> Text {
  match self {
    :on_line(line, problem) => "line {line}: {problem.message()}"
    :repeated_id(id) => "more than one shelter has the id {printf.replace_control_chars(id)}"
  }
}

// Reads pieces of about `piece_size` bytes on all cores.
pub fn Shelters.parse(input: [u8], piece_size: Size = 1 << 17) -> Shelters {
  require piece_size > 0

  text = csv_rows.utf8_of(input) catch e { fail InputError.on_line(e.line, e.problem) }
  columns = Columns.of_header(text) catch e { fail InputError.on_line(e.line, e.problem) }
  bounds = piece_bounds(text, piece_size)
  pieces = parallel.filled_by(bounds.size - 1, k => {
    read_piece(text, bounds[k], bounds[k + 1], columns)
  })

  Rows.join(pieces).sorted_by_id()
}

type Row { id: Span, point: Point }
type Rows { ids: Text = "", rows: List<Row> = [] }

fn Rows.join(take pieces: List<Rows>) -> Rows {
  var all = Rows {}
  all.rows.reserve(pieces.sum(piece => piece.rows.size))
  for piece in take pieces {
    base = all.ids.size
    all.ids.add(piece.ids)
    for row in piece.rows {
      all.rows.push(Row { ..row, id: Span { start: base + row.id.start, end: base + row.id.end } })
    }
  }

  all
}

fn Rows.sorted_by_id(take self) -> Shelters {
  ids = take @ids
  var rows = take @rows
  rows.sort_by(row => row.id.within(ids))
  packed = parallel.map(rows.chunks(rows_per_batch).list(), batch => pack_ids(batch, ids))
  var starts = List.filled(rows.size + 1, 0)
  for i, row in rows { starts[i + 1] = starts[i] + row.id.end - row.id.start }
  sorted = Shelters { ids: packed.join(""), starts, points: parallel.map(rows, row => row.point) }
  for i in 1..rows.size {
    if sorted.id(i) == sorted.id(i - 1) { fail InputError.repeated_id(sorted.id(i)) }
  }

  sorted
}

fn pack_ids(rows: [Row], ids: Str) -> Text {
  var packed = ""
  for i, row in rows {
    if rows.get(i + prefetch_distance) is some(later) { ids.bytes.prefetch(later.id.start) }
    packed.add(row.id.within(ids))
  }

  packed
}

// The first piece has the header, however many blank lines come before it.
fn piece_bounds(text: Str, piece_size: Size) -> List<Size> {
  require piece_size > 0

  mark_size = if text.starts_with(byte_order_mark) { byte_order_mark.size } else { 0 }
  header_start = text.bytes.skip(mark_size, line_endings)
  var bounds: List<Size> = [0]
  bounds.extend(split.split_offsets(text.bytes, piece_size).filter(at => at > header_start))
  bounds.push(text.size)
  bounds
}

fn read_piece(text: Str, start: Size, end: Size, columns: Columns) -> Rows {
  first = max(start - 1, 0)
  var reader = RowReader.new(columns), piece = Rows {}
  reader.read(text.bytes[first..end], start == 0, (ids, rows) => {
    for row in rows {
      id = ids[row.id_start..row.id_end].utf8() else panic("an id is whole characters")
      span = Span { start: piece.ids.size, end: piece.ids.size + id.size }
      piece.rows.push(Row { id: span, point: row.point })
      piece.ids.add(id)
    }
  }) catch e {
    fail InputError.on_line(csv_rows.line_at(text, first) - 1 + e.line, e.problem)
  }

  piece
}
