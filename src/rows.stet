// Reads a piece of CSV, which is some whole rows, into ids and points.
import csv
import masks
import ./digits
import ./geometry { Coordinate, Point, max_millimeters }

pub type Problem =
  | not_utf8
  | bad_csv(csv.ErrorKind)
  | missing_column(Text)
  | repeated_column(Text)
  | blank_id
  | not_a_number(Text)
  | off_the_map(Text)

pub fn Problem.message(self) -> Text {
  match self {
    :not_utf8 => "the text isn't UTF-8"
    :bad_csv(kind) => "{kind.message()}"
    :missing_column(name) => "the header has no column named {name}"
    :repeated_column(name) => "the header has more than one column named {name}"
    :blank_id => "the id is blank"
    :not_a_number(name) => "{name} isn't a number"
    :off_the_map(name) => "{name} is more than {(max_millimeters / 1000).with_commas()} m from 0"
  }
}

// The line is counted from the start of the piece.
pub data Mistake { line: Int, problem: Problem }

pub type Columns { id: Size, x: Size, y: Size, count: Size }

// Reads the first row of the text.
pub fn Columns.of_header(text: Str) -> Columns {
  var reader = csv.reader(text, ',')
  _ = reader.next() catch e { fail Mistake { line: e.line, problem: :bad_csv(e.kind) } }
  names = reader.row.map(name => name.trim().lower_ascii())
  Columns {
    id: find_column(names, "id"),
    x: find_column(names, "x"),
    y: find_column(names, "y"),
    count: names.size,
  } catch problem {
    fail Mistake { line: reader.line, problem }
  }
}

fn find_column(names: [Text], wanted: Str) -> Int {
  if names.count(name => name == wanted) > 1 { fail Problem.repeated_column(wanted) }
  names.find_where(name => name == wanted) else fail Problem.missing_column(wanted)
}

// The id is the bytes from `id_start` to `id_end` of a text that's passed along with the row.
pub data Row { id_start: Size = 0, id_end: Size = 0, point: Point = Point { x: 0, y: 0 } }

// Keeps its lists from one piece to the next.
pub type RowReader { columns: Columns, separators: List<Size> = [], rows: List<Row> = [] }

pub fn RowReader.new(columns: Columns) -> RowReader { RowReader { columns } }

// Passes the piece's rows to `add`, with a text that has their ids. Unless the piece has the
// header, it begins with the line feed before its first row.
pub inline fn RowReader.read(edit self, piece: [u8], has_header: Bool, add: fn([u8], [Row])) {
  if not has_header and @read_simple(piece) {
    add(piece, @rows)
  } else {
    ids = @read_any(piece, has_header)
    add(ids, @rows)
  }
}

// Returns the ids, packed into one text.
fn RowReader.read_any(edit self, piece: [u8], has_header: Bool) -> Text {
  var reader = csv.reader(utf8_of(piece), ','), ids = ""
  @rows.clear()
  {
    if has_header { _ = reader.next() }
    while reader.next() {
      if reader.row.size != @columns.count { fail Problem.bad_csv(:wrong_cell_count) }
      id = reader.row[@columns.id].trim()
      if id.is_empty() { fail Problem.blank_id }
      x = millimeters(reader.row[@columns.x], "x")
      y = millimeters(reader.row[@columns.y], "y")
      @rows.push(Row { id_start: ids.size, id_end: ids.size + id.size, point: Point { x, y } })
      ids.add(id)
    }
  } catch e {
    fail match e {
      csv.ParseError(error) => Mistake { line: error.line, problem: :bad_csv(error.kind) }
      Problem(problem) => Mistake { line: reader.line, problem }
    }
  }

  ids
}

pub fn utf8_of(bytes: [u8]) -> Str {
  bytes.utf8() else {
    at = bytes.find_invalid_utf8() else panic("it isn't UTF-8")
    fail Mistake { line: line_at(bytes, at), problem: :not_utf8 }
  }
}

pub fn line_at(bytes: [u8], offset: Int) -> Int { 1 + bytes[..offset].count(byte => byte == '\n') }

// Within the map, a float is off by less than a thousandth of a millimeter, so meters with up to
// three decimals are read exactly.
fn millimeters(meters: [u8], column: Str) -> Coordinate {
  number = meters.trim().to_float() else fail Problem.not_a_number(column)
  (number * 1000.0).round().to_int(-max_millimeters, max_millimeters)
    else fail Problem.off_the_map(column)
}

// Reads a piece that has no quotes, blank lines or mistakes, and returns false for any other.
fn RowReader.read_simple(edit self, piece: [u8]) -> Bool {
  if not piece.starts_with("\n") or not piece.ends_with("\n") { return false }
  found = find_separators(piece, edit @separators)
  count = found.line_feeds - 1
  if found.count != 1 + count * @columns.count { return false }
  if found.has_odd_bytes and not is_simple_text(piece) { return false }
  @rows.grow_to(count, Row {})
  @rows.truncate(count)
  read_cells(piece, @separators[..found.count], @columns, edit @rows)
}

// A CR may only end a line, where it's trimmed from the last cell like any other space.
fn is_simple_text(piece: [u8]) -> Bool {
  not piece.has('"') and piece.utf8() is not none and not has_bare_cr(piece)
}

simd fn has_bare_cr(piece: [u8]) -> Bool {
  var found: u8 = 0
  for i in 1..piece.size { found |= u8((piece[i - 1] == '\r') & (piece[i] != '\n')) }
  found != 0
}

// The odd bytes are quotes, CRs and those that aren't ASCII.
type Separators { count: Size = 0, line_feeds: Size = 0, has_odd_bytes: Bool = false }

// Puts the positions of the commas and line feeds at the front of `positions`.
simd fn find_separators(piece: [u8], edit positions: List<Size>) -> Separators {
  var found = Separators {}
  whole = piece.size.round_down(64)
  for at in 0..whole by 64 { found.add_block(piece[at..at + 64], at, edit positions) }
  var rest = [u8(0); 64]
  rest[..piece.size - whole].copy_from(piece[whole..])
  found.add_block(rest, whole, edit positions)
  found
}

inline fn Separators.add_block(edit self, block: [u8], at: Size, edit positions: List<Size>) {
  require block.size == 64

  odd = masks.bitmask_x64(k => (block[k] == '"') | (block[k] == '\r') | (block[k] >= 0x80))
  line_feeds = masks.bitmask_x64(k => block[k] == '\n')
  var bits = line_feeds | masks.bitmask_x64(k => block[k] == ',')
  if positions.size < @count + 64 { positions.grow_by(1024, 0) }
  edit out = positions[@count..@count + 64]
  @count += bits.count_ones()
  @line_feeds += line_feeds.count_ones()
  @has_odd_bytes |= odd != 0

  // Writing eight at a time, however many there are, saves a branch that's hard to predict.
  for group in 0..8 {
    for k in 0..8 {
      out[8 * group + k] = at + bits.trailing_zeros()
      bits &= bits -% 1
    }

    if bits == 0 { break }
  }
}

// The piece has a line feed for each row. So if each row's last separator is one, the rest are
// commas.
simd fn read_cells(piece: [u8], separators: [Size], columns: Columns, edit rows: [Row]) -> Bool {
  for i, edit row in rows {
    around = separators[i * columns.count..(i + 1) * columns.count + 1]
    if piece[around[columns.count]] != '\n' { return false }
    var id_start = around[columns.id] + 1, id_end = around[columns.id + 1]
    while id_start < id_end and piece[id_end - 1].is_space() { id_end -= 1 }
    if id_start == id_end { return false }
    while piece[id_start].is_space() { id_start += 1 }
    x = coordinate_in(piece, around[columns.x] + 1, around[columns.x + 1]) else return false
    y = coordinate_in(piece, around[columns.y] + 1, around[columns.y + 1]) else return false
    row = Row { id_start, id_end, point: Point { x, y } }
  }

  true
}

inline fn coordinate_in(piece: [u8], start: Size, end: Size) -> Coordinate? {
  plain_decimal(piece, start, end) else (millimeters(piece[start..end], "") catch _ { none })
}

// Reads an optional minus sign, one to eight digits and up to three decimals, without a float.
// Returns none for any other text, and too near the start of the piece to read whole words.
inline fn plain_decimal(piece: [u8], start: Size, cell_end: Size) -> Coordinate? {
  if cell_end < 16 { return none }
  end = cell_end - Int(piece[cell_end - 1] == '\r')
  tail = piece.load_le32(end - 4)

  // The decimals are moved to the low end of three bytes, and padded with zeros.
  (whole_end, decimals) = if (tail >> 8) & 0xff == '.' {
    (end - 3, (tail >> 16) ^ 0x3030)
  } else if tail & 0xff == '.' {
    (end - 4, (tail >> 8) ^ 0x30_3030)
  } else if (tail >> 16) & 0xff == '.' {
    (end - 2, (tail >> 24) ^ 0x30)
  } else {
    (end, u32(0))
  }

  is_negative = piece[start] == '-'
  count = digits.DigitCount.of(whole_end - start - Int(is_negative)) else return none
  whole = digits.last_digits(piece.load_le64(whole_end - 8), count)
  if not (digits.are_digits(whole) & digits.are_digits(u64(decimals))) { return none }
  thousandths = 100 * (decimals & 15) + 10 * ((decimals >> 8) & 15) + ((decimals >> 16) & 15)
  size = 1000 * Int(digits.number_of(whole)) + Int(thousandths)
  if is_negative { -size } else { size }
}
