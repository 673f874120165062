// Reads a piece of CSV, which is some whole rows, into ids, points and perhaps people.
import csv
import ./batch { Batch, Coordinates, Shelter }
import ./census { Census, People }
import ./csv_cells { CsvCells, Endings }
import ./csv_text { next_row, utf8_of }
import ./decimals { millimeters, read_decimals, unread }
import ./geometry { Point }
import ./listing { Listing }
import ./mistakes { Mistake, Problem }
import ./names { column_name, trim_name }
import ./numbering { Numbering }
import ./vectors { block_size, block_where, lanes, lanes_in }

// `people` is none if there's no census, or if its household stands in for the whole column.
pub type Columns {
  id: Size,
  x: Size,
  y: Size,
  pub readonly people: Size?,
  pub readonly census: Census?,
  count: Size,
}

// Whether there's a column besides id, x, y and any people that are read.
pub fn Columns.has_unread(self) -> Bool {
  @count > if @people is none { 3 } else { 4 }
}

// Reads the first row of the text that isn't blank.
pub fn Columns.of_header(text: Str, census: Census? = none) -> Columns {
  var reader = csv.reader(text, ',')
  _ = next_row(edit reader) catch e { fail Mistake { line: e.line, problem: :bad_csv(e.kind) } }
  if may_be_two_rows(reader.row, own_column_count(reader.row)) {
    fail Mistake { line: reader.line, problem: :stray_quote }
  }

  names = reader.row.map(name => column_name(name))
  Columns {
    id: find_column(names, "id"),
    x: find_column(names, "x"),
    y: find_column(names, "y"),
    people: find_people(names, census),
    census,
    count: names.size,
  } catch problem {
    fail Mistake { line: reader.line, problem }
  }
}

// A stray quote in the header can add the end of a shelter's row to its columns. So if its first
// line is a header by itself, and the rest has two numbers, only the first line's columns count.
fn own_column_count(header: [Text]) -> Size {
  at = header.find_where(name => name.has('\n')) else return header.size
  (start, _) = header[at].cut('\n')
  first_line = header[..at] + start.split(',').map(name => "{name}")
  names = first_line.map(name => column_name(name))
  may_have_shelter = ["id", "x", "y"].all(name => names.has(name)) and has_later_position(header)
  if may_have_shelter { min(names.size, header.size) } else { header.size }
}

// Whether there are two numbers after the first line, as there are in any shelter's row.
fn has_later_position(cells: [Text]) -> Bool {
  text = cells.join(",")
  (_, some(rest)) = text.cut('\n') else return false
  rest.split_in(ascii_set(",\n")).count(cell => cell.trim().to_float() is not none) >= 2
}

// A header's earlier line feeds may be real, and it may end at the first one after id, x and y.
// Returns the fewest columns that it would then have, if the rest could be a shelter's row.
fn shorter_column_count(header: [Text]) -> Size? {
  last = try header.find_last_where(name => column_name(name) is "id" | "x" | "y")
  at = last + try header[last..].find_where(name => name.has('\n'))
  if has_later_position(header[at..]) and may_be_two_rows(header, at + 1) { at + 1 } else { none }
}

// A header that spans lines may have swallowed some shelters, so it's trusted only once a row bears
// it out. A mistake in the CSV is left to be found when that row is read.
pub fn check_header(start: [u8]) {
  var reader = csv.reader(utf8_of(start), ',')
  {
    if not next_row(edit reader) or not spans_lines(reader.row) { return }
    (line, shorter) = (reader.line, shorter_column_count(reader.row))
    if not next_row(edit reader) { fail Mistake { line, problem: :lone_header } }

    // A header that has gained columns fits only the rows that were joined in the same way.
    column_count = shorter else return
    while may_be_two_rows(reader.row, column_count) and has_later_position(reader.row) {
      if not next_row(edit reader) { fail Mistake { line, problem: :joined_header } }
    }
  } catch csv.ParseError(_) {}
}

fn find_column(names: [Text], wanted: Str) -> Int {
  if names.count(name => name == wanted) > 1 { fail Problem.repeated_column(wanted) }
  names.find_where(name => name == wanted) else fail Problem.missing_column(wanted)
}

fn find_people(names: [Text], census: Census?) -> Size? {
  if (try census).household is not none and not names.has("people") { return none }
  find_column(names, "people")
}

// A missing column is read as blank. It sets `has_counts` if the cell isn't blank.
inline fn Columns.people_in(
  self,
  census: Census,
  edit has_counts: Bool,
  cell_in: fn(Size) -> [u8],
) -> People {
  cell = if @people is some(column) { cell_in(column) } else { "".bytes }
  has_counts = has_counts or not cell.trim().is_empty()
  census.people_in(cell)
    else fail if cell.trim().is_empty() { Problem.blank_people } else { Problem.bad_people }
}

// Keeps its lists from one piece to the next.
pub type RowReader {
  columns: Columns,
  cells: CsvCells,
  endings: List<Endings> = [],
  pub readonly has_counts: Bool = false,  // whether any row so far has given its own people
}

pub fn RowReader.new(columns: Columns) -> RowReader {
  RowReader { columns, cells: CsvCells.new(columns.count) }
}

// Puts the piece's rows in `batch`. If their ids aren't all of this numbering, it returns the rows
// as a listing instead. Unless the piece has the header, it begins with the line feed before its
// first row.
pub fn RowReader.read(
  edit self,
  piece: [u8],
  has_header: Bool,
  numbering: Numbering?,
  edit batch: Batch,
) -> Listing? {
  is_simple = not has_header and @read_points(piece, edit batch) and @read_people(piece, edit batch)
  if is_simple and numbering is some(known) and @read_serials(piece, known, edit batch) {
    return none
  }

  simple = if is_simple { @list_ids(piece, batch) } else { none }
  listed = simple else @read_any(piece, has_header)
  if numbering is some(known) and number_listing(listed, known, edit batch) { none } else { listed }
}

fn number_listing(listed: Listing, numbering: Numbering, edit batch: Batch) -> Bool {
  batch.resize(listed.count())
  batch.people = listed.people
  for i in 0..listed.count() {
    serial = numbering.number_of(listed.id(i)) else return false
    batch.set(i, Shelter { point: listed.point(i), serial })
  }

  true
}

// Reads any piece, with the CSV library.
pub fn RowReader.read_any(edit self, piece: [u8], has_header: Bool) -> Listing {
  var reader = csv.reader(utf8_of(piece), ','), listed = Listing.new()
  may_span_lines = has_quoted_line_feed(piece)
  {
    if has_header { _ = next_row(edit reader) }
    while next_row(edit reader) {
      if may_span_lines and may_be_two_rows(reader.row, @columns.count) { fail Problem.stray_quote }
      if reader.row.size != @columns.count { fail Problem.bad_csv(:wrong_cell_count) }
      id = trim_name(reader.row[@columns.id])
      if id.is_empty() { fail Problem.blank_id }
      x = millimeters(reader.row[@columns.x], "x")
      listed.add(id, Point { x, y: millimeters(reader.row[@columns.y], "y") })
      if @columns.census is some(census) {
        listed.people.push(
          @columns.people_in(census, edit @has_counts, column => reader.row[column])
        )
      }
    }
  } catch e {
    fail match e {
      csv.ParseError(error) => Mistake { line: error.line, problem: :bad_csv(error.kind) }
      Problem(problem) => Mistake { line: reader.line, problem }
    }
  }

  listed
}

// Two stray quotes, such as ditto marks, make one cell of all that's between them. That leaves a
// row with a line feed in it, and with all the commas of the rows that it was made from.
fn may_be_two_rows(row: [Text], column_count: Size) -> Bool {
  spans_lines(row) and row.size - 1 + row.sum(cell => cell.count(",")) >= 2 * (column_count - 1)
}

fn spans_lines(row: [Text]) -> Bool { row.any(cell => cell.has('\n')) }

// Whether a line feed comes after an odd number of quotes. If none does, each row is on one line,
// and finding that out here is far quicker than looking in every cell.
simd fn has_quoted_line_feed(piece: [u8]) -> Bool {
  var earlier_quotes = 0
  for at in 0..piece.size by block_size {
    quotes = block_where(at, piece.size, i => piece[i] == '"')
    for k in lanes_in(block_where(at, piece.size, i => piece[i] == '\n')) {
      if (earlier_quotes + (quotes & ((u32(1) << k) - 1)).count_ones()) % 2 == 1 { return true }
    }

    earlier_quotes += quotes.count_ones()
  }

  false
}

// These four give up on a piece that isn't simple or has a mistake, and leave it to `read_any`.
fn RowReader.read_points(edit self, piece: [u8], edit batch: Batch) -> Bool {
  if not @cells.find(piece) { return false }
  batch.resize(@cells.row_count)
  @read_coordinates(piece, @columns.x, edit batch.xs)
    and @read_coordinates(piece, @columns.y, edit batch.ys)
}

fn RowReader.read_people(edit self, piece: [u8], edit batch: Batch) -> Bool {
  census = @columns.census else return true
  batch.people.clear()
  for row in 0..batch.count {
    people = @columns.people_in(
      census,
      edit @has_counts,
      column => @cells.get(piece, row, column),
    ) catch _ {
      return false
    }

    batch.people.push(people)
  }

  true
}

fn RowReader.read_serials(edit self, piece: [u8], numbering: Numbering, edit batch: Batch) -> Bool {
  @cells.load(piece, @columns.id, edit @endings)
  if numbering.read_numbers(@endings, edit batch.serials) { return true }
  for row in 0..batch.count {
    serial = numbering.number_of(trim_name(@cells.get(piece, row, @columns.id))) else return false
    batch.set(row, Shelter { point: batch.point(row), serial })
  }

  true
}

fn RowReader.list_ids(self, piece: [u8], batch: Batch) -> Listing? {
  var listed = Listing.new()
  for row in 0..batch.count {
    id = trim_name(@cells.get(piece, row, @columns.id))
    if id.is_empty() { return none }
    listed.add(id, batch.point(row))
  }

  listed.people = batch.people
  listed
}

fn RowReader.read_coordinates(
  edit self,
  piece: [u8],
  column: Size,
  edit values: [Coordinates],
) -> Bool {
  @cells.load(piece, column, edit @endings)
  if read_decimals(@endings, edit values) { return true }
  for i, edit group in values {
    for k in 0..lanes {
      if group[k] != unread { continue }
      cell = @cells.get(piece, min(lanes * i + k, @cells.row_count - 1), column)
      group[k] = millimeters(cell, "") catch _ { return false }
    }
  }

  true
}
