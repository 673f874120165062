// Reads a piece of CSV, which is some whole rows, into ids, points and perhaps people.
import csv
import ./batch { Batch, Coordinates, Shelter }
import ./census { Census, PeopleCell, blank_cell }
import ./csv_cells { CsvCells, Endings }
import ./csv_text { next_row, utf8_of }
import ./decimals { millimeters, read_decimals, unread }
import ./geometry { Point }
import ./header { Columns }
import ./listing { Listing }
import ./mistakes { Mistake, Problem }
import ./names { trim_name }
import ./numbering { Numbering }
import ./population
import ./stray_quotes { has_quoted_line_feed, may_be_two_rows }
import ./vectors { lanes }

// Keeps its lists from one piece to the next.
pub type RowReader { columns: Columns, cells: CsvCells, endings: List<Endings> = [] }

pub fn RowReader.new(columns: Columns) -> RowReader {
  RowReader { columns, cells: CsvCells.new(columns.count) }
}

// Puts the piece's rows in `batch`. If their ids aren't all of this numbering, it returns the rows
// as a listing instead. Unless the piece has the header, it begins with the line feed before its
// first row.
pub fn RowReader.read(
  edit self,
  piece: [u8],
  has_header: Bool,
  numbering: Numbering?,
  edit batch: Batch,
) -> Listing? {
  is_simple = not has_header and @read_points(piece, edit batch) and @read_people(piece, edit batch)
  if is_simple and numbering is some(known) and @read_serials(piece, known, edit batch) {
    return none
  }

  simple = if is_simple { @list_ids(piece, batch) } else { none }
  listed = simple else @read_any(piece, has_header)
  if numbering is some(known) and number_listing(listed, known, edit batch) { none } else { listed }
}

fn number_listing(listed: Listing, numbering: Numbering, edit batch: Batch) -> Bool {
  batch.resize(listed.count())
  batch.people = listed.people
  for i in 0..listed.count() {
    serial = numbering.number_of(listed.id(i)) else return false
    batch.set(i, Shelter { point: listed.point(i), serial })
  }

  true
}

// Reads any piece, with the CSV library.
pub fn RowReader.read_any(self, piece: [u8], has_header: Bool) -> Listing {
  var reader = csv.reader(utf8_of(piece), ','), listed = Listing.new()
  may_span_lines = has_quoted_line_feed(piece)
  {
    if has_header { _ = next_row(edit reader) }
    while next_row(edit reader) {
      if may_span_lines and may_be_two_rows(reader.row, @columns.count) {
        fail Problem.stray_quote(:joined_row)
      }

      if reader.row.size != @columns.count { fail Problem.bad_csv(:wrong_cell_count) }
      id = trim_name(reader.row[@columns.id])
      if id.is_empty() { fail Problem.blank_id }
      x = millimeters(reader.row[@columns.x], "x")
      listed.add(id, Point { x, y: millimeters(reader.row[@columns.y], "y") })
      if @columns.census is some(census) {
        listed.people.push(@people_in(census, column => reader.row[column]))
      }
    }
  } catch e {
    fail match e {
      csv.ParseError(error) => Mistake { line: error.line, problem: :bad_csv(error.kind) }
      Problem(problem) => Mistake { line: reader.line, problem }
    }
  }

  listed
}

// A missing column is read as blank.
inline fn RowReader.people_in(self, census: Census, cell_in: fn(Size) -> [u8]) -> PeopleCell {
  column = @columns.people else return blank_cell
  population.read_cell(cell_in(column), census)
}

// These four give up on a piece that isn't simple or has a mistake, and leave it to `read_any`.
fn RowReader.read_points(edit self, piece: [u8], edit batch: Batch) -> Bool {
  if not @cells.find(piece) { return false }
  batch.resize(@cells.row_count)
  @read_coordinates(piece, @columns.x, edit batch.xs)
    and @read_coordinates(piece, @columns.y, edit batch.ys)
}

fn RowReader.read_people(self, piece: [u8], edit batch: Batch) -> Bool {
  census = @columns.census else return true
  batch.people.clear()
  for row in 0..batch.count {
    people = @people_in(census, column => @cells.get(piece, row, column)) catch _ { return false }
    batch.people.push(people)
  }

  true
}

fn RowReader.read_serials(edit self, piece: [u8], numbering: Numbering, edit batch: Batch) -> Bool {
  @cells.load(piece, @columns.id, edit @endings)
  if numbering.read_numbers(@endings, edit batch.serials) { return true }
  for row in 0..batch.count {
    serial = numbering.number_of(trim_name(@cells.get(piece, row, @columns.id))) else return false
    batch.set(row, Shelter { point: batch.point(row), serial })
  }

  true
}

fn RowReader.list_ids(self, piece: [u8], batch: Batch) -> Listing? {
  var listed = Listing.new()
  for row in 0..batch.count {
    id = trim_name(@cells.get(piece, row, @columns.id))
    if id.is_empty() { return none }
    listed.add(id, batch.point(row))
  }

  listed.people = batch.people
  listed
}

fn RowReader.read_coordinates(
  edit self,
  piece: [u8],
  column: Size,
  edit values: [Coordinates],
) -> Bool {
  @cells.load(piece, column, edit @endings)
  if read_decimals(@endings, edit values) { return true }
  for i, edit group in values {
    for k in 0..lanes {
      if group[k] != unread { continue }
      cell = @cells.get(piece, min(lanes * i + k, @cells.row_count - 1), column)
      group[k] = millimeters(cell, "") catch _ { return false }
    }
  }

  true
}
