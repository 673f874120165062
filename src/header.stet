// Judges a survey's header, and finds its columns.
import csv
import ./census { Census }
import ./csv_text { next_row, utf8_of }
import ./mistakes { Mistake, Problem }
import ./names { column_name }
import ./stray_quotes { HeaderWidth, may_be_two_rows, sign_after_header }

// `people` is none if there's no census, or if its household stands in for the whole column.
pub type Columns {
  pub readonly id: Size,
  pub readonly x: Size,
  pub readonly y: Size,
  pub readonly people: Size?,
  pub readonly census: Census?,
  pub readonly count: Size,
  pub readonly has_others: Bool,  // whether there's a column besides id, x, y and people
}

// The header is the first row that isn't blank, and its refusals are all here, in order. One that
// spans lines is judged by the rows after it too, so `start` has to have some of them.
pub fn Columns.of_header(start: [u8], census: Census? = none) -> Columns {
  var reader = csv.reader(utf8_of(start), ',')
  has_header = next_row(edit reader) catch e {
    fail Mistake { line: e.line, problem: :bad_csv(e.kind) }
  }

  (header, line) = (reader.row, reader.line)
  width = HeaderWidth.of(header)
  {
    if has_header and sign_after_header(header, width, edit reader) is some(sign) {
      fail Problem.stray_quote(sign)
    }

    if may_be_two_rows(header, width.likely) { fail Problem.stray_quote(:joined_row) }
    names = header.map(name => column_name(name))
    Columns {
      id: find_column(names, "id"),
      x: find_column(names, "x"),
      y: find_column(names, "y"),
      people: find_people(names, census),
      census,
      count: names.size,
      has_others: names.any(name => name is not "id" | "x" | "y" | "people"),
    }
  } catch problem {
    fail Mistake { line, problem }
  }
}

fn find_column(names: [Text], wanted: Str) -> Int {
  if names.count(name => name == wanted) > 1 { fail Problem.repeated_column(wanted) }
  names.find_where(name => name == wanted) else fail Problem.missing_column(wanted)
}

fn find_people(names: [Text], census: Census?) -> Size? {
  if (try census).household is not none and not names.has("people") { return none }
  find_column(names, "people")
}
