// Two stray quotes, such as ditto marks, make one cell of all that's between them, shelters
// included. These are the rules for telling when that may have happened.
import csv
import ./csv_text { next_row }
import ./mistakes { QuoteSign }
import ./names { column_name }
import ./vectors { block_size, block_where, lanes_in }

// Rows that were joined leave a row with a line feed in it, and with all of their commas.
pub fn may_be_two_rows(row: [Text], column_count: Size) -> Bool {
  spans_lines(row) and row.size - 1 + row.sum(cell => cell.count(",")) >= 2 * (column_count - 1)
}

fn spans_lines(row: [Text]) -> Bool { row.any(cell => cell.has('\n')) }

// Whether there are two numbers after the first line, as there are in any shelter's row.
fn has_later_position(cells: [Text]) -> Bool {
  text = cells.join(",")
  (_, some(rest)) = text.cut('\n') else return false
  rest.split_in(ascii_set(",\n")).count(cell => cell.trim().to_float() is not none) >= 2
}

// How many columns a header really has, since a stray quote can add the end of a shelter's row to
// it. `likely` is enough to refuse the header by itself. `suspected` takes less evidence, so it
// counts only if every row agrees with it.
pub data HeaderWidth { likely: Size, suspected: Size? }

pub fn HeaderWidth.of(header: [Text]) -> HeaderWidth {
  HeaderWidth {
    likely: width_of_first_line(header) else header.size,
    suspected: width_to_break_after_names(header),
  }
}

// Returns none unless the first line is a header by itself, and the rest has two numbers.
fn width_of_first_line(header: [Text]) -> Size? {
  at = try header.find_where(name => name.has('\n'))
  (start, _) = header[at].cut('\n')
  first_line = header[..at] + start.split(',').map(name => "{name}")
  names = first_line.map(name => column_name(name))
  may_have_shelter = ["id", "x", "y"].all(name => names.has(name)) and has_later_position(header)
  if may_have_shelter { min(names.size, header.size) } else { none }
}

// A header's earlier line feeds may be real, and it may end at the first one after id, x and y.
// Returns the fewest columns that it would then have, if the rest could be a shelter's row.
fn width_to_break_after_names(header: [Text]) -> Size? {
  last = try header.find_last_where(name => column_name(name) is "id" | "x" | "y")
  at = last + try header[last..].find_where(name => name.has('\n'))
  if has_later_position(header[at..]) and may_be_two_rows(header, at + 1) { at + 1 } else { none }
}

// A header that spans lines may have swallowed some shelters, so it's trusted only once a later row
// bears it out. A mistake in the CSV is left to be found when that row is read.
pub fn sign_after_header(header: [Text], width: HeaderWidth, edit rows: csv.Reader) -> QuoteSign? {
  if not spans_lines(header) { return none }
  {
    if not next_row(edit rows) { return :lone_header }

    // A header that has gained columns fits only the rows that were joined in the same way.
    column_count = try width.suspected
    while may_be_two_rows(rows.row, column_count) and has_later_position(rows.row) {
      if not next_row(edit rows) { return :every_row_joined }
    }
  } catch _ {}

  none
}

// Whether a line feed comes after an odd number of quotes. If none does, each row is on one line,
// and finding that out here is far quicker than looking in every cell.
pub simd fn has_quoted_line_feed(piece: [u8]) -> Bool {
  var earlier_quotes = 0
  for at in 0..piece.size by block_size {
    quotes = block_where(at, piece.size, i => piece[i] == '"')
    for k in lanes_in(block_where(at, piece.size, i => piece[i] == '\n')) {
      if (earlier_quotes + (quotes & ((u32(1) << k) - 1)).count_ones()) % 2 == 1 { return true }
    }

    earlier_quotes += quotes.count_ones()
  }

  false
}
