// Reads the list of shelters from CSV, and sorts it by identifier. Nothing after this module sees
// the order of the rows, which is why shuffling them changes nothing.
import parallel
import printf
import csv/split
import ./geometry { Point }
import ./ids { Ids }
import ./listing { Listing }
import ./rows { Columns, Problem, RowReader }

const byte_order_mark = "\u{feff}"
const line_endings = ascii_set("\r\n")

pub data Shelters { ids: Ids, points: List<Point> }

pub fn Shelters.id(self, shelter: Int) -> Str {
  @ids.get(shelter).utf8() else panic("an id is whole characters")
}

pub type InputError = on_line(Int, Problem) | repeated_id(Text)

pub fn InputError.message(self) -> Text {
  match self {
    :on_line(line, problem) => "line {line}: {problem.message()}"
    :repeated_id(id) => "more than one shelter has the id {printf.replace_control_chars(id)}"
  }
}

// Reads pieces of about `piece_size` bytes on all cores.
pub fn Shelters.parse(input: [u8], piece_size: Size = 1 << 17) -> Shelters {
  require piece_size > 0

  text = rows.utf8_of(input) catch e { fail InputError.on_line(e.line, e.problem) }
  columns = Columns.of_header(text) catch e { fail InputError.on_line(e.line, e.problem) }
  bounds = piece_bounds(text, piece_size)
  pieces = parallel.filled_by(bounds.size - 1, k => {
    read_piece(text, bounds[k], bounds[k + 1], columns)
  })

  var shards = listing.sort(pieces) catch e { fail InputError.repeated_id(e.id) }
  var points = List<Point>()
  for edit shard in shards { points.append(shard.take_points()) }
  Shelters { ids: Ids.of(shards), points }
}

// The first piece has the header, however many blank lines come before it.
fn piece_bounds(text: Str, piece_size: Size) -> List<Size> {
  require piece_size > 0

  mark_size = if text.starts_with(byte_order_mark) { byte_order_mark.size } else { 0 }
  header_start = text.bytes.skip(mark_size, line_endings)
  var bounds: List<Size> = [0]
  bounds.extend(split.split_offsets(text.bytes, piece_size).filter(at => at > header_start))
  bounds.push(text.size)
  bounds
}

fn read_piece(text: Str, start: Size, end: Size, columns: Columns) -> Listing {
  first = max(start - 1, 0)
  var reader = RowReader.new(columns), piece = Listing.new()
  reader.read(text.bytes[first..end], start == 0, (ids, found) => {
    for row in found { piece.add(ids[row.id_start..row.id_end], row.point) }
  }) catch e {
    fail InputError.on_line(rows.line_at(text, first) - 1 + e.line, e.problem)
  }

  piece
}
