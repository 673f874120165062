// Reads the list of shelters from CSV, in pieces, on all cores.
import parallel
import printf
import csv/split
import ./geometry { Radius }
import ./intake { Intake, Plan, Shelters }
import ./rows { Mistake, Problem }

const byte_order_mark = "\u{feff}"
const line_endings = ascii_set("\r\n")
const default_piece_size = 1 << 17
const max_parts = 8

pub type InputError = on_line(Int, Problem) | repeated_id(Text)

pub fn InputError.message(self) -> Text {
  match self {
    :on_line(line, problem) => "line {line}: {problem.message()}"
    :repeated_id(id) => "more than one shelter has the id {printf.replace_control_chars(id)}"
  }
}

// Reports the first mistake, except that text that isn't UTF-8 comes before any other.
pub fn parse(input: [u8], radius: Radius, piece_size: Size = default_piece_size) -> Shelters {
  require piece_size > 0

  (plan, intakes) = read_pieces(input, radius, piece_bounds(input, piece_size)) catch e {
    _ = rows.utf8_of(input) catch worse { fail InputError.on_line(worse.line, worse.problem) }
    fail InputError.on_line(e.line, e.problem)
  }

  Shelters.of(plan, intakes) catch e { fail InputError.repeated_id(e.id) }
}

// The first piece has the header, however many blank lines come before it.
fn piece_bounds(input: [u8], piece_size: Size) -> List<Size> {
  require piece_size > 0

  mark_size = if input.starts_with(byte_order_mark) { byte_order_mark.size } else { 0 }
  header_start = input.skip(mark_size, line_endings)
  var bounds: List<Size> = [0]
  bounds.extend(split.split_offsets(input, piece_size).filter(at => at > header_start))
  bounds.push(input.size)
  bounds
}

fn read_pieces(input: [u8], radius: Radius, bounds: [Size]) -> (Plan, List<Intake>) {
  plan = Plan.of(input[..bounds[1]], input.size, radius)
  pieces = bounds.size - 1
  parts = min(pieces, max_parts)
  intakes = parallel.filled_by(parts, part => {
    var own = Intake.new(plan)
    for k in part * pieces / parts..(part + 1) * pieces / parts {
      // A CSV reader drops a byte-order mark at its start, which here would be part of an id. So a
      // later piece begins with the line feed before it.
      first = max(bounds[k] - 1, 0)
      own.read(input[first..bounds[k + 1]], k == 0) catch e {
        fail Mistake { ..e, line: rows.line_at(input, first) - 1 + e.line }
      }
    }

    own
  })

  (plan, intakes)
}
