// Reads the list of shelters from CSV, in pieces, on all cores.
import cores
import io
import parallel
import printf
import csv/split
import ./geometry { Radius }
import ./intake { Intake, Plan, Shelters }
import ./rows { Mistake, Problem }

const byte_order_mark = "\u{feff}"
const line_endings = ascii_set("\r\n")
const default_piece_size = 1 << 17
const max_parts = 8
const parts_per_core = 3

pub type InputError = on_line(Int, Problem) | repeated_id(Text)

pub fn InputError.message(self) -> Text {
  match self {
    :on_line(line, problem) => "line {line}: {problem.message()}"
    :repeated_id(id) => "more than one shelter has the id {printf.replace_control_chars(id)}"
  }
}

// Reads standard input if there's no path.
pub fn read(path: Path?, radius: Radius, piece_size: Size = default_piece_size) -> Shelters {
  require piece_size > 0

  file = if path is some(named) {
    io.open(named)
  } else {
    io.open_stdin() else return parse(io.stdin().read_all(), radius, piece_size)
  }

  stat = file.stat()
  if stat.kind is :file and stat.size > piece_size {
    if try_streaming(file, stat.size, radius, piece_size) is some((plan, intakes)) {
      return finish(plan, intakes)
    }
  }

  parse(file.reader().read_all(), radius, piece_size)
}

type CannotStream {}

// Has each core read its own part of the file, a piece at a time. It cuts at any line feed, in the
// hope that it isn't inside quotes. If one is, the piece before it has an unclosed quote. So this
// gives up at any mistake, and at a row that's longer than a piece, and leaves them to `parse`.
fn try_streaming(
  file: io.File,
  size: Size,
  radius: Radius,
  piece_size: Size,
) -> (Plan, List<Intake>)? {
  require 0 < piece_size < size

  {
    var buffer = List.filled(piece_size, u8(0))
    first_size = read_lines(file, 0, size, edit buffer)
    plan = Plan.of(buffer[..first_size], size, radius)

    // Each part begins at the line feed that ends the one before it.
    parts = min(parts_per_core * cores.count(), size / piece_size)
    var bounds: List<Size> = [0]
    for part in 1..parts {
      at = part * (size / parts) - piece_size
      bounds.push(at + read_lines(file, at, size, edit buffer) - 1)
    }

    bounds.push(size - 1)
    (
      plan,
      cores.map(List.filled_by(parts, k => (bounds[k], bounds[k + 1] + 1)), ((first, end)) => {
        read_part(file, first, end, plan, piece_size)
      }),
    )
  } catch e {
    match e {
      io.Error(error) => fail error
      Mistake(_) | CannotStream(_) => none
    }
  }
}

fn read_part(file: io.File, start: Size, end: Size, plan: Plan, piece_size: Size) -> Intake {
  var own = Intake.new(plan), buffer = List.filled(piece_size, u8(0)), at = start
  while at < end - 1 {
    size = read_lines(file, at, end, edit buffer)
    own.read(buffer[..size], at == 0)
    at += size - 1
  }

  own
}

// Fills the buffer from `at`, and returns how much of it is up to a line feed or to `end`.
fn read_lines(file: io.File, at: Size, end: Size, edit buffer: [u8]) -> Size {
  wanted = min(buffer.size, end - at)
  if file.read_at(at, edit buffer[..wanted]) < wanted { fail CannotStream {} }
  if at + wanted == end { return wanted }
  2 + (buffer[1..].find_last('\n') else fail CannotStream {})
}

fn finish(plan: Plan, take intakes: List<Intake>) -> Shelters {
  Shelters.of(plan, intakes) catch e { fail InputError.repeated_id(e.id) }
}

// Reports the first mistake, except that text that isn't UTF-8 comes before any other.
fn parse(input: [u8], radius: Radius, piece_size: Size = default_piece_size) -> Shelters {
  require piece_size > 0

  (plan, intakes) = read_pieces(input, radius, piece_bounds(input, piece_size)) catch e {
    _ = rows.utf8_of(input) catch worse { fail InputError.on_line(worse.line, worse.problem) }
    fail InputError.on_line(e.line, e.problem)
  }

  finish(plan, intakes)
}

// The first piece has the header, however many blank lines come before it.
fn piece_bounds(input: [u8], piece_size: Size) -> List<Size> {
  require piece_size > 0

  mark_size = if input.starts_with(byte_order_mark) { byte_order_mark.size } else { 0 }
  header_start = input.skip(mark_size, line_endings)
  var bounds: List<Size> = [0]
  bounds.extend(split.split_offsets(input, piece_size).filter(at => at > header_start))
  bounds.push(input.size)
  bounds
}

fn read_pieces(input: [u8], radius: Radius, bounds: [Size]) -> (Plan, List<Intake>) {
  plan = Plan.of(input[..bounds[1]], input.size, radius)
  pieces = bounds.size - 1
  parts = min(pieces, max_parts)
  intakes = parallel.filled_by(parts, part => {
    var own = Intake.new(plan)
    for k in part * pieces / parts..(part + 1) * pieces / parts {
      // A CSV reader drops a byte-order mark at its start, which here would be part of an id. So a
      // later piece begins with the line feed before it.
      first = max(bounds[k] - 1, 0)
      own.read(input[first..bounds[k + 1]], k == 0) catch e {
        fail Mistake { ..e, line: rows.line_at(input, first) - 1 + e.line }
      }
    }

    own
  })

  (plan, intakes)
}
