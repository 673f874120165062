// Reads the list of shelters from CSV, in pieces, on all cores.
import cores
import io
import parallel
import printf
import csv/split
import ./census { Census }
import ./csv_text { line_at, utf8_of }
import ./geometry { Radius }
import ./header { Columns }
import ./intake { Intake, Setup, Shelters }
import ./mistakes { Mistake, Problem }

const byte_order_mark = "\u{feff}"
const max_parts = 8

// A blank line has only what `trim` removes, and that may be in quotes.
const blank_line_bytes = ascii_set(" \t\u{c}\r\n\"")

type PieceSize = Size where it > 0

// The radius sets the size of the tiles that the shelters are dealt to. People are read only if
// there's a census.
pub data ReadOptions { radius: Radius, census: Census? = none, piece_size: PieceSize = 1 << 17 }

pub type InputError = on_line(Int, Problem) | repeated_id(Text)

pub fn InputError.message(self) -> Text {
  match self {
    :on_line(line, problem) => "line {line}: {problem.message()}"
    :repeated_id(id) => "more than one shelter has the id {printf.replace_control_chars(id)}"
  }
}

pub data Input { shelters: Shelters, columns: Columns, ends_with_line_feed: Bool }

// Reads standard input if there's no path.
pub fn read(path: Path?, options: ReadOptions) -> Input {
  file = if path is some(named) {
    io.open(named)
  } else {
    io.open_stdin() else return parse(io.stdin().read_all(), options)
  }

  stat = file.stat()
  if stat.kind is :file and stat.size > options.piece_size {
    if try_streaming(file, stat.size, options) is some((setup, intakes)) {
      last = file.read_exact(stat.size - 1, 1) else fail file.error(:changed)
      refuse_if_changed(file, stat)
      return finish(setup, intakes, last.ends_with("\n"))
    }
  }

  input = file.read_all()
  refuse_if_changed(file, stat)
  parse(input, options)
}

// What was read may be part of a file that's still being written, or a mixture of two. Reading it
// again could meet the same, so that's left to the user. A pipe's time changes with every write.
fn refuse_if_changed(file: io.File, before: io.Stat) {
  if before.kind is :file and file.stat() != before { fail file.error(:changed) }
}

type CannotStream {}

// Hands out the numbers of the pieces, so that a core that's held up doesn't hold up the rest.
type PieceCounter { taken: Size = 0 }

fn PieceCounter.next_piece(edit self) -> Size {
  @taken += 1
  @taken - 1
}

locked port Pieces = PieceCounter { next_piece }

// Has each core read pieces of the file in turn. It cuts at any line feed, in the hope that it
// isn't inside quotes. If one is, the piece before it has an unclosed quote. So this gives up at
// any mistake, and where a very long row crosses a cut, and leaves them to `parse`.
fn try_streaming(file: io.File, size: Size, options: ReadOptions) -> (Setup, List<Intake>)? {
  piece_size = options.piece_size
  count = size.ceil_div(piece_size)
  buffer_size = piece_size + piece_size / 32 + 16
  {
    var first = List.filled(buffer_size, u8(0))
    (_, first_end) = load_piece(file, size, 0, piece_size, edit first)
    columns = Columns.of_header(first[..first_end], options.census)
    setup = Setup.of(columns, first[..first_end], size, options.radius)
    with Pieces = PieceCounter {} {
      intakes = cores.map(List.filled(min(cores.count(), count), ()), _ => {
        var own = Intake.new(setup), buffer = List.filled(buffer_size, u8(0))
        loop {
          k = Pieces.next_piece()
          if k >= count { break }
          (start, end) = load_piece(file, size, k * piece_size, piece_size, edit buffer)
          own.read(buffer[start..end], k == 0)
        }

        own
      })

      (setup, intakes)
    }
  } catch e {
    match e {
      io.Error(error) => fail error
      Mistake(_) | CannotStream(_) => none
    }
  }
}

// Fills the buffer from the file, and returns where the piece is in it. It runs from the first line
// feed in its own bytes to the first in the next piece's, or from and to the ends of the file.
fn load_piece(
  file: io.File,
  size: Size,
  at: Size,
  piece_size: Size,
  edit buffer: [u8],
) -> (Size, Size) {
  wanted = min(buffer.size, size - at)
  if file.read_at(at, edit buffer[..wanted]) < wanted { fail CannotStream {} }
  bytes = buffer[..wanted]
  start = if at == 0 { 0 } else { bytes.find_or_end('\n') }
  cut = min(piece_size, wanted)
  if bytes[cut..].find('\n') is some(offset) { return (start, cut + offset + 1) }
  if at + wanted < size { fail CannotStream {} }
  (start, wanted)
}

fn finish(setup: Setup, take intakes: List<Intake>, ends_with_line_feed: Bool) -> Input {
  shelters = Shelters.of(setup, intakes) catch e { fail InputError.repeated_id(e.id) }
  Input { shelters, columns: setup.columns, ends_with_line_feed }
}

// Reports the first mistake, except that text that isn't UTF-8 comes before any other.
fn parse(input: [u8], options: ReadOptions) -> Input {
  (setup, intakes) = parse_pieces(input, options) catch e {
    _ = utf8_of(input) catch worse { fail InputError.on_line(worse.line, worse.problem) }
    fail InputError.on_line(e.line, e.problem)
  }

  finish(setup, intakes, input.ends_with("\n"))
}

// The first piece has the header, however many blank lines come before it.
fn piece_bounds(input: [u8], piece_size: PieceSize) -> List<Size> {
  mark_size = if input.starts_with(byte_order_mark) { byte_order_mark.size } else { 0 }
  header_start = input.skip(mark_size, blank_line_bytes)
  var bounds: List<Size> = [0]
  bounds.extend(split.split_offsets(input, piece_size).filter(at => at > header_start))
  bounds.push(input.size)
  bounds
}

// Has each core take in a run of pieces, which are cut between rows.
fn parse_pieces(input: [u8], options: ReadOptions) -> (Setup, List<Intake>) {
  bounds = piece_bounds(input, options.piece_size)
  first_piece = input[..bounds[1]]

  // The first piece nearly always bears the header out, but its rows may all be in later ones.
  columns = Columns.of_header(first_piece, options.census) catch mistake {
    if mistake.problem is not :stray_quote(:lone_header | :every_row_joined) { fail mistake }
    Columns.of_header(input, options.census)
  }

  setup = Setup.of(columns, first_piece, input.size, options.radius)
  pieces = bounds.size - 1
  parts = min(pieces, max_parts)
  intakes = parallel.filled_by(parts, part => {
    var own = Intake.new(setup)
    for k in part * pieces / parts..(part + 1) * pieces / parts {
      // A CSV reader drops a byte-order mark at its start, which here would be part of an id. So a
      // later piece begins with the line feed before it.
      first = max(bounds[k] - 1, 0)
      own.read(input[first..bounds[k + 1]], k == 0) catch e {
        fail Mistake { ..e, line: line_at(input, first) - 1 + e.line }
      }
    }

    own
  })

  (setup, intakes)
}
