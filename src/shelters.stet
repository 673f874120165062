// Reads the list of shelters from CSV, gives each a serial in the order of the ids, and deals them
// into piles.
import parallel
import printf
import csv/split
import ./geometry { Point, Radius }
import ./packing { Origin }
import ./piles { Dealer, Piles, Shelter }
import ./tiling { Tiling }
import ./ids { Ids }
import ./listing { Listing }
import ./rows { Columns, Problem, RowReader }

const byte_order_mark = "\u{feff}"
const line_endings = ascii_set("\r\n")

const bytes_per_pile = 1 << 21
const dealer_count = 8

pub data Shelters { ids: Ids, piles: Piles }

pub type InputError = on_line(Int, Problem) | repeated_id(Text)

pub fn InputError.message(self) -> Text {
  match self {
    :on_line(line, problem) => "line {line}: {problem.message()}"
    :repeated_id(id) => "more than one shelter has the id {printf.replace_control_chars(id)}"
  }
}

// Reads pieces of about `piece_size` bytes on all cores.
pub fn Shelters.parse(input: [u8], radius: Radius, piece_size: Size = 1 << 17) -> Shelters {
  require piece_size > 0

  text = rows.utf8_of(input) catch e { fail InputError.on_line(e.line, e.problem) }
  columns = Columns.of_header(text) catch e { fail InputError.on_line(e.line, e.problem) }
  bounds = piece_bounds(text, piece_size)
  pieces = parallel.filled_by(bounds.size - 1, k => {
    read_piece(text, bounds[k], bounds[k + 1], columns)
  })

  shards = listing.sort(pieces) catch e { fail InputError.repeated_id(e.id) }
  deal_shards(shards, tiling_for(input.size, radius))
}

// A pile should fit in the cache. There are at least 4, and at most 1,024 so that a dealer fits.
fn tiling_for(input_size: Size, radius: Radius) -> Tiling {
  Tiling.new(radius, u64(input_size / bytes_per_pile).bit_width().clamp(2, 10))
}

// Each shelter's serial is its position in the sorted shards.
fn deal_shards(take shards: List<Listing>, tiling: Tiling) -> Shelters {
  var sorted = shards
  var points = List<List<Point>>()
  for edit shard in sorted { points.push(shard.take_points()) }
  ids = Ids.of(sorted)
  origin = Origin.among(points[0].first_items(1000), 0)
  parts = min(points.size, dealer_count)
  bounds = List.filled_by(parts + 1, k => k * points.size / parts)
  dealers = parallel.map_parts(edit points, bounds, (k, edit part) => {
    var dealer = Dealer.new(tiling, origin)
    for i, edit in_shard in part {
      first = ids.first_of_shard(bounds[k] + i)
      dealer.deal(List.filled_by(in_shard.size, n => Shelter {
        point: in_shard[n],
        serial: first + n,
      }))

      in_shard = []
    }

    dealer
  })

  Shelters { ids, piles: Piles.of(dealers) }
}

// The first piece has the header, however many blank lines come before it.
fn piece_bounds(text: Str, piece_size: Size) -> List<Size> {
  require piece_size > 0

  mark_size = if text.starts_with(byte_order_mark) { byte_order_mark.size } else { 0 }
  header_start = text.bytes.skip(mark_size, line_endings)
  var bounds: List<Size> = [0]
  bounds.extend(split.split_offsets(text.bytes, piece_size).filter(at => at > header_start))
  bounds.push(text.size)
  bounds
}

fn read_piece(text: Str, start: Size, end: Size, columns: Columns) -> Listing {
  first = max(start - 1, 0)
  var reader = RowReader.new(columns), piece = Listing.new()
  reader.read(text.bytes[first..end], start == 0, (ids, found) => {
    for row in found { piece.add(ids[row.id_start..row.id_end], row.point) }
  }) catch e {
    fail InputError.on_line(rows.line_at(text, first) - 1 + e.line, e.problem)
  }

  piece
}
