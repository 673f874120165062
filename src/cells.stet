// Finds the cells of a piece of CSV that has no quotes, and loads a column of them for vector code.
import masks
import ./batch { lanes }

// The piece begins and ends with a line feed. Its commas and line feeds are at the front of
// `separators`, which is used again for the next piece.
pub type Cells {
  column_count: Size,
  separators: List<Size> = [],
  pub readonly row_count: Size = 0,
  has_odd_bytes: Bool = false,
}

pub fn Cells.new(column_count: Size) -> Cells { Cells { column_count } }

// Returns false if the piece has a quote, a blank line or a row of the wrong length, or isn't
// valid. The other methods have to be given the same piece.
pub fn Cells.find(edit self, piece: [u8]) -> Bool {
  if not piece.starts_with("\n") or not piece.ends_with("\n") { return false }
  found = find_separators(piece, edit @separators)
  (@row_count, @has_odd_bytes) = (found.line_feeds - 1, found.has_odd_bytes)
  if found.count != 1 + @row_count * @column_count { return false }
  if found.has_odd_bytes and not is_simple_text(piece) { return false }

  // There's a line feed for each row. So if each row's last separator is one, the rest are commas.
  separators = @separators[..found.count]
  for i in 0..separators.size by @column_count {
    if piece[separators[i]] != '\n' { return false }
  }

  true
}

// The last cell of a row may end with a CR.
pub inline fn Cells.get(self, piece: [u8], row: Size, column: Size) -> [u8] {
  from piece

  i = row * @column_count + column
  piece[@separators[i] + 1..@separators[i + 1]]
}

// For each of some cells, its size and the 16 bytes that it ends with, as two words. A cell that
// couldn't be loaded has a size of 0.
pub data Endings {
  sizes: [u64; lanes] = [0; lanes],
  highs: [u64; lanes] = [0; lanes],
  lows: [u64; lanes] = [0; lanes],
}

// Loads the cells of a column, without any CR. The lanes after the last row repeat that row.
pub fn Cells.load(self, piece: [u8], column: Size, edit endings: List<Endings>) {
  endings.grow_to(@row_count.ceil_div(lanes), Endings {})
  endings.truncate(@row_count.ceil_div(lanes))
  if @row_count == 0 { return }
  separators = @separators[column..column + (@row_count - 1) * @column_count + 2]
  if @has_odd_bytes {
    load_endings(piece, separators, @column_count, true, edit endings)
  } else {
    load_endings(piece, separators, @column_count, false, edit endings)
  }
}

inline fn load_endings(
  piece: [u8],
  separators: [Size],
  stride: Size,
  may_have_cr: Bool,
  edit endings: [Endings],
) {
  require separators.size >= 2

  var at: Size = 0
  for edit group in endings {
    for k in 0..lanes {
      invariant at <= separators.size - 2

      after = separators[at + 1]
      end = if may_have_cr { after - Int(piece[after - 1] == '\r') } else { after }
      if 16 <= end <= piece.size {
        group.sizes[k] = u64.wrap(end - separators[at] - 1)
        (group.highs[k], group.lows[k]) = (piece.load_le64(end - 16), piece.load_le64(end - 8))
      } else {
        group.sizes[k] = 0
      }

      at = min(at + stride, separators.size - 2)
    }
  }
}

// A CR may only end a line, where it's trimmed from the last cell like any other space.
fn is_simple_text(piece: [u8]) -> Bool {
  not piece.has('"') and piece.utf8() is not none and not has_bare_cr(piece)
}

simd fn has_bare_cr(piece: [u8]) -> Bool {
  var found: u8 = 0
  for i in 1..piece.size { found |= u8((piece[i - 1] == '\r') & (piece[i] != '\n')) }
  found != 0
}

// The odd bytes are quotes, CRs and those that aren't ASCII.
type Separators { count: Size = 0, line_feeds: Size = 0, has_odd_bytes: Bool = false }

// Puts the positions of the commas and line feeds at the front of `positions`.
simd fn find_separators(piece: [u8], edit positions: List<Size>) -> Separators {
  var found = Separators {}
  whole = piece.size.round_down(64)
  for at in 0..whole by 64 { found.add_block(piece[at..at + 64], at, edit positions) }
  var rest = [u8(0); 64]
  rest[..piece.size - whole].copy_from(piece[whole..])
  found.add_block(rest, whole, edit positions)
  found
}

inline fn Separators.add_block(edit self, block: [u8], at: Size, edit positions: List<Size>) {
  require block.size == 64

  odd = masks.bitmask_x64(k => (block[k] == '"') | (block[k] == '\r') | (block[k] >= 0x80))
  line_feeds = masks.bitmask_x64(k => block[k] == '\n')
  var bits = line_feeds | masks.bitmask_x64(k => block[k] == ',')
  if positions.size < @count + 64 { positions.grow_by(1024, 0) }
  edit out = positions[@count..@count + 64]
  @count += bits.count_ones()
  @line_feeds += line_feeds.count_ones()
  @has_odd_bytes |= odd != 0

  // Writing eight at a time, however many there are, saves a branch that's hard to predict.
  for group in 0..8 {
    for k in 0..8 {
      out[8 * group + k] = at + bits.trailing_zeros()
      bits &= bits -% 1
    }

    if bits == 0 { break }
  }
}
