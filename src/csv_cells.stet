// Finds the cells of a piece of CSV that has no quotes, and loads a column of them for vector code.
import masks
import ./vectors { lanes }

// The piece begins and ends with a line feed. Its commas and line feeds are at the front of
// `separators`, which is used again for the next piece.
pub type CsvCells {
  column_count: Size,
  separators: List<Size> = [],
  pub readonly row_count: Size = 0,
  has_odd_bytes: Bool = false,
}

pub fn CsvCells.new(column_count: Size) -> CsvCells { CsvCells { column_count } }

// Returns false if the piece has a quote, a blank line or a row of the wrong length, or isn't
// valid. The other methods have to be given the same piece.
pub fn CsvCells.find(edit self, piece: [u8]) -> Bool {
  if not piece.starts_with("\n") or not piece.ends_with("\n") { return false }
  found = find_separators(piece, edit @separators)
  (@row_count, @has_odd_bytes) = (found.line_feeds - 1, found.has_odd_bytes)
  if found.count != 1 + @row_count * @column_count { return false }
  if found.has_odd_bytes and not is_simple_text(piece) { return false }

  // There's a line feed for each row. So if each row's last separator is one, the rest are commas.
  separators = @separators[..found.count]
  for i in 0..separators.size by @column_count {
    if piece[separators[i]] != '\n' { return false }
  }

  true
}

// The last cell of a row may end with a CR.
pub inline fn CsvCells.get(self, piece: [u8], row: Size, column: Size) -> [u8] {
  from piece

  i = row * @column_count + column
  piece[@separators[i] + 1..@separators[i + 1]]
}

// For each of some cells, its size and the 16 bytes that it ends with, as two words.
pub data Endings {
  sizes: [Int; lanes] = [0; lanes],
  highs: [u64; lanes] = [0; lanes],
  lows: [u64; lanes] = [0; lanes],
}

// Loads the cells of a column, without any CR. The lanes after the last row repeat that row.
pub fn CsvCells.load(self, piece: [u8], column: Size, edit endings: List<Endings>) {
  count = @row_count.ceil_div(lanes)
  endings.grow_to(count, Endings {})
  endings.truncate(count)
  if count > 2 {
    separators = @separators[lanes * @column_count + column..]
    if @has_odd_bytes {
      load_inner(piece, separators, @column_count, true, edit endings[1..count - 1])
    } else {
      load_inner(piece, separators, @column_count, false, edit endings[1..count - 1])
    }
  }

  if count == 0 { return }
  for i in [0, count - 1] {
    for k in 0..lanes {
      cell = @get(piece, min(lanes * i + k, @row_count - 1), column)
      text = cell.strip_suffix("\r") else cell
      endings[i].sizes[k] = text.size
      (endings[i].highs[k], endings[i].lows[k]) = last_words(text)
    }
  }
}

// These rows all exist, and come after at least 16 bytes of others.
inline fn load_inner(
  piece: [u8],
  separators: [Size],
  stride: Size,
  may_have_cr: Bool,
  edit endings: [Endings],
) {
  var at: Size = 0
  for edit group in endings {
    for k in 0..lanes {
      after = separators[at + 1]
      end = if may_have_cr { after - Int(piece[after - 1] == '\r') } else { after }
      ending = piece[end - 16..end]
      group.sizes[k] = end - separators[at] - 1
      (group.highs[k], group.lows[k]) = (ending.load_le64(0), ending.load_le64(8))
      at += stride
    }
  }
}

// Returns the last 16 bytes, with zeros before a shorter text.
pub fn last_words(text: [u8]) -> (u64, u64) {
  var padded = [u8(0); 16]
  ending = text.last_items(16)
  padded[16 - ending.size..].copy_from(ending)
  (padded.load_le64(0), padded.load_le64(8))
}

// A CR may only end a line, where it's trimmed from the last cell like any other space.
fn is_simple_text(piece: [u8]) -> Bool {
  not piece.has('"') and piece.utf8() is not none and not has_bare_cr(piece)
}

simd fn has_bare_cr(piece: [u8]) -> Bool {
  var found: u8 = 0
  for i in 1..piece.size { found |= u8((piece[i - 1] == '\r') & (piece[i] != '\n')) }
  found != 0
}

// The odd bytes are quotes, CRs and those that aren't ASCII.
type Separators { count: Size = 0, line_feeds: Size = 0, has_odd_bytes: Bool = false }

// Puts the positions of the commas and line feeds at the front of `positions`.
simd fn find_separators(piece: [u8], edit positions: List<Size>) -> Separators {
  var found = Separators {}
  whole = piece.size.round_down(64)
  for at in 0..whole by 64 { found.add_block(piece[at..at + 64], at, edit positions) }
  var rest = [u8(0); 64]
  rest[..piece.size - whole].copy_from(piece[whole..])
  found.add_block(rest, whole, edit positions)
  found
}

inline fn Separators.add_block(edit self, block: [u8], at: Size, edit positions: List<Size>) {
  require block.size == 64

  odd = masks.bitmask_x64(k => (block[k] == '"') | (block[k] == '\r') | (block[k] >= 0x80))
  line_feeds = masks.bitmask_x64(k => block[k] == '\n')
  var bits = line_feeds | masks.bitmask_x64(k => block[k] == ',')
  if positions.size < @count + 64 { positions.grow_by(1024, 0) }
  edit out = positions[@count..@count + 64]
  @count += bits.count_ones()
  @line_feeds += line_feeds.count_ones()
  @has_odd_bytes |= odd != 0

  // Writing eight at a time, however many there are, saves a branch that's hard to predict.
  for group in 0..8 {
    for k in 0..8 {
      out[8 * group + k] = at + bits.trailing_zeros()
      bits &= bits -% 1
    }

    if bits == 0 { break }
  }
}
