// Numbers a tile's occupied cells from 0, row by row, with a bit for each one that's occupied. So
// the cells that are near one in any row have consecutive numbers, and take one lookup to find.
//
// One table serves for tile after tile. Only the words that have a bit set are ever visited, so
// empty land costs nothing.
import ./geometry { reach }
import ./tiling { max_extent }

pub const rows_near = 2 * reach + 1

// Empty rows before and after the tile let a search go past its border.
const first_key = (reach + 1) * max_extent
const end_key = first_key + max_extent * max_extent
const word_count = (end_key + first_key) / 64

// The position of a cell's bit.
pub type CellKey = u32 where first_key <= it < end_key
type Bit = Int where 0 <= it < 64 * word_count
pub type Offset = Int where 0 <= it < max_extent

pub inline fn key_of(column: Offset, row: Offset) -> CellKey {
  u32(first_key + row * max_extent + column)
}

// Bit w of `used_words` is set if word w of `occupied` isn't 0, and then first_numbers[w] is the
// number of its first cell. There are ends[i] cells in the words up to the last of used_words[i].
pub type CellTable {
  occupied: [u64; word_count] = [0; word_count],
  first_numbers: [u32; word_count] = [0; word_count],
  used_words: [u64; word_count / 64 + 1] = [0; word_count / 64 + 1],
  ends: [u32; word_count / 64 + 1] = [0; word_count / 64 + 1],
}

pub fn CellTable.new() -> Box<CellTable> { Box.of(CellTable {}) }

// The table has to be empty. The keys may have repeats, and it returns how many cells there are.
pub simd fn CellTable.fill(edit self, keys: [CellKey]) -> Size {
  for key in keys {
    word = Int(key) / 64
    @occupied[word] |= u64(1) << (key % 64)
    @used_words[word / 64] |= u64(1) << (word % 64)
  }

  var count = 0
  for i in 0..@used_words.size {
    var bits = @used_words[i]
    while bits != 0 {
      word = 64 * i + bits.trailing_zeros()
      @first_numbers[word] = u32(count)
      count += @occupied[word].count_ones()
      bits &= bits - 1
    }

    @ends[i] = u32(count)
  }

  count
}

// Empties the table, given the keys of all its cells.
pub inline fn CellTable.clear(edit self, keys: [CellKey]) {
  for key in keys { @occupied[key / 64] = 0 }
  @used_words.fill(0)
}

// The cell has to be occupied.
pub inline fn CellTable.number_of(self, key: CellKey) -> Size {
  Int(@first_numbers[key / 64]) + @count_in_word(Int(key))
}

// Consecutive cells, or shelters.
pub data Run { start: Size, end: Size }

pub inline fn Run.size(self) -> Int { @end - @start }

// Returns the occupied cells in one of the five rows around some consecutive cells, from `reach`
// columns before the first to as many after the last. That goes on around the tile's sides.
pub inline fn CellTable.near(self, first: CellKey, last: CellKey, row: Int) -> Run {
  require 0 <= row < rows_near

  step = (row - reach) * max_extent
  Run {
    start: @count_before(Int(first) + step - reach),
    end: @count_before(Int(last) + step + reach + 1),
  }
}

inline fn CellTable.count_before(self, bit: Bit) -> Size {
  word = bit >> 6
  later = @used_words[word >> 6] >> (word & 63)
  next_used = min(word + later.trailing_zeros(), word_count - 1)
  Int(if later == 0 { @ends[word >> 6] } else { @first_numbers[next_used] }) + @count_in_word(bit)
}

inline fn CellTable.count_in_word(self, bit: Bit) -> Size {
  (@occupied[bit >> 6] & ((u64(1) << (bit & 63)) - 1)).count_ones()
}
