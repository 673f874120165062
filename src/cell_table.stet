// Numbers a tile's occupied cells from 0, row by row, with a bit for each one that's occupied. So
// the cells that are near one in any row have consecutive numbers, and take one lookup to find.
//
// One table serves for tile after tile. Only the words that have a bit set are ever visited, so
// empty land costs nothing.
import hint
import ./geometry { reach }
import ./tiling { max_extent }

pub const rows_near = 2 * reach + 1

// Empty rows before and after the tile let a search go past its border.
const first_key = (reach + 1) * max_extent
const end_key = first_key + max_extent * max_extent
const word_count = (end_key + first_key) / 64

// The position of a cell's bit.
pub type CellKey = u32 where first_key <= it < end_key
pub type Offset = Int where 0 <= it < max_extent

pub inline fn key_of(column: Offset, row: Offset) -> CellKey {
  u32(first_key + row * max_extent + column)
}

// Bit w of `used_words` is set if word w of `occupied` isn't 0. Then first_numbers[w] is the
// number of its first cell. That's also kept for the word before it, where a search may begin.
pub type CellTable {
  occupied: [u8; 8 * word_count] = [0; 8 * word_count],
  first_numbers: [u32; word_count] = [0; word_count],
  used_words: [u64; word_count / 64 + 1] = [0; word_count / 64 + 1],
}

pub fn CellTable.new() -> Box<CellTable> { Box.of(CellTable {}) }

// The table has to be empty. The keys may have repeats, and it returns how many cells there are.
pub simd fn CellTable.fill(edit self, keys: [CellKey]) -> Size {
  hint.no_inline()
  for key in keys {
    word = Int(key) / 64
    @occupied.store_le64(8 * word, @word(word) | (u64(1) << (key % 64)))
    @used_words[word / 64] |= u64(1) << (word % 64)
  }

  var count = 0
  for i in 0..@used_words.size {
    var bits = replace(edit @used_words[i], 0)
    while bits != 0 {
      word = 64 * i + bits.trailing_zeros()
      @first_numbers[word - 1] = u32(count - @word(word - 1).count_ones())
      @first_numbers[word] = u32(count)
      count += @word(word).count_ones()
      bits &= bits - 1
    }
  }

  count
}

// Empties the table, given the keys of all its cells.
pub inline fn CellTable.clear(edit self, keys: [CellKey]) {
  for key in keys { @occupied[Int(key) / 8] = 0 }
}

pub inline fn CellTable.number_of(self, key: CellKey) -> Size { @count_before(Int(key)) }

// Consecutive cells, or shelters.
pub data Run { start: Size, end: Size }

pub inline fn Run.size(self) -> Int { @end - @start }

// Returns the occupied cells in one of the five rows around a cell, within reach of its column. At
// the tile's sides, it may have some from the other side too. An empty run may start anywhere.
pub inline fn CellTable.near(self, key: CellKey, row: Int) -> Run {
  require 0 <= row < rows_near

  first = Int(key) + (row - reach) * max_extent - reach
  count = ((@occupied.load_le32(first / 8) >> (first % 8)) & 0b11111).count_ones()
  start = @count_before(first)
  Run { start, end: start + count }
}

inline fn CellTable.count_before(self, bit: Int) -> Size {
  require 0 <= bit < 64 * word_count

  Int(@first_numbers[bit / 64]) + (@word(bit / 64) & ((u64(1) << (bit % 64)) - 1)).count_ones()
}

inline fn CellTable.word(self, word: Int) -> u64 {
  require 0 <= word < word_count

  @occupied.load_le64(8 * word)
}
