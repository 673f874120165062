// Numbers a tile's occupied cells from 0, row by row, with a bit for each one that's occupied. So
// the cells that are near one in any row have consecutive numbers, and take one lookup to find.
//
// One table serves for tile after tile. Only the words that have a bit set are ever visited, so
// empty land costs nothing.
part proofs/cell_table

import ./geometry { reach }
import ./tiling { max_extent }

pub const rows_near = 2 * reach + 1

// Empty rows before and after the tile let a search go past its border.
const first_key = (reach + 1) * max_extent
const end_key = first_key + max_extent * max_extent
const word_count = (end_key + first_key) / 64

// The position of a cell's bit.
pub type CellKey = u32 where first_key <= it < end_key
type Bit = Int where 0 <= it < 64 * word_count
pub type Offset = Int where 0 <= it < max_extent

pub spec fn key_at(column: Int, row: Int) -> Int { first_key + row * max_extent + column }

pub inline fn key_of(column: Offset, row: Offset) -> CellKey {
  claim result == key_at(column, row)

  u32(first_key + row * max_extent + column)
}

// Bit w of `used_words` is set if word w of `occupied` isn't 0, and then first_numbers[w] is the
// number of its first cell. There are ends[i] cells in the words up to the last of used_words[i].
pub type CellTable {
  occupied: [u64; word_count] = [0; word_count],
  first_numbers: [u32; word_count] = [0; word_count],
  used_words: [u64; word_count / 64 + 1] = [0; word_count / 64 + 1],
  ends: [u32; word_count / 64 + 1] = [0; word_count / 64 + 1],
}
  claim is_indexed(@occupied, @used_words)
  claim every word in 0..word_count { is_numbered(@occupied, @first_numbers, word) }
  claim every i in 0..@ends.size { @ends[i] == count_below(@occupied, 64 * 64 * (i + 1)) }

pub spec fn CellTable.has(self, key: Int) -> Bool { is_set(@occupied, key) }

// How many occupied cells come before this one. If it's occupied, that's its number.
pub spec fn CellTable.rank(self, key: Int) -> Int { count_below(@occupied, key) }

pub spec fn CellTable.count(self) -> Int { @rank(64 * word_count) }

spec fn is_set(words: [u64], bit: Int) -> Bool {
  0 <= bit < 64 * words.size and has_bit(words[bit / 64], bit % 64)
}

spec fn count_below(words: [u64], bit: Int) -> Int {
  claim 0 <= result <= max(bit, 0)

  if bit <= 0 { 0 } else { count_below(words, bit - 1) + Int(is_set(words, bit - 1)) }
}

pub fn CellTable.new() -> Box<CellTable> {
  claim every key: Int { not result.has(key) }
  claim result.count() == 0

  proof nothing_is_below([u64(0); word_count])
  Box.of(CellTable {})
}

// The keys may have repeats. It returns how many cells there are.
pub simd fn CellTable.fill(edit self, keys: [CellKey]) -> Size {
  claim every key: Int {
    @has(key) == ((old self).has(key) or any added in keys { added == key })
  }

  claim result == @count()

  for key in keys {
    word = Int(key) / 64
    set_bit(edit @occupied, Int(key))
    set_bit(edit @used_words, word)
  }

  var count = 0
  for i in 0..@used_words.size {
    invariant count == count_below(@occupied, 64 * 64 * i)

    var bits = @used_words[i]
    spec var done = 0
    while bits != 0 {
      invariant 0 <= done <= 64 and count == count_below(@occupied, 64 * (64 * i + done))
      invariant every k in 0..64 {
        has_bit(bits, k) == (k >= done and has_bit(@used_words[i], k))
      }

      invariant every word in 0..min(64 * i + done, word_count) {
        is_numbered(@occupied, @first_numbers, word)
      }

      word = 64 * i + bits.trailing_zeros()
      proof lowest_bit(bits)
      prove every w in 64 * i + done..word { not is_set(@used_words, w) }
      proof unused_words_add_nothing(@occupied, @used_words, 64 * i + done, word)
      proof whole_word(@occupied, word)
      @first_numbers[word] = u32(count)
      count += @occupied[word].count_ones()
      spec done = bits.trailing_zeros() + 1
      bits &= bits - 1
    }

    proof unused_words_add_nothing(@occupied, @used_words, 64 * i + done, 64 * i + 64)
    @ends[i] = u32(count)
  }

  proof unused_words_add_nothing(@occupied, @used_words, word_count, 64 * @used_words.size)
  count
}

inline fn set_bit(edit words: [u64], bit: Size) {
  claim every other: Int {
    is_set(words, other) == (other == bit or is_set(old words, other))
  }

  claim every w in 0..words.size { (words[w] != 0) == (w == bit / 64 or old words[w] != 0) }

  words[bit / 64] |= u64(1) << (bit % 64)
}

// Empties the table, given the keys of all its cells.
pub inline fn CellTable.clear(edit self, keys: [CellKey]) {
  proved require every key: Int {
    if @has(key) {
      any listed in keys { listed == key }
    }
  }

  claim every key: Int { not @has(key) }

  for at, key in keys {
    invariant every bit: Int {
      if is_set(@occupied, bit) {
        any listed in keys[at..] { listed == bit }
      }
    }

    @occupied[key / 64] = 0
  }

  proof nothing_is_below(@occupied)
  @used_words.fill(0)
  @ends.fill(0)
}

pub inline fn CellTable.number_of(self, key: CellKey) -> Size {
  proved require @has(key)
  claim result == @rank(key)

  proof part_of_word(@occupied, key / 64, key % 64)
  Int(@first_numbers[key / 64]) + @count_in_word(Int(key))
}

// Consecutive cells, or shelters.
pub data Run { start: Size, end: Size }

pub inline fn Run.size(self) -> Int { @end - @start }

// Returns the occupied cells in one of the five rows around some consecutive cells, from `reach`
// columns before the first to as many after the last. That goes on around the tile's sides.
pub inline fn CellTable.near(self, first: CellKey, last: CellKey, row: Int) -> Run {
  require 0 <= row < rows_near
  claim result.start == @rank(first + (row - reach) * max_extent - reach)
  claim result.end == @rank(last + (row - reach) * max_extent + reach + 1)

  // An occupied cell is in the run exactly if it's within reach.
  claim every key: CellKey {
    if @has(key) {
      (result.start <= @rank(key) < result.end)
        == (first - reach <= key - (row - reach) * max_extent <= last + reach)
    }
  } by {
    ranks_keep_order(self, key, first + (row - reach) * max_extent - reach)
    ranks_keep_order(self, key, last + (row - reach) * max_extent + reach + 1)
  }

  step = (row - reach) * max_extent
  Run {
    start: @count_before(Int(first) + step - reach),
    end: @count_before(Int(last) + step + reach + 1),
  }
}

inline fn CellTable.count_before(self, bit: Bit) -> Size {
  claim result == @rank(bit)

  word = bit >> 6
  later = @used_words[word >> 6] >> (word & 63)
  next_used = min(word + later.trailing_zeros(), word_count - 1)
  proof next_used_word(@used_words, word, later)
  proof unused_words_add_nothing(
    @occupied,
    @used_words,
    word,
    if later == 0 { word / 64 * 64 + 64 } else { word + later.trailing_zeros() },
  )
  proof part_of_word(@occupied, word, bit & 63)
  Int(if later == 0 { @ends[word >> 6] } else { @first_numbers[next_used] }) + @count_in_word(bit)
}

inline fn CellTable.count_in_word(self, bit: Bit) -> Size {
  (@occupied[bit >> 6] & ((u64(1) << (bit & 63)) - 1)).count_ones()
}
