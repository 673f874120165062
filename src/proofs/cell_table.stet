// Why counting the bits of a few words gives the number of cells before any other.
part of cell_table

spec fn is_indexed(occupied: [u64], used_words: [u64]) -> Bool {
  every word: Int {
    is_set(used_words, word) == (0 <= word < occupied.size and occupied[word] != 0)
  }
}

spec fn is_numbered(occupied: [u64], first_numbers: [u32], word: Int) -> Bool {
  require 0 <= word < occupied.size, word < first_numbers.size

  occupied[word] == 0 or first_numbers[word] == count_below(occupied, 64 * word)
}

// So the cells are numbered row by row, and no two have the same number.
pub proof fn ranks_keep_order(table: CellTable, a: Int, b: Int) {
  claim if a <= b { table.rank(a) <= table.rank(b) } else { table.rank(a) >= table.rank(b) }
  claim if a < b and table.has(a) { table.rank(a) < table.rank(b) }
  claim if b < a and table.has(b) { table.rank(b) < table.rank(a) }
}

pub proof fn ranks_are_in_range(table: CellTable, key: Int) {
  claim 0 <= table.rank(key) <= table.count()
  claim if table.has(key) { table.rank(key) < table.count() }

  ranks_keep_order(table, key, 64 * word_count)
}

proof fn nothing_is_below(words: [u64]) {
  require every word in words { word == 0 }
  claim every bit: Int { not is_set(words, bit) }
  claim every bit: Size { count_below(words, bit) == 0 }
}

proof fn unused_words_add_nothing(occupied: [u64], used_words: [u64], start: Size, end: Size) {
  require is_indexed(occupied, used_words), start <= end
  require every word in start..end { not is_set(used_words, word) }
  claim count_below(occupied, 64 * start) == count_below(occupied, 64 * end)

  prove every bit in 64 * start..64 * end { not is_set(occupied, bit) }
}

proof fn next_used_word(used_words: [u64], word: Size, later: u64) {
  require word < 64 * used_words.size, later == used_words[word / 64] >> (word % 64)

  spec end = if later == 0 { word / 64 * 64 + 64 } else { word + later.trailing_zeros() }
  claim every w in word..end { not is_set(used_words, w) } by {
    shifted_bits(used_words[word / 64], word % 64, w - word)
  }

  claim later == 0 or is_set(used_words, end) by {
    shifted_bits(used_words[word / 64], word % 64, end - word)
  }

  if later != 0 { lowest_bit(later) }
}

proof fn shifted_bits(word: u64, shift: Int, k: Int) {
  require 0 <= shift < 64, 0 <= k <= 64
  claim has_bit(word >> shift, k) == has_bit(word, shift + k)
}

proof fn lowest_bit(bits: u64) {
  require bits != 0
  claim has_bit(bits, bits.trailing_zeros())
  claim every k in 0..64 {
    if k < bits.trailing_zeros() { not has_bit(bits, k) }
  }

  claim every k in 0..64 {
    has_bit(bits & (bits - 1), k) == (has_bit(bits, k) and k != bits.trailing_zeros())
  }
}

spec fn ones_below(word: u64, k: Int) -> Int {
  require 0 <= k < 64

  (word & ((u64(1) << k) - 1)).count_ones()
}

proof fn one_more_bit(word: u64, k: Int) {
  require 0 <= k < 64
  claim (if k == 63 { word.count_ones() } else { ones_below(word, k + 1) })
    == ones_below(word, k) + Int(has_bit(word, k))
}

proof fn part_of_word(words: [u64], word: Int, k: Int) {
  require 0 <= word < words.size, 0 <= k < 64
  decreases k
  claim count_below(words, 64 * word + k)
    == count_below(words, 64 * word) + ones_below(words[word], k)

  if k > 0 {
    part_of_word(words, word, k - 1)
    one_more_bit(words[word], k - 1)
  }
}

proof fn whole_word(words: [u64], word: Int) {
  require 0 <= word < words.size
  claim count_below(words, 64 * word + 64)
    == count_below(words, 64 * word) + words[word].count_ones()

  part_of_word(words, word, 63)
  one_more_bit(words[word], 63)
}

pub proof fn ranks_grow_slowly(table: CellTable, start: Int, end: Int) {
  require start <= end
  decreases end - start
  claim table.rank(end) - table.rank(start) <= end - start

  if start < end { ranks_grow_slowly(table, start, end - 1) }
}
