// Ids such as SH-00412345, which share a prefix and end in the same number of digits. Their numbers
// are in the same order as they are, so they needn't be kept or sorted as text.
import printf
import ./batch { Serials }
import ./csv_cells { Endings, last_words }
import ./digits
import ./printer { Position, put_word }
import ./vectors { lanes }

const max_digits = 16
const all_digits = ascii_set("0123456789")
const needs_quotes = ascii_set(",\"")

type DigitCount = Int where 1 <= it <= max_digits

// The prefix can be printed as it is, in CSV or on a terminal.
pub type Numbering { prefix: Text, prefix_word: u64, digit_count: DigitCount }

// Returns the numbering that this id belongs to.
pub fn Numbering.of(id: [u8]) -> Numbering? {
  digit_count = try DigitCount.of(min(id.size - id.trim_end_chars(all_digits).size, max_digits))
  prefix = try id[..id.size - digit_count].utf8()
  if prefix.find_in(needs_quotes) is not none or printf.replace_control_chars(prefix) != prefix {
    return none
  }

  Numbering { prefix, prefix_word: prefix.bytes.first_items(8).load_le64_padded(), digit_count }
}

// Returns none if the id has some other form.
pub fn Numbering.number_of(self, id: [u8]) -> Size? {
  if id.size != @prefix.size + @digit_count { return none }
  try (try id.strip_prefix(@prefix)).parse_digits(10)
}

// Returns false if any id has some other form, or is longer than 16 bytes.
pub simd fn Numbering.read_numbers(self, endings: [Endings], edit numbers: [Serials]) -> Bool {
  require numbers.size == endings.size

  // An id is the same as number 0's, except that each digit may differ by up to 9.
  size = @prefix.size + @digit_count
  if size > 16 { return false }
  (zero_high, zero_low) = last_words(@id(0))
  (id_high, id_low) = last_words(List.filled(size, u8(0xff)))
  (prefix_high, prefix_low) =
    last_words(List.filled(@prefix.size, u8(0xff)) + List.filled(@digit_count, u8(0)))
  var wrong = [u64(0); lanes]
  for i, group in endings {
    var found: Serials = [0; lanes]
    for k in 0..lanes {
      (high, low) = ((group.highs[k] ^ zero_high) & id_high, (group.lows[k] ^ zero_low) & id_low)
      wrong[k] |= u64.wrap(group.sizes[k] ^ size) | (high & prefix_high) | (low & prefix_low)
      wrong[k] |= digits.non_digits(high) | digits.non_digits(low)
      found[k] = 100_000_000 * digits.number_of(high) + digits.number_of(low)
    }

    numbers[i] = found
  }

  wrong == [0; lanes]
}

pub fn Numbering.id(self, number: Size) -> Text { "{@prefix}{number.zero_pad(@digit_count)}" }

pub fn Numbering.is_short(self) -> Bool { @prefix.size <= 8 and @digit_count <= 8 }

pub inline fn Numbering.put_short(self, edit line: [u8], start: Position, number: Size) -> Int {
  at = put_word(edit line, start, @prefix_word, @prefix.size)
  put_word(edit line, at, digits.word_of(number) >> (64 - 8 * @digit_count), @digit_count)
}
