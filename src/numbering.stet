// Ids such as SH-00412345, which share a prefix and end in the same number of digits. Their numbers
// are in the same order as they are, so they needn't be kept or sorted as text.
import printf
import ./digits
import ./printer { Printer }

const max_digits = 16
const all_digits = ascii_set("0123456789")
const needs_quotes = ascii_set(",\"")

type DigitCount = Int where 1 <= it <= max_digits

// The prefix can be printed as it is, in CSV or on a terminal.
pub type Numbering { prefix: Text, prefix_word: u64, digit_count: DigitCount }

// Returns the numbering that this id belongs to.
pub fn Numbering.of(id: [u8]) -> Numbering? {
  digit_count = try DigitCount.of(min(id.size - id.trim_end_chars(all_digits).size, max_digits))
  prefix = try id[..id.size - digit_count].utf8()
  if prefix.find_in(needs_quotes) is not none or printf.replace_control_chars(prefix) != prefix {
    return none
  }

  Numbering { prefix, prefix_word: prefix.bytes.first_items(8).load_le64_padded(), digit_count }
}

// Returns the number of the id at text[start..end], or none if it has some other form.
pub inline fn Numbering.number_of(self, text: [u8], start: Size, end: Size) -> Size? {
  size = @prefix.size
  if end - start != size + @digit_count { return none }

  // The usual id takes two words, which may reach past its ends.
  if size >= 8 or @digit_count > 8 or end < 8 or start + 8 > text.size {
    return @number_of_any(text[start..end])
  }

  values = digits.last_digits(text.load_le64(end - 8), @digit_count)
  has_prefix = text.load_le64(start) & ((u64(1) << (8 * size)) - 1) == @prefix_word
  if has_prefix & digits.are_digits(values) { Int(digits.number_of(values)) } else { none }
}

fn Numbering.number_of_any(self, id: [u8]) -> Size? {
  try (try id.strip_prefix(@prefix)).parse_digits(10)
}

pub fn Numbering.id(self, number: Size) -> Text { "{@prefix}{number.zero_pad(@digit_count)}" }

pub inline fn Numbering.print(self, number: Size, edit out: Printer) {
  if @prefix.size > 8 or @digit_count > 8 { return out.add(@id(number)) }
  out.add_word(@prefix_word, @prefix.size)
  out.add_word(digits.word_of(number) >> (64 - 8 * @digit_count), @digit_count)
}
