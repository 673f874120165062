// Builds a piece of the output. Text is put in a *line*, which is some room after the end, a whole
// word at a time. Each `put` takes where to begin, and returns where the part that counts ends.
import ./digits { EightDigits }
import ./geometry { Coordinate }

// Enough for any row apart from its id, and for the words that reach past it.
pub const line_size = 128

const spaces: u64 = 0x2020_2020_2020_2020

pub type Position = Int where 0 <= it <= line_size - 32
pub type FieldWidth = Int where 0 <= it <= 17
pub type WordSize = Int where 0 <= it <= 8

// No memory could hold more shelters than this.
type Count = Int where 0 <= it < 100_000_000 * 100_000_000

pub type Printer { bytes: List<u8>, size: Size = 0 }

pub fn Printer.new(expected_size: Size) -> Printer {
  Printer { bytes: List.filled(expected_size + line_size, 0) }
}

pub fn Printer.finish(take self) -> List<u8> {
  var bytes = take @bytes
  bytes.truncate(@size)
  bytes
}

// Returns the bytes after the end.
inline fn Printer.room(edit self, size: Size) -> edit [u8] {
  if @bytes.size - @size < size { @bytes.grow_by(size + @size / 4, 0) }

  @bytes[@size..@size + size]
}

pub inline fn Printer.add(edit self, text: [u8]) {
  @room(text.size).copy_from(text)
  @size += text.size
}

// `fill` returns how much of the line to keep.
pub inline fn Printer.add_line(edit self, fill: fn(edit [u8]) -> Position) {
  kept = fill(edit @room(line_size))
  @size += kept
}

// Puts the first bytes of a word.
pub inline fn put_word(edit line: [u8], at: Position, word: u64, size: WordSize) -> Int {
  line.store_le64(at, word)
  at + size
}

// Puts a literal of a few bytes.
pub inline fn put_text(edit line: [u8], at: Position, text: [u8]) -> Int {
  line[at..at + text.size].copy_from(text)
  at + text.size
}

// Puts spaces before it, to fill `width`.
pub inline fn put_number(
  edit line: [u8],
  at: Position,
  number: Count,
  width: FieldWidth = 0,
) -> Int {
  put_digits(edit line, at, number, false, width)
}

// Puts meters with three decimals, with spaces before them to fill `width`.
pub inline fn put_meters(
  edit line: [u8],
  at: Position,
  millimeters: Coordinate,
  width: FieldWidth = 0,
) -> Int {
  length = u64(millimeters.abs())
  end = put_digits(edit line, at, Int(length / 1000), millimeters < 0, max(width - 4, 0))
  line.store_le32(end, digits.point_and_three(Int(length % 1000)))
  end + 4
}

inline fn put_digits(
  edit line: [u8],
  at: Position,
  number: Count,
  is_negative: Bool,
  width: FieldWidth,
) -> Int {
  if width > 0 {
    line.store_le64(at, spaces)
    line.store_le64(at + 8, spaces)
  }

  if number < 100_000_000 { return put_signed(edit line, at, number, is_negative, width) }
  end = put_signed(edit line, at, number / 100_000_000, is_negative, max(width - 8, 0))
  line.store_le64(end, digits.word_of(number % 100_000_000))
  end + 8
}

inline fn put_signed(
  edit line: [u8],
  at: Position,
  number: EightDigits,
  is_negative: Bool,
  width: FieldWidth,
) -> Int {
  (word, size) = digits.shortest(number)
  start = at + max(width - size - Int(is_negative), 0)
  line[start] = '-'
  line.store_le64(start + Int(is_negative), word)
  start + Int(is_negative) + size
}
