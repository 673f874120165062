// Builds a piece of the output. It stores whole words and then steps over the part that counts, so
// there's always some room after the end.
import hint
import ./digits
import ./geometry { Coordinate }

type Meters = Decimal(3)

const spare_room = 32
const spaces: u64 = 0x2020_2020_2020_2020

pub type FieldWidth = Int where 0 <= it <= 17
type WordSize = Int where 0 <= it <= 8

pub type Printer { bytes: List<u8>, size: Size = 0 }

pub fn Printer.new(expected_size: Size) -> Printer {
  Printer { bytes: List.filled(expected_size + spare_room, 0) }
}

pub fn Printer.finish(take self) -> List<u8> {
  var bytes = take @bytes
  bytes.truncate(@size)
  bytes
}

// Returns the bytes after the end.
inline fn Printer.room(edit self, size: Size) -> edit [u8] {
  if @bytes.size - @size < size {
    hint.cold_path()
    @bytes.grow_by(size + @size / 4, 0)
  }

  @bytes[@size..@size + size]
}

pub inline fn Printer.add(edit self, text: [u8]) {
  @room(text.size).copy_from(text)
  @size += text.size
}

// Adds the first bytes of a word.
pub inline fn Printer.add_word(edit self, word: u64, size: WordSize) {
  @room(8).store_le64(0, word)
  @size += size
}

// Puts spaces before it, to fill `width`.
pub inline fn Printer.add_number(edit self, number: Size, width: FieldWidth = 0) {
  small = digits.EightDigits.of(number) else return @add("{number}".pad_start(width))
  (word, size) = digits.shortest(small)
  edit out = @room(spare_room)
  at = pad(edit out, width, size)
  out.store_le64(at, word)
  @size += at + size
}

// Adds meters with three decimals, with spaces before them to fill `width`.
pub inline fn Printer.add_meters(edit self, millimeters: Coordinate, width: FieldWidth = 0) {
  length = u64(millimeters.abs())
  whole =
    digits.EightDigits.of(Int(length / 1000)) else return @add(long_meters(millimeters, width))
  (word, size) = digits.shortest(whole)
  edit out = @room(spare_room)
  sign_size = Int(millimeters < 0)
  at = pad(edit out, width, sign_size + size + 4)
  out[at] = '-'
  out.store_le64(at + sign_size, word)
  out.store_le32(at + sign_size + size, digits.point_and_three(Int(length % 1000)))
  @size += at + sign_size + size + 4
}

fn long_meters(millimeters: Coordinate, width: FieldWidth) -> Text {
  hint.no_inline()
  "{Meters.units(millimeters)}".pad_start(width)
}

// Returns where the text begins.
inline fn pad(edit out: [u8], width: FieldWidth, size: Int) -> Size {
  require out.size == spare_room, size >= 1

  if width == 0 { return 0 }
  out.store_le64(0, spaces)
  out.store_le64(8, spaces)
  max(width - size, 0)
}
