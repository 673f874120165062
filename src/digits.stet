// Reads and writes decimal digits eight at a time. A *word* is eight bytes of text in a u64, with
// the first of them in its lowest byte.

// XOR with this turns each digit into its value.
pub const zeros: u64 = 0x3030_3030_3030_3030

pub type DigitCount = Int where 1 <= it <= 8

// Returns 0 just if every byte is less than 10.
pub inline fn non_digits(values: u64) -> u64 {
  claim (result == 0) == every k in 0..8 { (values >> (8 * k)) & 0xff < 10 } by bits

  (values | (values +% 0x7676_7676_7676_7676)) & 0x8080_8080_8080_8080
}

// Joins neighboring digits into pairs, the pairs into fours, and those into one number. The
// products are meant to lose their high bits.
pub inline fn number_of(values: u64) -> Int {
  claim 0 <= result < 1 << 28  // This spares its callers a guard.

  pairs = ((values *% (10 * 0x100 + 1)) >> 8) & 0x00ff_00ff_00ff_00ff
  fours = ((pairs *% (100 * 0x1_0000 + 1)) >> 16) & 0x0000_3fff_0000_3fff
  Int((fours & 0x3fff) * 10_000 + (fours >> 32))
}

pub type EightDigits = Int where 0 <= it < 100_000_000

// The text of each number from 0000 to 9999.
const four_digits: List<u32> = List.filled_by(10_000, n => n.zero_pad(4).bytes.load_le32(0))

// Pads the number with zeros.
pub inline fn word_of(number: EightDigits) -> u64 {
  u64(four_digits[u32(number) / 10_000]) | (u64(four_digits[u32(number) % 10_000]) << 32)
}

// Returns a word that begins with the number, and how many digits that has.
pub inline fn shortest(number: EightDigits) -> (u64, DigitCount) {
  word = word_of(number)
  padding = ((word ^ zeros) | (u64(1) << 56)).trailing_zeros() & 56
  (word >> padding, 8 - (padding >> 3))
}

// Returns a decimal point and three digits.
pub inline fn point_and_three(thousandths: Int) -> u32 {
  require 0 <= thousandths < 1000

  four_digits[thousandths] ^ ('0' ^ '.')
}
