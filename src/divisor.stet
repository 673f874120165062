// Divides by a number that's known in advance, with a multiplication and a shift.

const max_divisor = 1 << 60

pub type Dividend = Int where 0 <= it <= 1 << 60
type Shift = Int where 0 <= it <= 60

// The factor is just over 2^(63 + shift) / divisor. Its error is at most 2^-63 of it, which is too
// little to carry a quotient up to the next whole number.
pub type Divisor { factor: u64, shift: Shift }

pub fn Divisor.new(divisor: Int) -> Divisor {
  require 1 <= divisor <= max_divisor

  shift = u64(divisor - 1).bit_width()
  Divisor { factor: u64((i128(1) << (63 + shift)) / divisor + 1), shift }
}

pub inline fn Divisor.divide(self, n: Dividend) -> Int {
  Int.wrap(u64(2 * n).mul_high(@factor) >> @shift)
}
