// Divides by a number that's known in advance. It uses floats, since vectors can multiply those.

const max_dividend = 1 << 50

pub type Dividend = Int where 0 <= it <= max_dividend
pub type Quotient = Int where 0 <= it < 1 << 51

// The floats from 2^52 are 1 apart. So a whole number is in the low bits of its sum with that, and
// adding it rounds to one.
const two_to_52: u64 = 0x4330_0000_0000_0000
const rounder = 1.5 * F64.from_bits(two_to_52)

pub type Divisor { half: F64, inverse: F64 }

pub fn Divisor.new(divisor: Dividend) -> Divisor {
  require divisor > 0

  Divisor { half: F64(divisor - 1) / 2.0, inverse: 1.0 / F64(divisor) }
}

// Rounding (n - half) / divisor to the nearest gives the quotient. That's at least 1 / (2 divisor)
// from a tie, and the error in it is at most half as much.
pub inline fn Divisor.divide(self, n: Dividend) -> Quotient {
  Int(((to_float(n) - @half) * @inverse + rounder).bits() & ((1 << 51) - 1))
}

// This is F64(n), in a form that AVX2 has instructions for.
pub inline fn to_float(n: Dividend) -> F64 {
  F64.from_bits(u64(n) | two_to_52) - F64.from_bits(two_to_52)
}
