// Divides by a number that's known in advance. It uses floats, since vectors can multiply those.
// The prover can't follow floats that are built from bits, so their answer is only a guess, which
// is confirmed in whole numbers.
import ./vectors { lanes }

const max_dividend = 1 << 50

pub type Dividend = Int where 0 <= it <= max_dividend
pub type Quotient = Int where 0 <= it < 1 << 51

// The floats from 2^52 are 1 apart. So a whole number is in the low bits of its sum with that, and
// adding it rounds to one.
const two_to_52: u64 = 0x4330_0000_0000_0000
const rounder = 1.5 * F64.from_bits(two_to_52)

pub type Divisor { pub readonly value: Dividend, max_quotient: Dividend, half: F64, inverse: F64 }
  claim @value > 0 and @max_quotient == max_dividend / @value

pub fn Divisor.new(value: Dividend) -> Divisor {
  require value > 0
  claim result.value == value

  Divisor {
    value,
    max_quotient: max_dividend / value,
    half: F64(value - 1) / 2.0,
    inverse: 1.0 / F64(value),
  }
}

pub inline fn Divisor.divide(self, n: Dividend) -> Quotient {
  claim result == n / @value

  guess = @estimate(n)
  if @is_quotient(guess, n) { guess } else { n / @value }
}

// A branch for each number would keep a loop from being vector code, so this has one for all eight.
pub inline fn Divisor.divide_lanes(self, dividends: [Dividend; lanes]) -> [Quotient; lanes] {
  claim every k in 0..lanes { result[k] == dividends[k] / @value }

  var quotients: [Quotient; lanes] = [0; lanes]
  for k in 0..lanes { quotients[k] = @estimate(dividends[k]) }
  var misses = 0
  for k in 0..lanes {
    invariant if misses == 0 {
      every j in 0..k { quotients[j] == dividends[j] / @value }
    }

    misses += Int(not @is_quotient(quotients[k], dividends[k]))
  }

  if misses == 0 { return quotients }
  for k in 0..lanes { quotients[k] = dividends[k] / @value }
  quotients
}

// If the guess is in range, nothing wraps.
inline fn Divisor.is_quotient(self, guess: Quotient, n: Dividend) -> Bool {
  claim result == (guess == n / @value)

  remainder = n -% guess *% @value
  (guess <= @max_quotient) & (u64.wrap(remainder) < u64(@value))
}

// Rounding (n - half) / divisor to the nearest gives the quotient. That's at least 1 / (2 divisor)
// from a tie, and the error in it is at most half as much.
inline fn Divisor.estimate(self, n: Dividend) -> Quotient {
  Int(((to_float(n) - @half) * @inverse + rounder).bits() & ((1 << 51) - 1))
}

// This is F64(n), in a form that AVX2 has instructions for.
inline fn to_float(n: Dividend) -> F64 {
  F64.from_bits(u64(n) | two_to_52) - F64.from_bits(two_to_52)
}
