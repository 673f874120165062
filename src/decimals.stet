// Reads coordinates, which are written in meters, as whole millimeters.
import ./batch { Coordinates }
import ./csv_cells { Endings }
import ./digits
import ./geometry { Coordinate, max_millimeters }
import ./mistakes { Problem }
import ./vectors { lanes }

// Within the map, a float is off by less than a thousandth of a millimeter, so meters with up to
// three decimals are read exactly.
pub fn millimeters(meters: [u8], column: Str) -> Coordinate {
  number = meters.trim().to_float() else fail Problem.not_a_number(column)
  (number * 1000.0).round().to_int(-max_millimeters, max_millimeters)
    else fail Problem.off_the_map(column)
}

// Marks a cell that vector code couldn't read. It has more digits than any that it can.
pub const unread = -max_millimeters

// Reads cells of up to eight digits or a minus sign and seven, with up to three decimals. Returns
// false if it left any other cell `unread`.
pub simd fn read_decimals(endings: [Endings], edit values: [Coordinates]) -> Bool {
  require values.size == endings.size

  var least = [0; lanes]
  for i, group in endings {
    var found: Coordinates = [0; lanes]
    for k in 0..lanes {
      found[k] = plain_decimal(group.highs[k], group.lows[k], u64.wrap(group.sizes[k]))
    }

    for k in 0..lanes { least[k] = min(least[k], found[k]) }
    values[i] = found
  }

  not least.has(unread)
}

inline fn plain_decimal(high: u64, low: u64, size: u64) -> Coordinate {
  // The tail is the point and the decimals, which are then padded with zeros to three bytes.
  tail_bits: u64 = if (low >> 40) & 0xff == '.' {
    24
  } else if (low >> 32) & 0xff == '.' {
    32
  } else if (low >> 48) & 0xff == '.' {
    16
  } else {
    0
  }

  decimals = ((low ^ digits.zeros) >> 40) >> (32 - max(tail_bits, 8))
  word = (low <<% tail_bits) | ((high >> 1) >> (63 - tail_bits))

  // The word ends with the whole part. Before that, it has some bits of earlier cells.
  earlier_bits = 64 +% tail_bits -% 8 *% size
  first = earlier_bits & 63
  is_negative = (word >> first) & 0xff == '-'
  sign_bits: u64 = if is_negative { 8 } else { 0 }
  whole = (word ^ digits.zeros) & ((~u64(0) <<% first) <<% sign_bits)
  has_digits = earlier_bits <= 56 - sign_bits
  thousandths = 100 * (decimals & 15) + 10 * ((decimals >> 8) & 15) + ((decimals >> 16) & 15)
  length = 1000 * digits.number_of(whole) + Int(thousandths)
  is_plain = has_digits & (digits.non_digits(whole) | digits.non_digits(decimals) == 0)
  if not is_plain { unread } else if is_negative { -length } else { length }
}
