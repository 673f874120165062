// A wrong factor would show first beside a multiple of the divisor.
test "a divisor agrees with plain division" (n: Dividend, large: Dividend, shift: u8) {
  power = 1 << (shift % 51)
  for divisor in [max(large / power, 1), power, max(power - 1, 1), power / 2 + 1] {
    for near in [n, max_dividend] {
      multiple = near.round_down(divisor)
      for dividend in [near, multiple, max(multiple - 1, 0)] {
        expect Divisor.new(divisor).divide(dividend) == dividend / divisor

        // A wrong guess is corrected, but slowly.
        expect Divisor.new(divisor).estimate(dividend) == dividend / divisor
      }
    }
  }
}
