// A wrong factor would show first beside a multiple of the divisor.
test "it agrees with plain division" (n: Dividend, large: Dividend, shift: Shift) {
  for divisor in [
    max(large >> shift, 1),
    1 << shift,
    max((1 << shift) - 1, 1),
    (1 << shift) / 2 + 1,
  ] {
    for near in [n, max_divisor] {
      multiple = near.round_down(divisor)
      for dividend in [near, multiple, max(multiple - 1, 0)] {
        expect Divisor.new(divisor).divide(dividend) == dividend / divisor
      }
    }
  }
}
