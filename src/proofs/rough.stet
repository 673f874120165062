// Follows each rounding of a squared distance. Together they come to about 0.00021 of the radius's
// square, where the slack allows 0.00024.
part of rough

type Offset = Int where 0 <= it <= max_extent * max_millimeters

// Its square fits in an Int.
type Short = Int where 0 <= it <= 2_000_000_000
type ShortSquare = Int where 0 <= it <= 4_000_000_000_000_000_000

spec fn square(x: F64) -> F64 { x * x }

proof fn offsets_are_safe(ax: Offset, ay: Offset, bx: Offset, by: Offset, r: Radius) {
  require max(max(ax, ay), max(bx, by)) <= max_extent * r

  spec is_close = (ax - bx) * (ax - bx) + (ay - by) * (ay - by) <= r * r
  spec dx = F32(ax) - F32(bx)
  spec dy = F32(ay) - F32(by)
  claim if is_close { square_of(dx, dy) <= maybe_close(r) }
  claim if not is_close { square_of(dx, dy) > surely_close(r) }
  claim surely_close(r) <= maybe_close(r)

  (x, y) = ((ax - bx).abs(), (ay - by).abs())
  difference_error(ax, bx, r)
  difference_error(ay, by, r)
  square_error(F64(x), F64(dx).abs(), F64(r))
  square_error(F64(y), F64(dy).abs(), F64(r))
  sum_error(dx, dy)
  limit_error(r)
  prove is_close == (x * x + y * y <= r * r)
  if is_close { close_in_f64(x, y, r) } else { far_in_f64(x, y, r) }
}

proof fn difference_error(a: Offset, b: Offset, r: Radius) {
  require a <= max_extent * r, b <= max_extent * r

  spec exact = F64((a - b).abs())
  claim (F64(F32(a) - F32(b)).abs() - exact).abs() <= F64(r) * 6.2e-5 + exact * 1e-7

  if a >= b { signed_error(a, b, r) } else { signed_error(b, a, r) }
}

proof fn signed_error(a: Offset, b: Offset, r: Radius) {
  require b <= a <= max_extent * r

  spec limit = F64(r) * 6.18e-5 + F64(a - b) * 9e-8
  claim (F64(F32(a) - F32(b)) - F64(a - b)).abs() <= limit by { cases F32(a) - F32(b) >= 0.0 }
  claim (F64(F32(b) - F32(a)) + F64(a - b)).abs() <= limit by { cases F32(b) - F32(a) >= 0.0 }

  // Each position is off by at most 2^-15 of the radius.
  prove (F64(F32(a)) - F64(a)).abs() <= F64(r) * 3.08e-5
  prove (F64(F32(b)) - F64(b)).abs() <= F64(r) * 3.08e-5
  prove F64(a - b) == F64(a) - F64(b)
}

proof fn square_error(exact: F64, rough: F64, r: F64) {
  require 1.0 <= r <= 1e12, 0.0 <= exact <= 1e15, 0.0 <= rough <= 2e15
  require (rough - exact).abs() <= r * 6.2e-5 + exact * 1e-7
  claim square(rough) <= square(exact) * 1.00011 + square(r) * 4e-5
  claim square(rough) >= square(exact) * 0.99989 - square(r) * 4e-5

  // The cross term is shared out between the two squares.
  prove (exact - 0.6 * r) * (exact - 0.6 * r) >= 0.0
  prove exact * r * 1.25e-4 <= exact * exact * 1.05e-4 + r * r * 3.8e-5
  prove rough * rough <= exact * exact * 1.000001 + exact * r * 1.25e-4 + r * r * 1e-8
  prove rough * rough >= exact * exact * 0.999999 - exact * r * 1.25e-4 - r * r * 1e-8
}

proof fn sum_error(dx: F32, dy: F32) {
  require dx.abs() <= 1e15, dy.abs() <= 1e15

  spec exact = square(F64(dx).abs()) + square(F64(dy).abs())
  claim exact * 0.999999 - 1e-9 <= F64(square_of(dx, dy)) <= exact * 1.000001 + 1e-9
}

proof fn limit_error(r: Radius) {
  claim F64(surely_close(r)) <= square(F64(r)) * 0.99976
  claim F64(maybe_close(r)) >= square(F64(r)) * 1.00024
}

// These two carry the exact comparison over to F64. A long side is first divided by 1,024.
proof fn close_in_f64(x: Offset, y: Offset, r: Radius) {
  require x * x + y * y <= r * r
  claim square(F64(x)) + square(F64(y)) <= square(F64(r)) * 1.00002

  prove x <= r and y <= r

  if r <= 1_000_000_000 {
    short_sides(x, y, r)
  } else {
    // Rounding the sides down and the radius up keeps the pair close.
    (a, b, c) = (x / 1024, y / 1024, r / 1024 + 1)
    squares_grow(1024 * a, x)
    squares_grow(1024 * b, y)
    squares_grow(r, 1024 * c)
    prove a * a + b * b <= c * c
    short_sides(a, b, c)
    scaling_error(x, a, r)
    scaling_error(y, b, r)
    scaling_error(r, c, r)
  }
}

proof fn far_in_f64(x: Offset, y: Offset, r: Radius) {
  require x * x + y * y > r * r
  claim square(F64(x)) + square(F64(y)) >= square(F64(r)) * 0.99998

  if x > r or y > r {
    prove F64(x) >= F64(r) or F64(y) >= F64(r)
  } else if r <= 1_000_000_000 {
    short_sides(x, y, r)
  } else {
    // Rounding the sides up and the radius down keeps the pair far.
    (a, b, c) = (x / 1024 + 1, y / 1024 + 1, r / 1024)
    squares_grow(x, 1024 * a)
    squares_grow(y, 1024 * b)
    squares_grow(1024 * c, r)
    prove a * a + b * b >= c * c
    short_sides(a, b, c)
    scaling_error(x, a, r)
    scaling_error(y, b, r)
    scaling_error(r, c, r)
  }
}

proof fn scaling_error(x: Offset, scaled: Short, r: Radius) {
  require r > 1_000_000_000, x <= r + 1, -1024 <= x - 1024 * scaled <= 1024
  claim (square(F64(x)) - square(F64(scaled)) * 1_048_576.0).abs() <= square(F64(r)) * 3e-6

  prove (F64(x) - 1024.0 * F64(scaled)).abs() <= F64(r) * 1.1e-6
  prove F64(x) <= F64(r) * 1.001
}

proof fn short_sides(x: Short, y: Short, r: Short) {
  spec sum = square(F64(x)) + square(F64(y))
  claim if x * x + y * y <= r * r { sum <= square(F64(r)) * 1.000001 + 1e-20 }
  claim if x * x + y * y >= r * r { sum >= square(F64(r)) * 0.999999 - 1e-20 }

  square_converts(x)
  square_converts(y)
  square_converts(r)
  sum_converts(x * x, y * y, r * r)
}

proof fn square_converts(a: Short) {
  claim (F64(a * a) - square(F64(a))).abs() <= F64(a * a) * 1e-10 + 1e-30
}

proof fn sum_converts(a: ShortSquare, b: ShortSquare, c: ShortSquare) {
  claim if a + b <= c { F64(a) + F64(b) <= F64(c) * 1.0000001 + 1e-30 }
  claim if a + b >= c { F64(a) + F64(b) >= F64(c) * 0.9999999 - 1e-30 }
}
