// Why the search may drop some points of each group.
part of contact

// This is the Cauchy-Schwarz inequality.
proof fn close_points_are_close_along(
  direction: Direction,
  length: Int,
  p: Point,
  q: Point,
  radius: Radius,
) {
  require are_close(p, q, radius),
    length > 0,
    length * length >= direction.x * direction.x + direction.y * direction.y
  claim direction.dot(q) - direction.dot(p) <= length * radius

  product_is_bounded(direction.x, direction.y, q.x - p.x, q.y - p.y, length, radius)
}

proof fn product_is_bounded(a: Int, b: Int, x: Int, y: Int, first: Int, second: Int) {
  require first > 0, second > 0, a * a + b * b <= first * first, x * x + y * y <= second * second
  claim a * x + b * y <= first * second

  (u, v) = (second * a - first * x, second * b - first * y)
  prove u * u + v * v >= 0
  prove second * second * (a * a + b * b) <= second * second * (first * first)
}

// Whether the points were only reordered, and the first of them touch `b` if any do.
spec fn is_kept(a: [Point], kept: Int, before: [Point], b: [Point], radius: Radius) -> Bool {
  is_permutation(a, before)
    and 0 <= kept <= a.size
    and are_touching(a[..kept], b, radius) == are_touching(before, b, radius)
    and are_touching(b, a[..kept], radius) == are_touching(b, before, radius)
}

proof fn touching_is_mutual(a: [Point], b: [Point], radius: Radius) {
  about are_touching(a, b, radius)
  claim are_touching(a, b, radius) == are_touching(b, a, radius)
}
