test "what's packed comes back the same" (origin: Origin, steps: (i32, i32, i32), point: Point) {
  if origin.pack(point, origin.tag) is some(packed) { expect origin.point_of(packed) == point }
  near = Origin { point: Point { x: origin.point.x / 2, y: origin.point.y / 2 }, tag: 1 << 40 }
  moved = Point { x: near.point.x + steps.0, y: near.point.y + steps.1 }
  packed = near.pack(moved, near.tag + steps.2) else panic("it's in range")
  expect near.point_of(packed) == moved and near.tag_of(packed) == near.tag + steps.2
}

test "what's just out of range isn't packed" {
  origin = Origin { point: Point { x: 0, y: 0 }, tag: 1 << 40 }
  step = each(half_range, -half_range - 1)
  expect origin.pack(Point { x: step, y: 0 }, origin.tag) is none
  expect origin.pack(Point { x: 0, y: step }, origin.tag) is none
  expect origin.pack(origin.point, origin.tag + step) is none
}

test "a stray doesn't move the origin" {
  points = [0, 5_000_000_000, 5_000_000_001].map(x => Point { x, y: -x })
  expect Origin.among(points, 0).point == points[1]
}
