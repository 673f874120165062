test "what's in range is packed, and comes back the same" (origin: Origin, steps: (u32, u32, u32)) {
  point = Point { x: origin.x + steps.0, y: origin.y + steps.1 }
  tag = origin.tag + steps.2
  var page = Page {}
  page.set(5, origin.pack(point, tag))
  expect origin.can_pack(point, tag)
  expect origin.point_of(page.get(5).position) == point and origin.tag_of(page.get(5).tag) == tag
}

test "what's just out of range isn't packed" {
  origin = Origin { x: 0, y: 0, tag: 1 }
  step = each(range, -1)
  expect not origin.can_pack(Point { x: step, y: 0 }, 1)
  expect not origin.can_pack(Point { x: 0, y: step }, 1)
  expect not origin.can_pack(Point { x: 0, y: 0 }, 1 + step)
}

test "a stray doesn't move the origin" {
  points = [0, 5_000_000_000, 5_000_000_001].map(x => Point { x, y: -x })
  expect points.map(point => Origin.among(points, 0).can_pack(point, 0)) == [false, true, true]
}
