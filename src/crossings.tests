import ./geometry { max_millimeters }

test "a half goes upward, on both sides of zero" {
  places = [512_015_000, 512_014_999, -1_015_000, -1_015_001, -5000, -4999, 7_000_000]
  expect places.map(at => Int(nearest_line(at, 10_000)))
    == [512_020_000, 512_010_000, -1_010_000, -1_020_000, 0, 0, 7_000_000]
  expect nearest_crossing(Point { x: 12_500, y: -12_501 }, 25_000)
    == Point { x: 25_000, y: -25_000 }
}

test "the corners of the map are crossings" {
  spacing = 1000 * each(1, 2, 4, 5, 10, 20, 25, 50, 100)
  corner = Point { x: max_millimeters, y: -max_millimeters }
  expect nearest_crossing(corner, spacing) == corner
  expect nearest_crossing(Point { x: corner.x - 1, y: corner.y + 1 }, spacing) == corner
}
