const origin = Point { x: 0, y: 0 }

test "the radius itself is close, and a millimeter more isn't" {
  expect are_close(origin, Point { x: 3000, y: -4000 }, 5000)
  expect not are_close(origin, Point { x: 3000, y: -4001 }, 5000)
}

test "distances are exact across the whole map" {
  low = Point { x: -max_millimeters, y: -max_millimeters }
  high = Point { x: max_millimeters, y: max_millimeters }
  expect squared_distance(low, high) == 8_000_000_000_000_000_000_000_000
  expect are_close(origin, Point { x: max_millimeters, y: 0 }, max_millimeters)
  expect not are_close(origin, Point { x: max_millimeters, y: 1 }, max_millimeters)
}

test "the cells on both sides of zero have the same size" {
  columns = [-9, -8, -1, 0, 7, 8].map(x => Int(cell_of(Point { x, y: 0 }, 10).column))
  expect columns == [-2, -1, -1, 0, 0, 1]
}
