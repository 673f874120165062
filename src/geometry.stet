// Points on a flat map. Everything is in whole millimeters, so that a distance is compared exactly,
// and a tie is a real tie.

// A million kilometers, which is beyond any map of the Earth. It keeps the arithmetic in range.
pub const max_millimeters = 1_000_000_000_000

pub type Coordinate = Int where -max_millimeters <= it <= max_millimeters
pub type Radius = Int where 1 <= it <= max_millimeters
pub data Point { x: Coordinate, y: Coordinate }

pub inline fn squared_distance(a: Point, b: Point) -> i128 {
  claim result == (a.x - b.x) * (a.x - b.x) + (a.y - b.y) * (a.y - b.y)

  square(a.x - b.x) + square(a.y - b.y)
}

// Two points that are exactly the radius apart are close.
pub inline fn are_close(a: Point, b: Point, radius: Radius) -> Bool {
  claim result == ((a.x - b.x) * (a.x - b.x) + (a.y - b.y) * (a.y - b.y) <= radius * radius)

  squared_distance(a, b) <= square(radius)
}

inline fn square(length: Int) -> i128 { i128(length) * i128(length) }

// A square of the grid.
pub data Cell { column: Coordinate, row: Coordinate }

// How many cells away, in any direction, a close point can be.
pub const reach = 2

// How many cells away a close point of a close point can be.
pub const margin = 3

// A cell's side is just under radius / sqrt(2), so that its diagonal is within the radius.
pub inline fn cell_side(radius: Radius) -> Radius { radius * 7071 / 10_000 + 1 }

pub inline fn cell_of(point: Point, radius: Radius) -> Cell {
  side = cell_side(radius)
  Cell { column: point.x.floor_div(side), row: point.y.floor_div(side) }
}

pub proof fn points_within_a_side_are_close(a: Point, b: Point, radius: Radius) {
  require (a.x - b.x).abs() < cell_side(radius), (a.y - b.y).abs() < cell_side(radius)
  claim are_close(a, b, radius)

  side = cell_side(radius)
  squares_grow(a.x - b.x, side - 1)
  squares_grow(a.y - b.y, side - 1)
  squares_grow(10_000 * (side - 1), 7071 * radius)
}

pub proof fn close_points_are_near(a: Point, b: Point, radius: Radius) {
  require are_close(a, b, radius)
  claim -radius <= a.x - b.x <= radius and -radius <= a.y - b.y <= radius
}

pub proof fn squares_grow(small: Int, large: Int) {
  require -large <= small <= large
  claim small * small <= large * large
}
