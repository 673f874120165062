// The crossings of the grid on a driver's paper map.
import ./geometry { Coordinate, Point }

// How far apart the lines are, in millimeters. Each of these divides the map's limit, so the
// nearest crossing is never off the map.
pub type Spacing = Int
  where it is 1000 | 2000 | 4000 | 5000 | 10_000 | 20_000 | 25_000 | 50_000 | 100_000

pub fn nearest_crossing(point: Point, spacing: Spacing) -> Point {
  claim is_nearest_line(result.x, point.x, spacing) and is_nearest_line(result.y, point.y, spacing)

  Point { x: nearest_line(point.x, spacing), y: nearest_line(point.y, spacing) }
}

fn nearest_line(at: Coordinate, spacing: Spacing) -> Coordinate {
  claim is_nearest_line(result, at, spacing)

  (at + spacing / 2).floor_div(spacing) * spacing
}

// A half goes upward, on both sides of 0.
spec fn is_nearest_line(line: Int, at: Int, spacing: Spacing) -> Bool {
  line % spacing == 0 and -spacing < 2 * (line - at) <= spacing
}
