// Maps for the tests to use.
import random
import ./geometry { Point }

// With a small spread, many points coincide, tie or lie exactly a radius apart.
pub fn scattered(seed: u32, count: Size, spread: Int) -> List<Point> {
  var rng = random.new(seed)
  List.filled_by(count, _ => Point {
    x: rng.between(-spread, spread),
    y: rng.between(-spread, spread),
  })
}
