// Maps for the tests to use.
import random
import ./geometry { Coordinate, Point }
import ./residents { Residents }

// Holds points as a tile's are held. A point's position is its serial.
pub type Fields { xs: List<Coordinate>, ys: List<Coordinate>, serials: List<Size> }

pub fn Fields.of(points: [Point]) -> Fields {
  Fields {
    xs: points.map(point => point.x),
    ys: points.map(point => point.y),
    serials: List.filled_by(points.size, i => i),
  }
}

pub fn Fields.residents(self) -> Residents { Residents { xs: @xs, ys: @ys, serials: @serials } }

// With a small spread, many points coincide, tie or lie exactly a radius apart.
pub fn scattered(seed: u32, count: Size, spread: Int) -> List<Point> {
  var rng = random.new(seed)
  List.filled_by(count, _ => Point {
    x: rng.between(-spread, spread),
    y: rng.between(-spread, spread),
  })
}

// A few camps, each of its own size and density, with strays between them.
pub fn camps(seed: u32, count: Size) -> List<Point> {
  var rng = random.new(seed)
  centers = List.filled_by(5, _ => (rng.between(-30, 30), rng.between(-30, 30), rng.between(0, 9)))
  List.filled_by(count, _ => {
    (x, y, spread) = centers.get(rng.below(6)) else (0, 0, 50)
    Point { x: x + rng.between(-spread, spread), y: y + rng.between(-spread, spread) }
  })
}
