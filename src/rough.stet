// Distances in floats, which settle nearly every pair. Those that come out too near the radius have
// to be measured again exactly.
part proofs/rough

import ./geometry { Point, Radius, are_close, max_millimeters, squares_grow }
import ./row_masks { spots_at_once }
import ./tiling { Corner, max_extent }

// A position in a tile is at most 512 radii from its corner, so as an F32 it's off by at most 2^-15
// of the radius. A distance is off by less than three times that, and less than this.
const slack = 1.0 / 8192.0

// A pair whose rough square is at most this is close.
pub fn surely_close(radius: Radius) -> F32 {
  limit = F64(radius) * (1.0 - slack)
  F32(limit * limit)
}

// A pair whose rough square is more than this isn't close.
pub fn maybe_close(radius: Radius) -> F32 {
  limit = F64(radius) * (1.0 + slack)
  F32(limit * limit)
}

pub inline fn square_of(dx: F32, dy: F32) -> F32 { dx.mul_add(dx, dy * dy) }

pub type Row = [F32; spots_at_once]

pub inline fn squared_distances(xs: Row, ys: Row, x: F32, y: F32) -> Row {
  claim every k in 0..spots_at_once { identical(result[k], square_of(xs[k] - x, ys[k] - y)) }

  var squares: Row = [0.0; spots_at_once]
  for k in 0..spots_at_once { squares[k] = square_of(xs[k] - x, ys[k] - y) }
  squares
}

pub spec fn is_in_range(point: Point, corner: Corner, radius: Radius) -> Bool {
  0 <= point.x - corner.x <= max_extent * radius and 0 <= point.y - corner.y <= max_extent * radius
}

// The floats never call a pair close when it isn't, or far when it's close.
pub proof fn limits_are_safe(a: Point, b: Point, corner: Corner, radius: Radius) {
  require is_in_range(a, corner, radius), is_in_range(b, corner, radius)

  spec dx = F32(a.x - corner.x) - F32(b.x - corner.x)
  spec dy = F32(a.y - corner.y) - F32(b.y - corner.y)
  claim if are_close(a, b, radius) {
    square_of(dx, dy) <= maybe_close(radius)
  } else {
    square_of(dx, dy) > surely_close(radius)
  }

  claim surely_close(radius) <= maybe_close(radius)

  offsets_are_safe(a.x - corner.x, a.y - corner.y, b.x - corner.x, b.y - corner.y, radius)
}
