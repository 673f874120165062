// Keeps a point and a number in 12 bytes, if they're near an origin. Whoever stores them keeps the
// rest at full width, so this is no limit on the input.
import ./geometry { Point }

// Shelters are kept in lists of this size. Since they're all alike, the memory of those that one
// step frees is used again by the next.
pub const page_size = 128

pub const half_range = 1 << 31

pub data Packed { x: u32 = 0, y: u32 = 0, tag: u32 = 0 }

// Points within about 2,000 km of the origin's can be packed.
pub data Origin { point: Point, tag: Size }

// Takes the median, so that a stray row doesn't leave all the others out of range.
pub fn Origin.among(points: [Point], tag: Size) -> Origin {
  if points.is_empty() { return Origin { point: Point { x: 0, y: 0 }, tag } }
  xs = points.map(point => point.x).sorted()
  ys = points.map(point => point.y).sorted()
  Origin { point: Point { x: xs[xs.size / 2], y: ys[ys.size / 2] }, tag }
}

pub inline fn Origin.pack(self, point: Point, tag: Size) -> Packed? {
  claim if result is some(packed) { @point_of(packed) == point and @tag_of(packed) == tag }

  x = point.x - @point.x + half_range
  y = point.y - @point.y + half_range
  offset = tag - @tag + half_range
  if u64.wrap(x | y | offset) >> 32 != 0 { return none }
  Packed { x: u32.wrap(x), y: u32.wrap(y), tag: u32.wrap(offset) }
}

pub inline fn Origin.point_of(self, packed: Packed) -> Point {
  Point { x: @point.x - half_range + Int(packed.x), y: @point.y - half_range + Int(packed.y) }
}

pub inline fn Origin.tag_of(self, packed: Packed) -> Size { @tag - half_range + Int(packed.tag) }
