// Keeps a point and a number in 12 bytes, if they're near an origin. Whoever stores them keeps the
// rest at full width, so this is no limit on the input.
import ./geometry { Point, max_millimeters }

// Shelters are kept in pages of this many. Since those are all one size, the memory that one step
// frees is used again by the next.
pub const page_size = 128

const range = 1 << 32

type LowCoordinate = Int where -max_millimeters <= it <= max_millimeters - range
type LowTag = Int where 0 <= it <= (1 << 56) - range

// The least x, y and tag that can be packed. Points are in a square about 4,000 km across.
pub data Origin { x: LowCoordinate, y: LowCoordinate, tag: LowTag = 0 }

// Centers it on the median, so that a stray row doesn't leave all the others out of range.
pub fn Origin.among(points: [Point], tag: Size) -> Origin {
  Origin {
    x: low_coordinate(points.map(point => point.x)),
    y: low_coordinate(points.map(point => point.y)),
    tag: (tag - range / 2).clamp(0, (1 << 56) - range),
  }
}

fn low_coordinate(values: [Int]) -> LowCoordinate {
  median = values.sorted().get(values.size / 2) else 0
  (median - range / 2).clamp(-max_millimeters, max_millimeters - range)
}

// The position has x in its low half, and y in its high half.
pub data Packed { position: u64, tag: u32 }

pub inline fn Origin.can_pack(self, point: Point, tag: Size) -> Bool {
  ((point.x - @x) | (point.y - @y) | (tag - @tag)) >> 32 == 0
}

// The result means nothing unless `can_pack` is true.
pub inline fn Origin.pack(self, point: Point, tag: Size) -> Packed {
  claim if @can_pack(point, tag) {
    @point_of(result.position) == point and @tag_of(result.tag) == tag
  }

  position = u64(u32.wrap(point.x - @x)) | (u64(u32.wrap(point.y - @y)) << 32)
  Packed { position, tag: u32.wrap(tag - @tag) }
}

pub inline fn Origin.point_of(self, position: u64) -> Point {
  Point { x: @x + Int(position & 0xffff_ffff), y: @y + Int(position >> 32) }
}

pub inline fn Origin.tag_of(self, tag: u32) -> Size { @tag + Int(tag) }

pub data Page {
  positions: [u64; page_size] = [0; page_size],
  tags: [u32; page_size] = [0; page_size],
}

pub inline fn Page.set(edit self, i: Int, packed: Packed) {
  require 0 <= i < page_size

  (@positions[i], @tags[i]) = (packed.position, packed.tag)
}

pub inline fn Page.get(self, i: Int) -> Packed {
  require 0 <= i < page_size

  Packed { position: @positions[i], tag: @tags[i] }
}

pub inline fn Page.prefetch_tags(self) {
  for i in 0..page_size by 16 { @tags.prefetch(i) }
}

pub inline fn Page.prefetch(self, start: Int, end: Int) {
  for i in (start & ~7)..end by 8 {
    @positions.prefetch(i)
    @tags.prefetch(i)
  }
}
