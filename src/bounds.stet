// Boxes around groups of points, for searches that settle a whole group at once or else halve it.
// Each level of such a search halves a side of a box, so it's fewer than 200 levels deep.
import ./geometry { Point, Radius, are_close, squared_distance, squares_grow }

// Groups of up to this size are compared pair by pair.
pub const few = 16

pub data Bounds { low: Point, high: Point }

pub spec fn Bounds.holds(self, point: Point) -> Bool {
  @low.x <= point.x <= @high.x and @low.y <= point.y <= @high.y
}

pub inline fn Bounds.around<T: Plain>(items: [T], point_of: pure fn(T) -> Point) -> Bounds {
  require items.size > 0
  claim every item in items { result.holds(point_of(item)) }

  var low = point_of(items[0]), high = low
  for item in items {
    point = point_of(item)
    low = Point { x: min(low.x, point.x), y: min(low.y, point.y) }
    high = Point { x: max(high.x, point.x), y: max(high.y, point.y) }
  }

  Bounds { low, high }
}

inline fn Bounds.nearest_to(self, point: Point) -> Point {
  Point { x: min(max(point.x, @low.x), @high.x), y: min(max(point.y, @low.y), @high.y) }
}

inline fn Bounds.farthest_from(self, point: Point) -> Point {
  Point {
    x: if 2 * point.x <= @low.x + @high.x { @high.x } else { @low.x },
    y: if 2 * point.y <= @low.y + @high.y { @high.y } else { @low.y },
  }
}

// These are the least and the greatest squared distance from anywhere in the box to the point.
pub inline fn Bounds.least_square(self, point: Point) -> i128 {
  squared_distance(@nearest_to(point), point)
}

pub inline fn Bounds.greatest_square(self, point: Point) -> i128 {
  squared_distance(@farthest_from(point), point)
}

// This is why a search can settle a whole box by looking at two of its points.
pub proof fn distances_are_bounded(box: Bounds, inside: Point, point: Point) {
  require box.holds(inside)
  claim box.least_square(point) <= squared_distance(inside, point) <= box.greatest_square(point)

  (nearest, farthest) = (box.nearest_to(point), box.farthest_from(point))
  squares_grow(nearest.x - point.x, (inside.x - point.x).abs())
  squares_grow(nearest.y - point.y, (inside.y - point.y).abs())
  squares_grow(inside.x - point.x, (farthest.x - point.x).abs())
  squares_grow(inside.y - point.y, (farthest.y - point.y).abs())
}

// If this is true, everything in the box is close to the point.
pub inline fn Bounds.must_reach(self, point: Point, radius: Radius) -> Bool {
  claim every inside: Point {
    if result and @holds(inside) { are_close(inside, point, radius) }
  }

  are_close(@farthest_from(point), point, radius)
}

// If this is false, nothing in the box is close to the point.
pub inline fn Bounds.may_reach(self, point: Point, radius: Radius) -> Bool {
  claim every inside: Point {
    if not result and @holds(inside) { not are_close(inside, point, radius) }
  }

  are_close(@nearest_to(point), point, radius)
}

pub inline fn Bounds.extent(self) -> Int { max(@high.x - @low.x, @high.y - @low.y) }

// Divides the box across its longer side.
pub inline fn Bounds.is_in_first_half(self, point: Point) -> Bool {
  if @high.x - @low.x >= @high.y - @low.y {
    2 * point.x <= @low.x + @high.x
  } else {
    2 * point.y <= @low.y + @high.y
  }
}

// Returns how many items passed the test.
pub inline fn move_to_front<T: Plain>(edit items: [T], passes: pure fn(T) -> Bool) -> Int {
  claim is_permutation(items, old items) and 0 <= result <= items.size
  claim every i, item in items { passes(item) == (i < result) }

  var count = 0
  for i in 0..items.size {
    invariant is_permutation(items, old items) and 0 <= count <= i

    if passes(items[i]) {
      items.swap(count, i)
      count += 1
    }
  }

  count
}
