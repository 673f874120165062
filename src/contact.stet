// Decides whether two groups of shelters touch, which they do if a shelter of one is close to a
// shelter of the other. Two crowded cells may have too many pairs to try them all.
import ./geometry { Point, Radius, are_close }
import ./grid { Spot }

// Groups of up to this size are compared pair by pair.
const few = 16

// Tries the first few of each group, and returns none if that doesn't settle it.
pub inline fn touch_at_a_glance(a: [Spot], b: [Spot], radius: Radius) -> Bool? {
  claim if result is some(answer) {
    answer == any p in a {
      any q in b { are_close(p.point, q.point, radius) }
    }
  }

  for p in a.first_items(few) {
    for q in b.first_items(few) {
      if are_close(p.point, q.point, radius) { return true }
    }
  }

  if a.size <= few and b.size <= few { false } else { none }
}

pub fn touch(a: [Spot], b: [Spot], radius: Radius) -> Bool {
  var ours = a.map(spot => spot.point), theirs = b.map(spot => spot.point)
  search(edit ours, edit theirs, radius)
}

// Drops the points that are too far from the other group's box, and then halves the larger box. It
// only reorders the slices. Each level halves a side of a box, so there are fewer than 200.
fn search(edit a: [Point], edit b: [Point], radius: Radius) -> Bool {
  if a.size <= few or b.size <= few { return a.any(p => b.any(q => are_close(p, q, radius))) }

  around_b = bounds_of(b)
  edit ours = a[..move_to_front(edit a, point => around_b.may_reach(point, radius))]
  if ours.is_empty() { return false }
  our_bounds = bounds_of(ours)
  edit theirs = b[..move_to_front(edit b, point => our_bounds.may_reach(point, radius))]
  if theirs.is_empty() { return false }
  their_bounds = bounds_of(theirs)

  // If ours are all in one place, then `may_reach` was exact.
  if our_bounds.extent() == 0 { return true }
  if has_wide_gap(ours, theirs, our_bounds.direction_to(their_bounds), radius) { return false }
  if our_bounds.extent() >= their_bounds.extent() {
    search_halves(edit ours, our_bounds, edit theirs, radius)
  } else {
    search_halves(edit theirs, their_bounds, edit ours, radius)
  }
}

fn search_halves(edit a: [Point], bounds: Bounds, edit b: [Point], radius: Radius) -> Bool {
  middle = move_to_front(edit a, point => bounds.is_in_first_half(point))
  search(edit a[..middle], edit b, radius) or search(edit a[middle..], edit b, radius)
}

// Says whether all of `b` is more than the radius beyond all of `a`, measured along a direction.
// This separates two slanting rows, whose boxes are much closer than they are.
fn has_wide_gap(a: [Point], b: [Point], direction: Direction, radius: Radius) -> Bool {
  var last_of_a = direction.dot(a[0]), first_of_b = direction.dot(b[0])
  for point in a { last_of_a = max(last_of_a, direction.dot(point)) }
  for point in b { first_of_b = min(first_of_b, direction.dot(point)) }
  first_of_b - last_of_a > direction.length_rounded_up() * radius
}

// A direction is scaled down to this range, so that its squared length fits in an Int.
const max_step = 1 << 30

type Step = Int where -max_step <= it <= max_step
type Direction { x: Step, y: Step }

inline fn Direction.dot(self, point: Point) -> i128 { i128(@x) * point.x + i128(@y) * point.y }

fn Direction.length_rounded_up(self) -> i128 {
  claim result * result >= @x * @x + @y * @y

  (@x * @x + @y * @y).isqrt() + 1
}

// Returns how many points passed the test.
inline fn move_to_front(edit points: [Point], passes: fn(Point) -> Bool) -> Int {
  var count = 0
  for i in 0..points.size {
    if passes(points[i]) {
      points.swap(count, i)
      count += 1
    }
  }

  count
}

type Bounds { low: Point, high: Point }

spec fn Bounds.holds(self, point: Point) -> Bool {
  @low.x <= point.x <= @high.x and @low.y <= point.y <= @high.y
}

fn bounds_of(points: [Point]) -> Bounds {
  require points.size > 0
  claim every point in points { result.holds(point) }

  var low = points[0], high = points[0]
  for point in points {
    low = Point { x: min(low.x, point.x), y: min(low.y, point.y) }
    high = Point { x: max(high.x, point.x), y: max(high.y, point.y) }
  }

  Bounds { low, high }
}

inline fn Bounds.may_reach(self, point: Point, radius: Radius) -> Bool {
  nearest = Point { x: min(max(point.x, @low.x), @high.x), y: min(max(point.y, @low.y), @high.y) }
  are_close(nearest, point, radius)
}

inline fn Bounds.extent(self) -> Int { max(@high.x - @low.x, @high.y - @low.y) }

// Points roughly from this box's center to the other's.
inline fn Bounds.direction_to(self, other: Bounds) -> Direction {
  x = other.low.x + other.high.x - @low.x - @high.x
  y = other.low.y + other.high.y - @low.y - @high.y
  scale = max(x.abs(), y.abs()) / max_step + 1
  Direction { x: x / scale, y: y / scale }
}

// Divides the box across its longer side.
inline fn Bounds.is_in_first_half(self, point: Point) -> Bool {
  if @high.x - @low.x >= @high.y - @low.y {
    2 * point.x <= @low.x + @high.x
  } else {
    2 * point.y <= @low.y + @high.y
  }
}
