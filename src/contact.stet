// Decides whether two groups of shelters touch, which they do if a shelter of one is close to a
// shelter of the other. Two crowded cells may have too many pairs to try them all.
import ./bounds { Bounds, few, move_to_front }
import ./geometry { Point, Radius, are_close }

pub fn touch(take a: List<Point>, take b: List<Point>, radius: Radius) -> Bool {
  var ours = a, theirs = b
  search(edit ours, edit theirs, radius)
}

// Drops the points that are too far from the other group, and then halves the larger box. It
// only reorders the slices.
fn search(edit a: [Point], edit b: [Point], radius: Radius) -> Bool {
  if a.size <= few or b.size <= few { return a.any(p => b.any(q => are_close(p, q, radius))) }

  around_b = Bounds.around(b, point => point)
  edit ours = a[..move_to_front(edit a, point => around_b.may_reach(point, radius))]
  if ours.is_empty() { return false }
  our_bounds = Bounds.around(ours, point => point)
  edit theirs = b[..move_to_front(edit b, point => our_bounds.may_reach(point, radius))]
  if theirs.is_empty() { return false }
  their_bounds = Bounds.around(theirs, point => point)

  // If ours are all in one place, then `may_reach` was exact.
  if our_bounds.extent() == 0 { return true }

  forward = direction_between(our_bounds, their_bounds)
  backward = Direction { x: -forward.x, y: -forward.y }
  edit our_front = ours[..keep_front(edit ours, theirs, forward, radius)]
  if our_front.is_empty() { return false }
  edit their_front = theirs[..keep_front(edit theirs, our_front, backward, radius)]
  if our_bounds.extent() >= their_bounds.extent() {
    search_halves(edit our_front, our_bounds, edit their_front, radius)
  } else {
    search_halves(edit their_front, their_bounds, edit our_front, radius)
  }
}

fn search_halves(edit a: [Point], box: Bounds, edit b: [Point], radius: Radius) -> Bool {
  middle = move_to_front(edit a, point => box.is_in_first_half(point))
  search(edit a[..middle], edit b, radius) or search(edit a[middle..], edit b, radius)
}

// Drops the points of `a` that are more than the radius behind all of `b`, measured along a
// direction, and returns how many are left. This separates slanting or curved rows, whose boxes are
// much closer than they are.
fn keep_front(edit a: [Point], b: [Point], direction: Direction, radius: Radius) -> Int {
  var first_of_b = direction.dot(b[0])
  for point in b { first_of_b = min(first_of_b, direction.dot(point)) }
  cutoff = first_of_b - direction.length_rounded_up() * radius
  move_to_front(edit a, point => direction.dot(point) >= cutoff)
}

// A direction is scaled down to this range, so that its squared length fits in an Int.
const max_step = 1 << 30

type Step = Int where -max_step <= it <= max_step
type Direction { x: Step, y: Step }

inline fn Direction.dot(self, point: Point) -> i128 { i128(@x) * point.x + i128(@y) * point.y }

fn Direction.length_rounded_up(self) -> i128 {
  claim result * result >= @x * @x + @y * @y

  (@x * @x + @y * @y).isqrt() + 1
}

// Points roughly from one box's center to the other's.
inline fn direction_between(a: Bounds, b: Bounds) -> Direction {
  x = b.low.x + b.high.x - a.low.x - a.high.x
  y = b.low.y + b.high.y - a.low.y - a.high.y
  scale = max(x.abs(), y.abs()) / max_step + 1
  Direction { x: x / scale, y: y / scale }
}
