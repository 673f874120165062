// Decides whether two groups of shelters touch, which they do if a shelter of one is close to a
// shelter of the other. Two crowded cells may have too many pairs to try them all.
part proofs/contact

import ./bounds { Bounds, few, move_to_front }
import ./geometry { Point, Radius, are_close }

pub spec fn are_touching(a: [Point], b: [Point], radius: Radius) -> Bool {
  any p in a {
    any q in b { are_close(p, q, radius) }
  }
}

pub fn touch(take a: List<Point>, take b: List<Point>, radius: Radius) -> Bool {
  claim result == are_touching(old a, old b, radius)

  var ours = a, theirs = b
  search(edit ours, edit theirs, radius)
}

// Drops the points that are too far from the other group, and then halves the larger box. It
// only reorders the slices.
fn search(edit a: [Point], edit b: [Point], radius: Radius) -> Bool {
  claim is_permutation(a, old a) and is_permutation(b, old b)
  claim result == are_touching(old a, old b, radius)

  if a.size <= few or b.size <= few { return a.any(p => b.any(q => are_close(p, q, radius))) }

  edit ours = a[..keep_near(edit a, b, radius)]
  if ours.is_empty() { return false }
  edit theirs = b[..keep_near(edit b, ours, radius)]
  if theirs.is_empty() { return false }
  search_fronts(edit ours, edit theirs, radius)
}

fn search_fronts(edit a: [Point], edit b: [Point], radius: Radius) -> Bool {
  claim is_permutation(a, old a) and is_permutation(b, old b)
  claim result == are_touching(old a, old b, radius)

  (our_bounds, their_bounds) = (Bounds.around(a, point => point), Bounds.around(b, point => point))
  if our_bounds.extent() == 0 { return b.any(point => are_close(a[0], point, radius)) }

  forward = direction_between(our_bounds, their_bounds)
  backward = Direction { x: -forward.x, y: -forward.y }
  edit our_front = a[..keep_front(edit a, b, forward, radius)]
  if our_front.is_empty() { return false }
  edit their_front = b[..keep_front(edit b, our_front, backward, radius)]
  if our_bounds.extent() >= their_bounds.extent() {
    search_halves(edit our_front, our_bounds, edit their_front, radius)
  } else {
    search_halves(edit their_front, their_bounds, edit our_front, radius)
  }
}

fn search_halves(edit a: [Point], box: Bounds, edit b: [Point], radius: Radius) -> Bool {
  claim is_permutation(a, old a) and is_permutation(b, old b)
  claim result == are_touching(old a, old b, radius)

  middle = move_to_front(edit a, point => box.is_in_first_half(point))
  search(edit a[..middle], edit b, radius) or search(edit a[middle..], edit b, radius)
}

// Drops the points of `a` that are too far from the box around `b`, and returns how many are left.
fn keep_near(edit a: [Point], b: [Point], radius: Radius) -> Int {
  claim is_kept(a, result, old a, b, radius)

  box = Bounds.around(b, point => point)
  kept = move_to_front(edit a, point => box.may_reach(point, radius))
  kept
}

// Drops the points of `a` that are more than the radius behind all of `b`, measured along a
// direction, and returns how many are left. This separates slanting or curved rows, whose boxes are
// much closer than they are.
fn keep_front(edit a: [Point], b: [Point], direction: Direction, radius: Radius) -> Int {
  claim is_kept(a, result, old a, b, radius)

  var first_of_b = direction.dot(b[0])
  for i, point in b {
    invariant every earlier in b[..i] { first_of_b <= direction.dot(earlier) }

    first_of_b = min(first_of_b, direction.dot(point))
  }

  cutoff = first_of_b - direction.length_rounded_up() * radius
  prove every p: Point {
    every q in b {
      if are_close(p, q, radius) { direction.dot(p) >= cutoff }
    }
  } by {
    close_points_are_close_along(direction, direction.length_rounded_up(), p, q, radius)
  }

  kept = move_to_front(edit a, point => direction.dot(point) >= cutoff)
  kept
}

// A direction is scaled down to this range, so that its squared length fits in an Int.
const max_step = 1 << 30

type Step = Int where -max_step <= it <= max_step
type Direction { x: Step, y: Step }

inline fn Direction.dot(self, point: Point) -> i128 { i128(@x) * point.x + i128(@y) * point.y }

fn Direction.length_rounded_up(self) -> i128 {
  claim result > 0 and result * result >= @x * @x + @y * @y

  (@x * @x + @y * @y).isqrt() + 1
}

// Points roughly from one box's center to the other's.
inline fn direction_between(a: Bounds, b: Bounds) -> Direction {
  x = b.low.x + b.high.x - a.low.x - a.high.x
  y = b.low.y + b.high.y - a.low.y - a.high.y
  scale = max(x.abs(), y.abs()) / max_step + 1
  Direction { x: x / scale, y: y / scale }
}
