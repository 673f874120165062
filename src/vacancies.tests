import random
import ./geometry { squared_distance }
import ./layouts

test "the tree finds what a look at every point would, as they fill up" (seed: u32, count: u8) {
  var rng = random.new(seed)
  spread = each(0, 4, 1000, 1_000_000_000_000)
  points = layouts.scattered(seed, 3 * Int(count), spread)
  var plain =
    List.filled_by(count, i => Vacancy { point: points[i], number: i, room: rng.below(7) })
  var shuffled = copy plain
  rng.shuffle(edit shuffled)
  var tree = Vacancies.of(shuffled)
  for from in points[count..] {
    (people, walk) = (rng.between(1, 5), rng.between(1, max(spread, 1)))
    expected = plain
      .filter(one => one.room >= people and squared_distance(one.point, from) <= i128(walk) * walk)
      .min_by(one => (squared_distance(one.point, from), one.number))
    found =
      tree.nearest(from, people, walk).map(slot => (tree.room_in(slot), tree.fill(slot, people)))
    expect found == expected.map(one => (one.room, one.number))
    if expected is some(one) { plain[one.number].room -= people }
  }

  // A branch that kept room which is gone would only make searches slow.
  root = tree.levels[tree.levels.size - 1][0]
  expect root.whole().room == (plain.map(one => one.room).max() else 0)
}

// The squares differ by a few parts in 10^23, and floats put many of them in the wrong order.
test "distances that floats can't tell apart are in order, and so is the walk" (seed: u32) {
  var rng = random.new(seed)
  walk = rng.between(100_000_000_000, max_millimeters - 1)
  (from, step) = (Point { x: 0, y: 0 }, each(1, 3000))
  var points = List.filled_by(100, i => Point { x: walk, y: step * (i - 50) })
  rng.shuffle(edit points)
  plain = List.filled_by(100, i => Vacancy { point: points[i], number: i, room: 1 })
  var tree = Vacancies.of(plain)
  for i, expected in plain.sorted_by(one => (one.point.y.abs(), one.number)) {
    expect (tree.nearest(from, 1, walk) is not none) == (i == 0)
    expect tree.fill(try tree.nearest(from, 1, walk + 1), 1) == expected.number
  }
}

test "with no points, there's no vacancy" {
  expect Vacancies.of([]).nearest(Point { x: 0, y: 0 }, 1, 1) is none
}
