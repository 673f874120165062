import random
import ./layouts

test "it finds what a look at every point would, as they fill up" (seed: u32, count: u8) {
  var rng = random.new(seed)
  spread = each(0, 4, 1000, 1_000_000_000_000)
  points = layouts.scattered(seed, 3 * Int(count), spread)
  var plain =
    List.filled_by(count, i => Vacancy { point: points[i], number: i, room: rng.below(7) })
  var shuffled = copy plain
  rng.shuffle(edit shuffled)
  var tree = Vacancies.of(shuffled)
  for from in points[count..] {
    (people, walk) = (rng.between(1, 5), rng.between(1, max(spread, 1)))
    expected = plain
      .filter(one => one.room >= people and squared_distance(one.point, from) <= i128(walk) * walk)
      .min_by(one => (squared_distance(one.point, from), one.number))
    found = tree.nearest(from, people, walk)
    expect found.map(slot => tree.get(slot)) == expected
    if found is some(slot) {
      plain[tree.get(slot).number].room -= people
      tree.fill(slot, people)
    }
  }

  // A node that kept room which is gone would only make searches slow.
  expect tree.nodes[1].room == (plain.map(one => one.room).max() else 0)
}

test "with no points, there's no vacancy" {
  expect Vacancies.of([]).nearest(Point { x: 0, y: 0 }, 1, 1) is none
}
