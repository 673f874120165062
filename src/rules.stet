// DBSCAN as NOTES.md words it, for claims to use. None of it is run.
import ./geometry { Point, Radius, are_close }
import ./neighbors { count_close }

pub spec data Rules { points: List<Point>, radius: Radius, min_shelters: Int }

// A shelter counts as its own neighbor.
pub spec fn Rules.is_core(self, point: Point) -> Bool {
  @points.has(point) and count_close(point, @points, @radius) >= @min_shelters
}

// Whether a chain of cores joins two points, each within the radius of the next. That's so if
// there's no way to part them without parting two close cores.
pub spec fn Rules.are_chained(self, a: Point, b: Point) -> Bool {
  opaque

  every side: List<Point> {
    if @is_closed(side) { side.has(a) == side.has(b) }
  }
}

spec fn Rules.is_closed(self, side: [Point]) -> Bool {
  opaque

  every a: Point {
    every b: Point {
      if @is_core(a) and @is_core(b) and are_close(a, b, @radius) { side.has(a) == side.has(b) }
    }
  }
}

// Names a point's chain by the position of its first point.
pub spec fn Rules.chain_of(self, point: Point) -> Int {
  opaque

  @points.find_where(other => @are_chained(point, other)) else -1
}

pub proof fn close_cores_share_a_chain(rules: Rules, a: Point, b: Point) {
  require rules.is_core(a), rules.is_core(b), are_close(a, b, rules.radius)
  claim rules.chain_of(a) == rules.chain_of(b)

  prove rules.are_chained(a, b)

  chains_are_named(rules, a, b)
}

pub proof fn chains_are_named(rules: Rules, a: Point, b: Point) {
  require rules.points.has(a)
  claim (rules.chain_of(a) == rules.chain_of(b)) == rules.are_chained(a, b)

  prove rules.are_chained(a, a)
  prove every other in rules.points {
    if rules.are_chained(a, b) {
      rules.are_chained(a, other) == rules.are_chained(b, other)
    } else {
      not (rules.are_chained(a, other) and rules.are_chained(b, other))
    }
  }
}

// Shuffling the shelters changes neither the cores nor the settlements.
pub proof fn order_is_ignored(rules: Rules, shuffled: Rules, a: Point, b: Point) {
  require is_permutation(shuffled.points, rules.points)
  require shuffled.radius == rules.radius, shuffled.min_shelters == rules.min_shelters
  claim shuffled.is_core(a) == rules.is_core(a)
  claim shuffled.are_chained(a, b) == rules.are_chained(a, b)

  prove every point: Point { shuffled.is_core(point) == rules.is_core(point) }
  prove every side: List<Point> { shuffled.is_closed(side) == rules.is_closed(side) }
}
