// DBSCAN as NOTES.md words it, for claims to use. None of it is run.
import ./geometry { Point, Radius, are_close, squared_distance }
import ./neighbors { count_close }
import ./place { Place }

pub spec data Rules { points: List<Point>, radius: Radius, min_shelters: Int }

// A shelter counts as its own neighbor.
pub spec fn Rules.is_core(self, point: Point) -> Bool {
  @points.has(point) and count_close(point, @points, @radius) >= @min_shelters
}

// Whether shelter i, which has the serial serials[i], belongs in places[i].
pub spec fn Rules.are_kept(self, serials: [Size], places: [Place]) -> Bool {
  serials.size == @points.size
    and places.size == @points.size
    and (every i, point in @points { places[i].is_core() == @is_core(point) })
    and (every i, a in @points {
      every j, b in @points {
        if @is_core(a) and @is_core(b) { (places[i] == places[j]) == @are_chained(a, b) }
      }
    })
    and every i, point in @points {
      @is_core(point) or @is_edge_or_isolated(point, places[i], serials, places)
    }
}

pub spec fn Rules.is_edge_or_isolated(
  self,
  point: Point,
  place: Place,
  serials: [Size],
  places: [Place],
) -> Bool {
  require serials.size == @points.size, places.size == @points.size

  if any other in @points { @is_close_core(point, other) } {
    any j in 0..@points.size {
      @is_nearest(point, j, serials) and place.group() == places[j].group()
    }
  } else {
    place.is_isolated()
  }
}

pub spec fn Rules.is_close_core(self, point: Point, other: Point) -> Bool {
  @is_core(other) and are_close(point, other, @radius)
}

// Whether shelter j is a close core, and no other is nearer, or as near with a lower serial.
pub spec fn Rules.is_nearest(self, point: Point, j: Int, serials: [Size]) -> Bool {
  require serials.size == @points.size, 0 <= j < @points.size

  @is_close_core(point, @points[j]) and every k, other in @points {
    (ours, theirs) = (squared_distance(point, @points[j]), squared_distance(point, other))
    if @is_close_core(point, other) {
      ours < theirs or (ours == theirs and serials[j] <= serials[k])
    }
  }
}

// Whether a chain of cores joins two points, each within the radius of the next. That's so if
// there's no way to part them without parting two close cores.
pub spec fn Rules.are_chained(self, a: Point, b: Point) -> Bool {
  opaque

  every side: Side {
    if @is_closed(side) { side.points.has(a) == side.points.has(b) }
  }
}

spec data Side { points: List<Point> }

spec fn Rules.is_closed(self, side: Side) -> Bool {
  opaque

  every a: Point {
    every b: Point {
      if @is_core(a) and @is_core(b) and are_close(a, b, @radius) {
        side.points.has(a) == side.points.has(b)
      }
    }
  }
}

// Names a point's chain by the position of its first point.
pub spec fn Rules.chain_of(self, point: Point) -> Int {
  opaque

  @points.find_where(other => @are_chained(point, other)) else -1
}

pub proof fn close_cores_share_a_chain(rules: Rules, a: Point, b: Point) {
  require rules.is_core(a), rules.is_core(b), are_close(a, b, rules.radius)
  claim rules.chain_of(a) == rules.chain_of(b)

  prove rules.are_chained(a, b)
}

pub proof fn chains_are_named(rules: Rules, a: Point, b: Point) {
  require rules.points.has(a)
  claim (rules.chain_of(a) == rules.chain_of(b)) == rules.are_chained(a, b)
}

// Shuffling the shelters changes neither the cores nor the settlements.
pub proof fn order_is_ignored(rules: Rules, shuffled: Rules, a: Point, b: Point) {
  require is_permutation(shuffled.points, rules.points)
  require shuffled.radius == rules.radius, shuffled.min_shelters == rules.min_shelters
  claim shuffled.is_core(a) == rules.is_core(a)
  claim shuffled.are_chained(a, b) == rules.are_chained(a, b)

  prove every point: Point { shuffled.is_core(point) == rules.is_core(point) }
  prove every side: Side { shuffled.is_closed(side) == rules.is_closed(side) }
}

// If close cores always have the same place, then so do the two ends of a chain.
pub proof fn chains_stay_in_one_place(rules: Rules, places: [Place], i: Int, j: Int) {
  spec count = rules.points.size

  require places.size == count, 0 <= i < count, 0 <= j < count
  require rules.is_core(rules.points[j]), rules.are_chained(rules.points[i], rules.points[j])
  require every a in 0..count {
    every b in 0..count {
      if rules.is_core(rules.points[a]) and rules.is_close_core(rules.points[a], rules.points[b]) {
        places[a] == places[b]
      }
    }
  }

  claim places[i] == places[j]

  side = Side { points: points_in(rules.points, places, places[i], count) }
  prove every a in 0..count {
    if rules.is_core(rules.points[a]) {
      side.points.has(rules.points[a]) == (places[a] == places[i])
    }
  }

  prove rules.is_closed(side)
}

spec fn points_in(points: [Point], places: [Place], place: Place, end: Int) -> [Point] {
  require 0 <= end <= points.size, points.size == places.size
  claim every i in 0..end {
    if places[i] == place { result.has(points[i]) }
  }

  claim every point in result {
    any i in 0..end { points[i] == point and places[i] == place }
  }

  if end == 0 { return [] }
  earlier = points_in(points, places, place, end - 1)
  if places[end - 1] == place { earlier + [points[end - 1]] } else { earlier }
}
