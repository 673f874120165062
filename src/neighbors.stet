// Answers one question for many shelters of a cell together. With a high minimum, a cell can hold
// thousands of shelters and still not be crowded, and then they can't each be compared with every
// shelter around. These searches reorder the slices that they're given.
import ./bounds { Bounds, few, move_to_front }
import ./geometry { Point, Radius, are_close, squared_distance }
import ./place { Place }

pub data Query { point: Point, answer_at: Size }

// Sets the flag of each query that's close to at least `needed` of the others.
pub fn mark_crowded(
  edit queries: [Query],
  edit others: [Point],
  needed: Int,
  radius: Radius,
  edit flags: [Bool],
) {
  if queries.size <= few {
    for query in queries {
      found = others.count(other => are_close(query.point, other, radius))
      if found >= needed { flags[query.answer_at] = true }
    }

    return
  }

  box = Bounds.around(queries, query => query.point)
  possible = move_to_front(edit others, other => box.may_reach(other, radius))
  if possible < needed { return }
  unsure = move_to_front(edit others[..possible], other => not box.must_reach(other, radius))
  missing = needed - (possible - unsure)
  if missing <= 0 {
    for query in queries { flags[query.answer_at] = true }
    return
  }

  // Some of the others are unsure, so the box is more than a point, and neither half is empty.
  middle = move_to_front(edit queries, query => box.is_in_first_half(query.point))
  mark_crowded(edit queries[..middle], edit others[..unsure], missing, radius, edit flags)
  mark_crowded(edit queries[middle..], edit others[..unsure], missing, radius, edit flags)
}

pub data Core { point: Point, shelter: Size, settlement: Size }

// Makes each query an edge of its nearest core's settlement, if a core is within the radius.
pub fn place_edges(
  edit queries: [Query],
  edit cores: [Core],
  radius: Radius,
  edit places: [Place],
) {
  if queries.size <= few or cores.size <= few {
    for query in queries {
      if nearest_core(query.point, cores, radius) is some(core) {
        places[query.answer_at] = Place.edge(core.settlement)
      }
    }

    return
  }

  // No query is farther from `anchor` than the box's far corner is. A core can't win if it's beyond
  // that for the whole box, or if it's in the same place as the anchor and loses the tie.
  box = Bounds.around(queries, query => query.point)
  anchor = cores.min_by(core => (box.greatest_square(core.point), core.shelter))
    else panic("there are more than a few cores")
  if box.extent() == 0 {
    if are_close(box.low, anchor.point, radius) {
      for query in queries { places[query.answer_at] = Place.edge(anchor.settlement) }
    }

    return
  }

  limit = min(box.greatest_square(anchor.point), i128(radius) * radius)
  kept = move_to_front(edit cores, core => {
    box.least_square(core.point) <= limit and (core.point != anchor.point or core == anchor)
  })

  middle = move_to_front(edit queries, query => box.is_in_first_half(query.point))
  place_edges(edit queries[..middle], edit cores[..kept], radius, edit places)
  place_edges(edit queries[middle..], edit cores[..kept], radius, edit places)
}

pub fn nearest_core(point: Point, cores: [Core], radius: Radius) -> Core? {
  // A shelter is never left isolated beside a core, or given to one that's out of range.
  claim (result is none) == cores.all(core => not are_close(point, core.point, radius))
  claim if result is some(chosen) { cores.has(chosen) and are_close(point, chosen.point, radius) }

  // No other core is nearer, or as near and earlier.
  claim if result is some(chosen) {
    every core in cores { not is_preferred(point, core, chosen) }
  }

  nearest = try cores.min_by(core => (squared_distance(point, core.point), core.shelter))
  if are_close(point, nearest.point, radius) { nearest } else { none }
}

spec fn is_preferred(point: Point, a: Core, b: Core) -> Bool {
  (to_a, to_b) = (squared_distance(point, a.point), squared_distance(point, b.point))
  to_a < to_b or (to_a == to_b and a.shelter < b.shelter)
}
