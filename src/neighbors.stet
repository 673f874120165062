// Answers one question for many shelters of a cell together. With a high minimum, a cell can hold
// thousands of shelters and still not be crowded, and then they can't each be compared with every
// shelter around. These searches reorder the slices that they're given.
part proofs/neighbors

import ./bounds { Bounds, distances_are_bounded, few, move_to_front }
import ./geometry { Point, Radius, are_close, squared_distance }
import ./place { Place }

pub data Query { point: Point, answer_at: Size }

// Sets the flag of each query that's close to at least `needed` of the others.
pub fn mark_crowded(
  edit queries: [Query],
  edit others: [Point],
  needed: Int,
  radius: Radius,
  edit flags: [Bool],
) {
  claim is_permutation(queries, old queries) and is_permutation(others, old others)
  claim every at, flag in flags {
    flag == (old flags[at] or is_crowded_at(at, old queries, old others, needed, radius))
  }

  if queries.size <= few {
    for i, query in queries {
      invariant every at, flag in flags {
        flag == (old flags[at] or is_crowded_at(at, queries[..i], others, needed, radius))
      }

      found = others.count(other => are_close(query.point, other, radius))
      prove found == count_close(query.point, others, radius)
      if found >= needed { flags[query.answer_at] = true }
    }

    return
  }

  box = Bounds.around(queries, query => query.point)
  possible = move_to_front(edit others, other => box.may_reach(other, radius))
  prove every query in queries {
    count_close(query.point, old others, radius)
      == count_close(query.point, others[..possible], radius)
  } by {
    far_ones_add_nothing(query.point, old others, others, possible, radius)
  }

  if possible < needed { return }
  spec nearby = others[..possible]
  unsure = move_to_front(edit others[..possible], other => not box.must_reach(other, radius))
  prove every query in queries {
    count_close(query.point, old others, radius)
      == count_close(query.point, others[..unsure], radius) + possible - unsure
  } by {
    close_ones_all_count(query.point, nearby, others[..possible], unsure, radius)
  }

  missing = needed - (possible - unsure)
  if missing <= 0 {
    for i, query in queries {
      invariant every at, flag in flags {
        flag == (old flags[at] or is_crowded_at(at, queries[..i], old others, needed, radius))
      }

      flags[query.answer_at] = true
    }

    return
  }

  // Some of the others are unsure, so the box is more than a point, and neither half is empty.
  middle = move_to_front(edit queries, query => box.is_in_first_half(query.point))
  spec halves = queries
  spec first_others = others[..unsure]
  mark_crowded(edit queries[..middle], edit others[..unsure], missing, radius, edit flags)
  prove every at in 0..flags.size {
    is_crowded_at(at, old queries, old others, needed, radius)
      == (is_crowded_at(at, halves[..middle], first_others, missing, radius)
        or is_crowded_at(at, halves[middle..], others[..unsure], missing, radius))
  } by {
    halves_decide(
      at,
      old queries,
      halves,
      middle,
      old others,
      first_others,
      others[..unsure],
      needed,
      missing,
      radius,
    )
  }

  mark_crowded(edit queries[middle..], edit others[..unsure], missing, radius, edit flags)
}

pub spec fn count_close(point: Point, others: [Point], radius: Radius) -> Int {
  claim 0 <= result <= others.size

  others.count(other => are_close(point, other, radius))
}

pub spec fn is_crowded_at(
  at: Int,
  queries: [Query],
  others: [Point],
  needed: Int,
  radius: Radius,
) -> Bool {
  any query in queries {
    query.answer_at == at and count_close(query.point, others, radius) >= needed
  }
}

pub data Core { point: Point, serial: Size, group: Size }

// Makes each query an edge of its nearest core's group, if a core is within the radius.
pub fn place_edges(
  edit queries: [Query],
  edit cores: [Core],
  radius: Radius,
  edit places: [Place],
) {
  proved require queries.all_distinct(query => query.answer_at)
  claim is_permutation(queries, old queries) and is_permutation(cores, old cores)
  claim are_placed(old queries, old cores, radius, old places, places)

  if queries.size <= few or cores.size <= few {
    for i, query in queries {
      invariant are_placed(queries[..i], cores, radius, old places, places)

      if nearest_core(query.point, cores, radius) is some(core) {
        places[query.answer_at] = Place.edge(core.group)
      }
    }

    return
  }

  // No query is farther from `anchor` than the box's far corner is. A core can't win if it's beyond
  // that for the whole box, or if it's in the same place as the anchor and loses the tie.
  box = Bounds.around(queries, query => query.point)
  anchor = cores.min_by(core => (box.greatest_square(core.point), core.serial))
    else panic("there are more than a few cores")
  if box.extent() == 0 {
    proof anchor_is_nearest(anchor, cores, box, radius)
    if are_close(box.low, anchor.point, radius) {
      for query in queries { places[query.answer_at] = Place.edge(anchor.group) }
    }

    return
  }

  limit = min(box.greatest_square(anchor.point), i128(radius) * radius)
  kept = move_to_front(edit cores, core => {
    box.least_square(core.point) <= limit and (core.point != anchor.point or core == anchor)
  })

  prove every query in queries { are_enough(query.point, cores[..kept], old cores, radius) } by {
    kept_cores_are_enough(query.point, box, anchor, old cores, cores, kept, radius)
  }

  middle = move_to_front(edit queries, query => box.is_in_first_half(query.point))
  spec halves = queries
  spec first_cores = cores[..kept]
  place_edges(edit queries[..middle], edit cores[..kept], radius, edit places)
  proof fewer_cores_place_alike(
    halves[..middle],
    first_cores,
    first_cores,
    old cores,
    radius,
    old places,
    places,
  )
  spec second_cores = cores[..kept]
  spec between = places
  place_edges(edit queries[middle..], edit cores[..kept], radius, edit places)
  proof fewer_cores_place_alike(
    halves[middle..],
    second_cores,
    first_cores,
    old cores,
    radius,
    between,
    places,
  )
  proof halves_are_placed(
    old queries,
    halves,
    middle,
    old cores,
    radius,
    old places,
    between,
    places,
  )
}

// Whether each query's place was set by the rule, and the others were left alone.
pub spec fn are_placed(
  queries: [Query],
  cores: [Core],
  radius: Radius,
  before: [Place],
  after: [Place],
) -> Bool {
  after.size == before.size
    and (every query in queries {
      at = query.answer_at
      at >= after.size or is_placed(query.point, cores, radius, before[at], after[at])
    })
    and every at, place in after {
      place == before[at] or any query in queries { query.answer_at == at }
    }
}

pub spec fn is_placed(
  point: Point,
  cores: [Core],
  radius: Radius,
  before: Place,
  after: Place,
) -> Bool {
  if any core in cores { are_close(point, core.point, radius) } {
    any core in cores {
      is_nearest(point, core, cores, radius) and after.code == 2 * core.group
    }
  } else {
    after == before
  }
}

pub spec fn is_nearest(point: Point, chosen: Core, cores: [Core], radius: Radius) -> Bool {
  are_close(point, chosen.point, radius)
    and every core in cores { not is_preferred(point, core, chosen) }
}

pub fn nearest_core(point: Point, cores: [Core], radius: Radius) -> Core? {
  // A shelter is never left isolated beside a core, or given to one that's out of range.
  claim (result is none) == cores.all(core => not are_close(point, core.point, radius))
  claim if result is some(chosen) { cores.has(chosen) and are_close(point, chosen.point, radius) }

  // No other core is nearer, or as near and earlier.
  claim if result is some(chosen) {
    every core in cores { not is_preferred(point, core, chosen) }
  }

  nearest = try cores.min_by(core => (squared_distance(point, core.point), core.serial))
  if are_close(point, nearest.point, radius) { nearest } else { none }
}

pub spec fn is_preferred(point: Point, a: Core, b: Core) -> Bool {
  (to_a, to_b) = (squared_distance(point, a.point), squared_distance(point, b.point))
  to_a < to_b or (to_a == to_b and a.serial < b.serial)
}

// This is why shuffling the input can't move an edge.
pub proof fn order_of_cores_is_ignored(point: Point, a: [Core], b: [Core], radius: Radius) {
  require is_permutation(a, b), a.all_distinct(core => core.serial)
  claim nearest_core(point, a, radius) == nearest_core(point, b, radius)
}
