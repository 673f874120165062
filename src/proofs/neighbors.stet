// Why the searches may drop some of the shelters around a box, and may halve it.
part of neighbors

proof fn far_ones_add_nothing(
  point: Point,
  all: [Point],
  sorted: [Point],
  end: Int,
  radius: Radius,
) {
  require is_permutation(sorted, all), 0 <= end <= sorted.size
  require every other in sorted[end..] { not are_close(point, other, radius) }
  claim count_close(point, all, radius) == count_close(point, sorted[..end], radius)
}

proof fn close_ones_all_count(
  point: Point,
  all: [Point],
  sorted: [Point],
  end: Int,
  radius: Radius,
) {
  require is_permutation(sorted, all), 0 <= end <= sorted.size
  require every other in sorted[end..] { are_close(point, other, radius) }
  claim count_close(point, all, radius)
    == count_close(point, sorted[..end], radius) + sorted.size - end
}

proof fn halves_decide(
  at: Int,
  queries: [Query],
  halves: [Query],
  middle: Int,
  others: [Point],
  first: [Point],
  second: [Point],
  needed: Int,
  missing: Int,
  radius: Radius,
) {
  require is_permutation(halves, queries), 0 <= middle <= halves.size, is_permutation(second, first)
  require every query in queries {
    count_close(query.point, others, radius) - needed
      == count_close(query.point, first, radius) - missing
  }

  claim is_crowded_at(at, queries, others, needed, radius)
    == (is_crowded_at(at, halves[..middle], first, missing, radius)
      or is_crowded_at(at, halves[middle..], second, missing, radius))
}

spec fn is_anchor(anchor: Core, cores: [Core], box: Bounds) -> Bool {
  cores.has(anchor) and every core in cores {
    (ours, theirs) = (box.greatest_square(anchor.point), box.greatest_square(core.point))
    ours < theirs or (ours == theirs and anchor.serial <= core.serial)
  }
}

proof fn anchor_is_nearest(anchor: Core, cores: [Core], box: Bounds, radius: Radius) {
  require is_anchor(anchor, cores, box), box.low == box.high
  claim if are_close(box.low, anchor.point, radius) {
    is_nearest(box.low, anchor, cores, radius)
  } else {
    every core in cores { not are_close(box.low, core.point, radius) }
  }
}

// Whether each core in range is matched or beaten by one of those that were kept.
spec fn are_enough(point: Point, kept: [Core], all: [Core], radius: Radius) -> Bool {
  (every core in kept { all.has(core) }) and every core in all {
    if are_close(point, core.point, radius) {
      any other in kept { not is_preferred(point, core, other) }
    }
  }
}

proof fn kept_cores_are_enough(
  point: Point,
  box: Bounds,
  anchor: Core,
  all: [Core],
  sorted: [Core],
  kept: Int,
  radius: Radius,
) {
  require box.holds(point),
    is_anchor(anchor, all, box),
    is_permutation(sorted, all),
    0 <= kept <= sorted.size
  require every i, core in sorted {
    (i < kept)
      == (box.least_square(core.point) <= min(box.greatest_square(anchor.point), radius * radius)
        and (core.point != anchor.point or core == anchor))
  }

  claim are_enough(point, sorted[..kept], all, radius)

  distances_are_bounded(box, point, anchor.point)
}

proof fn fewer_cores_place_alike(
  queries: [Query],
  used: [Core],
  kept: [Core],
  all: [Core],
  radius: Radius,
  before: [Place],
  after: [Place],
) {
  require are_placed(queries, used, radius, before, after), is_permutation(used, kept)
  require every query in queries { are_enough(query.point, kept, all, radius) }
  claim are_placed(queries, all, radius, before, after)

  prove every query in queries {
    if query.answer_at < after.size {
      is_placed(query.point, all, radius, before[query.answer_at], after[query.answer_at])
    }
  } by {
    fewer_cores_place_one_alike(
      query.point,
      used,
      all,
      radius,
      before[query.answer_at],
      after[query.answer_at],
    )
  }
}

proof fn fewer_cores_place_one_alike(
  point: Point,
  kept: [Core],
  all: [Core],
  radius: Radius,
  before: Place,
  after: Place,
) {
  require are_enough(point, kept, all, radius), is_placed(point, kept, radius, before, after)
  claim is_placed(point, all, radius, before, after)

  prove every core in kept {
    if is_nearest(point, core, kept, radius) { is_nearest(point, core, all, radius) }
  }
}

proof fn halves_are_placed(
  queries: [Query],
  halves: [Query],
  middle: Int,
  cores: [Core],
  radius: Radius,
  before: [Place],
  between: [Place],
  after: [Place],
) {
  require is_permutation(halves, queries),
    0 <= middle <= halves.size,
    halves.all_distinct(query => query.answer_at)
  require are_placed(halves[..middle], cores, radius, before, between)
  require are_placed(halves[middle..], cores, radius, between, after)
  claim are_placed(queries, cores, radius, before, after)
}
