// What's known of a strip's candidates at each stage.
part of candidates

pub spec fn is_strip(grid: Grid, shelters: Residents, strip: Run) -> Bool {
  grid.holds(shelters)
    and strip.start < strip.end <= min(shelters.count(), strip.start + spots_at_once)
}

// Whether the candidates have all the strip's neighbors, with their labels and their exact lanes.
pub spec fn Candidates.are_for(
  self,
  grid: Grid,
  shelters: Residents,
  labels: [Label],
  strip: Run,
) -> Bool {
  is_listed(grid, shelters, strip, @spots, @own_at)
    and are_copies(@labels, labels, @spots)
    and every k in 0..strip.size() {
      is_estimate(grid, shelters, strip.start + k, @spots, @lanes, k, true)
    }
}

// Whether the spots are in order and have all the strip's neighbors, with its own from `own_at`.
spec fn is_listed(grid: Grid, shelters: Residents, strip: Run, spots: [Int], own_at: Int) -> Bool {
  is_rising(spots)
    and 0 <= own_at <= spots.size - strip.size()
    and (every c, spot in spots {
      0 <= spot < shelters.count() and (c < own_at) == (spot < strip.start)
    })
    and (every c in own_at..own_at + strip.size() { spots[c] == strip.start + c - own_at })
    and every own in strip.start..strip.end {
      every other in 0..shelters.count() {
        if grid.are_neighbors(shelters, own, other) { spots.has(other) }
      }
    }
}

spec fn are_copies<T: Plain>(copies: [T], all: [T], spots: [Int]) -> Bool {
  spots.size <= copies.size
    and every c, spot in spots { 0 <= spot < all.size and identical(copies[c], all[spot]) }
}

spec fn lane_count(lanes: [u16], k: Int) -> Int { lanes.count(close => has_bit(close, k)) }

// Whether lane k is what the floats say, before `end`. If it's sure, no pair is between the limits.
spec fn is_rough(
  x: F32,
  y: F32,
  xs: [F32],
  ys: [F32],
  limits: Limits,
  lanes: [u16],
  end: Int,
  k: Int,
  is_sure: Bool,
) -> Bool {
  end <= min(min(xs.size, ys.size), lanes.size) and every c in 0..end {
    square = square_of(x - xs[c], y - ys[c])
    has_bit(lanes[c], k) == (square <= limits.maybe)
      and if is_sure and has_bit(lanes[c], k) { square <= limits.sure }
  }
}

// Whether lane k has every neighbor of its spot. If it's exact, it has nothing else.
spec fn is_estimate(
  grid: Grid,
  shelters: Residents,
  spot: Int,
  spots: [Int],
  lanes: [u16],
  k: Int,
  is_exact: Bool,
) -> Bool {
  spots.size <= lanes.size and every c, other in spots {
    if grid.are_neighbors(shelters, spot, other) {
      has_bit(lanes[c], k)
    } else {
      not (is_exact and has_bit(lanes[c], k))
    }
  }
}

// Whether the only change is that the lane has lost the far spots before `end`.
spec fn is_corrected(
  grid: Grid,
  shelters: Residents,
  spot: Int,
  spots: [Int],
  before: [u16],
  after: [u16],
  lane: Int,
  end: Int,
) -> Bool {
  after.size == before.size and end <= spots.size and every c in 0..after.size {
    every k in 0..spots_at_once {
      has_bit(after[c], k)
        == (has_bit(before[c], k)
          and not (k == lane and c < end and not grid.are_neighbors(shelters, spot, spots[c])))
    }
  }
}

proof fn count_of_earlier(start: Int, end: Int, limit: Int) {
  require start <= end
  decreases end - start
  claim range_list(start, end).count(spot => spot < limit) == max(min(limit, end) - start, 0)

  if start < end { count_of_earlier(start, end - 1, limit) }
}

proof fn near_spots_are_listed(
  grid: Grid,
  shelters: Residents,
  strip: Run,
  near: [Run; rows_near],
  spots: [Int],
  own_at: Int,
) {
  require is_strip(grid, shelters, strip), grid.are_near(shelters, near, strip)
  require spots == spots_in(near, rows_near), own_at == spots.count(spot => spot < strip.start)
  claim is_listed(grid, shelters, strip, spots, own_at)

  runs_are_listed(near, shelters.count(), rows_near)
  prove every own in strip.start..strip.end { spots.has(own) } by {
    prove grid.are_neighbors(shelters, own, own)
  }

  earlier_ones_come_first(spots, strip.start)
  a_range_is_in_one_piece(spots, own_at, strip.start, strip.size())
}

proof fn earlier_ones_come_first(spots: [Int], limit: Int) {
  require is_rising(spots)
  claim every c, spot in spots { (c < spots.count(other => other < limit)) == (spot < limit) }

  if spots.size > 0 { earlier_ones_come_first(spots[..spots.size - 1], limit) }
}

proof fn a_range_is_in_one_piece(spots: [Int], at: Int, start: Int, size: Int) {
  require is_rising(spots),
    size >= 0,
    0 <= at <= spots.size,
    every spot in start..start + size { spots.has(spot) }
  require every c, spot in spots { (c < at) == (spot < start) }
  decreases size
  claim at + size <= spots.size and every c in at..at + size { spots[c] == start + c - at }

  if size > 0 {
    a_range_is_in_one_piece(spots, at, start, size - 1)
    prove spots.has(start + size - 1)
    prove at + size <= spots.size and spots[at + size - 1] <= start + size - 1
    prove size == 1 or spots[at + size - 2] < spots[at + size - 1]
  }
}

proof fn rough_lanes_are_estimates(
  grid: Grid,
  shelters: Residents,
  spot: Int,
  spots: [Int],
  xs: [F32],
  ys: [F32],
  lanes: [u16],
  k: Int,
  is_sure: Bool,
) {
  require grid.holds(shelters),
    0 <= spot < shelters.count(),
    every other in spots { 0 <= other < shelters.count() }
  require are_copies(xs, grid.xs, spots),
    are_copies(ys, grid.ys, spots),
    spot < min(grid.xs.size, grid.ys.size)
  require is_rough(
    grid.xs[spot],
    grid.ys[spot],
    xs,
    ys,
    Limits { sure: grid.surely_close, maybe: grid.maybe_close },
    lanes,
    spots.size,
    k,
    is_sure,
  )
  claim is_estimate(grid, shelters, spot, spots, lanes, k, is_sure)

  prove every other in spots { grid.is_rough_enough(shelters, spot, other) } by {
    floats_are_safe(grid, shelters, spot, other)
  }
}

proof fn same_bits_count_alike(a: [u16], b: [u16], k: Int) {
  require a.size == b.size, every c in 0..a.size { has_bit(a[c], k) == has_bit(b[c], k) }
  claim lane_count(a, k) == lane_count(b, k)

  if a.size > 0 { same_bits_count_alike(a[..a.size - 1], b[..b.size - 1], k) }
}

proof fn exact_lanes_count_neighbors(
  grid: Grid,
  shelters: Residents,
  spot: Int,
  spots: [Int],
  lanes: [u16],
  k: Int,
) {
  require grid.holds(shelters), 0 <= spot < shelters.count(), is_rising(spots)
  require every other in 0..shelters.count() {
    if grid.are_neighbors(shelters, spot, other) { spots.has(other) }
  }

  require is_estimate(grid, shelters, spot, spots, lanes, k, true)
  claim lane_count(lanes[..spots.size], k)
    == count_close(grid.point_of(shelters, spot), shelters.points(), grid.radius)

  prove every end in 0..spots.size + 1 {
    lane_count(lanes[..end], k) == grid.neighbors_among(shelters, spot, spots[..end])
  }

  all_neighbors_are_counted(grid, shelters, spot, spots)
}
