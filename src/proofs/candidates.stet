// What's known of a strip's candidates at each stage.
part of candidates

pub spec fn is_strip(grid: CellGrid, shelters: Residents, strip: Run) -> Bool {
  grid.holds(shelters)
    and strip.start < strip.end <= min(shelters.count(), strip.start + spots_at_once)
}

// Whether the candidates have all the strip's neighbors, with their labels and their exact lanes.
pub spec fn Candidates.are_for(
  self,
  grid: CellGrid,
  shelters: Residents,
  labels: [Label],
  strip: Run,
) -> Bool {
  opaque

  strip.start < strip.end
    and is_listed(grid, shelters, strip, @spots, @own_at)
    and are_copies(@labels, labels, @spots)
    and every k in 0..strip.size() {
      is_estimate(grid, shelters, strip.start + k, @spots, @lanes, k, true)
    }
}

// Whether the spots are in order and have all the strip's neighbors, with its own from `own_at`.
spec fn is_listed(
  grid: CellGrid,
  shelters: Residents,
  strip: Run,
  spots: [Int],
  own_at: Int,
) -> Bool {
  is_rising(spots)
    and 0 <= own_at <= spots.size - strip.size()
    and (every c, spot in spots {
      0 <= spot < shelters.count() and (c < own_at) == (spot < strip.start)
    })
    and (every c in own_at..own_at + strip.size() { spots[c] == strip.start + c - own_at })
    and every own in strip.start..strip.end {
      every other in 0..shelters.count() {
        if grid.are_neighbors(shelters, own, other) { spots.has(other) }
      }
    }
}

spec fn are_copies<T: Plain>(copies: [T], all: [T], spots: [Int]) -> Bool {
  spots.size <= copies.size
    and every c, spot in spots { 0 <= spot < all.size and identical(copies[c], all[spot]) }
}

spec fn lane_count(lanes: [u16], k: Int) -> Int { lanes.count(close => has_bit(close, k)) }

// Whether lane k is what the floats say, before `end`. If it's sure, no pair is between the limits.
spec fn is_rough(
  x: F32,
  y: F32,
  xs: [F32],
  ys: [F32],
  limits: Limits,
  lanes: [u16],
  end: Int,
  k: Int,
  is_sure: Bool,
) -> Bool {
  end <= min(min(xs.size, ys.size), lanes.size) and every c in 0..end {
    square = square_of(x - xs[c], y - ys[c])
    has_bit(lanes[c], k) == (square <= limits.maybe)
      and if is_sure and has_bit(lanes[c], k) { square <= limits.sure }
  }
}

// Whether lane k has every neighbor of its spot. If it's exact, it has nothing else.
spec fn is_estimate(
  grid: CellGrid,
  shelters: Residents,
  spot: Int,
  spots: [Int],
  lanes: [u16],
  k: Int,
  is_exact: Bool,
) -> Bool {
  spots.size <= lanes.size and every c, other in spots {
    if grid.are_neighbors(shelters, spot, other) {
      has_bit(lanes[c], k)
    } else {
      not (is_exact and has_bit(lanes[c], k))
    }
  }
}

// Whether the only change is that the lane has lost the far spots before `end`.
spec fn is_corrected(
  grid: CellGrid,
  shelters: Residents,
  spot: Int,
  spots: [Int],
  before: [u16],
  after: [u16],
  lane: Int,
  end: Int,
) -> Bool {
  after.size == before.size and end <= spots.size and every c in 0..after.size {
    every k in 0..spots_at_once {
      has_bit(after[c], k)
        == (has_bit(before[c], k)
          and not (k == lane and c < end and not grid.are_neighbors(shelters, spot, spots[c])))
    }
  }
}

spec fn Candidates.lanes_of(self, c: Int) -> u16 { @lanes.get(c) else 0 }

spec fn Candidates.label_of(self, c: Int) -> Label { @labels.get(c) else no_label }

pub spec fn is_part_of(part: u16, whole: u16) -> Bool {
  every k in 0..spots_at_once {
    if has_bit(part, k) { has_bit(whole, k) }
  }
}

spec fn overlap(a: u16, b: u16) -> Bool {
  any k in 0..spots_at_once { has_bit(a, k) and has_bit(b, k) }
}

pub spec fn are_of_chain(lanes: u16, chains: [Int], chain: Int) -> Bool {
  every k in 0..spots_at_once {
    if has_bit(lanes, k) { (chains.get(k) else 0) == chain }
  }
}

// Whether the candidate is an earlier core that's close to one of these lanes.
spec fn Candidates.is_touching(self, c: Int, lanes: u16) -> Bool {
  0 <= c < @own_at and @label_of(c) != no_label and overlap(@lanes_of(c), lanes)
}

spec fn Candidates.are_near_label(self, lanes: u32, label: Label) -> Bool {
  every k in 0..spots_at_once {
    if has_bit(lanes, k) {
      any c in 0..@own_at { @label_of(c) == label and has_bit(@lanes_of(c), k) }
    }
  }
}

// Whether the lanes are cores, and no other core of the strip is close to them.
pub spec fn Candidates.is_closed(self, lanes: u16, cores: u16) -> Bool {
  is_part_of(lanes, cores) and every k in 0..spots_at_once {
    if has_bit(cores, k) and overlap(@lanes_of(@own_at + k), lanes) { has_bit(lanes, k) }
  }
}

// Whether close cores of the strip have the same chain, where lane k's is chains[k].
spec fn Candidates.are_chained(self, cores: u16, chains: [Int]) -> Bool {
  every k in 0..spots_at_once {
    if has_bit(cores, k) { @has_chain(@own_at + k, cores, chains, chains.get(k) else 0) }
  }
}

spec fn Candidates.has_chain(self, c: Int, cores: u16, chains: [Int], chain: Int) -> Bool {
  every k in 0..spots_at_once {
    if has_bit(cores, k) and has_bit(@lanes_of(c), k) { (chains.get(k) else 0) == chain }
  }
}

// Whether that's so of the earlier cores' labels too.
pub spec fn Candidates.are_joinable(self, cores: u16, sets: Labels, chains: [Int]) -> Bool {
  @are_chained(cores, chains) and every c in 0..@own_at {
    @label_of(c) == no_label
      or (sets.has(@label_of(c)) and @has_chain(c, cores, chains, sets.chain(@label_of(c))))
  }
}

// Whether the cores before `end` that touch these lanes are in the label's set.
pub spec fn Candidates.are_joined(self, lanes: u16, label: Label, sets: Labels, end: Int) -> Bool {
  every c in 0..end {
    if @is_touching(c, lanes) { sets.root(@label_of(c)) == sets.root(label) }
  }
}

pub spec fn Candidates.earlier_count(self) -> Int { @own_at }

// These say what the candidates' lanes mean for the spots.
pub proof fn cores_are_joinable(
  candidates: Candidates,
  grid: CellGrid,
  shelters: Residents,
  labels: [Label],
  strip: Run,
  cores: u16,
  sets: Labels,
  chains: [Int],
) {
  require candidates.are_for(grid, shelters, labels, strip), is_within(cores, strip.size())
  require every spot in 0..shelters.count() {
    label = label_in(labels, spot)
    (label == no_label
        or (sets.has(label)
          and is_by_chain(grid, shelters, strip, cores, chains, spot, sets.chain(label))))
      and if has_bit(cores, spot - strip.start) {
        is_by_chain(
          grid,
          shelters,
          strip,
          cores,
          chains,
          spot,
          chains.get(spot - strip.start) else 0,
        )
      }
  }

  claim candidates.are_joinable(cores, sets, chains) and candidates.is_closed(cores, cores)

  prove every k in 0..spots_at_once {
    if has_bit(cores, k) {
      candidates.has_chain(candidates.own_at + k, cores, chains, chains.get(k) else 0)
    }
  } by {
    own_candidate(candidates, grid, shelters, labels, strip, k)
  }

  prove every c in 0..candidates.own_at {
    label = candidates.label_of(c)
    if label != no_label {
      sets.has(label) and candidates.has_chain(c, cores, chains, sets.chain(label))
    }
  }
}

// Whether the strip's cores that are close to the spot are all of this chain.
pub spec fn is_by_chain(
  grid: CellGrid,
  shelters: Residents,
  strip: Run,
  cores: u16,
  chains: [Int],
  spot: Int,
  chain: Int,
) -> Bool {
  opaque

  every k in 0..spots_at_once {
    if has_bit(cores, k) and grid.are_neighbors(shelters, strip.start + k, spot) {
      (chains.get(k) else 0) == chain
    }
  }
}

proof fn own_candidate(
  candidates: Candidates,
  grid: CellGrid,
  shelters: Residents,
  labels: [Label],
  strip: Run,
  k: Int,
) {
  require candidates.are_for(grid, shelters, labels, strip), 0 <= k < strip.size()
  claim candidates.spots.get(candidates.own_at + k) == strip.start + k
}

pub proof fn closed_lanes_have_their_neighbors(
  candidates: Candidates,
  grid: CellGrid,
  shelters: Residents,
  labels: [Label],
  strip: Run,
  cores: u16,
  waiting: u16,
  joined: u16,
) {
  require candidates.are_for(grid, shelters, labels, strip),
    is_within(cores, strip.size()),
    strip.size() <= spots_at_once
  require candidates.is_closed(joined, cores), candidates.is_closed(waiting, cores)
  claim every a in strip.start..strip.end {
    every b in strip.start..strip.end {
      if has_bit(joined, a - strip.start)
          and has_bit(cores, b - strip.start)
          and grid.are_neighbors(shelters, a, b) {
        has_bit(joined, b - strip.start)
      }
    }
  } by {
    prove candidates.spots[candidates.own_at + b - strip.start] == b
  }

  claim candidates.is_closed(waiting & ~joined, cores)

  lanes_are_exact(candidates, grid, shelters, labels, strip)
}

pub proof fn earlier_neighbors_are_joined(
  candidates: Candidates,
  grid: CellGrid,
  shelters: Residents,
  labels: [Label],
  strip: Run,
  joined: u16,
  label: Label,
  sets: Labels,
) {
  require candidates.are_for(grid, shelters, labels, strip), strip.size() <= spots_at_once
  require candidates.are_joined(joined, label, sets, candidates.earlier_count())
  claim every own in strip.start..strip.end {
    every other in 0..strip.start {
      if has_bit(joined, own - strip.start)
          and label_in(labels, other) != no_label
          and grid.are_neighbors(shelters, own, other) {
        sets.root(label_in(labels, other)) == sets.root(label)
      }
    }
  } by {
    c = candidates.spots.find(other) else 0
    prove candidates.spots[c] == other and has_bit(candidates.lanes_of(c), own - strip.start)
  }

  lanes_are_exact(candidates, grid, shelters, labels, strip)
}

proof fn lanes_are_exact(
  candidates: Candidates,
  grid: CellGrid,
  shelters: Residents,
  labels: [Label],
  strip: Run,
) {
  require candidates.are_for(grid, shelters, labels, strip)
  claim 0 <= candidates.own_at <= candidates.spots.size - strip.size()
  claim every c, spot in candidates.spots {
    0 <= spot < shelters.count() and (c < candidates.own_at) == (spot < strip.start)
  }

  claim every c, spot in candidates.spots { candidates.label_of(c) == label_in(labels, spot) }
  claim every c, spot in candidates.spots {
    every k in 0..strip.size() {
      has_bit(candidates.lanes_of(c), k) == grid.are_neighbors(shelters, strip.start + k, spot)
    }
  }
}

proof fn count_of_earlier(start: Int, end: Int, limit: Int) {
  require start <= end
  decreases end - start
  claim range_list(start, end).count(spot => spot < limit) == max(min(limit, end) - start, 0)

  if start < end { count_of_earlier(start, end - 1, limit) }
}

proof fn near_spots_are_listed(
  grid: CellGrid,
  shelters: Residents,
  strip: Run,
  near: [Run; rows_near],
  spots: [Int],
  own_at: Int,
) {
  require is_strip(grid, shelters, strip), grid.are_near(shelters, near, strip)
  require spots == spots_in(near, rows_near), own_at == spots.count(spot => spot < strip.start)
  claim is_listed(grid, shelters, strip, spots, own_at)

  runs_are_listed(near, shelters.count(), rows_near)

  earlier_ones_come_first(spots, strip.start)
  a_range_is_in_one_piece(spots, own_at, strip.start, strip.size())
}

proof fn earlier_ones_come_first(spots: [Int], limit: Int) {
  require is_rising(spots)
  claim every c, spot in spots { (c < spots.count(other => other < limit)) == (spot < limit) }

  if spots.size > 0 { earlier_ones_come_first(spots[..spots.size - 1], limit) }
}

proof fn a_range_is_in_one_piece(spots: [Int], at: Int, start: Int, size: Int) {
  require is_rising(spots),
    size >= 0,
    0 <= at <= spots.size,
    every spot in start..start + size { spots.has(spot) }
  require every c, spot in spots { (c < at) == (spot < start) }
  decreases size
  claim at + size <= spots.size and every c in at..at + size { spots[c] == start + c - at }

  if size > 0 { a_range_is_in_one_piece(spots, at, start, size - 1) }
}

proof fn rough_lanes_are_estimates(
  grid: CellGrid,
  shelters: Residents,
  spot: Int,
  spots: [Int],
  xs: [F32],
  ys: [F32],
  lanes: [u16],
  k: Int,
  is_sure: Bool,
) {
  require grid.holds(shelters),
    0 <= spot < shelters.count(),
    every other in spots { 0 <= other < shelters.count() }
  require are_copies(xs, grid.xs, spots),
    are_copies(ys, grid.ys, spots),
    spot < min(grid.xs.size, grid.ys.size)
  require is_rough(
    grid.xs[spot],
    grid.ys[spot],
    xs,
    ys,
    Limits { sure: grid.surely_close, maybe: grid.maybe_close },
    lanes,
    spots.size,
    k,
    is_sure,
  )
  claim is_estimate(grid, shelters, spot, spots, lanes, k, is_sure)

  prove every other in spots { grid.is_rough_enough(shelters, spot, other) } by {
    floats_are_safe(grid, shelters, spot, other)
  }
}

proof fn exact_lanes_count_neighbors(
  grid: CellGrid,
  shelters: Residents,
  spot: Int,
  spots: [Int],
  lanes: [u16],
  k: Int,
) {
  require grid.holds(shelters), 0 <= spot < shelters.count(), is_rising(spots)
  require every other in 0..shelters.count() {
    if grid.are_neighbors(shelters, spot, other) { spots.has(other) }
  }

  require is_estimate(grid, shelters, spot, spots, lanes, k, true)
  claim lane_count(lanes[..spots.size], k)
    == count_close(grid.point_of(shelters, spot), shelters.points(), grid.radius)

  all_neighbors_are_counted(grid, shelters, spot, spots)
}
