// Compares a *strip* of up to 16 spots, one in each lane, with one spot near it at a time.
part proofs/candidates

import masks
import ./cell_table { Run, rows_near }
import ./cell_grid {
  CellGrid, all_neighbors_are_counted, are_in_order, floats_are_safe, is_rising, runs_are_listed,
  spots_in,
}
import ./labels { Label, Labels, differing, label_in, no_label }
import ./neighbors { count_close }
import ./residents { Residents }
import ./rough { Row, square_of, squared_distances }
import ./row_masks { first_lanes, is_within, row_at, spots_at_once, store_row }
import ./scratch { make_room }
import ./vectors { lanes_in }

// The spots near a strip, including its own, copied into one run. lanes[c] has the strip's lanes
// that are close to candidate c. Those before `own_at` come before the strip.
pub type Candidates {
  count: Size = 0,
  own_at: Size = 0,
  xs: List<F32> = [],
  ys: List<F32> = [],
  labels: List<Label> = [],
  lanes: List<u16> = [],
  spots: ProofOnly<List<Int>> = proof_only([]),
}

pub fn Candidates.new() -> Candidates { Candidates {} }

pub type Counts = [Int; spots_at_once]
type Tally = [u32; spots_at_once]

// How many candidates are counted in narrow lanes before those are added up.
pub const max_counted = 1 << 16

// Returns how many neighbors each lane has.
pub inline fn Candidates.find(
  edit self,
  grid: CellGrid,
  shelters: Residents,
  labels: [Label],
  strip: Run,
  near: [Run; rows_near],
) -> Counts {
  proved require is_strip(grid, shelters, strip) and grid.are_near(shelters, near, strip)
  claim @are_for(grid, shelters, labels, strip)
  claim every k in 0..strip.size() {
    result[k]
      == count_close(grid.point_of(shelters, strip.start + k), shelters.points(), grid.radius)
  }

  @gather(grid, labels, strip, near)
  proof near_spots_are_listed(grid, shelters, strip, near, @spots, @own_at)
  (estimated, unsure) = @compare(grid, shelters, strip)
  var counts = copy estimated
  if unsure != 0 { @correct(grid, shelters, strip, near, unsure, edit counts) }
  prove every k in 0..strip.size() {
    counts[k]
      == count_close(grid.point_of(shelters, strip.start + k), shelters.points(), grid.radius)
  } by {
    exact_lanes_count_neighbors(grid, shelters, strip.start + k, @spots, @lanes, k)
  }

  counts
}

inline fn Candidates.gather(
  edit self,
  grid: CellGrid,
  labels: [Label],
  strip: Run,
  near: [Run; rows_near],
) {
  proved require every run in near { run.start <= run.end }
  claim @spots == spots_in(near, rows_near) and @count == @spots.size
  claim @own_at == @spots.count(spot => spot < strip.start)
  claim are_copies(@xs, grid.xs, @spots)
    and are_copies(@ys, grid.ys, @spots)
    and are_copies(@labels, labels, @spots)

  (@count, @own_at) = (0, 0)
  room = near.sum(run => run.size()) + spots_at_once
  if @lanes.size < room { @grow(room) }
  for row, run in near {
    spec done = spots_in(near, row)

    invariant @count == done.size and @own_at == done.count(spot => spot < strip.start)
    invariant are_copies(@xs, grid.xs, done)
      and are_copies(@ys, grid.ys, done)
      and are_copies(@labels, labels, done)

    for i in 0..run.size() by spots_at_once {
      spec copied = spots_in(near, row) + range_list(run.start, min(run.start + i, run.end))

      invariant are_copies(@xs, grid.xs, copied)
        and are_copies(@ys, grid.ys, copied)
        and are_copies(@labels, labels, copied)

      store_row(edit @xs, @count + i, row_at(grid.xs, run.start + i))
      store_row(edit @ys, @count + i, row_at(grid.ys, run.start + i))
      store_row(edit @labels, @count + i, row_at(labels, run.start + i))
    }

    proof count_of_earlier(run.start, run.end, strip.start)
    @count += run.size()
    @own_at += max(min(strip.start, run.end) - run.start, 0)
  }

  @spots = proof_only(spots_in(near, rows_near))
}

fn Candidates.grow(edit self, room: Size) {
  make_room(edit @xs, room, 0.0)
  make_room(edit @ys, room, 0.0)
  make_room(edit @labels, room, no_label)
  make_room(edit @lanes, room, 0)
}

// Returns how many candidates may be close to each lane, and the lanes where some may not be.
inline fn Candidates.compare(
  edit self,
  grid: CellGrid,
  shelters: Residents,
  strip: Run,
) -> (Counts, u16) {
  proved require is_strip(grid, shelters, strip)
    and is_listed(grid, shelters, strip, @spots, @own_at)
  proved require @count == @spots.size
    and are_copies(@xs, grid.xs, @spots)
    and are_copies(@ys, grid.ys, @spots)
  claim @count <= @lanes.size and is_within(result.1, strip.size())
  claim every k in 0..strip.size() {
    result.0[k] == lane_count(@lanes[..@count], k)
      and is_estimate(grid, shelters, strip.start + k, @spots, @lanes, k, not has_bit(result.1, k))
  } by {
    rough_lanes_are_estimates(
      grid,
      shelters,
      strip.start + k,
      @spots,
      @xs,
      @ys,
      @lanes,
      k,
      not has_bit(result.1, k),
    )
  }

  prove grid.is_rough_enough(shelters, strip.start, strip.start) by {
    floats_are_safe(grid, shelters, strip.start, strip.start)
  }

  (xs, ys) = (row_at(grid.xs, strip.start), row_at(grid.ys, strip.start))
  limits = Limits { sure: grid.surely_close, maybe: grid.maybe_close }
  var counts: Counts = [0; spots_at_once], unsure: u16 = 0
  for start in 0..@count by max_counted {
    invariant every k in 0..spots_at_once {
      counts[k] == lane_count(@lanes[..start], k)
        and is_rough(xs[k], ys[k], @xs, @ys, limits, @lanes, start, k, not has_bit(unsure, k))
    }

    end = min(start + max_counted, @count)
    spec before = @lanes
    (found, sure) =
      compare_some(xs, ys, @xs[start..end], @ys[start..end], limits, edit @lanes[start..end])
    prove @lanes[..end] == before[..start] + @lanes[start..end]
    prove every k in 0..spots_at_once { lane_count(@lanes[..end], k) == counts[k] + found[k] }
    add_tally(edit counts, found)
    unsure |= masks.bitmask_x16(k => found[k] != sure[k])
  }

  (counts, first_lanes(strip.size()) & unsure)
}

inline fn add_tally(edit counts: Counts, found: Tally) {
  claim every k in 0..spots_at_once { counts[k] == old counts[k] + found[k] }

  for k in 0..spots_at_once { counts[k] += found[k] }
}

data Limits { sure: F32, maybe: F32 }

// Returns how many of theirs may be close to each lane, and how many surely are.
inline fn compare_some(
  xs: Row,
  ys: Row,
  their_xs: [F32],
  their_ys: [F32],
  limits: Limits,
  edit lanes: [u16],
) -> (Tally, Tally) {
  proved require lanes.size <= max_counted and limits.sure <= limits.maybe
  claim every k in 0..spots_at_once {
    result.0[k] == lane_count(lanes, k)
      and is_rough(
        xs[k],
        ys[k],
        their_xs,
        their_ys,
        limits,
        lanes,
        lanes.size,
        k,
        result.0[k] == result.1[k],
      )
  }

  var found: Tally = [0; spots_at_once], sure: Tally = [0; spots_at_once]
  for c, edit close in lanes {
    invariant every k in 0..spots_at_once {
      sure[k] <= found[k] <= c
        and found[k] == lane_count(lanes[..c], k)
        and is_rough(xs[k], ys[k], their_xs, their_ys, limits, lanes, c, k, found[k] == sure[k])
    }

    squares = squared_distances(xs, ys, their_xs[c], their_ys[c])
    close = masks.bitmask_x16(k => squares[k] <= limits.maybe)
    tally(edit found, squares, limits.maybe)
    tally(edit sure, squares, limits.sure)
  }

  (found, sure)
}

inline fn tally(edit counts: Tally, squares: Row, limit: F32) {
  proved require every count in counts { count < max_counted }
  claim every k in 0..spots_at_once { counts[k] == old counts[k] + Int(squares[k] <= limit) }

  for k in 0..spots_at_once {
    counts[k] = if squares[k] <= limit { counts[k] +% 1 } else { counts[k] }
  }
}

// Takes back the pairs that turn out not to be close.
simd fn Candidates.correct(
  edit self,
  grid: CellGrid,
  shelters: Residents,
  strip: Run,
  near: [Run; rows_near],
  unsure: u16,
  edit counts: Counts,
) {
  proved require is_strip(grid, shelters, strip) and is_within(unsure, strip.size())
  proved require are_in_order(near, shelters.count()) and @spots == spots_in(near, rows_near)
  proved require @count == @spots.size <= @lanes.size
  proved require every k in 0..strip.size() {
    counts[k] == lane_count(@lanes[..@count], k)
      and is_estimate(grid, shelters, strip.start + k, @spots, @lanes, k, not has_bit(unsure, k))
  }

  claim @count <= @lanes.size
  claim every k in 0..strip.size() {
    counts[k] == lane_count(@lanes[..@count], k)
      and is_estimate(grid, shelters, strip.start + k, @spots, @lanes, k, true)
  }

  for lane in lanes_in(unsure) {
    invariant every k in 0..strip.size() {
      counts[k] == lane_count(@lanes[..@count], k)
        and is_estimate(
          grid,
          shelters,
          strip.start + k,
          @spots,
          @lanes,
          k,
          k < _rest.passed or not has_bit(unsure, k),
        )
    }

    correct_lane(grid, shelters, strip.start + lane, near, lane, edit @lanes)
    counts[lane] = @lanes[..@count].count(lanes => (lanes >> lane) & 1 == 1)
  }
}

inline fn correct_lane(
  grid: CellGrid,
  shelters: Residents,
  spot: Size,
  near: [Run; rows_near],
  lane: Int,
  edit lanes: [u16],
) {
  require 0 <= lane < spots_at_once
  proved require grid.holds(shelters)
    and spot < shelters.count()
    and are_in_order(near, shelters.count())
  claim is_corrected(
    grid,
    shelters,
    spot,
    spots_in(near, rows_near),
    old lanes,
    lanes,
    lane,
    spots_in(near, rows_near).size,
  )

  spec spots = spots_in(near, rows_near)
  proof runs_are_listed(near, shelters.count(), rows_near)
  var first = 0
  for row, run in near {
    invariant first == spots_in(near, row).size
    invariant is_corrected(grid, shelters, spot, spots, old lanes, lanes, lane, first)

    for at in run.start..run.end by spots_at_once {
      invariant is_corrected(
        grid,
        shelters,
        spot,
        spots,
        old lanes,
        lanes,
        lane,
        first + min(at, run.end) - run.start,
      )

      far = first_lanes(run.end - at) & ~grid.close_spots(shelters, spot, at, run.end)

      clear_lane(edit lanes, first + at - run.start, far, lane)
    }

    first += run.size()
  }
}

// Clears the lane in the items from `at` that are in the mask.
inline fn clear_lane(edit lanes: [u16], at: Int, mask: u16, lane: Int) {
  require 0 <= lane < spots_at_once
  claim every c in 0..lanes.size {
    every k in 0..spots_at_once {
      has_bit(lanes[c], k)
        == (has_bit(old lanes[c], k) and not (k == lane and has_bit(mask, c - at)))
    }
  }

  var row = row_at(lanes, at)
  for k in 0..spots_at_once { row[k] &= ~(((mask >> k) & 1) << lane) }
  store_row(edit lanes, at, row)
}

// Returns some of the waiting cores that belong together, and their label. It starts from an
// earlier core that's close to one of them, so in a camp it nearly always gets the whole strip.
pub inline fn Candidates.join_some(
  self,
  waiting: u16,
  cores: u16,
  edit sets: Labels,
  chains: ProofOnly<List<Int>>,
) -> (u16, Label) {
  proved require @are_joinable(cores, sets, chains) and @is_closed(waiting, cores)
  claim is_part_of(result.0, waiting) and @is_closed(result.0, cores)
  claim sets.extends(old sets)
    and sets.has(result.1)
    and are_of_chain(result.0, chains, sets.chain(result.1))
  claim @are_joined(result.0, result.1, sets, @earlier_count())

  var label = @first_label(waiting)
  spec chain = if label == no_label {
    chains.get(waiting.trailing_zeros()) else 0
  } else {
    sets.chain(label)
  }

  seed = waiting & if label == no_label { waiting & ~(waiting - 1) } else { @lanes_near(label) }
  joined = @spread(seed, cores, proof_only(waiting), chains, proof_only(chain))
  if label == no_label { return (joined, sets.add(proof_only(chain))) }

  first = copy label
  for at in 0..@own_at by spots_at_once {
    invariant sets.root(first) == sets.root(label)
      and @are_joined(joined, label, sets, min(at, @own_at))

    others = @touching(at, joined) & differing(@labels, at, first)

    for k in lanes_in(others) {
      invariant sets.root(first) == sets.root(label)
        and @are_joined(joined, label, sets, min(at + min(_rest.passed, spots_at_once), @own_at))

      prove @is_touching(at + k, joined)
        and (old sets).has(@labels[at + k])
        and (old sets).chain(@labels[at + k]) == chain
      label = sets.join(label, @labels[at + k])
    }
  }

  (joined, label)
}

// Adds the cores that are close to these lanes, until there are no more.
inline fn Candidates.spread(
  self,
  seed: u16,
  cores: u16,
  waiting: ProofOnly<u16>,
  chains: ProofOnly<List<Int>>,
  chain: ProofOnly<Int>,
) -> u16 {
  proved require @is_closed(waiting, cores) and @are_chained(cores, chains)
  proved require is_part_of(seed, waiting) and are_of_chain(seed, chains, chain)
  claim @is_closed(result, cores)
    and is_part_of(result, waiting)
    and are_of_chain(result, chains, chain)

  own = row_at(@lanes, @own_at)
  var joined = seed
  loop {
    invariant is_part_of(joined, waiting) and are_of_chain(joined, chains, chain)

    more = cores & masks.bitmask_x16(k => own[k] & joined != 0)
    prove every k in 0..spots_at_once {
      has_bit(more, k) == (has_bit(cores, k) and overlap(@lanes_of(@own_at + k), joined))
    }

    if more == joined { return joined }
    joined = more
  }
}

// Sets bit k if candidate `at + k` is an earlier core that's close to one of these lanes.
inline fn Candidates.touching(self, at: Size, lanes: u16) -> u16 {
  claim every k in 0..spots_at_once { has_bit(result, k) == @is_touching(at + k, lanes) }

  row = row_at(@lanes, at)

  masks.bitmask_x16(k => row[k] & lanes != 0)
    & differing(@labels, at, no_label)
    & first_lanes(@own_at - at)
}

inline fn Candidates.first_label(self, lanes: u16) -> Label {
  claim if result == no_label {
    every c in 0..@own_at { not @is_touching(c, lanes) }
  } else {
    any c in 0..@own_at { @is_touching(c, lanes) and @label_of(c) == result }
  }

  for at in 0..@own_at by spots_at_once {
    found = @touching(at, lanes)
    if found != 0 { return @labels[at + found.trailing_zeros()] }
  }

  no_label
}

// Returns the lanes that are close to an earlier core with this label. The strip's own spots and
// the later ones had no labels when they were gathered.
inline fn Candidates.lanes_near(self, label: Label) -> u16 {
  claim @are_near_label(result, label)

  var found = [u32(0); spots_at_once]
  for at in 0..@own_at by spots_at_once {
    invariant every each in found { @are_near_label(each, label) }

    (labels, lanes) = (row_at(@labels, at), row_at(@lanes, at))
    left = u32(min(@own_at - at, spots_at_once))
    for k in 0..spots_at_once {
      more: u32 = if (labels[k] == label) & (u32(k) < left) { u32(lanes[k]) } else { 0 }
      found[k] |= more
    }
  }

  var all: u32 = 0
  for lanes in found { all |= lanes }

  u16(all)
}
