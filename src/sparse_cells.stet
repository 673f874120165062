// The cells between the dense ones. Their spots are taken in *strips* of up to 16, one in each
// lane, and a whole strip is compared with one spot near it at a time.
part of dbscan

import ./residents { Residents }

// The spots near a strip, including its own, copied into one run. After `compare`, lanes[c] has the
// strip's lanes that are close to candidate c. Those before `own_at` come before the strip.
type Candidates {
  count: Size = 0,
  own_at: Size = 0,
  xs: List<F32> = [],
  ys: List<F32> = [],
  labels: List<Label> = [],
  lanes: List<u16> = [],
}

// The lanes of a strip that aren't cores, but may have neighbors.
type Loose { strip: Run, lanes: u16 }

type Counts = [Int; spots_at_once]

// How many candidates are counted in narrow lanes before those are added up.
const max_counted = 1 << 16

simd fn Clusterer.label_sparse_cells(edit self, shelters: Residents) {
  proved require @is_ready(shelters)
  claim are_strips(@loose, shelters.count())

  @loose.clear()
  var start: Size = 0
  for i in 0..=@dense.size {
    after = if i < @dense.size {
      @grid.spots_of(@dense[i])
    } else {
      Run { start: shelters.count(), end: shelters.count() }
    }

    for at in start..after.start by spots_at_once {
      @label_strip(shelters, Run { start: at, end: min(at + spots_at_once, after.start) })
    }

    start = after.end
  }
}

simd fn Clusterer.label_strip(edit self, shelters: Residents, strip: Run) {
  proved require @grid.holds(shelters) and strip.start < strip.end <= shelters.count()
  proved require are_strips(@loose, shelters.count())
  claim are_strips(@loose, shelters.count())

  near = @grid.spots_near(shelters, strip)
  if near.sum(run => run.size()) < @min_shelters {
    return @loose.push(Loose { strip, lanes: first_lanes(strip.size()) })
  }

  @candidates.gather(@grid, @spot_labels, strip, near)
  (estimated, unsure) = @candidates.compare(@grid, strip)
  var counts = copy estimated
  if unsure != 0 {
    @candidates.correct(@grid, shelters, strip, near, unsure, edit counts)
  }

  own = first_lanes(strip.size())
  cores = own & masks.bitmask_x16(k => counts[k] >= @min_shelters)
  lanes = own & ~cores & masks.bitmask_x16(k => counts[k] > 1)
  if lanes != 0 { @loose.push(Loose { strip, lanes }) }

  var waiting = cores
  while waiting != 0 {
    (joined, label) = @candidates.join_some(waiting, cores, edit @sets)
    fill_lanes(edit @spot_labels, strip.start, joined, label)
    waiting &= ~joined
  }

  // Only dense cells look at the labels of cells.
  if @dense.is_empty() { return }
  for k in lanes_in(cores) {
    @cell_labels[@grid.cell_at(shelters, strip.start + k)] = @spot_labels[strip.start + k]
  }
}

inline fn Candidates.gather(
  edit self,
  grid: Grid,
  labels: [Label],
  strip: Run,
  near: [Run; rows_near],
) {
  (@count, @own_at) = (0, 0)
  room = near.sum(run => run.size()) + spots_at_once
  if @lanes.size < room { @grow(room) }
  for run in near {
    for i in 0..run.size() by spots_at_once {
      store_row(edit @xs, @count + i, row_at(grid.xs, run.start + i))
      store_row(edit @ys, @count + i, row_at(grid.ys, run.start + i))
      store_row(edit @labels, @count + i, row_at(labels, run.start + i))
    }

    @count += run.size()
    @own_at += max(min(strip.start, run.end) - run.start, 0)
  }
}

fn Candidates.grow(edit self, room: Size) {
  make_room(edit @xs, room, 0.0)
  make_room(edit @ys, room, 0.0)
  make_room(edit @labels, room, no_label)
  make_room(edit @lanes, room, 0)
}

// Returns how many candidates may be close to each lane, and the lanes where some may not be.
inline fn Candidates.compare(edit self, grid: Grid, strip: Run) -> (Counts, u16) {
  (xs, ys, limit) = (row_at(grid.xs, strip.start), row_at(grid.ys, strip.start), grid.maybe_close)
  var counts: Counts = [0; spots_at_once], unsure: u16 = 0
  for start in 0..@count by max_counted {
    end = min(start + max_counted, @count)
    (their_xs, their_ys) = (@xs[start..end], @ys[start..end])
    var found = [u32(0); spots_at_once], sure = [u32(0); spots_at_once]
    for c, edit lanes in @lanes[start..end] {
      squares = squared_distances(xs, ys, their_xs[c], their_ys[c])
      lanes = masks.bitmask_x16(k => squares[k] <= limit)
      for k in 0..spots_at_once {
        found[k] = if squares[k] <= limit { found[k] +% 1 } else { found[k] }
        sure[k] = if squares[k] <= grid.surely_close { sure[k] +% 1 } else { sure[k] }
      }
    }

    for k in 0..spots_at_once { counts[k] += found[k] }
    unsure |= masks.bitmask_x16(k => found[k] != sure[k])
  }

  (counts, first_lanes(strip.size()) & unsure)
}

// Takes back the pairs that turn out not to be close.
simd fn Candidates.correct(
  edit self,
  grid: Grid,
  shelters: Residents,
  strip: Run,
  near: [Run; rows_near],
  unsure: u16,
  edit counts: Counts,
) {
  proved require grid.holds(shelters) and are_in_order(near, shelters.count())
  proved require strip.start < strip.end <= shelters.count() and is_within(unsure, strip.size())

  for lane in lanes_in(unsure) {
    var c = 0, bit = u16(1) << lane
    for run in near {
      for at in run.start..run.end by spots_at_once {
        row = row_at(@lanes, c)
        counted = masks.bitmask_x16(k => row[k] & bit != 0) & first_lanes(run.end - at)
        for k in lanes_in(counted & ~grid.close_spots(shelters, strip.start + lane, at, run.end)) {
          @lanes[c + k] &= ~bit
          counts[lane] -= 1
        }

        c += min(run.end - at, spots_at_once)
      }
    }
  }
}

// Returns some of the waiting cores that belong together, and their label. It starts from an
// earlier core that's close to one of them, so in a camp it nearly always gets the whole strip.
inline fn Candidates.join_some(self, waiting: u16, cores: u16, edit sets: Labels) -> (u16, Label) {
  var label = @first_label(waiting)
  var joined = waiting
    & if label == no_label { waiting & ~(waiting - 1) } else { @lanes_near(label) }
  own = row_at(@lanes, @own_at)
  loop {
    more = cores & masks.bitmask_x16(k => own[k] & joined != 0)
    if more == joined { break }
    joined = more
  }

  if label == no_label { return (joined, sets.add(proof_only(0))) }
  first = label
  for at in 0..@own_at by spots_at_once {
    others = @touching(at, joined) & differing(@labels, at, first)
    for k in lanes_in(others) { label = sets.join(label, @labels[at + k]) }
  }

  (joined, label)
}

// Sets bit k if candidate `at + k` is an earlier core that's close to one of these lanes.
inline fn Candidates.touching(self, at: Size, lanes: u16) -> u16 {
  row = row_at(@lanes, at)
  masks.bitmask_x16(k => row[k] & lanes != 0)
    & differing(@labels, at, no_label)
    & first_lanes(@own_at - at)
}

inline fn Candidates.first_label(self, lanes: u16) -> Label {
  for at in 0..@own_at by spots_at_once {
    found = @touching(at, lanes)
    if found != 0 { return @labels[at + found.trailing_zeros()] }
  }

  no_label
}

// Returns the lanes that are close to an earlier core with this label. The strip's own spots and
// the later ones had no labels when they were gathered.
inline fn Candidates.lanes_near(self, label: Label) -> u16 {
  var found = [u32(0); spots_at_once]
  for at in 0..@own_at by spots_at_once {
    (labels, lanes) = (row_at(@labels, at), row_at(@lanes, at))
    left = u32(min(@own_at - at, spots_at_once))
    for k in 0..spots_at_once {
      found[k] |= if (labels[k] == label) & (u32(k) < left) { u32(lanes[k]) } else { 0 }
    }
  }

  var all: u32 = 0
  for lanes in found { all |= lanes }
  u16(all)
}

// If all the cores near an edge are in one group, it doesn't matter which is nearest.
simd fn Clusterer.place_sparse_edges(self, shelters: Residents, edit places: [Place]) {
  proved require @grid.holds(shelters) and are_strips(@loose, shelters.count())

  limit = @grid.maybe_close
  for loose in @loose {
    near = @grid.spots_near(shelters, loose.strip)
    (xs, ys) = (row_at(@grid.xs, loose.strip.start), row_at(@grid.ys, loose.strip.start))
    var least = [unlabeled_core; spots_at_once], greatest = [no_label; spots_at_once]
    var sure = [no_label; spots_at_once]
    for run in near {
      for at in run.start..run.end by spots_at_once {
        for c in lanes_in(differing(@spot_labels, at, no_label) & first_lanes(run.end - at)) {
          squares = squared_distances(xs, ys, @grid.xs[at + c], @grid.ys[at + c])
          label = @spot_labels[at + c]
          for k in 0..spots_at_once {
            least[k] = if squares[k] <= limit { min(least[k], label) } else { least[k] }
            greatest[k] = if squares[k] <= limit { max(greatest[k], label) } else { greatest[k] }
            sure[k] = if squares[k] <= @grid.surely_close { label } else { sure[k] }
          }
        }
      }
    }

    is_plain = masks.bitmask_x16(k => (least[k] == greatest[k]) & (sure[k] != no_label))
    reached = loose.lanes & masks.bitmask_x16(k => greatest[k] != no_label)
    for k in lanes_in(reached & is_plain) {
      places[@grid.sources[loose.strip.start + k]] = @edge_of(least[k])
    }

    for k in lanes_in(reached & ~is_plain) {
      @place_at_nearest(shelters, loose.strip.start + k, edit places)
    }
  }
}
