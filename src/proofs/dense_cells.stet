// What's known while the dense cells are joined, one at a time, to those around them.
part of dbscan

const no_cell = -1

spec fn Clusterer.cell_label(self, cell: Int) -> Label { label_in(@cell_labels, cell) }

spec fn cores_touch(
  grid: CellGrid,
  shelters: Residents,
  labels: [Label],
  cell: Int,
  other: Int,
) -> Bool {
  any spot in grid.start_of(cell)..grid.start_of(cell + 1) {
    label_in(labels, spot) != no_label
      and reaches_core(grid, shelters, labels, spot, grid.start_of(other), grid.start_of(other + 1))
  }
}

spec fn reaches_core(
  grid: CellGrid,
  shelters: Residents,
  labels: [Label],
  spot: Int,
  start: Int,
  end: Int,
) -> Bool {
  any other in start..end {
    label_in(labels, other) != no_label and grid.are_neighbors(shelters, spot, other)
  }
}

spec fn are_core_flags(
  grid: CellGrid,
  shelters: Residents,
  min_shelters: Int,
  cell: Int,
  flags: [Bool],
) -> Bool {
  flags.size == grid.size_of(cell) and every i, flag in flags {
    flag == is_core_at(grid, shelters, min_shelters, grid.start_of(cell) + i)
  }
}

spec fn points_outside(grid: CellGrid, shelters: Residents, own: Run, spots: [Int]) -> [Point] {
  spots.filter(spot => not own.start <= spot < own.end).map(spot => grid.point_of(shelters, spot))
}

spec fn Clusterer.are_core_points(
  self,
  shelters: Residents,
  points: [Point],
  start: Int,
  end: Int,
) -> Bool {
  (every spot in start..end {
    if @is_labeled(spot) { points.has(@grid.point_of(shelters, spot)) }
  })
    and every point in points {
      any spot in start..end {
        @is_labeled(spot) and @grid.point_of(shelters, spot) == point
      }
    }
}

spec fn Clusterer.only_joined(self, before: Clusterer) -> Bool {
  identical(self, Clusterer {
    ..before,
    sets: @sets,
    cell_labels: @cell_labels,
    undecided: @undecided,
  })
}

spec fn Clusterer.keeps_labels(self, before: Clusterer, shelters: Residents) -> Bool {
  @only_joined(Clusterer { ..before, spot_labels: @spot_labels })
    and every spot in 0..shelters.count() {
      if before.is_labeled(spot) { @is_labeled(spot) }
    }
}

spec fn Clusterer.is_labeled_whole(self, shelters: Residents, cell: Int) -> Bool {
  every spot in 0..shelters.count() {
    if @grid.cell_of(spot) == cell and @is_core(shelters, spot) { @is_labeled(spot) }
  }
}

// Whether two spots that should be joined are, or else their cells are a pair that's been put off.
spec fn Clusterer.is_settled(
  self,
  shelters: Residents,
  a: Int,
  b: Int,
  pairs: [(Size, Size)],
) -> Bool {
  not (@is_labeled(a) and @is_labeled(b) and @grid.are_neighbors(shelters, a, b))
    or @are_joined(a, b)
    or is_put_off(pairs, @grid.cell_of(a), @grid.cell_of(b))
}

spec fn is_put_off(pairs: [(Size, Size)], a: Int, b: Int) -> Bool {
  any pair in pairs {
    (pair.0 == a and pair.1 == b) or (pair.0 == b and pair.1 == a)
  }
}

spec fn Clusterer.is_settled_but(
  self,
  shelters: Residents,
  cell: Int,
  pairs: [(Size, Size)],
) -> Bool {
  every a in 0..shelters.count() {
    every b in 0..shelters.count() {
      @grid.cell_of(a) == cell or @grid.cell_of(b) == cell or @is_settled(shelters, a, b, pairs)
    }
  }
}

// Whether all is in order, except that this cell may not have been joined to those around it.
spec fn Clusterer.is_joining(self, shelters: Residents, cell: Int) -> Bool {
  @grid.holds(shelters) and cell < @grid.cell_count and @is_in_order(shelters, cell)
}

spec fn Clusterer.is_in_order(self, shelters: Residents, cell: Int) -> Bool {
  opaque

  @is_sound(shelters)
    and @has_cell_labels(shelters.count())
    and @is_settled_but(shelters, cell, @undecided)
    and every pair in @undecided { max(pair.0, pair.1) < @grid.cell_count }
}

// Whether the label is in the same set as the cell's cores.
spec fn Clusterer.is_label_for(self, shelters: Residents, cell: Int, label: Label) -> Bool {
  opaque

  @sets.has(label) and every spot in 0..shelters.count() {
    if @grid.cell_of(spot) == cell and @is_labeled(spot) {
      @sets.root(@label_of(spot)) == @sets.root(label)
    }
  }
}

spec fn Clusterer.is_tried(self, shelters: Residents, cell: Int, other: Int) -> Bool {
  opaque

  every a in 0..shelters.count() {
    every b in 0..shelters.count() {
      if @grid.cell_of(a) == cell and @grid.cell_of(b) == other {
        @is_settled(shelters, a, b, @undecided)
      }
    }
  }
}

spec fn Clusterer.is_row_tried(self, shelters: Residents, cell: Int, row: Int) -> Bool {
  run = @grid.run_near(cell, row)
  every other: Size {
    if run.start <= other < run.end { @is_tried(shelters, cell, other) }
  }
}

spec fn Clusterer.keeps_tried(self, before: Clusterer, shelters: Residents, cell: Int) -> Bool {
  @only_joined(before) and every other: Size {
    if before.is_tried(shelters, cell, other) { @is_tried(shelters, cell, other) }
  }
}

proof fn dense_work_begins(clusterer: Clusterer, shelters: Residents) {
  require clusterer.grid.holds(shelters), clusterer.undecided.is_empty()
  require clusterer.is_sound(shelters),
    clusterer.is_complete(shelters),
    clusterer.has_cell_labels(shelters.count())
  claim clusterer.is_joining(shelters, no_cell)
}

proof fn a_crowd_is_all_cores(clusterer: Clusterer, shelters: Residents, cell: Int) {
  spec grid = clusterer.grid

  require grid.holds(shelters),
    0 <= cell < grid.cell_count,
    grid.size_of(cell) >= clusterer.min_shelters

  claim grid.start_of(cell + 1) <= shelters.count()
  claim every spot in 0..shelters.count() { (grid.cell_of(spot) == cell) == grid.is_in(cell, spot) }
  claim every spot in grid.start_of(cell)..grid.start_of(cell + 1) {
    clusterer.is_core(shelters, spot)
  } by {
    all = range_list(0, shelters.count())
    cell_mates_all_count(grid, shelters, cell, spot, all)
    all_neighbors_are_counted(grid, shelters, spot, all)
  }
}

proof fn cell_mates_all_count(
  grid: CellGrid,
  shelters: Residents,
  cell: Int,
  spot: Int,
  spots: [Int],
) {
  spec start = grid.start_of(cell)
  spec end = grid.start_of(cell + 1)

  require grid.holds(shelters),
    grid.is_in(cell, spot),
    is_rising(spots),
    every mate in start..end { spots.has(mate) }

  claim grid.neighbors_among(shelters, spot, spots)
    == end
      - start
      + grid.neighbors_among(shelters, spot, spots.filter(other => not start <= other < end))

  prove every mate in start..end { grid.are_neighbors(shelters, spot, mate) } by {
    cell_mates_are_neighbors(grid, shelters, cell, spot, mate)
  }

  counting.counts_agree(spots, end, other => start <= other < end)
  count_same(
    spots,
    other => 0 <= other < end and start <= other < end,
    other => start <= other < end,
  )
  prove range_list(0, end) == range_list(0, start) + range_list(start, end)
  prove spots.count(other => start <= other < end) == end - start
  prove every k in 0..spots.size + 1 {
    grid.neighbors_among(shelters, spot, spots[..k])
      == spots[..k].count(other => start <= other < end)
        + grid.neighbors_among(shelters, spot, spots[..k].filter(other => not start <= other < end))
  }
}

proof fn the_rest_are_around(
  grid: CellGrid,
  shelters: Residents,
  cell: Int,
  own: Run,
  near: [Run; rows_near],
  spot: Int,
) {
  require grid.holds(shelters), grid.is_in(cell, spot), grid.are_near(shelters, near, own)
  require own.start == grid.start_of(cell), own.end == grid.start_of(cell + 1)

  spec spots = spots_in(near, rows_near)
  claim count_at(grid, shelters, spot)
    == own.size() + count_close(
      grid.point_of(shelters, spot),
      points_outside(grid, shelters, own, spots),
      grid.radius,
    )

  runs_are_listed(near, shelters.count(), rows_near)
  prove every mate in own.start..own.end { spots.has(mate) }

  all_neighbors_are_counted(grid, shelters, spot, spots)
  cell_mates_all_count(grid, shelters, cell, spot, spots)
  outside = spots.filter(other => not own.start <= other < own.end)
  prove outside == spots.filter(other => not grid.start_of(cell) <= other < grid.start_of(cell + 1))
  count_same(
    outside,
    other => grid.are_neighbors(shelters, spot, other),
    other => are_close(grid.point_of(shelters, spot), grid.point_of(shelters, other), grid.radius),
  )
}

// The label is for the chain of the core at `first`, and so for all the cell's cores.
proof fn a_cell_can_be_labeled(
  before: Clusterer,
  after: Clusterer,
  shelters: Residents,
  cell: Size,
  first: Int,
  label: Label,
) {
  spec grid = before.grid

  require before.is_joining(shelters, no_cell),
    grid.is_in(cell, first),
    before.is_core(shelters, first)
  require identical(after, Clusterer {
    ..before,
    sets: after.sets,
    spot_labels: after.spot_labels,
    cell_labels: after.cell_labels,
  })

  require identical(after.grid, grid),
    after.min_shelters == before.min_shelters,
    after.undecided == before.undecided
  require after.sets.extends(before.sets),
    after.sets.has(label),
    after.sets.chain(label) == before.chain_of(shelters, first)
  require cell < before.cell_labels.size,
    after.cell_labels == before.cell_labels.with_item_at(cell, label)
  require every spot in 0..shelters.count() {
    after.label_of(spot)
      == if grid.cell_of(spot) == cell and before.is_core(shelters, spot) {
        label
      } else {
        before.label_of(spot)
      }
  }

  claim after.is_joining(shelters, cell) and after.is_label_for(shelters, cell, label)
  claim after.keeps_labels(before, shelters) and after.is_labeled_whole(shelters, cell)

  prove every spot in 0..shelters.count() {
    if grid.cell_of(spot) == cell { grid.are_neighbors(shelters, spot, first) }
  } by {
    cell_mates_are_neighbors(grid, shelters, cell, spot, first)
  }

  prove before.is_sound(shelters)
    and before.has_cell_labels(shelters.count())
    and before.is_settled_but(shelters, no_cell, before.undecided)
  prove after.is_sound(shelters)
  prove after.is_settled_but(shelters, cell, after.undecided)
}

proof fn touching_labels_share_a_chain(clusterer: Clusterer, shelters: Residents, a: Int, b: Int) {
  spec grid = clusterer.grid
  spec sets = clusterer.sets

  require grid.holds(shelters), 0 <= a < grid.cell_count, 0 <= b < grid.cell_count
  require clusterer.is_sound(shelters), clusterer.has_cell_labels(shelters.count())
  require cores_touch(grid, shelters, clusterer.spot_labels, a, b)

  claim sets.has(clusterer.cell_label(a)) and sets.has(clusterer.cell_label(b))
  claim sets.chain(clusterer.cell_label(a)) == sets.chain(clusterer.cell_label(b))

  cell_has_its_spots(grid, shelters, b)
}

proof fn touching_cells_share_a_chain(
  clusterer: Clusterer,
  shelters: Residents,
  cell: Size,
  label: Label,
  other: Size,
) {
  require clusterer.is_joining(shelters, cell),
    clusterer.is_label_for(shelters, cell, label),
    other < clusterer.grid.cell_count
  require cores_touch(clusterer.grid, shelters, clusterer.spot_labels, cell, other)
  claim clusterer.sets.has(label) and clusterer.sets.has(clusterer.cell_label(other))
  claim clusterer.sets.chain(label) == clusterer.sets.chain(clusterer.cell_label(other))

  touching_labels_share_a_chain(clusterer, shelters, cell, other)
  prove clusterer.sets.root(label) == clusterer.sets.root(clusterer.cell_label(cell))
}

// Whether the spots have the same labels as before, and no set has been split.
spec fn Clusterer.follows(self, before: Clusterer) -> Bool {
  identical(@grid, before.grid)
    and @min_shelters == before.min_shelters
    and @spot_labels == before.spot_labels
    and @sets.extends(before.sets)
}

proof fn a_try_keeps_the_rest(
  before: Clusterer,
  after: Clusterer,
  shelters: Residents,
  cell: Size,
  label: Label,
  joined: Label,
  other: Size,
) {
  spec sets = after.sets

  require before.is_joining(shelters, cell),
    before.is_label_for(shelters, cell, label),
    other < before.grid.cell_count
  require after.only_joined(before),
    after.follows(before),
    sets.root(joined) == sets.root(label),
    joined == label or sets.has(joined)
  require other < before.cell_labels.size,
    after.cell_labels == before.cell_labels.with_item_at(other, after.cell_label(other))
  require sets.root(after.cell_label(other)) == sets.root(before.cell_label(other))
  require if before.sets.has(before.cell_label(other)) { sets.has(after.cell_label(other)) }
  require after.undecided == before.undecided + [(cell, other)]
    or (after.undecided == before.undecided
      and (sets.root(before.cell_label(other)) == sets.root(label)
        or not cores_touch(before.grid, shelters, before.spot_labels, cell, other)))

  claim after.is_joining(shelters, cell) and after.is_label_for(shelters, cell, joined)
  claim after.keeps_tried(before, shelters, cell) and after.is_tried(shelters, cell, other)

  prove before.is_sound(shelters) and before.has_cell_labels(shelters.count())
  prove after.has_cell_labels(shelters.count())
  settled_pairs_stay_so(before, after, shelters)
  cell_has_its_spots(before.grid, shelters, cell)
  prove after.undecided == before.undecided or is_put_off(after.undecided, cell, other) by {
    prove after.undecided == before.undecided
      or after.undecided[before.undecided.size] == (cell, other)
  }
}

proof fn settled_pairs_stay_so(before: Clusterer, after: Clusterer, shelters: Residents) {
  require after.follows(before), every pair in before.undecided { after.undecided.has(pair) }
  claim every a in 0..shelters.count() {
    every b in 0..shelters.count() {
      if before.is_settled(shelters, a, b, before.undecided) {
        after.is_settled(shelters, a, b, after.undecided)
      }
    }
  }
}

proof fn a_tried_cell_is_done(
  before: Clusterer,
  after: Clusterer,
  shelters: Residents,
  cell: Size,
  label: Label,
) {
  spec grid = before.grid

  require before.is_joining(shelters, cell), before.is_label_for(shelters, cell, label)
  require every j in 0..rows_near { before.is_row_tried(shelters, cell, nearest_first[j]) }
  require cell < before.cell_labels.size,
    identical(after, Clusterer { ..before, cell_labels: after.cell_labels })
  require after.cell_labels == before.cell_labels.with_item_at(cell, label)

  claim after.is_joining(shelters, no_cell)

  prove every row in 0..rows_near { before.is_row_tried(shelters, cell, row) }

  prove every a in 0..shelters.count() {
    every b in 0..shelters.count() {
      if grid.cell_of(a) == cell and grid.are_neighbors(shelters, a, b) {
        before.is_settled(shelters, a, b, before.undecided)
          and before.is_settled(shelters, b, a, before.undecided)
      }
    }
  } by {
    neighbors_are_in_near_cells(grid, shelters, a, b)
    prove before.is_tried(shelters, cell, grid.cell_of(b))
  }

  prove after.is_settled_but(shelters, no_cell, after.undecided)
  prove after.is_sound(shelters)
  prove after.has_cell_labels(shelters.count())
}

proof fn a_pair_is_decided(before: Clusterer, after: Clusterer, shelters: Residents, i: Int) {
  require 0 <= i < before.undecided.size, before.grid.holds(shelters), after.follows(before)

  spec pair = before.undecided[i]

  require max(pair.0, pair.1) < before.grid.cell_count, after.cell_labels == before.cell_labels
  require before.is_sound(shelters), before.has_cell_labels(shelters.count())
  require before.is_settled_but(shelters, no_cell, before.undecided[i..])
  require not cores_touch(before.grid, shelters, before.spot_labels, pair.0, pair.1)
    or after.sets.root(after.cell_label(pair.0)) == after.sets.root(after.cell_label(pair.1))

  claim after.is_sound(shelters) and after.has_cell_labels(shelters.count())
  claim after.is_settled_but(shelters, no_cell, before.undecided[i + 1..])

  prove every a in 0..shelters.count() {
    every b in 0..shelters.count() {
      if before.grid.cell_of(a) == pair.0
          and before.grid.cell_of(b) == pair.1
          and after.is_labeled(a)
          and after.is_labeled(b)
          and before.grid.are_neighbors(shelters, a, b) {
        after.are_joined(a, b)
      }
    }
  }
}
