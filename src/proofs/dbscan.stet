// What's known of a tile's labels at each stage.
part of dbscan

spec fn rules_of(shelters: Residents, radius: Radius, min_shelters: Int) -> Rules {
  Rules { points: shelters.points(), radius, min_shelters }
}

spec fn is_core_at(grid: CellGrid, shelters: Residents, min_shelters: Int, spot: Int) -> Bool {
  opaque

  0 <= spot < shelters.count()
    and rules_of(shelters, grid.radius, min_shelters).is_core(grid.point_of(shelters, spot))
}

spec fn chain_at(grid: CellGrid, shelters: Residents, min_shelters: Int, spot: Int) -> Int {
  opaque

  rules_of(shelters, grid.radius, min_shelters).chain_of(grid.point_of(shelters, spot))
}

spec fn Clusterer.is_core(self, shelters: Residents, spot: Int) -> Bool {
  is_core_at(@grid, shelters, @min_shelters, spot)
}

spec fn Clusterer.chain_of(self, shelters: Residents, spot: Int) -> Int {
  chain_at(@grid, shelters, @min_shelters, spot)
}

spec fn Clusterer.label_of(self, spot: Int) -> Label { label_in(@spot_labels, spot) }

spec fn Clusterer.is_labeled(self, spot: Int) -> Bool { @label_of(spot) != no_label }

spec fn Clusterer.dense_size(self) -> Int { min(@min_shelters, max_scanned + 1) }

spec fn Clusterer.is_dense(self, spot: Int) -> Bool {
  @grid.size_of(@grid.cell_of(spot)) >= @dense_size()
}

spec fn Clusterer.is_ready(self, shelters: Residents) -> Bool {
  @grid.holds(shelters) and @grid.are_found(@dense, @dense_size(), @grid.cell_count)
}

spec fn Clusterer.has_same_tile(self, before: Clusterer) -> Bool {
  identical(@grid, before.grid) and @min_shelters == before.min_shelters and @dense == before.dense
}

// Whether only cores have labels, and each label is for its core's own chain.
spec fn Clusterer.is_sound(self, shelters: Residents) -> Bool {
  every spot in 0..shelters.count() {
    if @is_labeled(spot) {
      @is_core(shelters, spot)
        and @sets.has(@label_of(spot))
        and @sets.chain(@label_of(spot)) == @chain_of(shelters, spot)
    }
  }
}

// Whether any two labeled neighbors are in the same set.
spec fn Clusterer.is_complete(self, shelters: Residents) -> Bool {
  every a in 0..shelters.count() {
    every b in 0..shelters.count() {
      if @is_labeled(a) and @is_labeled(b) and @grid.are_neighbors(shelters, a, b) {
        @are_joined(a, b)
      }
    }
  }
}

spec fn Clusterer.are_joined(self, a: Int, b: Int) -> Bool {
  @sets.root(@label_of(a)) == @sets.root(@label_of(b))
}

// Whether each labeled spot before `end` is in the same set as its cell.
spec fn Clusterer.has_cell_labels(self, end: Int) -> Bool {
  every spot in 0..end {
    label = label_in(@cell_labels, @grid.cell_of(spot))
    if @is_labeled(spot) {
      @sets.has(label) and @sets.root(label) == @sets.root(@label_of(spot))
    }
  }
}

// Whether the sparse cells have been labeled as far as `end`, and nothing else has.
spec fn Clusterer.is_swept(self, shelters: Residents, end: Int) -> Bool {
  @is_sound(shelters)
    and @is_complete(shelters)
    and (@dense.is_empty() or @has_cell_labels(shelters.count()))
    and @are_loose(shelters)
    and (every spot in end..shelters.count() { not @is_labeled(spot) })
    and every spot in 0..end {
      @is_dense(spot) or @is_labeled(spot) or @is_set_aside(shelters, spot)
    }
}

// Whether the loose lanes are spots that aren't cores.
spec fn Clusterer.are_loose(self, shelters: Residents) -> Bool {
  every loose in @loose {
    is_strip(@grid, shelters, loose.strip)
      and is_within(loose.lanes, loose.strip.size())
      and every spot in loose.strip.start..loose.strip.end {
        not (loose.has(spot) and @is_core(shelters, spot))
      }
  }
}

spec fn Loose.has(self, spot: Int) -> Bool {
  @strip.start <= spot < @strip.end and has_bit(@lanes, spot - @strip.start)
}

// Whether the spot is kept to be tried as an edge, or can be neither an edge nor a core.
spec fn Clusterer.is_set_aside(self, shelters: Residents, spot: Int) -> Bool {
  (any loose in @loose { loose.has(spot) })
    or (not @is_core(shelters, spot) and is_alone(@grid, shelters, spot))
}

spec fn is_alone(grid: CellGrid, shelters: Residents, spot: Int) -> Bool {
  opaque

  every other in 0..shelters.count() {
    other == spot or not grid.are_neighbors(shelters, spot, other)
  }
}

spec fn count_at(grid: CellGrid, shelters: Residents, spot: Int) -> Int {
  count_close(grid.point_of(shelters, spot), shelters.points(), grid.radius)
}

proof fn cores_have_enough(grid: CellGrid, shelters: Residents, min_shelters: Int, spot: Int) {
  require grid.holds(shelters), 0 <= spot < shelters.count()
  claim is_core_at(grid, shelters, min_shelters, spot)
    == (count_at(grid, shelters, spot) >= min_shelters)
  claim count_at(grid, shelters, spot) > 1 or is_alone(grid, shelters, spot)

  all = range_list(0, shelters.count())
  all_neighbors_are_counted(grid, shelters, spot, all)
  prove every other in 0..shelters.count() {
    if other != spot and grid.are_neighbors(shelters, spot, other) {
      grid.neighbors_among(shelters, spot, all) > 1
    }
  } by {
    prove grid.are_neighbors(shelters, spot, spot)
  }
}

proof fn close_cores_are_chained(
  grid: CellGrid,
  shelters: Residents,
  min_shelters: Int,
  a: Int,
  b: Int,
) {
  about grid.are_neighbors(shelters, a, b), chain_at(grid, shelters, min_shelters, a)
  claim if is_core_at(grid, shelters, min_shelters, a)
      and is_core_at(grid, shelters, min_shelters, b)
      and grid.are_neighbors(shelters, a, b) {
    chain_at(grid, shelters, min_shelters, a) == chain_at(grid, shelters, min_shelters, b)
  } by {
    rules.close_cores_share_a_chain(
      rules_of(shelters, grid.radius, min_shelters),
      grid.point_of(shelters, a),
      grid.point_of(shelters, b),
    )
  }
}

// This is why some spots with too few others near them needn't be compared at all.
proof fn few_spots_have_no_core(
  grid: CellGrid,
  shelters: Residents,
  min_shelters: Int,
  spots: Run,
  near: [Run; rows_near],
) {
  require grid.holds(shelters), spots.end <= shelters.count(), grid.are_near(shelters, near, spots)
  require near.sum(run => run.size()) < min_shelters
  claim every spot in spots.start..spots.end {
    not is_core_at(grid, shelters, min_shelters, spot)
  } by {
    all_neighbors_are_counted(grid, shelters, spot, spots_in(near, rows_near))
  }

  runs_are_listed(near, shelters.count(), rows_near)
}

// Whether the only new labels are those of the strip's cores that aren't waiting.
spec fn has_new_labels(
  labels: [Label],
  before: [Label],
  strip: Run,
  cores: u16,
  waiting: u16,
) -> Bool {
  every spot: Size {
    if has_bit(cores, spot - strip.start) and not has_bit(waiting, spot - strip.start) {
      label_in(labels, spot) != no_label
    } else {
      label_in(labels, spot) == label_in(before, spot)
    }
  }
}

// Whether the only change to the spots' labels is that some cores have been given this one.
spec fn Clusterer.has_added(
  self,
  before: Clusterer,
  shelters: Residents,
  label: Label,
  is_added: fn(Int) -> Bool,
) -> Bool {
  identical(@grid, before.grid)
    and @min_shelters == before.min_shelters
    and @sets.extends(before.sets)
    and @sets.has(label)
    and every spot in 0..shelters.count() {
      if is_added(spot) {
        @label_of(spot) == label
          and @is_core(shelters, spot)
          and @chain_of(shelters, spot) == @sets.chain(label)
      } else {
        @label_of(spot) == before.label_of(spot)
      }
    }
}

proof fn joined_labels_can_be_added(
  before: Clusterer,
  after: Clusterer,
  shelters: Residents,
  label: Label,
  is_added: fn(Int) -> Bool,
) {
  require before.is_sound(shelters),
    before.is_complete(shelters),
    after.has_added(before, shelters, label, is_added)
  require every a in 0..shelters.count() {
    every b in 0..shelters.count() {
      if is_added(a)
          and before.is_labeled(b)
          and not is_added(b)
          and after.grid.are_neighbors(shelters, a, b) {
        after.sets.root(before.label_of(b)) == after.sets.root(label)
      }
    }
  }

  claim after.is_sound(shelters) and after.is_complete(shelters)
}
