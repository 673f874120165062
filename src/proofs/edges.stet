// What it takes for a spot that isn't a core to have the right place.
part of dbscan

spec fn Clusterer.is_labeled_exactly(self, shelters: Residents) -> Bool {
  every spot in 0..shelters.count() { @is_labeled(spot) == @is_core(shelters, spot) }
}

spec fn Clusterer.group_of(self, label: Int) -> Size {
  (@label_places.get(label) else Place {}).group()
}

spec fn Clusterer.place_of(self, places: [Place], spot: Int) -> Place {
  places.get(@grid.source_of(spot)) else Place {}
}

spec fn Clusterer.core_of(self, shelters: Residents, spot: Int) -> Core {
  opaque

  Core {
    point: @grid.point_of(shelters, spot),
    serial: shelters.serials.get(@grid.source_of(spot)) else 0,
    group: @group_of(@label_of(spot)),
  }
}

spec fn Clusterer.is_close_core(self, shelters: Residents, spot: Int, other: Int) -> Bool {
  @is_labeled(other) and @grid.are_neighbors(shelters, spot, other)
}

spec fn Clusterer.is_nearest(self, shelters: Residents, spot: Int, core: Int) -> Bool {
  @is_close_core(shelters, spot, core) and every other in 0..shelters.count() {
    not (@is_close_core(shelters, spot, other)
      and is_preferred(
        @grid.point_of(shelters, spot),
        @core_of(shelters, other),
        @core_of(shelters, core),
      ))
  }
}

// Whether the place is an edge of the spot's nearest core, or is isolated if none is close.
spec fn Clusterer.is_right(self, shelters: Residents, spot: Int, place: Place) -> Bool {
  opaque

  if any other in 0..shelters.count() { @is_close_core(shelters, spot, other) } {
    any core in 0..shelters.count() {
      @is_nearest(shelters, spot, core) and place.code == 2 * @group_of(@label_of(core))
    }
  } else {
    place.is_isolated()
  }
}

// Whether the only places that have changed are those of edges, and are now right.
spec fn Clusterer.improves(self, shelters: Residents, places: [Place], before: [Place]) -> Bool {
  every spot in 0..shelters.count() {
    @place_of(places, spot) == @place_of(before, spot)
      or (not @is_labeled(spot) and @is_right(shelters, spot, @place_of(places, spot)))
  }
}

// Whether the spot is a core, has been put in the right place, or can be left isolated.
spec fn Clusterer.is_done(self, shelters: Residents, places: [Place], spot: Int) -> Bool {
  @is_labeled(spot)
    or @is_right(shelters, spot, @place_of(places, spot))
    or @is_right(shelters, spot, Place.isolated())
}

spec fn Clusterer.are_lanes_done(
  self,
  shelters: Residents,
  places: [Place],
  loose: Loose,
  end: Int,
) -> Bool {
  every spot in 0..shelters.count() {
    if loose.has(spot) and spot < loose.strip.start + end { @is_done(shelters, places, spot) }
  }
}

spec fn Clusterer.is_cell_done(self, shelters: Residents, places: [Place], cell: Int) -> Bool {
  every spot in 0..shelters.count() {
    if @grid.is_in(cell, spot) { @is_done(shelters, places, spot) }
  }
}

spec fn Clusterer.are_edges(self, shelters: Residents, cell: Int, edges: [Place]) -> Bool {
  start = @grid.start_of(cell)
  if edges.is_empty() {
    return every spot in start..@grid.start_of(cell + 1) { @is_labeled(spot) }
  }

  edges.size == @grid.size_of(cell) and every i, place in edges {
    if @is_labeled(start + i) { place.is_isolated() } else { @is_right(shelters, start + i, place) }
  }
}

// Whether there's one query for each of these spots that isn't a core.
spec fn Clusterer.are_queries(
  self,
  shelters: Residents,
  queries: [Query],
  start: Size,
  end: Size,
) -> Bool {
  queries.all_distinct(query => query.answer_at)
    and (every query in queries {
      start + query.answer_at < end and not @is_labeled(start + query.answer_at)
    })
    and every spot in start..end {
      @is_labeled(spot)
        or queries.has(Query { point: @grid.point_of(shelters, spot), answer_at: spot - start })
    }
}

spec fn Clusterer.are_cores(self, shelters: Residents, cores: [Core]) -> Bool {
  every core in cores {
    any spot in 0..shelters.count() { @is_labeled(spot) and core == @core_of(shelters, spot) }
  }
}

spec fn Clusterer.has_cores(
  self,
  shelters: Residents,
  cores: [Core],
  start: Int,
  end: Int,
) -> Bool {
  every other in start..end {
    if @is_labeled(other) { cores.has(@core_of(shelters, other)) }
  }
}

spec fn Clusterer.has_close_cores(
  self,
  shelters: Residents,
  cores: [Core],
  spot: Int,
  start: Int,
  end: Int,
) -> Bool {
  every other in start..end {
    if @is_close_core(shelters, spot, other) { cores.has(@core_of(shelters, other)) }
  }
}

proof fn the_nearest_offered_is_right(
  clusterer: Clusterer,
  shelters: Residents,
  spot: Int,
  cores: [Core],
  place: Place,
) {
  spec grid = clusterer.grid
  spec point = grid.point_of(shelters, spot)

  require 0 <= spot < shelters.count(), clusterer.are_cores(shelters, cores)
  require clusterer.has_close_cores(shelters, cores, spot, 0, shelters.count())
  require neighbors.is_placed(point, cores, grid.radius, Place.isolated(), place)

  claim clusterer.is_right(shelters, spot, place)

  prove every other in 0..shelters.count() {
    if clusterer.is_labeled(other)
        and neighbors.is_nearest(point, clusterer.core_of(shelters, other), cores, grid.radius) {
      clusterer.is_nearest(shelters, spot, other)
    }
  }
}

// Whether it has the labels of the strip's close cores before `end`, and no sure one that's far.
spec fn Clusterer.is_summary(
  self,
  shelters: Residents,
  strip: Run,
  near: NearLabels,
  end: Int,
) -> Bool {
  every k in 0..min(strip.size(), spots_at_once) {
    (every other in 0..end {
      if @is_close_core(shelters, strip.start + k, other) {
        near.least[k] <= @label_of(other) <= near.greatest[k]
      }
    }) and (near.sure[k] == no_label or @has_close_core(shelters, strip.start + k))
  }
}

spec fn Clusterer.has_close_core(self, shelters: Residents, spot: Int) -> Bool {
  opaque

  any other in 0..shelters.count() { @is_close_core(shelters, spot, other) }
}

spec fn NearLabels.has_added(
  self,
  before: NearLabels,
  label: Label,
  squares: Row,
  grid: CellGrid,
) -> Bool {
  every k in 0..spots_at_once {
    @least[k] <= before.least[k]
      and @greatest[k] >= before.greatest[k]
      and (if squares[k] <= grid.maybe_close { @least[k] <= label <= @greatest[k] })
      and (squares[k] <= grid.surely_close or @sure[k] == before.sure[k])
  }
}

proof fn a_core_is_added(
  clusterer: Clusterer,
  shelters: Residents,
  strip: Run,
  before: NearLabels,
  after: NearLabels,
  squares: Row,
  core: Int,
) {
  spec grid = clusterer.grid

  require is_strip(grid, shelters, strip), 0 <= core < shelters.count(), clusterer.is_labeled(core)
  require clusterer.is_summary(shelters, strip, before, core),
    after.has_added(before, clusterer.label_of(core), squares, grid)
  require every k in 0..strip.size() {
    identical(squares[k], grid.rough_square(strip.start + k, core))
  }

  claim clusterer.is_summary(shelters, strip, after, core + 1)

  prove every k in 0..strip.size() {
    if grid.are_neighbors(shelters, strip.start + k, core) {
      squares[k] <= grid.maybe_close and clusterer.has_close_core(shelters, strip.start + k)
    } else {
      not squares[k] <= grid.surely_close
    }
  } by {
    floats_are_safe(grid, shelters, strip.start + k, core)
  }
}

proof fn a_summary_can_decide(
  clusterer: Clusterer,
  shelters: Residents,
  strip: Run,
  near: NearLabels,
  k: Int,
) {
  require 0 <= k < min(strip.size(), spots_at_once),
    clusterer.is_summary(shelters, strip, near, shelters.count())

  spec spot = strip.start + k
  claim if near.greatest[k] == no_label { clusterer.is_right(shelters, spot, Place.isolated()) }
  claim every place: Place {
    if near.least[k] == near.greatest[k]
        and near.sure[k] != no_label
        and place.code == 2 * clusterer.group_of(near.least[k]) {
      clusterer.is_right(shelters, spot, place)
    }
  }

  one_core_is_nearest(clusterer, shelters, spot, shelters.count())
}

// Returns the nearest of the close cores before `end`, or -1.
spec fn Clusterer.nearest_before(self, shelters: Residents, spot: Int, end: Int) -> Int {
  decreases max(end, 0)

  if end <= 0 { return -1 }
  (best, point) = (@nearest_before(shelters, spot, end - 1), @grid.point_of(shelters, spot))
  is_better = best < 0 or is_preferred(point, @core_of(shelters, end - 1), @core_of(shelters, best))
  if @is_close_core(shelters, spot, end - 1) and is_better { end - 1 } else { best }
}

proof fn one_core_is_nearest(clusterer: Clusterer, shelters: Residents, spot: Int, end: Int) {
  require end >= 0
  decreases end

  spec best = clusterer.nearest_before(shelters, spot, end)
  spec point = clusterer.grid.point_of(shelters, spot)
  claim best < end and (best < 0 or clusterer.is_close_core(shelters, spot, best))
  claim every other in 0..end {
    if clusterer.is_close_core(shelters, spot, other) {
      best >= 0
        and not is_preferred(
          point,
          clusterer.core_of(shelters, other),
          clusterer.core_of(shelters, best),
        )
    }
  }

  if end > 0 { one_core_is_nearest(clusterer, shelters, spot, end - 1) }
}
