// Gives each shelter that isn't a core to its nearest core, once the cores have their places.
part of dbscan

simd fn Clusterer.place_sparse_edges(self, shelters: Residents, edit places: [Place]) {
  proved require @grid.holds(shelters) and @is_labeled_exactly(shelters) and @are_loose(shelters)
  claim @improves(shelters, places, old places)
  claim every loose in @loose { @are_lanes_done(shelters, places, loose, spots_at_once) }

  for loose in @loose { @place_strip_edges(shelters, loose, edit places) }
}

// If all the cores near an edge are in one group, it doesn't matter which is nearest.
simd fn Clusterer.place_strip_edges(self, shelters: Residents, loose: Loose, edit places: [Place]) {
  proved require is_strip(@grid, shelters, loose.strip)
  proved require is_within(loose.lanes, loose.strip.size())
  proved require every spot in loose.strip.start..loose.strip.end {
    not (loose.has(spot) and @is_labeled(spot))
  }

  claim @improves(shelters, places, old places)
    and @are_lanes_done(shelters, places, loose, spots_at_once)

  near = @labels_near(shelters, loose.strip)
  is_plain =
    masks.bitmask_x16(k => (near.least[k] == near.greatest[k]) & (near.sure[k] != no_label))
  reached = loose.lanes & masks.bitmask_x16(k => near.greatest[k] != no_label)
  prove every spot in loose.strip.start..loose.strip.end {
    if loose.has(spot) and not has_bit(reached, spot - loose.strip.start) {
      @is_right(shelters, spot, Place.isolated())
    }
  }

  for k in lanes_in(reached) {
    invariant @improves(shelters, places, old places)
      and @are_lanes_done(shelters, places, loose, _rest.passed)

    spot = loose.strip.start + k
    proof a_summary_can_decide(self, shelters, loose.strip, near, k)
    place = if (is_plain >> k) & 1 == 1 {
      @edge_of(near.least[k])
    } else {
      @nearest_place(shelters, spot)
    }

    @set_place(shelters, spot, place, edit places)
  }
}

// For each lane, the least and the greatest label of the cores that may be close to it, and the
// label of one that surely is.
type NearLabels {
  least: [Label; spots_at_once] = [u32.max_value(); spots_at_once],
  greatest: [Label; spots_at_once] = [no_label; spots_at_once],
  sure: [Label; spots_at_once] = [no_label; spots_at_once],
}

inline fn Clusterer.labels_near(self, shelters: Residents, strip: Run) -> NearLabels {
  proved require is_strip(@grid, shelters, strip)
  claim @is_summary(shelters, strip, result, shelters.count())

  runs = @grid.spots_near(shelters, strip)
  (xs, ys) = (row_at(@grid.xs, strip.start), row_at(@grid.ys, strip.start))
  var near = NearLabels {}
  for row, run in runs {
    invariant @is_summary(shelters, strip, near, if row == 0 { 0 } else { runs[row - 1].end })

    for at in run.start..run.end by spots_at_once {
      invariant @is_summary(shelters, strip, near, min(at, run.end))

      labeled = differing(@spot_labels, at, no_label) & first_lanes(run.end - at)

      for c in lanes_in(labeled) {
        invariant @is_summary(
          shelters,
          strip,
          near,
          min(at + min(_rest.passed, spots_at_once), run.end),
        )

        spec before = near
        squares = squared_distances(xs, ys, @grid.xs[at + c], @grid.ys[at + c])
        near.add(@spot_labels[at + c], squares, @grid)
        proof a_core_is_added(self, shelters, strip, before, near, squares, at + c)
      }
    }
  }

  near
}

inline fn NearLabels.add(edit self, label: Label, squares: Row, grid: CellGrid) {
  claim @has_added(old self, label, squares, grid)

  (maybe, surely) = (grid.maybe_close, grid.surely_close)
  for k in 0..spots_at_once {
    @least[k] = if squares[k] <= maybe { min(@least[k], label) } else { @least[k] }
    @greatest[k] = if squares[k] <= maybe { max(@greatest[k], label) } else { @greatest[k] }
    @sure[k] = if squares[k] <= surely { label } else { @sure[k] }
  }
}

inline fn Clusterer.edge_of(self, label: Label) -> Place {
  claim result.code == 2 * @group_of(label)

  Place.edge(@label_places[label].group())
}

inline fn Clusterer.set_place(
  self,
  shelters: Residents,
  spot: Size,
  place: Place,
  edit places: [Place],
) {
  proved require @grid.holds(shelters) and spot < shelters.count()
  proved require not @is_labeled(spot) and @is_right(shelters, spot, place)
  claim @improves(shelters, places, old places) and @place_of(places, spot) == place

  places[@grid.sources[spot]] = place
}

// It's an edge of the nearest core, or is isolated if none is within the radius.
simd fn Clusterer.nearest_place(self, shelters: Residents, spot: Size) -> Place {
  proved require @grid.holds(shelters) and spot < shelters.count()
  claim @is_right(shelters, spot, result)

  var cores = List<Core>()
  runs = @grid.spots_near(shelters, Run { start: spot, end: spot + 1 })
  for row, run in runs {
    invariant @are_cores(shelters, cores)
    invariant every earlier in runs[..row] {
      @has_close_cores(shelters, cores, spot, earlier.start, earlier.end)
    }

    for at in run.start..run.end by spots_at_once {
      invariant @are_cores(shelters, cores)
        and @has_close_cores(shelters, cores, spot, run.start, min(at, run.end))

      @add_cores(shelters, at, @close_cores(shelters, spot, at, run.end), edit cores)
    }
  }

  point = @grid.point_at(shelters, spot)
  nearest = neighbors.nearest_core(point, cores, @grid.radius)
  place = if nearest is some(core) { Place.edge(core.group) } else { Place.isolated() }
  proof the_nearest_offered_is_right(self, shelters, spot, cores, place)
  place
}

// Adds the spots from `at` that are in the mask.
inline fn Clusterer.add_cores(
  self,
  shelters: Residents,
  at: Size,
  mask: u16,
  edit cores: List<Core>,
) {
  proved require @are_cores(shelters, cores)
  proved require every k in 0..spots_at_once {
    if has_bit(mask, k) { at + k < shelters.count() and @is_labeled(at + k) }
  }

  claim @are_cores(shelters, cores) and every core in old cores { cores.has(core) }
  claim every spot in at..at + spots_at_once {
    if has_bit(mask, spot - at) { cores.has(@core_of(shelters, spot)) }
  }

  for k in lanes_in(mask) {
    invariant every spot in at..at + _rest.passed {
      if has_bit(mask, spot - at) { cores.has(@core_of(shelters, spot)) }
    }

    cores.push(@core_at(shelters, at + k))
  }
}

inline fn Clusterer.core_at(self, shelters: Residents, spot: Size) -> Core {
  claim result == @core_of(shelters, spot)

  shelter = shelters.get(@grid.sources[spot])
  Core {
    point: shelter.point,
    serial: shelter.serial,
    group: @label_places[@spot_labels[spot]].group(),
  }
}

fn Clusterer.place_dense_edges(self, shelters: Residents, edit places: [Place]) {
  proved require @is_ready(shelters)
  claim @improves(shelters, places, old places)
  claim every cell in @dense {
    @grid.size_of(cell) >= @min_shelters or @is_cell_done(shelters, places, cell)
  }

  cells = @large_cells()
  edges = parallel.map(cells, cell => @find_edges(shelters, cell))
  for k, cell in cells {
    invariant every done in cells[..k] { @is_cell_done(shelters, places, done) }

    @place_cell_edges(shelters, cell, edges[k], edit places)
  }
}

fn Clusterer.place_cell_edges(
  self,
  shelters: Residents,
  cell: Size,
  edges: [Place],
  edit places: [Place],
) {
  proved require @grid.holds(shelters)
    and cell < @grid.cell_count
    and @are_edges(shelters, cell, edges)
  claim @improves(shelters, places, old places) and @is_cell_done(shelters, places, cell)

  start = @grid.spots_of(cell).start
  for i, place in edges {
    invariant every spot in start..start + i { @is_done(shelters, places, spot) }

    if not place.is_isolated() { @set_place(shelters, start + i, place, edit places) }
  }
}

// Returns a place for each of the cell's spots, which is isolated unless it's an edge. If they're
// all cores, it's empty.
fn Clusterer.find_edges(self, shelters: Residents, cell: Size) -> List<Place> {
  proved require @grid.holds(shelters) and cell < @grid.cell_count and @grid.size_of(cell) > 0
  claim @are_edges(shelters, cell, result)

  own = @grid.spots_of(cell)
  var queries = @unlabeled_queries(shelters, own)
  if queries.is_empty() { return [] }
  var cores = @cores_near(shelters, own), places = List.filled(own.size(), Place.isolated())
  spec offered = cores
  neighbors.place_edges(edit queries, edit cores, @grid.radius, edit places)
  prove every i, place in places {
    if @is_labeled(own.start + i) {
      place.is_isolated()
    } else {
      @is_right(shelters, own.start + i, place)
    }
  } by {
    if not @is_labeled(own.start + i) {
      the_nearest_offered_is_right(self, shelters, own.start + i, offered, place)
    }
  }

  places
}

fn Clusterer.unlabeled_queries(self, shelters: Residents, own: Run) -> List<Query> {
  claim @are_queries(shelters, result, own.start, own.end)

  var queries = List<Query>()
  for spot in own.start..own.end {
    if @spot_labels[spot] != no_label { continue }
    queries.push(Query { point: @grid.point_at(shelters, spot), answer_at: spot - own.start })
  }

  queries
}

fn Clusterer.cores_near(self, shelters: Residents, own: Run) -> List<Core> {
  proved require @grid.holds(shelters) and own.start < own.end <= shelters.count()
  claim @are_cores(shelters, result)
  claim every spot in own.start..own.end {
    @has_close_cores(shelters, result, spot, 0, shelters.count())
  }

  var cores = List<Core>()
  runs = @grid.spots_near(shelters, own)
  for row, run in runs {
    for spot in run.start..run.end {
      invariant @are_cores(shelters, cores)
        and every earlier in runs[..row] { @has_cores(shelters, cores, earlier.start, earlier.end) }
      invariant @has_cores(shelters, cores, run.start, spot)

      if @spot_labels[spot] != no_label { cores.push(@core_at(shelters, spot)) }
    }
  }

  cores
}
