// From the labels of the spots to the places of the shelters.
part of dbscan

// Whether exactly the cores have labels, and each spot that could be an edge will be tried as one.
spec fn Clusterer.is_sorted_out(self, shelters: Residents) -> Bool {
  @is_ready(shelters)
    and @is_labeled_exactly(shelters)
    and @are_loose(shelters)
    and every spot in 0..shelters.count() {
      @is_labeled(spot)
        or @is_set_aside(shelters, spot)
        or @dense_size() <= @grid.size_of(@grid.cell_of(spot)) < @min_shelters
    }
}

spec fn is_scattered(
  before: Label,
  after: Label,
  place: Place?,
  sets: Labels,
  label_places: [Place],
) -> Bool {
  after == sets.parent(before) and before < label_places.size and place == label_places[before]
}

// Whether each core has its label's place, which it shares with its neighbors but no other chain.
spec fn Clusterer.has_placed_cores(
  self,
  shelters: Residents,
  places: [Place],
  first_group: Int,
  count: Int,
) -> Bool {
  (every spot in 0..shelters.count() {
    place = @place_of(places, spot)
    if @is_labeled(spot) {
      place.is_core()
        and place.group() == @group_of(@label_of(spot))
        and first_group <= place.group() < first_group + count
    }
  })
    and every a in 0..shelters.count() {
      every b in 0..shelters.count() {
        if @is_labeled(a) and @is_labeled(b) {
          if @place_of(places, a) == @place_of(places, b) {
            @chain_of(shelters, a) == @chain_of(shelters, b)
          } else {
            not @grid.are_neighbors(shelters, a, b)
          }
        }
      }
    }
}

spec fn Clusterer.has_placed_all(
  self,
  shelters: Residents,
  places: [Place],
  first_group: Int,
  count: Int,
) -> Bool {
  @grid.holds(shelters)
    and places.size == shelters.count()
    and @is_labeled_exactly(shelters)
    and @has_placed_cores(shelters, places, first_group, count)
    and every spot in 0..shelters.count() {
      @is_labeled(spot) or @is_right(shelters, spot, @place_of(places, spot))
    }
}

proof fn every_core_is_labeled(swept: Clusterer, after: Clusterer, shelters: Residents) {
  spec grid = swept.grid

  require swept.is_ready(shelters), swept.is_swept(shelters, shelters.count())
  require after.has_same_tile(swept), after.loose == swept.loose, after.is_sound(shelters)
  require every spot in 0..shelters.count() {
    if swept.is_labeled(spot) { after.is_labeled(spot) }
  }

  require every cell in after.dense { after.is_labeled_whole(shelters, cell) }

  claim after.is_sorted_out(shelters)

  prove every spot in 0..shelters.count() {
    if after.is_dense(spot) {
      after.is_labeled(spot) == after.is_core(shelters, spot)
        and (after.is_labeled(spot) or grid.size_of(grid.cell_of(spot)) < after.min_shelters)
    }
  } by {
    if grid.size_of(grid.cell_of(spot)) >= after.min_shelters {
      a_crowd_is_all_cores(after, shelters, grid.cell_of(spot))
    }
  }
}

proof fn every_edge_is_placed(
  clusterer: Clusterer,
  shelters: Residents,
  cores_only: [Place],
  with_sparse: [Place],
  places: [Place],
  first_group: Int,
  count: Int,
) {
  spec grid = clusterer.grid

  require clusterer.is_sorted_out(shelters),
    places.size == shelters.count(),
    clusterer.has_placed_cores(shelters, cores_only, first_group, count)
  require every spot in 0..shelters.count() {
    clusterer.is_labeled(spot) or clusterer.place_of(cores_only, spot).is_isolated()
  }

  require clusterer.improves(shelters, with_sparse, cores_only),
    clusterer.improves(shelters, places, with_sparse)
  require every loose in clusterer.loose {
    clusterer.are_lanes_done(shelters, with_sparse, loose, spots_at_once)
  }

  require every cell in clusterer.dense {
    grid.size_of(cell) >= clusterer.min_shelters or clusterer.is_cell_done(shelters, places, cell)
  }

  claim clusterer.has_placed_all(shelters, places, first_group, count)

  prove every spot in 0..shelters.count() { clusterer.is_done(shelters, places, spot) }
}

// The spot of shelter i.
spec fn spot_of(grid: CellGrid, shelters: Residents, i: Int) -> Int {
  opaque

  range_list(0, shelters.count()).find_where(spot => grid.source_of(spot) == i) else 0
}

// Whether a spot and a shelter are the same one.
spec fn Clusterer.is_at(self, shelters: Residents, places: [Place], i: Int, spot: Int) -> Bool {
  kept = rules_of(shelters, @radius(), @min_shelters)
  0 <= i < min(shelters.count(), places.size)
    and 0 <= spot < shelters.count()
    and @grid.source_of(spot) == i
    and kept.points[i] == @grid.point_of(shelters, spot)
    and kept.is_core(kept.points[i]) == @is_labeled(spot)
}

proof fn each_shelter_is_at_a_spot(clusterer: Clusterer, shelters: Residents, places: [Place]) {
  spec grid = clusterer.grid

  require grid.holds(shelters),
    places.size == shelters.count(),
    clusterer.is_labeled_exactly(shelters)

  claim every spot in 0..places.size {
    clusterer.is_at(shelters, places, grid.source_of(spot), spot)
  }

  claim every i in 0..places.size {
    0 <= spot_of(grid, shelters, i) < places.size
      and grid.source_of(spot_of(grid, shelters, i)) == i
  }

  spots_are_shelters(grid, shelters)
}

proof fn the_rules_are_kept(
  clusterer: Clusterer,
  shelters: Residents,
  places: [Place],
  first_group: Int,
  count: Int,
) {
  require clusterer.has_placed_all(shelters, places, first_group, count)

  spec kept = rules_of(shelters, clusterer.radius(), clusterer.min_shelters)
  claim kept.are_kept(shelters.serials, places)
  claim every place in places {
    place.is_isolated() or first_group <= place.group() < first_group + count
  }

  prove every i, point in kept.points {
    places[i].is_core() == kept.is_core(point)
      and (places[i].is_isolated() or first_group <= places[i].group() < first_group + count)
      and (kept.is_core(point)
        or kept.is_edge_or_isolated(point, places[i], shelters.serials, places))
  } by {
    one_shelter_keeps_them(clusterer, shelters, places, first_group, count, i)
  }

  prove every i, a in kept.points {
    every j, b in kept.points {
      if kept.is_core(a) and kept.is_core(b) {
        if places[i] == places[j] {
          kept.are_chained(a, b)
        } else {
          not are_close(a, b, kept.radius)
        }
      }
    }
  } by {
    two_cores_keep_them(clusterer, shelters, places, first_group, count, i, j)
  }

  prove every i, a in kept.points {
    every j, b in kept.points {
      if kept.is_core(a) and kept.is_core(b) and kept.are_chained(a, b) { places[i] == places[j] }
    }
  } by {
    rules.chains_stay_in_one_place(kept, places, i, j)
  }
}

proof fn two_cores_keep_them(
  clusterer: Clusterer,
  shelters: Residents,
  places: [Place],
  first_group: Int,
  count: Int,
  i: Int,
  j: Int,
) {
  require clusterer.has_placed_all(shelters, places, first_group, count),
    0 <= i < places.size,
    0 <= j < places.size

  spec kept = rules_of(shelters, clusterer.radius(), clusterer.min_shelters)

  require kept.is_core(kept.points[i]), kept.is_core(kept.points[j])

  claim if places[i] == places[j] {
    kept.are_chained(kept.points[i], kept.points[j])
  } else {
    not are_close(kept.points[i], kept.points[j], kept.radius)
  }

  each_shelter_is_at_a_spot(clusterer, shelters, places)
  (a, b) = (spot_of(clusterer.grid, shelters, i), spot_of(clusterer.grid, shelters, j))
  prove clusterer.is_at(shelters, places, i, a) and clusterer.is_at(shelters, places, j, b)
  prove clusterer.chain_of(shelters, a) == kept.chain_of(kept.points[i])
    and clusterer.chain_of(shelters, b) == kept.chain_of(kept.points[j])
  prove clusterer.grid.are_neighbors(shelters, a, b)
    == are_close(kept.points[i], kept.points[j], kept.radius)
  rules.chains_are_named(kept, kept.points[i], kept.points[j])
}

proof fn one_shelter_keeps_them(
  clusterer: Clusterer,
  shelters: Residents,
  places: [Place],
  first_group: Int,
  count: Int,
  i: Int,
) {
  require clusterer.has_placed_all(shelters, places, first_group, count), 0 <= i < places.size

  spec kept = rules_of(shelters, clusterer.radius(), clusterer.min_shelters)
  spec point = kept.points[i]
  claim places[i].is_core() == kept.is_core(point)
  claim places[i].is_isolated() or first_group <= places[i].group() < first_group + count
  claim kept.is_core(point) or kept.is_edge_or_isolated(point, places[i], shelters.serials, places)

  each_shelter_is_at_a_spot(clusterer, shelters, places)
  grid = clusterer.grid
  spot = spot_of(grid, shelters, i)
  if not clusterer.is_labeled(spot) {
    close_cores_are_alike(clusterer, shelters, places, i, spot)
    if clusterer.has_close_core(shelters, spot) {
      core = chosen_core(clusterer, shelters, spot, places[i])
      a_right_edge_has_a_core(clusterer, shelters, spot, places[i])
      the_nearest_is_alike(clusterer, shelters, places, i, spot, core)
      prove places[i].group() == places[grid.source_of(core)].group()
    } else {
      prove places[i].is_isolated()
    }
  }
}

spec fn chosen_core(clusterer: Clusterer, shelters: Residents, spot: Int, place: Place) -> Int {
  opaque

  range_list(0, shelters.count()).find_where(
    core => clusterer.is_nearest(shelters, spot, core)
      and place.code == 2 * clusterer.group_of(clusterer.label_of(core))
  ) else 0
}

proof fn a_right_edge_has_a_core(
  clusterer: Clusterer,
  shelters: Residents,
  spot: Int,
  place: Place,
) {
  require clusterer.is_right(shelters, spot, place), clusterer.has_close_core(shelters, spot)

  spec core = chosen_core(clusterer, shelters, spot, place)
  claim 0 <= core < shelters.count() and clusterer.is_nearest(shelters, spot, core)
  claim place.code == 2 * clusterer.group_of(clusterer.label_of(core))
}

proof fn close_cores_are_alike(
  clusterer: Clusterer,
  shelters: Residents,
  places: [Place],
  i: Int,
  spot: Int,
) {
  spec grid = clusterer.grid

  require grid.holds(shelters),
    places.size == shelters.count(),
    clusterer.is_labeled_exactly(shelters),
    clusterer.is_at(shelters, places, i, spot)

  spec kept = rules_of(shelters, clusterer.radius(), clusterer.min_shelters)
  claim every j, other in kept.points {
    kept.is_close_core(kept.points[i], other)
      == clusterer.is_close_core(shelters, spot, spot_of(grid, shelters, j))
  }

  each_shelter_is_at_a_spot(clusterer, shelters, places)
}

proof fn the_nearest_is_alike(
  clusterer: Clusterer,
  shelters: Residents,
  places: [Place],
  i: Int,
  spot: Int,
  core: Int,
) {
  spec grid = clusterer.grid

  require grid.holds(shelters),
    places.size == shelters.count(),
    clusterer.is_labeled_exactly(shelters),
    clusterer.is_at(shelters, places, i, spot)
  require clusterer.is_nearest(shelters, spot, core),
    clusterer.is_at(shelters, places, grid.source_of(core), core)

  spec kept = rules_of(shelters, clusterer.radius(), clusterer.min_shelters)
  claim kept.is_nearest(kept.points[i], grid.source_of(core), shelters.serials)

  each_shelter_is_at_a_spot(clusterer, shelters, places)
  close_cores_are_alike(clusterer, shelters, places, i, spot)
  prove every j, other in kept.points {
    found = clusterer.core_of(shelters, spot_of(grid, shelters, j))
    found.point == other and found.serial == shelters.serials[j]
  }
}
