// DBSCAN on one tile. It finds the cores, and joins each to the cores near it that already have
// labels. Then it gives each other shelter to its nearest core. A cell is *dense* if it's crowded
// or very large, and is then dealt with whole. The other cells are *sparse*.
//
// Far out in the margin, a core may be missed for want of its neighbors. But none is missed within
// the radius of the tile's own shelters, and nothing is ever wrongly taken for a core.
part sparse_cells
part dense_cells
part edges
part proofs/dbscan
part proofs/dense_cells
part proofs/edges
part proofs/places

import masks
import parallel
import ./candidates { Candidates, is_strip }
import ./cell_table { Run, rows_near }
import ./contact
import ./counting
import ./geometry { Point, Radius, are_close }
import ./cell_grid {
  CellGrid, all_neighbors_are_counted, cell_has_its_spots, cell_mates_are_neighbors,
  floats_are_safe, is_rising, neighbors_are_in_near_cells, runs_are_listed, spots_are_shelters,
  spots_in,
}
import ./labels { Label, Labels, differing, label_in, no_label }
import ./neighbors { Core, Query, count_close, is_preferred }
import ./place { Place }
import ./residents { Residents }
import ./rough { Row, squared_distances }
import ./row_masks { fill_lanes, first_lanes, is_within, row_at, spots_at_once }
import ./rules { Rules }
import ./scratch { make_room }
import ./tiling { Corner }
import ./vectors { lanes_in }

// How many shelters a core has within the radius, counting itself.
pub type MinShelters = Int where it >= 1

// A cell with more shelters than this is searched by halving it, and not a shelter at a time.
const max_scanned = 128

// The lists are used again for each tile. A core's spot and its cell have labels of the same set.
pub type Clusterer {
  min_shelters: MinShelters,
  grid: CellGrid,
  sets: Labels,
  spot_labels: List<Label> = [],
  cell_labels: List<Label> = [],
  label_places: List<Place> = [],
  candidates: Candidates = Candidates.new(),
  dense: List<Size> = [],
  loose: List<Loose> = [],             // the strips that may have edges
  undecided: List<(Size, Size)> = [],  // cells that are too large to compare at a glance
}

pub fn Clusterer.new(radius: Radius, min_shelters: MinShelters) -> Clusterer {
  claim result.radius() == radius and result.min_shelters == min_shelters

  Clusterer { min_shelters, grid: CellGrid.new(radius), sets: Labels.new() }
}

// Sets each shelter's place, and returns the number of groups, which count from `first_group`. If
// an edge is equally near two cores, it joins the one with the lower serial.
pub fn Clusterer.cluster(
  edit self,
  shelters: Residents,
  corner: Corner,
  first_group: Size,
  edit places: [Place],
) -> Size {
  require places.size == shelters.count()
  claim @radius() == (old self).radius() and @min_shelters == old @min_shelters
  claim rules_of(shelters, @radius(), @min_shelters).are_kept(shelters.serials, places)
  claim every place in places {
    place.is_isolated() or first_group <= place.group() < first_group + result
  }

  if places.size < @min_shelters {
    places.fill(Place.isolated())
    return 0
  }

  @label_tile(shelters, corner)
  group_count = @place_cores(shelters, first_group, edit places)
  spec cores_only = places
  @place_sparse_edges(shelters, edit places)
  spec with_sparse = places
  @place_dense_edges(shelters, edit places)
  proof every_edge_is_placed(
    self, shelters, cores_only, with_sparse, places, first_group, group_count,
  )
  proof the_rules_are_kept(self, shelters, places, first_group, group_count)
  group_count
}

pub spec fn Clusterer.radius(self) -> Radius { @grid.radius }

// Gives a label to each core, and to nothing else.
fn Clusterer.label_tile(edit self, shelters: Residents, corner: Corner) {
  claim @radius() == (old self).radius() and @min_shelters == old @min_shelters
  claim @is_sorted_out(shelters) and @is_sound(shelters) and @is_complete(shelters)

  @grid.fill(shelters, corner)
  @sets.clear()
  clear_labels(edit @spot_labels, shelters.count())
  clear_labels(edit @cell_labels, @grid.cell_count)
  @grid.find_cells(min(@min_shelters, max_scanned + 1), edit @dense)
  @label_sparse_cells(shelters)
  spec swept = self
  if not @dense.is_empty() { @label_dense_cells(shelters) }
  proof every_core_is_labeled(swept, self, shelters)
}

// A mask may read past the last label.
fn clear_labels(edit labels: List<Label>, count: Size) {
  claim every at in 0..count { label_in(labels, at) == no_label }

  make_room(edit labels, count + spots_at_once, no_label)
  labels[..count].fill(no_label)
}

// Returns the number of groups, and leaves every other shelter isolated for now.
fn Clusterer.place_cores(
  edit self,
  shelters: Residents,
  first_group: Size,
  edit places: [Place],
) -> Size {
  proved require places.size == shelters.count()
  proved require @is_sorted_out(shelters) and @is_sound(shelters) and @is_complete(shelters)
  claim @has_same_tile(old self) and @is_sorted_out(shelters)
  claim @has_placed_cores(shelters, places, first_group, result)
  claim every spot in 0..shelters.count() {
    @is_labeled(spot) or @place_of(places, spot).is_isolated()
  }

  group_count = @sets.number_sets(first_group, edit @label_places)
  scatter_places(
    @grid.sources[..places.size],
    @sets,
    @label_places,
    edit @spot_labels[..places.size],
    edit places,
  )
  prove every spot in 0..places.size {
    label = (old self).label_of(spot)
    @label_of(spot) == @sets.parent(label) and @label_places.get(label) == @place_of(places, spot)
  }

  prove every spot in 0..places.size { @is_labeled(spot) == (old self).is_labeled(spot) }
  group_count
}

// Also gives each core its set's root as its label.
simd fn scatter_places(
  sources: [Size],
  sets: Labels,
  label_places: [Place],
  edit labels: [Label],
  edit places: [Place],
) {
  require labels.size == sources.size
  proved require sources.all_distinct(source => source)
  claim every spot, source in sources {
    is_scattered(old labels[spot], labels[spot], places.get(source), sets, label_places)
  }

  for spot, edit label in labels {
    places[sources[spot]] = label_places[label]
    label = sets.parent_of(label)
  }
}

inline fn Clusterer.close_cores(self, shelters: Residents, spot: Size, at: Size, end: Size) -> u16 {
  proved require @grid.holds(shelters) and spot < shelters.count() and end <= shelters.count()
  claim every k in 0..spots_at_once {
    has_bit(result, k)
      == (at + k < end and @grid.are_neighbors(shelters, spot, at + k) and @is_labeled(at + k))
  }

  @grid.close_spots(shelters, spot, at, end) & differing(@spot_labels, at, no_label)
}
