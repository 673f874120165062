// DBSCAN on one tile. A sweep over the cells finds the cores, and joins each to the earlier cores
// that are close to it. Then each other shelter is given to its nearest core.
//
// Far out in the margin, a core may be missed for want of its neighbors. But none is missed within
// the radius of the tile's own shelters, and nothing is ever wrongly taken for a core.
import hint
import ./cell_table { Run, rows_near }
import ./contact
import ./geometry { Point, Radius, reach }
import ./grid { Grid }
import ./labels { Label, Labels, no_label }
import ./neighbors { Core, Query }
import ./batch { lanes, mask_of }
import ./piles { Residents }
import ./place { Place }
import ./scratch { make_room }
import ./tiling { Corner }

// How many shelters a core has within the radius, counting itself.
pub type MinShelters = Int where it >= 1

// A cell with more shelters than this is searched by halving it, and not a shelter at a time.
const max_scanned = 64

// Marks a cell's cores until their label is known.
const unlabeled_core: Label = u32.max_value()

// The lists are used again for each tile. A core's spot and its cell have labels of the same set.
// `undecided` has the pairs of cells that are too large to compare at a glance, and `with_edges`
// has the cells where there may be an edge.
pub type Clusterer {
  min_shelters: MinShelters,
  grid: Grid,
  sets: Labels,
  spot_labels: List<Label> = [],
  cell_labels: List<Label> = [],
  undecided: List<(Size, Size)> = [],
  with_edges: List<Size> = [],
  label_places: List<Place> = [],
}

pub fn Clusterer.new(radius: Radius, min_shelters: MinShelters) -> Clusterer {
  Clusterer { min_shelters, grid: Grid.new(radius), sets: Labels.new() }
}

// Sets each shelter's place, and returns the number of groups, which count from `first_group`.
// If an edge is equally near two
// cores, it joins the one with the lower serial.
pub fn Clusterer.cluster(
  edit self,
  shelters: Residents,
  corner: Corner,
  first_group: Size,
  edit places: [Place],
) -> Size {
  require places.size == shelters.count()

  if shelters.count() < @min_shelters {
    places.fill(Place.isolated())
    return 0
  }

  @grid.fill(shelters, corner)
  @sets.clear()

  // This never shrinks, since an empty run may start at a spot of an earlier tile.
  make_room(edit @spot_labels, shelters.count() + lanes, no_label)
  @spot_labels[..shelters.count()].fill(no_label)
  @cell_labels.clear()
  @cell_labels.grow_by(@grid.cell_count, no_label)
  @undecided.clear()
  @with_edges.clear()

  @sweep(shelters)
  @join_undecided(shelters)
  group_count = @sets.number_sets(first_group, edit @label_places)
  for spot, source in @grid.sources[..shelters.count()] {
    places[source] = @label_places[@spot_labels[spot]]
  }

  @place_edges(shelters, edit places)
  group_count
}

simd fn Clusterer.sweep(edit self, shelters: Residents) {
  for cell in 0..@grid.cell_count {
    // The shelters of a cell are all close to each other, so a crowded one qualifies all at once.
    own = @grid.spots_of(cell)
    if own.size() >= @min_shelters {
      @spot_labels[own.start..own.end].fill(@join_cell(shelters, cell, true))
      continue
    }

    near = @grid.spots_near(cell)
    var total = 0, longest = 0
    for run in near {
      (total, longest) = (total + run.size(), max(longest, run.size()))
    }

    if total < @min_shelters {
      if total > 1 { @with_edges.push(cell) }
    } else if longest <= lanes {
      @sweep_sparse(shelters, cell, own, near)
    } else {
      @sweep_dense(shelters, cell, own, near)
    }
  }
}

// Each row fits in the lanes, so the masks that count a shelter's neighbors also say which to join.
inline fn Clusterer.sweep_sparse(
  edit self,
  shelters: Residents,
  cell: Size,
  own: Run,
  near: [Run; rows_near],
) {
  var may_have_edge = false
  for spot in own.start..own.end {
    var close: u64 = 0
    for row in 0..rows_near {
      close |= u64(@grid.close_lanes(shelters, spot, near[row].start, near[row].end))
        << (lanes * row)
    }

    if close.count_ones() < @min_shelters {
      may_have_edge |= close.count_ones() > 1
      continue
    }

    var label = no_label
    var cores = close & @differing_lanes(near, no_label)
    if cores == 0 {
      label = @sets.add()
    } else {
      label = @label_in(near, cores)
      cores &= @differing_lanes(near, label)
      while cores != 0 {
        label = @sets.join(label, @label_in(near, cores))
        cores &= cores - 1
      }
    }

    @spot_labels[spot] = label
    @cell_labels[cell] = label
  }

  if may_have_edge { @with_edges.push(cell) }
}

// Covers the rows that the sweep has reached. Later spots have no labels yet.
inline fn Clusterer.differing_lanes(self, near: [Run; rows_near], label: Label) -> u64 {
  var mask: u64 = 0
  for row in 0..=reach {
    labels = @spot_labels[near[row].start..near[row].start + lanes]
    mask |= u64(mask_of(k => labels[k] != label)) << (lanes * row)
  }

  mask
}

// Returns the label in the mask's first lane.
inline fn Clusterer.label_in(self, near: [Run; rows_near], mask: u64) -> Label {
  lane = mask.trailing_zeros()
  starts = [near[0].start, near[1].start, near[2].start]
  @spot_labels[starts[lane / lanes] + lane % lanes]
}

simd fn Clusterer.sweep_dense(
  edit self,
  shelters: Residents,
  cell: Size,
  own: Run,
  near: [Run; rows_near],
) {
  hint.no_inline()
  if own.size() <= max_scanned {
    for spot in own.start..own.end {
      @spot_labels[spot] = if @has_neighbors(shelters, spot, near) {
        unlabeled_core
      } else {
        no_label
      }
    }
  } else {
    @mark_cores_together(shelters, own, near)
  }

  core_count = @spot_labels[own.start..own.end].count(label => label != no_label)
  if core_count < own.size() { @with_edges.push(cell) }
  if core_count == 0 { return }
  joined = @join_cell(shelters, cell, false)
  for edit label in @spot_labels[own.start..own.end] { label = min(label, joined) }
}

inline fn Clusterer.has_neighbors(
  self,
  shelters: Residents,
  spot: Size,
  near: [Run; rows_near],
) -> Bool {
  var count = 0
  for row in [2, 1, 3, 0, 4] {
    run = near[row]
    for at in run.start..run.end by lanes {
      count += @grid.close_lanes(shelters, spot, at, run.end).count_ones()
    }

    if count >= @min_shelters { return true }
  }

  false
}

fn Clusterer.mark_cores_together(edit self, shelters: Residents, own: Run, near: [Run; rows_near]) {
  var queries = List.filled_by(own.size(), i => Query {
    point: @grid.point_at(shelters, own.start + i),
    answer_at: i,
  })

  var others = List<Point>(), is_core = List.filled(own.size(), false)
  for run in near {
    for spot in run.start..run.end {
      if not own.start <= spot < own.end { others.push(@grid.point_at(shelters, spot)) }
    }
  }

  neighbors.mark_crowded(
    edit queries,
    edit others,
    @min_shelters - own.size(),
    @grid.radius,
    edit is_core,
  )
  for i in 0..own.size() {
    if is_core[i] { @spot_labels[own.start + i] = unlabeled_core }
  }
}

// Joins a cell's cores to those of the earlier cells that they touch, and returns their label. The
// nearest cells are tried first, since the rest have then usually been joined by way of those.
simd fn Clusterer.join_cell(edit self, shelters: Residents, cell: Size, is_crowded: Bool) -> Label {
  hint.no_inline()
  var label = no_label
  for row in reverse 0..=reach {
    cells = @grid.cells_near(cell, row)
    for other in reverse cells.start..(if row == reach { cell } else { cells.end }) {
      theirs = @cell_labels[other]
      if (theirs == label) | (theirs == no_label) { continue }
      root = @sets.root_of(theirs)
      if root == label { continue }
      match @touch_at_a_glance(shelters, cell, is_crowded, other) {
        some(true) => label = if label == no_label { root } else { @sets.join(label, root) }
        some(false) => {}
        none => @undecided.push((cell, other))
      }
    }
  }

  if label == no_label { label = @sets.add() }
  @cell_labels[cell] = label
  label
}

// Tries the first spots of each cell, and returns none if that doesn't settle it.
inline fn Clusterer.touch_at_a_glance(
  self,
  shelters: Residents,
  cell: Size,
  is_crowded: Bool,
  other: Size,
) -> Bool? {
  (ours, theirs) = (@grid.spots_of(cell), @grid.spots_of(other))
  end = min(theirs.end, theirs.start + max_scanned)
  for spot in ours.start..min(ours.end, ours.start + max_scanned) {
    if not is_crowded and @spot_labels[spot] == no_label { continue }
    for at in theirs.start..end by lanes {
      if @close_cores(shelters, spot, at, end) != 0 { return true }
    }
  }

  if max(ours.size(), theirs.size()) <= max_scanned { false } else { none }
}

inline fn Clusterer.close_cores(self, shelters: Residents, spot: Size, at: Size, end: Size) -> u32 {
  labels = @spot_labels[at..at + lanes]
  @grid.close_lanes(shelters, spot, at, end) & mask_of(k => labels[k] != no_label)
}

// The costly pairs come last, when most of them have been joined by way of other cells.
fn Clusterer.join_undecided(edit self, shelters: Residents) {
  for (a, b) in @undecided {
    ours = @sets.root_of(@cell_labels[a])
    theirs = @sets.root_of(@cell_labels[b])
    if ours != theirs
        and contact.touch(@core_points(shelters, a), @core_points(shelters, b), @grid.radius) {
      _ = @sets.join(ours, theirs)
    }
  }
}

fn Clusterer.core_points(self, shelters: Residents, cell: Size) -> List<Point> {
  var points = List<Point>()
  spots = @grid.spots_of(cell)
  for spot in spots.start..spots.end {
    if @spot_labels[spot] != no_label { points.push(@grid.point_at(shelters, spot)) }
  }

  points
}

simd fn Clusterer.place_edges(self, shelters: Residents, edit places: [Place]) {
  var cores = List<Core>()
  for cell in @with_edges {
    (own, near) = (@grid.spots_of(cell), @grid.spots_near(cell))
    if own.size() > max_scanned {
      @place_edges_together(shelters, own, near, edit places)
      continue
    }

    for spot in own.start..own.end {
      if @spot_labels[spot] != no_label { continue }
      cores.clear()
      for run in near {
        for at in run.start..run.end by lanes {
          var close = @close_cores(shelters, spot, at, run.end)
          while close != 0 {
            cores.push(@core_at(shelters, at + close.trailing_zeros()))
            close &= close - 1
          }
        }
      }

      source = @grid.sources[spot]
      if neighbors.nearest_core(shelters.point(source), cores, @grid.radius) is some(core) {
        places[source] = Place.edge(core.settlement)
      }
    }
  }
}

fn Clusterer.place_edges_together(
  self,
  shelters: Residents,
  own: Run,
  near: [Run; rows_near],
  edit places: [Place],
) {
  var queries = List<Query>(), cores = List<Core>()
  for spot in own.start..own.end {
    if @spot_labels[spot] != no_label { continue }
    queries.push(Query { point: @grid.point_at(shelters, spot), answer_at: @grid.sources[spot] })
  }

  for run in near {
    for spot in run.start..run.end {
      if @spot_labels[spot] != no_label { cores.push(@core_at(shelters, spot)) }
    }
  }

  neighbors.place_edges(edit queries, edit cores, @grid.radius, edit places)
}

inline fn Clusterer.core_at(self, shelters: Residents, spot: Size) -> Core {
  shelter = shelters.get(@grid.sources[spot])
  Core {
    point: shelter.point,
    shelter: shelter.serial,
    settlement: @label_places[@spot_labels[spot]].group(),
  }
}
