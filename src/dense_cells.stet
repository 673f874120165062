// The cells that are crowded or very large. They come after the sparse ones.
part of dbscan

// Marks a cell's cores until their label is known.
const unlabeled_core: Label = u32.max_value()

// The nearest rows are tried first, since they usually settle the question.
const nearest_first = [2, 1, 3, 0, 4]

simd fn Clusterer.label_dense_cells(edit self, shelters: Residents) {
  @undecided.clear()
  @with_edges.clear()
  for i in 0..@dense.size {
    cell = @dense[i]
    own = @grid.spots_of(cell)
    if own.size() < @min_shelters {
      @label_large_cell(shelters, cell)
      continue
    }

    // The shelters of a cell are all close to each other, so a crowded one qualifies all at once.
    label = @join_cell(shelters, cell, true)
    for at in own.start..own.end by spots_at_once {
      fill_lanes(edit @spot_labels, at, first_lanes(own.end - at), label)
    }
  }

  @join_undecided(shelters)
}

// With a high minimum, a cell can be large and still not be crowded.
fn Clusterer.label_large_cell(edit self, shelters: Residents, cell: Size) {
  hint.no_inline()
  own = @grid.spots_of(cell)
  core_count = @mark_cores(shelters, own, @grid.spots_near(own))
  if core_count < own.size() { @with_edges.push(cell) }
  if core_count == 0 { return }
  joined = @join_cell(shelters, cell, false)
  for edit label in @spot_labels[own.start..own.end] {
    if label == unlabeled_core { label = joined }
  }
}

// Returns how many there are.
fn Clusterer.mark_cores(edit self, shelters: Residents, own: Run, near: [Run; rows_near]) -> Size {
  var queries = List.filled_by(own.size(), i => Query {
    point: @grid.point_at(shelters, own.start + i),
    answer_at: i,
  })

  var others = List<Point>(), is_core = List.filled(own.size(), false)
  for run in near {
    for spot in run.start..run.end {
      if not own.start <= spot < own.end { others.push(@grid.point_at(shelters, spot)) }
    }
  }

  neighbors.mark_crowded(
    edit queries,
    edit others,
    @min_shelters - own.size(),
    @grid.radius,
    edit is_core,
  )
  for i in 0..own.size() {
    if is_core[i] { @spot_labels[own.start + i] = unlabeled_core }
  }

  is_core.count(flag => flag)
}

// Joins a cell's cores to those of the labeled cells that they touch, and returns their label.
inline fn Clusterer.join_cell(
  edit self,
  shelters: Residents,
  cell: Size,
  is_crowded: Bool,
) -> Label {
  var label = no_label
  for row in nearest_first {
    cells = @grid.cells_near(cell, row)
    labeled = differing(@cell_labels, cells.start, no_label) & first_lanes(cells.size())
    var others = labeled & differing(@cell_labels, cells.start, label)
    while others != 0 {
      k = others.bit_width() - 1
      label = @try_join(shelters, cell, is_crowded, label, cells.start + k)
      others &= differing(@cell_labels, cells.start, label) & first_lanes(k)
    }
  }

  if label == no_label { label = @sets.add() }
  @cell_labels[cell] = label
  label
}

// Returns the cell's new label, which is a root unless it still has none.
simd fn Clusterer.try_join(
  edit self,
  shelters: Residents,
  cell: Size,
  is_crowded: Bool,
  label: Label,
  other: Size,
) -> Label {
  hint.no_inline()
  root = @sets.root_of(@cell_labels[other])
  @cell_labels[other] = root
  if root == label { return label }
  does_touch = @touch_at_a_glance(shelters, cell, is_crowded, other) else {
    @undecided.push((cell, other))
    return label
  }

  if not does_touch { label } else if label == no_label { root } else { @sets.join(label, root) }
}

// Tries the first spots of each cell, and returns none if that doesn't settle it.
inline fn Clusterer.touch_at_a_glance(
  self,
  shelters: Residents,
  cell: Size,
  is_crowded: Bool,
  other: Size,
) -> Bool? {
  (ours, theirs) = (@grid.spots_of(cell), @grid.spots_of(other))
  end = min(theirs.end, theirs.start + max_scanned)
  for spot in ours.start..min(ours.end, ours.start + max_scanned) {
    if not is_crowded and @spot_labels[spot] == no_label { continue }
    for at in theirs.start..end by spots_at_once {
      if @close_cores(shelters, spot, at, end) != 0 { return true }
    }
  }

  if max(ours.size(), theirs.size()) <= max_scanned { false } else { none }
}

// The costly pairs come last, when most of them have been joined by way of other cells.
fn Clusterer.join_undecided(edit self, shelters: Residents) {
  for (a, b) in @undecided {
    ours = @sets.root_of(@cell_labels[a])
    theirs = @sets.root_of(@cell_labels[b])
    if ours != theirs
        and contact.touch(@core_points(shelters, a), @core_points(shelters, b), @grid.radius) {
      _ = @sets.join(ours, theirs)
    }
  }
}

fn Clusterer.core_points(self, shelters: Residents, cell: Size) -> List<Point> {
  var points = List<Point>()
  spots = @grid.spots_of(cell)
  for spot in spots.start..spots.end {
    if @spot_labels[spot] != no_label { points.push(@grid.point_at(shelters, spot)) }
  }

  points
}

fn Clusterer.place_dense_edges(self, shelters: Residents, edit places: [Place]) {
  for cell in @with_edges {
    own = @grid.spots_of(cell)
    @place_edges_together(shelters, own, @grid.spots_near(own), edit places)
  }
}

fn Clusterer.place_edges_together(
  self,
  shelters: Residents,
  own: Run,
  near: [Run; rows_near],
  edit places: [Place],
) {
  var queries = List<Query>(), cores = List<Core>()
  for spot in own.start..own.end {
    if @spot_labels[spot] != no_label { continue }
    queries.push(Query { point: @grid.point_at(shelters, spot), answer_at: @grid.sources[spot] })
  }

  for run in near {
    for spot in run.start..run.end {
      if @spot_labels[spot] != no_label { cores.push(@core_at(shelters, spot)) }
    }
  }

  neighbors.place_edges(edit queries, edit cores, @grid.radius, edit places)
}
