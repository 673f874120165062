// The cells that are crowded or very large. They come after the sparse ones.
part of dbscan

import ./residents { Residents }

// Marks a cell's cores until their label is known.
const unlabeled_core: Label = u32.max_value()

// How many spots of each cell are tried before a pair of cells is put off.
const max_glanced = 64

// The nearest rows are tried first, since they usually settle the question.
const nearest_first = [2, 1, 3, 0, 4]

simd fn Clusterer.label_dense_cells(edit self, shelters: Residents) {
  proved require @is_ready(shelters)

  @undecided.clear()
  for i in 0..@dense.size {
    cell = @dense[i]
    own = @grid.spots_of(cell)
    if own.size() < @min_shelters { continue }

    // The shelters of a cell are all close to each other, so a crowded one qualifies all at once.
    label = @join_cell(shelters, cell, true)
    for at in own.start..own.end by spots_at_once {
      fill_lanes(edit @spot_labels, at, first_lanes(own.end - at), label)
    }
  }

  @label_large_cells(shelters)
  @join_undecided(shelters)
}

// With a high minimum, a cell can be large and still not be crowded. Those are slow, and may all be
// in one tile, so idle cores help with them.
fn Clusterer.large_cells(self) -> List<Size> {
  if @min_shelters <= max_scanned { return [] }
  @dense.filter(cell => @grid.spots_of(cell).size() < @min_shelters)
}

fn Clusterer.label_large_cells(edit self, shelters: Residents) {
  proved require @is_ready(shelters)

  cells = @large_cells()
  for k, is_core in parallel.map(cells, cell => @find_cores(shelters, cell)) {
    if not is_core.has(true) { continue }
    start = @grid.spots_of(cells[k]).start
    @label_flagged(start, is_core, unlabeled_core)
    @label_flagged(start, is_core, @join_cell(shelters, cells[k], false))
  }
}

fn Clusterer.label_flagged(edit self, start: Size, flags: [Bool], label: Label) {
  for i, flag in flags {
    if flag { @spot_labels[start + i] = label }
  }
}

// Returns a flag for each of the cell's spots.
fn Clusterer.find_cores(self, shelters: Residents, cell: Size) -> List<Bool> {
  proved require @grid.holds(shelters) and cell < @grid.cell_count and @grid.size_of(cell) > 0

  own = @grid.spots_of(cell)
  near = @grid.spots_near(shelters, own)
  if near.sum(run => run.size()) < @min_shelters { return List.filled(own.size(), false) }
  var queries = List.filled_by(own.size(), i => Query {
    point: @grid.point_at(shelters, own.start + i),
    answer_at: i,
  })

  var others = List<Point>(), is_core = List.filled(own.size(), false)
  for run in near {
    for spot in run.start..run.end {
      if not own.start <= spot < own.end { others.push(@grid.point_at(shelters, spot)) }
    }
  }

  neighbors.mark_crowded(
    edit queries,
    edit others,
    @min_shelters - own.size(),
    @grid.radius,
    edit is_core,
  )
  is_core
}

// Joins a cell's cores to those of the labeled cells that they touch, and returns their label.
inline fn Clusterer.join_cell(
  edit self,
  shelters: Residents,
  cell: Size,
  is_crowded: Bool,
) -> Label {
  proved require @grid.holds(shelters) and cell < @grid.cell_count

  var label = no_label
  for row in nearest_first {
    cells = @grid.cells_near(cell, row)
    labeled = differing(@cell_labels, cells.start, no_label) & first_lanes(cells.size())
    var others = labeled & differing(@cell_labels, cells.start, label)
    while others != 0 {
      invariant is_within(others, cells.size())

      k = others.bit_width() - 1
      prove has_bit(others, k)
      label = @try_join(shelters, cell, is_crowded, label, cells.start + k)
      others &= differing(@cell_labels, cells.start, label) & first_lanes(k)
    }
  }

  if label == no_label { label = @sets.add(proof_only(0)) }
  @cell_labels[cell] = label
  label
}

// Returns the cell's new label, which is a root unless it still has none.
simd fn Clusterer.try_join(
  edit self,
  shelters: Residents,
  cell: Size,
  is_crowded: Bool,
  label: Label,
  other: Size,
) -> Label {
  claim identical(@grid, old @grid)
  proved require @grid.holds(shelters) and cell < @grid.cell_count and other < @grid.cell_count

  root = @sets.root_of(@cell_labels[other])
  @cell_labels[other] = root
  if root == label { return label }
  does_touch = @touch_at_a_glance(shelters, cell, is_crowded, other) else {
    @undecided.push((cell, other))
    return label
  }

  if not does_touch { label } else if label == no_label { root } else { @sets.join(label, root) }
}

// All of a crowded cell's spots are cores, even before they have a label.
spec fn Clusterer.cores_touch(
  self,
  shelters: Residents,
  cell: Int,
  is_crowded: Bool,
  other: Int,
) -> Bool {
  any a in @grid.start_of(cell)..@grid.start_of(cell + 1) {
    (is_crowded or @is_labeled(a))
      and @reaches_core(shelters, a, @grid.start_of(other), @grid.start_of(other + 1))
  }
}

spec fn Clusterer.reaches_core(self, shelters: Residents, spot: Int, start: Int, end: Int) -> Bool {
  any other in start..end {
    @is_labeled(other) and @grid.are_neighbors(shelters, spot, other)
  }
}

// Tries the first spots of each cell, and returns none if that doesn't settle it.
inline fn Clusterer.touch_at_a_glance(
  self,
  shelters: Residents,
  cell: Size,
  is_crowded: Bool,
  other: Size,
) -> Bool? {
  proved require @grid.holds(shelters) and cell < @grid.cell_count and other < @grid.cell_count
  claim if result is some(does_touch) {
    does_touch == @cores_touch(shelters, cell, is_crowded, other)
  }

  claim if max(@grid.size_of(cell), @grid.size_of(other)) <= max_glanced { result is not none }

  (ours, theirs) = (@grid.spots_of(cell), @grid.spots_of(other))
  end = min(theirs.end, theirs.start + max_glanced)
  for spot in ours.start..min(ours.end, ours.start + max_glanced) {
    invariant every a in ours.start..spot {
      not (is_crowded or @is_labeled(a)) or not @reaches_core(shelters, a, theirs.start, end)
    }

    if not is_crowded and @spot_labels[spot] == no_label { continue }
    for at in theirs.start..end by spots_at_once {
      invariant not @reaches_core(shelters, spot, theirs.start, min(at, end))

      found = @close_cores(shelters, spot, at, end)
      prove if found != 0 { has_bit(found, found.trailing_zeros()) }
      if found != 0 { return true }
      prove every b in at..min(at + spots_at_once, end) {
        not has_bit(found, b - at)
          and not (@is_labeled(b) and @grid.are_neighbors(shelters, spot, b))
      }
    }
  }

  if max(ours.size(), theirs.size()) <= max_glanced { false } else { none }
}

// The costly pairs come last, when most of them have been joined by way of other cells.
fn Clusterer.join_undecided(edit self, shelters: Residents) {
  for (a, b) in @undecided {
    ours = @sets.root_of(@cell_labels[a])
    theirs = @sets.root_of(@cell_labels[b])
    if ours != theirs
        and contact.touch(@core_points(shelters, a), @core_points(shelters, b), @grid.radius) {
      _ = @sets.join(ours, theirs)
    }
  }
}

fn Clusterer.core_points(self, shelters: Residents, cell: Size) -> List<Point> {
  var points = List<Point>()
  spots = @grid.spots_of(cell)
  for spot in spots.start..spots.end {
    if @spot_labels[spot] != no_label { points.push(@grid.point_at(shelters, spot)) }
  }

  points
}

fn Clusterer.place_dense_edges(self, shelters: Residents, edit places: [Place]) {
  proved require @is_ready(shelters)

  cells = @large_cells()
  for k, edges in parallel.map(cells, cell => @find_edges(shelters, cell)) {
    start = @grid.spots_of(cells[k]).start
    for i, place in edges {
      if not place.is_isolated() { places[@grid.sources[start + i]] = place }
    }
  }
}

// Returns a place for each of the cell's spots, which is isolated unless it's an edge. If they're
// all cores, it's empty.
fn Clusterer.find_edges(self, shelters: Residents, cell: Size) -> List<Place> {
  proved require @grid.holds(shelters) and cell < @grid.cell_count and @grid.size_of(cell) > 0

  own = @grid.spots_of(cell)
  var queries = List<Query>(), cores = List<Core>()
  for spot in own.start..own.end {
    invariant queries.all_distinct(query => query.answer_at)
    invariant every query in queries { query.answer_at < spot - own.start }

    if @spot_labels[spot] != no_label { continue }
    queries.push(Query { point: @grid.point_at(shelters, spot), answer_at: spot - own.start })
  }

  if queries.is_empty() { return [] }
  for run in @grid.spots_near(shelters, own) {
    for spot in run.start..run.end {
      if @spot_labels[spot] != no_label { cores.push(@core_at(shelters, spot)) }
    }
  }

  var places = List.filled(own.size(), Place.isolated())
  neighbors.place_edges(edit queries, edit cores, @grid.radius, edit places)
  places
}
