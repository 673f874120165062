// The cells that are crowded or very large. They come after the sparse ones.
part of dbscan

import ./residents { Residents }

// How many spots of each cell are tried before a pair of cells is put off.
const max_glanced = 64

// The nearest rows are tried first, since they usually settle the question.
const nearest_first = [2, 1, 3, 0, 4]

simd fn Clusterer.label_dense_cells(edit self, shelters: Residents) {
  proved require @is_ready(shelters) and @is_sound(shelters) and @is_complete(shelters)
  proved require @has_cell_labels(shelters.count())
  claim @is_sound(shelters) and @is_complete(shelters) and @keeps_labels(old self, shelters)
  claim every cell in @dense { @is_labeled_whole(shelters, cell) }

  @undecided.clear()
  proof dense_work_begins(self, shelters)
  for i in 0..@dense.size {
    invariant every cell in @dense[..i] {
      @grid.size_of(cell) < @min_shelters or @is_labeled_whole(shelters, cell)
    }

    cell = @dense[i]
    if @grid.spots_of(cell).size() >= @min_shelters { @label_crowded_cell(shelters, cell) }
  }

  @label_large_cells(shelters)
  @join_undecided(shelters)
}

// The shelters of a cell are all close to each other, so a crowded one qualifies all at once.
inline fn Clusterer.label_crowded_cell(edit self, shelters: Residents, cell: Size) {
  proved require @is_joining(shelters, no_cell)
    and cell < @grid.cell_count
    and @grid.size_of(cell) >= @min_shelters
  claim @is_joining(shelters, no_cell)
    and @keeps_labels(old self, shelters)
    and @is_labeled_whole(shelters, cell)

  own = @grid.spots_of(cell)
  proof a_crowd_is_all_cores(self, shelters, cell)
  label = @sets.add(proof_only(@chain_of(shelters, own.start)))
  fill_run(edit @spot_labels, own, label)
  @cell_labels[cell] = label
  proof a_cell_can_be_labeled(old self, self, shelters, cell, own.start, label)
  @join_cell(shelters, cell, label)
}

inline fn fill_run(edit labels: [Label], run: Run, label: Label) {
  claim every spot: Size {
    label_in(labels, spot)
      == if run.start <= spot < run.end { label } else { label_in(old labels, spot) }
  }

  for at in run.start..run.end by spots_at_once {
    fill_lanes(edit labels, at, first_lanes(run.end - at), label)
  }
}

// With a high minimum, a cell can be large and still not be crowded. Those are slow, and may all be
// in one tile, so idle cores help with them.
fn Clusterer.large_cells(self) -> List<Size> {
  proved require @grid.are_found(@dense, @dense_size(), @grid.cell_count)
  claim every cell in result { cell < @grid.cell_count and @grid.size_of(cell) > 0 }
  claim every cell in @dense { @grid.size_of(cell) >= @min_shelters or result.has(cell) }

  if @min_shelters <= max_scanned { return [] }
  @dense.filter(cell => @grid.spots_of(cell).size() < @min_shelters)
}

fn Clusterer.label_large_cells(edit self, shelters: Residents) {
  proved require @is_ready(shelters) and @is_joining(shelters, no_cell)
  claim @is_joining(shelters, no_cell) and @keeps_labels(old self, shelters)
  claim every cell in @dense {
    @grid.size_of(cell) >= @min_shelters or @is_labeled_whole(shelters, cell)
  }

  cells = @large_cells()
  flags = parallel.map(cells, cell => @find_cores(shelters, cell))

  for k, cell in cells {
    invariant every done in cells[..k] { @is_labeled_whole(shelters, done) }

    @label_large_cell(shelters, cell, flags[k])
  }
}

fn Clusterer.label_large_cell(edit self, shelters: Residents, cell: Size, is_core: [Bool]) {
  proved require @is_joining(shelters, no_cell) and cell < @grid.cell_count
  proved require are_core_flags(@grid, shelters, @min_shelters, cell, is_core)
  claim @is_joining(shelters, no_cell)
    and @keeps_labels(old self, shelters)
    and @is_labeled_whole(shelters, cell)

  start = @grid.spots_of(cell).start
  first = is_core.find(true) else return
  label = @sets.add(proof_only(@chain_of(shelters, start + first)))
  for i, flag in is_core {
    invariant every spot: Size {
      @label_of(spot)
        == if start <= spot < start + i and is_core[spot - start] {
          label
        } else {
          (old self).label_of(spot)
        }
    }

    if flag { @spot_labels[start + i] = label }
  }

  @cell_labels[cell] = label
  proof a_cell_can_be_labeled(old self, self, shelters, cell, start + first, label)
  @join_cell(shelters, cell, label)
}

// Returns a flag for each of the cell's spots.
fn Clusterer.find_cores(self, shelters: Residents, cell: Size) -> List<Bool> {
  proved require @grid.holds(shelters) and cell < @grid.cell_count and @grid.size_of(cell) > 0
  claim are_core_flags(@grid, shelters, @min_shelters, cell, result)

  own = @grid.spots_of(cell)
  near = @grid.spots_near(shelters, own)
  var is_core = List.filled(own.size(), false)
  if near.sum(run => run.size()) < @min_shelters {
    proof few_spots_have_no_core(@grid, shelters, @min_shelters, own, near)
    return is_core
  }

  var queries = List.filled_by(own.size(), i => Query {
    point: @grid.point_at(shelters, own.start + i),
    answer_at: i,
  })

  var others = @points_around(shelters, own, near)
  neighbors.mark_crowded(
    edit queries,
    edit others,
    @min_shelters - own.size(),
    @grid.radius,
    edit is_core,
  )
  prove every i in 0..own.size() { is_core[i] == @is_core(shelters, own.start + i) } by {
    the_rest_are_around(@grid, shelters, cell, own, near, own.start + i)
    cores_have_enough(@grid, shelters, @min_shelters, own.start + i)
  }

  is_core
}

fn Clusterer.points_around(
  self,
  shelters: Residents,
  own: Run,
  near: [Run; rows_near],
) -> List<Point> {
  claim result == points_outside(@grid, shelters, own, spots_in(near, rows_near))

  var points = List<Point>()
  for row, run in near {
    invariant points == points_outside(@grid, shelters, own, spots_in(near, row))

    for spot in run.start..run.end {
      invariant points == points_outside(
        @grid,
        shelters,
        own,
        spots_in(near, row) + range_list(run.start, min(spot, run.end)),
      )

      if not own.start <= spot < own.end { points.push(@grid.point_at(shelters, spot)) }
    }
  }

  points
}

// Joins a cell that has just been given this label to the labeled cells that it touches.
inline fn Clusterer.join_cell(edit self, shelters: Residents, cell: Size, own_label: Label) {
  proved require @is_joining(shelters, cell) and @is_label_for(shelters, cell, own_label)
  claim @only_joined(old self)
  claim @is_joining(shelters, no_cell)

  var label = own_label
  for row in nearest_first { label = @join_row(shelters, cell, label, row) }

  // Later cells can skip those that have their own label.
  spec before = self
  @cell_labels[cell] = label
  proof a_tried_cell_is_done(before, self, shelters, cell, label)
}

inline fn Clusterer.join_row(
  edit self,
  shelters: Residents,
  cell: Size,
  own_label: Label,
  row: Int,
) -> Label {
  proved require @is_joining(shelters, cell) and @is_label_for(shelters, cell, own_label)
  claim @is_joining(shelters, cell) and @is_label_for(shelters, cell, result)
  claim @keeps_tried(old self, shelters, cell) and @is_row_tried(shelters, cell, row)

  cells = @grid.cells_near(cell, row)
  var label = own_label
  var others = @untried(shelters, cell, label, cells.start) & first_lanes(cells.size())
  while others != 0 {
    invariant @keeps_tried(old self, shelters, cell) and is_within(others, cells.size())
    invariant every other in cells.start..cells.end {
      has_bit(others, other - cells.start) or @is_tried(shelters, cell, other)
    }

    k = others.bit_width() - 1
    prove has_bit(others, k) and is_within(others, k + 1)
    label = @try_join(shelters, cell, label, cells.start + k)
    others &= @untried(shelters, cell, label, cells.start) & first_lanes(k)
  }

  label
}

// Sets a bit for each cell from `start` that has a label other than this.
inline fn Clusterer.untried(
  self,
  shelters: Residents,
  cell: Size,
  label: Label,
  start: Size,
) -> u16 {
  proved require @is_joining(shelters, cell) and @is_label_for(shelters, cell, label)
  claim every other in start..start + spots_at_once {
    has_bit(result, other - start) or @is_tried(shelters, cell, other)
  }

  differing(@cell_labels, start, no_label) & differing(@cell_labels, start, label)
}

// Returns the cell's new label.
simd fn Clusterer.try_join(
  edit self,
  shelters: Residents,
  cell: Size,
  label: Label,
  other: Size,
) -> Label {
  proved require @is_joining(shelters, cell)
    and @is_label_for(shelters, cell, label)
    and other < @grid.cell_count
  claim @is_joining(shelters, cell) and @is_label_for(shelters, cell, result)
  claim @keeps_tried(old self, shelters, cell) and @is_tried(shelters, cell, other)

  root = @sets.root_of(@cell_labels[other])
  @cell_labels[other] = root
  var joined = label
  if root != label {
    match @touch_at_a_glance(shelters, cell, other) {
      some(true) => {
        proof touching_cells_share_a_chain(old self, shelters, cell, label, other)
        joined = @sets.join(label, root)
      }
      some(false) => {}
      none => @undecided.push((cell, other))
    }
  }

  proof a_try_keeps_the_rest(old self, self, shelters, cell, label, joined, other)
  joined
}

// Tries the first spots of each cell, and returns none if that doesn't settle it.
inline fn Clusterer.touch_at_a_glance(self, shelters: Residents, cell: Size, other: Size) -> Bool? {
  proved require @grid.holds(shelters) and cell < @grid.cell_count and other < @grid.cell_count
  claim if result is some(does_touch) {
    does_touch == cores_touch(@grid, shelters, @spot_labels, cell, other)
  }

  claim if max(@grid.size_of(cell), @grid.size_of(other)) <= max_glanced { result is not none }

  (ours, theirs) = (@grid.spots_of(cell), @grid.spots_of(other))
  end = min(theirs.end, theirs.start + max_glanced)
  for spot in ours.start..min(ours.end, ours.start + max_glanced) {
    invariant every a in ours.start..spot {
      not @is_labeled(a) or not reaches_core(@grid, shelters, @spot_labels, a, theirs.start, end)
    }

    if @spot_labels[spot] == no_label { continue }
    for at in theirs.start..end by spots_at_once {
      invariant not reaches_core(@grid, shelters, @spot_labels, spot, theirs.start, min(at, end))

      found = @close_cores(shelters, spot, at, end)
      if found != 0 { return true }
    }
  }

  if max(ours.size(), theirs.size()) <= max_glanced { false } else { none }
}

// The costly pairs come last, when most of them have been joined by way of other cells.
fn Clusterer.join_undecided(edit self, shelters: Residents) {
  proved require @is_joining(shelters, no_cell)
  claim @only_joined(old self)
  claim @is_sound(shelters) and @is_complete(shelters)

  for i in 0..@undecided.size {
    // Only the pairs that are still to come may have neighbors in different sets.
    invariant @is_settled_but(shelters, no_cell, @undecided[i..])

    spec before = self
    (a, b) = @undecided[i]
    @join_if_touching(shelters, a, b)
    proof a_pair_is_decided(before, self, shelters, i)
  }
}

fn Clusterer.join_if_touching(edit self, shelters: Residents, a: Size, b: Size) {
  proved require @grid.holds(shelters) and max(a, b) < @grid.cell_count
  proved require @is_sound(shelters) and @has_cell_labels(shelters.count())
  claim identical(self, Clusterer { ..old self, sets: @sets })
  claim @sets.extends(old @sets)
  claim not cores_touch(@grid, shelters, @spot_labels, a, b)
    or @sets.root(@cell_label(a)) == @sets.root(@cell_label(b))

  ours = @sets.root_of(@cell_labels[a])
  theirs = @sets.root_of(@cell_labels[b])
  if ours != theirs and @cells_touch(shelters, a, b) {
    proof touching_labels_share_a_chain(old self, shelters, a, b)
    _ = @sets.join(ours, theirs)
  }
}

fn Clusterer.cells_touch(self, shelters: Residents, a: Size, b: Size) -> Bool {
  proved require @grid.holds(shelters) and max(a, b) < @grid.cell_count
  claim result == cores_touch(@grid, shelters, @spot_labels, a, b)

  (ours, theirs) = (@core_points(shelters, a), @core_points(shelters, b))
  contact.touch(ours, theirs, @grid.radius)
}

fn Clusterer.core_points(self, shelters: Residents, cell: Size) -> List<Point> {
  claim @are_core_points(shelters, result, @grid.start_of(cell), @grid.start_of(cell + 1))

  var points = List<Point>()
  spots = @grid.spots_of(cell)
  for spot in spots.start..spots.end {
    if @spot_labels[spot] != no_label { points.push(@grid.point_at(shelters, spot)) }
  }

  points
}
