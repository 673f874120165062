// Sorts a tile's shelters into its cells, and compares one of them with several others at once.
// A *spot* is a position in that order.
part proofs/cell_grid

import masks
import ./cell_table { CellKey, CellTable, Run, key_at, key_of, rows_near }
import ./counting
import ./divisor { Dividend, Divisor }
import ./geometry { Point, Radius, are_close, cell_side, reach }
import ./neighbors { count_close }
import ./residents { Residents }
import ./rough { squared_distances }
import ./row_masks { first_lanes, row_at, spots_at_once }
import ./scratch { make_room }
import ./tiling { Corner, max_extent }
import ./vectors { block_size, block_where, lanes, lanes_in }

// The lists are used again for each tile, and only grow. Cell c has the key keys[c] and the spots
// from starts[c] to starts[c + 1]. Spot s is shelter number sources[s], and is about xs[s] and
// ys[s] millimeters from the corner.
pub type CellGrid {
  pub readonly radius: Radius,
  pub readonly cell_count: Size = 0,
  pub readonly sources: List<Size> = [],
  table: Box<CellTable>,
  keys: List<CellKey> = [],
  starts: List<Size> = [],
  pub readonly xs: List<F32> = [],
  pub readonly ys: List<F32> = [],
  shelter_keys: List<CellKey> = [],
  by_side: Divisor,
  pub readonly surely_close: F32,
  pub readonly maybe_close: F32,
  corner: ProofOnly<Corner> = proof_only(Corner { x: 0, y: 0 }),
}
  claim @by_side.value == cell_side(@radius)
  claim identical(@surely_close, rough.surely_close(@radius))
  claim identical(@maybe_close, rough.maybe_close(@radius))
  claim @cell_count == @table.count() and lists_cells(@table, @keys)

// Whether the grid was filled with these shelters. Each has one spot, which is in its own cell.
pub spec fn CellGrid.holds(self, shelters: Residents) -> Bool {
  opaque

  count = shelters.count()
  is_shuffle(@sources, count)
    and are_starts(@starts, @cell_count, count)
    and every spot in 0..count { @is_placed(shelters, spot) }
}

// The spots of a cell are from its start to the next one's.
pub spec fn CellGrid.start_of(self, cell: Int) -> Int { @starts.get(cell) else 0 }

pub spec fn CellGrid.size_of(self, cell: Int) -> Int { @start_of(cell + 1) - @start_of(cell) }

pub spec fn CellGrid.is_in(self, cell: Int, spot: Int) -> Bool {
  0 <= cell < @cell_count and @start_of(cell) <= spot < @start_of(cell + 1)
}

pub spec fn CellGrid.source_of(self, spot: Int) -> Int { @sources.get(spot) else 0 }

pub spec fn CellGrid.cell_of(self, spot: Int) -> Int {
  opaque

  @table.rank(@key_of(spot))
}

pub spec fn CellGrid.point_of(self, shelters: Residents, spot: Int) -> Point {
  shelters.point_or_origin(@source_of(spot))
}

// Whether the shelters at two spots are within the radius.
pub spec fn CellGrid.are_neighbors(self, shelters: Residents, a: Int, b: Int) -> Bool {
  opaque

  0 <= a < shelters.count()
    and 0 <= b < shelters.count()
    and are_close(@point_of(shelters, a), @point_of(shelters, b), @radius)
}

pub spec fn is_in_runs(runs: [Run; rows_near], spot: Int) -> Bool {
  any row in 0..rows_near { runs[row].start <= spot < runs[row].end }
}

// Whether the runs have each neighbor of these spots, once.
pub spec fn CellGrid.are_near(
  self,
  shelters: Residents,
  runs: [Run; rows_near],
  spots: Run,
) -> Bool {
  are_in_order(runs, shelters.count()) and every own in spots.start..spots.end {
    every other in 0..shelters.count() {
      if @are_neighbors(shelters, own, other) { is_in_runs(runs, other) }
    }
  }
}

// Whether the runs are in order and don't overlap.
pub spec fn are_in_order(runs: [Run; rows_near], end: Int) -> Bool {
  every row in 0..rows_near {
    runs[row].start <= runs[row].end <= end
      and every earlier in 0..row { runs[earlier].end <= runs[row].start }
  }
}

pub fn CellGrid.new(radius: Radius) -> CellGrid {
  claim result.radius == radius

  CellGrid {
    radius,
    table: CellTable.new(),
    by_side: Divisor.new(cell_side(radius)),
    surely_close: rough.surely_close(radius),
    maybe_close: rough.maybe_close(radius),
  }
}

// Replaces the tile that the grid had. The other methods have to be given the same shelters.
pub fn CellGrid.fill(edit self, shelters: Residents, corner: Corner) {
  claim @holds(shelters) and @radius == old @radius

  count = shelters.count()
  @corner = proof_only(corner)
  prove every key: Int {
    if @table.has(key) { 0 <= @table.rank(key) < @cell_count }
  } by {
    cell_table.ranks_are_in_range(@table, key)
  }

  @table.clear(@keys[..@cell_count])
  make_room(edit @shelter_keys, count, key_of(0, 0))
  find_keys(shelters, corner, @by_side, edit @shelter_keys[..count])
  @cell_count = @table.fill(@shelter_keys[..count])

  make_room(edit @keys, @cell_count, key_of(0, 0))
  make_room(edit @starts, @cell_count + 1, 0)
  make_room(edit @sources, count, 0)
  sort_by_cell(
    @table,
    @shelter_keys[..count],
    edit @keys[..@cell_count],
    edit @starts[..@cell_count + 1],
    edit @sources[..count],
  )

  // A comparison reads all of its lanes, even at the last spot.
  make_room(edit @xs, count + spots_at_once, 0.0)
  make_room(edit @ys, count + spots_at_once, 0.0)
  measure(shelters, corner, @sources[..count], edit @xs[..count], edit @ys[..count])
}

simd fn measure(
  shelters: Residents,
  corner: Corner,
  sources: [Size],
  edit xs: [F32],
  edit ys: [F32],
) {
  require xs.size == sources.size, ys.size == sources.size
  claim every spot, source in sources {
    source < shelters.count()
      and identical(xs[spot], F32(shelters.xs[source] - corner.x))
      and identical(ys[spot], F32(shelters.ys[source] - corner.y))
  }

  for spot, source in sources {
    (xs[spot], ys[spot]) =
      (F32(shelters.xs[source] - corner.x), F32(shelters.ys[source] - corner.y))
  }
}

simd fn find_keys(shelters: Residents, corner: Corner, by_side: Divisor, edit keys: [CellKey]) {
  require keys.size == shelters.count()
  claim every i, key in keys { is_key_of(key, shelters.point(i), corner, by_side.value) }

  whole = keys.size.round_down(lanes)
  for at in 0..whole by lanes {
    invariant every i in 0..at { is_key_of(keys[i], shelters.point(i), corner, by_side.value) }

    (xs, ys) = (shelters.xs[at..at + lanes], shelters.ys[at..at + lanes])
    var across: [Dividend; lanes] = [0; lanes], up: [Dividend; lanes] = [0; lanes]
    for k in 0..lanes { (across[k], up[k]) = (xs[k] - corner.x, ys[k] - corner.y) }
    (columns, rows) = (by_side.divide_lanes(across), by_side.divide_lanes(up))
    edit some_keys = keys[at..at + lanes]
    for k in 0..lanes { some_keys[k] = key_of(columns[k], rows[k]) }
  }

  for i in whole..keys.size {
    keys[i] =
      key_of(by_side.divide(shelters.xs[i] - corner.x), by_side.divide(shelters.ys[i] - corner.y))
  }
}

// This is a counting sort. Each entry moves from the end of its cell down to the start.
simd fn sort_by_cell(
  table: CellTable,
  shelter_keys: [CellKey],
  edit keys: [CellKey],
  edit starts: [Size],
  edit sources: [Size],
) {
  require starts.size == keys.size + 1
  proved require keys.size == table.count() and sources.size == shelter_keys.size
  proved require every key in shelter_keys { table.has(key) }
  claim is_shuffle(sources, sources.size) and are_starts(starts, keys.size, sources.size)
  claim every key in shelter_keys {
    0 <= table.rank(key) < keys.size and keys[table.rank(key)] == key
  }

  claim every spot, source in sources {
    cell = table.rank(shelter_keys[source])
    starts[cell] <= spot < starts[cell + 1]
  }

  spec cells = shelter_keys.map(key => table.rank(key))
  prove every key in shelter_keys { 0 <= table.rank(key) < keys.size } by {
    cell_table.ranks_are_in_range(table, key)
  }

  starts.fill(0)
  for i, key in shelter_keys {
    cell = table.number_of(key)
    prove every j in 0..i {
      if cells[j] == cell { shelter_keys[j] == key }
    } by {
      cell_table.ranks_keep_order(table, key, shelter_keys[j])
    }

    keys[cell] = key
    starts[cell] += 1
  }

  var total: Size = 0
  for cell, edit start in starts {
    invariant total == counting.start_of(cells, cell)
    invariant every c in 0..cell { starts[c] == counting.start_of(cells, c + 1) }
    invariant every c in cell..starts.size { starts[c] == cells.count_of(c) }

    proof counting.next_start(cells, cell)
    total += start
    start = total
  }

  for i, key in shelter_keys {
    invariant every cell in 0..starts.size { starts[cell] == counting.filled_from(cells, cell, i) }
    invariant every j in 0..i { sources.get(counting.position_of(cells, j)) == j }

    prove every j in 0..i {
      counting.position_of(cells, j) != counting.position_of(cells, i)
    } by {
      counting.positions_differ(cells, j, i)
    }

    edit start = starts[table.number_of(key)]
    sources[start - 1] = i
    start -= 1
  }

  proof sort_is_complete(cells, starts, sources)
}

pub inline fn CellGrid.spots_of(self, cell: Size) -> Run {
  claim result.start == @start_of(cell) and result.end == @start_of(cell + 1)

  Run { start: @starts[cell], end: @starts[cell + 1] }
}

// Returns the cells in one of the five rows that could hold a neighbor of a shelter in `cell`.
pub inline fn CellGrid.cells_near(self, cell: Size, row: Int) -> Run {
  require 0 <= row < rows_near
  claim result.start == @run_near(cell, row).start and result.end == @run_near(cell, row).end
  claim result.end <= @cell_count and result.size() <= rows_near by {
    near_runs_are_short(self, cell, row)
  }

  @table.near(@keys[cell], @keys[cell], row)
}

pub spec fn CellGrid.run_near(self, cell: Int, row: Int) -> Span {
  opaque

  middle = Int(@keys.get(cell) else key_of(0, 0)) + (row - reach) * max_extent
  Span { start: @table.rank(middle - reach), end: @table.rank(middle + reach + 1) }
}

pub spec data Span { start: Int, end: Int }

// Returns every spot that could be close to one of these, once and in order.
pub inline fn CellGrid.spots_near(self, shelters: Residents, spots: Run) -> [Run; rows_near] {
  proved require @holds(shelters) and spots.start < spots.end <= shelters.count()
  claim @are_near(shelters, result, spots)

  (first, last) = (@key_at(spots.start), @key_at(spots.end - 1))
  var runs = [Run { start: 0, end: 0 }; rows_near], end: Size = 0
  for row in 0..rows_near {
    cells = @table.near(first, last, row)
    runs[row] = Run { start: max(@starts[cells.start], end), end: @starts[cells.end] }
    end = runs[row].end
  }

  proof rows_are_in_order(self, shelters, spots, runs)
  prove every own in spots.start..spots.end {
    every other in 0..shelters.count() {
      if @are_neighbors(shelters, own, other) { is_in_runs(runs, other) }
    }
  } by {
    neighbors_are_in_rows(self, shelters, spots, own, other)
  }

  runs
}

inline fn CellGrid.key_at(self, spot: Size) -> CellKey { @shelter_keys[@sources[spot]] }

pub inline fn CellGrid.cell_at(self, shelters: Residents, spot: Size) -> Size {
  proved require @holds(shelters) and spot < shelters.count()
  claim result == @cell_of(spot)

  prove @is_placed(shelters, spot)
  @table.number_of(@key_at(spot))
}

// Lists the cells that have at least this many shelters.
pub simd fn CellGrid.find_cells(self, size: Int, edit cells: List<Size>) {
  claim @are_found(cells, size, @cell_count)

  cells.clear()
  starts = @starts[..@cell_count + 1]
  for at in 0..@cell_count by block_size {
    invariant @are_found(cells, size, at)

    found = block_where(at, starts.size - 1, cell => starts[cell + 1] - starts[cell] >= size)

    for k in lanes_in(found) {
      invariant @are_found(cells, size, at + _rest.passed)

      cells.push(at + k)
    }
  }
}

// Whether the list has, in order, the cells before `end` that have at least this many shelters.
pub spec fn CellGrid.are_found(self, cells: [Size], size: Int, end: Int) -> Bool {
  (every cell in cells { cell < min(end, @cell_count) and @size_of(cell) >= size })
    and (every cell in 0..min(end, @cell_count) {
      if @size_of(cell) >= size { cells.has(cell) }
    })
    and every j in 0..cells.size {
      every i in 0..j { cells[i] < cells[j] }
    }
}

pub inline fn CellGrid.point_at(self, shelters: Residents, spot: Size) -> Point {
  claim result == @point_of(shelters, spot)

  shelters.point(@sources[spot])
}

// Sets bit k if spot `at + k` is before `end`, and is close to `spot`.
pub inline fn CellGrid.close_spots(
  self,
  shelters: Residents,
  spot: Size,
  at: Size,
  end: Size,
) -> u16 {
  proved require @holds(shelters) and spot < shelters.count() and end <= shelters.count()
  claim every k in 0..spots_at_once {
    has_bit(result, k) == (at + k < end and @are_neighbors(shelters, spot, at + k))
  }

  prove every k in 0..spots_at_once {
    if at + k < end { @is_rough_enough(shelters, at + k, spot) }
  } by {
    floats_are_safe(self, shelters, at + k, spot)
  }

  squares = squared_distances(row_at(@xs, at), row_at(@ys, at), @xs[spot], @ys[spot])
  maybe = masks.bitmask_x16(k => squares[k] <= @maybe_close) & first_lanes(end - at)
  unsure = maybe & masks.bitmask_x16(k => squares[k] > @surely_close)
  if unsure == 0 { return maybe }
  maybe & ~@far_spots(shelters, spot, at, unsure)
}

// Keeps the bits of the spots from `at` that aren't close, by exact arithmetic.
pub fn CellGrid.far_spots(self, shelters: Residents, spot: Size, at: Size, mask: u16) -> u16 {
  claim every k in 0..spots_at_once {
    has_bit(result, k)
      == (has_bit(mask, k)
        and not are_close(@point_of(shelters, spot), @point_of(shelters, at + k), @radius))
  }

  var far: u16 = 0
  for k in lanes_in(mask) {
    invariant every j in 0..spots_at_once {
      has_bit(far, j)
        == (j < _rest.passed
          and has_bit(mask, j)
          and not are_close(@point_of(shelters, spot), @point_of(shelters, at + j), @radius))
    }

    if not are_close(@point_at(shelters, spot), @point_at(shelters, at + k), @radius) {
      far |= u16(1) << k
    }
  }

  far
}
