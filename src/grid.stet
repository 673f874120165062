// Sorts a tile's shelters into its cells, and compares one of them with several others at once.
// A *spot* is a position in that order.
import masks
import ./batch
import ./cell_table { CellKey, CellTable, Run, key_of, rows_near }
import ./divisor { Dividend, Divisor }
import ./geometry { Point, Radius, are_close, cell_side }
import ./piles
import ./residents { Residents }
import ./rough { squared_distances }
import ./row_masks { each_lane, first_lanes, row_at, spots_at_once }
import ./scratch { make_room }
import ./tiling { Corner }
import ./vectors { each_where, lanes }

// The lists are used again for each tile, and only grow. Cell c has the key keys[c] and the spots
// from starts[c] to starts[c + 1]. Spot s is shelter number sources[s], and is about xs[s] and
// ys[s] millimeters from the corner.
pub type Grid {
  pub readonly radius: Radius,
  pub readonly cell_count: Size = 0,
  pub readonly sources: List<Size> = [],
  table: Box<CellTable>,
  keys: List<CellKey> = [],
  starts: List<Size> = [],
  pub readonly xs: List<F32> = [],
  pub readonly ys: List<F32> = [],
  shelter_keys: List<CellKey> = [],
  by_side: Divisor,
  pub readonly surely_close: F32,
  pub readonly maybe_close: F32,
}

pub fn Grid.new(radius: Radius) -> Grid {
  Grid {
    radius,
    table: CellTable.new(),
    by_side: Divisor.new(cell_side(radius)),
    surely_close: rough.surely_close(radius),
    maybe_close: rough.maybe_close(radius),
  }
}

// Replaces the tile that the grid had. The other methods have to be given the same shelters.
pub fn Grid.fill(edit self, shelters: Residents, corner: Corner) {
  count = shelters.count()
  @table.clear(@keys[..@cell_count])
  make_room(edit @shelter_keys, count, key_of(0, 0))
  find_keys(shelters, corner, @by_side, edit @shelter_keys[..count])
  @cell_count = @table.fill(@shelter_keys[..count])

  make_room(edit @keys, @cell_count, key_of(0, 0))
  make_room(edit @starts, @cell_count + 1, 0)
  make_room(edit @sources, count, 0)
  sort_by_cell(
    @table,
    @shelter_keys[..count],
    edit @keys[..@cell_count],
    edit @starts[..@cell_count + 1],
    edit @sources[..count],
  )

  // A comparison reads all of its lanes, even at the last spot.
  make_room(edit @xs, count + spots_at_once, 0.0)
  make_room(edit @ys, count + spots_at_once, 0.0)
  measure(shelters, corner, @sources[..count], edit @xs[..count], edit @ys[..count])
}

simd fn measure(
  shelters: Residents,
  corner: Corner,
  sources: [Size],
  edit xs: [F32],
  edit ys: [F32],
) {
  require xs.size == sources.size, ys.size == sources.size

  for spot, source in sources {
    (xs[spot], ys[spot]) =
      (F32(shelters.xs[source] - corner.x), F32(shelters.ys[source] - corner.y))
  }
}

simd fn find_keys(shelters: Residents, corner: Corner, by_side: Divisor, edit keys: [CellKey]) {
  require keys.size == shelters.count()

  whole = keys.size.round_down(lanes)
  for at in 0..whole by lanes {
    (xs, ys) = (shelters.xs[at..at + lanes], shelters.ys[at..at + lanes])
    var across: [Dividend; lanes] = [0; lanes], up: [Dividend; lanes] = [0; lanes]
    for k in 0..lanes { (across[k], up[k]) = (xs[k] - corner.x, ys[k] - corner.y) }
    (columns, rows) = (by_side.divide_lanes(across), by_side.divide_lanes(up))
    edit some_keys = keys[at..at + lanes]
    for k in 0..lanes { some_keys[k] = key_of(columns[k], rows[k]) }
  }

  for i in whole..keys.size {
    keys[i] =
      key_of(by_side.divide(shelters.xs[i] - corner.x), by_side.divide(shelters.ys[i] - corner.y))
  }
}

// This is a counting sort. Each entry moves from the end of its cell down to the start.
simd fn sort_by_cell(
  table: CellTable,
  shelter_keys: [CellKey],
  edit keys: [CellKey],
  edit starts: [Size],
  edit sources: [Size],
) {
  require starts.size == keys.size + 1

  starts.fill(0)
  for key in shelter_keys {
    cell = table.number_of(key)
    keys[cell] = key
    starts[cell] += 1
  }

  var total: Size = 0
  for edit start in starts {
    total += start
    start = total
  }

  for i, key in shelter_keys {
    edit start = starts[table.number_of(key)]
    sources[start - 1] = i
    start -= 1
  }
}

pub inline fn Grid.spots_of(self, cell: Size) -> Run {
  Run { start: @starts[cell], end: @starts[cell + 1] }
}

// Returns the cells in one of the five rows that could hold a neighbor of a shelter in `cell`.
pub inline fn Grid.cells_near(self, cell: Size, row: Int) -> Run {
  require 0 <= row < rows_near

  @table.near(@keys[cell], @keys[cell], row)
}

// Returns every spot that could be close to one of these, once and in order.
pub inline fn Grid.spots_near(self, spots: Run) -> [Run; rows_near] {
  (first, last) = (@key_at(spots.start), @key_at(spots.end - 1))
  var runs = [Run { start: 0, end: 0 }; rows_near], end: Size = 0
  for row in 0..rows_near {
    cells = @table.near(first, last, row)
    runs[row] = Run { start: max(@starts[cells.start], end), end: @starts[cells.end] }
    end = runs[row].end
  }

  runs
}

inline fn Grid.key_at(self, spot: Size) -> CellKey { @shelter_keys[@sources[spot]] }

pub inline fn Grid.cell_at(self, spot: Size) -> Size { @table.number_of(@key_at(spot)) }

// Lists the cells that have at least this many shelters.
pub simd fn Grid.find_cells(self, size: Int, edit cells: List<Size>) {
  cells.clear()
  starts = @starts[..@cell_count + 1]
  each_where(
    starts.size - 1,
    cell => starts[cell + 1] - starts[cell] >= size,
    cell => cells.push(cell),
  )
}

pub inline fn Grid.point_at(self, shelters: Residents, spot: Size) -> Point {
  shelters.point(@sources[spot])
}

// Sets bit k if spot `at + k` is before `end`, and is close to `spot`.
pub inline fn Grid.close_spots(self, shelters: Residents, spot: Size, at: Size, end: Size) -> u16 {
  squares = squared_distances(row_at(@xs, at), row_at(@ys, at), @xs[spot], @ys[spot])
  maybe = masks.bitmask_x16(k => squares[k] <= @maybe_close) & first_lanes(end - at)
  unsure = maybe & masks.bitmask_x16(k => squares[k] > @surely_close)
  if unsure == 0 { return maybe }
  maybe & ~@far_spots(shelters, spot, at, unsure)
}

// Keeps the bits of the spots from `at` that aren't close, by exact arithmetic.
pub fn Grid.far_spots(self, shelters: Residents, spot: Size, at: Size, mask: u16) -> u16 {
  var far: u16 = 0
  each_lane(mask, k => {
    if not are_close(@point_at(shelters, spot), @point_at(shelters, at + k), @radius) {
      far |= u16(1) << k
    }
  })

  far
}
