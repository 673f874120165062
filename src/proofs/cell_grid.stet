// What it takes for a grid to hold some shelters, and why its searches then miss no neighbor.
part of cell_grid

spec fn lists_cells(table: CellTable, keys: [CellKey]) -> Bool {
  table.count() <= keys.size and every key: Int {
    if table.has(key) {
      0 <= table.rank(key) < keys.size and keys[table.rank(key)] == key
    }
  }
}

// Whether the list begins with each number in `0..count`, once.
spec fn is_shuffle(sources: [Size], count: Int) -> Bool {
  0 <= count <= sources.size
    and (every spot in 0..count { sources[spot] < count })
    and (every a in 0..count {
      every b in 0..a { sources[a] != sources[b] }
    })
    and every source in 0..count {
      any spot in 0..count { sources[spot] == source }
    }
}

spec fn are_starts(starts: [Size], cell_count: Int, count: Int) -> Bool {
  0 <= cell_count < starts.size
    and starts[0] == 0
    and starts[cell_count] == count
    and every b in 0..=cell_count {
      every a in 0..b { starts[a] <= starts[b] }
    }
}

spec fn is_key_of(key: Int, point: Point, corner: Corner, side: Int) -> Bool {
  opaque

  (x, y) = (point.x - corner.x, point.y - corner.y)
  side > 0
    and x >= 0
    and y >= 0
    and x / side < max_extent
    and y / side < max_extent
    and key == key_at(x / side, y / side)
}

spec fn CellGrid.key_of(self, spot: Int) -> Int { @shelter_keys.get(@source_of(spot)) else 0 }

spec fn CellGrid.is_placed(self, shelters: Residents, spot: Int) -> Bool {
  (key, point) = (@key_of(spot), @point_of(shelters, spot))
  cell = @table.rank(key)
  is_key_of(key, point, @corner, cell_side(@radius))
    and @table.has(key)
    and cell < @cell_count
    and @start_of(cell) <= spot < @start_of(cell + 1)
    and 0 <= spot < min(@xs.size, @ys.size)
    and identical(@xs[spot], F32(point.x - @corner.x))
    and identical(@ys[spot], F32(point.y - @corner.y))
}

proof fn sort_is_complete(cells: [Int], starts: [Size], sources: [Size]) {
  require sources.size == cells.size,
    starts.size > 0,
    every cell in cells { 0 <= cell < starts.size - 1 }
  require every cell in 0..starts.size {
    starts[cell] == counting.filled_from(cells, cell, cells.size)
  }

  require every i in 0..cells.size { sources.get(counting.position_of(cells, i)) == i }
  claim is_shuffle(sources, sources.size) and are_starts(starts, starts.size - 1, sources.size)
  claim every spot, source in sources {
    starts[cells[source]] <= spot < starts[cells[source] + 1]
  } by {
    counting.position_is_in_bucket(cells, source)
  }

  prove every spot, source in sources {
    source < cells.size and counting.position_of(cells, source) == spot
  } by {
    counting.every_position_is_filled(cells, spot)
  }
}

// Whether the floats' answer for two spots can be trusted, outside the two limits.
pub spec fn CellGrid.is_rough_enough(self, shelters: Residents, a: Int, b: Int) -> Bool {
  @surely_close <= @maybe_close
    and if @are_neighbors(shelters, a, b) {
      @rough_square(a, b) <= @maybe_close
    } else {
      @rough_square(a, b) > @surely_close
    }
}

pub spec fn CellGrid.rough_square(self, a: Int, b: Int) -> F32 {
  rough.square_of(
    (@xs.get(a) else 0.0) - (@xs.get(b) else 0.0),
    (@ys.get(a) else 0.0) - (@ys.get(b) else 0.0),
  )
}

pub proof fn floats_are_safe(grid: CellGrid, shelters: Residents, a: Int, b: Int) {
  require grid.holds(shelters), 0 <= a < shelters.count(), 0 <= b < shelters.count()
  claim grid.is_rough_enough(shelters, a, b)

  prove grid.is_placed(shelters, a) and grid.is_placed(shelters, b)

  keys_are_in_range(grid.key_of(a), grid.point_of(shelters, a), grid.corner, grid.radius)
  keys_are_in_range(grid.key_of(b), grid.point_of(shelters, b), grid.corner, grid.radius)
  rough.limits_are_safe(
    grid.point_of(shelters, a),
    grid.point_of(shelters, b),
    grid.corner,
    grid.radius,
  )
}

proof fn keys_are_in_range(key: Int, point: Point, corner: Corner, radius: Radius) {
  require is_key_of(key, point, corner, cell_side(radius))
  claim rough.is_in_range(point, corner, radius)
}

// Returns which of the five rows around one key has the other.
spec fn row_between(own: Int, other: Int) -> Int {
  (other - own + reach).floor_div(max_extent) + reach
}

proof fn close_keys(own: Int, other: Int, a: Point, b: Point, corner: Corner, radius: Radius) {
  require is_key_of(own, a, corner, cell_side(radius)),
    is_key_of(other, b, corner, cell_side(radius))

  spec row = row_between(own, other)
  claim if own == other { are_close(a, b, radius) }
  claim if are_close(a, b, radius) {
    0 <= row < rows_near and -reach <= other - own - (row - reach) * max_extent <= reach
  }

  side = cell_side(radius)
  stripes(a.x - corner.x, b.x - corner.x, side)
  stripes(a.y - corner.y, b.y - corner.y, side)
  if own == other { geometry.points_within_a_side_are_close(a, b, radius) }
  if are_close(a, b, radius) { geometry.close_points_are_near(a, b, radius) }
}

proof fn stripes(a: Int, b: Int, side: Int) {
  require a >= 0, b >= 0, side > 0
  claim if a / side == b / side { -side < a - b < side }
  claim if -2 * side <= a - b <= 2 * side { -2 <= a / side - b / side <= 2 }
}

// The first spot whose key is at least this.
spec fn CellGrid.first_from(self, key: Int) -> Int { @start_of(@table.rank(key)) }

proof fn spots_are_in_key_order(grid: CellGrid, shelters: Residents, spot: Int, key: Int) {
  require grid.holds(shelters), 0 <= spot < shelters.count()
  claim (grid.first_from(key) <= spot) == (key <= grid.key_of(spot))

  cell_table.ranks_keep_order(grid.table, key, grid.key_of(spot))
}

proof fn firsts_grow(grid: CellGrid, shelters: Residents, a: Int, b: Int) {
  require grid.holds(shelters), a <= b
  claim grid.first_from(a) <= grid.first_from(b) <= shelters.count()
}

proof fn keys_grow(grid: CellGrid, shelters: Residents, a: Int, b: Int) {
  require grid.holds(shelters), 0 <= a <= b < shelters.count()
  claim grid.key_of(a) <= grid.key_of(b)

  spots_are_in_key_order(grid, shelters, b, grid.key_of(a))
}

spec fn CellGrid.row_start(self, spots: Run, row: Int) -> Int {
  @first_from(@key_of(spots.start) + (row - reach) * max_extent - reach)
}

spec fn CellGrid.row_end(self, spots: Run, row: Int) -> Int {
  @first_from(@key_of(spots.end - 1) + (row - reach) * max_extent + reach + 1)
}

spec fn CellGrid.is_in_rows(self, spots: Run, spot: Int) -> Bool {
  any row in 0..rows_near { @row_start(spots, row) <= spot < @row_end(spots, row) }
}

proof fn neighbors_are_in_rows(
  grid: CellGrid,
  shelters: Residents,
  spots: Run,
  own: Int,
  other: Int,
) {
  require grid.holds(shelters), spots.start <= own < spots.end <= shelters.count()
  claim if grid.are_neighbors(shelters, own, other) { grid.is_in_rows(spots, other) }

  if grid.are_neighbors(shelters, own, other) {
    close_keys(
      grid.key_of(own),
      grid.key_of(other),
      grid.point_of(shelters, own),
      grid.point_of(shelters, other),
      grid.corner,
      grid.radius,
    )
    keys_grow(grid, shelters, spots.start, own)
    keys_grow(grid, shelters, own, spots.end - 1)
    row = row_between(grid.key_of(own), grid.key_of(other))
    step = (row - reach) * max_extent
    spots_are_in_key_order(grid, shelters, other, grid.key_of(spots.start) + step - reach)
    spots_are_in_key_order(grid, shelters, other, grid.key_of(spots.end - 1) + step + reach + 1)
  }
}

// Rows can overlap if the spots are in several rows themselves, so each run begins after the last.
proof fn rows_are_in_order(
  grid: CellGrid,
  shelters: Residents,
  spots: Run,
  runs: [Run; rows_near],
) {
  require grid.holds(shelters), spots.start < spots.end <= shelters.count()
  require every row in 0..rows_near {
    runs[row].end == grid.row_end(spots, row)
      and runs[row].start
        == max(grid.row_start(spots, row), if row == 0 { 0 } else { runs[row - 1].end })
  }

  claim are_in_order(runs, shelters.count())
  claim every spot in 0..shelters.count() {
    if grid.is_in_rows(spots, spot) { is_in_runs(runs, spot) }
  }

  keys_grow(grid, shelters, spots.start, spots.end - 1)
  (first, last) = (grid.key_of(spots.start) - reach, grid.key_of(spots.end - 1) + reach + 1)
  prove every row in 0..rows_near {
    grid.row_start(spots, row) <= grid.row_end(spots, row) <= shelters.count()
      and grid.row_start(spots, row - 1) <= grid.row_start(spots, row)
      and grid.row_end(spots, row - 1) <= grid.row_end(spots, row)
  } by {
    step = (row - reach) * max_extent
    firsts_grow(grid, shelters, first + step - max_extent, first + step)
    firsts_grow(grid, shelters, last + step - max_extent, last + step)
  }
}

pub proof fn cells_are_in_order(grid: CellGrid, shelters: Residents, a: Int, b: Int) {
  require grid.holds(shelters), 0 <= a <= b <= grid.cell_count

  about grid.holds(shelters), grid.start_of(a), grid.start_of(b)
  claim grid.start_of(a) <= grid.start_of(b) <= shelters.count()
}

// This is why a crowded cell qualifies all at once.
pub proof fn cell_mates_are_neighbors(
  grid: CellGrid,
  shelters: Residents,
  cell: Int,
  a: Int,
  b: Int,
) {
  require grid.holds(shelters), grid.is_in(cell, a), grid.is_in(cell, b)
  claim grid.are_neighbors(shelters, a, b)

  prove grid.is_placed(shelters, a) and grid.is_placed(shelters, b)

  close_keys(
    grid.key_of(a),
    grid.key_of(b),
    grid.point_of(shelters, a),
    grid.point_of(shelters, b),
    grid.corner,
    grid.radius,
  )
}

pub proof fn a_spot_has_one_cell(grid: CellGrid, shelters: Residents, spot: Int) {
  require grid.holds(shelters), 0 <= spot < shelters.count()

  about grid.holds(shelters), grid.cell_of(spot)
  claim grid.is_in(grid.cell_of(spot), spot)
}

pub proof fn cell_has_its_spots(grid: CellGrid, shelters: Residents, cell: Int) {
  require grid.holds(shelters), 0 <= cell < grid.cell_count
  claim 0 <= grid.start_of(cell) <= grid.start_of(cell + 1) <= shelters.count()
  claim every spot in 0..shelters.count() { (grid.cell_of(spot) == cell) == grid.is_in(cell, spot) }
}

pub proof fn neighbors_are_mutual(grid: CellGrid, shelters: Residents, a: Int, b: Int) {
  about grid.are_neighbors(shelters, a, b)
  claim grid.are_neighbors(shelters, a, b) == grid.are_neighbors(shelters, b, a)
  claim if grid.are_neighbors(shelters, a, b) {
    0 <= a < shelters.count() and 0 <= b < shelters.count()
  }

  claim if 0 <= a < shelters.count() and a == b { grid.are_neighbors(shelters, a, b) }
}

// Each shelter has one spot.
pub proof fn spots_are_shelters(grid: CellGrid, shelters: Residents) {
  require grid.holds(shelters)

  spec count = shelters.count()
  claim count <= grid.sources.size and every spot in 0..count { 0 <= grid.source_of(spot) < count }
  claim every a in 0..count {
    every b in 0..count { a == b or grid.source_of(a) != grid.source_of(b) }
  }

  claim every i in 0..count {
    any spot in 0..count { grid.source_of(spot) == i }
  }
}

proof fn near_runs_are_short(grid: CellGrid, cell: Int, row: Int) {
  spec run = grid.run_near(cell, row)
  claim run.end <= grid.cell_count and run.end - run.start <= rows_near

  middle = Int(grid.keys.get(cell) else key_of(0, 0)) + (row - reach) * max_extent
  cell_table.ranks_grow_slowly(grid.table, middle - reach, middle + reach + 1)
}

pub spec fn CellGrid.row_of(self, own: Int, other: Int) -> Int {
  opaque

  row_between(@key_of(own), @key_of(other))
}

// So the five rows of cells around a shelter's own have all of its neighbors.
pub proof fn neighbors_are_in_near_cells(
  grid: CellGrid,
  shelters: Residents,
  own: Int,
  other: Int,
) {
  require grid.holds(shelters), grid.are_neighbors(shelters, own, other)

  spec run = grid.run_near(grid.cell_of(own), grid.row_of(own, other))
  claim 0 <= grid.row_of(own, other) < rows_near and run.start <= grid.cell_of(other) < run.end

  prove grid.is_placed(shelters, own) and grid.is_placed(shelters, other)
  close_keys(
    grid.key_of(own),
    grid.key_of(other),
    grid.point_of(shelters, own),
    grid.point_of(shelters, other),
    grid.corner,
    grid.radius,
  )
  middle = grid.key_of(own) + (grid.row_of(own, other) - reach) * max_extent
  cell_table.ranks_keep_order(grid.table, grid.key_of(other), middle + reach + 1)
}

pub spec fn CellGrid.neighbors_among(self, shelters: Residents, spot: Int, spots: [Int]) -> Int {
  spots.count(other => @are_neighbors(shelters, spot, other))
}

pub spec fn is_rising(spots: [Int]) -> Bool {
  every j in 0..spots.size {
    every i in 0..j { spots[i] < spots[j] }
  }
}

// Counting the neighbors among some spots that have them all is the same as trying every shelter.
pub proof fn all_neighbors_are_counted(
  grid: CellGrid,
  shelters: Residents,
  spot: Int,
  spots: [Int],
) {
  require grid.holds(shelters), 0 <= spot < shelters.count(), is_rising(spots)
  require every other in 0..shelters.count() {
    if grid.are_neighbors(shelters, spot, other) { spots.has(other) }
  }

  claim grid.neighbors_among(shelters, spot, spots)
    == count_close(grid.point_of(shelters, spot), shelters.points(), grid.radius)

  (count, all) = (shelters.count(), range_list(0, shelters.count()))
  counting.counts_agree(spots, count, other => grid.are_neighbors(shelters, spot, other))
  prove grid.neighbors_among(shelters, spot, spots) == grid.neighbors_among(shelters, spot, all)
  point = grid.point_of(shelters, spot)
  prove every other in all {
    grid.are_neighbors(shelters, spot, other)
      == are_close(point, grid.point_of(shelters, other), grid.radius)
  }

  spots_count_as_shelters(grid, shelters, other => are_close(point, other, grid.radius))
}

proof fn spots_count_as_shelters(grid: CellGrid, shelters: Residents, passes: fn(Point) -> Bool) {
  require grid.holds(shelters)

  spec all = range_list(0, shelters.count())
  claim all.count(spot => passes(grid.point_of(shelters, spot))) == shelters.points().count(passes)

  spots_are_shelters(grid, shelters)
  sources = all.map(spot => grid.source_of(spot))
  counting.counts_agree(sources, all.size, i => passes(shelters.point_or_origin(i)))
  count_same(
    sources,
    i => 0 <= i < all.size and passes(shelters.point_or_origin(i)),
    i => passes(shelters.point_or_origin(i)),
  )
  prove sources.count(i => passes(shelters.point_or_origin(i)))
    == all.count(spot => passes(grid.point_of(shelters, spot)))
  prove shelters.points().count(passes) == all.count(i => passes(shelters.point_or_origin(i)))
}

// The spots of the first runs.
pub spec fn spots_in(runs: [Run; rows_near], rows: Int) -> [Int] {
  decreases max(rows, 0)

  if rows <= 0 or rows > rows_near { return [] }
  spots_in(runs, rows - 1) + range_list(runs[rows - 1].start, runs[rows - 1].end)
}

pub proof fn runs_are_listed(runs: [Run; rows_near], end: Int, rows: Int) {
  require are_in_order(runs, end), 0 <= rows <= rows_near
  decreases rows

  spec spots = spots_in(runs, rows)
  claim is_rising(spots) and every spot in spots { rows > 0 and 0 <= spot < runs[rows - 1].end }
  claim every row in 0..rows {
    every spot in runs[row].start..runs[row].end { spots.has(spot) }
  }

  claim every row in 0..rows {
    at = spots_in(runs, row).size
    at + runs[row].size() <= spots.size
      and every i in at..at + runs[row].size() { spots[i] == runs[row].start + i - at }
  }

  if rows > 0 { runs_are_listed(runs, end, rows - 1) }
}
