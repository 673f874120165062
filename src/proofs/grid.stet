// What it takes for a grid to hold some shelters, and why its searches then miss no neighbor.
part of grid

spec fn lists_cells(table: CellTable, keys: [CellKey]) -> Bool {
  table.count() <= keys.size and every key: Int {
    if table.has(key) {
      0 <= table.rank(key) < keys.size and keys[table.rank(key)] == key
    }
  }
}

// Whether the list begins with each number in `0..count`, once.
spec fn is_shuffle(sources: [Size], count: Int) -> Bool {
  0 <= count <= sources.size
    and (every spot in 0..count { sources[spot] < count })
    and (every a in 0..count {
      every b in 0..a { sources[a] != sources[b] }
    })
    and every source in 0..count {
      any spot in 0..count { sources[spot] == source }
    }
}

spec fn are_starts(starts: [Size], cell_count: Int, count: Int) -> Bool {
  0 <= cell_count < starts.size
    and starts[0] == 0
    and starts[cell_count] == count
    and every b in 0..=cell_count {
      every a in 0..b { starts[a] <= starts[b] }
    }
}

spec fn is_key_of(key: Int, point: Point, corner: Corner, side: Int) -> Bool {
  opaque

  (x, y) = (point.x - corner.x, point.y - corner.y)
  side > 0
    and x >= 0
    and y >= 0
    and x / side < max_extent
    and y / side < max_extent
    and key == key_at(x / side, y / side)
}

spec fn Grid.key_of(self, spot: Int) -> Int { @shelter_keys.get(@source_of(spot)) else 0 }

spec fn Grid.is_placed(self, shelters: Residents, spot: Int) -> Bool {
  (key, point) = (@key_of(spot), @point_of(shelters, spot))
  cell = @table.rank(key)
  is_key_of(key, point, @corner, cell_side(@radius))
    and @table.has(key)
    and cell < @cell_count
    and @start_of(cell) <= spot < @start_of(cell + 1)
    and 0 <= spot < min(@xs.size, @ys.size)
    and identical(@xs[spot], F32(point.x - @corner.x))
    and identical(@ys[spot], F32(point.y - @corner.y))
}

proof fn sort_is_complete(cells: [Int], starts: [Size], sources: [Size]) {
  require sources.size == cells.size,
    starts.size > 0,
    every cell in cells { 0 <= cell < starts.size - 1 }
  require every cell in 0..starts.size {
    starts[cell] == counting.filled_from(cells, cell, cells.size)
  }

  require every i in 0..cells.size { sources.get(counting.position_of(cells, i)) == i }
  claim is_shuffle(sources, sources.size) and are_starts(starts, starts.size - 1, sources.size)
  claim every spot, source in sources {
    starts[cells[source]] <= spot < starts[cells[source] + 1]
  } by {
    counting.position_is_in_bucket(cells, source)
  }

  prove every cell in 0..starts.size { starts[cell] == counting.start_of(cells, cell) } by {
    counting.next_start(cells, cell)
  }

  prove every b in 0..starts.size {
    every a in 0..b { starts[a] <= starts[b] }
  } by {
    counting.starts_grow(cells, a, b)
  }

  prove every spot, source in sources {
    source < cells.size and counting.position_of(cells, source) == spot
  } by {
    counting.every_position_is_filled(cells, spot)
  }

  prove every i in 0..cells.size {
    any spot in 0..cells.size { sources[spot] == i }
  } by {
    counting.position_is_in_bucket(cells, i)
  }
}

// Whether the floats' answer for two spots can be trusted, outside the two limits.
pub spec fn Grid.is_rough_enough(self, shelters: Residents, a: Int, b: Int) -> Bool {
  @surely_close <= @maybe_close
    and if @are_neighbors(shelters, a, b) {
      @rough_square(a, b) <= @maybe_close
    } else {
      @rough_square(a, b) > @surely_close
    }
}

pub spec fn Grid.rough_square(self, a: Int, b: Int) -> F32 {
  rough.square_of(
    (@xs.get(a) else 0.0) - (@xs.get(b) else 0.0),
    (@ys.get(a) else 0.0) - (@ys.get(b) else 0.0),
  )
}

pub proof fn floats_are_safe(grid: Grid, shelters: Residents, a: Int, b: Int) {
  require grid.holds(shelters), 0 <= a < shelters.count(), 0 <= b < shelters.count()
  claim grid.is_rough_enough(shelters, a, b)

  prove grid.is_placed(shelters, a) and grid.is_placed(shelters, b)

  keys_are_in_range(grid.key_of(a), grid.point_of(shelters, a), grid.corner, grid.radius)
  keys_are_in_range(grid.key_of(b), grid.point_of(shelters, b), grid.corner, grid.radius)
  rough.limits_are_safe(
    grid.point_of(shelters, a),
    grid.point_of(shelters, b),
    grid.corner,
    grid.radius,
  )
}

proof fn keys_are_in_range(key: Int, point: Point, corner: Corner, radius: Radius) {
  require is_key_of(key, point, corner, cell_side(radius))
  claim rough.is_in_range(point, corner, radius)

  prove cell_side(radius) <= radius
}

// Returns which of the five rows around one key has the other.
spec fn row_between(own: Int, other: Int) -> Int {
  (other - own + reach).floor_div(max_extent) + reach
}

proof fn close_keys(own: Int, other: Int, a: Point, b: Point, corner: Corner, radius: Radius) {
  require is_key_of(own, a, corner, cell_side(radius)),
    is_key_of(other, b, corner, cell_side(radius))

  spec row = row_between(own, other)
  claim if own == other { are_close(a, b, radius) }
  claim if are_close(a, b, radius) {
    0 <= row < rows_near and -reach <= other - own - (row - reach) * max_extent <= reach
  }

  side = cell_side(radius)
  stripes(a.x - corner.x, b.x - corner.x, side)
  stripes(a.y - corner.y, b.y - corner.y, side)
  if own == other { geometry.points_within_a_side_are_close(a, b, radius) }
  if are_close(a, b, radius) { geometry.close_points_are_near(a, b, radius) }
}

proof fn stripes(a: Int, b: Int, side: Int) {
  require a >= 0, b >= 0, side > 0
  claim if a / side == b / side { -side < a - b < side }
  claim if -2 * side <= a - b <= 2 * side { -2 <= a / side - b / side <= 2 }
}

// The first spot whose key is at least this.
spec fn Grid.first_from(self, key: Int) -> Int { @start_of(@table.rank(key)) }

proof fn spots_are_in_key_order(grid: Grid, shelters: Residents, spot: Int, key: Int) {
  require grid.holds(shelters), 0 <= spot < shelters.count()
  claim (grid.first_from(key) <= spot) == (key <= grid.key_of(spot))

  prove grid.is_placed(shelters, spot)

  cell_table.ranks_keep_order(grid.table, key, grid.key_of(spot))
  cell_table.ranks_are_in_range(grid.table, key)
}

proof fn firsts_grow(grid: Grid, shelters: Residents, a: Int, b: Int) {
  require grid.holds(shelters), a <= b
  claim grid.first_from(a) <= grid.first_from(b) <= shelters.count()

  cell_table.ranks_keep_order(grid.table, a, b)
  cell_table.ranks_are_in_range(grid.table, a)
  cell_table.ranks_are_in_range(grid.table, b)
}

proof fn keys_grow(grid: Grid, shelters: Residents, a: Int, b: Int) {
  require grid.holds(shelters), 0 <= a <= b < shelters.count()
  claim grid.key_of(a) <= grid.key_of(b)

  spots_are_in_key_order(grid, shelters, a, grid.key_of(a))
  spots_are_in_key_order(grid, shelters, b, grid.key_of(a))
}

spec fn Grid.row_start(self, spots: Run, row: Int) -> Int {
  @first_from(@key_of(spots.start) + (row - reach) * max_extent - reach)
}

spec fn Grid.row_end(self, spots: Run, row: Int) -> Int {
  @first_from(@key_of(spots.end - 1) + (row - reach) * max_extent + reach + 1)
}

spec fn Grid.is_in_rows(self, spots: Run, spot: Int) -> Bool {
  any row in 0..rows_near { @row_start(spots, row) <= spot < @row_end(spots, row) }
}

proof fn neighbors_are_in_rows(grid: Grid, shelters: Residents, spots: Run, own: Int, other: Int) {
  require grid.holds(shelters), spots.start <= own < spots.end <= shelters.count()
  claim if grid.are_neighbors(shelters, own, other) { grid.is_in_rows(spots, other) }

  if grid.are_neighbors(shelters, own, other) {
    prove grid.is_placed(shelters, own) and grid.is_placed(shelters, other)
    close_keys(
      grid.key_of(own),
      grid.key_of(other),
      grid.point_of(shelters, own),
      grid.point_of(shelters, other),
      grid.corner,
      grid.radius,
    )
    keys_grow(grid, shelters, spots.start, own)
    keys_grow(grid, shelters, own, spots.end - 1)
    row = row_between(grid.key_of(own), grid.key_of(other))
    step = (row - reach) * max_extent
    spots_are_in_key_order(grid, shelters, other, grid.key_of(spots.start) + step - reach)
    spots_are_in_key_order(grid, shelters, other, grid.key_of(spots.end - 1) + step + reach + 1)
    prove grid.row_start(spots, row) <= other < grid.row_end(spots, row)
  }
}

// Rows can overlap if the spots are in several rows themselves, so each run begins after the last.
proof fn rows_are_in_order(grid: Grid, shelters: Residents, spots: Run, runs: [Run; rows_near]) {
  require grid.holds(shelters), spots.start < spots.end <= shelters.count()
  require every row in 0..rows_near {
    runs[row].end == grid.row_end(spots, row)
      and runs[row].start
        == max(grid.row_start(spots, row), if row == 0 { 0 } else { runs[row - 1].end })
  }

  claim are_in_order(runs, shelters.count())
  claim every spot in 0..shelters.count() {
    if grid.is_in_rows(spots, spot) { is_in_runs(runs, spot) }
  }

  keys_grow(grid, shelters, spots.start, spots.end - 1)
  (first, last) = (grid.key_of(spots.start) - reach, grid.key_of(spots.end - 1) + reach + 1)
  prove every row in 0..rows_near {
    grid.row_start(spots, row) <= grid.row_end(spots, row) <= shelters.count()
      and grid.row_start(spots, row - 1) <= grid.row_start(spots, row)
      and grid.row_end(spots, row - 1) <= grid.row_end(spots, row)
  } by {
    step = (row - reach) * max_extent
    firsts_grow(grid, shelters, first + step, last + step)
    firsts_grow(grid, shelters, first + step - max_extent, first + step)
    firsts_grow(grid, shelters, last + step - max_extent, last + step)
  }
}

pub proof fn cells_are_in_order(grid: Grid, shelters: Residents, a: Int, b: Int) {
  require grid.holds(shelters), 0 <= a <= b <= grid.cell_count

  about grid.holds(shelters), grid.start_of(a), grid.start_of(b)
  claim grid.start_of(a) <= grid.start_of(b) <= shelters.count()
}

// This is why a crowded cell qualifies all at once.
pub proof fn cell_mates_are_neighbors(grid: Grid, shelters: Residents, cell: Int, a: Int, b: Int) {
  require grid.holds(shelters), grid.is_in(cell, a), grid.is_in(cell, b)
  claim grid.are_neighbors(shelters, a, b)

  prove grid.is_placed(shelters, a) and grid.is_placed(shelters, b)
  prove grid.table.rank(grid.key_of(a)) == cell and grid.table.rank(grid.key_of(b)) == cell

  close_keys(
    grid.key_of(a),
    grid.key_of(b),
    grid.point_of(shelters, a),
    grid.point_of(shelters, b),
    grid.corner,
    grid.radius,
  )
}
