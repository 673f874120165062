// Sorts the shelters into the grid's cells.
import parallel
import ./cell_table { CellTable }
import ./geometry { Cell, Point, Radius, cell_of }

// How many cells a thread takes at a time.
pub const cells_per_batch = 512
const prefetch_distance = 8

// `shelter` is a position in the list that the grid was built from.
pub data Spot { point: Point, shelter: Size }

// The spots of cell c are spots[starts[c]..starts[c + 1]].
pub type Bins { pub readonly spots: List<Spot>, starts: List<Int> }

pub inline fn Bins.cell_count(self) -> Int { @starts.size - 1 }

pub inline fn Bins.start_of(self, cell: Int) -> Int { @starts[cell] }

pub inline fn Bins.in_cell(self, cell: Int) -> [Spot] { @spots[@starts[cell]..@starts[cell + 1]] }

// Keeps the spots whose flags are set. The cells keep their numbers, so some may be left empty.
pub fn Bins.select(self, flags: [Bool]) -> Bins {
  require flags.size == @spots.size

  var spots = List<Spot>(), starts: List<Int> = [0]
  for cell in 0..@cell_count() {
    for i in @starts[cell]..@starts[cell + 1] {
      if flags[i] { spots.push(@spots[i]) }
    }

    starts.push(spots.size)
  }

  Bins { spots, starts }
}

// No cell of `bins` is empty.
pub type Grid { pub readonly radius: Radius, pub readonly bins: Bins, table: CellTable }

pub fn Grid.new(points: [Point], radius: Radius) -> Grid {
  table = CellTable.of(points.size, i => cell_of(points[i], radius))
  cells = parallel.map(points, point => {
    table.number_of(cell_of(point, radius)) else panic("the table has every point's cell")
  })

  // This is a counting sort. Each entry moves from the end of its cell down to the start.
  var starts = List.filled(table.size + 1, 0)
  for cell in cells { starts[cell] += 1 }
  for cell in 1..starts.size { starts[cell] += starts[cell - 1] }
  var spots = List.filled(points.size, Spot { point: Point { x: 0, y: 0 }, shelter: 0 })
  for shelter in reverse 0..points.size {
    edit start = starts[cells[shelter]]
    start -= 1
    spots[start] = Spot { point: points[shelter], shelter }
  }

  Grid { radius, bins: Bins { spots, starts }, table }
}

// Sets `near` to the cells that could hold a neighbor of a shelter in `cell`, including that one.
pub inline fn Grid.find_near(self, cell: Int, edit near: List<Int>) {
  // Callers go through the cells in order.
  later = cell + prefetch_distance
  if later < @bins.cell_count() { @table.prefetch_near(@position_of(later)) }
  @table.find_near(@position_of(cell), edit near)
}

inline fn Grid.position_of(self, cell: Int) -> Cell {
  cell_of(@bins.in_cell(cell)[0].point, @radius)
}

// Fills in a result for each spot, on all cores. `visit` gets a cell, that cell's part of `results`
// and its batch's copy of `scratch`.
pub inline fn Grid.each_cell<T: Plain, S: Copy>(
  self,
  edit results: [T],
  scratch: S,
  visit: pure fn(Int, edit [T], edit S),
) {
  require results.size == @bins.spots.size

  count = @bins.cell_count()
  starts = @bins.starts[..]
  bounds = List.filled_by(
    count.ceil_div(cells_per_batch) + 1,
    batch => starts[min(batch * cells_per_batch, count)],
  )

  parallel.parts(edit results, bounds, (batch, edit part) => {
    var own = copy scratch
    base = bounds[batch]
    for cell in batch * cells_per_batch..min((batch + 1) * cells_per_batch, count) {
      visit(cell, edit part[starts[cell] - base..starts[cell + 1] - base], edit own)
    }
  })
}
