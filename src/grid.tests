import ./geometry
import ./layouts { scattered }

type SmallRadius = Int where 1 <= it <= 30

test "each shelter is in the grid once, with the others of its cell" (
  seed: u32,
  count: u8,
  radius: SmallRadius,
) {
  points = scattered(seed, count, 40)
  bins = Grid.new(points, radius).bins
  expect bins.spots.map(spot => Int(spot.shelter)).sorted() == List.filled_by(count, i => i)
  expect bins.spots.all(spot => spot.point == points[spot.shelter])
  expect bins.cell_count() == Set.of(points.map(point => cell_of(point, radius))).size
  for cell in 0..bins.cell_count() {
    expect Set.of(bins.in_cell(cell).map(spot => cell_of(spot.point, radius))).size == 1
  }
}

test "the cells near a shelter hold all of its neighbors" (seed: u32, radius: SmallRadius) {
  points = scattered(seed, 60, 40)
  grid = Grid.new(points, radius)
  var near = List<Int>()
  for cell in 0..grid.bins.cell_count() {
    grid.find_near(cell, edit near)
    for spot in grid.bins.in_cell(cell) {
      found = near.sum(other => {
        grid.bins.in_cell(other).count(each => geometry.are_close(spot.point, each.point, radius))
      })

      expect found == points.count(point => geometry.are_close(spot.point, point, radius))
    }
  }
}

test "a selection keeps each cell's number" (seed: u32, count: u8) {
  bins = Grid.new(scattered(seed, count, 40), 20).bins
  even = bins.select(bins.spots.map(spot => spot.shelter % 2 == 0))
  expect even.cell_count() == bins.cell_count()
  for cell in 0..bins.cell_count() {
    expect even.in_cell(cell) == bins.in_cell(cell).filter(spot => spot.shelter % 2 == 0)
  }
}

test "each cell is given its own results, across batches" {
  grid = Grid.new(scattered(1, each(0, 1, 3000), 40), 2)
  var results = List.filled(grid.bins.spots.size, 0)
  grid.each_cell(edit results, 0, (cell, edit own, edit _scratch) => {
    for i, spot in grid.bins.in_cell(cell) { own[i] += spot.shelter + 1 }
  })

  expect results == grid.bins.spots.map(spot => spot.shelter + 1)
}
