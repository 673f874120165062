import ./geometry { cell_of }
import ./layouts { Fields, scattered }
import ./residents { Residents }

type SmallRadius = Int where 1 <= it <= 30

// The grid has had another tile first.
fn grid_of(shelters: Residents, radius: Radius) -> CellGrid {
  var grid = CellGrid.new(radius)
  corner = Corner { x: -50 * cell_side(radius), y: -50 * cell_side(radius) }
  grid.fill(Fields.of(scattered(1, 50, 40)).residents(), corner)
  grid.fill(shelters, corner)
  grid
}

fn neighbors_of(grid: CellGrid, shelters: Residents, cell: Size, spot: Size) -> List<Size> {
  var found = List<Size>()
  for run in grid.spots_near(shelters, grid.spots_of(cell)) {
    for at in run.start..run.end by spots_at_once {
      mask = grid.close_spots(shelters, spot, at, run.end)
      for k in 0..spots_at_once {
        if (mask >> k) & 1 == 1 { found.push(grid.sources[at + k]) }
      }
    }
  }

  found.sorted()
}

fn check_neighbors(points: [Point], radius: Radius) {
  fields = Fields.of(points)
  shelters = fields.residents()
  grid = grid_of(shelters, radius)
  for cell in 0..grid.cell_count {
    for spot in grid.spots_of(cell).start..grid.spots_of(cell).end {
      point = grid.point_at(shelters, spot)
      expected = shelters.serials.filter(i => are_close(point, points[i], radius))
      expect neighbors_of(grid, shelters, cell, spot) == expected
    }
  }
}

test "each shelter is in the grid once, with the others of its cell" (
  seed: u32,
  count: u8,
  radius: SmallRadius,
) {
  points = scattered(seed, count, 40)
  grid = grid_of(Fields.of(points).residents(), radius)
  expect grid.sources[..count].sorted() == List<Size>.filled_by(count, i => i)
  expect grid.cell_count == Set.of(points.map(point => cell_of(point, radius))).size
  for cell in 0..grid.cell_count {
    sources = grid.sources[grid.spots_of(cell).start..grid.spots_of(cell).end]
    expect Set.of(sources.map(source => cell_of(points[source], radius))).size == 1
  }
}

test "the spots near a strip have each neighbor of its spots, once" (
  seed: u32,
  radius: SmallRadius,
) {
  points = scattered(seed, 60, 40)
  fields = Fields.of(points)
  shelters = fields.residents()
  grid = grid_of(shelters, radius)
  for start in 0..60 by 12 {
    runs = grid.spots_near(shelters, Run { start, end: start + 12 })
    near = runs.flat_map(run => copy grid.sources[run.start..run.end])
    expect Set.of(near).size == near.size
    for own in grid.sources[start..start + 12] {
      for i, point in points {
        expect near.has(i) or not are_close(point, points[own], radius)
      }
    }
  }
}

test "the lanes near a shelter have exactly its neighbors" (seed: u32, radius: SmallRadius) {
  check_neighbors(scattered(seed, 60, 40), radius)
}

// Floats are coarsest in the far corner of a tile.
test "a millimeter still counts where floats can't show it" (seed: u32, size: u32, shift: u8) {
  radius = (Int(size) >> (shift % 24)) / 4 + 100
  far = 460 * cell_side(radius) - radius
  var points: List<Point> = [Point { x: far, y: far }]
  for step in scattered(seed, 20, radius) {
    y = (radius * radius - step.x * step.x).isqrt()
    for extra in 0..=1 {
      points.push(Point { x: far + step.x, y: far + (y + extra) * step.y.sign() })
    }
  }

  check_neighbors(points, radius)
}
