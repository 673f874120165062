// DBSCAN on a grid: find the cores, join the cells whose cores touch, and give each other shelter
// to its nearest core.
import graph { UnionFind }
import parallel
import ./bounds { few }
import ./contact
import ./geometry { Point, Radius, are_close }
import ./grid { Bins, Grid, cells_per_batch }
import ./neighbors { Core, Query }

// How many shelters a core has within the radius, counting itself.
pub type MinShelters = Int where it >= 1

// Shelters with the same number are in the same settlement.
pub type Place = core(Size) | edge(Size) | isolated

pub inline fn Place.settlement(self) -> Size? {
  match self {
    :core(number) | :edge(number) => number
    :isolated => none
  }
}

type Scratch { near: List<Int> = [], queries: List<Query> = [], cores: List<Core> = [] }

// Returns each point's place. If an edge is equally near two cores, it joins the one that's earlier
// in `points`. The settlements' numbers are arbitrary, but are less than `points.size`.
pub fn cluster(points: [Point], radius: Radius, min_shelters: MinShelters) -> List<Place> {
  grid = Grid.new(points, radius)
  is_core = find_cores(grid, min_shelters)
  cores = grid.bins.select(is_core)
  settlement_of_cell = join_cells(grid, cores)

  var by_spot = List.filled(points.size, Place.isolated)
  grid.each_cell(edit by_spot, Scratch {}, (cell, edit places, edit scratch) => {
    scratch.queries.clear()
    for i, spot in grid.bins.in_cell(cell) {
      if is_core[grid.bins.start_of(cell) + i] {
        places[i] = :core(settlement_of_cell[cell])
      } else {
        scratch.queries.push(Query { point: spot.point, answer_at: i })
      }
    }

    if scratch.queries.is_empty() { return }
    grid.find_near(cell, edit scratch.near)
    scratch.cores.clear()
    for other in scratch.near {
      for core in cores.in_cell(other) {
        settlement = settlement_of_cell[other]
        scratch.cores.push(Core { point: core.point, shelter: core.shelter, settlement })
      }
    }

    neighbors.place_edges(edit scratch.queries, edit scratch.cores, radius, edit places)
  })

  var by_shelter = List.filled(points.size, Place.isolated)
  for i, spot in grid.bins.spots { by_shelter[spot.shelter] = by_spot[i] }
  by_shelter
}

// Returns a flag for each of the grid's spots.
fn find_cores(grid: Grid, min_shelters: MinShelters) -> List<Bool> {
  var is_core = List.filled(grid.bins.spots.size, false)
  grid.each_cell(edit is_core, List<Int>(), (cell, edit flags, edit near) => {
    // The shelters of a cell are all close to each other, so a crowded one qualifies all at once.
    spots = grid.bins.in_cell(cell)
    if spots.size >= min_shelters {
      flags.fill(true)
      return
    }

    grid.find_near(cell, edit near)
    near.retain(other => other != cell)
    needed = min_shelters - spots.size
    if near.sum(other => grid.bins.in_cell(other).size) < needed { return }
    if spots.size <= few {
      for i, spot in spots { flags[i] = has_neighbors(spot.point, needed, grid, near) }
    } else {
      var queries = List.filled_by(spots.size, i => Query { point: spots[i].point, answer_at: i })
      var others = near.flat_map(other => grid.bins.in_cell(other).map(spot => spot.point))
      neighbors.mark_crowded(edit queries, edit others, needed, grid.radius, edit flags)
    }
  })

  is_core
}

fn has_neighbors(point: Point, needed: Int, grid: Grid, cells: [Int]) -> Bool {
  var found = 0
  for cell in cells {
    found += grid.bins.in_cell(cell).count(other => are_close(point, other.point, grid.radius))
    if found >= needed { return true }
  }

  false
}

// Returns a number for each cell, which is the same for two cells if a chain of cores joins them.
fn join_cells(grid: Grid, cores: Bins) -> List<Size> {
  count = cores.cell_count()
  batches = parallel.filled_by(count.ceil_div(cells_per_batch), batch => {
    find_links(grid, cores, batch * cells_per_batch, min((batch + 1) * cells_per_batch, count))
  })

  var sets = UnionFind.new()
  for links in batches {
    for (a, b) in links.touching { _ = sets.union(a, b) }
  }

  // The costly pairs come last, when most of them have been joined by way of other cells.
  for links in batches {
    for (a, b) in links.undecided {
      if sets.find(a) == sets.find(b) { continue }
      if contact.touch(cores.in_cell(a), cores.in_cell(b), grid.radius) { _ = sets.union(a, b) }
    }
  }

  sets.labels(count)
}

type Links { touching: List<(Int, Int)> = [], undecided: List<(Int, Int)> = [] }

// Tries each cell in `first..end` with the earlier cells near it. It leaves out a pair that its
// other links already join.
fn find_links(grid: Grid, cores: Bins, first: Int, end: Int) -> Links {
  var links = Links {}, in_batch = UnionFind.new(), near = List<Int>()
  for cell in first..end {
    ours = cores.in_cell(cell)
    if ours.is_empty() { continue }
    grid.find_near(cell, edit near)
    for other in near {
      if other >= cell { continue }
      theirs = cores.in_cell(other)
      if theirs.is_empty() { continue }
      if other >= first and in_batch.find(cell - first) == in_batch.find(other - first) { continue }
      match contact.touch_at_a_glance(ours, theirs, grid.radius) {
        some(true) => {
          links.touching.push((cell, other))
          if other >= first { _ = in_batch.union(cell - first, other - first) }
        }
        some(false) => {}
        none => links.undecided.push((cell, other))
      }
    }
  }

  links
}
