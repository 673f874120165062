// Clusters the tiles of one pile. The groups that it finds stop at the tiles' margins, so a
// settlement may be several of them.
import ./batch
import ./dbscan { Clusterer, MinShelters }
import ./geometry { Cell, Point, cell_of }
import ./packing { Origin }
import ./piles { Pile }
import ./place { Place }
import ./residents { PileSorter, Residents }
import ./roster { Ranges, Roster, RosterBuilder }
import ./scratch { make_room }
import ./tiling { Corner, Tiling }
import ./vectors { each_where }

// Which shelters go on the rosters.
pub type Wanted = isolated | all

pub data Job {
  tiling: Tiling,
  origin: Origin,
  min_shelters: MinShelters,
  wanted: Wanted,
  ranges: Ranges,
}

// The sums of a group's positions, and the least of its serials.
pub data Totals { size: Size = 0, first: Int = Int.max_value(), x: i128 = 0, y: i128 = 0 }

pub inline fn Totals.add(edit self, other: Totals) {
  @size += other.size
  @first = min(@first, other.first)
  @x += other.x
  @y += other.y
}

// `totals` has an item for each group, and leaves out guests. `seams` has the group of each cell
// that has a core within the radius of its tile's border, on either side.
pub data District { totals: List<Totals>, seams: Map<Cell, Size>, roster: Roster }

// What a core keeps from one pile to the next, so as to use the same memory again.
pub type Workspace {
  job: Job,
  sorter: PileSorter,
  clusterer: Clusterer,
  places: List<Place> = [],
  roster: RosterBuilder,
}

pub fn Workspace.new(job: Job) -> Workspace {
  Workspace {
    job,
    sorter: PileSorter.new(),
    clusterer: Clusterer.new(job.tiling.radius, job.min_shelters),
    roster: RosterBuilder.new(job.ranges),
  }
}

pub fn Workspace.cluster(edit self, take pile: Pile, number: Size) -> District {
  @sorter.sort(pile, number, @job.tiling, @job.origin)
  var totals: List<Totals> = [Totals {}], seams = Map<Cell, Size>()
  for t, tile in @sorter.tiles {
    shelters = @sorter.residents(t)
    corner = @job.tiling.corner_of(tile)
    make_room(edit @places, shelters.count(), Place.isolated())
    edit places = @places[..shelters.count()]
    group_count = @clusterer.cluster(shelters, corner, totals.size, edit places)

    // The guests are set aside in one more group, which is then dropped.
    guests = totals.size + group_count
    totals.grow_by(group_count + 1, Totals {})
    visit_border(shelters, @job.tiling, corner, Place.edge(guests), edit places, edit seams)
    add_up(shelters, places, edit totals)
    totals.truncate(guests)
    match @job.wanted {
      :isolated => @roster.add_isolated(shelters, places)
      :all => @roster.add_all(shelters, places, guests)
    }
  }

  totals.shrink_to_fit()
  District { totals, seams, roster: @roster.finish() }
}

// Notes the cores near the tile's border, and moves the guests to `aside`.
simd fn visit_border(
  shelters: Residents,
  tiling: Tiling,
  corner: Corner,
  aside: Place,
  edit places: [Place],
  edit seams: Map<Cell, Size>,
) {
  (left, bottom, size) = tiling.interior(corner)
  each_where(
    shelters.count(),
    i => (u64.wrap(shelters.xs[i] - left) >= u64(size))
      | (u64.wrap(shelters.ys[i] - bottom) >= u64(size)),
    i => note_border(shelters.point(i), tiling, corner, aside, edit places[i], edit seams),
  )
}

fn note_border(
  point: Point,
  tiling: Tiling,
  corner: Corner,
  aside: Place,
  edit place: Place,
  edit seams: Map<Cell, Size>,
) {
  depth = tiling.depth(corner, point)
  if depth >= -tiling.radius and place.is_core() {
    seams[cell_of(point, tiling.radius)] = place.group()
  }

  if depth < 0 { place = aside }
}

simd fn add_up(shelters: Residents, places: [Place], edit totals: [Totals]) {
  require places.size == shelters.count()

  for i, place in places {
    totals[place.group()].add(Totals {
      size: 1,
      first: shelters.serials[i],
      x: shelters.xs[i],
      y: shelters.ys[i],
    })
  }
}
