// Clusters the tiles of one pile. The groups that it finds stop at the tiles' margins, so a
// settlement may be several of them.
import ./dbscan { Clusterer, MinShelters }
import ./geometry { Cell, Point, cell_of }
import ./packing { Origin }
import ./piles { Pile }
import ./place { Place }
import ./residents { PileSorter, Residents }
import ./roster { Ranges, Roster, RosterBuilder }
import ./scratch { make_room }
import ./tiling { Corner, Tiling }
import ./vectors { block_size, block_where, lanes_in }

// Which shelters go on the rosters.
pub type Wanted = isolated | all

pub data Job {
  tiling: Tiling,
  origin: Origin,
  min_shelters: MinShelters,
  wanted: Wanted,
  ranges: Ranges,
}

// The sums of a group's positions, and the least of its serials.
pub data Totals { size: Size = 0, first: Int = Int.max_value(), x: i128 = 0, y: i128 = 0 }

pub spec fn Totals.is_sum(self, a: Totals, b: Totals) -> Bool {
  @size == a.size + b.size
    and @first == min(a.first, b.first)
    and @x == a.x + b.x
    and @y == a.y + b.y
}

pub inline fn Totals.add(edit self, other: Totals) {
  claim @is_sum(old self, other)

  @size += other.size
  @first = min(@first, other.first)
  @x += other.x
  @y += other.y
}

// `totals` has an item for each group, and leaves out guests. `seams` has the group of each cell
// that has a core within the radius of its tile's border, on either side.
pub data District { totals: List<Totals>, seams: Map<Cell, Size>, roster: Roster }

// What a core keeps from one pile to the next, so as to use the same memory again.
pub type Workspace {
  job: Job,
  sorter: PileSorter,
  clusterer: Clusterer,
  places: List<Place> = [],
  roster: RosterBuilder,
}

pub fn Workspace.new(job: Job) -> Workspace {
  Workspace {
    job,
    sorter: PileSorter.new(),
    clusterer: Clusterer.new(job.tiling.radius, job.min_shelters),
    roster: RosterBuilder.new(job.ranges),
  }
}

pub fn Workspace.cluster(edit self, take pile: Pile, number: Size) -> District {
  @sorter.sort(pile, number, @job.tiling, @job.origin)
  var totals: List<Totals> = [Totals {}], seams = Map<Cell, Size>()
  for t, tile in @sorter.tiles {
    invariant totals.size > 0

    shelters = @sorter.residents(t)
    corner = @job.tiling.corner_of(tile)
    make_room(edit @places, shelters.count(), Place.isolated())
    edit places = @places[..shelters.count()]
    group_count = @clusterer.cluster(shelters, corner, totals.size, edit places)
    guests = totals.size + group_count
    count_tile(shelters, @job.tiling, corner, guests, edit places, edit totals, edit seams)
    match @job.wanted {
      :isolated => @roster.add_isolated(shelters, places)
      :all => @roster.add_all(shelters, places, guests)
    }
  }

  totals.shrink_to_fit()
  District { totals, seams, roster: @roster.finish() }
}

// Adds the tile's own shelters to their groups. The guests are set aside in one more, which is then
// dropped.
fn count_tile(
  shelters: Residents,
  tiling: Tiling,
  corner: Corner,
  guests: Size,
  edit places: [Place],
  edit totals: List<Totals>,
  edit seams: Map<Cell, Size>,
) {
  proved require totals.size <= guests and every place in places { place.group() < guests }
  claim totals.size == guests
  claim totals.sum(total => total.size)
    == (old totals).sum(total => total.size)
      + range_list(0, shelters.count()).count(i => not is_guest(shelters, tiling, corner, i))

  totals.grow_to(guests + 1, Totals {})
  prove totals.sum(total => total.size) == (old totals).sum(total => total.size)
  visit_border(shelters, tiling, corner, Place.edge(guests), edit places, edit seams)
  add_up(shelters, places, edit totals)
  spec all = range_list(0, places.size)
  proof count_same(
    all,
    i => places.get(i) is some(place) and place.group() == guests,
    i => is_guest(shelters, tiling, corner, i),
  )
  prove totals[guests].size == all.count(i => is_guest(shelters, tiling, corner, i))
  totals.truncate(guests)
}

spec fn is_guest(shelters: Residents, tiling: Tiling, corner: Corner, i: Int) -> Bool {
  tiling.depth(corner, shelters.point_or_origin(i)) < 0
}

// Notes the cores near the tile's border, and moves the guests to `aside`.
simd fn visit_border(
  shelters: Residents,
  tiling: Tiling,
  corner: Corner,
  aside: Place,
  edit places: [Place],
  edit seams: Map<Cell, Size>,
) {
  require places.size == shelters.count()
  claim every i in 0..places.size {
    places[i] == if tiling.depth(corner, shelters.point(i)) < 0 { aside } else { old places[i] }
  }

  claim every i in 0..places.size {
    if is_on_seam(tiling, corner, shelters.point(i), old places[i]) {
      seams.has(cell_of(shelters.point(i), tiling.radius))
    }
  }

  // Groups are merged by these notes, so each new one is the group of a core there, on the seam.
  claim are_true_notes(shelters, tiling, corner, old places, old seams, seams)

  (left, bottom, size) = tiling.interior(corner)
  for at in 0..places.size by block_size {
    invariant are_visited(shelters, tiling, corner, aside, old places, places, seams, at)

    outer = block_where(at, places.size, i => {
      (u64.wrap(shelters.xs[i] - left) >= u64(size))
        | (u64.wrap(shelters.ys[i] - bottom) >= u64(size))
    })

    for k in lanes_in(outer) {
      invariant are_visited(
        shelters,
        tiling,
        corner,
        aside,
        old places,
        places,
        seams,
        at + _rest.passed,
      )

      note_border(shelters.point(at + k), tiling, corner, aside, edit places[at + k], edit seams)
    }
  }
}

spec fn is_on_seam(tiling: Tiling, corner: Corner, point: Point, place: Place) -> Bool {
  place.is_core() and -tiling.radius <= tiling.depth(corner, point) < tiling.radius
}

spec fn are_visited(
  shelters: Residents,
  tiling: Tiling,
  corner: Corner,
  aside: Place,
  before: [Place],
  after: [Place],
  seams: Map<Cell, Size>,
  end: Int,
) -> Bool {
  before.size == shelters.count() and after.size == before.size and every i in 0..before.size {
    point = shelters.point(i)
    after[i] == (if i < end and tiling.depth(corner, point) < 0 { aside } else { before[i] })
      and if i < end and is_on_seam(tiling, corner, point, before[i]) {
        seams.has(cell_of(point, tiling.radius))
      }
  }
}

spec fn are_true_notes(
  shelters: Residents,
  tiling: Tiling,
  corner: Corner,
  places: [Place],
  before: Map<Cell, Size>,
  after: Map<Cell, Size>,
) -> Bool {
  every cell: Cell {
    after.get(cell) == before.get(cell) or any i, place in places {
      point = shelters.point_or_origin(i)
      is_on_seam(tiling, corner, point, place)
        and cell_of(point, tiling.radius) == cell
        and after.get(cell) == place.group()
    }
  }
}

fn note_border(
  point: Point,
  tiling: Tiling,
  corner: Corner,
  aside: Place,
  edit place: Place,
  edit seams: Map<Cell, Size>,
) {
  depth = tiling.depth(corner, point)
  if depth >= -tiling.radius and place.is_core() {
    seams[cell_of(point, tiling.radius)] = place.group()
  }

  if depth < 0 { place = aside }
}

simd fn add_up(shelters: Residents, places: [Place], edit totals: [Totals]) {
  require places.size == shelters.count()
  claim every group, total in totals {
    is_total(total, old totals[group], shelters, members(places, group, places.size))
  }

  // No shelter is left out or counted twice.
  claim totals.sum(total => total.size) == (old totals).sum(total => total.size) + places.size

  for i, place in places {
    invariant every group, total in totals {
      is_total(total, old totals[group], shelters, members(places, group, i))
    }

    invariant totals.sum(total => total.size) == (old totals).sum(total => total.size) + i

    totals[place.group()].add(Totals {
      size: 1,
      first: shelters.serials[i],
      x: shelters.xs[i],
      y: shelters.ys[i],
    })
  }
}

// Which of the shelters before `end` are in the group.
spec fn members(places: [Place], group: Int, end: Int) -> [Int] {
  range_list(0, end).filter(i => places.get(i) is some(place) and place.group() == group)
}

// Whether `total` is `before` with these shelters added.
spec fn is_total(total: Totals, before: Totals, shelters: Residents, added: [Int]) -> Bool {
  total.size == before.size + added.size
    and total.x == before.x + added.sum(i => shelters.xs.get(i) else 0)
    and total.y == before.y + added.sum(i => shelters.ys.get(i) else 0)
    and is_least(total.first, before.first, added.map(i => shelters.serials.get(i) else 0))
}

pub spec fn is_least(least: Int, first: Int, others: [Int]) -> Bool {
  least <= first
    and (every other in others { least <= other })
    and (least == first or others.has(least))
}
