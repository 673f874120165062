// Clusters the tiles of one pile. The groups that it finds stop at the tiles' margins, so a
// settlement may be several of them.
import ./dbscan { Clusterer, MinShelters }
import ./geometry { Cell, cell_of }
import ./packing { Origin }
import ./batch { Shelter }
import ./piles { Pile }
import ./place { Place }
import ./roster { Ranges, Roster, RosterBuilder }
import ./tiling { Corner, Tiling }

// Which shelters go on the rosters.
pub type Wanted = isolated | all

pub data Job {
  tiling: Tiling,
  origin: Origin,
  min_shelters: MinShelters,
  wanted: Wanted,
  ranges: Ranges,
}

// The sums of a group's positions, and the least of its serials.
pub data Totals { size: Size = 0, first: Int = Int.max_value(), x: i128 = 0, y: i128 = 0 }

pub inline fn Totals.add(edit self, other: Totals) {
  @size += other.size
  @first = min(@first, other.first)
  @x += other.x
  @y += other.y
}

// `totals` has an item for each group, and leaves out guests. `seams` has the group of each cell
// that has a core within the radius of its tile's border, on either side.
pub data District { totals: List<Totals>, seams: Map<Cell, Size>, roster: Roster }

pub fn District.of(take pile: Pile, number: Size, job: Job) -> District {
  sorted = pile.sorted(number, job.tiling, job.origin)
  var clusterer = Clusterer.new(job.tiling.radius, job.min_shelters), places = List<Place>()
  var tally = Tally { roster: RosterBuilder.new(job.ranges) }
  for t, tile in sorted.tiles {
    shelters = sorted.shelters[sorted.starts[t]..sorted.starts[t + 1]]
    corner = job.tiling.corner_of(tile)
    places.grow_to(shelters.size, Place.isolated())
    group_count = clusterer.cluster(shelters, corner, edit places[..shelters.size])
    tally.add_tile(shelters, places[..shelters.size], group_count, corner, job)
  }

  roster = tally.roster.finish()
  District { totals: take tally.totals, seams: take tally.seams, roster }
}

type Tally {
  totals: List<Totals> = [Totals {}],
  seams: Map<Cell, Size> = Map(),
  roster: RosterBuilder,
}

// The tile's groups are numbered from 1 to `group_count`.
simd fn Tally.add_tile(
  edit self,
  shelters: [Shelter],
  places: [Place],
  group_count: Size,
  corner: Corner,
  job: Job,
) {
  require places.size == shelters.size

  earlier = @totals.size - 1
  @totals.grow_by(group_count, Totals {})
  radius = job.tiling.radius
  for i, shelter in shelters {
    place = places[i].after(earlier)
    depth = job.tiling.depth(corner, shelter.point)
    if depth < radius {
      if depth >= -radius and place.is_core() {
        @seams[cell_of(shelter.point, radius)] = place.group()
      }

      if depth < 0 { continue }
    }

    @totals[place.group()].add(Totals {
      size: 1,
      first: shelter.serial,
      x: shelter.point.x,
      y: shelter.point.y,
    })

    if job.wanted is :all or place.is_isolated() { @roster.add(shelter, place) }
  }
}
