// Lists of ids and points, and a sort by id that runs on all cores.
import parallel
import ./census { PeopleCell }
import ./geometry { Point }

const samples_per_shard = 16
const max_shards = 512

// The ids are packed together, which saves an allocation and a cache miss for each. Number i is
// ids[starts[i]..starts[i + 1]]. `people` is empty unless there's a census.
pub type Listing {
  ids: List<u8> = [],
  starts: List<Size> = [0],
  points: List<Point> = [],
  pub people: List<PeopleCell> = [],
}

pub fn Listing.new() -> Listing { Listing {} }

pub inline fn Listing.count(self) -> Size { @starts.size - 1 }

pub inline fn Listing.id(self, i: Int) -> [u8] { @ids[@starts[i]..@starts[i + 1]] }

pub inline fn Listing.point(self, i: Int) -> Point { @points[i] }

pub inline fn Listing.add(edit self, id: [u8], point: Point) {
  @ids.extend(id)
  @starts.push(@ids.size)
  @points.push(point)
}

// Leaves only the ids and people.
pub fn Listing.take_points(edit self) -> List<Point> { @points.take() }

pub data RepeatedId { id: Text }

// Returns *shards* of about `shard_size` rows, whose ids are in byte order from the first shard to
// the last. If several ids are repeated, it fails with the least.
pub fn sort(take listings: List<Listing>, shard_size: Size = 1 << 15) -> List<Listing> {
  require shard_size > 0

  dividers = choose_dividers(listings, shard_size)
  var dealt = parallel.map_parts(
    edit listings,
    bounds_of(listings.size),
    (_, edit some_listings) => {
      var shards = List.filled(dividers.size + 1, Listing {})
      for edit listing in some_listings {
        for i, point in listing.points {
          id = listing.id(i)
          edit shard = shards[dividers.partition_point(divider => divider[..] <= id)]
          shard.add(id, point)
          if not listing.people.is_empty() { shard.people.push(listing.people[i]) }
        }

        listing = Listing {}
      }

      shards
    },
  )

  var shards = List.filled(dividers.size + 1, List<Listing>())
  for part in take dealt {
    for k, listing in take part { shards[k].push(listing) }
  }

  shards.parallel_each((_, edit parts) => { parts = [sort_shard(parts)] })
  var sorted = List<Listing>()
  for parts in take shards { sorted.append(parts) }
  sorted
}

// Cuts `0..count` into at most 16 parts.
fn bounds_of(count: Size) -> List<Int> {
  parts = min(count, 16)
  List.filled_by(parts + 1, k => k * count / max(parts, 1))
}

// Returns the ids at which the second and later shards begin.
fn choose_dividers(listings: [Listing], shard_size: Size) -> List<List<u8>> {
  require shard_size > 0

  total = listings.sum(listing => listing.count())
  shard_count = min(total / shard_size + 1, max_shards)
  step = total / (shard_count * samples_per_shard) + 1
  var samples = List<List<u8>>(), at = 0
  for listing in listings {
    while at < listing.count() {
      samples.push(copy listing.id(at))
      at += step
    }

    at -= listing.count()
  }

  samples.sort()
  List.filled_by(shard_count - 1, k => samples[(k + 1) * samples.size / shard_count])
}

type Entry { id: [u8], point: Point }

fn sort_shard(parts: [Listing]) -> Listing {
  var entries = List<Entry>()
  for part in parts {
    for i, point in part.points { entries.push(Entry { id: part.id(i), point }) }
  }

  entries.sort_by(entry => entry.id)
  var sorted = Listing { people: sort_people(parts) }
  sorted.ids.reserve_exact(parts.sum(part => part.ids.size))
  sorted.starts.reserve_exact(entries.size)
  sorted.points.reserve_exact(entries.size)
  for i, entry in entries {
    if i > 0 and entry.id == entries[i - 1].id { fail RepeatedId { id: entry.id.utf8_lossy() } }
    sorted.add(entry.id, entry.point)
  }

  sorted
}

// They're sorted by themselves, since a larger entry would slow a run that has no census.
fn sort_people(parts: [Listing]) -> List<PeopleCell> {
  var entries = List<([u8], PeopleCell)>()
  for part in parts {
    for i, people in part.people { entries.push((part.id(i), people)) }
  }

  entries.sort_by(entry => entry.0)
  entries.map(entry => entry.1)
}
