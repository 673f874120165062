// Takes in pieces of CSV, gives each shelter a serial in the order of the ids, and deals them into
// piles. Numbered ids are dealt as they're read. If any id isn't numbered like the first, they're
// all sorted as text at the end.
import parallel
import ./batch { Batch }
import ./census { Census, PeopleCell }
import ./geometry { Point, Radius }
import ./header { Columns }
import ./ids { BySerial, Ids, SortedIds }
import ./listing { Listing }
import ./numbering { Numbering }
import ./packing { Origin }
import ./piles { Dealer, Piles }
import ./population { Population }
import ./rows { RowReader }
import ./tiling { Tiling }

const bytes_per_pile = 1 << 21
const dealer_count = 8

// Numbers serve as serials if they use at least one in this many of their range.
const max_sparseness = 16

// With a census, even a serial that isn't used takes memory.
const max_sparseness_with_people = 4

pub data Shelters { ids: Ids, piles: Piles, people: Population }

// A pile has no room for a numbered shelter's people, so they're kept aside.
type Headcount { serial: Size, people: PeopleCell }

// What all the cores have to agree on.
pub type Setup {
  pub readonly columns: Columns,
  numbering: Numbering?,
  tiling: Tiling,
  origin: Origin,
}

pub fn Setup.of(columns: Columns, first_piece: [u8], input_size: Size, radius: Radius) -> Setup {
  // A pile should fit in the cache, and so should a dealer's page for every pile.
  tiling = Tiling.new(radius, u64(input_size / bytes_per_pile).bit_width().clamp(2, 10))
  first = RowReader.new(columns).read_any(first_piece, true)
  sample = List.filled_by(min(first.count(), 255), i => first.point(i))
  if first.count() > 0 and Numbering.of(first.id(0)) is some(numbering) {
    tag = numbering.number_of(first.id(0)) else panic("an id is in its own numbering")
    return Setup { columns, numbering, tiling, origin: Origin.among(sample, tag) }
  }

  Setup { columns, numbering: none, tiling, origin: Origin.among(sample, 0) }
}

// What one core has read. A piece goes in `listings` if any of its ids isn't numbered.
pub type Intake {
  numbering: Numbering?,
  reader: RowReader,
  batch: Batch = Batch {},
  dealer: Dealer,
  listings: List<Listing> = [],
  headcounts: List<List<Headcount>> = [],
}

pub fn Intake.new(setup: Setup) -> Intake {
  Intake {
    numbering: setup.numbering,
    reader: RowReader.new(setup.columns),
    dealer: Dealer.new(setup.tiling, setup.origin),
  }
}

// Unless the piece has the header, it begins with the line feed before its first row.
pub fn Intake.read(edit self, piece: [u8], has_header: Bool) {
  match take @reader.read(piece, has_header, @numbering, edit @batch) {
    some(listed) => @listings.push(listed)
    none => {
      @dealer.deal(@batch)
      if not @batch.people.is_empty() { @headcounts.push(headcounts_of(@batch)) }
    }
  }
}

fn headcounts_of(batch: Batch) -> List<Headcount> {
  List.filled_by(batch.count, i => Headcount {
    serial: batch.get(i).serial,
    people: batch.people[i],
  })
}

pub fn Shelters.of(setup: Setup, take intakes: List<Intake>) -> Shelters {
  require intakes.size > 0

  var dealers = List<Dealer>(), listings = List<Listing>(), headcounts = List<List<Headcount>>()
  for intake in take intakes {
    dealers.push(take intake.dealer)
    listings.append(take intake.listings)
    headcounts.append(take intake.headcounts)
  }

  piles = Piles.of(dealers)
  read_count = piles.count + listings.sum(listed => listed.count())
  if setup.numbering is some(numbering) {
    sparseness = if headcounts.is_empty() { max_sparseness } else { max_sparseness_with_people }
    is_dense = (piles.end - piles.first) / sparseness <= piles.count
    if listings.is_empty() and is_dense and count_serials(piles) == piles.count {
      people = Population.of(tabulate(headcounts, piles.first, piles.end), setup.columns.census)
      return Shelters { ids: :numbered(numbering), piles, people }
    }

    listings.append(list_again(piles, numbering, headcounts.flatten()))
  }

  // The survey checks its sums against the piles' count, so that has to be the count that was read.
  origin = Origin { ..setup.origin, tag: 0 }
  sorted = deal_shards(listing.sort(listings), setup.tiling, origin, setup.columns.census)
  if sorted.piles.count != read_count { panic("sorting the ids keeps each shelter once") }
  sorted
}

// Counts the different serials, with a bit for each that there could be.
fn count_serials(dealt: Piles) -> Int {
  seen = parallel.filled_by(4, part => {
    var bits = List.filled((dealt.end - dealt.first).ceil_div(64), u64(0))
    for pile in dealt.piles.chunk(part, dealt.piles.size / 4) {
      pile.mark_serials(dealt.origin, dealt.first, edit bits)
    }

    bits
  })

  var count = 0
  for i, word in seen[0] {
    count += (word | seen[1][i] | seen[2][i] | seen[3][i]).count_ones()
  }

  count
}

fn tabulate(
  take headcounts: List<List<Headcount>>,
  first: Size,
  end: Size,
) -> BySerial<PeopleCell> {
  size = if headcounts.is_empty() { 0 } else { end - first }
  var people = BySerial { first, items: List<PeopleCell>.filled(size, 0) }
  for piece in take headcounts {
    for headcount in piece { people.at(headcount.serial) = headcount.people }
  }

  people
}

// Turns numbered shelters back into text, leaving out the guests.
fn list_again(
  take dealt: Piles,
  numbering: Numbering,
  take unsorted: List<Headcount>,
) -> List<Listing> {
  var headcounts = unsorted
  parallel.sort_by_int(edit headcounts, headcount => headcount.serial)
  (tiling, origin) = (dealt.tiling, dealt.origin)
  var piles = take dealt.piles, listings = List.filled(tiling.pile_count(), Listing.new())
  parallel.each_index(piles.size, number => {
    pile = piles[number].take()
    var listed = Listing.new()
    pile.each(origin, shelter => {
      if tiling.home_pile(shelter.point) == number {
        listed.add(numbering.id(shelter.serial), shelter.point)
        if headcounts.is_empty() { return }
        at = headcounts.partition_point(headcount => headcount.serial < shelter.serial)
        listed.people.push(headcounts[at].people)
      }
    })

    listings[number] = listed
  })

  listings
}

// Each shelter's serial is its position in the sorted shards.
fn deal_shards(
  take shards: List<Listing>,
  tiling: Tiling,
  origin: Origin,
  census: Census?,
) -> Shelters {
  var points = List<List<Point>>(), people = List<PeopleCell>()
  for edit shard in shards {
    points.push(shard.take_points())
    people.append(shard.people.take())
  }

  ids = SortedIds.of(shards)
  parts = min(points.size, dealer_count)
  bounds = List.filled_by(parts + 1, k => k * points.size / parts)
  dealers = parallel.map_parts(edit points, bounds, (k, edit part) => {
    var dealer = Dealer.new(tiling, origin)
    for i, edit in_shard in part {
      first = ids.firsts[bounds[k] + i]
      dealer.deal(Batch.of(in_shard, first))
      in_shard = []
    }

    dealer
  })

  Shelters {
    ids: :listed(ids),
    piles: Piles.of(dealers),
    people: Population.of(BySerial { first: 0, items: people }, census),
  }
}
