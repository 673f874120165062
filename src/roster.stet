// Puts the clustered shelters back in the order of their ids. Each pile makes a *roster*, which is
// sorted only into *ranges* of serials. A range is put in order from all the rosters just before
// it's printed, so the whole list never has to be.
import ./batch { Shelter }
import ./geometry { Point }
import ./packing { Origin, Packed, Page, page_size }
import ./place { Place }
import ./residents { Residents }
import ./vectors { each_in_lanes, each_where }

const prefetch_distance = 4

// A position in a range fits in a u16.
pub type RangeBits = Int where 0 <= it <= 16

// Range k has the 2^bits serials from `first + (k << bits)`.
pub type Ranges { first: Size, bits: RangeBits, pub readonly count: Size, origin: Origin }

// Covers the serials in `first..end`. Points that `origin` can pack take the least room.
pub fn Ranges.new(first: Size, end: Size, bits: RangeBits, origin: Origin) -> Ranges {
  require first <= end

  Ranges {
    first,
    bits,
    count: (end - first).ceil_div(1 << bits),
    origin: Origin { ..origin, tag: 0 },
  }
}

inline fn Ranges.range_of(self, serial: Size) -> Int { (serial - @first) >> @bits }

// A tag has the place, above the serial's position in its range.
inline fn Ranges.tag_of(self, serial: Size, place: Place) -> Size {
  (place.code << @bits) | ((serial - @first) & ((1 << @bits) - 1))
}

pub data Placed { shelter: Shelter, place: Place }

// Its lists are used again for each pile. Entry i is packed as positions[i] and tags[i]. It's in
// the range entry_ranges[i], which is one past the last if the entry is to be left out.
pub type RosterBuilder {
  ranges: Ranges,
  count: Size = 0,
  positions: List<u64> = [],
  tags: List<u32> = [],
  entry_ranges: List<Int> = [],
  far: List<Placed> = [],
}

pub fn RosterBuilder.new(ranges: Ranges) -> RosterBuilder { RosterBuilder { ranges } }

fn RosterBuilder.reserve(edit self, more: Size) {
  @positions.grow_to(@count + more, 0)
  @tags.grow_to(@count + more, 0)
  @entry_ranges.grow_to(@count + more, 0)
}

pub simd fn RosterBuilder.add_isolated(edit self, shelters: Residents, places: [Place]) {
  @reserve(places.count(place => place.is_isolated()))
  ranges = copy @ranges
  each_where(
    places.size,
    i => places[i].is_isolated(),
    i => {
      shelter = shelters.get(i)
      tag = ranges.tag_of(shelter.serial, Place.isolated())
      if not ranges.origin.can_pack(shelter.point, tag) {
        return @add_far(shelter, Place.isolated())
      }

      packed = ranges.origin.pack(shelter.point, tag)
      (@positions[@count], @tags[@count]) = (packed.position, packed.tag)
      @entry_ranges[@count] = ranges.range_of(shelter.serial)
      @count += 1
    },
  )
}

// Leaves out those in the group `except`.
pub simd fn RosterBuilder.add_all(edit self, shelters: Residents, places: [Place], except: Size) {
  require places.size == shelters.count()

  @reserve(places.size)
  (ranges, start, end) = (copy @ranges, copy @count, @count + places.size)
  edit positions = @positions[start..end]
  edit tags = @tags[start..end]
  edit entry_ranges = @entry_ranges[start..end]
  each_in_lanes(places.size, i => {
    tag = ranges.tag_of(shelters.serials[i], places[i])
    packed = ranges.origin.pack(shelters.point(i), tag)
    (positions[i], tags[i]) = (packed.position, packed.tag)
    (can_pack, is_wanted) =
      (ranges.origin.can_pack(shelters.point(i), tag), places[i].group() != except)
    entry_ranges[i] = if can_pack & is_wanted {
      ranges.range_of(shelters.serials[i])
    } else {
      ranges.count
    }
  })

  each_where(
    places.size,
    i => (entry_ranges[i] == ranges.count) & (places[i].group() != except),
    i => @far.push(Placed { shelter: shelters.get(i), place: places[i] }),
  )

  @count = end
}

fn RosterBuilder.add_far(edit self, shelter: Shelter, place: Place) {
  @far.push(Placed { shelter, place })
}

// Counting through the pages, range k is from starts[k] to starts[k + 1]. `far` has the shelters
// that can't be packed, in order.
pub type Roster { pages: List<Box<Page>>, starts: List<Size>, far: List<Placed> }

pub fn Roster.count(self) -> Int { @starts[@starts.size - 1] + @far.size }

// Leaves the builder empty, to be used again.
pub fn RosterBuilder.finish(edit self) -> Roster {
  count = replace(edit @count, 0)
  (positions, tags, ranges) = (@positions[..count], @tags[..count], @entry_ranges[..count])

  // This is a counting sort. Each entry moves from the end of its range down to the start.
  var starts = List<Size>.filled(@ranges.count + 1, 0)
  for range in ranges { starts[range] += 1 }
  starts[@ranges.count] = 0
  for range in 1..starts.size { starts[range] += starts[range - 1] }
  var pages = List.filled_by(starts[@ranges.count].ceil_div(page_size), _ => Box.of(Page {}))
  edit ends = starts[..@ranges.count]
  for i, range in ranges {
    edit end = ends.get(range) else continue
    end -= 1
    pages[end / page_size].set(end % page_size, Packed { position: positions[i], tag: tags[i] })
  }

  var far = @far.take()
  far.sort_by_int(placed => placed.shelter.serial)
  Roster { pages, starts, far }
}

// Visits each page that has some of a range, with where that part starts and ends.
inline fn Roster.each_part(self, range: Size, visit: fn(Page, Int, Int)) {
  var at = @starts[range]
  end = @starts[range + 1]
  while at < end {
    start = at % page_size
    stop = min(start + end - at, page_size)
    visit(@pages[at / page_size], start, stop)
    at += stop - start
  }
}

fn Roster.far_in(self, start: Size, end: Size) -> [Placed] {
  before = @far.partition_point(placed => placed.shelter.serial < start)
  @far[before..@far.partition_point(placed => placed.shelter.serial < end)]
}

type Entry { point: Point = Point { x: 0, y: 0 }, place: Place = Place {} }

// The shelters of one range. If it has the serial `first + n`, then bit n is set, and that shelter
// is at entries[positions[n]].
pub type Gathered { first: Size, entries: List<Entry>, is_present: List<u64>, positions: List<u16> }

pub fn Gathered.count(self) -> Size { @entries.size }

// Visits them in order.
pub inline fn Gathered.each(self, visit: fn(Placed)) {
  for i, word in @is_present {
    var bits = word
    while bits != 0 {
      n = 64 * i + bits.trailing_zeros()
      if @positions.get(n + 8) is some(later) { @entries.prefetch(later) }
      entry = @entries[@positions[n]]
      visit(Placed {
        shelter: Shelter { point: entry.point, serial: @first + n },
        place: entry.place,
      })

      bits &= bits - 1
    }
  }
}

// Group g of rosters[k] is renamed to numbers[k][g].
pub simd fn gather(
  rosters: [Roster],
  numbers: [List<Size>],
  ranges: Ranges,
  range: Size,
) -> Gathered {
  size = 1 << ranges.bits
  first = ranges.first + range * size
  var count = 0
  for roster in rosters {
    roster.pages.prefetch(roster.starts[range] / page_size)
    count += roster.starts[range + 1] - roster.starts[range]
  }

  var found = Gathered {
    first,
    entries: List.filled(count, Entry {}),
    is_present: List.filled(size.ceil_div(64), 0),
    positions: List.filled(size, 0),
  }

  var at: Size = 0
  for k, roster in rosters {
    if rosters.get(k + prefetch_distance) is some(later) {
      later.each_part(range, (page, start, end) => page.prefetch(start, end))
    }

    roster.each_part(range, (page, start, end) => {
      found.unpack(page.positions[start..end], page.tags[start..end], ranges, numbers[k], at)
      at += end - start
    })
  }

  for k, roster in rosters {
    if roster.far.is_empty() { continue }
    for placed in roster.far_in(first, first + size) {
      found.note(placed.shelter.serial - first, found.entries.size)
      found.entries.push(Entry {
        point: placed.shelter.point,
        place: placed.place.renamed(numbers[k]),
      })
    }
  }

  if found.is_present.sum(word => word.count_ones()) != found.count() {
    panic("a shelter is on the rosters twice")
  }

  found
}

simd fn Gathered.unpack(
  edit self,
  positions: [u64],
  tags: [u32],
  ranges: Ranges,
  numbers: [Size],
  at: Size,
) {
  require tags.size == positions.size

  for i, edit entry in @entries[at..at + tags.size] {
    place = Place { code: Int(tags[i]) >> ranges.bits }
    entry = Entry { point: ranges.origin.point_of(positions[i]), place: place.renamed(numbers) }
  }

  for i, tag in tags { @note(Int(tag) & ((1 << ranges.bits) - 1), at + i) }
}

inline fn Gathered.note(edit self, n: Size, position: Size) {
  @positions[n] = u16(position)
  @is_present[n / 64] |= u64(1) << (n % 64)
}
