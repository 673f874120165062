// Puts the clustered shelters back in the order of their ids. Each pile makes a *roster*, which is
// sorted only into *ranges* of serials. A range is put in order from all the rosters just before
// it's printed, so the whole list never has to be.
import ./packing { Origin, Packed, Page, page_size }
import ./batch { Shelter, each_where }
import ./piles { Residents }
import ./place { Place }

const prefetch_distance = 4

// A position in a range fits in a u16.
pub type RangeBits = Int where 0 <= it <= 16

// Range k has the 2^bits serials from `first + (k << bits)`.
pub type Ranges { first: Size, bits: RangeBits, pub readonly count: Size, origin: Origin }

// Covers the serials in `first..end`. Points that `origin` can pack take the least room.
pub fn Ranges.new(first: Size, end: Size, bits: RangeBits, origin: Origin) -> Ranges {
  require first <= end

  Ranges {
    first,
    bits,
    count: (end - first).ceil_div(1 << bits),
    origin: Origin { ..origin, tag: 0 },
  }
}

pub data Placed { shelter: Shelter, place: Place }

// A packed tag has the place, above the serial's position in its range.
type Entry { position: u64, tag: u32, range: u32 }

pub type RosterBuilder { ranges: Ranges, entries: List<Entry> = [], far: List<Placed> = [] }

pub fn RosterBuilder.new(ranges: Ranges) -> RosterBuilder { RosterBuilder { ranges } }

pub simd fn RosterBuilder.add_isolated(edit self, shelters: Residents, places: [Place]) {
  each_where(
    places.size,
    i => places[i].is_isolated(),
    i => @add(shelters.get(i), Place.isolated()),
  )
}

// Leaves out those in the group `except`.
pub simd fn RosterBuilder.add_all(edit self, shelters: Residents, places: [Place], except: Size) {
  require places.size == shelters.count()

  for i, place in places {
    if place.group() != except { @add(shelters.get(i), place) }
  }
}

inline fn RosterBuilder.add(edit self, shelter: Shelter, place: Place) {
  offset = shelter.serial - @ranges.first
  tag = (place.code << @ranges.bits) | (offset & ((1 << @ranges.bits) - 1))
  if @ranges.origin.can_pack(shelter.point, tag) {
    Packed { position, tag: packed_tag } = @ranges.origin.pack(shelter.point, tag)
    @entries.push(Entry { position, tag: packed_tag, range: u32(offset >> @ranges.bits) })
  } else {
    @far.push(Placed { shelter, place })
  }
}

// Counting through the pages, range k is from starts[k] to starts[k + 1]. `far` has the shelters
// that can't be packed, in order.
pub type Roster { pages: List<Box<Page>>, starts: List<Size>, far: List<Placed> }

// Leaves the builder empty, to be used again.
pub fn RosterBuilder.finish(edit self) -> Roster {
  // This is a counting sort. Each entry moves from the end of its range down to the start.
  var starts = List<Size>.filled(@ranges.count + 1, 0)
  for entry in @entries { starts[entry.range] += 1 }
  for range in 1..starts.size { starts[range] += starts[range - 1] }
  var pages = List.filled_by(@entries.size.ceil_div(page_size), _ => Box.of(Page {}))
  for entry in @entries {
    edit start = starts[entry.range]
    start -= 1
    pages[start / page_size].set(start % page_size, Packed {
      position: entry.position,
      tag: entry.tag,
    })
  }

  @entries.clear()
  var far = @far.take()
  far.sort_by_int(placed => placed.shelter.serial)
  Roster { pages, starts, far }
}

// The shelters of one range. If it has its nth serial, then bit n is set, and that shelter is at
// shelters[positions[n]].
pub type Gathered { shelters: List<Placed> = [], is_present: List<u64>, positions: List<u16> }

pub fn Gathered.count(self) -> Size { @shelters.size }

// Visits them in order.
pub inline fn Gathered.each(self, visit: fn(Placed)) {
  for i, word in @is_present {
    var bits = word
    while bits != 0 {
      visit(@shelters[@positions[64 * i + bits.trailing_zeros()]])
      bits &= bits - 1
    }
  }
}

// Group g of rosters[k] is renamed to numbers[k][g].
pub simd fn gather(
  rosters: [Roster],
  numbers: [List<Size>],
  ranges: Ranges,
  range: Size,
) -> Gathered {
  size = 1 << ranges.bits
  first = ranges.first + range * size
  var found = Gathered {
    is_present: List.filled(size.ceil_div(64), 0),
    positions: List.filled(size, 0),
  }

  found.shelters.reserve(rosters.sum(roster => roster.starts[range + 1] - roster.starts[range]))
  for k, roster in rosters {
    if rosters.get(k + prefetch_distance) is some(later) { later.prefetch(range) }
    renamed = numbers[k][..]
    for i in roster.starts[range]..roster.starts[range + 1] {
      packed = roster.pages[i / page_size].get(i % page_size)
      tag = ranges.origin.tag_of(packed.tag)
      shelter = Shelter {
        point: ranges.origin.point_of(packed.position),
        serial: first + (tag & (size - 1)),
      }

      found.add(first, shelter, Place { code: tag >> ranges.bits }, renamed)
    }

    for placed in roster.far[
      roster.far.partition_point(placed => placed.shelter.serial < first)..
    ] {
      if placed.shelter.serial >= first + size { break }
      found.add(first, placed.shelter, placed.place, renamed)
    }
  }

  found
}

inline fn Gathered.add(edit self, first: Size, shelter: Shelter, place: Place, numbers: [Size]) {
  n = shelter.serial - first
  @positions[n] = u16(@shelters.size)
  @is_present[n >> 6] |= u64(1) << (n & 63)
  @shelters.push(Placed { shelter, place: place.in_group(numbers[place.group()]) })
}

inline fn Roster.prefetch(self, range: Size) {
  for i in @starts[range].round_down(8)..@starts[range + 1] by 8 {
    @pages[i / page_size].positions.prefetch(i % page_size)
    @pages[i / page_size].tags.prefetch(i % page_size)
  }
}
