// Deals the shelters into piles by the hash of their tile, and then sorts a pile by tile. Each step
// writes to few enough places to stay in the cache.
import ./batch { Batch, Shelter, lanes, mask_of }
import ./geometry { Coordinate, Point }
import ./packing { Origin, Packed, Page, page_size }
import ./scratch { make_room }
import ./tile_table { TileTable, hash_of }
import ./tiling { Tile, Tiling }

// The pages are all full. `rest` has the shelters that didn't fill one, or can't be packed.
pub type Pile { pages: List<Box<Page>> = [], rest: List<Shelter> = [] }

pub fn Pile.count(self) -> Size { @pages.size * page_size + @rest.size }

pub fn Pile.take(edit self) -> Pile { replace(edit self, Pile {}) }

pub inline fn Pile.each(self, origin: Origin, visit: fn(Shelter)) {
  for page in @pages {
    for i in 0..page_size {
      visit(Shelter {
        point: origin.point_of(page.positions[i]),
        serial: origin.tag_of(page.tags[i]),
      })
    }
  }

  for shelter in @rest { visit(shelter) }
}

// Sets bit n for each serial `first + n`.
pub fn Pile.mark_serials(self, origin: Origin, first: Size, edit bits: [u64]) {
  for p, page in @pages {
    if @pages.get(p + 2) is some(later) { later.prefetch_tags() }
    for tag in page.tags { mark(edit bits, origin.tag_of(tag) - first) }
  }

  for shelter in @rest { mark(edit bits, shelter.serial - first) }
}

inline fn mark(edit bits: [u64], n: Int) { bits[n >> 6] |= u64(1) << (n & 63) }

// Each core has a dealer of its own. It gathers a page for each pile in `staged`.
pub type Dealer {
  tiling: Tiling,
  origin: Origin,
  routes: List<Routes> = [],
  staged: List<Page>,
  fills: List<Fill>,
  piles: List<Pile>,
  count: Size = 0,
  first: Int = Int.max_value(),
  end: Size = 0,
}

type Fill = u8 where it < page_size

// Some packed shelters and their piles. One that's a guest or can't be packed has `no_pile`.
type Routes {
  positions: [u64; lanes] = [0; lanes],
  tags: [u32; lanes] = [0; lanes],
  piles: [u32; lanes] = [0; lanes],
}

const no_pile = u32.max_value()

pub fn Dealer.new(tiling: Tiling, origin: Origin) -> Dealer {
  count = tiling.pile_count()
  Dealer {
    tiling,
    origin,
    staged: List.filled(count, Page {}),
    fills: List.filled(count, 0),
    piles: List.filled(count, Pile {}),
  }
}

pub fn Dealer.deal(edit self, batch: Batch) {
  @find_routes(batch)
  @count += batch.count
  whole = batch.count / lanes
  follow_routes(@routes[..whole], edit @staged, edit @fills, edit @piles)
  for i in find_unrouted(@routes[..whole]) { @deal_one(batch.get(i)) }
  for i in lanes * whole..batch.count { @deal_one(batch.get(i)) }
}

simd fn Dealer.find_routes(edit self, batch: Batch) {
  @routes.grow_to(batch.serials.size, Routes {})
  (tiling, origin) = (copy @tiling, copy @origin)
  var least = [@first; lanes], ends = [Int(@end); lanes]
  for i, serials in batch.serials {
    (xs, ys) = (batch.xs[i], batch.ys[i])
    var routes = Routes {}
    for k in 0..lanes {
      point = Point { x: xs[k], y: ys[k] }
      (first, last) = (tiling.first_tile(point), tiling.last_tile(point))
      is_usual =
        (first.column == last.column) & (first.row == last.row) & origin.can_pack(point, serials[k])
      packed = origin.pack(point, serials[k])
      (routes.positions[k], routes.tags[k]) = (packed.position, packed.tag)
      routes.piles[k] = if is_usual { u32(tiling.pile_of(last)) } else { no_pile }
      (least[k], ends[k]) = (min(least[k], serials[k]), max(ends[k], serials[k] + 1))
    }

    @routes[i] = routes
  }

  for k in 0..lanes { (@first, @end) = (min(@first, least[k]), max(@end, ends[k])) }
}

simd fn follow_routes(all: [Routes], edit staged: [Page], edit fills: [Fill], edit piles: [Pile]) {
  require fills.size == staged.size, piles.size == staged.size

  for routes in all {
    for k in 0..lanes {
      pile = Int(routes.piles[k])
      if pile >= staged.size { continue }
      add(edit staged[pile], edit fills[pile], edit piles[pile], Packed {
        position: routes.positions[k],
        tag: routes.tags[k],
      })
    }
  }
}

simd fn find_unrouted(all: [Routes]) -> List<Size> {
  var found = List<Size>()
  for i, routes in all {
    var bits = mask_of(k => routes.piles[k] == no_pile)
    while bits != 0 {
      found.push(lanes * i + bits.trailing_zeros())
      bits &= bits - 1
    }
  }

  found
}

inline fn add(edit staged: Page, edit fill: Fill, edit pile: Pile, packed: Packed) {
  staged.set(Int(fill), packed)
  fill = (fill + 1) % page_size
  if fill == 0 { pile.add_page(staged) }
}

fn Pile.add_page(edit self, page: Page) { @pages.push(Box.of(page)) }

fn Dealer.deal_one(edit self, shelter: Shelter) {
  tiling = @tiling
  tiling.each_tile(shelter.point, tile => {
    pile = tiling.pile_of(tile)
    if @origin.can_pack(shelter.point, shelter.serial) {
      add(
        edit @staged[pile],
        edit @fills[pile],
        edit @piles[pile],
        @origin.pack(shelter.point, shelter.serial),
      )
    } else {
      @piles[pile].rest.push(shelter)
    }
  })
}

// Every shelter, and the copies of those that are guests. The serials are in `first..end`.
pub data Piles {
  tiling: Tiling,
  origin: Origin,
  piles: List<Pile>,
  count: Size,
  first: Size,
  end: Size,
}

// The dealers all have the same tiling and origin.
pub fn Piles.of(take dealers: List<Dealer>) -> Piles {
  require dealers.size > 0

  (tiling, origin) = (dealers[0].tiling, dealers[0].origin)
  count = dealers.sum(dealer => dealer.count)
  first = dealers.map(dealer => dealer.first).min() else panic("there's a dealer")
  end = dealers.map(dealer => dealer.end).max() else panic("there's a dealer")
  var piles = List.filled(tiling.pile_count(), Pile {})
  for edit dealer in dealers {
    for i, edit pile in dealer.piles {
      piles[i].pages.append(pile.pages.take())
      piles[i].rest.append(pile.rest.take())
    }
  }

  piles.parallel_each((i, edit pile) => {
    var page = Page {}, fill: Fill = 0
    for dealer in dealers {
      for k in 0..Int(dealer.fills[i]) {
        add(edit page, edit fill, edit pile, dealer.staged[i].get(k))
      }
    }

    for k in 0..Int(fill) {
      pile.rest.push(Shelter {
        point: origin.point_of(page.positions[k]),
        serial: origin.tag_of(page.tags[k]),
      })
    }
  })

  Piles { tiling, origin, piles, count, first: min(first, end), end }
}

// The shelters and guests of one tile, a field at a time.
pub data Residents { xs: [Coordinate], ys: [Coordinate], serials: [Size] }
  where ys.size == xs.size, serials.size == xs.size

pub inline fn Residents.count(self) -> Size { @xs.size }

pub inline fn Residents.point(self, i: Int) -> Point { Point { x: @xs[i], y: @ys[i] } }

pub inline fn Residents.get(self, i: Int) -> Shelter {
  Shelter { point: @point(i), serial: @serials[i] }
}

// Sorts a pile by tile. Its lists are used again for each pile, and only grow. The residents of
// tiles[t] are from starts[t] to starts[t + 1].
pub type PileSorter {
  pub readonly tiles: List<Tile> = [],
  starts: List<Size> = [],
  xs: List<Coordinate> = [],
  ys: List<Coordinate> = [],
  serials: List<Size> = [],
  tile_numbers: List<Size> = [],
}

pub fn PileSorter.new() -> PileSorter { PileSorter {} }

pub fn PileSorter.residents(self, tile: Int) -> Residents {
  (start, end) = (@starts[tile], @starts[tile + 1])
  Residents { xs: @xs[start..end], ys: @ys[start..end], serials: @serials[start..end] }
}

pub fn PileSorter.sort(edit self, take pile: Pile, number: Size, tiling: Tiling, origin: Origin) {
  in_pages = pile.pages.size * page_size
  count = pile.count()
  make_room(edit @tile_numbers, count, 0)
  edit tile_numbers = @tile_numbers[..count]
  var table = TileTable.new()
  number_tiles(pile.pages, number, tiling, origin, edit table, edit tile_numbers)
  for i, shelter in pile.rest {
    tile = tiling.tile_in(number, shelter.point)
    tile_numbers[in_pages + i] = table.number_of(tile, hash_of(tile))
  }

  // This is a counting sort. Each entry moves from the end of its tile down to the start.
  @tiles = table.tiles
  @starts = List.filled(@tiles.size + 1, 0)
  edit starts = @starts[..]
  for tile in tile_numbers { starts[tile] += 1 }
  for tile in 1..starts.size { starts[tile] += starts[tile - 1] }
  make_room(edit @xs, count, 0)
  make_room(edit @ys, count, 0)
  make_room(edit @serials, count, 0)
  scatter(
    pile,
    origin,
    tile_numbers,
    edit starts,
    edit @xs[..count],
    edit @ys[..count],
    edit @serials[..count],
  )
}

simd fn scatter(
  pile: Pile,
  origin: Origin,
  tiles: [Size],
  edit ends: [Size],
  edit xs: [Coordinate],
  edit ys: [Coordinate],
  edit serials: [Size],
) {
  require ys.size == xs.size, serials.size == xs.size

  var i = 0
  pile.each(origin, shelter => {
    at = ends[tiles[i]] - 1
    (xs[at], ys[at], serials[at]) = (shelter.point.x, shelter.point.y, shelter.serial)
    ends[tiles[i]] = at
    i += 1
  })
}

simd fn number_tiles(
  pages: [Box<Page>],
  pile: Size,
  tiling: Tiling,
  origin: Origin,
  edit table: TileTable,
  edit numbers: [Size],
) {
  var columns = [0; page_size], rows = [0; page_size], hashes = [u64(0); page_size]
  for p, page in pages {
    later = pages.get(p + 2) else page
    for at in 0..page_size by lanes {
      later.positions.prefetch(at)
      later.tags.prefetch(at)
      for k in 0..lanes {
        tile = tiling.tile_in(pile, origin.point_of(page.positions[at + k]))
        (columns[at + k], rows[at + k], hashes[at + k]) = (tile.column, tile.row, hash_of(tile))
      }
    }

    for i, edit number in numbers.chunk(p, page_size) {
      number = table.number_of(Tile { column: columns[i], row: rows[i] }, hashes[i])
    }
  }
}
