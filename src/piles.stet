// Deals the shelters into piles by the hash of their tile. That writes to few enough places to stay
// in the cache, which dealing them straight to their tiles wouldn't.
import ./batch { Batch, Shelter }
import ./geometry { Point }
import ./packing { Origin, Packed, Page, page_size }
import ./tiling { Tile, Tiling }
import ./vectors { lanes, mask_of }

// The pages are all full. `rest` has the shelters that didn't fill one, or can't be packed.
pub type Pile { pub readonly pages: List<Box<Page>> = [], pub readonly rest: List<Shelter> = [] }

pub fn Pile.count(self) -> Size { @pages.size * page_size + @rest.size }

pub fn Pile.take(edit self) -> Pile { replace(edit self, Pile {}) }

pub inline fn Pile.each(self, origin: Origin, visit: fn(Shelter)) {
  for page in @pages {
    for i in 0..page_size {
      visit(Shelter {
        point: origin.point_of(page.positions[i]),
        serial: origin.tag_of(page.tags[i]),
      })
    }
  }

  for shelter in @rest { visit(shelter) }
}

// Sets bit n for each serial `first + n`.
pub fn Pile.mark_serials(self, origin: Origin, first: Size, edit bits: [u64]) {
  for p, page in @pages {
    if @pages.get(p + 2) is some(later) { later.prefetch_tags() }
    for tag in page.tags { mark(edit bits, origin.tag_of(tag) - first) }
  }

  for shelter in @rest { mark(edit bits, shelter.serial - first) }
}

inline fn mark(edit bits: [u64], n: Int) { bits[n >> 6] |= u64(1) << (n & 63) }

// Each core has a dealer of its own. It gathers a page for each pile in `staged`.
pub type Dealer {
  tiling: Tiling,
  origin: Origin,
  routes: List<Routes> = [],
  staged: List<Page>,
  fills: List<Fill>,
  piles: List<Pile>,
  count: Size = 0,
  first: Int = Int.max_value(),
  end: Size = 0,
}

type Fill = u8 where it < page_size

// Some packed shelters and their piles. One that's a guest or can't be packed has `no_pile`.
type Routes {
  positions: [u64; lanes] = [0; lanes],
  tags: [u32; lanes] = [0; lanes],
  piles: [u32; lanes] = [0; lanes],
}

const no_pile = u32.max_value()

pub fn Dealer.new(tiling: Tiling, origin: Origin) -> Dealer {
  count = tiling.pile_count()
  Dealer {
    tiling,
    origin,
    staged: List.filled(count, Page {}),
    fills: List.filled(count, 0),
    piles: List.filled(count, Pile {}),
  }
}

pub fn Dealer.deal(edit self, batch: Batch) {
  @find_routes(batch)
  @count += batch.count
  whole = batch.count / lanes
  follow_routes(@routes[..whole], edit @staged, edit @fills, edit @piles)
  for i in find_unrouted(@routes[..whole]) { @deal_one(batch.get(i)) }
  for i in lanes * whole..batch.count { @deal_one(batch.get(i)) }
}

simd fn Dealer.find_routes(edit self, batch: Batch) {
  @routes.grow_to(batch.serials.size, Routes {})
  (tiling, origin) = (copy @tiling, copy @origin)
  var least = [@first; lanes], ends = [Int(@end); lanes]
  for i, serials in batch.serials {
    (xs, ys) = (batch.xs[i], batch.ys[i])
    (columns, rows) = (tiling.last_indexes(k => xs[k]), tiling.last_indexes(k => ys[k]))
    var routes = Routes {}
    for k in 0..lanes {
      point = Point { x: xs[k], y: ys[k] }
      last = Tile { column: columns[k], row: rows[k] }
      is_usual = tiling.is_only_in(last, point) & origin.can_pack(point, serials[k])
      packed = origin.pack(point, serials[k])
      (routes.positions[k], routes.tags[k]) = (packed.position, packed.tag)
      routes.piles[k] = if is_usual { u32(tiling.pile_of(last)) } else { no_pile }
      (least[k], ends[k]) = (min(least[k], serials[k]), max(ends[k], serials[k] + 1))
    }

    @routes[i] = routes
  }

  for k in 0..lanes { (@first, @end) = (min(@first, least[k]), max(@end, ends[k])) }
}

simd fn follow_routes(all: [Routes], edit staged: [Page], edit fills: [Fill], edit piles: [Pile]) {
  require fills.size == staged.size, piles.size == staged.size

  for routes in all {
    for k in 0..lanes {
      pile = Int(routes.piles[k])
      if pile >= staged.size { continue }
      add(edit staged[pile], edit fills[pile], edit piles[pile], Packed {
        position: routes.positions[k],
        tag: routes.tags[k],
      })
    }
  }
}

simd fn find_unrouted(all: [Routes]) -> List<Size> {
  var found = List<Size>()
  for i, routes in all {
    var bits = mask_of(k => routes.piles[k] == no_pile)
    while bits != 0 {
      found.push(lanes * i + bits.trailing_zeros())
      bits &= bits - 1
    }
  }

  found
}

inline fn add(edit staged: Page, edit fill: Fill, edit pile: Pile, packed: Packed) {
  staged.set(Int(fill), packed)
  fill = (fill + 1) % page_size
  if fill == 0 { pile.add_page(staged) }
}

fn Pile.add_page(edit self, page: Page) { @pages.push(Box.of(page)) }

fn Dealer.deal_one(edit self, shelter: Shelter) {
  tiling = @tiling
  tiling.each_tile(shelter.point, tile => {
    pile = tiling.pile_of(tile)
    if @origin.can_pack(shelter.point, shelter.serial) {
      add(
        edit @staged[pile],
        edit @fills[pile],
        edit @piles[pile],
        @origin.pack(shelter.point, shelter.serial),
      )
    } else {
      @piles[pile].rest.push(shelter)
    }
  })
}

// Every shelter, and the copies of those that are guests. The serials are in `first..end`.
pub data Piles {
  tiling: Tiling,
  origin: Origin,
  piles: List<Pile>,
  count: Size,
  first: Size,
  end: Size,
}

// The dealers all have the same tiling and origin.
pub fn Piles.of(take dealers: List<Dealer>) -> Piles {
  require dealers.size > 0

  (tiling, origin) = (dealers[0].tiling, dealers[0].origin)
  count = dealers.sum(dealer => dealer.count)
  first = dealers.map(dealer => dealer.first).min() else panic("there's a dealer")
  end = dealers.map(dealer => dealer.end).max() else panic("there's a dealer")
  var piles = List.filled(tiling.pile_count(), Pile {})
  for edit dealer in dealers {
    for i, edit pile in dealer.piles {
      piles[i].pages.append(pile.pages.take())
      piles[i].rest.append(pile.rest.take())
    }
  }

  piles.parallel_each((i, edit pile) => {
    var page = Page {}, fill: Fill = 0
    for dealer in dealers {
      for k in 0..Int(dealer.fills[i]) {
        add(edit page, edit fill, edit pile, dealer.staged[i].get(k))
      }
    }

    for k in 0..Int(fill) {
      pile.rest.push(Shelter {
        point: origin.point_of(page.positions[k]),
        serial: origin.tag_of(page.tags[k]),
      })
    }
  })

  Piles { tiling, origin, piles, count, first: min(first, end), end }
}
