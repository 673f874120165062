// Deals the shelters into piles by the hash of their tile. That writes to few enough places to stay
// in the cache, which dealing them straight to their tiles wouldn't.
part proofs/piles

import parallel
import ./batch { Batch, Shelter }
import ./geometry { Point }
import ./packing { Origin, Packed, Page, page_size }
import ./tiling { Tile, Tiling, an_inner_point_has_one_pile }
import ./vectors { lanes, lanes_in, mask_of }

// The pages are all full. `rest` has the shelters that didn't fill one, or can't be packed.
pub type Pile { pub readonly pages: List<Box<Page>> = [], pub readonly rest: List<Shelter> = [] }

pub fn Pile.count(self) -> Size { @pages.size * page_size + @rest.size }

pub fn Pile.take(edit self) -> Pile { replace(edit self, Pile {}) }

pub inline fn Pile.each(self, origin: Origin, visit: fn(Shelter)) {
  for page in @pages {
    for i in 0..page_size {
      visit(Shelter {
        point: origin.point_of(page.positions[i]),
        serial: origin.tag_of(page.tags[i]),
      })
    }
  }

  for shelter in @rest { visit(shelter) }
}

// With a very large radius, one pile has every shelter, so this uses all cores and unpacks none.
fn Pile.has_shelter_at(self, origin: Origin, point: Point) -> Bool {
  if parallel.find_where(@rest, shelter => shelter.point == point) is not none { return true }
  if not origin.can_pack(point, origin.tag) { return false }
  wanted = origin.pack(point, origin.tag).position
  parallel.find_where(@pages, page => page.positions.has(wanted)) is not none
}

// Sets bit n for each serial `first + n`.
pub fn Pile.mark_serials(self, origin: Origin, first: Size, edit bits: [u64]) {
  for p, page in @pages {
    if @pages.get(p + 2) is some(later) { later.prefetch_tags() }
    for tag in page.tags { mark(edit bits, origin.tag_of(tag) - first) }
  }

  for shelter in @rest { mark(edit bits, shelter.serial - first) }
}

inline fn mark(edit bits: [u64], n: Int) { bits[n >> 6] |= u64(1) << (n & 63) }

// Each core has a dealer of its own. It gathers a page for each pile in `staged`.
pub type Dealer {
  tiling: Tiling,
  origin: Origin,
  routes: List<Routes> = [],
  staged: List<Page>,
  fills: List<Fill>,
  piles: List<Pile>,
  count: Size = 0,
  first: Int = Int.max_value(),
  end: Size = 0,
}
  claim @staged.size == @tiling.pile_count()
    and @fills.size == @staged.size
    and @piles.size == @staged.size

type Fill = u8 where it < page_size

// Some packed shelters and their piles. One that's a guest or can't be packed has `no_pile`.
type Routes {
  positions: [u64; lanes] = [0; lanes],
  tags: [u32; lanes] = [0; lanes],
  piles: [u32; lanes] = [0; lanes],
}

const no_pile = u32.max_value()

pub fn Dealer.new(tiling: Tiling, origin: Origin) -> Dealer {
  count = tiling.pile_count()
  Dealer {
    tiling,
    origin,
    staged: List.filled(count, Page {}),
    fills: List.filled(count, 0),
    piles: List.filled(count, Pile {}),
  }
}

pub fn Dealer.deal(edit self, batch: Batch) {
  require batch.count / lanes <= batch.serials.size

  // Each shelter goes, once and unchanged, to each pile that has a tile for it, and to no other.
  claim @has_dealt(old self, batch, range_list(0, batch.count))

  @find_routes(batch)
  @count += batch.count
  whole = batch.count / lanes
  spec ready = self
  follow_routes(@routes[..whole], edit @staged, edit @fills, edit @piles)
  var others = find_unrouted(@routes[..whole])
  for i in lanes * whole..batch.count { others.push(i) }

  spec followed = self
  for at, i in others {
    invariant @has_dealt(followed, batch, others[..at])

    @deal_one(batch.get(i))
  }

  proof all_are_dealt(old self, ready, followed, self, batch, others)
}

simd fn Dealer.find_routes(edit self, batch: Batch) {
  claim identical(self, Dealer { ..old self, routes: @routes, first: @first, end: @end })
  claim every i in 0..batch.serials.size {
    i < @routes.size and are_routes_for(@routes[i], @tiling, @origin, batch, i)
  }

  @routes.grow_to(batch.serials.size, Routes {})
  (tiling, origin) = (copy @tiling, copy @origin)
  var least = [@first; lanes], ends = [Int(@end); lanes]
  for i, serials in batch.serials {
    @routes[i] = routes_for(tiling, origin, batch, i)
    for k in 0..lanes {
      (least[k], ends[k]) = (min(least[k], serials[k]), max(ends[k], serials[k] + 1))
    }
  }

  for k in 0..lanes { (@first, @end) = (min(@first, least[k]), max(@end, ends[k])) }
}

inline fn routes_for(tiling: Tiling, origin: Origin, batch: Batch, i: Size) -> Routes {
  claim are_routes_for(result, tiling, origin, batch, i)

  (xs, ys, serials) = (batch.xs[i], batch.ys[i], batch.serials[i])
  (columns, rows) = (tiling.last_indexes(k => xs[k]), tiling.last_indexes(k => ys[k]))
  var routes = Routes {}
  for k in 0..lanes {
    invariant every j in 0..k { is_route(routes, j, tiling, origin, batch.shelter_in(i, j)) }

    (point, last) = (Point { x: xs[k], y: ys[k] }, Tile { column: columns[k], row: rows[k] })
    is_usual = tiling.is_only_in(last, point) & origin.can_pack(point, serials[k])
    packed = origin.pack(point, serials[k])
    (routes.positions[k], routes.tags[k]) = (packed.position, packed.tag)
    routes.piles[k] = if is_usual { u32(tiling.pile_of(last)) } else { no_pile }
    prove if is_usual { is_only_pile(tiling, tiling.pile_of(last), point) } by {
      an_inner_point_has_one_pile(tiling, last, point)
    }
  }

  routes
}

simd fn follow_routes(all: [Routes], edit staged: [Page], edit fills: [Fill], edit piles: [Pile]) {
  require fills.size == staged.size, piles.size == staged.size
  claim are_followed(all, lanes * all.size, old staged, old fills, old piles, staged, fills, piles)

  for i, routes in all {
    for k in 0..lanes {
      invariant are_followed(
        all,
        lanes * i + k,
        old staged,
        old fills,
        old piles,
        staged,
        fills,
        piles,
      )

      pile = Int(routes.piles[k])
      if pile >= staged.size { continue }
      add(edit staged[pile], edit fills[pile], edit piles[pile], Packed {
        position: routes.positions[k],
        tag: routes.tags[k],
      })
    }
  }
}

simd fn find_unrouted(all: [Routes]) -> List<Size> {
  claim result == unrouted(all, lanes * all.size)

  var found = List<Size>()
  for i, routes in all {
    invariant found == unrouted(all, lanes * i)

    mask = mask_of(k => routes.piles[k] == no_pile)
    prove every at in lanes * i..lanes * i + lanes {
      has_bit(mask, at - lanes * i) == (pile_at(all, at) == no_pile)
    }

    spec var done = 0
    for k in lanes_in(mask) {
      invariant done == min(_rest.passed, lanes) or _rest.passed == 32
      invariant 0 <= done <= lanes and found == unrouted(all, lanes * i + done)

      proof routed_ones_are_skipped(all, lanes * i + done, lanes * i + k)
      found.push(lanes * i + k)
      spec done = k + 1
    }

    proof routed_ones_are_skipped(all, lanes * i + done, lanes * i + lanes)
  }

  found
}

inline fn add(edit staged: Page, edit fill: Fill, edit pile: Pile, packed: Packed) {
  claim every origin: Origin {
    every shelter: Shelter {
      copies(staged, fill, pile, origin, shelter)
        == copies(old staged, old fill, old pile, origin, shelter)
          + Int(unpacked(origin, packed) == shelter)
    }
  } by {
    a_page_gains_one(old staged, staged, old fill, packed, origin, shelter)
  }

  staged.set(Int(fill), packed)
  fill = (fill + 1) % page_size
  if fill == 0 { pile.add_page(staged) }
}

fn Pile.add_page(edit self, page: Page) { @pages.push(Box.of(page)) }

fn Dealer.deal_one(edit self, shelter: Shelter) {
  claim identical(@tiling, old @tiling) and @origin == old @origin
  claim every pile in 0..@piles.size {
    every other: Shelter {
      @copies(pile, other)
        == (old self).copies(pile, other)
          + Int(other == shelter and @tiling.is_for_pile(pile, shelter.point))
    }
  }

  wanted = @tiling.piles_for(shelter.point)
  for k, number in wanted {
    invariant every pile in 0..@piles.size {
      every other: Shelter {
        @copies(pile, other)
          == (old self).copies(pile, other)
            + Int(other == shelter and pile % 4 < k and wanted[pile % 4] == pile)
      }
    }

    if number is some(pile) { @put(pile, shelter) }
  }
}

inline fn Dealer.put(edit self, pile: Size, shelter: Shelter) {
  claim identical(@tiling, old @tiling) and @origin == old @origin
  claim every number in 0..@piles.size {
    every other: Shelter {
      @copies(number, other)
        == (old self).copies(number, other) + Int(other == shelter and number == pile)
    }
  }

  if @origin.can_pack(shelter.point, shelter.serial) {
    add(
      edit @staged[pile],
      edit @fills[pile],
      edit @piles[pile],
      @origin.pack(shelter.point, shelter.serial),
    )
  } else {
    @piles[pile].rest.push(shelter)
  }
}

// Every shelter, and the copies of those that are guests. The serials are in `first..end`.
pub data Piles {
  tiling: Tiling,
  origin: Origin,
  piles: List<Pile>,
  count: Size,
  first: Size,
  end: Size,
}

// The dealers all have the same tiling and origin.
pub fn Piles.of(take dealers: List<Dealer>) -> Piles {
  require dealers.size > 0

  (tiling, origin) = (dealers[0].tiling, dealers[0].origin)
  count = dealers.sum(dealer => dealer.count)
  first = dealers.map(dealer => dealer.first).min() else panic("there's a dealer")
  end = dealers.map(dealer => dealer.end).max() else panic("there's a dealer")
  var piles = List.filled(tiling.pile_count(), Pile {})
  for edit dealer in dealers {
    for i, edit pile in dealer.piles {
      piles[i].pages.append(pile.pages.take())
      piles[i].rest.append(pile.rest.take())
    }
  }

  piles.parallel_each((i, edit pile) => {
    var page = Page {}, fill: Fill = 0
    for dealer in dealers {
      for k in 0..Int(dealer.fills[i]) {
        add(edit page, edit fill, edit pile, dealer.staged[i].get(k))
      }
    }

    for k in 0..Int(fill) {
      pile.rest.push(Shelter {
        point: origin.point_of(page.positions[k]),
        serial: origin.tag_of(page.tags[k]),
      })
    }
  })

  Piles { tiling, origin, piles, count, first: min(first, end), end }
}

pub fn Piles.has_shelter_at(self, point: Point) -> Bool {
  @piles[@tiling.home_pile(point)].has_shelter_at(@origin, point)
}
