// Counts the copies of a shelter in a dealer's piles.
part of piles

spec fn unpacked(origin: Origin, packed: Packed) -> Shelter {
  Shelter { point: origin.point_of(packed.position), serial: origin.tag_of(packed.tag) }
}

spec fn copies_in(page: Page, end: Int, origin: Origin, shelter: Shelter) -> Int {
  decreases max(end, 0)

  if end <= 0 or end > page_size { return 0 }
  last = Packed { position: page.positions[end - 1], tag: page.tags[end - 1] }
  copies_in(page, end - 1, origin, shelter) + Int(unpacked(origin, last) == shelter)
}

spec fn copies(staged: Page, fill: Int, pile: Pile, origin: Origin, shelter: Shelter) -> Int {
  opaque

  pile.pages.sum(page => copies_in(page, page_size, origin, shelter))
    + copies_in(staged, fill, origin, shelter)
    + pile.rest.count_of(shelter)
}

spec fn Dealer.copies(self, pile: Int, shelter: Shelter) -> Int {
  if 0 <= pile < @piles.size {
    copies(@staged[pile], @fills[pile], @piles[pile], @origin, shelter)
  } else {
    0
  }
}

// Whether each pile has gained just those of these shelters that it has a tile for.
spec fn Dealer.has_dealt(self, before: Dealer, batch: Batch, dealt: [Int]) -> Bool {
  identical(@tiling, before.tiling) and @origin == before.origin and every pile in 0..@piles.size {
    every shelter: Shelter {
      @copies(pile, shelter)
        == before.copies(pile, shelter)
          + if @tiling.is_for_pile(pile, shelter.point) {
            dealt.count(i => batch.shelter(i) == shelter)
          } else {
            0
          }
    }
  }
}

spec fn is_only_pile(tiling: Tiling, pile: Int, point: Point) -> Bool {
  opaque

  pile < tiling.pile_count()
    and every other: Size { tiling.is_for_pile(other, point) == (other == pile) }
}

spec fn is_route(routes: Routes, k: Int, tiling: Tiling, origin: Origin, shelter: Shelter) -> Bool {
  require 0 <= k < lanes

  routes.piles[k] == no_pile
    or (is_only_pile(tiling, routes.piles[k], shelter.point)
      and unpacked(origin, Packed { position: routes.positions[k], tag: routes.tags[k] })
        == shelter)
}

spec fn are_routes_for(
  routes: Routes,
  tiling: Tiling,
  origin: Origin,
  batch: Batch,
  i: Int,
) -> Bool {
  opaque

  every k in 0..lanes { is_route(routes, k, tiling, origin, batch.shelter_in(i, k)) }
}

spec fn pile_at(all: [Routes], i: Int) -> Int {
  all.get(i / lanes)?.piles.get(i % lanes) else no_pile
}

spec fn packed_at(all: [Routes], i: Int) -> Packed {
  Packed {
    position: all.get(i / lanes)?.positions.get(i % lanes) else 0,
    tag: all.get(i / lanes)?.tags.get(i % lanes) else 0,
  }
}

// Those before `end` that have no pile.
spec fn unrouted(all: [Routes], end: Int) -> [Int] {
  decreases max(end, 0)

  if end <= 0 { return [] }
  if pile_at(all, end - 1) == no_pile {
    unrouted(all, end - 1) + [end - 1]
  } else {
    unrouted(all, end - 1)
  }
}

// How many of the routes before `end` take the shelter to the pile.
spec fn routed(all: [Routes], end: Int, pile: Int, origin: Origin, shelter: Shelter) -> Int {
  decreases max(end, 0)

  if end <= 0 { return 0 }
  routed(all, end - 1, pile, origin, shelter)
    + Int(pile_at(all, end - 1) == pile and unpacked(origin, packed_at(all, end - 1)) == shelter)
}

spec fn are_followed(
  all: [Routes],
  end: Int,
  old_staged: [Page],
  old_fills: [Fill],
  old_piles: [Pile],
  staged: [Page],
  fills: [Fill],
  piles: [Pile],
) -> Bool {
  staged.size == fills.size == piles.size == old_staged.size == old_fills.size == old_piles.size
    and every pile in 0..staged.size {
      every origin: Origin {
        every shelter: Shelter {
          copies(staged[pile], fills[pile], piles[pile], origin, shelter)
            == copies(old_staged[pile], old_fills[pile], old_piles[pile], origin, shelter)
              + routed(all, end, pile, origin, shelter)
        }
      }
    }
}

proof fn a_page_gains_one(
  before: Page,
  after: Page,
  fill: Int,
  packed: Packed,
  origin: Origin,
  shelter: Shelter,
) {
  require 0 <= fill < page_size,
    after.positions[fill] == packed.position,
    after.tags[fill] == packed.tag
  require every i in 0..fill {
    after.positions[i] == before.positions[i] and after.tags[i] == before.tags[i]
  }

  claim copies_in(after, fill + 1, origin, shelter)
    == copies_in(before, fill, origin, shelter) + Int(unpacked(origin, packed) == shelter)
}

proof fn routed_ones_are_skipped(all: [Routes], start: Int, end: Int) {
  require 0 <= start <= end, every i in start..end { pile_at(all, i) != no_pile }
  decreases end - start
  claim unrouted(all, end) == unrouted(all, start)

  if start < end { routed_ones_are_skipped(all, start, end - 1) }
}

// Each shelter is either routed to its only pile, or left to be dealt by itself.
proof fn routes_share_out(
  all: [Routes],
  end: Int,
  tiling: Tiling,
  origin: Origin,
  batch: Batch,
  pile: Size,
  shelter: Shelter,
) {
  require 0 <= end <= lanes * all.size,
    pile < tiling.pile_count(),
    every i, routes in all { are_routes_for(routes, tiling, origin, batch, i) }
  decreases end
  claim routed(all, end, pile, origin, shelter)
    == if tiling.is_for_pile(pile, shelter.point) {
      range_list(0, end).count(i => batch.shelter(i) == shelter)
        - unrouted(all, end).count(i => batch.shelter(i) == shelter)
    } else {
      0
    }

  if end > 0 {
    routes_share_out(all, end - 1, tiling, origin, batch, pile, shelter)
    prove is_route(
      all[(end - 1) / lanes],
      (end - 1) % lanes,
      tiling,
      origin,
      batch.shelter(end - 1),
    )
  }
}

proof fn all_are_dealt(
  before: Dealer,
  ready: Dealer,
  followed: Dealer,
  after: Dealer,
  batch: Batch,
  others: [Int],
) {
  spec whole = batch.count / lanes

  require whole <= ready.routes.size

  spec all = ready.routes[..whole]

  require identical(ready, Dealer {
    ..before,
    routes: ready.routes,
    first: ready.first,
    end: ready.end,
    count: ready.count,
  })

  require identical(followed.tiling, before.tiling), followed.origin == before.origin
  require every i, routes in all {
    are_routes_for(routes, before.tiling, before.origin, batch, i)
  }

  require are_followed(
    all,
    lanes * whole,
    ready.staged,
    ready.fills,
    ready.piles,
    followed.staged,
    followed.fills,
    followed.piles,
  )
  require others == unrouted(all, lanes * whole) + range_list(lanes * whole, batch.count),
    after.has_dealt(followed, batch, others)

  claim after.has_dealt(before, batch, range_list(0, batch.count))

  prove range_list(0, batch.count)
    == range_list(0, lanes * whole) + range_list(lanes * whole, batch.count)
  prove every pile in 0..after.piles.size {
    every shelter: Shelter {
      after.copies(pile, shelter)
        == before.copies(pile, shelter)
          + if after.tiling.is_for_pile(pile, shelter.point) {
            range_list(0, batch.count).count(i => batch.shelter(i) == shelter)
          } else {
            0
          }
    }
  } by {
    routes_share_out(all, lanes * whole, before.tiling, before.origin, batch, pile, shelter)
  }
}
