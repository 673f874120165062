// Deals the shelters into piles by the hash of their tile, and then sorts a pile by tile. Each step
// writes to few enough places to stay in the cache.
import hint
import ./geometry { Point }
import ./packing { Origin, Packed, page_size }
import ./tile_table { TileTable }
import ./tiling { Tile, Tiling }

// Serials are in the same order as the shelters' ids.
pub data Shelter { point: Point, serial: Size }

// `far` has those that can't be packed.
pub type Pile { pages: List<List<Packed>> = [], far: List<Shelter> = [] }

pub inline fn Pile.each(self, origin: Origin, visit: fn(Shelter)) {
  for i, page in @pages {
    if @pages.get(i + 1) is some(next) { prefetch_page(next) }
    for packed in page {
      visit(Shelter { point: origin.point_of(packed), serial: origin.tag_of(packed) })
    }
  }

  for shelter in @far { visit(shelter) }
}

inline fn prefetch_page(page: [Packed]) {
  for i in 0..page_size by 5 { page.prefetch(i) }
}

// Each core has a dealer of its own. It gathers a page for each pile in `staged`.
pub type Dealer {
  tiling: Tiling,
  origin: Origin,
  staged: List<[Packed; page_size]>,
  fills: List<Fill>,
  piles: List<Pile>,
}

type Fill = Int where 0 <= it < page_size

pub fn Dealer.new(tiling: Tiling, origin: Origin) -> Dealer {
  count = tiling.pile_count()
  Dealer {
    tiling,
    origin,
    staged: List.filled(count, [Packed {}; page_size]),
    fills: List.filled(count, 0),
    piles: List.filled(count, Pile {}),
  }
}

pub simd fn Dealer.deal(edit self, shelters: [Shelter]) {
  (tiling, origin) = (@tiling, @origin)
  for shelter in shelters {
    packed = origin.pack(shelter.point, shelter.serial) else {
      @deal_far(shelter)
      continue
    }

    tiling.each_tile(shelter.point, tile => {
      pile = tiling.pile_of(tile)
      fill = @fills[pile]
      @staged[pile][fill] = packed
      @fills[pile] = (fill + 1) % page_size
      if fill + 1 == page_size { @piles[pile].pages.push(copy @staged[pile][..]) }
    })
  }
}

fn Dealer.deal_far(edit self, shelter: Shelter) {
  hint.no_inline()
  tiling = @tiling
  tiling.each_tile(shelter.point, tile => @piles[tiling.pile_of(tile)].far.push(shelter))
}

pub fn Dealer.finish(take self) -> List<Pile> {
  var piles = take @piles
  for i, fill in @fills {
    if fill > 0 { piles[i].pages.push(copy @staged[i][..fill]) }
  }

  piles
}

// Joins what the dealers have made.
pub fn join(tiling: Tiling, take hands: List<List<Pile>>) -> List<Pile> {
  var piles = List.filled(tiling.pile_count(), Pile {})
  for hand in take hands {
    for i, pile in take hand {
      Pile { pages, far } = take pile
      piles[i].pages.append(pages)
      piles[i].far.append(far)
    }
  }

  piles
}

// The shelters and guests of tiles[t] are shelters[starts[t]..starts[t + 1]].
pub data SortedPile { tiles: List<Tile>, starts: List<Int>, shelters: List<Shelter> }

pub simd fn Pile.sorted(take self, number: Size, tiling: Tiling, origin: Origin) -> SortedPile {
  count = @pages.sum(page => page.size) + @far.size
  var table = TileTable.new(), tile_numbers = List.filled(count, 0), i = 0
  @each(origin, shelter => {
    tile_numbers[i] = table.number_of(tiling.tile_in(number, shelter.point))
    i += 1
  })

  // This is a counting sort. Each entry moves from the end of its tile down to the start.
  var starts = List.filled(table.tiles.size + 1, 0)
  for tile in tile_numbers { starts[tile] += 1 }
  for tile in 1..starts.size { starts[tile] += starts[tile - 1] }
  var shelters = List.filled(count, Shelter { point: Point { x: 0, y: 0 }, serial: 0 })
  i = 0
  @each(origin, shelter => {
    edit start = starts[tile_numbers[i]]
    start -= 1
    shelters[start] = shelter
    i += 1
  })

  SortedPile { tiles: table.tiles, starts, shelters }
}
