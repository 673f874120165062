// Deals the shelters into piles by the hash of their tile, and then sorts a pile by tile. Each step
// writes to few enough places to stay in the cache.
import hint
import parallel
import ./batch { Batch, Shelter }
import ./geometry { Point }
import ./packing { Origin, Packed, page_size }
import ./tile_table { TileTable }
import ./tiling { Tile, Tiling }

// `far` has those that can't be packed.
pub type Pile { pages: List<List<Packed>> = [], far: List<Shelter> = [] }

pub inline fn Pile.each(self, origin: Origin, visit: fn(Shelter)) {
  for i, page in @pages {
    if @pages.get(i + 1) is some(next) { prefetch_page(next) }
    for packed in page {
      visit(Shelter { point: origin.point_of(packed), serial: origin.tag_of(packed) })
    }
  }

  for shelter in @far { visit(shelter) }
}

inline fn prefetch_page(page: [Packed]) {
  for i in 0..page_size by 5 { page.prefetch(i) }
}

// Each core has a dealer of its own. It gathers a page for each pile in `staged`.
pub type Dealer {
  tiling: Tiling,
  origin: Origin,
  staged: List<[Packed; page_size]>,
  fills: List<Fill>,
  piles: List<Pile>,
  count: Size = 0,
  first: Int = Int.max_value(),
  end: Size = 0,
}

type Fill = Int where 0 <= it < page_size

pub fn Dealer.new(tiling: Tiling, origin: Origin) -> Dealer {
  count = tiling.pile_count()
  Dealer {
    tiling,
    origin,
    staged: List.filled(count, [Packed {}; page_size]),
    fills: List.filled(count, 0),
    piles: List.filled(count, Pile {}),
  }
}

pub simd fn Dealer.deal(edit self, batch: Batch) {
  (tiling, origin) = (@tiling, @origin)
  var first = @first, end = @end
  for group in batch.serials {
    for serial in group { (first, end) = (min(first, serial), max(end, serial + 1)) }
  }

  (@count, @first, @end) = (@count + batch.count, first, end)
  for i in 0..batch.count {
    shelter = batch.get(i)
    packed = origin.pack(shelter.point, shelter.serial) else {
      @deal_far(shelter)
      continue
    }

    tiling.each_tile(shelter.point, tile => {
      pile = tiling.pile_of(tile)
      fill = @fills[pile]
      @staged[pile][fill] = packed
      @fills[pile] = (fill + 1) % page_size
      if fill + 1 == page_size { @piles[pile].pages.push(copy @staged[pile][..]) }
    })
  }
}

fn Dealer.deal_far(edit self, shelter: Shelter) {
  hint.no_inline()
  tiling = @tiling
  tiling.each_tile(shelter.point, tile => @piles[tiling.pile_of(tile)].far.push(shelter))
}

// Every shelter, and the copies of those that are guests. The serials are in `first..end`.
pub data Piles {
  tiling: Tiling,
  origin: Origin,
  piles: List<Pile>,
  count: Size,
  first: Size,
  end: Size,
}

// The dealers all have the same tiling and origin.
pub fn Piles.of(take dealers: List<Dealer>) -> Piles {
  require dealers.size > 0

  (tiling, origin) = (dealers[0].tiling, dealers[0].origin)
  count = dealers.sum(dealer => dealer.count)
  var piles = List.filled(tiling.pile_count(), Pile {}), first = Int.max_value(), end = 0
  for dealer in take dealers {
    (first, end) = (min(first, dealer.first), max(end, dealer.end))
    for i, pile in take dealer.piles {
      Pile { pages, far } = take pile
      piles[i].pages.append(pages)
      piles[i].far.append(far)
      if dealer.fills[i] > 0 {
        piles[i].pages.push(copy dealer.staged[i][..dealer.fills[i]])
      }
    }
  }

  Piles { tiling, origin, piles, count, first: min(first, end), end }
}

// Hands over each pile and its number, on all cores, so that they're freed one by one.
pub inline fn Piles.map<T: Owned>(take self, f: pure fn(Size, take Pile) -> T) -> List<T> {
  var piles = take @piles
  parallel.map_parts(edit piles, List.filled_by(piles.size + 1, i => i), (number, edit one) => {
    f(number, replace(edit one[0], Pile {}))
  })
}

// The shelters and guests of tiles[t] are shelters[starts[t]..starts[t + 1]].
pub data SortedPile { tiles: List<Tile>, starts: List<Int>, shelters: List<Shelter> }

pub simd fn Pile.sorted(take self, number: Size, tiling: Tiling, origin: Origin) -> SortedPile {
  count = @pages.sum(page => page.size) + @far.size
  var table = TileTable.new(), tile_numbers = List.filled(count, 0), i = 0
  @each(origin, shelter => {
    tile_numbers[i] = table.number_of(tiling.tile_in(number, shelter.point))
    i += 1
  })

  // This is a counting sort. Each entry moves from the end of its tile down to the start.
  var starts = List.filled(table.tiles.size + 1, 0)
  for tile in tile_numbers { starts[tile] += 1 }
  for tile in 1..starts.size { starts[tile] += starts[tile - 1] }
  var shelters = List.filled(count, Shelter { point: Point { x: 0, y: 0 }, serial: 0 })
  i = 0
  @each(origin, shelter => {
    edit start = starts[tile_numbers[i]]
    start -= 1
    shelters[start] = shelter
    i += 1
  })

  SortedPile { tiles: table.tiles, starts, shelters }
}
