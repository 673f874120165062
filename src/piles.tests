import ./layouts { scattered }
import ./residents { PileSorter }

fn check_piles(points: [Point], tiling: Tiling) {
  shelters = List.filled_by(points.size, i => Shelter { point: points[i], serial: i })
  var expected = Map<Tile, List<Shelter>>()
  for shelter in shelters {
    for pile in tiling.piles_for(shelter.point) {
      if pile is some(number) {
        expected.get_or_insert(tiling.tile_in(number, shelter.point), []).push(shelter)
      }
    }
  }

  origin = Origin.among(points, 0)
  dealers = [(0, points.size / 3), (points.size / 3, points.size)].map(((start, end)) => {
    var dealer = Dealer.new(tiling, origin)
    dealer.deal(Batch.of(points[start..end], start))
    dealer
  })

  dealt = Piles.of(dealers)
  expect (dealt.count, dealt.first, dealt.end) == (points.size, 0, points.size)
  for point in points.first_items(100) + points.last_items(10) {
    for sought in [point, Point { x: point.y, y: point.x }] {
      expect dealt.has_shelter_at(sought) == points.has(sought)
    }
  }

  var found = Map<Tile, List<Shelter>>(), sorter = PileSorter.new()
  for number, pile in dealt.piles {
    sorter.sort(pile, number, tiling, origin)
    for t, tile in sorter.tiles {
      expect not found.has(tile)
      in_tile = List.filled_by(sorter.residents(t).count(), i => sorter.residents(t).get(i))
      found[tile] = in_tile.sorted_by(shelter => shelter.serial)
    }
  }

  expect found == expected
}

test "each tile gets its own shelters and its guests, once each" (seed: u32, far: List<Point>) {
  check_piles(scattered(seed, 100, 40) + far, Tiling.new(3, each(2, 4), 8))
}

test "a pile may be any number of pages" {
  count = each(0, 1, page_size, 3 * page_size, 10 * page_size + 1)
  check_piles(List.filled(count, Point { x: 50, y: 50 }), Tiling.new(3, 2))
  check_piles(scattered(1, count, 40), Tiling.new(3, 2, 8))
}

test "the serials' range is that of the shelters, and not of the lanes after them" {
  count = each(1, 7, 8, 9)
  var dealer = Dealer.new(Tiling.new(3, 2), Origin.among([], 0))
  dealer.deal(Batch.of(scattered(1, count, 40), 500))
  dealt = Piles.of([dealer])
  expect (dealt.first, dealt.end) == (500, 500 + count)
}
