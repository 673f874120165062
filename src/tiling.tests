import ./geometry { cell_of }
import ./layouts { scattered }

fn tiles_of(tiling: Tiling, point: Point) -> List<Tile> {
  tiling.piles_for(point).filter_map(pile => pile.map(number => tiling.tile_in(number, point)))
}

fn check_tiles(tiling: Tiling, point: Point) {
  cell = cell_of(point, tiling.radius)
  owner = tiling.owner_of(cell)
  tiles = tiles_of(tiling, point)
  expect tiles.filter(tile => tiling.depth(tiling.corner_of(tile), point) >= 0) == [owner]
  for tile in tiles {
    expect tiling.tile_in(tiling.pile_of(tile), point) == tile
    (left, bottom, size) = tiling.interior(tiling.corner_of(tile))
    expect (left <= point.x < left + size and bottom <= point.y < bottom + size)
      == (tiling.depth(tiling.corner_of(tile), point) >= tiling.radius)
  }

  // It's in just the tiles that own a cell within the margin of its own.
  side = cell_side(tiling.radius)
  var expected = Set<Tile>()
  for row in max(owner.row - 1, 0)..=owner.row + 1 {
    for column in max(owner.column - 1, 0)..=owner.column + 1 {
      corner = tiling.corner_of(Tile { column, row })
      expect corner.x % side == 0 and corner.y % side == 0
      offsets = [cell.column - corner.x / side, cell.row - corner.y / side]
      if offsets.all(n => 0 <= n < tiling.width + 2 * margin) { expected.add(Tile { column, row }) }
    }
  }

  expect Set.of(tiles) == expected and tiles.size == expected.size
}

test "a point anywhere has one owner, and is a guest of the tiles nearby" (
  point: Point,
  radius: Radius,
  pile_bits: PileBits,
  width: Width,
) {
  check_tiles(Tiling.new(radius, pile_bits, width), point)
}

test "a point where narrow tiles meet has one owner, and is a guest of the tiles nearby" (
  seed: u32,
  radius: u8,
) {
  tiling = Tiling.new(radius % 5 + 1, 4, each(6, 7, 11))
  for point in scattered(seed, 20, 50) { check_tiles(tiling, point) }
}

test "a region's tiles are spread over the piles" {
  tiling = Tiling.new(1, 6)
  var counts = List.filled(64, 0)
  for i in 0..6400 {
    counts[tiling.pile_of(Tile { column: i % 80, row: i / 80 })] += 1
  }

  expect counts.all(count => 80 <= count <= 120)
}
