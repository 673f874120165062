test "each tile has a number of its own, and keeps it" (tiles: List<Tile>) {
  var table = TileTable.new()
  numbers = (tiles + tiles).map(tile => table.number_of(tile, hash_of(tile)))
  expect table.tiles == Set.of(tiles).keys()
  expect numbers.map(number => table.tiles[number]) == tiles + tiles
}

test "regular rows of tiles are scattered over the table as it grows" {
  step = each(1, 1024, 1_000_000)
  (across, up) = each((1, 0), (0, 1), (1, 1), (1, -1))
  tiles =
    List.filled_by(2000, i => Tile { column: i * step * across, row: (1 << 40) + i * step * up })
  var table = TileTable.new(), extra_probes = 0
  for i, tile in tiles + tiles { expect table.number_of(tile, hash_of(tile)) == i % 2000 }
  for tile in tiles {
    extra_probes += (table.find_slot(tile) - Int(hash_of(tile) >> 8)).floor_mod(table.slots.size)
  }

  expect extra_probes < 2000
}
