import ./printer { Printer }
import ./survey { Survey }
import ./surveys

// Only a large input has more than one shard, so these are made small.
test "each id keeps its own point, however many shards there are" {
  var listed = Listing.new()
  for i in 0..100 {
    listed.add("{i * 37 % 100}!", Point { x: i * 37 % 100, y: 0 })
  }

  shards = listing.sort([listed], each(3, 10, 60, 1000))
  Shelters { ids, piles } = deal_shards(shards, Tiling.new(1, 2), Origin.among([], 0))
  found = surveys.listed(Survey.of(piles, 1, :all))
  expect found.size == 100
  for placed in found {
    var id = Printer.new(0)
    ids.print(placed.shelter.serial, :csv, edit id)
    expect id.finish().utf8_lossy() == "{placed.shelter.point.x}!"
  }
}
