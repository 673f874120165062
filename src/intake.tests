import sim
import tasks
import ./printer { Printer }
import ./survey { Survey }
import ./pipeline

// Only a large input has more than one shard, so these are made small.
test "each id keeps its own point, however many shards there are" {
  var listed = Listing.new()
  for i in 0..100 {
    listed.add("{i * 37 % 100}!", Point { x: i * 37 % 100, y: 0 })
  }

  shards = listing.sort([listed], each(3, 10, 60, 1000))
  Shelters { ids, piles, .. } = deal_shards(shards, Tiling.new(1, 2), Origin.among([], 0), none)
  found = pipeline.listed(Survey.of(piles, 1, :all))
  expect found.size == 100
  for placed in found {
    var id = Printer.new(0)
    ids.print(placed.shelter.serial, :csv, edit id)
    expect id.finish().utf8_lossy() == "{placed.shelter.point.x}!"
  }
}

fn is_stopped(setup: Setup, intakes: [Intake]) -> Bool {
  _ = tasks.isolated(() => Shelters.of(setup, copy intakes)) catch _ { return true }
  false
}

// With another radius, a core deals its shelter to a pile that takes it for a guest.
test "a run stops if a shelter is lost while the ids are sorted as text" {
  sim.allow_panics(1)
  header = "id,x,y\nn1,0,0\nford,0,0\n"
  columns = Columns.of_header(header)
  (setup, radius) = (Setup.of(columns, header, 0, 1000), each(1000, 1))
  var first = Intake.new(setup), second = Intake.new(Setup.of(columns, header, 0, radius))
  first.read(header, true)
  second.read("\nn2,0.5,0\n", false)
  expect is_stopped(setup, [first, second]) == (radius == 1)
}
