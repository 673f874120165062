import sim
import tasks
import ./batch { Batch }
import ./geometry { max_millimeters }
import ./layouts { camps, scattered }
import ./packing { Origin }
import ./piles { Dealer }
import ./pipeline { listed, matches_model, survey_of }

type SmallRadius = Int where 1 <= it <= 12
type SmallMinimum = Int where 1 <= it <= 12
type NarrowWidth = Int where 6 <= it <= 12

test "the largest settlement is first, and then the one with the earliest shelter" {
  points = [0, 1000, 200, 301, 4000, 2000, 2000, 1000, 0, 250].map(x => Point { x, y: -x })
  survey = survey_of(points, 150, 2)
  expect listed(survey).map(placed => Int(placed.place.group())) == [2, 3, 1, 1, 0, 4, 4, 3, 2, 1]
  expect survey.settlements[0] == Settlement { size: 3, center: Point { x: 250, y: -250 } }
  expect survey.settlements.map(settlement => Int(settlement.center.x)) == [250, 0, 1000, 2000]
  expect survey.isolated_count == 1
  expect survey_of(points[2..4], 150, 2).settlements[0].center == Point { x: 251, y: -250 }
}

// The camps have six shelters each, and the first id is in turn at each place in the long one.
test "a settlement that crosses tiles is numbered by its first id, wherever that is" {
  (first, start) = (each(0..6), each(0, 20))
  long = List.filled_by(6, i => Point { x: start + 10 * ((first + i) % 6), y: 0 })
  points = long[..1] + List.filled(6, Point { x: 1000, y: 0 }) + long[1..]
  places = listed(survey_of(points, 10, 2, 6)).map(placed => Int(placed.place.group()))
  expect places == [1, 2, 2, 2, 2, 2, 2, 1, 1, 1, 1, 1]
}

test "every shelter is counted once, in its own settlement" (seed: u32, count: u8) {
  survey = survey_of(camps(seed, count), 4, 3, each(6, 100))
  places = listed(survey).map(placed => placed.place)
  expect survey.settlements.sum(settlement => settlement.size) + survey.isolated_count == count
  for i, settlement in survey.settlements {
    expect places.count(place => place.group() == i + 1) == settlement.size
  }
}

test "settlements that cross narrow tiles match the model" (
  seed: u32,
  radius: SmallRadius,
  min_shelters: SmallMinimum,
  width: NarrowWidth,
) {
  expect matches_model(scattered(seed, 150, 6 * radius), radius, min_shelters, width)
  expect matches_model(camps(seed, 100), radius, min_shelters, width)
}

test "a center is exact even if the sum doesn't fit in 64 bits" {
  expect mean(i128(max_millimeters) * 100_000_000, 100_000_000) == max_millimeters
  expect mean(i128(-max_millimeters) * 100_000_000, 100_000_000) == -max_millimeters
}

fn is_stopped(dealt: Piles, wanted: Wanted) -> Bool {
  _ = tasks.isolated(() => listed(Survey.of(dealt, 2, wanted))) catch _ { return true }
  false
}

test "a run stops if a shelter is lost, or is listed twice" {
  sim.allow_panics(2)
  points = [0, 1, 50].map(x => Point { x, y: 0 })
  var dealer = Dealer.new(Tiling.new(10, 2), Origin.among(points, 0))
  dealer.deal(Batch.of(points, 0))
  wanted = each(Wanted.isolated, :all)
  expect not is_stopped(Piles.of([dealer]), wanted)
  expect is_stopped(Piles { ..Piles.of([dealer]), count: 4 }, wanted)
  dealer.deal(Batch.of([Point { x: 90, y: 0 }], 2))
  expect is_stopped(Piles.of([dealer]), wanted)
}
