import ./geometry { max_millimeters }
import ./layouts { camps }

test "the largest settlement is first, and then the one with the earliest shelter" {
  points = [0, 100, 200, 301, 400, 500].map(x => Point { x, y: -x })
  survey = Survey.of(points, [:edge(5), :core(0), :core(2), :edge(2), :isolated, :core(1)])
  expect survey.places == [:edge(1), :core(2), :core(0), :edge(0), :isolated, :core(3)]
  expect survey.settlements[0] == Settlement { size: 2, center: Point { x: 251, y: -250 } }
  expect survey.settlements.map(settlement => Int(settlement.center.x)) == [251, 0, 100, 500]
  expect survey.isolated_count() == 1
}

test "every shelter is counted once, in its own settlement" (seed: u32, count: u8) {
  points = camps(seed, count)
  survey = Survey.of(points, dbscan.cluster(points, 4, 3))
  expect survey.settlements.sum(settlement => settlement.size) + survey.isolated_count() == count
  for number, settlement in survey.settlements {
    expect survey.places.count(place => place.settlement() == number) == settlement.size
  }
}

test "a center is exact even if the sum doesn't fit in 64 bits" {
  expect mean(i128(max_millimeters) * 100_000_000, 100_000_000) == max_millimeters
  expect mean(i128(-max_millimeters) * 100_000_000, 100_000_000) == -max_millimeters
}
