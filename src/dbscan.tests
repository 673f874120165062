import ./layouts { camps, scattered }
import ./model

type SmallRadius = Int where 1 <= it <= 25
type SmallMinimum = Int where 1 <= it <= 12

// Names each settlement by its first member, so that two numberings can be compared.
fn first_members(settlements: [Int?]) -> List<Int?> {
  var first = Map<Int, Int>(), names = List<Int?>()
  for i, settlement in settlements {
    if settlement is some(number) {
      names.push(first.get_or_insert(number, i))
    } else {
      names.push(none)
    }
  }

  names
}

fn groups(places: [Place]) -> List<Int?> {
  first_members(places.map(place => place.settlement().map(number => Int(number))))
}

fn matches_model(points: [Point], radius: Radius, min_shelters: MinShelters) -> Bool {
  sites = List.filled_by(points.size, i => model.Site {
    id: i.zero_pad(6),
    x: points[i].x,
    y: points[i].y,
  })

  expected = model.verdicts(sites, radius, min_shelters)
  places = cluster(points, radius, min_shelters)
  places.map(place => place is :core(_)) == expected.map(verdict => verdict.is_core)
    and groups(places) == first_members(expected.map(verdict => verdict.settlement))
}

fn on_a_line(xs: [Int]) -> List<Point> { xs.map(x => Point { x, y: 0 }) }

test "scattered shelters match the model" (
  seed: u32,
  count: u8,
  radius: SmallRadius,
  min_shelters: SmallMinimum,
) {
  expect matches_model(scattered(seed, count / 2, 4 * radius), radius, min_shelters)
}

test "crowded camps match the model" (seed: u32, radius: SmallRadius, min_shelters: SmallMinimum) {
  expect matches_model(camps(seed, 150), radius, each(min_shelters, 4 * min_shelters))
}

test "shelters anywhere on the map match the model" (
  points: List<Point>,
  radius: Radius,
  min_shelters: SmallMinimum,
) {
  expect matches_model(points, radius, min_shelters)
}

test "a map with several batches of cells matches the model" {
  points = scattered(7, 900, 130)
  expect Grid.new(points, 10).bins.cell_count() > cells_per_batch
  expect matches_model(points, 10, each(1, 5))
}

test "a core counts itself, and a neighbor at exactly the radius" {
  places = cluster(on_a_line([0, 10, 20, 31]), 10, 3)
  expect places is [:edge(_), :core(_), :edge(_), :isolated]
  expect groups(places) == [0, 0, 0, none]
}

// The cores are at -10 and 10, and the last shelter is between them.
test "an edge joins its nearest core, or the earlier one, and doesn't bridge them" {
  expect groups(cluster(on_a_line([-10, -20, -20, -20, 9, 19, 19, 19, 0]), 10, 4))
    == [0, 0, 0, 0, 4, 4, 4, 4, 4]
  side = each(-1, 1)
  tied = on_a_line([10, 20, 20, 20, -10, -20, -20, -20, 0].map(x => x * side))
  expect groups(cluster(tied, 10, 4)) == [0, 0, 0, 0, 4, 4, 4, 4, 0]
}

test "two crowded cells are joined by their last shelters alone" {
  crowds = List.filled(40, 0) + List.filled(40, 170)
  expect Set.of(groups(cluster(on_a_line(crowds + [60, 160]), 100, 3))).size == 1
  expect Set.of(groups(cluster(on_a_line(crowds + [60, 161]), 100, 3))).size == 2
}

test "no shelters, and a minimum that none can meet" {
  expect cluster([], 10, 1).is_empty()
  expect cluster(on_a_line([0, 0]), 10, Int.max_value()) == [:isolated, :isolated]
}
