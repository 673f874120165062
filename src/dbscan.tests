import ./candidates { max_counted }
import ./geometry
import ./layouts { camps, scattered }
import ./pipeline { groups, listed, matches_model, survey_of }

type SmallRadius = Int where 1 <= it <= 25
type SmallMinimum = Int where 1 <= it <= 12

fn cluster(points: [Point], radius: Radius, min_shelters: MinShelters) -> List<Place> {
  listed(survey_of(points, radius, min_shelters)).map(placed => placed.place)
}

fn on_a_line(xs: [Int]) -> List<Point> { xs.map(x => Point { x, y: 0 }) }

test "scattered shelters match the model" (
  seed: u32,
  count: u8,
  radius: SmallRadius,
  min_shelters: SmallMinimum,
) {
  expect matches_model(scattered(seed, count / 2, 4 * radius), radius, min_shelters)
}

test "crowded camps match the model" (seed: u32, radius: SmallRadius, min_shelters: SmallMinimum) {
  expect matches_model(camps(seed, 150), radius, each(min_shelters, 4 * min_shelters))
}

test "shelters anywhere on the map match the model" (
  points: List<Point>,
  radius: Radius,
  min_shelters: SmallMinimum,
) {
  expect matches_model(points, radius, min_shelters)
}

test "a map with many cells matches the model" {
  points = scattered(7, 900, 130)
  expect matches_model(points, 10, each(1, 5))
}

// The minimum is put at one shelter's own count, so that there are both cores and edges.
test "cells that are too large to scan match the model" (seed: u32, radius: SmallRadius) {
  set_time_limit(120s)
  side = geometry.cell_side(radius)
  crowd = scattered(seed, max_scanned + 5, (side - 1) / 2)
    .map(point => Point { x: point.x + side / 2, y: point.y + side / 2 })
  expect crowd.all(point => geometry.cell_of(point, radius) == geometry.cell_of(crowd[0], radius))
  beside = crowd.map(point => Point { x: point.y + side * (Int(seed) % 3), y: point.x - side })
  points = crowd + beside + scattered(seed +% 1, 40, 2 * radius)
  count = points.count(point => geometry.are_close(point, points[0], radius))
  expect matches_model(points, radius, each(3, count))
}

// With a radius this large, floats can't tell which pairs of this lattice are a millimeter too far.
test "shelters that are all about the radius apart match the model" (
  seed: u32,
  min_shelters: SmallMinimum,
) {
  nudges = scattered(seed +% 1, 120, 1)
  lattice = scattered(seed, 120, 5)
  points = List.filled_by(120, i => Point {
    x: 5_000_000 * lattice[i].x + nudges[i].x,
    y: 5_000_000 * lattice[i].y + nudges[i].y,
  })

  expect matches_model(points, 5_000_000, min_shelters / 2 + 1)
}

// The shelters at 0 and 195 reach the crowd, but not each other.
test "a shelter can have more neighbors than a narrow lane counts at once" {
  set_time_limit(120s)
  crowd = max_counted + 100
  points = on_a_line([0, 195] + List.filled(crowd, 100))
  expect cluster(points, 100, crowd + 1)[..2] == [Place.core(1), Place.core(1)]
  expect cluster(points, 100, crowd + 2)[..2] == [Place.edge(1), Place.edge(1)]
}

test "a core counts itself, and a neighbor at exactly the radius" {
  places = cluster(on_a_line([0, 10, 20, 31]), 10, 3)
  expect places == [Place.edge(1), Place.core(1), Place.edge(1), Place.isolated()]
  expect groups(places) == [0, 0, 0, none]
}

// The cores are at -10 and 10, and the last shelter is between them.
test "an edge joins its nearest core, or the earlier one, and doesn't bridge them" {
  expect groups(cluster(on_a_line([-10, -20, -20, -20, 9, 19, 19, 19, 0]), 10, 4))
    == [0, 0, 0, 0, 4, 4, 4, 4, 4]
  side = each(-1, 1)
  tied = on_a_line([10, 20, 20, 20, -10, -20, -20, -20, 0].map(x => x * side))
  expect groups(cluster(tied, 10, 4)) == [0, 0, 0, 0, 4, 4, 4, 4, 0]
}

test "two crowded cells are joined by their last shelters alone" {
  count = each(40, 2 * max_scanned)
  crowds = List.filled(count, 0) + List.filled(count, 170)
  expect Set.of(groups(cluster(on_a_line(crowds + [60, 160]), 100, 3))).size == 1
  expect Set.of(groups(cluster(on_a_line(crowds + [60, 161]), 100, 3))).size == 2
}

test "no shelters, and a minimum that none can meet" {
  expect cluster([], 10, 1).is_empty()
  expect cluster(on_a_line([0, 0]), 10, Int.max_value()) == [Place.isolated(), Place.isolated()]
}
