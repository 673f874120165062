fn dwellings_at(places: [(Int, Int)]) -> List<Dwelling> {
  List.filled_by(places.size, i => Dwelling {
    point: Point { x: places[i].0, y: places[i].1 },
    serial: i,
    people: 5,
  })
}

test "both limits are inclusive, and a single shelter is let off the capacity" {
  part = dwellings_at([(0, 0), (3000, 4000), (-3000, -4000)])
  expect Stop.serving(part, Limits { walk: 5000, capacity: 15 })
    == Stop { site: 0, point: part[0].point, shelters: 3, people: 15, longest_walk: 5000 }
  expect Stop.serving(part, Limits { walk: 4999, capacity: 15 }) is none
  expect Stop.serving(part, Limits { walk: 5000, capacity: 14 }) is none
  expect Stop.serving(part[1..2], Limits { walk: 1, capacity: 1 })
    == Stop { site: 1, point: part[1].point, shelters: 1, people: 5, longest_walk: 0 }
}

test "the site is nearest the rounded center, and a tie goes to the first id" {
  expect site_of(dwellings_at([(0, 0), (1, 0)])).serial == 1
  expect site_of(dwellings_at([(0, -1), (0, 0)])).serial == 1
  expect site_of(dwellings_at([(2, 0), (0, 0)]).reversed()).serial == 0
}

test "a walk is rounded up, even where a float can't tell it from a whole number" (walk: Radius) {
  for root in [walk + 1, 1_000_000_000_001 - walk / 2] {
    square = i128(root) * root
    expect [-1, 0, 1].map(more => Int(root_rounded_up(square + more))) == [root, root, root + 1]
  }
}
