import random
import ./census { People }
import ./geometry { Point, max_millimeters }
import ./layouts
import ./model { Site }
import ./water_model { Home }

// Returns each stop's site, and the serials of its dwellings.
fn divided(dwellings: [Dwelling], limits: Limits, large: Size) -> List<(Int, List<Int>)> {
  var part = copy dwellings, found = List<(Int, List<Int>)>(), at = 0
  for stop in divide(edit part, limits, large) {
    found.push((stop.site, part[at..at + stop.shelters].map(one => Int(one.serial)).sorted()))
    at += stop.shelters
  }

  found
}

fn serial_of(site: Site) -> Int { site.id.to_int() else panic("an id is a serial") }

fn modeled(dwellings: [Dwelling], limits: Limits) -> List<(Int, List<Int>)> {
  homes = dwellings.map(one => Home {
    place: Site { id: one.serial.zero_pad(3), x: one.point.x, y: one.point.y },
    people: one.people,
  })

  water_model.points_for(homes, limits.walk, limits.capacity).map(served => {
    (serial_of(served.site), served.homes.map(home => serial_of(home.place)).sorted())
  })
}

test "the parts are the model's, however the dwellings are shuffled" (seed: u32, count: u8) {
  var rng = random.new(seed)
  (spread, most) = (each(0, 3, 40, max_millimeters), each(1, 6, 1_000_000))
  points = layouts.scattered(seed, count / 2 + 1, spread)
  var dwellings = List.filled_by(points.size, i => Dwelling {
    point: points[i],
    serial: i,
    people: People(if rng.below(3) == 0 { 1 } else { rng.between(1, most) }),
  })

  limits = Limits {
    walk: rng.between(1, max(spread, 1)),
    capacity: [1, rng.between(1, 20 * most), 1_000_000_000][rng.below(3)],
  }

  expected = modeled(dwellings, limits)
  for large in [large_part, 4] {
    rng.shuffle(edit dwellings)
    expect divided(dwellings, limits, large) == expected
  }
}

fn cut_of_row(people: [People], capacity: Int) -> Int {
  var row = List.filled_by(people.size, i => Dwelling {
    point: Point { x: i, y: 0 },
    serial: i,
    people: people[i],
  })

  cut(edit row, Limits { walk: 1, capacity })
}

test "a cut is nearest the share, the earlier of two, and never at an end" {
  expect cut_of_row([4, 4, 4, 4, 4, 4], 8) == 2
  expect cut_of_row([4, 4, 4], 100) == 1
  expect cut_of_row([4, 4, 5], 100) == 2
  expect cut_of_row([1000, 1, 1], 400) == 1
  expect cut_of_row([1, 1, 1000], 400) == 2
}

test "a share is exact where its products don't fit in 64 bits" {
  expect cut_of_row(List<People>.filled(10_001, 1_000_000), 1) == 5000
}
