import ./geometry { squared_distance }
import ./layouts { scattered }

// The radius is put on each side of the least distance, where one missed pair changes the answer.
test "two groups touch from their least distance up" (
  seed: u32,
  counts: (u8, u8),
  spreads: (u8, u8),
  shift: (i8, i8),
) {
  a = scattered(seed, Int(counts.0) + 1, spreads.0)
  b = scattered(seed +% 1, Int(counts.1) + 1, spreads.1)
    .map(point => Point { x: point.x + 5 * Int(shift.0), y: point.y + 5 * Int(shift.1) })

  least = a.flat_map(p => b.map(q => Int(squared_distance(p, q)))).min() else panic("not empty")
  for radius in max(least.isqrt() - 1, 1)..=least.isqrt() + 1 {
    expect touch(a, b, radius) == (least <= radius * radius)
  }
}

test "two crowds that are each in one place" {
  a = List.filled(20_000, Point { x: 0, y: 0 })
  b = List.filled(20_000, Point { x: 30, y: 40 })
  expect touch(a, b, 50) and not touch(a, b, 49)
}

// The boxes of diagonal rows are much closer than the rows are.
test "one shelter joins two long diagonal rows" {
  a = List.filled_by(2000, i => Point { x: i, y: -i })
  var b = List.filled_by(2000, i => Point { x: i + 3000, y: 3000 - i })
  expect not touch(a, b, 4242)
  b[each(0, 777, 1999)].x -= 1
  expect touch(a, b, 4242)
}

test "an empty group touches nothing" {
  crowd = scattered(1, 40, 5)
  expect not touch([], crowd, 100) and not touch(crowd, [], 100)
}

test "slanting rows touch at exactly the distance between them" {
  scale = each(1, 1000, 1_000_000_000)
  a = List.filled_by(100, i => Point { x: 4 * i * scale, y: -3 * i * scale })
  b = a.map(point => Point { x: point.x + 300 * scale, y: point.y + 400 * scale })
  expect touch(a, b, 500 * scale) and not touch(a, b, 500 * scale - 1)
  var ours = copy a
  expect keep_front(edit ours, b, Direction { x: 3000, y: 4000 }, 499 * scale) == 0
  expect keep_front(edit ours, b, Direction { x: 3000, y: 4000 }, 500 * scale) == 100
}
