import random
import ./layouts { scattered }
import ./geometry { Point }

// Group g of roster k is renamed to 3g + k.
fn check_order(points: [Point], bits: RangeBits, step: Size, groups: Size, seed: u32) {
  require step > 0, groups > 0

  var rng = random.new(seed), order = List.filled_by(points.size, i => i)
  rng.shuffle(edit order)
  ranges = Ranges.new(77, 77 + step * points.size, bits, Origin.among([], 0))
  var builder = RosterBuilder.new(ranges), expected = List<Placed>(), rosters = List<Roster>()
  for k in 0..3 {
    for i in order[k * order.size / 3..(k + 1) * order.size / 3] {
      shelter = Shelter { point: points[i], serial: 77 + step * i }
      place = Place { code: rng.below(2 * groups) }
      builder.add(shelter, place)
      expected.push(Placed { shelter, place: place.in_group(3 * place.group() + k) })
    }

    rosters.push(builder.finish())
  }

  numbers = List.filled_by(3, k => List<Size>.filled_by(groups, group => 3 * group + k))
  var found = List<Placed>()
  for range in 0..ranges.count {
    gather(rosters, numbers, ranges, range).each(placed => found.push(placed))
  }

  expect found == expected.sorted_by(placed => placed.shelter.serial)
}

test "the ranges give back every shelter in order" (
  seed: u32,
  count: u8,
  far: List<Point>,
  bits: RangeBits,
) {
  check_order(scattered(seed, 2 * Int(count), 1000) + far, bits, each(1, 7), 5, seed)
}

test "a range may be full, and a group too high to pack" {
  check_order(scattered(1, 70_000, 1000), 16, 1, 50_000, 1)
}
