import random
import ./layouts { Fields, scattered }
import ./residents { Residents }

// Group g of roster k is renamed to 3g + k.
fn check_order(points: [Point], bits: RangeBits, step: Size, groups: Size, seed: u32) {
  require step > 0, groups > 0

  var rng = random.new(seed), order = List.filled_by(points.size, i => i)
  rng.shuffle(edit order)
  ranges = Ranges.new(77, 77 + step * points.size, bits, Origin.among([], 0))
  var builder = RosterBuilder.new(ranges), expected = List<Placed>(), rosters = List<Roster>()
  for k in 0..3 {
    // Each roster is made of two tiles. The first has guests, and the second adds only the
    // isolated.
    part = order[k * order.size / 3..(k + 1) * order.size / 3]
    for is_first in [true, false] {
      tile = if is_first { part[..part.size * 3 / 4] } else { part[part.size * 3 / 4..] }
      places = tile.map(_ => Place { code: rng.below(if is_first { 2 * groups + 1 } else { 3 }) })
      xs = tile.map(i => points[i].x)
      ys = tile.map(i => points[i].y)
      serials: List<Size> = tile.map(i => 77 + step * i)
      shelters = Residents { xs, ys, serials }
      if is_first {
        builder.add_all(shelters, places, groups)
      } else {
        builder.add_isolated(shelters, places)
      }

      for i, place in places {
        is_wanted = if is_first { place.group() != groups } else { place.is_isolated() }
        if not is_wanted { continue }
        expected.push(Placed {
          shelter: shelters.get(i),
          place: Place { code: place.code % 2 + 2 * (3 * place.group() + k) },
        })
      }
    }

    rosters.push(builder.finish())
  }

  numbers = List.filled_by(3, k => List<Size>.filled_by(groups, group => 3 * group + k))
  var found = List<Placed>()
  for range in 0..ranges.count {
    gather(rosters, numbers, ranges, range).each(placed => found.push(placed))
  }

  expect found == expected.sorted_by(placed => placed.shelter.serial)
}

test "the ranges give back every shelter in order" (
  seed: u32,
  count: u8,
  far: List<Point>,
  bits: RangeBits,
) {
  check_order(scattered(seed, 2 * Int(count), 1000) + far, bits, each(1, 7), 5, seed)
}

test "a range may be full" {
  ranges = Ranges.new(0, 1 << 16, 16, Origin.among([], 0))
  var builder = RosterBuilder.new(ranges), serials = List<Size>()
  fields = Fields.of(scattered(1, 1 << 16, 1000))
  builder.add_isolated(fields.residents(), List.filled(1 << 16, Place.isolated()))
  gather([builder.finish()], [[0]], ranges, 0).each(placed => serials.push(placed.shelter.serial))
  expect serials == fields.residents().serials
}

test "a group may be too high to pack" { check_order(scattered(1, 2000, 1000), 16, 1, 50_000, 1) }
