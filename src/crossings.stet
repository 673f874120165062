// For --grid, moves water points to the crossings of the grid on a driver's paper map.
import ./geometry { Coordinate, Point, Radius, squared_distance }
import ./ids { BySerial }
import ./stops { Dwelling, WaterPoint, is_within }

// How far apart the lines are, in millimeters. Each of these divides the map's limit, so the
// nearest crossing is never off the map.
pub type Spacing = Int
  where it is 1000 | 2000 | 4000 | 5000 | 10_000 | 20_000 | 25_000 | 50_000 | 100_000

fn nearest_crossing(point: Point, spacing: Spacing) -> Point {
  claim is_nearest_line(result.x, point.x, spacing) and is_nearest_line(result.y, point.y, spacing)

  Point { x: nearest_line(point.x, spacing), y: nearest_line(point.y, spacing) }
}

fn nearest_line(at: Coordinate, spacing: Spacing) -> Coordinate {
  claim is_nearest_line(result, at, spacing)

  (at + spacing / 2).floor_div(spacing) * spacing
}

// A half goes upward, on both sides of 0.
spec fn is_nearest_line(line: Int, at: Int, spacing: Spacing) -> Bool {
  line % spacing == 0 and -spacing < 2 * (line - at) <= spacing
}

// Moves each point to the crossing nearest its site, unless that would put someone beyond the walk.
pub fn move_to_grid(
  edit points: [WaterPoint],
  settled: [Dwelling],
  isolated: [Dwelling],
  numbers: BySerial<Size>,
  spacing: Spacing,
  walk: Radius,
) {
  claim every i, point in points {
    was = (old points)[i]
    crossing = nearest_crossing(was.stop.point, spacing)
    is_moved_if_possible(point, was, crossing, settled + isolated, numbers, i + 1, walk)
  }

  // The grid never takes the water out of anyone's reach.
  claim every dwelling in settled + isolated {
    every i, point in points {
      if number_of(dwelling, numbers) == i + 1
          and is_within(dwelling.point, (old points)[i].stop.point, walk) {
        is_within(dwelling.point, point.stop.point, walk)
      }
    }
  }

  var targets =
    points.map(point => Target { crossing: nearest_crossing(point.stop.point, spacing) })
  measure_walks(settled, numbers, edit targets)
  measure_walks(isolated, numbers, edit targets)
  for i, edit point in points {
    invariant every k in 0..i {
      is_moved_if_possible(
        points[k],
        (old points)[k],
        targets[k].crossing,
        settled + isolated,
        numbers,
        k + 1,
        walk,
      )
    }

    invariant points[i..] == (old points)[i..]

    point.stop.move_if_within(targets[i].crossing, targets[i].farthest, walk)
  }
}

// A point moves exactly when all its dwellings can walk to the crossing, and its longest walk is
// then the least that's enough for them. Nothing else changes.
spec fn is_moved_if_possible(
  point: WaterPoint,
  was: WaterPoint,
  crossing: Point,
  dwellings: [Dwelling],
  numbers: BySerial<Size>,
  number: Int,
  walk: Radius,
) -> Bool {
  if not all_reach(dwellings, numbers, number, crossing, walk) { return point == was }
  length = point.stop.longest_walk
  point.settlement == was.settlement
    and point.stop.site == was.stop.site
    and point.stop.shelters == was.stop.shelters
    and point.stop.people == was.stop.people
    and point.stop.point == crossing
    and length <= walk
    and all_reach(dwellings, numbers, number, crossing, length)
    and (length == 0 or not all_reach(dwellings, numbers, number, crossing, length - 1))
}

spec fn number_of(dwelling: Dwelling, numbers: BySerial<Size>) -> Int {
  numbers.items.get(dwelling.serial - numbers.first) else 0
}

// Whether all the dwellings with that point's number are within `length` of `place`.
spec fn all_reach(
  dwellings: [Dwelling],
  numbers: BySerial<Size>,
  number: Int,
  place: Point,
  length: Int,
) -> Bool {
  every dwelling in dwellings {
    if number_of(dwelling, numbers) == number { is_within(dwelling.point, place, length) }
  }
}

// Where a point would stand, and the square of the longest walk to there so far.
data Target { crossing: Point, farthest: i128 = 0 }

fn measure_walks(dwellings: [Dwelling], numbers: BySerial<Size>, edit targets: [Target]) {
  claim every i, target in targets { target.extends((old targets)[i], dwellings, numbers, i + 1) }

  for done, dwelling in dwellings {
    invariant every i, target in targets {
      target.extends((old targets)[i], dwellings[..done], numbers, i + 1)
    }

    number = numbers.at(dwelling.serial)
    if number == 0 { continue }
    edit target = targets[number - 1]
    target.farthest = max(target.farthest, squared_distance(dwelling.point, target.crossing))
  }
}

// Whether it's `before`, with the walks of the dwellings that have that number counted too.
spec fn Target.extends(
  self,
  before: Target,
  dwellings: [Dwelling],
  numbers: BySerial<Size>,
  number: Int,
) -> Bool {
  @crossing == before.crossing
    and @farthest >= before.farthest
    and (every dwelling in dwellings {
      if number_of(dwelling, numbers) == number {
        squared_distance(dwelling.point, @crossing) <= @farthest
      }
    })
    and (@farthest == before.farthest or any dwelling in dwellings {
      number_of(dwelling, numbers) == number
        and squared_distance(dwelling.point, @crossing) == @farthest
    })
}
