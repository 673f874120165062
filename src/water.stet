// Plans the water points of a whole survey.
import parallel
import ./bounds { move_to_front }
import ./census { People }
import ./crossings { Spacing, nearest_crossing }
import ./geometry { Point, Radius, squared_distance }
import ./ids { BySerial }
import ./parts
import ./stops { Household, Limits, Stop, is_within, people_of }
import ./survey { Survey }
import ./vacancies { Vacancies, Vacancy }

// Small settlements are planned in batches of about this many shelters, a core to a batch.
const batch_size = 1 << 14

// This many isolated shelters look for a point at once.
const round_size = 1 << 11

// `first` is where its part is, among all the settlements' shelters.
pub data WaterPoint { settlement: Size, first: Size, stop: Stop }

// Point n is points[n - 1], and the separate visits are in order of id. `numbers` has each serial's
// point, or 0 if it has none.
pub type WaterPlan {
  pub readonly points: List<WaterPoint>,
  pub readonly visits: List<Household>,
  pub readonly numbers: BySerial<Size>,
}

pub fn WaterPlan.of(
  survey: Survey,
  people: BySerial<People>,
  limits: Limits,
  grid: Spacing?,
) -> WaterPlan {
  require survey.wanted is :all

  var starts: List<Size> = [0]
  for k, settlement in survey.settlements { starts.push(starts[k] + settlement.size) }
  var (settled, isolated) = list_households(survey, people, starts)
  var points = place_points(edit settled, starts, limits)
  var numbers = BySerial { first: people.first, items: List<Size>.filled(people.items.size, 0) }
  for i, point in points {
    for household in settled[point.first..point.first + point.stop.shelters] {
      numbers.at(household.serial) = i + 1
    }
  }

  // Only a grid needs these again, and the joining needs the memory.
  if grid is none { settled = [] }
  visits = join_points(isolated, limits, edit points, edit numbers)
  if grid is some(spacing) {
    move_to_grid(edit points, settled, isolated, numbers, spacing, limits.walk)
  }

  // The plan as a whole isn't proved, so every run checks that nobody has gone missing.
  if points.sum(point => point.stop.people) + people_of(visits)
      != people.items.sum(count => Int(count)) {
    panic("every person is counted at one stop")
  }

  WaterPlan { points, visits, numbers }
}

// Returns the settlements' shelters, with those of settlement n from starts[n - 1], and then the
// isolated shelters that have people, in order of id.
fn list_households(
  survey: Survey,
  people: BySerial<People>,
  starts: [Size],
) -> (List<Household>, List<Household>) {
  nobody = Household { point: Point { x: 0, y: 0 }, serial: 0, people: 0 }
  var settled = List.filled(starts[starts.size - 1], nobody), ends = copy starts
  var isolated = List<Household>()
  isolated.reserve_exact(survey.isolated_count)
  for range in 0..survey.range_count() {
    survey.gather(range).each(placed => {
      serial = placed.shelter.serial
      household = Household { point: placed.shelter.point, serial, people: people.at(serial) }
      if not placed.place.is_isolated() {
        edit end = ends[placed.place.group() - 1]
        settled[end] = household
        end += 1
      } else if household.people > 0 {
        isolated.push(household)
      }
    })
  }

  (settled, isolated)
}

fn place_points(edit settled: [Household], starts: [Size], limits: Limits) -> List<WaterPoint> {
  // Batch b has the settlements from firsts[b] to firsts[b + 1], counting from 0.
  var firsts: List<Size> = [0]
  for k in 1..starts.size {
    is_full = starts[k] - starts[firsts[firsts.size - 1]] >= batch_size
    if is_full or k == starts.size - 1 { firsts.push(k) }
  }

  batches = parallel.map_parts(edit settled, firsts.map(k => Int(starts[k])), (b, edit batch) => {
    var points = List<WaterPoint>()
    offset = starts[firsts[b]]
    for k in firsts[b]..firsts[b + 1] {
      add_points(
        edit batch[starts[k] - offset..starts[k + 1] - offset],
        k + 1,
        starts[k],
        limits,
        edit points,
      )
    }

    points
  })

  var points = List<WaterPoint>()
  points.reserve_exact(batches.sum(batch => batch.size))
  for batch in take batches { points.append(batch) }
  points
}

fn add_points(
  edit shelters: [Household],
  settlement: Size,
  start: Size,
  limits: Limits,
  edit points: List<WaterPoint>,
) {
  inhabited = move_to_front(edit shelters, household => household.people > 0)
  if inhabited == 0 { return }
  earlier = points.size
  var first = start
  for stop in parts.divide(edit shelters[..inhabited], limits) {
    points.push(WaterPoint { settlement, first, stop })
    first += stop.shelters
  }

  parallel.sort_by_int(edit points[earlier..], point => point.stop.site)
}

// Has each household in turn join the nearest point with room, and returns those that can't.
fn join_points(
  isolated: [Household],
  limits: Limits,
  edit points: [WaterPoint],
  edit numbers: BySerial<Size>,
) -> List<Household> {
  smallest = isolated.min_by(household => household.people) else return []
  var open = List<Vacancy>()
  for i, point in points {
    room = limits.capacity - point.stop.people
    if room >= smallest.people {
      open.push(Vacancy { point: point.stop.point, number: i + 1, room })
    }
  }

  // Room is only ever lost. So a point that was the best at the start of a round is still the best
  // if it still has room, and a household that had no choice still has none.
  var vacancies = Vacancies.of(open), visits = List<Household>()
  for round in isolated.chunks(round_size) {
    choices = parallel.map(round, one => vacancies.nearest(one.point, one.people, limits.walk))
    for i, household in round {
      var choice = choices[i]
      if choice is some(slot) and vacancies.room_in(slot) < household.people {
        choice = vacancies.nearest(household.point, household.people, limits.walk)
      }

      if choice is some(slot) {
        number = vacancies.fill(slot, household.people)
        points[number - 1].stop.admit(household, limits)
        numbers.at(household.serial) = number
      } else {
        visits.push(household)
      }
    }
  }

  visits
}

// Moves each point to the crossing nearest its site, unless that would put someone beyond the walk.
fn move_to_grid(
  edit points: [WaterPoint],
  settled: [Household],
  isolated: [Household],
  numbers: BySerial<Size>,
  spacing: Spacing,
  walk: Radius,
) {
  claim every i, point in points {
    was = (old points)[i]
    crossing = nearest_crossing(was.stop.point, spacing)
    point.is_moved_if_possible(was, crossing, settled + isolated, numbers, i + 1, walk)
  }

  // The grid never takes the water out of anyone's reach.
  claim every household in settled + isolated {
    every i, point in points {
      if number_of(household, numbers) == i + 1
          and is_within(household.point, (old points)[i].stop.point, walk) {
        is_within(household.point, point.stop.point, walk)
      }
    }
  }

  var targets =
    points.map(point => Target { crossing: nearest_crossing(point.stop.point, spacing) })
  measure_walks(settled, numbers, edit targets)
  measure_walks(isolated, numbers, edit targets)
  for i, edit point in points {
    invariant every k in 0..i {
      points[k].is_moved_if_possible(
        (old points)[k],
        targets[k].crossing,
        settled + isolated,
        numbers,
        k + 1,
        walk,
      )
    }

    invariant points[i..] == (old points)[i..]

    point.stop.move_if_within(targets[i].crossing, targets[i].farthest, walk)
  }
}

// It moves exactly when all its households can walk to the crossing, and its longest walk is then
// the least that's enough for them. Nothing else changes.
spec fn WaterPoint.is_moved_if_possible(
  self,
  was: WaterPoint,
  crossing: Point,
  households: [Household],
  numbers: BySerial<Size>,
  number: Int,
  walk: Radius,
) -> Bool {
  if not all_reach(households, numbers, number, crossing, walk) { return self == was }
  length = @stop.longest_walk
  @settlement == was.settlement
    and @stop.site == was.stop.site
    and @stop.shelters == was.stop.shelters
    and @stop.people == was.stop.people
    and @stop.point == crossing
    and length <= walk
    and all_reach(households, numbers, number, crossing, length)
    and (length == 0 or not all_reach(households, numbers, number, crossing, length - 1))
}

spec fn number_of(household: Household, numbers: BySerial<Size>) -> Int {
  numbers.items.get(household.serial - numbers.first) else 0
}

// Whether all the households with that point's number are within `length` of `place`.
spec fn all_reach(
  households: [Household],
  numbers: BySerial<Size>,
  number: Int,
  place: Point,
  length: Int,
) -> Bool {
  every household in households {
    if number_of(household, numbers) == number { is_within(household.point, place, length) }
  }
}

// Where a point would stand, and the square of the longest walk to there so far.
data Target { crossing: Point, farthest: i128 = 0 }

fn measure_walks(households: [Household], numbers: BySerial<Size>, edit targets: [Target]) {
  claim every i, target in targets { target.extends((old targets)[i], households, numbers, i + 1) }

  for done, household in households {
    invariant every i, target in targets {
      target.extends((old targets)[i], households[..done], numbers, i + 1)
    }

    number = numbers.at(household.serial)
    if number == 0 { continue }
    edit target = targets[number - 1]
    target.farthest = max(target.farthest, squared_distance(household.point, target.crossing))
  }
}

// Whether it's `before`, with the walks of the households that have that number counted too.
spec fn Target.extends(
  self,
  before: Target,
  households: [Household],
  numbers: BySerial<Size>,
  number: Int,
) -> Bool {
  @crossing == before.crossing
    and @farthest >= before.farthest
    and (every household in households {
      if number_of(household, numbers) == number {
        squared_distance(household.point, @crossing) <= @farthest
      }
    })
    and (@farthest == before.farthest or any household in households {
      number_of(household, numbers) == number
        and squared_distance(household.point, @crossing) == @farthest
    })
}
