// Plans the water points of a whole survey.
import parallel
import ./bounds { move_to_front }
import ./crossings { Spacing, move_to_grid }
import ./geometry { Point }
import ./ids { BySerial }
import ./parts
import ./population { Population }
import ./stops { Dwelling, Limits, WaterPoint, people_of }
import ./survey { Survey }
import ./vacancies { Vacancies, Vacancy }

// Small settlements are planned in batches of about this many shelters, a core to a batch.
const batch_size = 1 << 14

// This many isolated shelters look for a point at once.
const round_size = 1 << 11

// Point n is points[n - 1], and the separate visits are in order of id. `numbers` has each serial's
// point, or 0 if it has none.
pub type WaterPlan {
  pub readonly points: List<WaterPoint>,
  pub readonly visits: List<Dwelling>,
  pub readonly numbers: BySerial<Size>,
}

pub fn WaterPlan.of(
  survey: Survey,
  people: Population,
  limits: Limits,
  grid: Spacing?,
) -> WaterPlan {
  require survey.wanted is :all

  var starts: List<Size> = [0]
  for k, settlement in survey.settlements { starts.push(starts[k] + settlement.size) }
  var (settled, isolated) = list_dwellings(survey, people, starts)
  var (points, numbers) = number_points(place_points(edit settled, starts, limits), settled, people)

  // Only a grid needs these again, and the joining needs the memory.
  if grid is none { settled = [] }
  visits = join_points(isolated, limits, edit points, edit numbers)
  if grid is some(spacing) {
    move_to_grid(edit points, settled, isolated, numbers, spacing, limits.walk)
  }

  // The plan as a whole isn't proved, so every run checks that nobody has gone missing.
  if points.sum(point => point.stop.people) + people_of(visits) != people.total() {
    panic("every person is counted at one stop")
  }

  WaterPlan { points, visits, numbers }
}

// Returns the settlements' shelters, with those of settlement n from starts[n - 1], and then the
// isolated shelters that have people, in order of id.
fn list_dwellings(
  survey: Survey,
  people: Population,
  starts: [Size],
) -> (List<Dwelling>, List<Dwelling>) {
  nobody = Dwelling { point: Point { x: 0, y: 0 }, serial: 0, people: 0 }
  var settled = List.filled(starts[starts.size - 1], nobody), ends = copy starts
  var isolated = List<Dwelling>()
  isolated.reserve_exact(survey.isolated_count)
  for range in 0..survey.range_count() {
    survey.gather(range).each(placed => {
      serial = placed.shelter.serial
      dwelling = Dwelling { point: placed.shelter.point, serial, people: people.at(serial) }
      if not placed.place.is_isolated() {
        edit end = ends[placed.place.group() - 1]
        settled[end] = dwelling
        end += 1
      } else if dwelling.people > 0 {
        isolated.push(dwelling)
      }
    })
  }

  (settled, isolated)
}

// A point that has just been placed. Its dwellings are from settled[first] on.
type Part { point: WaterPoint, first: Size }

// Returns the parts in batches, in the order of their points' numbers.
fn place_points(edit settled: [Dwelling], starts: [Size], limits: Limits) -> List<List<Part>> {
  // Batch b has the settlements from firsts[b] to firsts[b + 1], counting from 0.
  var firsts: List<Size> = [0]
  for k in 1..starts.size {
    is_full = starts[k] - starts[firsts[firsts.size - 1]] >= batch_size
    if is_full or k == starts.size - 1 { firsts.push(k) }
  }

  parallel.map_parts(edit settled, firsts.map(k => Int(starts[k])), (b, edit batch) => {
    var placed = List<Part>()
    offset = starts[firsts[b]]
    for k in firsts[b]..firsts[b + 1] {
      add_parts(
        edit batch[starts[k] - offset..starts[k + 1] - offset],
        k + 1,
        starts[k],
        limits,
        edit placed,
      )
    }

    placed
  })
}

fn add_parts(
  edit shelters: [Dwelling],
  settlement: Size,
  start: Size,
  limits: Limits,
  edit placed: List<Part>,
) {
  inhabited = move_to_front(edit shelters, dwelling => dwelling.people > 0)
  if inhabited == 0 { return }
  earlier = placed.size
  var first = start
  for stop in parts.divide(edit shelters[..inhabited], limits) {
    placed.push(Part { point: WaterPoint { settlement, stop }, first })
    first += stop.shelters
  }

  parallel.sort_by_int(edit placed[earlier..], part => part.point.stop.site)
}

// Returns the points in order, and each serial's point, which is 0 if it has none yet.
fn number_points(
  take batches: List<List<Part>>,
  settled: [Dwelling],
  people: Population,
) -> (List<WaterPoint>, BySerial<Size>) {
  var points = List<WaterPoint>(), firsts = List<Size>()
  count = batches.sum(batch => batch.size)
  points.reserve_exact(count)
  firsts.reserve_exact(count)
  for batch in take batches {
    for part in batch {
      points.push(part.point)
      firsts.push(part.first)
    }
  }

  // These writes miss the cache, and are quicker in a loop of their own.
  cells = people.cells
  var numbers = BySerial { first: cells.first, items: List<Size>.filled(cells.items.size, 0) }
  for i, first in firsts {
    for dwelling in settled[first..first + points[i].stop.shelters] {
      numbers.at(dwelling.serial) = i + 1
    }
  }

  (points, numbers)
}

// Has each dwelling in turn join the nearest point with room, and returns those that can't.
fn join_points(
  isolated: [Dwelling],
  limits: Limits,
  edit points: [WaterPoint],
  edit numbers: BySerial<Size>,
) -> List<Dwelling> {
  smallest = isolated.min_by(dwelling => dwelling.people) else return []
  var open = List<Vacancy>()
  for i, point in points {
    room = limits.capacity - point.stop.people
    if room >= smallest.people {
      open.push(Vacancy { point: point.stop.point, number: i + 1, room })
    }
  }

  // Room is only ever lost. So a point that was the best at the start of a round is still the best
  // if it still has room, and a dwelling that had no choice still has none.
  var vacancies = Vacancies.of(open), visits = List<Dwelling>()
  for round in isolated.chunks(round_size) {
    choices = parallel.map(round, one => vacancies.nearest(one.point, one.people, limits.walk))
    for i, dwelling in round {
      var choice = choices[i]
      if choice is some(slot) and vacancies.room_in(slot) < dwelling.people {
        choice = vacancies.nearest(dwelling.point, dwelling.people, limits.walk)
      }

      if choice is some(slot) {
        number = vacancies.fill(slot, dwelling.people)
        points[number - 1].stop.admit(dwelling, limits)
        numbers.at(dwelling.serial) = number
      } else {
        visits.push(dwelling)
      }
    }
  }

  visits
}
