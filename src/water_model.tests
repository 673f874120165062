// The plan of water points as its rules word it, by sorting and by trying every choice. It calls
// none of the program's code.
import ./model { Site, apart, center }

pub data Home { place: Site, people: Int }

pub data Served { site: Site, homes: List<Home> }

pub fn people_in(homes: [Home]) -> Int { homes.sum(home => home.people) }

fn span(values: [Int]) -> Int { values.sorted()[values.size - 1] - values.sorted()[0] }

// Returns the points of one part, whose homes all have people.
pub fn points_for(part: [Home], walk: Int, capacity: Int) -> List<Served> {
  (xs, ys) = (part.map(home => home.place.x), part.map(home => home.place.y))
  middle = Site { id: "", x: center(xs), y: center(ys) }
  site = part.sorted_by(home => (apart(home.place, middle), home.place.id[..]))[0].place
  is_near = part.all(home => apart(home.place, site) <= i128(walk) * walk)
  if part.size == 1 or (people_in(part) <= capacity and is_near) {
    return [Served { site, homes: part }]
  }

  order = if span(ys) > span(xs) {
    part.sorted_by(home => (home.place.y, home.place.x, home.place.id[..]))
  } else {
    part.sorted_by(home => (home.place.x, home.place.y, home.place.id[..]))
  }

  n = max((people_in(part) + capacity - 1) / capacity, 2)
  misses = List.filled_by(part.size - 1, i => {
    ((people_in(order[..i + 1]) * n - people_in(part) * (n / 2)).abs(), i + 1)
  })

  (_, at) = misses.sorted()[0]
  points_for(order[..at], walk, capacity) + points_for(order[at..], walk, capacity)
}

pub data Numbered { settlement: Int, site: Site, homes: List<Home> }

// Returns the points in order, and the separate visits. The homes have to be in order of id.
pub fn plan(
  homes: [Home],
  radius: Int,
  min_shelters: Int,
  walk: Int,
  capacity: Int,
) -> (List<Numbered>, List<Home>) {
  sites = homes.map(home => home.place)
  verdicts = model.verdicts(sites, radius, min_shelters)
  var points = List<Numbered>(), visits = List<Home>()
  for k, settlement in model.settlements(sites, verdicts) {
    part = settlement.members.map(i => homes[i]).filter(home => home.people > 0)
    if part.is_empty() { continue }
    for served in points_for(part, walk, capacity).sorted_by(one => one.site.id[..]) {
      points.push(Numbered { settlement: k + 1, site: served.site, homes: served.homes })
    }
  }

  for i, home in homes {
    if verdicts[i].settlement is not none or home.people == 0 { continue }
    choices = List.filled_by(points.size, k => k).filter(k => {
      apart(home.place, points[k].site) <= i128(walk) * walk
        and people_in(points[k].homes) + home.people <= capacity
    })

    match choices.min_by(k => (apart(home.place, points[k].site), k)) {
      some(k) => points[k].homes.push(home)
      none => visits.push(home)
    }
  }

  (points, visits)
}

// Counts up to it, so it's only for a small map.
pub fn longest_walk(point: Numbered) -> Int {
  var length = 0
  while point.homes.any(home => apart(home.place, point.site) > length * length) { length += 1 }
  length
}

// Of the lines on either side, the upper one wins a tie.
fn nearest_line(at: Int, spacing: Int) -> Int {
  below = at - at.floor_mod(spacing)
  if at - below < below + spacing - at { below } else { below + spacing }
}

// The point keeps its site's id. It only moves if everyone can still walk to it.
pub fn on_grid(point: Numbered, spacing: Int, walk: Int) -> Numbered {
  (x, y) = (nearest_line(point.site.x, spacing), nearest_line(point.site.y, spacing))
  crossing = Site { id: point.site.id, x, y }
  is_near = point.homes.all(home => apart(home.place, crossing) <= i128(walk) * walk)
  if is_near { Numbered { ..point, site: crossing } } else { point }
}
