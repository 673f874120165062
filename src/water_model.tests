// The plan of water points as its rules word it, by sorting and by trying every choice. It calls
// none of the program's code.
import ./model { Site, apart, center }

pub data Home { place: Site, people: Int }

pub data Served { site: Site, homes: List<Home> }

pub fn people_in(homes: [Home]) -> Int { homes.sum(home => home.people) }

fn span(values: [Int]) -> Int { values.sorted()[values.size - 1] - values.sorted()[0] }

// Returns the points of one part, whose homes all have people.
pub fn points_for(part: [Home], walk: Int, capacity: Int) -> List<Served> {
  (xs, ys) = (part.map(home => home.place.x), part.map(home => home.place.y))
  middle = Site { id: "", x: center(xs), y: center(ys) }
  site = part.sorted_by(home => (apart(home.place, middle), home.place.id[..]))[0].place
  is_near = part.all(home => apart(home.place, site) <= i128(walk) * walk)
  if part.size == 1 or (people_in(part) <= capacity and is_near) {
    return [Served { site, homes: part }]
  }

  order = if span(ys) > span(xs) {
    part.sorted_by(home => (home.place.y, home.place.x, home.place.id[..]))
  } else {
    part.sorted_by(home => (home.place.x, home.place.y, home.place.id[..]))
  }

  n = max((people_in(part) + capacity - 1) / capacity, 2)
  misses = List.filled_by(part.size - 1, i => {
    ((people_in(order[..i + 1]) * n - people_in(part) * (n / 2)).abs(), i + 1)
  })

  (_, at) = misses.sorted()[0]
  points_for(order[..at], walk, capacity) + points_for(order[at..], walk, capacity)
}
