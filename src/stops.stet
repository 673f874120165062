// A stop is a site where water is delivered, and the dwellings that walk to it.
import ./census { People }
import ./geometry { Point, Radius, are_close, squared_distance }
import ./survey { mean }

pub type Capacity = Int where 1 <= it <= 1_000_000_000

// Both are inclusive, and the walk is in millimeters.
pub data Limits { walk: Radius, capacity: Capacity }

// A shelter and its people.
pub data Dwelling { point: Point, serial: Size, people: People }

// `site` is a serial, and `point` is its position until the stop is moved. The longest walk is to
// that point, and is rounded up to a millimeter.
pub type Stop {
  pub readonly site: Size,
  pub readonly point: Point,
  pub readonly shelters: Size,
  pub readonly people: Size,
  pub readonly longest_walk: Size,
}

// A stop that serves a settlement, whose number it has.
pub data WaterPoint { settlement: Size, stop: Stop }

// Whether it counts just these dwellings, and is within the limits for them.
pub spec fn Stop.serves(self, dwellings: [Dwelling], limits: Limits) -> Bool {
  @shelters == dwellings.size
    and @people == dwellings.sum(dwelling => Int(dwelling.people))
    and (@shelters == 1 or @people <= limits.capacity)
    and @longest_walk <= limits.walk
    and (every dwelling in dwellings { is_within(dwelling.point, @point, @longest_walk) })
    and any dwelling in dwellings { dwelling.serial == @site and dwelling.point == @point }
}

pub spec fn is_within(a: Point, b: Point, length: Int) -> Bool {
  (a.x - b.x) * (a.x - b.x) + (a.y - b.y) * (a.y - b.y) <= length * length
}

pub fn Stop.alone(dwelling: Dwelling) -> Stop {
  Dwelling { point, serial, people } = dwelling
  Stop { site: serial, point, shelters: 1, people, longest_walk: 0 }
}

// Returns none if the part has to be cut.
pub fn Stop.serving(part: [Dwelling], limits: Limits) -> Stop? {
  require part.size > 0
  claim if result is some(stop) { stop.serves(part, limits) }

  // No part is cut without need.
  claim if result is none {
    part.size > 1
      and (people_of(part) > limits.capacity or any dwelling in part {
        not is_within(dwelling.point, site_of(part).point, limits.walk)
      })
  }

  if part.size == 1 { return Stop.alone(part[0]) }
  people = people_of(part)
  if people > limits.capacity { return none }
  site = site_of(part)
  var farthest: i128 = 0
  for i, dwelling in part {
    invariant 0 <= farthest <= limits.walk * limits.walk
    invariant every earlier in part[..i] { squared_distance(earlier.point, site.point) <= farthest }

    if not are_close(dwelling.point, site.point, limits.walk) { return none }
    farthest = max(farthest, squared_distance(dwelling.point, site.point))
  }

  Stop {
    site: site.serial,
    point: site.point,
    shelters: part.size,
    people,
    longest_walk: root_rounded_up(farthest),
  }
}

// The site doesn't move.
pub fn Stop.admit(edit self, dwelling: Dwelling, limits: Limits) {
  require @people + dwelling.people <= limits.capacity
  require are_close(dwelling.point, @point, limits.walk)
  claim @site == old @site and @point == old @point
  claim every earlier: List<Dwelling> {
    if (old self).serves(earlier, limits) { @serves(earlier + [dwelling], limits) }
  }

  @shelters += 1
  @people += dwelling.people
  @longest_walk = max(@longest_walk, root_rounded_up(squared_distance(dwelling.point, @point)))
}

// `farthest` is the square of the longest walk to the new point. If that's too long, it stays put.
pub fn Stop.move_if_within(edit self, point: Point, farthest: i128, walk: Radius) {
  longest = root_rounded_up(farthest)
  if longest <= walk { (@point, @longest_walk) = (point, longest) }
}

pub fn people_of(dwellings: [Dwelling]) -> Size { dwellings.sum(dwelling => Int(dwelling.people)) }

fn site_of(part: [Dwelling]) -> Dwelling {
  require part.size > 0

  center = Point {
    x: mean(part.sum(dwelling => i128(dwelling.point.x)), part.size),
    y: mean(part.sum(dwelling => i128(dwelling.point.y)), part.size),
  }

  part.min_by(dwelling => (squared_distance(dwelling.point, center), dwelling.serial))
    else panic("a part isn't empty")
}

// A float only gives the first guess.
fn root_rounded_up(square: i128) -> Size {
  require square >= 0
  claim square <= result * result and (result == 0 or (result - 1) * (result - 1) < square)

  var root: Size = F64(square).sqrt().to_int() else panic("a distance on the map fits")
  while i128(root) * root < square { root += 1 }
  while root > 0 and i128(root - 1) * (root - 1) >= square { root -= 1 }
  root
}
