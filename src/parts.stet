// Cuts a settlement's dwellings into parts that one water point each can serve.
import parallel
import sorted
import ./bounds { Bounds }
import ./stops { Dwelling, Limits, Stop, people_of }

// The pieces of a part this large are worth a core each.
const large_part = 1 << 16

// Reorders the dwellings, so that the first stop's come first, then the second's, and so on.
pub fn divide(edit part: [Dwelling], limits: Limits, large: Size = large_part) -> List<Stop> {
  require part.size > 0
  claim is_permutation(part, old part) and serve_in_turn(result, part, limits)

  if part.size < large {
    var stops = List<Stop>()
    add_stops(edit part, limits, edit stops)
    return stops
  }

  if Stop.serving(part, limits) is some(stop) { return [stop] }
  bounds = [0, cut(edit part, limits), part.size]
  var pieces =
    parallel.map_parts(edit part, bounds, (_, edit piece) => { divide(edit piece, limits, large) })

  proof pieces_are_served(pieces[0], pieces[1], part[..bounds[1]], part[bounds[1]..], limits)
  pieces[0].take() + pieces[1].take()
}

// Whether the dwellings can be split into runs, with none left over, so that each stop serves one.
spec fn serve_in_turn(stops: [Stop], dwellings: [Dwelling], limits: Limits) -> Bool {
  last = stops.last() else return dwellings.size == 0
  at = dwellings.size - last.shelters
  at >= 0
    and last.serves(dwellings[at..], limits)
    and serve_in_turn(stops[..stops.size - 1], dwellings[..at], limits)
}

proof fn pieces_are_served(
  a: [Stop],
  b: [Stop],
  first: [Dwelling],
  second: [Dwelling],
  limits: Limits,
) {
  require serve_in_turn(a, first, limits), serve_in_turn(b, second, limits)
  claim serve_in_turn(a + b, first + second, limits)

  if b.last() is some(last) {
    pieces_are_served(a, b[..b.size - 1], first, second[..second.size - last.shelters], limits)
  }
}

// A piece has at most two thirds of the people, apart from one shelter's, so this stays shallow.
fn add_stops(edit part: [Dwelling], limits: Limits, edit stops: List<Stop>) {
  require part.size > 0
  claim is_permutation(part, old part)
  claim stops.size >= old stops.size and stops[..old stops.size] == old stops
  claim serve_in_turn(stops[old stops.size..], part, limits)

  if Stop.serving(part, limits) is some(stop) { return stops.push(stop) }
  at = cut(edit part, limits)
  add_stops(edit part[..at], limits, edit stops)
  spec between = stops.size
  add_stops(edit part[at..], limits, edit stops)
  proof pieces_are_served(
    stops[old stops.size..between],
    stops[between..],
    part[..at],
    part[at..],
    limits,
  )
}

// Moves the first piece to the front, and returns its size.
fn cut(edit part: [Dwelling], limits: Limits) -> Size {
  require part.size > 1
  claim is_permutation(part, old part) and 0 < result < part.size

  people = people_of(part)
  points = max(people.ceil_div(limits.capacity), 2)
  share = Share { numerator: i128(people) * (points / 2), denominator: points }
  Bounds { low, high } = Bounds.around(part, dwelling => dwelling.point)
  (at, before) = if high.y - low.y > high.x - low.x {
    select_at_share(edit part, share, one => (one.point.y, one.point.x, one.serial))
  } else {
    select_at_share(edit part, share, one => (one.point.x, one.point.y, one.serial))
  }

  is_earlier = -share.excess(before) <= share.excess(before + part[at].people)
  if at == part.size - 1 or (at > 0 and is_earlier) { at } else { at + 1 }
}

// How many people the first piece should have, as an exact fraction.
type Share { numerator: i128, denominator: Int }

// How far some people are above the share, times its denominator.
fn Share.excess(self, people: Int) -> i128 { i128(people) * @denominator - @numerator }

// Finds the dwelling with which the people reach the share, and orders the part only enough to put
// that one in its place. Returns where it is, and how many people come before it.
inline fn select_at_share(
  edit part: [Dwelling],
  share: Share,
  key: pure fn(Dwelling) -> (Int, Int, Int),
) -> (Size, Size) {
  require part.size > 0
  claim is_permutation(part, old part) and result.0 < part.size

  var start: Size = 0, end = part.size, before: Size = 0
  while end - start > 1 {
    middle = (start + end) / 2
    sorted.select_nth(edit part[start..end], middle - start, (a, b) => key(a) < key(b))
    people = before + people_of(part[start..middle])
    if share.excess(people) >= 0 { end = middle } else { (start, before) = (middle, people) }
  }

  (start, before)
}
