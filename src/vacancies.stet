// Finds the nearest water point that has room for a dwelling, in a k-d tree whose nodes each have
// eight branches. A branch knows the most room that's left in it, so a search passes over a region
// that's full, however long the walk is.
import parallel
import sorted
import ./bounds { Bounds }
import ./geometry { Coordinate, Point, Radius, max_millimeters }
import ./vectors { Lane, lanes }

// A water point, and how many more people it can take.
pub data Vacancy { point: Point, number: Size, room: Size }

// The box around the points that have any room, their least number and their most room. At the
// bottom of the tree, it's just one point.
type Branch { box: Bounds, number: Int, room: Size }

// Its box is inside out, so it adds nothing to another.
const no_branch = Branch {
  box: Bounds {
    low: Point { x: max_millimeters, y: max_millimeters },
    high: Point { x: -max_millimeters, y: -max_millimeters },
  },
  number: Int.max_value(),
  room: 0,
}

fn Branch.of(vacancy: Vacancy) -> Branch {
  Vacancy { point, number, room } = vacancy
  if room == 0 {
    no_branch
  } else {
    Branch { box: Bounds { low: point, high: point }, number, room }
  }
}

// Eight branches, kept a field at a time for vector code.
type Node {
  rooms: [Size; lanes] = [0; lanes],
  low_xs: [Coordinate; lanes] = [0; lanes],
  low_ys: [Coordinate; lanes] = [0; lanes],
  high_xs: [Coordinate; lanes] = [0; lanes],
  high_ys: [Coordinate; lanes] = [0; lanes],
  numbers: [Int; lanes] = [0; lanes],
}

inline fn Node.get(self, k: Lane) -> Branch {
  low = Point { x: @low_xs[k], y: @low_ys[k] }
  high = Point { x: @high_xs[k], y: @high_ys[k] }
  Branch { box: Bounds { low, high }, number: @numbers[k], room: @rooms[k] }
}

inline fn Node.set(edit self, k: Lane, branch: Branch) {
  (@low_xs[k], @low_ys[k]) = (branch.box.low.x, branch.box.low.y)
  (@high_xs[k], @high_ys[k]) = (branch.box.high.x, branch.box.high.y)
  (@numbers[k], @rooms[k]) = (branch.number, branch.room)
}

inline fn Node.whole(self) -> Branch {
  Branch {
    box: Bounds {
      low: Point { x: least(k => @low_xs[k]), y: least(k => @low_ys[k]) },
      high: Point { x: greatest(k => @high_xs[k]), y: greatest(k => @high_ys[k]) },
    },
    number: least(k => @numbers[k]),
    room: greatest(k => @rooms[k]),
  }
}

inline fn least(value_in: pure fn(Lane) -> Int) -> Int {
  var found = value_in(0)
  for k in 0..lanes { found = min(found, value_in(k)) }
  found
}

inline fn greatest(value_in: pure fn(Lane) -> Int) -> Int {
  var found = value_in(0)
  for k in 0..lanes { found = max(found, value_in(k)) }
  found
}

// Branch i of a level is in lane i % 8 of its node i / 8, and is the whole of node i of the level
// below. Level 0 has the points, and a point's *slot* is its i. The last level has only the root.
pub type Vacancies { levels: List<List<Node>> }

pub fn Vacancies.of(take unordered: List<Vacancy>) -> Vacancies {
  var items = unordered, half = lanes / 2
  while 2 * half < items.size { half *= 2 }
  while half >= lanes {
    items.parallel_chunks(2 * half, (_, edit chunk) => split(edit chunk, half))
    half /= 2
  }

  var levels: List<List<Node>> = [level_of(items.size, i => Branch.of(items[i]))]
  while levels.last() is some(below) and below.size > 1 {
    levels.push(level_of(below.size, i => below[i].whole()))
  }

  Vacancies { levels }
}

inline fn level_of(count: Size, branch: pure fn(Int) -> Branch) -> List<Node> {
  parallel.filled_by(max(count.ceil_div(lanes), 1), n => {
    var node = Node {}
    for k in 0..lanes {
      node.set(k, if lanes * n + k < count { branch(lanes * n + k) } else { no_branch })
    }

    node
  })
}

// Points in one place are kept in order of number, so that a tie among them is settled at once.
fn split(edit items: [Vacancy], at: Size) {
  if at >= items.size { return }
  Bounds { low, high } = Bounds.around(items, vacancy => vacancy.point)
  if high.y - low.y > high.x - low.x {
    sorted.select_nth(edit items, at, (a, b) => {
      (a.point.y, a.point.x, a.number) < (b.point.y, b.point.x, b.number)
    })
  } else {
    sorted.select_nth(edit items, at, (a, b) => {
      (a.point.x, a.point.y, a.number) < (b.point.x, b.point.y, b.number)
    })
  }
}

// An *estimate* of a squared distance is the bits of a float, which sort as the float does.
// Rounding moves it by a few, and a lane in its lowest bits by up to seven. So two that are more
// than this apart are in the right order, and any others are measured exactly.
const slack = 64

inline fn estimate_of(square: F64) -> Int { Int.wrap(square.bits()) }

// `square`, its estimate and `number` are what a point has to beat.
type Search {
  from: Point,
  people: Int,
  square: i128,
  estimate: Int,
  number: Int,
  slot: Size? = none,
}

// Returns the slot of the nearest point within the walk that has room for all the people. A tie
// goes to the lower number.
pub fn Vacancies.nearest(self, from: Point, people: Int, walk: Radius) -> Size? {
  require people > 0

  var search = Search {
    from,
    people,
    square: i128(walk) * walk,
    estimate: estimate_of(F64(walk) * F64(walk)),
    number: Int.max_value(),
  }

  @visit(@levels.size - 1, 0, edit search)
  search.slot
}

// Tries a node's branches from the nearest.
simd fn Vacancies.visit(self, level: Size, n: Size, edit search: Search) {
  node = @levels[level][n]
  (from, people) = (search.from, search.people)
  var estimates = [0; lanes]
  for k in 0..lanes {
    dx = F64(max(max(node.low_xs[k] - from.x, from.x - node.high_xs[k]), 0))
    dy = F64(max(max(node.low_ys[k] - from.y, from.y - node.high_ys[k]), 0))
    estimate = (estimate_of(dx * dx + dy * dy) & -lanes) | k
    estimates[k] = if node.rooms[k] >= people { estimate } else { Int.max_value() }
  }

  loop {
    estimate = least(k => estimates[k])
    if estimate > search.estimate + slack { return }
    for k in 0..lanes {
      estimates[k] = if estimates[k] == estimate { Int.max_value() } else { estimates[k] }
    }

    lane = estimate & (lanes - 1)
    if level == 0 or estimate >= search.estimate - slack {
      Branch { box, number, .. } = node.get(lane)
      square = box.least_square(from)
      if (square, number) >= (search.square, search.number) { continue }
      if level == 0 {
        search = Search { ..search, square, estimate, number, slot: lanes * n + lane }
        continue
      }
    }

    @visit(level - 1, lanes * n + lane, edit search)
  }
}

pub fn Vacancies.room_in(self, slot: Size) -> Size { @levels[0][slot / lanes].rooms[slot % lanes] }

// Takes some of a point's room, and returns its number.
pub simd fn Vacancies.fill(edit self, slot: Size, people: Size) -> Size {
  Branch { box, number, room } = @levels[0][slot / lanes].get(slot % lanes)
  var branch = Branch.of(Vacancy { point: box.low, number, room: room - people }), i = slot
  for edit level in @levels {
    edit node = level[i / lanes]
    if node.get(i % lanes) == branch { break }
    node.set(i % lanes, branch)
    (branch, i) = (node.whole(), i / lanes)
  }

  number
}
