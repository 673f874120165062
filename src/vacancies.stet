// Finds the nearest water point that has room for a household, in a k-d tree. Each node knows the
// most room that's left below it, so a search passes over a region that's full, however long the
// walk is.
import sorted
import ./bounds { Bounds }
import ./geometry { Point, Radius, squared_distance }

const leaf_size = 8

// A water point, and how many more people it can take.
pub data Vacancy { point: Point, number: Size, room: Size }

// The box around some vacancies, their least number and their most room. An empty one has no room.
type Node {
  box: Bounds = Bounds { low: Point { x: 0, y: 0 }, high: Point { x: 0, y: 0 } },
  number: Size = 0,
  room: Size = 0,
}

fn Node.of_leaf(leaf: [Vacancy]) -> Node {
  Node {
    box: Bounds.around(leaf, vacancy => vacancy.point),
    number: leaf.min_by(vacancy => vacancy.number)?.number else panic("it isn't empty"),
    room: most_room(leaf),
  }
}

fn Node.above(left: Node, right: Node) -> Node {
  if right.room == 0 { return left }
  if left.room == 0 { return right }
  Node {
    box: Bounds.around(
      [left.box.low, left.box.high, right.box.low, right.box.high],
      point => point,
    ),
    number: min(left.number, right.number),
    room: max(left.room, right.room),
  }
}

fn most_room(leaf: [Vacancy]) -> Size {
  leaf.max_by(vacancy => vacancy.room)?.room else panic("it isn't empty")
}

// The root is node 1, and the children of node n are 2n and 2n + 1. The second half of the nodes
// are the leaves, which have the items in order.
pub type Vacancies { items: List<Vacancy>, nodes: List<Node> }

pub fn Vacancies.of(take unordered: List<Vacancy>) -> Vacancies {
  var items = unordered, leaf_count = 1
  while leaf_count * leaf_size < items.size { leaf_count *= 2 }
  var half = leaf_count * leaf_size / 2
  while half >= leaf_size {
    items.parallel_chunks(2 * half, (_, edit chunk) => split(edit chunk, half))
    half /= 2
  }

  var nodes = List.filled(2 * leaf_count, Node {})
  nodes[leaf_count..leaf_count + items.size.ceil_div(leaf_size)].parallel_each(
    (leaf, edit node) => { node = Node.of_leaf(items.chunk_up_to(leaf, leaf_size)) }
  )

  for n in reverse 1..leaf_count { nodes[n] = Node.above(nodes[2 * n], nodes[2 * n + 1]) }
  Vacancies { items, nodes }
}

// Points in one place are kept in order of number, so that a tie among them is settled at once.
fn split(edit items: [Vacancy], at: Size) {
  if at >= items.size { return }
  Bounds { low, high } = Bounds.around(items, vacancy => vacancy.point)
  if high.y - low.y > high.x - low.x {
    sorted.select_nth(
      edit items,
      at,
      (a, b) => (a.point.y, a.point.x, a.number) < (b.point.y, b.point.x, b.number),
    )
  } else {
    sorted.select_nth(
      edit items,
      at,
      (a, b) => (a.point.x, a.point.y, a.number) < (b.point.x, b.point.y, b.number),
    )
  }
}

// `square` and `number` are the squared distance and the number to beat.
type Search { from: Point, people: Int, square: i128, number: Int, slot: Size? = none }

inline fn Search.is_beaten_by(self, square: i128, number: Int) -> Bool {
  square < @square or (square == @square and number < @number)
}

// Returns the *slot* of the nearest vacancy within the walk that has room for all the people. A tie
// goes to the lower number.
pub fn Vacancies.nearest(self, from: Point, people: Int, walk: Radius) -> Size? {
  require people > 0

  var search = Search { from, people, square: i128(walk) * walk, number: Int.max_value() }
  @visit(1, @nodes[1].box.least_square(from), edit search)
  search.slot
}

fn Vacancies.visit(self, n: Size, least_square: i128, edit search: Search) {
  if @nodes[n].room < search.people or not search.is_beaten_by(least_square, @nodes[n].number) {
    return
  }

  leaf = n - @nodes.size / 2
  if leaf >= 0 {
    for i, vacancy in @items.chunk_up_to(leaf, leaf_size) {
      square = squared_distance(vacancy.point, search.from)
      if vacancy.room >= search.people and search.is_beaten_by(square, vacancy.number) {
        search = Search { ..search, square, number: vacancy.number, slot: leaf * leaf_size + i }
      }
    }

    return
  }

  // A search mostly waits for memory, so it asks for the level after the next.
  if 4 * n < @nodes.size {
    for k in 0..4 { @nodes.prefetch(4 * n + k) }
  } else {
    for k in 0..2 * leaf_size by 2 { @items.prefetch((2 * n - @nodes.size / 2) * leaf_size + k) }
  }

  left = @nodes[2 * n].box.least_square(search.from)
  right = @nodes[2 * n + 1].box.least_square(search.from)
  if left <= right {
    @visit(2 * n, left, edit search)
    @visit(2 * n + 1, right, edit search)
  } else {
    @visit(2 * n + 1, right, edit search)
    @visit(2 * n, left, edit search)
  }
}

pub fn Vacancies.get(self, slot: Size) -> Vacancy { @items[slot] }

pub fn Vacancies.fill(edit self, slot: Size, people: Size) {
  @items[slot].room -= people
  var n = @nodes.size / 2 + slot / leaf_size
  var room = most_room(@items.chunk_up_to(slot / leaf_size, leaf_size))
  while n > 0 and @nodes[n].room != room {
    @nodes[n].room = room
    room = max(room, @nodes[n ^ 1].room)
    n /= 2
  }
}
