// Shelters kept a field at a time, so that vector code can work on several at once.
import ./census { PeopleCell }
import ./geometry { Coordinate, Point }
import ./vectors { lanes }

// Serials are in the same order as the shelters' ids.
pub data Shelter { point: Point, serial: Size }

pub type Coordinates = [Coordinate; lanes]
pub type Serials = [Size; lanes]

// Shelter i is in lane i % 8 of item i / 8 of each list. The lanes after the last shelter repeat
// it. `people` has an item for each shelter, or is empty if there's no census.
pub data Batch {
  count: Size = 0,
  xs: List<Coordinates> = [],
  ys: List<Coordinates> = [],
  serials: List<Serials> = [],
  people: List<PeopleCell> = [],
}

// Gives the points consecutive serials.
pub fn Batch.of(points: [Point], first_serial: Size) -> Batch {
  var batch = Batch {}
  batch.resize(points.size)
  for i, point in points { batch.set(i, Shelter { point, serial: first_serial + i }) }
  batch
}

// Every shelter has to be set after this.
pub fn Batch.resize(edit self, count: Size) {
  @count = count
  groups = count.ceil_div(lanes)
  @xs.grow_to(groups, [0; lanes])
  @ys.grow_to(groups, [0; lanes])
  @serials.grow_to(groups, [0; lanes])
  @xs.truncate(groups)
  @ys.truncate(groups)
  @serials.truncate(groups)
}

pub inline fn Batch.set(edit self, i: Size, shelter: Shelter) {
  for k in i % lanes..(if i == @count - 1 { lanes } else { i % lanes + 1 }) {
    @xs[i / lanes][k] = shelter.point.x
    @ys[i / lanes][k] = shelter.point.y
    @serials[i / lanes][k] = shelter.serial
  }
}

pub inline fn Batch.point(self, i: Size) -> Point {
  Point { x: @xs[i / lanes][i % lanes], y: @ys[i / lanes][i % lanes] }
}

pub spec fn Batch.shelter_in(self, item: Int, lane: Int) -> Shelter {
  opaque

  Shelter {
    point: Point { x: @xs.get(item)?.get(lane) else 0, y: @ys.get(item)?.get(lane) else 0 },
    serial: @serials.get(item)?.get(lane) else 0,
  }
}

pub spec fn Batch.shelter(self, i: Int) -> Shelter { @shelter_in(i / lanes, i % lanes) }

pub inline fn Batch.get(self, i: Size) -> Shelter {
  claim result == @shelter(i)

  Shelter { point: @point(i), serial: @serials[i / lanes][i % lanes] }
}
