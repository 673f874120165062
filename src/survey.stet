// Measures the settlements, and puts them in order.
import parallel
import ./dbscan { Place }
import ./geometry { Coordinate, Point }

// The center is the mean of the shelters' positions.
pub data Settlement { size: Int, center: Point }

// The largest settlement is first. Each place's number is a position in `settlements`.
pub data Survey { settlements: List<Settlement>, places: List<Place> }

type Totals { label: Size, size: Int = 0, x: i128 = 0, y: i128 = 0 }

// Settlements of the same size are in the order of their first shelters.
pub fn Survey.of(points: [Point], take places: List<Place>) -> Survey {
  require places.size == points.size

  var totals = List<Totals>(), position_of_label = List.filled(points.size, -1)
  for shelter, place in places {
    label = place.settlement() else continue
    if position_of_label[label] < 0 {
      position_of_label[label] = totals.size
      totals.push(Totals { label })
    }

    edit total = totals[position_of_label[label]]
    total.size += 1
    total.x += points[shelter].x
    total.y += points[shelter].y
  }

  totals.sort_by_int(total => -total.size)
  for position, total in totals { position_of_label[total.label] = position }
  places.parallel_each((_, edit place) => {
    place = match place {
      :core(label) => :core(position_of_label[label])
      :edge(label) => :edge(position_of_label[label])
      :isolated => :isolated
    }
  })

  settlements = parallel.map(totals, total => Settlement {
    size: total.size,
    center: Point { x: mean(total.x, total.size), y: mean(total.y, total.size) },
  })

  Survey { settlements, places }
}

pub fn Survey.isolated_count(self) -> Int { @places.count(place => place is :isolated) }

// Rounds to the nearest millimeter, and a half upward, so moving a camp moves its center equally.
fn mean(sum: i128, count: Int) -> Coordinate {
  require count > 0
  claim -count < 2 * (result * count - sum) <= count

  Int((2 * sum + count).floor_div(2 * i128(count)))
}
