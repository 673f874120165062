// Runs points through the piles and the survey, for the tests to use. A point's position in its
// list is its serial.
import ./batch { Batch }
import ./dbscan { MinShelters }
import ./geometry { Point, Radius }
import ./model
import ./packing { Origin }
import ./piles { Dealer, Piles }
import ./place { Place }
import ./roster { Placed }
import ./survey { Survey }
import ./tiling { Tiling, Width, max_width }

pub fn survey_of(
  points: [Point],
  radius: Radius,
  min_shelters: MinShelters,
  width: Width = max_width,
) -> Survey {
  var dealer = Dealer.new(Tiling.new(radius, 3, width), Origin.among(points, 0))
  dealer.deal(Batch.of(points, 0))
  Survey.of(Piles.of([dealer]), min_shelters, :all)
}

pub fn listed(survey: Survey) -> List<Placed> {
  var all = List<Placed>()
  for range in 0..survey.range_count() { survey.gather(range).each(placed => all.push(placed)) }
  all
}

// Names each settlement by its first member, so that two numberings can be compared.
fn first_members(settlements: [Int?]) -> List<Int?> {
  var first = Map<Int, Int>(), names = List<Int?>()
  for i, settlement in settlements {
    if settlement is some(number) {
      names.push(first.get_or_insert(number, i))
    } else {
      names.push(none)
    }
  }

  names
}

pub fn groups(places: [Place]) -> List<Int?> {
  first_members(places.map(place => if place.is_isolated() { none } else { Int(place.group()) }))
}

// It also tries narrow tiles, so that even a small map has seams.
pub fn matches_model(
  points: [Point],
  radius: Radius,
  min_shelters: MinShelters,
  width: Width = 6,
) -> Bool {
  sites = List.filled_by(points.size, i => model.Site {
    id: i.zero_pad(6),
    x: points[i].x,
    y: points[i].y,
  })

  expected = model.verdicts(sites, radius, min_shelters)
  [max_width, width].all(tried => {
    places = listed(survey_of(points, radius, min_shelters, tried)).map(placed => placed.place)
    places.map(place => place.is_core()) == expected.map(verdict => verdict.is_core)
      and groups(places) == first_members(expected.map(verdict => verdict.settlement))
  })
}
