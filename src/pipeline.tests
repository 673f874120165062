// Runs points through the piles and the survey, for the tests to use. A point's position in its
// list is its serial.
import random
import ./batch { Batch, Shelter }
import ./dbscan { MinShelters }
import ./geometry { Point, Radius }
import ./model
import ./packing { Origin }
import ./piles { Dealer, Piles }
import ./place { Place }
import ./roster { Placed }
import ./survey { Settlement, Survey }
import ./tiling { Tiling, Width, max_width }

pub fn survey_of(
  points: [Point],
  radius: Radius,
  min_shelters: MinShelters,
  width: Width = max_width,
) -> Survey {
  var dealer = Dealer.new(Tiling.new(radius, 3, width), Origin.among(points, 0))
  dealer.deal(Batch.of(points, 0))
  Survey.of(Piles.of([dealer]), min_shelters, :all)
}

pub fn listed(survey: Survey) -> List<Placed> {
  var all = List<Placed>()
  for range in 0..survey.range_count() { survey.gather(range).each(placed => all.push(placed)) }
  all
}

// Names each settlement by its first member, so that two numberings can be compared.
fn first_members(settlements: [Int?]) -> List<Int?> {
  var first = Map<Int, Int>(), names = List<Int?>()
  for i, settlement in settlements {
    if settlement is some(number) {
      names.push(first.get_or_insert(number, i))
    } else {
      names.push(none)
    }
  }

  names
}

pub fn groups(places: [Place]) -> List<Int?> {
  first_members(places.map(place => if place.is_isolated() { none } else { Int(place.group()) }))
}

// All that a survey says, with the shelters that it lists.
data Findings {
  shelter_count: Size,
  isolated_count: Size,
  settlements: List<Settlement>,
  shelters: List<Placed>,
}

fn findings_of(survey: Survey) -> Findings {
  Findings {
    shelter_count: survey.shelter_count,
    isolated_count: survey.isolated_count,
    settlements: survey.settlements,
    shelters: listed(survey),
  }
}

fn model_findings(points: [Point], radius: Radius, min_shelters: MinShelters) -> Findings {
  sites = List.filled_by(points.size, i => model.Site {
    id: i.zero_pad(6),
    x: points[i].x,
    y: points[i].y,
  })

  verdicts = model.verdicts(sites, radius, min_shelters)
  settlements = model.settlements(sites, verdicts)
  var places = List.filled(points.size, Place.isolated())
  for k, settlement in settlements {
    for i in settlement.members {
      places[i] = if verdicts[i].is_core { Place.core(k + 1) } else { Place.edge(k + 1) }
    }
  }

  Findings {
    shelter_count: points.size,
    isolated_count: verdicts.count(verdict => verdict.settlement is none),
    settlements: settlements.map(found => Settlement {
      size: found.members.size,
      center: Point { x: found.x, y: found.y },
    }),
    shelters: List.filled_by(points.size, i => Placed {
      shelter: Shelter { point: points[i], serial: i },
      place: places[i],
    }),
  }
}

// Deals the shelters in a random order, as three cores might read a shuffled file.
fn shuffled_piles(points: [Point], tiling: Tiling) -> Piles {
  var order = List.filled_by(points.size, i => i), rng = random.new(points.size)
  rng.shuffle(edit order)
  Piles.of(List.filled_by(3, k => {
    serials = order[k * order.size / 3..(k + 1) * order.size / 3]
    var batch = Batch {}, dealer = Dealer.new(tiling, Origin.among(points, 0))
    batch.resize(serials.size)
    for i, serial in serials { batch.set(i, Shelter { point: points[serial], serial }) }
    dealer.deal(batch)
    dealer
  }))
}

// It also tries narrow tiles, so that even a small map has seams. Those are tried again with the
// shelters shuffled, in other piles, and for the summary, which lists only the isolated ones.
pub fn matches_model(
  points: [Point],
  radius: Radius,
  min_shelters: MinShelters,
  width: Width = 6,
) -> Bool {
  expected = model_findings(points, radius, min_shelters)
  isolated = expected.shelters.filter(placed => placed.place.is_isolated())
  shuffled = shuffled_piles(points, Tiling.new(radius, 2, width))
  findings_of(survey_of(points, radius, min_shelters)) == expected
    and findings_of(survey_of(points, radius, min_shelters, width)) == expected
    and findings_of(Survey.of(shuffled, min_shelters, :isolated))
      == Findings { ..expected, shelters: isolated }
}
