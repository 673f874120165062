import ./layouts { scattered }

type Spread = Int where 0 <= it <= 30
type SmallRadius = Int where 1 <= it <= 40

fn queries_of(points: [Point]) -> List<Query> {
  List.filled_by(points.size, i => Query { point: points[i], answer_at: i })
}

// The number that's needed is put on each side of one query's own count.
test "counting together gives the same flags as counting one by one" (
  seed: u32,
  spreads: (Spread, Spread),
  radius: SmallRadius,
) {
  points = scattered(seed, 100, spreads.0)
  var others = scattered(seed +% 1, 80, spreads.1)
  counts = points.map(point => others.count(other => are_close(point, other, radius)))
  for needed in [counts[0], counts[0] + 1] {
    var queries = queries_of(points), flags = List.filled(points.size, false)
    mark_crowded(edit queries, edit others, needed, radius, edit flags)
    expect flags == counts.map(count => count >= needed)
  }
}

// Each core has a group of its own, so choosing the wrong one of a tie shows.
test "searching together gives the same cores as searching one by one" (
  seed: u32,
  spreads: (Spread, Spread),
  shift: Spread,
  radius: SmallRadius,
) {
  points = scattered(seed, 100, spreads.0).map(point => Point { ..point, x: point.x + shift })
  sites = scattered(seed +% 1, 80, spreads.1)
  var cores = List.filled_by(80, i => Core { point: sites[i], serial: i * 7 % 80, group: i + 1 })
  expected = points.map(point => {
    if nearest_core(point, cores, radius) is some(core) {
      Place.edge(core.group)
    } else {
      Place.isolated()
    }
  })

  var queries = queries_of(points), places = List.filled(points.size, Place.isolated())
  place_edges(edit queries, edit cores, radius, edit places)
  expect places == expected
}
