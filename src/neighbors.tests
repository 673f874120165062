import ./layouts { scattered }

type Spread = Int where 0 <= it <= 30
type SmallRadius = Int where 1 <= it <= 40

fn queries_of(points: [Point]) -> List<Query> {
  List.filled_by(points.size, i => Query { point: points[i], answer_at: i })
}

// The number that's needed is put on each side of one query's own count.
test "counting together gives the same flags as counting one by one" (
  seed: u32,
  spreads: (Spread, Spread),
  radius: SmallRadius,
) {
  points = scattered(seed, 100, spreads.0)
  var others = scattered(seed +% 1, 80, spreads.1)
  counts = points.map(point => others.count(other => are_close(point, other, radius)))
  for needed in [counts[0], counts[0] + 1] {
    var queries = queries_of(points), flags = List.filled(points.size, false)
    mark_crowded(edit queries, edit others, needed, radius, edit flags)
    expect flags == counts.map(count => count >= needed)
  }
}
