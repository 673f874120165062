import graph { UnionFind }

test "the groups are the sets of the library's union-find" (pairs: List<(u8, u8)>) {
  var sets = Labels.new(), plain = UnionFind.new(), places = List<Place>()
  _ = sets.add(proof_only(0))
  sets.clear()
  for label in 1..=20 { expect sets.add(proof_only(0)) == label }
  for (a, b) in pairs.first_items(20) {
    _ = plain.union(a % 20 + 1, b % 20 + 1)
    expect sets.join(a % 20 + 1, b % 20 + 1) == plain.find(a % 20 + 1)
  }

  count = sets.number_sets(1, edit places)
  roots = Set.of(plain.labels(21)).keys()
  expect count == roots.size - 1 and places[0].is_isolated()
  for label in 1..=20 {
    expect places[label].is_core() and roots[places[label].group()] == plain.find(label)
  }
}
