// Each id has a point and people of its own, so one that's parted from its id shows.
fn listings_of(ids: [Text], per_listing: Size) -> List<Listing> {
  require per_listing > 0

  var listings: List<Listing> = [Listing {}]
  for i, id in ids {
    if i % per_listing == 0 { listings.push(Listing {}) }
    listings[listings.size - 1].add(id, Point { x: i, y: 0 })
    listings[listings.size - 1].people.push(PeopleCell(i))
  }

  listings
}

fn rows_of(listings: [Listing]) -> List<(List<u8>, Point, PeopleCell)> {
  listings.flat_map(listing => {
    List.filled_by(listing.count(), i => (copy listing.id(i), listing.points[i], listing.people[i]))
  })
}

test "the shards have the rows in the order of a plain sort" (ids: List<Text>, shard_size: u8) {
  listings = listings_of(Set.of(ids).keys(), each(1, 5))
  expect rows_of(sort(listings, shard_size % 8 + 1))
    == rows_of(listings).sorted_by(row => row.0[..])
}

test "the least repeated id is reported, whichever shard it's in" {
  ids = List.filled_by(100, i => "{i}") + ["9", "50", "7"]
  expect sort(listings_of(ids, 3), each(1, 10, 1000)) fails RepeatedId { id: "50" }
}
