// What the proof of a counting sort needs. Item i goes in the bucket buckets[i]. Each bucket is
// filled from its end down to its start.

// Where a bucket starts.
pub spec fn start_of(buckets: [Int], bucket: Int) -> Int { buckets.count(each => each < bucket) }

// Where a bucket's filled part starts, once some of the items have been put in.
pub spec fn filled_from(buckets: [Int], bucket: Int, done: Int) -> Int {
  require 0 <= done <= buckets.size

  start_of(buckets, bucket + 1) - buckets[..done].count_of(bucket)
}

pub spec fn position_of(buckets: [Int], i: Int) -> Int {
  require 0 <= i < buckets.size

  filled_from(buckets, buckets[i], i) - 1
}

pub proof fn next_start(buckets: [Int], bucket: Int) {
  claim start_of(buckets, bucket + 1) == start_of(buckets, bucket) + buckets.count_of(bucket)

  if buckets.size > 0 { next_start(buckets[..buckets.size - 1], bucket) }
}

pub proof fn starts_grow(buckets: [Int], a: Int, b: Int) {
  require a <= b
  claim 0 <= start_of(buckets, a) <= start_of(buckets, b) <= buckets.size

  if buckets.size > 0 { starts_grow(buckets[..buckets.size - 1], a, b) }
}

pub proof fn position_is_in_bucket(buckets: [Int], i: Int) {
  require 0 <= i < buckets.size
  claim start_of(buckets, buckets[i]) <= position_of(buckets, i) < start_of(buckets, buckets[i] + 1)
  claim 0 <= position_of(buckets, i) < buckets.size
}

// So no item is written over.
pub proof fn positions_differ(buckets: [Int], i: Int, j: Int) {
  require 0 <= i < j < buckets.size
  claim position_of(buckets, i) != position_of(buckets, j)

  position_is_in_bucket(buckets, i)
  position_is_in_bucket(buckets, j)
  if buckets[i] == buckets[j] {
    prove buckets[..i].count_of(buckets[i]) < buckets[..j].count_of(buckets[i])
  }
}

// Returns the item that goes to a position, so none is left with what it had before.
pub spec fn item_at(buckets: [Int], position: Int) -> Int {
  range_list(0, buckets.size)
      .find_where(i => 0 <= i < buckets.size and position_of(buckets, i) == position)
    else 0
}

pub proof fn every_position_is_filled(buckets: [Int], position: Int) {
  require 0 <= position < buckets.size
  claim 0 <= item_at(buckets, position) < buckets.size
  claim position_of(buckets, item_at(buckets, position)) == position

  positions = range_list(0, buckets.size)
    .map(i => if 0 <= i < buckets.size { position_of(buckets, i) } else { 0 })
  prove every i in 0..buckets.size { 0 <= positions[i] < buckets.size } by {
    position_is_in_bucket(buckets, i)
  }

  prove every j in 0..buckets.size {
    every i in 0..j { positions[i] != positions[j] }
  } by {
    positions_differ(buckets, i, j)
  }

  pigeonhole_in_range(positions, p => p, 0, buckets.size)
}

// A list that has each number that passes a test, and none twice, gives the same count as a range.
pub proof fn counts_agree(items: [Int], end: Int, passes: fn(Int) -> Bool) {
  require end >= 0, items.all_distinct(item => item)
  require every i in 0..end {
    if passes(i) { items.has(i) }
  }

  decreases end
  claim items.count(i => 0 <= i < end and passes(i)) == range_list(0, end).count(passes)

  if end > 0 {
    counts_agree(items, end - 1, passes)
    if items.find(end - 1) is some(at) {
      count_differs_at(
        items,
        at,
        i => 0 <= i < end and passes(i),
        i => 0 <= i < end - 1 and passes(i),
      )
    } else {
      count_same(items, i => 0 <= i < end and passes(i), i => 0 <= i < end - 1 and passes(i))
    }
  }
}
