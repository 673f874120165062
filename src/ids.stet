// Gives back a shelter's id from its *serial*, which is a number that sorts as the id does.
import ./listing { Listing }
import ./numbering { Numbering }

// A numbered id's serial is its number.
pub type Ids = numbered(Numbering) | listed(SortedIds)

pub fn Ids.get(self, serial: Size) -> Text {
  match self {
    :numbered(numbering) => numbering.id(serial)
    :listed(sorted) => sorted.get(serial).utf8_lossy()
  }
}

// The serials count from 0 through the sorted shards, and shard k begins with firsts[k].
pub type SortedIds { shards: List<Listing>, pub readonly firsts: List<Int> }

pub fn SortedIds.of(take shards: List<Listing>) -> SortedIds {
  var firsts: List<Int> = [0]
  for k, shard in shards { firsts.push(firsts[k] + shard.count()) }
  SortedIds { shards, firsts }
}

pub fn SortedIds.get(self, serial: Int) -> [u8] {
  shard = @firsts.partition_point(first => first <= serial) - 1
  @shards[shard].id(serial - @firsts[shard])
}
