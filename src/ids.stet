// Gives back a shelter's id from its *serial*, which is a number that sorts as the id does.
import ./listing { Listing }

// The serials count from 0 through the sorted shards, and shard k begins with firsts[k].
pub type Ids { shards: List<Listing>, firsts: List<Int> }

pub fn Ids.of(take shards: List<Listing>) -> Ids {
  var firsts: List<Int> = [0]
  for k, shard in shards { firsts.push(firsts[k] + shard.count()) }
  Ids { shards, firsts }
}

pub fn Ids.first_of_shard(self, shard: Int) -> Int { @firsts[shard] }

pub fn Ids.get(self, serial: Int) -> [u8] {
  shard = @firsts.partition_point(first => first <= serial) - 1
  @shards[shard].id(serial - @firsts[shard])
}
