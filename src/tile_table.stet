// A flat hash table that numbers the occupied tiles from 0.
import hint
import ./tiling { Tile }

const initial_slots = 512

// A slot has a tile's number, or is free. At least three quarters are free, so that a search nearly
// always ends at its first.
pub type TileTable { slots: List<Int>, pub readonly tiles: List<Tile> = [] }

const free = -1

pub fn TileTable.new() -> TileTable { TileTable { slots: List.filled(initial_slots, free) } }

// Adds the tile if it's new.
pub inline fn TileTable.number_of(edit self, tile: Tile) -> Int {
  number = @slots[@find_slot(tile)]
  if number != free { number } else { @add(tile) }
}

fn TileTable.add(edit self, tile: Tile) -> Int {
  hint.no_inline()
  number = @tiles.size
  @slots[@find_slot(tile)] = number
  @tiles.push(tile)
  if 4 * @tiles.size > @slots.size {
    @slots = List.filled(4 * @slots.size, free)
    for i in 0..@tiles.size { @slots[@find_slot(@tiles[i])] = i }
  }

  number
}

// Returns the slot that holds the tile, or else the free one where it belongs.
inline fn TileTable.find_slot(self, tile: Tile) -> Int {
  var slot = home_slot(@slots.size, tile)
  while @slots[slot] != free and @tiles[@slots[slot]] != tile {
    slot = (slot + 1) & (@slots.size - 1)
  }

  slot
}

// Camps are often laid out in rows, and the tiles of one pile have similar hashes, so this has to
// scatter regular patterns. The factor is 2^64 over the golden ratio.
inline fn home_slot(slot_count: Size, tile: Tile) -> Int {
  require slot_count > 0

  (hash, factor) = (tile.hash(), u64(0x9e37_79b9_7f4a_7c15))
  Int((((hash ^ (hash >> 32)) *% factor) >> 1).mul_high(2 * u64(slot_count)))
}
