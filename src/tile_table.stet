// A flat hash table that numbers the occupied tiles from 0.
import ./tiling { Tile }

const initial_slots = 512

// A free slot has a column that no tile has.
type Slot { column: Int = -1, row: Int = 0, number: Size = 0 }

inline fn Slot.has(self, tile: Tile) -> Bool { @column == tile.column and @row == tile.row }

// At least three quarters of the slots are free, so that a search nearly always ends at its first.
pub type TileTable { slots: List<Slot>, pub readonly tiles: List<Tile> = [] }

pub fn TileTable.new() -> TileTable { TileTable { slots: List.filled(initial_slots, Slot {}) } }

// Adds the tile if it's new. The caller works out `hash_of(tile)`, for several tiles at once.
pub inline fn TileTable.number_of(edit self, tile: Tile, hash: u64) -> Size {
  slot = @slots[Int(hash >> 8) & (@slots.size - 1)]
  if slot.has(tile) { slot.number } else { @search(tile) }
}

fn TileTable.search(edit self, tile: Tile) -> Size {
  slot = @find_slot(tile)
  if @slots[slot].has(tile) { return @slots[slot].number }
  number = @tiles.size
  @slots[slot] = Slot { column: tile.column, row: tile.row, number }
  @tiles.push(tile)
  if 4 * @tiles.size > @slots.size {
    for kept in replace(edit @slots, List.filled(4 * @slots.size, Slot {})) {
      if kept.column >= 0 { @slots[@find_slot(@tiles[kept.number])] = kept }
    }
  }

  number
}

// Returns the slot that holds the tile, or else the free one where it belongs.
fn TileTable.find_slot(self, tile: Tile) -> Int {
  var slot = Int(hash_of(tile) >> 8) & (@slots.size - 1)
  while @slots[slot].column >= 0 and not @slots[slot].has(tile) {
    slot = (slot + 1) & (@slots.size - 1)
  }

  slot
}

// Camps are often laid out in rows, and the tiles of one pile follow a pattern, so this has to
// scatter regular ones.
pub inline fn hash_of(tile: Tile) -> u64 {
  mixed = (u64(tile.column) *% 0x9e37_79b9_7f4a_7c15) +% (u64(tile.row) *% 0xc13f_a9a9_02a6_328f)
  product = (mixed ^ (mixed >> 29)) *% 0x91e1_0da5_c79e_7b1d
  product ^ (product >> 32)
}
