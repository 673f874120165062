// A flat hash table that numbers the occupied cells from 0.
//
// Each slot covers a block of 8 by 8 cells, with a bit for each one that's occupied. A block's
// cells are numbered in the order of their bits. So finding the 25 cells around a point takes at
// most four lookups, and an empty cell costs nothing to pass over.
import ./geometry { Cell, reach }

const initial_slots = 16
const prefetch_distance = 16

// The cell at a row and a column of the block is bit 8 * row + column. A free slot has no bits set.
type Block { column: Int = 0, row: Int = 0, occupied: u64 = 0, first_number: Int = 0 }

// At least a quarter of the slots are free, so a search always ends.
pub type CellTable { slots: List<Block>, pub readonly size: Int }

// Builds the table of cell_at(0) to cell_at(count - 1), which may have repeats.
pub fn CellTable.of(count: Size, cell_at: fn(Int) -> Cell) -> CellTable {
  var slots = List.filled(initial_slots, Block {}), used = 0
  for i in 0..count {
    // A large table isn't in the cache, so start fetching a later cell's slot now.
    if i + prefetch_distance < count {
      later = cell_at(i + prefetch_distance)
      slots.prefetch(home_slot(slots.size, later.column >> 3, later.row >> 3))
    }

    cell = cell_at(i)
    (column, row) = (cell.column >> 3, cell.row >> 3)
    slot = find_slot(slots, column, row)
    used += Int(slots[slot].occupied == 0)
    slots[slot] = Block { column, row, occupied: slots[slot].occupied | bit_of(cell) }
    if 4 * used > 3 * slots.size { slots = doubled(slots) }
  }

  var size = 0
  for edit block in slots {
    block.first_number = size
    size += block.occupied.count_ones()
  }

  CellTable { slots, size }
}

pub inline fn CellTable.number_of(self, cell: Cell) -> Int? {
  block = @slots[find_slot(@slots, cell.column >> 3, cell.row >> 3)]
  bit = bit_of(cell)
  if block.occupied & bit == 0 { none } else { block.number_at(bit) }
}

// Sets `numbers` to those of the occupied cells within reach of `center`, including that one.
pub fn CellTable.find_near(self, center: Cell, edit numbers: List<Int>) {
  numbers.clear()
  for row in (center.row - reach) >> 3..=(center.row + reach) >> 3 {
    for column in (center.column - reach) >> 3..=(center.column + reach) >> 3 {
      block = @slots[find_slot(@slots, column, row)]
      var bits = block.occupied & window(center.column - 8 * column, center.row - 8 * row)
      while bits != 0 {
        numbers.push(block.number_at(u64(1) << bits.trailing_zeros()))
        bits &= bits - 1
      }
    }
  }
}

// Starts fetching the slots that `find_near` will read for this cell.
pub inline fn CellTable.prefetch_near(self, center: Cell) {
  for row in [center.row - reach, center.row + reach] {
    for column in [center.column - reach, center.column + reach] {
      @slots.prefetch(home_slot(@slots.size, column >> 3, row >> 3))
    }
  }
}

// A column or a row, counted from a block's corner, that's within reach of the block.
type Offset = Int where -reach <= it < 8 + reach

// Returns the bits of the block's cells that are within reach of this one.
inline fn window(column: Offset, row: Offset) -> u64 {
  claim every bit in 0..64 {
    ((result >> bit) & 1 == 1)
      == (column - reach <= bit % 8 <= column + reach and row - reach <= bit / 8 <= row + reach)
  } by bits

  columns = ((u64(0b11111) << (column + 2)) >> 4) & 0xff
  rows = (~u64(0) <<% (8 * max(row - reach, 0))) & (~u64(0) >> (8 * max(7 - row - reach, 0)))
  (columns * 0x0101_0101_0101_0101) & rows
}

inline fn bit_of(cell: Cell) -> u64 { u64(1) << (8 * (cell.row & 7) + (cell.column & 7)) }

inline fn Block.number_at(self, bit: u64) -> Int {
  @first_number + (@occupied & (bit - 1)).count_ones()
}

fn doubled(slots: [Block]) -> List<Block> {
  var larger = List.filled(2 * slots.size, Block {})
  for block in slots {
    if block.occupied != 0 { larger[find_slot(larger, block.column, block.row)] = block }
  }

  larger
}

// Returns the slot that holds the block, or else the free one where it belongs.
inline fn find_slot(slots: [Block], column: Int, row: Int) -> Int {
  var slot = home_slot(slots.size, column, row)
  while slots[slot].occupied != 0 and (slots[slot].column != column or slots[slot].row != row) {
    slot = (slot + 1) & (slots.size - 1)
  }

  slot
}

// Camps are often laid out in rows, so the hash has to scatter regular patterns. Using its low bits
// keeps `doubled` writing in two runs, and not at random.
inline fn home_slot(slot_count: Size, column: Int, row: Int) -> Int {
  require slot_count > 0

  Int(mix(mix(u64.wrap(column)) +% u64.wrap(row)) & u64(slot_count - 1))
}

// The factor is 2^64 over the golden ratio.
inline fn mix(n: u64) -> u64 {
  factor = u64(0x9e37_79b9_7f4a_7c15)
  (n *% factor) ^ n.mul_high(factor)
}
