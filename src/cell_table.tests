import random
import ./geometry { max_millimeters }

fn table_of(cells: [Cell]) -> CellTable { CellTable.of(cells.size, i => cells[i]) }

fn random_cells(seed: u32, count: Size, spread: Int) -> List<Cell> {
  var rng = random.new(seed)
  List.filled_by(count, _ => Cell {
    column: rng.between(-spread, spread),
    row: rng.between(-spread, spread),
  })
}

fn sorted_near(table: CellTable, center: Cell) -> List<Int> {
  var numbers: List<Int> = [-1]  // This has to be cleared.
  table.find_near(center, edit numbers)
  numbers.sorted()
}

test "each occupied cell has a number of its own" (seed: u32, count: u8, spread: u8) {
  cells = random_cells(seed, count, spread)
  table = table_of(cells)
  distinct = Set.of(cells)
  expect table.size == distinct.size
  expect distinct.filter_map(cell => table.number_of(cell)).sorted()
    == List.filled_by(table.size, i => i)
  for cell in random_cells(seed +% 1, 20, spread) {
    expect (table.number_of(cell) is not none) == distinct.has(cell)
  }
}

test "it finds exactly the occupied cells in the 5 by 5 square" (seed: u32, count: u8) {
  cells = Set.of(random_cells(seed, count, 12)).keys()
  table = table_of(cells)
  for center in random_cells(seed +% 1, 20, 15) {
    near = cells.filter(cell => {
      (cell.column - center.column).abs() <= 2 and (cell.row - center.row).abs() <= 2
    })

    expect sorted_near(table, center) == near.filter_map(cell => table.number_of(cell)).sorted()
  }
}

test "empty land takes no room" {
  corners = [
    Cell { column: -max_millimeters, row: -max_millimeters },
    Cell { column: max_millimeters, row: max_millimeters },
  ]
  table = table_of(corners)
  expect table.slots.size == initial_slots
  expect corners.all(corner => sorted_near(table, corner).size == 1)
}

test "regular rows of blocks are scattered over the table" {
  step = each(8, 8 * 1024, 8_000_000)
  (across, up) = each((1, 0), (0, 1), (1, 1), (1, -1))
  table = CellTable.of(2000, i => Cell { column: i * step * across, row: i * step * up })
  var extra_probes = 0
  for slot, block in table.slots {
    home = home_slot(table.slots.size, block.column, block.row)
    if block.occupied != 0 { extra_probes += (slot - home).floor_mod(table.slots.size) }
  }

  expect extra_probes < 2000
}
