// The people of every shelter. A blank cell stays blank until it's looked up.
import ./census { Census, HouseholdSize, People, PeopleCell, blank_cell }
import ./ids { BySerial }
import ./mistakes { Problem }

pub inline fn read_cell(cell: [u8], census: Census) -> PeopleCell {
  digits = cell.trim()
  if digits.is_empty() {
    if census.household is none { fail Problem.blank_people }
    return blank_cell
  }

  count = digits.parse_digits(10) else fail Problem.bad_people
  People.of(count) else fail Problem.bad_people
}

// `cells` is empty if there's no census. A serial that no shelter has counts as 0.
pub type Population { pub readonly cells: BySerial<PeopleCell>, household: HouseholdSize? }

pub fn Population.of(take cells: BySerial<PeopleCell>, census: Census?) -> Population {
  Population { cells, household: census?.household }
}

pub inline fn Population.at(self, serial: Size) -> People { @people_in(@cells.at(serial)) }

pub fn Population.total(self) -> Int { @cells.items.sum(cell => Int(@people_in(cell))) }

// How many shelters the household stands in for.
pub fn Population.blank_count(self) -> Size { @cells.items.count(cell => cell == blank_cell) }

inline fn Population.people_in(self, cell: PeopleCell) -> People {
  if cell != blank_cell { return cell }
  People(@household else panic("a blank cell is refused if there's no household"))
}
