// The people of every shelter. A blank cell is read as none, and stays so until it's looked up.
import ./census { Census, HouseholdSize, People }
import ./ids { BySerial }
import ./mistakes { Problem }

pub fn read_cell(cell: [u8], census: Census) -> People? {
  digits = cell.trim()
  if digits.is_empty() {
    if census.household is none { fail Problem.blank_people }
    return none
  }

  count = digits.parse_digits(10) else fail Problem.bad_people
  People.of(count) else fail Problem.bad_people
}

// `counts` is empty if there's no census. A serial that no shelter has counts as 0.
pub type Population { pub readonly counts: BySerial<People?>, household: HouseholdSize? }

pub fn Population.of(take counts: BySerial<People?>, census: Census?) -> Population {
  Population { counts, household: census?.household }
}

pub inline fn Population.at(self, serial: Size) -> People { @or_household(@counts.at(serial)) }

pub fn Population.total(self) -> Int { @counts.items.sum(count => Int(@or_household(count))) }

// How many shelters the household stands in for.
pub fn Population.blank_count(self) -> Size { @counts.items.count(count => count is none) }

inline fn Population.or_household(self, count: People?) -> People {
  count else People(@household else panic("a blank cell is refused if there's no household"))
}
