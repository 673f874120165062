// How many people live in each shelter, which is only read for a plan of water points.

pub const max_people = 1_000_000

pub type People = u32 where it <= max_people
pub type HouseholdSize = Int where 1 <= it <= max_people

// What a row says of its people. It isn't an optional, since that's a byte larger, which slows the
// plan of a large survey.
pub type PeopleCell = u32 where it <= blank_cell
pub const blank_cell = max_people + 1

// `household` stands in for a blank cell or a missing column.
pub data Census { household: HouseholdSize? }
