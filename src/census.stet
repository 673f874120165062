// How many people live in each shelter, which is only read for a plan of water points.

pub const max_people = 1_000_000

pub type People = u32 where it <= max_people
pub type HouseholdSize = Int where 1 <= it <= max_people

// `household` stands in for a blank cell or a missing column.
pub data Census { household: HouseholdSize? }
