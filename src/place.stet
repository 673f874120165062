// Where a shelter belongs: it's a core or an edge of a *group*, or it's isolated. Groups are
// numbered from 1, and the isolated shelters are group 0.

// It's one number, so that it can be packed, and counted without a branch.
pub data Place { code: Size = 0 }

pub inline fn Place.isolated() -> Place { Place {} }

pub inline fn Place.core(group: Size) -> Place { Place { code: 2 * group + 1 } }

pub inline fn Place.edge(group: Size) -> Place { Place { code: 2 * group } }

pub inline fn Place.group(self) -> Size { @code >> 1 }

pub inline fn Place.is_core(self) -> Bool { @code & 1 == 1 }

pub inline fn Place.is_isolated(self) -> Bool { @code == 0 }

// Moves it from group g to group numbers[g].
pub inline fn Place.renamed(self, numbers: [Size]) -> Place {
  Place { code: 2 * numbers[@group()] + (@code & 1) }
}
