// Where a shelter belongs: it's a core or an edge of a *group*, or it's isolated. Groups are
// numbered from 1, and the isolated shelters are group 0.

// It's one number, so that it can be packed, and counted without a branch.
pub data Place { code: Size = 0 }

pub inline fn Place.isolated() -> Place { Place {} }

pub inline fn Place.core(group: Size) -> Place { Place { code: 2 * group + 1 } }

pub inline fn Place.edge(group: Size) -> Place { Place { code: 2 * group } }

pub inline fn Place.group(self) -> Size { @code >> 1 }

pub inline fn Place.is_core(self) -> Bool { @code & 1 == 1 }

pub inline fn Place.is_isolated(self) -> Bool { @code == 0 }

pub inline fn Place.in_group(self, group: Size) -> Place { Place { code: 2 * group + (@code & 1) } }
