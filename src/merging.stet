// Joins the groups that meet at the tiles' borders. Groups that share a cell are one settlement.
part of survey

type Group { district: Size, number: Size }
type Link { guest: Group, owner: Group }

// Pairs the group of each guest core with the one that it has in its own tile.
fn find_links(districts: [District], district: Size, tiling: Tiling) -> List<Link> {
  var links = Set<Link>()
  for cell, number in districts[district].seams {
    owner = tiling.pile_of(tiling.owner_of(cell))
    if owner == district { continue }
    theirs = districts[owner].seams.get(cell) else panic("a core is a core in its own tile too")
    links.add(Link {
      guest: Group { district, number },
      owner: Group { district: owner, number: theirs },
    })
  }

  links.keys()
}

// One group of a settlement is its *whole*, and the others are its *parts*. This returns each
// part's whole.
fn find_wholes(links: [Link]) -> Map<Group, Group> {
  claim are_flat(result)
  claim every link in links { whole_of(result, link.guest) == whole_of(result, link.owner) }

  // Groups are merged only if a chain of links joins them.
  claim every side: List<Group> {
    if is_closed(side, links) {
      every part, whole in result { side.has(part) == side.has(whole) }
    }
  }

  var index = GroupIndex {}, sets = UnionFind.new()
  for i, link in links {
    invariant are_sets(sets, index.groups.size)
    invariant every done in links[..i] {
      index.numbers.get(done.guest) is some(a)
        and index.numbers.get(done.owner) is some(b)
        and sets.smallest_in_set(a) == sets.smallest_in_set(b)
    }

    invariant every side: List<Group> {
      if is_closed(side, links) {
        every k, group in index.groups {
          side.has(group) == side.has(index.groups[sets.smallest_in_set(k)])
        }
      }
    }

    first = index.number_of(link.guest)
    _ = sets.union(first, index.number_of(link.owner))
  }

  roots = sets.labels(index.groups.size)
  var wholes = Map<Group, Group>()
  for i, group in index.groups {
    invariant every part: Group {
      wholes.get(part)
        == if index.numbers.get(part) is some(k) and k < i and roots[k] != k {
          index.groups[roots[k]]
        } else {
          none
        }
    }

    if roots[i] != i { wholes[group] = index.groups[roots[i]] }
  }

  wholes
}

spec fn whole_of(wholes: Map<Group, Group>, group: Group) -> Group { wholes.get(group) else group }

spec fn are_flat(wholes: Map<Group, Group>) -> Bool {
  every _, whole in wholes { not wholes.has(whole) }
}

// Whether no link leads out of these groups.
spec fn is_closed(side: [Group], links: [Link]) -> Bool {
  every link in links { side.has(link.guest) == side.has(link.owner) }
}

spec fn are_sets(sets: UnionFind, count: Int) -> Bool {
  every k: Size {
    root = sets.smallest_in_set(k)
    0 <= root <= k and sets.smallest_in_set(root) == root and (k < count or root == k)
  }
}

// Numbers groups from 0, as they're met.
type GroupIndex { groups: List<Group> = [], numbers: Map<Group, Size> = Map() }
  claim every k, group in @groups { @numbers.get(group) == k }
  claim every group, k in @numbers { @groups.get(k) == group }

fn GroupIndex.number_of(edit self, group: Group) -> Size {
  if @numbers.get(group) is some(number) { return number }
  @numbers[group] = @groups.size
  @groups.push(group)
  @groups.size - 1
}

// Empties each part's totals into its whole's.
fn move_totals(edit districts: [District], wholes: Map<Group, Group>) {
  proved require are_flat(wholes)
  claim every group: Group {
    if wholes.has(group) {
      totals_of(districts, group) == Totals {}
    } else {
      is_sum(totals_of(districts, group), old districts, group, wholes.entry_list())
    }
  }

  merges = wholes.entry_list()
  for i, merge in merges {
    invariant every j, other in merges {
      totals_of(districts, other.key)
        == if j < i { Totals {} } else { totals_of(old districts, other.key) }
    }

    invariant every group: Group {
      wholes.has(group) or is_sum(totals_of(districts, group), old districts, group, merges[..i])
    }

    move_one(edit districts, merge.key, merge.value)
  }
}

fn move_one(edit districts: [District], part: Group, whole: Group) {
  proved require part != whole
  claim every group: Group {
    group == part
      or group == whole
      or totals_of(districts, group) == totals_of(old districts, group)
  }

  claim totals_of(districts, part) == Totals {}
  claim totals_of(districts, whole)
    .is_sum(totals_of(old districts, whole), totals_of(old districts, part))

  moved = replace(edit districts[part.district].totals[part.number], Totals {})
  districts[whole.district].totals[whole.number].add(moved)
}

spec fn totals_of(districts: [District], group: Group) -> Totals {
  districts.get(group.district)?.totals.get(group.number) else Totals {}
}

// Whether the total is that of the group and its parts.
spec fn is_sum(
  total: Totals,
  districts: [District],
  group: Group,
  merges: [MapEntry<Group, Group>],
) -> Bool {
  own = totals_of(districts, group)
  parts = merges.filter(merge => merge.value == group).map(merge => totals_of(districts, merge.key))
  total.size == own.size + parts.sum(part => part.size)
    and total.x == own.x + parts.sum(part => part.x)
    and total.y == own.y + parts.sum(part => part.y)
    and is_least(total.first, own.first, parts.map(part => part.first))
}
