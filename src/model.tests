// DBSCAN as the spec words it, by comparing every pair. It calls none of the program's code.

pub data Site { id: Text, x: Int, y: Int }

// A settlement is named by the position of one of its cores.
pub data Verdict { is_core: Bool, settlement: Int? }

pub fn apart(a: Site, b: Site) -> i128 {
  (dx, dy) = (i128(a.x - b.x), i128(a.y - b.y))
  dx * dx + dy * dy
}

pub fn verdicts(sites: [Site], radius: Int, min_shelters: Int) -> List<Verdict> {
  all = List.filled_by(sites.size, i => i)
  limit = i128(radius) * radius
  neighbors = sites.map(site => all.filter(i => apart(site, sites[i]) <= limit))
  is_core = neighbors.map(list => list.size >= min_shelters)

  var settlement = List<Int?>.filled(sites.size, none)
  for first in all {
    var waiting: List<Int> = [first]
    while waiting.pop() is some(i) {
      if not is_core[i] or settlement[i] is not none { continue }
      settlement[i] = first
      waiting.extend(neighbors[i])
    }
  }

  all.map(i => {
    cores = neighbors[i].filter(k => is_core[k])
    nearest = cores.min_by(k => (apart(sites[i], sites[k]), sites[k].id[..]))
    Verdict {
      is_core: is_core[i],
      settlement: nearest.map(k => settlement[k] else panic("a core")),
    }
  })
}

// The members are positions in the list of sites, and x and y are the center.
pub data Settlement { members: List<Int>, x: Int, y: Int }

// The largest is first, and those of the same size are in the order of their first ids.
pub fn settlements(sites: [Site], found: [Verdict]) -> List<Settlement> {
  var by_name = Map<Int, List<Int>>()
  for i in sites.sorted_indexes((a, b) => a.id < b.id) {
    if found[i].settlement is some(name) { by_name.get_or_insert(name, []).push(i) }
  }

  by_name.values()
    .sorted_by(members => (-members.size, sites[members[0]].id[..]))
    .map(members => Settlement {
      members,
      x: center(members.map(i => sites[i].x)),
      y: center(members.map(i => sites[i].y)),
    })
}

// Half a millimeter is rounded upward.
pub fn center(values: [Int]) -> Int {
  below = values.sum().floor_div(values.size)
  if 2 * (values.sum() - below * values.size) >= values.size { below + 1 } else { below }
}
