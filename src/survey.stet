// Clusters the piles, joins their groups into settlements, and puts those in order.
import cores
import graph { UnionFind }
import parallel
import ./dbscan { MinShelters }
import ./district { District, Job, Totals, Wanted, Workspace }
import ./geometry { Coordinate, Point }
import ./piles { Pile, Piles }
import ./roster { Gathered, Ranges, Roster }
import ./tiling { Tiling }

// The center is the mean of the shelters' positions.
pub data Settlement { size: Int, center: Point }

// The largest settlement is first, and those of the same size are in the order of their first
// shelters. Group g of rosters[k] is in the settlement whose number, from 1, is numbers[k][g].
pub type Survey {
  pub readonly wanted: Wanted,
  pub readonly shelter_count: Size,
  pub readonly isolated_count: Size,
  pub readonly settlements: List<Settlement>,
  rosters: List<Roster>,
  numbers: List<List<Size>>,
  ranges: Ranges,
}

pub fn Survey.of(take dealt: Piles, min_shelters: MinShelters, wanted: Wanted) -> Survey {
  // Most shelters aren't isolated, so a range of those can be longer.
  bits = if wanted is :all { 14 } else { 16 }
  ranges = Ranges.new(dealt.first, dealt.end, bits, dealt.origin)
  job = Job { tiling: dealt.tiling, origin: dealt.origin, min_shelters, wanted, ranges }
  shelter_count = dealt.count
  var districts = cluster_piles(take dealt.piles, job)
  merged = merge_groups(edit districts, job.tiling)
  ranked = rank(districts)
  var numbers = districts.map(district => List<Size>.filled(district.totals.size, 0))
  for i, entry in ranked { numbers[entry.group.district][entry.group.number] = i + 1 }
  for (part, whole) in merged {
    numbers[part.district][part.number] = numbers[whole.district][whole.number]
  }

  settlements = parallel.map(ranked, entry => {
    total = districts[entry.group.district].totals[entry.group.number]
    Settlement {
      size: total.size,
      center: Point { x: mean(total.x, total.size), y: mean(total.y, total.size) },
    }
  })

  isolated_count = districts.sum(district => district.totals[0].size)
  var rosters = List<Roster>()
  for district in take districts { rosters.push(take district.roster) }
  Survey { wanted, shelter_count, isolated_count, settlements, rosters, numbers, ranges }
}

pub fn Survey.range_count(self) -> Size { @ranges.count }

// Returns the wanted shelters of a range. Each place's group is its settlement's number.
pub fn Survey.gather(self, range: Size) -> Gathered {
  roster.gather(@rosters, @numbers, @ranges, range)
}

// A workspace grows to fit its largest pile. So one worker takes the piles from the largest down,
// and the rest take them from the smallest up.
type Worker { workspace: Workspace, takes_largest: Bool }

// The piles that are waiting are in order of size, and each has its number.
type Agenda {
  waiting: Deque<(Size, Pile)>,
  idle: List<Worker>,
  finished: List<(Size, District)> = [],
}

fn cluster_piles(take piles: List<Pile>, job: Job) -> List<District> {
  var waiting = Deque<(Size, Pile)>()
  for number in piles.sorted_indexes((a, b) => a.count() < b.count()) {
    waiting.push_back((number, piles[number].take()))
  }

  worker_count = min(cores.count(), piles.size)
  idle = List.filled_by(worker_count, i => Worker {
    workspace: Workspace.new(job),
    takes_largest: i == 0,
  })

  var agenda = parallel.work_through(
    Agenda { waiting, idle },
    at_once: worker_count,
    next: (edit agenda) => {
      if agenda.waiting.is_empty() { return none }
      worker = agenda.idle.pop() else panic("there's a worker for each job that's under way")
      pile = if worker.takes_largest {
        agenda.waiting.pop_back()
      } else {
        agenda.waiting.pop_front()
      }

      (worker, try pile)
    },
    run: (take task) => {
      (idle_worker, (number, pile)) = take task
      var worker = idle_worker
      found = worker.workspace.cluster(pile, number)
      (worker, number, found)
    },
    finish: (edit agenda, take done) => {
      (worker, number, found) = take done
      agenda.idle.push(worker)
      agenda.finished.push((number, found))
    },
  )

  agenda.finished.sort_by_int(((number, _)) => number)
  var districts = List<District>()
  for (_, found) in take agenda.finished { districts.push(found) }
  districts
}

type Group { district: Size, number: Size }

// Groups that share a cell are one settlement. This moves their totals to one of them, and returns
// each of the others with that one.
fn merge_groups(edit districts: [District], tiling: Tiling) -> List<(Group, Group)> {
  links = parallel.filled_by(districts.size, district => find_links(districts, district, tiling))
  var numbers = Map<Group, Size>(), sets = UnionFind.new()
  for (a, b) in links.flatten() {
    first = copy numbers.get_or_insert(a, numbers.size)
    _ = sets.union(first, numbers.get_or_insert(b, numbers.size))
  }

  groups = numbers.keys()
  var merged = List<(Group, Group)>()
  for i, part in groups {
    whole = groups[sets.find(i)]
    if whole == part { continue }
    moved = replace(edit districts[part.district].totals[part.number], Totals {})
    districts[whole.district].totals[whole.number].add(moved)
    merged.push((part, whole))
  }

  merged
}

// Pairs the group of each guest core with the one that it has in its own tile.
fn find_links(districts: [District], district: Size, tiling: Tiling) -> List<(Group, Group)> {
  var links = Set<(Group, Group)>()
  for cell, number in districts[district].seams {
    owner = tiling.pile_of(tiling.owner_of(cell))
    if owner == district { continue }
    theirs = districts[owner].seams.get(cell) else panic("a core is a core in its own tile too")
    links.add((Group { district, number }, Group { district: owner, number: theirs }))
  }

  links.keys()
}

type Ranked { size: Size, first: Int, group: Group }

// A group is empty if it was merged into another, or has only guests.
fn rank(districts: [District]) -> List<Ranked> {
  var ranked = List<Ranked>()
  for district in 0..districts.size {
    for number, total in districts[district].totals {
      if number == 0 or total.size == 0 { continue }
      ranked.push(Ranked {
        size: total.size,
        first: total.first,
        group: Group { district, number },
      })
    }
  }

  parallel.sort_with(
    edit ranked,
    (a, b) => (a.size > b.size) | ((a.size == b.size) & (a.first < b.first)),
  )
  ranked
}

// Rounds to the nearest millimeter, and a half upward, so moving a camp moves its center equally.
fn mean(sum: i128, count: Int) -> Coordinate {
  require count > 0
  claim -count < 2 * (result * count - sum) <= count

  Int((2 * sum + count).floor_div(2 * i128(count)))
}
