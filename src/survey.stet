// Clusters the piles, joins their groups into settlements, and puts those in order.
part merging

import cores
import graph { UnionFind }
import parallel
import ./dbscan { MinShelters }
import ./district { District, Job, Totals, Wanted, Workspace, is_least }
import ./geometry { Coordinate, Point }
import ./piles { Pile, Piles }
import ./roster { Gathered, Ranges, Roster }
import ./tiling { Tiling }

// The center is the mean of the shelters' positions.
pub data Settlement { size: Int, center: Point }

fn Settlement.of(total: Totals) -> Settlement {
  claim result.size == total.size
  claim is_mean(result.center.x, total.x, total.size)
    and is_mean(result.center.y, total.y, total.size)

  Settlement {
    size: total.size,
    center: Point { x: mean(total.x, total.size), y: mean(total.y, total.size) },
  }
}

// The largest settlement is first, and those of the same size are in the order of their first
// shelters. Group g of rosters[k] is in the settlement whose number, from 1, is numbers[k][g].
pub type Survey {
  pub readonly wanted: Wanted,
  pub readonly shelter_count: Size,
  pub readonly isolated_count: Size,
  pub readonly settlements: List<Settlement>,
  rosters: List<Roster>,
  numbers: List<List<Size>>,
  ranges: Ranges,
}
  // The clustering as a whole isn't proved, so every run checks that no shelter has gone missing.
  where settlements.sum(settlement => settlement.size) + isolated_count == shelter_count,
    rosters.sum(roster => roster.count())
      == if wanted is :all { shelter_count } else { isolated_count }

pub fn Survey.of(take dealt: Piles, min_shelters: MinShelters, wanted: Wanted) -> Survey {
  // Most shelters aren't isolated, so a range of those can be longer.
  bits = if wanted is :all { 14 } else { 16 }
  ranges = Ranges.new(dealt.first, dealt.end, bits, dealt.origin)
  job = Job { tiling: dealt.tiling, origin: dealt.origin, min_shelters, wanted, ranges }
  shelter_count = dealt.count
  var districts = cluster_piles(take dealt.piles, job)
  links = parallel.filled_by(districts.size, number => find_links(districts, number, job.tiling))
  wholes = find_wholes(links.flatten())
  move_totals(edit districts, wholes)
  ranked = rank(districts)
  numbers = number_groups(districts, ranked, wholes)
  settlements = parallel.map(ranked, entry => {
    Settlement.of(districts[entry.group.district].totals[entry.group.number])
  })

  isolated_count = districts.sum(district => district.totals[0].size)
  var rosters = List<Roster>()
  for district in take districts { rosters.push(take district.roster) }
  Survey { wanted, shelter_count, isolated_count, settlements, rosters, numbers, ranges }
}

pub fn Survey.range_count(self) -> Size { @ranges.count }

// Returns the wanted shelters of a range. Each place's group is its settlement's number.
pub fn Survey.gather(self, range: Size) -> Gathered {
  roster.gather(@rosters, @numbers, @ranges, range)
}

// A workspace grows to fit its largest pile. So one worker takes the piles from the largest down,
// and the rest take them from the smallest up.
type Worker { workspace: Workspace, takes_largest: Bool }

// The piles that are waiting are in order of size, and each has its number.
type Agenda {
  waiting: Deque<(Size, Pile)>,
  idle: List<Worker>,
  finished: List<(Size, District)> = [],
}

fn cluster_piles(take piles: List<Pile>, job: Job) -> List<District> {
  var waiting = Deque<(Size, Pile)>()
  for number in piles.sorted_indexes((a, b) => a.count() < b.count()) {
    waiting.push_back((number, piles[number].take()))
  }

  worker_count = min(cores.count(), piles.size)
  idle = List.filled_by(worker_count, i => Worker {
    workspace: Workspace.new(job),
    takes_largest: i == 0,
  })

  var agenda = parallel.work_through(
    Agenda { waiting, idle },
    at_once: worker_count,
    next: (edit agenda) => {
      if agenda.waiting.is_empty() { return none }
      worker = agenda.idle.pop() else panic("there's a worker for each job that's under way")
      pile = if worker.takes_largest {
        agenda.waiting.pop_back()
      } else {
        agenda.waiting.pop_front()
      }

      (worker, try pile)
    },
    run: (take task) => {
      (idle_worker, (number, pile)) = take task
      var worker = idle_worker
      found = worker.workspace.cluster(pile, number)
      (worker, number, found)
    },
    finish: (edit agenda, take done) => {
      (worker, number, found) = take done
      agenda.idle.push(worker)
      agenda.finished.push((number, found))
    },
  )

  agenda.finished.sort_by_int(((number, _)) => number)
  var districts = List<District>()
  for (_, found) in take agenda.finished { districts.push(found) }
  districts
}

type Ranked { size: Size, first: Int, group: Group }

// A group is empty if it was merged into another, or has only guests.
fn rank(districts: [District]) -> List<Ranked> {
  claim every entry in result { is_entry(entry, districts) }
  claim every group: Group {
    if is_settlement(districts, group) {
      any entry in result { entry.group == group }
    }
  }

  claim result.all_distinct(entry => entry.group)

  // The largest is first, and those of the same size are in the order of their first ids.
  claim every j in 0..result.size {
    every i in 0..j {
      result[i].size > result[j].size
        or (result[i].size == result[j].size and result[i].first <= result[j].first)
    }
  }

  var ranked = List<Ranked>()
  for district in 0..districts.size {
    for number, total in districts[district].totals {
      invariant are_listed(ranked, districts, district, number)

      if number == 0 or total.size == 0 { continue }
      ranked.push(Ranked {
        size: total.size,
        first: total.first,
        group: Group { district, number },
      })
    }
  }

  parallel.sort_with(
    edit ranked,
    (a, b) => (a.size > b.size) | ((a.size == b.size) & (a.first < b.first)),
  )
  ranked
}

spec fn is_settlement(districts: [District], group: Group) -> Bool {
  group.number > 0 and totals_of(districts, group).size > 0
}

spec fn is_entry(entry: Ranked, districts: [District]) -> Bool {
  total = totals_of(districts, entry.group)
  is_settlement(districts, entry.group) and entry.size == total.size and entry.first == total.first
}

// Whether it has each settlement that comes before this group, once.
spec fn are_listed(ranked: [Ranked], districts: [District], district: Int, number: Int) -> Bool {
  ranked.all_distinct(entry => entry.group)
    and (every entry in ranked {
      is_entry(entry, districts) and entry.group.is_before(district, number)
    })
    and every group: Group {
      if is_settlement(districts, group) and group.is_before(district, number) {
        any entry in ranked { entry.group == group }
      }
    }
}

spec fn Group.is_before(self, district: Int, number: Int) -> Bool {
  @district < district or (@district == district and @number < number)
}

// Returns the number of each group's settlement, counting from 1.
fn number_groups(
  districts: [District],
  ranked: [Ranked],
  wholes: Map<Group, Group>,
) -> List<List<Size>> {
  proved require are_flat(wholes) and ranked.all_distinct(entry => entry.group)
  claim every i, entry in ranked {
    wholes.has(entry.group) or number_in(result, entry.group) == i + 1
  }

  claim every part, whole in wholes { number_in(result, part) == number_in(result, whole) }

  // The isolated shelters keep the number 0.
  claim every group: Group {
    wholes.has(group)
      or number_in(result, group) == 0
      or any entry in ranked { entry.group == group }
  }

  var numbers = districts.map(district => List<Size>.filled(district.totals.size, 0))
  for i, entry in ranked {
    invariant every j in 0..i { number_in(numbers, ranked[j].group) == j + 1 }
    invariant every group: Group {
      number_in(numbers, group) == 0 or any each in ranked { each.group == group }
    }

    set_number(edit numbers, entry.group, i + 1)
  }

  spec before = numbers
  for part, whole in wholes {
    invariant every group: Group {
      number_in(numbers, group)
        == number_in(before, if _rest.has(group) { group } else { whole_of(wholes, group) })
    }

    set_number(edit numbers, part, numbers[whole.district][whole.number])
  }

  numbers
}

inline fn set_number(edit numbers: [List<Size>], group: Group, number: Size) {
  claim every other: Group {
    number_in(numbers, other) == if other == group { number } else { number_in(old numbers, other) }
  }

  numbers[group.district][group.number] = number
}

spec fn number_in(numbers: [List<Size>], group: Group) -> Int {
  numbers.get(group.district)?.get(group.number) else 0
}

// Rounds to the nearest millimeter, and a half upward, so moving a camp moves its center equally.
pub fn mean(sum: i128, count: Int) -> Coordinate {
  require count > 0
  claim is_mean(result, sum, count)

  Int((2 * sum + count).floor_div(2 * i128(count)))
}

spec fn is_mean(center: Int, sum: Int, count: Int) -> Bool {
  -count < 2 * (center * count - sum) <= count
}
