// What each change to the parents does to the roots.
part of labels

proof fn a_new_root_moves_nothing(before: [Label], after: [Label], label: Int) {
  require after.size == before.size + 1,
    after[..before.size] == before,
    after[before.size] == before.size
  decreases max(label, 0)
  claim root_in(after, label) == root_in(before, label)

  if 0 <= label < before.size and before[label] < label {
    a_new_root_moves_nothing(before, after, before[label])
  }
}

proof fn a_shortcut_moves_nothing(before: [Label], after: [Label], at: Int, label: Int) {
  require is_forest(before),
    0 <= at < before.size,
    after == before.with_item_at(at, before[before[at]])
  decreases max(label, 0)
  claim root_in(after, label) == root_in(before, label)

  if 0 <= label < after.size and after[label] < label {
    a_shortcut_moves_nothing(before, after, at, after[label])
  }
}

proof fn a_join_moves_one_set(
  before: [Label],
  after: [Label],
  low: Label,
  high: Label,
  label: Int,
) {
  require low <= high < before.size,
    before[low] == low,
    before[high] == high,
    after == before.with_item_at(high, low)
  decreases max(label, 0)
  claim root_in(after, label)
    == if root_in(before, label) == high { low } else { root_in(before, label) }

  if 0 <= label < after.size and after[label] < label {
    a_join_moves_one_set(before, after, low, high, after[label])
  }
}

pub proof fn a_set_has_one_chain(sets: Labels, label: Int) {
  decreases max(label, 0)

  about sets.root(label)
  claim sets.chain(sets.root(label)) == sets.chain(label)

  if 0 <= label < sets.parents.size and sets.parents[label] < label {
    a_set_has_one_chain(sets, sets.parents[label])
  }
}

pub proof fn extending_is_transitive(a: Labels, b: Labels, c: Labels) {
  require b.extends(a), c.extends(b)

  about b.extends(a), c.extends(b)
  claim c.extends(a)
}

pub proof fn a_set_extends_itself(a: Labels, b: Labels) {
  about a.extends(b)
  claim if identical(a, b) { a.extends(b) }
}
