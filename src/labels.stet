// Sets of labels that have been joined, for one tile. A cell starts at most one label, so they fit
// in a u32, which lets several be compared at once.
part proofs/labels

import masks
import ./place { Place }
import ./row_masks { row_at, spots_at_once }

pub type Label = u32

pub const no_label: Label = 0

pub spec fn label_in(labels: [Label], at: Int) -> Label { labels.get(at) else no_label }

// Sets bit k if labels[at + k] isn't this label.
pub inline fn differing(labels: [Label], at: Size, label: Label) -> u16 {
  claim at + spots_at_once <= labels.size
  claim every k in 0..spots_at_once { has_bit(result, k) == (labels[at + k] != label) }

  row = row_at(labels, at)
  masks.bitmask_x16(k => row[k] != label)
}

// Each label points to a smaller one in its set, or to itself if it's the set's root. In proofs,
// each also names the chain of cores that it's for, and labels of two chains can't be joined.
pub type Labels {
  parents: List<Label> = [no_label],
  chains: ProofOnly<List<Int>> = proof_only([0]),
}
  claim @parents.size > 0 and @chains.size == @parents.size and is_forest(@parents)
  claim every label, parent in @parents { @chains[parent] == @chains[label] }

spec fn is_forest(parents: [Label]) -> Bool {
  every label, parent in parents {
    parent <= label and (parent == no_label) == (label == no_label)
  }
}

pub spec fn Labels.has(self, label: Int) -> Bool { no_label < label < @parents.size }

pub spec fn Labels.root(self, label: Int) -> Int { root_in(@parents, label) }

pub spec fn Labels.chain(self, label: Int) -> Int { @chains.get(label) else 0 }

// Whether it has all the labels and joins that it had before.
pub spec fn Labels.extends(self, before: Labels) -> Bool {
  opaque

  (every label: Label {
    if before.has(label) { @has(label) and @chain(label) == before.chain(label) }
  })
    and every a: Label {
      every b: Label {
        if before.root(a) == before.root(b) { @root(a) == @root(b) }
      }
    }
}

spec fn root_in(parents: [Label], label: Int) -> Int {
  decreases max(label, 0)

  if 0 <= label < parents.size and parents[label] < label {
    root_in(parents, parents[label])
  } else {
    label
  }
}

pub fn Labels.new() -> Labels { Labels {} }

pub inline fn Labels.clear(edit self) {
  claim every label: Int { not @has(label) }

  @parents.truncate(1)
  @chains = proof_only(@chains[..1])
}

pub inline fn Labels.add(edit self, chain: ProofOnly<Int>) -> Label {
  claim @has(result) and @chain(result) == chain and @extends(old self)
  claim @root(result) == result and not (old self).has(result)

  label = u32(@parents.size)
  @parents.push(label)
  @chains = proof_only(@chains + [chain])
  prove every k: Label { root_in(@parents, k) == root_in(old @parents, k) } by {
    a_new_root_moves_nothing(old @parents, @parents, k)
  }

  label
}

pub inline fn Labels.root_of(edit self, label: Label) -> Label {
  claim result == (old self).root(label) and result < @parents.size and @parents[result] == result
  claim @has(result) == @has(label) and @chain(result) == @chain(label) and @root(result) == result
  claim @parents.size == old @parents.size and @chains == old @chains and @extends(old self)
  claim every k: Label { @root(k) == (old self).root(k) }

  var at = label
  while @parents[at] != at {
    invariant every k: Label { root_in(@parents, k) == root_in(old @parents, k) }
    invariant root_in(@parents, at) == root_in(@parents, label)
      and (at == no_label) == (label == no_label)

    spec before = @parents
    @parents[at] = @parents[@parents[at]]
    prove every k: Label { root_in(@parents, k) == root_in(before, k) } by {
      a_shortcut_moves_nothing(before, @parents, at, k)
    }

    at = @parents[at]
  }

  at
}

pub inline fn Labels.parent_of(self, label: Label) -> Label {
  claim result == @parent(label)

  @parents[label]
}

pub spec fn Labels.parent(self, label: Int) -> Int { @parents.get(label) else 0 }

// Returns the root of the joined set.
pub inline fn Labels.join(edit self, a: Label, b: Label) -> Label {
  proved require @has(a) and @has(b) and @chain(a) == @chain(b)
  claim @has(result) and @chain(result) == @chain(a) and @extends(old self)
  claim @root(a) == result and @root(b) == result and @root(result) == result

  first = @root_of(a)
  second = @root_of(b)
  spec before = @parents
  @parents[max(first, second)] = min(first, second)
  prove every k: Label {
    root_in(@parents, k)
      == if root_in(before, k) == max(first, second) {
        min(first, second)
      } else {
        root_in(before, k)
      }
  } by {
    a_join_moves_one_set(before, @parents, min(first, second), max(first, second), k)
  }

  min(first, second)
}

// Makes each set a group, counting from `first_group`, and returns how many there are. A spot that
// has label l is at places[l]. After this, each label's parent is its root.
pub fn Labels.number_sets(edit self, first_group: Size, edit places: List<Place>) -> Size {
  claim places.size == @parents.size
    and places[no_label].is_isolated()
    and @parent(no_label) == no_label
  claim every label: Label {
    if (old self).has(label) {
      places[label].is_core()
        and first_group <= places[label].group() < first_group + result
        and (old self).has(@parent(label))
        and places[@parent(label)] == places[label]
    }
  }

  claim every a: Label {
    every b: Label {
      if (old self).has(a) and (old self).has(b) {
        (if (old self).root(a) == (old self).root(b) { places[a] == places[b] })
          and if places[a] == places[b] { (old self).chain(a) == (old self).chain(b) }
      }
    }
  }

  var count: Size = 0
  places.clear()
  places.push(Place.isolated())
  for label in 1..@parents.size {
    invariant every k, parent in @parents {
      parent == if k < label { root_in(old @parents, k) } else { old @parents[k] }
    }

    invariant every k in 1..label {
      places[k].code % 2 == 1
        and first_group <= places[k].code / 2 < first_group + count
        and places[@parents[k]] == places[k]
    }

    invariant every j in 1..label {
      every k in 1..label {
        if places[j] == places[k] { @chains[j] == @chains[k] }
      }
    }

    @parents[label] = @parents[@parents[label]]
    is_root = @parents[label] == label
    count += Int(is_root)
    places.push(if is_root { Place.core(first_group + count - 1) } else { places[@parents[label]] })
  }

  count
}
