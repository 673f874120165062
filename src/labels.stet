// Sets of labels that have been joined, for one tile. A cell starts at most one label, so they fit
// in a u32, which lets several be compared at once.
import ./place { Place }

pub type Label = u32

pub const no_label: Label = 0

// Each label points to a smaller one in its set, or to itself if it's the set's root.
pub type Labels { parents: List<Label> = [no_label] }

pub fn Labels.new() -> Labels { Labels {} }

pub inline fn Labels.clear(edit self) { @parents.truncate(1) }

pub inline fn Labels.add(edit self) -> Label {
  label = u32(@parents.size)
  @parents.push(label)
  label
}

pub inline fn Labels.root_of(edit self, label: Label) -> Label {
  var at = label
  while @parents[at] != at {
    @parents[at] = @parents[@parents[at]]
    at = @parents[at]
  }

  at
}

pub inline fn Labels.parent_of(self, label: Label) -> Label { @parents[label] }

// Returns the root of the joined set.
pub inline fn Labels.join(edit self, a: Label, b: Label) -> Label {
  first = @root_of(a)
  second = @root_of(b)
  @parents[max(first, second)] = min(first, second)
  min(first, second)
}

// Makes each set a group, counting from `first_group`, and returns how many there are. A spot that
// has label l is at places[l]. After this, each label's parent is its root.
pub fn Labels.number_sets(edit self, first_group: Size, edit places: List<Place>) -> Size {
  var count: Size = 0
  places.clear()
  places.push(Place.isolated())
  for label in 1..@parents.size {
    @parents[label] = @parents[@parents[label]]
    is_root = @parents[label] == label
    count += Int(is_root)
    places.push(if is_root { Place.core(first_group + count - 1) } else { places[@parents[label]] })
  }

  count
}
