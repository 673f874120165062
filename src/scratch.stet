// Lists that are used again and again, and whose old contents don't matter.

// Makes the list at least this long. It never shrinks, and it isn't copied or doubled as it grows.
pub inline fn make_room<T: Plain>(edit list: List<T>, size: Size, filler: T) {
  claim list.size >= size, list.size >= old list.size

  if list.size < size {
    list = []
    list = List.filled(size + size / 8, filler)
  }
}
