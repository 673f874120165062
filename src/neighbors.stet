// Answers one question for many shelters of a cell together. With a high minimum, a cell can hold
// thousands of shelters and still not be crowded, and then they can't each be compared with every
// shelter around. These searches reorder the slices that they're given.
import ./bounds { Bounds, few, move_to_front }
import ./geometry { Point, Radius, are_close }

pub data Query { point: Point, answer_at: Size }

// Sets the flag of each query that's close to at least `needed` of the others.
pub fn mark_crowded(
  edit queries: [Query],
  edit others: [Point],
  needed: Int,
  radius: Radius,
  edit flags: [Bool],
) {
  if queries.size <= few {
    for query in queries {
      found = others.count(other => are_close(query.point, other, radius))
      if found >= needed { flags[query.answer_at] = true }
    }

    return
  }

  box = Bounds.around(queries, query => query.point)
  possible = move_to_front(edit others, other => box.may_reach(other, radius))
  if possible < needed { return }
  unsure = move_to_front(edit others[..possible], other => not box.must_reach(other, radius))
  missing = needed - (possible - unsure)
  if missing <= 0 {
    for query in queries { flags[query.answer_at] = true }
    return
  }

  // Some of the others are unsure, so the box is more than a point, and neither half is empty.
  middle = move_to_front(edit queries, query => box.is_in_first_half(query.point))
  mark_crowded(edit queries[..middle], edit others[..unsure], missing, radius, edit flags)
  mark_crowded(edit queries[middle..], edit others[..unsure], missing, radius, edit flags)
}
