// Signs that a survey which was accepted may still give a wrong map.
import ./piles { Piles }

// The most that a longitude or a latitude can be, once it's been read as millimeters.
const max_degrees = 180_000

pub table Warning | message: LogLine {
  degrees         | "the coordinates look like degrees, and were read as meters"
}

pub fn find(dealt: Piles) -> List<Warning> {
  var found = List<Warning>()
  if looks_like_degrees(dealt) { found.push(:degrees) }
  found
}

// A survey in meters is settled by the first pile that has any shelters.
fn looks_like_degrees(dealt: Piles) -> Bool {
  for pile in dealt.piles {
    var largest = 0
    pile.each(dealt.origin, shelter => {
      largest = max(largest, max(shelter.point.x.abs(), shelter.point.y.abs()))
    })

    if largest > max_degrees { return false }
  }

  dealt.count > 0
}
