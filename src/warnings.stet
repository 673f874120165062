// Signs that a survey which was accepted may still give a wrong map.
import ./piles { Piles }
import ./shelters { Input }

// The most that a longitude or a latitude can be, once it's been read as millimeters.
const max_degrees = 180_000

pub table Warning | message: LogLine {
  degrees         | "the coordinates look like degrees, and were read as meters"
  cut_short       | "the input may have been cut short, since its last line has no line feed"
}

pub fn find(input: Input) -> List<Warning> {
  var found = List<Warning>()
  if looks_like_degrees(input.shelters.piles) { found.push(:degrees) }
  if not input.ends_with_line_feed { found.push(:cut_short) }
  found
}

// A survey in meters is settled by the first pile that has any shelters.
fn looks_like_degrees(dealt: Piles) -> Bool {
  for pile in dealt.piles {
    var largest = 0
    pile.each(dealt.origin, shelter => {
      largest = max(largest, max(shelter.point.x.abs(), shelter.point.y.abs()))
    })

    if largest > max_degrees { return false }
  }

  dealt.count > 0
}
