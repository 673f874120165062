// Signs that a survey which was accepted may still give a wrong map.
import ./geometry { Point }
import ./piles { Piles }
import ./shelters { Input }

// The most that a longitude or a latitude can be, once it's been read as millimeters.
const max_degrees = 180_000

pub table Warning | message: LogLine {
  degrees         | "the coordinates look like degrees, and were read as meters"
  cut_short       | "the input may have been cut short, since its last line has no line feed"
  at_zero         | "a shelter is at 0,0, which may be a missing position"
  no_people       | "there's no column people, so --household was used for every shelter"
  blank_people    | "the column people is blank, so --household was used for every shelter"
}

pub fn find(input: Input) -> List<Warning> {
  var found = List<Warning>()
  if looks_like_degrees(input.shelters.piles) { found.push(:degrees) }
  if not input.ends_with_line_feed { found.push(:cut_short) }
  if input.shelters.piles.has_shelter_at(Point { x: 0, y: 0 }) { found.push(:at_zero) }
  if household_warning(input) is some(warning) { found.push(warning) }
  found
}

// A survey in meters is settled by the first pile that has any shelters.
fn looks_like_degrees(dealt: Piles) -> Bool {
  for pile in dealt.piles {
    var largest = 0
    pile.each(dealt.origin, shelter => {
      largest = max(largest, max(shelter.point.x.abs(), shelter.point.y.abs()))
    })

    if largest > max_degrees { return false }
  }

  dealt.count > 0
}

// If no row gave its people, they may be in a column that wasn't read.
fn household_warning(input: Input) -> Warning? {
  (columns, count) = (input.columns, input.shelters.piles.count)
  if columns.census is none or not columns.has_others { return none }
  if columns.people is none { return :no_people }
  if count > 0 and input.shelters.people.blank_count() == count { :blank_people } else { none }
}
