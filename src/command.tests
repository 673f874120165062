// Runs the real main on a simulated machine, and names the text that several tests expect of it.
import server/scenarios
import ./main

pub const valley: [u8] = embed "../demo/valley.csv"

pub fn with_tool(scene: fn()) {
  scenarios.run(main.main, autostart: false, files: [("valley.csv", valley.utf8_lossy())], scene)
}

pub const stops_header = "point,settlement,id,x,y,shelters,people,longest_walk\n"

pub const degrees_warning =
  "shelter-map: warning: the coordinates look like degrees, and were read as meters\n"

pub const cut_short_warning =
  "shelter-map: warning: the input may have been cut short, since its last line has no line feed\n"

pub const zero_warning =
  "shelter-map: warning: a shelter is at 0,0, which may be a missing position\n"

pub const no_people_warning =
  "shelter-map: warning: there's no column people, so --household was used for every shelter\n"

pub const blank_people_warning =
  "shelter-map: warning: the column people is blank, so --household was used for every shelter\n"

pub fn meters(millimeters: Int) -> Text { (F64(millimeters) / 1000.0).to_fixed(3) }

// All the shelters are in one place. The notes are long, so 999 rows are read in eight pieces.
pub fn camp_at(x: Int, count: Size) -> Text {
  note = "-".repeat(1000)
  "id,x,y,note\n" + List.filled_by(count, i => "n{i.zero_pad(3)},{x},0,{note}\n").join("")
}
