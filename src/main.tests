// These tests run the real main on a simulated machine.
import random
import sim
import tasks
import server/scenarios { CommandResult, run_command, start_command, write_file }
import ./geometry
import ./layouts
import ./model { Site }
import ./tiling
import ./water_model { Home }

const valley: [u8] = embed "../demo/valley.csv"

fn with_tool(scene: fn()) {
  scenarios.run(main, autostart: false, files: [("valley.csv", valley.utf8_lossy())], scene)
}

const valley_summary = """
  11 shelters: 2 settlements, 2 isolated

  settlement  shelters         center x         center y
           1         5       512016.600      1430011.800
           2         4       512407.375      1430307.750

                x                y  isolated shelter
       512210.000      1430140.000  ford
       513050.250      1431200.000  ridge

  """

test "the demo, from a file or from standard input" with scenarios {
  with_tool(() => {
    expected = CommandResult { stdout: valley_summary }
    expect run_command("--radius 30 valley.csv") == expected
    expect run_command("-r 30 -m 4", input: valley.utf8_lossy()) == expected
    expect run_command("-r 30 -", input: valley.utf8_lossy()) == expected
  })
}

test "a table with no rows is left out" with scenarios {
  with_tool(() => {
    expect run_command("-r 1", input: "id,x,y\n")
      == CommandResult { stdout: "0 shelters: 0 settlements, 0 isolated\n" }
    expect run_command("-r 1 -m 1", input: "id,x,y\na,-1e9,-0.001").stdout == """
      1 shelter: 1 settlement, 0 isolated

      settlement  shelters         center x         center y
               1         1  -1000000000.000           -0.001

      """
  })
}

test "an id can't forge a line of the summary" with scenarios {
  with_tool(() => {
    expect run_command("-r 1", input: "id,x,y\n\"a\nb\",0,0").stdout.ends_with("  a\u{fffd}b\n")
  })
}

test "a mistake in the input exits with 1, and prints no results" with scenarios {
  with_tool(() => {
    expect run_command("-r 1", input: "id,x,y\na,1,2\nb,1,north")
      == CommandResult { exit_code: 1, stderr: "shelter-map: line 3: y isn't a number\n" }
  })
}

fn stray_quote_on(line: Int) -> CommandResult {
  problem =
    "a stray quote may be hiding shelters: the row spans lines and has enough commas for two"
  CommandResult { exit_code: 1, stderr: "shelter-map: line {line}: {problem}\n" }
}

const ditto_marks = """
  id,x,y,note
  a,512000,1430000,tent
  b,512010,1430000,"
  c,512020,1430000,hut
  d,512030,1430000,"
  e,512040,1430000,hut

  """

test "a survey with ditto marks is refused, and loses no shelters" with scenarios {
  note_first = "id,note,x,y\na,tent,512000,1430000\nb,\",512010,1430000\nc,\",512900,1430000\n"
  three_each = "id,x,y,type,roof,floor\na,512000,1430000,hut,tin,earth\n"
    + "b,512010,1430000,\",\",\"\nc,512020,1430000,\",\",\"\n"
  with_tool(() => {
    write_file("survey.csv", ditto_marks)
    expect run_command("-r 30 survey.csv") == stray_quote_on(3)
    expect run_command("-r 30 --csv", input: note_first) == stray_quote_on(3)
    expect run_command("-r 30", input: three_each) == stray_quote_on(3)
  })
}

test "a real note is refused only if it spans lines and has the commas of two rows" with scenarios {
  accepted = """
    id,x,y,note
    a,0,0,"torn, wet,
    and cold"
    b,10,0,"one, two, three, four, five"
    c,20,0,hut
    d,30,0,hut
    e,0,180.001,hut

    """
  refused = """
    id,x,y,note
    a,512000,1430000,"two
    lines"
    b,512010,1430000,"torn, wet,
    cold, and dark"

    """
  table = """
    id,x,y,settlement,role
    a,0.000,0.000,1,core
    b,10.000,0.000,1,core
    c,20.000,0.000,1,core
    d,30.000,0.000,1,core
    e,0.000,180.001,,isolated

    """
  with_tool(() => {
    write_file("survey.csv", accepted)
    expect run_command("-r 30 --csv survey.csv")
      == CommandResult { stdout: table, stderr: zero_warning }
    expect run_command("-r 30", input: refused) == stray_quote_on(4)
  })
}

fn header_refused(problem: Str) -> CommandResult {
  stderr = "shelter-map: line 1: a stray quote may be hiding shelters: the header {problem}\n"
  CommandResult { exit_code: 1, stderr }
}

test "a header that has swallowed the whole survey is refused" with scenarios {
  expected = header_refused("spans lines and has no shelter after it")
  one_shelter = "id,x,y,\"roof (tin, tarp, mud, straw)\ntype\",\"note\na\",1000,2000,tin,z\n\n"
  with_tool(() => {
    write_file("survey.csv", "\"roof\ntype\",id,x,y,\"note\ntin,a,1000,2000,z\n\",b,1005,2000,z\n")
    expect run_command("-r 30 survey.csv") == expected
    expect run_command("-r 30 --csv", input: one_shelter) == expected
  })
}

test "so is one that has swallowed a shelter, if the other rows are joined to match"
    with scenarios {
  input = """
    "roof
    type",id,x,y,"note
    ",a,1000,2000,z
    tin,b,1005,2000,"
    ",c,1010,2000,z

    """
  with_tool(() => {
    expect run_command("-r 30", input: input)
      == header_refused("and every row span lines and may each be two rows")
  })
}

test "a header that spans lines is read if it has shelters after it" with scenarios {
  input = "\"roof\ntype\",id,x,y,people\ntin,a,0,0.001,4\nmud,b,0,2000,\ntin,c,3000,0,6\n"
  stops = """
    1,1,a,0.000,0.001,1,4,0.000
    2,2,b,0.000,2000.000,1,5,0.000
    3,3,c,3000.000,0.000,1,6,0.000

    """
  with_tool(() => {
    expect run_command("-r 30 -m 1 --water --household 5", input: input)
      == CommandResult { stdout: stops_header + stops }
  })
}

const degrees_warning =
  "shelter-map: warning: the coordinates look like degrees, and were read as meters\n"

test "longitudes and latitudes get a warning, and the same map" with scenarios {
  kenya = "id,x,y\nNairobi,36.82,-1.29\nMombasa,39.66,-4.04\nKisumu,34.76,-0.09\nWajir,40.06,1.75\n"
  summary = """
    4 shelters: 1 settlement, 0 isolated

    settlement  shelters         center x         center y
             1         4           37.825           -0.917

    """
  table = "id,x,y,settlement,role\na,-180.000,180.000,,isolated\nb,180.000,-180.000,,isolated\n"
  with_tool(() => {
    expect run_command("-r 30", input: kenya)
      == CommandResult { stdout: summary, stderr: degrees_warning }
    write_file("survey.csv", "id,x,y\na,-180,180\nb,180,-180\n")
    expect run_command("-r 30 --csv survey.csv")
      == CommandResult { stdout: table, stderr: degrees_warning }
  })
}

// There are enough rows to fill pages of a pile, and they're long enough to be read in pieces.
test "one coordinate beyond 180, in any row, is enough to show meters" (seed: u32) with scenarios {
  var rng = random.new(seed)
  (size, is_degrees) = each(("180", true), ("180.0004", true), ("180.001", false), ("9e8", false))
  with_tool(() => {
    count = [1, 9, 300][rng.below(3)]
    least = [-180_000, 170_000][rng.below(2)]
    var cells = List.filled_by(2 * count, _ => meters(rng.between(least, 180_000)))
    cells[rng.below(cells.size)] = ["", "-"][rng.below(2)] + size
    (width, note) = (rng.below(2) * 3, "-".repeat(1000))
    rows =
      List.filled_by(count, i => "n{i.zero_pad(width)},{cells[2 * i]},{cells[2 * i + 1]},{note}\n")
    input = "id,x,y,note\n" + rows.join("")
    write_file("survey.csv", input)
    options = ["-r 1", "-r 30 --csv"][rng.below(2)]
    from_file = run_command("{options} survey.csv")
    expect from_file.exit_code == 0
    expect from_file.stderr == if is_degrees { degrees_warning } else { "" }
    expect run_command(options, input: input) == from_file
  })
}

const cut_short_warning =
  "shelter-map: warning: the input may have been cut short, since its last line has no line feed\n"

test "a file that was cut short inside a number gets a warning, and the same map" with scenarios {
  input = "id,x,y\na,512000,1430000\nb,512001,1430000\nc,512002,1430000\nd,512003,143"
  summary = """
    4 shelters: 0 settlements, 4 isolated

                  x                y  isolated shelter
         512000.000      1430000.000  a
         512001.000      1430000.000  b
         512002.000      1430000.000  c
         512003.000          143.000  d

    """
  with_tool(() => {
    write_file("survey.csv", input)
    expect run_command("-r 30 survey.csv")
      == CommandResult { stdout: summary, stderr: cut_short_warning }
  })
}

// Input that's refused has only its error. Otherwise only a cut after a line feed goes unseen.
fn check_cut(input: Str, warnings_if_whole: Str) {
  write_file("cut.csv", input)
  for options in ["-r 30", "-r 30 --csv"] {
    found = run_command("{options} cut.csv")
    expect run_command(options, input: input) == found
    if found.exit_code == 0 {
      expect found.stderr
        == warnings_if_whole + if input.ends_with("\n") { "" } else { cut_short_warning }
      expect run_command(options, input: input + "\n")
        == CommandResult { stdout: found.stdout, stderr: warnings_if_whole }
    } else {
      expect found.exit_code == 1 and found.stdout == ""
      expect found.stderr.count("\n") == 1 and not found.stderr.contains("warning")
    }
  }
}

test "a survey that's cut at any byte of a line is refused or gets a warning" with scenarios {
  (x, warning) = each((512_000, ""), (36, degrees_warning))
  whole = "id,x,y\r\na,{x},14\r\n \n\"b\",{x},15\na,{x},16\n"
  size = each(0..whole.size + 1)
  with_tool(() => check_cut(whole[..size], if size > "id,x,y\r\n".size { warning } else { "" }))
}

test "so is one that's read in pieces, wherever the last of them begins" with scenarios {
  whole = camp_at(1, 300)
  size = each(1 << 17, 2 << 17, whole.size - 1) + each(-1, 0, 1)
  with_tool(() => check_cut(whole[..size], degrees_warning))
}

const zero_warning = "shelter-map: warning: a shelter is at 0,0, which may be a missing position\n"

test "shelters at 0,0 get a warning, and are still mapped there" with scenarios {
  stops = "1,1,b,0.000,0.000,4,20,0.000\n,,a,512000.000,1430000.000,1,5,0.000\n"
  summary = """
    2 shelters: 0 settlements, 2 isolated

                  x                y  isolated shelter
         512000.000      1430000.000  a
              0.000            0.000  b

    """
  with_tool(() => {
    write_file(
      "survey.csv",
      "id,x,y,people\na,512000,1430000,5\nb,0,0,5\nc,0,0,5\nd,0,0,5\ne,0,0,5\n",
    )
    expect run_command("-r 30 --water survey.csv")
      == CommandResult { stdout: stops_header + stops, stderr: zero_warning }
    expect run_command("-r 30", input: "id,x,y\na,512000,1430000\nb,0.0004,-0\n")
      == CommandResult { stdout: summary, stderr: zero_warning }
  })
}

// The other shelters are around 0,0, or far from it, or too far for it to be packed with them. The
// largest surveys fill pages of a pile, and are read in pieces.
test "there's a warning just when a shelter is mapped at 0,0, in any row and any output" (seed: u32)
    with scenarios {
  var rng = random.new(seed)
  cells: List<Text> = [
    "0", "-0", "0.000", "0.0004", "-4e-4", " 0 ", "\"0\"", "0.001", "-0.0006", "7",
  ]
  (center, count) = (each(0, 1_430_000, -900_000_000), [1, 9, 300][rng.below(3)])
  var positions =
    List.filled_by(count, _ => "{center + rng.between(1, 50)},{center + rng.below(2)}")
  positions[rng.below(count)] = "{cells[rng.below(cells.size)]},{cells[rng.below(cells.size)]}"
  positions.insert(rng.below(count + 1), "512000,0")
  (width, note) = (rng.below(2) * 3, "-".repeat(500))
  rows =
    List.filled_by(count + 1, i => "n{i.zero_pad(width)},{positions[i]},{rng.below(2)},{note}\n")
  input = "id,x,y,people,note\n" + rows.join("")
  radius = ["0.001", "30", "1000000000"][rng.below(3)]
  output = ["", " --water", " --water --csv", " --water --grid 100"][rng.below(4)]
  with_tool(() => {
    write_file("survey.csv", input)
    table = run_command("-r {radius} --csv survey.csv")
    expect table.exit_code == 0
    expect table.stderr == if table.stdout.contains(",0.000,0.000,") { zero_warning } else { "" }
    expect run_command("-r {radius}{output}", input: input).stderr == table.stderr
  })
}

test "the warnings come in order, and input that's refused gets none" with scenarios {
  (options, input) = ("-r 30 --water --household 5", "id,x,y,persons\na,0,0,50\nb,36,-1,70")
  with_tool(() => {
    expect run_command(options, input: input).stderr
      == degrees_warning + cut_short_warning + zero_warning + no_people_warning
    expect run_command(options, input: input + "\na,0,0,9")
      == CommandResult { exit_code: 1, stderr: "shelter-map: more than one shelter has the id a\n" }
  })
}

test "a bad option or a missing file exits with 2" with scenarios {
  with_tool(() => {
    expect run_command("-r 1 x")
      == CommandResult { exit_code: 2, stderr: "shelter-map: \"x\": no such file or folder\n" }
    for options in ["", "-r 0", "-r -1", "-r 0.0005", "-r 1000000000.001", "-r 1 -m 0"] {
      result = run_command("valley.csv {options}")
      expect result.exit_code == 2 and result.stdout == ""
    }

    expect run_command("valley.csv -r {each("0.001", "1000000000")}").exit_code == 0
    expect run_command("--help").stdout.contains("usage")
  })
}

test "a reader that goes away ends the tool with 141" with scenarios {
  with_tool(() => {
    process = start_command("-r 30 valley.csv")
    process.close_output()
    expect process.wait_for_exit(1m) == 141
  })
}

test "--csv gives each shelter's settlement and role, and quotes ids" with scenarios {
  input = "id,x,y\n\"d,\"\"4\"\"\",9,9\nc,2,0\nb,1,0\na,0,-0\n"
  with_tool(() => {
    expect run_command("-r 1 -m 3 --csv", input: input).stdout == """
      id,x,y,settlement,role
      a,0.000,0.000,1,edge
      b,1.000,0.000,1,core
      c,2.000,0.000,1,edge
      "d,""4""\",9.000,9.000,,isolated

      """
  })
}

test "a tie goes to the core with the first id, in any order of the rows" with scenarios {
  // The east has the first id of all, but it's the cores' ids that count.
  var rows: List<Text> = ["tied,0,0", "10,-10,0", "w1,-20,0", "w2,-20,0"]
  rows += ["9,10,0", "0,20,0", "e2,20,0"]
  var rng = random.new(each(0..8))
  rng.shuffle(edit rows)
  with_tool(() => {
    output = run_command("-r 10 --csv", input: "id,x,y\n{rows.join("\n")}").stdout
    expect output.contains("\n10,-10.000,0.000,1,core\n9,10.000,0.000,2,core\n")
    expect output.contains("\ntied,0.000,0.000,1,edge\n")
  })
}

// All the shelters are in one place. The notes are long, so 999 rows are read in eight pieces.
fn camp_at(x: Int, count: Size) -> Text {
  note = "-".repeat(1000)
  "id,x,y,note\n" + List.filled_by(count, i => "n{i.zero_pad(3)},{x},0,{note}\n").join("")
}

const changed_file = CommandResult {
  exit_code: 2,
  stderr: "shelter-map: \"camp.csv\": it has changed since it was read\n",
}

// Makes a change just before the tool's nth file operation. It's false if there aren't that many.
fn run_with_change(n: Int, change: concurrent fn()) -> (CommandResult, Bool) {
  (result, changed) = sim.pause_at_file_operation(
    n,
    1m,
    () => run_command("-r 1 camp.csv"),
    _ => {
      _ = tasks.sleep(1s)
      change()
    },
  )

  (result, changed is not none)
}

test "a camp that's moved between two pieces of the file isn't split in two" with scenarios {
  with_tool(() => {
    write_file("camp.csv", camp_at(1, 999))
    (result, _) = run_with_change(8, () => write_file("camp.csv", camp_at(9, 999)))
    expect result == changed_file
  })
}

// The smaller file is read whole. Only a change before the first look at the file is too early to
// notice, and then the whole answer is the new file's.
test "a file that changes at any moment of a run is refused" with scenarios {
  count = each(3, 999)
  before = camp_at(1, count)
  after = each(camp_at(9, count), camp_at(1, count - 1), before + "m,5,5,\n", before[..20], "")
  with_tool(() => {
    write_file("camp.csv", after)
    for_after = run_command("-r 1 camp.csv")
    for n in 1..100 {
      write_file("camp.csv", before)
      (result, was_changed) = run_with_change(n, () => write_file("camp.csv", after))
      if not was_changed {
        expect n > 3 and result.stdout.starts_with("{count} shelters: ")
        return
      }

      expect result == if n <= 2 { for_after } else { changed_file }
    }

    panic("a run has fewer than 100 file operations")
  })
}

fn meters(millimeters: Int) -> Text { (F64(millimeters) / 1000.0).to_fixed(3) }

// Returns what the command should print without --csv and with it.
fn expected_outputs(unsorted: [Site], radius: Int, min_shelters: Int) -> (Text, Text) {
  sites = unsorted.sorted_by(site => site.id[..])
  verdicts = model.verdicts(sites, radius, min_shelters)
  groups = model.settlements(sites, verdicts)
  var isolated = List<Site>()
  for i, site in sites {
    if verdicts[i].settlement is none { isolated.push(site) }
  }

  var summary = "{sites.size} shelter{if sites.size == 1 { "" } else { "s" }}: "
  summary += "{groups.size} settlement{if groups.size == 1 { "" } else { "s" }}, "
  summary += "{isolated.size} isolated\n"
  if groups.size > 0 {
    summary += "\nsettlement  shelters         center x         center y\n"
  }

  for i, group in groups {
    summary += "{i + 1}".pad_start(10) + "{group.members.size}".pad_start(10)
    summary += "{meters(group.x).pad_start(17)}{meters(group.y).pad_start(17)}\n"
  }

  if isolated.size > 0 {
    summary += "\n              x                y  isolated shelter\n"
  }

  for site in isolated {
    summary += "{meters(site.x).pad_start(15)}{meters(site.y).pad_start(17)}  {site.id}\n"
  }

  var table = "id,x,y,settlement,role\n"
  for i, site in sites {
    table += "{site.id},{meters(site.x)},{meters(site.y)},"
    table += match groups.find_where(group => group.members.has(i)) {
      some(at) => "{at + 1},{if verdicts[i].is_core { "core" } else { "edge" }}\n"
      none => ",isolated\n"
    }
  }

  (summary, table)
}

type SmallRadius = Int where 1 <= it <= 15
type SmallMinimum = Int where 1 <= it <= 8

test "the whole output matches the model, however the rows are shuffled" (
  seed: u32,
  count: u8,
  radius: SmallRadius,
  min_shelters: SmallMinimum,
) with scenarios {
  var sites = List<Site>(), rng = random.new(seed)

  // The ids are sorted as text, numbered, or numbered and long. Some maps are in UTM's range, and
  // some are where four tiles meet.
  (prefix, digit_count) = each(("s", 1), ("SH-", 8), ("the long valley ", 10))
  corner = tiling.max_width / 2 * geometry.cell_side(radius)
  (dx, dy) = each((0, if digit_count == 8 { 4_512_345_678 } else { 0 }), (corner, -corner))
  for i, point in layouts.camps(seed, count / 3) {
    sites.push(Site { id: prefix + i.zero_pad(digit_count), x: point.x + dx, y: point.y + dy })
  }

  (summary, table) = expected_outputs(sites, radius, min_shelters)
  is_small = sites.size > 0 and sites.all(site => max(site.x.abs(), site.y.abs()) <= 180_000)
  var stderr: Text = if is_small { degrees_warning } else { "" }
  if sites.any(site => site.x == 0 and site.y == 0) { stderr += zero_warning }
  with_tool(() => {
    for (option, expected) in [("", summary), (" --csv", table)] {
      rng.shuffle(edit sites)
      rows = sites.map(site => "{site.id},{meters(site.x)},{meters(site.y)}\n")
      input = "id,x,y\n{rows.join("")}"
      expect run_command("-r {meters(radius)} -m {min_shelters}{option}", input: input)
        == CommandResult { stdout: expected, stderr }
    }
  })
}

const stops_header = "point,settlement,id,x,y,shelters,people,longest_walk\n"

test "by default, a point serves up to 250 people within 500 meters" with scenarios {
  (walk, people) = (each("500", "500.001"), each(125, 126))
  input = "id,x,y,people\n\"a,1\",512000,0,125\nb,512000,{walk},{people}\nc,-900,0,7\nd,0,0,0\n"
  points = if walk == "500" and people == 125 {
    "1,1,\"a,1\",512000.000,0.000,2,250,500.000\n"
  } else {
    "1,1,\"a,1\",512000.000,0.000,1,125,0.000\n"
      + "2,1,b,512000.000,{walk}{if walk == "500" { ".000" } else { "" }},1,{people},0.000\n"
  }

  with_tool(() => {
    expect run_command("-r 600 -m 2 --water", input: input) == CommandResult {
      stdout: stops_header + points + ",,c,-900.000,0.000,1,7,0.000\n",
      stderr: zero_warning,
    }
  })
}

test "a survey with nobody in it has no stops, and the usual warnings" with scenarios {
  with_tool(() => {
    expect run_command("-r 1 --water", input: "id,x,y,people\n")
      == CommandResult { stdout: stops_header }
    expect run_command("-r 1 -m {each(1, 2)} --water", input: "id,x,y,people\na,1,2,0")
      == CommandResult { stdout: stops_header, stderr: degrees_warning + cut_short_warning }
  })
}

test "people that can't be read exit with 1, but only with --water" with scenarios {
  input = "id,x,y,people\na,512000,1430000,4\nb,512010,1430000,about 5\n"
  with_tool(() => {
    expect run_command("-r 30 --water --household 5", input: input) == CommandResult {
      exit_code: 1,
      stderr: "shelter-map: line 3: people isn't a number from 0 to 1,000,000, in digits alone\n",
    }

    expect run_command("-r 30 --water", input: "id,x,y\na,512000,1430000\n") == CommandResult {
      exit_code: 1,
      stderr: "shelter-map: line 1: the header has no column named people\n",
    }

    expect run_command("-r 30", input: input)
      == run_command("-r 30", input: input.replace("people", "note"))
  })
}

const no_people_warning =
  "shelter-map: warning: there's no column people, so --household was used for every shelter\n"

const blank_people_warning =
  "shelter-map: warning: the column people is blank, so --household was used for every shelter\n"

test "people in a column of another name get a warning, and the same plan" with scenarios {
  (input, stderr) = each(
    ("id,x,y,persons\na,1000,1000,50\nb,1000,1010,70\n", no_people_warning),
    ("id,x,y,people,persons\na,1000,1000,,50\nb,1000,1010,,70\n", blank_people_warning),
  )

  with_tool(() => {
    expect run_command("-r 30 -m 1 --water --household 5", input: input)
      == CommandResult { stdout: stops_header + "1,1,a,1000.000,1000.000,2,10,10.000\n", stderr }
  })
}

// No cell has the household's 5, so the output shows whether it stood in for every shelter. At most
// one row has a count of its own, and the larger surveys are read in pieces.
test "--household stands in for everyone in silence only if every column was read" (seed: u32)
    with scenarios {
  var rng = random.new(seed)
  (has_people, other_count) = (each(false, true), each(0..3))
  others: List<Text> = ["persons", "people 2026", "peple", "note", ""]
  var names: List<Text> = ["id", "x", "y"] + List.filled_by(other_count, _ => others[rng.below(5)])
  if has_people { names.push(" People") }
  rng.shuffle(edit names)
  count = [0, 1, 3, 40][rng.below(4)]
  (counted, width, blank) = (rng.between(-count, count), rng.below(2) * 2, ["", " "][rng.below(2)])
  own = ["0", "7", "\"7\""][rng.below(3)]
  rows = List.filled_by(count, i => names.map(name => match name {
    "id" => "n{i.zero_pad(width)}{" ".repeat(4000)}"
    "x" | "y" => "1000"
    " People" => "{if i == counted { own } else { blank }}"
    else => "50"
  }))

  input = ([names] + rows).map(cells => cells.join(",") + "\n").join("")
  with_tool(() => {
    write_file("survey.csv", input)
    options = "-r 30 --water --household 5 --csv"
    found = run_command("{options} survey.csv")
    expect found.exit_code == 0 and run_command(options, input: input) == found
    is_for_all = found.stdout.lines()[1..].all(row => row.split(',').get(5) == "5")
    may_mislead = other_count > 0 and is_for_all and (count > 0 or not has_people)
    warning = if has_people { blank_people_warning } else { no_people_warning }
    expect found.stderr == if may_mislead { warning } else { "" }
    expect run_command("-r 30 --csv survey.csv").stderr == ""
  })
}

test "a no-break space doesn't hide a repeated id" with scenarios {
  input = "id,x,y,people\na,1000,1000,5\na\u{a0},1000,1000,5\n"
  with_tool(() => {
    expect run_command("-r 30 -m 1 --water", input: input)
      == CommandResult { exit_code: 1, stderr: "shelter-map: more than one shelter has the id a\n" }
  })
}

test "no-break spaces are ignored around a name or an id, and stay inside an id" with scenarios {
  input = """
    \u{a0}id,x,y,people\u{a0}
     \u{a0}città\u{a0} \u{a0},1000,1000,50
    block\u{a0}4,1000,1010,70
    \u{a0}a,1000,1020,

    """
  table = """
    id,x,y,settlement,role,people,point
    a,1000.000,1020.000,1,core,5,1
    block\u{a0}4,1000.000,1010.000,1,core,70,1
    città,1000.000,1000.000,1,core,50,1

    """
  with_tool(() => {
    expect run_command("-r 30 -m 1 --water --household 5 --csv", input: input)
      == CommandResult { stdout: table }
  })
}

test "the options for water have their ranges, and need --water" with scenarios {
  (option, least, most, bad) = each(
    ("--walk", "0.001", "1000000000", "0 0.0005 1000000000.001"),
    ("--capacity", "1", "1000000000", "0 2.5 1000000001"),
    ("--household", "1", "1000000", "0 2.5 1000001"),
  )

  input = "id,x,y,people\na,512000,1430000,4\n"
  with_tool(() => {
    for value in [least, most, "100", "250", "500"] {
      expect run_command("-r 30 --water {option} {value}", input: input).exit_code == 0
      alone = run_command("-r 30 {option} {value}", input: input)
      expect alone.exit_code == 2 and alone.stdout == "" and alone.stderr.contains("need --water")
    }

    for value in bad.words() {
      result = run_command("-r 30 --water {option} {value}", input: input)
      expect result.exit_code == 2 and result.stdout == ""
    }
  })
}

test "an isolated shelter joins the nearest point, or needs a separate visit" with scenarios {
  stops = """
    1,1,river-4,512020.000,1430016.000,6,31,226.884
    2,2,hill-2,512410.000,1430304.000,4,19,12.530
    ,,ridge,513050.250,1431200.000,1,9,0.000

    """
  with_tool(() => {
    expect run_command("-r 30 --water valley.csv") == CommandResult { stdout: stops_header + stops }
  })
}

test "a long settlement is cut for the walk, which an isolated shelter may just reach"
    with scenarios {
  road = List.filled_by(6, i => "road-{i + 1},512000,{1_430_000 + 25 * i}\n").join("")
  input = "id,x,y\n{road}near,512030,1429985\nfar,511970,1429984.999\n"
  stops = """
    1,1,road-2,512000.000,1430025.000,4,20,50.000
    2,1,road-5,512000.000,1430100.000,3,15,25.000
    ,,far,511970.000,1429984.999,1,5,0.000

    """
  with_tool(() => {
    expect run_command("-r 25 -m 2 --water --walk 50 --household 5", input: input)
      == CommandResult { stdout: stops_header + stops }
  })
}

test "isolated shelters fill the points in order of id, and one shelter may be over capacity"
    with scenarios {
  input = """
    id,x,y,people
    a,512000,1430000,4
    b,512010,1430000,4
    c,512020,1430000,4
    d,512030,1430000,4
    school,512040,1430000,12
    9,512000,1430040,2
    10,512000,1430080,2
    8,512060,1430060,3

    """
  stops = """
    1,1,a,512000.000,1430000.000,3,10,80.000
    2,1,c,512020.000,1430000.000,3,10,44.722
    3,1,school,512040.000,1430000.000,1,12,0.000
    ,,8,512060.000,1430060.000,1,3,0.000

    """
  with_tool(() => {
    expect run_command("-r 10 -m 2 --water --capacity 10", input: input)
      == CommandResult { stdout: stops_header + stops }
  })
}

fn id_and_position(site: Site) -> Text { "{site.id},{meters(site.x)},{meters(site.y)}" }

fn expected_stops(points: [water_model.Numbered], visits: [Home]) -> Text {
  var stops: Text = stops_header
  for k, point in points {
    stops += "{k + 1},{point.settlement},{id_and_position(point.site)},{point.homes.size},"
    stops += "{water_model.people_in(point.homes)},{meters(water_model.longest_walk(point))}\n"
  }

  for home in visits {
    stops += ",,{id_and_position(home.place)},1,{home.people},0.000\n"
  }

  stops
}

test "--csv adds each shelter's people and point" with scenarios {
  rows = valley.utf8_lossy().lines()[1..].reversed()
  table = """
    id,x,y,settlement,role,people,point
    ford,512210.000,1430140.000,,isolated,6,4
    hill-1,512400.000,1430300.000,2,core,5,3
    hill-2,512410.000,1430304.000,2,core,2,4
    hill-3,512404.000,1430315.000,2,core,8,3
    hill-4,512415.500,1430312.000,2,core,4,4
    ridge,513050.250,1431200.000,,isolated,9,
    river-1,512000.000,1430000.000,1,core,6,1
    river-2,512012.000,1430005.000,1,core,4,2
    river-3,512006.000,1430018.000,1,core,5,1
    river-4,512020.000,1430016.000,1,core,7,2
    river-5,512045.000,1430020.000,1,edge,3,2

    """
  with_tool(() => {
    expect run_command(
      "-r 30 --water --capacity 16 --csv",
      input: "id,x,y,people\n{rows.join("\n")}\n",
    ) == CommandResult { stdout: table }
  })
}

test "a shelter with 0 people counts toward its settlement, but has no point" with scenarios {
  input = """
    id,People,x,y
    a,4,512000,1430000
    b,0,512020,1430000
    c,,512040,1430000
    d, 3 ,512060,1430000
    e,0,513000,1430000
    f,0,513010,1430000
    g,0,512000,1430100
    "h, east",,512100,1430000

    """
  table = """
    id,x,y,settlement,role,people,point
    a,512000.000,1430000.000,1,core,4,1
    b,512020.000,1430000.000,1,core,0,
    c,512040.000,1430000.000,1,core,6,1
    d,512060.000,1430000.000,1,core,3,1
    e,513000.000,1430000.000,2,core,0,
    f,513010.000,1430000.000,2,core,0,
    g,512000.000,1430100.000,,isolated,0,
    "h, east",512100.000,1430000.000,,isolated,6,1

    """
  with_tool(() => {
    expect run_command("-r 20 -m 2 --water --household 6 --csv", input: input)
      == CommandResult { stdout: table }
  })
}

// Adds two columns to the table without water. Its rows and the homes are both in order of id.
fn expected_table(plain: Str, homes: [Home], points: [water_model.Numbered]) -> Text {
  var table = "{plain.lines()[0]},people,point\n"
  for i, home in homes {
    point = points.find_where(point => point.homes.has(home)).map(k => "{k + 1}") else ""
    table += "{plain.lines()[i + 1]},{home.people},{point}\n"
  }

  table
}

fn expect_shuffled_plan(
  options: Str,
  take homes: List<Home>,
  stops: Str,
  table: Str,
  edit rng: random.Rng,
) {
  with_tool(() => {
    for (option, expected) in [("", stops), (" --csv", table)] {
      rng.shuffle(edit homes)
      rows = homes.map(home => "{id_and_position(home.place)},{home.people}\n")
      expect run_command(options + option, input: "id,x,y,people\n{rows.join("")}")
        == CommandResult { stdout: expected }
    }
  })
}

test "the whole plan matches the model, however the rows are shuffled" (
  seed: u32,
  count: u8,
  radius: SmallRadius,
  min_shelters: SmallMinimum,
) with scenarios {
  var homes = List<Home>(), rng = random.new(seed)
  (digit_count, first) = each((1, 0), (8, 1000))
  for i, point in layouts.camps(seed, count / 2) {
    place = Site {
      id: "s{(first + 2 * i).zero_pad(digit_count)}",
      x: point.x - 512_000_000,
      y: point.y,
    }

    homes.push(Home { place, people: if rng.below(20) == 0 { 40 } else { rng.below(6) } })
  }

  (walk, capacity) = (rng.between(1, each(10, 150)), rng.between(1, each(12, 100)))
  homes.sort_by(home => home.place.id[..])
  (points, visits) = water_model.plan(homes, radius, min_shelters, walk, capacity)
  options =
    "-r {meters(radius)} -m {min_shelters} --water --walk {meters(walk)} --capacity {capacity}"
  (_, plain) = expected_outputs(homes.map(home => home.place), radius, min_shelters)
  (stops, table) = (expected_stops(points, visits), expected_table(plain, homes, points))
  expect_shuffled_plan(options, homes, stops, table, edit rng)
}

const camp_and_strays = """
  id,x,y,people
  a,512013.250,1430016.400,5
  b,512003.250,1430016.400,6
  c,512023.250,1430016.400,4
  d,512013.250,1430026.400,7
  e,512013.250,1430041,0
  ford,512130,1430180,6
  ridge,513053.250,1431207.125,9

  """

test "with --grid, a point stands at a crossing, and a separate visit stays put" with scenarios {
  stops = """
    1,1,a,512010.000,1430020.000,5,28,200.000
    ,,ridge,513053.250,1431207.125,1,9,0.000

    """
  with_tool(() => {
    write_file("survey.csv", camp_and_strays)
    expect run_command("-r 30 --water --grid 10 survey.csv")
      == CommandResult { stdout: stops_header + stops }
  })
}

test "a half goes upward to the grid, and the site has a walk too" with scenarios {
  input =
    "id,x,y,people\na,512015,1430014.999,3\nb,-1015,-1015.001,4\nc,-4.999,2000,5\nd,7000,8000,6\n"
  stops = """
    1,1,a,512020.000,1430010.000,1,3,7.071
    2,2,b,-1010.000,-1020.000,1,4,7.071
    3,3,c,0.000,2000.000,1,5,4.999
    4,4,d,7000.000,8000.000,1,6,0.000

    """
  camp = "id,x,y\n\"camp, north\",600012.5,1500037.5\ncamp-2,600015.5,1500041.5\n"
    + "camp-3,600009.5,1500033.5\n"
  with_tool(() => {
    expect run_command("-r 30 -m 1 --water --grid 10", input: input)
      == CommandResult { stdout: stops_header + stops }
    expect run_command("-r 30 -m 3 --water --household 5 --grid 25", input: camp) == CommandResult {
      stdout: stops_header + "1,1,\"camp, north\",600025.000,1500050.000,3,15,22.639\n",
    }
  })
}

test "points that land on one crossing keep a row each" with scenarios {
  input = "id,x,y,people\na,1010,2000,8\nb,1030,2000,8\nc,990,2000,30\n"
  stops = """
    1,1,a,1000.000,2000.000,1,8,10.000
    2,1,b,1000.000,2000.000,1,8,30.000
    3,1,c,1000.000,2000.000,1,30,10.000

    """
  with_tool(() => {
    expect run_command("-r 30 -m 2 --water --capacity 10 --grid 100", input: input)
      == CommandResult { stdout: stops_header + stops }
  })
}

test "an isolated shelter joins the nearest site, and not the nearest crossing" with scenarios {
  input = "id,x,y,people\na1,1040,5000,2\na2,1040,5000,2\nb1,1240,5000,3\nb2,1240,5000,3\n"
    + "lone,1120,5000,4\n"
  stops = """
    1,1,a1,1000.000,5000.000,3,8,120.000
    2,2,b1,1200.000,5000.000,2,6,40.000

    """
  with_tool(() => {
    expect run_command("-r 30 -m 2 --water --grid 100", input: input)
      == CommandResult { stdout: stops_header + stops }
  })
}

test "a point stays at its site if the crossing would put someone beyond the walk" with scenarios {
  (x, row) = each(
    ("1500", "1,1,a1,1000.000,5000.000,3,8,500.000\n"),
    ("1500.001", "1,1,a1,1040.000,5000.000,3,8,460.001\n"),
  )

  // It's the same whether far is in the settlement or joins it. Nobody walks from empty.
  input = "id,x,y,people\na1,1040,5000,2\na2,1040,5000,2\nfar,{x},5000,4\nempty,1530,5000,0\n"
    + "b1,9240,5000,3\nb2,9240,5000,3\n"
  with_tool(() => {
    expect run_command("-r {each(20, 500)} -m 2 --water --grid 100", input: input)
      == CommandResult { stdout: stops_header + row + "2,2,b1,9200.000,5000.000,2,6,40.000\n" }
  })
}

test "a point stays at its site if the site itself would be beyond the walk" with scenarios {
  (walk, row) = each(
    ("5", "1,1,a,1000.000,2000.000,1,8,5.000\n"),
    ("4.999", "1,1,a,1003.000,2004.000,1,8,0.000\n"),
  )

  input = "id,x,y,people\na,1003,2004,8\n"
  with_tool(() => {
    expect run_command("-r 30 -m 1 --water --walk {walk} --grid 10", input: input)
      == CommandResult { stdout: stops_header + row }
  })
}

test "the grid works at the map's edge, and with the longest walk" with scenarios {
  input = "id,x,y,people\na,-999999960,1e9,1\nb,-999999960,1e9,1\nfar,{each(0, 40)},1e9,1\n"
  x = if input.contains("far,0") { "-1000000000.000" } else { "-999999960.000" }
  with_tool(() => {
    expect run_command("-r 1 -m 2 --water --walk 1000000000 --grid 100", input: input)
      == CommandResult { stdout: stops_header + "1,1,a,{x},1000000000.000,3,3,1000000000.000\n" }
  })
}

test "--grid leaves the rows of --csv as they are" with scenarios {
  table = """
    id,x,y,settlement,role,people,point
    a,512013.250,1430016.400,1,core,5,1
    b,512003.250,1430016.400,1,core,6,1
    c,512023.250,1430016.400,1,core,4,1
    d,512013.250,1430026.400,1,core,7,1
    e,512013.250,1430041.000,1,core,0,
    ford,512130.000,1430180.000,,isolated,6,1
    ridge,513053.250,1431207.125,,isolated,9,

    """
  with_tool(() => {
    expect run_command("-r 30 --water --grid 100 --csv", input: camp_and_strays)
      == CommandResult { stdout: table }
  })
}

test "--grid takes only its nine values, and needs --water" with scenarios {
  with_tool(() => {
    for value in "1 2 4 5 10 20 25 50 100 10.0".words() {
      expect run_command("-r 30 --water --grid {value}", input: camp_and_strays).exit_code == 0
      alone = run_command("-r 30 --grid {value}", input: camp_and_strays)
      expect alone.exit_code == 2 and alone.stdout == "" and alone.stderr.contains("needs --water")
    }

    for value in "30 0 -10 3 2.5 0.001 10.0001 200 1000 ten 9223372036854775807".words() {
      result = run_command("-r 30 --water --grid {value}", input: camp_and_strays)
      expect result.exit_code == 2 and result.stdout == "" and result.stderr.contains("--grid")
    }
  })
}

test "the plan on a grid matches the model, however the rows are shuffled" (
  seed: u32,
  count: u8,
  steps: SmallRadius,
  min_shelters: SmallMinimum,
) with scenarios {
  // The shelters are whole steps apart, so that many are halfway between two lines.
  step = 100
  var homes = List<Home>(), rng = random.new(seed)
  for i, point in layouts.camps(seed, count / 3) {
    place = Site { id: "s{i}", x: step * point.x + 512_000_000, y: step * point.y }
    homes.push(Home { place, people: rng.below(6) })
  }

  (radius, spacing) = (step * steps, each(1, 2, 5))
  (walk, capacity) = (step * rng.between(1, each(10, 60)), rng.between(1, 50))
  homes.sort_by(home => home.place.id[..])
  (points, visits) = water_model.plan(homes, radius, min_shelters, walk, capacity)
  moved = points.map(point => water_model.on_grid(point, 1000 * spacing, walk))
  options = "-r {meters(radius)} -m {min_shelters} --water --walk {meters(walk)}"
    + " --capacity {capacity} --grid {spacing}"
  (_, plain) = expected_outputs(homes.map(home => home.place), radius, min_shelters)
  (stops, table) = (expected_stops(moved, visits), expected_table(plain, homes, points))
  expect_shuffled_plan(options, homes, stops, table, edit rng)
}
