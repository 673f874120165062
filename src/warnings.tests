// Tests each warning through the command, in the order in which they're given.
import random
import server/scenarios { CommandResult, run_command, write_file }
import ./command {
  blank_people_warning, camp_at, cut_short_warning, degrees_warning, meters, no_people_warning,
  stops_header, with_tool, zero_warning,
}

test "longitudes and latitudes get a warning, and the same map" with scenarios {
  kenya = "id,x,y\nNairobi,36.82,-1.29\nMombasa,39.66,-4.04\nKisumu,34.76,-0.09\nWajir,40.06,1.75\n"
  summary = """
    4 shelters: 1 settlement, 0 isolated

    settlement  shelters         center x         center y
             1         4           37.825           -0.917

    """
  table = "id,x,y,settlement,role\na,-180.000,180.000,,isolated\nb,180.000,-180.000,,isolated\n"
  with_tool(() => {
    expect run_command("-r 30", input: kenya)
      == CommandResult { stdout: summary, stderr: degrees_warning }
    write_file("survey.csv", "id,x,y\na,-180,180\nb,180,-180\n")
    expect run_command("-r 30 --csv survey.csv")
      == CommandResult { stdout: table, stderr: degrees_warning }
  })
}

// There are enough rows to fill pages of a pile, and they're long enough to be read in pieces.
test "one coordinate beyond 180, in any row, is enough to show meters" (seed: u32) with scenarios {
  var rng = random.new(seed)
  (size, is_degrees) = each(("180", true), ("180.0004", true), ("180.001", false), ("9e8", false))
  with_tool(() => {
    count = [1, 9, 300][rng.below(3)]
    least = [-180_000, 170_000][rng.below(2)]
    var cells = List.filled_by(2 * count, _ => meters(rng.between(least, 180_000)))
    cells[rng.below(cells.size)] = ["", "-"][rng.below(2)] + size
    (width, note) = (rng.below(2) * 3, "-".repeat(1000))
    rows =
      List.filled_by(count, i => "n{i.zero_pad(width)},{cells[2 * i]},{cells[2 * i + 1]},{note}\n")
    input = "id,x,y,note\n" + rows.join("")
    write_file("survey.csv", input)
    options = ["-r 1", "-r 30 --csv"][rng.below(2)]
    from_file = run_command("{options} survey.csv")
    expect from_file.exit_code == 0
    expect from_file.stderr == if is_degrees { degrees_warning } else { "" }
    expect run_command(options, input: input) == from_file
  })
}

test "a file that was cut short inside a number gets a warning, and the same map" with scenarios {
  input = "id,x,y\na,512000,1430000\nb,512001,1430000\nc,512002,1430000\nd,512003,143"
  summary = """
    4 shelters: 0 settlements, 4 isolated

                  x                y  isolated shelter
         512000.000      1430000.000  a
         512001.000      1430000.000  b
         512002.000      1430000.000  c
         512003.000          143.000  d

    """
  with_tool(() => {
    write_file("survey.csv", input)
    expect run_command("-r 30 survey.csv")
      == CommandResult { stdout: summary, stderr: cut_short_warning }
  })
}

// Input that's refused has only its error. Otherwise only a cut after a line feed goes unseen.
fn check_cut(input: Str, warnings_if_whole: Str) {
  write_file("cut.csv", input)
  for options in ["-r 30", "-r 30 --csv"] {
    found = run_command("{options} cut.csv")
    expect run_command(options, input: input) == found
    if found.exit_code == 0 {
      expect found.stderr
        == warnings_if_whole + if input.ends_with("\n") { "" } else { cut_short_warning }
      expect run_command(options, input: input + "\n")
        == CommandResult { stdout: found.stdout, stderr: warnings_if_whole }
    } else {
      expect found.exit_code == 1 and found.stdout == ""
      expect found.stderr.count("\n") == 1 and not found.stderr.contains("warning")
    }
  }
}

test "a survey that's cut at any byte of a line is refused or gets a warning" with scenarios {
  (x, warning) = each((512_000, ""), (36, degrees_warning))
  whole = "id,x,y\r\na,{x},14\r\n \n\"b\",{x},15\na,{x},16\n"
  size = each(0..whole.size + 1)
  with_tool(() => check_cut(whole[..size], if size > "id,x,y\r\n".size { warning } else { "" }))
}

test "a large survey that's cut near the end of a piece is refused or gets a warning"
    with scenarios {
  whole = camp_at(1, 300)
  size = each(1 << 17, 2 << 17, whole.size - 1) + each(-1, 0, 1)
  with_tool(() => check_cut(whole[..size], degrees_warning))
}

test "shelters at 0,0 get a warning, and are still mapped there" with scenarios {
  stops = "1,1,b,0.000,0.000,4,20,0.000\n,,a,512000.000,1430000.000,1,5,0.000\n"
  summary = """
    2 shelters: 0 settlements, 2 isolated

                  x                y  isolated shelter
         512000.000      1430000.000  a
              0.000            0.000  b

    """
  with_tool(() => {
    write_file(
      "survey.csv",
      "id,x,y,people\na,512000,1430000,5\nb,0,0,5\nc,0,0,5\nd,0,0,5\ne,0,0,5\n",
    )
    expect run_command("-r 30 --water survey.csv")
      == CommandResult { stdout: stops_header + stops, stderr: zero_warning }
    expect run_command("-r 30", input: "id,x,y\na,512000,1430000\nb,0.0004,-0\n")
      == CommandResult { stdout: summary, stderr: zero_warning }
  })
}

// The other shelters are around 0,0, or far from it, or too far for it to be packed with them. The
// largest surveys fill pages of a pile, and are read in pieces.
test "there's a warning just when a shelter is mapped at 0,0, in any row and any output" (seed: u32)
    with scenarios {
  var rng = random.new(seed)
  cells: List<Text> = [
    "0", "-0", "0.000", "0.0004", "-4e-4", " 0 ", "\"0\"", "0.001", "-0.0006", "7",
  ]
  (center, count) = (each(0, 1_430_000, -900_000_000), [1, 9, 300][rng.below(3)])
  var positions =
    List.filled_by(count, _ => "{center + rng.between(1, 50)},{center + rng.below(2)}")
  positions[rng.below(count)] = "{cells[rng.below(cells.size)]},{cells[rng.below(cells.size)]}"
  positions.insert(rng.below(count + 1), "512000,0")
  (width, note) = (rng.below(2) * 3, "-".repeat(500))
  rows =
    List.filled_by(count + 1, i => "n{i.zero_pad(width)},{positions[i]},{rng.below(2)},{note}\n")
  input = "id,x,y,people,note\n" + rows.join("")
  radius = ["0.001", "30", "1000000000"][rng.below(3)]
  output = ["", " --water", " --water --csv", " --water --grid 100"][rng.below(4)]
  with_tool(() => {
    write_file("survey.csv", input)
    table = run_command("-r {radius} --csv survey.csv")
    expect table.exit_code == 0
    expect table.stderr == if table.stdout.contains(",0.000,0.000,") { zero_warning } else { "" }
    expect run_command("-r {radius}{output}", input: input).stderr == table.stderr
  })
}

test "people in a column of another name get a warning, and the same plan" with scenarios {
  (input, stderr) = each(
    ("id,x,y,persons\na,1000,1000,50\nb,1000,1010,70\n", no_people_warning),
    ("id,x,y,people,persons\na,1000,1000,,50\nb,1000,1010,,70\n", blank_people_warning),
    ("id,x,y,people,persons\na,1000,1000,,50\nb,1000,1010, ,70\n", blank_people_warning),
  )

  with_tool(() => {
    expect run_command("-r 30 -m 1 --water --household 5", input: input)
      == CommandResult { stdout: stops_header + "1,1,a,1000.000,1000.000,2,10,10.000\n", stderr }
  })
}

test "a survey with no shelters still gets the warning that it has no column people"
    with scenarios {
  with_tool(() => {
    expect run_command("-r 30 --water --household 5", input: "id,x,y,persons\n")
      == CommandResult { stdout: stops_header, stderr: no_people_warning }
  })
}

// No cell has the household's 5, so the output shows whether it stood in for every shelter. At most
// one row has a count of its own, and the larger surveys are read in pieces.
test "--household stands in for everyone in silence only if every column was read" (seed: u32)
    with scenarios {
  var rng = random.new(seed)
  (has_people, other_count) = (each(false, true), each(0..3))
  others: List<Text> = ["persons", "people 2026", "peple", "note", ""]
  var names: List<Text> = ["id", "x", "y"] + List.filled_by(other_count, _ => others[rng.below(5)])
  if has_people { names.push(" People") }
  rng.shuffle(edit names)
  count = [0, 1, 3, 40][rng.below(4)]
  (counted, width, blank) = (rng.between(-count, count), rng.below(2) * 2, ["", " "][rng.below(2)])
  own = ["0", "7", "\"7\""][rng.below(3)]
  rows = List.filled_by(count, i => names.map(name => match name {
    "id" => "n{i.zero_pad(width)}{" ".repeat(4000)}"
    "x" | "y" => "1000"
    " People" => "{if i == counted { own } else { blank }}"
    else => "50"
  }))

  input = ([names] + rows).map(cells => cells.join(",") + "\n").join("")
  with_tool(() => {
    write_file("survey.csv", input)
    options = "-r 30 --water --household 5 --csv"
    found = run_command("{options} survey.csv")
    expect found.exit_code == 0 and run_command(options, input: input) == found
    is_for_all = found.stdout.lines()[1..].all(row => row.split(',').get(5) == "5")
    may_mislead = other_count > 0 and is_for_all and (count > 0 or not has_people)
    warning = if has_people { blank_people_warning } else { no_people_warning }
    expect found.stderr == if may_mislead { warning } else { "" }
    expect run_command("-r 30 --csv survey.csv").stderr == ""
  })
}

test "the warnings come in order, and input that's refused gets none" with scenarios {
  (options, input) = ("-r 30 --water --household 5", "id,x,y,persons\na,0,0,50\nb,36,-1,70")
  with_tool(() => {
    expect run_command(options, input: input).stderr
      == degrees_warning + cut_short_warning + zero_warning + no_people_warning
    expect run_command(options, input: input + "\na,0,0,9")
      == CommandResult { exit_code: 1, stderr: "shelter-map: more than one shelter has the id a\n" }
  })
}
