// Tests how the command meets input that could give a wrong map, and when it refuses it.
import sim
import tasks
import server/scenarios { CommandResult, run_command, write_file }
import ./command { camp_at, stops_header, with_tool, zero_warning }

fn stray_quote_on(line: Int) -> CommandResult {
  problem =
    "a stray quote may be hiding shelters: the row spans lines and has enough commas for two"
  CommandResult { exit_code: 1, stderr: "shelter-map: line {line}: {problem}\n" }
}

const ditto_marks = """
  id,x,y,note
  a,512000,1430000,tent
  b,512010,1430000,"
  c,512020,1430000,hut
  d,512030,1430000,"
  e,512040,1430000,hut

  """

test "a survey with ditto marks is refused, and loses no shelters" with scenarios {
  note_first = "id,note,x,y\na,tent,512000,1430000\nb,\",512010,1430000\nc,\",512900,1430000\n"
  three_each = "id,x,y,type,roof,floor\na,512000,1430000,hut,tin,earth\n"
    + "b,512010,1430000,\",\",\"\nc,512020,1430000,\",\",\"\n"
  with_tool(() => {
    write_file("survey.csv", ditto_marks)
    expect run_command("-r 30 survey.csv") == stray_quote_on(3)
    expect run_command("-r 30 --csv", input: note_first) == stray_quote_on(3)
    expect run_command("-r 30", input: three_each) == stray_quote_on(3)
  })
}

test "a real note is refused only if it spans lines and has the commas of two rows" with scenarios {
  accepted = """
    id,x,y,note
    a,0,0,"torn, wet,
    and cold"
    b,10,0,"one, two, three, four, five"
    c,20,0,hut
    d,30,0,hut
    e,0,180.001,hut

    """
  refused = """
    id,x,y,note
    a,512000,1430000,"two
    lines"
    b,512010,1430000,"torn, wet,
    cold, and dark"

    """
  table = """
    id,x,y,settlement,role
    a,0.000,0.000,1,core
    b,10.000,0.000,1,core
    c,20.000,0.000,1,core
    d,30.000,0.000,1,core
    e,0.000,180.001,,isolated

    """
  with_tool(() => {
    write_file("survey.csv", accepted)
    expect run_command("-r 30 --csv survey.csv")
      == CommandResult { stdout: table, stderr: zero_warning }
    expect run_command("-r 30", input: refused) == stray_quote_on(4)
  })
}

fn header_refused(problem: Str) -> CommandResult {
  stderr = "shelter-map: line 1: a stray quote may be hiding shelters: the header {problem}\n"
  CommandResult { exit_code: 1, stderr }
}

test "a header that has swallowed the whole survey is refused" with scenarios {
  expected = header_refused("spans lines and has no shelter after it")
  one_shelter = "id,x,y,\"roof (tin, tarp, mud, straw)\ntype\",\"note\na\",1000,2000,tin,z\n\n"
  with_tool(() => {
    write_file("survey.csv", "\"roof\ntype\",id,x,y,\"note\ntin,a,1000,2000,z\n\",b,1005,2000,z\n")
    expect run_command("-r 30 survey.csv") == expected
    expect run_command("-r 30 --csv", input: one_shelter) == expected
  })
}

test "a header that has swallowed a shelter is refused, if the other rows are joined to match"
    with scenarios {
  input = """
    "roof
    type",id,x,y,"note
    ",a,1000,2000,z
    tin,b,1005,2000,"
    ",c,1010,2000,z

    """
  with_tool(() => {
    expect run_command("-r 30", input: input)
      == header_refused("and every row span lines and may each be two rows")
  })
}

test "a header that spans lines is read if it has shelters after it" with scenarios {
  input = "\"roof\ntype\",id,x,y,people\ntin,a,0,0.001,4\nmud,b,0,2000,\ntin,c,3000,0,6\n"
  stops = """
    1,1,a,0.000,0.001,1,4,0.000
    2,2,b,0.000,2000.000,1,5,0.000
    3,3,c,3000.000,0.000,1,6,0.000

    """
  with_tool(() => {
    expect run_command("-r 30 -m 1 --water --household 5", input: input)
      == CommandResult { stdout: stops_header + stops }
  })
}

test "a header that could be two rows is read if one of its rows is on one line" with scenarios {
  input = """
    "roof
    type",id,x,y,"people
    in",2024,2025,2026,2027
    tin,a,1000,2000,"by
    count",4,5,6,7
    mud,b,1005,2000,,4,5,6,7

    """
  table = "id,x,y,settlement,role\na,1000.000,2000.000,1,core\nb,1005.000,2000.000,1,core\n"
  with_tool(() => {
    expect run_command("-r 30 -m 2 --csv", input: input) == CommandResult { stdout: table }
  })
}

test "a header that gained columns from a shelter is refused, though the next row fits it"
    with scenarios {
  with_tool(() => {
    write_file("survey.csv", "id,x,y,roof,\"\na,1000,2000,\",earth\nb,1005,2000,tin,z,earth\n")
    expect run_command("-r 30 survey.csv") == stray_quote_on(1)
  })
}

// Each of these headers also repeats a column and has the commas of two rows.
test "a header with several faults is refused for the first of them" with scenarios {
  header = "id,x,y,y,\"\na,1,2,3,\",earth\n"
  with_tool(() => {
    expect run_command("-r 30", input: header)
      == header_refused("spans lines and has no shelter after it")
    expect run_command("-r 30", input: header + "b,3,4,5,\"\nc,5,6,7,\",earth\n")
      == header_refused("and every row span lines and may each be two rows")
    expect run_command("-r 30", input: header + each("b,3,4,5,tin,earth\n", "\"b"))
      == stray_quote_on(1)
  })
}

test "a survey with only a line feed in quotes is refused for a stray quote" with scenarios {
  with_tool(() => {
    expect run_command("-r 30", input: "\"\n\"\n") == stray_quote_on(1)
  })
}

test "people that can't be read exit with 1, but only with --water" with scenarios {
  input = "id,x,y,people\na,512000,1430000,4\nb,512010,1430000,about 5\n"
  with_tool(() => {
    expect run_command("-r 30 --water --household 5", input: input) == CommandResult {
      exit_code: 1,
      stderr: "shelter-map: line 3: people isn't a number from 0 to 1,000,000, in digits alone\n",
    }

    expect run_command("-r 30 --water", input: "id,x,y\na,512000,1430000\n") == CommandResult {
      exit_code: 1,
      stderr: "shelter-map: line 1: the header has no column named people\n",
    }

    expect run_command("-r 30", input: input)
      == run_command("-r 30", input: input.replace("people", "note"))
  })
}

test "a no-break space doesn't hide a repeated id" with scenarios {
  input = "id,x,y,people\na,1000,1000,5\na\u{a0},1000,1000,5\n"
  with_tool(() => {
    expect run_command("-r 30 -m 1 --water", input: input)
      == CommandResult { exit_code: 1, stderr: "shelter-map: more than one shelter has the id a\n" }
  })
}

test "no-break spaces are ignored around a name or an id, and stay inside an id" with scenarios {
  input = """
    \u{a0}id,x,y,people\u{a0}
     \u{a0}città\u{a0} \u{a0},1000,1000,50
    block\u{a0}4,1000,1010,70
    \u{a0}a,1000,1020,

    """
  table = """
    id,x,y,settlement,role,people,point
    a,1000.000,1020.000,1,core,5,1
    block\u{a0}4,1000.000,1010.000,1,core,70,1
    città,1000.000,1000.000,1,core,50,1

    """
  with_tool(() => {
    expect run_command("-r 30 -m 1 --water --household 5 --csv", input: input)
      == CommandResult { stdout: table }
  })
}

const changed_file = CommandResult {
  exit_code: 2,
  stderr: "shelter-map: \"camp.csv\": it has changed since it was read\n",
}

// Makes a change just before the tool's nth file operation. It's false if there aren't that many.
fn run_with_change(n: Int, change: concurrent fn()) -> (CommandResult, Bool) {
  (result, changed) = sim.pause_at_file_operation(
    n,
    1m,
    () => run_command("-r 1 camp.csv"),
    _ => {
      _ = tasks.sleep(1s)
      change()
    },
  )

  (result, changed is not none)
}

test "a camp that's moved between two pieces of the file isn't split in two" with scenarios {
  with_tool(() => {
    write_file("camp.csv", camp_at(1, 999))
    (result, _) = run_with_change(8, () => write_file("camp.csv", camp_at(9, 999)))
    expect result == changed_file
  })
}

// The smaller file is read whole. Only a change before the first look at the file is too early to
// notice, and then the whole answer is the new file's.
test "a file that changes at any moment of a run is refused" with scenarios {
  count = each(3, 999)
  before = camp_at(1, count)
  after = each(camp_at(9, count), camp_at(1, count - 1), before + "m,5,5,\n", before[..20], "")
  with_tool(() => {
    write_file("camp.csv", after)
    for_after = run_command("-r 1 camp.csv")
    for n in 1..100 {
      write_file("camp.csv", before)
      (result, was_changed) = run_with_change(n, () => write_file("camp.csv", after))
      if not was_changed {
        expect n > 3 and result.stdout.starts_with("{count} shelters: ")
        return
      }

      expect result == if n <= 2 { for_after } else { changed_file }
    }

    panic("a run has fewer than 100 file operations")
  })
}
