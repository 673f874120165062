// Tests the command's options, its exit codes, and its outputs without --water.
import random
import server/scenarios { CommandResult, run_command, start_command, write_file }
import ./command { valley, with_tool }

const valley_summary = """
  11 shelters: 2 settlements, 2 isolated

  settlement  shelters         center x         center y
           1         5       512016.600      1430011.800
           2         4       512407.375      1430307.750

                x                y  isolated shelter
       512210.000      1430140.000  ford
       513050.250      1431200.000  ridge

  """

test "the demo, from a file or from standard input" with scenarios {
  with_tool(() => {
    expected = CommandResult { stdout: valley_summary }
    expect run_command("--radius 30 valley.csv") == expected
    expect run_command("-r 30 -m 4", input: valley.utf8_lossy()) == expected
    expect run_command("-r 30 -", input: valley.utf8_lossy()) == expected
  })
}

test "a table with no rows is left out" with scenarios {
  with_tool(() => {
    expect run_command("-r 1", input: "id,x,y\n")
      == CommandResult { stdout: "0 shelters: 0 settlements, 0 isolated\n" }
    expect run_command("-r 1 -m 1", input: "id,x,y\na,-1e9,-0.001").stdout == """
      1 shelter: 1 settlement, 0 isolated

      settlement  shelters         center x         center y
               1         1  -1000000000.000           -0.001

      """
  })
}

test "an id can't forge a line of the summary" with scenarios {
  with_tool(() => {
    expect run_command("-r 1", input: "id,x,y\n\"a\nb\",0,0").stdout.ends_with("  a\u{fffd}b\n")
  })
}

test "a mistake in the input exits with 1, and prints no results" with scenarios {
  with_tool(() => {
    expect run_command("-r 1", input: "id,x,y\na,1,2\nb,1,north")
      == CommandResult { exit_code: 1, stderr: "shelter-map: line 3: y isn't a number\n" }
  })
}

test "a bad option or a missing file exits with 2" with scenarios {
  with_tool(() => {
    expect run_command("-r 1 x")
      == CommandResult { exit_code: 2, stderr: "shelter-map: \"x\": no such file or folder\n" }
    for options in ["", "-r 0", "-r -1", "-r 0.0005", "-r 1000000000.001", "-r 1 -m 0"] {
      result = run_command("valley.csv {options}")
      expect result.exit_code == 2 and result.stdout == ""
    }

    expect run_command("valley.csv -r {each("0.001", "1000000000")}").exit_code == 0
    expect run_command("--help").stdout.contains("usage")
  })
}

test "a reader that goes away ends the tool with 141" with scenarios {
  with_tool(() => {
    process = start_command("-r 30 valley.csv")
    process.close_output()
    expect process.wait_for_exit(1m) == 141
  })
}

test "--csv gives each shelter's settlement and role, and quotes ids" with scenarios {
  input = "id,x,y\n\"d,\"\"4\"\"\",9,9\nc,2,0\nb,1,0\na,0,-0\n"
  with_tool(() => {
    expect run_command("-r 1 -m 3 --csv", input: input).stdout == """
      id,x,y,settlement,role
      a,0.000,0.000,1,edge
      b,1.000,0.000,1,core
      c,2.000,0.000,1,edge
      "d,""4""\",9.000,9.000,,isolated

      """
  })
}

test "a tie goes to the core with the first id, in any order of the rows" with scenarios {
  // The east has the first id of all, but it's the cores' ids that count.
  var rows: List<Text> = ["tied,0,0", "10,-10,0", "w1,-20,0", "w2,-20,0"]
  rows += ["9,10,0", "0,20,0", "e2,20,0"]
  var rng = random.new(each(0..8))
  rng.shuffle(edit rows)
  with_tool(() => {
    output = run_command("-r 10 --csv", input: "id,x,y\n{rows.join("\n")}").stdout
    expect output.contains("\n10,-10.000,0.000,1,core\n9,10.000,0.000,2,core\n")
    expect output.contains("\ntied,0.000,0.000,1,edge\n")
  })
}

test "a shelter that's tied between two settlements makes the one that it joins the larger"
    with scenarios {
  input = """
    id,x,y
    tied,512000,1430000
    9,512010,1430000
    0,512020,1430000
    e2,512020,1430000
    10,511990,1430000
    w1,511980,1430000
    w2,511980,1430000

    """
  table = """
    id,x,y,settlement,role
    0,512020.000,1430000.000,2,edge
    10,511990.000,1430000.000,1,core
    9,512010.000,1430000.000,2,core
    e2,512020.000,1430000.000,2,edge
    tied,512000.000,1430000.000,1,edge
    w1,511980.000,1430000.000,1,edge
    w2,511980.000,1430000.000,1,edge

    """
  with_tool(() => {
    expect run_command("-r 10 --csv", input: input) == CommandResult { stdout: table }
  })
}

test "a spreadsheet's untidy export is mapped without a warning" with scenarios {
  export = "\u{feff}Y,note, ID ,X,people\r\n-2000.001,\"torn, wet\",a,1e+03,some\r\n \r\n"
    + " -2000 ,,b,1000.001,\r\n5000.0004,hut,\"far\toff\",-7000.4996,3\r\n"
  summary = """
    3 shelters: 1 settlement, 1 isolated

    settlement  shelters         center x         center y
             1         2         1000.001        -2000.000

                  x                y  isolated shelter
          -7000.500         5000.000  far\u{fffd}off

    """
  with_tool(() => {
    write_file("survey.csv", export)
    expect run_command("--radius 30 --min-shelters 2 survey.csv")
      == CommandResult { stdout: summary }
  })
}
