// These tests run the real main on a simulated machine.
import server/scenarios { CommandResult, run_command, start_command }

const valley: [u8] = embed "../demo/valley.csv"

fn with_tool(scene: fn()) {
  scenarios.run(main, autostart: false, files: [("valley.csv", valley.utf8_lossy())], scene)
}

const valley_summary = """
  11 shelters: 2 settlements, 2 isolated

  settlement  shelters         center x         center y
           1         5       512016.600      1430011.800
           2         4       512407.375      1430307.750

                x                y  isolated shelter
       512210.000      1430140.000  ford
       513050.250      1431200.000  ridge

  """

test "the demo, from a file or from standard input" with scenarios {
  with_tool(() => {
    expected = CommandResult { stdout: valley_summary }
    expect run_command("--radius 30 valley.csv") == expected
    expect run_command("-r 30 -m 4", input: valley.utf8_lossy()) == expected
    expect run_command("-r 30 -", input: valley.utf8_lossy()) == expected
  })
}

test "a table with no rows is left out" with scenarios {
  with_tool(() => {
    expect run_command("-r 1", input: "id,x,y\n")
      == CommandResult { stdout: "0 shelters: 0 settlements, 0 isolated\n" }
    expect run_command("-r 1 -m 1", input: "id,x,y\na,-1e9,-0.001").stdout == """
      1 shelter: 1 settlement, 0 isolated

      settlement  shelters         center x         center y
               1         1  -1000000000.000           -0.001

      """
  })
}

test "an id can't forge a line of the summary" with scenarios {
  with_tool(() => {
    expect run_command("-r 1", input: "id,x,y\n\"a\nb\",0,0").stdout.ends_with("  a\u{fffd}b\n")
  })
}

test "a mistake in the input exits with 1, and prints no results" with scenarios {
  with_tool(() => {
    expect run_command("-r 1", input: "id,x,y\na,1,2\nb,1,north")
      == CommandResult { exit_code: 1, stderr: "shelter-map: line 3: y isn't a number\n" }
  })
}

test "a bad option or a missing file exits with 2" with scenarios {
  with_tool(() => {
    expect run_command("-r 1 x")
      == CommandResult { exit_code: 2, stderr: "shelter-map: \"x\": no such file or folder\n" }
    for options in ["", "-r 0", "-r -1", "-r 0.0005", "-r 1000000000.001", "-r 1 -m 0"] {
      result = run_command("valley.csv {options}")
      expect result.exit_code == 2 and result.stdout == ""
    }

    expect run_command("valley.csv -r {each("0.001", "1000000000")}").exit_code == 0
    expect run_command("--help").stdout.contains("usage")
  })
}

test "a reader that goes away ends the tool with 141" with scenarios {
  with_tool(() => {
    process = start_command("-r 30 valley.csv")
    process.close_output()
    expect process.wait_for_exit(1m) == 141
  })
}
