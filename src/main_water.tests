// Tests the command with --water, on plans that were worked out by hand.
import server/scenarios { CommandResult, run_command }
import ./command {
  cut_short_warning, degrees_warning, stops_header, valley, with_tool, zero_warning,
}

test "by default, a point serves up to 250 people within 500 meters" with scenarios {
  (walk, people) = (each("500", "500.001"), each(125, 126))
  input = "id,x,y,people\n\"a,1\",512000,0,125\nb,512000,{walk},{people}\nc,-900,0,7\nd,0,0,0\n"
  points = if walk == "500" and people == 125 {
    "1,1,\"a,1\",512000.000,0.000,2,250,500.000\n"
  } else {
    "1,1,\"a,1\",512000.000,0.000,1,125,0.000\n"
      + "2,1,b,512000.000,{walk}{if walk == "500" { ".000" } else { "" }},1,{people},0.000\n"
  }

  with_tool(() => {
    expect run_command("-r 600 -m 2 --water", input: input) == CommandResult {
      stdout: stops_header + points + ",,c,-900.000,0.000,1,7,0.000\n",
      stderr: zero_warning,
    }
  })
}

test "a survey with nobody in it has no stops, and the usual warnings" with scenarios {
  with_tool(() => {
    expect run_command("-r 1 --water", input: "id,x,y,people\n")
      == CommandResult { stdout: stops_header }
    expect run_command("-r 1 -m {each(1, 2)} --water", input: "id,x,y,people\na,1,2,0")
      == CommandResult { stdout: stops_header, stderr: degrees_warning + cut_short_warning }
  })
}

test "the options for water have their ranges, and need --water" with scenarios {
  (option, least, most, bad) = each(
    ("--walk", "0.001", "1000000000", "0 0.0005 1000000000.001"),
    ("--capacity", "1", "1000000000", "0 2.5 1000000001"),
    ("--household", "1", "1000000", "0 2.5 1000001"),
  )

  input = "id,x,y,people\na,512000,1430000,4\n"
  with_tool(() => {
    for value in [least, most, "100", "250", "500"] {
      expect run_command("-r 30 --water {option} {value}", input: input).exit_code == 0
      alone = run_command("-r 30 {option} {value}", input: input)
      expect alone.exit_code == 2 and alone.stdout == "" and alone.stderr.contains("need --water")
    }

    for value in bad.words() {
      result = run_command("-r 30 --water {option} {value}", input: input)
      expect result.exit_code == 2 and result.stdout == ""
    }
  })
}

test "an isolated shelter joins the nearest point, or needs a separate visit" with scenarios {
  stops = """
    1,1,river-4,512020.000,1430016.000,6,31,226.884
    2,2,hill-2,512410.000,1430304.000,4,19,12.530
    ,,ridge,513050.250,1431200.000,1,9,0.000

    """
  with_tool(() => {
    expect run_command("-r 30 --water valley.csv") == CommandResult { stdout: stops_header + stops }
  })
}

test "a long settlement is cut for the walk, which an isolated shelter may just reach"
    with scenarios {
  road = List.filled_by(6, i => "road-{i + 1},512000,{1_430_000 + 25 * i}\n").join("")
  input = "id,x,y\n{road}near,512030,1429985\nfar,511970,1429984.999\n"
  stops = """
    1,1,road-2,512000.000,1430025.000,4,20,50.000
    2,1,road-5,512000.000,1430100.000,3,15,25.000
    ,,far,511970.000,1429984.999,1,5,0.000

    """
  with_tool(() => {
    expect run_command("-r 25 -m 2 --water --walk 50 --household 5", input: input)
      == CommandResult { stdout: stops_header + stops }
  })
}

test "isolated shelters fill the points in order of id, and one shelter may be over capacity"
    with scenarios {
  input = """
    id,x,y,people
    a,512000,1430000,4
    b,512010,1430000,4
    c,512020,1430000,4
    d,512030,1430000,4
    school,512040,1430000,12
    9,512000,1430040,2
    10,512000,1430080,2
    8,512060,1430060,3

    """
  stops = """
    1,1,a,512000.000,1430000.000,3,10,80.000
    2,1,c,512020.000,1430000.000,3,10,44.722
    3,1,school,512040.000,1430000.000,1,12,0.000
    ,,8,512060.000,1430060.000,1,3,0.000

    """
  with_tool(() => {
    expect run_command("-r 10 -m 2 --water --capacity 10", input: input)
      == CommandResult { stdout: stops_header + stops }
  })
}

test "--csv adds each shelter's people and point" with scenarios {
  rows = valley.utf8_lossy().lines()[1..].reversed()
  table = """
    id,x,y,settlement,role,people,point
    ford,512210.000,1430140.000,,isolated,6,4
    hill-1,512400.000,1430300.000,2,core,5,3
    hill-2,512410.000,1430304.000,2,core,2,4
    hill-3,512404.000,1430315.000,2,core,8,3
    hill-4,512415.500,1430312.000,2,core,4,4
    ridge,513050.250,1431200.000,,isolated,9,
    river-1,512000.000,1430000.000,1,core,6,1
    river-2,512012.000,1430005.000,1,core,4,2
    river-3,512006.000,1430018.000,1,core,5,1
    river-4,512020.000,1430016.000,1,core,7,2
    river-5,512045.000,1430020.000,1,edge,3,2

    """
  with_tool(() => {
    expect run_command(
      "-r 30 --water --capacity 16 --csv",
      input: "id,x,y,people\n{rows.join("\n")}\n",
    ) == CommandResult { stdout: table }
  })
}

test "a shelter with 0 people counts toward its settlement, but has no point" with scenarios {
  input = """
    id,People,x,y
    a,4,512000,1430000
    b,0,512020,1430000
    c,,512040,1430000
    d, 3 ,512060,1430000
    e,0,513000,1430000
    f,0,513010,1430000
    g,0,512000,1430100
    "h, east",,512100,1430000

    """
  table = """
    id,x,y,settlement,role,people,point
    a,512000.000,1430000.000,1,core,4,1
    b,512020.000,1430000.000,1,core,0,
    c,512040.000,1430000.000,1,core,6,1
    d,512060.000,1430000.000,1,core,3,1
    e,513000.000,1430000.000,2,core,0,
    f,513010.000,1430000.000,2,core,0,
    g,512000.000,1430100.000,,isolated,0,
    "h, east",512100.000,1430000.000,,isolated,6,1

    """
  with_tool(() => {
    expect run_command("-r 20 -m 2 --water --household 6 --csv", input: input)
      == CommandResult { stdout: table }
  })
}
