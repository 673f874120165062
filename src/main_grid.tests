// Tests the command with --grid, on plans that were worked out by hand.
import server/scenarios { CommandResult, run_command, write_file }
import ./command { stops_header, with_tool }

const camp_and_strays = """
  id,x,y,people
  a,512013.250,1430016.400,5
  b,512003.250,1430016.400,6
  c,512023.250,1430016.400,4
  d,512013.250,1430026.400,7
  e,512013.250,1430041,0
  ford,512130,1430180,6
  ridge,513053.250,1431207.125,9

  """

test "with --grid, a point stands at a crossing, and a separate visit stays put" with scenarios {
  stops = """
    1,1,a,512010.000,1430020.000,5,28,200.000
    ,,ridge,513053.250,1431207.125,1,9,0.000

    """
  with_tool(() => {
    write_file("survey.csv", camp_and_strays)
    expect run_command("-r 30 --water --grid 10 survey.csv")
      == CommandResult { stdout: stops_header + stops }
  })
}

test "a half goes upward to the grid, and the site has a walk too" with scenarios {
  input =
    "id,x,y,people\na,512015,1430014.999,3\nb,-1015,-1015.001,4\nc,-4.999,2000,5\nd,7000,8000,6\n"
  stops = """
    1,1,a,512020.000,1430010.000,1,3,7.071
    2,2,b,-1010.000,-1020.000,1,4,7.071
    3,3,c,0.000,2000.000,1,5,4.999
    4,4,d,7000.000,8000.000,1,6,0.000

    """
  camp = "id,x,y\n\"camp, north\",600012.5,1500037.5\ncamp-2,600015.5,1500041.5\n"
    + "camp-3,600009.5,1500033.5\n"
  with_tool(() => {
    expect run_command("-r 30 -m 1 --water --grid 10", input: input)
      == CommandResult { stdout: stops_header + stops }
    expect run_command("-r 30 -m 3 --water --household 5 --grid 25", input: camp) == CommandResult {
      stdout: stops_header + "1,1,\"camp, north\",600025.000,1500050.000,3,15,22.639\n",
    }
  })
}

test "points that land on one crossing keep a row each" with scenarios {
  input = "id,x,y,people\na,1010,2000,8\nb,1030,2000,8\nc,990,2000,30\n"
  stops = """
    1,1,a,1000.000,2000.000,1,8,10.000
    2,1,b,1000.000,2000.000,1,8,30.000
    3,1,c,1000.000,2000.000,1,30,10.000

    """
  with_tool(() => {
    expect run_command("-r 30 -m 2 --water --capacity 10 --grid 100", input: input)
      == CommandResult { stdout: stops_header + stops }
  })
}

test "an isolated shelter joins the nearest site, and not the nearest crossing" with scenarios {
  input = "id,x,y,people\na1,1040,5000,2\na2,1040,5000,2\nb1,1240,5000,3\nb2,1240,5000,3\n"
    + "lone,1120,5000,4\n"
  stops = """
    1,1,a1,1000.000,5000.000,3,8,120.000
    2,2,b1,1200.000,5000.000,2,6,40.000

    """
  with_tool(() => {
    expect run_command("-r 30 -m 2 --water --grid 100", input: input)
      == CommandResult { stdout: stops_header + stops }
  })
}

test "a point stays at its site if the crossing would put someone beyond the walk" with scenarios {
  (x, row) = each(
    ("1500", "1,1,a1,1000.000,5000.000,3,8,500.000\n"),
    ("1500.001", "1,1,a1,1040.000,5000.000,3,8,460.001\n"),
  )

  // It's the same whether far is in the settlement or joins it. Nobody walks from empty.
  input = "id,x,y,people\na1,1040,5000,2\na2,1040,5000,2\nfar,{x},5000,4\nempty,1530,5000,0\n"
    + "b1,9240,5000,3\nb2,9240,5000,3\n"
  with_tool(() => {
    expect run_command("-r {each(20, 500)} -m 2 --water --grid 100", input: input)
      == CommandResult { stdout: stops_header + row + "2,2,b1,9200.000,5000.000,2,6,40.000\n" }
  })
}

test "a point that stays off the grid gets no warning, and the others still move" with scenarios {
  input =
    "id,x,y,people\na,1049,1000,5\nb,1049,1000,5\nc,1549,1000,5\nd,9030,1040,2\ne,9030,1040,3\n"
  stops = """
    1,1,a,1049.000,1000.000,3,15,500.000
    2,2,d,9000.000,1000.000,2,5,50.000

    """
  with_tool(() => {
    expect run_command("-r 30 -m 2 --water --grid 100", input: input)
      == CommandResult { stdout: stops_header + stops }
  })
}

test "a point stays at its site if the site itself would be beyond the walk" with scenarios {
  (walk, row) = each(
    ("5", "1,1,a,1000.000,2000.000,1,8,5.000\n"),
    ("4.999", "1,1,a,1003.000,2004.000,1,8,0.000\n"),
  )

  input = "id,x,y,people\na,1003,2004,8\n"
  with_tool(() => {
    expect run_command("-r 30 -m 1 --water --walk {walk} --grid 10", input: input)
      == CommandResult { stdout: stops_header + row }
  })
}

test "the grid works at the map's edge, and with the longest walk" with scenarios {
  input = "id,x,y,people\na,-999999960,1e9,1\nb,-999999960,1e9,1\nfar,{each(0, 40)},1e9,1\n"
  x = if input.contains("far,0") { "-1000000000.000" } else { "-999999960.000" }
  with_tool(() => {
    expect run_command("-r 1 -m 2 --water --walk 1000000000 --grid 100", input: input)
      == CommandResult { stdout: stops_header + "1,1,a,{x},1000000000.000,3,3,1000000000.000\n" }
  })
}

test "--grid leaves the rows of --csv as they are" with scenarios {
  table = """
    id,x,y,settlement,role,people,point
    a,512013.250,1430016.400,1,core,5,1
    b,512003.250,1430016.400,1,core,6,1
    c,512023.250,1430016.400,1,core,4,1
    d,512013.250,1430026.400,1,core,7,1
    e,512013.250,1430041.000,1,core,0,
    ford,512130.000,1430180.000,,isolated,6,1
    ridge,513053.250,1431207.125,,isolated,9,

    """
  with_tool(() => {
    expect run_command("-r 30 --water --grid 100 --csv", input: camp_and_strays)
      == CommandResult { stdout: table }
  })
}

test "--grid takes only its nine values, and needs --water" with scenarios {
  with_tool(() => {
    for value in "1 2 4 5 10 20 25 50 100 10.0".words() {
      expect run_command("-r 30 --water --grid {value}", input: camp_and_strays).exit_code == 0
      alone = run_command("-r 30 --grid {value}", input: camp_and_strays)
      expect alone.exit_code == 2 and alone.stdout == "" and alone.stderr.contains("needs --water")
    }

    for value in "30 0 -10 3 2.5 0.001 10.0001 200 1000 ten 9223372036854775807".words() {
      result = run_command("-r 30 --water --grid {value}", input: camp_and_strays)
      expect result.exit_code == 2 and result.stdout == "" and result.stderr.contains("--grid")
    }
  })
}
