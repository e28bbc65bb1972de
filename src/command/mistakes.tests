// How the command refuses a file that can't be read, or a mistake in the figures.
import server/scenarios { run_command, write_file }
import ../main { refused, with_tool }
import ./towns { Town, only_sol, two_stations, two_uneven_stations, worked_by_hand }

test "a file that can't be read exits with 2" with scenarios {
  with_tool(() => {
    worked_by_hand.save()
    expect run_command("--fleet 1 s.csv x") == refused(2, "x: no such file or folder")
    write_file("latin1.csv", concat(["station,working_docks\n", [0xd3], "pera,1\n"]))
    expect run_command("--fleet 1 latin1.csv c.csv")
      == refused(2, "latin1.csv: it isn't UTF-8 text")
  })
}

test "a count that can't be read exits with 2, before any figures are checked" with scenarios {
  listed_twice = Town { ..two_stations, stations: "station,working_docks\nSol,2\nSOL,3\n" }
  with_tool(() => {
    worked_by_hand.save()
    expect run_command("--fleet 1 --tonight x s.csv c.csv")
      == refused(2, "x: no such file or folder")
    expect run_command("--fleet 1 --tonight x c.csv c.csv")
      == refused(2, "x: no such file or folder")
    expect listed_twice.run("--fleet 3 --tonight missing.csv")
      == refused(2, "missing.csv: no such file or folder")
  })
}

test "a mistake in the figures names its file, and prints no plan" with scenarios {
  with_tool(() => {
    worked_by_hand.save()
    write_file("bad.csv", "station,time,rental,return\nSol,07:00,25,0\n")
    expect run_command("--fleet 1 bad.csv c.csv")
      == refused(1, `bad.csv: the header has no column "working_docks"`)
    expect run_command("--fleet 1 s.csv bad.csv")
      == refused(1, `bad.csv: line 2: rental is "25", but must be a chance from 0 to 1`)
  })
}

test "a station may have 1000 docks, and a larger count is refused by its line" with scenarios {
  docks = each("1001", "22222222", "100000000000", "99999999999999999999")
  chances = "station,time,rental,return\nSol,08:00,0.5,0\nAtocha,08:00,0.2,0.1\n"
  wanted = "a whole number from 0 to 1000"
  largest = Town { stations: "station,working_docks\nSol,3\nAtocha,1000\n", chances }
  too_large = Town { stations: "station,working_docks\nSol,3\nAtocha,{docks}\n", chances }
  with_tool(() => {
    expect largest.run().exit_code == 0
    expect too_large.run()
      == refused(1, "s.csv: line 3: working_docks is \"{docks}\", but must be {wanted}")
  })
}

test "a chance that's only just above 1 is refused by its line" with scenarios {
  above = "1.0000000000000000001"
  chances = "station,time,rental,return\nSol,08:00,0.0016199668920699089,0\nSol,08:01,{above},0\n"
  with_tool(() => {
    expect only_sol(chances).run()
      == refused(1, "c.csv: line 3: rental is \"{above}\", but must be a chance from 0 to 1")
  })
}

test "chances that are out by more than a thousandth are refused by their line" with scenarios {
  chances = """
    station,time,rental,return,nothing
    Sol,08:00,0.333,0.333,0.333
    Sol,08:01,0.333,0.333,0.3329
    """
  message = "rental, return and nothing must add up to between 0.999 and 1.001"
  with_tool(() => {
    expect only_sol(chances).run() == refused(1, "c.csv: line 3: {message}")
  })
}

test "a lost or a repeated row prints no plan" with scenarios {
  lost = Town { ..worked_by_hand, chances: worked_by_hand.chances.replace("Sol,07:01,0,1,0", "") }
  repeated = Town { ..worked_by_hand, chances: "{worked_by_hand.chances}\nSol,07:01,0,1,0" }
  with_tool(() => {
    expect lost.run("--fleet 1") == refused(1, `c.csv: "Sol" has no row for 07:01:00`)
    expect repeated.run("--fleet 1")
      == refused(1, `c.csv: line 6: "Sol" already has a row for 07:01:00`)
  })
}

test "periods on both sides of midnight print no plan" with scenarios {
  chances = "station,time,rental,return\nSol,23:59,0.9,0\nSol,00:00,0,0.9\n"
  message = "the neighbouring periods at 00:00:00 and 23:59:00 start more than twelve hours apart, "
    + "and periods can't run past midnight"
  with_tool(() => {
    expect only_sol(chances, docks: 1).run("--fleet 1") == refused(1, "c.csv: {message}")
  })
}

test "a lost row is reported before midnight is" with scenarios {
  chances = "station,time,rental,return\nSol,23:59,0.5,0\nSol,00:00,0.5,0\nAtocha,00:00,0,0.8\n"
  town = Town { ..two_uneven_stations, chances }
  with_tool(() => {
    expect town.run("--fleet 3") == refused(1, `c.csv: "Atocha" has no row for 23:59:00`)
  })
}

test "a mistake in the count names its file, and prints no plan" with scenarios {
  (rows, fleet, message) = each(
    (
      "Sol,1\nAtocha,3\n",
      9,
      `line 3: bikes is "3", but must be a whole number from 0 to 2, the station's working docks`,
    ),
    ("Sol,1\nLuna,1\n", 9, `line 3: "Luna" isn't in the list of stations`),
    ("Sol,1\nSol,1\n", 9, `line 3: "Sol" already has a row`),
    ("Sol,1\n", 9, `"Atocha" has no row`),
    ("Sol,2\nAtocha,2\n", 3, "the counts add up to 4, but the fleet is only 3"),
  )

  with_tool(() => {
    expect two_stations.run_tonight("station,bikes\n{rows}", "--fleet {fleet} --brief")
      == refused(1, "t.csv: {message}")
  })
}

test "a mistake in the chances is reported before one in the count" with scenarios {
  town = Town { ..two_stations, chances: "station,time,rental,return\n" }
  with_tool(() => {
    expect town.run_tonight("station,bikes\n", "--fleet 3")
      == refused(1, "c.csv: there are no periods")
  })
}
