// The crew's list with --at-least, its shortages, and the warnings about small stations.
import server/scenarios { CommandResult }
import ../main { refused, with_tool }
import ./towns {
  Town, three_stations, three_stations_count, two_idle_stations, two_stations, two_uneven_stations,
}

type FewDocks = Int where 0 <= it <= 5

test "no station is collected down to less than the minimum" with scenarios {
  work = """
    Station             Now  Collect  Drop  Morning
    Lavapiés              0        0     4        4
    Ópera                 3        2     0        1
    Nuevos Ministerios    2        1     0        1

    Moves: 4 (3 collected, 4 dropped)
    Depot: 1 now, 0 in the morning
    Disappointments: 6.0194 without the work, 2.2897 with it
    """
  with_tool(() => {
    expect three_stations.run_tonight(three_stations_count, "--fleet 6 --brief --at-least 1")
      == three_stations.plan_and_work("--fleet 6 --brief", work)
  })
}

test "a station is brought up to the minimum, even if no move is worth making" with scenarios {
  work = """
    Station   Now  Collect  Drop  Morning
    Lavapiés    0        0     2        2
    Ópera       3        1     0        2

    Moves: 2 (1 collected, 2 dropped)
    Depot: 3 now, 2 in the morning
    Disappointments: 6.0194 without the work, 4.0290 with it
    """
  with_tool(() => {
    expect three_stations.run_tonight(
      three_stations_count,
      "--fleet 8 --brief --at-least 2 --worth 1",
    ) == three_stations.plan_and_work("--fleet 8 --brief", work)
  })
}

test "the moves for the minimum count toward the limit" with scenarios {
  counts = "station,bikes\nLavapiés,1\nÓpera,4\nNuevos Ministerios,0\n"
  work = """
    Station             Now  Collect  Drop  Morning
    Lavapiés              1        0     2        3
    Ópera                 4        2     0        2
    Nuevos Ministerios    0        0     1        1

    Moves: 3 (2 collected, 3 dropped)
    Depot: 1 now, 0 in the morning
    Disappointments: 4.1267 without the work, 2.4564 with it
    """
  with_tool(() => {
    expect three_stations.run_tonight(counts, "--fleet 6 --brief --at-least 1 --moves 3")
      == three_stations.plan_and_work("--fleet 6 --brief", work)
  })
}

test "the minimum may disappoint more riders, and leaves the curves and the division alone"
    with scenarios {
  town = Town {
    stations: "station,working_docks\nSol,2\nAtocha,2\n",
    chances: """
      station,time,rental,return
      Sol,08:00,0.5,0
      Sol,08:01,0.5,0
      Atocha,08:00,0,0.5
      Atocha,08:01,0,0.5
      """,
  }

  counts = "station,bikes\nSol,2\nAtocha,0\n"
  work = """
    Station  Now  Collect  Drop  Morning
    Atocha     0        0     1        1

    Moves: 1 (0 collected, 1 dropped)
    Depot: 1 now, 0 in the morning
    Disappointments: 0.0000 without the work, 0.2500 with it
    """
  with_tool(() => {
    expect town.run_tonight(counts, "--fleet 3 --at-least 1")
      == town.plan_and_work("--fleet 3", work)
  })
}

test "an idle bike makes up the minimum before the depot's, from the last-listed station"
    with scenarios {
  town = Town {
    stations: "station,working_docks\nSol,3\nRetiro,3\nAtocha,3\nÓpera,2\n",
    chances: """
      station,time,rental,return
      Sol,08:00,0,0
      Retiro,08:00,0,0
      Atocha,08:00,0,0
      Ópera,08:00,0,0
      """,
  }

  counts = "station,bikes\nSol,2\nRetiro,0\nAtocha,2\nÓpera,1\n"
  work = """
    Station  Now  Collect  Drop  Morning
    Retiro     0        0     1        1
    Atocha     2        1     0        1

    Moves: 1 (1 collected, 1 dropped)
    Depot: 2 now, 2 in the morning
    Disappointments: 0.0000 without the work, 0.0000 with it
    """
  with_tool(() => {
    expect town.run_tonight(counts, "--fleet 7 --brief --at-least 1")
      == town.plan_and_work("--fleet 7 --brief", work)
  })
}

test "each station is brought up as far as its docks allow, and a closed one gets nothing"
    with scenarios {
  town = Town {
    stations: "station,working_docks\nSol,2\nColón,0\nAtocha,5\n",
    chances: """
      station,time,rental,return
      Sol,08:00,0,0.9
      Colón,08:00,0.1,0.1
      Atocha,08:00,0.5,0
      """,
  }

  counts = "station,bikes\nSol,0\nColón,0\nAtocha,0\n"
  stdout = """
    Recommended division
    Station       Docks  Bikes  No bike  No dock   Total
    Sol               2      0   0.0000   0.0000  0.0000
    Colón             0      0   0.1000   0.1000  0.2000
    Atocha            5      1   0.0000   0.0000  0.0000
    All stations      7      1   0.1000   0.1000  0.2000

    Fleet of 5: 1 at stations, 4 in the depot

    Tonight's work
    Station  Now  Collect  Drop  Morning
    Sol        0        0     2        2
    Atocha     0        0     3        3

    Moves: 5 (0 collected, 5 dropped)
    Depot: 5 now, 0 in the morning
    Disappointments: 0.7000 without the work, 1.1000 with it

    """
  with_tool(() => {
    outcome = town.run_tonight(counts, "--fleet 5 --brief --at-least 3")
    expect outcome.exit_code == 0 and outcome.stdout == stdout
  })
}

test "with too few bikes or moves for the minimum, no plan is printed" with scenarios {
  too_few_bikes = "the bikes for --at-least add up to 4, but the fleet is only 3"
  (options, message) = each(
    ("--fleet 3", too_few_bikes),
    ("--fleet 3 --moves 0", too_few_bikes),
    ("--fleet 4 --moves 2", "the moves for --at-least add up to 3, but --moves is only 2"),
  )

  with_tool(() => {
    expect two_stations.run_tonight("station,bikes\nSol,1\nAtocha,0\n", "{options} --at-least 2")
      == refused(1, message)
  })
}

test "a shortage counts a small station as full, and comes with no warning" with scenarios {
  counts = "station,bikes\nSol,1\nAtocha,0\n"
  with_tool(() => {
    expect two_uneven_stations.run_tonight(counts, "--fleet 4 --at-least 3 --moves 0")
      == refused(1, "the bikes for --at-least add up to 5, but the fleet is only 4")
    expect two_uneven_stations.run_tonight(counts, "--fleet 5 --at-least 2 --moves 2")
      == refused(1, "the moves for --at-least add up to 3, but --moves is only 2")
  })
}

test "a station with too few docks for the minimum is left full, with a warning" with scenarios {
  from_prado = """
    Prado      2        1     0        1

    Moves: 1 (1 collected, 1 dropped)
    Depot: 1 now, 1 in the morning
    """
  from_depot = "\nMoves: 1 (0 collected, 1 dropped)\nDepot: 1 now, 0 in the morning"
  warnings = [
    `"Sol" has 0 working docks, too few for --at-least, so it gets no bikes`,
    `"Colón" has 1 working dock, too few for --at-least, so it's left full`,
    `"Retiro" has 2 working docks, too few for --at-least, so it's left full`,
    `"Prado" has 2 working docks, too few for --at-least, so it's left full`,
  ]
  (at_least, source, stations) = each(
    ("1", from_prado, 1),
    ("2", from_depot, 2),
    ("3", from_depot, 4),
    ("99999999999999999999", from_depot, 4),
  )

  town = Town {
    ..two_idle_stations,
    stations: "station,working_docks\nSol,0\nColón,1\nRetiro,2\nPrado,2\n",
  }

  counts = "station,bikes\nSol,0\nColón,0\nRetiro,2\nPrado,2\n"
  work = """
    Station  Now  Collect  Drop  Morning
    Colón      0        0     1        1
    {source}
    Disappointments: 1.0000 without the work, 0.5000 with it
    """
  stderr = warnings[..stations].map(warning => "bikes-at-dawn: {warning}\n").join("")
  with_tool(() => {
    expect town.run_tonight(counts, "--fleet 5 --brief --worth 1 --at-least {at_least}")
      == CommandResult { ..town.plan_and_work("--fleet 5 --brief", work), stderr }
  })
}

test "the warnings name just the stations that the crew leaves short, in order" (
  docks: [FewDocks; 4],
  at_least: FewDocks,
) with scenarios {
  names = ["Sol", "Ópera", "Atocha", "Colón"]
  town = Town {
    stations: "station,working_docks\n"
      + List.filled_by(4, at => "{names[at]},{docks[at]}\n").join(""),
    chances: "station,time,rental,return\n" + names.map(name => "{name},08:00,0.1,0.2\n").join(""),
  }

  counts = "station,bikes\n" + names.map(name => "{name},0\n").join("")
  with_tool(() => {
    outcome = town.run_tonight(counts, "--fleet 20 --brief --at-least {at_least}")
    (_, some(work)) = outcome.stdout.cut_text("Tonight's work") else panic("there's no list")
    var warnings = ""
    for at, name in names {
      row = work.lines().first_where(line => line.starts_with(name))
      morning = if row is some(listed) { listed.words().last()?.to_int() } else { 0 }
      if morning is some(bikes) and bikes >= at_least { continue }
      size = if docks[at] == 1 { "1 working dock" } else { "{docks[at]} working docks" }
      fate = if morning == 0 { "it gets no bikes" } else { "it's left full" }
      warnings += "bikes-at-dawn: \"{name}\" has {size}, too few for --at-least, so {fate}\n"
    }

    expect outcome.exit_code == 0 and outcome.stderr == warnings
  })
}
