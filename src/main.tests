// These tests run the real main on a simulated machine.
import server/scenarios { CommandResult, run_command, start_command, write_file }
import ./command/towns {
  Town, only_sol, three_stations, three_stations_count, two_idle_stations, two_stations,
  worked_by_hand,
}

fn with_tool(scene: fn()) { scenarios.run(main, autostart: false, scene) }

fn refused(exit_code: u8, message: Str) -> CommandResult {
  CommandResult { exit_code, stderr: "bikes-at-dawn: {message}\n" }
}

const line_break = "a cell has a line break in it, or a quote that isn't closed on its line"

test "it prints each curve and then the division, as worked by hand" with scenarios {
  curves = """
    Ópera (1 working dock)
    Bikes  No bike  No dock   Total
        0   0.9000   0.0400  0.9400  <- recommended
        1   0.2500   0.3000  0.5500

    Sol (2 working docks)
    Bikes  No bike  No dock   Total
        0   0.6000   0.0000  0.6000
        1   0.0000   0.0000  0.0000  <- recommended
        2   0.0000   0.4000  0.4000
    """
  division = """
    Recommended division
    Station       Docks  Bikes  No bike  No dock   Total
    Ópera             1      0   0.9000   0.0400  0.9400
    Sol               2      1   0.0000   0.0000  0.0000
    All stations      3      1   0.9000   0.0400  0.9400

    Fleet of 1: 1 at stations, 0 in the depot
    """
  with_tool(() => {
    expect worked_by_hand.run("--fleet 1") == CommandResult { stdout: "{curves}\n\n{division}\n" }
    expect worked_by_hand.run("--fleet 1 --brief") == CommandResult { stdout: "{division}\n" }
    expect worked_by_hand.run("--fleet 9").stdout.ends_with("2 at stations, 7 in the depot\n")
  })
}

test "a mistake in the figures names its file, and prints no plan" with scenarios {
  with_tool(() => {
    worked_by_hand.save()
    write_file("bad.csv", "station,time,rental,return\nSol,07:00,25,0\n")
    expect run_command("--fleet 1 bad.csv c.csv")
      == refused(1, `bad.csv: the header has no column "working_docks"`)
    expect run_command("--fleet 1 s.csv bad.csv")
      == refused(1, `bad.csv: line 2: rental is "25", but must be a chance from 0 to 1`)
  })
}

test "a lost or a repeated row prints no plan" with scenarios {
  lost = Town { ..worked_by_hand, chances: worked_by_hand.chances.replace("Sol,07:01,0,1,0", "") }
  repeated = Town { ..worked_by_hand, chances: "{worked_by_hand.chances}\nSol,07:01,0,1,0" }
  with_tool(() => {
    expect lost.run("--fleet 1") == refused(1, `c.csv: "Sol" has no row for 07:01:00`)
    expect repeated.run("--fleet 1")
      == refused(1, `c.csv: line 6: "Sol" already has a row for 07:01:00`)
  })
}

test "a file that can't be read exits with 2" with scenarios {
  with_tool(() => {
    worked_by_hand.save()
    expect run_command("--fleet 1 s.csv x") == refused(2, "x: no such file or folder")
    write_file("latin1.csv", concat(["station,working_docks\n", [0xd3], "pera,1\n"]))
    expect run_command("--fleet 1 latin1.csv c.csv")
      == refused(2, "latin1.csv: it isn't UTF-8 text")
  })
}

test "the fleet has to be given, as a whole number from 0 up" with scenarios {
  fleet = each("", "--fleet -1", "--fleet 2.5", "--fleet 99999999999999999999")
  with_tool(() => {
    outcome = worked_by_hand.run(fleet)
    expect outcome.exit_code == 2 and outcome.stdout == "" and outcome.stderr.contains("--fleet")
  })
}

test "a reader that goes away ends the tool with 141" with scenarios {
  with_tool(() => {
    worked_by_hand.save()
    process = start_command("--fleet 1 s.csv c.csv")
    process.close_output()
    expect process.wait_for_exit(1m) == 141
  })
}

test "ditto marks don't swallow the row between them" with scenarios {
  chances = """
    station,time,rental,return,note
    Sol,08:00,0.5,0,rain
    Sol,08:01,0.9,0,"
    Sol,08:02,0.9,0,"
    Sol,08:03,0,0.5,
    """
  unmarked = only_sol(chances.replace("\"", ""))
  with_tool(() => {
    expect only_sol(chances).run() == refused(1, "c.csv: line 3: {line_break}")
    expect unmarked.run().stdout.contains("Sol               3      3   0.0000   0.0025  0.0025\n")
  })
}

test "a spreadsheet's note of two lines is refused on the first of them" with scenarios {
  stations = "station;working_docks;nota\r\nSol;3;\r\n\r\nÓpera;4;\"obras\r\nhasta mayo\"\r\n"
  chances = "station;time;rental;return\r\nSol;08:00;0,5;0\r\nÓpera;08:00;0,5;0\r\n"
  town = Town { stations, chances }
  with_tool(() => {
    expect town.run() == refused(1, "s.csv: line 4: {line_break}")
  })
}

test "quoted cells on one line are read, for the largest station too" with scenarios {
  chances = [
    "station,time,rental,return,note",
    `Sol,08:00,0.5,0,"rain, heavy"`,
    `Sol,08:01,0.9,0,""""`,
    "Atocha,08:00,0.2,0.1,",
    "Atocha,08:01,0.3,0.1,",
  ].join("\n")
  division = """
    Recommended division
    Station       Docks  Bikes  No bike  No dock   Total
    Sol               3      2   0.0000   0.0000  0.0000
    Atocha         1000      1   0.0600   0.0000  0.0600
    All stations   1003      3   0.0600   0.0000  0.0600

    Fleet of 3: 3 at stations, 0 in the depot
    """
  town = Town { stations: "station,working_docks\nSol,3\nAtocha,1000\n", chances }
  with_tool(() => {
    expect town.run() == CommandResult { stdout: "{division}\n" }
  })
}

test "a station may have 1000 docks, and a larger count is refused by its line" with scenarios {
  docks = each("1001", "22222222", "100000000000", "99999999999999999999")
  chances = "station,time,rental,return\nSol,08:00,0.5,0\nAtocha,08:00,0.2,0.1\n"
  wanted = "a whole number from 0 to 1000"
  largest = Town { stations: "station,working_docks\nSol,3\nAtocha,1000\n", chances }
  too_large = Town { stations: "station,working_docks\nSol,3\nAtocha,{docks}\n", chances }
  with_tool(() => {
    expect largest.run().exit_code == 0
    expect too_large.run()
      == refused(1, "s.csv: line 3: working_docks is \"{docks}\", but must be {wanted}")
  })
}

test "a chance that's only just above 1 is refused by its line" with scenarios {
  above = "1.0000000000000000001"
  chances = "station,time,rental,return\nSol,08:00,0.0016199668920699089,0\nSol,08:01,{above},0\n"
  with_tool(() => {
    expect only_sol(chances).run()
      == refused(1, "c.csv: line 3: rental is \"{above}\", but must be a chance from 0 to 1")
  })
}

test "chances as a script writes them are planned from their first 18 places" with scenarios {
  stations = "station,working_docks\nSol,2\nRetiro,1\n"
  chances = """
    station,time,rental,return,nothing
    Sol,08:00,0.0033333333333333335,0.25,0.7466666666666667
    Sol,08:01,0.66666666666666666666666667,3.3333333333333335e-05,0.3333
    Retiro,08:00,0.0000000000000000009,0,1
    Retiro,08:01,5e-324,0,1
    """
  plan = """
    Sol (2 working docks)
    Bikes  No bike  No dock   Total
        0   0.5033   0.0000  0.5033
        1   0.0022   0.0000  0.0022  <- recommended
        2   0.0000   0.2500  0.2500

    Retiro (1 working dock)
    Bikes  No bike  No dock   Total
        0   0.0000   0.0000  0.0000  <- recommended
        1   0.0000   0.0000  0.0000

    Recommended division
    Station       Docks  Bikes  No bike  No dock   Total
    Sol               2      1   0.0022   0.0000  0.0022
    Retiro            1      0   0.0000   0.0000  0.0000
    All stations      3      1   0.0022   0.0000  0.0022

    Fleet of 3: 1 at stations, 2 in the depot
    """
  town = Town { stations, chances }
  with_tool(() => {
    expect town.run("--fleet 3") == CommandResult { stdout: "{plan}\n" }
  })
}

test "rounded chances are planned as they're written" with scenarios {
  chances = """
    station,time,rental,return,nothing
    Sol,08:00,0.333,0.333,0.333
    Sol,08:01,0.667,0.167,0.167
    Sol,08:02,0.3333,0.3333,0.3333
    """
  plan = """
    Sol (3 working docks)
    Bikes  No bike  No dock   Total
        0   1.0371   0.0000  1.0371
        1   0.3888   0.0185  0.4074
        2   0.0740   0.1112  0.1852  <- recommended
        3   0.0000   0.5370  0.5370

    Recommended division
    Station       Docks  Bikes  No bike  No dock   Total
    Sol               3      2   0.0740   0.1112  0.1852
    All stations      3      2   0.0740   0.1112  0.1852

    Fleet of 3: 2 at stations, 1 in the depot
    """
  with_tool(() => {
    expect only_sol(chances).run("--fleet 3") == CommandResult { stdout: "{plan}\n" }
  })
}

test "chances that are out by more than a thousandth are refused by their line" with scenarios {
  chances = """
    station,time,rental,return,nothing
    Sol,08:00,0.333,0.333,0.333
    Sol,08:01,0.333,0.333,0.3329
    """
  message = "rental, return and nothing must add up to between 0.999 and 1.001"
  with_tool(() => {
    expect only_sol(chances).run() == refused(1, "c.csv: line 3: {message}")
  })
}

test "periods on both sides of midnight print no plan" with scenarios {
  chances = "station,time,rental,return\nSol,23:59,0.9,0\nSol,00:00,0,0.9\n"
  message = "the neighbouring periods at 00:00:00 and 23:59:00 start more than twelve hours apart, "
    + "and periods can't run past midnight"
  with_tool(() => {
    expect only_sol(chances, docks: 1).run("--fleet 1") == refused(1, "c.csv: {message}")
  })
}

test "periods may fill the day, and be exactly twelve hours apart" with scenarios {
  chances = "station,time,rental,return\nSol,23:59,0.2,0.1\nSol,00:00,0.9,0\nSol,12:00,0,0.9\n"
  plan = """
    Sol (1 working dock)
    Bikes  No bike  No dock   Total
        0   0.9200   0.0900  1.0100
        1   0.0180   0.1810  0.1990  <- recommended

    Recommended division
    Station       Docks  Bikes  No bike  No dock   Total
    Sol               1      1   0.0180   0.1810  0.1990
    All stations      1      1   0.0180   0.1810  0.1990

    Fleet of 1: 1 at stations, 0 in the depot
    """
  with_tool(() => {
    expect only_sol(chances, docks: 1).run("--fleet 1") == CommandResult { stdout: "{plan}\n" }
  })
}

test "with no limit, the work reaches the recommended division" with scenarios {
  limit =
    each("", "--moves 4", "--moves +5", "--moves 99999999999999999999", "--worth 0", "--at-least 0")
  work = """
    Station             Now  Collect  Drop  Morning
    Lavapiés              0        0     4        4
    Ópera                 3        1     0        2
    Nuevos Ministerios    2        2     0        0

    Moves: 4 (3 collected, 4 dropped)
    Depot: 1 now, 0 in the morning
    Disappointments: 6.0194 without the work, 1.4708 with it
    """
  with_tool(() => {
    expect three_stations.run_tonight(three_stations_count, "--fleet 6 --brief {limit}")
      == three_stations.plan_and_work("--fleet 6 --brief", work)
  })
}

test "with too few moves, those that matter most are made" with scenarios {
  counts = "bikes;nota;Station\r\n2;;nuevos ministerios\r\n0;vacía; LAVAPIÉS \r\n\r\n3;;Ópera\r\n"
  work = """
    Station             Now  Collect  Drop  Morning
    Lavapiés              0        0     3        3
    Ópera                 3        1     0        2
    Nuevos Ministerios    2        2     0        0

    Moves: 3 (3 collected, 3 dropped)
    Depot: 1 now, 1 in the morning
    Disappointments: 6.0194 without the work, 1.8819 with it
    """
  with_tool(() => {
    expect three_stations.run_tonight(counts, "--fleet 6 --brief --moves 3")
      == three_stations.plan_and_work("--fleet 6 --brief", work)
  })
}

test "a move that saves exactly its worth isn't made, and the curves still come first"
    with scenarios {
  worth = each("0.65", "0,65", "6.5e-1", "0.6500000000000000009", "1")
  counts = "station,bikes\nSol,1\nAtocha,2\n"
  work = """
    Station  Now  Collect  Drop  Morning
    Sol        1        0     1        2
    Atocha     2        1     0        1

    Moves: 1 (1 collected, 1 dropped)
    Depot: 0 now, 0 in the morning
    Disappointments: 1.5500 without the work, 0.4000 with it
    """
  with_tool(() => {
    expect two_stations.run_tonight(counts, "--fleet 3 --worth {worth}")
      == two_stations.plan_and_work("--fleet 3", work)
  })
}

test "an idle bike is used before the depot's, and ties favor the first-listed station"
    with scenarios {
  counts = "station,bikes\nSol,0\nColón,0\nRetiro,1\nPrado,1\n"
  work = """
    Station  Now  Collect  Drop  Morning
    Sol        0        0     1        1
    Prado      1        1     0        0

    Moves: 1 (1 collected, 1 dropped)
    Depot: 1 now, 1 in the morning
    Disappointments: 1.0000 without the work, 0.5000 with it
    """
  with_tool(() => {
    expect two_idle_stations.run_tonight(counts, "--fleet 3 --brief --moves 1")
      == two_idle_stations.plan_and_work("--fleet 3 --brief", work)
  })
}

test "a bike that does no harm stays where it stands" with scenarios {
  counts = "station,bikes\nSol,2\nColón,1\nRetiro,2\nPrado,0\n"
  work = """
    Nothing to move

    Moves: 0 (0 collected, 0 dropped)
    Depot: 1 now, 1 in the morning
    Disappointments: 0.0000 without the work, 0.0000 with it
    """
  with_tool(() => {
    expect two_idle_stations.run_tonight(counts, "--fleet 6 --brief")
      == two_idle_stations.plan_and_work("--fleet 6 --brief", work)
  })
}

test "a bike that does harm goes to the depot, if that's worth a move" with scenarios {
  chances = """
    station,time,rental,return
    Sol,08:00,0.5,0
    Colón,08:00,0,0.3
    Retiro,08:00,0,0.6
    Prado,08:00,0,0.4
    """
  town = Town { ..two_idle_stations, chances }
  counts = "station,bikes\nSol,0\nColón,2\nRetiro,2\nPrado,2\n"
  work = """
    Station  Now  Collect  Drop  Morning
    Sol        0        0     1        1
    Retiro     2        1     0        1
    Prado      2        1     0        1

    Moves: 2 (2 collected, 1 dropped)
    Depot: 0 now, 1 in the morning
    Disappointments: 1.8000 without the work, 0.3000 with it
    """
  with_tool(() => {
    expect town.run_tonight(counts, "--fleet 6 --brief --moves 5 --worth 0.3")
      == town.plan_and_work("--fleet 6 --brief", work)
  })
}

const sol_and_opera = """
  Recommended division
  Station       Docks  Bikes  No bike  No dock   Total
  Sol               2      2   0.0000   0.1800  0.1800
  Ópera             4      2   0.0000   0.0000  0.0000
  All stations      6      4   0.0000   0.1800  0.1800

  Fleet of 4: 4 at stations, 0 in the depot

  """

test "lines may end in a CR or in CR CR LF, in all three files" with scenarios {
  town = Town {
    stations: "station,working_docks\rSol,2\rÓpera,4\r",
    chances: "station,time,rental,return\r\r\nSol,08:00,0.6,0.1\r\r\nSol,08:01,0.5,0.2\r\r\n"
      + "Ópera,08:00,0.1,0.7\r\r\nÓpera,08:01,0.3,0.4\r\r\n",
  }

  work = """
    Tonight's work
    Station  Now  Collect  Drop  Morning
    Sol        0        0     2        2
    Ópera      4        2     0        2

    Moves: 2 (2 collected, 2 dropped)
    Depot: 0 now, 0 in the morning
    Disappointments: 2.1100 without the work, 0.1800 with it
    """
  with_tool(() => {
    expect town.run_tonight("station,bikes\nSol,0\rÓpera,4\r\n", "--fleet 4 --brief")
      == CommandResult { stdout: "{sol_and_opera}\n{work}\n" }
  })
}

test "a mistake's line is counted across mixed line ends" with scenarios {
  chances = "station,time,rental,return\r\r\nSol,08:00,0.6,0.1\rSol,08:01,0.5,0.2\r\r\n"
    + "Ópera,08:00,1.5,0.7\r\nÓpera,08:01,0.3,0.4\n"
  town = Town { stations: "station,working_docks\nSol,2\nÓpera,4\n", chances }
  with_tool(() => {
    expect town.run("--fleet 4 --brief")
      == refused(1, `c.csv: line 4: rental is "1.5", but must be a chance from 0 to 1`)
  })
}

test "spaces around quotes, and quotes inside a cell, are harmless" with scenarios {
  stations = each(
    "station,working_docks\nSol,2\nÓpera, \"4\"\n",
    "station,working_docks\nSol,2\n\"Ópera\" ,4\n",
    """
      "station", "working_docks", "note"
      "Sol" ,2,26" wheels
      Ópera, "4" , "works, until May"
      """,
  )

  chances = """
    station;time;rental;return;note
    Sol;08:00; "0,6";0,1;2" of snow
    Sol;08:01;0,5;0,2;3" of snow
     "Ópera"\t;08:00;0,1;0,7;
    Ópera;08:01;0,3;0,4;
    """
  town = Town { stations, chances }
  with_tool(() => {
    expect town.run("--fleet 4 --brief") == CommandResult { stdout: sol_and_opera }
  })
}

test "a ditto mark is refused with a space before it too" with scenarios {
  chances = """
    station, time, rental, return, note
    Sol, 08:00, 0.5, 0, "rain"
    Sol, 08:01, 0.9, 0, "
    Sol, 08:02, 0.9, 0, "
    Sol, 08:03, 0, 0.5,
    """
  with_tool(() => {
    expect only_sol(chances).run() == refused(1, "c.csv: line 3: {line_break}")
  })
}

test "a mistake in the count names its file, and prints no plan" with scenarios {
  (rows, fleet, message) = each(
    (
      "Sol,1\nAtocha,3\n",
      9,
      `line 3: bikes is "3", but must be a whole number from 0 to 2, the station's working docks`,
    ),
    ("Sol,1\nLuna,1\n", 9, `line 3: "Luna" isn't in the list of stations`),
    ("Sol,1\nSol,1\n", 9, `line 3: "Sol" already has a row`),
    ("Sol,1\n", 9, `"Atocha" has no row`),
    ("Sol,2\nAtocha,2\n", 3, "the counts add up to 4, but the fleet is only 3"),
  )

  with_tool(() => {
    expect two_stations.run_tonight("station,bikes\n{rows}", "--fleet {fleet} --brief")
      == refused(1, "t.csv: {message}")
  })
}

test "a count that can't be read exits with 2, before any figures are checked" with scenarios {
  with_tool(() => {
    worked_by_hand.save()
    expect run_command("--fleet 1 --tonight x s.csv c.csv")
      == refused(2, "x: no such file or folder")
    expect run_command("--fleet 1 --tonight x c.csv c.csv")
      == refused(2, "x: no such file or folder")
  })
}

test "a second count exits with 2, even if the first is missing or the same" with scenarios {
  first = each("north.csv", "south.csv", "missing.csv")
  with_tool(() => {
    worked_by_hand.save()
    write_file("north.csv", "station,bikes\nSol,2\nÓpera,1\n")
    write_file("south.csv", "station,bikes\nSol,0\nÓpera,1\n")
    expect run_command("--fleet 4 --brief --tonight {first} --tonight south.csv s.csv c.csv")
      == refused(2, "--tonight can only be given once (see --help)")
  })
}

test "a file that's named like the option isn't a second count" with scenarios {
  with_tool(() => {
    worked_by_hand.save()
    write_file("--tonight", worked_by_hand.stations)
    write_file("t.csv", "station,bikes\nSol,0\nÓpera,1\n")
    outcome = run_command("--fleet 4 --tonight t.csv -- --tonight c.csv")
    expect outcome.exit_code == 0
      and outcome == run_command("--fleet 4 --tonight t.csv s.csv c.csv")
  })
}

table Option | name: Str    | values: [Str; 2] {
  tonight    | "--tonight"  | ["north.csv", "south.csv"]
  fleet      | "--fleet"    | ["2", "3"]
  moves      | "--moves"    | ["1", "2"]
  worth      | "--worth"    | ["0", "1"]
  at_least   | "--at-least" | ["0", "1"]
}

data Typed { option: Option, is_second_value: Bool, is_joined: Bool }

fn Typed.words(self) -> Text {
  value = @option.values[if @is_second_value { 1 } else { 0 }]
  "{@option.name}{if @is_joined { "=" } else { " " }}{value}"
}

fn run_typed(typed: [Typed]) -> CommandResult {
  run_command("--fleet 3 s.csv c.csv {typed.map(each => each.words()).join(" ")}")
}

test "no file that's named is passed over, and the last of any other option counts" (
  typed: [Typed; 4],
) with scenarios {
  with_tool(() => {
    worked_by_hand.save()
    write_file("north.csv", "station,bikes\nSol,2\nÓpera,0\n")
    write_file("south.csv", "station,bikes\nSol,0\nÓpera,0\n")
    outcome = run_typed(typed)
    if typed.count(each => each.option is :tonight) > 1 {
      expect outcome.exit_code == 2
        and outcome.stdout == ""
        and outcome.stderr.contains("--tonight")
    } else {
      lasts = Option.all.filter_map(option => copy typed.last_where(each => each.option == option))
      expect outcome == run_typed(lasts)
    }
  })
}

test "a mistake in the chances is reported before one in the count" with scenarios {
  town = Town { ..two_stations, chances: "station,time,rental,return\n" }
  with_tool(() => {
    expect town.run_tonight("station,bikes\n", "--fleet 3")
      == refused(1, "c.csv: there are no periods")
  })
}

test "a bad limit, worth or minimum exits with 2" with scenarios {
  (option, value) = each(
    ("--moves", "-1"),
    ("--moves", "2.5"),
    ("--moves", "many"),
    ("--moves", ""),
    ("--worth", "-1e-40"),
    ("--worth", "1.0000000000000000001"),
    ("--worth", "nan"),
    ("--worth", ""),
    ("--at-least", "-1"),
    ("--at-least", "1.5"),
    ("--at-least", "few"),
    ("--at-least", ""),
  )

  with_tool(() => {
    outcome =
      two_stations.run_tonight("station,bikes\nSol,1\nAtocha,2\n", "--fleet 3 {option}={value}")
    expect outcome.exit_code == 2 and outcome.stdout == "" and outcome.stderr.contains(option)
  })
}

test "a limit or a worth needs a count, even if it's 0" with scenarios {
  option = each("--moves 0", "--worth 0")
  with_tool(() => {
    expect worked_by_hand.run("--fleet 1 {option}")
      == refused(2, "--moves and --worth need --tonight (see --help)")
  })
}

test "a minimum needs a count, even if it's 0" with scenarios {
  with_tool(() => {
    expect worked_by_hand.run("--fleet 1 --at-least {each(0, 1)}")
      == refused(2, "--at-least needs --tonight (see --help)")
  })
}

test "no station is collected down to less than the minimum" with scenarios {
  work = """
    Station             Now  Collect  Drop  Morning
    Lavapiés              0        0     4        4
    Ópera                 3        2     0        1
    Nuevos Ministerios    2        1     0        1

    Moves: 4 (3 collected, 4 dropped)
    Depot: 1 now, 0 in the morning
    Disappointments: 6.0194 without the work, 2.2897 with it
    """
  with_tool(() => {
    expect three_stations.run_tonight(three_stations_count, "--fleet 6 --brief --at-least 1")
      == three_stations.plan_and_work("--fleet 6 --brief", work)
  })
}

test "a station is brought up to the minimum, even if no move is worth making" with scenarios {
  work = """
    Station   Now  Collect  Drop  Morning
    Lavapiés    0        0     2        2
    Ópera       3        1     0        2

    Moves: 2 (1 collected, 2 dropped)
    Depot: 3 now, 2 in the morning
    Disappointments: 6.0194 without the work, 4.0290 with it
    """
  with_tool(() => {
    expect three_stations.run_tonight(
      three_stations_count,
      "--fleet 8 --brief --at-least 2 --worth 1",
    ) == three_stations.plan_and_work("--fleet 8 --brief", work)
  })
}

test "the moves for the minimum count toward the limit" with scenarios {
  counts = "station,bikes\nLavapiés,1\nÓpera,4\nNuevos Ministerios,0\n"
  work = """
    Station             Now  Collect  Drop  Morning
    Lavapiés              1        0     2        3
    Ópera                 4        2     0        2
    Nuevos Ministerios    0        0     1        1

    Moves: 3 (2 collected, 3 dropped)
    Depot: 1 now, 0 in the morning
    Disappointments: 4.1267 without the work, 2.4564 with it
    """
  with_tool(() => {
    expect three_stations.run_tonight(counts, "--fleet 6 --brief --at-least 1 --moves 3")
      == three_stations.plan_and_work("--fleet 6 --brief", work)
  })
}

test "the minimum may disappoint more riders, and leaves the curves and the division alone"
    with scenarios {
  town = Town {
    stations: "station,working_docks\nSol,2\nAtocha,2\n",
    chances: """
      station,time,rental,return
      Sol,08:00,0.5,0
      Sol,08:01,0.5,0
      Atocha,08:00,0,0.5
      Atocha,08:01,0,0.5
      """,
  }

  counts = "station,bikes\nSol,2\nAtocha,0\n"
  work = """
    Station  Now  Collect  Drop  Morning
    Atocha     0        0     1        1

    Moves: 1 (0 collected, 1 dropped)
    Depot: 1 now, 0 in the morning
    Disappointments: 0.0000 without the work, 0.2500 with it
    """
  with_tool(() => {
    expect town.run_tonight(counts, "--fleet 3 --at-least 1")
      == town.plan_and_work("--fleet 3", work)
  })
}

test "an idle bike makes up the minimum before the depot's, from the last-listed station"
    with scenarios {
  town = Town {
    stations: "station,working_docks\nSol,3\nRetiro,3\nAtocha,3\nÓpera,2\n",
    chances: """
      station,time,rental,return
      Sol,08:00,0,0
      Retiro,08:00,0,0
      Atocha,08:00,0,0
      Ópera,08:00,0,0
      """,
  }

  counts = "station,bikes\nSol,2\nRetiro,0\nAtocha,2\nÓpera,1\n"
  work = """
    Station  Now  Collect  Drop  Morning
    Retiro     0        0     1        1
    Atocha     2        1     0        1

    Moves: 1 (1 collected, 1 dropped)
    Depot: 2 now, 2 in the morning
    Disappointments: 0.0000 without the work, 0.0000 with it
    """
  with_tool(() => {
    expect town.run_tonight(counts, "--fleet 7 --brief --at-least 1")
      == town.plan_and_work("--fleet 7 --brief", work)
  })
}

test "with too few bikes or moves for the minimum, no plan is printed" with scenarios {
  too_few_bikes = "the bikes for --at-least add up to 4, but the fleet is only 3"
  (options, message) = each(
    ("--fleet 3", too_few_bikes),
    ("--fleet 3 --moves 0", too_few_bikes),
    ("--fleet 4 --moves 2", "the moves for --at-least add up to 3, but --moves is only 2"),
  )

  with_tool(() => {
    expect two_stations.run_tonight("station,bikes\nSol,1\nAtocha,0\n", "{options} --at-least 2")
      == refused(1, message)
  })
}

test "a station with too few docks for the minimum is left full, with a warning" with scenarios {
  from_prado = """
    Prado      2        1     0        1

    Moves: 1 (1 collected, 1 dropped)
    Depot: 1 now, 1 in the morning
    """
  from_depot = "\nMoves: 1 (0 collected, 1 dropped)\nDepot: 1 now, 0 in the morning"
  warnings = [
    `"Sol" has 0 working docks, too few for --at-least, so it gets no bikes`,
    `"Colón" has 1 working dock, too few for --at-least, so it's left full`,
    `"Retiro" has 2 working docks, too few for --at-least, so it's left full`,
    `"Prado" has 2 working docks, too few for --at-least, so it's left full`,
  ]
  (at_least, source, stations) = each(
    ("1", from_prado, 1),
    ("2", from_depot, 2),
    ("3", from_depot, 4),
    ("99999999999999999999", from_depot, 4),
  )

  town = Town {
    ..two_idle_stations,
    stations: "station,working_docks\nSol,0\nColón,1\nRetiro,2\nPrado,2\n",
  }

  counts = "station,bikes\nSol,0\nColón,0\nRetiro,2\nPrado,2\n"
  work = """
    Station  Now  Collect  Drop  Morning
    Colón      0        0     1        1
    {source}
    Disappointments: 1.0000 without the work, 0.5000 with it
    """
  stderr = warnings[..stations].map(warning => "bikes-at-dawn: {warning}\n").join("")
  with_tool(() => {
    expect town.run_tonight(counts, "--fleet 5 --brief --worth 1 --at-least {at_least}")
      == CommandResult { ..town.plan_and_work("--fleet 5 --brief", work), stderr }
  })
}

test "each station with too few docks is named, and a closed one isn't called full" with scenarios {
  town = Town {
    stations: "station,working_docks\nSol,2\nColón,0\nAtocha,5\n",
    chances: """
      station,time,rental,return
      Sol,08:00,0,0.9
      Colón,08:00,0.1,0.1
      Atocha,08:00,0.5,0
      """,
  }

  counts = "station,bikes\nSol,0\nColón,0\nAtocha,0\n"
  stdout = """
    Recommended division
    Station       Docks  Bikes  No bike  No dock   Total
    Sol               2      0   0.0000   0.0000  0.0000
    Colón             0      0   0.1000   0.1000  0.2000
    Atocha            5      1   0.0000   0.0000  0.0000
    All stations      7      1   0.1000   0.1000  0.2000

    Fleet of 5: 1 at stations, 4 in the depot

    Tonight's work
    Station  Now  Collect  Drop  Morning
    Sol        0        0     2        2
    Atocha     0        0     3        3

    Moves: 5 (0 collected, 5 dropped)
    Depot: 5 now, 0 in the morning
    Disappointments: 0.7000 without the work, 1.1000 with it

    """
  stderr = """
    bikes-at-dawn: "Sol" has 2 working docks, too few for --at-least, so it's left full
    bikes-at-dawn: "Colón" has 0 working docks, too few for --at-least, so it gets no bikes

    """
  with_tool(() => {
    expect town.run_tonight(counts, "--fleet 5 --brief --at-least 3")
      == CommandResult { stdout, stderr }
  })
}

type FewDocks = Int where 0 <= it <= 4

test "the warnings name just the stations that the crew leaves short, in order" (
  docks: [FewDocks; 4],
  at_least: FewDocks,
) with scenarios {
  names = ["Sol", "Ópera", "Atocha", "Colón"]
  town = Town {
    stations: "station,working_docks\n"
      + List.filled_by(4, at => "{names[at]},{docks[at]}\n").join(""),
    chances: "station,time,rental,return\n" + names.map(name => "{name},08:00,0.1,0.2\n").join(""),
  }

  counts = "station,bikes\n" + names.map(name => "{name},0\n").join("")
  with_tool(() => {
    outcome = town.run_tonight(counts, "--fleet 16 --brief --at-least {at_least}")
    (_, some(work)) = outcome.stdout.cut_text("Tonight's work") else panic("there's no list")
    var warnings = outcome.stderr.lines()
    for at, name in names {
      row = work.lines().first_where(line => line.starts_with(name))
      morning = if row is some(listed) { listed.words().last()?.to_int() } else { 0 }
      if morning is some(bikes) and bikes >= at_least { continue }
      expect not warnings.is_empty()
      warning = warnings.remove(0)
      expect warning.contains("\"{name}\" has {docks[at]} working dock")
      expect warning.contains("full") == (morning != 0)
    }

    expect outcome.exit_code == 0 and warnings.is_empty()
  })
}
