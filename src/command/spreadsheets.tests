// How the command takes the line ends, quotes and spaces that spreadsheets and scripts write.
import server/scenarios { CommandResult }
import ../main { refused, with_tool }
import ./towns { Town, only_sol, two_stations }

const line_break = "a cell has a line break in it, or a quote that isn't closed on its line"

const sol_and_opera = """
  Recommended division
  Station       Docks  Bikes  No bike  No dock   Total
  Sol               2      2   0.0000   0.1800  0.1800
  Ópera             4      2   0.0000   0.0000  0.0000
  All stations      6      4   0.0000   0.1800  0.1800

  Fleet of 4: 4 at stations, 0 in the depot

  """

test "lines may end in a CR or in CR CR LF, in all three files" with scenarios {
  town = Town {
    stations: "station,working_docks\rSol,2\rÓpera,4\r",
    chances: "station,time,rental,return\r\r\nSol,08:00,0.6,0.1\r\r\nSol,08:01,0.5,0.2\r\r\n"
      + "Ópera,08:00,0.1,0.7\r\r\nÓpera,08:01,0.3,0.4\r\r\n",
  }

  work = """
    Tonight's work
    Station  Now  Collect  Drop  Morning
    Sol        0        0     2        2
    Ópera      4        2     0        2

    Moves: 2 (2 collected, 2 dropped)
    Depot: 0 now, 0 in the morning
    Disappointments: 2.1100 without the work, 0.1800 with it
    """
  with_tool(() => {
    expect town.run_tonight("station,bikes\nSol,0\rÓpera,4\r\n", "--fleet 4 --brief")
      == CommandResult { stdout: "{sol_and_opera}\n{work}\n" }
  })
}

test "a mistake's line is counted across mixed line ends" with scenarios {
  chances = "station,time,rental,return\r\r\nSol,08:00,0.6,0.1\rSol,08:01,0.5,0.2\r\r\n"
    + "Ópera,08:00,1.5,0.7\r\nÓpera,08:01,0.3,0.4\n"
  town = Town { stations: "station,working_docks\nSol,2\nÓpera,4\n", chances }
  with_tool(() => {
    expect town.run("--fleet 4 --brief")
      == refused(1, `c.csv: line 4: rental is "1.5", but must be a chance from 0 to 1`)
  })
}

test "each file has its own separator, and a name or a time may be written in several ways"
    with scenarios {
  town = Town {
    stations: "\u{feff}|\nWorking_Docks\t|\tStation\n2|Sol\n2|Colón\n0|Prado\n",
    chances: """
      time\tstation\treturn\trental
      10:00\tcolón\t0,2\t0,4
      9:59:30\tSOL\t0.1\t0.5
      \t\t\t
      10:00:00\tPrado\t.25\t0
      09:59:30\tColón\t1e-1\t0.5
      10:00\tSol\t0.2\t0.4
      9:59:30\tPrado\t0\t0.3
      """,
  }

  plan = """
    Sol (2 working docks)
    Bikes  No bike  No dock   Total
        0   0.8600   0.0000  0.8600
        1   0.2000   0.0200  0.2200
        2   0.0000   0.2000  0.2000  <- recommended

    Colón (2 working docks)
    Bikes  No bike  No dock   Total
        0   0.8600   0.0000  0.8600
        1   0.2000   0.0200  0.2200  <- recommended
        2   0.0000   0.2000  0.2000

    Prado (0 working docks)
    Bikes  No bike  No dock   Total
        0   0.3000   0.2500  0.5500  <- recommended

    Recommended division
    Station       Docks  Bikes  No bike  No dock   Total
    Sol               2      2   0.0000   0.2000  0.2000
    Colón             2      1   0.2000   0.0200  0.2200
    Prado             0      0   0.3000   0.2500  0.5500
    All stations      4      3   0.5000   0.4700  0.9700

    Fleet of 3: 3 at stations, 0 in the depot
    """
  with_tool(() => {
    expect town.run("--fleet 3") == CommandResult { stdout: "{plan}\n" }
  })
}

test "quoted cells on one line are read, for the largest station too" with scenarios {
  chances = [
    "station,time,rental,return,note",
    `Sol,08:00,0.5,0,"rain, heavy"`,
    `Sol,08:01,0.9,0,""""`,
    "Atocha,08:00,0.2,0.1,",
    "Atocha,08:01,0.3,0.1,",
  ].join("\n")
  division = """
    Recommended division
    Station       Docks  Bikes  No bike  No dock   Total
    Sol               3      2   0.0000   0.0000  0.0000
    Atocha         1000      1   0.0600   0.0000  0.0600
    All stations   1003      3   0.0600   0.0000  0.0600

    Fleet of 3: 3 at stations, 0 in the depot
    """
  town = Town { stations: "station,working_docks\nSol,3\nAtocha,1000\n", chances }
  with_tool(() => {
    expect town.run() == CommandResult { stdout: "{division}\n" }
  })
}

test "spaces around quotes, and quotes inside a cell, are harmless" with scenarios {
  stations = each(
    "station,working_docks\nSol,2\nÓpera, \"4\"\n",
    "station,working_docks\nSol,2\n\"Ópera\" ,4\n",
    """
      "station", "working_docks", "note"
      "Sol" ,2,26" wheels
      Ópera, "4" , "works, until May"
      """,
  )

  chances = """
    station;time;rental;return;note
    Sol;08:00; "0,6";0,1;2" of snow
    Sol;08:01;0,5;0,2;3" of snow
     "Ópera"\t;08:00;0,1;0,7;
    Ópera;08:01;0,3;0,4;
    """
  town = Town { stations, chances }
  with_tool(() => {
    expect town.run("--fleet 4 --brief") == CommandResult { stdout: sol_and_opera }
  })
}

test "a quote that the header never closes is refused on its line" with scenarios {
  town = Town { ..two_stations, stations: "station;working_docks;\"nota\nSol;2;\nAtocha;3;\n" }
  with_tool(() => {
    expect town.run("--fleet 3") == refused(1, "s.csv: line 1: a quote isn't closed")
  })
}

test "ditto marks don't swallow the row between them" with scenarios {
  chances = """
    station,time,rental,return,note
    Sol,08:00,0.5,0,rain
    Sol,08:01,0.9,0,"
    Sol,08:02,0.9,0,"
    Sol,08:03,0,0.5,
    """
  unmarked = only_sol(chances.replace("\"", ""))
  with_tool(() => {
    expect only_sol(chances).run() == refused(1, "c.csv: line 3: {line_break}")
    expect unmarked.run().stdout.contains("Sol               3      3   0.0000   0.0025  0.0025\n")
  })
}

test "a ditto mark is refused with a space before it too" with scenarios {
  chances = """
    station, time, rental, return, note
    Sol, 08:00, 0.5, 0, "rain"
    Sol, 08:01, 0.9, 0, "
    Sol, 08:02, 0.9, 0, "
    Sol, 08:03, 0, 0.5,
    """
  with_tool(() => {
    expect only_sol(chances).run() == refused(1, "c.csv: line 3: {line_break}")
  })
}

test "a spreadsheet's note of two lines is refused on the first of them" with scenarios {
  stations = "station;working_docks;nota\r\nSol;3;\r\n\r\nÓpera;4;\"obras\r\nhasta mayo\"\r\n"
  chances = "station;time;rental;return\r\nSol;08:00;0,5;0\r\nÓpera;08:00;0,5;0\r\n"
  town = Town { stations, chances }
  with_tool(() => {
    expect town.run() == refused(1, "s.csv: line 4: {line_break}")
  })
}
