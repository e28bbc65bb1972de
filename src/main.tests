// These tests run the real main on a simulated machine.
import server/scenarios { CommandResult, run_command, start_command, write_file }

const station_sheet = "station;working_docks\nÓpera;1\nSol;2\n"
const chance_sheet = """
  station,time,rental,return,nothing
  Ópera,07:00,0.5,0.2,0.3
  Ópera,07:01,0.5,0.2,0.3
  Sol,07:01,0,1,0
  Sol,07:00,0.6,0,0.4
  """

fn with_tool(scene: fn()) {
  scenarios.run(
    main,
    autostart: false,
    files: [("s.csv", station_sheet), ("c.csv", chance_sheet)],
    scene,
  )
}

fn refused(exit_code: u8, message: Str) -> CommandResult {
  CommandResult { exit_code, stderr: "bikes-at-dawn: {message}\n" }
}

test "it prints each curve and then the division, as worked by hand" with scenarios {
  curves = """
    Ópera (1 working dock)
    Bikes  No bike  No dock   Total
        0   0.9000   0.0400  0.9400  <- recommended
        1   0.2500   0.3000  0.5500

    Sol (2 working docks)
    Bikes  No bike  No dock   Total
        0   0.6000   0.0000  0.6000
        1   0.0000   0.0000  0.0000  <- recommended
        2   0.0000   0.4000  0.4000
    """
  division = """
    Recommended division
    Station       Docks  Bikes  No bike  No dock   Total
    Ópera             1      0   0.9000   0.0400  0.9400
    Sol               2      1   0.0000   0.0000  0.0000
    All stations      3      1   0.9000   0.0400  0.9400

    Fleet of 1: 1 at stations, 0 in the depot
    """
  with_tool(() => {
    expect run_command("--fleet 1 s.csv c.csv")
      == CommandResult { stdout: "{curves}\n\n{division}\n" }
    expect run_command("--fleet 1 --brief s.csv c.csv") == CommandResult { stdout: "{division}\n" }
    expect run_command("--fleet 9 s.csv c.csv").stdout.ends_with("2 at stations, 7 in the depot\n")
  })
}

test "a mistake in the figures names its file, and prints no plan" with scenarios {
  with_tool(() => {
    write_file("bad.csv", "station,time,rental,return\nSol,07:00,25,0\n")
    expect run_command("--fleet 1 bad.csv c.csv")
      == refused(1, `bad.csv: the header has no column "working_docks"`)
    expect run_command("--fleet 1 s.csv bad.csv")
      == refused(1, `bad.csv: line 2: rental is "25", but must be a chance from 0 to 1`)
  })
}

test "a lost or a repeated row prints no plan" with scenarios {
  with_tool(() => {
    write_file("c.csv", chance_sheet.replace("Sol,07:01,0,1,0", ""))
    expect run_command("--fleet 1 s.csv c.csv")
      == refused(1, `c.csv: "Sol" has no row for 07:01:00`)
    write_file("c.csv", "{chance_sheet}\nSol,07:01,0,1,0")
    expect run_command("--fleet 1 s.csv c.csv")
      == refused(1, `c.csv: line 6: "Sol" already has a row for 07:01:00`)
  })
}

test "a file that can't be read exits with 2" with scenarios {
  with_tool(() => {
    expect run_command("--fleet 1 s.csv x") == refused(2, "x: no such file or folder")
    write_file("latin1.csv", concat(["station,working_docks\n", [0xd3], "pera,1\n"]))
    expect run_command("--fleet 1 latin1.csv c.csv")
      == refused(2, "latin1.csv: it isn't UTF-8 text")
  })
}

test "the fleet has to be given, as a whole number from 0 up" with scenarios {
  fleet = each("", "--fleet -1", "--fleet 2.5", "--fleet 99999999999999999999")
  with_tool(() => {
    outcome = run_command("{fleet} s.csv c.csv")
    expect outcome.exit_code == 2 and outcome.stdout == "" and outcome.stderr.contains("--fleet")
  })
}

test "a reader that goes away ends the tool with 141" with scenarios {
  with_tool(() => {
    process = start_command("--fleet 1 s.csv c.csv")
    process.close_output()
    expect process.wait_for_exit(1m) == 141
  })
}

// Runs the tool on these files in place of the usual two.
fn run_on(stations: Str, chances: Str, options: Str = "--fleet 3 --brief") -> CommandResult {
  write_file("s.csv", stations)
  write_file("c.csv", chances)
  run_command("{options} s.csv c.csv")
}

const only_sol = "station,working_docks\nSol,3\n"
const line_break = "a cell has a line break in it, or a quote that isn't closed on its line"

test "ditto marks don't swallow the row between them" with scenarios {
  chances = """
    station,time,rental,return,note
    Sol,08:00,0.5,0,rain
    Sol,08:01,0.9,0,"
    Sol,08:02,0.9,0,"
    Sol,08:03,0,0.5,
    """
  with_tool(() => {
    expect run_on(only_sol, chances) == refused(1, "c.csv: line 3: {line_break}")
    expect run_on(only_sol, chances.replace("\"", "")).stdout
      .contains("Sol               3      3   0.0000   0.0025  0.0025\n")
  })
}

test "a spreadsheet's note of two lines is refused on the first of them" with scenarios {
  stations = "station;working_docks;nota\r\nSol;3;\r\n\r\nÓpera;4;\"obras\r\nhasta mayo\"\r\n"
  chances = "station;time;rental;return\r\nSol;08:00;0,5;0\r\nÓpera;08:00;0,5;0\r\n"
  with_tool(() => {
    expect run_on(stations, chances) == refused(1, "s.csv: line 4: {line_break}")
  })
}

test "quoted cells on one line are read, for the largest station too" with scenarios {
  chances = [
    "station,time,rental,return,note",
    `Sol,08:00,0.5,0,"rain, heavy"`,
    `Sol,08:01,0.9,0,""""`,
    "Atocha,08:00,0.2,0.1,",
    "Atocha,08:01,0.3,0.1,",
  ].join("\n")
  division = """
    Recommended division
    Station       Docks  Bikes  No bike  No dock   Total
    Sol               3      2   0.0000   0.0000  0.0000
    Atocha         1000      1   0.0600   0.0000  0.0600
    All stations   1003      3   0.0600   0.0000  0.0600

    Fleet of 3: 3 at stations, 0 in the depot
    """
  with_tool(() => {
    expect run_on("{only_sol}Atocha,1000\n", chances) == CommandResult { stdout: "{division}\n" }
  })
}

test "a station may have 1000 docks, and a larger count is refused by its line" with scenarios {
  docks = each("1001", "22222222", "100000000000", "99999999999999999999")
  chances = "station,time,rental,return\nSol,08:00,0.5,0\nAtocha,08:00,0.2,0.1\n"
  wanted = "a whole number from 0 to 1000"
  with_tool(() => {
    expect run_on("{only_sol}Atocha,1000\n", chances).exit_code == 0
    expect run_on("{only_sol}Atocha,{docks}\n", chances)
      == refused(1, "s.csv: line 3: working_docks is \"{docks}\", but must be {wanted}")
  })
}

test "a chance that's only just above 1 is refused by its line" with scenarios {
  above = "1.0000000000000000001"
  chances = "station,time,rental,return\nSol,08:00,0.0016199668920699089,0\nSol,08:01,{above},0\n"
  with_tool(() => {
    expect run_on(only_sol, chances)
      == refused(1, "c.csv: line 3: rental is \"{above}\", but must be a chance from 0 to 1")
  })
}

test "chances as a script writes them are planned from their first 18 places" with scenarios {
  stations = "station,working_docks\nSol,2\nRetiro,1\n"
  chances = """
    station,time,rental,return,nothing
    Sol,08:00,0.0033333333333333335,0.25,0.7466666666666667
    Sol,08:01,0.66666666666666666666666667,3.3333333333333335e-05,0.3333
    Retiro,08:00,0.0000000000000000009,0,1
    Retiro,08:01,5e-324,0,1
    """
  plan = """
    Sol (2 working docks)
    Bikes  No bike  No dock   Total
        0   0.5033   0.0000  0.5033
        1   0.0022   0.0000  0.0022  <- recommended
        2   0.0000   0.2500  0.2500

    Retiro (1 working dock)
    Bikes  No bike  No dock   Total
        0   0.0000   0.0000  0.0000  <- recommended
        1   0.0000   0.0000  0.0000

    Recommended division
    Station       Docks  Bikes  No bike  No dock   Total
    Sol               2      1   0.0022   0.0000  0.0022
    Retiro            1      0   0.0000   0.0000  0.0000
    All stations      3      1   0.0022   0.0000  0.0022

    Fleet of 3: 1 at stations, 2 in the depot
    """
  with_tool(() => {
    expect run_on(stations, chances, "--fleet 3") == CommandResult { stdout: "{plan}\n" }
  })
}

test "rounded chances are planned as they're written" with scenarios {
  chances = """
    station,time,rental,return,nothing
    Sol,08:00,0.333,0.333,0.333
    Sol,08:01,0.667,0.167,0.167
    Sol,08:02,0.3333,0.3333,0.3333
    """
  plan = """
    Sol (3 working docks)
    Bikes  No bike  No dock   Total
        0   1.0371   0.0000  1.0371
        1   0.3888   0.0185  0.4074
        2   0.0740   0.1112  0.1852  <- recommended
        3   0.0000   0.5370  0.5370

    Recommended division
    Station       Docks  Bikes  No bike  No dock   Total
    Sol               3      2   0.0740   0.1112  0.1852
    All stations      3      2   0.0740   0.1112  0.1852

    Fleet of 3: 2 at stations, 1 in the depot
    """
  with_tool(() => {
    expect run_on(only_sol, chances, "--fleet 3") == CommandResult { stdout: "{plan}\n" }
  })
}

test "chances that are out by more than a thousandth are refused by their line" with scenarios {
  chances = """
    station,time,rental,return,nothing
    Sol,08:00,0.333,0.333,0.333
    Sol,08:01,0.333,0.333,0.3329
    """
  message = "rental, return and nothing must add up to between 0.999 and 1.001"
  with_tool(() => {
    expect run_on(only_sol, chances) == refused(1, "c.csv: line 3: {message}")
  })
}
