// The command lines that are refused, and what a repeated option means.
import server/scenarios { CommandResult, run_command, write_file }
import ../main { refused, with_tool }
import ./towns { two_stations, two_uneven_stations, worked_by_hand }

table Option | name: Str    | values: [Str; 2] {
  tonight    | "--tonight"  | ["north.csv", "south.csv"]
  fleet      | "--fleet"    | ["2", "3"]
  moves      | "--moves"    | ["1", "2"]
  worth      | "--worth"    | ["0", "1"]
  at_least   | "--at-least" | ["0", "1"]
}

data Typed { option: Option, is_second_value: Bool, is_joined: Bool }

fn Typed.words(self) -> Text {
  value = @option.values[if @is_second_value { 1 } else { 0 }]
  "{@option.name}{if @is_joined { "=" } else { " " }}{value}"
}

fn run_typed(typed: [Typed]) -> CommandResult {
  run_command("--fleet 3 s.csv c.csv {typed.map(each => each.words()).join(" ")}")
}

test "the fleet has to be given, as a whole number from 0 up" with scenarios {
  fleet = each("", "--fleet -1", "--fleet 2.5", "--fleet 99999999999999999999")
  with_tool(() => {
    outcome = worked_by_hand.run(fleet)
    expect outcome.exit_code == 2 and outcome.stdout == "" and outcome.stderr.contains("--fleet")
  })
}

test "a bad limit, worth or minimum exits with 2" with scenarios {
  (option, value) = each(
    ("--moves", "-1"),
    ("--moves", "2.5"),
    ("--moves", "many"),
    ("--moves", ""),
    ("--worth", "-1e-40"),
    ("--worth", "1.0000000000000000001"),
    ("--worth", "nan"),
    ("--worth", ""),
    ("--at-least", "-1"),
    ("--at-least", "1.5"),
    ("--at-least", "few"),
    ("--at-least", ""),
  )

  with_tool(() => {
    outcome =
      two_stations.run_tonight("station,bikes\nSol,1\nAtocha,2\n", "--fleet 3 {option}={value}")
    expect outcome.exit_code == 2 and outcome.stdout == "" and outcome.stderr.contains(option)
  })
}

test "a limit or a worth needs a count, even if it's 0" with scenarios {
  option = each("--moves 0", "--worth 0")
  with_tool(() => {
    expect worked_by_hand.run("--fleet 1 {option}")
      == refused(2, "--moves and --worth need --tonight (see --help)")
  })
}

test "a minimum needs a count, even if it's 0" with scenarios {
  with_tool(() => {
    expect worked_by_hand.run("--fleet 1 --at-least {each(0, 1)}")
      == refused(2, "--at-least needs --tonight (see --help)")
  })
}

test "a second count exits with 2, even if the first is missing or the same" with scenarios {
  first = each("north.csv", "south.csv", "missing.csv")
  with_tool(() => {
    worked_by_hand.save()
    write_file("north.csv", "station,bikes\nSol,2\nÓpera,1\n")
    write_file("south.csv", "station,bikes\nSol,0\nÓpera,1\n")
    expect run_command("--fleet 4 --brief --tonight {first} --tonight south.csv s.csv c.csv")
      == refused(2, "--tonight can only be given once (see --help)")
  })
}

test "a file that's named like the option isn't a second count" with scenarios {
  with_tool(() => {
    worked_by_hand.save()
    write_file("--tonight", worked_by_hand.stations)
    write_file("t.csv", "station,bikes\nSol,0\nÓpera,1\n")
    outcome = run_command("--fleet 4 --tonight t.csv -- --tonight c.csv")
    expect outcome.exit_code == 0
      and outcome == run_command("--fleet 4 --tonight t.csv s.csv c.csv")
  })
}

test "no file that's named is passed over, and the last of any other option counts" (
  typed: [Typed; 4],
) with scenarios {
  with_tool(() => {
    worked_by_hand.save()
    write_file("north.csv", "station,bikes\nSol,2\nÓpera,0\n")
    write_file("south.csv", "station,bikes\nSol,0\nÓpera,0\n")
    outcome = run_typed(typed)
    if typed.count(each => each.option is :tonight) > 1 {
      expect outcome.exit_code == 2
        and outcome.stdout == ""
        and outcome.stderr.contains("--tonight")
    } else {
      lasts = Option.all.filter_map(option => copy typed.last_where(each => each.option == option))
      expect outcome == run_typed(lasts)
    }
  })
}

test "a limit and a minimum may be of any size, and replace those before them" with scenarios {
  huge = "99999999999999999999"
  options = "--fleet 1 --fleet 6 --brief --moves 0 --moves {huge} --at-least {huge}"
  plan = """
    Recommended division
    Station       Docks  Bikes  No bike  No dock   Total
    Sol               2      2   0.0000   0.0000  0.0000
    Atocha            3      0   0.0000   0.0000  0.0000
    All stations      5      2   0.0000   0.0000  0.0000

    Fleet of 6: 2 at stations, 4 in the depot

    Tonight's work
    Station  Now  Collect  Drop  Morning
    Sol        1        0     1        2
    Atocha     0        0     3        3

    Moves: 4 (0 collected, 4 dropped)
    Depot: 5 now, 1 in the morning
    Disappointments: 0.2500 without the work, 1.3000 with it
    """
  warnings = """
    bikes-at-dawn: "Sol" has 2 working docks, too few for --at-least, so it's left full
    bikes-at-dawn: "Atocha" has 3 working docks, too few for --at-least, so it's left full
    """
  with_tool(() => {
    expect two_uneven_stations.run_tonight("station,bikes\nSol,1\nAtocha,0\n", options)
      == CommandResult { stdout: "{plan}\n", stderr: "{warnings}\n" }
  })
}
