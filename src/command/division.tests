// The curves and the division that the command prints.
import server/scenarios { CommandResult, start_command }
import ../main { with_tool }
import ./towns { Town, only_sol, worked_by_hand }

test "it prints each curve and then the division, as worked by hand" with scenarios {
  curves = """
    Ópera (1 working dock)
    Bikes  No bike  No dock   Total
        0   0.9000   0.0400  0.9400  <- recommended
        1   0.2500   0.3000  0.5500

    Sol (2 working docks)
    Bikes  No bike  No dock   Total
        0   0.6000   0.0000  0.6000
        1   0.0000   0.0000  0.0000  <- recommended
        2   0.0000   0.4000  0.4000
    """
  division = """
    Recommended division
    Station       Docks  Bikes  No bike  No dock   Total
    Ópera             1      0   0.9000   0.0400  0.9400
    Sol               2      1   0.0000   0.0000  0.0000
    All stations      3      1   0.9000   0.0400  0.9400

    Fleet of 1: 1 at stations, 0 in the depot
    """
  with_tool(() => {
    expect worked_by_hand.run("--fleet 1") == CommandResult { stdout: "{curves}\n\n{division}\n" }
    expect worked_by_hand.run("--fleet 1 --brief") == CommandResult { stdout: "{division}\n" }
    expect worked_by_hand.run("--fleet 9").stdout.ends_with("2 at stations, 7 in the depot\n")
  })
}

test "chances as a script writes them are planned from their first 18 places" with scenarios {
  stations = "station,working_docks\nSol,2\nRetiro,1\n"
  chances = """
    station,time,rental,return,nothing
    Sol,08:00,0.0033333333333333335,0.25,0.7466666666666667
    Sol,08:01,0.66666666666666666666666667,3.3333333333333335e-05,0.3333
    Retiro,08:00,0.0000000000000000009,0,1
    Retiro,08:01,5e-324,0,1
    """
  plan = """
    Sol (2 working docks)
    Bikes  No bike  No dock   Total
        0   0.5033   0.0000  0.5033
        1   0.0022   0.0000  0.0022  <- recommended
        2   0.0000   0.2500  0.2500

    Retiro (1 working dock)
    Bikes  No bike  No dock   Total
        0   0.0000   0.0000  0.0000  <- recommended
        1   0.0000   0.0000  0.0000

    Recommended division
    Station       Docks  Bikes  No bike  No dock   Total
    Sol               2      1   0.0022   0.0000  0.0022
    Retiro            1      0   0.0000   0.0000  0.0000
    All stations      3      1   0.0022   0.0000  0.0022

    Fleet of 3: 1 at stations, 2 in the depot
    """
  town = Town { stations, chances }
  with_tool(() => {
    expect town.run("--fleet 3") == CommandResult { stdout: "{plan}\n" }
  })
}

test "rounded chances are planned as they're written" with scenarios {
  chances = """
    station,time,rental,return,nothing
    Sol,08:00,0.333,0.333,0.333
    Sol,08:01,0.667,0.167,0.167
    Sol,08:02,0.3333,0.3333,0.3333
    """
  plan = """
    Sol (3 working docks)
    Bikes  No bike  No dock   Total
        0   1.0371   0.0000  1.0371
        1   0.3888   0.0185  0.4074
        2   0.0740   0.1112  0.1852  <- recommended
        3   0.0000   0.5370  0.5370

    Recommended division
    Station       Docks  Bikes  No bike  No dock   Total
    Sol               3      2   0.0740   0.1112  0.1852
    All stations      3      2   0.0740   0.1112  0.1852

    Fleet of 3: 2 at stations, 1 in the depot
    """
  with_tool(() => {
    expect only_sol(chances).run("--fleet 3") == CommandResult { stdout: "{plan}\n" }
  })
}

test "periods may fill the day, and be exactly twelve hours apart" with scenarios {
  chances = "station,time,rental,return\nSol,23:59,0.2,0.1\nSol,00:00,0.9,0\nSol,12:00,0,0.9\n"
  plan = """
    Sol (1 working dock)
    Bikes  No bike  No dock   Total
        0   0.9200   0.0900  1.0100
        1   0.0180   0.1810  0.1990  <- recommended

    Recommended division
    Station       Docks  Bikes  No bike  No dock   Total
    Sol               1      1   0.0180   0.1810  0.1990
    All stations      1      1   0.0180   0.1810  0.1990

    Fleet of 1: 1 at stations, 0 in the depot
    """
  with_tool(() => {
    expect only_sol(chances, docks: 1).run("--fleet 1") == CommandResult { stdout: "{plan}\n" }
  })
}

test "a reader that goes away ends the tool with 141" with scenarios {
  with_tool(() => {
    worked_by_hand.save()
    process = start_command("--fleet 1 s.csv c.csv")
    process.close_output()
    expect process.wait_for_exit(1m) == 141
  })
}
