import ./plan { City }
import ./station { Period }
import ./work { Night }

// This is the station that's worked by hand in curve.tests.
fn plan_for(name: Str, fleet: Size) -> Plan {
  period = Period { rentals: 5, returns: 2, quiet: 3 }
  Plan(City { stations: [Station { name, docks: 1, periods: [period, period] }] }, fleet)
}

test "a curve marks the recommended stock, which needn't be its lowest point" {
  expect curves(plan_for("Ópera", fleet: 0)) == """
    Ópera (1 working dock)
    Bikes  No bike  No dock   Total
        0   0.9000   0.0400  0.9400  <- recommended
        1   0.2500   0.3000  0.5500


    """
}

test "the division accounts for the whole fleet" {
  expect division(plan_for("Ópera", fleet: 3)) == """
    Recommended division
    Station       Docks  Bikes  No bike  No dock   Total
    Ópera             1      1   0.2500   0.3000  0.5500
    All stations      1      1   0.2500   0.3000  0.5500

    Fleet of 3: 1 at stations, 2 in the depot

    """
}

test "stations are added up before they're rounded" {
  station = Station {
    name: "Sol",
    docks: 0,
    periods: [Period { rentals: 1, returns: 1, quiet: 1 }],
  }

  lines = division(Plan(City { stations: List.filled(3, station) }, 0)).lines()
  expect lines.has("Sol               0      0   0.3333   0.3333  0.6667")
  expect lines.has("All stations      0      0   1.0000   1.0000  2.0000")
}

test "a half is rounded up" {
  expect per_morning(Integer.from_int(5), Integer.from_int(100_000)) == 0.0001
  expect per_morning(Integer.from_int(4), Integer.from_int(100_000)) == 0
}

test "a name can't control the terminal" {
  plan = plan_for("Sol\u{1b}[2J", fleet: 1)
  expect not (curves(plan) + division(plan)).contains("\u{1b}")
}

test "a long name is printed whole, over its curve and in the division" {
  name = "Intercambiador de la Avenida de América, salida a Príncipe de Vergara"
  plan = plan_for(name, fleet: 1)
  expect curves(plan).lines()[0] == "{name} (1 working dock)"
  expect division(plan).lines()[2].starts_with("{name}  ")
}

test "the work lists just the stations that change, and its last line covers them all" {
  rental = Period { rentals: 1, returns: 0, quiet: 2 }
  bike_return = Period { rentals: 0, returns: 1, quiet: 2 }
  stations: List<Station> = [
    Station { name: "Ópera", docks: 1, periods: [bike_return] },
    Station { name: "Nuevos Ministerios", docks: 0, periods: [rental] },
    Station { name: "Sol", docks: 12, periods: [bike_return] },
    Station { name: "Luna", docks: 1, periods: [rental] },
  ]
  plan = Plan(City { stations }, 20)
  expect tonight(Work(plan, Night { counts: [1, 0, 12, 0] })) == """
    Tonight's work
    Station  Now  Collect  Drop  Morning
    Ópera      1        1     0        0
    Sol       12        1     0       11
    Luna       0        0     1        1

    Moves: 2 (2 collected, 1 dropped)
    Depot: 7 now, 8 in the morning
    Disappointments: 1.3333 without the work, 0.3333 with it

    """
}

test "with nothing to move, there's no table" {
  plan = plan_for("Ópera", fleet: 3)
  expect tonight(Work(plan, Night { counts: [0], most_moves: 0 })) == """
    Tonight's work
    Nothing to move

    Moves: 0 (0 collected, 0 dropped)
    Depot: 3 now, 3 in the morning
    Disappointments: 0.9400 without the work, 0.9400 with it

    """
}

test "a name can't control the terminal from the crew's list" {
  plan = plan_for("Sol\u{1b}[2J", fleet: 1)
  expect tonight(Work(plan, Night { counts: [0] })).lines()[2].starts_with("Sol\u{fffd}[2J  ")
}
