import ./plan { City }
import ./station { Period }

// This is the station that's worked by hand in curve.tests.
fn plan_for(name: Str, fleet: Size) -> Plan {
  period = Period { rentals: 5, returns: 2, quiet: 3 }
  Plan(City { stations: [Station { name, docks: 1, periods: [period, period] }] }, fleet)
}

test "a curve marks the recommended stock, which needn't be its lowest point" {
  expect curves(plan_for("Ópera", fleet: 0)) == """
    Ópera (1 working dock)
    Bikes  No bike  No dock   Total
        0   0.9000   0.0400  0.9400  <- recommended
        1   0.2500   0.3000  0.5500


    """
}

test "the division accounts for the whole fleet" {
  expect division(plan_for("Ópera", fleet: 3)) == """
    Recommended division
    Station       Docks  Bikes  No bike  No dock   Total
    Ópera             1      1   0.2500   0.3000  0.5500
    All stations      1      1   0.2500   0.3000  0.5500

    Fleet of 3: 1 at stations, 2 in the depot

    """
}

test "stations are added up before they're rounded" {
  station = Station {
    name: "Sol",
    docks: 0,
    periods: [Period { rentals: 1, returns: 1, quiet: 1 }],
  }

  lines = division(Plan(City { stations: List.filled(3, station) }, 0)).lines()
  expect lines.has("Sol               0      0   0.3333   0.3333  0.6667")
  expect lines.has("All stations      0      0   1.0000   1.0000  2.0000")
}

test "a half is rounded up" {
  expect per_morning(Integer.from_int(5), Integer.from_int(100_000)) == 0.0001
  expect per_morning(Integer.from_int(4), Integer.from_int(100_000)) == 0
}

test "a name can't control the terminal" {
  plan = plan_for("Sol\u{1b}[2J", fleet: 1)
  expect not (curves(plan) + division(plan)).contains("\u{1b}")
}

test "a long name is printed whole, over its curve and in the division" {
  name = "Intercambiador de la Avenida de América, salida a Príncipe de Vergara"
  plan = plan_for(name, fleet: 1)
  expect curves(plan).lines()[0] == "{name} (1 working dock)"
  expect division(plan).lines()[2].starts_with("{name}  ")
}
