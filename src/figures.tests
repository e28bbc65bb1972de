import ./station { Period }

fn read_city(station_rows: Str, chance_rows: Str) -> City {
  listed = read_stations("station,working_docks\n{station_rows}")
  read_chances("station,time,rental,return,nothing\n{chance_rows}", listed)
}

fn refusal(station_rows: Str, chance_rows: Str) -> Text? {
  _ = read_city(station_rows, chance_rows) catch mistake { return mistake.describe() }
  none
}

test "stations keep their order, and periods are sorted by time" {
  city = read_city(
    "Sol,2\nÓpera,0",
    "ÓPERA,10:00,0,1,0\nsol,10:00,1,0,\nSol,9:00,0.1,0.2,0.7\nÓpera,09:00,0,0,",
  )
  sol: List<Period> = [
    Period { rentals: 1, returns: 2, quiet: 7 },
    Period { rentals: 1, returns: 0, quiet: 0 },
  ]
  opera: List<Period> = [
    Period { rentals: 0, returns: 0, quiet: 10 },
    Period { rentals: 0, returns: 1, quiet: 0 },
  ]
  expect city.stations == [
    Station { name: "Sol", docks: 2, periods: sol },
    Station { name: "Ópera", docks: 0, periods: opera },
  ]
}

test "impossible chances are refused" {
  expect refusal("Sol,2", "Sol,7:00,0.7,0.3,") is none
  expect refusal("Sol,2", "Sol,7:00,0.7,0.300000000000000001,")
    == "line 2: rental and return add up to more than 1, so try shorter periods"
  expect refusal("Sol,2", "Sol,7:00,0.1,0.2,{each("0.69", "0.71")}")
    == "line 2: rental, return and nothing must add up to exactly 1"
}

test "missing figures are refused" {
  expect refusal("", "") == "there are no stations"
  expect refusal("Sol,2", "") == "there are no periods"
  expect refusal("Sol,2", "Luna,7:00,0,0,") == `line 2: "Luna" isn't in the list of stations`
  expect refusal("Sol,2\nLuna,2", "Sol,7:00,0,0,\nSol,7:01,0,0,\nLuna,7:00,0,0,")
    == `"Luna" has no row for 07:01:00`
}

test "figures that are given twice are refused" {
  expect refusal("Ópera,2\no\u{301}pera,3", "") == "line 3: \"o\u{301}pera\" is listed twice"
  expect refusal("Sol,2", "Sol,7:00,0,0,\nSol,07:00:00,0,0,")
    == `line 3: "Sol" already has a row for 07:00:00`
}

test "blank rows and other columns don't change the stations" {
  text = each(
    "station;working_docks\nSol;2\n   \n",
    "station;working_docks\nSol;2\n   ",
    ";\nstation;working_docks\nSol;2\n",
    "station;working_docks;nota;nota\nSol;2;a;b\n",
  )

  expect read_stations(text).stations == [Station { name: "Sol", docks: 2, periods: [] }]
}

test "a column that's read can't be in the header twice" {
  listed = read_stations("station,working_docks\nSol,2")
  repeated = each("rental", "Rental", " RETURN ", "Time", "station", "Nothing")
  text = "station,time,rental,return,nothing,{repeated}\nSol,7:00,0,0,1,0"
  expect read_chances(text, listed) fails Mistake { line: some(1), message }
    and message == "the header has the column \"{repeated.trim().lower_ascii()}\" twice"
  expect read_stations("station,working_docks,Working_Docks\nSol,2,3") fails Mistake {
    line: some(1),
    message: `the header has the column "working_docks" twice`,
  }
}
