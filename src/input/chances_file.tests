import time { TimeOfDay }
import ../station { Period, Station }
import ./stations_file { read_stations }

fn city_from(station_rows: Str, chance_rows: Str) -> City {
  listed = read_stations("station,working_docks\n{station_rows}")
  read_city("station,time,rental,return,nothing\n{chance_rows}", listed)
}

fn refusal(station_rows: Str, chance_rows: Str) -> Text? {
  _ = city_from(station_rows, chance_rows) catch mistake { return mistake.describe() }
  none
}

test "stations keep their order, and periods are sorted by time" {
  city = city_from(
    "Sol,2\nÓpera,0",
    "ÓPERA,10:00,0,1,0\nsol,10:00,1,0,\nSol,9:00,0.1,0.2,0.7\nÓpera,09:00,0,0,",
  )
  sol: List<Period> = [
    Period { rentals: 1, returns: 2, quiet: 7 },
    Period { rentals: 1, returns: 0, quiet: 0 },
  ]
  opera: List<Period> = [
    Period { rentals: 0, returns: 0, quiet: 10 },
    Period { rentals: 0, returns: 1, quiet: 0 },
  ]
  expect city.stations == [
    Station { name: "Sol", docks: 2, periods: sol },
    Station { name: "Ópera", docks: 0, periods: opera },
  ]
}

test "impossible chances are refused" {
  expect refusal("Sol,2", "Sol,7:00,0.7,0.3,") is none
  expect refusal("Sol,2", "Sol,7:00,0.7,0.300000000000000001,")
    == "line 2: rental and return add up to more than 1, so try shorter periods"
  expect refusal("Sol,2", "Sol,7:00,0.1,0.2,{each("0.69", "0.71")}")
    == "line 2: rental, return and nothing must add up to between 0.999 and 1.001"
}

test "the three chances may be out by a thousandth, and no more" {
  inside = each("0.699", "0.701", "0.7010000000000000009")
  outside = each("0.698999999999999999", "0.6989999999999999999", "0.701000000000000001")
  expect refusal("Sol,2", "Sol,7:00,0.1,0.2,{inside}") is none
  expect refusal("Sol,2", "Sol,7:00,0.1,0.2,{outside}")
    == "line 2: rental, return and nothing must add up to between 0.999 and 1.001"
}

test "that leeway doesn't let a chance, or rental and return together, pass 1" {
  expect refusal("Sol,2", "Sol,7:00,0.5,0.5001,0")
    == "line 2: rental and return add up to more than 1, so try shorter periods"
  expect refusal("Sol,2", "Sol,7:00,0,0,1.0001")
    == `line 2: nothing is "1.0001", but must be a chance from 0 to 1`
}

test "nothing is only a check, and doesn't change the city" {
  expect city_from("Sol,2", "Sol,7:00,0.3333,0.3333,{each("0.3324", "0.3333", "0.3344")}")
    == city_from("Sol,2", "Sol,7:00,0.3333,0.3333,")
}

test "rental and return are added up once their last digits have been dropped" {
  city = city_from("Sol,2", "Sol,7:00,0.5000000000000000009,0.5000000000000000009,")
  expect city.stations[0].periods == [Period { rentals: 1, returns: 1, quiet: 0 }]
}

test "a column that's read can't be in the header twice" {
  listed = read_stations("station,working_docks\nSol,2")
  repeated = each("rental", "Rental", " RETURN ", "Time", "station", "Nothing")
  text = "station,time,rental,return,nothing,{repeated}\nSol,7:00,0,0,1,0"
  expect read_city(text, listed) fails Mistake { line: some(1), message }
    and message == "the header has the column \"{repeated.trim().lower_ascii()}\" twice"
  expect read_stations("station,working_docks,Working_Docks\nSol,2,3") fails Mistake {
    line: some(1),
    message: `the header has the column "working_docks" twice`,
  }
}

test "a zero-width space doesn't hide the column that checks the chances" {
  listed = read_stations("station,working_docks\nSol,2")
  text = "station,time,rental,return,nothing\u{200b}\nSol,7:00,0.5,0.25,0.9"
  expect read_city(text, listed) fails Mistake {
    line: some(2),
    message: "rental, return and nothing must add up to between 0.999 and 1.001",
  }
}

test "accents count in the names of stations" {
  city = city_from("Peña,1\nPena,2", "PENA,7:00,0,1,\n pen\u{303}a ,7:00,1,0,")
  expect city.stations == [
    Station { name: "Peña", docks: 1, periods: [Period { rentals: 1, returns: 0, quiet: 0 }] },
    Station { name: "Pena", docks: 2, periods: [Period { rentals: 0, returns: 1, quiet: 0 }] },
  ]
  expect refusal("Ópera,2", "Opera,7:00,0,0,") == `line 2: "Opera" isn't in the list of stations`
}

test "a zero-width space doesn't stand in for a name" {
  expect refusal("\u{200b},2", "\u{200b},7:00,0,0,") == "line 2: station is blank"
}

test "a zero-width space doesn't hide a station that's listed twice" {
  expect refusal("Sol,2\nSol\u{200b},2", "Sol,7:00,1,0,\nSol\u{200b},7:00,1,0,")
    == `line 3: "Sol" is listed twice`
}

test "missing figures are refused" {
  expect refusal("", "") == "there are no stations"
  expect refusal("Sol,2", "") == "there are no periods"
  expect refusal("Sol,2", "Luna,7:00,0,0,") == `line 2: "Luna" isn't in the list of stations`
  expect refusal("Sol,2\nLuna,2", "Sol,7:00,0,0,\nSol,7:01,0,0,\nLuna,7:00,0,0,")
    == `"Luna" has no row for 07:01:00`
}

test "figures that are given twice are refused" {
  expect refusal("Ópera,2\no\u{301}pera,3", "") == "line 3: \"o\u{301}pera\" is listed twice"
  expect refusal("Sol,2", "Sol,7:00,0,0,\nSol,07:00:00,0,0,")
    == `line 3: "Sol" already has a row for 07:00:00`
}

test "a repeated row doesn't make up for a lost one" {
  expect refusal("Sol,2\nLuna,2", "Sol,7:00,0,0,\nSol,7:00,1,0,")
    == `line 3: "Sol" already has a row for 07:00:00`
}

test "only the first mistake is reported" {
  expect refusal("Sol,2\nLuna,2", "Sol,7:00,0,0,\nSol,7:00,0,0,\nMar,25:00,2,0,")
    == `line 3: "Sol" already has a row for 07:00:00`
}

test "a period that's lost for every station isn't noticed" {
  city = city_from("Sol,2", "Sol,7:00,1,0,\nSol,7:01,1,0,\nSol,7:03,1,0,")
  expect city.stations[0].periods.size == 3
}

// Neither the names nor the times are in the order of their spelling.
const names: List<Text> = ["Sol", "Ópera", "Opera"]
const times: List<Text> = ["0:00:00", "9:59:00", "09:59:01", "12:00:00", "23:59:59"]
const three_stations = "Sol,5\nÓpera,0\nOpera,7"

type Percent = Int where 0 <= it <= 50

// The rows are written in the order of their ranks.
data Drawn { rental: Percent, bike_return: Percent, rank: u8, is_shouted: Bool }

// `drawn[station][period]` is a row's figures.
type DrawnCity = [[Drawn; 5]; 3]
data Line { station: Int, period: Int, text: Text }
type LinePosition = Int where 0 <= it < 15

fn shuffled_lines(drawn: DrawnCity) -> List<Line> {
  var lines = List<Line>()
  for at, rows in drawn {
    for period, row in rows {
      name = if row.is_shouted { " {unicode.upper(names[at])} " } else { names[at] }
      figures = "0.{row.rental.zero_pad(2)},0.{row.bike_return.zero_pad(2)},"
      lines.push(Line { station: at, period, text: "{name},{times[period]},{figures}" })
    }
  }

  lines.sorted_by(line => drawn[line.station][line.period].rank)
}

fn text_of(lines: [Line]) -> Text { lines.map(line => line.text).join("\n") }

test "each station gets its own chances in order of time, from any order" (drawn: DrawnCity) {
  city = city_from(three_stations, text_of(shuffled_lines(drawn)))
  expect city.stations.map(station => (station.name, station.docks, station.periods.size))
    == [("Sol", 5, 5), ("Ópera", 0, 5), ("Opera", 7, 5)]
  for at, station in city.stations {
    for index, period in station.periods {
      expect period.rentals * 100 == drawn[at][index].rental * period.outcomes()
      expect period.returns * 100 == drawn[at][index].bike_return * period.outcomes()
    }
  }
}

test "whichever row is lost, it's named" (drawn: DrawnCity, at: LinePosition) {
  var lines = shuffled_lines(drawn)
  lost = lines.remove(at)
  expect refusal(three_stations, text_of(lines))
    == "\"{names[lost.station]}\" has no row for {times[lost.period].pad_start(8, '0')}"
}

test "whichever row is repeated, it's named" (drawn: DrawnCity, at: LinePosition, to: u8) {
  var lines = shuffled_lines(drawn)
  repeated = lines[at]
  position = Int(to) % (lines.size + 1)
  lines.insert(position, repeated)

  // The second of the two is the mistake, and the header is line 1.
  line = max(position, at + 1) + 2
  name = repeated.text.cut(',').0.trim()
  expect refusal(three_stations, text_of(lines))
    == "line {line}: \"{name}\" already has a row for {times[repeated.period].pad_start(8, '0')}"
}

test "times count to the millisecond" {
  expect refusal("Sol,2", "Sol,7:00:00.001,0,0,\nSol,7:00:00.002,0,0,") is none
  expect refusal("Sol,2", "Sol,7:00:00.0001,0,0,\nSol,7:00:00.0002,0,0,")
    == `line 3: "Sol" already has a row for 07:00:00`
}

test "neighbouring periods may be twelve hours apart, and not a millisecond more" {
  around = "Sol,23:00,0,0,\nSol,7:00,0,0,\nSol,6:00,0,0,"
  expect refusal("Sol,2", "{around}\nSol,19:00,0,0,") is none
  expect refusal("Sol,2", "{around}\nSol,19:00:00.001,0,0,") is some(message)
    and message.contains("at 07:00:00 and 19:00:00.001 start more than twelve hours apart")
}

test "periods that cross midnight and span twelve hours aren't noticed" {
  city = city_from("Sol,2", "Sol,12:00,0,1,\nSol,23:59,0,1,\nSol,0:00,1,0,")
  expect city.stations[0].periods.map(period => period.rentals) == [1, 0, 0]
}

test "any other mistake in the chances is reported before midnight is" {
  rows = "Sol,23:59,0,0,\nSol,0:00,0,0,\nLuna,0:00,0,0,"
  expect refusal("Sol,2\nLuna,2", rows) == `"Luna" has no row for 23:59:00`
  expect refusal("Sol,2\nLuna,2", "{rows}\nLuna,23:59,2,0,")
    == `line 5: rental is "2", but must be a chance from 0 to 1`
}

type Hour = Int where 0 <= it < 24
type MinutesLater = Int where 0 < it < 12 * 60

test "under twelve hours of periods keep their real order, or cross midnight and are refused" (
  hour: Hour,
  later: Set<MinutesLater>,
) {
  // Each period's chance of a rental says how many minutes after the first it starts.
  minutes = [0] + later.map(minute => Int(minute)).sorted()
  first = TimeOfDay.from_ms_since_midnight(hour * 3_600_000)
  rows = minutes.map(minute => "Sol,{first.plus(1m * minute)},0.{minute.zero_pad(3)},0,").join("\n")
  if minutes.any(minute => hour * 60 + minute >= 24 * 60) {
    expect refusal("Sol,2", rows) is some(message) and message.contains("midnight")
  } else {
    periods = city_from("Sol,2", rows).stations[0].periods
    expect periods.map(period => period.rentals * 1000 / period.outcomes()) == minutes
  }
}
