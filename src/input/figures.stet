// Reads the planner's files into a city and tonight's count, and refuses figures that are
// impossible, missing or given twice.
import time { TimeOfDay }
import unicode
import ../chances { Chances }
import ../plan { City }
import ../station { Station }
import ./mistake { Mistake }
import ./sheet { Sheet }
import ./timetable {
  Row, Timetable, are_close_together, are_filled_from, are_in_real_order, have_same_names_and_docks,
  is_complete,
}

// The stations as they were listed, with no periods yet. `positions` finds one by its name's key.
pub type StationList { stations: List<Station> = [], positions: Map<Text, Size> = Map() }
  // A name finds its own station and no other, so none is listed twice.
  claim every at, station in @stations {
    if unicode.name_key(station.name) returns key { @positions.get(key) == at }
  }
  claim every key, at in @positions {
    at < @stations.size and unicode.name_key(@stations[at].name) == key
  }

pub fn read_stations(text: Str) -> StationList {
  // The file is read to its end, and each row makes one station, in order.
  claim before Sheet.new(from, _, _) { from == text }
  claim if succeeds {
    station_in_row.calls.map(call => call.result) == result.stations.map(station => some(station))
  }

  claim if succeeds {
    last Sheet.next_row returned false and Sheet.next_row.calls.size == result.stations.size + 1
  }

  var sheet = Sheet(text, ["station", "working_docks"]), listed = StationList {}
  while sheet.next_row() {
    invariant Sheet.next_row.calls.size == listed.stations.size

    name = sheet.text("station")
    if listed.positions.put(unicode.name_key(name), listed.stations.size) is not none {
      fail sheet.mistake("\"{name}\" is listed twice")
    }

    listed.stations.push(station_in_row(sheet))
  }

  if listed.stations.is_empty() { fail Mistake { message: "there are no stations" } }
  listed
}

fn station_in_row(sheet: Sheet) -> Station {
  claim if succeeds {
    result.name == sheet.text("station") and parsed_int(sheet.text("working_docks")) == result.docks
  }

  Station { name: sheet.text("station"), docks: sheet.docks("working_docks"), periods: [] }
}

pub fn read_city(text: Str, listed: StationList) -> City {
  // The city has the listed stations, and each has its own rows' chances in order of time.
  claim if succeeds {
    have_same_names_and_docks(result.stations, listed.stations)
      and any read_timetable(from, known) returned gathered {
        from == text
          and identical(known, listed)
          and are_filled_from(result.stations, gathered.rows, gathered.starts())
      }
  }

  // Once the rows have been read, they're refused just if there are none, one is missing, or two
  // neighbouring periods are too far apart.
  claim every read_timetable(_, _) returned gathered {
    succeeds
      == (gathered.rows.size > 0
        and is_complete(gathered.rows, listed.stations.size)
        and are_close_together(gathered.starts()))
  }

  // Periods that span less than twelve hours are never planned out of their real order.
  claim if succeeds {
    every read_timetable(_, _) returned gathered { are_in_real_order(gathered.starts()) }
  }

  timetable = read_timetable(text, listed)
  if timetable.starts().is_empty() { fail Mistake { message: "there are no periods" } }

  stations = timetable.fill(listed.stations) catch gap {
    fail Mistake { message: "\"{listed.stations[gap.station].name}\" has no row for {gap.start}" }
  }

  check_for_midnight(timetable.starts())
  City { stations }
}

// Times have no date, so periods that run past midnight would be sorted into the wrong order. The
// only sign of that is the rest of the day, which lies empty between two of them.
fn check_for_midnight(starts: [TimeOfDay]) {
  claim succeeds == are_close_together(starts)

  for at in 1..starts.size {
    (earlier, later) = (starts[at - 1], starts[at])
    if later.ms_since_midnight() - earlier.ms_since_midnight() > 12h.ms() {
      fail Mistake {
        message: "the neighbouring periods at {earlier} and {later} start more than twelve hours "
          + "apart, and periods can't run past midnight",
      }
    }
  }
}

fn read_timetable(text: Str, listed: StationList) -> Timetable {
  // The file is read to its end, and the timetable has just its rows.
  claim before Sheet.new(from, _, _) { from == text }
  claim before period_in_row(_, known) { identical(known, listed) }
  claim if succeeds {
    period_in_row.calls.map(call => call.result) == result.rows.map(row => some(row))
  }

  claim if succeeds {
    last Sheet.next_row returned false and Sheet.next_row.calls.size == result.rows.size + 1
  }

  var sheet = Sheet(text, ["station", "time", "rental", "return"], optional: ["nothing"])
  var timetable = Timetable()
  while sheet.next_row() {
    invariant Sheet.next_row.calls.size == timetable.rows.size
    invariant period_in_row.calls.map(call => call.result) == timetable.rows.map(row => some(row))

    row = period_in_row(sheet, listed)
    if not timetable.add(row) {
      fail sheet.mistake("\"{sheet.text("station")}\" already has a row for {row.start}")
    }
  }

  timetable
}

fn period_in_row(sheet: Sheet, listed: StationList) -> Row {
  // A row goes to the station that it names, with the figures from its own columns.
  claim if succeeds {
    result.station < listed.stations.size
      and unicode.name_key(listed.stations[result.station].name)
        == unicode.name_key(sheet.text("station"))
      and result.start == sheet.time("time")
      and result.chances.of_rental == sheet.chance("rental")
      and result.chances.of_return == sheet.chance("return")
  }

  claim if succeeds and sheet.cell("nothing") is not none {
    0.999 <= sheet.chance("rental") + sheet.chance("return") + sheet.chance("nothing") <= 1.001
  }

  Row {
    station: position_in_row(sheet, listed),
    start: sheet.time("time"),
    chances: chances_in_row(sheet),
  }
}

// Returns the position of the station that the row names.
fn position_in_row(sheet: Sheet, listed: StationList) -> Size {
  name = sheet.text("station")
  listed.positions.get(unicode.name_key(name))
    else fail sheet.mistake("\"{name}\" isn't in the list of stations")
}

fn chances_in_row(sheet: Sheet) -> Chances {
  // Chances that could all be true, give or take their rounding, are never refused.
  claim if sheet.chance("rental") returns rental and sheet.chance("return") returns bike_return {
    if sheet.cell("nothing") is none {
      succeeds == (rental + bike_return <= 1)
    } else if sheet.chance("nothing") returns nothing {
      succeeds == (rental + bike_return <= 1 and 0.999 <= rental + bike_return + nothing <= 1.001)
    }
  }

  of_rental = sheet.chance("rental")
  of_return = sheet.chance("return")
  of_rider = of_rental + of_return
  if of_rider > 1 {
    fail sheet.mistake("rental and return add up to more than 1, so try shorter periods")
  }

  // Three chances that were each rounded needn't add up to exactly 1.
  if sheet.cell("nothing") is not none
      and not (0.999 <= of_rider + sheet.chance("nothing") <= 1.001) {
    fail sheet.mistake("rental, return and nothing must add up to between 0.999 and 1.001")
  }

  Chances { of_rental, of_return }
}

// Returns the bikes that stand at each station now, in the order that the stations were listed.
pub fn read_counts(text: Str, listed: StationList, fleet: Size) -> List<Int> {
  // Each count fits its station, and there are enough bikes in the fleet.
  claim if succeeds {
    result.size == listed.stations.size
      and result.sum() <= fleet
      and every at, station in listed.stations { 0 <= result[at] <= station.docks }
  }

  // The file is read to its end, each row gives its own station's count, and no count is made up.
  claim before Sheet.new(from, _, _) { from == text }
  claim before count_in_row(_, known) { identical(known, listed) }
  claim if succeeds {
    last Sheet.next_row returned false and Sheet.next_row.calls.size == count_in_row.calls.size + 1
  }

  claim if succeeds {
    every count_in_row(_, _) returned row {
      row.station < result.size and result[row.station] == row.bikes
    }
  }

  claim if succeeds {
    every at in 0..result.size {
      any count_in_row(_, _) returned row { row.station == at }
    }
  }

  var sheet = Sheet(text, ["station", "bikes"]), found = Map<Size, Int>()
  while sheet.next_row() {
    invariant every count_in_row(_, _) returned row {
      row.station < listed.stations.size and found.get(row.station) == row.bikes
    }

    invariant every at, bikes in found {
      at < listed.stations.size and 0 <= bikes <= listed.stations[at].docks
    }

    invariant every at: Size {
      if found.has(at) {
        any count_in_row(_, _) returned row { row.station == at }
      }
    }

    row = count_in_row(sheet, listed)
    if found.put(row.station, row.bikes) is not none {
      fail sheet.mistake("\"{sheet.text("station")}\" already has a row")
    }
  }

  counts = List.filled_by(listed.stations.size, at => found.get(at)
    else fail Mistake { message: "\"{listed.stations[at].name}\" has no row" })
  prove every at in 0..counts.size { found.get(at) == counts[at] }
  if counts.sum() > fleet {
    fail Mistake { message: "the counts add up to {counts.sum()}, but the fleet is only {fleet}" }
  }

  counts
}

// `station` is a position in the list of stations.
data Count { station: Size, bikes: Int }

fn count_in_row(sheet: Sheet, listed: StationList) -> Count {
  claim if succeeds {
    result.station < listed.stations.size
      and unicode.name_key(listed.stations[result.station].name)
        == unicode.name_key(sheet.text("station"))
      and parsed_int(sheet.text("bikes")) == result.bikes
      and 0 <= result.bikes <= listed.stations[result.station].docks
  }

  station = position_in_row(sheet, listed)
  docks = listed.stations[station].docks
  Count { station, bikes: sheet.whole_number("bikes", docks, ", the station's working docks") }
}
