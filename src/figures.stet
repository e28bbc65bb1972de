// Reads the planner's two files into a city, and refuses figures that are impossible, missing or
// given twice.
import unicode
import ./chances { Chances }
import ./plan { City }
import ./sheet { Mistake, Sheet }
import ./station { Station }
import ./timetable { Row, Timetable }

// The stations as they were listed, with no periods yet. `positions` finds one by its name's key.
pub type StationList { stations: List<Station> = [], positions: Map<Text, Size> = Map() }

pub fn read_stations(text: Str) -> StationList {
  var sheet = Sheet(text, ["station", "working_docks"]), listed = StationList {}
  while sheet.next_row() {
    name = sheet.text("station")
    if listed.positions.put(unicode.name_key(name), listed.stations.size) is not none {
      fail sheet.mistake("\"{name}\" is listed twice")
    }

    listed.stations.push(Station { name, docks: sheet.docks("working_docks"), periods: [] })
  }

  if listed.stations.is_empty() { fail Mistake { message: "there are no stations" } }
  listed
}

pub fn read_chances(text: Str, listed: StationList) -> City {
  timetable = read_timetable(text, listed)
  if timetable.starts().is_empty() { fail Mistake { message: "there are no periods" } }

  stations = timetable.fill(listed.stations) catch gap {
    fail Mistake { message: "\"{listed.stations[gap.station].name}\" has no row for {gap.start}" }
  }

  City { stations }
}

fn read_timetable(text: Str, listed: StationList) -> Timetable {
  var sheet = Sheet(text, ["station", "time", "rental", "return"], optional: ["nothing"])
  var timetable = Timetable()
  while sheet.next_row() {
    row = read_row(sheet, listed)
    if not timetable.add(row) {
      fail sheet.mistake("\"{sheet.text("station")}\" already has a row for {row.start}")
    }
  }

  timetable
}

fn read_row(sheet: Sheet, listed: StationList) -> Row {
  name = sheet.text("station")
  position = listed.positions.get(unicode.name_key(name))
    else fail sheet.mistake("\"{name}\" isn't in the list of stations")
  Row { station: position, start: sheet.time("time"), chances: chances_in_row(sheet) }
}

fn chances_in_row(sheet: Sheet) -> Chances {
  of_rental = sheet.chance("rental")
  of_return = sheet.chance("return")
  of_rider = of_rental + of_return
  if of_rider > 1 {
    fail sheet.mistake("rental and return add up to more than 1, so try shorter periods")
  }

  if sheet.cell("nothing") is not none and of_rider + sheet.chance("nothing") != 1 {
    fail sheet.mistake("rental, return and nothing must add up to exactly 1")
  }

  Chances { of_rental, of_return }
}
