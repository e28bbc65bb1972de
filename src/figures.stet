// Reads the planner's two files into a city, and refuses figures that are impossible, missing or
// given twice.
import time { TimeOfDay }
import unicode
import ./chances { Chances, to_periods }
import ./plan { City }
import ./sheet { Mistake, Sheet }
import ./station { Station }

// The stations as they were listed, with no periods yet. `positions` finds one by its name's key.
pub type StationList { stations: List<Station> = [], positions: Map<Text, Size> = Map() }

pub fn read_stations(text: Str) -> StationList {
  var sheet = Sheet(text, ["station", "working_docks"]), listed = StationList {}
  while sheet.next_row() {
    name = sheet.text("station")
    if listed.positions.put(unicode.name_key(name), listed.stations.size) is not none {
      fail sheet.mistake("\"{name}\" is listed twice")
    }

    listed.stations.push(Station { name, docks: sheet.docks("working_docks"), periods: [] })
  }

  if listed.stations.is_empty() { fail Mistake { message: "there are no stations" } }
  listed
}

// Every station needs a row for every time in the file. A row that was lost would otherwise make
// its station look quiet, and cost it bikes.
pub fn read_chances(text: Str, listed: StationList) -> City {
  rows = read_rows_by_time(text, listed)
  if rows.is_empty() { fail Mistake { message: "there are no periods" } }

  var stations = copy listed.stations
  for start in rows.keys().sorted() {
    by_station = List.filled_by(stations.size, at => {
      rows[start].get(at)
        else fail Mistake { message: "\"{stations[at].name}\" has no row for {start}" }
    })

    for at, period in to_periods(by_station) { stations[at].periods.push(period) }
  }

  City { stations }
}

// Each time's chances are kept by the position of their station.
fn read_rows_by_time(text: Str, listed: StationList) -> Map<TimeOfDay, Map<Size, Chances>> {
  var sheet = Sheet(text, ["station", "time", "rental", "return"], optional: ["nothing"])
  var rows = Map<TimeOfDay, Map<Size, Chances>>()
  while sheet.next_row() {
    name = sheet.text("station")
    position = listed.positions.get(unicode.name_key(name))
      else fail sheet.mistake("\"{name}\" isn't in the list of stations")
    start = sheet.time("time")
    if rows.get_or_insert(start, Map()).put(position, chances_in_row(sheet)) is not none {
      fail sheet.mistake("\"{name}\" already has a row for {start}")
    }
  }

  rows
}

fn chances_in_row(sheet: Sheet) -> Chances {
  of_rental = sheet.chance("rental")
  of_return = sheet.chance("return")
  of_rider = of_rental + of_return
  if of_rider > 1 {
    fail sheet.mistake("rental and return add up to more than 1, so try shorter periods")
  }

  if sheet.cell("nothing") is not none and of_rider + sheet.chance("nothing") != 1 {
    fail sheet.mistake("rental, return and nothing must add up to exactly 1")
  }

  Chances { of_rental, of_return }
}
