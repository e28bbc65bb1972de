// Reads the stations and their working docks.
import unicode
import ../station { Station }
import ./mistake { Mistake }
import ./sheet { Sheet }

// The stations as they were listed, with no periods yet. `positions` finds one by its name's key.
pub type StationList {
  pub readonly stations: List<Station> = [],
  positions: Map<Text, Size> = Map(),
}
  // A name finds its own station and no other, so none is listed twice.
  claim every at, station in @stations {
    if unicode.name_key(station.name) returns key { @positions.get(key) == at }
  }
  claim every key, at in @positions {
    at < @stations.size and unicode.name_key(@stations[at].name) == key
  }

pub fn read_stations(text: Str) -> StationList {
  // The file is read to its end, and each row makes one station, in order.
  claim before Sheet.new(from, _, _) { from == text }
  claim if succeeds {
    station_in_row.calls.map(call => call.result) == result.stations.map(station => some(station))
  }

  claim if succeeds {
    last Sheet.next_row returned false and Sheet.next_row.calls.size == result.stations.size + 1
  }

  var sheet = Sheet(text, ["station", "working_docks"]), listed = StationList {}
  while sheet.next_row() {
    invariant Sheet.next_row.calls.size == listed.stations.size

    name = sheet.text("station")
    if listed.positions.put(unicode.name_key(name), listed.stations.size) is not none {
      fail sheet.mistake("\"{name}\" is listed twice")
    }

    listed.stations.push(station_in_row(sheet))
  }

  if listed.stations.is_empty() { fail Mistake { message: "there are no stations" } }
  listed
}

fn station_in_row(sheet: Sheet) -> Station {
  claim if succeeds {
    result.name == sheet.text("station") and parsed_int(sheet.text("working_docks")) == result.docks
  }

  Station { name: sheet.text("station"), docks: sheet.docks("working_docks"), periods: [] }
}

// Returns the position of the station that a row of another file names.
pub fn StationList.position_in_row(self, sheet: Sheet) -> Size {
  name = sheet.text("station")
  @positions.get(unicode.name_key(name))
    else fail sheet.mistake("\"{name}\" isn't in the list of stations")
}
