// Reads tonight's count of the bikes at each station.
import unicode
import ./mistake { Mistake }
import ./sheet { Sheet }
import ./stations_file { StationList }

// Returns the bikes that stand at each station now, in the order that the stations were listed.
pub fn read_counts(text: Str, listed: StationList, fleet: Size) -> List<Int> {
  // Each count fits its station, and there are enough bikes in the fleet.
  claim if succeeds {
    result.size == listed.stations.size
      and result.sum() <= fleet
      and every at, station in listed.stations { 0 <= result[at] <= station.docks }
  }

  // The file is read to its end, each row gives its own station's count, and no count is made up.
  claim before Sheet.new(from, _, _) { from == text }
  claim before count_in_row(_, known) { identical(known, listed) }
  claim if succeeds {
    last Sheet.next_row returned false and Sheet.next_row.calls.size == count_in_row.calls.size + 1
  }

  claim if succeeds {
    every count_in_row(_, _) returned row {
      row.station < result.size and result[row.station] == row.bikes
    }
  }

  claim if succeeds {
    every at in 0..result.size {
      any count_in_row(_, _) returned row { row.station == at }
    }
  }

  var sheet = Sheet(text, ["station", "bikes"]), found = Map<Size, Int>()
  while sheet.next_row() {
    invariant every count_in_row(_, _) returned row {
      row.station < listed.stations.size and found.get(row.station) == row.bikes
    }

    invariant every at, bikes in found {
      at < listed.stations.size and 0 <= bikes <= listed.stations[at].docks
    }

    invariant every at: Size {
      if found.has(at) {
        any count_in_row(_, _) returned row { row.station == at }
      }
    }

    row = count_in_row(sheet, listed)
    if found.put(row.station, row.bikes) is not none {
      fail sheet.mistake("\"{sheet.text("station")}\" already has a row")
    }
  }

  counts = List.filled_by(listed.stations.size, at => found.get(at)
    else fail Mistake { message: "\"{listed.stations[at].name}\" has no row" })
  prove every at in 0..counts.size { found.get(at) == counts[at] }
  if counts.sum() > fleet {
    fail Mistake { message: "the counts add up to {counts.sum()}, but the fleet is only {fleet}" }
  }

  counts
}

// `station` is a position in the list of stations.
data Count { station: Size, bikes: Int }

fn count_in_row(sheet: Sheet, listed: StationList) -> Count {
  claim if succeeds {
    result.station < listed.stations.size
      and unicode.name_key(listed.stations[result.station].name)
        == unicode.name_key(sheet.text("station"))
      and parsed_int(sheet.text("bikes")) == result.bikes
      and 0 <= result.bikes <= listed.stations[result.station].docks
  }

  station = listed.position_in_row(sheet)
  docks = listed.stations[station].docks
  Count { station, bikes: sheet.whole_number("bikes", docks, ", the station's working docks") }
}
