// Reads each station's chances into a city, and refuses any that are impossible, missing or given
// twice.
import unicode
import ../chances { Chances }
import ../plan { City }
import ./mistake { Mistake }
import ./sheet { Sheet }
import ./stations_file { StationList }
import ./timetable {
  Row, Timetable, are_close_together, are_filled_from, are_in_real_order, check_for_midnight,
  have_same_names_and_docks, is_complete,
}

pub fn read_city(text: Str, listed: StationList) -> City {
  // The city has the listed stations, and each has its own rows' chances in order of time.
  claim if succeeds {
    have_same_names_and_docks(result.stations, listed.stations)
      and any read_timetable(from, known) returned gathered {
        from == text
          and identical(known, listed)
          and are_filled_from(result.stations, gathered.rows, gathered.starts())
      }
  }

  // Once the rows have been read, they're refused just if there are none, one is missing, or two
  // neighbouring periods are too far apart.
  claim every read_timetable(_, _) returned gathered {
    succeeds
      == (gathered.rows.size > 0
        and is_complete(gathered.rows, listed.stations.size)
        and are_close_together(gathered.starts()))
  }

  // Periods that span less than twelve hours are never planned out of their real order.
  claim if succeeds {
    every read_timetable(_, _) returned gathered { are_in_real_order(gathered.starts()) }
  }

  timetable = read_timetable(text, listed)
  if timetable.starts().is_empty() { fail Mistake { message: "there are no periods" } }

  stations = timetable.fill(listed.stations) catch gap {
    fail Mistake { message: "\"{listed.stations[gap.station].name}\" has no row for {gap.start}" }
  }

  check_for_midnight(timetable.starts())
  City { stations }
}

fn read_timetable(text: Str, listed: StationList) -> Timetable {
  // The file is read to its end, and the timetable has just its rows.
  claim before Sheet.new(from, _, _) { from == text }
  claim before period_in_row(_, known) { identical(known, listed) }
  claim if succeeds {
    period_in_row.calls.map(call => call.result) == result.rows.map(row => some(row))
  }

  claim if succeeds {
    last Sheet.next_row returned false and Sheet.next_row.calls.size == result.rows.size + 1
  }

  var sheet = Sheet(text, ["station", "time", "rental", "return"], optional: ["nothing"])
  var timetable = Timetable()
  while sheet.next_row() {
    invariant Sheet.next_row.calls.size == timetable.rows.size
    invariant period_in_row.calls.map(call => call.result) == timetable.rows.map(row => some(row))

    row = period_in_row(sheet, listed)
    if not timetable.add(row) {
      fail sheet.mistake("\"{sheet.text("station")}\" already has a row for {row.start}")
    }
  }

  timetable
}

fn period_in_row(sheet: Sheet, listed: StationList) -> Row {
  // A row goes to the station that it names, with the figures from its own columns.
  claim if succeeds {
    result.station < listed.stations.size
      and unicode.name_key(listed.stations[result.station].name)
        == unicode.name_key(sheet.text("station"))
      and result.start == sheet.time("time")
      and result.chances.of_rental == sheet.chance("rental")
      and result.chances.of_return == sheet.chance("return")
  }

  claim if succeeds and sheet.cell("nothing") is not none {
    0.999 <= sheet.chance("rental") + sheet.chance("return") + sheet.chance("nothing") <= 1.001
  }

  Row {
    station: listed.position_in_row(sheet),
    start: sheet.time("time"),
    chances: chances_in_row(sheet),
  }
}

fn chances_in_row(sheet: Sheet) -> Chances {
  // Chances that could all be true, give or take their rounding, are never refused.
  claim if sheet.chance("rental") returns rental and sheet.chance("return") returns bike_return {
    if sheet.cell("nothing") is none {
      succeeds == (rental + bike_return <= 1)
    } else if sheet.chance("nothing") returns nothing {
      succeeds == (rental + bike_return <= 1 and 0.999 <= rental + bike_return + nothing <= 1.001)
    }
  }

  of_rental = sheet.chance("rental")
  of_return = sheet.chance("return")
  of_rider = of_rental + of_return
  if of_rider > 1 {
    fail sheet.mistake("rental and return add up to more than 1, so try shorter periods")
  }

  // Three chances that were each rounded needn't add up to exactly 1.
  if sheet.cell("nothing") is not none
      and not (0.999 <= of_rider + sheet.chance("nothing") <= 1.001) {
    fail sheet.mistake("rental, return and nothing must add up to between 0.999 and 1.001")
  }

  Chances { of_rental, of_return }
}
