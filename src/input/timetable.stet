// Gathers rows of chances in any order, and gives each station its own in order of time.
import time { TimeOfDay }
import ../chances { Chances, to_periods }
import ../station { Period, Station }
import ./mistake { Mistake }

// `station` is a position in the list of stations.
pub data Row { station: Size, start: TimeOfDay, chances: Chances }

// A station has no row for a time that another station has.
pub data Gap { station: Size, start: TimeOfDay }

// Each time's chances are kept by the position of their station. `rows` is all that were added.
pub type Timetable {
  by_time: Map<TimeOfDay, Map<Size, Chances>>,
  pub readonly rows: ProofOnly<List<Row>>,
}
  // No row is lost or changed, and none is made up.
  claim every row in @rows {
    @by_time.has(row.start) and @by_time[row.start].get(row.station) == row.chances
  }
  claim every start: TimeOfDay {
    if @by_time.has(start) {
      any row in @rows { row.start == start }
    }
  }
  claim every start: TimeOfDay {
    every station: Size {
      if @by_time.has(start) and @by_time[start].has(station) { has_row(@rows, station, start) }
    }
  }
  claim has_no_repeats(@rows)

pub spec fn has_row(rows: [Row], station: Int, start: TimeOfDay) -> Bool {
  any row in rows { row.station == station and row.start == start }
}

pub spec fn has_no_repeats(rows: [Row]) -> Bool {
  every i in 0..rows.size {
    every j in 0..i {
      rows[i].station != rows[j].station or rows[i].start != rows[j].start
    }
  }
}

pub fn Timetable.new() -> Timetable {
  claim result.rows.size == 0

  Timetable { by_time: Map(), rows: proof_only([]) }
}

// Returns false, and adds nothing, if the station already has a row for that time.
pub fn Timetable.add(edit self, row: Row) -> Bool {
  claim result == not has_row(old @rows, row.station, row.start)
  claim @rows == if result { old @rows + [row] } else { old @rows }

  edit by_station = @by_time.get_or_insert(row.start, Map())
  if by_station.has(row.station) { return false }
  by_station[row.station] = row.chances
  @rows = proof_only(@rows + [row])
  true
}

// Returns each of the rows' times once, from the earliest.
pub fn Timetable.starts(self) -> List<TimeOfDay> {
  claim every i in 1..result.size {
    result[i - 1].ms_since_midnight() < result[i].ms_since_midnight()
  }

  claim every row in @rows { result.has(row.start) }
  claim every start in result {
    any row in @rows { row.start == start }
  }

  @by_time.keys().sorted()
}

pub spec fn are_close_together(starts: [TimeOfDay]) -> Bool {
  every i in 1..starts.size {
    starts[i].ms_since_midnight() - starts[i - 1].ms_since_midnight() <= 12 * 3_600_000
  }
}

// How long it takes a clock that shows `first` to show `start`, passing midnight if it has to.
spec fn ms_until(first: TimeOfDay, start: TimeOfDay) -> Int {
  ms = start.ms_since_midnight() - first.ms_since_midnight()
  if ms < 0 { ms + 24 * 3_600_000 } else { ms }
}

// Whichever period really came first, if all are less than twelve hours from it, then they came in
// this order.
pub spec fn are_in_real_order(starts: [TimeOfDay]) -> Bool {
  every first in starts {
    if every start in starts { ms_until(first, start) < 12 * 3_600_000 } {
      every i in 1..starts.size { ms_until(first, starts[i - 1]) < ms_until(first, starts[i]) }
    }
  }
}

// Times have no date, so periods that run past midnight would be sorted into the wrong order. The
// only sign of that is the rest of the day, which lies empty between two of them.
pub fn check_for_midnight(starts: [TimeOfDay]) {
  claim succeeds == are_close_together(starts)

  for at in 1..starts.size {
    (earlier, later) = (starts[at - 1], starts[at])
    if later.ms_since_midnight() - earlier.ms_since_midnight() > 12h.ms() {
      fail Mistake {
        message: "the neighbouring periods at {earlier} and {later} start more than twelve hours "
          + "apart, and periods can't run past midnight",
      }
    }
  }
}

// Returns each station's chances at that time.
fn Timetable.chances_at(self, start: TimeOfDay, station_count: Size) -> List<Chances> {
  claim fails == any station in 0..station_count { not has_row(@rows, station, start) }
  claim if fails gap {
    gap.start == start and gap.station < station_count and not has_row(@rows, gap.station, start)
  }

  claim if succeeds {
    result.size == station_count and every row in @rows {
      if row.start == start and row.station < station_count { result[row.station] == row.chances }
    }
  }

  List.filled_by(station_count, station => @by_time[start].get(station)
    else fail Gap { station, start })
}

pub spec fn is_complete(rows: [Row], station_count: Int) -> Bool {
  every row in rows {
    every station in 0..station_count { has_row(rows, station, row.start) }
  }
}

// Each station has a period for each of `starts`, with exactly the chances in its row for that
// time.
pub spec fn are_filled_from(stations: [Station], rows: [Row], starts: [TimeOfDay]) -> Bool {
  (every station in stations { station.periods.size == starts.size }) and every row in rows {
    every at, start in starts {
      if row.start == start and row.station < stations.size {
        row.chances.are_exactly(stations[row.station].periods[at])
      }
    }
  }
}

pub spec fn have_same_names_and_docks(ours: [Station], theirs: [Station]) -> Bool {
  ours.size == theirs.size and every at in 0..ours.size {
    ours[at].name == theirs[at].name and ours[at].docks == theirs[at].docks
  }
}

// Gives the stations their periods. Every station needs a row for every time. A row that was lost
// would otherwise make its station look quiet, and cost it bikes.
pub fn Timetable.fill(self, listed: [Station]) -> List<Station> {
  claim succeeds == is_complete(@rows, listed.size)
  claim if fails gap {
    gap.station < listed.size and not has_row(@rows, gap.station, gap.start)
  }

  claim if succeeds { have_same_names_and_docks(result, listed) }
  claim if succeeds { are_filled_from(result, @rows, @starts()) }

  var stations = listed.map(station => Station { ..station, periods: [] })
  starts = @starts()
  for done, start in starts {
    invariant are_filled_from(stations, @rows, starts[..done])
    invariant every i in 0..done {
      every station in 0..listed.size { has_row(@rows, station, starts[i]) }
    }

    add_periods(edit stations, to_periods(@chances_at(start, stations.size)))
  }

  stations
}

fn add_periods(edit stations: List<Station>, periods: [Period]) {
  require periods.size == stations.size
  claim have_same_names_and_docks(stations, old stations)
  claim every at in 0..periods.size {
    stations[at].periods == (old stations)[at].periods + [periods[at]]
  }

  for at, period in periods { stations[at].periods.push(period) }
}
