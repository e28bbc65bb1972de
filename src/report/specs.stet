// What the reports' cells have to show. Only claims use these, so none of this is ever run.
part of report

// The cell reads as the riders to expect, to four decimal places, with a half going up.
spec fn shows_figure(cell: Str, riders: Int, mornings: Int) -> Bool {
  opaque
  any units: Int {
    cell == fixed_point_text(units, 4)
      and big.is_rounded_quotient(units, riders * 10_000, mornings, :half_up)
  }
}

// These are the cells under "No bike", "No dock" and "Total".
spec fn shows_riders(cells: [Text], no_bike: Int, no_dock: Int, mornings: Int) -> Bool {
  cells.size == 3
    and shows_figure(cells[0], no_bike, mornings)
    and shows_figure(cells[1], no_dock, mornings)
    and shows_figure(cells[2], no_bike + no_dock, mornings)
}

spec fn shows_stock(row: [Text], station: Station, stock: Int, recommended: Int) -> Bool {
  (if stock == recommended { row.size == 5 and row[4] == "<- recommended" } else { row.size == 4 })
    and row[0] == signed_decimal(stock)
    and shows_riders(
      row[1..4],
      turned_away(:renting, station.periods, station.docks, stock),
      turned_away(:returning, station.periods, station.docks, stock),
      morning_count(station.periods),
    )
}

// The riders of one kind whom a station turns away, if it starts with the stock that's planned.
spec fn planned_loss(plan: Plan, rider: Rider, at: Int) -> Int {
  if not 0 <= at < min(plan.city.stations.size, plan.stocks.size) { return 0 }
  station = plan.city.stations[at]
  turned_away(rider, station.periods, station.docks, plan.stocks[at])
}

spec fn shows_station(row: [Text], plan: Plan, at: Int) -> Bool {
  require 0 <= at < plan.city.stations.size, at < plan.stocks.size

  station = plan.city.stations[at]
  row.size == 6
    and row[0] == station.name
    and row[1] == signed_decimal(station.docks)
    and row[2] == signed_decimal(plan.stocks[at])
    and shows_riders(
      row[3..],
      planned_loss(plan, :renting, at),
      planned_loss(plan, :returning, at),
      morning_count(station.periods),
    )
}

spec fn shows_all_stations(row: [Text], plan: Plan) -> Bool {
  require plan.city.stations.size > 0

  stations = plan.city.stations
  row.size == 6
    and row[0] == "All stations"
    and row[1] == signed_decimal(stations.sum(station => station.docks))
    and row[2] == signed_decimal(plan.stocks.sum())
    and shows_riders(
      row[3..],
      range_list(0, stations.size).sum(at => planned_loss(plan, :renting, at)),
      range_list(0, stations.size).sum(at => planned_loss(plan, :returning, at)),
      morning_count(stations[0].periods),
    )
}

// What a reader takes from a row's Bikes column.
spec fn bikes_in(rows: [List<Text>], at: Int) -> Int {
  if 0 <= at < rows.size and rows[at].size > 2 { parsed_int(rows[at][2]) else 0 } else { 0 }
}

// The positions of the stations whose stock changes, among the first `count`.
spec fn changed_stations(work: Work, count: Int) -> [Int] {
  range_list(0, count).filter(at => work.night.counts.get(at) != work.stocks.get(at))
}

// The crew either collects or drops, and that takes the station from its count to its morning.
spec fn shows_change(row: [Text], work: Work, at: Int) -> Bool {
  if not 0
      <= at
      < min(work.plan.city.stations.size, min(work.night.counts.size, work.stocks.size)) {
    return false
  }

  now = work.night.counts[at]
  morning = work.stocks[at]
  row.size == 5
    and row[0] == work.plan.city.stations[at].name
    and row[1] == signed_decimal(now)
    and row[2] == signed_decimal(if morning < now { now - morning } else { 0 })
    and row[3] == signed_decimal(if morning > now { morning - now } else { 0 })
    and row[4] == signed_decimal(morning)
}
