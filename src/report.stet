// Writes a plan and a night's work as tables for a terminal. This is the only place where a figure
// is rounded.
import big { Integer }
import printf
import unicode
import ./curve { Point, morning_count, turned_away }
import ./plan { Plan, disappointed }
import ./station { Rider, Station }
import ./work { Work }

type Riders = Decimal(4)

const units_per_rider = 10_000

// Returns each station's curve, with a blank line after each.
pub fn curves(plan: Plan) -> Text {
  claim result == range_list(0, plan.city.stations.size).flat_map(at => curve_table(plan, at).bytes)

  var text = ""
  for at in 0..plan.city.stations.size { text += curve_table(plan, at) }
  text
}

fn curve_table(plan: Plan, at: Size) -> Text {
  require at < plan.city.stations.size
  claim result
    == "{curve_title(plan.city.stations[at])}\n"
      + unicode.format_table(curve_rows(plan, at), [:right; 4])
      + "\n"

  title = curve_title(plan.city.stations[at])
  "{title}\n{unicode.format_table(curve_rows(plan, at), [:right; 4])}\n"
}

fn curve_title(station: Station) -> Text {
  name = printf.replace_control_chars(station.name)
  docks = station.docks.with_noun("working dock", "working docks")
  "{name} ({docks})"
}

spec fn shows_stock(row: [Text], station: Station, stock: Int, recommended: Int) -> Bool {
  (if stock == recommended { row.size == 5 and row[4] == "<- recommended" } else { row.size == 4 })
    and row[0] == signed_decimal(stock)
    and shows_riders(
      row[1..4],
      turned_away(:renting, station.periods, station.docks, stock),
      turned_away(:returning, station.periods, station.docks, stock),
      morning_count(station.periods),
    )
}

fn curve_rows(plan: Plan, at: Size) -> List<List<Text>> {
  require at < plan.city.stations.size

  spec station = plan.city.stations[at]
  claim result.size == station.docks + 2
  claim result[0] == ["Bikes", "No bike", "No dock", "Total"]
  claim every stock in 0..=station.docks {
    shows_stock(result[stock + 1], station, stock, plan.stocks[at])
  }

  var rows: List<List<Text>> = [["Bikes", "No bike", "No dock", "Total"]]
  for stock, point in plan.curves[at].points {
    invariant rows.size == stock + 1

    var row = ["{stock}"] + point_cells(point, plan.curves[at].mornings)
    if stock == plan.stocks[at] { row.push("<- recommended") }
    rows.push(row)
  }

  rows
}

// Returns the bikes to leave at each station and in the depot, and the disappointments to expect.
pub fn division(plan: Plan) -> Text {
  require not plan.curves.is_empty()
  claim result
    == "Recommended division\n{division_table(plan)}\n"
      + "Fleet of {plan.fleet}: {plan.fleet - plan.depot} at stations, {plan.depot} in the depot\n"

  """
    Recommended division
    {division_table(plan)}
    Fleet of {plan.fleet}: {plan.stocks.sum()} at stations, {plan.depot} in the depot

    """
}

fn division_table(plan: Plan) -> Text {
  require not plan.curves.is_empty()
  claim result == unicode.format_table(division_rows(plan), division_alignments)

  unicode.format_table(division_rows(plan), division_alignments)
}

const division_alignments: List<unicode.Align> = [:left, :right, :right, :right, :right, :right]

// The riders of one kind whom a station turns away, if it starts with the stock that's planned.
spec fn planned_loss(plan: Plan, rider: Rider, at: Int) -> Int {
  if not 0 <= at < min(plan.city.stations.size, plan.stocks.size) { return 0 }
  station = plan.city.stations[at]
  turned_away(rider, station.periods, station.docks, plan.stocks[at])
}

spec fn shows_station(row: [Text], plan: Plan, at: Int) -> Bool {
  require 0 <= at < plan.city.stations.size, at < plan.stocks.size

  station = plan.city.stations[at]
  row.size == 6
    and row[0] == station.name
    and row[1] == signed_decimal(station.docks)
    and row[2] == signed_decimal(plan.stocks[at])
    and shows_riders(
      row[3..],
      planned_loss(plan, :renting, at),
      planned_loss(plan, :returning, at),
      morning_count(station.periods),
    )
}

spec fn shows_all_stations(row: [Text], plan: Plan) -> Bool {
  require plan.city.stations.size > 0

  stations = plan.city.stations
  row.size == 6
    and row[0] == "All stations"
    and row[1] == signed_decimal(stations.sum(station => station.docks))
    and row[2] == signed_decimal(plan.stocks.sum())
    and shows_riders(
      row[3..],
      range_list(0, stations.size).sum(at => planned_loss(plan, :renting, at)),
      range_list(0, stations.size).sum(at => planned_loss(plan, :returning, at)),
      morning_count(stations[0].periods),
    )
}

// What a reader takes from a row's Bikes column.
spec fn bikes_in(rows: [List<Text>], at: Int) -> Int {
  if 0 <= at < rows.size and rows[at].size > 2 { parsed_int(rows[at][2]) else 0 } else { 0 }
}

fn division_rows(plan: Plan) -> List<List<Text>> {
  require not plan.curves.is_empty()

  spec count = plan.city.stations.size
  claim result.size == count + 2
  claim result[0] == ["Station", "Docks", "Bikes", "No bike", "No dock", "Total"]
  claim every at in 0..count { shows_station(result[at + 1], plan, at) }
  claim shows_all_stations(result[count + 1], plan)

  // A crew that follows the table never runs out of docks, and is left with the depot's bikes.
  claim every at, station in plan.city.stations { 0 <= bikes_in(result, at + 1) <= station.docks }
  claim range_list(0, count).sum(at => bikes_in(result, at + 1)) + plan.depot == plan.fleet

  mornings = plan.curves[0].mornings  // A plan's curves all have the same.
  var rows: List<List<Text>> = [["Station", "Docks", "Bikes", "No bike", "No dock", "Total"]]
  var sum = Point.zero()
  for at, station in plan.city.stations {
    invariant rows.size == at + 1
    invariant rows[0] == ["Station", "Docks", "Bikes", "No bike", "No dock", "Total"]
    invariant every i in 0..at { shows_station(rows[i + 1], plan, i) }
    invariant sum.no_bike.value() == range_list(0, at).sum(i => planned_loss(plan, :renting, i))
    invariant sum.no_dock.value() == range_list(0, at).sum(i => planned_loss(plan, :returning, i))

    stock = plan.stocks[at]
    point = plan.curves[at].points[stock]
    rows.push([station.name, "{station.docks}", "{stock}"] + point_cells(point, mornings))
    sum = sum.plus(point)
  }

  docks = plan.city.stations.sum(station => station.docks)
  rows.push(["All stations", "{docks}", "{plan.stocks.sum()}"] + point_cells(sum, mornings))
  rows
}

// Returns the crew's list of bikes to collect and drop, and what it comes to.
pub fn tonight(work: Work) -> Text {
  claim result
    == "Tonight's work\n{work_table(work)}\n{moves_line(work)}\n"
      + "Depot: {work.plan.fleet - work.night.counts.sum()} now, "
      + "{work.plan.fleet - work.stocks.sum()} in the morning\n"
      + "Disappointments: {city_figure(work.plan, work.night.counts)} without the work, "
      + "{city_figure(work.plan, work.stocks)} with it\n"

  before = city_figure(work.plan, work.night.counts)
  after = city_figure(work.plan, work.stocks)
  """
    Tonight's work
    {work_table(work)}
    {moves_line(work)}
    Depot: {work.plan.fleet - work.night.counts.sum()} now, {work.depot} in the morning
    Disappointments: {before} without the work, {after} with it

    """
}

fn work_table(work: Work) -> Text {
  claim if work.stocks == work.night.counts {
    result == "Nothing to move\n"
  } else {
    result == unicode.format_table(work_rows(work), work_alignments)
  }

  if work.stocks == work.night.counts { return "Nothing to move\n" }
  unicode.format_table(work_rows(work), work_alignments)
}

const work_alignments: List<unicode.Align> = [:left, :right, :right, :right, :right]

// The positions of the stations whose stock changes, among the first `count`.
spec fn changed_stations(work: Work, count: Int) -> [Int] {
  range_list(0, count).filter(at => work.night.counts.get(at) != work.stocks.get(at))
}

// The crew either collects or drops, and that takes the station from its count to its morning.
spec fn shows_change(row: [Text], work: Work, at: Int) -> Bool {
  if not 0
      <= at
      < min(work.plan.city.stations.size, min(work.night.counts.size, work.stocks.size)) {
    return false
  }

  now = work.night.counts[at]
  morning = work.stocks[at]
  row.size == 5
    and row[0] == work.plan.city.stations[at].name
    and row[1] == signed_decimal(now)
    and row[2] == signed_decimal(if morning < now { now - morning } else { 0 })
    and row[3] == signed_decimal(if morning > now { morning - now } else { 0 })
    and row[4] == signed_decimal(morning)
}

fn work_rows(work: Work) -> List<List<Text>> {
  spec changed = changed_stations(work, work.stocks.size)
  claim result.size == changed.size + 1
  claim result[0] == ["Station", "Now", "Collect", "Drop", "Morning"]
  claim every i, at in changed { shows_change(result[i + 1], work, at) }

  var rows: List<List<Text>> = [["Station", "Now", "Collect", "Drop", "Morning"]]
  for at, station in work.plan.city.stations {
    invariant rows.size == changed_stations(work, at).size + 1

    now = work.night.counts[at]
    morning = work.stocks[at]
    if now == morning { continue }
    collect = max(now - morning, 0)
    drop = max(morning - now, 0)
    rows.push([station.name, "{now}", "{collect}", "{drop}", "{morning}"])
  }

  rows
}

fn moves_line(work: Work) -> Text {
  claim result
    == "Moves: ".bytes
      + signed_decimal(work.night.moves_to(work.stocks))
      + " (".bytes
      + signed_decimal(work.night.collected(work.stocks))
      + " collected, ".bytes
      + signed_decimal(work.night.dropped(work.stocks))
      + " dropped)".bytes

  var collected = 0, dropped = 0
  for at, now in work.night.counts {
    collected += max(now - work.stocks[at], 0)
    dropped += max(work.stocks[at] - now, 0)
  }

  "Moves: {max(collected, dropped)} ({collected} collected, {dropped} dropped)"
}

// Returns the disappointments to expect at all stations, if they start with these stocks.
fn city_figure(plan: Plan, stocks: [Int]) -> Text {
  proved require plan.city.stations.size > 0, plan.city.can_hold(stocks)
  claim shows_figure(
    result,
    plan.city.disappointments(stocks),
    morning_count(plan.city.stations[0].periods),
  )

  var sum = Point.zero()
  for at, stock in stocks {
    invariant sum.no_bike.value() + sum.no_dock.value() == range_list(0, at)
      .sum(i => disappointed(plan.city.stations[i].periods, plan.city.stations[i].docks, stocks[i]))

    sum = sum.plus(plan.curves[at].points[stock])
  }

  per_morning(sum.total(), plan.curves[0].mornings).text()
}

// These are the cells under "No bike", "No dock" and "Total".
spec fn shows_riders(cells: [Text], no_bike: Int, no_dock: Int, mornings: Int) -> Bool {
  cells.size == 3
    and shows_figure(cells[0], no_bike, mornings)
    and shows_figure(cells[1], no_dock, mornings)
    and shows_figure(cells[2], no_bike + no_dock, mornings)
}

// The cell reads as the riders to expect, to four decimal places, with a half going up.
spec fn shows_figure(cell: Str, riders: Int, mornings: Int) -> Bool {
  opaque
  any units: Int {
    cell == fixed_point_text(units, 4)
      and big.is_rounded_quotient(units, riders * 10_000, mornings, :half_up)
  }
}

fn point_cells(point: Point, mornings: Integer) -> List<Text> {
  claim if mornings.value() > 0 {
    shows_riders(result, point.no_bike.value(), point.no_dock.value(), mornings.value())
  }

  [point.no_bike, point.no_dock, point.total()].map(riders => per_morning(riders, mornings).text())
}

fn per_morning(riders: Integer, mornings: Integer) -> Riders {
  // A figure is off by at most half of its last decimal place.
  claim if mornings.value() > 0 {
    2 * (result.units * mornings.value() - riders.value() * 10_000).abs() <= mornings.value()
  }

  units = riders.mul_int(units_per_rider).div_rounded(mornings, :half_up)
    else panic("there's always at least one morning")
  Riders.units(units.to_int() else panic("at most one rider is turned away for each row read"))
}
