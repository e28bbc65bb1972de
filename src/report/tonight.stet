// The crew's list for tonight.
part of report

// Returns the crew's list of bikes to collect and drop, and what it comes to.
pub fn tonight(work: Work) -> Text {
  claim result
    == "Tonight's work\n{work_table(work)}\n{moves_line(work)}\n"
      + "Depot: {work.plan.fleet - work.night.counts.sum()} now, "
      + "{work.plan.fleet - work.stocks.sum()} in the morning\n"
      + "Disappointments: {city_figure(work.plan, work.night.counts)} without the work, "
      + "{city_figure(work.plan, work.stocks)} with it\n"

  before = city_figure(work.plan, work.night.counts)
  after = city_figure(work.plan, work.stocks)
  """
    Tonight's work
    {work_table(work)}
    {moves_line(work)}
    Depot: {work.plan.fleet - work.night.counts.sum()} now, {work.depot} in the morning
    Disappointments: {before} without the work, {after} with it

    """
}

fn work_table(work: Work) -> Text {
  claim if work.stocks == work.night.counts {
    result == "Nothing to move\n"
  } else {
    result == unicode.format_table(work_rows(work), work_alignments)
  }

  if work.stocks == work.night.counts { return "Nothing to move\n" }
  unicode.format_table(work_rows(work), work_alignments)
}

const work_alignments: List<unicode.Align> = [:left, :right, :right, :right, :right]

// What the crew does at one station. It never both collects and drops.
data Task { collect: Int, drop: Int }

fn task_at(work: Work, at: Size) -> Task {
  change = work.stocks[at] - work.night.counts[at]
  Task { collect: max(-change, 0), drop: max(change, 0) }
}

fn work_rows(work: Work) -> List<List<Text>> {
  spec changed = changed_stations(work, work.stocks.size)
  claim result.size == changed.size + 1
  claim result[0] == ["Station", "Now", "Collect", "Drop", "Morning"]
  claim every i, at in changed { shows_change(result[i + 1], work, at) }

  var rows: List<List<Text>> = [["Station", "Now", "Collect", "Drop", "Morning"]]
  for at, station in work.plan.city.stations {
    invariant rows.size == changed_stations(work, at).size + 1

    now = work.night.counts[at]
    morning = work.stocks[at]
    if now == morning { continue }
    Task { collect, drop } = task_at(work, at)
    rows.push([station.name, "{now}", "{collect}", "{drop}", "{morning}"])
  }

  rows
}

fn moves_line(work: Work) -> Text {
  claim result
    == "Moves: ".bytes
      + signed_decimal(work.night.moves_to(work.stocks))
      + " (".bytes
      + signed_decimal(work.night.collected(work.stocks))
      + " collected, ".bytes
      + signed_decimal(work.night.dropped(work.stocks))
      + " dropped)".bytes

  var collected = 0, dropped = 0
  for at in 0..work.stocks.size {
    task = task_at(work, at)
    collected += task.collect
    dropped += task.drop
  }

  "Moves: {max(collected, dropped)} ({collected} collected, {dropped} dropped)"
}

// Returns the disappointments to expect at all stations, if they start with these stocks.
fn city_figure(plan: Plan, stocks: [Int]) -> Text {
  proved require plan.city.stations.size > 0, plan.city.can_hold(stocks)
  claim shows_figure(
    result,
    plan.city.disappointments(stocks),
    morning_count(plan.city.stations[0].periods),
  )

  var sum = Point.zero()
  for at, stock in stocks {
    invariant sum.no_bike.value() + sum.no_dock.value() == range_list(0, at)
      .sum(i => disappointed(plan.city.stations[i].periods, plan.city.stations[i].docks, stocks[i]))

    sum = sum.plus(plan.curves[at].points[stock])
  }

  per_morning(sum.total(), plan.curves[0].mornings).text()
}
