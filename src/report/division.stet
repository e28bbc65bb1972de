// The recommended division of the fleet.
part of report

// Returns the bikes to leave at each station and in the depot, and the disappointments to expect.
pub fn division(plan: Plan) -> Text {
  require not plan.curves.is_empty()
  claim result
    == "Recommended division\n{division_table(plan)}\n"
      + "Fleet of {plan.fleet}: {plan.fleet - plan.depot} at stations, {plan.depot} in the depot\n"

  """
    Recommended division
    {division_table(plan)}
    Fleet of {plan.fleet}: {plan.stocks.sum()} at stations, {plan.depot} in the depot

    """
}

fn division_table(plan: Plan) -> Text {
  require not plan.curves.is_empty()
  claim result == unicode.format_table(division_rows(plan), division_alignments)

  unicode.format_table(division_rows(plan), division_alignments)
}

const division_alignments: List<unicode.Align> = [:left, :right, :right, :right, :right, :right]

fn division_rows(plan: Plan) -> List<List<Text>> {
  require not plan.curves.is_empty()

  spec count = plan.city.stations.size
  claim result.size == count + 2
  claim result[0] == ["Station", "Docks", "Bikes", "No bike", "No dock", "Total"]
  claim every at in 0..count { shows_station(result[at + 1], plan, at) }
  claim shows_all_stations(result[count + 1], plan)

  // A crew that follows the table never runs out of docks, and is left with the depot's bikes.
  claim every at, station in plan.city.stations { 0 <= bikes_in(result, at + 1) <= station.docks }
  claim range_list(0, count).sum(at => bikes_in(result, at + 1)) + plan.depot == plan.fleet

  mornings = plan.curves[0].mornings  // A plan's curves all have the same.
  var rows: List<List<Text>> = [["Station", "Docks", "Bikes", "No bike", "No dock", "Total"]]
  var sum = Point.zero()
  for at, station in plan.city.stations {
    invariant rows.size == at + 1
    invariant rows[0] == ["Station", "Docks", "Bikes", "No bike", "No dock", "Total"]
    invariant every i in 0..at { shows_station(rows[i + 1], plan, i) }
    invariant sum.no_bike.value() == range_list(0, at).sum(i => planned_loss(plan, :renting, i))
    invariant sum.no_dock.value() == range_list(0, at).sum(i => planned_loss(plan, :returning, i))

    stock = plan.stocks[at]
    point = plan.curves[at].points[stock]
    rows.push([station.name, "{station.docks}", "{stock}"] + point_cells(point, mornings))
    sum = sum.plus(point)
  }

  docks = plan.city.stations.sum(station => station.docks)
  rows.push(["All stations", "{docks}", "{plan.stocks.sum()}"] + point_cells(sum, mornings))
  rows
}
