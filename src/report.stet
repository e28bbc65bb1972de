// Writes a plan as tables for a terminal. This is the only place where a figure is rounded.
import big { Integer }
import printf
import unicode
import ./curve { Curve, Point }
import ./plan { Plan }
import ./station { Station }

type Riders = Decimal(4)

const units_per_rider = 10_000

// Returns each station's curve, with a blank line after each.
pub fn curves(plan: Plan) -> Text {
  var text = ""
  for at, station in plan.city.stations {
    text += "{curve_table(station, plan.curves[at], recommended: plan.stocks[at])}\n"
  }

  text
}

fn curve_table(station: Station, curve: Curve, recommended: Int) -> Text {
  var rows: List<List<Text>> = [["Bikes", "No bike", "No dock", "Total"]]
  for stock, point in curve.points {
    var row = ["{stock}"] + point_cells(point, curve.mornings)
    if stock == recommended { row.push("<- recommended") }
    rows.push(row)
  }

  name = printf.replace_control_chars(station.name)
  docks = station.docks.with_noun("working dock", "working docks")
  "{name} ({docks})\n{unicode.format_table(rows, [:right; 4])}"
}

// Returns the bikes to leave at each station and in the depot, and the disappointments to expect.
pub fn division(plan: Plan) -> Text {
  require not plan.curves.is_empty()

  mornings = plan.curves[0].mornings  // A plan's curves all have the same.
  var rows: List<List<Text>> = [["Station", "Docks", "Bikes", "No bike", "No dock", "Total"]]
  var sum = Point.zero()
  for at, station in plan.city.stations {
    stock = plan.stocks[at]
    point = plan.curves[at].points[stock]
    rows.push([station.name, "{station.docks}", "{stock}"] + point_cells(point, mornings))
    sum = sum.plus(point)
  }

  docks = plan.city.stations.sum(station => station.docks)
  assigned = plan.stocks.sum()
  rows.push(["All stations", "{docks}", "{assigned}"] + point_cells(sum, mornings))
  """
    Recommended division
    {unicode.format_table(rows, [:left, :right, :right, :right, :right, :right])}
    Fleet of {plan.fleet}: {assigned} at stations, {plan.depot} in the depot

    """
}

fn point_cells(point: Point, mornings: Integer) -> List<Text> {
  [point.no_bike, point.no_dock, point.total()].map(riders => per_morning(riders, mornings).text())
}

fn per_morning(riders: Integer, mornings: Integer) -> Riders {
  // A figure is off by at most half of its last decimal place.
  claim if mornings.value() > 0 {
    2 * (result.units * mornings.value() - riders.value() * 10_000).abs() <= mornings.value()
  }

  units = riders.mul_int(units_per_rider).div_rounded(mornings, :half_up)
    else panic("there's always at least one morning")
  Riders.units(units.to_int() else panic("at most one rider is turned away for each row read"))
}
