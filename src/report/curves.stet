// Each station's disappointments for every starting stock.
part of report

// Returns each station's curve, with a blank line after each.
pub fn curves(plan: Plan) -> Text {
  claim result == range_list(0, plan.city.stations.size).flat_map(at => curve_table(plan, at).bytes)

  var text = ""
  for at in 0..plan.city.stations.size { text += curve_table(plan, at) }
  text
}

fn curve_table(plan: Plan, at: Size) -> Text {
  require at < plan.city.stations.size
  claim result
    == "{curve_title(plan.city.stations[at])}\n"
      + unicode.format_table(curve_rows(plan, at), [:right; 4])
      + "\n"

  title = curve_title(plan.city.stations[at])
  "{title}\n{unicode.format_table(curve_rows(plan, at), [:right; 4])}\n"
}

fn curve_title(station: Station) -> Text {
  name = printf.replace_control_chars(station.name)
  docks = station.docks.with_noun("working dock", "working docks")
  "{name} ({docks})"
}

fn curve_rows(plan: Plan, at: Size) -> List<List<Text>> {
  require at < plan.city.stations.size

  spec station = plan.city.stations[at]
  claim result.size == station.docks + 2
  claim result[0] == ["Bikes", "No bike", "No dock", "Total"]
  claim every stock in 0..=station.docks {
    shows_stock(result[stock + 1], station, stock, plan.stocks[at])
  }

  var rows: List<List<Text>> = [["Bikes", "No bike", "No dock", "Total"]]
  for stock, point in plan.curves[at].points {
    invariant rows.size == stock + 1

    var row = ["{stock}"] + point_cells(point, plan.curves[at].mornings)
    if stock == plan.stocks[at] { row.push("<- recommended") }
    rows.push(row)
  }

  rows
}
