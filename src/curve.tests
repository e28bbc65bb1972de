import ./model { Die, FewDocks }

fn Curve.figures(self) -> List<Text> {
  @points.map(point => "{point.no_bike}/{@mornings} {point.no_dock}/{@mornings}")
}

fn curve_of(docks: Docks, periods: List<Period>) -> Curve {
  Curve.of(Station { name: "Sol", docks, periods })
}

const sure_rental = Period { rentals: 1, returns: 0, quiet: 0 }
const sure_return = Period { rentals: 0, returns: 1, quiet: 0 }

test "two periods at one dock, worked by hand" {
  period = Period { rentals: 5, returns: 2, quiet: 3 }

  // From empty, no bike is 0.5 + 0.8 * 0.5, and no dock is 0.2 * 0.2.
  // From full, no bike is 0.5 * 0.5, and no dock is 0.2 + 0.5 * 0.2.
  expect curve_of(1, [period, period]).figures() == ["90/100 4/100", "25/100 30/100"]
}

test "the order of the periods matters" {
  expect curve_of(1, [sure_rental, sure_return]).figures() == ["1/1 0/1", "0/1 0/1"]
  expect curve_of(1, [sure_return, sure_rental]).figures() == ["0/1 0/1", "0/1 1/1"]
}

test "a chance far too small for a float's sum is still counted" {
  // With 199 bikes, a rider is only turned away if all 200 periods bring a rental.
  curve = curve_of(199, List.filled(200, Period { rentals: 1, returns: 0, quiet: 9 }))
  expect curve.points[199].no_bike == Integer.from_int(1)
  expect curve.mornings == Integer.from_int(10).pow(200)
}

type FewDice = List<Die> where it.size <= 5

test "a curve matches playing every possible morning" (docks: FewDocks, dice: FewDice) {
  mornings = model.all_mornings(dice).size
  expected = List.filled_by(docks + 1, start => {
    (no_bike, no_dock) = model.play_all(docks, start, dice)
    "{no_bike}/{mornings} {no_dock}/{mornings}"
  })

  expect Curve.of(model.station_of(docks, dice)).figures() == expected
}
