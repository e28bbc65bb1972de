// Turns exact sums into riders for one morning. This is the only place where a figure is rounded.
part of report

type Riders = Decimal(4)

const units_per_rider = 10_000

fn point_cells(point: Point, mornings: Integer) -> List<Text> {
  claim if mornings.value() > 0 {
    shows_riders(result, point.no_bike.value(), point.no_dock.value(), mornings.value())
  }

  [point.no_bike, point.no_dock, point.total()].map(riders => per_morning(riders, mornings).text())
}

fn per_morning(riders: Integer, mornings: Integer) -> Riders {
  // A figure is off by at most half of its last decimal place.
  claim if mornings.value() > 0 {
    2 * (result.units * mornings.value() - riders.value() * 10_000).abs() <= mornings.value()
  }

  units = riders.mul_int(units_per_rider).div_rounded(mornings, :half_up)
    else panic("there's always at least one morning")
  Riders.units(units.to_int() else panic("at most one rider is turned away for each row read"))
}
