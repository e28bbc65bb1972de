// A station's expected disappointments, for every stock that it could start the morning with.
//
// The arithmetic is exact. Where a curve is nearly flat, rounding could put two stocks in the wrong
// order, and moving a bike would then improve the division.
import big { Integer }
import ./station { Docks, Period, Rider, Station, serve }

// How many equally likely mornings these periods make.
pub spec fn morning_count(periods: [Period]) -> Int {
  claim result > 0

  if periods.size == 0 { return 1 }
  now = periods[0]
  (now.rentals + now.returns + now.quiet) * morning_count(periods[1..])
}

// The riders of one kind who are turned away, added up over all of those mornings. Dividing by
// `morning_count` gives the number to expect.
pub spec fn turned_away(rider: Rider, periods: [Period], docks: Int, stock: Int) -> Int {
  if periods.size == 0 { return 0 }
  now = periods[0]
  later = periods[1..]
  unserved = match rider {
    :renting => if stock == 0 { now.rentals } else { 0 }
    :returning => if stock == docks { now.returns } else { 0 }
  }

  unserved * morning_count(later)
    + now.rentals * turned_away(rider, later, docks, max(stock - 1, 0))
    + now.returns * turned_away(rider, later, docks, min(stock + 1, docks))
    + now.quiet * turned_away(rider, later, docks, stock)
}

// The riders who find no bike, and those who find no free dock.
pub data Point { no_bike: Integer, no_dock: Integer }

pub fn Point.zero() -> Point {
  Point { no_bike: Integer.from_int(0), no_dock: Integer.from_int(0) }
}

pub fn Point.plus(self, other: Point) -> Point {
  Point { no_bike: @no_bike.add(other.no_bike), no_dock: @no_dock.add(other.no_dock) }
}

fn Point.times(self, weight: Int) -> Point {
  Point { no_bike: @no_bike.mul_int(weight), no_dock: @no_dock.mul_int(weight) }
}

pub fn Point.total(self) -> Integer { @no_bike.add(@no_dock) }

// `points[stock]` is added up over `mornings` equally likely mornings that start with that stock.
pub data Curve { points: List<Point>, mornings: Integer }

spec fn Point.is_exact(self, periods: [Period], docks: Int, stock: Int) -> Bool {
  @no_bike.value() == turned_away(:renting, periods, docks, stock)
    and @no_dock.value() == turned_away(:returning, periods, docks, stock)
}

pub spec fn Curve.is_exact(self, periods: [Period], docks: Int) -> Bool {
  @mornings.value() == morning_count(periods)
    and @points.size == docks + 1
    and every stock, point in @points { point.is_exact(periods, docks, stock) }
}

// Works back from the end of the morning, so that one pass covers every starting stock.
pub fn Curve.of(station: Station) -> Curve {
  claim result.is_exact(station.periods, station.docks)

  // No station, wherever it came from, can ask for a longer curve than this.
  claim result.points.size <= 1001

  var curve = Curve {
    points: List.filled(station.docks + 1, Point.zero()),
    mornings: Integer.from_int(1),
  }

  for at, period in reverse station.periods {
    invariant curve.is_exact(station.periods[at..], station.docks)

    curve = curve.preceded_by(period, station.docks)
  }

  curve
}

// Returns the curve of a morning that starts one period earlier.
fn Curve.preceded_by(self, period: Period, docks: Docks) -> Curve {
  points = List.filled_by(docks + 1, stock => {
    rentals = @after_arrival(:renting, stock, docks).times(period.rentals)
    returns = @after_arrival(:returning, stock, docks).times(period.returns)
    rentals.plus(returns).plus(@points[stock].times(period.quiet))
  })

  Curve { points, mornings: @mornings.mul_int(period.outcomes()) }
}

// Returns the disappointments if a rider arrives just before this curve's morning, counting theirs.
fn Curve.after_arrival(self, rider: Rider, stock: Docks, docks: Docks) -> Point {
  if serve(rider, stock, docks) is some(after) { return @points[after] }
  later = @points[stock]
  match rider {
    :renting => Point { ..later, no_bike: later.no_bike.add(@mornings) }
    :returning => Point { ..later, no_dock: later.no_dock.add(@mornings) }
  }
}
