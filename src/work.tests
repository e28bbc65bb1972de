import ./curve { Curve }
import ./model { Event, FewDocks, SmallStation }
import ./plan { City }
import ./station { Period, Station }

// Tries every morning, and chooses one by the rules under "Tonight's work" in README.md. `curves`
// has each station's disappointments, added up over `mornings`. Returns none if no morning will do.
fn best_by_trying(curves: [List<Int>], mornings: Int, fleet: Int, night: Night) -> List<Int>? {
  var choices: List<List<Int>> = [[]]
  for curve in curves {
    choices = choices.flat_map(so_far => List.filled_by(curve.size, stock => so_far + [stock]))
  }

  ranked = choices.filter_map(stocks => {
    var riders = 0, collected = 0, dropped = 0
    for at, stock in stocks {
      is_full = stock == curves[at].size - 1
      if stock < night.at_least and not is_full { return none }
      riders += curves[at][stock]
      collected += max(night.counts[at] - stock, 0)
      dropped += max(stock - night.counts[at], 0)
    }

    made = max(collected, dropped)
    if stocks.sum() > fleet or (night.most_moves is some(most) and made > most) { return none }
    cost = i128(riders) * 1_000_000_000_000_000_000 + i128(night.worth.units) * mornings * made
    some((cost, made, stocks.sum(), stocks.map(stock => -stock)))
  })

  (_, _, _, negated) = try ranked.min()
  negated.map(stock => -stock)
}

type Few = Int where 0 <= it <= 5
type Eighths = Int where 0 <= it <= 8

// Each count is taken round its station's docks. `eighths` is the worth of a move.
data DrawnNight { counts: [u8; 4], in_depot: Few, most_moves: Few?, eighths: Eighths }

fn expect_best_work(stations: [Station], curves: [List<Int>], mornings: Int, drawn: DrawnNight) {
  night = Night {
    counts: List.filled_by(4, at => Int(drawn.counts[at]) % (stations[at].docks + 1)),
    most_moves: drawn.most_moves,
    worth: chances.Fraction.units(certain / 8 * drawn.eighths),
  }

  plan = Plan(City { stations }, night.counts.sum() + drawn.in_depot)
  for at_least in 0..=5 {
    terms = Night { ..night, at_least }
    if best_by_trying(curves, mornings, plan.fleet, terms) is some(best) {
      work = Work(plan, terms)
      expect work.stocks == best
      expect work.stocks.sum() + work.depot == plan.fleet
    } else {
      expect at_least > 0
      expect Work(plan, terms) fails _
    }
  }

  unlimited = Work(plan, Night { counts: night.counts })
  expect List.filled_by(4, at => curves[at][unlimited.stocks[at]]).sum()
    == List.filled_by(4, at => curves[at][plan.stocks[at]]).sum()
}

test "the work matches trying every morning" (city: [SmallStation; 4], drawn: DrawnNight) {
  stations = city.map(small => model.station_of(small.docks, small.dice))
  expect_best_work(stations, city.map(small => small.played_curve()), 81, drawn)
}

type Coin = [Event; 2]

// In each period, a coin chooses between two events. So many savings are equal to each other, to
// nothing or to a move's worth.
data CoinStation { docks: FewDocks, coins: [Coin; 2] }

test "a tie goes to the fewest moves, the fewest bikes out, and then the earliest stations" (
  city: [CoinStation; 4],
  drawn: DrawnNight,
) {
  stations = city.map(small => model.station_of(small.docks, small.coins))
  curves = stations.map(station => {
    Curve.of(station).points.map(point => point.total().to_int() else panic("it's at most 8"))
  })

  expect_best_work(stations, curves, 4, drawn)
}

test "a saving is compared exactly with a move's worth" {
  plan = Plan(model.nearly_tied_city(), 2)
  expect Work(plan, Night { counts: [0, 0], worth: 0.749999999999999999 }).stocks == [1, 1]
  expect Work(plan, Night { counts: [0, 0], worth: 0.75 }).stocks == [0, 1]
  expect Work(plan, Night { counts: [0, 0], worth: 0.750000000000000001 }).stocks == [0, 0]
}

test "a shortage says what's needed, and just that much is enough" {
  idle: List<Period> = [Period { rentals: 0, returns: 0, quiet: 1 }]
  city = City { stations: [0, 1, 9, 9].map(docks => Station { name: "Sol", docks, periods: idle }) }
  night = Night { counts: [0, 0, 5, 1], most_moves: 2, at_least: 3 }
  expect Work(Plan(city, 6), night) fails :bikes(7)

  plan = Plan(city, 7)
  expect Work(plan, night) fails :moves(3, 2)
  expect Work(plan, Night { ..night, most_moves: 3 }).stocks == [0, 1, 3, 3]
}
