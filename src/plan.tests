import ./model { SmallStation }

type SmallFleet = Int where 0 <= it <= 13

test "a plan matches trying every division" (stations: [SmallStation; 3], fleet: SmallFleet) {
  plan =
    Plan(City { stations: stations.map(small => model.station_of(small.docks, small.dice)) }, fleet)
  curves = stations.map(small => small.played_curve())

  // The best has the fewest disappointments, then the fewest bikes out, and then the most bikes at
  // the earliest stations.
  var outcomes = List<(Int, Int, Int, Int)>()
  for a, first in curves[0] {
    for b, second in curves[1] {
      for c, third in curves[2] {
        if a + b + c <= fleet { outcomes.push((first + second + third, a + b + c, -a, -b)) }
      }
    }
  }

  planned = curves[0][plan.stocks[0]] + curves[1][plan.stocks[1]] + curves[2][plan.stocks[2]]
  expect outcomes.min() == (planned, plan.stocks.sum(), -plan.stocks[0], -plan.stocks[1])
  expect plan.stocks.sum() + plan.depot == fleet
}

test "the last bike goes to a station that needs it more by one part in 10^36" {
  expect Plan(model.nearly_tied_city(), 1).stocks == [0, 1]
}

test "a tie goes to the station that's listed first, whatever its name and size" {
  periods: List<Period> = [Period { rentals: 1, returns: 0, quiet: 1 }]
  sol = Station { name: "Sol", docks: 1, periods }
  luna = Station { name: "Luna", docks: 3, periods }
  expect Plan(City { stations: [sol, luna] }, 1).stocks == [1, 0]
  expect Plan(City { stations: [luna, sol] }, 1).stocks == [1, 0]
}
