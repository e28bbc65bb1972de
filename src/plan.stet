// The night's plan for a city: each station's curve, and the best division of the fleet.
part proofs/plan

import parallel
import ./costs { Costs }
import ./curve { Curve, morning_count, turned_away }
import ./division { Division }
import ./station { Period, Station }

// Every station has the same periods, each split into the same number of outcomes. So all their
// curves are added up over the same number of mornings, and can be compared as they are.
pub data City { stations: List<Station> }
  where every station in stations { have_same_outcomes(station.periods, stations[0].periods) }

fn have_same_outcomes(ours: [Period], theirs: [Period]) -> Bool {
  ours.size == theirs.size
    and every at in 0..ours.size { ours[at].outcomes() == theirs[at].outcomes() }
}

// Each station gets a stock from zero to its working docks.
pub spec fn City.can_hold(self, stocks: [Int]) -> Bool {
  stocks.size == @stations.size
    and every i, station in @stations { 0 <= stocks[i] <= station.docks }
}

pub spec fn disappointed(periods: [Period], docks: Int, stock: Int) -> Int {
  turned_away(:renting, periods, docks, stock) + turned_away(:returning, periods, docks, stock)
}

pub spec fn City.disappointments(self, stocks: [Int]) -> Int {
  range_list(0, min(@stations.size, stocks.size))
    .sum(i => disappointed(@stations[i].periods, @stations[i].docks, stocks[i]))
}

spec fn with_bike_moved(stocks: [Int], from: Int, to: Int) -> [Int] {
  require 0 <= from < stocks.size, 0 <= to < stocks.size

  taken = stocks.with_item_at(from, stocks[from] - 1)
  taken.with_item_at(to, taken[to] + 1)
}

// `curves` and `stocks` are in the order of the city's stations.
pub type Plan {
  pub readonly city: City,
  pub readonly fleet: Size,
  pub readonly curves: List<Curve>,
  pub readonly stocks: List<Int>,
  pub readonly depot: Int,
}
  // No station is given fewer than zero bikes or more than its working docks.
  claim @city.can_hold(@stocks)
  // Bikes assigned plus bikes left in the depot equal the fleet.
  claim @depot >= 0 and @stocks.sum() + @depot == @fleet
  // Each station has its own exact curve.
  claim @curves.size == @city.stations.size
    and every i, station in @city.stations { @curves[i].is_exact(station.periods, station.docks) }
  // A rider counts the same at every station.
  claim every each in @curves { each.mornings.value() == @curves[0].mornings.value() }
  // No other division disappoints fewer riders, and any that sends fewer bikes out disappoints
  // more.
  claim every other: List<Int> {
    if @city.can_hold(other) and other.sum() <= @fleet {
      @city.disappointments(@stocks) <= @city.disappointments(other)
        and if other.sum() < @stocks.sum() {
          @city.disappointments(@stocks) < @city.disappointments(other)
        }
    }
  }

pub fn Plan.new(take city: City, fleet: Size) -> Plan {
  claim result.city == old city and result.fleet == fleet

  curves = parallel.map(city.stations, station => Curve.of(station))
  costs = curves.map(each => Costs.of(each))
  proof stations_share_their_mornings(city)
  proof costs_stand_for_city(costs, city)
  Division { stocks, depot } = division.divide(costs, fleet)
  Plan { city, fleet, curves, stocks, depot }
}

// Moving one bike between stations can never improve the recommended division.
pub proof fn no_move_improves(plan: Plan, from: Size, to: Size) {
  require from < plan.stocks.size, to < plan.stocks.size
  require plan.stocks[from] > 0, plan.stocks[to] < plan.city.stations[to].docks

  claim plan.city.disappointments(plan.stocks)
    <= plan.city.disappointments(with_bike_moved(plan.stocks, from, to))
}
