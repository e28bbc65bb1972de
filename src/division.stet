// Shares a fleet out among stations, given what each stock would cost at each of them.
part proofs/division

import ./costs { Costs, choose }

// `stocks` has the bikes for each station, in the order that the stations were given.
pub data Division { stocks: List<Int>, depot: Int }

pub spec fn fits_stations(stations: [Costs], stocks: [Int]) -> Bool {
  stocks.size == stations.size
    and every i in 0..stations.size { 0 <= stocks[i] < stations[i].by_stock.size }
}

pub spec fn division_cost(stations: [Costs], stocks: [Int]) -> Int {
  range_list(0, min(stations.size, stocks.size)).sum(i => stations[i].at(stocks[i]))
}

// `stocks` costs less than `other`, or the same with no more bikes.
pub spec fn is_as_good_a_division(stations: [Costs], stocks: [Int], other: [Int]) -> Bool {
  division_cost(stations, stocks) < division_cost(stations, other)
    or (division_cost(stations, stocks) == division_cost(stations, other)
      and stocks.sum() <= other.sum())
}

// Hands the bikes out one by one, each to the station where it saves the most, until they run out
// or none would save anything. A tie goes to the earlier station.
pub fn divide(stations: [Costs], fleet: Size) -> Division {
  proved require every costs in stations { costs.is_convex() }

  claim fits_stations(stations, result.stocks)
  claim result.depot >= 0 and result.stocks.sum() + result.depot == fleet

  // No division costs less, and one that sends fewer bikes out costs more.
  claim every other: List<Int> {
    if fits_stations(stations, other) and other.sum() <= fleet {
      is_as_good_a_division(stations, result.stocks, other)
    }
  }

  var stocks = List.filled(stations.size, 0), depot = fleet
  var savings = stations.map(costs => costs.next_saving(0))
  spec var price = 0  // What a bike more than the fleet would have saved.
  loop {
    invariant fits_stations(stations, stocks) and savings.size == stations.size
    invariant depot >= 0 and stocks.sum() + depot == fleet
    invariant every i in 0..stations.size { savings[i].value() == stations[i].saving(stocks[i]) }

    // Each bike that has gone out saved something, and no less than any next bike would.
    invariant every i in 0..stations.size {
      if stocks[i] > 0 {
        stations[i].saving(stocks[i] - 1) > 0 and every j in 0..stations.size {
          savings[j].value() <= stations[i].saving(stocks[i] - 1)
        }
      }
    }

    (best, saving) = choose(:first_largest, savings, each => each) else break
    if saving.sign() <= 0 { break }
    if depot == 0 {
      spec price = saving.value()
      break
    }

    stocks[best] += 1
    depot -= 1
    savings[best] = stations[best].next_saving(stocks[best])
  }

  prove every other: List<Int> {
    if fits_stations(stations, other) and other.sum() <= fleet {
      is_as_good_a_division(stations, stocks, other)
    }
  } by {
    one_price_is_best(stations, stocks, other, price)
  }

  Division { stocks, depot }
}
