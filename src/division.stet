// Shares a fleet out among stations, given what each stock would cost at each of them.
part proofs/division

import big { Integer }

// A station's disappointments for each starting stock, from empty to full.
pub data Costs { by_stock: List<Integer> } where by_stock.size > 0

pub spec fn Costs.at(self, stock: Int) -> Int {
  if 0 <= stock < @by_stock.size { @by_stock[stock].value() } else { 0 }
}

// No bike saves more than the one before it did.
pub spec fn Costs.is_convex(self) -> Bool {
  every stock in 1..@by_stock.size - 1 {
    @at(stock) - @at(stock + 1) <= @at(stock - 1) - @at(stock)
  }
}

// `stocks` has the bikes for each station, in the order that the stations were given.
pub data Division { stocks: List<Int>, depot: Int }

pub spec fn fits_stations(stations: [Costs], stocks: [Int]) -> Bool {
  stocks.size == stations.size
    and every i in 0..stations.size { 0 <= stocks[i] < stations[i].by_stock.size }
}

pub spec fn division_cost(stations: [Costs], stocks: [Int]) -> Int {
  range_list(0, min(stations.size, stocks.size)).sum(i => stations[i].at(stocks[i]))
}

// `stocks` costs less than `other`, or the same with no more bikes.
pub spec fn is_as_good_a_division(stations: [Costs], stocks: [Int], other: [Int]) -> Bool {
  division_cost(stations, stocks) < division_cost(stations, other)
    or (division_cost(stations, stocks) == division_cost(stations, other)
      and stocks.sum() <= other.sum())
}

// Hands the bikes out one by one, each to the station where it saves the most, until they run out
// or none would save anything. A tie goes to the earlier station.
pub fn divide(stations: [Costs], fleet: Size) -> Division {
  proved require every costs in stations { costs.is_convex() }

  claim fits_stations(stations, result.stocks)
  claim result.depot >= 0 and result.stocks.sum() + result.depot == fleet

  // No division costs less, and one that sends fewer bikes out costs more.
  claim every other: List<Int> {
    if fits_stations(stations, other) and other.sum() <= fleet {
      is_as_good_a_division(stations, result.stocks, other)
    }
  }

  var stocks = List.filled(stations.size, 0), depot = fleet
  var savings = stations.map(costs => costs.next_saving(0))
  spec var price = 0  // What a bike more than the fleet would have saved.
  loop {
    invariant fits_stations(stations, stocks) and savings.size == stations.size
    invariant depot >= 0 and stocks.sum() + depot == fleet
    invariant every i in 0..stations.size { savings[i].value() == stations[i].saving(stocks[i]) }

    // Each bike that has gone out saved something, and no less than any next bike would.
    invariant every i in 0..stations.size {
      if stocks[i] > 0 {
        stations[i].saving(stocks[i] - 1) > 0 and every j in 0..stations.size {
          savings[j].value() <= stations[i].saving(stocks[i] - 1)
        }
      }
    }

    best = find_best_saving(savings) else break
    if depot == 0 {
      spec price = savings[best].value()
      break
    }

    stocks[best] += 1
    depot -= 1
    savings[best] = stations[best].next_saving(stocks[best])
  }

  prove every other: List<Int> {
    if fits_stations(stations, other) and other.sum() <= fleet {
      is_as_good_a_division(stations, stocks, other)
    }
  } by {
    one_price_is_best(stations, stocks, other, price)
  }

  Division { stocks, depot }
}

pub spec fn Costs.saving(self, stock: Int) -> Int {
  if stock + 1 < @by_stock.size { @at(stock) - @at(stock + 1) } else { 0 }
}

// Returns what one more bike would save, which is nothing at a station that has no dock for it.
pub fn Costs.next_saving(self, stock: Int) -> Integer {
  require 0 <= stock < @by_stock.size
  claim result.value() == @saving(stock)

  if stock + 1 == @by_stock.size { return Integer.from_int(0) }
  @by_stock[stock].sub(@by_stock[stock + 1])
}

// Returns the position of the first of the largest savings, or none if none is above zero.
fn find_best_saving(savings: [Integer]) -> Size? {
  claim if result is some(best) {
    best < savings.size
      and savings[best].value() > 0
      and every saving in savings { saving.value() <= savings[best].value() }
  } else {
    every saving in savings { saving.value() <= 0 }
  }

  if savings.is_empty() { return none }
  var best = 0
  for at, saving in savings {
    if saving.compare(savings[best]) > 0 { best = at }
  }

  if savings[best].sign() > 0 { best } else { none }
}
