// Why handing out the best bike each time gives the best division of all.
part of division

// Each bike in this stock saves something, and at least `price`. One more would save at most that.
spec fn stops_at(costs: Costs, stock: Int, price: Int) -> Bool {
  costs.saving(stock) <= price and (stock == 0 or costs.saving(stock - 1) >= max(price, 1))
}

// If every bike is charged that price, no other stock is cheaper.
proof fn station_stock_is_cheapest(costs: Costs, stock: Int, other: Int, price: Int) {
  require costs.is_convex(), stops_at(costs, stock, price)
  require 0 <= stock < costs.by_stock.size, 0 <= other < costs.by_stock.size
  decreases (other - stock).abs()
  claim costs.at(stock) + price * stock <= costs.at(other) + price * other
  claim if other > stock { costs.saving(other - 1) <= price }
  claim if other < stock { costs.saving(other) >= price }

  if other > stock { station_stock_is_cheapest(costs, stock, other - 1, price) }
  if other < stock { station_stock_is_cheapest(costs, stock, other + 1, price) }
}

// The same, added up over the first `count` stations.
proof fn no_division_is_cheaper(
  stations: [Costs],
  stocks: [Int],
  other: [Int],
  price: Int,
  count: Int,
) {
  require fits_stations(stations, stocks),
    fits_stations(stations, other),
    0 <= count <= stations.size
  require every i, costs in stations { costs.is_convex() and stops_at(costs, stocks[i], price) }
  claim range_list(0, count).sum(i => stations[i].at(stocks[i])) + price * stocks[..count].sum()
    <= range_list(0, count).sum(i => stations[i].at(other[i])) + price * other[..count].sum()

  if count > 0 {
    no_division_is_cheaper(stations, stocks, other, price, count - 1)
    station_stock_is_cheapest(stations[count - 1], stocks[count - 1], other[count - 1], price)
  }
}

// A division is the best if all stations stop at one price, which is 0 unless the bikes ran out.
proof fn one_price_is_best(stations: [Costs], stocks: [Int], other: [Int], price: Int) {
  require fits_stations(stations, stocks), fits_stations(stations, other)
  require every i, costs in stations { costs.is_convex() and stops_at(costs, stocks[i], price) }
  require price == 0 or (price > 0 and other.sum() <= stocks.sum())
  claim is_as_good_a_division(stations, stocks, other)

  no_division_is_cheaper(stations, stocks, other, price, stations.size)

  // Savings are whole numbers, so stations that stop at 0 also stop at 1, which settles ties.
  if price == 0 {
    no_division_is_cheaper(stations, stocks, other, 1, stations.size)
  }
}
