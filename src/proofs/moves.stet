// Why making the best move each time gives the best work of all.
part of moves

spec fn Place.saving(self, stock: Int) -> Int { @cost(stock) - @cost(stock + 1) }

spec fn Place.is_saving_above(self, entry: Integer?, stock: Int) -> Bool {
  (entry is not none) == (@can_hold(stock) and @can_hold(stock + 1))
    and if entry is some(found) { found.value() == @saving(stock) }
}

spec fn Margins.are_of(self, places: [Place], stocks: [Int]) -> Bool {
  @gains.size == places.size
    and @losses.size == places.size
    and stocks.size == places.size
    and every i in 0..places.size {
      places[i].is_saving_above(@gains[i], stocks[i])
        and places[i].is_saving_above(@losses[i], stocks[i] - 1)
    }
}

// A place would choose this stock if it paid `high` for each bike that it's given, and was paid
// `low` for each that it gives up.
spec fn Place.stops_at(self, now: Int, stock: Int, high: Int, low: Int) -> Bool {
  (if @can_hold(stock + 1) {
    @saving(stock) <= if stock < now { low } else { high }
  })
    and if stock > @minimum() {
      @saving(stock - 1) >= if stock > now { high } else { low }
    }
}

spec fn all_stop_at(places: [Place], now: [Int], stocks: [Int], high: Int, low: Int) -> Bool {
  now.size == places.size
    and stocks.size == places.size
    and every i in 0..places.size { places[i].stops_at(now[i], stocks[i], high, low) }
}

// No first move gains or loses more than this at the first `count` places.
spec fn steepest(places: [Place], now: [Int], count: Int) -> Int {
  require 0 <= count <= places.size, now.size == places.size
  claim every i in 0..count {
    places[i].saving(now[i]) <= result and places[i].saving(now[i] - 1) >= -result
  }

  if count == 0 { return 0 }
  at = count - 1
  max(steepest(places, now, at), max(places[at].saving(now[at]), -places[at].saving(now[at] - 1)))
}

proof fn next_bike_saves_no_more(place: Place, stock: Int) {
  require place.is_convex()
  claim if stock > 0 and place.can_hold(stock + 1) {
    place.saving(stock) <= place.saving(stock - 1)
  }
}

// No place has been given more than it lacked, and no bike that could still be taken is missed less
// than one that was.
spec fn is_topped_up(places: [Place], now: [Int], stocks: [Int]) -> Bool {
  now.size == places.size
    and stocks.size == places.size
    and (every i in 0..places.size { stocks[i] <= max(now[i], places[i].minimum()) })
    and every i in 0..places.size {
      if stocks[i] < now[i] {
        no_loss_is_below(places, stocks, places[i].saving(stocks[i]))
      }
    }
}

spec fn no_loss_is_below(places: [Place], stocks: [Int], low: Int) -> Bool {
  stocks.size == places.size and every i in 0..places.size {
    if stocks[i] > places[i].minimum() { places[i].saving(stocks[i] - 1) >= low }
  }
}

// The most that's lost by a bike that has been taken from the first `count` places. If none has
// been, it's no more than any would lose.
spec fn greatest_loss(places: [Place], now: [Int], stocks: [Int], count: Int) -> Int {
  require 0 <= count <= places.size, is_topped_up(places, now, stocks)
  claim every i in 0..count {
    if stocks[i] < now[i] { places[i].saving(stocks[i]) <= result }
  }

  claim no_loss_is_below(places, stocks, result)

  if count == 0 { return -steepest(places, stocks, places.size) }
  at = count - 1
  earlier = greatest_loss(places, now, stocks, at)
  if stocks[at] < now[at] { max(earlier, places[at].saving(stocks[at])) } else { earlier }
}

proof fn raising_adds_what_lacks(places: [Place], now: [Int], raised: [Int], count: Int) {
  require now.size == places.size, raised.size == places.size, 0 <= count <= places.size
  require every i in 0..places.size { raised[i] == max(now[i], places[i].minimum()) }
  claim raised[..count].sum()
    == now[..count].sum() + range_list(0, count).sum(i => max(places[i].minimum() - now[i], 0))

  if count > 0 { raising_adds_what_lacks(places, now, raised, count - 1) }
}

proof fn least_loss_keeps_order(places: [Place], now: [Int], stocks: [Int], from: Int) {
  require fits_places(places, stocks), every place in places { place.is_convex() }
  require is_topped_up(places, now, stocks)
  require 0 <= from < places.size, stocks[from] > places[from].minimum()
  require no_loss_is_below(places, stocks, places[from].saving(stocks[from] - 1))

  spec after = stocks.with_item_at(from, stocks[from] - 1)
  claim is_topped_up(places, now, after)
  claim taken(now, after) == taken(now, stocks) + 1

  next_bike_saves_no_more(places[from], stocks[from] - 1)
}

// The best move never undoes an earlier one, and its own gain and loss are the new prices.
proof fn best_move_keeps_prices(
  places: [Place],
  now: [Int],
  stocks: [Int],
  high: Int,
  low: Int,
  from: Int,
  to: Int,
) {
  require fits_places(places, stocks), every place in places { place.is_convex() }
  require all_stop_at(places, now, stocks, high, low), high >= low
  require 0 <= from < places.size, 0 <= to < places.size
  require stocks[from] > places[from].minimum(), places[to].can_hold(stocks[to] + 1)

  spec gain = places[to].saving(stocks[to])
  spec loss = places[from].saving(stocks[from] - 1)

  require gain > loss
  require every i in 0..places.size {
    (if places[i].can_hold(stocks[i] + 1) { places[i].saving(stocks[i]) <= gain })
      and if stocks[i] > places[i].minimum() { places[i].saving(stocks[i] - 1) >= loss }
  }

  spec between = stocks.with_item_at(from, stocks[from] - 1)
  spec after = between.with_item_at(to, between[to] + 1)
  claim from != to
  claim all_stop_at(places, now, after, gain, loss)
  claim taken(now, after) == taken(now, stocks) + 1

  next_bike_saves_no_more(places[from], stocks[from])
  next_bike_saves_no_more(places[from], stocks[from] - 1)
  next_bike_saves_no_more(places[to], stocks[to])
  next_bike_saves_no_more(places[to], stocks[to] + 1)
  prove from != to and stocks[from] <= now[from] and stocks[to] >= now[to]
  prove taken(now, between) == taken(now, stocks) + 1
  prove taken(now, after) == taken(now, between)
}

// What a stock costs its place at those prices, apart from a constant.
spec fn Place.priced(self, now: Int, stock: Int, high: Int, low: Int) -> Int {
  @cost(stock) + high * stock + (high - low) * max(now - stock, 0)
}

proof fn place_stock_is_cheapest(
  place: Place,
  now: Int,
  stock: Int,
  other: Int,
  high: Int,
  low: Int,
) {
  require place.is_convex(), place.stops_at(now, stock, high, low), high >= low
  require place.can_hold(stock), place.can_hold(other)
  decreases (other - stock).abs()
  claim place.priced(now, stock, high, low) <= place.priced(now, other, high, low)
  claim if other > stock { place.saving(other - 1) <= place.saving(stock) }
  claim if other < stock { place.saving(other) >= place.saving(stock - 1) }

  if other > stock {
    place_stock_is_cheapest(place, now, stock, other - 1, high, low)
  }

  if other < stock {
    place_stock_is_cheapest(place, now, stock, other + 1, high, low)
  }
}

// The same, added up over the first `count` places.
proof fn place_stocks_are_cheapest(
  places: [Place],
  now: [Int],
  stocks: [Int],
  other: [Int],
  high: Int,
  low: Int,
  count: Int,
) {
  require fits_places(places, stocks),
    fits_places(places, other),
    every place in places { place.is_convex() }
  require all_stop_at(places, now, stocks, high, low), high >= low, 0 <= count <= places.size
  claim range_list(0, count).sum(i => places[i].cost(stocks[i]))
      + high * stocks[..count].sum()
      + (high - low) * range_list(0, count).sum(i => max(now[i] - stocks[i], 0))
    <= range_list(0, count).sum(i => places[i].cost(other[i]))
      + high * other[..count].sum()
      + (high - low) * range_list(0, count).sum(i => max(now[i] - other[i], 0))

  if count > 0 {
    at = count - 1
    place_stocks_are_cheapest(places, now, stocks, other, high, low, at)
    place_stock_is_cheapest(places[at], now[at], stocks[at], other[at], high, low)
  }
}

// Every bike that one place gives up is given to another, so a move is charged `high - low`.
proof fn no_other_is_cheaper(
  places: [Place],
  now: [Int],
  stocks: [Int],
  other: [Int],
  high: Int,
  low: Int,
) {
  require fits_places(places, stocks),
    fits_places(places, other),
    every place in places { place.is_convex() }
  require all_stop_at(places, now, stocks, high, low), high >= low, stocks.sum() == other.sum()
  claim cost_at_places(places, stocks) + (high - low) * taken(now, stocks)
    <= cost_at_places(places, other) + (high - low) * taken(now, other)

  place_stocks_are_cheapest(places, now, stocks, other, high, low, places.size)
}
