// Chooses the bikes to carry between places, given what each stock would cost at each of them.
part proofs/moves

import big { Integer }
import ./costs { Costs, choose }

// The depot takes any number of bikes, and costs nothing whatever it holds. A station has to be
// left with at least its `minimum`.
pub type Place = depot | station(Costs, minimum: Size)

pub fn Place.minimum(self) -> Size {
  if self is :station(_, minimum) { minimum } else { 0 }
}

// The place may be left with this stock.
pub spec fn Place.can_hold(self, stock: Int) -> Bool {
  stock >= @minimum() and if self is :station(costs, _) { stock < costs.by_stock.size }
}

pub spec fn Place.cost(self, stock: Int) -> Int {
  if self is :station(costs, _) { costs.at(stock) } else { 0 }
}

pub spec fn Place.is_convex(self) -> Bool {
  if self is :station(costs, _) { costs.is_convex() }
}

pub spec fn fits_places(places: [Place], stocks: [Int]) -> Bool {
  stocks.size == places.size and every i in 0..places.size { places[i].can_hold(stocks[i]) }
}

pub spec fn cost_at_places(places: [Place], stocks: [Int]) -> Int {
  range_list(0, min(places.size, stocks.size)).sum(i => places[i].cost(stocks[i]))
}

// The bikes that have to be taken away, to get from `now` to `stocks`.
pub spec fn taken(now: [Int], stocks: [Int]) -> Int {
  range_list(0, min(now.size, stocks.size)).sum(i => max(now[i] - stocks[i], 0))
}

// The bikes that the places lack, to have their minimums.
pub spec fn lacking(places: [Place], now: [Int]) -> Int {
  range_list(0, min(places.size, now.size)).sum(i => max(places[i].minimum() - now[i], 0))
}

// Each place has room for its stock and its minimum, and there are bikes enough for the minimums.
pub spec fn can_top_up(places: [Place], now: [Int]) -> Bool {
  now.size == places.size
    and range_list(0, places.size).sum(i => places[i].minimum()) <= now.sum()
    and every i in 0..places.size { places[i].can_hold(max(now[i], places[i].minimum())) }
}

pub spec fn is_reachable(places: [Place], now: [Int], most_moves: Int?, stocks: [Int]) -> Bool {
  fits_places(places, stocks)
    and stocks.sum() == now.sum()
    and if most_moves is some(most) { taken(now, stocks) <= most }
}

// Counting `worth` for each move, `stocks` costs less than `other`, or the same with no more moves.
pub spec fn is_as_good_a_morning(
  places: [Place],
  now: [Int],
  worth: Int,
  stocks: [Int],
  other: [Int],
) -> Bool {
  ours = cost_at_places(places, stocks) + worth * taken(now, stocks)
  theirs = cost_at_places(places, other) + worth * taken(now, other)
  ours < theirs or (ours == theirs and taken(now, stocks) <= taken(now, other))
}

// Brings each place up to its minimum. Then it carries the bikes one by one, each from where it's
// missed least to where it saves the most, until the moves run out or the next would save no more
// than `worth`. A tie favors the earlier place, which is the first to get a bike and the last to
// lose one. Returns each place's stock afterward.
pub fn rebalance(places: [Place], now: [Int], most_moves: Int?, worth: Integer) -> List<Int> {
  proved require can_top_up(places, now), every place in places { place.is_convex() }
  proved require worth.value() >= 0, if most_moves is some(most) { most >= lacking(places, now) }

  claim is_reachable(places, now, most_moves, result)
  claim every other: List<Int> {
    if is_reachable(places, now, most_moves, other) {
      is_as_good_a_morning(places, now, worth.value(), result, other)
    }
  }

  var (stocks, moves) = top_up(places, now)
  var margins = Margins(places, stocks)

  // `low` is what the latest move lost where its bike was collected.
  spec var low = greatest_loss(places, now, stocks, places.size)

  // `high` is what that move gained where its bike was dropped.
  spec var high = max(steepest(places, stocks, places.size), low + worth.value() + 1)

  // `price` is one at which no other move would pay.
  spec var price = 0
  while moves != most_moves {
    invariant fits_places(places, stocks) and stocks.sum() == now.sum()
    invariant moves == taken(now, stocks) and if most_moves is some(most) { moves <= most }
    invariant margins.are_of(places, stocks)
    invariant high - low > worth.value() and all_stop_at(places, now, stocks, high, low)

    spec price = low + worth.value()
    (to, gain) = choose(:first_largest, margins.gains, each => each) else break
    spec price = max(price, gain.value())
    (from, loss) = choose(:last_smallest, margins.losses, each => each) else break
    if gain.sub(loss).compare(worth) <= 0 { break }

    proof best_move_keeps_prices(places, now, stocks, high, low, from, to)
    spec high = gain.value()
    spec low = loss.value()
    stocks[from] -= 1
    stocks[to] += 1
    moves += 1
    margins.update(places, stocks, from)
    margins.update(places, stocks, to)
  }

  prove moves == most_moves or all_stop_at(places, now, stocks, price, price - worth.value())
  prove every other: List<Int> {
    if is_reachable(places, now, most_moves, other) {
      is_as_good_a_morning(places, now, worth.value(), stocks, other)
    }
  } by {
    no_other_is_cheaper(places, now, stocks, other, high, low)
    if moves != most_moves {
      no_other_is_cheaper(places, now, stocks, other, price, price - worth.value())
    }
  }

  stocks
}

// Gives each place the bikes that it lacks, whatever that costs, and takes them from where they're
// missed least. Returns each place's stock afterward, and the moves that were made.
fn top_up(places: [Place], now: [Int]) -> (List<Int>, Int) {
  proved require can_top_up(places, now), every place in places { place.is_convex() }

  claim fits_places(places, result.0) and result.0.sum() == now.sum()
  claim result.1 == lacking(places, now) and result.1 == taken(now, result.0)
  claim is_topped_up(places, now, result.0)

  var stocks = List.filled_by(places.size, at => max(now[at], places[at].minimum()))
  var margins = Margins(places, stocks)
  moves = stocks.sum() - now.sum()
  proof raising_adds_what_lacks(places, now, stocks, places.size)
  for made in 0..moves {
    invariant fits_places(places, stocks) and stocks.sum() == now.sum() + moves - made
    invariant taken(now, stocks) == made
    invariant margins.are_of(places, stocks)
    invariant is_topped_up(places, now, stocks)

    (from, _) = choose(:last_smallest, margins.losses, each => each)
      else panic("there are bikes enough for the minimums")
    proof least_loss_keeps_order(places, now, stocks, from)
    stocks[from] -= 1
    margins.update(places, stocks, from)
  }

  (stocks, moves)
}

// What one more bike would save at each place, and what its last bike does. An entry is none if the
// place can't take or spare that bike. Two lists are quicker to search than one list of pairs.
data Margins { gains: List<Integer?>, losses: List<Integer?> }

fn Margins.new(places: [Place], stocks: [Int]) -> Margins {
  Margins {
    gains: List.filled_by(places.size, at => places[at].gain(stocks[at])),
    losses: List.filled_by(places.size, at => places[at].loss(stocks[at])),
  }
}

// Call this when the stock at a place has changed.
fn Margins.update(edit self, places: [Place], stocks: [Int], at: Size) {
  @gains[at] = places[at].gain(stocks[at])
  @losses[at] = places[at].loss(stocks[at])
}

fn Place.gain(self, stock: Int) -> Integer? { @saving_above(stock) }
fn Place.loss(self, stock: Int) -> Integer? { @saving_above(stock - 1) }

// Returns what's saved by one bike more than `stock`, or none if the place can't hold both stocks.
fn Place.saving_above(self, stock: Int) -> Integer? {
  claim @is_saving_above(result, stock)

  if stock < @minimum() { return none }
  match self {
    :depot => Integer.from_int(0)
    :station(costs, _) => if stock + 1 < costs.by_stock.size {
      costs.next_saving(stock)
    } else {
      none
    }
  }
}
