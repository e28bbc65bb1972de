// Chooses the bikes to carry between places, given what each stock would cost at each of them.
import big { Integer }
import ./division { Costs }

// The depot takes any number of bikes, and costs nothing whatever it holds.
pub type Place = depot | station(Costs)

// Carries the bikes one by one, each from where it's missed least to where it saves the most, until
// the moves run out or the next would save no more than `worth`. A tie favors the earlier place,
// which is the first to get a bike and the last to lose one. Returns each place's stock afterward.
pub fn rebalance(places: [Place], now: [Int], most_moves: Int?, worth: Integer) -> List<Int> {
  var stocks = copy now, moves = 0

  // What one more bike would save at each place, and what its last bike does.
  var gains = List.filled_by(places.size, at => places[at].saving_above(now[at]))
  var losses = List.filled_by(places.size, at => places[at].saving_above(now[at] - 1))
  while moves != most_moves {
    (to, gain) = first_largest(gains) else break
    (from, loss) = last_smallest(losses) else break
    if gain.sub(loss).compare(worth) <= 0 { break }

    stocks[from] -= 1
    stocks[to] += 1
    moves += 1
    for at in [from, to] {
      gains[at] = places[at].saving_above(stocks[at])
      losses[at] = places[at].saving_above(stocks[at] - 1)
    }
  }

  stocks
}

// Returns what's saved by one bike more than `stock`, or none if the place can't hold both stocks.
fn Place.saving_above(self, stock: Int) -> Integer? {
  if stock < 0 { return none }
  match self {
    :depot => Integer.from_int(0)
    :station(costs) => if stock + 1 < costs.by_stock.size { costs.next_saving(stock) } else { none }
  }
}

fn first_largest(savings: [Integer?]) -> (Size, read Integer)? {
  var best: (Size, read Integer)? = none
  for at, entry in savings {
    saving = entry else continue
    if best is some((_, largest)) and saving.compare(largest) <= 0 { continue }
    best = (at, saving)
  }

  best
}

fn last_smallest(savings: [Integer?]) -> (Size, read Integer)? {
  var best: (Size, read Integer)? = none
  for at, entry in savings {
    saving = entry else continue
    if best is some((_, smallest)) and saving.compare(smallest) > 0 { continue }
    best = (at, saving)
  }

  best
}
