// What both planners choose by: the cost of each stock, and the saving from one more bike.
import big { Integer }
import ./curve { Curve }

// A station's disappointments for each starting stock, from empty to full.
pub data Costs { by_stock: List<Integer> } where by_stock.size > 0

// Each disappointed rider costs `per_rider`.
pub fn Costs.of(curve: Curve, per_rider: Int = 1) -> Costs {
  by_stock = curve.points.map(point => {
    // Even multiplying by 1 would copy the number.
    if per_rider == 1 { point.total() } else { point.total().mul_int(per_rider) }
  })

  Costs { by_stock }
}

pub spec fn Costs.at(self, stock: Int) -> Int {
  if 0 <= stock < @by_stock.size { @by_stock[stock].value() } else { 0 }
}

// No bike saves more than the one before it did.
pub spec fn Costs.is_convex(self) -> Bool {
  every stock in 1..@by_stock.size - 1 {
    @at(stock) - @at(stock + 1) <= @at(stock - 1) - @at(stock)
  }
}

pub spec fn Costs.saving(self, stock: Int) -> Int {
  if stock + 1 < @by_stock.size { @at(stock) - @at(stock + 1) } else { 0 }
}

// Returns what one more bike would save, which is nothing at a station that has no dock for it.
pub fn Costs.next_saving(self, stock: Int) -> Integer {
  require 0 <= stock < @by_stock.size
  claim result.value() == @saving(stock)

  if stock + 1 == @by_stock.size { return Integer.from_int(0) }
  @by_stock[stock].sub(@by_stock[stock + 1])
}

// Either way, a tie favors the earlier item, as the first to get a bike or the last to lose one.
pub type Choice = first_largest | last_smallest

// Returns the chosen item's position and saving, or none if no item has a saving. The planners call
// this for every bike, so it's made for each type of item, and tests only those that are optional.
pub inline fn choose<T>(
  choice: Choice,
  items: [T],
  saving_of: pure fn(T) -> read Integer?,
) -> (Size, read Integer)? {
  claim if result is some((at, found)) {
    at < items.size
      and saving_of(items[at]) is some(chosen)
      and chosen.value() == found.value()
      and every item in items {
        if saving_of(item) is some(saving) {
          match choice {
            :first_largest => saving.value() <= found.value()
            :last_smallest => saving.value() >= found.value()
          }
        }
      }
  } else {
    every item in items { saving_of(item) is none }
  }

  first = try items.find_where(item => saving_of(item) is not none)
  var best: (Size, read Integer) = (first, try saving_of(items[first]))
  for at, item in items {
    if saving_of(item) is some(saving) and choice.prefers(saving, best.1) { best = (at, saving) }
  }

  best
}

fn Choice.prefers(self, later: Integer, earlier: Integer) -> Bool {
  match self {
    :first_largest => later.compare(earlier) > 0
    :last_smallest => later.compare(earlier) <= 0
  }
}
