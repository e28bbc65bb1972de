// A station, its morning, and what one rider does to its stock of bikes.

// A curve has a point for each stock, so a mistyped count could otherwise fill the memory.
pub const max_docks = 1000

pub type Docks = Int where 0 <= it <= max_docks

// The chances in one short period, as whole numbers. They say in how many of the period's equally
// likely outcomes there's one rental, one return, or nothing. So 3, 1 and 6 mean 30%, 10% and 60%.
pub data Period { rentals: Weight, returns: Weight, quiet: Weight }
  where rentals + returns + quiet > 0

pub type Weight = Int where 0 <= it <= 1_000_000_000_000_000_000

pub fn Period.outcomes(self) -> Int { @rentals + @returns + @quiet }

// `docks` counts only those that work, and `periods` is in the order of the morning.
pub data Station { name: Text, docks: Docks, periods: List<Period> }

pub type Rider = renting | returning

// Returns the stock once the rider has been served, or none if the rider is turned away.
pub fn serve(rider: Rider, stock: Docks, docks: Docks) -> Docks? {
  require stock <= docks

  // A station never holds fewer than zero bikes or more than its working docks.
  claim if result is some(after) { 0 <= after <= docks }

  // Only an empty station turns a rental away, and only a full one a return.
  claim (result is none) == (stock == if rider is :renting { 0 } else { docks })

  match rider {
    :renting => if stock > 0 { stock - 1 } else { none }
    :returning => if stock < docks { stock + 1 } else { none }
  }
}

test "a rental takes one bike, and a return leaves one" {
  expect serve(:renting, stock: 1, docks: 2) == 0
  expect serve(:returning, stock: 1, docks: 2) == 2
}

test "a station with no working docks turns everyone away" {
  expect serve(each(Rider.all), stock: 0, docks: 0) is none
}
