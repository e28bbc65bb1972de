// Why the stations' curves are convex and can be compared, which is what `division.divide` needs.
part of plan

spec fn are_costs_of(costs: Costs, station: Station) -> Bool {
  costs.by_stock.size == station.docks + 1 and every stock in 0..=station.docks {
    costs.at(stock) == disappointed(station.periods, station.docks, stock)
  }
}

// What's saved by starting with one bike more than `stock`.
pub spec fn saving(periods: [Period], docks: Int, stock: Int) -> Int {
  disappointed(periods, docks, stock) - disappointed(periods, docks, stock + 1)
}

// Two mornings that start one bike apart stay so, until a rider is turned away from just one of
// them. From then on they're the same. So a saving is a weighted mean of later ones, with one rider
// saved below the empty end, and one lost above the full end.
proof fn saving_is_a_mean(periods: [Period], docks: Int, stock: Int) {
  require periods.size > 0, 0 <= stock < docks

  spec later = periods[1..]
  spec below = if stock == 0 { morning_count(later) } else { saving(later, docks, stock - 1) }
  spec above = if stock + 1 == docks {
    -morning_count(later)
  } else {
    saving(later, docks, stock + 1)
  }

  claim saving(periods, docks, stock)
    == periods[0].rentals * below
      + periods[0].returns * above
      + periods[0].quiet * saving(later, docks, stock)
}

// One bike saves or loses at most one rider in each morning.
proof fn saving_is_bounded(periods: [Period], docks: Int, stock: Int) {
  require 0 <= stock < docks
  claim -morning_count(periods) <= saving(periods, docks, stock) <= morning_count(periods)

  if periods.size > 0 {
    saving_is_a_mean(periods, docks, stock)
    saving_is_bounded(periods[1..], docks, stock)
    if stock > 0 { saving_is_bounded(periods[1..], docks, stock - 1) }
    if stock + 1 < docks { saving_is_bounded(periods[1..], docks, stock + 1) }
  }
}

pub proof fn savings_diminish(periods: [Period], docks: Int, stock: Int) {
  require 0 < stock < docks
  claim saving(periods, docks, stock) <= saving(periods, docks, stock - 1)

  if periods.size > 0 {
    later = periods[1..]
    saving_is_a_mean(periods, docks, stock)
    saving_is_a_mean(periods, docks, stock - 1)
    savings_diminish(later, docks, stock)
    if stock > 1 {
      savings_diminish(later, docks, stock - 1)
    } else {
      saving_is_bounded(later, docks, 0)
    }

    if stock + 1 < docks {
      savings_diminish(later, docks, stock + 1)
    } else {
      saving_is_bounded(later, docks, stock)
    }
  }
}

proof fn costs_are_convex(costs: Costs, station: Station) {
  require are_costs_of(costs, station)
  claim costs.is_convex()

  prove every stock in 1..station.docks {
    costs.at(stock) - costs.at(stock + 1) <= costs.at(stock - 1) - costs.at(stock)
  } by {
    savings_diminish(station.periods, station.docks, stock)
  }
}

proof fn same_outcomes_make_same_mornings(ours: [Period], theirs: [Period]) {
  require have_same_outcomes(ours, theirs)
  claim morning_count(ours) == morning_count(theirs)

  if ours.size > 0 { same_outcomes_make_same_mornings(ours[1..], theirs[1..]) }
}

proof fn stations_share_their_mornings(city: City) {
  claim every station in city.stations {
    morning_count(station.periods) == morning_count(city.stations[0].periods)
  } by {
    same_outcomes_make_same_mornings(station.periods, city.stations[0].periods)
  }
}

proof fn costs_stand_for_city(costs: [Costs], city: City) {
  require costs.size == city.stations.size
  require every i, station in city.stations { are_costs_of(costs[i], station) }
  claim every i in 0..costs.size { costs[i].is_convex() } by {
    costs_are_convex(costs[i], city.stations[i])
  }

  claim every stocks: List<Int> {
    city.can_hold(stocks) == division.fits_stations(costs, stocks)
  }

  claim every stocks: List<Int> {
    if city.can_hold(stocks) {
      division.division_cost(costs, stocks) == city.disappointments(stocks)
    }
  }
}
