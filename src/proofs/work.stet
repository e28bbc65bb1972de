// Why the best stocks for the depot and the stations, as places, are the best work for the city.
part of work

spec fn stands_for(place: Place, station: Station) -> Bool {
  place is :station(costs, _)
    and costs.by_stock.size == station.docks + 1
    and every stock in 0..=station.docks {
      costs.at(stock) == disappointed(station.periods, station.docks, stock) * certain
    }
}

spec fn are_places_of(places: [Place], city: City) -> Bool {
  places.size == city.stations.size + 1
    and places[0] is :depot
    and every i, station in city.stations { stands_for(places[i + 1], station) }
}

spec fn have_minimums_of(places: [Place], city: City, night: Night) -> Bool {
  places.size == city.stations.size + 1 and every i, station in city.stations {
    places[i + 1].minimum() == min(night.at_least, station.docks)
  }
}

// Any morning that leaves enough needs the minimums' bikes, and a drop for each one that's lacking.
proof fn minimums_are_needed(plan: Plan, night: Night, minimums: [Size], lacking: Int) {
  require plan.city.can_hold(night.counts), minimums.size == plan.city.stations.size
  require every i, station in plan.city.stations {
    minimums[i] == min(night.at_least, station.docks)
  }

  require lacking == range_list(0, minimums.size).sum(i => max(minimums[i] - night.counts[i], 0))
  claim every other: List<Int> {
    if night.can_reach(plan, other) {
      minimums.sum() <= other.sum() and lacking <= night.dropped(other)
    }
  }
}

// The depot has no minimum, so the places need what the first `count` stations do.
proof fn needs_agree(places: [Place], now: [Int], minimums: [Size], counts: [Int], count: Int) {
  require places.size == minimums.size + 1, now.size == places.size, now[1..] == counts
  require places[0] is :depot, now[0] >= 0, 0 <= count <= minimums.size
  require every i in 0..minimums.size { places[i + 1].minimum() == minimums[i] }
  claim range_list(0, count + 1).sum(i => places[i].minimum()) == minimums[..count].sum()
  claim range_list(0, count + 1).sum(i => max(places[i].minimum() - now[i], 0))
    == range_list(0, count).sum(i => max(minimums[i] - counts[i], 0))

  if count > 0 { needs_agree(places, now, minimums, counts, count - 1) }
}

proof fn place_is_convex(place: Place, station: Station) {
  require stands_for(place, station)
  claim place.is_convex()

  prove every stock in 1..station.docks {
    place.cost(stock) - place.cost(stock + 1) <= place.cost(stock - 1) - place.cost(stock)
  } by {
    savings_diminish(station.periods, station.docks, stock)
  }
}

proof fn places_are_convex(places: [Place], city: City) {
  require are_places_of(places, city)
  claim every i in 0..places.size { places[i].is_convex() } by {
    if i > 0 { place_is_convex(places[i], city.stations[i - 1]) }
  }
}

// The sums over the depot and the first `count` stations, in the city's terms.
proof fn sums_agree(
  places: [Place],
  city: City,
  night: Night,
  now: [Int],
  held: [Int],
  count: Int,
) {
  require are_places_of(places, city),
    moves.fits_places(places, held),
    0 <= count <= city.stations.size
  require now.size == places.size, now[1..] == night.counts

  spec stocks = held[1..]
  claim range_list(0, count + 1).sum(i => places[i].cost(held[i]))
    == range_list(0, count)
        .sum(i => disappointed(city.stations[i].periods, city.stations[i].docks, stocks[i]))
      * certain
  claim range_list(0, count + 1).sum(i => max(now[i] - held[i], 0))
    == max(now[0] - held[0], 0) + range_list(0, count).sum(i => max(night.counts[i] - stocks[i], 0))

  if count > 0 { sums_agree(places, city, night, now, held, count - 1) }
}

proof fn bikes_are_kept(night: Night, stocks: [Int]) {
  require stocks.size == night.counts.size
  claim night.counts.sum() + night.dropped(stocks) - night.collected(stocks) == stocks.sum()
}

// `now` and `held` have the depot's bikes, and then the stations'.
proof fn places_stand_for_city(places: [Place], city: City, night: Night, now: [Int], held: [Int]) {
  require are_places_of(places, city),
    have_minimums_of(places, city, night),
    held.size == places.size
  require now.size == places.size, now[1..] == night.counts, held.sum() == now.sum()
  claim held.sum() == held[0] + held[1..].sum()
  claim moves.fits_places(places, held)
    == (held[0] >= 0 and city.can_hold(held[1..]) and night.leaves_enough(city, held[1..]))
  claim if moves.fits_places(places, held) {
    moves.cost_at_places(places, held) == city.disappointments(held[1..]) * certain
      and moves.taken(now, held) == night.moves_to(held[1..])
  }

  bikes_are_kept(night, held[1..])
  if moves.fits_places(places, held) {
    sums_agree(places, city, night, now, held, city.stations.size)
  }
}

proof fn best_for_places_is_best(
  places: [Place],
  plan: Plan,
  night: Night,
  now: [Int],
  worth: Integer,
  morning: [Int],
) {
  require are_places_of(places, plan.city), plan.city.stations.size > 0
  require have_minimums_of(places, plan.city, night)
  require now.size == places.size, now[1..] == night.counts, now.sum() == plan.fleet
  require places.size <= 1 << 48  // So a stock for each place fits in a list.
  require worth.value() == morning_count(plan.city.stations[0].periods) * night.worth.units
  require moves.is_reachable(places, now, night.most_moves, morning)
  require every other: List<Int> {
    if moves.is_reachable(places, now, night.most_moves, other) {
      moves.is_as_good_a_morning(places, now, worth.value(), morning, other)
    }
  }

  spec stocks = morning[1..]
  claim night.can_reach(plan, stocks) and stocks.sum() + morning[0] == plan.fleet
  claim every other: List<Int> {
    if night.can_reach(plan, other) {
      night.cost(plan.city, stocks) <= night.cost(plan.city, other)
        and if night.moves_to(other) < night.moves_to(stocks) {
          night.cost(plan.city, stocks) < night.cost(plan.city, other)
        }
    }
  } by {
    if night.can_reach(plan, other) {
      spec held = [plan.fleet - other.sum()] + other
      prove held[1..] == other
      prove 0 <= other.sum()
      places_stand_for_city(places, plan.city, night, now, held)
      prove moves.is_reachable(places, now, night.most_moves, held)
      prove moves.is_as_good_a_morning(places, now, worth.value(), morning, held)
    }
  }

  places_stand_for_city(places, plan.city, night, now, morning)
}
