// Tonight's work: the best morning that the crew can reach from where the bikes are now.
part proofs/work

import big { Integer }
import ./chances { Chance, certain }
import ./costs { Costs }
import ./curve { morning_count }
import ./moves { Place }
import ./plan { City, Plan, disappointed, savings_diminish }
import ./station { Station }

// `counts` has the bikes at each station now, and the rest of the fleet is in the depot. `worth` is
// the riders that a move has to save, and `at_least` is the bikes to leave at every station.
pub data Night {
  counts: List<Int>,
  most_moves: Size? = none,
  worth: Chance = 0,
  at_least: Size = 0,
}

// A station with too few docks can only be left full.
fn Night.minimum(self, station: Station) -> Size { min(@at_least, station.docks) }

pub fn Night.is_too_small(self, station: Station) -> Bool { @minimum(station) < @at_least }

pub spec fn Night.leaves_enough(self, city: City, stocks: [Int]) -> Bool {
  stocks.size == city.stations.size
    and every i, station in city.stations { stocks[i] >= @at_least or stocks[i] == station.docks }
}

pub spec fn Night.collected(self, stocks: [Int]) -> Int {
  range_list(0, min(@counts.size, stocks.size)).sum(i => max(@counts[i] - stocks[i], 0))
}

pub spec fn Night.dropped(self, stocks: [Int]) -> Int {
  range_list(0, min(@counts.size, stocks.size)).sum(i => max(stocks[i] - @counts[i], 0))
}

pub spec fn Night.moves_to(self, stocks: [Int]) -> Int { max(@collected(stocks), @dropped(stocks)) }

// The stocks fit their stations and leave enough at each, the fleet has enough bikes, and the crew
// has enough moves.
pub spec fn Night.can_reach(self, plan: Plan, stocks: [Int]) -> Bool {
  plan.city.can_hold(stocks)
    and @leaves_enough(plan.city, stocks)
    and stocks.sum() <= plan.fleet
    and if @most_moves is some(most) { @moves_to(stocks) <= most }
}

// The disappointments plus the worth of each move, added up over all mornings, in a chance's units.
spec fn Night.cost(self, city: City, stocks: [Int]) -> Int {
  mornings = if city.stations.size > 0 { morning_count(city.stations[0].periods) } else { 1 }
  city.disappointments(stocks) * certain + mornings * @worth.units * @moves_to(stocks)
}

// `stocks` and `depot` are the morning's, once the work is done.
pub type Work {
  pub readonly plan: read Plan,
  pub readonly night: Night,
  pub readonly stocks: List<Int>,
  pub readonly depot: Int,
}
  claim @plan.city.stations.size > 0 and @plan.city.can_hold(@night.counts)
  claim @night.counts.sum() <= @plan.fleet
  // The crew can do it within the allowed moves, and it leaves each station within its docks.
  claim @night.can_reach(@plan, @stocks)
  // Every station has at least the bikes that were asked for, or is full.
  claim @night.leaves_enough(@plan.city, @stocks)
  // The morning's stations and depot add up to the fleet.
  claim @stocks.sum() + @depot == @plan.fleet
  // No other work on the same terms does better, and any with fewer moves does worse.
  claim every other: List<Int> {
    if @night.can_reach(@plan, other) {
      @night.cost(@plan.city, @stocks) <= @night.cost(@plan.city, other)
        and if @night.moves_to(other) < @night.moves_to(@stocks) {
          @night.cost(@plan.city, @stocks) < @night.cost(@plan.city, other)
        }
    }
  }

// What there's too little of, to leave enough bikes at every station.
pub type Shortage = bikes(needed: Int) | moves(needed: Int, allowed: Int)

pub fn Work.new(plan: Plan, take night: Night) -> Work {
  require not plan.curves.is_empty()
  proved require plan.city.can_hold(night.counts), night.counts.sum() <= plan.fleet
  claim if succeeds { result.plan == plan and result.night == old night }

  // It's refused only if no work could leave enough bikes at every station.
  claim if fails {
    every other: List<Int> { not (old night).can_reach(plan, other) }
  }

  minimums = plan.city.stations.map(station => night.minimum(station))
  lacking = List.filled_by(minimums.size, at => max(minimums[at] - night.counts[at], 0)).sum()
  proof minimums_are_needed(plan, night, minimums, lacking)
  if minimums.sum() > plan.fleet { fail Shortage.bikes(minimums.sum()) }
  if night.most_moves is some(most) and lacking > most { fail Shortage.moves(lacking, most) }

  // Ties favor the earlier place, so with the depot first, they leave the fewest bikes at stations.
  // Riders are counted in the units of a chance, to be compared exactly with a move's worth.
  places = [Place.depot] + List.filled_by(
    minimums.size,
    at => Place.station(Costs.of(plan.curves[at], per_rider: certain), minimums[at]),
  )
  now = [plan.fleet - night.counts.sum()] + night.counts
  worth = plan.curves[0].mornings.mul_int(night.worth.units)
  proof places_are_convex(places, plan.city)
  proof needs_agree(places, now, minimums, night.counts, minimums.size)
  morning = moves.rebalance(places, now, night.most_moves, worth)
  proof best_for_places_is_best(places, plan, night, now, worth, morning)
  Work { plan, night, stocks: morning[1..], depot: morning[0] }
}

// With no limit, and moves that cost nothing, the work is as good as the recommended division, if
// that leaves enough bikes at every station.
pub proof fn free_moves_match_the_division(work: Work) {
  require work.night.most_moves is none, work.night.worth == 0
  require work.night.at_least == 0 or work.night.leaves_enough(work.plan.city, work.plan.stocks)

  spec city = work.plan.city
  claim city.disappointments(work.stocks) == city.disappointments(work.plan.stocks)
}

// Unless a station has to be brought up, the work never leaves riders worse off than if the crew
// had stayed at home.
pub proof fn work_does_no_harm(work: Work) {
  require work.night.at_least == 0 or work.night.leaves_enough(work.plan.city, work.night.counts)

  spec city = work.plan.city
  claim city.disappointments(work.stocks) <= city.disappointments(work.night.counts)
  claim if work.night.moves_to(work.stocks) > 0 {
    city.disappointments(work.stocks) < city.disappointments(work.night.counts)
  }

  prove work.night.moves_to(work.night.counts) == 0
}

// An early rider finds a bike wherever there's a dock for one, and the crew never takes a station
// below what was asked for, however few docks it has.
pub proof fn no_station_is_stripped(work: Work) {
  claim every i, station in work.plan.city.stations {
    if work.night.at_least > 0 and station.docks > 0 { work.stocks[i] > 0 }
  }

  claim every i, now in work.night.counts {
    if work.stocks[i] < now { work.stocks[i] >= work.night.at_least }
  }
}

// The depot never has to give more bikes than it holds, once those that were collected are used.
pub proof fn depot_has_enough(work: Work) {
  spec in_depot = work.plan.fleet - work.night.counts.sum()
  claim in_depot + work.night.collected(work.stocks) - work.night.dropped(work.stocks) == work.depot
  claim work.depot >= 0
}
