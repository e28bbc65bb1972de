// Tonight's work: the best morning that the crew can reach from where the bikes are now.
import ./chances { Chance, certain }
import ./curve { Curve }
import ./division { Costs }
import ./moves { Place }
import ./plan { Plan }

// `counts` has the bikes at each station now, and the rest of the fleet is in the depot. `worth` is
// the riders that a move has to save.
pub data Night { counts: List<Int>, most_moves: Size? = none, worth: Chance = 0 }

// `stocks` and `depot` are the morning's, once the work is done.
pub type Work {
  pub readonly plan: read Plan,
  pub readonly night: Night,
  pub readonly stocks: List<Int>,
  pub readonly depot: Int,
}

pub fn Work.new(plan: Plan, take night: Night) -> Work {
  require not plan.curves.is_empty()

  // Ties favor the earlier place, so with the depot first, they leave the fewest bikes at stations.
  places = [Place.depot] + plan.curves.map(each => Place.station(scaled_costs(each)))
  now = [plan.fleet - night.counts.sum()] + night.counts
  worth = plan.curves[0].mornings.mul_int(night.worth.units)
  morning = moves.rebalance(places, now, night.most_moves, worth)
  Work { plan, night, stocks: morning[1..], depot: morning[0] }
}

// Counts riders in the units of a chance, so that they can be compared exactly with a move's worth.
fn scaled_costs(curve: Curve) -> Costs {
  Costs { by_stock: curve.points.map(point => point.total().mul_int(certain)) }
}
