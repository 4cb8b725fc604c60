// Sets each timber's forces against its capacities, and says what may cross.

import ./crowd { Stretch }
import ./demand { Demand, Timber }
import ./influence { Sense }

// The first of these that applies.
pub type Judgment =
  // There's no verdict, since the model left a timber without an answer. This is the first such.
  | unanswered(Gap)
  // There's no verdict, since a force was too large for a double. This is the first such timber.
  | overflow(Size)
  // Permanent force alone exceeds these capacities. They're in the timbers' order.
  | closed_under_own_weight(List<Overload>)
  // Permanent force and the worst crowd exceed these. A timber's tension is before its compression.
  | closed_under_crowd(List<Overload>)
  // The bridge bears its own weight and any crowd.
  | open

// A timber, and the first beam at which it has no answer.
pub data Gap { timber: Size, beam: Size }

// A force that exceeds a timber's capacity.
pub data Overload {
  timber: Size,
  sense: Sense,
  // Tension is positive.
  force: F64,
  // Where the crowd stands. It's empty if the bridge is closed under its own weight.
  stretches: List<Stretch>,
}

pub fn decide(timbers: [Timber]) -> Judgment {
  by_own_weight = overloads(timbers, :own_weight)
  if not by_own_weight.is_empty() { return :closed_under_own_weight(by_own_weight) }

  by_crowd = overloads(timbers, :with_crowd)
  if not by_crowd.is_empty() { return :closed_under_crowd(by_crowd) }

  :open
}

type Loading = own_weight | with_crowd

fn overloads(timbers: [Timber], loading: Loading) -> List<Overload> {
  var found = List<Overload>()
  for index, timber in timbers {
    if overload(timber.tension, index, loading) is some(excess) { found.push(excess) }
    if overload(timber.compression, index, loading) is some(excess) { found.push(excess) }
  }

  found
}

fn overload(demand: Demand, timber: Size, loading: Loading) -> Overload? {
  Demand { sense, capacity, standing, .. } = demand
  force = if loading is :own_weight { standing.from_permanent } else { standing.force }
  if sense.measure(force) <= capacity { return none }

  stretches = if loading is :own_weight { [] } else { standing.stretches }
  Overload { timber, sense, force, stretches }
}
