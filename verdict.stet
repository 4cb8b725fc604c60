// Sets each timber's forces against its capacities, and says what may cross.

part promises/verdict, proofs/verdict

import ./crossing
import ./crowd { Stretch }
import ./demand { Side, Timber }
import ./envelope { Extreme }
import ./influence { Sense }
import ./posting { Posting }
import ./reserve { Allowance, Limit }
import ./traffic { Candidate }

// The first of these that applies.
pub type Judgment =
  // There's no verdict, since the model left a timber without an answer. This is the first such.
  | unanswered(Gap)
  // There's no verdict, since a force was too large for a double. This is the first such timber.
  | overflow(Size)
  // Permanent force alone exceeds these capacities. They're in the timbers' order.
  | closed_under_own_weight(List<Overload>)
  // Permanent force and the worst crowd exceed these. A timber's tension is before its compression.
  | closed_under_crowd(List<Overload>)
  // The bridge bears its own weight and any crowd. There's a verdict for each vehicle, in order.
  | open(List<Verdict>)

// A timber, and the first beam at which it has no answer.
pub data Gap { timber: Size, beam: Size }

// A force that exceeds a timber's capacity.
pub data Overload {
  timber: Size,
  sense: Sense,
  // Tension is positive.
  force: F64,
  // Where the crowd stands. It's empty if the bridge is closed under its own weight.
  stretches: List<Stretch>,
}

// Whether one vehicle may cross, with no other on the bridge.
pub data Verdict {
  // Whether its factor is at least 1, or nothing limits it.
  may_cross: Bool,
  // None if nothing limits it.
  governing: Governing?,
  // Each timber's own least factor, or none if that timber sets no limit.
  timbers: List<Limit?>,
}

// The timber that gives a vehicle its least factor. A tie goes to the earlier one, then to tension.
pub data Governing {
  timber: Size,
  sense: Sense,
  factor: F64,
  // The factor times the vehicle's total axle weight, rounded down to a whole number. Fixed axles
  // count as given, and just the others are multiplied. If that would overload a timber, it's the
  // greatest lower weight that doesn't, or 0 if there's none.
  posted_weight: F64,
  // The timber's force under the vehicle as it was given, and where the axles and the crowd stand.
  // Its parts include the extra force and the impact, and it always has a placement.
  extreme: Extreme,
  // The least whole weight that's safe, for a rig that's posted above 0 but would overload a timber
  // with only its fixed axles' weight. It's never above the posted weight. No other vehicle has
  // one.
  least_weight: F64?,
}

pub fn decide(timbers: [Timber], candidates: [Candidate]) -> Judgment {
  proved require every timber in timbers {
    every candidate in candidates { timber.carries(candidate) }
  }

  claim result.is_decided_from(timbers, candidates)

  by_own_weight = overloads(timbers, :own_weight)
  if not by_own_weight.is_empty() { return :closed_under_own_weight(by_own_weight) }

  by_crowd = overloads(timbers, :with_crowd)
  if not by_crowd.is_empty() { return :closed_under_crowd(by_crowd) }

  prove every side: Side {
    every candidate in candidates {
      if 0 <= side.timber < timbers.size and side.gives(timbers[side.timber]) {
        side.is_allowance(timbers[side.timber].allowance(candidate.index), candidate)
      }
    }
  } by {
    demand.has_allowance(side, timbers[side.timber], candidate)
  }

  :open(candidates.map(candidate => verdict_on(candidate, timbers)))
}

type Loading = own_weight | with_crowd

fn overloads(timbers: [Timber], loading: Loading) -> List<Overload> {
  claim every each in result {
    each.timber < timbers.size
      and (identical(overload(timbers[each.timber], :tension, each.timber, loading), each)
        or identical(overload(timbers[each.timber], :compression, each.timber, loading), each))
  }

  claim every index, timber in timbers {
    if overload(timber, :tension, index, loading) is some(excess) {
      any each in result { identical(each, excess) }
    }
  }

  claim every index, timber in timbers {
    if overload(timber, :compression, index, loading) is some(excess) {
      any each in result { identical(each, excess) }
    }
  }

  var listed = List<Overload>()
  for index, timber in timbers {
    if overload(timber, :tension, index, loading) is some(excess) { listed.push(excess) }
    if overload(timber, :compression, index, loading) is some(excess) { listed.push(excess) }
  }

  listed
}

fn overload(timber: Timber, sense: Sense, index: Size, loading: Loading) -> Overload? {
  standing = timber.demand(sense).standing
  force = if loading is :own_weight { standing.from_permanent } else { standing.force }
  if timber.bears(sense, force) { return none }

  stretches = if loading is :own_weight { [] } else { standing.stretches }
  Overload { timber: index, sense, force, stretches }
}

fn verdict_on(candidate: Candidate, timbers: [Timber]) -> Verdict {
  proved require every timber in timbers { timber.carries(candidate) }
  claim result.follows_from_limits(timbers.size) and result.posts_rightly(candidate)
  claim result.posts_fully(candidate, timbers)
  claim every side: Side {
    if 0 <= side.timber < timbers.size and side.gives(timbers[side.timber]) {
      result.limits_rightly_for(side, candidate, timbers[side.timber].allowance(candidate.index))
    }
  }

  claim every side: Side {
    if 0 <= side.timber < timbers.size and side.gives(timbers[side.timber]) {
      result.posts_safely_for(side, candidate, timbers[side.timber].allowance(candidate.index))
    }
  }

  limits = timbers.map(timber => limit_of(timber, candidate.index))
  prove every side: Side {
    if 0 <= side.timber < timbers.size
        and side.gives(timbers[side.timber])
        and side.reserve().is_finite() {
      side.allows(limits[side.timber], candidate, timbers[side.timber].allowance(candidate.index))
    }
  } by {
    demand.limit_is_allowed(side, timbers[side.timber], candidate)
  }

  (timber, Limit { factor, sense }) = least(limits)
    else return Verdict { may_cross: true, governing: none, timbers: limits }

  prove every side: Side {
    if side.timber == timber
        and side.sense == sense
        and side.gives(timbers[timber])
        and side.reserve().is_finite() {
      timbers[timber].demand(sense).passes[candidate.index].placement is some(placed)
        and identical(
          factor,
          side.factor_for(
            side.size_at(placed.axles, candidate),
            timbers[timber].allowance(candidate.index),
          ),
        )
    }
  } by {
    demand.limit_is_true(side, timbers[timber], candidate)
  }

  Posting { posted_weight, least_weight } = posting.find(candidate, factor, timbers)
  governing = Governing {
    timber,
    sense,
    factor,
    posted_weight,
    extreme: timbers[timber].demand(sense).extreme(candidate.index),
    least_weight,
  }

  Verdict { may_cross: factor >= 1.0, governing, timbers: limits }
}

// Returns the lesser of a timber's two factors, with a tie going to tension.
fn limit_of(timber: Timber, vehicle: Size) -> Limit? {
  proved require vehicle < timber.tension.passes.size and vehicle < timber.compression.passes.size
  spec tension = timber.limit(:tension, vehicle)
  spec compression = timber.limit(:compression, vehicle)
  claim identical(result, tension) or identical(result, compression)
  claim if tension is some(limit) { result is some(lesser) and lesser.factor <= limit.factor }
  claim if compression is some(limit) { result is some(lesser) and lesser.factor <= limit.factor }

  (_, lesser) = try least([timber.limit(:tension, vehicle), timber.limit(:compression, vehicle)])
  lesser
}

// Returns the first of the least limits, and its index.
fn least(limits: [Limit?]) -> (Size, Limit)? {
  proved require every limit in limits {
    if limit is some(each) { each.factor.is_finite() }
  }

  claim if result is some((index, lowest)) {
    is_first_least(limits, index, lowest)
  } else {
    every limit in limits { limit is none }
  }

  var so_far: (Size, Limit)? = none
  for index, limit in limits {
    next = limit else continue
    if so_far is some((_, lowest)) and lowest.factor <= next.factor { continue }
    so_far = (index, next)
  }

  so_far
}
