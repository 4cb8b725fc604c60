// Ties the timbers that the code works out to the sides that promises/verdict.stet speaks of.

part of verdict

// Whether a timber's demands were worked out from this side's numbers.
pub spec fn Side.gives(self, timber: Timber, candidates: [Candidate]) -> Bool {
  found = timber.demand(@sense)
  @is_of(timber)
    and identical(found.capacity, @capacity)
    and found.stands_truly(@line, @permanent, @patches)
    and every candidate in candidates {
      found.passes.get(candidate.index) is some(pass)
        and pass.is_worst(@sense, @line, candidate.vehicle, candidate.index, candidate.impact)
    }
    and identical(timber.standing_allowance().standing, @standing_allowance())
    and timber.has_passes(candidates.size)
    and every candidate in candidates {
      candidate.index < candidates.size
        and @is_allowance(timber.allowance(candidate.index), candidate)
    }
}

// The same for one vehicle, on a bridge that's open.
spec fn Side.is_passed_by(self, timber: Timber, candidate: Candidate) -> Bool {
  found = timber.demand(@sense)
  found.sense == @sense
    and identical(found.capacity, @capacity)
    and found.stands_truly(@line, @permanent, @patches)
    and identical(timber.standing_allowance().standing, @standing_allowance())
    and @bears(@with_crowd())
    and candidate.index < min(timber.tension.passes.size, timber.compression.passes.size)
    and found.passes[candidate.index].is_worst(
      @sense, @line, candidate.vehicle, candidate.index, candidate.impact,
    )
}

// Whether a timber has this side's line and reserve.
spec fn Side.is_of(self, timber: Timber) -> Bool {
  found = timber.demand(@sense)
  identical(timber.line, @line)
    and found.sense == @sense
    and identical(found.reserve(timber.standing_allowance()).size(), @reserve())
}

// Whether the rig fits a timber, with its allowance.
spec fn fits_timber(rig: Rig, candidate: Candidate, timber: Timber, factor: F64) -> Bool {
  candidate.index < min(timber.tension.passes.size, timber.compression.passes.size)
    and rig.fits_timber(
      candidate.impact,
      timber,
      timber.allowance(candidate.index).scaled(min(factor, 1.0)),
      factor,
    )
}

spec fn fits_timbers(rig: Rig, candidate: Candidate, timbers: [Timber], factor: F64) -> Bool {
  every timber in timbers { fits_timber(rig, candidate, timber, factor) }
}

// Whether a rig that fits every timber gets the weight that its factor gives, and no least weight.
pub spec fn Verdict.posts_fully(self, candidate: Candidate, timbers: [Timber]) -> Bool {
  if @governing is some(found) and candidate.rig is some(rig) {
    if found.factor >= 0.0 and fits_timbers(rig, candidate, timbers, found.factor) {
      is_weight_of(found.posted_weight, rig, found.factor) and found.least_weight is none
    }
  }
}

// A timber that was truly worked out has the allowances that README.md states.
pub proof fn is_given(
  side: Side,
  timber: Timber,
  loads: Loads,
  impacts: [F64],
  capacity: Capacity,
  candidates: [Candidate],
) {
  require timber.is_true(side.line, loads, impacts, capacity)
    and impacts.size == loads.vehicles.size
  require identical(side.permanent, loads.permanent) and identical(side.patches, loads.patches)
  require identical(
    side.capacity,
    if side.sense is :tension { capacity.tension } else { capacity.compression },
  )
  require candidates.size == impacts.size and every index, candidate in candidates {
    candidate.index == index
      and identical(candidate.vehicle, loads.vehicles[index])
      and identical(candidate.impact, impacts[index])
  }

  claim side.gives(timber, candidates)

  prove every candidate in candidates {
    side.is_allowance(timber.allowance(candidate.index), candidate)
  } by {
    has_allowance(side, timber, candidate)
  }
}

// Whether each rig that has room on both sides of a timber fits that timber.
pub spec fn is_room_a_fit(
  tension: Side,
  compression: Side,
  timber: Timber,
  candidates: [Candidate],
) -> Bool {
  every candidate in candidates {
    every rig: Rig {
      every factor: F64 {
        if tension.has_room_for(candidate, rig, factor)
            and compression.has_room_for(candidate, rig, factor) {
          fits_timber(rig, candidate, timber, factor)
        }
      }
    }
  }
}

pub proof fn room_is_a_fit(
  tension: Side,
  compression: Side,
  timber: Timber,
  candidates: [Candidate],
) {
  require tension.sense is :tension and tension.gives(timber, candidates)
  require compression.sense is :compression and compression.gives(timber, candidates)
  claim is_room_a_fit(tension, compression, timber, candidates)
}

proof fn has_allowance(side: Side, timber: Timber, candidate: Candidate) {
  require candidate.index < timber.tension.passes.size
    and candidate.index < timber.compression.passes.size
  require identical(timber.standing_allowance().standing, side.standing_allowance())

  (high, low) = (timber.tension.passes[candidate.index], timber.compression.passes[candidate.index])

  require high.is_worst(:tension, side.line, candidate.vehicle, candidate.index, candidate.impact)
  require low.is_worst(
    :compression, side.line, candidate.vehicle, candidate.index, candidate.impact,
  )

  claim side.is_allowance(timber.allowance(candidate.index), candidate)

  largest = max(high.force.abs(), low.force.abs())
  prove demand.is_largest(largest, side.line, candidate.vehicle, candidate.impact)
}

// A timber's limit is the factor for the force from its reported axles.
proof fn limit_is_true(side: Side, timber: Timber, candidate: Candidate) {
  require side.is_passed_by(timber, candidate) and side.reserve().is_finite()

  (found, allowance) = (timber.demand(side.sense), timber.allowance(candidate.index))
  claim if timber.limit(side.sense, candidate.index) is some(limit) {
    found.passes[candidate.index].placement is some(placed)
      and identical(limit.factor, side.factor_for(side.size_at(placed.axles, candidate), allowance))
  }
}

proof fn limit_is_allowed(side: Side, timber: Timber, candidate: Candidate) {
  require side.is_passed_by(timber, candidate) and side.reserve().is_finite()

  (found, allowance) = (timber.demand(side.sense), timber.allowance(candidate.index))
  claim side.allows(timber.limit(side.sense, candidate.index), candidate, allowance)

  worst = side.size_of(found.passes[candidate.index].force)
  prove identical(
    timber.limit(side.sense, candidate.index)?.factor else F64.infinity(),
    side.factor_for(worst, allowance),
  )
  prove every spots: List<Spot> {
    size = side.size_at(spots, candidate)
    if size <= worst {
      side.factor_for(worst, allowance) <= side.factor_for(size, allowance)
    }
  } by {
    factors_keep_order(side, side.size_at(spots, candidate), worst, allowance)
  }
}

proof fn factors_keep_order(side: Side, less: F64, more: F64, allowance: Allowance) {
  require side.reserve().is_finite() and more.is_finite()
  claim if less <= more {
    side.factor_for(more, allowance) <= side.factor_for(less, allowance)
  }

  quotients_keep_order(side.reserve(), less, more)
  prove if less <= more { less - side.reserve() <= more - side.reserve() }
}

proof fn quotients_keep_order(reserve: F64, less: F64, more: F64) {
  claim if reserve >= 0.0 and reserve.is_finite() and 0.0 < less <= more and more.is_finite() {
    0.0 <= reserve / more <= reserve / less
  }
}
