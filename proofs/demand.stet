// Ties the timbers that the code works out to the sides that promises/demand.stet speaks of.

part of demand

spec fn Demand.is_finite(self) -> Bool {
  @capacity.is_finite()
    and @standing.force.is_finite()
    and every pass in @passes { pass.force.is_finite() }
}

// Whether no position with an axle at a beam is worse than the pass, and its placement causes it.
spec fn Pass.is_worst(
  self,
  sense: Sense,
  line: Line,
  vehicle: Vehicle,
  index: Int,
  impact: F64,
) -> Bool {
  @force.is_finite()
    and every spots: List<Spot> {
      if crossing.is_layout_at_beam(spots, vehicle, line) {
        force = force_from(spots, vehicle, impact, line)
        if sense is :tension { force <= @force } else { force >= @force }
      }
    }
    and if @placement is some(placed) {
      placed.vehicle == index
        and crossing.is_layout_of(placed.axles, vehicle, placed.heading, line)
        and identical(@force, force_from(placed.axles, vehicle, impact, line))
    } else {
      @force == 0.0
    }
}

// Whether the standing force is the permanent force and the worst crowd's, and nothing else. The
// 0.0 stands for no vehicle, for the reason that `Side.with_crowd_for` gives.
spec fn Demand.stands_truly(self, line: Line, permanent: F64, patches: [Patch]) -> Bool {
  @standing.adds_up(permanent, @sense)
    and @standing.has_worst_crowd(line, patches, @sense)
    and identical(@standing.force, permanent + 0.0 + @standing.from_crowd)
}

// Whether the passes are those of the first `count` vehicles.
spec fn Demand.passes_truly(
  self,
  line: Line,
  vehicles: [Vehicle],
  impacts: [F64],
  count: Int,
) -> Bool {
  @passes.size == count
    and count <= vehicles.size
    and count <= impacts.size
    and every index, pass in @passes {
      pass.is_worst(@sense, line, vehicles[index], index, impacts[index])
    }
}

// Whether the timber's line, standing forces and capacity were worked out from this side's numbers.
pub spec fn Side.gives(self, timber: Timber) -> Bool {
  identical(timber.line, @line)
    and identical(timber.demand(@sense).capacity, @capacity)
    and timber.tension.stands_truly(@line, @permanent, @patches)
    and timber.compression.stands_truly(@line, @permanent, @patches)
}

// Whether the timber has the candidate's worst pass in each sense.
pub spec fn Timber.carries(self, candidate: Candidate) -> Bool {
  Candidate { index, vehicle, impact, .. } = candidate
  index < min(@tension.passes.size, @compression.passes.size)
    and @tension.passes[index].is_worst(:tension, @line, vehicle, index, impact)
    and @compression.passes[index].is_worst(:compression, @line, vehicle, index, impact)
}

// A timber that was truly worked out has the allowance that README.md states.
pub proof fn has_allowance(side: Side, timber: Timber, candidate: Candidate) {
  require side.gives(timber) and timber.carries(candidate)
  claim side.is_allowance(timber.allowance(candidate.index), candidate)

  (high, low) = (timber.tension.passes[candidate.index], timber.compression.passes[candidate.index])
  largest = max(high.force.abs(), low.force.abs())
  prove is_largest(largest, side.line, candidate.vehicle, candidate.impact)
}

proof fn impact_keeps_order(low: F64, high: F64, impact: F64) {
  require low <= high and low.is_finite() and high.is_finite()
  require impact >= 0.0 and impact.is_finite()
  claim low + low * impact <= high + high * impact

  prove low * impact <= high * impact
  prove low + low * impact <= high + low * impact <= high + high * impact
}

// A timber's limit is the factor for the force from its reported axles.
pub proof fn limit_is_true(side: Side, timber: Timber, candidate: Candidate) {
  require side.gives(timber) and timber.carries(candidate) and side.reserve().is_finite()

  pass = timber.demand(side.sense).passes[candidate.index]
  allowance = timber.allowance(candidate.index)
  claim if timber.limit(side.sense, candidate.index) is some(limit) {
    pass.placement is some(placed)
      and identical(limit.factor, side.factor_for(side.size_at(placed.axles, candidate), allowance))
  }
}

// No other position with an axle at a beam gives a lower one.
pub proof fn limit_is_allowed(side: Side, timber: Timber, candidate: Candidate) {
  require side.gives(timber) and timber.carries(candidate) and side.reserve().is_finite()

  pass = timber.demand(side.sense).passes[candidate.index]
  allowance = timber.allowance(candidate.index)
  claim side.allows(timber.limit(side.sense, candidate.index), candidate, allowance)

  limit_is_factor(side, timber.demand(side.sense).reserve(allowance), pass.force)
  worst = side.size_of(pass.force)
  prove every spots: List<Spot> {
    size = side.size_at(spots, candidate)
    if size <= worst {
      side.factor_for(worst, allowance) <= side.factor_for(size, allowance)
    }
  } by {
    factors_keep_order(side, side.size_at(spots, candidate), worst, allowance)
  }
}

pub proof fn has_reserve(side: Side, timber: Timber, allowance: Allowance) {
  require side.gives(timber)
  claim identical(timber.demand(side.sense).reserve(allowance).size(), side.reserve())
}

proof fn limit_is_factor(side: Side, reserve: Reserve, force: F64) {
  require reserve.sense == side.sense and identical(reserve.size(), side.reserve())
  require side.reserve().is_finite() and force.is_finite()
  claim identical(
    reserve.limit_on(force)?.factor else F64.infinity(),
    side.factor_for(side.size_of(force), reserve.allowance),
  )
}

proof fn factors_keep_order(side: Side, less: F64, more: F64, allowance: Allowance) {
  require side.reserve().is_finite() and more.is_finite()
  claim if less <= more {
    side.factor_for(more, allowance) <= side.factor_for(less, allowance)
  }

  quotients_keep_order(side.reserve(), less, more)
  prove if less <= more { less - side.reserve() <= more - side.reserve() }
}

proof fn quotients_keep_order(reserve: F64, less: F64, more: F64) {
  claim if reserve >= 0.0 and reserve.is_finite() and 0.0 < less <= more and more.is_finite() {
    0.0 <= reserve / more <= reserve / less
  }
}
