// Ties the timbers that the code works out to the sides that promises/verdict.stet speaks of.

part of verdict

// Whether a timber's demands were worked out from this side's numbers.
pub spec fn Side.gives(self, timber: Timber, vehicles: [Vehicle], impacts: [F64]) -> Bool {
  found = timber.demand(@sense)
  @is_of(timber)
    and identical(found.capacity, @capacity)
    and found.stands_truly(@line, @permanent, @patches)
    and found.passes_truly(@line, vehicles, impacts, vehicles.size)
    and identical(timber.standing_allowance(), @standing_allowance())
    and timber.has_passes(vehicles.size)
    and every index, vehicle in vehicles {
      @is_allowance(timber.allowance(index), vehicle, impacts[index])
    }
}

// The same for one vehicle, on a bridge that's open.
spec fn Side.is_passed_by(self, timber: Timber, vehicle: Vehicle, index: Int, impact: F64) -> Bool {
  found = timber.demand(@sense)
  found.sense == @sense
    and identical(found.capacity, @capacity)
    and found.stands_truly(@line, @permanent, @patches)
    and identical(timber.standing_allowance(), @standing_allowance())
    and @bears(@with_crowd())
    and 0 <= index < min(timber.tension.passes.size, timber.compression.passes.size)
    and found.passes[index].is_worst(@sense, @line, vehicle, index, impact)
}

// Whether a timber has this side's line and reserve.
spec fn Side.is_of(self, timber: Timber) -> Bool {
  found = timber.demand(@sense)
  identical(timber.line, @line)
    and found.sense == @sense
    and identical(rig.reserve_of(found), @reserve())
}

// Whether the rig at `index` fits a timber, with its allowance.
spec fn fits_timber(parts: Rig, index: Int, timber: Timber, factor: F64) -> Bool {
  0 <= index < min(timber.tension.passes.size, timber.compression.passes.size)
    and parts.fits_timber(timber, timber.allowance(index).total(min(factor, 1.0)), factor)
}

spec fn fits_timbers(parts: Rig, index: Int, timbers: [Timber], factor: F64) -> Bool {
  every timber in timbers { fits_timber(parts, index, timber, factor) }
}

// Whether a rig that fits every timber gets the weight that its factor gives, and no least weight.
pub spec fn Verdict.posts_fully(self, index: Int, as_rig: Rig?, timbers: [Timber]) -> Bool {
  if @governing is some(found) and as_rig is some(parts) {
    if found.factor >= 0.0 and fits_timbers(parts, index, timbers, found.factor) {
      is_weight_of(found.posted_weight, parts, found.factor) and found.least_weight is none
    }
  }
}

// A timber that was truly worked out has the allowances that README.md states.
pub proof fn is_given(
  side: Side,
  timber: Timber,
  loads: Loads,
  impacts: [F64],
  capacity: Capacity,
) {
  require timber.is_true(side.line, loads, impacts, capacity)
    and impacts.size == loads.vehicles.size
  require identical(side.permanent, loads.permanent) and identical(side.patches, loads.patches)
  require identical(
    side.capacity,
    if side.sense is :tension { capacity.tension } else { capacity.compression },
  )
  claim side.gives(timber, loads.vehicles, impacts)

  prove every index, vehicle in loads.vehicles {
    side.is_allowance(timber.allowance(index), vehicle, impacts[index])
  } by {
    has_allowance(side, timber, vehicle, index, impacts[index])
  }
}

// Whether each rig that has room on both sides of a timber fits that timber.
pub spec fn is_room_a_fit(
  tension: Side,
  compression: Side,
  timber: Timber,
  vehicles: [Vehicle],
  impacts: [F64],
) -> Bool {
  impacts.size == vehicles.size and every index, vehicle in vehicles {
    every parts: Rig {
      every factor: F64 {
        if identical(parts.impact, impacts[index])
            and tension.has_room_for(vehicle, parts, factor)
            and compression.has_room_for(vehicle, parts, factor) {
          fits_timber(parts, index, timber, factor)
        }
      }
    }
  }
}

pub proof fn room_is_a_fit(
  tension: Side,
  compression: Side,
  timber: Timber,
  vehicles: [Vehicle],
  impacts: [F64],
) {
  require tension.sense is :tension and tension.gives(timber, vehicles, impacts)
  require compression.sense is :compression and compression.gives(timber, vehicles, impacts)
  require impacts.size == vehicles.size
  claim is_room_a_fit(tension, compression, timber, vehicles, impacts)
}

proof fn has_allowance(side: Side, timber: Timber, vehicle: Vehicle, index: Size, impact: F64) {
  require index < timber.tension.passes.size and index < timber.compression.passes.size
  require identical(timber.standing_allowance(), side.standing_allowance())

  (high, low) = (timber.tension.passes[index], timber.compression.passes[index])

  require high.is_worst(:tension, side.line, vehicle, index, impact)
  require low.is_worst(:compression, side.line, vehicle, index, impact)

  claim side.is_allowance(timber.allowance(index), vehicle, impact)

  largest = max(high.force.abs(), low.force.abs())
  prove demand.is_largest(largest, side.line, vehicle, impact)
}

// A timber's limit is the factor for the force from its reported axles.
proof fn limit_is_true(side: Side, timber: Timber, vehicle: Vehicle, index: Size, impact: F64) {
  require side.is_passed_by(timber, vehicle, index, impact) and side.reserve().is_finite()

  (found, allowance) = (timber.demand(side.sense), timber.allowance(index))
  claim if found.limit(index, allowance) is some(limit) {
    found.passes[index].placement is some(placed)
      and identical(
        limit.factor,
        side.factor_for(side.size_at(placed.axles, vehicle, impact), allowance),
      )
  }
}

proof fn limit_is_allowed(side: Side, timber: Timber, vehicle: Vehicle, index: Size, impact: F64) {
  require side.is_passed_by(timber, vehicle, index, impact) and side.reserve().is_finite()

  (found, allowance) = (timber.demand(side.sense), timber.allowance(index))
  claim side.allows(found.limit(index, allowance), vehicle, impact, allowance)

  worst = side.size_of(found.passes[index].force)
  prove identical(
    found.limit(index, allowance)?.factor else F64.infinity(),
    side.factor_for(worst, allowance),
  )
  prove every spots: List<Spot> {
    size = side.size_at(spots, vehicle, impact)
    if size <= worst {
      side.factor_for(worst, allowance) <= side.factor_for(size, allowance)
    }
  } by {
    factors_keep_order(side, side.size_at(spots, vehicle, impact), worst, allowance)
  }
}

proof fn factors_keep_order(side: Side, less: F64, more: F64, allowance: Allowance) {
  require side.reserve().is_finite() and more.is_finite()
  claim if less <= more {
    side.factor_for(more, allowance) <= side.factor_for(less, allowance)
  }

  quotients_keep_order(side.reserve(), less, more)
  prove if less <= more { less - side.reserve() <= more - side.reserve() }
}

proof fn quotients_keep_order(reserve: F64, less: F64, more: F64) {
  claim if reserve >= 0.0 and reserve.is_finite() and 0.0 < less <= more and more.is_finite() {
    0.0 <= reserve / more <= reserve / less
  }
}
