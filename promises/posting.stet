// Says what a posted weight and a least weight have to mean.

part of posting

// Whether the posted weight is the factor times the vehicle's weight, rounded down, if no axle is
// fixed and that doesn't overflow. Only a rig has a least weight, never above the posted one.
pub spec fn Posting.follows_from(self, candidate: Candidate, factor: F64) -> Bool {
  total = weight_of(candidate.vehicle, candidate.vehicle.axles.size)
  @posted_weight.is_finite()
    and if @least_weight is some(least) { candidate.rig is not none and least <= @posted_weight }
    and if candidate.rig is none and total.is_finite() and (factor * total).is_finite() {
      identical(@posted_weight, (factor * total).floor())
    }
}

// Whether a rig is posted at 0, or else this side allows it at every position with an axle at a
// beam, and with any load from that of its least weight, or from none, up to the posted one.
pub spec fn Posting.is_safe_for(
  self,
  side: Side,
  candidate: Candidate,
  factor: F64,
  allowance: Allowance,
) -> Bool {
  rig = candidate.rig else return true
  reserve = reserve_for_rig(side, factor, allowance)
  @posted_weight == 0.0 or any safe: Scales {
    @weighs(rig, safe, factor) and every spots: List<Spot> {
      if crossing.is_layout_at_beam(spots, rig.fixed, side.line) {
        strain_at(rig, candidate.impact, spots, side.line, side.sense, reserve)
          .allows_all(safe, factor)
      }
    }
  }
}

// Whether the two weights are the rig's, with its load at the two ends of `scales`. That load is
// scaled by no more than the factor, give or take rounding if there's a least weight.
spec fn Posting.weighs(self, rig: Rig, scales: Scales, factor: F64) -> Bool {
  limit = if @least_weight is none { factor } else { factor + factor * stated_factor_rounding }
  0.0 <= scales.least <= scales.most <= limit
    and is_weight_of(@posted_weight, rig, scales.most)
    and is_least_weight_of(@least_weight, rig, scales.least)
}

// README.md gives this number, so it isn't taken from the code.
const stated_factor_rounding = 1e-11

// Whether the rig gets all the load that its factor gives, and no least weight. That's promised if
// every side has room for it.
pub spec fn Posting.is_full(self, rig: Rig, factor: F64) -> Bool {
  is_weight_of(@posted_weight, rig, factor) and @least_weight is none
}

// Whether the rig fits in this side's reserve and allowance.
pub spec fn has_room_for(side: Side, candidate: Candidate, rig: Rig, factor: F64) -> Bool {
  every allowance: Allowance {
    if side.is_allowance(allowance, candidate) {
      fits(
        rig,
        candidate.impact,
        side.line,
        side.sense,
        reserve_for_rig(side, factor, allowance),
        factor,
      )
    }
  }
}

// Whether the rig stays within `reserve` wherever it stands, empty or with its load scaled by
// `factor`.
spec fn fits(rig: Rig, impact: F64, line: Line, sense: Sense, reserve: F64, factor: F64) -> Bool {
  every spots: List<Spot> {
    every heading: Heading {
      if crossing.is_layout_of(spots, rig.fixed, heading, line) {
        strain_at(rig, impact, spots, line, sense, reserve).is_within(factor)
      }
    }
  }
}

// The reserve and the allowance. A vehicle that may not cross counts as scaled by its factor.
spec fn reserve_for_rig(side: Side, factor: F64, allowance: Allowance) -> F64 {
  side.reserve() + (allowance.standing + min(factor, 1.0) * allowance.vehicle)
}

// One timber in one sense, with a rig in one position.
spec data Strain {
  // What the fixed axles leave of the reserve and the allowance for rounding.
  room: F64,
  // How much of that the load takes, as it was given.
  load: F64,
}

spec fn strain_at(
  rig: Rig,
  impact: F64,
  spots: [Spot],
  line: Line,
  sense: Sense,
  reserve: F64,
) -> Strain {
  fixed = demand.force_from(spots, rig.fixed, impact, line)
  load = demand.force_from(spots, rig.load, impact, line)
  if sense is :tension {
    Strain { room: reserve - fixed, load }
  } else {
    Strain { room: reserve - -fixed, load: -load }
  }
}

// Whether the load fits in the room when it's multiplied by `scale`. A room that overflows is left
// to the tests.
spec fn Strain.bears(self, scale: F64) -> Bool {
  if @load > 0.0 {
    @room >= 0.0 and if @room.is_finite() { scale <= @room / @load }
  } else {
    @room >= 0.0 or (@load < 0.0 and scale >= @room / @load)
  }
}

// Whether the scaled load fits, or else is no worse than that of a vehicle that may cross.
spec fn Strain.allows(self, scale: F64, factor: F64) -> Bool {
  is_no_worse = scale == 1.0 or (scale > 1.0 and @load < 0.0) or (scale < 1.0 and @load > 0.0)
  @bears(scale) or (factor >= 1.0 and is_no_worse)
}

spec fn Strain.allows_all(self, scales: Scales, factor: F64) -> Bool {
  every scale: F64 {
    if scales.least <= scale <= scales.most { @allows(scale, factor) }
  }
}

// Whether the room is enough both with no load, and with the load scaled by `factor`.
spec fn Strain.is_within(self, factor: F64) -> Bool {
  @room.is_finite() and @load.is_finite() and @room >= 0.0 and @bears(factor)
}

// Whether `posted` is the fixed weight plus the scaled load, rounded down, unless that overflows.
spec fn is_weight_of(posted: F64, rig: Rig, scale: F64) -> Bool {
  load = weight_of(rig.load, rig.load.axles.size)
  total = weight_of(rig.fixed, rig.fixed.axles.size) + scale * load
  if load.is_finite() and total.is_finite() { posted == total.floor() }
}

// Whether there's a least weight just if some load is needed, and it's then the fixed weight plus
// the scaled load, rounded up, unless that overflows.
spec fn is_least_weight_of(least_weight: F64?, rig: Rig, scale: F64) -> Bool {
  least = least_weight else return scale == 0.0
  load = weight_of(rig.load, rig.load.axles.size)
  total = weight_of(rig.fixed, rig.fixed.axles.size) + scale * load
  scale > 0.0 and if load.is_finite() and total.is_finite() { least == total.ceil() }
}

// The weight of the first `count` axles.
spec fn weight_of(vehicle: Vehicle, count: Int) -> F64 {
  decreases count

  if not 0 < count <= vehicle.axles.size { return 0.0 }
  weight_of(vehicle, count - 1) + vehicle.axles[count - 1].weight
}
