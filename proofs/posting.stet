// Says what the search for a rig's safe scales knows as it goes.

part of posting

spec fn Scales.is_well_formed(self) -> Bool { @least >= 0.0 and not @most.is_nan() }

// Whether the scales run from no load at least as far as `factor`, if that's finite.
spec fn Scales.covers(self, factor: F64) -> Bool {
  if factor.is_finite() { @least == 0.0 and @most >= factor }
}

// Whether every scale from the least to the most is borne.
spec fn Scales.suit(self, strain: Strain) -> Bool {
  (@least == F64.infinity() and @most <= 0.0)
    or if strain.load > 0.0 { strain.bears(@most) } else { strain.bears(@least) }
}

// The same for both senses of a timber, at every position with an axle at a beam.
spec fn Scales.suit_timber(
  self,
  rig: Rig,
  candidate: Candidate,
  timber: Timber,
  share: F64,
) -> Bool {
  if not timber.carries(candidate) { return false }

  allowance = timber.allowance(candidate.index).scaled(share)
  every spots: List<Spot> {
    if crossing.is_layout_at_beam(spots, rig.fixed, timber.line) {
      @suit(strain_in(timber.tension.reserve(allowance), rig, candidate.impact, spots, timber.line))
        and @suit(
          strain_in(
            timber.compression.reserve(allowance),
            rig,
            candidate.impact,
            spots,
            timber.line,
          )
        )
    }
  }
}

spec fn strain_in(reserve: Reserve, rig: Rig, impact: F64, spots: [Spot], line: Line) -> Strain {
  strain_at(rig, impact, spots, line, reserve.sense, reserve.size() + reserve.allowance.total())
}

spec fn strain_of(reserve: Reserve, fixed_force: F64, load_force: F64) -> Strain {
  Strain { room: reserve.room_beside(fixed_force), load: reserve.sense.measure(load_force) }
}

// Whether the rig is posted at 0, or else its two weights have loads that are within `safe`.
spec fn Posting.is_within(self, rig: Rig, safe: Scales, factor: F64) -> Bool {
  @posted_weight == 0.0 or any scales: Scales {
    @weighs(rig, scales, factor) and safe.least <= scales.least and scales.most <= safe.most
  }
}

// Weights within the scales that suit the timbers are safe for their sides.
proof fn is_safe_everywhere(
  timbers: [Timber],
  candidate: Candidate,
  rig: Rig,
  factor: F64,
  searched: Scales,
  weights: Posting,
) {
  share = min(factor, 1.0)
  safe = if factor >= 1.0 { searched.reaching(1.0) } else { searched }

  require identical(candidate.rig, rig) and factor.is_finite() and factor >= 0.0
  require searched.is_well_formed() and weights.is_within(rig, safe, factor)
  require every timber in timbers { searched.suit_timber(rig, candidate, timber, share) }

  claim every side: Side {
    if 0 <= side.timber < timbers.size and side.gives(timbers[side.timber]) {
      weights.is_safe_for(side, candidate, factor, timbers[side.timber].allowance(candidate.index))
    }
  } by {
    timber = timbers[side.timber]
    allowance = timber.allowance(candidate.index)
    reserve = reserve_for_rig(side, factor, allowance)
    scaled = allowance.scaled(share)
    demand.has_reserve(side, timber, scaled)
    prove identical(timber.demand(side.sense).reserve(scaled).size() + scaled.total(), reserve)
    prove every spots: List<Spot> {
      if safe.least <= safe.most and crossing.is_layout_at_beam(spots, rig.fixed, side.line) {
        strain_at(rig, candidate.impact, spots, side.line, side.sense, reserve)
          .allows_all(safe, factor)
      }
    }
  }
}

// What `has_room_for` says of the caller's numbers, said of a timber that's been worked out.
pub spec fn fits_timber(
  rig: Rig,
  candidate: Candidate,
  timber: Timber,
  share: F64,
  factor: F64,
) -> Bool {
  if not timber.carries(candidate) { return false }

  allowance = timber.allowance(candidate.index).scaled(share)
  every sense: Sense {
    reserve = timber.demand(sense).reserve(allowance).size() + allowance.total()
    fits(rig, candidate.impact, timber.line, sense, reserve, factor)
  }
}

// Room on both sides of a timber is enough.
pub proof fn room_is_enough(
  tension: Side,
  compression: Side,
  timber: Timber,
  candidate: Candidate,
  rig: Rig,
  factor: F64,
) {
  require tension.sense is :tension and tension.gives(timber)
  require compression.sense is :compression and compression.gives(timber)
  require timber.carries(candidate)
  require has_room_for(tension, candidate, rig, factor)
    and has_room_for(compression, candidate, rig, factor)
  claim fits_timber(rig, candidate, timber, min(factor, 1.0), factor)

  demand.has_allowance(tension, timber, candidate)
  demand.has_allowance(compression, timber, candidate)
}
