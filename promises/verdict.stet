// Says what a judgment has to mean for each timber, in terms of the caller's own numbers.

part of verdict

spec fn Overload.is_of(self, side: Side) -> Bool { @timber == side.timber and @sense == side.sense }

// Whether the overloads have this side just if it can't bear `force`, and give that force.
spec fn is_listed_rightly(side: Side, overloads: [Overload], force: F64) -> Bool {
  side.bears(force) != (any each in overloads { each.is_of(side) }) and every each in overloads {
    if each.is_of(side) { identical(each.force, force) }
  }
}

// Whether the bridge is closed for the first reason that this side gives, or an earlier one.
pub spec fn Judgment.closes_rightly_for(self, side: Side) -> Bool {
  match self {
    :unanswered(_) | :overflow(_) => true
    :closed_under_own_weight(overloads) => is_listed_rightly(side, overloads, side.permanent)
    :closed_under_crowd(overloads) => {
      side.bears(side.permanent)
        and is_listed_rightly(side, overloads, side.with_crowd())
        and every each in overloads {
          if each.is_of(side) { side.is_worst_crowd(each.stretches) }
        }
    }
    :open(_) => side.bears(side.permanent) and side.bears(side.with_crowd())
  }
}

// Whether a closed bridge has an overload to show for it, and lists only timbers that it has.
pub spec fn Judgment.has_cause(self, timber_count: Int) -> Bool {
  if self is (:closed_under_own_weight(overloads) | :closed_under_crowd(overloads)) {
    overloads.size > 0 and every each in overloads { each.timber < timber_count }
  }
}

// Whether the factor is just what the reported axles and crowd leave room for.
spec fn Governing.is_true_to(self, side: Side, candidate: Candidate, allowance: Allowance) -> Bool {
  placed = @extreme.placement else return false
  placed.vehicle == candidate.index
    and crossing.is_layout_of(placed.axles, candidate.vehicle, placed.heading, side.line)
    and side.is_worst_crowd(@extreme.stretches)
    and identical(@factor, side.factor_for(side.size_at(placed.axles, candidate), allowance))
}

// Whether the verdict on the candidate is neither too high for this side, nor, if this
// side governs, needlessly low. A reserve that overflows is left to the tests.
spec fn Verdict.is_right_for(self, side: Side, candidate: Candidate, allowance: Allowance) -> Bool {
  0 <= side.timber < @timbers.size
    and if side.reserve().is_finite() {
      side.allows(@timbers[side.timber], candidate, allowance)
        and if @governing is some(found)
            and found.timber == side.timber
            and found.sense == side.sense {
              found.is_true_to(side, candidate, allowance)
            }
    }
}

pub spec fn Judgment.limits_rightly_for(self, side: Side, candidates: [Candidate]) -> Bool {
  if self is :open(verdicts) {
    verdicts.size == candidates.size and every index, each in verdicts {
      any allowance: Allowance {
        side.is_allowance(allowance, candidates[index])
          and each.is_right_for(side, candidates[index], allowance)
      }
    }
  }
}

// Whether the first timber with the least factor governs, and decides what may cross.
pub spec fn Verdict.follows_from_limits(self, timber_count: Int) -> Bool {
  @timbers.size == timber_count
    and if @governing is some(found) {
      is_first_least(@timbers, found.timber, Limit { factor: found.factor, sense: found.sense })
        and @may_cross == (found.factor >= 1.0)
    } else {
      @may_cross and every limit in @timbers { limit is none }
    }
}

spec fn is_first_least(limits: [Limit?], chosen: Int, lowest: Limit) -> Bool {
  0 <= chosen < limits.size and identical(limits[chosen], lowest) and every index, limit in limits {
    if limit is some(other) {
      if index < chosen { lowest.factor < other.factor } else { lowest.factor <= other.factor }
    }
  }
}

// Whether the posted weight is the factor times the vehicle's weight, rounded down, if that fits
// and no axle is fixed. Only a rig has a least weight, which is never above the posted one.
pub spec fn Verdict.posts_rightly(self, candidate: Candidate) -> Bool {
  if @governing is some(found) {
    total = weight_of(candidate.vehicle, candidate.vehicle.axles.size)
    found.posted_weight.is_finite()
      and if found.least_weight is some(least) {
        candidate.rig is not none and least <= found.posted_weight
      }
      and if candidate.rig is none and total.is_finite() and (found.factor * total).is_finite() {
        identical(found.posted_weight, (found.factor * total).floor())
      }
  }
}

// The reserve and the allowance. A vehicle that may not cross counts as scaled by its factor.
spec fn reserve_for_rig(side: Side, factor: F64, allowance: Allowance) -> F64 {
  side.reserve() + (allowance.standing + min(factor, 1.0) * allowance.vehicle)
}

// Whether the posted weight is 0, or else this side allows the rig at every position with an axle
// at a beam, and with any load from that of its least weight, or from none, up to the posted one.
// That load is scaled by no more than the factor, give or take rounding if there's a least weight.
spec fn Posting.is_safe_for(
  self,
  side: Side,
  factor: F64,
  rig: Rig,
  impact: F64,
  allowance: Allowance,
) -> Bool {
  limit = if @least_weight is none { factor } else { factor + factor * demand.stated_share }
  @posted_weight == 0.0 or any safe: Scales {
    @is_of(rig, safe) and safe.most <= limit and every spots: List<Spot> {
      if crossing.is_layout_at_beam(spots, rig.fixed, side.line) {
        rig.strain_at(
          impact,
          spots,
          side.line,
          side.sense,
          reserve_for_rig(side, factor, allowance),
        ).allows_all(safe, factor)
      }
    }
  }
}

// Whether the two weights are the rig's, with its load at the two ends of `scales`.
spec fn Posting.is_of(self, rig: Rig, scales: Scales) -> Bool {
  0.0 <= scales.least <= scales.most
    and is_weight_of(@posted_weight, rig, scales.most)
    and is_least_weight_of(@least_weight, rig, scales.least)
}

// Whether there's a least weight just if some load is needed, and it's then the fixed weight plus
// the scaled load, rounded up, if that fits.
spec fn is_least_weight_of(least_weight: F64?, rig: Rig, scale: F64) -> Bool {
  least = least_weight else return scale == 0.0
  load = weight_of(rig.load, rig.load.axles.size)
  total = weight_of(rig.fixed, rig.fixed.axles.size) + scale * load
  scale > 0.0 and if load.is_finite() and total.is_finite() { least == total.ceil() }
}

// Whether `posted` is the fixed weight plus the scaled load, rounded down, if that fits.
pub spec fn is_weight_of(posted: F64, rig: Rig, scale: F64) -> Bool {
  load = weight_of(rig.load, rig.load.axles.size)
  total = weight_of(rig.fixed, rig.fixed.axles.size) + scale * load
  if load.is_finite() and total.is_finite() { posted == total.floor() }
}

spec fn Verdict.posts_safely_for(
  self,
  side: Side,
  candidate: Candidate,
  allowance: Allowance,
) -> Bool {
  if @governing is some(found) and candidate.rig is some(rig) {
    Governing { posted_weight, least_weight, .. } = found
    Posting { posted_weight, least_weight }.is_safe_for(
      side, found.factor, rig, candidate.impact, allowance,
    )
  }
}

pub spec fn Judgment.posts_safely_for(self, side: Side, candidates: [Candidate]) -> Bool {
  if self is :open(verdicts) {
    verdicts.size == candidates.size and every index, each in verdicts {
      any allowance: Allowance {
        side.is_allowance(allowance, candidates[index])
          and each.posts_safely_for(side, candidates[index], allowance)
      }
    }
  }
}

pub spec fn has_room_for(side: Side, candidate: Candidate, rig: Rig, factor: F64) -> Bool {
  every allowance: Allowance {
    if side.is_allowance(allowance, candidate) {
      rig.fits(
        candidate.impact,
        side.line,
        side.sense,
        reserve_for_rig(side, factor, allowance),
        factor,
      )
    }
  }
}

// The weight of the first `count` axles.
spec fn weight_of(vehicle: Vehicle, count: Int) -> F64 {
  decreases count

  if not 0 < count <= vehicle.axles.size { return 0.0 }
  weight_of(vehicle, count - 1) + vehicle.axles[count - 1].weight
}
