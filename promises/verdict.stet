// Says what a judgment has to mean for each timber, in terms of the caller's own numbers.

part of verdict

// One timber in one sense. Its permanent force includes the extra force.
pub spec data Side {
  timber: Int,
  sense: Sense,
  capacity: F64,
  line: Line,
  permanent: F64,
  patches: List<Patch>,
}

spec fn Side.size_of(self, force: F64) -> F64 {
  if @sense is :tension { force } else { -force }
}

// The force with no vehicle, and the crowd that's worst in `sense`.
spec fn Side.with_crowd_for(self, sense: Sense) -> F64 {
  @permanent + 0.0 + crowd.worst_force(@line, @patches, sense, @patches.size)
}

spec fn Side.with_crowd(self) -> F64 { @with_crowd_for(@sense) }

// README.md gives this number, so it isn't taken from the code.
const stated_share = 1e-11

// What's forgiven with no vehicle. It comes from the largest force either way.
spec fn Side.standing_allowance(self) -> F64 {
  stated_share * max(@with_crowd_for(:tension).abs(), @with_crowd_for(:compression).abs())
}

// Whether `allowance` is that, and the same share of the vehicle's largest force either way.
spec fn Side.is_allowance(self, allowance: Allowance, candidate: Candidate) -> Bool {
  identical(allowance.standing, @standing_allowance()) and any largest: F64 {
    demand.is_largest(largest, @line, candidate.vehicle, candidate.impact)
      and identical(allowance.vehicle, stated_share * largest)
  }
}

spec fn Side.bears(self, force: F64) -> Bool {
  @size_of(force) - @capacity <= @standing_allowance()
}

spec fn Side.is_worst_crowd(self, stretches: [Stretch]) -> Bool {
  crowd.is_worst_layout(stretches, @line, @patches, @sense)
}

// Whether the overloads have this side just if it can't bear `force`, and give that force.
spec fn Side.is_listed_rightly(self, overloads: [Overload], force: F64) -> Bool {
  @bears(force) != (any each in overloads { each.timber == @timber and each.sense == @sense })
    and every each in overloads {
      if each.timber == @timber and each.sense == @sense { identical(each.force, force) }
    }
}

// Whether the bridge is closed for the first reason that this side gives, or an earlier one.
pub spec fn Judgment.closes_rightly_for(self, side: Side) -> Bool {
  match self {
    :unanswered(_) | :overflow(_) => true
    :closed_under_own_weight(overloads) => side.is_listed_rightly(overloads, side.permanent)
    :closed_under_crowd(overloads) => {
      side.bears(side.permanent)
        and side.is_listed_rightly(overloads, side.with_crowd())
        and every each in overloads {
          if each.timber == side.timber and each.sense == side.sense {
            side.is_worst_crowd(each.stretches)
          }
        }
    }
    :open(_) => side.bears(side.permanent) and side.bears(side.with_crowd())
  }
}

// Whether a closed bridge has an overload to show for it, and lists only timbers that it has.
pub spec fn Judgment.has_cause(self, timber_count: Int) -> Bool {
  if self is (:closed_under_own_weight(overloads) | :closed_under_crowd(overloads)) {
    overloads.size > 0 and every each in overloads { each.timber < timber_count }
  }
}

spec fn Side.reserve(self) -> F64 { @capacity - @size_of(@with_crowd()) }

// The factor for a vehicle's force of this size. It's infinite if the vehicle adds no force this
// way, or if that force and the reserve are both no more than rounding.
spec fn Side.factor_for(self, size: F64, allowance: Allowance) -> F64 {
  (reserve, forgiven) = (@reserve(), allowance.standing + allowance.vehicle)
  if not size > 0.0 or (size <= allowance.vehicle and reserve <= forgiven) { return F64.infinity() }
  max(reserve / size, if size - reserve <= forgiven { 1.0 } else { 0.0 })
}

// The size of the vehicle's force with its axles at `spots`.
spec fn Side.size_at(self, spots: [Spot], candidate: Candidate) -> F64 {
  @size_of(demand.force_from(spots, candidate.vehicle, candidate.impact, @line))
}

// Whether no position with an axle at a beam gives a factor that's lower than `limit`'s.
spec fn Side.allows(self, limit: Limit?, candidate: Candidate, allowance: Allowance) -> Bool {
  every spots: List<Spot> {
    if crossing.is_layout_at_beam(spots, candidate.vehicle, @line) {
      (limit?.factor else F64.infinity()) <= @factor_for(@size_at(spots, candidate), allowance)
    }
  }
}

// Whether the factor is just what the reported axles and crowd leave room for.
spec fn Side.governs_truly(
  self,
  found: Governing,
  candidate: Candidate,
  allowance: Allowance,
) -> Bool {
  placed = found.extreme.placement else return false
  placed.vehicle == candidate.index
    and crossing.is_layout_of(placed.axles, candidate.vehicle, placed.heading, @line)
    and @is_worst_crowd(found.extreme.stretches)
    and identical(found.factor, @factor_for(@size_at(placed.axles, candidate), allowance))
}

// Whether the verdict on the candidate is neither too high for this side, nor, if this
// side governs, needlessly low. A reserve that overflows is left to the tests.
spec fn Verdict.is_right_for(self, side: Side, candidate: Candidate, allowance: Allowance) -> Bool {
  0 <= side.timber < @timbers.size
    and if side.reserve().is_finite() {
      side.allows(@timbers[side.timber], candidate, allowance)
        and if @governing is some(found)
            and found.timber == side.timber
            and found.sense == side.sense {
              side.governs_truly(found, candidate, allowance)
            }
    }
}

pub spec fn Judgment.limits_rightly_for(self, side: Side, candidates: [Candidate]) -> Bool {
  if self is :open(verdicts) {
    verdicts.size == candidates.size and every index, each in verdicts {
      any allowance: Allowance {
        side.is_allowance(allowance, candidates[index])
          and each.is_right_for(side, candidates[index], allowance)
      }
    }
  }
}

// Whether the first timber with the least factor governs, and decides what may cross.
pub spec fn Verdict.follows_from_limits(self, timber_count: Int) -> Bool {
  @timbers.size == timber_count
    and if @governing is some(found) {
      is_first_least(@timbers, found.timber, Limit { factor: found.factor, sense: found.sense })
        and @may_cross == (found.factor >= 1.0)
    } else {
      @may_cross and every limit in @timbers { limit is none }
    }
}

spec fn is_first_least(limits: [Limit?], chosen: Int, lowest: Limit) -> Bool {
  0 <= chosen < limits.size and identical(limits[chosen], lowest) and every index, limit in limits {
    if limit is some(other) {
      if index < chosen { lowest.factor < other.factor } else { lowest.factor <= other.factor }
    }
  }
}

// Whether the posted weight is the factor times the vehicle's weight, rounded down, if that fits
// and no axle is fixed. Only a rig has a least weight, which is never above the posted one.
pub spec fn Verdict.posts_rightly(self, candidate: Candidate) -> Bool {
  if @governing is some(found) {
    total = weight_of(candidate.vehicle, candidate.vehicle.axles.size)
    found.posted_weight.is_finite()
      and if found.least_weight is some(least) {
        candidate.rig is not none and least <= found.posted_weight
      }
      and if candidate.rig is none and total.is_finite() and (found.factor * total).is_finite() {
        identical(found.posted_weight, (found.factor * total).floor())
      }
  }
}

// The reserve and the allowance. A vehicle that may not cross counts as scaled by its factor.
spec fn Side.reserve_for_rig(self, factor: F64, allowance: Allowance) -> F64 {
  @reserve() + (allowance.standing + min(factor, 1.0) * allowance.vehicle)
}

// Whether the posted weight is 0, or else this side allows the rig at every position with an axle
// at a beam, and with any load from that of its least weight, or from none, up to the posted one.
// That load is scaled by no more than the factor, give or take rounding if there's a least weight.
spec fn Side.allows_posting(
  self,
  found: Posting,
  factor: F64,
  rig: Rig,
  impact: F64,
  allowance: Allowance,
) -> Bool {
  limit = if found.least_weight is none { factor } else { factor + factor * stated_share }
  found.posted_weight == 0.0 or any safe: Scales {
    found.is_of(rig, safe) and safe.most <= limit and every spots: List<Spot> {
      if crossing.is_layout_at_beam(spots, rig.fixed, @line) {
        rig.strain_at(impact, spots, @line, @sense, @reserve_for_rig(factor, allowance))
          .allows_all(safe, factor)
      }
    }
  }
}

// Whether the two weights are the rig's, with its load at the two ends of `scales`.
spec fn Posting.is_of(self, rig: Rig, scales: Scales) -> Bool {
  0.0 <= scales.least <= scales.most
    and is_weight_of(@posted_weight, rig, scales.most)
    and is_least_weight_of(@least_weight, rig, scales.least)
}

// Whether there's a least weight just if some load is needed, and it's then the fixed weight plus
// the scaled load, rounded up, if that fits.
spec fn is_least_weight_of(least_weight: F64?, rig: Rig, scale: F64) -> Bool {
  least = least_weight else return scale == 0.0
  load = weight_of(rig.load, rig.load.axles.size)
  total = weight_of(rig.fixed, rig.fixed.axles.size) + scale * load
  scale > 0.0 and if load.is_finite() and total.is_finite() { least == total.ceil() }
}

// Whether `posted` is the fixed weight plus the scaled load, rounded down, if that fits.
pub spec fn is_weight_of(posted: F64, rig: Rig, scale: F64) -> Bool {
  load = weight_of(rig.load, rig.load.axles.size)
  total = weight_of(rig.fixed, rig.fixed.axles.size) + scale * load
  if load.is_finite() and total.is_finite() { posted == total.floor() }
}

spec fn Verdict.posts_safely_for(
  self,
  side: Side,
  candidate: Candidate,
  allowance: Allowance,
) -> Bool {
  if @governing is some(found) and candidate.rig is some(rig) {
    Governing { posted_weight, least_weight, .. } = found
    side.allows_posting(
      Posting { posted_weight, least_weight },
      found.factor,
      rig,
      candidate.impact,
      allowance,
    )
  }
}

pub spec fn Judgment.posts_safely_for(self, side: Side, candidates: [Candidate]) -> Bool {
  if self is :open(verdicts) {
    verdicts.size == candidates.size and every index, each in verdicts {
      any allowance: Allowance {
        side.is_allowance(allowance, candidates[index])
          and each.posts_safely_for(side, candidates[index], allowance)
      }
    }
  }
}

pub spec fn Side.has_room_for(self, candidate: Candidate, rig: Rig, factor: F64) -> Bool {
  every allowance: Allowance {
    if @is_allowance(allowance, candidate) {
      rig.fits(candidate.impact, @line, @sense, @reserve_for_rig(factor, allowance), factor)
    }
  }
}

// The weight of the first `count` axles.
spec fn weight_of(vehicle: Vehicle, count: Int) -> F64 {
  decreases count

  if not 0 < count <= vehicle.axles.size { return 0.0 }
  weight_of(vehicle, count - 1) + vehicle.axles[count - 1].weight
}

// What `Side.allows` and `Side.governs_truly` mean for crossing: on an open bridge, a force has a
// factor of at least 1 just if it exceeds the reserve by no more than the allowance. The limits
// only bound the rounding.
pub proof fn only_rounding_is_cleared(side: Side, size: F64, allowance: Allowance) {
  (reserve, standing, vehicle) = (side.reserve(), allowance.standing, allowance.vehicle)

  require 0.0 <= standing <= 1e15 and stated_share * size <= vehicle <= 1e15
  require -standing <= reserve <= 1e15 and 1e-30 <= size <= 1e15

  claim (side.factor_for(size, allowance) >= 1.0) == (size - reserve <= standing + vehicle)

  prove if size <= vehicle { size - reserve <= size - -standing <= vehicle - -standing }
  prove vehicle - -standing == standing + vehicle
}

// What they mean where the allowance plays no part: scaled by the factor, a force uses up the
// reserve, and scaled by less, it stays within it. The limits only bound the rounding.
pub proof fn factor_uses_up_reserve(reserve: F64, force: F64, scale: F64) {
  require 0.0 <= reserve <= 1e15 and 1e-30 <= force <= 1e15
  require 0.0 <= scale <= reserve / force

  rounding = reserve * 1e-14 + 1e-30
  claim (reserve / force * force - reserve).abs() <= rounding
  claim scale * force - reserve <= rounding
}
