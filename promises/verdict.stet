// Says what a judgment has to mean for each timber, in terms of the caller's own numbers.

part of verdict

// Whether the bridge is closed if this side closes it, and else each vehicle's factor and posted
// weight are right for this side.
pub spec fn Judgment.is_right_for(self, side: Side, candidates: [Candidate]) -> Bool {
  @closes_rightly_for(side)
    and if self is :open(verdicts) {
      verdicts.size == candidates.size and every index, each in verdicts {
        any allowance: Allowance {
          side.is_allowance(allowance, candidates[index])
            and each.limits_rightly_for(side, candidates[index], allowance)
            and each.posts_safely_for(side, candidates[index], allowance)
        }
      }
    }
}

// Whether each vehicle's least factor decides whether it may cross, and its posted weight.
pub spec fn Judgment.follows_from_factors(
  self,
  candidates: [Candidate],
  timber_count: Int,
) -> Bool {
  if self is :open(verdicts) {
    verdicts.size == candidates.size and every index, each in verdicts {
      each.follows_from_limits(timber_count) and each.posts_rightly(candidates[index])
    }
  }
}

// Whether a closed bridge has an overload to show for it, and lists only timbers that it has.
pub spec fn Judgment.has_cause(self, timber_count: Int) -> Bool {
  if self is (:closed_under_own_weight(overloads) | :closed_under_crowd(overloads)) {
    overloads.size > 0 and every each in overloads { each.timber < timber_count }
  }
}

spec fn Overload.is_of(self, side: Side) -> Bool { @timber == side.timber and @sense == side.sense }

// Whether the overloads have this side just if it can't bear `force`, and give that force.
spec fn is_listed_rightly(side: Side, overloads: [Overload], force: F64) -> Bool {
  side.bears(force) != (any each in overloads { each.is_of(side) }) and every each in overloads {
    if each.is_of(side) { identical(each.force, force) }
  }
}

// Whether the bridge is closed for the first reason that this side gives, or an earlier one.
spec fn Judgment.closes_rightly_for(self, side: Side) -> Bool {
  match self {
    :unanswered(_) | :overflow(_) => true
    :closed_under_own_weight(overloads) => is_listed_rightly(side, overloads, side.permanent)
    :closed_under_crowd(overloads) => {
      side.bears(side.permanent)
        and is_listed_rightly(side, overloads, side.with_crowd())
        and every each in overloads {
          if each.is_of(side) { side.is_worst_crowd(each.stretches) }
        }
    }
    :open(_) => side.bears(side.permanent) and side.bears(side.with_crowd())
  }
}

// Whether the factor is just what the reported axles and crowd leave room for.
spec fn Governing.is_true_to(self, side: Side, candidate: Candidate, allowance: Allowance) -> Bool {
  placed = @extreme.placement else return false
  placed.vehicle == candidate.index
    and crossing.is_layout_of(placed.axles, candidate.vehicle, placed.heading, side.line)
    and side.is_worst_crowd(@extreme.stretches)
    and identical(@factor, side.factor_for(side.size_at(placed.axles, candidate), allowance))
}

// Whether the verdict on the candidate is neither too high for this side, nor, if this
// side governs, needlessly low. A reserve that overflows is left to the tests.
spec fn Verdict.limits_rightly_for(
  self,
  side: Side,
  candidate: Candidate,
  allowance: Allowance,
) -> Bool {
  0 <= side.timber < @timbers.size
    and if side.reserve().is_finite() {
      side.allows(@timbers[side.timber], candidate, allowance)
        and if @governing is some(governing)
            and governing.timber == side.timber
            and governing.sense == side.sense {
              governing.is_true_to(side, candidate, allowance)
            }
    }
}

// Whether the first timber with the least factor governs, and decides what may cross.
spec fn Verdict.follows_from_limits(self, timber_count: Int) -> Bool {
  @timbers.size == timber_count
    and if @governing is some(governing) {
      is_first_least(@timbers, governing.timber, Limit {
        factor: governing.factor,
        sense: governing.sense,
      }) and @may_cross == (governing.factor >= 1.0)
    } else {
      @may_cross and every limit in @timbers { limit is none }
    }
}

spec fn is_first_least(limits: [Limit?], chosen: Int, lowest: Limit) -> Bool {
  0 <= chosen < limits.size and identical(limits[chosen], lowest) and every index, limit in limits {
    if limit is some(other) {
      if index < chosen { lowest.factor < other.factor } else { lowest.factor <= other.factor }
    }
  }
}

pub spec fn Governing.posting(self) -> Posting {
  Posting { posted_weight: @posted_weight, least_weight: @least_weight }
}

spec fn Verdict.posts_rightly(self, candidate: Candidate) -> Bool {
  if @governing is some(governing) {
    governing.posting().follows_from(candidate, governing.factor)
  }
}

spec fn Verdict.posts_safely_for(
  self,
  side: Side,
  candidate: Candidate,
  allowance: Allowance,
) -> Bool {
  if @governing is some(governing) {
    governing.posting().is_safe_for(side, candidate, governing.factor, allowance)
  }
}
