// Says what a verdict knows of the timbers, on the way to what promises/verdict.stet says of sides.

part of verdict

// Whether the judgment is right for these timbers, whichever sides they were worked out from.
pub spec fn Judgment.is_decided_from(self, timbers: [Timber], candidates: [Candidate]) -> Bool {
  self is not (:unanswered(_) | :overflow(_))
    and @has_cause(timbers.size)
    and @follows_from_factors(candidates, timbers.size)
    and every side: Side {
      if 0 <= side.timber < timbers.size and side.gives(timbers[side.timber]) {
        @is_right_for(side, candidates)
      }
    }
    and if self is :open(verdicts) {
      every index, each in verdicts { each.posts_fully(candidates[index], timbers) }
    }
}

// Whether a rig that fits every timber gets the weight that its factor gives, and no least weight.
pub spec fn Verdict.posts_fully(self, candidate: Candidate, timbers: [Timber]) -> Bool {
  if @governing is some(governing) and candidate.rig is some(rig) {
    factor = governing.factor
    if factor >= 0.0 and every timber in timbers {
      posting.fits_timber(rig, candidate, timber, min(factor, 1.0), factor)
    } {
      governing.posting().is_full(rig, factor)
    }
  }
}
