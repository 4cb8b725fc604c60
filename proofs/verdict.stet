// Ties the room that a side has for a rig to the timber that the code works out.

part of verdict

// Whether the rig fits a timber, with its allowance.
spec fn fits_timber(rig: Rig, candidate: Candidate, timber: Timber, factor: F64) -> Bool {
  candidate.index < min(timber.tension.passes.size, timber.compression.passes.size)
    and rig.fits_timber(
      candidate.impact,
      timber,
      timber.allowance(candidate.index).scaled(min(factor, 1.0)),
      factor,
    )
}

spec fn fits_timbers(rig: Rig, candidate: Candidate, timbers: [Timber], factor: F64) -> Bool {
  every timber in timbers { fits_timber(rig, candidate, timber, factor) }
}

// Whether a rig that fits every timber gets the weight that its factor gives, and no least weight.
pub spec fn Verdict.posts_fully(self, candidate: Candidate, timbers: [Timber]) -> Bool {
  if @governing is some(found) and candidate.rig is some(rig) {
    if found.factor >= 0.0 and fits_timbers(rig, candidate, timbers, found.factor) {
      is_weight_of(found.posted_weight, rig, found.factor) and found.least_weight is none
    }
  }
}

// Whether each rig that has room on both sides of a timber fits that timber.
pub spec fn is_room_a_fit(
  tension: Side,
  compression: Side,
  timber: Timber,
  candidates: [Candidate],
) -> Bool {
  every candidate in candidates {
    every rig: Rig {
      every factor: F64 {
        if has_room_for(tension, candidate, rig, factor)
            and has_room_for(compression, candidate, rig, factor) {
          fits_timber(rig, candidate, timber, factor)
        }
      }
    }
  }
}

pub proof fn room_is_a_fit(
  tension: Side,
  compression: Side,
  timber: Timber,
  candidates: [Candidate],
) {
  require tension.sense is :tension and tension.gives(timber)
  require compression.sense is :compression and compression.gives(timber)
  require every candidate in candidates { timber.carries(candidate) }
  claim is_room_a_fit(tension, compression, timber, candidates)
}
