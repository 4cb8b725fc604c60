// Carries what verdict.stet proves of the timbers over to the caller's own numbers.

part of wagon

// Whether `timber` was worked out from the request's numbers for the one at `index`.
spec fn Bridge.gives(self, request: Request, index: Int, timber: Timber) -> Bool {
  0 <= index < @timber_count
    and @accepts(request)
    and every sense: Sense { @side(request, index, sense).gives(timber) }
    and every candidate in request.candidates() { timber.carries(candidate) }
}

spec fn Bridge.gives_all(self, request: Request, timbers: [Timber]) -> Bool {
  timbers.size == @timber_count
    and every index, timber in timbers { @gives(request, index, timber) }
}

proof fn is_right_for_request(
  bridge: Bridge,
  request: Request,
  timbers: [Timber],
  judgment: Judgment,
) {
  require bridge.accepts(request) and bridge.gives_all(request, timbers)
  require judgment.is_decided_from(timbers, request.candidates())
  claim bridge.decides_rightly(request, judgment)

  if judgment is :open(verdicts) {
    candidates = request.candidates()
    prove every index, each in verdicts {
      bridge.posts_fully(request, candidates[index], each)
    } by {
      is_posted_fully(bridge, request, timbers, candidates[index], each)
    }
  }
}

proof fn is_posted_fully(
  bridge: Bridge,
  request: Request,
  timbers: [Timber],
  candidate: Candidate,
  verdict: Verdict,
) {
  require bridge.accepts(request) and bridge.gives_all(request, timbers)
  require every timber in timbers { timber.carries(candidate) }
  require verdict.posts_fully(candidate, timbers)
  claim bridge.posts_fully(request, candidate, verdict)

  if verdict.governing is some(governing) and candidate.rig is some(rig) {
    factor = governing.factor
    prove every index, timber in timbers {
      if posting.has_room_for(bridge.side(request, index, :tension), candidate, rig, factor)
          and posting.has_room_for(
            bridge.side(request, index, :compression),
            candidate,
            rig,
            factor,
          ) {
        posting.fits_timber(rig, candidate, timber, min(factor, 1.0), factor)
      }
    } by {
      tension = bridge.side(request, index, :tension)
      compression = bridge.side(request, index, :compression)
      posting.room_is_enough(tension, compression, timber, candidate, rig, factor)
    }
  }
}
