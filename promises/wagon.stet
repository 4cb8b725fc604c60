// Says what the exported calls accept, and what they promise in terms of the caller's own numbers.

part of wagon

// What `judge` and `judge_rigs` promise of each request that they accept.
spec fn Bridge.judges_rightly(self, request: Request, judgment: Judgment) -> Bool {
  match judgment {
    :unanswered(gap) => @is_first_gap(gap)
    :overflow(timber) => @is_all_answered() and @may_overflow(request, timber)
    else => @is_all_answered() and @decides_rightly(request, judgment)
  }
}

spec fn Bridge.decides_rightly(self, request: Request, judgment: Judgment) -> Bool {
  if not @accepts(request) { return false }

  candidates = request.candidates()
  judgment.has_cause(@timber_count)
    and judgment.follows_from_factors(candidates, @timber_count)
    and every timber in 0..@timber_count {
      every sense: Sense {
        judgment.is_right_for(@side(request, timber, sense), candidates)
      }
    }
    and if judgment is :open(verdicts) {
      every index, each in verdicts { @posts_fully(request, candidates[index], each) }
    }
}

// Whether a rig that every side has room for gets all the load that its factor gives.
spec fn Bridge.posts_fully(self, request: Request, candidate: Candidate, verdict: Verdict) -> Bool {
  governing = verdict.governing else return true
  rig = candidate.rig else return true
  has_room = every timber in 0..@timber_count {
    every sense: Sense {
      posting.has_room_for(@side(request, timber, sense), candidate, rig, governing.factor)
    }
  }

  if governing.factor >= 0.0 and has_room { governing.posting().is_full(rig, governing.factor) }
}

spec fn Bridge.side(self, request: Request, timber: Int, sense: Sense) -> Side {
  require 0 <= timber < @timber_count and @accepts(request)

  capacity = request.capacities[timber]
  Side {
    timber,
    sense,
    capacity: if sense is :tension { capacity.tension } else { capacity.compression },
    line: @line_of(timber),
    permanent: @force_from_beams(timber, @beams.size) + request.extra_forces[timber],
    patches: request.patches,
  }
}

spec fn Request.candidates(self) -> [Candidate] {
  require @impacts.size == @vehicles.size and @fixed_axles.all(mark => mark.is_in(@vehicles))

  candidates_of(@vehicles, @impacts, @fixed_axles)
}

// Whether this is the first timber that lacks an answer, and the first beam at which it does.
spec fn Bridge.is_first_gap(self, gap: Gap) -> Bool {
  gap.timber < @timber_count
    and gap.beam < @answers.size
    and not @answers[gap.beam][gap.timber].is_finite()
    and every beam in 0..gap.beam { @answers[beam][gap.timber].is_finite() }
    and every timber in 0..gap.timber { @is_answered(timber) }
}

spec fn Bridge.is_all_answered(self) -> Bool {
  every timber in 0..@timber_count { @is_answered(timber) }
}

// Nothing overflows if no answer, weight or extra force is over 1e100, and no impact over 1e50.
spec fn Bridge.may_overflow(self, request: Request, timber: Int) -> Bool {
  is_request_moderate = request.vehicles.all(vehicle => vehicle.is_moderate())
    and request.patches.all(patch => patch.is_moderate())
    and request.extra_forces.all(is_moderate)
    and request.impacts.all(impact => impact <= 1e50)

  timber < @timber_count and not (is_request_moderate and @is_moderate_for(timber))
}

spec fn Bridge.accepts(self, request: Request) -> Bool {
  Request { vehicles, patches, capacities, extra_forces, impacts, fixed_axles } = request
  vehicles.all(is_valid_vehicle)
    and patches.all(is_valid_patch)
    and capacities.size == @timber_count
    and extra_forces.size == @timber_count
    and impacts.size == vehicles.size
    and capacities.all(is_valid_capacity)
    and extra_forces.all(force => force.is_finite())
    and impacts.all(impact => impact.is_finite() and impact >= 0.0)
    and fixed_axles.all(mark => mark.is_in(vehicles))
}

spec fn is_valid_deck(beams: [Beam]) -> Bool {
  beams.size >= 2 and is_in_order(beams) and every beam in beams {
    beam.permanent_weight.is_finite() and beam.permanent_weight >= 0.0
  }
}

spec fn is_in_order(beams: [Beam]) -> Bool {
  every i in 1..beams.size { beams[i - 1].position < beams[i].position }
}

spec fn is_valid_vehicle(vehicle: Vehicle) -> Bool {
  axles = vehicle.axles
  axles.size > 0
    and every axle in axles { axle.weight.is_finite() and axle.weight >= 0.0 }
    and every i in 1..axles.size { axles[i - 1].offset < axles[i].offset }
}

spec fn is_valid_patch(patch: Patch) -> Bool {
  patch.from <= patch.to and patch.weight_per_length.is_finite() and patch.weight_per_length >= 0.0
}

spec fn is_valid_capacity(capacity: Capacity) -> Bool {
  Capacity { tension, compression } = capacity
  tension.is_finite() and tension >= 0.0 and compression.is_finite() and compression >= 0.0
}

spec fn is_all_missing(forces: [F64]) -> Bool {
  every force in forces { not force.is_finite() }
}

spec fn is_record_of(stored: [F64], written: [F64], is_solved: Bool) -> Bool {
  if is_solved { identical(stored, written) } else { is_all_missing(stored) }
}

spec fn Bridge.is_answered(self, timber: Int) -> Bool {
  0 <= timber < @timber_count and every forces in @answers { forces[timber].is_finite() }
}

spec fn Bridge.is_moderate_for(self, timber: Int) -> Bool {
  0 <= timber < @timber_count
    and every beam in @beams { is_moderate(beam.permanent_weight) }
    and every forces in @answers { is_moderate(forces[timber]) }
}

// The force from the permanent weight on the first `count` beams.
spec fn Bridge.force_from_beams(self, timber: Int, count: Int) -> F64 {
  decreases count

  if not (0 < count <= @beams.size and 0 <= timber < @timber_count) { return 0.0 }
  beam = count - 1
  @force_from_beams(timber, beam) + @beams[beam].permanent_weight * @answers[beam][timber]
}
