// Says what the exported calls accept, and what they promise in terms of the caller's own numbers.

part of wagon

spec fn is_valid_deck(beams: [Beam]) -> Bool {
  beams.size >= 2 and is_in_order(beams) and every beam in beams {
    beam.permanent_weight.is_finite() and beam.permanent_weight >= 0.0
  }
}

spec fn is_in_order(beams: [Beam]) -> Bool {
  every i in 1..beams.size { beams[i - 1].position < beams[i].position }
}

spec fn is_valid_vehicle(vehicle: Vehicle) -> Bool {
  axles = vehicle.axles
  axles.size > 0
    and every axle in axles { axle.weight.is_finite() and axle.weight >= 0.0 }
    and every i in 1..axles.size { axles[i - 1].offset < axles[i].offset }
}

spec fn is_valid_patch(patch: Patch) -> Bool {
  patch.from <= patch.to and patch.weight_per_length.is_finite() and patch.weight_per_length >= 0.0
}

spec fn is_valid_capacity(capacity: Capacity) -> Bool {
  Capacity { tension, compression } = capacity
  tension.is_finite() and tension >= 0.0 and compression.is_finite() and compression >= 0.0
}

spec fn is_all_missing(forces: [F64]) -> Bool {
  every force in forces { not force.is_finite() }
}

spec fn is_record_of(stored: [F64], written: [F64], is_solved: Bool) -> Bool {
  if is_solved { identical(stored, written) } else { is_all_missing(stored) }
}

spec fn Bridge.is_answered(self, timber: Int) -> Bool {
  0 <= timber < @timber_count and every forces in @answers { forces[timber].is_finite() }
}

spec fn Bridge.is_moderate_for(self, timber: Int) -> Bool {
  0 <= timber < @timber_count
    and every beam in @beams { is_moderate(beam.permanent_weight) }
    and every forces in @answers { is_moderate(forces[timber]) }
}

// The force from the permanent weight on the first `count` beams.
spec fn Bridge.force_from_beams(self, timber: Int, count: Int) -> F64 {
  decreases count

  if not (0 < count <= @beams.size and 0 <= timber < @timber_count) { return 0.0 }
  beam = count - 1
  @force_from_beams(timber, beam) + @beams[beam].permanent_weight * @answers[beam][timber]
}

spec fn Bridge.side(
  self,
  timber: Size,
  sense: Sense,
  capacity: Capacity,
  extra_force: F64,
  patches: [Patch],
) -> Side {
  require timber < @timber_count

  Side {
    timber,
    sense,
    capacity: if sense is :tension { capacity.tension } else { capacity.compression },
    line: @line_of(timber),
    permanent: @force_from_beams(timber, @beams.size) + extra_force,
    patches,
  }
}
