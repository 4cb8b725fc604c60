// Says what the search for a rig's safe scales knows as it goes.

part of traffic

pub spec fn Candidate.is_aligned(self) -> Bool {
  if @rig is some(rig) { rig.is_aligned() }
}

pub spec fn Rig.is_aligned(self) -> Bool {
  @fixed.axles.size == @load.axles.size
    and every i, axle in @fixed.axles { axle.offset == @load.axles[i].offset }
}

pub spec fn Rig.fits_timber(
  self,
  impact: F64,
  timber: Timber,
  allowance: F64,
  factor: F64,
) -> Bool {
  Timber { line, tension, compression } = timber
  @fits(impact, line, tension.sense, reserve_of(tension) + allowance, factor)
    and @fits(impact, line, compression.sense, reserve_of(compression) + allowance, factor)
}

pub spec fn Rig.fits_all(
  self,
  impact: F64,
  timbers: [Timber],
  allowances: [F64],
  factor: F64,
) -> Bool {
  allowances.size == timbers.size
    and every index, timber in timbers { @fits_timber(impact, timber, allowances[index], factor) }
}

pub spec fn reserve_of(found: Demand) -> F64 {
  force = found.standing.force
  found.capacity - (if found.sense is :tension { force } else { -force })
}

spec fn Rig.strain_in(
  self,
  impact: F64,
  found: Demand,
  allowance: F64,
  spots: [Spot],
  line: Line,
) -> Strain {
  @strain_at(impact, spots, line, found.sense, reserve_of(found) + allowance)
}

spec fn strain_of(found: Demand, allowance: F64, fixed: F64, load: F64) -> Strain {
  Strain {
    room: reserve_of(found) + allowance - found.sense.measure(fixed),
    load: found.sense.measure(load),
  }
}

// Whether every scale from the least to the most is borne.
spec fn Scales.suit(self, strain: Strain) -> Bool {
  (@least == F64.infinity() and @most <= 0.0)
    or if strain.load > 0.0 { strain.bears(@most) } else { strain.bears(@least) }
}

spec fn Scales.suit_everywhere(
  self,
  rig: Rig,
  impact: F64,
  line: Line,
  found: Demand,
  allowance: F64,
) -> Bool {
  every spots: List<Spot> {
    if crossing.is_layout_at_beam(spots, rig.fixed, line) {
      @suit(rig.strain_in(impact, found, allowance, spots, line))
    }
  }
}
