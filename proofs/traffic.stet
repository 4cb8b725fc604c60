// Says what the search for a rig's safe scales knows as it goes.

part of traffic

pub spec fn Rig.fits_timber(
  self,
  impact: F64,
  timber: Timber,
  allowance: Allowance,
  factor: F64,
) -> Bool {
  every sense: Sense {
    reserve = timber.demand(sense).reserve(allowance)
    @fits(impact, timber.line, reserve.sense, reserve.size() + allowance.total(), factor)
  }
}

pub spec fn Rig.fits_all(
  self,
  candidate: Candidate,
  timbers: [Timber],
  share: F64,
  factor: F64,
) -> Bool {
  every timber in timbers {
    candidate.index < min(timber.tension.passes.size, timber.compression.passes.size)
      and @fits_timber(
        candidate.impact,
        timber,
        timber.allowance(candidate.index).scaled(share),
        factor,
      )
  }
}

spec fn Rig.strain_in(self, impact: F64, reserve: Reserve, spots: [Spot], line: Line) -> Strain {
  @strain_at(impact, spots, line, reserve.sense, reserve.size() + reserve.allowance.total())
}

spec fn strain_of(reserve: Reserve, fixed_force: F64, load_force: F64) -> Strain {
  Strain { room: reserve.room_beside(fixed_force), load: reserve.sense.measure(load_force) }
}

// Whether every scale from the least to the most is borne.
spec fn Scales.suit(self, strain: Strain) -> Bool {
  (@least == F64.infinity() and @most <= 0.0)
    or if strain.load > 0.0 { strain.bears(@most) } else { strain.bears(@least) }
}

spec fn Scales.suit_everywhere(self, rig: Rig, impact: F64, line: Line, reserve: Reserve) -> Bool {
  every spots: List<Spot> {
    if crossing.is_layout_at_beam(spots, rig.fixed, line) {
      @suit(rig.strain_in(impact, reserve, spots, line))
    }
  }
}
