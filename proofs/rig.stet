// Says what it means for a rig's load to fit in a timber's reserve.

part of rig

spec fn is_marked(fixed_axles: [AxleIndex], vehicle: Int, axle: Int) -> Bool {
  any mark in fixed_axles { mark.vehicle == vehicle and mark.axle == axle }
}

// Whether this is the vehicle at `index`, with each marked axle's weight in the fixed part, and
// each other's in the load.
pub spec fn Rig.splits(self, vehicle: Vehicle, index: Int, fixed_axles: [AxleIndex]) -> Bool {
  @fixed.axles.size == vehicle.axles.size == @load.axles.size and every i, axle in vehicle.axles {
    (fixed, load) = (@fixed.axles[i], @load.axles[i])
    is_fixed = is_marked(fixed_axles, index, i)
    fixed.offset == axle.offset == load.offset
      and identical(fixed.weight, if is_fixed { axle.weight } else { 0.0 })
      and identical(load.weight, if is_fixed { 0.0 } else { axle.weight })
  }
}

pub spec fn Rig.is_aligned(self) -> Bool {
  @fixed.axles.size == @load.axles.size
    and every i, axle in @fixed.axles { axle.offset == @load.axles[i].offset }
}

// One timber in one sense, with a rig in one position.
pub spec data Strain {
  // What the fixed axles leave of the reserve and the allowance for rounding.
  room: F64,
  // How much of that the load takes, as it was given.
  load: F64,
}

pub spec fn Rig.strain_at(self, spots: [Spot], line: Line, sense: Sense, reserve: F64) -> Strain {
  fixed = demand.force_from(spots, @fixed, @impact, line)
  load = demand.force_from(spots, @load, @impact, line)
  if sense is :tension {
    Strain { room: reserve - fixed, load }
  } else {
    Strain { room: reserve - -fixed, load: -load }
  }
}

// Whether the load fits in the room when it's multiplied by `scale`. A room that overflows is left
// to the tests.
spec fn Strain.bears(self, scale: F64) -> Bool {
  if @load > 0.0 {
    @room >= 0.0 and if @room.is_finite() { scale <= @room / @load }
  } else {
    @room >= 0.0 or (@load < 0.0 and scale >= @room / @load)
  }
}

// Whether the scaled load fits, or else is no worse than that of a vehicle that may cross.
spec fn Strain.allows(self, scale: F64, factor: F64) -> Bool {
  is_no_worse = scale == 1.0 or (scale > 1.0 and @load < 0.0) or (scale < 1.0 and @load > 0.0)
  @bears(scale) or (factor >= 1.0 and is_no_worse)
}

pub spec fn Strain.allows_all(self, scales: Scales, factor: F64) -> Bool {
  every scale: F64 {
    if scales.least <= scale <= scales.most { @allows(scale, factor) }
  }
}

// Whether the rig fits in the reserve wherever it stands, empty or with its load scaled by
// `factor`.
pub spec fn Rig.fits(self, line: Line, sense: Sense, reserve: F64, factor: F64) -> Bool {
  every spots: List<Spot> {
    every heading: Heading {
      if crossing.is_layout_of(spots, @fixed, heading, line) {
        @strain_at(spots, line, sense, reserve).is_within(factor)
      }
    }
  }
}

spec fn Strain.is_within(self, factor: F64) -> Bool {
  @room.is_finite() and @load.is_finite() and @room >= 0.0 and @bears(factor)
}

pub spec fn Rig.fits_timber(self, timber: Timber, allowance: F64, factor: F64) -> Bool {
  Timber { line, tension, compression } = timber
  @fits(line, tension.sense, reserve_of(tension) + allowance, factor)
    and @fits(line, compression.sense, reserve_of(compression) + allowance, factor)
}

pub spec fn Rig.fits_all(self, timbers: [Timber], allowances: [F64], factor: F64) -> Bool {
  allowances.size == timbers.size
    and every index, timber in timbers { @fits_timber(timber, allowances[index], factor) }
}

pub spec fn reserve_of(found: Demand) -> F64 {
  force = found.standing.force
  found.capacity - (if found.sense is :tension { force } else { -force })
}

spec fn Rig.strain_in(self, found: Demand, allowance: F64, spots: [Spot], line: Line) -> Strain {
  @strain_at(spots, line, found.sense, reserve_of(found) + allowance)
}

spec fn strain_of(found: Demand, allowance: F64, fixed: F64, load: F64) -> Strain {
  Strain {
    room: reserve_of(found) + allowance - found.sense.measure(fixed),
    load: found.sense.measure(load),
  }
}

// Whether every scale from the least to the most is borne.
spec fn Scales.suit(self, strain: Strain) -> Bool {
  (@least == F64.infinity() and @most <= 0.0)
    or if strain.load > 0.0 { strain.bears(@most) } else { strain.bears(@least) }
}

spec fn Scales.suit_everywhere(self, rig: Rig, line: Line, found: Demand, allowance: F64) -> Bool {
  every spots: List<Spot> {
    if crossing.is_layout_at_beam(spots, rig.fixed, line) {
      @suit(rig.strain_in(found, allowance, spots, line))
    }
  }
}
