// Says what it means for a rig's load to fit in a timber's reserve.

part of traffic

spec fn is_marked(fixed_axles: [AxleIndex], vehicle: Int, axle: Int) -> Bool {
  any mark in fixed_axles { mark.vehicle == vehicle and mark.axle == axle }
}

// Whether this is the vehicle at `index`, with each marked axle's weight in the fixed part, and
// each other's in the load.
pub spec fn Rig.splits(self, vehicle: Vehicle, index: Int, fixed_axles: [AxleIndex]) -> Bool {
  @fixed.axles.size == vehicle.axles.size == @load.axles.size and every i, axle in vehicle.axles {
    (fixed, load) = (@fixed.axles[i], @load.axles[i])
    is_fixed = is_marked(fixed_axles, index, i)
    fixed.offset == axle.offset == load.offset
      and identical(fixed.weight, if is_fixed { axle.weight } else { 0.0 })
      and identical(load.weight, if is_fixed { 0.0 } else { axle.weight })
  }
}

// One timber in one sense, with a rig in one position.
pub spec data Strain {
  // What the fixed axles leave of the reserve and the allowance for rounding.
  room: F64,
  // How much of that the load takes, as it was given.
  load: F64,
}

pub spec fn Rig.strain_at(
  self,
  impact: F64,
  spots: [Spot],
  line: Line,
  sense: Sense,
  reserve: F64,
) -> Strain {
  fixed = demand.force_from(spots, @fixed, impact, line)
  load = demand.force_from(spots, @load, impact, line)
  if sense is :tension {
    Strain { room: reserve - fixed, load }
  } else {
    Strain { room: reserve - -fixed, load: -load }
  }
}

// Whether the load fits in the room when it's multiplied by `scale`. A room that overflows is left
// to the tests.
spec fn Strain.bears(self, scale: F64) -> Bool {
  if @load > 0.0 {
    @room >= 0.0 and if @room.is_finite() { scale <= @room / @load }
  } else {
    @room >= 0.0 or (@load < 0.0 and scale >= @room / @load)
  }
}

// Whether the scaled load fits, or else is no worse than that of a vehicle that may cross.
spec fn Strain.allows(self, scale: F64, factor: F64) -> Bool {
  is_no_worse = scale == 1.0 or (scale > 1.0 and @load < 0.0) or (scale < 1.0 and @load > 0.0)
  @bears(scale) or (factor >= 1.0 and is_no_worse)
}

pub spec fn Strain.allows_all(self, scales: Scales, factor: F64) -> Bool {
  every scale: F64 {
    if scales.least <= scale <= scales.most { @allows(scale, factor) }
  }
}

// Whether the rig fits in the reserve wherever it stands, empty or with its load scaled by
// `factor`.
pub spec fn Rig.fits(
  self,
  impact: F64,
  line: Line,
  sense: Sense,
  reserve: F64,
  factor: F64,
) -> Bool {
  every spots: List<Spot> {
    every heading: Heading {
      if crossing.is_layout_of(spots, @fixed, heading, line) {
        @strain_at(impact, spots, line, sense, reserve).is_within(factor)
      }
    }
  }
}

spec fn Strain.is_within(self, factor: F64) -> Bool {
  @room.is_finite() and @load.is_finite() and @room >= 0.0 and @bears(factor)
}
