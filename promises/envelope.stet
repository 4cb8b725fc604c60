// Says what a timber's rating has to mean.

part of envelope

// Whether no vehicle goes beyond the envelope with an axle at a beam. This speaks of where the
// axles stand, and not of stops, so that it also counts a position that a Stop couldn't hold.
pub spec fn Envelope.covers(self, line: Line, vehicles: [Vehicle]) -> Bool {
  every vehicle in vehicles {
    every spots: List<Spot> {
      if crossing.is_layout_at_beam(spots, vehicle, line) {
        force = crossing.force_from(spots, vehicle, line, spots.size)
        @compression.from_vehicle <= force <= @tension.from_vehicle
      }
    }
  }
}

// Whether the reported vehicle keeps its shape, and its axles on the bridge cause its force.
pub spec fn Extreme.is_placed_truly(self, line: Line, vehicles: [Vehicle]) -> Bool {
  placed = @placement else return @from_vehicle == 0.0
  vehicle = vehicles.get(placed.vehicle) else return false
  crossing.is_layout_of(placed.axles, vehicle, placed.heading, line)
    and identical(
      @from_vehicle,
      crossing.force_from(placed.axles, vehicle, line, placed.axles.size),
    )
}

// Whether the force is the sum of its parts, and the live ones pull the way that they should.
pub spec fn Extreme.adds_up(self, permanent: F64, sense: Sense) -> Bool {
  @force.is_finite()
    and identical(@from_permanent, permanent)
    and @force == @from_permanent + @from_vehicle + @from_crowd
    and match sense {
      :tension => @from_vehicle >= 0.0 and @from_crowd >= 0.0
      :compression => @from_vehicle <= 0.0 and @from_crowd <= 0.0
    }
}

// Whether the crowd is the worst that the patches can hold, and is reported where it stands.
pub spec fn Extreme.has_worst_crowd(self, line: Line, patches: [Patch], sense: Sense) -> Bool {
  identical(@from_crowd, crowd.worst_force(line, patches, sense, patches.size))
    and crowd.is_worst_layout(@stretches, line, patches, sense)
    and crowd.stays_inside(@stretches, line, patches)
    and crowd.is_in_order(@stretches)
}
