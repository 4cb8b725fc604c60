// Says what the search for an envelope knows as it goes.

part of envelope

pub spec fn Loads.is_moderate(self) -> Bool {
  @permanent.abs() <= bounds.max_total
    and every vehicle in @vehicles { vehicle.is_moderate() }
    and every patch in @patches { patch.is_moderate() }
}

spec fn Extreme.is_bounded(self) -> Bool {
  @force.abs() <= bounds.max_extreme and @from_vehicle.abs() <= bounds.max_total
}

spec fn Trial.is_true(self, line: Line, vehicles: [Vehicle]) -> Bool {
  @vehicle < vehicles.size and identical(@force, crossing.force(line, vehicles[@vehicle], @stop))
}
