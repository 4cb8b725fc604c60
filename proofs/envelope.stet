// Says what the search for an envelope knows as it goes.

part of envelope

pub spec fn Loads.is_moderate(self) -> Bool {
  @permanent.abs() <= 1e230
    and every vehicle in @vehicles { vehicle.is_moderate() }
    and every patch in @patches { patch.is_moderate() }
}

spec fn Extreme.is_bounded(self) -> Bool { @force.abs() <= 1e231 and @from_vehicle.abs() <= 1e230 }

spec fn Trial.is_true(self, line: Line, vehicles: [Vehicle]) -> Bool {
  @vehicle < vehicles.size and identical(@force, crossing.force(line, vehicles[@vehicle], @stop))
}
