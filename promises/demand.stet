// Says what a vehicle's force is, with its impact.

part of demand

// The force from a vehicle whose axles are at `spots`, with its impact.
pub spec fn force_from(spots: [Spot], vehicle: Vehicle, impact: F64, line: Line) -> F64 {
  at_rest = crossing.force_from(spots, vehicle, line, spots.size)
  at_rest + at_rest * impact
}

// Whether `size` is that of the vehicle's largest force, either way.
pub spec fn is_largest(size: F64, line: Line, vehicle: Vehicle, impact: F64) -> Bool {
  is_reached = size == 0.0 or any placed: Placement {
    crossing.is_layout_of(placed.axles, vehicle, placed.heading, line)
      and force_from(placed.axles, vehicle, impact, line).abs() == size
  }

  is_reached and every spots: List<Spot> {
    if crossing.is_layout_at_beam(spots, vehicle, line) {
      force_from(spots, vehicle, impact, line).abs() <= size
    }
  }
}
