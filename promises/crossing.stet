// Says which positions of a vehicle are tried, and what force each one causes.

part of crossing

pub spec fn Vehicle.is_moderate(self) -> Bool {
  every axle in @axles { is_moderate(axle.weight) }
}

// Whether `spots` has the vehicle's axles in order and exactly as far apart as they are, with those
// between the ends on the bridge, and those beyond them off it. A vehicle can be a hair to one side
// but not to both, so it can't have an axle just off each end. Axles in one place are on or off
// together.
pub spec fn is_layout_of(spots: [Spot], vehicle: Vehicle, heading: Heading, line: Line) -> Bool {
  axles = vehicle.axles
  (start, end) = (line.points[0].position, line.points[line.points.size - 1].position)
  is_off_both_ends = is_just_off(spots, start) and is_just_off(spots, end)
  spots.size == axles.size and not is_off_both_ends and every i, spot in spots {
    behind = axles[i].offset - axles[0].offset
    spot.position == spots[0].position + (if heading is :forward { -behind } else { behind })
      and if spot.is_on_bridge {
        start <= spot.position <= end and not is_just_off(spots, spot.position)
      } else {
        not start < spot.position < end
      }
  }
}

spec fn is_just_off(spots: [Spot], end: Int) -> Bool {
  any spot in spots { spot.position == end and not spot.is_on_bridge }
}

// Whether `spots` has the vehicle facing either way, with an axle on a floor beam or a hair beyond
// an end one.
pub spec fn is_layout_at_beam(spots: [Spot], vehicle: Vehicle, line: Line) -> Bool {
  (is_layout_of(spots, vehicle, :forward, line) or is_layout_of(spots, vehicle, :backward, line))
    and any spot in spots { is_at_beam(line, spot.position, :exact) }
}

spec fn is_at_beam(line: Line, position: Int, nudge: Nudge) -> Bool {
  match nudge {
    :exact => any point in line.points { position == point.position }
    :lower => position == line.points[0].position
    :higher => position == line.points[line.points.size - 1].position
  }
}

// The force from the first `count` axles, where those that are off the bridge are left out.
pub spec fn force_from(spots: [Spot], vehicle: Vehicle, line: Line, count: Int) -> F64 {
  decreases count

  if not 0 < count <= min(spots.size, vehicle.axles.size) { return 0.0 }
  others = force_from(spots, vehicle, line, count - 1)
  spot = spots[count - 1]
  if not (spot.is_on_bridge and line.start() <= spot.position <= line.end()) { return others }
  others + vehicle.axles[count - 1].weight * line.force_at(spot.position)
}
