// Shows that the stops take in every position that has to be tried.

part of crossing

// Whether a stop puts an axle on a floor beam, or a hair beyond an end one.
spec fn is_critical(line: Line, vehicle: Vehicle, stop: Stop) -> Bool {
  any axle in vehicle.axles { is_at_beam(line, stop.position_of(axle), stop.nudge) }
}

spec fn Stop.gives(self, layout: [Spot], vehicle: Vehicle, line: Line) -> Bool {
  identical(vehicle.axles.map(axle => @spot_of(axle, line)), layout)
}

// A Stop can hold every position that puts an axle at a beam.
proof fn layout_has_a_stop(layout: [Spot], vehicle: Vehicle, line: Line) {
  require is_layout_at_beam(layout, vehicle, line)
  claim any stop: Stop {
    is_critical(line, vehicle, stop) and stop.gives(layout, vehicle, line)
  }

  heading: Heading = if is_layout_of(layout, vehicle, :forward, line) {
    :forward
  } else {
    :backward
  }

  nudge: Nudge = if is_just_off(layout, line.start()) {
    :lower
  } else if is_just_off(layout, line.end()) {
    :higher
  } else {
    :exact
  }

  offset = vehicle.axles[0].offset
  front = layout[0].position + (if heading is :forward { offset } else { -offset })
  stop = Stop { heading, front, nudge }
  prove every i, axle in vehicle.axles { stop.spot_of(axle, line) == layout[i] }
  prove is_critical(line, vehicle, stop) and stop.gives(layout, vehicle, line)
}
