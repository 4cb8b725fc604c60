// Slides a vehicle across the deck. Positions are whole numbers, so an axle that's put on a beam is
// exactly on it, and rounding can't stretch a vehicle or push an axle off the end.

import ./bounds
import ./influence { Line, is_moderate }

// Callers fill in axles and vehicles field by field, or as flat runs of numbers, so neither can
// gain a field.
pub data Axle {
  // The distance behind the vehicle's front, and not behind the previous axle.
  offset: i32,
  // The load on both wheels together.
  weight: F64,
}

pub data Vehicle {
  // From front to back.
  axles: List<Axle>,
}

// One axle of one of a call's vehicles. Both count from 0.
pub data AxleIndex { vehicle: Int, axle: Int }

pub fn AxleIndex.is_in(self, vehicles: [Vehicle]) -> Bool {
  0 <= @vehicle < vehicles.size and 0 <= @axle < vehicles[@vehicle].axles.size
}

pub spec fn Vehicle.is_moderate(self) -> Bool {
  every axle in @axles { is_moderate(axle.weight) }
}

// A vehicle that's going forward has its front toward the higher positions.
pub type Heading = forward | backward

// Where one axle stands.
pub data Spot {
  position: Int,
  // If this is false at an end beam's position, the axle is a hair beyond that beam.
  is_on_bridge: Bool,
}

// A timber's force jumps when an axle passes an end beam that loads it, so the worst place may be a
// hair to one side. A nudge stands for that limit.
pub type Nudge = exact | lower | higher

// A beam's position, plus or minus an axle's offset.
pub type Front = Int where -(1 << 32) <= it <= 1 << 32

// A place where a vehicle is stopped to measure the forces.
pub data Stop { heading: Heading, front: Front, nudge: Nudge = :exact }

fn Stop.position_of(self, axle: Axle) -> Int {
  match @heading {
    :forward => @front - axle.offset
    :backward => @front + axle.offset
  }
}

fn Stop.spot_of(self, axle: Axle, line: Line) -> Spot {
  // An axle that's exactly on an end beam is on the bridge.
  claim if @nudge is :exact and is_at_beam(line, result.position, :exact) { result.is_on_bridge }

  // A nudge takes it off just the end that it points beyond.
  claim if is_at_beam(line, result.position, :lower) { result.is_on_bridge == (@nudge != :lower) }
  claim if is_at_beam(line, result.position, :higher) { result.is_on_bridge == (@nudge != :higher) }

  position = @position_of(axle)
  is_on_bridge = match @nudge {
    :exact => line.start() <= position <= line.end()
    :lower => line.start() < position <= line.end()
    :higher => line.start() <= position < line.end()
  }

  Spot { position, is_on_bridge }
}

// Whether `spots` has the vehicle's axles in order and exactly as far apart as they are, with those
// between the ends on the bridge, and those beyond them off it. A vehicle can be a hair to one side
// but not to both, so it can't have an axle just off each end. Axles in one place are on or off
// together.
pub spec fn is_layout_of(spots: [Spot], vehicle: Vehicle, heading: Heading, line: Line) -> Bool {
  axles = vehicle.axles
  (start, end) = (line.points[0].position, line.points[line.points.size - 1].position)
  is_off_both_ends = is_just_off(spots, start) and is_just_off(spots, end)
  spots.size == axles.size and not is_off_both_ends and every i, spot in spots {
    behind = axles[i].offset - axles[0].offset
    spot.position == spots[0].position + (if heading is :forward { -behind } else { behind })
      and if spot.is_on_bridge {
        start <= spot.position <= end and not is_just_off(spots, spot.position)
      } else {
        not start < spot.position < end
      }
  }
}

spec fn is_just_off(spots: [Spot], end: Int) -> Bool {
  any spot in spots { spot.position == end and not spot.is_on_bridge }
}

// Whether `spots` has the vehicle facing either way, with an axle on a floor beam or a hair beyond
// an end one.
pub spec fn is_layout_at_beam(spots: [Spot], vehicle: Vehicle, line: Line) -> Bool {
  (is_layout_of(spots, vehicle, :forward, line) or is_layout_of(spots, vehicle, :backward, line))
    and any spot in spots { is_at_beam(line, spot.position, :exact) }
}

// The force from the first `count` axles, where those that are off the bridge are left out.
pub spec fn force_from(spots: [Spot], vehicle: Vehicle, line: Line, count: Int) -> F64 {
  decreases count

  if not 0 < count <= min(spots.size, vehicle.axles.size) { return 0.0 }
  others = force_from(spots, vehicle, line, count - 1)
  spot = spots[count - 1]
  if not (spot.is_on_bridge and line.start() <= spot.position <= line.end()) { return others }
  others + vehicle.axles[count - 1].weight * line.force_at(spot.position)
}

// Returns where each axle stands.
pub fn spots(line: Line, vehicle: Vehicle, stop: Stop) -> List<Spot> {
  claim is_layout_of(result, vehicle, stop.heading, line)

  vehicle.axles.map(axle => stop.spot_of(axle, line))
}

// Returns the force that a vehicle at `stop` puts in the timber.
pub fn force(line: Line, vehicle: Vehicle, stop: Stop) -> F64 {
  spec placed = vehicle.axles.map(axle => stop.spot_of(axle, line))
  claim identical(result, force_from(placed, vehicle, line, placed.size))
  claim if line.is_moderate() and vehicle.is_moderate() { result.abs() <= 1e230 }

  var total = 0.0
  for axle in vehicle.axles {
    spot = stop.spot_of(axle, line)
    if not spot.is_on_bridge { continue }

    unit_force = line.force_at(spot.position)
    proof if line.is_moderate() and vehicle.is_moderate() {
      bounds.of_product(axle.weight, 1e100, unit_force, 2e100)
      bounds.of_total(total, axle.weight * unit_force)
    }

    total += axle.weight * unit_force
  }

  total
}

// Whether a stop puts an axle on a floor beam, or a hair beyond an end one.
spec fn is_critical(line: Line, vehicle: Vehicle, stop: Stop) -> Bool {
  any axle in vehicle.axles { is_at_beam(line, stop.position_of(axle), stop.nudge) }
}

spec fn is_at_beam(line: Line, position: Int, nudge: Nudge) -> Bool {
  match nudge {
    :exact => any point in line.points { position == point.position }
    :lower => position == line.points[0].position
    :higher => position == line.points[line.points.size - 1].position
  }
}

// Lists every stop that can be the worst. The force is linear in the vehicle's position until an
// axle reaches a beam, so nothing in between is worse than both of the stops around it.
pub fn stops(line: Line, vehicle: Vehicle) -> List<Stop> {
  claim every stop: Stop {
    if is_critical(line, vehicle, stop) { result.has(stop) }
  }

  claim every layout: List<Spot> {
    if is_layout_at_beam(layout, vehicle, line) {
      any stop in result { stop.gives(layout, vehicle, line) }
    }
  }

  prove every layout: List<Spot> {
    if is_layout_at_beam(layout, vehicle, line) {
      any stop: Stop {
        is_critical(line, vehicle, stop) and stop.gives(layout, vehicle, line)
      }
    }
  } by {
    layout_has_a_stop(layout, vehicle, line)
  }

  vehicle.axles.flat_map(axle => stops_for(line, axle, :forward))
    + vehicle.axles.flat_map(axle => stops_for(line, axle, :backward))
}

spec fn Stop.gives(self, layout: [Spot], vehicle: Vehicle, line: Line) -> Bool {
  identical(vehicle.axles.map(axle => @spot_of(axle, line)), layout)
}

// A Stop can hold every position that puts an axle at a beam.
proof fn layout_has_a_stop(layout: [Spot], vehicle: Vehicle, line: Line) {
  require is_layout_at_beam(layout, vehicle, line)
  claim any stop: Stop {
    is_critical(line, vehicle, stop) and stop.gives(layout, vehicle, line)
  }

  heading: Heading = if is_layout_of(layout, vehicle, :forward, line) {
    :forward
  } else {
    :backward
  }

  nudge: Nudge = if is_just_off(layout, line.start()) {
    :lower
  } else if is_just_off(layout, line.end()) {
    :higher
  } else {
    :exact
  }

  offset = vehicle.axles[0].offset
  front = layout[0].position + (if heading is :forward { offset } else { -offset })
  stop = Stop { heading, front, nudge }
  prove every i, axle in vehicle.axles { stop.spot_of(axle, line) == layout[i] }
  prove is_critical(line, vehicle, stop) and stop.gives(layout, vehicle, line)
}

fn stops_for(line: Line, axle: Axle, heading: Heading) -> List<Stop> {
  claim every stop: Stop {
    if stop.heading == heading and is_at_beam(line, stop.position_of(axle), stop.nudge) {
      result.has(stop)
    }
  }

  var found = line.points.map(point => stop_with(axle, point.position, heading, :exact))
  found.push(stop_with(axle, line.start(), heading, :lower))
  found.push(stop_with(axle, line.end(), heading, :higher))
  found
}

// Returns the stop that puts `axle` at `position`.
fn stop_with(axle: Axle, position: i32, heading: Heading, nudge: Nudge) -> Stop {
  front = match heading {
    :forward => Int(position) + axle.offset
    :backward => Int(position) - axle.offset
  }

  Stop { heading, front, nudge }
}
