// Slides a vehicle across the deck. Positions are whole numbers, so an axle that's put on a beam is
// exactly on it, and rounding can't stretch a vehicle or push an axle off the end.

part promises/crossing, proofs/crossing

import ./influence { Line, is_moderate }
import ./proofs/bounds

// Callers fill in axles and vehicles field by field, or as flat runs of numbers, so neither can
// gain a field.
pub data Axle {
  // The distance behind the vehicle's front, and not behind the previous axle.
  offset: i32,
  // The load on both wheels together.
  weight: F64,
}

pub data Vehicle {
  // From front to back.
  axles: List<Axle>,
}

// One axle of one of a call's vehicles. Both count from 0.
pub data AxleIndex { vehicle: Int, axle: Int }

pub fn AxleIndex.is_in(self, vehicles: [Vehicle]) -> Bool {
  0 <= @vehicle < vehicles.size and 0 <= @axle < vehicles[@vehicle].axles.size
}

// A vehicle that's going forward has its front toward the higher positions.
pub type Heading = forward | backward

// Where one axle stands.
pub data Spot {
  position: Int,
  // If this is false at an end beam's position, the axle is a hair beyond that beam.
  is_on_bridge: Bool,
}

// A timber's force jumps when an axle passes an end beam that loads it, so the worst place may be a
// hair to one side. A nudge stands for that limit.
pub type Nudge = exact | lower | higher

// A beam's position, plus or minus an axle's offset.
pub type Front = Int where -(1 << 32) <= it <= 1 << 32

// A place where a vehicle is stopped to measure the forces.
pub data Stop { heading: Heading, front: Front, nudge: Nudge = :exact }

fn Stop.position_of(self, axle: Axle) -> Int {
  match @heading {
    :forward => @front - axle.offset
    :backward => @front + axle.offset
  }
}

fn Stop.spot_of(self, axle: Axle, line: Line) -> Spot {
  // An axle that's exactly on an end beam is on the bridge.
  claim if @nudge is :exact and is_at_beam(line, result.position, :exact) { result.is_on_bridge }

  // A nudge takes it off just the end that it points beyond.
  claim if is_at_beam(line, result.position, :lower) { result.is_on_bridge == (@nudge != :lower) }
  claim if is_at_beam(line, result.position, :higher) { result.is_on_bridge == (@nudge != :higher) }

  position = @position_of(axle)
  is_on_bridge = match @nudge {
    :exact => line.start() <= position <= line.end()
    :lower => line.start() < position <= line.end()
    :higher => line.start() <= position < line.end()
  }

  Spot { position, is_on_bridge }
}

// Returns where each axle stands.
pub fn spots(line: Line, vehicle: Vehicle, stop: Stop) -> List<Spot> {
  claim is_layout_of(result, vehicle, stop.heading, line)

  vehicle.axles.map(axle => stop.spot_of(axle, line))
}

// Returns the force that a vehicle at `stop` puts in the timber.
pub fn force(line: Line, vehicle: Vehicle, stop: Stop) -> F64 {
  spec placed = vehicle.axles.map(axle => stop.spot_of(axle, line))
  claim identical(result, force_from(placed, vehicle, line, placed.size))
  claim if line.is_moderate() and vehicle.is_moderate() { result.abs() <= bounds.max_total }

  var total = 0.0
  for axle in vehicle.axles {
    spot = stop.spot_of(axle, line)
    if not spot.is_on_bridge { continue }

    unit_force = line.force_at(spot.position)
    proof if line.is_moderate() and vehicle.is_moderate() {
      bounds.of_product(axle.weight, 1e100, unit_force, 2e100)
      bounds.of_total(total, axle.weight * unit_force)
    }

    total += axle.weight * unit_force
  }

  total
}

// Lists every stop that can be the worst. The force is linear in the vehicle's position until an
// axle reaches a beam, so nothing in between is worse than both of the stops around it.
pub fn stops(line: Line, vehicle: Vehicle) -> List<Stop> {
  claim every stop: Stop {
    if is_critical(line, vehicle, stop) { result.has(stop) }
  }

  claim every layout: List<Spot> {
    if is_layout_at_beam(layout, vehicle, line) {
      any stop in result { stop.gives(layout, vehicle, line) }
    }
  }

  prove every layout: List<Spot> {
    if is_layout_at_beam(layout, vehicle, line) {
      any stop: Stop {
        is_critical(line, vehicle, stop) and stop.gives(layout, vehicle, line)
      }
    }
  } by {
    layout_has_a_stop(layout, vehicle, line)
  }

  vehicle.axles.flat_map(axle => stops_for(line, axle, :forward))
    + vehicle.axles.flat_map(axle => stops_for(line, axle, :backward))
}

fn stops_for(line: Line, axle: Axle, heading: Heading) -> List<Stop> {
  claim every stop: Stop {
    if stop.heading == heading and is_at_beam(line, stop.position_of(axle), stop.nudge) {
      result.has(stop)
    }
  }

  var axle_stops = line.points.map(point => stop_with(axle, point.position, heading, :exact))
  axle_stops.push(stop_with(axle, line.start(), heading, :lower))
  axle_stops.push(stop_with(axle, line.end(), heading, :higher))
  axle_stops
}

// Returns the stop that puts `axle` at `position`.
fn stop_with(axle: Axle, position: i32, heading: Heading, nudge: Nudge) -> Stop {
  front = match heading {
    :forward => Int(position) + axle.offset
    :backward => Int(position) - axle.offset
  }

  Stop { heading, front, nudge }
}
