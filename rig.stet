// Finds how far a vehicle with fixed axles may be loaded. Its factor doesn't say, since that's for
// scaling every axle. Under a factor below 1, a fixed axle keeps weight that the factor takes off.
// Under one above 1, a fixed axle that relieves a timber doesn't grow with the load.

import ./crossing { Axle, Stop, Vehicle }
import ./demand { Demand, Timber }
import ./influence { Line }

// A vehicle in two parts. Each has all of its axles, but those of the other part weigh nothing.
pub data Rig { fixed: Vehicle, load: Vehicle, impact: F64 }

pub fn Rig.new(vehicle: Vehicle, impact: F64) -> Rig {
  Rig { fixed: part_of(vehicle, true), load: part_of(vehicle, false), impact }
}

fn part_of(vehicle: Vehicle, is_fixed: Bool) -> Vehicle {
  axles = vehicle.axles.map(axle => {
    Axle { ..axle, weight: if axle.is_fixed == is_fixed { axle.weight } else { 0.0 } }
  })

  Vehicle { axles }
}

// Returns the most that the load may be multiplied by, up to the whole vehicle's factor. Any less
// is safe too. Returns none if the fixed axles alone overload a timber, or if a force overflows.
pub fn Rig.safe_scale(self, timbers: [Timber], factor: F64) -> F64? {
  var scale = factor
  for timber in timbers { scale = min(scale, try @scale_for(timber)) }

  // A vehicle that may cross is safe as it is, and rounding mustn't make it shed weight.
  if factor >= 1.0 { max(scale, 1.0) } else { scale }
}

// Under any load, the worst place is one of the stops, though not always the same one.
fn Rig.scale_for(self, timber: Timber) -> F64? {
  var scale = F64.infinity()
  for stop in crossing.stops(timber.line, @fixed) {
    fixed = force(timber.line, @fixed, stop, @impact)
    load = force(timber.line, @load, stop, @impact)
    scale = min(scale, try scale_within(timber.tension, fixed, load))
    scale = min(scale, try scale_within(timber.compression, fixed, load))
  }

  scale
}

fn force(line: Line, part: Vehicle, stop: Stop, impact: F64) -> F64 {
  at_rest = crossing.force(line, part, stop)
  at_rest + at_rest * impact
}

// Returns the scale at which the load uses up what the fixed axles leave of the reserve. It's
// infinite if the load adds no force in this sense.
fn scale_within(demand: Demand, fixed_force: F64, load_force: F64) -> F64? {
  // One part's force can overflow where the whole vehicle's doesn't.
  if not (fixed_force.is_finite() and load_force.is_finite()) { return none }

  Demand { sense, capacity, standing, .. } = demand
  used = sense.measure(standing.force)
  (fixed, load) = (sense.measure(fixed_force), sense.measure(load_force))
  room = capacity - used - fixed
  if room < 0.0 { return none }
  if load <= 0.0 { return F64.infinity() }

  // The room can overflow where the scale doesn't, but a quarter of it can't.
  if room.is_finite() {
    room / load
  } else {
    (capacity / 4.0 - used / 4.0 - fixed / 4.0) / load * 4.0
  }
}
