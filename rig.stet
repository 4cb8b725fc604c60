// Finds how far a vehicle with fixed axles may be loaded. Its factor doesn't say, since that's for
// scaling every axle. Under a factor below 1, a fixed axle keeps weight that the factor takes off.
// Under one above 1, a fixed axle that relieves a timber doesn't grow with the load.

import ./crossing { Axle, Stop, Vehicle }
import ./demand { Demand, Timber }
import ./influence { Line }

// A vehicle in two parts. Each has all of its axles, but those of the other part weigh nothing.
pub data Rig { fixed: Vehicle, load: Vehicle, impact: F64 }

pub fn Rig.new(vehicle: Vehicle, impact: F64) -> Rig {
  Rig { fixed: part_of(vehicle, true), load: part_of(vehicle, false), impact }
}

fn part_of(vehicle: Vehicle, is_fixed: Bool) -> Vehicle {
  axles = vehicle.axles.map(axle => {
    Axle { ..axle, weight: if axle.is_fixed == is_fixed { axle.weight } else { 0.0 } }
  })

  Vehicle { axles }
}

// What the load may be multiplied by. There's a least, since a load can relieve a timber that the
// fixed axles would overload.
pub data Scales { least: F64, most: F64 }

const any_scale = Scales { least: 0.0, most: F64.infinity() }
const no_scale = Scales { least: F64.infinity(), most: 0.0 }

fn Scales.narrow(edit self, other: Scales) {
  @least = max(@least, other.least)
  @most = min(@most, other.most)
}

// Returns the scales that overload no timber, up to the whole vehicle's factor.
pub fn Rig.safe_scales(self, timbers: [Timber], factor: F64) -> Scales {
  var safe = Scales { least: 0.0, most: factor }
  for timber in timbers { safe.narrow(@scales_for(timber)) }

  // A vehicle that may cross is safe as it is, whatever rounding does to its two parts.
  if factor < 1.0 { return safe }
  Scales { least: min(safe.least, 1.0), most: max(safe.most, 1.0) }
}

// Under any load, the worst place is one of the stops, though not always the same one.
fn Rig.scales_for(self, timber: Timber) -> Scales {
  var safe = any_scale
  for stop in crossing.stops(timber.line, @fixed) {
    fixed = force(timber.line, @fixed, stop, @impact)
    load = force(timber.line, @load, stop, @impact)
    safe.narrow(scales_within(timber.tension, fixed, load))
    safe.narrow(scales_within(timber.compression, fixed, load))
  }

  safe
}

fn force(line: Line, part: Vehicle, stop: Stop, impact: F64) -> F64 {
  at_rest = crossing.force(line, part, stop)
  at_rest + at_rest * impact
}

// Returns the scales at which the load stays within what the fixed axles leave of the reserve.
fn scales_within(demand: Demand, fixed_force: F64, load_force: F64) -> Scales {
  // One part's force can overflow where the whole vehicle's doesn't.
  if not (fixed_force.is_finite() and load_force.is_finite()) { return no_scale }

  Demand { sense, capacity, standing, .. } = demand
  used = sense.measure(standing.force)
  (fixed, load) = (sense.measure(fixed_force), sense.measure(load_force))
  room = capacity - used - fixed
  if room < 0.0 {
    return if load < 0.0 { Scales { ..any_scale, least: room / load } } else { no_scale }
  }

  if load <= 0.0 { return any_scale }
  if room.is_finite() { return Scales { ..any_scale, most: room / load } }

  // The room can overflow where the scale doesn't, but a quarter of it can't.
  Scales { ..any_scale, most: (capacity / 4.0 - used / 4.0 - fixed / 4.0) / load * 4.0 }
}
