// Works out what a timber has to carry, with each vehicle kept apart so that it can be judged
// alone.

import ./envelope { Extreme, Loads, Placement }
import ./influence { Line, Sense }

// The most force that a timber can take each way. Both are sizes, so neither is negative.
pub data Capacity { tension: F64, compression: F64 }

// The most that one vehicle adds to a timber's force in one sense, with impact. Tension is
// positive.
pub data Pass { force: F64, placement: Placement? }

// What one timber can take in one sense, and what it's asked to.
pub data Demand {
  sense: Sense,
  capacity: F64,
  // The permanent force and the worst crowd, with no vehicle.
  standing: Extreme,
  // One for each vehicle.
  passes: List<Pass> = [],
}

pub data Timber { tension: Demand, compression: Demand }

pub spec fn Timber.has_passes(self, count: Int) -> Bool {
  @tension.passes.size == count and @compression.passes.size == count
}

pub fn Timber.demand(self, sense: Sense) -> read Demand {
  if sense is :tension { @tension } else { @compression }
}

// Returns the timber's reserve divided by the vehicle's force. That's infinite if the vehicle adds
// no force in this sense, or if the factor is too large to hold.
pub fn Demand.factor(self, vehicle: Size) -> F64 {
  require vehicle < @passes.size

  (used, force) = (@sense.measure(@standing.force), @sense.measure(@passes[vehicle].force))
  if force <= 0.0 { return F64.infinity() }

  // A reserve can overflow where its factor doesn't, and the timber still sets a limit then.
  reserve = @capacity - used
  if reserve.is_finite() { reserve / force } else { @capacity / force - used / force }
}

// Returns the timber's force with the vehicle and the crowd both at their worst.
pub fn Demand.extreme(self, vehicle: Size) -> Extreme {
  require vehicle < @passes.size

  Pass { force, placement } = @passes[vehicle]
  Extreme { ..@standing, force: @standing.force + force, from_vehicle: force, placement }
}

// Returns none if a force is too large for a float.
pub fn find(line: Line, loads: Loads, impacts: [F64], capacity: Capacity) -> Timber? {
  require impacts.size == loads.vehicles.size

  standing = try envelope.find(line, Loads { ..loads, vehicles: [] })
  var tension = Demand { sense: :tension, capacity: capacity.tension, standing: standing.tension }
  var compression = Demand {
    sense: :compression,
    capacity: capacity.compression,
    standing: standing.compression,
  }

  for index, impact in impacts {
    vehicles = loads.vehicles[index..index + 1]
    alone = try envelope.find(line, Loads { permanent: 0.0, vehicles, patches: [] })
    tension.passes.push(try pass(alone.tension, index, impact, tension.standing.force))
    compression.passes.push(try pass(alone.compression, index, impact, compression.standing.force))
  }

  Timber { tension, compression }
}

// `alone` is an extreme of just this vehicle. Returns none if the timber's whole force overflows.
fn pass(alone: Extreme, vehicle: Size, impact: F64, standing_force: F64) -> Pass? {
  // Multiplying by 1 + impact would round that first, and make 3,000 with 0.1 a hair over 3,300.
  force = alone.from_vehicle + alone.from_vehicle * impact
  if not (standing_force + force).is_finite() { return none }
  Pass { force, placement: alone.placement.map(placed => Placement { ..placed, vehicle }) }
}
