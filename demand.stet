// Works out what a timber has to carry, with each vehicle kept apart so that it can be judged
// alone.

import ./envelope { Extreme, Loads, Placement }
import ./influence { Line, Sense }

// The most force that a timber can take each way. Both are sizes, so neither is negative.
pub data Capacity { tension: F64, compression: F64 }

// The most that one vehicle adds to a timber's force in one sense, with impact. Tension is
// positive.
pub data Pass { force: F64, placement: Placement? }

// What one timber can take in one sense, and what it's asked to.
pub data Demand {
  sense: Sense,
  capacity: F64,
  // The permanent force and the worst crowd, with no vehicle.
  standing: Extreme,
  // One for each vehicle.
  passes: List<Pass> = [],
}

pub data Timber { tension: Demand, compression: Demand }

// Returns none if a force is too large for a float.
pub fn find(line: Line, loads: Loads, impacts: [F64], capacity: Capacity) -> Timber? {
  require impacts.size == loads.vehicles.size

  standing = try envelope.find(line, Loads { ..loads, vehicles: [] })
  var tension = Demand { sense: :tension, capacity: capacity.tension, standing: standing.tension }
  var compression = Demand {
    sense: :compression,
    capacity: capacity.compression,
    standing: standing.compression,
  }

  for index, impact in impacts {
    vehicles = loads.vehicles[index..index + 1]
    alone = try envelope.find(line, Loads { permanent: 0.0, vehicles, patches: [] })
    tension.passes.push(try pass(alone.tension, index, impact, tension.standing.force))
    compression.passes.push(try pass(alone.compression, index, impact, compression.standing.force))
  }

  Timber { tension, compression }
}

// `alone` is an extreme of just this vehicle. Returns none if the timber's whole force overflows.
fn pass(alone: Extreme, vehicle: Size, impact: F64, standing_force: F64) -> Pass? {
  // Multiplying by 1 + impact would round that first, and make 3,000 with 0.1 a hair over 3,300.
  force = alone.from_vehicle + alone.from_vehicle * impact
  if not (standing_force + force).is_finite() { return none }
  Pass { force, placement: alone.placement.map(placed => Placement { ..placed, vehicle }) }
}
