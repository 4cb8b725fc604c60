// Finds one timber's greatest tension and compression from its influence line.

import ./crossing { Heading, Spot, Stop, Vehicle }
import ./influence { Line, Sense }

// Where a vehicle stands.
pub data Placement {
  // The vehicle's index.
  vehicle: Size,
  heading: Heading,
  // One for each of the vehicle's axles, in their order.
  axles: List<Spot>,
}

// A force, and the arrangement that causes it. Tension is positive in every field.
pub data Extreme {
  // The sum of the parts below.
  force: F64,
  from_permanent: F64,
  from_vehicle: F64,
  // None if no vehicle makes the force worse, wherever it stands.
  placement: Placement?,
}

pub data Envelope {
  // The highest force. If it's negative, the timber never leaves compression.
  tension: Extreme,
  // The lowest force. If it's positive, the timber never leaves tension.
  compression: Extreme,
}

// The force from one of the vehicles at one of its stops.
data Trial { vehicle: Size, stop: Stop, force: F64 }

// Returns none if a force is too large for a float.
pub fn find(line: Line, permanent: F64, vehicles: [Vehicle]) -> Envelope? {
  trials = try_stops(line, vehicles)

  // A NaN loses every comparison, so its stop would be passed over.
  if trials.any(trial => not trial.force.is_finite()) { return none }

  tension = extreme(line, permanent, vehicles, worst(trials, :tension))
  compression = extreme(line, permanent, vehicles, worst(trials, :compression))
  if not (tension.force.is_finite() and compression.force.is_finite()) { return none }
  Envelope { tension, compression }
}

fn try_stops(line: Line, vehicles: [Vehicle]) -> List<Trial> {
  var trials = List<Trial>()
  for index, vehicle in vehicles {
    for stop in crossing.stops(line, vehicle) {
      trials.push(Trial { vehicle: index, stop, force: crossing.force(line, vehicle, stop) })
    }
  }

  trials
}

// Returns the first of the worst trials, or none if an empty bridge is as bad.
fn worst(trials: [Trial], sense: Sense) -> Trial? {
  var found: Trial? = none
  for trial in trials {
    if sense.is_worse(trial.force, found?.force else 0.0) { found = trial }
  }

  found
}

fn extreme(line: Line, permanent: F64, vehicles: [Vehicle], trial: Trial?) -> Extreme {
  from_vehicle = trial?.force else 0.0
  Extreme {
    force: permanent + from_vehicle,
    from_permanent: permanent,
    from_vehicle,
    placement: trial.map(chosen => placement(line, vehicles, chosen)),
  }
}

fn placement(line: Line, vehicles: [Vehicle], trial: Trial) -> Placement {
  axles = vehicles[trial.vehicle].axles.map(axle => trial.stop.spot_of(axle, line))
  Placement { vehicle: trial.vehicle, heading: trial.stop.heading, axles }
}
