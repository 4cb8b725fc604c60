// Finds one timber's greatest tension and compression from its influence line.

part promises/envelope, proofs/envelope

import ./crossing { Heading, Spot, Stop, Vehicle }
import ./crowd { Patch, Stretch }
import ./influence { Line, Sense }
import ./proofs/bounds

// Where a vehicle stands.
pub data Placement {
  // The vehicle's index.
  vehicle: Size,
  heading: Heading,
  // One for each of the vehicle's axles, in their order.
  axles: List<Spot>,
}

// A force, and the arrangement that causes it. Tension is positive in every field.
pub data Extreme {
  // The sum of the parts below.
  force: F64,
  from_permanent: F64,
  from_vehicle: F64,
  from_crowd: F64,
  // None if no vehicle makes the force worse, wherever it stands.
  placement: Placement?,
  // Where the crowd stands, by patch and then along the bridge.
  stretches: List<Stretch>,
}

pub data Envelope {
  // The highest force. If it's negative, the timber never leaves compression.
  tension: Extreme,
  // The lowest force. If it's positive, the timber never leaves tension.
  compression: Extreme,
}

// What one timber may have to carry.
pub data Loads { permanent: F64, vehicles: [Vehicle], patches: [Patch] }

// The force from one of the vehicles at one of its stops.
data Trial { vehicle: Size, stop: Stop, force: F64 }

// Returns none if a force is too large for a float.
pub fn find(line: Line, loads: Loads) -> Envelope? {
  claim if line.is_moderate() and loads.is_moderate() {
    result is some(extremes) and extremes.tension.is_bounded() and extremes.compression.is_bounded()
  }

  claim if result is some(extremes) { extremes.covers(line, loads.vehicles) }
  claim if result is some(extremes) {
    extremes.tension.is_placed_truly(line, loads.vehicles)
      and extremes.compression.is_placed_truly(line, loads.vehicles)
  }

  claim if result is some(extremes) {
    extremes.tension.adds_up(loads.permanent, :tension)
      and extremes.compression.adds_up(loads.permanent, :compression)
  }

  claim if result is some(extremes) {
    extremes.tension.has_worst_crowd(line, loads.patches, :tension)
      and extremes.compression.has_worst_crowd(line, loads.patches, :compression)
  }

  trials = try_stops(line, loads.vehicles)

  // A NaN loses every comparison, so its stop would be passed over.
  if trials.any(trial => not trial.force.is_finite()) { return none }

  tension = extreme(line, loads, trials, :tension)
  compression = extreme(line, loads, trials, :compression)
  if not (tension.force.is_finite() and compression.force.is_finite()) { return none }
  Envelope { tension, compression }
}

fn try_stops(line: Line, vehicles: [Vehicle]) -> List<Trial> {
  claim every trial in result { trial.is_true(line, vehicles) }
  claim every vehicle in vehicles {
    every spots: List<Spot> {
      if crossing.is_layout_at_beam(spots, vehicle, line) {
        force = crossing.force_from(spots, vehicle, line, spots.size)
        any trial in result { identical(trial.force, force) }
      }
    }
  }

  var trials = List<Trial>()
  for index, vehicle in vehicles {
    for stop in crossing.stops(line, vehicle) {
      trials.push(Trial { vehicle: index, stop, force: crossing.force(line, vehicle, stop) })
    }
  }

  trials
}

// Returns the first of the worst trials, or none if an empty bridge is as bad.
fn worst(trials: [Trial], sense: Sense) -> Trial? {
  claim if result is some(chosen) {
    any trial in trials { identical(trial, chosen) }
  }

  claim if result is some(chosen) { sense.is_worse(chosen.force, 0.0) }
  claim every trial in trials { not sense.is_worse(trial.force, result?.force else 0.0) }

  var so_far: Trial? = none
  for trial in trials {
    if sense.is_worse(trial.force, so_far?.force else 0.0) { so_far = trial }
  }

  so_far
}

// The model is linear, so the vehicle and the crowd can each find their own worst place.
fn extreme(line: Line, loads: Loads, trials: [Trial], sense: Sense) -> Extreme {
  proved require every trial in trials { trial.is_true(line, loads.vehicles) }
  claim result.is_placed_truly(line, loads.vehicles)
  claim result.has_worst_crowd(line, loads.patches, sense)
  claim if result.force.is_finite() { result.adds_up(loads.permanent, sense) }
  claim if line.is_moderate() and loads.is_moderate() { result.is_bounded() }

  trial = worst(trials, sense)
  from_vehicle = trial?.force else 0.0
  people = crowd.worst(line, loads.patches, sense)
  prove if line.is_moderate() and loads.is_moderate() {
    (loads.permanent + from_vehicle + people.force).abs() <= bounds.max_extreme
  } by {
    crowd.force_is_bounded(line, loads.patches, sense, loads.patches.size)
    bounds.of_sum(loads.permanent, bounds.max_total, from_vehicle, bounds.max_total)
    bounds.of_sum(
      loads.permanent + from_vehicle,
      2.0 * bounds.max_total,
      people.force,
      bounds.max_total,
    )
  }

  Extreme {
    force: loads.permanent + from_vehicle + people.force,
    from_permanent: loads.permanent,
    from_vehicle,
    from_crowd: people.force,
    placement: trial.map(chosen => placement(line, loads.vehicles, chosen)),
    stretches: people.stretches,
  }
}

fn placement(line: Line, vehicles: [Vehicle], trial: Trial) -> Placement {
  require trial.vehicle < vehicles.size

  axles = crossing.spots(line, vehicles[trial.vehicle], trial.stop)
  Placement { vehicle: trial.vehicle, heading: trial.stop.heading, axles }
}
