// Finds one timber's greatest tension and compression from its influence line.

import ./bounds
import ./crossing { Heading, Spot, Stop, Vehicle }
import ./crowd { Patch, Stretch }
import ./influence { Line, Sense }

// Where a vehicle stands.
pub data Placement {
  // The vehicle's index.
  vehicle: Size,
  heading: Heading,
  // One for each of the vehicle's axles, in their order.
  axles: List<Spot>,
}

// A force, and the arrangement that causes it. Tension is positive in every field.
pub data Extreme {
  // The sum of the parts below.
  force: F64,
  from_permanent: F64,
  from_vehicle: F64,
  from_crowd: F64,
  // None if no vehicle makes the force worse, wherever it stands.
  placement: Placement?,
  // Where the crowd stands, by patch and then along the bridge.
  stretches: List<Stretch>,
}

pub data Envelope {
  // The highest force. If it's negative, the timber never leaves compression.
  tension: Extreme,
  // The lowest force. If it's positive, the timber never leaves tension.
  compression: Extreme,
}

// What one timber may have to carry.
pub data Loads { permanent: F64, vehicles: [Vehicle], patches: [Patch] }

pub spec fn Loads.is_moderate(self) -> Bool {
  @permanent.abs() <= 1e230
    and every vehicle in @vehicles { vehicle.is_moderate() }
    and every patch in @patches { patch.is_moderate() }
}

spec fn Extreme.is_bounded(self) -> Bool { @force.abs() <= 1e231 and @from_vehicle.abs() <= 1e230 }

// The force from one of the vehicles at one of its stops.
data Trial { vehicle: Size, stop: Stop, force: F64 }

// Whether no vehicle goes beyond the envelope with an axle at a beam. This speaks of where the
// axles stand, and not of stops, so that it also counts a position that a Stop couldn't hold.
pub spec fn Envelope.covers(self, line: Line, vehicles: [Vehicle]) -> Bool {
  every vehicle in vehicles {
    every spots: List<Spot> {
      if crossing.is_layout_at_beam(spots, vehicle, line) {
        force = crossing.force_from(spots, vehicle, line, spots.size)
        @compression.from_vehicle <= force <= @tension.from_vehicle
      }
    }
  }
}

// Whether the reported vehicle keeps its shape, and its axles on the bridge cause its force.
pub spec fn Extreme.is_placed_truly(self, line: Line, vehicles: [Vehicle]) -> Bool {
  placed = @placement else return @from_vehicle == 0.0
  vehicle = vehicles.get(placed.vehicle) else return false
  crossing.is_layout_of(placed.axles, vehicle, placed.heading, line)
    and identical(
      @from_vehicle,
      crossing.force_from(placed.axles, vehicle, line, placed.axles.size),
    )
}

// Whether the force is the sum of its parts, and the live ones pull the way that they should.
pub spec fn Extreme.adds_up(self, permanent: F64, sense: Sense) -> Bool {
  @force.is_finite()
    and identical(@from_permanent, permanent)
    and @force == @from_permanent + @from_vehicle + @from_crowd
    and match sense {
      :tension => @from_vehicle >= 0.0 and @from_crowd >= 0.0
      :compression => @from_vehicle <= 0.0 and @from_crowd <= 0.0
    }
}

// Whether the crowd is the worst that the patches can hold, and is reported where it stands.
pub spec fn Extreme.has_worst_crowd(self, line: Line, patches: [Patch], sense: Sense) -> Bool {
  identical(@from_crowd, crowd.worst_force(line, patches, sense, patches.size))
    and crowd.is_worst_layout(@stretches, line, patches, sense)
    and crowd.stays_inside(@stretches, line, patches)
    and crowd.is_in_order(@stretches)
}

spec fn Trial.is_true(self, line: Line, vehicles: [Vehicle]) -> Bool {
  @vehicle < vehicles.size and identical(@force, crossing.force(line, vehicles[@vehicle], @stop))
}

// Returns none if a force is too large for a float.
pub fn find(line: Line, loads: Loads) -> Envelope? {
  claim if line.is_moderate() and loads.is_moderate() {
    result is some(found) and found.tension.is_bounded() and found.compression.is_bounded()
  }

  claim if result is some(found) { found.covers(line, loads.vehicles) }
  claim if result is some(found) {
    found.tension.is_placed_truly(line, loads.vehicles)
      and found.compression.is_placed_truly(line, loads.vehicles)
  }

  claim if result is some(found) {
    found.tension.adds_up(loads.permanent, :tension)
      and found.compression.adds_up(loads.permanent, :compression)
  }

  claim if result is some(found) {
    found.tension.has_worst_crowd(line, loads.patches, :tension)
      and found.compression.has_worst_crowd(line, loads.patches, :compression)
  }

  trials = try_stops(line, loads.vehicles)

  // A NaN loses every comparison, so its stop would be passed over.
  if trials.any(trial => not trial.force.is_finite()) { return none }

  tension = extreme(line, loads, trials, :tension)
  compression = extreme(line, loads, trials, :compression)
  if not (tension.force.is_finite() and compression.force.is_finite()) { return none }
  Envelope { tension, compression }
}

fn try_stops(line: Line, vehicles: [Vehicle]) -> List<Trial> {
  claim every trial in result { trial.is_true(line, vehicles) }
  claim every vehicle in vehicles {
    every spots: List<Spot> {
      if crossing.is_layout_at_beam(spots, vehicle, line) {
        force = crossing.force_from(spots, vehicle, line, spots.size)
        any trial in result { identical(trial.force, force) }
      }
    }
  }

  var trials = List<Trial>()
  for index, vehicle in vehicles {
    for stop in crossing.stops(line, vehicle) {
      trials.push(Trial { vehicle: index, stop, force: crossing.force(line, vehicle, stop) })
    }
  }

  trials
}

// Returns the first of the worst trials, or none if an empty bridge is as bad.
fn worst(trials: [Trial], sense: Sense) -> Trial? {
  claim if result is some(chosen) {
    any trial in trials { identical(trial, chosen) }
  }

  claim if result is some(chosen) { sense.is_worse(chosen.force, 0.0) }
  claim every trial in trials { not sense.is_worse(trial.force, result?.force else 0.0) }

  var found: Trial? = none
  for trial in trials {
    if sense.is_worse(trial.force, found?.force else 0.0) { found = trial }
  }

  found
}

// The model is linear, so the vehicle and the crowd can each find their own worst place.
fn extreme(line: Line, loads: Loads, trials: [Trial], sense: Sense) -> Extreme {
  proved require every trial in trials { trial.is_true(line, loads.vehicles) }
  claim result.is_placed_truly(line, loads.vehicles)
  claim result.has_worst_crowd(line, loads.patches, sense)
  claim if result.force.is_finite() { result.adds_up(loads.permanent, sense) }
  claim if line.is_moderate() and loads.is_moderate() { result.is_bounded() }

  trial = worst(trials, sense)
  from_vehicle = trial?.force else 0.0
  people = crowd.worst(line, loads.patches, sense)
  prove if line.is_moderate() and loads.is_moderate() {
    (loads.permanent + from_vehicle + people.force).abs() <= 1e231
  } by {
    crowd.force_is_bounded(line, loads.patches, sense, loads.patches.size)
    bounds.of_sum(loads.permanent, 1e230, from_vehicle, 1e230)
    bounds.of_sum(loads.permanent + from_vehicle, 2e230, people.force, 1e230)
  }

  Extreme {
    force: loads.permanent + from_vehicle + people.force,
    from_permanent: loads.permanent,
    from_vehicle,
    from_crowd: people.force,
    placement: trial.map(chosen => placement(line, loads.vehicles, chosen)),
    stretches: people.stretches,
  }
}

fn placement(line: Line, vehicles: [Vehicle], trial: Trial) -> Placement {
  require trial.vehicle < vehicles.size

  axles = crossing.spots(line, vehicles[trial.vehicle], trial.stop)
  Placement { vehicle: trial.vehicle, heading: trial.stop.heading, axles }
}
