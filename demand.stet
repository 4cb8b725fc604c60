// Works out what a timber has to carry, with each vehicle kept apart so that it can be judged
// alone.

part promises/demand, proofs/demand

import ./crossing { Spot, Vehicle }
import ./crowd { Patch }
import ./envelope { Extreme, Loads, Placement }
import ./influence { Line, Sense }
import ./proofs/bounds

// The most force that a timber can take each way. Both are sizes, so neither is negative.
pub data Capacity { tension: F64, compression: F64 }

// The most that one vehicle adds to a timber's force in one sense, with impact. Tension is
// positive.
pub data Pass { force: F64, placement: Placement? }

// What one timber can take in one sense, and what it's asked to.
pub data Demand {
  sense: Sense,
  capacity: F64,
  // The permanent force and the worst crowd, with no vehicle.
  standing: Extreme,
  // One for each vehicle.
  passes: List<Pass> = [],
}

pub data Timber { line: Line, tension: Demand, compression: Demand }

// The share of a timber's largest forces that's put down to rounding. A capacity is no guide to
// that, since it may be 0 or 1e30.
pub const tolerance = 1e-11

// How far a timber's force may exceed a capacity, and still count as exactly at it. One part is for
// permanent force and the crowd, and the other is for a vehicle.
pub data Allowance { standing: F64, vehicle: F64 }

// The whole allowance, with the vehicle's weight multiplied by `scale`.
pub fn Allowance.total(self, scale: F64 = 1.0) -> F64 {
  claim if @is_bounded() and 0.0 <= scale <= 1.0 { result.is_finite() }

  proof if @is_bounded() and 0.0 <= scale <= 1.0 {
    bounds.of_sum(@standing, 1e298, scale * @vehicle, 1e298)
  }

  @standing + scale * @vehicle
}

pub fn Timber.standing_allowance(self) -> F64 {
  rounding_in(@tension.standing.force, @compression.standing.force)
}

pub fn Timber.allowance(self, vehicle: Size) -> Allowance {
  require vehicle < @tension.passes.size and vehicle < @compression.passes.size

  Allowance {
    standing: @standing_allowance(),
    vehicle: rounding_in(@tension.passes[vehicle].force, @compression.passes[vehicle].force),
  }
}

fn rounding_in(highest: F64, lowest: F64) -> F64 {
  claim if highest.is_finite() and lowest.is_finite() { result.abs() <= 1e298 }

  largest = max(highest.abs(), lowest.abs())
  proof if largest.is_finite() {
    bounds.of_product(tolerance, tolerance, largest, F64.max_value())
  }

  tolerance * largest
}

// A factor is a timber's reserve, after permanent force and the worst crowd, divided by the
// vehicle's worst force with impact. It's at least 1 if that force is within rounding of the
// reserve.
pub data Limit { factor: F64, sense: Sense }

pub fn Timber.demand(self, sense: Sense) -> read Demand {
  if sense is :tension { @tension } else { @compression }
}

// Returns none if the vehicle adds no force in this sense, apart from rounding, or if the factor is
// too large to hold.
pub fn Demand.limit(self, vehicle: Size, allowance: Allowance) -> Limit? {
  require vehicle < @passes.size

  (used, force) = (@sense.measure(@standing.force), @sense.measure(@passes[vehicle].force))
  if force <= 0.0 { return none }

  // Axles that cancel on paper can leave a trace, which means nothing against a reserve of 0.
  reserve = @capacity - used
  if force <= allowance.vehicle and reserve <= allowance.total() { return none }

  // A reserve can overflow where its factor doesn't, and the timber still sets a limit then.
  share = if reserve.is_finite() { reserve / force } else { @capacity / force - used / force }
  factor = max(share, if force - reserve <= allowance.total() { 1.0 } else { 0.0 })
  if factor.is_finite() { Limit { factor, sense: @sense } } else { none }
}

// Returns the timber's force with the vehicle and the crowd both at their worst.
pub fn Demand.extreme(self, vehicle: Size) -> Extreme {
  require vehicle < @passes.size

  Pass { force, placement } = @passes[vehicle]
  Extreme { ..@standing, force: @standing.force + force, from_vehicle: force, placement }
}

// Returns none if a force is too large for a float.
pub fn find(line: Line, loads: Loads, impacts: [F64], capacity: Capacity) -> Timber? {
  require impacts.size == loads.vehicles.size
  proved require every impact in impacts { impact.is_finite() and impact >= 0.0 }
  claim if line.is_moderate() and loads.is_moderate() and impacts.all(impact => impact <= 1e50) {
    result is not none
  }

  claim if result is some(found) { found.is_true(line, loads, impacts, capacity) }

  standing = try envelope.find(line, Loads { ..loads, vehicles: [] })
  var tension = Demand { sense: :tension, capacity: capacity.tension, standing: standing.tension }
  var compression = Demand {
    sense: :compression,
    capacity: capacity.compression,
    standing: standing.compression,
  }

  for index, impact in impacts {
    invariant tension.passes_truly(line, loads.vehicles, impacts, index)
    invariant compression.passes_truly(line, loads.vehicles, impacts, index)

    vehicles = loads.vehicles[index..index + 1]
    alone = try envelope.find(line, Loads { permanent: 0.0, vehicles, patches: [] })
    prove every spots: List<Spot> {
      if crossing.is_layout_at_beam(spots, vehicles[0], line) {
        (low, high) = (alone.compression.from_vehicle, alone.tension.from_vehicle)
        with_impact(low, impact)
          <= force_from(spots, vehicles[0], impact, line)
          <= with_impact(high, impact)
      }
    } by {
      at_rest = crossing.force_from(spots, vehicles[0], line, spots.size)
      impact_keeps_order(alone.compression.from_vehicle, at_rest, impact)
      impact_keeps_order(at_rest, alone.tension.from_vehicle, impact)
    }

    tension.passes.push(try pass(alone.tension, index, impact, tension.standing.force))
    compression.passes.push(try pass(alone.compression, index, impact, compression.standing.force))
  }

  Timber { line, tension, compression }
}

// `alone` is an extreme of just this vehicle. Returns none if the timber's whole force overflows.
fn pass(alone: Extreme, vehicle: Size, impact: F64, standing_force: F64) -> Pass? {
  spec is_moderate =
    alone.from_vehicle.abs() <= 1e230 and impact.abs() <= 1e50 and standing_force.abs() <= 1e231
  claim if is_moderate { result is not none }

  force = with_impact(alone.from_vehicle, impact)
  proof if is_moderate {
    bounds.of_product(alone.from_vehicle, 1e230, impact, 1e50)
    bounds.of_sum(alone.from_vehicle, 1e230, alone.from_vehicle * impact, 1e281)
    bounds.of_sum(standing_force, 1e231, force, 1e282)
  }

  if not (standing_force + force).is_finite() { return none }
  Pass { force, placement: alone.placement.map(placed => Placement { ..placed, vehicle }) }
}

// Multiplying by 1 + impact would round that first, and make 3,000 with 0.1 a hair over 3,300.
pub fn with_impact(at_rest: F64, impact: F64) -> F64 { at_rest + at_rest * impact }
