// Works out what a timber has to carry, with each vehicle kept apart so that it can be judged
// alone.

part promises/demand, proofs/demand

import ./crossing { Spot, Vehicle }
import ./crowd { Patch, Stretch }
import ./envelope { Extreme, Loads, Placement }
import ./influence { Line, Sense }
import ./proofs/bounds
import ./reserve { Allowance, Limit, Reserve, rounding_in }
import ./traffic { Candidate }

// The most force that a timber can take each way. Both are sizes, so neither is negative.
pub data Capacity { tension: F64, compression: F64 }

// The most that one vehicle adds to a timber's force in one sense, with impact. Tension is
// positive.
pub data Pass { force: F64, placement: Placement? }

// What one timber can take in one sense, and what it's asked to.
pub data Demand {
  sense: Sense,
  capacity: F64,
  // The permanent force and the worst crowd, with no vehicle.
  standing: Extreme,
  // One for each vehicle.
  passes: List<Pass> = [],
}

pub type Timber {
  pub readonly line: Line,
  pub readonly tension: Demand,
  pub readonly compression: Demand,
}
  claim @tension.sense is :tension and @compression.sense is :compression
  claim @tension.is_finite() and @compression.is_finite()

pub fn Timber.demand(self, sense: Sense) -> read Demand {
  if sense is :tension { @tension } else { @compression }
}

// The allowance for rounding with no vehicle on the bridge.
fn Timber.standing_allowance(self) -> Allowance {
  Allowance { standing: rounding_in(@tension.standing.force, @compression.standing.force) }
}

pub fn Timber.allowance(self, vehicle: Size) -> Allowance {
  require vehicle < @tension.passes.size and vehicle < @compression.passes.size

  Allowance {
    ..@standing_allowance(),
    vehicle: rounding_in(@tension.passes[vehicle].force, @compression.passes[vehicle].force),
  }
}

// Whether the timber can take `force` in all, with no vehicle on the bridge.
pub fn Timber.bears(self, sense: Sense, force: F64) -> Bool {
  claim every side: Side {
    if side.sense == sense and side.gives(self) { result == side.bears(force) }
  }

  (capacity, allowance) = (@demand(sense).capacity, @standing_allowance())
  prove capacity - 0.0 == capacity and allowance.total() == allowance.standing
  Reserve { sense, capacity, used: 0.0, allowance }.bears(force)
}

// Returns the limit that the timber sets on a vehicle in one sense, if it sets one.
pub fn Timber.limit(self, sense: Sense, vehicle: Size) -> Limit? {
  require vehicle < @tension.passes.size and vehicle < @compression.passes.size

  demand = @demand(sense)
  demand.reserve(@allowance(vehicle)).limit_on(demand.passes[vehicle].force)
}

// What permanent force and the worst crowd leave for a vehicle.
pub fn Demand.reserve(self, allowance: Allowance) -> Reserve {
  Reserve { sense: @sense, capacity: @capacity, used: @sense.measure(@standing.force), allowance }
}

// Returns the timber's force with the vehicle and the crowd both at their worst.
pub fn Demand.extreme(self, vehicle: Size) -> Extreme {
  require vehicle < @passes.size

  Pass { force, placement } = @passes[vehicle]
  Extreme { ..@standing, force: @standing.force + force, from_vehicle: force, placement }
}

// Returns none if a force is too large for a float.
pub fn find(line: Line, loads: Loads, impacts: [F64], capacity: Capacity) -> Timber? {
  require impacts.size == loads.vehicles.size
  proved require capacity.tension.is_finite() and capacity.compression.is_finite()
  proved require every impact in impacts { impact.is_finite() and impact >= 0.0 }
  claim if line.is_moderate() and loads.is_moderate() and impacts.all(impact => impact <= 1e50) {
    result is not none
  }

  claim if result is some(timber) {
    identical(timber.line, line)
      and identical(timber.tension.capacity, capacity.tension)
      and identical(timber.compression.capacity, capacity.compression)
      and timber.tension.stands_truly(line, loads.permanent, loads.patches)
      and timber.compression.stands_truly(line, loads.permanent, loads.patches)
      and timber.tension.passes_truly(line, loads.vehicles, impacts, impacts.size)
      and timber.compression.passes_truly(line, loads.vehicles, impacts, impacts.size)
  }

  standing = try envelope.find(line, Loads { ..loads, vehicles: [] })
  var tension = Demand { sense: :tension, capacity: capacity.tension, standing: standing.tension }
  var compression = Demand {
    sense: :compression,
    capacity: capacity.compression,
    standing: standing.compression,
  }

  for index, impact in impacts {
    invariant tension.passes_truly(line, loads.vehicles, impacts, index)
    invariant compression.passes_truly(line, loads.vehicles, impacts, index)

    vehicles = loads.vehicles[index..index + 1]
    alone = try envelope.find(line, Loads { permanent: 0.0, vehicles, patches: [] })
    prove every spots: List<Spot> {
      if crossing.is_layout_at_beam(spots, vehicles[0], line) {
        (low, high) = (alone.compression.from_vehicle, alone.tension.from_vehicle)
        with_impact(low, impact)
          <= force_from(spots, vehicles[0], impact, line)
          <= with_impact(high, impact)
      }
    } by {
      at_rest = crossing.force_from(spots, vehicles[0], line, spots.size)
      impact_keeps_order(alone.compression.from_vehicle, at_rest, impact)
      impact_keeps_order(at_rest, alone.tension.from_vehicle, impact)
    }

    tension.passes.push(try pass(alone.tension, index, impact, tension.standing.force))
    compression.passes.push(try pass(alone.compression, index, impact, compression.standing.force))
  }

  Timber { line, tension, compression }
}

// `alone` is an extreme of just this vehicle. Returns none if the timber's whole force overflows.
fn pass(alone: Extreme, vehicle: Size, impact: F64, standing_force: F64) -> Pass? {
  spec is_moderate = alone.from_vehicle.abs() <= bounds.max_total
    and impact.abs() <= 1e50
    and standing_force.abs() <= bounds.max_extreme
  claim if is_moderate { result is not none }

  force = with_impact(alone.from_vehicle, impact)
  proof if is_moderate {
    bounds.of_product(alone.from_vehicle, bounds.max_total, impact, 1e50)
    bounds.of_sum(
      alone.from_vehicle,
      bounds.max_total,
      alone.from_vehicle * impact,
      bounds.max_from_impact,
    )
    bounds.of_sum(standing_force, bounds.max_extreme, force, bounds.max_pass)
  }

  if not (standing_force + force).is_finite() { return none }
  Pass { force, placement: alone.placement.map(placed => Placement { ..placed, vehicle }) }
}

// Multiplying by 1 + impact would round that first, and make 3,000 with 0.1 a hair over 3,300.
pub fn with_impact(at_rest: F64, impact: F64) -> F64 { at_rest + at_rest * impact }
