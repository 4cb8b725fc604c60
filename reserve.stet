// Sets a force against a timber's capacity. Closing the bridge, finding a factor and loading a rig
// all come down to this.

part proofs/reserve

import ./influence { Sense }
import ./proofs/bounds

// The share of a timber's largest forces that's put down to rounding. A capacity is no guide to
// that, since it may be 0 or 1e30.
const tolerance = 1e-11

// How far a timber's force may exceed a capacity, and still count as exactly at it. One part is for
// permanent force and the crowd, and the other is for a vehicle, if there is one.
pub data Allowance { standing: F64, vehicle: F64 = 0.0 }

// Returns one part of an allowance, for a force that runs from `lowest` to `highest`.
pub fn rounding_in(highest: F64, lowest: F64) -> F64 {
  claim if highest.is_finite() and lowest.is_finite() { result.abs() <= bounds.max_allowance }

  largest = max(highest.abs(), lowest.abs())
  proof if largest.is_finite() {
    bounds.of_product(tolerance, tolerance, largest, F64.max_value())
  }

  tolerance * largest
}

// The allowance for the same vehicle, with its weight multiplied by `scale`.
pub fn Allowance.scaled(self, scale: F64) -> Allowance {
  claim if @is_bounded() and 0.0 <= scale <= 1.0 { result.is_bounded() }

  Allowance { ..self, vehicle: scale * @vehicle }
}

pub fn Allowance.total(self) -> F64 {
  claim if @is_bounded() { result.is_finite() }

  proof if @is_bounded() {
    bounds.of_sum(@standing, bounds.max_allowance, @vehicle, bounds.max_allowance)
  }

  @standing + @vehicle
}

// A factor is a timber's reserve, after permanent force and the worst crowd, divided by the
// vehicle's worst force with impact. It's at least 1 if that force is within rounding of the
// reserve.
pub data Limit { factor: F64, sense: Sense }

// How much more a timber can take in one sense. Its methods take forces with tension positive.
pub data Reserve {
  sense: Sense,
  capacity: F64,
  // How much of the capacity is already taken. It's negative if the force goes the other way.
  used: F64,
  allowance: Allowance,
}

pub fn Reserve.size(self) -> F64 { @capacity - @used }

// Whether the timber can take `force` too, apart from rounding.
pub fn Reserve.bears(self, force: F64) -> Bool {
  @sense.measure(force) - @size() <= @allowance.total()
}

// Returns how many times over the timber can take a vehicle's force. It's none if the vehicle adds
// no force in this sense, apart from rounding, or if the factor is too large to hold.
pub fn Reserve.limit_on(self, force: F64) -> Limit? {
  added = @sense.measure(force)
  if added <= 0.0 { return none }

  // Axles that cancel on paper can leave a trace, which means nothing against a reserve of 0.
  if added <= @allowance.vehicle and @size() <= @allowance.total() { return none }

  // A reserve can overflow where its factor doesn't, and the timber still sets a limit then.
  share = if @size().is_finite() { @size() / added } else { @capacity / added - @used / added }
  factor = max(share, if @bears(force) { 1.0 } else { 0.0 })
  if factor.is_finite() { Limit { factor, sense: @sense } } else { none }
}

// What `fixed_force` leaves of the reserve and the allowance. It's negative for an overload.
// This rounds in another order than `bears`, so the two can disagree in the last digit.
pub fn Reserve.room_beside(self, fixed_force: F64) -> F64 {
  @size() + @allowance.total() - @sense.measure(fixed_force)
}

// Returns what `load_force` has to be multiplied by to just fill that room.
pub fn Reserve.scale_to_fill(self, fixed_force: F64, load_force: F64) -> F64 {
  (room, load) = (@room_beside(fixed_force), @sense.measure(load_force))
  if room < F64.infinity() { return room / load }

  // The room can overflow where the scale doesn't, but a quarter of it can't.
  (@capacity / 4.0 - @used / 4.0 - @sense.measure(fixed_force) / 4.0) / load * 4.0
}
