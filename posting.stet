// Finds a vehicle's posted weight, and a rig's least weight.
//
// A factor is for scaling every axle, so it doesn't say how far a rig may be loaded. Under a factor
// below 1, a fixed axle keeps weight that the factor takes off. Under one above 1, a fixed axle
// that relieves a timber doesn't grow with the load. So a rig is taken across again, in its two
// parts.

part promises/posting, proofs/posting

import ./crossing { Heading, Spot, Vehicle }
import ./demand { Side, Timber, with_impact }
import ./influence { Line, Sense }
import ./reserve { Allowance, Reserve }
import ./traffic { Candidate, Rig }

pub data Posting { posted_weight: F64, least_weight: F64? = none }

// For a rig with no safe weight. It's posted at 0, since a missing weight would read as no limit.
const barred = Posting { posted_weight: 0.0 }

// The share of itself by which rounding may leave a factor short.
const factor_rounding = 1e-11

// What a rig's load may be multiplied by. There's a least, since a load can relieve a timber that
// the fixed axles would overload.
data Scales { least: F64, most: F64 }

const any_scale = Scales { least: 0.0, most: F64.infinity() }
const no_scale = Scales { least: F64.infinity(), most: 0.0 }

// `factor` is the least that the timbers give the candidate.
pub fn find(candidate: Candidate, factor: F64, timbers: [Timber]) -> Posting {
  proved require factor.is_finite() and factor >= 0.0
  proved require every timber in timbers { timber.carries(candidate) }
  claim result.follows_from(candidate, factor)
  claim every side: Side {
    if 0 <= side.timber < timbers.size and side.gives(timbers[side.timber]) {
      result.is_safe_for(side, candidate, factor, timbers[side.timber].allowance(candidate.index))
    }
  }

  claim if candidate.rig is some(rig) and every timber in timbers {
    fits_timber(rig, candidate, timber, min(factor, 1.0), factor)
  } {
    result.is_full(rig, factor)
  }

  rig = candidate.rig
    else return Posting { posted_weight: round_down(scaled_weight(candidate.vehicle, factor)) }

  // A load that's far too heavy mustn't earn the posted one a larger allowance.
  searched = safe_scales(rig, candidate, timbers, min(factor, 1.0))

  // A vehicle that may cross is safe as it is, whatever rounding or overflow does to its two parts.
  safe = if factor >= 1.0 { searched.reaching(1.0) } else { searched }

  weights = whole_weights(rig, safe, factor)
  proof is_safe_everywhere(timbers, candidate, rig, factor, searched, weights)
  weights
}

// Returns the whole weights of a rig whose load is within `safe`, and scaled by up to `factor`.
fn whole_weights(rig: Rig, safe: Scales, factor: F64) -> Posting {
  proved require safe.is_well_formed() and factor.is_finite() and factor >= 0.0
  claim result.posted_weight.is_finite()
  claim if result.least_weight is some(least) { least <= result.posted_weight }
  claim if safe.covers(factor) { result.is_full(rig, factor) }
  claim result.is_within(rig, safe, factor)

  if safe.most < safe.least { return barred }
  if safe.least == 0.0 {
    return Posting { posted_weight: round_down(weight_at(rig, min(safe.most, factor))) }
  }

  // The rig needs some load, to relieve a timber.
  least_weight = weight_at(rig, safe.least).ceil()

  // The one safe weight may be the factor's on paper, which rounding in the factor just misses.
  // Only then is the factor raised, so that no other rig is posted above what its factor gives.
  is_reached = safe.least <= factor and least_weight <= round_down(weight_at(rig, factor))
  most = min(safe.most, if is_reached { factor } else { factor + factor * factor_rounding })
  posted_weight = round_down(weight_at(rig, most))

  // Rounding down can take off load whose relief is needed, and leave no whole weight that's safe.
  is_safe = safe.least <= most and least_weight <= posted_weight
  if is_safe { Posting { posted_weight, least_weight } } else { barred }
}

// Returns the scales that overload no timber by more than its allowance for rounding. That's the
// allowance for `share` of the vehicle as it was given.
fn safe_scales(rig: Rig, candidate: Candidate, timbers: [Timber], share: F64) -> Scales {
  proved require 0.0 <= share <= 1.0 and every timber in timbers { timber.carries(candidate) }
  claim result.is_well_formed()
  claim every timber in timbers { result.suit_timber(rig, candidate, timber, share) }
  claim every factor: F64 {
    if every timber in timbers { fits_timber(rig, candidate, timber, share, factor) } {
      result.covers(factor)
    }
  }

  var safe = any_scale
  for index, timber in timbers {
    invariant safe.is_well_formed()
    invariant every done in timbers[..index] { safe.suit_timber(rig, candidate, done, share) }
    invariant every factor: F64 {
      if every done in timbers[..index] { fits_timber(rig, candidate, done, share, factor) } {
        safe.covers(factor)
      }
    }

    safe.narrow(scales_for(rig, candidate, timber, share))
  }

  safe
}

// Under any load, the worst place is one of the stops, though not always the same one.
fn scales_for(rig: Rig, candidate: Candidate, timber: Timber, share: F64) -> Scales {
  proved require 0.0 <= share <= 1.0 and timber.carries(candidate)
  claim result.is_well_formed() and result.suit_timber(rig, candidate, timber, share)
  claim every factor: F64 {
    if fits_timber(rig, candidate, timber, share, factor) { result.covers(factor) }
  }

  (line, impact) = (timber.line, candidate.impact)
  allowance = timber.allowance(candidate.index).scaled(share)
  tension = timber.tension.reserve(allowance)
  compression = timber.compression.reserve(allowance)

  var safe = any_scale
  stops = crossing.stops(line, rig.fixed)
  for index, stop in stops {
    invariant safe.is_well_formed()
    invariant every factor: F64 {
      if fits_timber(rig, candidate, timber, share, factor) { safe.covers(factor) }
    }

    invariant every done in stops[..index] {
      spots = crossing.spots(line, rig.fixed, done)
      safe.suit(strain_in(tension, rig, impact, spots, line))
        and safe.suit(strain_in(compression, rig, impact, spots, line))
    }

    fixed = with_impact(crossing.force(line, rig.fixed, stop), impact)
    load = with_impact(crossing.force(line, rig.load, stop), impact)
    spec placed = crossing.spots(line, rig.fixed, stop)
    prove identical(strain_in(tension, rig, impact, placed, line), strain_of(tension, fixed, load))
    prove identical(
      strain_in(compression, rig, impact, placed, line),
      strain_of(compression, fixed, load),
    )

    safe.narrow(scales_within(tension, fixed, load))
    safe.narrow(scales_within(compression, fixed, load))
  }

  safe
}

// Returns the scales at which the load stays within what the fixed axles leave of the reserve.
fn scales_within(reserve: Reserve, fixed_force: F64, load_force: F64) -> Scales {
  proved require reserve.is_finite()
  spec strain = strain_of(reserve, fixed_force, load_force)
  claim result.is_well_formed() and result.suit(strain)
  claim every factor: F64 {
    if strain.is_within(factor) { result.covers(factor) }
  }

  // One part's force can overflow where the whole vehicle's doesn't.
  if not (fixed_force.is_finite() and load_force.is_finite()) { return no_scale }

  load = reserve.sense.measure(load_force)
  if reserve.room_beside(fixed_force) < 0.0 {
    // The fixed axles overload the timber, so it takes enough of a load that relieves it.
    if load >= 0.0 { return no_scale }
    Scales { ..any_scale, least: reserve.scale_to_fill(fixed_force, load_force) }
  } else {
    if load <= 0.0 { return any_scale }
    Scales { ..any_scale, most: reserve.scale_to_fill(fixed_force, load_force) }
  }
}

fn Scales.reaching(self, scale: F64) -> Scales {
  Scales { least: min(@least, scale), most: max(@most, scale) }
}

fn Scales.narrow(edit self, other: Scales) {
  @least = max(@least, other.least)
  @most = min(@most, other.most)
}

fn weight_at(rig: Rig, scale: F64) -> F64 {
  total_weight(rig.fixed) + scaled_weight(rig.load, scale)
}

// A weight that's too large to hold is rounded down too. No bridge can take an infinite one.
fn round_down(weight: F64) -> F64 {
  if weight.is_finite() { weight.floor() } else { F64.max_value() }
}

fn scaled_weight(vehicle: Vehicle, scale: F64) -> F64 {
  total = total_weight(vehicle)

  // A small scale can bring a total that overflows back into range.
  if total.is_finite() { scale * total } else { vehicle.axles.sum(axle => scale * axle.weight) }
}

fn total_weight(vehicle: Vehicle) -> F64 {
  claim identical(result, weight_of(vehicle, vehicle.axles.size))

  vehicle.axles.sum(axle => axle.weight)
}
