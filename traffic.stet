// Gathers what is known of each vehicle, and finds how far one with fixed axles may be loaded. Its
// factor doesn't say, since that's for scaling every axle. Under a factor below 1, a fixed axle
// keeps weight that the factor takes off. Under one above 1, a fixed axle that relieves a timber
// doesn't grow with the load.

part promises/traffic, proofs/traffic

import ./crossing { Axle, AxleIndex, Heading, Spot, Stop, Vehicle }
import ./demand { Timber, with_impact }
import ./influence { Line, Sense }
import ./reserve { Allowance, Reserve }

// A vehicle that's to be judged.
pub data Candidate {
  // Its place in the caller's list.
  index: Size,
  vehicle: read Vehicle,
  impact: F64,
  // None if no axle is fixed.
  rig: Rig?,
}

// A vehicle in two parts. Each has all of its axles, but those of the other part weigh nothing.
pub type Rig { pub readonly fixed: Vehicle, pub readonly load: Vehicle }
  claim @fixed.axles.size == @load.axles.size
  claim every i, axle in @fixed.axles { axle.offset == @load.axles[i].offset }

pub fn candidates_of(
  vehicles: [Vehicle],
  impacts: [F64],
  fixed_axles: [AxleIndex],
) -> List<Candidate> {
  require impacts.size == vehicles.size and fixed_axles.all(mark => mark.is_in(vehicles))
  claim result.size == vehicles.size
  claim every index, candidate in result {
    candidate.index == index
      and identical(candidate.vehicle, vehicles[index])
      and identical(candidate.impact, impacts[index])
  }

  // Just the axles that are named are fixed.
  claim every index, candidate in result {
    (candidate.rig is not none) == any mark in fixed_axles { mark.vehicle == index }
  }

  claim every index, candidate in result {
    if candidate.rig is some(rig) { rig.splits(vehicles[index], index, fixed_axles) }
  }

  var is_fixed = vehicles.map(vehicle => List.filled(vehicle.axles.size, false))
  for done, mark in fixed_axles {
    invariant is_fixed.size == vehicles.size
    invariant every index, flags in is_fixed { flags.size == vehicles[index].axles.size }
    invariant every index, flags in is_fixed {
      every axle, flag in flags { flag == is_marked(fixed_axles[..done], index, axle) }
    }

    is_fixed[mark.vehicle][mark.axle] = true
  }

  prove every mark in fixed_axles { is_fixed[mark.vehicle][mark.axle] }
  List.filled_by(vehicles.size, index => {
    vehicle = vehicles[index]
    Candidate { index, vehicle, impact: impacts[index], rig: split(vehicle, is_fixed[index]) }
  })
}

fn split(vehicle: Vehicle, is_fixed: [Bool]) -> Rig? {
  require is_fixed.size == vehicle.axles.size

  if not is_fixed.has(true) { return none }
  Rig {
    fixed: part_of(vehicle, axle => is_fixed[axle]),
    load: part_of(vehicle, axle => not is_fixed[axle]),
  }
}

fn part_of(vehicle: Vehicle, is_in_part: fn(Size) -> Bool) -> Vehicle {
  axles = List.filled_by(vehicle.axles.size, index => {
    axle = vehicle.axles[index]
    Axle { ..axle, weight: if is_in_part(index) { axle.weight } else { 0.0 } }
  })

  Vehicle { axles }
}

// What the load may be multiplied by. There's a least, since a load can relieve a timber that the
// fixed axles would overload.
pub data Scales { least: F64, most: F64 }

const any_scale = Scales { least: 0.0, most: F64.infinity() }
const no_scale = Scales { least: F64.infinity(), most: 0.0 }

pub fn Scales.up_to(self, limit: F64) -> Scales { Scales { ..self, most: min(@most, limit) } }

fn Scales.narrow(edit self, other: Scales) {
  @least = max(@least, other.least)
  @most = min(@most, other.most)
}

// Returns the scales that overload no timber by more than its allowance for rounding. That's the
// allowance for `share` of the vehicle as it was given.
pub fn Rig.safe_scales(
  self,
  candidate: Candidate,
  timbers: [Timber],
  share: F64,
  factor: F64,
) -> Scales {
  proved require factor.is_finite() and 0.0 <= share <= 1.0
  proved require every timber in timbers {
    candidate.index < timber.tension.passes.size
      and candidate.index < timber.compression.passes.size
  }

  claim result.least >= 0.0 and not result.most.is_nan()
  claim if @fits_all(candidate, timbers, share, factor) {
    result.least == 0.0 and result.most >= factor
  }

  claim every timber in timbers {
    every sense: Sense {
      every spots: List<Spot> {
        if result.least <= result.most and crossing.is_layout_at_beam(spots, @fixed, timber.line) {
          reserve = timber.demand(sense).reserve(timber.allowance(candidate.index).scaled(share))
          @strain_in(candidate.impact, reserve, spots, timber.line).allows_all(result, factor)
        }
      }
    }
  }

  var safe = any_scale
  for index, timber in timbers {
    invariant safe.least >= 0.0 and not safe.most.is_nan()
    invariant if @fits_all(candidate, timbers, share, factor) {
      safe.least == 0.0 and safe.most >= factor
    }

    invariant every done in timbers[..index] {
      forgiven = done.allowance(candidate.index).scaled(share)
      safe.suit_everywhere(self, candidate.impact, done.line, done.tension.reserve(forgiven))
        and safe.suit_everywhere(
          self,
          candidate.impact,
          done.line,
          done.compression.reserve(forgiven),
        )
    }

    allowance = timber.allowance(candidate.index).scaled(share)
    safe.narrow(@scales_for(candidate.impact, timber, allowance))
  }

  // A vehicle that may cross is safe as it is, whatever rounding does to its two parts.
  if factor < 1.0 { return safe }
  Scales { least: min(safe.least, 1.0), most: max(safe.most, 1.0) }
}

// Under any load, the worst place is one of the stops, though not always the same one.
fn Rig.scales_for(self, impact: F64, timber: Timber, allowance: Allowance) -> Scales {
  proved require allowance.is_bounded()
  claim result.least >= 0.0 and not result.most.is_nan()
  claim result.suit_everywhere(self, impact, timber.line, timber.tension.reserve(allowance))
  claim result.suit_everywhere(self, impact, timber.line, timber.compression.reserve(allowance))
  claim every factor: F64 {
    if factor.is_finite() and @fits_timber(impact, timber, allowance, factor) {
      result.least == 0.0 and result.most >= factor
    }
  }

  var safe = any_scale
  stops = crossing.stops(timber.line, @fixed)
  for index, stop in stops {
    invariant safe.least >= 0.0 and not safe.most.is_nan()
    invariant every factor: F64 {
      if factor.is_finite() and @fits_timber(impact, timber, allowance, factor) {
        safe.least == 0.0 and safe.most >= factor
      }
    }

    invariant every done in stops[..index] {
      spots = crossing.spots(timber.line, @fixed, done)
      safe.suit(@strain_in(impact, timber.tension.reserve(allowance), spots, timber.line))
        and safe.suit(@strain_in(impact, timber.compression.reserve(allowance), spots, timber.line))
    }

    safe.narrow(@scales_at(impact, timber, allowance, stop))
  }

  safe
}

fn Rig.scales_at(self, impact: F64, timber: Timber, allowance: Allowance, stop: Stop) -> Scales {
  proved require allowance.is_bounded()
  spec placed = crossing.spots(timber.line, @fixed, stop)
  spec tension = @strain_in(impact, timber.tension.reserve(allowance), placed, timber.line)
  spec compression = @strain_in(impact, timber.compression.reserve(allowance), placed, timber.line)
  claim result.least >= 0.0 and not result.most.is_nan()
  claim result.suit(tension) and result.suit(compression)
  claim every factor: F64 {
    if factor.is_finite() and @fits_timber(impact, timber, allowance, factor) {
      result.least == 0.0 and result.most >= factor
    }
  }

  fixed = with_impact(crossing.force(timber.line, @fixed, stop), impact)
  load = with_impact(crossing.force(timber.line, @load, stop), impact)
  prove identical(tension, strain_of(timber.tension.reserve(allowance), fixed, load))
  prove identical(compression, strain_of(timber.compression.reserve(allowance), fixed, load))

  var safe = scales_within(timber.tension.reserve(allowance), fixed, load)
  safe.narrow(scales_within(timber.compression.reserve(allowance), fixed, load))
  safe
}

// Returns the scales at which the load stays within what the fixed axles leave of the reserve.
fn scales_within(reserve: Reserve, fixed_force: F64, load_force: F64) -> Scales {
  proved require reserve.is_finite()
  spec strain = strain_of(reserve, fixed_force, load_force)
  claim result.least >= 0.0 and not result.most.is_nan()
  claim result.suit(strain)
  claim every factor: F64 {
    if factor.is_finite() and strain.is_within(factor) {
      result.least == 0.0 and result.most >= factor
    }
  }

  // One part's force can overflow where the whole vehicle's doesn't.
  if not (fixed_force.is_finite() and load_force.is_finite()) { return no_scale }

  load = reserve.sense.measure(load_force)
  if reserve.room_beside(fixed_force) < 0.0 {
    // The fixed axles overload the timber, so it takes enough of a load that relieves it.
    if load >= 0.0 { return no_scale }
    Scales { ..any_scale, least: reserve.scale_to_fill(fixed_force, load_force) }
  } else {
    if load <= 0.0 { return any_scale }
    Scales { ..any_scale, most: reserve.scale_to_fill(fixed_force, load_force) }
  }
}
