// Finds how far a vehicle with fixed axles may be loaded. Its factor doesn't say, since that's for
// scaling every axle. Under a factor below 1, a fixed axle keeps weight that the factor takes off.
// Under one above 1, a fixed axle that relieves a timber doesn't grow with the load.

import ./crossing { Axle, Spot, Stop, Vehicle }
import ./demand { Demand, Timber }
import ./influence { Line, Sense }

// A vehicle in two parts. Each has all of its axles, but those of the other part weigh nothing.
pub data Rig { fixed: Vehicle, load: Vehicle, impact: F64 }

pub fn Rig.new(vehicle: Vehicle, impact: F64) -> Rig {
  claim identical(result.impact, impact)
  claim result.fixed.axles.size == vehicle.axles.size == result.load.axles.size
  claim every i, axle in vehicle.axles {
    (fixed, load) = (result.fixed.axles[i], result.load.axles[i])
    fixed.offset == axle.offset == load.offset
      and identical(fixed.weight, if axle.is_fixed { axle.weight } else { 0.0 })
      and identical(load.weight, if axle.is_fixed { 0.0 } else { axle.weight })
  }

  Rig { fixed: part_of(vehicle, true), load: part_of(vehicle, false), impact }
}

fn part_of(vehicle: Vehicle, is_fixed: Bool) -> Vehicle {
  axles = vehicle.axles.map(axle => {
    Axle { ..axle, weight: if axle.is_fixed == is_fixed { axle.weight } else { 0.0 } }
  })

  Vehicle { axles }
}

pub spec fn Rig.is_aligned(self) -> Bool {
  @fixed.axles.size == @load.axles.size
    and every i, axle in @fixed.axles { axle.offset == @load.axles[i].offset }
}

// One timber in one sense, with a rig in one position.
pub spec data Strain {
  // What the fixed axles leave of the reserve.
  room: F64,
  // How much of that the load takes, as it was given.
  load: F64,
}

pub spec fn Rig.strain_at(self, spots: [Spot], line: Line, sense: Sense, reserve: F64) -> Strain {
  fixed = demand.force_from(spots, @fixed, @impact, line)
  load = demand.force_from(spots, @load, @impact, line)
  if sense is :tension {
    Strain { room: reserve - fixed, load }
  } else {
    Strain { room: reserve - -fixed, load: -load }
  }
}

// Whether the load fits in the room when it's multiplied by `scale`. A room that overflows is left
// to the tests.
spec fn Strain.bears(self, scale: F64) -> Bool {
  if @load > 0.0 {
    @room >= 0.0 and if @room.is_finite() { scale <= @room / @load }
  } else {
    @room >= 0.0 or (@load < 0.0 and scale >= @room / @load)
  }
}

// Whether the scaled load fits, or else is no worse than that of a vehicle that may cross.
pub spec fn Strain.allows(self, scale: F64, factor: F64) -> Bool {
  @bears(scale) or (factor >= 1.0 and (scale == 1.0 or (scale > 1.0 and @load < 0.0)))
}

pub spec fn reserve_of(found: Demand) -> F64 {
  force = found.standing.force
  found.capacity - (if found.sense is :tension { force } else { -force })
}

// What the load may be multiplied by. There's a least, since a load can relieve a timber that the
// fixed axles would overload.
pub data Scales { least: F64, most: F64 }

const any_scale = Scales { least: 0.0, most: F64.infinity() }
const no_scale = Scales { least: F64.infinity(), most: 0.0 }

// Whether every scale from the least to the most is borne.
spec fn Scales.suit(self, strain: Strain) -> Bool {
  (@least == F64.infinity() and @most <= 0.0)
    or if strain.load > 0.0 { strain.bears(@most) } else { strain.bears(@least) }
}

spec fn Scales.suit_everywhere(self, rig: Rig, line: Line, found: Demand) -> Bool {
  every spots: List<Spot> {
    if crossing.is_layout_at_beam(spots, rig.fixed, line) {
      @suit(rig.strain_at(spots, line, found.sense, reserve_of(found)))
    }
  }
}

fn Scales.narrow(edit self, other: Scales) {
  @least = max(@least, other.least)
  @most = min(@most, other.most)
}

// Returns the scales that overload no timber, up to the whole vehicle's factor.
pub fn Rig.safe_scales(self, timbers: [Timber], factor: F64) -> Scales {
  proved require @is_aligned() and factor.is_finite()
  proved require every timber in timbers { timber.is_finite() }
  claim result.most <= factor and result.least >= 0.0
  claim every timber in timbers {
    every sense: Sense {
      every spots: List<Spot> {
        if result.least <= result.most and crossing.is_layout_at_beam(spots, @fixed, timber.line) {
          found = timber.demand(sense)
          @strain_at(spots, timber.line, found.sense, reserve_of(found)).allows(result.most, factor)
        }
      }
    }
  }

  var safe = Scales { least: 0.0, most: factor }
  for index, timber in timbers {
    invariant safe.most <= factor and safe.least >= 0.0
    invariant every done in timbers[..index] {
      safe.suit_everywhere(self, done.line, done.tension)
        and safe.suit_everywhere(self, done.line, done.compression)
    }

    safe.narrow(@scales_for(timber))
  }

  // A vehicle that may cross is safe as it is, whatever rounding does to its two parts.
  if factor < 1.0 { return safe }
  Scales { least: min(safe.least, 1.0), most: max(safe.most, 1.0) }
}

// Under any load, the worst place is one of the stops, though not always the same one.
fn Rig.scales_for(self, timber: Timber) -> Scales {
  proved require @is_aligned() and timber.is_finite()
  claim result.least >= 0.0 and not result.most.is_nan()
  claim result.suit_everywhere(self, timber.line, timber.tension)
  claim result.suit_everywhere(self, timber.line, timber.compression)

  var safe = any_scale
  stops = crossing.stops(timber.line, @fixed)
  for index, stop in stops {
    invariant safe.least >= 0.0 and not safe.most.is_nan()
    invariant every done in stops[..index] {
      spots = crossing.spots(timber.line, @fixed, done)
      safe.suit(@strain_at(spots, timber.line, timber.tension.sense, reserve_of(timber.tension)))
        and safe.suit(
          @strain_at(spots, timber.line, timber.compression.sense, reserve_of(timber.compression))
        )
    }

    fixed = force(timber.line, @fixed, stop, @impact)
    load = force(timber.line, @load, stop, @impact)
    safe.narrow(scales_within(timber.tension, fixed, load))
    safe.narrow(scales_within(timber.compression, fixed, load))
  }

  safe
}

fn force(line: Line, part: Vehicle, stop: Stop, impact: F64) -> F64 {
  at_rest = crossing.force(line, part, stop)
  at_rest + at_rest * impact
}

// Returns the scales at which the load stays within what the fixed axles leave of the reserve.
fn scales_within(found: Demand, fixed_force: F64, load_force: F64) -> Scales {
  proved require found.is_finite()
  claim result.least >= 0.0 and not result.most.is_nan()
  claim result.suit(Strain {
    room: reserve_of(found) - found.sense.measure(fixed_force),
    load: found.sense.measure(load_force),
  })

  // One part's force can overflow where the whole vehicle's doesn't.
  if not (fixed_force.is_finite() and load_force.is_finite()) { return no_scale }

  Demand { sense, capacity, standing, .. } = found
  used = sense.measure(standing.force)
  (fixed, load) = (sense.measure(fixed_force), sense.measure(load_force))
  room = capacity - used - fixed
  if room < 0.0 {
    return if load < 0.0 { Scales { ..any_scale, least: room / load } } else { no_scale }
  }

  if load <= 0.0 { return any_scale }
  if room.is_finite() { return Scales { ..any_scale, most: room / load } }

  // The room can overflow where the scale doesn't, but a quarter of it can't.
  Scales { ..any_scale, most: (capacity / 4.0 - used / 4.0 - fixed / 4.0) / load * 4.0 }
}
