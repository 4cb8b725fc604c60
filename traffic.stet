// Gathers what's known of each vehicle that's to be judged, and sets its fixed axles apart.

part promises/traffic

import ./crossing { Axle, AxleIndex, Vehicle }

// A vehicle that's to be judged.
pub data Candidate {
  // Its place in the caller's list.
  index: Size,
  vehicle: read Vehicle,
  impact: F64,
  // None if no axle is fixed.
  rig: Rig?,
}

// A vehicle in two parts. Each has all of its axles, but those of the other part weigh nothing.
pub type Rig { pub readonly fixed: Vehicle, pub readonly load: Vehicle }
  claim @fixed.axles.size == @load.axles.size
  claim every i, axle in @fixed.axles { axle.offset == @load.axles[i].offset }

pub fn candidates_of(
  vehicles: [Vehicle],
  impacts: [F64],
  fixed_axles: [AxleIndex],
) -> List<Candidate> {
  proved require impacts.size == vehicles.size and fixed_axles.all(mark => mark.is_in(vehicles))
  claim result.size == vehicles.size
  claim every index, candidate in result {
    candidate.index == index
      and identical(candidate.vehicle, vehicles[index])
      and identical(candidate.impact, impacts[index])
  }

  // Just the axles that are named are fixed.
  claim every index, candidate in result {
    (candidate.rig is not none) == any mark in fixed_axles { mark.vehicle == index }
  }

  claim every index, candidate in result {
    if candidate.rig is some(rig) { rig.splits(vehicles[index], index, fixed_axles) }
  }

  var is_fixed = vehicles.map(vehicle => List.filled(vehicle.axles.size, false))
  for done, mark in fixed_axles {
    invariant is_fixed.size == vehicles.size
    invariant every index, flags in is_fixed { flags.size == vehicles[index].axles.size }
    invariant every index, flags in is_fixed {
      every axle, flag in flags { flag == is_marked(fixed_axles[..done], index, axle) }
    }

    is_fixed[mark.vehicle][mark.axle] = true
  }

  prove every mark in fixed_axles { is_fixed[mark.vehicle][mark.axle] }
  List.filled_by(vehicles.size, index => {
    vehicle = vehicles[index]
    Candidate { index, vehicle, impact: impacts[index], rig: split(vehicle, is_fixed[index]) }
  })
}

fn split(vehicle: Vehicle, is_fixed: [Bool]) -> Rig? {
  require is_fixed.size == vehicle.axles.size

  if not is_fixed.has(true) { return none }
  Rig {
    fixed: part_of(vehicle, axle => is_fixed[axle]),
    load: part_of(vehicle, axle => not is_fixed[axle]),
  }
}

fn part_of(vehicle: Vehicle, is_in_part: fn(Size) -> Bool) -> Vehicle {
  axles = List.filled_by(vehicle.axles.size, index => {
    axle = vehicle.axles[index]
    Axle { ..axle, weight: if is_in_part(index) { axle.weight } else { 0.0 } }
  })

  Vehicle { axles }
}
