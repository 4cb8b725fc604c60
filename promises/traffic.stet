// Says which of a vehicle's axles are fixed.

part of traffic

spec fn is_marked(fixed_axles: [AxleIndex], vehicle: Int, axle: Int) -> Bool {
  any mark in fixed_axles { mark.vehicle == vehicle and mark.axle == axle }
}

// Whether this is the vehicle at `index`, with each marked axle's weight in the fixed part, and
// each other's in the load.
pub spec fn Rig.splits(self, vehicle: Vehicle, index: Int, fixed_axles: [AxleIndex]) -> Bool {
  @fixed.axles.size == vehicle.axles.size == @load.axles.size and every i, axle in vehicle.axles {
    (fixed, load) = (@fixed.axles[i], @load.axles[i])
    is_fixed = is_marked(fixed_axles, index, i)
    fixed.offset == axle.offset == load.offset
      and identical(fixed.weight, if is_fixed { axle.weight } else { 0.0 })
      and identical(load.weight, if is_fixed { 0.0 } else { axle.weight })
  }
}
