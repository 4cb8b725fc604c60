// Says what the proofs know about the size of a reserve's numbers.

part of reserve

pub spec fn Allowance.is_bounded(self) -> Bool {
  @standing.abs() <= 1e298 and @vehicle.abs() <= 1e298
}

pub spec fn Reserve.is_finite(self) -> Bool {
  @capacity.is_finite() and @used.is_finite() and @allowance.is_bounded()
}
