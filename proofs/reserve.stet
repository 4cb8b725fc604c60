// Says what the proofs know about the size of a reserve's numbers.

part of reserve

pub spec fn Allowance.is_bounded(self) -> Bool {
  @standing.abs() <= bounds.max_allowance and @vehicle.abs() <= bounds.max_allowance
}

pub spec fn Reserve.is_finite(self) -> Bool {
  @capacity.is_finite() and @used.is_finite() and @allowance.is_bounded()
}
