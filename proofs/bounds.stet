// Limits on the size of a rounded sum or product. The prover only works out ranges below 1e60 by
// itself, so these rest on the fact that rounding never swaps the order of two numbers.

// The limits below aren't rules of the library. They're the rungs by which the proofs climb from
// weights and answers of up to 1e100, and impacts of up to 1e50, to forces that are finite. Each is
// a power of ten with some room to spare.

// One axle's, beam's or piece of crowd's force. The last is the largest, at a weight of 1e100,
// times a mean answer of 3e100, times a length of 1e10.
const max_term = 1e212

// Any number of those, added up. Doubles of this size are about 1e214 apart, so rounding drops a
// term that would take a total past it.
pub const max_total = 1e230

// The sum of three totals, for permanent weight, a vehicle and the crowd.
pub const max_extreme = 1e231

// A total times an impact, and then that with the total added.
pub const max_from_impact = 1e281
pub const max_pass = 1e282

// One part of an allowance, which is 1e-11 of a force of up to 1.8e308, the largest double. Two of
// them add up to a finite number.
pub const max_allowance = 1e298

pub proof fn of_sum(a: F64, a_limit: F64, b: F64, b_limit: F64) {
  require a.abs() <= a_limit and a_limit.is_finite()
  require b.abs() <= b_limit and b_limit.is_finite()
  claim -a_limit + -b_limit <= a + b <= a_limit + b_limit

  prove a + b <= a_limit + b <= a_limit + b_limit
  prove -a_limit + -b_limit <= -a_limit + b <= a + b
}

// However many forces are added up, the total stays within its limit.
pub proof fn of_total(total: F64, force: F64) {
  require total.abs() <= max_total and force.abs() <= max_term
  claim (total + force).abs() <= max_total

  of_sum(total, max_total, force, max_term)
}

pub proof fn of_product(a: F64, a_limit: F64, b: F64, b_limit: F64) {
  require a.abs() <= a_limit and a_limit.is_finite()
  require b.abs() <= b_limit and b_limit.is_finite()
  claim (a * b).abs() <= a_limit * b_limit

  if b >= 0.0 {
    prove a * b <= a_limit * b <= a_limit * b_limit
    prove -a_limit * b_limit <= -a_limit * b <= a * b
  } else {
    prove a * b <= -a_limit * b <= -a_limit * -b_limit
    prove a_limit * -b_limit <= a_limit * b <= a * b
  }
}
