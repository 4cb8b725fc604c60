// Limits on the size of a rounded sum or product. The prover only works out ranges below 1e60 by
// itself, so these rest on the fact that rounding never swaps the order of two numbers.

pub proof fn of_sum(a: F64, a_limit: F64, b: F64, b_limit: F64) {
  require a.abs() <= a_limit and a_limit.is_finite()
  require b.abs() <= b_limit and b_limit.is_finite()
  claim -a_limit + -b_limit <= a + b <= a_limit + b_limit

  prove a + b <= a_limit + b <= a_limit + b_limit
  prove -a_limit + -b_limit <= -a_limit + b <= a + b
}

// However many forces are added up, the total stays under 1e230, since rounding drops a force from
// so large a sum.
pub proof fn of_total(total: F64, force: F64) {
  require total.abs() <= 1e230 and force.abs() <= 1e212
  claim (total + force).abs() <= 1e230

  of_sum(total, 1e230, force, 1e212)
}

pub proof fn of_product(a: F64, a_limit: F64, b: F64, b_limit: F64) {
  require a.abs() <= a_limit and a_limit.is_finite()
  require b.abs() <= b_limit and b_limit.is_finite()
  claim (a * b).abs() <= a_limit * b_limit

  if b >= 0.0 {
    prove a * b <= a_limit * b <= a_limit * b_limit
    prove -a_limit * b_limit <= -a_limit * b <= a * b
  } else {
    prove a * b <= -a_limit * b <= -a_limit * -b_limit
    prove a_limit * -b_limit <= a_limit * b <= a * b
  }
}
