// Says how a line runs between beams, and which numbers are promised not to overflow.

part of influence

// Whether an answer or a weight is small enough that no force can overflow. Real ones are far
// smaller, in any unit.
pub spec fn is_moderate(number: F64) -> Bool { number.abs() <= 1e100 }

spec fn by_lever_rule(left: Point, right: Point, position: Int) -> F64 {
  share = F64(position - left.position) / F64(right.position - left.position)
  left.force * (1.0 - share) + right.force * share
}

// The lever rule gives the straight line between two beams, so a load there is no worse than on one
// of them. The limit on the forces is only there to bound the rounding.
pub proof fn is_straight_between_beams(left: Point, right: Point, position: i32) {
  require left.position < position < right.position
  require left.force.abs() <= 1000.0 and right.force.abs() <= 1000.0

  force = by_lever_rule(left, right, position)
  (run, length) = (F64(position - left.position), F64(right.position - left.position))
  claim (force - (left.force + (right.force - left.force) * run / length)).abs() <= 1e-10
  claim min(left.force, right.force) - 1e-10 <= force <= max(left.force, right.force) + 1e-10

  prove run <= length
  prove 0.0 <= run / length <= 1.0
}
