// Influence lines, which give one timber's force for a unit load anywhere on the deck.

import ./bounds

// Tension is positive, and compression is negative.
pub type Sense = tension | compression

pub fn Sense.is_worse(self, force: F64, than: F64) -> Bool {
  match self {
    :tension => force > than
    :compression => force < than
  }
}

// How far a force goes in this sense. It's negative if the force goes the other way.
pub fn Sense.measure(self, force: F64) -> F64 {
  match self {
    :tension => force
    :compression => -force
  }
}

// The timber's force when a unit load stands on the floor beam at `position`.
pub data Point { position: i32, force: F64 }

// The deck runs from the first point to the last.
pub type Line { pub readonly points: List<Point> }
  claim is_deck(@points)

pub fn Line.new(take points: List<Point>) -> Line {
  proved require is_deck(points)

  Line { points }
}

pub spec fn is_deck(points: [Point]) -> Bool {
  points.size >= 2 and every i in 1..points.size { points[i - 1].position < points[i].position }
}

pub fn Line.start(self) -> i32 { @points[0].position }
pub fn Line.end(self) -> i32 { @points[@points.size - 1].position }

// Whether an answer or a weight is small enough that no force can overflow. Real ones are far
// smaller, in any unit.
pub spec fn is_moderate(number: F64) -> Bool { number.abs() <= 1e100 }

pub spec fn Line.is_moderate(self) -> Bool {
  every point in @points { is_moderate(point.force) }
}

spec fn by_lever_rule(left: Point, right: Point, position: Int) -> F64 {
  share = F64(position - left.position) / F64(right.position - left.position)
  left.force * (1.0 - share) + right.force * share
}

// The lever rule gives the straight line between two beams, so a load there is no worse than on one
// of them. The limit on the forces is only there to bound the rounding.
pub proof fn is_straight_between_beams(left: Point, right: Point, position: i32) {
  require left.position < position < right.position
  require left.force.abs() <= 1000.0 and right.force.abs() <= 1000.0

  force = by_lever_rule(left, right, position)
  (run, length) = (F64(position - left.position), F64(right.position - left.position))
  claim (force - (left.force + (right.force - left.force) * run / length)).abs() <= 1e-10
  claim min(left.force, right.force) - 1e-10 <= force <= max(left.force, right.force) + 1e-10

  prove run <= length
  prove 0.0 <= run / length <= 1.0
}

// Returns the force for a unit load at `position`. The two beams beside a load share it by the
// lever rule, so the line is straight between them.
pub fn Line.force_at(self, position: Int) -> F64 {
  require @start() <= position <= @end()
  claim every point in @points {
    if point.position == position { identical(result, point.force) }
  }

  // Between two beams, the load is shared by just those two.
  claim every panel in 1..@points.size {
    (before, after) = (@points[panel - 1], @points[panel])
    if before.position < position < after.position {
      identical(result, by_lever_rule(before, after, position))
    }
  }

  claim if @is_moderate() { result.abs() <= 2e100 }

  next = @points.partition_point(point => point.position < position)
  right = @points[next]
  if right.position == position { return right.force }

  left = @points[next - 1]
  share = F64(position - left.position) / F64(Int(right.position) - left.position)
  prove if @is_moderate() {
    (left.force * (1.0 - share) + right.force * share).abs() <= 2e100
  } by {
    bounds.of_product(left.force, 1e100, 1.0 - share, 1.0)
    bounds.of_product(right.force, 1e100, share, 1.0)
    bounds.of_sum(left.force * (1.0 - share), 1e100, right.force * share, 1e100)
  }

  left.force * (1.0 - share) + right.force * share
}
