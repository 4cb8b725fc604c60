// Influence lines, which give one timber's force for a unit load anywhere on the deck.

part promises/influence, proofs/influence

import ./proofs/bounds

// Tension is positive, and compression is negative.
pub type Sense = tension | compression

pub fn Sense.is_worse(self, force: F64, than: F64) -> Bool {
  match self {
    :tension => force > than
    :compression => force < than
  }
}

// How far a force goes in this sense. It's negative if the force goes the other way.
pub fn Sense.measure(self, force: F64) -> F64 {
  match self {
    :tension => force
    :compression => -force
  }
}

// The timber's force when a unit load stands on the floor beam at `position`.
pub data Point { position: i32, force: F64 }

// The deck runs from the first point to the last.
pub type Line { pub readonly points: List<Point> }
  claim is_deck(@points)

pub fn Line.new(take points: List<Point>) -> Line {
  proved require is_deck(points)

  Line { points }
}

pub fn Line.start(self) -> i32 { @points[0].position }
pub fn Line.end(self) -> i32 { @points[@points.size - 1].position }

// Returns the force for a unit load at `position`. The two beams beside a load share it by the
// lever rule, so the line is straight between them.
pub fn Line.force_at(self, position: Int) -> F64 {
  require @start() <= position <= @end()
  claim every point in @points {
    if point.position == position { identical(result, point.force) }
  }

  // Between two beams, the load is shared by just those two.
  claim every panel in 1..@points.size {
    (before, after) = (@points[panel - 1], @points[panel])
    if before.position < position < after.position {
      identical(result, by_lever_rule(before, after, position))
    }
  }

  claim if @is_moderate() { result.abs() <= 2e100 }

  next = @points.partition_point(point => point.position < position)
  right = @points[next]
  if right.position == position { return right.force }

  left = @points[next - 1]
  share = F64(position - left.position) / F64(Int(right.position) - left.position)
  prove if @is_moderate() {
    (left.force * (1.0 - share) + right.force * share).abs() <= 2e100
  } by {
    bounds.of_product(left.force, 1e100, 1.0 - share, 1.0)
    bounds.of_product(right.force, 1e100, share, 1.0)
    bounds.of_sum(left.force * (1.0 - share), 1e100, right.force * share, 1e100)
  }

  left.force * (1.0 - share) + right.force * share
}
