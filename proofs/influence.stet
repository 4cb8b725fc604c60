// Says what the proofs know about a line.

part of influence

pub spec fn is_deck(points: [Point]) -> Bool {
  points.size >= 2 and every i in 1..points.size { points[i - 1].position < points[i].position }
}

pub spec fn Line.is_moderate(self) -> Bool {
  every point in @points { is_moderate(point.force) }
}
