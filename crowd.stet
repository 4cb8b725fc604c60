// Stands a crowd where it strains a timber most.

import ./influence { Line, Point, Sense }

// A part of the deck where a crowd may stand. Whatever lies beyond the end beams is ignored, and
// where patches overlap their weights add up.
pub data Patch {
  from: i32,
  to: i32,
  // The crowd's weight on one unit of the bridge's length, across the patch's whole width.
  weight_per_length: F64,
}

// A part of a patch where the crowd does stand. It can end between whole positions, where the
// timber's influence line crosses zero.
pub data Stretch {
  // The patch's index.
  patch: Size,
  from: F64,
  to: F64,
}

pub data Crowd { force: F64 = 0.0, stretches: List<Stretch> = [] }

// A straight piece of an influence line, with its mean force for a unit load.
data Piece { from: F64, to: F64, mean: F64 }

// Fills each part of each patch where weight makes the force worse, and leaves the rest empty.
pub fn worst(line: Line, patches: [Patch], sense: Sense) -> Crowd {
  claim if sense is :tension { result.force >= 0.0 } else { result.force <= 0.0 }

  var crowd = Crowd {}
  for index, patch in patches {
    for piece in pieces(line, patch) {
      force = patch.weight_per_length * piece.mean * (piece.to - piece.from)
      if sense.is_worse(force, 0.0) {
        crowd.add(Stretch { patch: index, from: piece.from, to: piece.to }, force)
      }
    }
  }

  crowd
}

// Adds a stretch, or extends the last one if the two meet.
fn Crowd.add(edit self, stretch: Stretch, force: F64) {
  @force += force
  if edit @stretches.last() is some(last)
      and last.patch == stretch.patch
      and last.to == stretch.from {
    last.to = stretch.to
  } else {
    @stretches.push(stretch)
  }
}

// Cuts the line under a patch at each beam and each zero, so that no piece changes sign.
fn pieces(line: Line, patch: Patch) -> List<Piece> {
  var found = List<Piece>()
  for panel in 1..line.points.size {
    from = max(patch.from, line.points[panel - 1].position)
    to = min(patch.to, line.points[panel].position)
    if from >= to { continue }

    left = Point { position: from, force: line.force_at(from) }
    right = Point { position: to, force: line.force_at(to) }
    if zero_between(left, right) is some(zero) {
      found.push(Piece { from: F64(from), to: zero, mean: left.force / 2.0 })
      found.push(Piece { from: zero, to: F64(to), mean: right.force / 2.0 })
    } else {
      found.push(Piece { from: F64(from), to: F64(to), mean: left.force / 2.0 + right.force / 2.0 })
    }
  }

  found
}

// Returns where a straight line changes sign, if it does.
fn zero_between(left: Point, right: Point) -> F64? {
  if not (left.force < 0.0 < right.force or right.force < 0.0 < left.force) { return none }

  // The usual left / (left - right) would go wrong if the difference overflowed.
  share = 1.0 / (1.0 - right.force / left.force)
  F64(left.position) + share * F64(Int(right.position) - left.position)
}
