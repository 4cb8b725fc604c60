// Stands a crowd where it strains a timber most.

part promises/crowd, proofs/crowd

import ./influence { Line, Point, Sense, is_moderate }
import ./proofs/bounds

// A part of the deck where a crowd may stand. Whatever lies beyond the end beams is ignored, and
// where patches overlap their weights add up.
pub data Patch {
  from: i32,
  to: i32,
  // The crowd's weight on one unit of the bridge's length, across the patch's whole width.
  weight_per_length: F64,
}

// A part of a patch where the crowd does stand. It can end between whole positions, where the
// timber's influence line crosses zero.
pub data Stretch {
  // The patch's index.
  patch: Size,
  from: F64,
  to: F64,
}

pub data Crowd { force: F64 = 0.0, stretches: List<Stretch> = [] }

// A straight piece of an influence line, with its mean force for a unit load. Far from the origin,
// a double holds its length much more finely than its ends.
data Piece { from: F64, to: F64, length: F64, mean: F64 }

// Fills each part of each patch where weight makes the force worse, and leaves the rest empty.
pub fn worst(line: Line, patches: [Patch], sense: Sense) -> Crowd {
  claim if sense is :tension { result.force >= 0.0 } else { result.force <= 0.0 }
  claim identical(result.force, worst_force(line, patches, sense, patches.size))
  claim stays_inside(result.stretches, line, patches) and is_in_order(result.stretches)
  claim is_worst_layout(result.stretches, line, patches, sense)

  var crowd = Crowd {}
  for index, patch in patches {
    invariant every stretch in crowd.stretches { stretch.patch < index }

    parts = pieces(line, patch)
    proof pieces_are_in_a_row(line, patch, line.points.size)
    for done, piece in parts {
      invariant if sense is :tension { crowd.force >= 0.0 } else { crowd.force <= 0.0 }
      invariant identical(
        crowd.force,
        with_pieces(worst_force(line, patches, sense, index), patch, parts, sense, done),
      )
      invariant stays_inside(crowd.stretches, line, patches) and is_in_order(crowd.stretches)
      invariant every stretch in crowd.stretches { stretch.patch <= index }
      invariant is_worst_layout(crowd.stretches, line, patches[..index], sense)

      // The pieces that are still to come lie beyond this patch's stretches.
      invariant every stretch in crowd.stretches {
        if stretch.patch == index {
          every j in done..parts.size { not parts[j].from < stretch.to }
        }
      }

      invariant every at: F64 {
        stands_at(crowd.stretches, index, at) == is_adverse_at(patch, parts[..done], sense, at)
      }

      force = patch.weight_per_length * piece.mean * piece.length
      if piece.from < piece.to and sense.is_worse(force, 0.0) {
        // This saves a long search.
        prove is_inside(piece.from, piece.to, line, patch)
        crowd.add(Stretch { patch: index, from: piece.from, to: piece.to }, force)
      }
    }
  }

  crowd
}

// Adds a stretch, or extends the last one if the two meet.
fn Crowd.add(edit self, stretch: Stretch, force: F64) {
  claim if stretch.from < stretch.to and every each in old @stretches { each.from < each.to } {
    every patch: Int {
      every at: F64 {
        stands_at(@stretches, patch, at)
          == (stands_at(old @stretches, patch, at)
            or (patch == stretch.patch and stretch.from <= at < stretch.to))
      }
    }
  }

  @force += force
  if edit @stretches.last() is some(last)
      and last.patch == stretch.patch
      and last.to == stretch.from {
    last.to = stretch.to
  } else {
    @stretches.push(stretch)
  }
}

// Cuts the line under a patch at each beam and each zero, so that no piece changes sign.
fn pieces(line: Line, patch: Patch) -> List<Piece> {
  claim identical(result, pieces_under(line, patch, line.points.size))

  var parts = List<Piece>()
  for panel in 1..line.points.size {
    from = max(patch.from, line.points[panel - 1].position)
    to = min(patch.to, line.points[panel].position)
    if from >= to { continue }

    left = Point { position: from, force: line.force_at(from) }
    right = Point { position: to, force: line.force_at(to) }
    length = F64(Int(to) - from)
    if distance_to_zero(left, right) is some(run) {
      zero = F64(from) + run
      parts.push(Piece { from: F64(from), to: zero, length: run, mean: left.force / 2.0 })
      parts.push(Piece { from: zero, to: F64(to), length: length - run, mean: right.force / 2.0 })
    } else {
      mean = left.force / 2.0 + right.force / 2.0
      parts.push(Piece { from: F64(from), to: F64(to), length, mean })
    }
  }

  parts
}

// Returns how far beyond `left` a straight line changes sign, if it does.
fn distance_to_zero(left: Point, right: Point) -> F64? {
  if not (left.force < 0.0 < right.force or right.force < 0.0 < left.force) { return none }

  // The usual left / (left - right) would go wrong if the difference overflowed.
  share = 1.0 / (1.0 - right.force / left.force)
  share * F64(Int(right.position) - left.position)
}
