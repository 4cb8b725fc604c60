// Stands a crowd where it strains a timber most.

part proofs/crowd

import ./bounds
import ./influence { Line, Point, Sense, is_moderate }

// A part of the deck where a crowd may stand. Whatever lies beyond the end beams is ignored, and
// where patches overlap their weights add up.
pub data Patch {
  from: i32,
  to: i32,
  // The crowd's weight on one unit of the bridge's length, across the patch's whole width.
  weight_per_length: F64,
}

pub spec fn Patch.is_moderate(self) -> Bool { is_moderate(@weight_per_length) }

// A part of a patch where the crowd does stand. It can end between whole positions, where the
// timber's influence line crosses zero.
pub data Stretch {
  // The patch's index.
  patch: Size,
  from: F64,
  to: F64,
}

pub data Crowd { force: F64 = 0.0, stretches: List<Stretch> = [] }

// A straight piece of an influence line, with its mean force for a unit load. Far from the origin,
// a double holds its length much more finely than its ends.
data Piece { from: F64, to: F64, length: F64, mean: F64 }

// The force from the first `count` patches, when each has a crowd on just its pieces that make
// things worse.
pub spec fn worst_force(line: Line, patches: [Patch], sense: Sense, count: Int) -> F64 {
  decreases count

  if not 0 < count <= patches.size { return 0.0 }
  patch = patches[count - 1]
  parts = pieces_under(line, patch, line.points.size)
  with_pieces(worst_force(line, patches, sense, count - 1), patch, parts, sense, parts.size)
}

// Adds to `total` those of the first `count` pieces that make things worse.
spec fn with_pieces(total: F64, patch: Patch, parts: [Piece], sense: Sense, count: Int) -> F64 {
  decreases count

  if not 0 < count <= parts.size { return total }
  others = with_pieces(total, patch, parts, sense, count - 1)
  piece = parts[count - 1]
  if is_adverse(patch, piece, sense) { others + force_on(patch, piece) } else { others }
}

spec fn force_on(patch: Patch, piece: Piece) -> F64 {
  patch.weight_per_length * piece.mean * piece.length
}

spec fn is_adverse(patch: Patch, piece: Piece, sense: Sense) -> Bool {
  force = force_on(patch, piece)
  piece.from < piece.to and if sense is :tension { force > 0.0 } else { force < 0.0 }
}

// The pieces of the line that lie under a patch, as far as the first `beam_count` beams reach.
spec fn pieces_under(line: Line, patch: Patch, beam_count: Int) -> [Piece] {
  decreases beam_count

  if not 2 <= beam_count <= line.points.size { return [] }
  from = max(patch.from, line.points[beam_count - 2].position)
  to = min(patch.to, line.points[beam_count - 1].position)
  pieces_under(line, patch, beam_count - 1) + pieces_between(line, from, to)
}

// A part of a panel is one trapezoid, or two triangles if the line crosses zero there.
spec fn pieces_between(line: Line, from: i32, to: i32) -> [Piece] {
  if not line.start() <= from < to <= line.end() { return [] }
  (first, last) = (line.force_at(from), line.force_at(to))
  length = F64(to - from)
  if not have_opposite_signs(first, last) {
    return [Piece { from: F64(from), to: F64(to), length, mean: first / 2.0 + last / 2.0 }]
  }

  (run, zero) = (run_to_zero(from, first, to, last), zero_of(from, first, to, last))
  [
    Piece { from: F64(from), to: zero, length: run, mean: first / 2.0 },
    Piece { from: zero, to: F64(to), length: length - run, mean: last / 2.0 },
  ]
}

spec fn have_opposite_signs(a: F64, b: F64) -> Bool {
  (a < 0.0 and b > 0.0) or (a > 0.0 and b < 0.0)
}

spec fn run_to_zero(from: i32, first: F64, to: i32, last: F64) -> F64 {
  1.0 / (1.0 - last / first) * F64(to - from)
}

spec fn zero_of(from: i32, first: F64, to: i32, last: F64) -> F64 {
  F64(from) + run_to_zero(from, first, to, last)
}

// The line does cross zero there, to within a ten-thousandth of a unit of length. The limits on the
// forces are only there to bound the rounding.
pub proof fn zero_is_on_the_line(from: i32, first: F64, to: i32, last: F64) {
  require from < to and have_opposite_signs(first, last)
  require 1e-12 <= first.abs() <= 1000.0 and 1e-12 <= last.abs() <= 1000.0

  by_similar_triangles = F64(from) + F64(to - from) * (first / (first - last))
  claim (zero_of(from, first, to, last) - by_similar_triangles).abs() <= 1e-4
}

// Whether the stretches cover exactly the pieces that make things worse.
pub spec fn is_worst_layout(
  stretches: [Stretch],
  line: Line,
  patches: [Patch],
  sense: Sense,
) -> Bool {
  every index, patch in patches {
    every at: F64 {
      stands_at(stretches, index, at)
        == is_adverse_at(patch, pieces_under(line, patch, line.points.size), sense, at)
    }
  }
}

spec fn stands_at(stretches: [Stretch], patch: Int, at: F64) -> Bool {
  any stretch in stretches { stretch.patch == patch and stretch.from <= at < stretch.to }
}

spec fn is_adverse_at(patch: Patch, parts: [Piece], sense: Sense, at: F64) -> Bool {
  any piece in parts {
    piece.from <= at < piece.to and is_adverse(patch, piece, sense)
  }
}

// Whether each stretch has some length, and is inside its patch and on the bridge.
pub spec fn stays_inside(stretches: [Stretch], line: Line, patches: [Patch]) -> Bool {
  every stretch in stretches {
    stretch.patch < patches.size
      and stretch.from < stretch.to
      and is_inside(stretch.from, stretch.to, line, patches[stretch.patch])
  }
}

// Whether the stretches go by patch and then along the bridge, so that none is listed twice.
pub spec fn is_in_order(stretches: [Stretch]) -> Bool {
  every i in 1..stretches.size {
    (before, after) = (stretches[i - 1], stretches[i])
    before.patch < after.patch or (before.patch == after.patch and before.to <= after.from)
  }
}

spec fn is_inside(from: F64, to: F64, line: Line, patch: Patch) -> Bool {
  F64(patch.from) <= from
    and F64(line.start()) <= from
    and to <= F64(patch.to)
    and to <= F64(line.end())
}

// Fills each part of each patch where weight makes the force worse, and leaves the rest empty.
pub fn worst(line: Line, patches: [Patch], sense: Sense) -> Crowd {
  claim if sense is :tension { result.force >= 0.0 } else { result.force <= 0.0 }
  claim identical(result.force, worst_force(line, patches, sense, patches.size))
  claim stays_inside(result.stretches, line, patches) and is_in_order(result.stretches)
  claim is_worst_layout(result.stretches, line, patches, sense)

  var crowd = Crowd {}
  for index, patch in patches {
    invariant if sense is :tension { crowd.force >= 0.0 } else { crowd.force <= 0.0 }
    invariant identical(crowd.force, worst_force(line, patches, sense, index))
    invariant stays_inside(crowd.stretches, line, patches) and is_in_order(crowd.stretches)
    invariant every stretch in crowd.stretches { stretch.patch < index }
    invariant is_worst_layout(crowd.stretches, line, patches[..index], sense)

    parts = pieces(line, patch)
    proof pieces_are_in_a_row(line, patch, line.points.size)
    for done, piece in parts {
      invariant if sense is :tension { crowd.force >= 0.0 } else { crowd.force <= 0.0 }
      invariant identical(
        crowd.force,
        with_pieces(worst_force(line, patches, sense, index), patch, parts, sense, done),
      )
      invariant stays_inside(crowd.stretches, line, patches) and is_in_order(crowd.stretches)
      invariant every stretch in crowd.stretches { stretch.patch <= index }
      invariant is_worst_layout(crowd.stretches, line, patches[..index], sense)

      // The pieces that are still to come lie beyond this patch's stretches.
      invariant every stretch in crowd.stretches {
        if stretch.patch == index {
          every j in done..parts.size { not parts[j].from < stretch.to }
        }
      }

      invariant every at: F64 {
        stands_at(crowd.stretches, index, at) == is_adverse_at(patch, parts[..done], sense, at)
      }

      force = patch.weight_per_length * piece.mean * piece.length
      if piece.from < piece.to and sense.is_worse(force, 0.0) {
        // This saves a long search.
        prove is_inside(piece.from, piece.to, line, patch)
        crowd.add(Stretch { patch: index, from: piece.from, to: piece.to }, force)
      }
    }
  }

  crowd
}

// Adds a stretch, or extends the last one if the two meet.
fn Crowd.add(edit self, stretch: Stretch, force: F64) {
  claim if stretch.from < stretch.to and every each in old @stretches { each.from < each.to } {
    every patch: Int {
      every at: F64 {
        stands_at(@stretches, patch, at)
          == (stands_at(old @stretches, patch, at)
            or (patch == stretch.patch and stretch.from <= at < stretch.to))
      }
    }
  }

  @force += force
  if edit @stretches.last() is some(last)
      and last.patch == stretch.patch
      and last.to == stretch.from {
    last.to = stretch.to
  } else {
    @stretches.push(stretch)
  }
}

// Cuts the line under a patch at each beam and each zero, so that no piece changes sign.
fn pieces(line: Line, patch: Patch) -> List<Piece> {
  claim identical(result, pieces_under(line, patch, line.points.size))

  var found = List<Piece>()
  for panel in 1..line.points.size {
    from = max(patch.from, line.points[panel - 1].position)
    to = min(patch.to, line.points[panel].position)
    if from >= to { continue }

    left = Point { position: from, force: line.force_at(from) }
    right = Point { position: to, force: line.force_at(to) }
    length = F64(Int(to) - from)
    if distance_to_zero(left, right) is some(run) {
      zero = F64(from) + run
      found.push(Piece { from: F64(from), to: zero, length: run, mean: left.force / 2.0 })
      found.push(Piece { from: zero, to: F64(to), length: length - run, mean: right.force / 2.0 })
    } else {
      mean = left.force / 2.0 + right.force / 2.0
      found.push(Piece { from: F64(from), to: F64(to), length, mean })
    }
  }

  found
}

// Returns how far beyond `left` a straight line changes sign, if it does.
fn distance_to_zero(left: Point, right: Point) -> F64? {
  if not (left.force < 0.0 < right.force or right.force < 0.0 < left.force) { return none }

  // The usual left / (left - right) would go wrong if the difference overflowed.
  share = 1.0 / (1.0 - right.force / left.force)
  share * F64(Int(right.position) - left.position)
}
