// Says what the worst crowd is, and where it has to be reported as standing.

part of crowd

pub spec fn Patch.is_moderate(self) -> Bool { is_moderate(@weight_per_length) }

// The force from the first `count` patches, when each has a crowd on just its pieces that make
// things worse.
pub spec fn worst_force(line: Line, patches: [Patch], sense: Sense, count: Int) -> F64 {
  decreases count

  if not 0 < count <= patches.size { return 0.0 }
  patch = patches[count - 1]
  parts = pieces_under(line, patch, line.points.size)
  with_pieces(worst_force(line, patches, sense, count - 1), patch, parts, sense, parts.size)
}

// Adds to `total` those of the first `count` pieces that make things worse.
spec fn with_pieces(total: F64, patch: Patch, parts: [Piece], sense: Sense, count: Int) -> F64 {
  decreases count

  if not 0 < count <= parts.size { return total }
  others = with_pieces(total, patch, parts, sense, count - 1)
  piece = parts[count - 1]
  if is_adverse(patch, piece, sense) { others + force_on(patch, piece) } else { others }
}

spec fn force_on(patch: Patch, piece: Piece) -> F64 {
  patch.weight_per_length * piece.mean * piece.length
}

spec fn is_adverse(patch: Patch, piece: Piece, sense: Sense) -> Bool {
  force = force_on(patch, piece)
  piece.from < piece.to and if sense is :tension { force > 0.0 } else { force < 0.0 }
}

// The pieces of the line that lie under a patch, as far as the first `beam_count` beams reach.
spec fn pieces_under(line: Line, patch: Patch, beam_count: Int) -> [Piece] {
  decreases beam_count

  if not 2 <= beam_count <= line.points.size { return [] }
  from = max(patch.from, line.points[beam_count - 2].position)
  to = min(patch.to, line.points[beam_count - 1].position)
  pieces_under(line, patch, beam_count - 1) + pieces_between(line, from, to)
}

// A part of a panel is one trapezoid, or two triangles if the line crosses zero there.
spec fn pieces_between(line: Line, from: i32, to: i32) -> [Piece] {
  if not line.start() <= from < to <= line.end() { return [] }
  (first, last) = (line.force_at(from), line.force_at(to))
  length = F64(to - from)
  if not have_opposite_signs(first, last) {
    return [Piece { from: F64(from), to: F64(to), length, mean: first / 2.0 + last / 2.0 }]
  }

  (run, zero) = (run_to_zero(from, first, to, last), zero_of(from, first, to, last))
  [
    Piece { from: F64(from), to: zero, length: run, mean: first / 2.0 },
    Piece { from: zero, to: F64(to), length: length - run, mean: last / 2.0 },
  ]
}

spec fn have_opposite_signs(a: F64, b: F64) -> Bool {
  (a < 0.0 and b > 0.0) or (a > 0.0 and b < 0.0)
}

spec fn run_to_zero(from: i32, first: F64, to: i32, last: F64) -> F64 {
  1.0 / (1.0 - last / first) * F64(to - from)
}

spec fn zero_of(from: i32, first: F64, to: i32, last: F64) -> F64 {
  F64(from) + run_to_zero(from, first, to, last)
}

// The line does cross zero there, to within a ten-thousandth of a unit of length. The limits on the
// forces are only there to bound the rounding.
pub proof fn zero_is_on_the_line(from: i32, first: F64, to: i32, last: F64) {
  require from < to and have_opposite_signs(first, last)
  require 1e-12 <= first.abs() <= 1000.0 and 1e-12 <= last.abs() <= 1000.0

  by_similar_triangles = F64(from) + F64(to - from) * (first / (first - last))
  claim (zero_of(from, first, to, last) - by_similar_triangles).abs() <= 1e-4
}

// Whether the stretches cover exactly the pieces that make things worse.
pub spec fn is_worst_layout(
  stretches: [Stretch],
  line: Line,
  patches: [Patch],
  sense: Sense,
) -> Bool {
  every index, patch in patches {
    every at: F64 {
      stands_at(stretches, index, at)
        == is_adverse_at(patch, pieces_under(line, patch, line.points.size), sense, at)
    }
  }
}

spec fn stands_at(stretches: [Stretch], patch: Int, at: F64) -> Bool {
  any stretch in stretches { stretch.patch == patch and stretch.from <= at < stretch.to }
}

spec fn is_adverse_at(patch: Patch, parts: [Piece], sense: Sense, at: F64) -> Bool {
  any piece in parts {
    piece.from <= at < piece.to and is_adverse(patch, piece, sense)
  }
}

// Whether each stretch has some length, and is inside its patch and on the bridge.
pub spec fn stays_inside(stretches: [Stretch], line: Line, patches: [Patch]) -> Bool {
  every stretch in stretches {
    stretch.patch < patches.size
      and stretch.from < stretch.to
      and is_inside(stretch.from, stretch.to, line, patches[stretch.patch])
  }
}

// Whether the stretches go by patch and then along the bridge, so that none is listed twice.
pub spec fn is_in_order(stretches: [Stretch]) -> Bool {
  every i in 1..stretches.size {
    (before, after) = (stretches[i - 1], stretches[i])
    before.patch < after.patch or (before.patch == after.patch and before.to <= after.from)
  }
}

spec fn is_inside(from: F64, to: F64, line: Line, patch: Patch) -> Bool {
  F64(patch.from) <= from
    and F64(line.start()) <= from
    and to <= F64(patch.to)
    and to <= F64(line.end())
}
