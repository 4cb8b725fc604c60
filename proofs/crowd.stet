// Shows that a patch's pieces don't overlap, and stay inside it and on the bridge, and that
// moderate weights can't make the crowd's force overflow.

part of crowd

// Whether the pieces follow one another between `low` and `high`. An end is a NaN if the forces
// beside it overflowed, so this only says what isn't so.
spec fn is_row(parts: [Piece], low: i32, high: i32) -> Bool {
  every j, piece in parts {
    not (piece.from < F64(low) or piece.to < piece.from or F64(high) < piece.to)
      and every i in 0..j { not piece.from < parts[i].to }
  }
}

proof fn pieces_are_in_a_row(line: Line, patch: Patch, beam_count: Int) {
  require 1 <= beam_count <= line.points.size
  decreases beam_count
  claim is_row(
    pieces_under(line, patch, beam_count),
    max(patch.from, line.start()),
    min(patch.to, line.points[beam_count - 1].position),
  )

  if beam_count > 1 {
    pieces_are_in_a_row(line, patch, beam_count - 1)
    from = max(patch.from, line.points[beam_count - 2].position)
    to = min(patch.to, line.points[beam_count - 1].position)
    panel_is_a_row(line, from, to)
    if from < to {
      rows_join(
        pieces_under(line, patch, beam_count - 1),
        pieces_between(line, from, to),
        max(patch.from, line.start()),
        min(patch.to, line.points[beam_count - 2].position),
        from,
        to,
      )
    }
  }
}

proof fn rows_join(first: [Piece], second: [Piece], low: i32, end: i32, start: i32, high: i32) {
  require is_row(first, low, end) and is_row(second, start, high)
  require low <= start and end <= start and end <= high
  claim is_row(first + second, low, high)
}

proof fn panel_is_a_row(line: Line, from: i32, to: i32) {
  claim is_row(pieces_between(line, from, to), from, to)

  if line.start() <= from < to <= line.end() {
    (first, last) = (line.force_at(from), line.force_at(to))
    if have_opposite_signs(first, last) { zero_is_between(from, first, to, last) }
  }
}

proof fn zero_is_between(from: i32, first: F64, to: i32, last: F64) {
  require from < to and have_opposite_signs(first, last)

  zero = zero_of(from, first, to, last)
  claim zero.is_nan() or F64(from) <= zero <= F64(to)
  claim zero.is_nan() or 0.0 <= run_to_zero(from, first, to, last) <= F64(to - from)

  if not (last / first).is_nan() {
    prove last / first <= 0.0
    prove 1.0 - last / first >= 1.0
    (share, length) = (1.0 / (1.0 - last / first), F64(to - from))
    prove 0.0 <= share <= 1.0
    prove 1.0 <= length <= 5e9
    prove 0.0 <= share * length <= length by { cases share == 1.0 }
    prove F64(from) + length == F64(to)
  }
}

pub proof fn force_is_bounded(line: Line, patches: [Patch], sense: Sense, count: Int) {
  require line.is_moderate() and every patch in patches { patch.is_moderate() }
  decreases count
  claim worst_force(line, patches, sense, count).abs() <= bounds.max_total

  if 0 < count <= patches.size {
    force_is_bounded(line, patches, sense, count - 1)
    patch = patches[count - 1]
    parts = pieces_under(line, patch, line.points.size)
    pieces_are_bounded(line, patch, line.points.size)
    sum_is_bounded(worst_force(line, patches, sense, count - 1), patch, parts, sense, parts.size)
  }
}

spec fn Piece.is_bounded(self) -> Bool {
  @mean.abs() <= 3e100 and if @from < @to { @length.abs() <= 1e10 }
}

proof fn pieces_are_bounded(line: Line, patch: Patch, beam_count: Int) {
  require line.is_moderate()
  decreases beam_count
  claim every piece in pieces_under(line, patch, beam_count) { piece.is_bounded() }

  if 2 <= beam_count <= line.points.size {
    pieces_are_bounded(line, patch, beam_count - 1)
    from = max(patch.from, line.points[beam_count - 2].position)
    to = min(patch.to, line.points[beam_count - 1].position)
    panel_is_bounded(line, from, to)
  }
}

proof fn panel_is_bounded(line: Line, from: i32, to: i32) {
  require line.is_moderate()
  claim every piece in pieces_between(line, from, to) { piece.is_bounded() }

  if line.start() <= from < to <= line.end() {
    (first, last) = (line.force_at(from), line.force_at(to))

    // A mean is made of one or both of these halves.
    prove -2e100 / 2.0 <= first / 2.0 <= 2e100 / 2.0

    // The other half has the same limit.
    prove -2e100 / 2.0 <= last / 2.0 <= 2e100 / 2.0
    bounds.of_sum(first / 2.0, 1e100, last / 2.0, 1e100)
    if have_opposite_signs(first, last) { zero_is_between(from, first, to, last) }
  }
}

proof fn sum_is_bounded(total: F64, patch: Patch, parts: [Piece], sense: Sense, count: Int) {
  require total.abs() <= bounds.max_total and patch.is_moderate()
  require every piece in parts { piece.is_bounded() }
  decreases count
  claim with_pieces(total, patch, parts, sense, count).abs() <= bounds.max_total

  if 0 < count <= parts.size {
    sum_is_bounded(total, patch, parts, sense, count - 1)
    piece = parts[count - 1]
    if is_adverse(patch, piece, sense) {
      // A piece's force is the weight, times its mean, times its length.
      bounds.of_product(patch.weight_per_length, 1e100, piece.mean, 3e100)
      bounds.of_product(patch.weight_per_length * piece.mean, 1e201, piece.length, 1e10)
      bounds.of_total(with_pieces(total, patch, parts, sense, count - 1), force_on(patch, piece))
    }
  }
}
