// A diagonal's line, which crosses zero at 12.5.
const diagonal = Line([
  Point { position: 0, force: 0.0 },
  Point { position: 10, force: -0.25 },
  Point { position: 20, force: 0.75 },
  Point { position: 40, force: 0.0 },
])

fn patch(from: i32, to: i32, weight_per_length: F64) -> Patch {
  Patch { from, to, weight_per_length }
}

fn stretch(index: Size, from: F64, to: F64) -> Stretch { Stretch { patch: index, from, to } }

test "a crowd fills just the side of the zero that makes things worse" {
  whole_deck = [patch(0, 40, 2.0)]
  expect worst(diagonal, whole_deck, :tension)
    == Crowd { force: 27.5 * 0.75, stretches: [stretch(0, 12.5, 40.0)] }

  expect worst(diagonal, whole_deck, :compression)
    == Crowd { force: 12.5 * -0.25, stretches: [stretch(0, 0.0, 12.5)] }
}

test "a crowd stays inside its patch, and on the bridge" {
  expect worst(diagonal, [patch(30, 99, 8.0)], :tension)
    == Crowd { force: 15.0, stretches: [stretch(0, 30.0, 40.0)] }

  expect worst(diagonal, [patch(30, 99, 8.0)], :compression) == Crowd {}
}

test "a patch with no length, no weight or no deck under it is left empty" {
  unloaded = each(patch(20, 20, 1.0), patch(0, 40, 0.0), patch(-9, 0, 1.0), patch(40, 50, 1.0))
  expect worst(diagonal, [unloaded], each(Sense.all)) == Crowd {}
}

test "patches that meet or overlap add up, and are reported apart" {
  found = worst(diagonal, [patch(20, 30, 8.0), patch(30, 40, 8.0), patch(20, 40, 2.0)], :tension)
  expect found.force == 45.0 + 15.0 + 15.0
  expect found.stretches == [stretch(0, 20.0, 30.0), stretch(1, 30.0, 40.0), stretch(2, 20.0, 40.0)]
}

test "a patch can hold several stretches" {
  forces = [1.0, -1.0, 1.0]
  line = Line(List.filled_by(3, i => Point { position: i32(4 * i), force: forces[i] }))
  expect worst(line, [patch(0, 8, 1.0)], :tension)
    == Crowd { force: 2.0, stretches: [stretch(0, 0.0, 2.0), stretch(0, 6.0, 8.0)] }
}

test "a zero is found between the largest forces, and between the smallest" {
  force = each(F64.max_value(), F64.from_bits(1))
  expect distance_to_zero(Point { position: 0, force }, Point { position: 8, force: -force }) == 4.0
}
