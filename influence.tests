fn line_through(points: [(i32, F64)]) -> Line {
  require points.size >= 2 and every i in 1..points.size { points[i - 1].0 < points[i].0 }

  Line { points: points.map(((position, force)) => Point { position, force }) }
}

test "on a beam, the line is exactly what the model said" {
  line = line_through([(-3, 0.1), (4, -0.7), (17, 0.3)])
  expect line.force_at(-3) == 0.1 and line.force_at(4) == -0.7 and line.force_at(17) == 0.3
}

test "between uneven beams, the line is straight" {
  line = line_through([(0, 0.0), (4, 2.0), (20, -2.0)])
  expect [1, 2, 3].map(at => line.force_at(at)) == [0.5, 1.0, 1.5]
  expect [5, 12, 19].map(at => line.force_at(at)) == [1.75, 0.0, -1.75]
}

test "the longest panel and the largest forces don't overflow" {
  largest = F64.max_value()
  line = line_through([(-2_147_483_647, -largest), (2_147_483_647, largest)])
  expect line.force_at(0) == 0.0
}
