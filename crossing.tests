import ./influence { Point }

// Both end beams load this timber.
const line = Line([
  Point { position: 0, force: -1.0 },
  Point { position: 8, force: 1.0 },
  Point { position: 16, force: 0.5 },
])

const cart = Vehicle { axles: [Axle { offset: 0, weight: 1.0 }, Axle { offset: 6, weight: 10.0 }] }

test "the rear axle trails the front one in each direction" {
  expect force(line, cart, Stop { heading: :forward, front: 8 }) == 1.0 + 10.0 * -0.5
  expect force(line, cart, Stop { heading: :backward, front: 8 }) == 1.0 + 10.0 * 0.625
}

test "an axle that's off the bridge adds nothing" {
  expect force(line, cart, Stop { heading: :forward, front: 5 }) == 0.25
  expect force(line, cart, Stop { heading: :forward, front: 22 }) == 5.0
  expect force(line, cart, Stop { heading: :forward, front: 23 }) == 0.0
}

test "an axle on an end beam counts, unless it's nudged off" {
  entering = Stop { heading: :forward, front: 6 }
  expect force(line, cart, entering) == 0.5 - 10.0
  expect force(line, cart, Stop { ..entering, nudge: :higher }) == 0.5 - 10.0
  expect force(line, cart, Stop { ..entering, nudge: :lower }) == 0.5

  leaving = Stop { heading: :forward, front: 22 }
  expect force(line, cart, Stop { ..leaving, nudge: :lower }) == 5.0
  expect force(line, cart, Stop { ..leaving, nudge: :higher }) == 0.0
}

fn fronts(heading: Heading, nudge: Nudge) -> List<Int> {
  stops(line, cart)
    .filter(stop => stop.heading == heading and stop.nudge == nudge)
    .map(stop => Int(stop.front))
    .sorted()
}

test "each axle stops on each beam, in both directions" {
  expect fronts(:forward, :exact) == [0, 6, 8, 14, 16, 22]
  expect fronts(:backward, :exact) == [-6, 0, 2, 8, 10, 16]
}

test "each axle also stops a hair beyond each end" {
  expect fronts(:forward, :lower) == [0, 6] and fronts(:forward, :higher) == [16, 22]
  expect fronts(:backward, :lower) == [-6, 0] and fronts(:backward, :higher) == [10, 16]
}
