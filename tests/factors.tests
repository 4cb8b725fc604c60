// Examples of a vehicle's factor, and of the timber that governs it, worked by hand.

import ../crowd { Patch }
import ../demand { Capacity }
import ../envelope { Extreme, Placement }
import ../reserve { Limit }
import ../verdict { Verdict }
import ./examples {
  Case, brace, cart, extreme_of, limit_of, post, sidewalk, summary, whole_sidewalk,
}
import ./helpers { on, vehicle_of }

test "the cart may cross, and the brace governs" {
  verdict = Case {}.verdicts()[0]
  expect verdict.may_cross and summary(verdict) == (brace, :compression, 1.5, 10_500.0)
  expect extreme_of(verdict).placement
    == Placement { vehicle: 0, heading: :forward, axles: [on(210), on(120)] }

  expect verdict.timbers
    == [Limit { factor: 2.0, sense: :tension }, Limit { factor: 1.5, sense: :compression }]
}

test "a tie goes to the earlier timber, and then to tension" {
  var case = Case {}
  case.capacities[brace].compression = 24_000.0
  expect summary(case.verdicts()[0]) == (post, :tension, 2.0, 14_000.0)
  expect limit_of(case.verdicts()[0], brace) == (2.0, :compression)

  // This timber's factor is 2 each way.
  case.add_timber([1.0, 0.0, -1.0], 11_000.0, 11_000.0)
  case.capacities[post].tension = 13_000.0
  expect summary(case.verdicts()[0]) == (brace, :compression, 2.0, 14_000.0)

  case.capacities[brace].compression = 25_000.0
  expect summary(case.verdicts()[0]) == (2, :tension, 2.0, 14_000.0)
}

test "each vehicle has its own impact, which the crowd and permanent force don't get" {
  case = Case { vehicles: [cart, cart], impacts: [0.25, 0.5], patches: [sidewalk] }
  [first, second] = case.verdicts() else panic("there aren't two")
  expect first.may_cross and summary(first) == (brace, :compression, 1.02545, 7178.0)
  expect not second.may_cross and summary(second) == (brace, :compression, 0.85455, 5981.0)
  expect limit_of(first, post) == (1.42545, :tension)
  expect limit_of(second, post) == (1.18788, :tension)
  expect extreme_of(first).stretches == [whole_sidewalk]
  expect extreme_of(second) == Extreme {
    force: -20_900.0,
    from_permanent: -2000.0,
    from_vehicle: -16_500.0,
    from_crowd: -2400.0,
    placement: Placement { vehicle: 1, heading: :forward, axles: [on(210), on(120)] },
    stretches: [whole_sidewalk],
  }
}

test "permanent compression is all the reserve that a butted brace has in tension" {
  case = Case {
    beams: [(0, 4000.0), (100, 4000.0), (200, 4000.0), (300, 4000.0)],
    lines: [[0.0, -0.5, 0.25, 0.0]],
    capacities: [Capacity { tension: 0.0, compression: 20_000.0 }],
    extra_forces: [0.0],
    vehicles: [2000.0, 8000.0, 0.0].map(weight => vehicle_of([(0, weight)])),
    impacts: [0.0, 0.0, 0.0],
  }

  [light, heavy, weightless] = case.verdicts() else panic("there aren't three")
  expect light.may_cross and summary(light) == (0, :tension, 2.0, 4000.0)
  expect not heavy.may_cross and summary(heavy) == (0, :tension, 0.5, 4000.0)
  expect [light, heavy].all(verdict => extreme_of(verdict).placement?.axles == [on(200)])
  expect weightless == Verdict { may_cross: true, governing: none, timbers: [none] }

  deck = Patch { from: 0, to: 300, weight_per_length: 30.0 }
  crowded = Case { ..case, patches: [deck] }.verdicts()[1]
  expect limit_of(crowded, 0) == (0.25, :tension) and summary(crowded).2 == 0.25
  expect extreme_of(crowded).stretches.map(part => (part.from.round_to(3), part.to))
    == [(166.667, 300.0)]
}

test "an extra force that's exactly at capacity is allowed, and adds to the other reserve" {
  var case = Case { extra_forces: [-1500.0, 0.0] }
  case.capacities[post].compression = 500.0
  verdict = case.verdicts()[0]
  expect verdict.may_cross and summary(verdict) == (brace, :compression, 1.5, 10_500.0)
  expect limit_of(verdict, post) == (2.27273, :tension)
}

test "a timber that feels nothing sets no limit, but the model's noise counts" {
  var case = Case {}
  case.add_timber([0.0, 0.0, 0.0], 0.0, 0.0)
  expect case.verdicts()[0].may_cross and case.verdicts()[0].timbers[2] is none

  case.lines[2] = [1e-17, 0.0, -1e-17]
  expect summary(case.verdicts()[0]) == (2, :tension, 0.0, 0.0)

  case.capacities[2] = Capacity { tension: 1.0, compression: 1.0 }
  expect summary(case.verdicts()[0]) == (brace, :compression, 1.5, 10_500.0)
}
