// Examples of judging a bridge with numbers that are too large for a double.

import ../crowd { Patch }
import ../demand { Capacity }
import ../influence { Sense }
import ../reserve { Limit }
import ../verdict { Verdict }
import ./examples {
  Case, brace, cart, fixing, lone_post, post, relieved_post, sidewalk, summary, weights_of,
}
import ./helpers { huge, vehicle_of }

test "an overflow leaves no verdict, even on a bridge that would be closed" {
  var case = Case {}
  case.capacities[post].tension = each(12_000.0, 0.0)
  sign = each(1.0, -1.0)
  case.lines[brace] = [0.0, sign * 1e304, 0.0]
  expect case.judge() is not :overflow(_)

  // The permanent force is 1e307, and the cart adds 5.5e307.
  expect Case { ..case, extra_forces: [0.0, sign * huge] }.judge() == :overflow(brace)
  expect Case { ..case, extra_forces: [0.0, sign * 1.5e308] }.judge() == :overflow(brace)
  expect Case { ..case, impacts: [3.0] }.judge() == :overflow(brace)
  crush = Patch { ..sidewalk, weight_per_length: 1000.0 }
  expect Case { ..case, patches: [crush] }.judge() == :overflow(brace)
}

test "the first timber that overflows is named, whichever vehicle does it" {
  case = Case { vehicles: [cart, cart], impacts: [2e304, 4e304] }
  expect case.judge() == :overflow(post)
}

test "a factor that's too large to hold sets no limit" {
  var case = Case { lines: [[0.0, 1e-320, 0.0], [0.0, -2.0, 0.0]] }
  expect case.verdicts()[0].timbers == [none, Limit { factor: 1.5, sense: :compression }]

  case.lines[brace] = [0.0, -1e-320, 0.0]
  expect case.verdicts() == [Verdict { may_cross: true, governing: none, timbers: [none, none] }]
}

test "a reserve that's too large to hold still sets its limit" {
  (sign, sense) = each((1.0, Sense.tension), (-1.0, Sense.compression))
  case = Case { ..lone_post(sign * huge / 4.0, huge, 1.0), extra_forces: [-sign * huge] }
  expect summary(case.verdicts()[0]) == (post, sense, 8.0, 16.0)
}

test "a posted weight is a finite whole number, however large the numbers are" {
  expect lone_post(1.0, 1e30, 1.0).verdicts()[0].governing?.posted_weight == 2e30
  expect lone_post(1.0, huge, 1.0).verdicts()[0].governing?.posted_weight == huge

  // The total axle weight overflows.
  heaviest = F64(2.0).powi(1023)
  expect lone_post(1.0, 5.25, heaviest).verdicts()[0].governing?.posted_weight == 10.0
  expect lone_post(1.0, 0.0, heaviest).verdicts()[0].governing?.posted_weight == 0.0
}

test "a fixed axle's posted weight is finite and safe, however large the numbers are" {
  var case = lone_post(1.0, huge, 1.0)
  case.vehicles = [vehicle_of([(0, 1.0), (2, 1.0), (4, 1.0)])]
  case.fixed_axles = fixing([0])
  expect summary(case.verdicts()[0]).3 == huge

  // The reserve overflows, and is 9,500 units. The fixed axle takes off 250.
  unit = F64(2.0).powi(1011)
  case = Case { ..relieved_post(5500.0 * unit, 0), extra_forces: [-4000.0 * unit] }
  case.lines = [[-0.25 * unit, unit, -0.25 * unit]]
  case.capacities[post].compression = huge
  expect summary(case.verdicts()[0]) == (post, :tension, 2.0, 11_750.0)

  // The two fixed axles' force overflows where the one between them cancels it.
  case = Case { ..lone_post(0.0, huge, 0.0), beams: [(0, 0.0), (1, 0.0), (2, 0.0)] }
  case.lines = [[0.75 * huge, -0.75 * huge, 0.75 * huge]]
  case.vehicles = [vehicle_of([(0, 1.0), (1, 1.0), (2, 1.0)])]
  case.fixed_axles = fixing([0, 2])
  expect case.verdicts()[0].may_cross and summary(case.verdicts()[0]).3 == 3.0

  case.capacities[post].tension = 0.5 * huge
  expect not case.verdicts()[0].may_cross and summary(case.verdicts()[0]).3 == 0.0
}

test "a rig that may cross is held to its own weight if its fixed axles' force overflows" {
  case = Case {
    beams: [(0, 0.0), (1, 0.0), (2, 0.0)],
    lines: [[1e308, -1e308, 1e308]],
    capacities: [Capacity { tension: 1.5e308, compression: 1.5e308 }],
    extra_forces: [0.0],
    vehicles: [vehicle_of([(0, 1.0), (1, 1.0), (2, 1.0)])],
    fixed_axles: fixing([0, 2]),
  }

  verdict = case.verdicts()[0]
  expect verdict.may_cross and summary(verdict).2 == 1.5 and weights_of(verdict) == (3.0, 3.0)
}
