// Examples of closing a bridge under its own weight or under a crowd, worked by hand.

import ../crossing { Vehicle }
import ../crowd { Stretch }
import ../verdict { Overload }
import ./examples { Case, brace, cart, post, sidewalk, summary, whole_sidewalk }

test "with no vehicles, a sound bridge is open and has no verdicts" {
  expect Case { vehicles: [], impacts: [], patches: [sidewalk] }.judge() == :open([])
}

test "an extra permanent force can close the bridge, with or without vehicles" {
  (vehicles, impacts): (List<Vehicle>, List<F64>) = each(([cart], [0.0]), ([], []))
  expect Case { extra_forces: [-1500.0, 0.0], vehicles, impacts }.judge()
    == :closed_under_own_weight([
      Overload { timber: post, sense: :compression, force: -500.0, stretches: [] },
    ])
}

test "a weak brace closes the bridge under its own weight, or else under the crowd" {
  var case = Case { patches: [sidewalk], impacts: [each(0.0, 0.5)] }
  case.capacities[brace].compression = 1999.0
  overload = Overload { timber: brace, sense: :compression, force: -2000.0, stretches: [] }
  expect case.judge() == :closed_under_own_weight([overload])

  case.capacities[brace].compression = each(2000.0, 4000.0)
  expect case.judge()
    == :closed_under_crowd([Overload { ..overload, force: -4400.0, stretches: [whole_sidewalk] }])

  case.capacities[brace].compression = 4400.0
  verdict = case.verdicts()[0]
  expect not verdict.may_cross and summary(verdict) == (brace, :compression, 0.0, 0.0)
}

test "every timber that its own weight overloads is listed, and none that only a crowd does" {
  var case = Case { patches: [sidewalk] }
  case.capacities[post].tension = 1500.0
  case.capacities[brace].compression = 1999.0
  case.add_timber([0.0, 3.0, 0.0], 2999.0, 0.0)
  expect case.judge() == :closed_under_own_weight([
    Overload { timber: brace, sense: :compression, force: -2000.0, stretches: [] },
    Overload { timber: 2, sense: :tension, force: 3000.0, stretches: [] },
  ])
}

test "a crowd's overloads go by timber, and then have tension before compression" {
  var case = Case { patches: [sidewalk] }
  case.capacities[brace].compression = 4000.0
  case.add_timber([1.0, 0.0, -1.0], 599.0, 599.0)
  (near, far) = (Stretch { ..whole_sidewalk, to: 120.0 }, Stretch { ..whole_sidewalk, from: 120.0 })
  expect case.judge() == :closed_under_crowd([
    Overload { timber: brace, sense: :compression, force: -4400.0, stretches: [whole_sidewalk] },
    Overload { timber: 2, sense: :tension, force: 600.0, stretches: [near] },
    Overload { timber: 2, sense: :compression, force: -600.0, stretches: [far] },
  ])
}
