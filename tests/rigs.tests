// Examples of the posted and least weights of vehicles with fixed axles, worked by hand.

import ../crossing { AxleIndex }
import ../crowd { Patch, Stretch }
import ../demand { Capacity }
import ../envelope { Placement }
import ../verdict { Overload, Verdict }
import ./examples {
  Case, brace, cart, extreme_of, fixing, limit_of, long_bridge, post, relieved_post, sidewalk,
  summary, towed_cart, weights_of,
}
import ./helpers { on, vehicle_of }

// The cart with no axle fixed, with the front one, with the rear one, and with both.
const four_carts = Case {
  vehicles: List.filled(4, cart),
  impacts: List.filled(4, 0.0),
  fixed_axles: fixing([0], 1) + fixing([1], 2) + fixing([0, 1], 3),
}

test "a fixed axle isn't scaled in the posted weight" {
  verdict = towed_cart.verdicts()[0]
  expect verdict.may_cross and summary(verdict) == (brace, :compression, 1.5, 9500.0)
  expect extreme_of(verdict).placement
    == Placement { vehicle: 0, heading: :forward, axles: [on(210), on(120)] }

  expect limit_of(verdict, post) == (2.0, :tension)
}

test "any of a vehicle's axles may be fixed" {
  verdicts = four_carts.verdicts()
  expect verdicts.all(verdict => verdict.may_cross and verdict.governing?.factor == 1.5)
  expect verdicts.map(verdict => summary(verdict).3) == [10_500.0, 9500.0, 8000.0, 7000.0]
}

test "fixed axles may be named in any order, and more than once" {
  fixed_axles = four_carts.fixed_axles.reversed() + four_carts.fixed_axles
  expect Case { ..four_carts, fixed_axles }.judge() == four_carts.judge()
}

test "a vehicle with a fixed axle is posted with its impact and the crowd" {
  verdict = Case { ..towed_cart, impacts: [0.25], patches: [sidewalk] }.verdicts()[0]
  expect verdict.may_cross and summary(verdict) == (brace, :compression, 1.02545, 7127.0)
}

test "README.md's cart is posted lower with its front axle fixed" {
  (fixed_axles, posted) = each((fixing([]), 9978.0), (fixing([0]), 9127.0))
  case = Case {
    lines: [[0.0, 1.0, 0.0]],
    capacities: [Capacity { tension: 12_000.0, compression: 1.0 }],
    extra_forces: [0.0],
    impacts: [0.25],
    patches: [sidewalk],
    fixed_axles,
  }

  verdict = case.verdicts()[0]
  expect verdict.may_cross and summary(verdict) == (post, :tension, 1.42545, posted)
  expect verdict.governing?.least_weight is none
}

test "an empty trailer has no share of a load, and adds nothing if it's the one that's fixed" {
  (fixed_axle, posted) = each((0, 2000.0), (1, 8250.0))
  with_trailer = vehicle_of([(0, 2000.0), (90, 0.0)])
  verdict = Case { vehicles: [with_trailer], fixed_axles: fixing([fixed_axle]) }.verdicts()[0]
  expect verdict.may_cross and summary(verdict) == (brace, :compression, 4.125, posted)
  expect verdict.governing?.least_weight is none
}

test "a horse that's off the bridge before its sled is on it keeps its weight" {
  sled = vehicle_of([(0, 1000.0), (300, 16_500.0)])
  verdict = Case { vehicles: [sled], fixed_axles: fixing([0]) }.verdicts()[0]
  expect not verdict.may_cross and summary(verdict) == (brace, :compression, 0.5, 9250.0)
}

test "a fixed axle may weigh nothing, but no less" {
  expect Case { vehicles: [vehicle_of([(0, 0.0)])], fixed_axles: fixing([0]) }.verdicts()
    == [Verdict { may_cross: true, governing: none, timbers: [none, none] }]

  case = Case { vehicles: [vehicle_of([(0, -1.0)])], fixed_axles: fixing([0]) }
  expect case.judge() fails :bad_axle_weight(AxleIndex { vehicle: 0, axle: 0 })
}

test "a fixed axle changes no rating or closing" {
  var case = towed_cart
  [:rated(of_post), :rated(of_brace)] = case.bridge().rate([cart], []) else panic("not rated")
  expect of_post.tension.force == 6500.0 and of_brace.compression.force == -13_000.0

  case.capacities[brace].compression = 1999.0
  expect case.judge() == :closed_under_own_weight([
    Overload { timber: brace, sense: :compression, force: -2000.0, stretches: [] },
  ])
}

// The reserve is 5,500, of which the fixed axle takes 1,000. At the formula's 4,500, the rear axle
// would add 5,000.
test "under a factor below 1, the load gets only what a fixed axle leaves" {
  var case = towed_cart
  case.capacities[brace].compression = 7500.0
  expect summary(case.verdicts()[0]) == (brace, :compression, 0.5, 4250.0)

  // The worst place moves. On the middle beam, the fixed axle takes 4,000 of a reserve of 4,125.
  case.capacities[brace].compression = 6125.0
  expect summary(case.verdicts()[0]) == (brace, :compression, 0.375, 2250.0)
}

// The post's reserve is 2,062.5, so the rear axle may weigh 250. The brace would allow it 500.
test "a timber that doesn't govern can limit the load" {
  var case = Case { ..towed_cart, lines: [[0.0, 1.0, 0.0], [-2.0, -2.0, -2.0]] }
  case.capacities[post].tension = 3062.5
  case.capacities[brace].compression = 9000.0
  expect summary(case.verdicts()[0]) == (brace, :compression, 0.35714, 2250.0)
}

// The fixed axle takes off 700, so the other may weigh 9,300, and not the formula's 10,000.
test "under a factor above 1, the load gets no more relief than a fixed axle gives" {
  verdict = relieved_post(8600.0, 0).verdicts()[0]
  expect verdict.may_cross and summary(verdict) == (post, :tension, 2.0, 11_300.0)
}

test "the posted weight is 0 if the fixed axles overload a timber that no load relieves" {
  var case = towed_cart
  case.capacities[brace].compression = 6000.0
  expect summary(case.verdicts()[0]).3 == 2000.0

  case.capacities[brace].compression = 5999.0
  expect summary(case.verdicts()[0]).3 == 0.0

  case = Case { fixed_axles: fixing([0, 1]) }
  case.capacities[brace].compression = 7500.0
  expect summary(case.verdicts()[0]) == (brace, :compression, 0.5, 0.0)
}

// Alone, the fixed axle would put 5,000 in the post. The other takes off 0.35 of its own weight.
test "the formula is posted if its load is enough to relieve a timber, and otherwise 0" {
  verdict = relieved_post(4730.0, 1).verdicts()[0]
  expect verdict.may_cross and summary(verdict) == (post, :tension, 1.1, 7200.0)
  expect summary(relieved_post(4300.0, 1).verdicts()[0]) == (post, :tension, 1.0, 7000.0)

  // This would need more load, where the factor allows less.
  expect summary(relieved_post(4299.0, 1).verdicts()[0]) == (post, :tension, 0.99977, 0.0)

  // A brace's factor of 0.9 leaves 1,800 on the front axle. The post needs 1,000, and then 1,900.
  (tension, posted) = each((4650.0, 14_900.0), (4335.0, 0.0))
  var case = relieved_post(tension, 1)
  case.vehicles[0].axles.extend(vehicle_of([(1000, 3000.0), (1100, 3000.0), (1200, 3000.0)]).axles)
  case.add_timber([-1.0, -1.0, -1.0], 0.0, 8100.0)
  expect summary(case.verdicts()[0]) == (brace, :compression, 0.9, posted)
}

// In tons, the post needs a load of 2.11, and the formula's 2.51 would be rounded down to 2.
test "a weight isn't posted if rounding it down takes off relief that's needed" {
  var case = relieved_post(4.26, 1)
  case.vehicles = [vehicle_of([(0, 2.5), (90, 5.0)])]
  expect summary(case.verdicts()[0]) == (post, :tension, 1.00235, 0.0)
}

test "a rig that would overload a timber when it's empty has a least weight" {
  verdict = long_bridge.verdicts()[0]
  expect verdict.may_cross and summary(verdict) == (0, :tension, 1.25, 13_000.0)
  expect verdict.governing?.least_weight == 11_000.0

  jolted = Case { ..long_bridge, impacts: [0.1] }.verdicts()[0]
  expect jolted.may_cross and summary(jolted) == (0, :tension, 1.13636, 12_545.0)
  expect jolted.governing?.least_weight == 11_455.0
}

test "a rig that may not cross can still have a range of safe weights" {
  vehicles = [16_000.0, 2000.0].map(load => vehicle_of([(0, 8000.0), (100, load)]))
  fixed_axles = fixing([0], 0) + fixing([0], 1)
  case = Case { ..long_bridge, vehicles, impacts: [0.0, 0.0], fixed_axles }
  [heavy, light] = case.verdicts() else panic("there aren't two")
  expect not heavy.may_cross and summary(heavy).2 == 0.625
  expect weights_of(heavy) == (11_000.0, 18_000.0)
  expect not light.may_cross and summary(light).2 == 0.83333
  expect weights_of(light) == (none, 0.0)
}

test "an extra force and a crowd narrow a rig's safe weights from both ends" {
  deck = Patch { from: 0, to: 400, weight_per_length: 4.0 }
  verdict = Case { ..long_bridge, extra_forces: [300.0], patches: [deck] }.verdicts()[0]
  expect verdict.may_cross and summary(verdict) == (0, :tension, 1.125, 12_500.0)
  expect verdict.governing?.least_weight == 11_500.0
  expect extreme_of(verdict).force == 4500.0
  expect extreme_of(verdict).stretches == [Stretch { patch: 0, from: 150.0, to: 250.0 }]
}

test "a rig has no least weight if it's safe when empty, or is posted at 0" {
  expect weights_of(Case { ..long_bridge, fixed_axles: [] }.verdicts()[0]) == (none, 15_000.0)

  var case = four_carts
  case.capacities[brace].compression = 7500.0
  verdicts = case.verdicts()
  expect verdicts.all(verdict => not verdict.may_cross and verdict.governing?.factor == 0.5)
  expect verdicts.map(weights_of) == [(none, 3500.0), (none, 4250.0), (none, 0.0), (none, 0.0)]
}
