// Examples of the input that `judge` and `judge_rigs` refuse, and of missing answers.

import ../crowd { Patch }
import ../verdict { Gap }
import ../wagon { Bridge }
import ./examples { Case, brace, cart, fixing, post, sidewalk, towed_cart }
import ./helpers { huge, nan, vehicle_of }

test "a list of the wrong length is refused" {
  case = Case {}
  count = each(0, 1, 3)
  expect Case {
    capacities: List.filled(count, case.capacities[0]),
  }.judge() fails :wrong_capacity_count

  expect Case { extra_forces: List.filled(count, 0.0) }.judge() fails :wrong_extra_force_count
  expect Case { impacts: List.filled(each(0, 2), 0.0) }.judge() fails :wrong_impact_count
}

test "a bad capacity is refused" {
  var case = Case {}
  bad = each(-18_500.0, nan, F64.infinity())
  case.capacities[brace].compression = bad
  expect case.judge() fails :bad_capacity(brace)

  case.capacities[post].tension = bad
  expect case.judge() fails :bad_capacity(post)
}

test "a bad extra force or impact is refused" {
  endless = each(F64.infinity(), -F64.infinity(), nan)
  expect Case { extra_forces: [endless, 0.0] }.judge() fails :bad_extra_force(post)
  expect Case { extra_forces: [0.0, endless] }.judge() fails :bad_extra_force(brace)
  expect Case { impacts: [-0.1] }.judge() fails :bad_impact(0)
  expect Case { vehicles: [cart, cart], impacts: [0.0, endless] }.judge() fails :bad_impact(1)
}

test "a fixed axle that isn't there is refused, after any other fault" {
  (vehicle, axle) = each((0, 2), (0, -1), (1, 0), (-1, 0), (Int.max_value(), Int.min_value()))
  case = Case { fixed_axles: fixing([0]) + fixing([axle, 9], vehicle) }
  expect case.judge() fails :no_such_axle(1)
  expect Case { ..case, impacts: [-0.1] }.judge() fails :bad_impact(0)
}

test "of several faults, a vehicle's or a patch's is named first, and then a wrong length" {
  var case = Case { lines: [[0.0, nan, 0.0], [0.0, -2.0, 0.0]], impacts: [-0.1] }
  reversed = Patch { ..sidewalk, from: 241 }
  expect case.judge() fails :bad_impact(0)
  expect Case { ..case, patches: [reversed] }.judge() fails :reversed_patch(0)

  case.extra_forces[post] = nan
  expect case.judge() fails :bad_extra_force(post)
  case.capacities[brace].tension = -1.0
  expect case.judge() fails :bad_capacity(brace)
  case.impacts = []
  expect case.judge() fails :wrong_impact_count
  case.extra_forces = []
  expect case.judge() fails :wrong_extra_force_count
  case.capacities = []
  expect case.judge() fails :wrong_capacity_count
  case.patches = [reversed]
  expect case.judge() fails :reversed_patch(0)
  case.vehicles.push(vehicle_of([]))
  expect case.judge() fails :no_axles(1)
}

test "a missing answer leaves no verdict, even on a bridge that would be closed" {
  var case = Case {}
  case.add_timber([0.0, nan, 0.0], 1e9, 1e9)
  case.capacities[brace].compression = each(18_500.0, 1999.0)
  expect case.judge() == :unanswered(Gap { timber: 2, beam: 1 })
  expect case.bridge().rate([cart], []) is [:rated(_), :rated(_), :unanswered(1)]
}

test "a slot that's left alone leaves a rig no verdict, but a refusal comes first" {
  case = towed_cart
  bridge = Bridge.new(case.deck(), 2, (beam, edit forces) => {
    forces[post] = case.lines[post][beam]
    if beam != 2 { forces[brace] = case.lines[brace][beam] }
    true
  })

  expect case.judge_on(bridge) == :unanswered(Gap { timber: brace, beam: 2 })
  expect Case { ..case, fixed_axles: fixing([0, 2]) }.judge_on(bridge) fails :no_such_axle(1)
}

test "the first timber with a gap is named, even after one that overflows" {
  var case = Case {}
  case.lines = [[0.0, huge, 0.0], [0.0, nan, nan]]
  case.add_timber([nan, 0.0, 0.0], 1e9, 1e9)
  expect case.judge() == :unanswered(Gap { timber: brace, beam: 1 })
}
