// Examples of what's put down to rounding at a capacity, and what isn't, worked by hand.

import ../crossing { Axle, Vehicle }
import ../crowd { Patch }
import ../demand { Capacity }
import ../verdict { Overload, Verdict }
import ./examples {
  Case, brace, extreme_of, fixing, lone_post, long_bridge, post, relieved_post, sidewalk, summary,
  towed_cart, weights_of, whole_sidewalk,
}
import ./helpers { vehicle_of }

// The allowance for rounding is 1e-11 of 2,000 and of 16,500, which comes to 1.85e-7.
test "a factor of exactly 1 may cross, and one that's lower by more than rounding may not" {
  var case = Case { impacts: [0.5] }
  verdict = case.verdicts()[0]
  expect verdict.may_cross and verdict.governing?.factor == 1.0
  expect verdict.governing?.posted_weight == 7000.0

  case.capacities[brace].compression = each(F64(18_500.0).nextafter(0.0), 18_500.0 - 1.8e-7)
  expect case.verdicts()[0].may_cross and case.verdicts()[0].governing?.factor == 1.0

  case.capacities[brace].compression = 18_500.0 - 1.9e-7
  expect not case.verdicts()[0].may_cross and case.verdicts()[0].governing?.posted_weight == 6999.0
}

test "an impact of a tenth that just uses up the reserve may cross" {
  var case = Case { vehicles: [vehicle_of([(0, 3000.0)])], impacts: [0.1] }
  case.capacities[post].tension = 1000.0 + 3300.0
  expect case.verdicts()[0].may_cross
}

// The allowance is 1e-11 of 2,000, or of 4,400 with the crowd.
test "permanent force that's within the allowance leaves the bridge open, with no reserve" {
  var case = Case {}
  case.capacities[brace].compression = 1999.999_999_99
  verdict = case.verdicts()[0]
  expect not verdict.may_cross and summary(verdict) == (brace, :compression, 0.0, 0.0)

  case.capacities[brace].compression = 1999.999_999_97
  overload = Overload { timber: brace, sense: :compression, force: -2000.0, stretches: [] }
  expect case.judge() == :closed_under_own_weight([overload])

  case.patches = [sidewalk]
  expect case.judge()
    == :closed_under_crowd([Overload { ..overload, force: -4400.0, stretches: [whole_sidewalk] }])
}

test "rounding can take 1 off a posted weight that's whole on paper" {
  case = Case { ..lone_post(1.0, 15_000.0, 0.0), vehicles: [vehicle_of([(0, 5500.0)])] }
  expect case.verdicts()[0].governing?.posted_weight == 14_999.0
}

test "with a fixed axle and a factor of exactly 1, a vehicle is posted at its own weight" {
  verdict = Case { ..towed_cart, impacts: [0.5] }.verdicts()[0]
  expect verdict.may_cross and verdict.governing?.factor == 1.0
  expect verdict.governing?.posted_weight == 7000.0

  // At some spacings, rounding makes the two parts' forces add up to more than the whole vehicle's.
  spaced = vehicle_of([(0, 2000.0), (i32(each(1..120)), 5000.0)])
  var case = Case {
    vehicles: [spaced],
    fixed_axles: fixing([each(0, 1)]),
    impacts: [each(0.0, 0.1, 0.25)],
  }

  case.extra_forces[brace] = 2000.0
  case.capacities[brace].compression = -extreme_of(case.verdicts()[0]).from_vehicle
  expect summary(case.verdicts()[0]) == (brace, :compression, 1.0, 7000.0)
}

const truck = vehicle_of([(0, 3400.0), (40, 6900.0), (144, 6100.0)])

// The truck, and the same with its axles fixed and a sled behind. On paper, the truck and permanent
// weight put 21,960 in the brace.
fn truck_and_sled(brace_capacity: F64, sled_weight: F64 = 16_500.0) -> List<Verdict> {
  with_sled = Vehicle { axles: truck.axles + [Axle { offset: 500, weight: sled_weight }] }
  var case = Case { vehicles: [truck, with_sled], impacts: [0.0, 0.0] }
  case.fixed_axles = fixing([0, 1, 2], 1)
  case.capacities[brace].compression = brace_capacity
  case.verdicts()
}

test "a vehicle that's exactly at capacity on paper may cross" {
  verdict = truck_and_sled(21_960.0)[0]
  expect verdict.may_cross and verdict.governing?.factor == 1.0
  expect weights_of(verdict) == (none, 16_400.0)
}

test "fixed axles that are exactly at capacity on paper may pull a load" {
  verdict = truck_and_sled(21_960.0)[1]
  expect not verdict.may_cross and summary(verdict) == (brace, :compression, 0.60485, 26_380.0)
  expect verdict.governing?.least_weight is none
}

test "a thousandth of a pound too much isn't put down to rounding, however heavy the sled is" {
  [alone, with_sled] =
    truck_and_sled(21_959.999, each(16_500.0, 1e15)) else panic("there aren't two")
  expect not alone.may_cross and weights_of(alone) == (none, 16_399.0)
  expect weights_of(with_sled) == (none, 0.0)
}

// With one axle on the middle beam, the other takes off just what that one adds.
test "axles that cancel on paper set no limit, even with no reserve" {
  case = Case {
    ..long_bridge,
    beams: [(0, 0.0), (100, 0.0), (120, 0.0), (140, 0.0), (240, 0.0)],
    lines: [[0.0, -5.0, 1.0, -5.0, 0.0]],
    capacities: [Capacity { tension: 0.0, compression: 14_000.0 }],
    vehicles: [vehicle_of([(0, 1000.0), (100, 1000.0)])],
    fixed_axles: [],
  }

  expect summary(case.verdicts()[0]) == (0, :compression, 2.0, 4000.0)
}

// The brace allows this percentage of the load, and the post needs just as much. Below 72, the
// fixed axle overloads the brace.
test "if the formula's weight is the only safe one, rounding doesn't lose it" {
  percent = F64(each(72..100))
  var case = relieved_post(5000.0 - 7.0 * percent, 1)
  case.vehicles[0].axles.extend(vehicle_of([(1000, 3000.0), (1100, 3000.0), (1200, 3000.0)]).axles)
  case.add_timber([-1.0, -1.0, -1.0], 0.0, 90.0 * percent)

  // The brace's reserve is the same, but is rounded as it's worked out.
  case.extra_forces[brace] = each(0.0, -10_000.1, -10_000.3)
  case.capacities[brace].compression -= case.extra_forces[brace]
  weight = 5000.0 + 110.0 * percent
  expect weights_of(case.verdicts()[0]) == (weight, weight)
}

// This timber's line crosses zero at 30.
fn uneven_bridge(crowd_from: i32, compression: F64) -> Case {
  Case {
    beams: [(0, 0.0), (90, 0.0), (120, 0.0)],
    lines: [[0.5, -1.0, 0.0]],
    capacities: [Capacity { tension: 0.0, compression }],
    extra_forces: [0.0],
    vehicles: [],
    impacts: [],
    patches: [Patch { from: crowd_from, to: 120, weight_per_length: 5.0 }],
  }
}

test "a crowd that only compresses a timber doesn't close the bridge in tension" {
  expect uneven_bridge(30, 9500.0).judge() == :open([])
}

test "a crowd that pulls a little closes it, however much compression the timber can take" {
  :closed_under_crowd([found]) =
    uneven_bridge(29, each(9500.0, 1e30)).judge() else panic("the crowd didn't close it")

  expect found.sense is :tension and found.force.round_to(5) == 0.04167
  expect found.stretches.map(part => (part.from, part.to.round_to(5))) == [(29.0, 30.0)]
}

// The line crosses zero a third of the way along, so the crowd's force is 100 in tension.
test "a crowd's slight overload closes the bridge, wherever the origin is" {
  start: i32 = each(0, 2_000_000_000)
  case = Case {
    beams: [(start, 0.0), (start + 10, 0.0)],
    lines: [[1.0, -2.0]],
    capacities: [Capacity { tension: 99.999_999, compression: 1000.0 }],
    extra_forces: [0.0],
    patches: [Patch { from: start, to: start + 10, weight_per_length: 60.0 }],
  }

  expect case.judge() is :closed_under_crowd([_])
}
