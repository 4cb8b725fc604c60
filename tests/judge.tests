// Examples of judging a bridge, worked by hand.

import ../crossing { Axle, AxleIndex, Vehicle }
import ../crowd { Patch, Stretch }
import ../demand { Capacity, Limit }
import ../envelope { Extreme, Placement }
import ../influence { Sense }
import ../verdict { Gap, Judgment, Overload, Verdict }
import ../wagon { Beam, Bridge }
import ./helpers { bridge_of, huge, nan, on, vehicle_of }

const cart = vehicle_of([(0, 2000.0), (90, 5000.0)])
const sidewalk = Patch { from: 0, to: 240, weight_per_length: 10.0 }
const whole_sidewalk = Stretch { patch: 0, from: 0.0, to: 240.0 }
const post = 0
const brace = 1

// By default, the cart crosses a bridge with a post and a brace. `lines[timber][beam]` is an
// answer.
data Case {
  beams: List<(i32, F64)> = [(0, 500.0), (120, 1000.0), (240, 500.0)],
  lines: List<List<F64>> = [[0.0, 1.0, 0.0], [0.0, -2.0, 0.0]],
  capacities: List<Capacity> = [
    Capacity { tension: 12_000.0, compression: 0.0 },
    Capacity { tension: 0.0, compression: 18_500.0 },
  ],
  extra_forces: List<F64> = [0.0, 0.0],
  vehicles: List<Vehicle> = [cart],
  impacts: List<F64> = [0.0],
  patches: List<Patch> = [],
  fixed_axles: List<AxleIndex> = [],
}

fn Case.bridge(self) -> Bridge {
  beams = @beams.map(((position, permanent_weight)) => Beam { position, permanent_weight })
  bridge_of(beams, @lines)
}

fn Case.judge(self) -> Judgment {
  if @fixed_axles.is_empty() {
    @bridge().judge(@vehicles, @patches, @capacities, @extra_forces, @impacts)
  } else {
    @bridge().judge_rigs(@vehicles, @patches, @capacities, @extra_forces, @impacts, @fixed_axles)
  }
}

fn Case.add_timber(edit self, line: [F64], tension: F64, compression: F64) {
  @lines.push(line)
  @capacities.push(Capacity { tension, compression })
  @extra_forces.push(0.0)
}

fn Case.verdicts(self) -> List<Verdict> {
  :open(verdicts) = @judge() else panic("the bridge isn't open")
  expect verdicts.size == @vehicles.size
  verdicts
}

// The governing timber and sense, the factor to five places, and the posted weight.
fn summary(verdict: Verdict) -> (Int, Sense, F64, F64) {
  found = verdict.governing else panic("nothing limits it")
  (found.timber, found.sense, found.factor.round_to(5), found.posted_weight)
}

fn extreme_of(verdict: Verdict) -> Extreme {
  verdict.governing?.extreme else panic("nothing limits it")
}

// A timber's own factor, to five places.
fn limit_of(verdict: Verdict, timber: Size) -> (F64, Sense)? {
  verdict.timbers[timber].map(limit => (limit.factor.round_to(5), limit.sense))
}

test "the cart may cross, and the brace governs" {
  verdict = Case {}.verdicts()[0]
  expect verdict.may_cross and summary(verdict) == (brace, :compression, 1.5, 10_500.0)
  expect extreme_of(verdict).placement
    == Placement { vehicle: 0, heading: :forward, axles: [on(210), on(120)] }

  expect verdict.timbers
    == [Limit { factor: 2.0, sense: :tension }, Limit { factor: 1.5, sense: :compression }]
}

test "a tie goes to the earlier timber, and then to tension" {
  var case = Case {}
  case.capacities[brace].compression = 24_000.0
  expect summary(case.verdicts()[0]) == (post, :tension, 2.0, 14_000.0)
  expect limit_of(case.verdicts()[0], brace) == (2.0, :compression)

  // This timber's factor is 2 each way.
  case.add_timber([1.0, 0.0, -1.0], 11_000.0, 11_000.0)
  case.capacities[post].tension = 13_000.0
  expect summary(case.verdicts()[0]) == (brace, :compression, 2.0, 14_000.0)

  case.capacities[brace].compression = 25_000.0
  expect summary(case.verdicts()[0]) == (2, :tension, 2.0, 14_000.0)
}

// The allowance for rounding is 1e-11 of 2,000 and of 16,500, which comes to 1.85e-7.
test "a factor of exactly 1 may cross, and one that's lower by more than rounding may not" {
  var case = Case { impacts: [0.5] }
  verdict = case.verdicts()[0]
  expect verdict.may_cross and verdict.governing?.factor == 1.0
  expect verdict.governing?.posted_weight == 7000.0

  case.capacities[brace].compression = each(F64(18_500.0).nextafter(0.0), 18_500.0 - 1.8e-7)
  expect case.verdicts()[0].may_cross and case.verdicts()[0].governing?.factor == 1.0

  case.capacities[brace].compression = 18_500.0 - 1.9e-7
  expect not case.verdicts()[0].may_cross and case.verdicts()[0].governing?.posted_weight == 6999.0
}

test "an impact of a tenth that just uses up the reserve may cross" {
  var case = Case { vehicles: [vehicle_of([(0, 3000.0)])], impacts: [0.1] }
  case.capacities[post].tension = 1000.0 + 3300.0
  expect case.verdicts()[0].may_cross
}

test "each vehicle has its own impact, which the crowd and permanent force don't get" {
  case = Case { vehicles: [cart, cart], impacts: [0.25, 0.5], patches: [sidewalk] }
  [first, second] = case.verdicts() else panic("there aren't two")
  expect first.may_cross and summary(first) == (brace, :compression, 1.02545, 7178.0)
  expect not second.may_cross and summary(second) == (brace, :compression, 0.85455, 5981.0)
  expect limit_of(first, post) == (1.42545, :tension)
  expect limit_of(second, post) == (1.18788, :tension)
  expect extreme_of(first).stretches == [whole_sidewalk]
  expect extreme_of(second) == Extreme {
    force: -20_900.0,
    from_permanent: -2000.0,
    from_vehicle: -16_500.0,
    from_crowd: -2400.0,
    placement: Placement { vehicle: 1, heading: :forward, axles: [on(210), on(120)] },
    stretches: [whole_sidewalk],
  }
}

test "permanent compression is all the reserve that a butted brace has in tension" {
  case = Case {
    beams: [(0, 4000.0), (100, 4000.0), (200, 4000.0), (300, 4000.0)],
    lines: [[0.0, -0.5, 0.25, 0.0]],
    capacities: [Capacity { tension: 0.0, compression: 20_000.0 }],
    extra_forces: [0.0],
    vehicles: [2000.0, 8000.0, 0.0].map(weight => vehicle_of([(0, weight)])),
    impacts: [0.0, 0.0, 0.0],
  }

  [light, heavy, weightless] = case.verdicts() else panic("there aren't three")
  expect light.may_cross and summary(light) == (0, :tension, 2.0, 4000.0)
  expect not heavy.may_cross and summary(heavy) == (0, :tension, 0.5, 4000.0)
  expect [light, heavy].all(verdict => extreme_of(verdict).placement?.axles == [on(200)])
  expect weightless == Verdict { may_cross: true, governing: none, timbers: [none] }

  deck = Patch { from: 0, to: 300, weight_per_length: 30.0 }
  crowded = Case { ..case, patches: [deck] }.verdicts()[1]
  expect limit_of(crowded, 0) == (0.25, :tension) and summary(crowded).2 == 0.25
  expect extreme_of(crowded).stretches.map(part => (part.from.round_to(3), part.to))
    == [(166.667, 300.0)]
}

test "an extra force that's exactly at capacity is allowed, and adds to the other reserve" {
  var case = Case { extra_forces: [-1500.0, 0.0] }
  case.capacities[post].compression = 500.0
  verdict = case.verdicts()[0]
  expect verdict.may_cross and summary(verdict) == (brace, :compression, 1.5, 10_500.0)
  expect limit_of(verdict, post) == (2.27273, :tension)
}

test "with no vehicles, a sound bridge is open and has no verdicts" {
  expect Case { vehicles: [], impacts: [], patches: [sidewalk] }.judge() == :open([])
}

test "a timber that feels nothing sets no limit, but the model's noise counts" {
  var case = Case {}
  case.add_timber([0.0, 0.0, 0.0], 0.0, 0.0)
  expect case.verdicts()[0].may_cross and case.verdicts()[0].timbers[2] is none

  case.lines[2] = [1e-17, 0.0, -1e-17]
  expect summary(case.verdicts()[0]) == (2, :tension, 0.0, 0.0)

  case.capacities[2] = Capacity { tension: 1.0, compression: 1.0 }
  expect summary(case.verdicts()[0]) == (brace, :compression, 1.5, 10_500.0)
}

test "a factor that's too large to hold sets no limit" {
  var case = Case { lines: [[0.0, 1e-320, 0.0], [0.0, -2.0, 0.0]] }
  expect case.verdicts()[0].timbers == [none, Limit { factor: 1.5, sense: :compression }]

  case.lines[brace] = [0.0, -1e-320, 0.0]
  expect case.verdicts() == [Verdict { may_cross: true, governing: none, timbers: [none, none] }]
}

// A weightless bridge with just a post, under two axles that are never on it together.
fn lone_post(answer: F64, capacity: F64, axle_weight: F64) -> Case {
  Case {
    beams: [(0, 0.0), (1, 0.0)],
    lines: [[answer, answer]],
    capacities: [Capacity { tension: capacity, compression: capacity }],
    extra_forces: [0.0],
    vehicles: [vehicle_of([(0, axle_weight), (2, axle_weight)])],
  }
}

test "a reserve that's too large to hold still sets its limit" {
  (sign, sense) = each((1.0, Sense.tension), (-1.0, Sense.compression))
  case = Case { ..lone_post(sign * huge / 4.0, huge, 1.0), extra_forces: [-sign * huge] }
  expect summary(case.verdicts()[0]) == (post, sense, 8.0, 16.0)
}

test "a posted weight is a finite whole number, however large the numbers are" {
  expect lone_post(1.0, 1e30, 1.0).verdicts()[0].governing?.posted_weight == 2e30
  expect lone_post(1.0, huge, 1.0).verdicts()[0].governing?.posted_weight == huge

  // The total axle weight overflows.
  heaviest = F64(2.0).powi(1023)
  expect lone_post(1.0, 5.25, heaviest).verdicts()[0].governing?.posted_weight == 10.0
  expect lone_post(1.0, 0.0, heaviest).verdicts()[0].governing?.posted_weight == 0.0
}

test "rounding can take 1 off a posted weight that's whole on paper" {
  case = Case { ..lone_post(1.0, 15_000.0, 0.0), vehicles: [vehicle_of([(0, 5500.0)])] }
  expect case.verdicts()[0].governing?.posted_weight == 14_999.0
}

// Names the axles at these indexes.
fn fixing(axles: [Int], vehicle: Int = 0) -> List<AxleIndex> {
  axles.map(axle => AxleIndex { vehicle, axle })
}

const towed_cart = Case { fixed_axles: fixing([0]) }

// The cart with no axle fixed, with the front one, with the rear one, and with both.
const four_carts = Case {
  vehicles: List.filled(4, cart),
  impacts: List.filled(4, 0.0),
  fixed_axles: fixing([0], 1) + fixing([1], 2) + fixing([0, 1], 3),
}

test "a fixed axle isn't scaled in the posted weight" {
  verdict = towed_cart.verdicts()[0]
  expect verdict.may_cross and summary(verdict) == (brace, :compression, 1.5, 9500.0)
  expect extreme_of(verdict).placement
    == Placement { vehicle: 0, heading: :forward, axles: [on(210), on(120)] }

  expect limit_of(verdict, post) == (2.0, :tension)
}

test "any of a vehicle's axles may be fixed" {
  verdicts = four_carts.verdicts()
  expect verdicts.all(verdict => verdict.may_cross and verdict.governing?.factor == 1.5)
  expect verdicts.map(verdict => summary(verdict).3) == [10_500.0, 9500.0, 8000.0, 7000.0]
}

test "fixed axles may be named in any order, and more than once" {
  fixed_axles = four_carts.fixed_axles.reversed() + four_carts.fixed_axles
  expect Case { ..four_carts, fixed_axles }.judge() == four_carts.judge()
}

test "a fixed axle that isn't there is refused, after any other fault" {
  (vehicle, axle) = each((0, 2), (0, -1), (1, 0), (-1, 0), (Int.max_value(), Int.min_value()))
  case = Case { fixed_axles: fixing([0]) + fixing([axle, 9], vehicle) }
  expect case.judge() fails :no_such_axle(1)
  expect Case { ..case, impacts: [-0.1] }.judge() fails :bad_impact(0)
}

test "a vehicle with a fixed axle is posted with its impact and the crowd" {
  verdict = Case { ..towed_cart, impacts: [0.25], patches: [sidewalk] }.verdicts()[0]
  expect verdict.may_cross and summary(verdict) == (brace, :compression, 1.02545, 7127.0)
}

test "with a fixed axle and a factor of exactly 1, a vehicle is posted at its own weight" {
  verdict = Case { ..towed_cart, impacts: [0.5] }.verdicts()[0]
  expect verdict.may_cross and verdict.governing?.factor == 1.0
  expect verdict.governing?.posted_weight == 7000.0

  // At some spacings, rounding makes the two parts' forces add up to more than the whole vehicle's.
  spaced = vehicle_of([(0, 2000.0), (i32(each(1..120)), 5000.0)])
  var case = Case {
    vehicles: [spaced],
    fixed_axles: fixing([each(0, 1)]),
    impacts: [each(0.0, 0.1, 0.25)],
  }

  case.extra_forces[brace] = 2000.0
  case.capacities[brace].compression = -extreme_of(case.verdicts()[0]).from_vehicle
  expect summary(case.verdicts()[0]) == (brace, :compression, 1.0, 7000.0)
}

test "a horse that's off the bridge before its sled is on it keeps its weight" {
  sled = vehicle_of([(0, 1000.0), (300, 16_500.0)])
  verdict = Case { vehicles: [sled], fixed_axles: fixing([0]) }.verdicts()[0]
  expect not verdict.may_cross and summary(verdict) == (brace, :compression, 0.5, 9250.0)
}

test "a fixed axle may weigh nothing, but no less" {
  expect Case { vehicles: [vehicle_of([(0, 0.0)])], fixed_axles: fixing([0]) }.verdicts()
    == [Verdict { may_cross: true, governing: none, timbers: [none, none] }]

  case = Case { vehicles: [vehicle_of([(0, -1.0)])], fixed_axles: fixing([0]) }
  expect case.judge() fails :bad_axle_weight(AxleIndex { vehicle: 0, axle: 0 })
}

test "a fixed axle changes no rating or closing" {
  var case = towed_cart
  [:rated(of_post), :rated(of_brace)] = case.bridge().rate([cart], []) else panic("not rated")
  expect of_post.tension.force == 6500.0 and of_brace.compression.force == -13_000.0

  case.capacities[brace].compression = 1999.0
  expect case.judge() == :closed_under_own_weight([
    Overload { timber: brace, sense: :compression, force: -2000.0, stretches: [] },
  ])
}

// The reserve is 5,500, of which the fixed axle takes 1,000. At the formula's 4,500, the rear axle
// would add 5,000.
test "under a factor below 1, the load gets only what a fixed axle leaves" {
  var case = towed_cart
  case.capacities[brace].compression = 7500.0
  expect summary(case.verdicts()[0]) == (brace, :compression, 0.5, 4250.0)

  // The worst place moves. On the middle beam, the fixed axle takes 4,000 of a reserve of 4,125.
  case.capacities[brace].compression = 6125.0
  expect summary(case.verdicts()[0]) == (brace, :compression, 0.375, 2250.0)
}

// The post's reserve is 2,062.5, so the rear axle may weigh 250. The brace would allow it 500.
test "a timber that doesn't govern can limit the load" {
  var case = Case { ..towed_cart, lines: [[0.0, 1.0, 0.0], [-2.0, -2.0, -2.0]] }
  case.capacities[post].tension = 3062.5
  case.capacities[brace].compression = 9000.0
  expect summary(case.verdicts()[0]) == (brace, :compression, 0.35714, 2250.0)
}

// A post that's relieved by a load on either side of it, under a light axle and a heavy one.
fn relieved_post(tension: F64, fixed_axle: Int) -> Case {
  Case {
    beams: [(0, 0.0), (100, 0.0), (200, 0.0)],
    lines: [[-0.5, 1.0, -0.5]],
    capacities: [Capacity { tension, compression: 1e6 }],
    extra_forces: [0.0],
    fixed_axles: fixing([fixed_axle]),
  }
}

// The fixed axle takes off 700, so the other may weigh 9,300, and not the formula's 10,000.
test "under a factor above 1, the load gets no more relief than a fixed axle gives" {
  verdict = relieved_post(8600.0, 0).verdicts()[0]
  expect verdict.may_cross and summary(verdict) == (post, :tension, 2.0, 11_300.0)
}

test "the posted weight is 0 if the fixed axles overload a timber that no load relieves" {
  var case = towed_cart
  case.capacities[brace].compression = 6000.0
  expect summary(case.verdicts()[0]).3 == 2000.0

  case.capacities[brace].compression = 5999.0
  expect summary(case.verdicts()[0]).3 == 0.0

  case = Case { fixed_axles: fixing([0, 1]) }
  case.capacities[brace].compression = 7500.0
  expect summary(case.verdicts()[0]) == (brace, :compression, 0.5, 0.0)
}

// Alone, the fixed axle would put 5,000 in the post. The other takes off 0.35 of its own weight.
test "the formula is posted if its load is enough to relieve a timber, and otherwise 0" {
  verdict = relieved_post(4730.0, 1).verdicts()[0]
  expect verdict.may_cross and summary(verdict) == (post, :tension, 1.1, 7200.0)
  expect summary(relieved_post(4300.0, 1).verdicts()[0]) == (post, :tension, 1.0, 7000.0)

  // This would need more load, where the factor allows less.
  expect summary(relieved_post(4299.0, 1).verdicts()[0]) == (post, :tension, 0.99977, 0.0)

  // A brace's factor of 0.9 leaves 1,800 on the front axle. The post needs 1,000, and then 1,900.
  (tension, posted) = each((4650.0, 14_900.0), (4335.0, 0.0))
  var case = relieved_post(tension, 1)
  case.vehicles[0].axles.extend(vehicle_of([(1000, 3000.0), (1100, 3000.0), (1200, 3000.0)]).axles)
  case.add_timber([-1.0, -1.0, -1.0], 0.0, 8100.0)
  expect summary(case.verdicts()[0]) == (brace, :compression, 0.9, posted)
}

// In tons, the post needs a load of 2.11, and the formula's 2.51 would be rounded down to 2.
test "a weight isn't posted if rounding it down takes off relief that's needed" {
  var case = relieved_post(4.26, 1)
  case.vehicles = [vehicle_of([(0, 2.5), (90, 5.0)])]
  expect summary(case.verdicts()[0]) == (post, :tension, 1.00235, 0.0)
}

// The rig's load relieves this timber, when its fixed axle is on the middle beam.
const long_bridge = Case {
  beams: [(0, 0.0), (100, 0.0), (200, 0.0), (300, 0.0), (400, 0.0)],
  lines: [[0.0, -1.0, 1.0, -1.0, 0.0]],
  capacities: [Capacity { tension: 5000.0, compression: 20_000.0 }],
  extra_forces: [0.0],
  vehicles: [vehicle_of([(0, 8000.0), (100, 4000.0)])],
  fixed_axles: fixing([0]),
}

// The least weight and the posted one.
fn weights_of(verdict: Verdict) -> (F64?, F64) {
  found = verdict.governing else panic("nothing limits it")
  (found.least_weight, found.posted_weight)
}

test "a rig that would overload a timber when it's empty has a least weight" {
  verdict = long_bridge.verdicts()[0]
  expect verdict.may_cross and summary(verdict) == (0, :tension, 1.25, 13_000.0)
  expect verdict.governing?.least_weight == 11_000.0

  jolted = Case { ..long_bridge, impacts: [0.1] }.verdicts()[0]
  expect jolted.may_cross and summary(jolted) == (0, :tension, 1.13636, 12_545.0)
  expect jolted.governing?.least_weight == 11_455.0
}

test "a rig has no least weight if it's safe when empty, or is posted at 0" {
  expect weights_of(Case { ..long_bridge, fixed_axles: [] }.verdicts()[0]) == (none, 15_000.0)

  var case = four_carts
  case.capacities[brace].compression = 7500.0
  verdicts = case.verdicts()
  expect verdicts.all(verdict => not verdict.may_cross and verdict.governing?.factor == 0.5)
  expect verdicts.map(weights_of) == [(none, 3500.0), (none, 4250.0), (none, 0.0), (none, 0.0)]
}

const truck = vehicle_of([(0, 3400.0), (40, 6900.0), (144, 6100.0)])

// The truck, and the same with its axles fixed and a sled behind. On paper, the truck and permanent
// weight put 21,960 in the brace.
fn truck_and_sled(brace_capacity: F64, sled_weight: F64 = 16_500.0) -> List<Verdict> {
  with_sled = Vehicle { axles: truck.axles + [Axle { offset: 500, weight: sled_weight }] }
  var case = Case { vehicles: [truck, with_sled], impacts: [0.0, 0.0] }
  case.fixed_axles = fixing([0, 1, 2], 1)
  case.capacities[brace].compression = brace_capacity
  case.verdicts()
}

test "a vehicle that's exactly at capacity on paper may cross" {
  verdict = truck_and_sled(21_960.0)[0]
  expect verdict.may_cross and verdict.governing?.factor == 1.0
  expect weights_of(verdict) == (none, 16_400.0)
}

test "fixed axles that are exactly at capacity on paper may pull a load" {
  verdict = truck_and_sled(21_960.0)[1]
  expect not verdict.may_cross and summary(verdict) == (brace, :compression, 0.60485, 26_380.0)
  expect verdict.governing?.least_weight is none
}

test "a thousandth of a pound too much isn't put down to rounding, however heavy the sled is" {
  [alone, with_sled] =
    truck_and_sled(21_959.999, each(16_500.0, 1e15)) else panic("there aren't two")
  expect not alone.may_cross and weights_of(alone) == (none, 16_399.0)
  expect weights_of(with_sled) == (none, 0.0)
}

// With one axle on the middle beam, the other takes off just what that one adds.
test "axles that cancel on paper set no limit, even with no reserve" {
  case = Case {
    ..long_bridge,
    beams: [(0, 0.0), (100, 0.0), (120, 0.0), (140, 0.0), (240, 0.0)],
    lines: [[0.0, -5.0, 1.0, -5.0, 0.0]],
    capacities: [Capacity { tension: 0.0, compression: 14_000.0 }],
    vehicles: [vehicle_of([(0, 1000.0), (100, 1000.0)])],
    fixed_axles: [],
  }

  expect summary(case.verdicts()[0]) == (0, :compression, 2.0, 4000.0)
}

// The brace allows this percentage of the load, and the post needs just as much. Below 72, the
// fixed axle overloads the brace.
test "if the formula's weight is the only safe one, rounding doesn't lose it" {
  percent = F64(each(72..100))
  var case = relieved_post(5000.0 - 7.0 * percent, 1)
  case.vehicles[0].axles.extend(vehicle_of([(1000, 3000.0), (1100, 3000.0), (1200, 3000.0)]).axles)
  case.add_timber([-1.0, -1.0, -1.0], 0.0, 90.0 * percent)

  // The brace's reserve is the same, but is rounded as it's worked out.
  case.extra_forces[brace] = each(0.0, -10_000.1, -10_000.3)
  case.capacities[brace].compression -= case.extra_forces[brace]
  weight = 5000.0 + 110.0 * percent
  expect weights_of(case.verdicts()[0]) == (weight, weight)
}

// This timber's line crosses zero at 30.
fn uneven_bridge(crowd_from: i32, compression: F64) -> Case {
  Case {
    beams: [(0, 0.0), (90, 0.0), (120, 0.0)],
    lines: [[0.5, -1.0, 0.0]],
    capacities: [Capacity { tension: 0.0, compression }],
    extra_forces: [0.0],
    vehicles: [],
    impacts: [],
    patches: [Patch { from: crowd_from, to: 120, weight_per_length: 5.0 }],
  }
}

test "a crowd that only compresses a timber doesn't close the bridge in tension" {
  expect uneven_bridge(30, 9500.0).judge() == :open([])
}

test "a crowd that pulls a little closes it, however much compression the timber can take" {
  :closed_under_crowd([found]) =
    uneven_bridge(29, each(9500.0, 1e30)).judge() else panic("the crowd didn't close it")

  expect found.sense is :tension and found.force.round_to(5) == 0.04167
  expect found.stretches.map(part => (part.from, part.to.round_to(5))) == [(29.0, 30.0)]
}

test "a fixed axle's posted weight is finite and safe, however large the numbers are" {
  var case = lone_post(1.0, huge, 1.0)
  case.vehicles = [vehicle_of([(0, 1.0), (2, 1.0), (4, 1.0)])]
  case.fixed_axles = fixing([0])
  expect summary(case.verdicts()[0]).3 == huge

  // The reserve overflows, and is 9,500 units. The fixed axle takes off 250.
  unit = F64(2.0).powi(1011)
  case = Case { ..relieved_post(5500.0 * unit, 0), extra_forces: [-4000.0 * unit] }
  case.lines = [[-0.25 * unit, unit, -0.25 * unit]]
  case.capacities[post].compression = huge
  expect summary(case.verdicts()[0]) == (post, :tension, 2.0, 11_750.0)

  // The two fixed axles' force overflows where the one between them cancels it.
  case = Case { ..lone_post(0.0, huge, 0.0), beams: [(0, 0.0), (1, 0.0), (2, 0.0)] }
  case.lines = [[0.75 * huge, -0.75 * huge, 0.75 * huge]]
  case.vehicles = [vehicle_of([(0, 1.0), (1, 1.0), (2, 1.0)])]
  case.fixed_axles = fixing([0, 2])
  expect case.verdicts()[0].may_cross and summary(case.verdicts()[0]).3 == 3.0

  case.capacities[post].tension = 0.5 * huge
  expect not case.verdicts()[0].may_cross and summary(case.verdicts()[0]).3 == 0.0
}

test "an extra permanent force can close the bridge, with or without vehicles" {
  (vehicles, impacts): (List<Vehicle>, List<F64>) = each(([cart], [0.0]), ([], []))
  expect Case { extra_forces: [-1500.0, 0.0], vehicles, impacts }.judge()
    == :closed_under_own_weight([
      Overload { timber: post, sense: :compression, force: -500.0, stretches: [] },
    ])
}

test "a weak brace closes the bridge under its own weight, or else under the crowd" {
  var case = Case { patches: [sidewalk], impacts: [each(0.0, 0.5)] }
  case.capacities[brace].compression = 1999.0
  overload = Overload { timber: brace, sense: :compression, force: -2000.0, stretches: [] }
  expect case.judge() == :closed_under_own_weight([overload])

  case.capacities[brace].compression = each(2000.0, 4000.0)
  expect case.judge()
    == :closed_under_crowd([Overload { ..overload, force: -4400.0, stretches: [whole_sidewalk] }])

  case.capacities[brace].compression = 4400.0
  verdict = case.verdicts()[0]
  expect not verdict.may_cross and summary(verdict) == (brace, :compression, 0.0, 0.0)
}

test "every timber that its own weight overloads is listed, and none that only a crowd does" {
  var case = Case { patches: [sidewalk] }
  case.capacities[post].tension = 1500.0
  case.capacities[brace].compression = 1999.0
  case.add_timber([0.0, 3.0, 0.0], 2999.0, 0.0)
  expect case.judge() == :closed_under_own_weight([
    Overload { timber: brace, sense: :compression, force: -2000.0, stretches: [] },
    Overload { timber: 2, sense: :tension, force: 3000.0, stretches: [] },
  ])
}

test "a crowd's overloads go by timber, and then have tension before compression" {
  var case = Case { patches: [sidewalk] }
  case.capacities[brace].compression = 4000.0
  case.add_timber([1.0, 0.0, -1.0], 599.0, 599.0)
  (near, far) = (Stretch { ..whole_sidewalk, to: 120.0 }, Stretch { ..whole_sidewalk, from: 120.0 })
  expect case.judge() == :closed_under_crowd([
    Overload { timber: brace, sense: :compression, force: -4400.0, stretches: [whole_sidewalk] },
    Overload { timber: 2, sense: :tension, force: 600.0, stretches: [near] },
    Overload { timber: 2, sense: :compression, force: -600.0, stretches: [far] },
  ])
}

// The line crosses zero a third of the way along, so the crowd's force is 100 in tension.
test "a crowd's slight overload closes the bridge, wherever the origin is" {
  start: i32 = each(0, 2_000_000_000)
  case = Case {
    beams: [(start, 0.0), (start + 10, 0.0)],
    lines: [[1.0, -2.0]],
    capacities: [Capacity { tension: 99.999_999, compression: 1000.0 }],
    extra_forces: [0.0],
    patches: [Patch { from: start, to: start + 10, weight_per_length: 60.0 }],
  }

  expect case.judge() is :closed_under_crowd([_])
}

test "a missing answer leaves no verdict, even on a bridge that would be closed" {
  var case = Case {}
  case.add_timber([0.0, nan, 0.0], 1e9, 1e9)
  case.capacities[brace].compression = each(18_500.0, 1999.0)
  expect case.judge() == :unanswered(Gap { timber: 2, beam: 1 })
  expect case.bridge().rate([cart], []) is [:rated(_), :rated(_), :unanswered(1)]
}

test "the first timber with a gap is named, even after one that overflows" {
  var case = Case {}
  case.lines = [[0.0, huge, 0.0], [0.0, nan, nan]]
  case.add_timber([nan, 0.0, 0.0], 1e9, 1e9)
  expect case.judge() == :unanswered(Gap { timber: brace, beam: 1 })
}

test "an overflow leaves no verdict, even on a bridge that would be closed" {
  var case = Case {}
  case.capacities[post].tension = each(12_000.0, 0.0)
  sign = each(1.0, -1.0)
  case.lines[brace] = [0.0, sign * 1e304, 0.0]
  expect case.judge() is not :overflow(_)

  // The permanent force is 1e307, and the cart adds 5.5e307.
  expect Case { ..case, extra_forces: [0.0, sign * huge] }.judge() == :overflow(brace)
  expect Case { ..case, extra_forces: [0.0, sign * 1.5e308] }.judge() == :overflow(brace)
  expect Case { ..case, impacts: [3.0] }.judge() == :overflow(brace)
  crush = Patch { ..sidewalk, weight_per_length: 1000.0 }
  expect Case { ..case, patches: [crush] }.judge() == :overflow(brace)
}

test "the first timber that overflows is named, whichever vehicle does it" {
  case = Case { vehicles: [cart, cart], impacts: [2e304, 4e304] }
  expect case.judge() == :overflow(post)
}

test "a list of the wrong length is refused" {
  case = Case {}
  count = each(0, 1, 3)
  expect Case {
    capacities: List.filled(count, case.capacities[0]),
  }.judge() fails :wrong_capacity_count

  expect Case { extra_forces: List.filled(count, 0.0) }.judge() fails :wrong_extra_force_count
  expect Case { impacts: List.filled(each(0, 2), 0.0) }.judge() fails :wrong_impact_count
}

test "a bad capacity is refused" {
  var case = Case {}
  bad = each(-18_500.0, nan, F64.infinity())
  case.capacities[brace].compression = bad
  expect case.judge() fails :bad_capacity(brace)

  case.capacities[post].tension = bad
  expect case.judge() fails :bad_capacity(post)
}

test "a bad extra force or impact is refused" {
  endless = each(F64.infinity(), -F64.infinity(), nan)
  expect Case { extra_forces: [endless, 0.0] }.judge() fails :bad_extra_force(post)
  expect Case { extra_forces: [0.0, endless] }.judge() fails :bad_extra_force(brace)
  expect Case { impacts: [-0.1] }.judge() fails :bad_impact(0)
  expect Case { vehicles: [cart, cart], impacts: [0.0, endless] }.judge() fails :bad_impact(1)
}

test "of several faults, a vehicle's or a patch's is named first, and then a wrong length" {
  var case = Case { lines: [[0.0, nan, 0.0], [0.0, -2.0, 0.0]], impacts: [-0.1] }
  reversed = Patch { ..sidewalk, from: 241 }
  expect case.judge() fails :bad_impact(0)
  expect Case { ..case, patches: [reversed] }.judge() fails :reversed_patch(0)

  case.extra_forces[post] = nan
  expect case.judge() fails :bad_extra_force(post)
  case.capacities[brace].tension = -1.0
  expect case.judge() fails :bad_capacity(brace)
  case.impacts = []
  expect case.judge() fails :wrong_impact_count
  case.extra_forces = []
  expect case.judge() fails :wrong_extra_force_count
  case.capacities = []
  expect case.judge() fails :wrong_capacity_count
  case.patches = [reversed]
  expect case.judge() fails :reversed_patch(0)
  case.vehicles.push(vehicle_of([]))
  expect case.judge() fails :no_axles(1)
}
