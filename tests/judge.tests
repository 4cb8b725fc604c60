// Examples of judging a bridge, worked by hand.

import ../crossing { Axle, Vehicle }
import ../crowd { Patch, Stretch }
import ../demand { Capacity }
import ../verdict { Gap, Judgment, Overload }
import ../wagon { Beam, Bridge }

const nan = 0.0 / 0.0
const huge = F64.max_value()

// Each pair is an axle's offset and its weight.
fn vehicle_of(axles: [(i32, F64)]) -> Vehicle {
  Vehicle { axles: axles.map(((offset, weight)) => Axle { offset, weight }) }
}

const cart = vehicle_of([(0, 2000.0), (90, 5000.0)])
const sidewalk = Patch { from: 0, to: 240, weight_per_length: 10.0 }
const whole_sidewalk = Stretch { patch: 0, from: 0.0, to: 240.0 }
const post = 0
const brace = 1

// By default, the cart crosses a bridge with a post and a brace. `lines[timber][beam]` is an
// answer.
data Case {
  beams: List<(i32, F64)> = [(0, 500.0), (120, 1000.0), (240, 500.0)],
  lines: List<List<F64>> = [[0.0, 1.0, 0.0], [0.0, -2.0, 0.0]],
  capacities: List<Capacity> = [
    Capacity { tension: 12_000.0, compression: 0.0 },
    Capacity { tension: 0.0, compression: 18_500.0 },
  ],
  extra_forces: List<F64> = [0.0, 0.0],
  vehicles: List<Vehicle> = [cart],
  impacts: List<F64> = [0.0],
  patches: List<Patch> = [],
}

fn Case.bridge(self) -> Bridge {
  beams = @beams.map(((position, permanent_weight)) => Beam { position, permanent_weight })
  Bridge.new(beams, i32(@lines.size), (beam, edit forces) => {
    for timber, line in @lines { forces[timber] = line[beam] }
    true
  })
}

fn Case.judge(self) -> Judgment {
  @bridge().judge(@vehicles, @patches, @capacities, @extra_forces, @impacts)
}

fn Case.add_timber(edit self, line: [F64], tension: F64, compression: F64) {
  @lines.push(line)
  @capacities.push(Capacity { tension, compression })
  @extra_forces.push(0.0)
}

test "an extra permanent force can close the bridge, with or without vehicles" {
  (vehicles, impacts): (List<Vehicle>, List<F64>) = each(([cart], [0.0]), ([], []))
  expect Case { extra_forces: [-1500.0, 0.0], vehicles, impacts }.judge()
    == :closed_under_own_weight([
      Overload { timber: post, sense: :compression, force: -500.0, stretches: [] },
    ])
}

test "a weak brace closes the bridge under its own weight, or else under the crowd" {
  var case = Case { patches: [sidewalk], impacts: [each(0.0, 0.5)] }
  case.capacities[brace].compression = 1999.0
  overload = Overload { timber: brace, sense: :compression, force: -2000.0, stretches: [] }
  expect case.judge() == :closed_under_own_weight([overload])

  case.capacities[brace].compression = each(2000.0, 4000.0)
  expect case.judge()
    == :closed_under_crowd([Overload { ..overload, force: -4400.0, stretches: [whole_sidewalk] }])

  case.capacities[brace].compression = 4400.0
  expect case.judge() is :open
}

test "every timber that its own weight overloads is listed, and none that only a crowd does" {
  var case = Case { patches: [sidewalk] }
  case.capacities[post].tension = 1500.0
  case.capacities[brace].compression = 1999.0
  case.add_timber([0.0, 3.0, 0.0], 2999.0, 0.0)
  expect case.judge() == :closed_under_own_weight([
    Overload { timber: brace, sense: :compression, force: -2000.0, stretches: [] },
    Overload { timber: 2, sense: :tension, force: 3000.0, stretches: [] },
  ])
}

test "a crowd's overloads go by timber, and then have tension before compression" {
  var case = Case { patches: [sidewalk] }
  case.capacities[brace].compression = 4000.0
  case.add_timber([1.0, 0.0, -1.0], 599.0, 599.0)
  (near, far) = (Stretch { ..whole_sidewalk, to: 120.0 }, Stretch { ..whole_sidewalk, from: 120.0 })
  expect case.judge() == :closed_under_crowd([
    Overload { timber: brace, sense: :compression, force: -4400.0, stretches: [whole_sidewalk] },
    Overload { timber: 2, sense: :tension, force: 600.0, stretches: [near] },
    Overload { timber: 2, sense: :compression, force: -600.0, stretches: [far] },
  ])
}

test "a missing answer leaves no verdict, even on a bridge that would be closed" {
  var case = Case {}
  case.add_timber([0.0, nan, 0.0], 1e9, 1e9)
  case.capacities[brace].compression = each(18_500.0, 1999.0)
  expect case.judge() == :unanswered(Gap { timber: 2, beam: 1 })
  expect case.bridge().rate([cart], []) is [:rated(_), :rated(_), :unanswered(1)]
}

test "the first timber with a gap is named, even after one that overflows" {
  var case = Case {}
  case.lines = [[0.0, huge, 0.0], [0.0, nan, nan]]
  case.add_timber([nan, 0.0, 0.0], 1e9, 1e9)
  expect case.judge() == :unanswered(Gap { timber: brace, beam: 1 })
}

test "an overflow leaves no verdict, even on a bridge that would be closed" {
  var case = Case {}
  case.capacities[post].tension = each(12_000.0, 0.0)
  sign = each(1.0, -1.0)
  case.lines[brace] = [0.0, sign * 1e304, 0.0]
  expect case.judge() is not :overflow(_)

  // The permanent force is 1e307, and the cart adds 5.5e307.
  expect Case { ..case, extra_forces: [0.0, sign * huge] }.judge() == :overflow(brace)
  expect Case { ..case, extra_forces: [0.0, sign * 1.5e308] }.judge() == :overflow(brace)
  expect Case { ..case, impacts: [3.0] }.judge() == :overflow(brace)
  crush = Patch { ..sidewalk, weight_per_length: 1000.0 }
  expect Case { ..case, patches: [crush] }.judge() == :overflow(brace)
}

test "the first timber that overflows is named, whichever vehicle does it" {
  case = Case { vehicles: [cart, cart], impacts: [2e304, 4e304] }
  expect case.judge() == :overflow(post)
}

test "a list of the wrong length is refused" {
  case = Case {}
  count = each(0, 1, 3)
  expect Case {
    capacities: List.filled(count, case.capacities[0]),
  }.judge() fails :wrong_capacity_count

  expect Case { extra_forces: List.filled(count, 0.0) }.judge() fails :wrong_extra_force_count
  expect Case { impacts: List.filled(each(0, 2), 0.0) }.judge() fails :wrong_impact_count
}

test "a bad capacity is refused" {
  var case = Case {}
  bad = each(-18_500.0, nan, F64.infinity())
  case.capacities[brace].compression = bad
  expect case.judge() fails :bad_capacity(brace)

  case.capacities[post].tension = bad
  expect case.judge() fails :bad_capacity(post)
}

test "a bad extra force or impact is refused" {
  endless = each(F64.infinity(), -F64.infinity(), nan)
  expect Case { extra_forces: [endless, 0.0] }.judge() fails :bad_extra_force(post)
  expect Case { extra_forces: [0.0, endless] }.judge() fails :bad_extra_force(brace)
  expect Case { impacts: [-0.1] }.judge() fails :bad_impact(0)
  expect Case { vehicles: [cart, cart], impacts: [0.0, endless] }.judge() fails :bad_impact(1)
}

test "of several faults, a vehicle's or a patch's is named first, and then a wrong length" {
  var case = Case { lines: [[0.0, nan, 0.0], [0.0, -2.0, 0.0]], impacts: [-0.1] }
  reversed = Patch { ..sidewalk, from: 241 }
  expect case.judge() fails :bad_impact(0)
  expect Case { ..case, patches: [reversed] }.judge() fails :reversed_patch(0)

  case.extra_forces[post] = nan
  expect case.judge() fails :bad_extra_force(post)
  case.capacities[brace].tension = -1.0
  expect case.judge() fails :bad_capacity(brace)
  case.impacts = []
  expect case.judge() fails :wrong_impact_count
  case.extra_forces = []
  expect case.judge() fails :wrong_extra_force_count
  case.capacities = []
  expect case.judge() fails :wrong_capacity_count
  case.patches = [reversed]
  expect case.judge() fails :reversed_patch(0)
  case.vehicles.push(vehicle_of([]))
  expect case.judge() fails :no_axles(1)
}
