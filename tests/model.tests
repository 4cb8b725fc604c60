// Compares ratings and verdicts with a slow model, which creeps each vehicle across in small steps
// and knows nothing of where the worst places are.

import ../crossing { Axle, AxleIndex, Vehicle }
import ../crowd { Patch }
import ../demand { Capacity }
import ../envelope { Extreme }
import ../verdict { Governing }
import ../wagon { Beam, Bridge }
import ./helpers { beams_at, bridge_of, vehicle_of }

// The numbers are small, so that axles often meet beams and ends together.
type Spacing = i32 where 1 <= it <= 6
type Place = i32 where -6 <= it <= 30
type Weight = Int where 0 <= it <= 9
type Answer = Int where -9 <= it <= 9

data BeamPlan { spacing: Spacing, weight: Weight, answer: Answer }
data AxlePlan { spacing: Spacing, weight: Weight }
data VehiclePlan { axles: List<AxlePlan> } where 1 <= axles.size <= 4
data PatchPlan { ends: (Place, Place), weight: Weight }

data Plan { beams: List<BeamPlan>, vehicles: List<VehiclePlan>, patches: List<PatchPlan> }
  where 2 <= beams.size <= 6 and vehicles.size <= 3 and patches.size <= 3

// A bridge with one timber, and its loads.
data World { beams: List<Beam>, answers: List<F64>, vehicles: List<Vehicle>, patches: List<Patch> }

fn world_of(plan: Plan) -> World {
  var beams = List<Beam>(), position: i32 = -4
  for beam in plan.beams {
    position += beam.spacing
    beams.push(Beam { position, permanent_weight: F64(beam.weight) })
  }

  World {
    beams,
    answers: plan.beams.map(beam => F64(beam.answer) / 7.0),
    vehicles: plan.vehicles.map(planned_vehicle),
    patches: plan.patches.map(patch => {
      (a, b) = patch.ends
      Patch { from: min(a, b), to: max(a, b), weight_per_length: F64(patch.weight) }
    }),
  }
}

fn planned_vehicle(plan: VehiclePlan) -> Vehicle {
  var axles = List<Axle>(), offset: i32 = -1
  for axle in plan.axles {
    offset += axle.spacing
    axles.push(Axle { offset, weight: F64(axle.weight) })
  }

  Vehicle { axles }
}

fn World.bridge(self) -> Bridge { bridge_of(@beams, [@answers]) }

// Returns the library's two extremes, each with the sign that makes a worse force larger.
fn World.extremes(self) -> List<(Extreme, F64)> {
  [:rated(found)] = @bridge().rate(@vehicles, @patches) else panic("it wasn't rated")
  [(found.tension, 1.0), (found.compression, -1.0)]
}

// The force for a unit load anywhere, on the bridge or off it.
fn World.unit_force(self, at: F64) -> F64 {
  for i in 1..@beams.size {
    (left, right) = (F64(@beams[i - 1].position), F64(@beams[i].position))
    if left <= at <= right {
      return (@answers[i - 1] * (right - at) + @answers[i] * (at - left)) / (right - left)
    }
  }

  0.0
}

fn World.permanent_force(self) -> F64 {
  @beams.sum(beam => beam.permanent_weight * @unit_force(F64(beam.position)))
}

const rounding = 1e-9
const hair = 1.0 / F64(1 << 45)

fn is_close(a: F64, b: F64) -> Bool { (a - b).abs() <= rounding }

// Every force that a vehicle causes as it creeps across, by quarters and a hair to each side.
fn World.crossing_forces(self) -> List<F64> {
  var forces: List<F64> = [0.0]
  for vehicle in @vehicles {
    for direction in [1.0, -1.0] {
      for quarter in -30 * 4..60 * 4 {
        for shift in [-hair, 0.0, hair] {
          front = F64(quarter) / 4.0 + shift
          forces.push(vehicle.axles.sum(axle => {
            axle.weight * @unit_force(front - direction * F64(axle.offset))
          }))
        }
      }
    }
  }

  forces
}

fn expect_worst_of_crossing(world: World) {
  forces = world.crossing_forces()
  for (extreme, sign) in world.extremes() {
    expect forces.all(force => sign * force <= sign * extreme.from_vehicle + rounding)
    expect forces.any(force => is_close(force, extreme.from_vehicle))
    expect is_close(world.placed_force(extreme), extreme.from_vehicle)
  }
}

test "a vehicle's force is the worst that creeping across can find" (plan: Plan) {
  expect_worst_of_crossing(world_of(plan))
}

// Generated bridges seldom have their worst place a hair off an end, and many of these do.
test "the same holds for every small bridge under two axles" {
  levels = [-2.0, 0.0, 1.0, 3.0]
  expect_worst_of_crossing(World {
    beams: beams_at([0, 2, 5]),
    answers: [each(levels), each(levels), each(levels)],
    vehicles: [vehicle_of([(0, 2.0), (i32(each(1..=6)), 3.0)])],
    patches: [],
  })
}

test "the crowd stands wherever it makes things worse, and nowhere else" (plan: Plan) {
  world = world_of(plan)
  for (extreme, sign) in world.extremes() {
    for index, patch in world.patches {
      for step in -8 * 16..34 * 16 {
        at = (F64(step) + 0.5) / 16.0
        effect = sign * world.unit_force(at)
        if is_close(effect, 0.0) { continue }

        is_in_patch = F64(patch.from) < at < F64(patch.to) and patch.weight_per_length > 0.0
        layers = extreme.stretches.count(part => part.patch == index and part.from < at < part.to)
        expect layers == if is_in_patch and effect > 0.0 { 1 } else { 0 }
      }
    }
  }
}

// The force for a unit weight per length. The line is straight between whole positions, so the
// middle of each slice gives its exact mean.
fn World.spread_force(self, from: F64, to: F64) -> F64 {
  var total = 0.0
  for whole in -8..34 {
    (left, right) = (max(from, F64(whole)), min(to, F64(whole + 1)))
    if left < right { total += (right - left) * @unit_force((left + right) / 2.0) }
  }

  total
}

// The force from a reported vehicle, whose axles have to keep their spacing. They're moved a hair
// if that's what it takes to have just the reported ones on the bridge.
fn World.placed_force(self, extreme: Extreme) -> F64 {
  placement = extreme.placement else return 0.0
  axles = @vehicles[placement.vehicle].axles
  direction = if placement.heading is :forward { 1 } else { -1 }
  front = placement.axles[0].position + direction * axles[0].offset
  expect placement.axles.map(spot => spot.position)
    == axles.map(axle => front - direction * axle.offset)

  (start, end) = (F64(@beams[0].position), F64(@beams[@beams.size - 1].position))
  shifts = [0.0, -hair, hair].filter(shift => {
    placement.axles.all(spot => spot.is_on_bridge == (start <= F64(spot.position) + shift <= end))
  })

  expect not shifts.is_empty()
  axles.sum(axle => axle.weight * @unit_force(F64(front - direction * axle.offset) + shifts[0]))
}

test "loading the bridge as reported gives the reported force" (plan: Plan) {
  world = world_of(plan)
  permanent = world.permanent_force()
  for (extreme, _) in world.extremes() {
    vehicle = world.placed_force(extreme)
    crowd = extreme.stretches.sum(part => {
      world.patches[part.patch].weight_per_length * world.spread_force(part.from, part.to)
    })

    expect is_close(extreme.from_permanent, permanent)
    expect is_close(extreme.from_vehicle, vehicle)
    expect is_close(extreme.from_crowd, crowd)
    expect is_close(extreme.force, permanent + vehicle + crowd)
  }
}

// The force from a crowd on each thin slice of each patch where it pulls the way of `sign`.
fn World.sliced_crowd_force(self, sign: F64) -> F64 {
  var total = 0.0
  for patch in @patches {
    for slice in patch.from * 16..patch.to * 16 {
      force = patch.weight_per_length * @unit_force((F64(slice) + 0.5) / 16.0) / 16.0
      if sign * force > 0.0 { total += force }
    }
  }

  total
}

type Strength = Int where 0 <= it <= 150

test "a vehicle that may cross, or is scaled to its posted weight, never overloads the timber" (
  plan: Plan,
  tension: Strength,
  compression: Strength,
  extra: Answer,
  impact_tenths: Weight,
) {
  world = world_of(plan)
  capacity = Capacity { tension: F64(tension), compression: F64(compression) }
  impact = F64(impact_tenths) / 10.0
  impacts = world.vehicles.map(_ => impact)
  judgment = world.bridge().judge(world.vehicles, world.patches, [capacity], [F64(extra)], impacts)
  expect judgment is not (:unanswered(_) | :overflow(_))
  :open(verdicts) = judgment else return

  permanent = F64(extra) + world.permanent_force()
  highest = permanent + world.sliced_crowd_force(1.0)
  lowest = permanent + world.sliced_crowd_force(-1.0)
  for index, vehicle in world.vehicles {
    verdict = verdicts[index]
    var scales: List<F64> = if verdict.may_cross { [0.0, 1.0] } else { [0.0] }
    if verdict.governing is some(found) {
      scales.push(found.posted_weight / vehicle.axles.sum(axle => axle.weight))
    }

    for force in World { ..world, vehicles: [vehicle] }.crossing_forces() {
      for scale in scales {
        // Scaling a vehicle scales its rounding too.
        (added, slack) = (force * scale * (1.0 + impact), rounding * max(scale, 1.0))
        expect highest + added <= capacity.tension + slack
        expect lowest + added >= -capacity.compression - slack
      }
    }
  }
}

// The vehicle once `hay` is shared among the axles that aren't fixed.
fn loaded_with(hay: F64, vehicle: Vehicle, is_fixed: [Bool]) -> Vehicle {
  var given = 0.0, loaded = vehicle
  for i, axle in vehicle.axles {
    if not is_fixed[i] { given += axle.weight }
  }

  for i, axle in vehicle.axles {
    if not is_fixed[i] and given > 0.0 { loaded.axles[i].weight = hay * axle.weight / given }
  }

  loaded
}

fn total_weight(vehicle: Vehicle) -> F64 { vehicle.axles.sum(axle => axle.weight) }

// Names the first vehicle's fixed axles.
fn marks_of(is_fixed: [Bool]) -> List<AxleIndex> {
  List
    .filled_by(is_fixed.size, axle => AxleIndex { vehicle: 0, axle })
    .filter(mark => is_fixed[mark.axle])
}

fn whole(weight: F64) -> Int { weight.to_int() else panic("it's too heavy") }

// A rig with an impact of a quarter, on a bridge with no weight or crowd of its own.
data Haul { world: World, is_fixed: List<Bool> }

fn Haul.empty_weight(self) -> F64 {
  total_weight(loaded_with(0.0, @world.vehicles[0], @is_fixed))
}

// The capacity that the rig needs when it's loaded to `weight`.
fn Haul.need(self, weight: F64) -> Capacity {
  loaded = loaded_with(weight - @empty_weight(), @world.vehicles[0], @is_fixed)
  forces = World { ..@world, vehicles: [loaded] }.crossing_forces()
  Capacity { tension: 1.25 * (forces.max() else 0.0), compression: -1.25 * (forces.min() else 0.0) }
}

// The most by which that exceeds `capacity`, in either sense.
fn Haul.excess(self, weight: F64, capacity: Capacity) -> F64 {
  Capacity { tension, compression } = @need(weight)
  max(tension - capacity.tension, compression - capacity.compression)
}

fn Haul.is_safe(self, weight: F64, capacity: Capacity) -> Bool {
  @excess(weight, capacity) <= rounding
}

fn Haul.governing(self, capacity: Capacity) -> Governing {
  :open([verdict]) = @world.bridge()
      .judge_rigs(@world.vehicles, [], [capacity], [0.0], [0.25], marks_of(@is_fixed))
    else panic("it isn't open")

  verdict.governing else panic("nothing limits it")
}

// The bridge has no weight or crowd of its own, so each capacity is all reserve.
test "a rig's posted weight is the greatest that's safe, up to the formula's" {
  levels = [-1.0, 0.0, 2.0]
  haul = Haul {
    world: World {
      beams: beams_at([0, 2, 5]),
      answers: [each(levels), each(levels), each(-1.0, 1.0)],
      vehicles: [vehicle_of([(0, 20.0), (each(2, 3), 50.0), (5, 10.0)])],
      patches: [],
    },
    is_fixed: [each(true, false), each(true, false), each(true, false)],
  }

  reserve = each(60.0, 120.0, 300.0)
  capacity = Capacity { tension: reserve, compression: reserve }
  Governing { factor, posted_weight, .. } = haul.governing(capacity)
  empty = haul.empty_weight()
  formula = (empty + factor * (80.0 - empty)).floor()
  expect posted_weight == 0.0 or empty <= posted_weight <= formula
  expect posted_weight == 0.0 or haul.is_safe(posted_weight, capacity)

  // No greater weight is safe, though rounding can take 1 off one that just fills the reserve.
  for weight in whole(max(posted_weight + 1.0, empty))..=whole(formula) {
    excess = haul.excess(F64(weight), capacity)
    expect excess > if F64(weight) == posted_weight + 1.0 { -rounding } else { rounding }
  }
}

// Many of these need their load, to relieve a timber that their fixed axles strain.
fn each_haul() -> Haul {
  levels = [-1.0, 0.0, 1.0]
  Haul {
    world: World {
      beams: beams_at([0, 3, 6, 8]),
      answers: [each(levels), each(levels), each(1.0, 2.0), each(-1.0, 0.0)],
      vehicles: [vehicle_of([(0, 24.0), (each(2, 3), 36.0), (5, 12.0)])],
      patches: [],
    },
    is_fixed: [each(true, false), each(true, false), each(true, false)],
  }
}

test "a rig is safe from its least weight, or else from empty, up to its posted weight" {
  haul = each_haul()
  capacity = Capacity { tension: each(0.93, 1.07) * haul.need(72.0).tension, compression: 101.0 }
  Governing { least_weight, posted_weight, .. } = haul.governing(capacity)
  empty = haul.empty_weight()
  expect (least_weight is not none) == (posted_weight > 0.0 and not haul.is_safe(empty, capacity))
  for weight in whole(least_weight else empty)..=whole(posted_weight) {
    expect haul.is_safe(F64(weight), capacity)
  }

  if least_weight is some(least) {
    expect least == least.floor() and least <= posted_weight
    expect not haul.is_safe(least - 1.0, capacity)
  }
}

// The model rounds too, and would otherwise ask for 1e-12 where nothing is needed.
fn on_paper(force: F64) -> F64 {
  if is_close(force, force.round()) { force.round() } else { force }
}

test "a rig that's exactly at capacity at some weight gets the answers that it would on paper" {
  haul = each_haul()
  (empty, given) = (haul.empty_weight(), haul.need(72.0))
  tied = haul.need(each(empty, (empty + 72.0) / 2.0, 72.0))
  tension = on_paper(tied.tension)
  capacity = Capacity { tension, compression: each(on_paper(tied.compression), 99.0) }
  Governing { factor, least_weight, posted_weight, .. } = haul.governing(capacity)

  factors = [(tension, given.tension), (capacity.compression, given.compression)].filter_map(
    ((reserve, force)) => if force > rounding { reserve / force } else { none }
  )

  expect is_close(factor, factors.min() else panic("nothing limits it"))
  expect (factor >= 1.0) == haul.is_safe(72.0, capacity)

  // Rounding may take 1 off the greatest safe weight, or add 1 to the least, if that's safe too.
  formula = on_paper(empty + factor * (72.0 - empty))
  safe = List
    .filled_by(whole(formula.floor() - empty) + 1, hay => empty + F64(hay))
    .filter(weight => haul.is_safe(weight, capacity))

  expect safe.last_items(2).has(posted_weight) or (safe.is_empty() and posted_weight == 0.0)
  expect (least_weight is none) == (safe.is_empty() or safe[0] == empty)
  if least_weight is some(least) {
    expect safe.first_items(2).has(least) and least <= posted_weight
  }
}

test "a crowd that stops where the line crosses zero needs no capacity the other way" {
  (rise, fall, step) = (i32(each(1..=7)), i32(each(1..=7)), i32(each(1, 3, 10)))
  sign = each(1.0, -1.0)
  (zero, end) = (rise * step, (rise + fall) * step)
  world = World {
    beams: beams_at([0, end]),
    answers: [sign * F64(rise), -sign * F64(fall)],
    vehicles: [],
    patches: [],
  }

  capacity = Capacity { tension: max(-sign * 1e30, 0.0), compression: max(sign * 1e30, 0.0) }
  patch = Patch { from: zero, to: end, weight_per_length: 5.0 }
  expect world.bridge().judge([], [patch], [capacity], [0.0], []) == :open([])
  expect world.bridge().judge([], [Patch { ..patch, from: zero - 1 }], [capacity], [0.0], [])
    is :closed_under_crowd([_])
}
