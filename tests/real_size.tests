// Rates and judges bridges of the size that an engineer would bring: many timbers, uneven panels in
// inches or millimeters, and an origin anywhere. They're checked by a model that shares no code
// with the library. model.tests has small bridges, where axles meet beams and ends together more
// often.

import random { Rng }
import ../crossing { Axle, AxleIndex, Vehicle }
import ../crowd { Patch, Stretch }
import ../demand { Capacity }
import ../envelope { Extreme }
import ../influence { Sense }
import ../verdict { Gap, Governing, Judgment, Overload, Verdict }
import ../wagon { Beam, Bridge }
import ./helpers { bridge_of, nan }

table Unit   | per_foot: Int {
  inch       | 12
  millimeter | 305
}

// The last two put a beam at the very end of what a position can hold.
type Origin = first_beam | midspan | last_beam | far_behind | far_ahead

// `lines[timber][beam]` is the model's answer.
data Site {
  beams: List<Beam>,
  lines: List<List<F64>>,
  vehicles: List<Vehicle>,
  patches: List<Patch>,
  fixed_axles: List<AxleIndex> = [],
}

fn draw_site(seed: u64, unit: Unit, origin: Origin) -> Site {
  var rng = random.new(seed)
  beams = draw_beams(edit rng, unit, origin)
  Site {
    beams,
    lines: List.filled_by(rng.between(2, 24), _ => draw_line(edit rng, beams.size)),
    vehicles: List.filled_by(rng.between(0, 8), _ => draw_vehicle(edit rng, unit)),
    patches: List.filled_by(rng.between(0, 8), _ => draw_patch(edit rng, unit, beams)),
  }
}

fn draw_beams(edit rng: Rng, unit: Unit, origin: Origin) -> List<Beam> {
  var distances: List<Int> = [0], span = 0
  for _ in 0..rng.between(1, 24) {
    span += rng.between(2 * unit.per_foot, 14 * unit.per_foot)
    distances.push(span)
  }

  start = match origin {
    :first_beam => 0
    :midspan => -span / 2
    :last_beam => -span
    :far_behind => i32.max_value() - span
    :far_ahead => Int(i32.min_value())
  }

  distances.map(distance => {
    Beam { position: i32(start + distance), permanent_weight: 8000.0 * rng.float() }
  })
}

// Most timbers feel nothing of a load on an abutment, and some feel only a few beams.
fn draw_line(edit rng: Rng, beam_count: Size) -> List<F64> {
  feels_ends = rng.chance(0.4)
  density = if rng.chance(0.25) { 0.2 } else { 1.0 }
  List.filled_by(beam_count, beam => {
    is_felt = (feels_ends or 0 < beam < beam_count - 1) and rng.chance(density)
    if is_felt { 6.0 * rng.float() - 3.0 } else { 0.0 }
  })
}

fn draw_vehicle(edit rng: Rng, unit: Unit) -> Vehicle {
  var axles = List<Axle>(), offset = rng.between(0, 4 * unit.per_foot)
  for _ in 0..rng.between(1, 9) {
    axles.push(Axle { offset: i32(offset), weight: 24_000.0 * rng.float() })
    offset += rng.between(3 * unit.per_foot, 30 * unit.per_foot)
  }

  Vehicle { axles }
}

// A patch may run past either end, or miss the bridge.
fn draw_patch(edit rng: Rng, unit: Unit, beams: [Beam]) -> Patch {
  approach = 20 * unit.per_foot
  low = max(Int(beams[0].position) - approach, i32.min_value())
  high = min(Int(beams[beams.size - 1].position) + approach, i32.max_value())
  (a, b) = (i32(rng.between(low, high)), i32(rng.between(low, high)))
  weight_per_length = 900.0 * rng.float() / F64(unit.per_foot)
  Patch { from: min(a, b), to: max(a, b), weight_per_length }
}

// One of a timber's two extremes, with the sign that makes a worse force larger.
data Outcome { line: List<F64>, extreme: Extreme, sign: F64 }

fn Site.outcomes(self) -> List<Outcome> {
  ratings = bridge_of(@beams, @lines).rate(@vehicles, @patches)
  expect ratings.size == @lines.size

  var outcomes = List<Outcome>()
  for timber, line in @lines {
    :rated(found) = ratings[timber] else panic("it wasn't rated")
    outcomes.push(Outcome { line, extreme: found.tension, sign: 1.0 })
    outcomes.push(Outcome { line, extreme: found.compression, sign: -1.0 })
  }

  outcomes
}

fn Site.start(self) -> Int { @beams[0].position }
fn Site.end(self) -> Int { @beams[@beams.size - 1].position }

// The force for a unit load that's on the bridge.
fn Site.unit_force(self, line: [F64], at: F64) -> F64 {
  var i = 1
  while F64(@beams[i].position) < at { i += 1 }
  (left, right) = (F64(@beams[i - 1].position), F64(@beams[i].position))
  (line[i - 1] * (right - at) + line[i] * (at - left)) / (right - left)
}

fn Site.permanent_force(self, line: [F64]) -> F64 {
  @beams.sum(beam => beam.permanent_weight * @unit_force(line, F64(beam.position)))
}

// In pounds, where forces run to hundreds of thousands.
const rounding = 1e-6

// A stretch can end between whole positions. Two billion units from the origin, a double only holds
// that place to 1e-7 of a unit, and a crowd can put over 100 pounds in a timber for each unit.
const crowd_rounding = 1e-3

// An axle is this many hairs beyond its position.
const hairs = [-1, 0, 1]

fn Site.is_on_bridge(self, position: Int, hair: Int) -> Bool {
  3 * @start() <= 3 * position + hair <= 3 * @end()
}

fn Site.vehicle_force(self, line: [F64], axles: [Axle], positions: [Int], hair: Int) -> F64 {
  var total = 0.0
  for i, position in positions {
    if @is_on_bridge(position, hair) { total += axles[i].weight * @unit_force(line, F64(position)) }
  }

  total
}

// `direction` is 1 for a vehicle that's going forward, and -1 for one that's going backward.
fn positions_of(axles: [Axle], front: Int, direction: Int) -> List<Int> {
  axles.map(axle => front - direction * axle.offset)
}

// The forces with each axle on each beam and a hair to each side, and at 50 other places.
fn Site.crossing_forces(self, line: [F64], axles: [Axle]) -> List<F64> {
  var forces = List<F64>()
  reach = Int(axles[axles.size - 1].offset)
  for direction in [1, -1] {
    var fronts = @beams.flat_map(beam => axles.map(axle => beam.position + direction * axle.offset))
    for step in 0..50 {
      fronts.push(@start() - reach + (@end() - @start() + 2 * reach) * step / 49)
    }

    for front in fronts {
      positions = positions_of(axles, front, direction)
      forces.push(@vehicle_force(line, axles, positions, 0))

      // A hair only matters at an end.
      if positions.has(@start()) or positions.has(@end()) {
        for hair in [-1, 1] { forces.push(@vehicle_force(line, axles, positions, hair)) }
      }
    }
  }

  forces
}

// The force from a reported vehicle, whose axles have to keep their spacing, and to be on or off
// the bridge as one position of the whole vehicle would have them.
fn Site.placed_force(self, line: [F64], extreme: Extreme) -> F64 {
  placement = extreme.placement else return 0.0
  axles = @vehicles[placement.vehicle].axles
  direction = if placement.heading is :forward { 1 } else { -1 }
  front = placement.axles[0].position + direction * axles[0].offset
  positions = positions_of(axles, front, direction)
  expect placement.axles.map(spot => spot.position) == positions

  fitting = hairs.filter(hair => {
    placement.axles.all(spot => spot.is_on_bridge == @is_on_bridge(spot.position, hair))
  })

  expect not fitting.is_empty()
  @vehicle_force(line, axles, positions, fitting[0])
}

test "no place is worse than the one where the vehicle is reported" (
  seed: u64,
  unit: Unit,
  origin: Origin,
) {
  site = draw_site(seed, unit, origin)
  for found in site.outcomes().chunks(2) {
    line = found[0].line
    forces = [0.0] + site.vehicles.flat_map(vehicle => site.crossing_forces(line, vehicle.axles))
    for Outcome { extreme, sign, .. } in found {
      expect forces.all(force => sign * force <= sign * extreme.from_vehicle + rounding)
      expect (site.placed_force(line, extreme) - extreme.from_vehicle).abs() <= rounding
    }
  }
}

test "every beam's weight is in both extremes of every timber" (
  seed: u64,
  unit: Unit,
  origin: Origin,
) {
  site = draw_site(seed, unit, origin)
  for Outcome { line, extreme, .. } in site.outcomes() {
    permanent = site.permanent_force(line)
    expect (extreme.from_permanent - permanent).abs() <= rounding
    expect (extreme.force - permanent - extreme.from_vehicle - extreme.from_crowd).abs() <= rounding
  }
}

// Adds up `area` over the part of each panel that's between `from` and `to`. It's given the forces
// at that part's two ends, and returns the area for a length of 1.
fn Site.area_under(self, line: [F64], from: F64, to: F64, area: fn(F64, F64) -> F64) -> F64 {
  var total = 0.0
  for i in 1..@beams.size {
    (left, right) = (max(from, F64(@beams[i - 1].position)), min(to, F64(@beams[i].position)))
    if left < right {
      total += (right - left) * area(@unit_force(line, left), @unit_force(line, right))
    }
  }

  total
}

// The area between a straight line and zero, where the line is above it. It has no need to find
// where the line crosses.
fn area_above_zero(a: F64, b: F64) -> F64 {
  height = max(a, 0.0) + max(b, 0.0)
  if height == 0.0 { 0.0 } else { height * height / (a.abs() + b.abs()) / 2.0 }
}

test "each patch's crowd is the worst that it can hold, and stands as reported" (
  seed: u64,
  unit: Unit,
  origin: Origin,
) {
  site = draw_site(seed, unit, origin)
  for Outcome { line, extreme, sign } in site.outcomes() {
    var total = 0.0
    for index, patch in site.patches {
      (from, to) = (F64(max(patch.from, site.start())), F64(min(patch.to, site.end())))
      worst_area = site.area_under(line, from, to, (a, b) => area_above_zero(sign * a, sign * b))

      var area = 0.0, reached = from
      for stretch in extreme.stretches.filter(part => part.patch == index) {
        expect reached <= stretch.from < stretch.to <= to
        reached = stretch.to
        area += site.area_under(line, stretch.from, stretch.to, (a, b) => (a + b) / 2.0)
      }

      expect (patch.weight_per_length * (area - sign * worst_area)).abs() <= rounding
      total += patch.weight_per_length * area
    }

    expect (extreme.from_crowd - total).abs() <= crowd_rounding
    expect extreme.stretches.map(stretch => stretch.patch).is_sorted()
  }
}

test "no force depends on where the origin is" (seed: u64, unit: Unit, shift: i32) {
  site = draw_site(seed, unit, :first_beam)

  // This leaves room for the longest bridge and its approaches.
  distance = shift - shift / 100
  moved = Site {
    ..site,
    beams: site.beams.map(beam => Beam { ..beam, position: beam.position + distance }),
    patches: site.patches.map(patch => Patch {
      ..patch,
      from: patch.from + distance,
      to: patch.to + distance,
    }),
  }

  expect moved.outcomes().map(found => found.extreme.force)
    == site.outcomes().map(found => found.extreme.force)
}

type Lapse = gives_up | leaves_slot | writes_nan | writes_infinity

test "a missing answer at any beam costs just its own timbers their ratings, and leaves no verdict" (
  seed: u64,
  unit: Unit,
  origin: Origin,
  lapse: Lapse,
) {
  site = draw_site(seed, unit, origin)
  unlucky = Int(seed % u64(site.lines.size))
  for gap in 0..site.beams.size {
    bridge = Bridge.new(site.beams, i32(site.lines.size), (beam, edit forces) => {
      for timber, line in site.lines {
        if beam != gap or timber != unlucky or lapse is :gives_up {
          forces[timber] = line[beam]
        } else if lapse is not :leaves_slot {
          forces[timber] = if lapse is :writes_nan { nan } else { F64.infinity() }
        }
      }

      beam != gap or lapse is not :gives_up
    })

    for timber, rating in bridge.rate(site.vehicles.first_items(1), []) {
      if timber == unlucky or lapse is :gives_up {
        expect rating == :unanswered(gap)
      } else {
        expect rating is :rated(_)
      }
    }

    capacities = site.lines.map(_ => Capacity { tension: 1e9, compression: 1e9 })
    judgment = bridge.judge(
      site.vehicles.first_items(1),
      [],
      capacities,
      site.lines.map(_ => 0.0),
      site.vehicles.first_items(1).map(_ => 0.0),
    )
    expect judgment
      == :unanswered(Gap { timber: if lapse is :gives_up { 0 } else { unlucky }, beam: gap })
  }
}

// One timber in one sense, as the model has it. Forces here are positive if they go that way.
data Side { timber: Size, sense: Sense, capacity: F64, permanent: F64, crowd: F64 }

fn sign_of(sense: Sense) -> F64 {
  if sense is :tension { 1.0 } else { -1.0 }
}

fn Side.reserve(self) -> F64 { @capacity - @permanent - @crowd }

// The least that a drawn timber can bear.
type Condition = nothing | own_weight | crowd

// A judgment, with the model's view of each timber in tension and then in compression.
data Inspection {
  sides: List<Side>,
  extra_forces: List<F64>,
  impacts: List<F64>,
  judgment: Judgment,
}

fn Site.inspect(self, seed: u64, condition: Condition) -> Inspection {
  var rng = random.new(~seed), sides = List<Side>()
  extra_forces = @lines.map(_ => 20_000.0 * rng.float() - 10_000.0)
  for timber, line in @lines {
    from_beams = @permanent_force(line)
    for sense in Sense.all {
      sign = sign_of(sense)
      permanent = sign * (from_beams + extra_forces[timber])
      crowd = @patches.sum(patch => {
        (from, to) = (F64(patch.from), F64(patch.to))
        patch.weight_per_length
          * @area_under(line, from, to, (a, b) => area_above_zero(sign * a, sign * b))
      })

      // A capacity is often 0 where that's enough, as a butted brace's is.
      capacity = match condition {
        :nothing => 100_000.0 * rng.float()
        :own_weight => max(permanent + 1.0 + 50_000.0 * rng.float(), 0.0)
        :crowd => max(permanent + crowd + 20_000.0 + 600_000.0 * rng.float() * rng.float(), 0.0)
      }

      sides.push(Side { timber, sense, capacity, permanent, crowd })
    }
  }

  impacts = @vehicles.map(_ => 0.5 * rng.float())
  Inspection { sides, extra_forces, impacts, judgment: @judge(sides, extra_forces, impacts) }
}

fn Site.judge(self, sides: [Side], extra_forces: [F64], impacts: [F64]) -> Judgment {
  capacities = sides.chunks(2).map(both => {
    Capacity { tension: both[0].capacity, compression: both[1].capacity }
  })

  bridge_of(@beams, @lines)
    .judge_rigs(@vehicles, @patches, capacities, extra_forces, impacts, @fixed_axles)
}

// The force from a crowd that stands on `stretches`.
fn Site.stretch_force(self, line: [F64], stretches: [Stretch]) -> F64 {
  stretches.sum(part => {
    @patches[part.patch].weight_per_length
      * @area_under(line, part.from, part.to, (a, b) => (a + b) / 2.0)
  })
}

fn Site.expect_overloads(self, overloads: [Overload], sides: [Side]) {
  expect overloads.map(found => (found.timber, found.sense))
    == sides.map(side => (side.timber, side.sense))

  for index, found in overloads {
    (side, sign) = (sides[index], sign_of(found.sense))
    crowd = sign * @stretch_force(@lines[found.timber], found.stretches)
    expect (crowd - side.crowd).abs() <= crowd_rounding
    expect (sign * found.force - side.permanent - side.crowd).abs() <= crowd_rounding
  }
}

test "a bridge is closed by just the timbers that the model overloads" (
  seed: u64,
  unit: Unit,
  origin: Origin,
  condition: Condition,
) {
  site = draw_site(seed, unit, origin)
  Inspection { sides, judgment, .. } = site.inspect(seed, condition)
  by_own_weight = sides.filter(side => side.permanent > side.capacity)
  by_crowd = sides.filter(side => side.reserve() < 0.0)
  if not by_own_weight.is_empty() {
    :closed_under_own_weight(overloads) = judgment else panic("its own weight didn't close it")
    site.expect_overloads(overloads, by_own_weight.map(side => Side { ..side, crowd: 0.0 }))
  } else if not by_crowd.is_empty() {
    :closed_under_crowd(overloads) = judgment else panic("the crowd didn't close it")
    site.expect_overloads(overloads, by_crowd)
  } else {
    expect judgment is :open(_)
  }
}

// Checks each timber's own factor, and returns the least of them.
fn Site.expect_limits(self, verdict: Verdict, axles: [Axle], impact: F64, sides: [Side]) -> F64 {
  expect verdict.timbers.size == @lines.size

  var least = F64.infinity()
  for timber, line in @lines {
    forces = @crossing_forces(line, axles)
    limit = verdict.timbers[timber]
    for side in sides[2 * timber..2 * timber + 2] {
      worst = (1.0 + impact) * (forces.map(force => sign_of(side.sense) * force).max() else 0.0)
      if limit is some(own) {
        spare = side.reserve() - own.factor * worst
        expect spare >= -crowd_rounding
        if own.sense == side.sense { expect spare <= crowd_rounding }
        least = min(least, own.factor)
      } else {
        expect worst <= 0.0
      }
    }
  }

  least
}

test "scaled by its factor, a vehicle overloads nothing and brings one timber to capacity" (
  seed: u64,
  unit: Unit,
  origin: Origin,
) {
  site = draw_site(seed, unit, origin)
  Inspection { sides, impacts, judgment, .. } = site.inspect(seed, :crowd)
  :open(verdicts) = judgment else panic("it isn't open")
  expect verdicts.size == site.vehicles.size

  for index, verdict in verdicts {
    axles = site.vehicles[index].axles
    least = site.expect_limits(verdict, axles, impacts[index], sides)
    expect verdict.may_cross == (least >= 1.0)
    expect (verdict.governing?.factor else F64.infinity()) == least
    found = verdict.governing else continue
    expect found.posted_weight == (least * axles.sum(axle => axle.weight)).floor()
    expect found.extreme.placement?.vehicle == index

    line = site.lines[found.timber]
    side = sides[2 * found.timber + Int(found.sense)]
    vehicle = site.placed_force(line, found.extreme) * (1.0 + impacts[index])
    live = least * vehicle + site.stretch_force(line, found.extreme.stretches)
    expect (side.permanent + sign_of(found.sense) * live - side.capacity).abs() <= crowd_rounding
  }
}

// The most that the first vehicle adds to a side's force, if there is one.
fn Site.vehicle_force_on(self, side: Side, impacts: [F64]) -> F64 {
  vehicle = @vehicles.first() else return 0.0
  forces = @crossing_forces(@lines[side.timber], vehicle.axles)
  (1.0 + impacts[0]) * (forces.map(force => sign_of(side.sense) * force).max() else 0.0)
}

// Gives each side just the capacity that it needs, with the first vehicle if there is one.
fn Site.just_enough(self, sides: [Side], impacts: [F64]) -> List<Side> {
  sides.map(side => {
    need = side.permanent + side.crowd + @vehicle_force_on(side, impacts)
    Side { ..side, capacity: max(need, 0.0) }
  })
}

fn is_clear(judgment: Judgment) -> Bool {
  judgment is :open(verdicts) and verdicts.all(verdict => verdict.may_cross)
}

test "just enough capacity is enough, and a shortfall is forgiven only within the allowance" (
  seed: u64,
  unit: Unit,
  origin: Origin,
  has_vehicle: Bool,
) {
  drawn = draw_site(seed, unit, origin)
  site = Site { ..drawn, vehicles: drawn.vehicles.first_items(if has_vehicle { 1 } else { 0 }) }
  Inspection { sides, extra_forces, impacts, .. } = site.inspect(seed, :crowd)
  enough = site.just_enough(sides, impacts)
  expect is_clear(site.judge(enough, extra_forces, impacts))

  weak = Int(seed % u64(sides.size))
  both = sides.filter(side => side.timber == sides[weak].timber)
  standing = both.map(side => (side.permanent + side.crowd).abs()).max() else 0.0
  vehicle = both.map(side => site.vehicle_force_on(side, impacts)).max() else 0.0
  if enough[weak].capacity == 0.0 { return }

  // A side that no vehicle strains gets only the allowance for closing.
  is_strained = site.vehicle_force_on(sides[weak], impacts) > 0.0
  allowance = 1e-11 * (standing + if is_strained { vehicle } else { 0.0 })
  for share in [0.9, 1.1] {
    var short = copy enough
    short[weak].capacity -= share * allowance
    expect is_clear(site.judge(short, extra_forces, impacts)) == (share < 1.0)
  }
}

fn Site.with_fixed_axles(self, seed: u64) -> Site {
  var rng = random.new(seed +% 1), marked = self
  for vehicle, Vehicle { axles } in @vehicles {
    for axle in 0..axles.size {
      if rng.chance(0.3) { marked.fixed_axles.push(AxleIndex { vehicle, axle }) }
    }
  }

  marked
}

fn Site.is_fixed(self, vehicle: Int, axle: Int) -> Bool {
  @fixed_axles.has(AxleIndex { vehicle, axle })
}

// The weight of a vehicle's fixed axles, and that of its others.
fn Site.weights_of(self, vehicle: Size) -> (F64, F64) {
  var fixed = 0.0, others = 0.0
  for i, axle in @vehicles[vehicle].axles {
    if @is_fixed(vehicle, i) { fixed += axle.weight } else { others += axle.weight }
  }

  (fixed, others)
}

test "marking axles changes nothing but those vehicles' posted and least weights" (
  seed: u64,
  unit: Unit,
  origin: Origin,
  condition: Condition,
) {
  site = draw_site(seed, unit, origin)
  marked = site.with_fixed_axles(seed)
  before = site.inspect(seed, condition).judgment
  var after = marked.inspect(seed, condition).judgment
  if before is :open(unmarked) and edit after is :open(verdicts) {
    for index in 0..marked.vehicles.size {
      if marked.fixed_axles.any(mark => mark.vehicle == index)
          and unmarked[index].governing is some(original)
          and edit verdicts[index].governing is some(found) {
        found.posted_weight = original.posted_weight
        found.least_weight = none
      }
    }
  }

  expect after == before
}

// The most by which a vehicle exceeds any reserve, once `hay` is shared among its unfixed axles.
fn Site.excess(self, vehicle: Size, hay: F64, impact: F64, sides: [Side]) -> F64 {
  (_, given) = @weights_of(vehicle)
  axles = @vehicles[vehicle].axles
  loaded = List.filled_by(axles.size, i => {
    axle = axles[i]
    if @is_fixed(vehicle, i) { axle } else { Axle { ..axle, weight: hay * axle.weight / given } }
  })

  var most = -F64.infinity()
  for timber, line in @lines {
    for force in @crossing_forces(line, loaded) {
      for side in sides[2 * timber..2 * timber + 2] {
        most = max(most, sign_of(side.sense) * force * (1.0 + impact) - side.reserve())
      }
    }
  }

  most
}

test "with fixed axles, the formula is posted if it's safe, and otherwise the most that is" (
  seed: u64,
  unit: Unit,
  origin: Origin,
) {
  drawn = draw_site(seed, unit, origin)
  site = Site { ..drawn, vehicles: drawn.vehicles.first_items(2) }.with_fixed_axles(seed)
  Inspection { sides, impacts, judgment, .. } = site.inspect(seed, :crowd)
  :open(verdicts) = judgment else panic("it isn't open")

  for index in 0..site.vehicles.size {
    Governing { factor, posted_weight, least_weight, .. } = verdicts[index].governing else continue
    impact = impacts[index]
    (fixed, others) = site.weights_of(index)
    formula = (fixed + factor * others).floor()
    if posted_weight == 0.0 {
      for share in [0.0, 0.25, 0.5, 0.75, 1.0] {
        expect site.excess(index, share * max(formula - fixed, 0.0), impact, sides) > 0.0
      }

      expect least_weight is none
      continue
    }

    hay = posted_weight - fixed
    expect fixed.floor() <= posted_weight <= formula and posted_weight == posted_weight.floor()
    expect site.excess(index, max(hay, 0.0), impact, sides) <= crowd_rounding
    expect posted_weight == formula or site.excess(index, hay + 1.0, impact, sides) > 0.0

    // It's safe from its least weight up, or from empty if it has none.
    expect site.excess(index, (least_weight else fixed) - fixed, impact, sides) <= crowd_rounding
  }
}

// With so little to spare, many of these need their load.
test "a rig with 9 pounds to spare is safe from its least weight, and not below it" (
  seed: u64,
  unit: Unit,
  origin: Origin,
) {
  drawn = draw_site(seed, unit, origin)
  site = Site { ..drawn, vehicles: drawn.vehicles.first_items(1) }.with_fixed_axles(seed)
  Inspection { sides, extra_forces, impacts, .. } = site.inspect(seed, :crowd)
  enough =
    site.just_enough(sides, impacts).map(side => Side { ..side, capacity: side.capacity + 9.0 })
  :open([verdict]) = site.judge(enough, extra_forces, impacts) else return
  Governing { posted_weight, least_weight, .. } = verdict.governing else return
  (fixed, others) = site.weights_of(0)
  expect verdict.may_cross and posted_weight >= (fixed + others).floor()

  least_hay = (least_weight else fixed) - fixed
  expect site.excess(0, least_hay, impacts[0], enough) <= rounding
  if least_weight is some(least) {
    expect least <= posted_weight and site.excess(0, least_hay - 1.0, impacts[0], enough) > 0.0
    expect site.excess(0, 0.0, impacts[0], enough) > 0.0
  }
}
