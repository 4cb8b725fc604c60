// Finds where a row of axles strains each timber of a bridge most, and which vehicles may cross.

// A panic would end the caller's program.
must not panic

part promises/wagon, proofs/wagon

import ./crossing { AxleIndex, Vehicle }
import ./crowd { Patch }
import ./demand { Capacity, Side, Timber }
import ./envelope { Envelope, Loads }
import ./influence { Line, Point, Sense, is_moderate }
import ./posting
import ./proofs/bounds
import ./traffic { Candidate, candidates_of }
import ./verdict { Gap, Judgment, Verdict }

// A floor beam. Here and throughout, lengths are whole numbers of any one unit, such as inches.
// Weights act downward, and forces come back in the same unit as the weights.
pub data Beam {
  // The distance along the bridge, from any origin.
  position: i32,
  // This beam's share of the bridge's own weight. `judge` also takes weight that acts elsewhere.
  permanent_weight: F64,
}

// Why a call was refused. Indexes count from 0.
pub type Problem =
  | too_few_beams
  | no_timbers
  // This beam isn't further along than the one before it.
  | beam_out_of_order(Size)
  // This beam's permanent weight is negative or isn't finite.
  | bad_permanent_weight(Size)
  // This vehicle has no axles.
  | no_axles(Size)
  // This axle's offset isn't greater than that of the one before it.
  | axle_out_of_order(AxleIndex)
  // This axle's weight is negative or isn't finite.
  | bad_axle_weight(AxleIndex)
  // This patch ends before it begins.
  | reversed_patch(Size)
  // This patch's weight is negative or isn't finite.
  | bad_patch_weight(Size)
  // There isn't one capacity for each timber.
  | wrong_capacity_count
  // There isn't one extra force for each timber.
  | wrong_extra_force_count
  // There isn't one impact for each vehicle.
  | wrong_impact_count
  // One of this timber's capacities is negative or isn't finite.
  | bad_capacity(Size)
  // This timber's extra force isn't finite.
  | bad_extra_force(Size)
  // This vehicle's impact is negative or isn't finite.
  | bad_impact(Size)
  // This item of `fixed_axles` names a vehicle or an axle that isn't there.
  | no_such_axle(Size)

pub type Rating =
  | rated(Envelope)
  // The model gave this timber no answer at this beam, and maybe at later ones.
  | unanswered(Size)
  // A force, or a step in working it out, was too large for a double.
  | overflow

// A bridge's floor beams, and what its model said about them.
pub type Bridge {
  beams: List<Beam>,
  timber_count: Size,
  // `answers[beam][timber]` is the force for a unit load. It's missing if it isn't finite.
  answers: List<List<F64>>,
}
  claim is_in_order(@beams) and @beams.size >= 2 and @answers.size == @beams.size
  claim every forces in @answers { forces.size == @timber_count }

// Asks the model one question for each beam, in order, and keeps the answers for later ratings. The
// deck runs from the first beam to the last.
//
// `model` is given a beam's index and a slot for each timber. It writes the force that a downward
// unit load on that beam puts in each timber, with tension positive, and returns true. An answer is
// missing if its slot is left alone, or is given a NaN or an infinity. If the model returns false,
// all of that beam's answers are missing.
export fn Bridge.new(
  beams: [Beam],
  timber_count: i32,
  model: fn(Size, edit [F64]) -> Bool,
) -> Bridge fails Problem {
  claim succeeds == (is_valid_deck(beams) and timber_count >= 1)
  claim if succeeds {
    identical(result.beams, beams) and result.timber_count == timber_count
  }

  // The model is asked about each beam once, in order, and every slot starts out missing.
  claim if succeeds { call_model.calls.size == beams.size } else { call_model never called }
  claim before call_model(_, beam, slots) {
    beam == call_model.calls.size and slots.size == timber_count and is_all_missing(slots)
  }

  // A beam's stored answers are what the model wrote, or are all missing if it gave up.
  claim if succeeds {
    every call_model(_, beam, written) returned is_solved {
      beam < beams.size and is_record_of(result.answers[beam], written, is_solved)
    }
  }

  check_beams(beams)
  if timber_count < 1 { fail :no_timbers }

  answers = List.filled_by(beams.size, beam => ask(model, beam, timber_count))
  Bridge { beams, timber_count, answers }
}

// Returns a rating for each timber, in the model's order.
//
// The vehicles cross one at a time, and each extreme names the one that's worst for it. To compare
// vehicles side by side, rate each in a call of its own. A crowd fills whichever parts of the
// patches make that extreme worse. Either list may be empty.
export fn Bridge.rate(self, vehicles: [Vehicle], patches: [Patch]) -> List<Rating> fails Problem {
  claim succeeds == (vehicles.all(is_valid_vehicle) and patches.all(is_valid_patch))
  claim if succeeds { result.size == @timber_count }

  // A timber is left unanswered exactly when one of its own answers is missing.
  claim if succeeds {
    every timber, rating in result {
      (rating is :unanswered(_)) == any forces in @answers { not forces[timber].is_finite() }
    }
  }

  // The beam that it names is the first one with no answer.
  claim if succeeds {
    every timber, rating in result {
      if rating is :unanswered(gap) {
        gap < @answers.size
          and not @answers[gap][timber].is_finite()
          and every beam in 0..gap { @answers[beam][timber].is_finite() }
      }
    }
  }

  // A timber is rated if it has all its answers, and none of those or of the weights is over 1e100.
  claim if succeeds
      and vehicles.all(vehicle => vehicle.is_moderate())
      and patches.all(patch => patch.is_moderate()) {
    every timber, rating in result {
      if @is_moderate_for(timber) { rating is :rated(_) }
    }
  }

  // No position that puts an axle on a beam is overlooked.
  claim if succeeds {
    every timber, rating in result {
      if rating is :rated(extremes) { extremes.covers(@line_of(timber), vehicles) }
    }
  }

  // The reported axles keep their spacing, and those on the bridge cause the vehicle's force.
  claim if succeeds {
    every timber, rating in result {
      if rating is :rated(extremes) {
        extremes.tension.is_placed_truly(@line_of(timber), vehicles)
          and extremes.compression.is_placed_truly(@line_of(timber), vehicles)
      }
    }
  }

  // Every beam's permanent weight is counted, and neither a vehicle nor a crowd ever relieves it.
  claim if succeeds {
    every timber, rating in result {
      if rating is :rated(extremes) {
        permanent = @force_from_beams(timber, @beams.size)
        extremes.tension.adds_up(permanent, :tension)
          and extremes.compression.adds_up(permanent, :compression)
      }
    }
  }

  // A crowd loads every part of every patch where it makes things worse, and no other. The
  // reported stretches are those parts.
  claim if succeeds {
    every timber, rating in result {
      if rating is :rated(extremes) {
        extremes.tension.has_worst_crowd(@line_of(timber), patches, :tension)
          and extremes.compression.has_worst_crowd(@line_of(timber), patches, :compression)
      }
    }
  }

  check_loads(vehicles, patches)
  List.filled_by(@timber_count, timber => @rate_timber(timber, vehicles, patches))
}

// Says whether the bridge is open, and if so, which vehicles may cross and what weight to post. A
// force that's exactly at capacity is allowed, and so is one that exceeds it by up to 1e-11 of the
// timber's largest forces, which is put down to rounding.
//
// `capacities` and `extra_forces` have an item for each timber. An extra force is permanent, with
// tension positive, and adds to the force from the beams' weights. It's for weight that doesn't act
// at the beams, such as the roof. `impacts` has an allowance for each vehicle, where 0.25 makes
// that vehicle's force a quarter greater.
export fn Bridge.judge(
  self,
  vehicles: [Vehicle],
  patches: [Patch],
  capacities: [Capacity],
  extra_forces: [F64],
  impacts: [F64],
) -> Judgment fails Problem {
  spec given = Request { vehicles, patches, capacities, extra_forces, impacts, fixed_axles: [] }
  claim succeeds == @accepts(given)
  claim if succeeds { @judges_rightly(given, result) }

  @judge_rigs(vehicles, patches, capacities, extra_forces, impacts, [])
}

// Does what `judge` does, where some axles keep their weight whatever the load, as a tractor's do.
// `fixed_axles` names those, in any order. They only change their own vehicle's posted weight, and
// may give it a least weight.
export fn Bridge.judge_rigs(
  self,
  vehicles: [Vehicle],
  patches: [Patch],
  capacities: [Capacity],
  extra_forces: [F64],
  impacts: [F64],
  fixed_axles: [AxleIndex],
) -> Judgment fails Problem {
  spec given = Request { vehicles, patches, capacities, extra_forces, impacts, fixed_axles }
  claim succeeds == @accepts(given)
  claim if succeeds { @judges_rightly(given, result) }

  request = Request { vehicles, patches, capacities, extra_forces, impacts, fixed_axles }
  @check_request(request)
  if @first_unanswered() is some(gap) { return :unanswered(gap) }

  timbers = @timbers_under(request) catch Overflow(overflow) { return :overflow(overflow.timber) }
  judgment = verdict.decide(timbers, candidates_of(vehicles, impacts, fixed_axles))
  proof is_right_for_request(self, request, timbers, judgment)
  judgment
}

// What `judge` or `judge_rigs` was given.
data Request {
  vehicles: [Vehicle],
  patches: [Patch],
  capacities: [Capacity],
  extra_forces: [F64],
  impacts: [F64],
  fixed_axles: [AxleIndex],
}

// The first timber with a force that's too large for a double.
data Overflow { timber: Size }

fn Bridge.timbers_under(self, request: Request) -> List<Timber> fails Overflow {
  proved require @accepts(request)
  claim if succeeds { @gives_all(request, result) }
  claim if fails Overflow(overflow) { @may_overflow(request, overflow.timber) }

  var timbers = List<Timber>()
  for index in 0..@timber_count {
    timbers.push(@timber_under(request, index) else fail Overflow { timber: index })
  }

  timbers
}

fn Bridge.timber_under(self, request: Request, index: Size) -> Timber? {
  proved require @accepts(request) and index < @timber_count
  claim if result is some(timber) {
    @gives(request, index, timber)
  } else {
    @may_overflow(request, index)
  }

  Request { vehicles, patches, capacities, extra_forces, impacts, .. } = request
  proof if @is_moderate_for(index) and is_moderate(extra_forces[index]) {
    bounds.of_total(@permanent_force(index), extra_forces[index])
  }

  loads = Loads { permanent: @permanent_force(index) + extra_forces[index], vehicles, patches }
  demand.find(@line_of(index), loads, impacts, capacities[index])
}

fn Bridge.rate_timber(self, timber: Size, vehicles: [Vehicle], patches: [Patch]) -> Rating {
  require timber < @timber_count

  if @first_gap(timber) is some(beam) { return :unanswered(beam) }

  loads = Loads { permanent: @permanent_force(timber), vehicles, patches }
  extremes = envelope.find(@line_of(timber), loads) else return :overflow
  :rated(extremes)
}

fn check_beams(beams: [Beam]) fails Problem {
  if beams.size < 2 { fail :too_few_beams }
  for index, beam in beams {
    if index > 0 and beam.position <= beams[index - 1].position { fail :beam_out_of_order(index) }
    if not is_size(beam.permanent_weight) { fail :bad_permanent_weight(index) }
  }
}

fn Bridge.check_request(self, request: Request) fails Problem {
  claim succeeds == @accepts(request)

  Request { vehicles, patches, capacities, extra_forces, impacts, fixed_axles } = request
  check_loads(vehicles, patches)
  if capacities.size != @timber_count { fail :wrong_capacity_count }
  if extra_forces.size != @timber_count { fail :wrong_extra_force_count }
  if impacts.size != vehicles.size { fail :wrong_impact_count }
  check_numbers(capacities, extra_forces, impacts)
  if fixed_axles.find_where(mark => not mark.is_in(vehicles)) is some(index) {
    fail :no_such_axle(index)
  }
}

fn check_loads(vehicles: [Vehicle], patches: [Patch]) fails Problem {
  claim succeeds == (vehicles.all(is_valid_vehicle) and patches.all(is_valid_patch))

  for index, vehicle in vehicles { check_vehicle(vehicle, index) }
  for index, patch in patches { check_patch(patch, index) }
}

fn check_vehicle(vehicle: Vehicle, vehicle_index: Size) fails Problem {
  if vehicle.axles.is_empty() { fail :no_axles(vehicle_index) }
  for index, axle in vehicle.axles {
    which = AxleIndex { vehicle: vehicle_index, axle: index }

    // Offsets that don't rise are most likely the gaps between axles, and would fold the vehicle
    // up.
    if index > 0 and axle.offset <= vehicle.axles[index - 1].offset {
      fail :axle_out_of_order(which)
    }

    if not is_size(axle.weight) { fail :bad_axle_weight(which) }
  }
}

fn check_patch(patch: Patch, index: Size) fails Problem {
  if patch.to < patch.from { fail :reversed_patch(index) }
  if not is_size(patch.weight_per_length) { fail :bad_patch_weight(index) }
}

fn check_numbers(capacities: [Capacity], extra_forces: [F64], impacts: [F64]) fails Problem {
  for timber, capacity in capacities {
    if not (is_size(capacity.tension) and is_size(capacity.compression)) {
      fail :bad_capacity(timber)
    }
  }

  for timber, force in extra_forces {
    if not force.is_finite() { fail :bad_extra_force(timber) }
  }

  for vehicle, impact in impacts {
    if not is_size(impact) { fail :bad_impact(vehicle) }
  }
}

// A negative weight or capacity is most likely a mix-up over signs, and would swap tension for
// compression.
fn is_size(number: F64) -> Bool { number.is_finite() and number >= 0.0 }

const missing = 0.0 / 0.0

fn ask(model: fn(Size, edit [F64]) -> Bool, beam: Size, timber_count: Size) -> List<F64> {
  var forces = List.filled(timber_count, missing)

  // A solver that gave up may have written half an answer.
  if not call_model(model, beam, edit forces) { forces.fill(missing) }
  forces
}

// A claim can't name a callback's calls, so it names this function's. Keep all logic out of it.
fn call_model(model: fn(Size, edit [F64]) -> Bool, beam: Size, edit forces: [F64]) -> Bool {
  model(beam, edit forces)
}

// Returns the first timber that lacks an answer, and where.
fn Bridge.first_unanswered(self) -> Gap? {
  claim if result is some(gap) { @is_first_gap(gap) } else { @is_all_answered() }

  for timber in 0..@timber_count {
    if @first_gap(timber) is some(beam) { return Gap { timber, beam } }
  }

  none
}

// Returns the first beam for which the model gave this timber no answer.
fn Bridge.first_gap(self, timber: Size) -> Size? {
  require timber < @timber_count

  @answers.find_where(forces => not forces[timber].is_finite())
}

fn Bridge.line_of(self, timber: Size) -> Line {
  require timber < @timber_count
  claim result.points.size == @beams.size
  claim every beam, point in result.points {
    point.position == @beams[beam].position and identical(point.force, @answers[beam][timber])
  }

  Line(List.filled_by(@beams.size, beam => {
    Point { position: @beams[beam].position, force: @answers[beam][timber] }
  }))
}

fn Bridge.permanent_force(self, timber: Size) -> F64 {
  require timber < @timber_count
  claim identical(result, @force_from_beams(timber, @beams.size))
  claim if @is_moderate_for(timber) { result.abs() <= bounds.max_total }

  var total = 0.0
  for index, beam in @beams {
    answer = @answers[index][timber]
    proof if @is_moderate_for(timber) {
      bounds.of_product(beam.permanent_weight, 1e100, answer, 1e100)
      bounds.of_total(total, beam.permanent_weight * answer)
    }

    total += beam.permanent_weight * answer
  }

  total
}
