// Finds where a row of axles strains each timber of a bridge most.
//
// Lengths are whole numbers of any one unit, such as inches or millimeters. Weights act downward,
// and forces come back in the same unit as the weights. Tension is positive.

import ./influence { Line, Point }

pub data Beam {
  // The distance along the bridge, from any origin.
  position: i32,
  // This beam's share of the weight of the deck, the trusses and the roof.
  permanent_weight: F64,
}

// Why a call was refused. Indexes count from 0.
pub type Problem =
  | too_few_beams
  | no_timbers
  // This beam isn't further along than the one before it.
  | beam_out_of_order(Size)
  // This beam's permanent weight is negative or isn't finite.
  | bad_permanent_weight(Size)

// A bridge's floor beams, and what its model said about them.
pub type Bridge {
  beams: List<Beam>,
  timber_count: Size,
  // `answers[beam][timber]` is the force for a unit load. It's missing if it isn't finite.
  answers: List<List<F64>>,
}

// Asks the model one question for each beam, in order, and keeps the answers for later ratings. The
// deck runs from the first beam to the last.
//
// `model` is given a beam's index and a slot for each timber. It writes the force that a downward
// unit load on that beam puts in each timber, and returns true. An answer is missing if its slot is
// left alone, or is given a NaN or an infinity. If the model returns false, all of them are.
export fn Bridge.new(
  beams: [Beam],
  timber_count: Int,
  model: fn(Size, edit [F64]) -> Bool,
) -> Bridge fails Problem {
  check_beams(beams)
  if timber_count < 1 { fail :no_timbers }

  answers = List.filled_by(beams.size, beam => ask(model, beam, timber_count))
  Bridge { beams, timber_count, answers }
}

fn check_beams(beams: [Beam]) fails Problem {
  if beams.size < 2 { fail :too_few_beams }
  for index, beam in beams {
    if index > 0 and beam.position <= beams[index - 1].position { fail :beam_out_of_order(index) }
    if not is_weight(beam.permanent_weight) { fail :bad_permanent_weight(index) }
  }
}

// A negative weight is most likely a mix-up over which way is down, and would swap tension for
// compression.
fn is_weight(weight: F64) -> Bool { weight.is_finite() and weight >= 0.0 }

const missing = 0.0 / 0.0

fn ask(model: fn(Size, edit [F64]) -> Bool, beam: Size, timber_count: Size) -> List<F64> {
  var forces = List.filled(timber_count, missing)

  // A solver that gave up may have written half an answer.
  if not model(beam, edit forces) { forces.fill(missing) }
  forces
}

// Returns the first beam for which the model gave this timber no answer.
fn Bridge.first_gap(self, timber: Size) -> Size? {
  @answers.find_where(forces => not forces[timber].is_finite())
}

fn Bridge.line_of(self, timber: Size) -> Line {
  Line {
    points: List.filled_by(@beams.size, beam => {
      Point { position: @beams[beam].position, force: @answers[beam][timber] }
    }),
  }
}

fn Bridge.permanent_force(self, timber: Size) -> F64 {
  var total = 0.0
  for index, beam in @beams { total += beam.permanent_weight * @answers[index][timber] }
  total
}
