// Tests the built library from C, against hand calculations and the truss model itself.
#include <math.h>
#include <stdio.h>
#include <stdlib.h>

#include "truss.h"
#include "wagon.h"

#define EXPECT(condition) expect(condition, #condition, __LINE__)

static void expect(bool is_true, const char *what, int line) {
  if (is_true) return;
  printf("test.c:%d: FAILED: %s\n", line, what);
  exit(1);
}

static bool is_close(double a, double b) { return fabs(a - b) < 1e-6; }

enum { PERMANENT_WEIGHT = 6000, SPAN = (BEAM_COUNT - 1) * PANEL_LENGTH, BRACE_L2_U3 = 17, NONE = -1 };

static wagon_Axle axles[] = {{0, 12000}, {174, 13000}, {228, 13000}};
static const wagon_Vehicle engine = {.axles = {.data = axles, .size = 3}};
static const wagon_Patch sidewalk = {.from = 0, .to = SPAN, .weight_per_length = 15};

// The truss, with a way to spoil its answers at one beam.
typedef struct {
  int questions;
  int bad_beam;
  int skipped_timber;  // If this is NONE, the model gives up on the bad beam.
} Model;

static bool answer(void *context, int64_t beam, wagon_MutableF64Slice forces) {
  Model *model = context;
  model->questions++;
  EXPECT(forces.size == TIMBER_COUNT);

  double loads[BEAM_COUNT] = {0}, solved[TIMBER_COUNT];
  loads[beam] = 1;
  EXPECT(truss_solve(loads, solved));
  for (int timber = 0; timber < TIMBER_COUNT; timber++) {
    if (beam != model->bad_beam || timber != model->skipped_timber) forces.data[timber] = solved[timber];
  }
  return beam != model->bad_beam || model->skipped_timber != NONE;
}

static wagon_Bridge build(Model *model) {
  wagon_Beam beams[BEAM_COUNT];
  for (int i = 0; i < BEAM_COUNT; i++) beams[i] = (wagon_Beam){i * PANEL_LENGTH, PERMANENT_WEIGHT};

  wagon_BridgeOrProblem bridge =
    wagon_Bridge_new((wagon_BeamSlice){beams, BEAM_COUNT}, TIMBER_COUNT, answer, model);
  EXPECT(bridge.kind == wagon_BridgeOrProblem_ok);
  return bridge.ok;
}

static wagon_RatingList rate_with(Model model) {
  wagon_Bridge bridge = build(&model);
  wagon_RatingListOrProblem ratings =
    wagon_Bridge_rate(&bridge, (wagon_VehicleSlice){&engine, 1}, (wagon_PatchSlice){&sidewalk, 1});
  wagon_drop_Bridge(&bridge);

  EXPECT(model.questions == BEAM_COUNT);
  EXPECT(ratings.kind == wagon_RatingListOrProblem_ok && ratings.ok.size == TIMBER_COUNT);
  return ratings.ok;
}

// The brace carries its panel's shear, which two trusses share, and the sine of its slope is 0.6.
static void test_a_brace_by_hand(void) {
  wagon_RatingList ratings = rate_with((Model){.bad_beam = NONE});
  EXPECT(ratings.data[BRACE_L2_U3].kind == wagon_Rating_rated);

  wagon_Extreme tension = ratings.data[BRACE_L2_U3].rated.tension;
  EXPECT(is_close(tension.from_permanent, -3000 / 2 / 0.6));
  EXPECT(is_close(tension.from_vehicle, (12000.0 * 12 + 13000.0 * (186 + 240)) / SPAN / 2 / 0.6));
  EXPECT(is_close(tension.from_crowd, 15 * (288 * 240.0 / SPAN / 2) / 2 / 0.6));
  EXPECT(tension.placement.is_some && tension.placement.value.heading == wagon_Heading_backward);
  EXPECT(tension.placement.value.axles.data[2].position == 240);
  EXPECT(tension.stretches.size == 1 && is_close(tension.stretches.data[0].to, 288));
  wagon_drop_RatingList(&ratings);
}

// Shares a weight between the two beams beside it.
static void add_weight(double loads[BEAM_COUNT], double position, double weight) {
  for (int i = 0; i < BEAM_COUNT; i++) loads[i] += weight * fmax(0, 1 - fabs(position / PANEL_LENGTH - i));
}

// Solves the whole truss under an extreme's arrangement, with no influence lines. The axles' weights
// are multiplied by `scale`.
static double replay(const wagon_Extreme *extreme, int timber, double scale) {
  double loads[BEAM_COUNT], forces[TIMBER_COUNT];
  for (int i = 0; i < BEAM_COUNT; i++) loads[i] = PERMANENT_WEIGHT;

  for (size_t i = 0; extreme->placement.is_some && i < extreme->placement.value.axles.size; i++) {
    wagon_Spot spot = extreme->placement.value.axles.data[i];
    if (spot.is_on_bridge) add_weight(loads, (double)spot.position, scale * axles[i].weight);
  }

  for (size_t i = 0; i < extreme->stretches.size; i++) {
    for (int start = 0; start < SPAN; start += PANEL_LENGTH) {
      double from = fmax(extreme->stretches.data[i].from, start);
      double to = fmin(extreme->stretches.data[i].to, start + PANEL_LENGTH);
      if (from < to) add_weight(loads, (from + to) / 2, sidewalk.weight_per_length * (to - from));
    }
  }

  EXPECT(truss_solve(loads, forces));
  return forces[timber];
}

static void test_the_model_agrees_with_each_arrangement(void) {
  wagon_RatingList ratings = rate_with((Model){.bad_beam = NONE});
  for (int timber = 0; timber < TIMBER_COUNT; timber++) {
    EXPECT(ratings.data[timber].kind == wagon_Rating_rated);
    const wagon_Envelope *envelope = &ratings.data[timber].rated;
    EXPECT(is_close(replay(&envelope->tension, timber, 1), envelope->tension.force));
    EXPECT(is_close(replay(&envelope->compression, timber, 1), envelope->compression.force));
  }
  wagon_drop_RatingList(&ratings);
}

// Judges the engine and the sidewalk, where every timber but one is far stronger than it needs to be.
static wagon_JudgmentOrProblem judge_with(Model model, int weak_timber, wagon_Capacity capacity, double extra_force,
                                          double impact) {
  wagon_Capacity capacities[TIMBER_COUNT];
  double extra_forces[TIMBER_COUNT] = {0};
  for (int timber = 0; timber < TIMBER_COUNT; timber++) capacities[timber] = (wagon_Capacity){1e9, 1e9};
  capacities[weak_timber] = capacity;
  extra_forces[weak_timber] = extra_force;

  wagon_Bridge bridge = build(&model);
  wagon_JudgmentOrProblem judged = wagon_Bridge_judge(
    &bridge, (wagon_VehicleSlice){&engine, 1}, (wagon_PatchSlice){&sidewalk, 1},
    (wagon_CapacitySlice){capacities, TIMBER_COUNT}, (wagon_F64Slice){extra_forces, TIMBER_COUNT},
    (wagon_F64Slice){&impact, 1});
  wagon_drop_Bridge(&bridge);
  EXPECT(model.questions == BEAM_COUNT);
  return judged;
}

// The brace has 2,500 pounds of permanent compression, and the crowd can take 600 of that away.
static void test_a_butted_brace_by_hand(void) {
  Model model = {.bad_beam = NONE};
  wagon_Capacity butted = {.tension = 0, .compression = 45000};
  wagon_JudgmentOrProblem judged = judge_with(model, BRACE_L2_U3, butted, 0, 0.25);
  EXPECT(judged.kind == wagon_JudgmentOrProblem_ok && judged.ok.kind == wagon_Judgment_open);
  const wagon_Verdict *verdict = &judged.ok.open.data[0];
  double force = 1.25 * (12000.0 * 12 + 13000.0 * (186 + 240)) / SPAN / 2 / 0.6;
  EXPECT(!verdict->may_cross && verdict->governing.is_some && verdict->timbers.size == TIMBER_COUNT);
  EXPECT(verdict->governing.value.timber == BRACE_L2_U3 && verdict->governing.value.sense == wagon_Sense_tension);
  EXPECT(is_close(verdict->governing.value.factor, 1900 / force) && verdict->governing.value.posted_weight == 8782);
  wagon_drop_Judgment(&judged.ok);

  judged = judge_with(model, BRACE_L2_U3, butted, 2000, 0.25);
  EXPECT(judged.kind == wagon_JudgmentOrProblem_ok && judged.ok.kind == wagon_Judgment_closed_under_crowd);
  wagon_OverloadList overloads = judged.ok.closed_under_crowd;
  EXPECT(overloads.size == 1 && overloads.data[0].timber == BRACE_L2_U3 && is_close(overloads.data[0].force, 100));
  EXPECT(overloads.data[0].stretches.size == 1 && is_close(overloads.data[0].stretches.data[0].to, 288));
  wagon_drop_Judgment(&judged.ok);

  judged = judge_with(model, BRACE_L2_U3, butted, 3000, 0.25);
  EXPECT(judged.kind == wagon_JudgmentOrProblem_ok && judged.ok.kind == wagon_Judgment_closed_under_own_weight);
  overloads = judged.ok.closed_under_own_weight;
  EXPECT(overloads.size == 1 && overloads.data[0].sense == wagon_Sense_tension);
  EXPECT(is_close(overloads.data[0].force, 500) && overloads.data[0].stretches.size == 0);
  wagon_drop_Judgment(&judged.ok);

  judged = judge_with(model, BRACE_L2_U3, butted, INFINITY, 0.25);
  EXPECT(judged.kind == wagon_JudgmentOrProblem_failed && judged.failed.kind == wagon_Problem_bad_extra_force);
  EXPECT(judged.failed.bad_extra_force == BRACE_L2_U3);

  judged = judge_with((Model){.bad_beam = 4, .skipped_timber = 9}, BRACE_L2_U3, butted, 3000, 0.25);
  EXPECT(judged.kind == wagon_JudgmentOrProblem_ok && judged.ok.kind == wagon_Judgment_unanswered);
  EXPECT(judged.ok.unanswered.timber == 9 && judged.ok.unanswered.beam == 4);
}

static void test_the_model_reaches_capacity_at_the_factor(int timber) {
  wagon_Capacity capacity = {.tension = 30000, .compression = 35000};
  wagon_JudgmentOrProblem judged = judge_with((Model){.bad_beam = NONE}, timber, capacity, -700, 0.25);
  EXPECT(judged.kind == wagon_JudgmentOrProblem_ok && judged.ok.kind == wagon_Judgment_open);
  EXPECT(judged.ok.open.size == 1 && judged.ok.open.data[0].governing.is_some);

  const wagon_Governing *governing = &judged.ok.open.data[0].governing.value;
  double force = replay(&governing->extreme, timber, 1.25 * governing->factor) - 700;
  EXPECT(governing->timber == timber);
  EXPECT(is_close(force, governing->sense == wagon_Sense_tension ? capacity.tension : -capacity.compression));
  wagon_drop_Judgment(&judged.ok);
}

static void test_missing_answers(int beam) {
  wagon_RatingList skipped = rate_with((Model){.bad_beam = beam, .skipped_timber = 9});
  wagon_RatingList given_up = rate_with((Model){.bad_beam = beam, .skipped_timber = NONE});

  EXPECT(skipped.data[9].kind == wagon_Rating_unanswered && skipped.data[9].unanswered == beam);
  for (int timber = 0; timber < TIMBER_COUNT; timber++) {
    EXPECT(timber == 9 || skipped.data[timber].kind == wagon_Rating_rated);
    EXPECT(given_up.data[timber].kind == wagon_Rating_unanswered && given_up.data[timber].unanswered == beam);
  }
  wagon_drop_RatingList(&skipped);
  wagon_drop_RatingList(&given_up);
}

// Measures the same bridge in tenths of an inch from midspan, cuts the sidewalk into a patch for each
// panel, and sends four lighter vehicles across before the engine.
static void test_the_unit_and_origin_dont_matter(void) {
  enum { TENTHS = 10, VEHICLE_COUNT = 5, PATCH_COUNT = BEAM_COUNT - 1 };
  wagon_Beam beams[BEAM_COUNT];
  wagon_Patch patches[PATCH_COUNT];
  wagon_Axle scaled[VEHICLE_COUNT][3];
  wagon_Vehicle vehicles[VEHICLE_COUNT];
  for (int i = 0; i < BEAM_COUNT; i++) {
    beams[i] = (wagon_Beam){(i * PANEL_LENGTH - SPAN / 2) * TENTHS, PERMANENT_WEIGHT};
  }
  for (int i = 0; i < PATCH_COUNT; i++) {
    patches[i] = (wagon_Patch){beams[i].position, beams[i + 1].position, sidewalk.weight_per_length / TENTHS};
  }
  for (int v = 0; v < VEHICLE_COUNT; v++) {
    for (int i = 0; i < 3; i++) {
      scaled[v][i] = (wagon_Axle){axles[i].offset * TENTHS, axles[i].weight * (v + 1) / VEHICLE_COUNT};
    }
    vehicles[v] = (wagon_Vehicle){.axles = {.data = scaled[v], .size = 3}};
  }

  Model model = {.bad_beam = NONE};
  wagon_BridgeOrProblem bridge =
    wagon_Bridge_new((wagon_BeamSlice){beams, BEAM_COUNT}, TIMBER_COUNT, answer, &model);
  EXPECT(bridge.kind == wagon_BridgeOrProblem_ok);
  wagon_RatingListOrProblem ratings = wagon_Bridge_rate(
    &bridge.ok, (wagon_VehicleSlice){vehicles, VEHICLE_COUNT}, (wagon_PatchSlice){patches, PATCH_COUNT});
  EXPECT(ratings.kind == wagon_RatingListOrProblem_ok);

  wagon_RatingList in_inches = rate_with((Model){.bad_beam = NONE});
  for (int timber = 0; timber < TIMBER_COUNT; timber++) {
    const wagon_Rating *rating = &ratings.ok.data[timber];
    EXPECT(rating->kind == wagon_Rating_rated);
    EXPECT(is_close(rating->rated.tension.force, in_inches.data[timber].rated.tension.force));
    EXPECT(is_close(rating->rated.compression.force, in_inches.data[timber].rated.compression.force));
  }

  wagon_Placement placement = ratings.ok.data[BRACE_L2_U3].rated.tension.placement.value;
  EXPECT(placement.vehicle == VEHICLE_COUNT - 1);
  EXPECT(placement.axles.data[2].position == (240 - SPAN / 2) * TENTHS);
  wagon_drop_RatingList(&in_inches);
  wagon_drop_RatingList(&ratings.ok);
  wagon_drop_Bridge(&bridge.ok);
}

static void test_bad_input_is_refused(void) {
  Model model = {.bad_beam = NONE};
  wagon_BridgeOrProblem empty = wagon_Bridge_new((wagon_BeamSlice){NULL, 0}, 1, answer, &model);
  EXPECT(empty.kind == wagon_BridgeOrProblem_failed && empty.failed.kind == wagon_Problem_too_few_beams);

  wagon_Bridge bridge = build(&model);
  wagon_Vehicle unweighed = {.axles = {.data = (wagon_Axle[]){{0, 1}, {90, NAN}}, .size = 2}};
  wagon_RatingListOrProblem refused =
    wagon_Bridge_rate(&bridge, (wagon_VehicleSlice){&unweighed, 1}, (wagon_PatchSlice){NULL, 0});
  EXPECT(refused.kind == wagon_RatingListOrProblem_failed);
  EXPECT(refused.failed.kind == wagon_Problem_bad_axle_weight && refused.failed.bad_axle_weight.axle == 1);

  wagon_Capacity capacities[TIMBER_COUNT] = {0};
  double zeros[TIMBER_COUNT] = {0};
  wagon_AxleIndex stray = {.vehicle = 0, .axle = -1};
  wagon_JudgmentOrProblem judged = wagon_Bridge_judge_rigs(
    &bridge, (wagon_VehicleSlice){&engine, 1}, (wagon_PatchSlice){NULL, 0},
    (wagon_CapacitySlice){capacities, TIMBER_COUNT}, (wagon_F64Slice){zeros, TIMBER_COUNT},
    (wagon_F64Slice){zeros, 1}, (wagon_AxleIndexSlice){&stray, 1});
  EXPECT(judged.kind == wagon_JudgmentOrProblem_failed && judged.failed.kind == wagon_Problem_no_such_axle);
  wagon_drop_Bridge(&bridge);
}

// Far more than any covered bridge has.
enum { MANY_BEAMS = 200, MANY_TIMBERS = 1000, MANY_AXLES = 12 };

// Each timber hangs from one inner beam, and feels no other.
static bool answer_hangers(void *context, int64_t beam, wagon_MutableF64Slice forces) {
  (void)context;
  for (int timber = 0; timber < MANY_TIMBERS; timber++) {
    forces.data[timber] = beam == 1 + timber % (MANY_BEAMS - 2);
  }
  return true;
}

static void test_a_large_bridge(void) {
  wagon_Beam beams[MANY_BEAMS];
  wagon_Axle many_axles[MANY_AXLES];
  for (int i = 0; i < MANY_BEAMS; i++) beams[i] = (wagon_Beam){100 * i, 7};
  for (int i = 0; i < MANY_AXLES; i++) many_axles[i] = (wagon_Axle){50 * i, 10};
  wagon_Vehicle train = {.axles = {.data = many_axles, .size = MANY_AXLES}};
  wagon_Patch deck = {.from = 0, .to = 100 * MANY_BEAMS, .weight_per_length = 3};

  wagon_BridgeOrProblem bridge =
    wagon_Bridge_new((wagon_BeamSlice){beams, MANY_BEAMS}, MANY_TIMBERS, answer_hangers, NULL);
  EXPECT(bridge.kind == wagon_BridgeOrProblem_ok);
  wagon_RatingListOrProblem ratings =
    wagon_Bridge_rate(&bridge.ok, (wagon_VehicleSlice){&train, 1}, (wagon_PatchSlice){&deck, 1});
  EXPECT(ratings.kind == wagon_RatingListOrProblem_ok);

  for (int timber = 0; timber < MANY_TIMBERS; timber++) {
    const wagon_Rating *rating = &ratings.ok.data[timber];
    EXPECT(rating->kind == wagon_Rating_rated);
    EXPECT(rating->rated.tension.force == 7 + 20 + 300 && rating->rated.compression.force == 7);
  }
  wagon_drop_RatingList(&ratings.ok);

  wagon_Capacity capacities[MANY_TIMBERS];
  double extra_forces[MANY_TIMBERS] = {0}, impact = 0.5;
  for (int timber = 0; timber < MANY_TIMBERS; timber++) capacities[timber] = (wagon_Capacity){7 + 300 + 60, 0};
  extra_forces[MANY_TIMBERS - 1] = 15;
  wagon_JudgmentOrProblem judged = wagon_Bridge_judge(
    &bridge.ok, (wagon_VehicleSlice){&train, 1}, (wagon_PatchSlice){&deck, 1},
    (wagon_CapacitySlice){capacities, MANY_TIMBERS}, (wagon_F64Slice){extra_forces, MANY_TIMBERS},
    (wagon_F64Slice){&impact, 1});
  EXPECT(judged.kind == wagon_JudgmentOrProblem_ok && judged.ok.kind == wagon_Judgment_open);

  wagon_GoverningOrNone governing = judged.ok.open.data[0].governing;
  EXPECT(governing.is_some && governing.value.timber == MANY_TIMBERS - 1);
  EXPECT(governing.value.factor == 1.5 && governing.value.posted_weight == 180);
  wagon_drop_Judgment(&judged.ok);

  // The last timber's reserve is now 22.5, and the two fixed axles leave none of it for a load.
  wagon_AxleIndex fixed_axles[] = {{.vehicle = 0, .axle = 0}, {.vehicle = 0, .axle = 1}};
  extra_forces[MANY_TIMBERS - 1] = 37.5;
  judged = wagon_Bridge_judge_rigs(
    &bridge.ok, (wagon_VehicleSlice){&train, 1}, (wagon_PatchSlice){&deck, 1},
    (wagon_CapacitySlice){capacities, MANY_TIMBERS}, (wagon_F64Slice){extra_forces, MANY_TIMBERS},
    (wagon_F64Slice){&impact, 1}, (wagon_AxleIndexSlice){fixed_axles, 2});
  EXPECT(judged.kind == wagon_JudgmentOrProblem_ok && judged.ok.kind == wagon_Judgment_open);

  governing = judged.ok.open.data[0].governing;
  EXPECT(governing.is_some && governing.value.factor == 0.75 && governing.value.posted_weight == 20);
  wagon_drop_Judgment(&judged.ok);
  wagon_drop_Bridge(&bridge.ok);
}

int main(void) {
  test_a_brace_by_hand();
  test_the_model_agrees_with_each_arrangement();
  for (int beam = 0; beam < BEAM_COUNT; beam++) test_missing_answers(beam);
  test_the_unit_and_origin_dont_matter();
  test_bad_input_is_refused();
  test_a_butted_brace_by_hand();
  for (int timber = 0; timber < TIMBER_COUNT; timber++) test_the_model_reaches_capacity_at_the_factor(timber);
  test_a_large_bridge();
}
