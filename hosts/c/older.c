// Calls the library as programs did before an axle could be marked as fixed. They have to go on
// working unchanged, so never edit this file to suit a new header.
#include <stdio.h>
#include <stdlib.h>
#include <string.h>

#include "wagon.h"

// A field that's added to anything that a caller fills in stops this file from compiling.
#pragma GCC diagnostic error "-Wmissing-field-initializers"
#pragma GCC diagnostic ignored "-Wmissing-braces"

#define EXPECT(condition) expect(condition, #condition, __LINE__)

static int failures;

static void expect(bool is_true, const char *what, int line) {
  if (is_true) return;
  printf("older.c:%d: FAILED: %s\n", line, what);
  failures++;
}

enum { POST, BRACE };

static bool answer(void *context, int64_t beam, wagon_MutableF64Slice forces) {
  (void)context;
  forces.data[POST] = beam == 1 ? 1 : 0;
  forces.data[BRACE] = beam == 1 ? -2 : 0;
  return true;
}

// The cart has 2,000 at offset 0 and 5,000 at offset 90, and is twice too heavy for the brace.
static bool is_cart_judged_rightly(const wagon_Vehicle *cart) {
  wagon_Beam beams[] = {{0, 500}, {120, 1000}, {240, 500}};
  wagon_Capacity capacities[] = {{12000, 0}, {0, 7500}};
  double extra_forces[] = {0, 0}, impact = 0;
  wagon_BridgeOrProblem bridge = wagon_Bridge_new((wagon_BeamSlice){beams, 3}, 2, answer, NULL);
  wagon_RatingListOrProblem ratings =
    wagon_Bridge_rate(&bridge.ok, (wagon_VehicleSlice){cart, 1}, (wagon_PatchSlice){NULL, 0});
  wagon_JudgmentOrProblem judged = wagon_Bridge_judge(
    &bridge.ok, (wagon_VehicleSlice){cart, 1}, (wagon_PatchSlice){NULL, 0},
    (wagon_CapacitySlice){capacities, 2}, (wagon_F64Slice){extra_forces, 2}, (wagon_F64Slice){&impact, 1});
  wagon_drop_Bridge(&bridge.ok);
  if (ratings.kind != wagon_RatingListOrProblem_ok || judged.kind != wagon_JudgmentOrProblem_ok) return false;
  if (judged.ok.kind != wagon_Judgment_open) return false;

  const wagon_Verdict *verdict = &judged.ok.open.data[0];
  bool is_right = ratings.ok.data[BRACE].rated.compression.force == -13000 && !verdict->may_cross &&
                  verdict->governing.is_some && verdict->governing.value.factor == 0.5 &&
                  verdict->governing.value.posted_weight == 3500;
  wagon_drop_RatingList(&ratings.ok);
  wagon_drop_Judgment(&judged.ok);
  return is_right;
}

static void test_axles_in_a_flat_run(void) {
  wagon_Axle axles[] = {0, 2000, 90, 5000};
  wagon_Vehicle cart = {.axles = {.data = axles, .size = 2}};
  EXPECT(is_cart_judged_rightly(&cart));
}

static void test_a_cart_in_used_memory(int byte) {
  wagon_Axle axles[2];
  memset(axles, byte, sizeof axles);
  axles[0].offset = 0;
  axles[0].weight = 2000;
  axles[1].offset = 90;
  axles[1].weight = 5000;

  wagon_Vehicle cart = {.axles = {.data = axles, .size = 2}};
  EXPECT(is_cart_judged_rightly(&cart));

  memset(&cart, byte, sizeof cart);
  cart.axles.data = axles;
  cart.axles.size = 2;
  EXPECT(is_cart_judged_rightly(&cart));
}

// One or more of each struct that a caller fills in.
typedef struct {
  wagon_Beam beams[3];
  wagon_Axle axles[3];
  wagon_Vehicle vehicles[2];
  wagon_Patch patches[2];
  wagon_Capacity capacities[2];
} Inputs;

// The crowd leaves the brace 5,500 for the cart, and for a lone axle of 1,000.
static bool are_judged_rightly(const Inputs *in) {
  double extra_forces[] = {0, 0}, impacts[] = {0, 0};
  wagon_BridgeOrProblem bridge = wagon_Bridge_new((wagon_BeamSlice){in->beams, 3}, 2, answer, NULL);
  if (bridge.kind != wagon_BridgeOrProblem_ok) return false;

  wagon_JudgmentOrProblem judged = wagon_Bridge_judge(
    &bridge.ok, (wagon_VehicleSlice){in->vehicles, 2}, (wagon_PatchSlice){in->patches, 2},
    (wagon_CapacitySlice){in->capacities, 2}, (wagon_F64Slice){extra_forces, 2}, (wagon_F64Slice){impacts, 2});
  wagon_drop_Bridge(&bridge.ok);
  if (judged.kind != wagon_JudgmentOrProblem_ok || judged.ok.kind != wagon_Judgment_open) return false;

  const wagon_Verdict *cart = &judged.ok.open.data[0], *lone = &judged.ok.open.data[1];
  bool is_right = !cart->may_cross && cart->governing.is_some && cart->governing.value.posted_weight == 3500 &&
                  lone->may_cross && lone->governing.is_some && lone->governing.value.posted_weight == 2750;
  wagon_drop_Judgment(&judged.ok);
  return is_right;
}

static void test_every_input_in_a_flat_run(void) {
  Inputs in = {.beams = {0, 500, 120, 1000, 240, 500},
               .axles = {0, 2000, 90, 5000, 0, 1000},
               .vehicles = {&in.axles[0], 2, 0, &in.axles[2], 1, 0},
               .patches = {0, 120, 10, 120, 240, 5},
               .capacities = {12000, 0, 0, 9300}};
  EXPECT(are_judged_rightly(&in));
}

static void test_every_input_in_used_memory(int byte) {
  Inputs in;
  memset(&in, byte, sizeof in);
  for (int i = 0; i < 3; i++) {
    in.beams[i].position = 120 * i;
    in.beams[i].permanent_weight = (double[]){500, 1000, 500}[i];
    in.axles[i].offset = (int[]){0, 90, 0}[i];
    in.axles[i].weight = (double[]){2000, 5000, 1000}[i];
  }
  for (int i = 0; i < 2; i++) {
    in.vehicles[i].axles.data = &in.axles[2 * i];
    in.vehicles[i].axles.size = 2 - i;
    in.patches[i].from = 120 * i;
    in.patches[i].to = 120 * i + 120;
    in.patches[i].weight_per_length = (double[]){10, 5}[i];
    in.capacities[i].tension = (double[]){12000, 0}[i];
    in.capacities[i].compression = (double[]){0, 9300}[i];
  }
  EXPECT(are_judged_rightly(&in));
}

int main(void) {
  test_axles_in_a_flat_run();
  test_a_cart_in_used_memory(1);
  test_a_cart_in_used_memory(255);
  test_every_input_in_a_flat_run();
  for (int byte = 0; byte < 256; byte++) test_every_input_in_used_memory(byte);
  return failures > 0;
}
