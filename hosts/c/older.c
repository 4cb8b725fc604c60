// Calls the library as programs did before an axle could be marked as fixed. They have to go on
// working unchanged, so never edit this file to suit a new header.
#include <stdio.h>
#include <stdlib.h>
#include <string.h>

#include "wagon.h"

#pragma GCC diagnostic ignored "-Wmissing-braces"

#define EXPECT(condition) expect(condition, #condition, __LINE__)

static int failures;

static void expect(bool is_true, const char *what, int line) {
  if (is_true) return;
  printf("older.c:%d: FAILED: %s\n", line, what);
  failures++;
}

enum { POST, BRACE };

static bool answer(void *context, int64_t beam, wagon_MutableF64Slice forces) {
  (void)context;
  forces.data[POST] = beam == 1 ? 1 : 0;
  forces.data[BRACE] = beam == 1 ? -2 : 0;
  return true;
}

// The cart has 2,000 at offset 0 and 5,000 at offset 90, and is twice too heavy for the brace.
static bool is_cart_judged_rightly(const wagon_Vehicle *cart) {
  wagon_Beam beams[] = {{0, 500}, {120, 1000}, {240, 500}};
  wagon_Capacity capacities[] = {{12000, 0}, {0, 7500}};
  double extra_forces[] = {0, 0}, impact = 0;
  wagon_BridgeOrProblem bridge = wagon_Bridge_new((wagon_BeamSlice){beams, 3}, 2, answer, NULL);
  wagon_RatingListOrProblem ratings =
    wagon_Bridge_rate(&bridge.ok, (wagon_VehicleSlice){cart, 1}, (wagon_PatchSlice){NULL, 0});
  wagon_JudgmentOrProblem judged = wagon_Bridge_judge(
    &bridge.ok, (wagon_VehicleSlice){cart, 1}, (wagon_PatchSlice){NULL, 0},
    (wagon_CapacitySlice){capacities, 2}, (wagon_F64Slice){extra_forces, 2}, (wagon_F64Slice){&impact, 1});
  wagon_drop_Bridge(&bridge.ok);
  if (ratings.kind != wagon_RatingListOrProblem_ok || judged.kind != wagon_JudgmentOrProblem_ok) return false;
  if (judged.ok.kind != wagon_Judgment_open) return false;

  const wagon_Verdict *verdict = &judged.ok.open.data[0];
  bool is_right = ratings.ok.data[BRACE].rated.compression.force == -13000 && !verdict->may_cross &&
                  verdict->governing.is_some && verdict->governing.value.factor == 0.5 &&
                  verdict->governing.value.posted_weight == 3500;
  wagon_drop_RatingList(&ratings.ok);
  wagon_drop_Judgment(&judged.ok);
  return is_right;
}

static void test_axles_in_a_flat_run(void) {
  wagon_Axle axles[] = {0, 2000, 90, 5000};
  wagon_Vehicle cart = {.axles = {.data = axles, .size = 2}};
  EXPECT(is_cart_judged_rightly(&cart));
}

static void test_a_cart_in_used_memory(int byte) {
  wagon_Axle axles[2];
  memset(axles, byte, sizeof axles);
  axles[0].offset = 0;
  axles[0].weight = 2000;
  axles[1].offset = 90;
  axles[1].weight = 5000;

  wagon_Vehicle cart = {.axles = {.data = axles, .size = 2}};
  EXPECT(is_cart_judged_rightly(&cart));

  memset(&cart, byte, sizeof cart);
  cart.axles.data = axles;
  cart.axles.size = 2;
  EXPECT(is_cart_judged_rightly(&cart));
}

int main(void) {
  test_axles_in_a_flat_run();
  test_a_cart_in_used_memory(1);
  test_a_cart_in_used_memory(255);
  return failures > 0;
}
