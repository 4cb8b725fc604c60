// Compares three vehicles on a 60-foot covered bridge, shows each brace's worst loading, and says
// which of them may cross.
#include <stdio.h>
#include <stdlib.h>
#include <string.h>

#include "truss.h"
#include "wagon.h"

enum { VEHICLE_COUNT = 3 };

static const char *const vehicle_names[VEHICLE_COUNT] = {"hay wagon", "school bus", "fire engine"};

// Offsets are in inches behind the front axle, and weights are in pounds.
static wagon_Axle hay_wagon[] = {{.offset = 0, .weight = 2000},
                                 {.offset = 90, .weight = 5000},
                                 {.offset = 210, .weight = 4000},
                                 {.offset = 342, .weight = 4000}};
static wagon_Axle school_bus[] = {{.offset = 0, .weight = 9000}, {.offset = 276, .weight = 17000}};
static wagon_Axle fire_engine[] = {
  {.offset = 0, .weight = 12000}, {.offset = 174, .weight = 13000}, {.offset = 228, .weight = 13000}};

static const wagon_Vehicle vehicles[VEHICLE_COUNT] = {
  {.axles = {.data = hay_wagon, .size = 4}},
  {.axles = {.data = school_bus, .size = 2}},
  {.axles = {.data = fire_engine, .size = 3}},
};

// The hay wagon's first two axles are its tractor's, which weighs the same however much hay there is.
static const wagon_AxleIndex fixed_axles[] = {{.vehicle = 0, .axle = 0}, {.vehicle = 0, .axle = 1}};

static const double impacts[VEHICLE_COUNT] = {0.1, 0.25, 0.25};

// A sidewalk that's 3 feet wide, at 60 pounds per square foot.
static const wagon_Patch sidewalk = {.from = 0, .to = 720, .weight_per_length = 3 * 60 / 12.0};

static bool answer(void *context, int64_t beam, wagon_MutableF64Slice forces) {
  (void)context;
  double loads[BEAM_COUNT] = {0};
  loads[beam] = 1;
  return truss_solve(loads, forces.data);
}

static wagon_RatingList rate(const wagon_Bridge *bridge, wagon_VehicleSlice crossing,
                             wagon_PatchSlice patches) {
  wagon_RatingListOrProblem ratings = wagon_Bridge_rate(bridge, crossing, patches);
  if (ratings.kind != wagon_RatingListOrProblem_ok) {
    fprintf(stderr, "The loads were refused, with problem %d.\n", ratings.failed.kind);
    exit(1);
  }
  return ratings.ok;
}

static void print_comparison(const wagon_Bridge *bridge) {
  printf("Highest and lowest forces in pounds, with no crowd. Tension is positive.\n\n%11s", "");
  wagon_RatingList columns[VEHICLE_COUNT];
  for (int i = 0; i < VEHICLE_COUNT; i++) {
    columns[i] = rate(bridge, (wagon_VehicleSlice){&vehicles[i], 1}, (wagon_PatchSlice){NULL, 0});
    printf("%19s", vehicle_names[i]);
  }

  for (int timber = 0; timber < TIMBER_COUNT; timber++) {
    printf("\n%-11s", truss_timber_name(timber));
    for (int i = 0; i < VEHICLE_COUNT; i++) {
      const wagon_Rating *rating = &columns[i].data[timber];
      if (rating->kind == wagon_Rating_rated) {
        printf("%+11.0f%+8.0f", rating->rated.tension.force, rating->rated.compression.force);
      } else {
        printf("%19s", "not rated");
      }
    }
  }

  printf("\n");
  for (int i = 0; i < VEHICLE_COUNT; i++) wagon_drop_RatingList(&columns[i]);
}

// Ends a line with where the crowd stands.
static void print_stretches(wagon_StretchList stretches) {
  for (size_t i = 0; i < stretches.size; i++) {
    printf(", crowd %.0f to %.0f", stretches.data[i].from, stretches.data[i].to);
  }
  printf("\n");
}

static void print_extreme(const wagon_Extreme *extreme) {
  printf("  %+7.0f  permanent weight", extreme->force);
  if (extreme->placement.is_some) {
    const wagon_Placement *placement = &extreme->placement.value;
    printf(", %s heading %s on", vehicle_names[placement->vehicle],
           placement->heading == wagon_Heading_forward ? "to L6" : "to L0");
    for (size_t i = 0; i < placement->axles.size; i++) {
      wagon_Spot spot = placement->axles.data[i];
      printf(spot.is_on_bridge ? " %lld" : " (%lld)", (long long)spot.position);
    }
  }
  print_stretches(extreme->stretches);
}

static bool is_a(const char *kind, int timber) { return strstr(truss_timber_name(timber), kind); }

static void print_braces(const wagon_Bridge *bridge) {
  printf("\nThe braces, with any vehicle and a crowd. Positions are in inches from L0, and axles in\n"
         "parentheses are off the bridge.\n\n");
  wagon_RatingList ratings =
    rate(bridge, (wagon_VehicleSlice){vehicles, VEHICLE_COUNT}, (wagon_PatchSlice){&sidewalk, 1});

  for (int timber = 0; timber < TIMBER_COUNT; timber++) {
    if (!is_a("brace", timber)) continue;
    printf("%s\n", truss_timber_name(timber));

    const wagon_Rating *rating = &ratings.data[timber];
    if (rating->kind == wagon_Rating_rated) {
      print_extreme(&rating->rated.tension);
      print_extreme(&rating->rated.compression);
    } else {
      printf("  not rated\n");
    }
  }
  wagon_drop_RatingList(&ratings);
}

static wagon_Capacity capacity_of(int timber) {
  // A brace is only butted against its joints, so it can't be pulled.
  if (is_a("brace", timber)) return (wagon_Capacity){.tension = 0, .compression = 45000};
  if (is_a("post", timber)) return (wagon_Capacity){.tension = 24000, .compression = 20000};
  return (wagon_Capacity){.tension = 55000, .compression = 60000};
}

// Each inner beam's weight includes 2,000 pounds of roof. That really rests on top of the two trusses'
// posts, so they don't have to lift it.
static double extra_force_of(int timber) { return is_a("post", timber) ? -2000 / 2 : 0; }

static const char *name_of(wagon_Sense sense) {
  return sense == wagon_Sense_tension ? "tension" : "compression";
}

static void print_overloads(const char *cause, wagon_OverloadList overloads) {
  printf("Closed under %s.\n", cause);
  for (size_t i = 0; i < overloads.size; i++) {
    const wagon_Overload *overload = &overloads.data[i];
    printf("  %+7.0f  %s in %s", overload->force, truss_timber_name(overload->timber), name_of(overload->sense));
    print_stretches(overload->stretches);
  }
}

static void print_verdict(const char *vehicle, const wagon_Verdict *verdict) {
  printf("The %s %s cross. ", vehicle, verdict->may_cross ? "may" : "may not");
  if (!verdict->governing.is_some) {
    printf("Nothing limits it.\n");
    return;
  }

  const wagon_Governing *governing = &verdict->governing.value;
  printf("Its factor is %.3f, so post %.0f pounds.\n", governing->factor, governing->posted_weight);
  if (governing->least_weight.is_some) {
    printf("  It needs its load, so its least weight is %.0f pounds.\n", governing->least_weight.value);
  }
  printf("  %s governs, in %s:\n", truss_timber_name(governing->timber), name_of(governing->sense));
  print_extreme(&governing->extreme);

  for (int timber = 0; timber < TIMBER_COUNT; timber++) {
    wagon_LimitOrNone limit = verdict->timbers.data[timber];
    if (!limit.is_some || limit.value.factor >= 1) continue;
    printf("  %s is too weak in %s, with a factor of %.3f\n", truss_timber_name(timber),
           name_of(limit.value.sense), limit.value.factor);
  }
}

static void print_judgment(const wagon_Bridge *bridge) {
  wagon_Capacity capacities[TIMBER_COUNT];
  double extra_forces[TIMBER_COUNT];
  for (int timber = 0; timber < TIMBER_COUNT; timber++) {
    capacities[timber] = capacity_of(timber);
    extra_forces[timber] = extra_force_of(timber);
  }

  wagon_JudgmentOrProblem judged = wagon_Bridge_judge_rigs(
    bridge, (wagon_VehicleSlice){vehicles, VEHICLE_COUNT}, (wagon_PatchSlice){&sidewalk, 1},
    (wagon_CapacitySlice){capacities, TIMBER_COUNT}, (wagon_F64Slice){extra_forces, TIMBER_COUNT},
    (wagon_F64Slice){impacts, VEHICLE_COUNT}, (wagon_AxleIndexSlice){fixed_axles, 2});
  if (judged.kind != wagon_JudgmentOrProblem_ok) {
    fprintf(stderr, "The call for verdicts was refused, with problem %d.\n", judged.failed.kind);
    exit(1);
  }

  printf("\nVerdicts, with impact and a crowd.\n\n");
  wagon_Judgment *judgment = &judged.ok;
  switch (judgment->kind) {
  case wagon_Judgment_unanswered:
    printf("No verdict, since %s has no answer at beam %lld.\n",
           truss_timber_name(judgment->unanswered.timber), (long long)judgment->unanswered.beam);
    break;
  case wagon_Judgment_overflow:
    printf("No verdict, since a force in %s overflows.\n", truss_timber_name(judgment->overflow));
    break;
  case wagon_Judgment_closed_under_own_weight:
    print_overloads("its own weight", judgment->closed_under_own_weight);
    break;
  case wagon_Judgment_closed_under_crowd:
    print_overloads("the crowd", judgment->closed_under_crowd);
    break;
  case wagon_Judgment_open:
    for (int i = 0; i < VEHICLE_COUNT; i++) print_verdict(vehicle_names[i], &judgment->open.data[i]);
    break;
  }
  wagon_drop_Judgment(judgment);
}

int main(void) {
  wagon_Beam beams[BEAM_COUNT];
  for (int i = 0; i < BEAM_COUNT; i++) {
    bool is_end = i == 0 || i == BEAM_COUNT - 1;
    beams[i] = (wagon_Beam){.position = i * PANEL_LENGTH, .permanent_weight = is_end ? 3000 : 6000};
  }

  wagon_BridgeOrProblem bridge =
    wagon_Bridge_new((wagon_BeamSlice){beams, BEAM_COUNT}, TIMBER_COUNT, answer, NULL);
  if (bridge.kind != wagon_BridgeOrProblem_ok) {
    fprintf(stderr, "The bridge was refused, with problem %d.\n", bridge.failed.kind);
    return 1;
  }

  print_comparison(&bridge.ok);
  print_braces(&bridge.ok);
  print_judgment(&bridge.ok);
  wagon_drop_Bridge(&bridge.ok);
}
