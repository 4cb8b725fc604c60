# wagon
wagon tells a bridge's engineer which vehicles may cross, and what weight to post for each. It also
finds where a row of axles strains each timber most. It's a library that you call from C.

You keep your own linear structural model. The library asks it one question for each floor beam:
what force does a unit load here put in each timber? It draws straight influence lines through the
answers, slides each vehicle across in both directions, and adds permanent weight and any crowd.
Then it sets the worst forces against the timbers' capacities.

## Judge a bridge
This program judges a cart on a bridge with one timber. It judges the cart again with the weight on
its front axle fixed, and then asks for the timber's greatest tension. Save it as example.c.

```c
#include <stdio.h>
#include "wagon.h"

// Your model goes here. This one has a single kingpost, which carries the middle beam.
static bool model(void *context, int64_t beam, wagon_MutableF64Slice forces) {
  (void)context;
  forces.data[0] = beam == 1 ? 1.0 : 0.0;
  return true;
}

// Prints the first vehicle's verdict, and frees the judgment.
static void report(const char *name, wagon_JudgmentOrProblem judged) {
  if (judged.kind != wagon_JudgmentOrProblem_ok) {
    puts("The call was refused.");
    return;
  }

  if (judged.ok.kind == wagon_Judgment_open) {
    const wagon_Verdict *verdict = &judged.ok.open.data[0];
    printf("%s %s.\n", name, verdict->may_cross ? "may cross" : "may not cross");
    if (verdict->governing.is_some) {
      const wagon_Governing *limit = &verdict->governing.value;
      printf("  Its factor is %.5f, so post %.0f pounds.\n", limit->factor, limit->posted_weight);
      if (limit->least_weight.is_some) {
        printf("  It must weigh at least %.0f pounds.\n", limit->least_weight.value);
      }
    }
  } else {
    puts("The bridge is closed, or there's no verdict.");
  }
  wagon_drop_Judgment(&judged.ok);
}

int main(void) {
  // Lengths are in inches, and weights are in pounds.
  wagon_Beam beams[] = {{.position = 0, .permanent_weight = 500},
                        {.position = 120, .permanent_weight = 1000},
                        {.position = 240, .permanent_weight = 500}};
  wagon_BridgeOrProblem bridge = wagon_Bridge_new((wagon_BeamSlice){beams, 3}, 1, model, NULL);
  if (bridge.kind != wagon_BridgeOrProblem_ok) return 1;

  wagon_Axle axles[] = {{.offset = 0, .weight = 2000}, {.offset = 90, .weight = 5000}};
  wagon_Vehicle cart = {.axles = {.data = axles, .size = 2}};
  wagon_Patch sidewalk = {.from = 0, .to = 240, .weight_per_length = 10};
  wagon_Capacity post = {.tension = 12000, .compression = 1};
  double extra_force = 0, impact = 0.25;

  wagon_VehicleSlice vehicles = {&cart, 1};
  wagon_PatchSlice patches = {&sidewalk, 1};
  wagon_CapacitySlice capacities = {&post, 1};
  wagon_F64Slice extra_forces = {&extra_force, 1}, impacts = {&impact, 1};
  report("The cart",
         wagon_Bridge_judge(&bridge.ok, vehicles, patches, capacities, extra_forces, impacts));

  wagon_AxleIndex front = {.vehicle = 0, .axle = 0};
  report("With its front axle fixed, it",
         wagon_Bridge_judge_rigs(&bridge.ok, vehicles, patches, capacities, extra_forces, impacts,
                                 (wagon_AxleIndexSlice){&front, 1}));

  wagon_RatingListOrProblem ratings = wagon_Bridge_rate(&bridge.ok, vehicles, patches);
  wagon_drop_Bridge(&bridge.ok);
  if (ratings.kind != wagon_RatingListOrProblem_ok) return 1;

  if (ratings.ok.data[0].kind == wagon_Rating_rated) {
    const wagon_Extreme *worst = &ratings.ok.data[0].rated.tension;
    printf("Without impact, the post's greatest tension is %.0f pounds.\n", worst->force);
    if (worst->placement.is_some) {
      long long position = worst->placement.value.axles.data[0].position;
      printf("  The front axle is then at %lld inches.\n", position);
    }
  }
  wagon_drop_RatingList(&ratings.ok);
}
```

Build the library, and then compile and run the program.

```sh
stet release wagon.stet --lib c -o out
cc -O2 -Werror -iquote out example.c out/wagon_rt.c out/libwagon.a -pthread -o out/example
out/example
```

It prints this.

```text
The cart may cross.
  Its factor is 1.42545, so post 9978 pounds.
With its front axle fixed, it may cross.
  Its factor is 1.42545, so post 9127 pounds.
Without impact, the post's greatest tension is 7700 pounds.
  The front axle is then at 210 inches.
```

out/wagon.h documents every type. For a fuller caller, see hosts/c/compare.c, which compares a hay
wagon, a school bus and a fire engine on a 60-foot truss.

```sh
cc -O2 -Werror -iquote out hosts/c/compare.c hosts/c/truss.c out/wagon_rt.c out/libwagon.a -pthread -lm -o out/compare
out/compare
```

## Describe your own bridge
- **Use a small unit of weight, such as pounds.** Posted weights are rounded down to whole numbers,
  so a rig that's weighed in tons can be posted at 0. Forces come back in the same unit.
- **Lengths are whole numbers** of any one unit, such as inches or millimeters, which keeps spacings
  exact. Choose one that needs no fractions, since C turns 14.5 into 14, and gcc only warns of that
  with `-Wconversion`. An axle's `offset` is measured from the vehicle's front.
- **Tension is positive** in every force. A negative `tension.force` means that the timber never
  leaves compression.
- **List the abutments as beams too,** since the deck runs from the first beam to the last. The
  library can't tell that one was left out, and its ratings and verdicts are then too mild.
- **Permanent weight acts at the beams.** If the roof's real place matters, as it does to a post,
  leave it out of the beams' weights, and give `judge` your model's force for it as each timber's
  extra force. `rate` takes no extra force, so add that to both of its extremes yourself.
- **An answer is missing** if your model leaves its slot alone, writes a NaN or an infinity, or
  returns false for that beam. The timber is then `unanswered`, and has no forces.
- **A patch is where a crowd may stand.** Its weight is for each unit of length. The crowd fills the
  parts that make a force worse.
- **Vehicles cross one at a time.** `judge` gives each its own verdict. `rate` gives each timber's
  greatest tension and compression, and names the vehicle that's worst for it, so rate each vehicle
  in a call of its own to compare them. Neither call asks your model again.
- **Give a small capacity, such as 1 pound, instead of 0 where a timber carries next to nothing.**
  Your model's noise counts like any force. Against a capacity of 0, an answer of 1e-17 that should
  be 0 can close the bridge or give a factor of 0.

## Read a verdict
Besides vehicles and patches, `judge` takes three lists.
- Each timber has a **capacity** in tension and one in compression. Both are sizes, and may be 0. A
  force that's exactly at capacity is allowed.
- Each timber has an **extra force**, which adds to its permanent force.
- Each vehicle has an **impact** allowance. An impact of 0.25 makes that vehicle's force a quarter
  greater. It never applies to permanent force or the crowd.

You get the first of these judgments that applies.

| Kind | What it tells you |
|-|-|
| `unanswered` | There's no verdict. It names the first timber that lacks an answer, and the beam. |
| `overflow` | There's no verdict. It names the first timber with a force too large for a double. |
| `closed_under_own_weight` | It lists each timber that permanent force overloads, with the sense and the force. |
| `closed_under_crowd` | It lists each that permanent force and the worst crowd overload, and where the crowd stands. |
| `open` | It has a verdict for each vehicle, crossing alone. |

A timber's **reserve** in tension or in compression is how much more it can take that way, after
permanent force and the worst crowd. Its **factor** is that reserve divided by the vehicle's worst
force that way, with impact. A vehicle may cross if its least factor is at least 1. Its verdict names
the timber that governs, and says where the axles and the crowd stand. It also has each timber's own
factor, so you can see what to repair next. A vehicle that nothing limits may cross, and has no
`governing`.

The **posted weight** is the factor times the vehicle's total axle weight, rounded down, unless an
axle is fixed. It's for a vehicle with those spacings and that share of its weight on each axle, so a
shorter one may need less.

### Fixed axles
A tractor or a team of horses weighs the same however much hay is on the wagon. A vehicle with such
axles is a **rig**. To judge one, call `judge_rigs` in place of `judge`, as the example does. It takes
one more list, which names each fixed axle by its vehicle's index and its own.

The posted weight is then the fixed axles' weight, plus the factor times the other axles' weight,
rounded down. The example's cart gets 2,000 plus 1.42545 times 5,000, which is 9,127 instead of 9,978.
The farmer loads the other axles up to that, in the shares that they have now. The factor, whether it
may cross and the arrangement are still those of the whole vehicle as you gave it.

- **If that weight would overload a timber, you get the greatest lower one that doesn't.** That can
  happen because the factor is for scaling every axle. Below 1, a fixed axle keeps weight that the
  factor takes off. Above 1, a fixed axle that relieves a timber doesn't grow with the load.
- **A posted weight of 0 means that there's no such weight,** as when the tractor alone is too heavy.
- **Post the least weight too, if there is one.** A load can relieve a timber that the fixed axles
  strain, so a lighter rig isn't always safer. If a rig is posted above 0 but would overload a timber
  when empty, its `governing` has a `least_weight`, which is the least whole weight that's safe.
  Rounding may leave it 1 higher, but never above the posted weight. The hay wagon in compare.c may
  weigh from 7,026 to 15,576 pounds. A rig with no least weight is safe from empty up to its posted
  weight.
- **An axle has just an offset and a weight,** so a caller that marks none needs no change, however it
  fills them in. One that sets `is_fixed` doesn't compile, and has to move its marks to the list. Keep
  `-Werror`, since gcc otherwise only warns of a mark like `{0, 2000, true}`, and drops it.

### The allowance for rounding
**A force that exceeds a capacity by no more than the timber's allowance counts as exactly at
capacity.** No greater overload is forgiven. The allowance is for the library's own rounding, and not
for your model's noise.

It's 1e-11 times the sum of two forces in that timber, each the largest in either sense. One is from
permanent force and the crowd, and the other is from the vehicle being judged, with impact. For 20,000
pounds, that's 0.0000002 of a pound. It's never more than 3e-11 of the largest force that they put in
the timber together, and the capacity plays no part.

- Closing the bridge counts no vehicle.
- A vehicle that's forgiven gets a factor of exactly 1 from that timber, so it still may cross just
  when its factor is at least 1. If the reserve is within the allowance, and the vehicle's force that
  way is within its own part of it, then both count as 0 and set no limit.
- A vehicle that's scaled to its posted weight gets the allowance for a vehicle that heavy. A rig's
  posted and least weights use the allowance for the rig as you gave it, scaled down by its factor if
  it may not cross.

## What's proved
The compiler proves these promises for every input, within the limits in the next section. A **tried
position** is one with an axle on a floor beam, or a hair off either end, in either direction. To
**overload** a timber is to exceed its capacity by more than the allowance.

1. **Nothing is cleared on a missing answer.** While one is missing, that timber has no rating, and no
   vehicle has a verdict.
2. **The bridge is closed exactly when it has to be,** unless you get `unanswered` or `overflow`. That's
   when permanent force, or else that and the worst crowd, overloads a timber. Just those timbers are
   listed, each with its sense and force, and with where the crowd stands if that's the cause.
3. **A vehicle that may cross overloads no timber in any tried position,** with its impact and the
   worst crowd. It may cross exactly when its least factor is at least 1, or nothing limits it.
4. **A vehicle's factor is neither too high nor needlessly low.** No tried position gives a timber a
   lower factor than its own, and the vehicle's is the least of those. It's just what the reported axles
   and the worst crowd give the governing timber, unless the allowance raises it to 0 or to 1.
5. **A posted weight follows from the factor.** With no fixed axle, it's the factor times the vehicle's
   weight, rounded down. A rig gets no more than the sum in "Fixed axles". It gets just that, and no
   least weight, if it overloads nothing either at that sum or empty.
6. **A rig that's posted above 0 is safe from its least weight, or from empty, up to its posted
   weight,** in every tried position. No timber is then overloaded, or else none is strained more than
   by the rig as you gave it, if that may cross.
7. **A rating is the worst, and its arrangement causes it.** No tried position gives a vehicle a force
   beyond the two reported. The reported axles keep their spacing exactly, and those off the bridge add
   nothing. Every beam's permanent weight is counted, and no vehicle or crowd makes a force milder.

What they say of a judgment holds for `judge` and `judge_rigs` alike. These smaller points are proved
too.
- Each call accepts all the input that NOTES.md allows, and no other. No call panics, though running
  out of memory still ends the program.
- Your model is asked about each beam once, in order, with every slot missing, and is never asked about
  a bridge that's refused. What it wrote is what's kept, unless it returned false.
- `unanswered` is only given where an answer is missing. It names the timber's first such beam, and in
  a judgment, the first such timber.
- An influence line is exactly your answer on a beam, and follows the lever rule between two beams.
- A crowd loads just the pieces of its patches that make a force worse, and is reported on just those.
  In a rating, each stretch stays inside its patch and on the bridge, and overlaps no other of that
  patch.
- A rating's force is finite, and is the sum of its permanent, vehicle and crowd parts. Its axles are
  never a hair off both ends at once.
- Just the axles that you name are fixed. A posted weight is finite. Only a rig has a least weight, and
  that's never above its posted weight.

### Where the proofs stop
| Subject | The limit |
|-|-|
| All sums | The proofs are about doubles, so a sum is the rounded one that the library works out. |
| Positions | They cover the tried positions, and none in between. |
| The worst crowd | They take the areas of a triangle and a trapezoid as given. |
| Overflow | A timber with all its answers is sure to get no `overflow` if no answer, weight or extra force is over 1e100 in size, and no impact is over 1e50. The proofs about factors and posted weights leave out a reserve, a force or a weight that overflows. |
| Crossing | That a factor of at least 1 means no overload, and the reverse, is proved for reserves and allowances up to 1e15, and for forces from 1e-30 to 1e15. |
| Scaling | A force times a factor that wasn't raised just uses up the reserve, and a smaller multiple stays within it. That's give or take 1e-14 of the reserve and 1e-30, for the same sizes as above. |
| A rig's weights | The proofs scale the load's force, and not each axle. The safe range begins at a weight that rounds up to the least one, and ends at one that rounds down to the posted one. With a least weight, the factor in the sum may be greater by 1e-11 of itself. |
| Influence lines | A line is within 1e-10 of straight between two beams, for answers up to 1,000 in size. |
| A crowd's edge | Where a line crosses zero, the edge is within 1e-4 of a unit of its true place. That's if the line is between 1e-12 and 1,000 in size at the beam or patch end on each side. |

## What's only tested
These matter most to a bridge's safety.
- No position of a vehicle between the tried ones is worse, apart from rounding.
- The crowd's pieces add up to the area under the line, so no other crowd is worse.
- A vehicle whose axles are scaled to its posted weight overloads nothing. Nor does a rig whose axles
  are loaded to a weight between its least and posted ones.
- Values pass rightly to and from C, including the one line that calls your model.

These keep an answer from being too strict.
- A rig that overloads a timber when empty, or at the sum in "Fixed axles", is posted no lower than it
  needs. The proofs would let such a rig get 0, and the hay wagon in compare.c is one.
- A least weight is no higher than it needs to be, and only a rig that needs one has one.
- A timber that doesn't govern has a factor no lower than it needs, in the right sense.
- The allowance is enough to let through a force that's exactly at capacity on paper. It can fall short
  if the terms of a force cancel to about 1e-5 of their size, and the timber carries nothing larger.

The rest are details.
- Marking an axle changes nothing but that vehicle's posted and least weights, and a caller that marks
  none needs no change.
- Moving the origin changes no force, and a vehicle is left out of a rating if it makes nothing worse.
- Only tests check the forces in a governing `extreme`, the order of overloads, which fault a refusal
  names, and which arrangement or sense is reported in a tie.
- The same goes for numbers too large for the proofs. A timber only gets `overflow` if working out a
  force overflows, `judge` names the first such timber, and a reserve or a weight that overflows still
  gives the verdict that NOTES.md describes.

## How long it takes
Rating or judging 1,000 timbers on 200 beams under 12 axles takes about a second. The time grows with
the square of a vehicle's number of axles, and a rig takes about three times as long to judge.

## Working on the library
Run `stet prove` and `stet test --scripts` to check it. NOTES.md has the rules that must always hold.

| Where | What's there |
|-|-|
| wagon.stet | It has the four exported calls, and checks their input. |
| influence.stet, crossing.stet, crowd.stet, envelope.stet | They find a timber's worst forces. |
| traffic.stet, demand.stet, reserve.stet, verdict.stet | They set those forces against capacities, for each vehicle. |
| posting.stet | It finds the posted and least weights. |
| promises/ | These files define the terms in which the calls make their promises. Start at wagon.stet. |
| proofs/ | These are only scaffolding for the prover, and promise nothing to a caller. |
| tests/ | Most files have verdicts on one subject, worked by hand. model.tests compares the library with a slow model that creeps across small bridges. real_size.tests draws bridges with up to 24 timbers, 25 beams, 8 vehicles and 8 patches. |
| hosts/c/ | test/hosts.sh runs these C callers, and the example above. test.c puts each reported arrangement back on a truss and solves it. older.c fills in each struct by position. |
