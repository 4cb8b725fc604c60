# wagon
A library for C programs that finds where a row of axles strains each timber of a bridge most, and
says which vehicles may cross.

It asks your linear structural model one question for each floor beam: what force does a unit load
here put in each timber? It draws straight influence lines through the answers, slides your vehicles
across in both directions, and adds permanent weight and any crowd. For each timber, you get the
greatest tension and compression, and where the axles and the crowd stood. Give it the timbers'
capacities too, and it gives each vehicle a verdict and a weight to post.

## Using it
Save this as example.c.

```c
#include <stdio.h>
#include "wagon.h"

// Your model goes here. This one has a single kingpost, which carries the middle beam.
static bool model(void *context, int64_t beam, wagon_MutableF64Slice forces) {
  (void)context;
  forces.data[0] = beam == 1 ? 1.0 : 0.0;
  return true;
}

int main(void) {
  wagon_Beam beams[] = {{.position = 0, .permanent_weight = 500},
                        {.position = 120, .permanent_weight = 1000},
                        {.position = 240, .permanent_weight = 500}};
  wagon_BridgeOrProblem bridge = wagon_Bridge_new((wagon_BeamSlice){beams, 3}, 1, model, NULL);
  if (bridge.kind != wagon_BridgeOrProblem_ok) return 1;

  wagon_Axle axles[] = {{.offset = 0, .weight = 2000}, {.offset = 90, .weight = 5000}};
  wagon_Vehicle cart = {.axles = {.data = axles, .size = 2}};
  wagon_Patch sidewalk = {.from = 0, .to = 240, .weight_per_length = 10};
  wagon_RatingListOrProblem ratings =
    wagon_Bridge_rate(&bridge.ok, (wagon_VehicleSlice){&cart, 1}, (wagon_PatchSlice){&sidewalk, 1});
  if (ratings.kind != wagon_RatingListOrProblem_ok) return 1;

  const wagon_Rating *post = &ratings.ok.data[0];
  if (post->kind == wagon_Rating_rated) {
    const wagon_Extreme *worst = &post->rated.tension;
    printf("%.0f pounds\n", worst->force);  // 7700 pounds
    if (worst->placement.is_some) {
      printf("front axle at %lld\n", (long long)worst->placement.value.axles.data[0].position);  // 210
    }
  } else {
    puts("not rated");
  }
  wagon_drop_RatingList(&ratings.ok);

  wagon_Capacity capacity = {.tension = 12000, .compression = 1};
  double extra_force = 0, impact = 0.25;
  wagon_JudgmentOrProblem judged = wagon_Bridge_judge(
    &bridge.ok, (wagon_VehicleSlice){&cart, 1}, (wagon_PatchSlice){&sidewalk, 1},
    (wagon_CapacitySlice){&capacity, 1}, (wagon_F64Slice){&extra_force, 1}, (wagon_F64Slice){&impact, 1});
  wagon_drop_Bridge(&bridge.ok);
  if (judged.kind != wagon_JudgmentOrProblem_ok) return 1;

  if (judged.ok.kind == wagon_Judgment_open) {
    const wagon_Verdict *verdict = &judged.ok.open.data[0];
    puts(verdict->may_cross ? "may cross" : "may not cross");  // may cross
    if (verdict->governing.is_some) {
      printf("post %.0f pounds\n", verdict->governing.value.posted_weight);  // 9978
    }
  } else {
    puts("closed, or no verdict");
  }
  wagon_drop_Judgment(&judged.ok);
}
```

```sh
stet release wagon.stet --lib c -o out
cc -O2 -Werror -iquote out example.c out/wagon_rt.c out/libwagon.a -pthread -o out/example
out/example
```

out/wagon.h documents every type. For a fuller caller, hosts/c/compare.c compares a hay wagon, a
school bus and a fire engine on a 60-foot truss, and prints their verdicts:

```sh
cc -O2 -Werror -iquote out hosts/c/compare.c hosts/c/truss.c out/wagon_rt.c out/libwagon.a -pthread -lm -o out/compare
out/compare
```

- **Lengths are whole numbers** of any one unit, such as inches or millimeters, which keeps spacings
  exact. Choose one that needs no fractions, since C turns 14.5 into 14 and gcc only warns of that
  with `-Wconversion`. A crowd's weight is per that unit. An axle's `offset` is from the vehicle's front.
- **Tension is positive** in both extremes. A negative `tension.force` means that the timber never
  leaves compression.
- **The deck runs from the first beam to the last,** so list the abutments as beams too. The library
  can't tell that one was left out, and its ratings and verdicts are then too mild.
- **Permanent weight acts at the beams.** If the roof's real place matters, as it does to a post, leave
  it out of the beams' weights, and give `judge` your model's force for it as each timber's extra
  force. `rate` takes no extra force, so add that to both of its extremes yourself.
- **An answer is missing** if your model leaves its slot alone, writes a NaN or an infinity, or
  returns false for that beam. The timber is then `unanswered`, and has no forces.
- **A patch is where a crowd may stand.** The crowd fills the parts that make a force worse.
- **Vehicles cross one at a time.** Pass several to learn which is worst for each timber, or one in
  each call to compare them. The model isn't asked again.

## Verdicts
`judge` takes vehicles and patches as `rate` does, and doesn't ask the model again. It also takes:
- For each timber, a **capacity** in tension and one in compression. Both are sizes, and may be 0. A
  force that's exactly at capacity is allowed, give or take the allowance for rounding below.
- For each timber, an **extra force**, with tension positive, which adds to its permanent force.
- For each vehicle, an **impact** allowance. 0.25 makes that vehicle's force a quarter greater, and
  never applies to permanent force or the crowd.

You get the first of these that applies:

| Kind | What comes with it |
|-|-|
| `unanswered` | No verdict. The first timber that lacks an answer, and the beam |
| `overflow` | No verdict. The first timber with a force that overflows |
| `closed_under_own_weight` | Each timber that permanent force overloads, with its sense and force |
| `closed_under_crowd` | Each that permanent force and the worst crowd overload, and where the crowd stands |
| `open` | A verdict for each vehicle, crossing alone |

A timber's reserve in one sense is how much more it can take that way, after permanent force and the
worst crowd. Its factor is that reserve divided by the vehicle's worst force that way, with impact. A
vehicle may cross if its least factor is at least 1. Its verdict names the timber that governs, with
where the axles and the crowd stand, and has each timber's own factor, so you can see what to repair
next. A vehicle that nothing limits may cross, and has no `governing`.

- **The posted weight** is the factor times the vehicle's total axle weight, rounded down, unless an
  axle is fixed. It's for a vehicle with those spacings and that share of its weight on each axle, so a
  shorter one may need less.
- **Give a small capacity, such as 1 pound, instead of 0 where a timber carries next to nothing.** Your
  model's noise counts like any force, so against a capacity of 0, an answer of 1e-17 that should be 0
  can close the bridge or give a factor of 0. The allowance is only for the library's own rounding.

## The allowance for rounding
**A force that exceeds a capacity by no more than the timber's allowance counts as exactly at capacity.**
The allowance is 1e-11 times the sum of two forces in that timber, each the largest in either sense: the
one from permanent force and the crowd, and the one from the vehicle being judged, with impact. For 20,000
pounds, that's 0.0000002 of a pound. It's never more than 3e-11 of the largest force that they put in the
timber together, and the capacity plays no part. No greater overload is forgiven.

- Closing the bridge counts no vehicle.
- A vehicle that's forgiven gets a factor of exactly 1 from that timber, so it still may cross just when
  its factor is at least 1. If the reserve is within the allowance, and the vehicle's force that way is
  within its own part of it, then both count as 0 and set no limit.
- A vehicle that's scaled to its posted weight gets the allowance for a vehicle that heavy. With fixed
  axles, its posted and least weights use the allowance for the vehicle as you gave it, scaled down by its
  factor if it may not cross.

## Fixed axles
A tractor or a team of horses weighs the same however much hay is on the wagon. To mark the axles that keep
their weight whatever the load, call `judge_rigs` in place of `judge`. It takes one more list, which
names each of them by its vehicle's index and its own. This fixes the front axle of the cart above:

```c
wagon_AxleIndex fixed_axles[] = {{.vehicle = 0, .axle = 0}};
wagon_JudgmentOrProblem judged = wagon_Bridge_judge_rigs(
  &bridge.ok, (wagon_VehicleSlice){&cart, 1}, (wagon_PatchSlice){&sidewalk, 1},
  (wagon_CapacitySlice){&capacity, 1}, (wagon_F64Slice){&extra_force, 1}, (wagon_F64Slice){&impact, 1},
  (wagon_AxleIndexSlice){fixed_axles, 1});
```

The posted weight is then the fixed axles' weight, plus the factor times the other axles' weight,
rounded down. With a factor of 1.5, this cart is posted at 9,500 instead of 10,500. The farmer loads the
other axles up to that, in the shares that they have now. The factor, whether it may cross and
the arrangement are still those of the whole vehicle as given.

- **If that weight would overload a timber, you get the greatest lower one that doesn't.** The factor
  is for scaling every axle. Below 1, a fixed axle keeps weight that the factor takes off, and above 1,
  one that relieves a timber doesn't grow with the load.
- **A posted weight of 0 means that there's no such weight,** as when the tractor alone is too heavy.
- **Post the least weight too, if there is one.** A load can relieve a timber that the fixed axles strain,
  so a lighter rig isn't always safer. If a rig is posted above 0 but would overload a timber when empty,
  its `governing` has a `least_weight`, which is the least whole weight that's safe. Rounding may leave it
  1 higher, but never above the posted weight. The sample's hay wagon may weigh from 7,026 to 15,576. A
  rig with no least weight is safe from empty up to its posted weight.
- **An axle has just an offset and a weight,** so a caller that marks none needs no change, however it
  fills them in. One that sets `is_fixed` doesn't compile, and has to move its marks to the list. Keep
  `-Werror`, since gcc otherwise only warns of a mark like `{0, 2000, true}`, and drops it.

## What's proved
The proofs are about doubles, so a sum here is the rounded one that the library works out. A **tried
position** is one with an axle on a floor beam, or a hair off either end, in either direction. The proofs
about a vehicle's worst force cover just those. That nothing between them is worse is only tested.

For every call:
- **Refusals.** `new`, `rate` and `judge_rigs` accept all the input that NOTES.md allows, and no other. Your
  model isn't asked about a bridge that's refused.
- **Your model's answers.** It's asked about each beam once, in order, with every slot missing. The
  stored answers are what it wrote, or are all missing for a beam where it returned false.
- **Influence lines.** On a beam, the line is exactly the stored answer. Between two beams, it follows
  the lever rule. For answers up to 1,000 in size, that's within 1e-10 of a straight line.
- **No call panics,** though running out of memory still ends the program.

For `rate`:
- **Missing answers.** A timber is `unanswered` exactly when one of its own answers is missing, and names
  the first such beam.
- **Getting a rating.** A timber that has all its answers is rated, as long as none of them and no weight
  is over 1e100 in size.
- **Vehicles.** No tried position gives a vehicle force beyond the two reported.
- **Axles.** The reported axles are exactly as far apart as you gave them, and are never a hair off both
  ends at once. Those on the bridge cause the vehicle's reported force, and the others add nothing.
- **Permanent weight.** Its force is the sum, over every beam, of that beam's weight times its answer.
- **Crowds.** Every patch is cut into pieces at the beams and where the line crosses zero. Just the pieces
  that make things worse count toward the crowd's force, and the reported stretches cover just those. A
  stretch stays inside its patch and on the bridge, and overlaps no other of that patch. A cut at a zero
  is within 1e-4 of a unit of its true place, if the line is between 1e-12 and 1,000 in size at the beam
  or patch end on each side of it.
- **Totals.** Each force is finite, and is the sum of its permanent, vehicle and crowd parts. Neither of
  the last two ever makes it milder.

For `judge_rigs`, and so for `judge`, which just calls it with no fixed axles:
- **No verdict.** It gives `unanswered`, and so clears no vehicle, exactly when an answer is missing. It
  names the first such timber, and that timber's first such beam. It never gives `overflow` if no answer,
  weight or extra force is over 1e100 in size, and no impact is over 1e50.
- **Closing.** If it gives neither of those, the bridge is closed exactly when permanent force, or else
  that and the worst crowd, exceeds a capacity by more than the allowance. Just those timbers and senses
  are listed, each with its force, and with where the crowd stands if that's the cause.
- **Factors.** No tried position gives a timber a lower factor than the one reported for it, and a
  vehicle's factor is the least of the timbers'. It's exactly the governing timber's reserve divided by
  the force from the reported axles, with impact, unless the allowance raises it to 0 or to 1. The
  reported crowd is that timber's worst.
- **Crossing.** A vehicle may cross exactly when its factor is at least 1, or no timber sets a limit.
  A force has such a factor exactly when it exceeds the reserve by no more than the allowance, for
  reserves and allowances up to 1e15, and forces from 1e-30 to 1e15.
- **Scaling.** Multiplied by a factor that wasn't raised, a force just uses up the reserve, and multiplied
  by less, it stays within it. That's give or take 1e-14 of the reserve and 1e-30, within the same limits.
- **Posted weights.** A posted weight is finite. With no fixed axle, it's the factor times the vehicle's
  weight, rounded down.
- **Fixed axles.** Just the axles that you name are fixed. A posted weight is never more than their weight
  plus the factor times the other axles' weight, though with a least weight, that factor may be 1e-11 of
  itself greater. It's that sum, rounded down, and there's no least weight, if the rig overloads nothing
  beyond the allowance both at that sum and with no load.
- **Safety with fixed axles.** Unless the posted weight is 0, each timber can bear the rig in every tried
  position, with every load in a range. The range begins at no load, or at a weight that rounds up to the
  least weight if there is one, and ends at a weight that rounds down to the posted one. That is, the
  timber stays within its reserve and the allowance, or is strained no more than by the rig as you gave
  it, if that may cross.
- **Least weights.** Only a vehicle with a fixed axle has one, and it's never above the posted weight.

The proofs about factors and posted weights leave out a reserve, a force or a weight that overflows a
double.

## What's only tested
- That no position of a vehicle between the tried ones is worse, apart from rounding.
- That the crowd's pieces add up to the area under the line, and so that no other crowd is worse. The
  proof takes the areas of a triangle and a trapezoid as given.
- That a vehicle whose axles are scaled to its posted weight overloads nothing. The proofs scale its
  force, and not each axle. The same goes for a rig between its least and posted weights.
- That a rig with fixed axles is posted no lower than it needs, if it overloads a timber with no load or
  at the sum above. The proofs would let such a rig get 0, and the sample's hay wagon is one.
- That a least weight is no higher than it needs to be, and is only given to a rig that needs one.
- That marking an axle changes nothing but that vehicle's posted and least weights.
- That the allowance is enough, so that a force which is exactly at capacity on paper is allowed. It can
  fall short if the terms of a force cancel to about 1e-5 of their size, and the timber
  carries nothing larger.
- That moving the origin changes no force.
- That a caller which marks no axle needs no change. hosts/c/older.c fills in each struct as a flat run
  of numbers, and a field at a time in used memory.
- For a timber that doesn't govern, that its factor is no lower than it needs, and names the right sense.
- The forces in a governing `extreme`, and the order of overloads.
- Which fault a refusal names, which arrangement or sense is reported in a tie, and that a vehicle is left
  out if it makes nothing worse.
- The one line of `judge`, the one that calls your model, and passing values to and from C. The claims
  about your model's answers start from what `call_model` returns.
- Numbers too large for the proofs: that a timber only gets `overflow` if working out a force overflows a
  double, which timber `judge` then names, and its verdicts where a reserve or a weight overflows.

tests/ has verdicts that were worked by hand, in a file for each subject.
tests/model.tests compares the library with a slow model that creeps across small bridges, many of them
exactly at capacity.
tests/real_size.tests draws bridges with up to 24 timbers, 25 beams, 8 vehicles and 8 patches, in inches
or millimeters, with the origin at an end, at midspan or two billion units away. hosts/c/test.c puts each
reported arrangement back on a truss and solves it. It also rates and judges 1,000 timbers on 200 beams
under 12 axles, which takes about a second each. The time grows with the square of a vehicle's number of
axles, and one with fixed axles takes about three times as long to judge.
