# wagon
A library for C programs that finds where a row of axles strains each timber of a bridge most.

It asks your linear structural model one question for each floor beam: what force does a unit load
here put in each timber? It draws straight influence lines through the answers, slides your vehicles
across in both directions, and adds permanent weight and any crowd. For each timber, you get the
greatest tension and compression, and where the axles and the crowd stood. Whether the timber can
bear that is for you to judge.

## Using it
Save this as example.c.

```c
#include <stdio.h>
#include "wagon.h"

// Your model goes here. This one has a single kingpost, which carries the middle beam.
static bool model(void *context, int64_t beam, wagon_MutableF64Slice forces) {
  (void)context;
  forces.data[0] = beam == 1 ? 1.0 : 0.0;
  return true;
}

int main(void) {
  wagon_Beam beams[] = {{.position = 0, .permanent_weight = 500},
                        {.position = 120, .permanent_weight = 1000},
                        {.position = 240, .permanent_weight = 500}};
  wagon_BridgeOrProblem bridge = wagon_Bridge_new((wagon_BeamSlice){beams, 3}, 1, model, NULL);
  if (bridge.kind != wagon_BridgeOrProblem_ok) return 1;

  wagon_Axle axles[] = {{.offset = 0, .weight = 2000}, {.offset = 90, .weight = 5000}};
  wagon_Vehicle cart = {.axles = {.data = axles, .size = 2}};
  wagon_Patch sidewalk = {.from = 0, .to = 240, .weight_per_length = 10};
  wagon_RatingListOrProblem ratings =
    wagon_Bridge_rate(&bridge.ok, (wagon_VehicleSlice){&cart, 1}, (wagon_PatchSlice){&sidewalk, 1});
  wagon_drop_Bridge(&bridge.ok);
  if (ratings.kind != wagon_RatingListOrProblem_ok) return 1;

  const wagon_Rating *post = &ratings.ok.data[0];
  if (post->kind == wagon_Rating_rated) {
    const wagon_Extreme *worst = &post->rated.tension;
    printf("%.0f pounds\n", worst->force);  // 7700 pounds
    if (worst->placement.is_some) {
      printf("front axle at %lld\n", (long long)worst->placement.value.axles.data[0].position);  // 210
    }
  } else {
    puts("not rated");
  }
  wagon_drop_RatingList(&ratings.ok);
}
```

```sh
stet release wagon.stet --lib c -o out
cc -O2 -iquote out example.c out/wagon_rt.c out/libwagon.a -pthread -o out/example
out/example
```

out/wagon.h documents every type. For a fuller caller, hosts/c/compare.c compares a hay wagon, a
school bus and a fire engine on a 60-foot truss:

```sh
cc -O2 -iquote out hosts/c/compare.c hosts/c/truss.c out/wagon_rt.c out/libwagon.a -pthread -lm -o out/compare
out/compare
```

- **Lengths are whole numbers** of any one unit, such as inches or millimeters, which keeps spacings
  exact. Choose one that needs no fractions, since C turns 14.5 into 14 and gcc only warns of that
  with `-Wconversion`. A crowd's weight is per that unit. An axle's `offset` is from the vehicle's front.
- **Tension is positive** in both extremes. A negative `tension.force` means that the timber never
  leaves compression.
- **The deck runs from the first beam to the last,** so list the abutments as beams too.
- **Permanent weight acts at the beams.** If the roof's real place matters, as it does to a post, give
  the beams no weight, and add your model's own permanent force to both extremes.
- **An answer is missing** if your model leaves its slot alone, writes a NaN or an infinity, or
  returns false for that beam. The timber is then `unanswered`, and has no forces.
- **A patch is where a crowd may stand.** The crowd fills the parts that make a force worse.
- **Vehicles cross one at a time.** Pass several to learn which is worst for each timber, or one in
  each call to compare them. The model isn't asked again.

## What's proved
The proofs are about doubles, so a sum here is the rounded one that the library works out.

- **Missing answers.** Your model is asked about each beam once, in order, with every slot missing.
  The stored answers are what it wrote, or are all missing for a beam where it returned false. A
  timber is `unanswered` exactly when one of its own is missing, and names the first such beam.
- **Getting a rating.** A timber that has all its answers is rated, however many beams, vehicles and
  patches there are, as long as none of those answers and no weight is over 1e100 in size.
- **Influence lines.** On a beam, the line is exactly the stored answer. Between two beams, it follows
  the lever rule. For answers up to 1,000 in size, that's within 1e-10 of a straight line.
- **Vehicles.** For a rated timber, no position that puts an axle on a floor beam, in either direction,
  gives a vehicle force beyond the two reported. Nor does one with an axle a hair off either end.
- **Axles.** The reported axles are exactly as far apart as you gave them, and are never a hair off both
  ends at once. The vehicle's reported force is the sum over those that are on the bridge, and the
  others add nothing.
- **Permanent weight.** Its force is the sum, over every beam, of that beam's weight times its answer.
- **Crowds.** Every patch is cut into pieces at the beams and where the line crosses zero. The crowd's
  force is the sum over just the pieces that make things worse, and the reported stretches cover just
  those. A stretch stays inside its patch and on the bridge, and overlaps no other of that patch. A
  crossing is within 1e-4 of a unit of length of its true place, if the forces at the two ends of that
  part of the panel are between 1e-12 and 1,000 in size.
- **Totals.** Each force is finite, and is the sum of its permanent, vehicle and crowd parts. Neither of
  the last two ever makes it milder.
- **Refusals.** `new` accepts all valid bridges, and `rate` all valid vehicles and patches. They accept
  no others, and the model isn't asked about a bridge that's refused.
- No call panics, though running out of memory still ends the program.

## What's only tested
- That no position of a vehicle between beams is worse, apart from rounding.
- That the crowd's pieces add up to the area under the line, and so that no other crowd is worse. The
  proof takes the areas of a triangle and a trapezoid as given.
- The one line that calls your model, `call_model`, and passing values to and from C. The claims about
  your model's answers start from what that line returns.
- With an answer or a weight over 1e100, that a timber only gets `overflow` if working out a force
  overflows a double.
- Which fault a refusal names, which arrangement is reported in a tie, and that a vehicle is left out
  if it makes nothing worse.

tests/model.tests compares the library with a slow model that creeps across small bridges.
tests/real_size.tests draws bridges with up to 24 timbers, 25 beams, 8 vehicles and 8 patches, in inches
or millimeters, with the origin at an end, at midspan or two billion units away. hosts/c/test.c puts each
reported arrangement back on a truss and solves it. It also rates 1,000 timbers on 200 beams under 12
axles, which takes about a second. The time grows with the square of a vehicle's number of axles.
