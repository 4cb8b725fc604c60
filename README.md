# wagon
A library for C programs that finds where a row of axles strains each timber of a bridge most.

It asks your linear structural model one question for each floor beam: what force does a unit load
here put in each timber? It draws straight influence lines through the answers, slides your vehicles
across in both directions, and adds permanent weight and any crowd. For each timber, you get the
greatest tension and compression, and where the axles and the crowd stood. Whether the timber can
bear that is for you to judge.

## Using it
Save this as example.c.

```c
#include <stdio.h>
#include "wagon.h"

// Your model goes here. This one has a single kingpost, which carries the middle beam.
static bool model(void *context, int64_t beam, wagon_MutableF64Slice forces) {
  (void)context;
  forces.data[0] = beam == 1 ? 1.0 : 0.0;
  return true;
}

int main(void) {
  wagon_Beam beams[] = {{.position = 0, .permanent_weight = 500},
                        {.position = 120, .permanent_weight = 1000},
                        {.position = 240, .permanent_weight = 500}};
  wagon_BridgeOrProblem bridge = wagon_Bridge_new((wagon_BeamSlice){beams, 3}, 1, model, NULL);
  if (bridge.kind != wagon_BridgeOrProblem_ok) return 1;

  wagon_Axle axles[] = {{.offset = 0, .weight = 2000}, {.offset = 90, .weight = 5000}};
  wagon_Vehicle cart = {.axles = {.data = axles, .size = 2}};
  wagon_Patch sidewalk = {.from = 0, .to = 240, .weight_per_length = 10};
  wagon_RatingListOrProblem ratings =
    wagon_Bridge_rate(&bridge.ok, (wagon_VehicleSlice){&cart, 1}, (wagon_PatchSlice){&sidewalk, 1});
  wagon_drop_Bridge(&bridge.ok);
  if (ratings.kind != wagon_RatingListOrProblem_ok) return 1;

  const wagon_Rating *post = &ratings.ok.data[0];
  if (post->kind == wagon_Rating_rated) {
    const wagon_Extreme *worst = &post->rated.tension;
    printf("%.0f pounds\n", worst->force);  // 7700 pounds
    if (worst->placement.is_some) {
      printf("front axle at %lld\n", (long long)worst->placement.value.axles.data[0].position);  // 210
    }
  } else {
    puts("not rated");
  }
  wagon_drop_RatingList(&ratings.ok);
}
```

```sh
stet release wagon.stet --lib c -o out
cc -O2 -iquote out example.c out/wagon_rt.c out/libwagon.a -pthread -o out/example
out/example
```

out/wagon.h documents every type. For a fuller caller, hosts/c/compare.c compares a hay wagon, a
school bus and a fire engine on a 60-foot truss:

```sh
cc -O2 -iquote out hosts/c/compare.c hosts/c/truss.c out/wagon_rt.c out/libwagon.a -pthread -lm -o out/compare
out/compare
```

- **Lengths are whole numbers** of any one unit, such as inches or millimeters, which keeps spacings
  exact. A crowd's weight is per that unit. An axle's `offset` is from the vehicle's front.
- **Tension is positive** in both extremes. A negative `tension.force` means that the timber never
  leaves compression.
- **The deck runs from the first beam to the last,** so list the abutments as beams too.
- **An answer is missing** if your model leaves its slot alone, writes a NaN or an infinity, or
  returns false for that beam. The timber is then `unanswered`, and has no forces.
- **A patch is where a crowd may stand.** The crowd fills the parts that make a force worse.
- **Vehicles cross one at a time.** Pass several to learn which is worst for each timber, or one in
  each call to compare them. The model isn't asked again.

## What's proved
- A timber is `unanswered` exactly when one of its stored answers is missing. Storing what your model
  wrote is only tested.
- For a rated timber, no position that puts an axle on a floor beam, in either direction, gives a
  vehicle force beyond the two reported. Nor does one with an axle a hair off either end.
- The reported axles are exactly as far apart as you gave them. The vehicle's reported force is the
  sum over those that are on the bridge, and the others add nothing.
- On a beam, the influence line is exactly the stored answer.
- Each force is finite, and is the sum of its permanent, vehicle and crowd parts. Neither of the last
  two ever makes it milder.
- `rate` accepts all valid vehicles and patches, and no others. No call panics, though running out of
  memory still ends the program.

## What's only tested
- Interpolating between beams, adding up the permanent weight, and finding the crowd's worst place
  and its force.
- That no position between beams is worse, apart from rounding.
- That a fully answered timber is rated unless a force overflows a double, and which bridges are
  refused.

The tests compare the library with a slow model that creeps across the bridge, and hosts/c/test.c
puts each reported arrangement back on a truss and solves it. That test also rates 1,000 timbers on
200 beams under 12 axles, which takes under a second.
