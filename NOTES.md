# Notes

## Open questions about the spec
- **Which of `judge`'s own faults comes first?** Here it's a list of the wrong length, and then a bad
  number, whether that's negative or not finite. Each is looked for in the capacities, then the extra
  forces, and then the impacts.
- **What's posted if the factor fits in a double, but the weight doesn't?** Here it's rounded down to
  the largest double, which is safe. A capacity of `DBL_MAX` can cause that.
- **Should a posted weight allow for rounding?** Here it's the reported factor times the total weight,
  rounded down, so a weight that's whole on paper can come out 1 lower. A lone axle of 5,500 on a post
  with a reserve of 15,000 is posted at 14,999.

## Rules that must always hold
1. No position that puts an axle on a floor beam is overlooked, in either direction.
2. No position of a vehicle, even between beams, strains a timber more than its rating says.
3. The arrangement that comes with a force really causes it, and keeps the axle spacings exactly.
4. An axle that's off the bridge adds nothing.
5. A timber with a missing model answer is never rated, and a gap for one timber doesn't cost the
   others their ratings.
6. Permanent weight is always counted, and a crowd never makes a rating milder.
7. A crowd loads every part of every patch where it makes a force worse, and no other.
8. A timber with all its answers is always rated if no answer or weight exceeds 1e100 in size.
9. A vehicle that may cross, or one that's scaled to its posted weight, overloads no timber in any
   position or direction, with impact and any crowd, apart from rounding.
10. A factor isn't needlessly low. Scaled by it, the vehicle's reported arrangement brings the
    governing timber to its capacity.
11. No vehicle is cleared while any timber has a missing answer.

## Other rules
- Weights have to be finite and not negative. Beams' positions and axles' offsets have to rise
  strictly. A bridge needs two beams and a timber, a vehicle needs an axle, and a patch can't end
  before it begins. Anything else fails the whole call, which names the first fault.
- `judge` also needs a capacity and an extra force for each timber, and an impact for each vehicle.
  All have to be finite, and only an extra force may be negative. A fault in a vehicle or a patch is
  named before one of these.
- Each axle is also tried a hair off each end. One that's exactly on an end beam is on the bridge. One
  that's reported there as off the bridge is a hair beyond it, and the force is the limit as it comes
  up to the beam.
- The empty bridge is an arrangement too. An extreme has no vehicle if none makes it worse.
- Where arrangements give the same double, the earlier vehicle is reported, and then the forward
  heading. Where factors do, the earlier timber governs, and then tension. Rounding can separate two
  that tie on paper, and then either may be reported.
- Patches that overlap add up, and the parts beyond the end beams are ignored. A crowd may stand where
  the vehicle is.
- The model's answers are used as given, so its rounding noise, such as 1e-17 for 0, can attract a
  vehicle or a crowd whose force is as small. The library's own rounding can likewise leave a sliver
  of crowd where a patch ends just as the line crosses zero.
- With an answer or a weight over 1e100, a timber gets `overflow`, and no rating, if a force or a step
  in working it out is too large for a double, even where the whole force would fit.
- `judge` gives the first of these that applies: no verdict for a missing answer, no verdict for an
  overflow, closed under its own weight, closed under the crowd, and a verdict for each vehicle. A
  force that's exactly at capacity is allowed.
- For `judge`, a timber's forces include its extra force and each vehicle's impact, and it's an
  overflow if their sum is too large for a double. A reserve that's too large for one is no overflow,
  and still gives its true factor.
- A closed bridge's overloads are listed by timber. A crowd can overload one timber in both senses,
  and then its tension comes first.
- A timber sets no limit in a sense if the vehicle adds no force that way, or if the factor is too
  large for a double.
