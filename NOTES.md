# Notes

## Open questions about the spec
- **Does any caller mark an axle without naming `is_fixed`?** One that names it no longer compiles.
  `{0, 2000, true}` only fails under `-Werror`, which README.md's commands have, or as C++. Otherwise gcc
  warns and drops the mark. A flat run with three numbers for each axle can't be told from an older
  caller's, and is misread. No layout of an axle suits both, so the older caller wins.

## Rules that must always hold
1. No position that puts an axle on a floor beam is overlooked, in either direction.
2. No position of a vehicle, even between beams, strains a timber more than its rating says.
3. The arrangement that comes with a force really causes it, and keeps the axle spacings exactly.
4. An axle that's off the bridge adds nothing.
5. A timber with a missing model answer is never rated, and a gap for one timber doesn't cost the
   others their ratings.
6. Permanent weight is always counted, and a crowd never makes a rating milder.
7. A crowd loads every part of every patch where it makes a force worse, and no other.
8. A timber with all its answers is always rated if no answer or weight exceeds 1e100 in size.
9. A vehicle that may cross, or one that's scaled to its posted weight, overloads no timber in any
   position or direction, with impact and any crowd, apart from rounding. Fixed axles keep their
   weight, and the others are scaled to make up the rest, in their present shares.
10. A factor isn't needlessly low. Scaled by it, the vehicle's reported arrangement brings the
    governing timber to its capacity, apart from rounding.
11. No vehicle is cleared while any timber has a missing answer.
12. Marking an axle as fixed changes nothing but that vehicle's posted weight and least weight.
13. A vehicle with no fixed axle is posted at its factor times its whole weight, rounded down.
14. A caller that knows nothing of fixed axles needs no change, however it fills in its axles and
    vehicles. So nothing that a caller fills in gains a field, and no call gains a parameter.
15. A rig that's posted above 0 overloads no timber at any weight from its least weight, or from empty
    if it has none, up to its posted weight, apart from rounding.
16. No overload beyond README.md's allowance for rounding is ever cleared. That allowance is at most a
    billionth of the largest force that permanent weight, the crowd and the vehicle put in the timber.
17. A vehicle may cross exactly when its factor is at least 1, or nothing limits it.

## Other rules
- Weights have to be finite and not negative. Beams' positions and axles' offsets have to rise
  strictly. A bridge needs two beams and a timber, a vehicle needs an axle, and a patch can't end
  before it begins. Anything else fails the whole call, which names the first fault.
- `judge` also needs a capacity and an extra force for each timber, and an impact for each vehicle.
  All have to be finite, and only an extra force may be negative. A fault in a vehicle or a patch is
  named before one of these. Then comes a list of the wrong length, and then a bad number. Each is
  looked for in the capacities, then the extra forces, and then the impacts.
- `judge_rigs` follows the rules for `judge`. A fixed axle may be named more than once. One that isn't
  there fails the call, and is named after any other fault.
- Each axle is also tried a hair off each end. One that's exactly on an end beam is on the bridge. One
  that's reported there as off the bridge is a hair beyond it, and the force is the limit as it comes
  up to the beam.
- The empty bridge is an arrangement too. An extreme has no vehicle if none makes it worse.
- Where arrangements give the same double, the earlier vehicle is reported, and then the forward
  heading. Where factors do, the earlier timber governs, and then tension. Rounding can separate two
  that tie on paper, and then either may be reported.
- Patches that overlap add up, and the parts beyond the end beams are ignored. A crowd may stand where
  the vehicle is.
- Moving the origin changes no force, unless the line crosses zero so near a beam or a patch's end that
  a double can't tell the two apart. The sliver between them then has no crowd.
- The model's answers are used as given, so its rounding noise, such as 1e-17 for 0, can attract a
  vehicle or a crowd whose force is as small. The library's own rounding can likewise leave a sliver
  of crowd where a patch ends just as the line crosses zero.
- With an answer or a weight over 1e100, a timber gets `overflow`, and no rating, if a force or a step
  in working it out is too large for a double, even where the whole force would fit.
- `judge` gives the first of these that applies: no verdict for a missing answer, no verdict for an
  overflow, closed under its own weight, closed under the crowd, and a verdict for each vehicle. Both
  kinds of closing use the same allowance for rounding, which counts the crowd.
- For `judge`, a timber's forces include its extra force and each vehicle's impact, and it's an
  overflow if their sum is too large for a double. A reserve that's too large for one is no overflow,
  and still gives its true factor.
- A closed bridge's overloads are listed by timber. A crowd can overload one timber in both senses,
  and then its tension comes first.
- A timber sets no limit in a sense if the vehicle adds no force that way, or if the factor is too
  large for a double.
- With fixed axles, the posted weight is their weight plus the factor times the other axles' weight,
  rounded down, unless rule 9 needs less. It's 0 if no whole weight up to that is safe. If the force
  from just the fixed axles, or from just the others, is too large for a double, a vehicle that may
  cross has its own weight as both its least and its posted weight, and any other is posted at 0.
- If rounding in the factor would leave a rig 1 short of the only whole weight that's safe, it's posted
  at that weight, and not at 0.
- A posted weight that's too large for a double is rounded down to the largest one.
- Rounding can leave a posted weight that's whole on paper 1 lower. A lone axle of 5,500 on a post with
  a reserve of 15,000 is posted at 14,999.
