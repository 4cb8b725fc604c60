# Notes

## Rules that must always hold
1. No position of a vehicle strains a timber more than its rating says, in either direction, whether
   it puts an axle on a floor beam or not.
2. The arrangement that comes with a force really causes it. It keeps the axle spacings exactly, and
   an axle that's off the bridge adds nothing.
3. A timber with a missing answer is never rated, and no vehicle is cleared while there is one. Any
   other timber is rated, as long as none of its answers and no weight exceeds 1e100 in size.
4. Permanent weight is always counted. A crowd loads every part of every patch where it makes a force
   worse, and no other, so it never makes a rating milder.
5. Nothing that's cleared overloads a timber by more than README.md's allowance for rounding, in any
   position or direction, with impact and any crowd. That covers an open bridge, a vehicle that may
   cross, and one that's posted above 0, at any weight from its least weight, or from empty if it has
   none, up to its posted weight. Fixed axles keep their weight, and the others make up the rest in
   their present shares.
6. That allowance is at most a billionth of the largest force that permanent weight, the crowd and the
   vehicle put in the timber.
7. A factor isn't needlessly low. Scaled by it, the vehicle's reported arrangement brings the governing
   timber to its capacity, apart from rounding. A vehicle may cross exactly when its factor is at
   least 1, or nothing limits it.
8. A vehicle with no fixed axle is posted at its factor times its whole weight, rounded down. Marking
   an axle as fixed changes nothing but that vehicle's posted weight and least weight.
9. Nothing that a caller fills in gains a field, and no call gains a parameter, since a C caller that
   fills in its structs by position would be misread.

## Other rules
### Refusals
- Weights have to be finite and not negative. Beams' positions and axles' offsets have to rise
  strictly. A bridge needs two beams and a timber, a vehicle needs an axle, and a patch can't end
  before it begins. Anything else fails the whole call, which names the first fault.
- Capacities, extra forces and impacts have to be finite, and only an extra force may be negative. A
  fixed axle has to be one that's there, and may be named more than once.
- A fault in a vehicle is named first, and then one in a patch. Then comes a list of the wrong length,
  and then a bad number, each of which is looked for in the capacities, the extra forces and the
  impacts, in that order. A fixed axle that isn't there comes last.

### Arrangements
- An axle that's exactly on an end beam is on the bridge. One that's reported there as off the bridge
  is a hair beyond it, and the force is the limit as it comes up to the beam.
- The empty bridge is an arrangement too. An extreme has no vehicle if none makes it worse.
- Patches that overlap add up, and the parts beyond the end beams are ignored. A crowd may stand where
  the vehicle is.
- Where arrangements give the same double, the earlier vehicle is reported, and then the forward
  heading. Where factors do, the earlier timber governs, and then tension. Rounding can separate two
  that tie on paper, and then either may be reported.

### Verdicts
- Both kinds of closing use the same allowance for rounding, which counts the crowd.
- A closed bridge's overloads are listed by timber. A crowd can overload one timber in both senses,
  and then its tension comes first.
- A timber sets no limit in a sense if the vehicle adds no force that way.

### Rounding
- Rounding can leave a posted weight that's whole on paper 1 lower. A lone axle of 5,500 on a post with
  a reserve of 15,000 is posted at 14,999. But if rounding in the factor would leave a rig 1 short of
  the only whole weight that's safe, it's posted at that weight, and not at 0.
- Moving the origin changes no force, unless the line crosses zero so near a beam or a patch's end that
  a double can't tell the two apart. The sliver between them then has no crowd.
- The model's noise, such as 1e-17 for 0, can attract a vehicle or a crowd whose force is as small. The
  library's own rounding can likewise leave a sliver of crowd where a patch ends just as the line
  crosses zero.

### Numbers that are too large for a double
- With an answer or a weight over 1e100, a timber gets `overflow`, and no rating, if a force or a step
  in working it out is too large, even where the whole force would fit. For a verdict, a timber's forces
  include its extra force and each vehicle's impact, and it's an overflow if their sum is too large.
- A reserve that's too large is no overflow, and still gives its true factor. A factor that's too large
  sets no limit, and a posted weight that's too large is rounded down to the largest double.
- If the force from just a rig's fixed axles, or from just the others, is too large, a rig that may
  cross has its own weight as both its least and its posted weight, and any other is posted at 0.
