# Notes

## Open questions about the spec
- **What is a "rating"?** The spec gives no timber strengths, so a rating here is a timber's greatest
  tension and compression. Nothing compares them with a capacity, or adds impact or safety factors.
- **Where does the bridge end?** At the first and the last beam that the caller lists. If the deck
  runs on to an abutment, that has to be listed as a beam too, or an axle there counts as off. The
  library can't tell that one was left out, and its ratings are then too mild: on the sample truss,
  brace L2-U3's tension falls from 4,676 pounds to 4,385.
- **What is an "optional crowd patch"?** Here it's a part of the deck where a crowd may stand, with a
  weight per length. The crowd fills just the parts of it that make a timber's force worse, which is
  never milder than loading all of the patch or none. It may stand where the vehicle is.
- **Is an axle on a beam always the worst place?** Not if an end beam loads the timber, as under an
  end post or an overhang. The force then jumps as an axle leaves the bridge, so the library also
  tries that axle just off the end. This is more than the spec asks, and never gives a milder answer.
- **Where does permanent weight act?** At the floor beams, since the model is only asked about those.
  The caller shares the weight of the deck, trusses and roof among them. But a roof bears on the upper
  joints, so moving it to the beams overstates a post's tension and can hide its compression: by 1,000
  pounds on the sample truss, for 2,000 of roof at each beam. The alternative is to take each timber's
  permanent force from the model.
- **Are whole-number lengths enough?** They keep spacings exact, but C drops a fraction before the
  library sees it, so an offset of 14.5 feet becomes 14. The alternative is to take doubles, and to
  refuse one that isn't whole.

## Rules that must always hold
1. No position that puts an axle on a floor beam is overlooked, in either direction.
2. No position of a vehicle, even between beams, strains a timber more than its rating says.
3. The arrangement that comes with a force really causes it, and keeps the axle spacings exactly.
4. An axle that's off the bridge adds nothing.
5. A timber with a missing model answer is never rated, and a gap for one timber doesn't cost the
   others their ratings.
6. Permanent weight is always counted, and a crowd never makes a rating milder.
7. A crowd loads every part of every patch where it makes a force worse, and no other.
8. A timber with all its answers is rated, unless working out a force overflows a double.

## Other rules
- Weights have to be finite and not negative. Beams' positions and axles' offsets have to rise
  strictly. A bridge needs two beams and a timber, a vehicle needs an axle, and a patch can't end
  before it begins. Anything else fails the whole call, which names the first fault.
- An axle that's exactly on an end beam is on the bridge. One that's reported there as off the bridge
  is a hair beyond it, and the force is the limit as it comes up to the beam.
- The empty bridge is an arrangement too. An extreme has no vehicle if none makes it worse.
- Where arrangements give the same double, the earlier vehicle is reported, and then the forward
  heading. Rounding can separate two that tie on paper, and then either may be reported.
- Patches that overlap add up, and the parts beyond the end beams are ignored.
- The model's answers are used as given, so its rounding noise, such as 1e-17 for 0, can attract a
  vehicle or a crowd whose force is as small. The library's own rounding can likewise leave a sliver
  of crowd where a patch ends just as the line crosses zero.
- A timber gets `overflow`, and no rating, if a force or a step in working it out is too large for a
  double, even where the whole force would fit.
