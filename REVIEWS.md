# Reviews

## 2027-01-07, at b4bd4d9
I called the library from C, and compared it with a model in exact fractions on 43,000 drawn bridges.
They had many ties, loaded end beams, crowds, impact, fixed axles, and positions at the limits of an
`int32_t`. Ratings, closings, factors and posted weights agreed, apart from rounding. Another 20,000
calls with numbers from 5e-324 to 1.7e308 gave no panic, NaN or infinity. I also ran README's example,
the sample, each kind of judgment but `overflow` under valgrind, and callers written for the library
before `is_fixed`. 1,000 timbers, 1,000 vehicles, 5,000 beams, 5,000 patches or 100 axles each took
under 6 s.

### Bug: an unchanged older caller can get a posted weight that overloads a timber
**Input.** Take the ticket's bridge and cart, with a brace that can take 7,500 in compression. The
caller was written before `is_fixed`, and is only compiled again. It sets both fields that an axle had,
in memory that it has used before:

```c
char *name = strdup("Smith's two-axle-cart, as it was weighed in June");
puts(name);
free(name);
wagon_Axle *axles = malloc(2 * sizeof *axles);
axles[0].offset = 0;  axles[0].weight = 2000;
axles[1].offset = 90; axles[1].weight = 5000;
```

**Right answer.** The posted weight is 3,500, as this caller gets from the library at 712684e. The ticket
says "An axle isn't fixed unless she says so, and a caller written for today's library needs no change",
and that a vehicle with no fixed axle gets exactly today's answers.

**What it did.** It posted 4,250, with no refusal and no warning about it from `-Wall -Wextra`. The cart
scaled to 4,250 puts 8,679 in that brace, which also breaks rule 9. With the usual brace of 18,500, it
posted 9,500 instead of 10,500.

The answer depends on what the memory held, so the name above may be particular to glibc on x86-64. A
caller that read the cart by `scanf` into a local `wagon_Axle axles[16]` got 4,250 at `-O2`, and 3,500 at
`-O0`. To see it anywhere, fill the axles with the byte 1 before setting their two fields: the posted
weights are then 0 and 7,000. NOTES.md asks about such callers, and README.md tells them to zero their
axles first, but that's a change, which the ticket rules out.

### For the owner to decide
README.md or NOTES.md allows each of these, but each could hurt a user. Unless one says otherwise, there's
no permanent weight, impact or crowd.

1. **A rig that weighs less than its posted weight can overload a timber.** Beams are at 0, 100, 200, 300
   and 400. A timber answers 0, -1, 1, -1 and 0, and can take 5,000 in tension and 20,000 in compression.
   A rig with a fixed 8,000 at offset 0 and 4,000 at offset 100 may cross, and is posted at 13,000. With
   1,000 on its rear axle, it weighs 9,000 and puts 7,000 in the timber. A farmer would read 13,000 as an
   upper limit, and nothing in the verdict says that there's a lower one.
2. **The ticket's formula isn't always what's posted.** On the ticket's bridge with a brace of 7,500, the
   cart gets 4,250 with its front axle fixed, where the formula gives 4,500. With its rear axle or both
   fixed, it gets 0, where the formula gives 6,000 or 7,000. Those weights would overload the brace, so
   this is the safe side, but nothing in the verdict says that the weight was lowered.
3. **In tons or kips, rounding down can post 0 for a rig that may cross.** Give the timber in item 1
   capacities of 0.75 and 20, and the rig a fixed 4.2 and a load of 3.5. It may cross with a factor of
   1.07, and is posted at 0, which README.md explains as no safe weight. The formula gives 7, which is too
   light to relieve the timber.
4. **The library's own rounding can close a bridge, even with exact answers from the model.** Beams are at
   0, 90 and 120. A timber answers 0.5, -1 and 0, and can take 0 in tension and 9,500 in compression. A
   patch from 30 to 120 weighs 5 per length, and on paper only compresses it. The bridge is closed under
   the crowd, by a tension of 5e-31. README.md's advice to give a small capacity avoids this.

## 2027-01-07, second review, at 355b0b5
The code hasn't changed since the review above, so I looked where it didn't. These all came out right:
- On 6,000 drawn bridges, against exact fractions: the reported axles and crowds, a governing extreme's
  forces, each timber's own factor and sense, which one wins a tie, and the order of overloads.
- In 30,000 calls, many with several faults or gaps: which fault or missing answer is named.
- The sample's table and three verdicts, with its truss solved again by the method of sections.
- Eight threads on one bridge, a model that calls the library, a caller with its own rounding mode,
  floating-point traps or `-Ofast`, and using a bridge after a call ran out of memory in `wagon_TRY`.
- Time, which grew about in step with the timbers, beams, patches or vehicles, up to 100,000 of each. The
  slowest was judging 100,000 rigs on 45 timbers, which took 46 s and 1.4 GB.

I also tried another kind of older caller, and capacities built from a known force. Each showed a bug.

### Bug: an unchanged older caller can clear a cart that overloads a timber
This is akin to the bug above, but it needs no stale memory, and it changes the ratings and the verdict.

**Input.** Take the ticket's bridge and cart, with a brace that can take 7,500 in compression. The caller
was written before `is_fixed`, and lists its axles without inner braces, as C allows:

```c
wagon_Axle axles[] = {0, 2000, 90, 5000};
wagon_Vehicle cart = {.axles = {.data = axles, .size = 2}};
```

**Right answer.** The brace's greatest compression is -13,000, and the cart may not cross. Its factor is
0.5, and it's posted at 3,500. This caller gets just that at 712684e, and the ticket says that "a caller
written for today's library needs no change".

**What it did.** It rated the brace at -6,000, and said that the cart **may cross**, with a factor of
1.375 and a posted weight of 2,000. Nothing was refused, and README's `cc` command gave no warning.
`-Wall -Wextra` does warn, though it also did with the older library. README.md says that older callers
with an initializer "just need compiling again", and NOTES.md that "any C initializer" leaves the mark
false. Neither is true of this one.

### Bug: exactly at capacity, a vehicle can be turned away, and a rig posted at 0 instead of 26,380
This errs on the safe side, and needs a force that equals a capacity.

**Input.** Take the ticket's bridge, with a brace that can take 21,960 in compression.
1. A vehicle has 3,400 at offset 0, 6,900 at 40 and 6,100 at 144.
2. A rig has those three axles, all fixed, and a sled of 16,500 at offset 500.

**Right answer.** With the three axles at their worst, on 160, 120 and 16, the brace carries
2,000 + 2 × (3,400 × 80/120 + 6,900 + 6,100 × 16/120), which is exactly 21,960. README.md and NOTES.md
both allow a force that's exactly at capacity, so the vehicle may cross. The sled is never on the bridge
with the other axles, and may weigh 9,980. So the rig is posted at 26,380, which is the ticket's formula
and overloads nothing.

**What it did.** The vehicle may not cross, with a factor of 0.9999999999999998. The rig is posted at 0,
which README.md explains as no safe weight. With a capacity of 21,960.000001, both answers are right.
Every input is a whole number, and the owner accepted only "a posted weight that rounding leaves 1 lower".
Both happened to 440 of about 38,600 drawn vehicles whose brace was given just the capacity they need.
