# Reviews

## 2027-01-09, of ec6b41a
Three bugs, all in walks that go around two plots under one name.

**Tried, with no bug found:** about 36,000 random tracks under extreme options, with every ring and
area checked separately. Overlaps and depths against a grid, with four, five and seven decimals.
Whole laps of plots from 16 m to 5 km, with ways across them, second laps, pauses, jumps, jitter and
sparse fixes. Files that are shuffled, given twice, cut short, linked or oddly named, bad options,
and four runs into one folder. The slowest inputs were 20,000 walks (6 seconds) and a phone left on
for a four-hour drive (12 seconds). Nothing panicked. No real phone's track was tried.

Below, a point is (x, y) meters east and north, so its longitude is 36 + x / 111319.5 and its
latitude y / 110574.3. A walk goes straight from point to point at 1 m a second, with an exact fix
every second. The options are the defaults.

### Bugs
**1. A small plot whose lap stops a little short vanishes, if the walk goes on to a larger one.**
- Input: one walk, (200,0) (220,0) (220,20) (200,20) (200,5), and then (80,0) (80,50) (0,50) (0,0)
  (80,0). That's a 20 m plot, 5 m short, and then one of 80 by 50 m.
- Right answer: `two_circuits`. NOTES.md gives that for other ground over 12 m away, and says "A
  plot counts though its lap is open, by up to half its width". The small lap alone is exported as
  392 m². With that lap closed, or the two in the other order, the walk is sent back.
- What it did: exported only the larger plot, 3,992 m², with `to walk again: 0`. No file shows that
  there was another plot.
- With the plots 200 m apart in each of 72 directions, this happened in 41. It did in 31 for a 30 m
  plot that's 9 m short, and 23 for a 40 m plot that's 14 m short. A 20 m plot that's 9 m short and
  walked second was lost in 6.

**2. A walk around two plots is marked as redone when only one has been walked again.**
- Input: Amina's walk `both`, (80,0) (80,50) (0,50) (0,0) (80,0), and then (200,0) (260,0) (260,40)
  (200,40) (200,5). The second plot is 60 by 40 m, and 5 m short. A day later, her walk `again` goes
  around just the first plot.
- Right answer: `both` is `two_circuits` with `redone` as `no`, and `to walk again: 1`. NOTES.md
  asks that later outlines "cover 70% of each plot that it went around", and nothing covers the
  second. That's the answer if its lap stops only 2 m short.
- What it did: `redone` is `yes`, with no advice, and `to walk again: 0`. The 2,400 m² plot has no
  outline, and nobody is sent to it.
- With plots of random sizes, this happened to 163 of 200 whose second lap was 5 m short. It also
  did to 32 of 200 where both laps were whole, with 1.5 m of drift. A walk that's sent back for a
  25 m `gap` in its second plot is marked as redone in the same way.

**3. Two whole laps can be exported as one plot plus half of the other.**
- Input: one walk, (80,-6) (0,-6) (0,-56) (80,-56) (80,-6), and then (0,50) (0,0) (80,0) (80,50)
  (0,50). That's two plots of 80 by 50 m with a 6 m lane between them. The agent crosses the second
  to start at its far corner.
- Right answer: `two_circuits`, as for 112 of the 128 ways to choose the order, corners and
  directions. README.md allows some such pairs to be read as one field, but not a part of one. By
  rule 8 of NOTES.md, a way across a field mustn't cut it short.
- What it did: exported (0,-56) (80,-56) (80,-6) (0,50) as 6,225 m², not rough, with nothing to walk
  again. One side is the agent's path across the second plot, whose corner at (80,50) is 46 m outside
  the outline. Four of the 128 ways give about this area.

### For the owner to decide
These follow the rules as written, or limits that README.md names. Each could still hurt a user.

- **Should a change be able to skip the list?** A field of 80 by 50 m has an accuracy of 10. It
  grows by 15 m, and is walked with an accuracy of 9, and then of 2. The second survey is `unsure`
  and becomes the baseline, so the third is `same`. If both arrive before the next run, the growth of
  30% is never in to-visit.csv.
- **Is `--decimals 4` safe to offer?** Farmer B's strip of 60 by 8 m, inside C's field, is a
  `dispute` with seven decimals. With four it's `needs_decimals`, and no overlap is listed. Where
  such a strip had an older survey of 60 by 12 m, that was exported as 1,231 m², against the newest
  survey's 472. A dispute 25 m deep became `unsure`, with advice to use more corners.
- **Should a jump of over a minute send a walk back?** Walk (0,0) (80,0) (80,50) (0,50) (0,0), with
  the fixes from 70 to 139 seconds moved 30 m west. It's exported as 2,490 m² of 4,000, with no
  warning, though it has two steps of about 30 m. Of 1,184 such jumps, 34 were exported too small,
  and the rest were sent back.
- **Should neighboring plots in one walk ever be joined?** Walk the field above, and then (20,-40)
  (60,-40) (60,0) (20,0) (20,-40). Plots of 4,000 and 1,600 m² become one of 5,986, which includes
  ground that's in neither.
- **Should a second plot under 8 m wide count?** A strip of 100 by 7.5 m is exported if it's walked
  alone. Walked after another plot, it's taken for a path, and isn't mentioned.
- **Should many dropped fixes send a walk back?** If two phones record different plots at once, with
  the same farmer and walk, one plot is dropped as jumps. Only `dropped_fixes` shows it.
- **Should a date in the future be refused?** A survey dated 40 years ahead stays the exported one.
- **Are these named limits acceptable?** Each gave a wrong area with no warning:

  | Walk | Exported | True area |
  |-|-|-|
  | Across the field, and then half a lap: (85,55) (0,0) (80,0) (80,48) | 2,057 m² | 4,000 |
  | A spur, and an unfinished lap: (2,0) (24,0) (5,37) (24,0) (45,0) (45,37) (10,37) | 1,116 m² | 1,665 |
  | A way in across the mouth of a U-shaped field | 5,392 m² | 4,000 |
  | No signal beyond a neck that's 10 m wide | 4,002 m² | 7,100 |
  | A field that's cut to 80 by 35 m, and walked an hour later under the same name | 3,965 m² | 2,800 |

## 2027-01-09, a second review, of f0e0c8e
Four more bugs, all in walks around a single plot. The three above weren't tried again.

**Tried, with no bug found:** laps that are reversed, repeated in part, walked in two halves or
retraced midway, and two laps with a gap in either or both. Strolls inside the field, and ways of up
to 1 km from the road. Slow walking, running, ten fixes a second, shared times, and 0,0 for a lost
signal. Odd times, accuracies and names, other line endings and encodings, pipes, and an output as
input. The slowest inputs were a phone that lay drifting for ten hours (11 seconds) and one farmer
with 3,000 fields (2 seconds). Nothing panicked. No real phone's track was tried.

Points, walks and options are as in the review above.

### Bugs
**1. A whole lap is exported as part of its field, with the way out as one side.**
- Input: (90,60) (120,40) (120,0) (0,0) (0,80) (120,80) (120,40) (14,15). The agent starts inside a
  field of 120 by 80 m, makes a whole lap, and stops recording on the way back across it.
- Right answer: about 9,600 m², as it is without either the first point or the last. Rule 8 of
  NOTES.md says that a way across a field never cuts a whole lap short. README.md's limits only
  allow a strip of up to 12 m to be lost.
- What it did: exported (120,40) (120,80) (0,80) (0,12) as 6,479 m², not rough, with nothing to walk
  again. The corner at (120,0) is 39 m outside. Another farmer's plot, (80,-20) (120,-20) (120,20)
  (80,20), should be a `dispute` of 792 m², and no overlap was listed.
- Turned to 100 bearings, it was over 15% too small in all of them, and in 43 with 1.5 m of drift.
  Of 2,000 exact walks that begin and end at random places inside that field, 13 lost over 10%.
- In an L-shaped field, a way out is enough. Both of these are 9,000 m², and the second goes on to
  the road. README.md lets a way across a hollow make a field too large, but not too small.

  | Walk | Exported |
  |-|-|
  | (60,70) (60,50) (120,50) (120,0) (0,0) (0,100) (60,100) (60,70) (75,12) | 6,607 m² |
  | (0,20) (0,100) (60,100) (60,50) (120,50) (120,0) (0,0) (0,20) (30,70) (220,20) | 6,563 m² |

**2. A wide field with a gap is called too narrow to measure, and stays on the list.**
- Input: (-150,0) (0,0) (80,0) (80,50) (0,50) (0,0) (-10,4) (-140,4) (-150,0), with no fixes after
  170 seconds and before 210. That's a field of 80 by 50 m with a 40 m gap, and a way back that's
  4 m from the way in. A day later, another walk makes a whole lap of the field.
- Right answer: `gap`, of 40 m at (40,0), and `redone` as `yes`. That's the answer if the way back
  is exactly on the way in. NOTES.md keeps `too_narrow` for fields under 12 m wide.
- What it did: `too_narrow`, with no gap or place, and "The field is too narrow to measure with a
  phone", so nobody would be sent back. With the later walk, `redone` is still `no`.
- Drift alone does it. With 1.5 m of it and the same straight way in and out, this happened to 7 of
  100 walks whose way was 200 m long, and 19 of 100 at 400 m.

**3. A sound lap of a pointed plot is refused as `too_narrow`.**
- Input: (0,0) (200,10) (0,20) (0,0), a triangle of 2,000 m² that's 20 m wide at its base.
- Right answer: an outline, less at most the tip that's under 3 m wide. Even on average it's 10 m
  wide, and NOTES.md only refuses that if the walk goes out and back beyond one end. This walk never
  leaves the boundary. A strip of 100 by 10 m is exported.
- What it did: `too_narrow`, and no outline. An exact second try can't help, since it was refused at
  all of 100 bearings. With 1.5 m of drift it was at 60. So was each triangle that was tried with a
  base of 14 to 20 m and a length of 100 to 200 m.

**4. An outline that's far from its circuit isn't marked as rough.**
- Input: (0,0) (100,0) (100,110) (84,110) (84,16) (16,16) (16,110) (0,110) (0,0), a U of 4,608 m²,
  with `--tolerance 10 --max-corners 4`.
- Right answer: rough. The middle of the exported north side is 34 m from the circuit, and NOTES.md
  marks an outline that's "anywhere more than twice the tolerance" from it.
- What it did: exported 9,124 m², with `rough` as `no` and `max_shift_m` as 15.6. It takes unusual
  options: none of 300 such shapes did it with the default tolerance.

### For the owner to decide
- **Should an old outline stay once a field is divided?** A farmer gives half of a field of 80 by
  50 m to a neighbor, and both halves are walked. The old whole is still exported, so 7,972 m² are
  listed for 4,000, with a `duplicate` and a `dispute`. Walking again doesn't clear them. Only taking
  the old walk out of the input does.
- **Should simplifying be allowed to take so much off a pointed plot?** The triangle (0,0) (60,0)
  (0,15) is 450 m², and is exported as 364, not rough. Losing the tip costs 20 m², and simplifying
  costs 66. One of 200 by 30 m loses 9%.
- **Should a fuller second lap win on a small plot?** A first lap of 20 by 20 m, and then one of 31
  by 20 m, is exported as 391 m² with no warning, since the second is within 12 m of the first.
- **Should a small plot's change be judged by its share too?** A plot that shrinks from 20 by 20 m to
  13 by 20 m has lost 35%, and is `same`.
- **Should a bend in the road be taken for boundary?** (30,-110) (-25,-20) (0,0) (0,80) (90,80)
  (90,0) lacks one side. Its gap is placed 41 m outside the field, and it isn't `redone` after a
  whole lap. Of 500 short laps after a bent way, 14 were a `gap` that stayed on the list like this.
- **Should names that look the same be one farmer?** "Wanjirũ" can be stored with ũ as one character
  or as two. One field under both is exported twice, with a `dispute` between ids that look alike.
