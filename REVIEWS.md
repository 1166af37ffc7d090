# Reviews

## 2027-01-09, of ec6b41a
Three bugs, all in walks that go around two plots under one name.

**Tried, with no bug found:** about 36,000 random tracks under extreme options, with every ring and
area checked separately. Overlaps and depths against a grid, with four, five and seven decimals.
Whole laps of plots from 16 m to 5 km, with ways across them, second laps, pauses, jumps, jitter and
sparse fixes. Files that are shuffled, given twice, cut short, linked or oddly named, bad options,
and four runs into one folder. The slowest inputs were 20,000 walks (6 seconds) and a phone left on
for a four-hour drive (12 seconds). Nothing panicked. No real phone's track was tried.

Below, a point is (x, y) meters east and north, so its longitude is 36 + x / 111319.5 and its
latitude y / 110574.3. A walk goes straight from point to point at 1 m a second, with an exact fix
every second. The options are the defaults.

### Bugs
**1. A small plot whose lap stops a little short vanishes, if the walk goes on to a larger one.**
- Input: one walk, (200,0) (220,0) (220,20) (200,20) (200,5), and then (80,0) (80,50) (0,50) (0,0)
  (80,0). That's a 20 m plot, 5 m short, and then one of 80 by 50 m.
- Right answer: `two_circuits`. NOTES.md gives that for other ground over 12 m away, and says "A
  plot counts though its lap is open, by up to half its width". The small lap alone is exported as
  392 m². With that lap closed, or the two in the other order, the walk is sent back.
- What it did: exported only the larger plot, 3,992 m², with `to walk again: 0`. No file shows that
  there was another plot.
- With the plots 200 m apart in each of 72 directions, this happened in 41. It did in 31 for a 30 m
  plot that's 9 m short, and 23 for a 40 m plot that's 14 m short. A 20 m plot that's 9 m short and
  walked second was lost in 6.

**2. A walk around two plots is marked as redone when only one has been walked again.**
- Input: Amina's walk `both`, (80,0) (80,50) (0,50) (0,0) (80,0), and then (200,0) (260,0) (260,40)
  (200,40) (200,5). The second plot is 60 by 40 m, and 5 m short. A day later, her walk `again` goes
  around just the first plot.
- Right answer: `both` is `two_circuits` with `redone` as `no`, and `to walk again: 1`. NOTES.md
  asks that later outlines "cover 70% of each plot that it went around", and nothing covers the
  second. That's the answer if its lap stops only 2 m short.
- What it did: `redone` is `yes`, with no advice, and `to walk again: 0`. The 2,400 m² plot has no
  outline, and nobody is sent to it.
- With plots of random sizes, this happened to 163 of 200 whose second lap was 5 m short. It also
  did to 32 of 200 where both laps were whole, with 1.5 m of drift. A walk that's sent back for a
  25 m `gap` in its second plot is marked as redone in the same way.

**3. Two whole laps can be exported as one plot plus half of the other.**
- Input: one walk, (80,-6) (0,-6) (0,-56) (80,-56) (80,-6), and then (0,50) (0,0) (80,0) (80,50)
  (0,50). That's two plots of 80 by 50 m with a 6 m lane between them. The agent crosses the second
  to start at its far corner.
- Right answer: `two_circuits`, as for 112 of the 128 ways to choose the order, corners and
  directions. README.md allows some such pairs to be read as one field, but not a part of one. By
  rule 8 of NOTES.md, a way across a field mustn't cut it short.
- What it did: exported (0,-56) (80,-56) (80,-6) (0,50) as 6,225 m², not rough, with nothing to walk
  again. One side is the agent's path across the second plot, whose corner at (80,50) is 46 m outside
  the outline. Four of the 128 ways give about this area.

### For the owner to decide
These follow the rules as written, or limits that README.md names. Each could still hurt a user.

- **Should a change be able to skip the list?** A field of 80 by 50 m has an accuracy of 10. It
  grows by 15 m, and is walked with an accuracy of 9, and then of 2. The second survey is `unsure`
  and becomes the baseline, so the third is `same`. If both arrive before the next run, the growth of
  30% is never in to-visit.csv.
- **Is `--decimals 4` safe to offer?** Farmer B's strip of 60 by 8 m, inside C's field, is a
  `dispute` with seven decimals. With four it's `needs_decimals`, and no overlap is listed. Where
  such a strip had an older survey of 60 by 12 m, that was exported as 1,231 m², against the newest
  survey's 472. A dispute 25 m deep became `unsure`, with advice to use more corners.
- **Should a jump of over a minute send a walk back?** Walk (0,0) (80,0) (80,50) (0,50) (0,0), with
  the fixes from 70 to 139 seconds moved 30 m west. It's exported as 2,490 m² of 4,000, with no
  warning, though it has two steps of about 30 m. Of 1,184 such jumps, 34 were exported too small,
  and the rest were sent back.
- **Should neighboring plots in one walk ever be joined?** Walk the field above, and then (20,-40)
  (60,-40) (60,0) (20,0) (20,-40). Plots of 4,000 and 1,600 m² become one of 5,986, which includes
  ground that's in neither.
- **Should a second plot under 8 m wide count?** A strip of 100 by 7.5 m is exported if it's walked
  alone. Walked after another plot, it's taken for a path, and isn't mentioned.
- **Should many dropped fixes send a walk back?** If two phones record different plots at once, with
  the same farmer and walk, one plot is dropped as jumps. Only `dropped_fixes` shows it.
- **Should a date in the future be refused?** A survey dated 40 years ahead stays the exported one.
- **Are these named limits acceptable?** Each gave a wrong area with no warning:

  | Walk | Exported | True area |
  |-|-|-|
  | Across the field, and then half a lap: (85,55) (0,0) (80,0) (80,48) | 2,057 m² | 4,000 |
  | A spur, and an unfinished lap: (2,0) (24,0) (5,37) (24,0) (45,0) (45,37) (10,37) | 1,116 m² | 1,665 |
  | A way in across the mouth of a U-shaped field | 5,392 m² | 4,000 |
  | No signal beyond a neck that's 10 m wide | 4,002 m² | 7,100 |
  | A field that's cut to 80 by 35 m, and walked an hour later under the same name | 3,965 m² | 2,800 |
