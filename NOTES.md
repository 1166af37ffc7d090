# Notes

## Open questions
- **Is what's left of rules 20 to 22 acceptable?** Some tracks can be read two ways, so each rule
  still fails now and then. For rule 20 that's 2 of 16,500 exact walks whose ways turn or end in the
  field, and 9 with drift. README.md gives the limits. Sending back every walk that could be read
  two ways would refuse many more sound ones.

## Rules that must always hold
1. Every exported outline is closed and never crosses itself.
2. No exported outline has more corners than the limit.
3. A second lap never doubles a field's area.
4. A gap beyond the allowed distance is never closed by guessing.
5. Fields of different farmers are never merged.
6. Every overlap between two fields is flagged.
7. No walk disappears: each one is a survey of a field, or is reported with why it couldn't be used.
8. A walk with a whole lap of a field is never exported as just a part of that field because its way
   in or out crosses it.
9. A path across the field never stands in for boundary that a gap left unrecorded.
10. A whole recorded lap is never sent back, or left out, because it doubles back along its way in.
11. Walking a stretch twice never closes a gap in boundary that nobody walked.
12. A loop that's closed only by going straight over the way in is never exported.
13. Rows on either side of a break of over six hours are never one walk.
14. A field's exported outline is always that of its newest survey.
15. An overlap deeper than `--max-drift` is never called `drift`, and always has a row in
    to-visit.csv.
16. A field's newest survey is never `same` if it gained or lost ground deeper than `--max-drift`
    since its baseline.
17. No corner in fields.geojson has more decimals than were asked for.
18. A field's area is that of its outline as written.
19. Without `--decimals`, nothing is rounded to fewer than seven decimals.
20. A lap that closes is never exported as part of its field, with the way in or out as a side.
21. A walk is never `redone` while a plot that it went around has no later outline.
22. A gap never makes a wide field `too_narrow`.

Rules 8 to 11 have the limits that README.md gives under "Crossing the field" and "Doubling back",
which are accepted. Where a track could be either, rules 9, 11 and 12 win over rule 10. README.md
says what rule 12 takes for a straight crossing, what rule 21 takes for a plot, and what the limits
of rules 20 to 22 are.

## Other rules
- Farmers and walks are compared exactly, apart from surrounding spaces. So "Amina" and "amina" are
  two farmers, whose fields are flagged and not merged.
- A time needs its offset from UTC. Times are reported in UTC.
- One malformed row stops the run. A row with neither coordinate is skipped, as a lost signal.
- A jump is a leap of more than 8 m plus 3 m for each second, which is undone within a minute. Its
  fixes are dropped, and what's left may have a gap. In a walk's first or last minute, so are fixes
  that stay within 8 m and are parted from the rest by a leap.
- A pause is 45 seconds or more within 8 m of one place, and counts as that one place. It's a slow
  walk instead if the agent keeps moving at 0.15 m a second or more, and covers at most 40 m.
- A track that comes within 3 m of itself has closed a loop. Of several laps, the first sound one is
  used, and one that closes is preferred to one that stops short.
- A gap doesn't matter if it's on the way from the road, or if a whole lap was recorded without it.
  But it does if it may hide the rest of a lap: when the walk goes straight over its own way in,
  never closes another loop, and doesn't keep to one line, or when a gap just after the first loop
  skips along a straight way in. A way out that keeps within 6 m of the way in hasn't gone over it.
  A gap that cuts a bend of the road matters too, if the other way goes around that bend, since the
  ground between them could be a plot.
- A lap's start and the way out may join the same two places. If the way out cuts across the field,
  the longer route is the boundary, and so is one that bends over 24 m outside the other's lap. If
  that doesn't settle it, and the longer reaches over 12 m outside, the walk is `two_circuits`. The
  same goes for a lap's end and the way in.
- A pass is straight at a crossing if it keeps within 3 m of the line from 12 m before it to 12 m
  after. One that begins or ends sooner isn't. Signal that's lost there counts as a straight line.
- `unfinished` is only given to a walk with no other fault. It's redone once its loop is covered.
- A lap that doubles back and stops short is reported with the gap from its end to its turn, unless
  it has another fault. It doubles back if it begins with about 6 m or more of its way in. A way
  that meets it at over 20 degrees doesn't count, nor do two straight lines that draw steadily
  apart.
- A lap that runs into its doubled stretch is a whole lap, however far that is from its turn.
- A spur that's under 8 m wide is taken for a path, and cut off. So is a field's tip under 3 m wide.
- A walk that stops short is `missing_side` if the opening, though within the allowed gap, is over
  8 m and over three quarters of the width of the field, or of the arm that it crosses.
- So is a walk whose signal is lost along one side of a strip, wedge or arm and found on the other,
  if at 1 m a second there was time to go `--max-gap` out of the way, and no lap recorded that end.
- A walk is `two_circuits` if it also goes around other ground, over 12 m from its first lap, or if
  its lap is two areas with a neck of 8 m or less. That includes a return to the road by another
  route that encloses other ground. A plot counts though its lap is open, by up to half its width,
  or by as much as it could be and still be exported. If that's over `--max-gap`, the reason is
  `gap`.
- A field is `too_narrow` if it's under 6 m wide. So is one under 12 m wide whose walk goes both out
  and back beyond one end, since that may be more of the field. These widths are averages.
- A plot is pointed if both sides run straight for 24 m or more, from where it's 12 m wide to a tip.
  Its end is then where those sides meet, and its ways in and out may each pass either end. A side
  is straight if it's within 0.4 m of a line, on average.
- A loop under 8 m wide is only a path, and gives no reason, if the walk goes around a wider plot
  too. A narrow loop's walk is a `gap` if the signal is lost anywhere between that loop's start and
  end. One that may run on is a `gap` too, if the walk goes most of the way around much wider
  ground.
- Corners are fitted to the walked sides, so they needn't be recorded fixes. The ring runs
  counterclockwise, and its repeated first corner doesn't count toward the limit.
- A tip that's sharper than 45 degrees keeps two corners, about 3 m apart, if the outline would
  otherwise be rough or over 4% off its circuit's area, and the corner limit has room.
- A ring that rounding turns over is reversed, so that it still runs counterclockwise.
- No corner is moved to anywhere but its nearest place to save an outline that rounding spoils.
- A `needs_decimals` walk is redone once later outlines cover its unrounded one.
- An outline that's anywhere more than twice the tolerance from its circuit is exported, but marked
  as rough. Walking again wouldn't help, but a higher corner limit or more decimals may.
- A survey repeats one of the same farmer's fields if it shares over 60% of the larger of itself and
  that field's latest outline. Outlines are never averaged. The newest survey is the one that began
  last, and of two that began together, the one whose name sorts last.
- A field's id is its farmer and a number, in the order first walked. Adding an older walk, or
  changing the options, can change the numbers.
- Overlaps between one farmer's own fields are listed too. No outline is trimmed to remove one.
- A rejected walk is redone once the same farmer's later exported outlines together cover 70% of
  each plot that it went around. Each area that a neck joins is a plot, and so is a second loop that
  the walk was sent back for, however far it is from closing. A walk that enclosed nothing, or is
  `tangled`, stays on the list until it's taken out of the input.
- A return by another route stays on the list after its field is walked again, unless the ground
  between the two routes is surveyed too.
- A step across the 180th meridian counts as a gap.
- Fixes on the way from the road, and jumps, count toward a survey's accuracy. Of two middle ones,
  the larger is taken. It's written in tenths, but judged as the phone gave it.
- A change's area is all that's gained and lost, even ground that doesn't count, and its depth is
  the greater one.
- to-visit.csv is sorted by areas as they're written, and by ids as text, so amina-10 comes before
  amina-2. An overlap's `field` is its `field_a` in overlaps.csv.
- Where an outline is rough and the signal was poor too, the advice is more corners, since trying
  that takes no visit. With fewer than seven decimals, it's more corners or more decimals.
