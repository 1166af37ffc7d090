# Notes

## Rules that must always hold
**Outlines**
- Every exported outline is closed, never crosses itself, and keeps to the corner limit.
- No corner in fields.geojson has more decimals than were asked for.
- A field's area is that of its outline as written.
- A field's exported outline is always that of its newest survey.

**Laps**
- A second lap never doubles a field's area.
- A gap beyond the allowed distance is never closed by guessing. Neither a path across the field nor
  a stretch that's walked twice stands in for boundary that wasn't recorded.
- A whole lap is never exported as just a part of its field, with the way in or out as a side.
- A loop that's closed only by going straight over the way in is never exported.
- A whole recorded lap is never sent back, or left out, because it doubles back along its way in.
  Where a track could be read either way, the rules on gaps and on going straight over the way in
  win over this one.
- A gap never makes a wide field `too_narrow`.

**Walks**
- No walk disappears: each one is a survey of a field, or is reported with why it couldn't be used.
- Rows on either side of a break of over six hours are never one walk.
- A walk is never `redone` while a plot that it went around has no later outline.

**Neighbors and changes**
- Fields of different farmers are never merged.
- Every overlap between two fields is flagged. One that's deeper than `--max-drift` is never called
  `drift`, and always has a row in to-visit.csv.
- A field's newest survey is never `same` if it gained or lost ground deeper than `--max-drift`
  since its baseline.

Some tracks can be read two ways, so the rules on laps and on `redone` have the limits that
README.md gives. The owner has accepted those.

## Other rules
These are the rules that neither SPEC.md nor README.md gives.

**Reading and cleaning a track**
- Farmers and walks are compared exactly, apart from surrounding spaces.
- A row with neither coordinate is skipped, as a lost signal.
- A jump is a leap of more than 8 m plus 3 m for each second, which is undone within a minute. Its
  fixes are dropped, and what's left may have a gap. In a walk's first or last minute, so are fixes
  that stay within 8 m and are parted from the rest by a leap.
- A pause is 45 seconds or more within 8 m of one place, and counts as that one place. It's a slow
  walk instead if the agent keeps moving at 0.15 m a second or more, and covers at most 40 m.
- A step across the 180th meridian counts as a gap.
- Fixes on the way from the road, and jumps, count toward a survey's accuracy. Of two middle ones,
  the larger is taken. It's written in tenths, but judged as the phone gave it.

**Choosing the lap**
- A track that comes within 3 m of itself has closed a loop. Of several laps, the first sound one is
  used, and one that closes is preferred to one that stops short.
- A spur that's under 8 m wide is taken for a path, and cut off.
- Where a lap's start and a way out across the field join the same two places, the lap's start is
  the boundary even if it's the shorter, so long as it bends over 24 m outside the other's lap. The
  same goes for a lap's end and the way in.
- A pass is straight at a crossing if it keeps within 3 m of a line. Signal that's lost there counts
  as a straight line.
- A lap doubles back if it begins with about 6 m or more of its way in. A way that meets it at over
  20 degrees doesn't count, nor do two straight lines that draw steadily apart. A lap that runs into
  its doubled stretch is a whole lap, however far that is from its turn.
- A pointed plot's ways in and out may each pass either end.

**Sending a walk back**
- A gap doesn't matter if it's on the way from the road, or if a whole lap was recorded without it.
  But it does if it may hide the rest of a lap: when the walk goes straight over its own way in,
  never closes another loop, and doesn't keep to one line, or when a gap just after the first loop
  skips along a straight way in. A way out that keeps within 6 m of the way in hasn't gone over it.
  A gap that cuts a bend of the road matters too, if the other way goes around that bend, since the
  ground between them could be a plot.
- A walk that stops short is `missing_side` if the opening, though within the allowed gap, is over
  8 m and over three quarters of the width of the field, or of the arm that it crosses.
- A signal that's lost across a strip, wedge or arm is `missing_side` only if, at 1 m a second,
  there was time to go `--max-gap` out of the way, and no lap recorded that end.
- A lap that's two areas with a neck of 8 m or less is `two_circuits`. So is a return to the road by
  another route that encloses other ground. If a second plot is open by over `--max-gap`, the reason
  is `gap`.
- A loop under 8 m wide gives no reason, if the walk goes around a wider plot too. A narrow loop's
  walk is a `gap` if the signal is lost anywhere between that loop's start and end. One that may run
  on is a `gap` too, if the walk goes most of the way around much wider ground.
- A lap that doubles back and stops short is reported with the gap from its end to its turn, unless
  it has another fault. `unfinished` comes before that gap, and after every other fault.

**Redone walks**
- Only the same farmer's exported outlines can redo a walk, and several may cover a plot together.
- Each area that a neck joins is a plot to be covered, and so is a second loop that the walk was
  sent back for, however far it is from closing. So a return by another route stays on the list
  until the ground between the two routes is surveyed too.
- An `unfinished` walk is redone once its loop is covered, and a `needs_decimals` walk once its
  unrounded outline is.
- A walk that enclosed nothing, or is `tangled`, stays on the list until it's taken out of the
  input.

**Outlines**
- Corners are fitted to the walked sides, so they needn't be recorded fixes.
- The ring runs counterclockwise, and is reversed if rounding turns it over. Its repeated first
  corner doesn't count toward the limit.
- Only a tip that's sharper than 45 degrees may keep two corners, and they're about 3 m apart.
- No outline is averaged with another, or trimmed to remove an overlap. No corner is moved from its
  nearest place to save an outline that rounding spoils.

**Fields and lists**
- A survey repeats one of the same farmer's fields if it shares over 60% of the larger of itself and
  that field's latest outline. The newest survey is the one that began last, and of two that began
  together, the one whose name sorts last.
- A field's id is its farmer and a number, in the order first walked. Adding an older walk, or
  changing the options, can change the numbers.
- A change's area is all that's gained and lost, even ground that doesn't count, and its depth is
  the greater one.
- to-visit.csv is sorted by areas as they're written, and by ids as text, so amina-10 comes before
  amina-2. An overlap's `field` is its `field_a` in overlaps.csv.
- Where an outline is rough and the signal was poor too, the advice is more corners, since trying
  that takes no visit. With fewer than seven decimals, it's more corners or more decimals.
