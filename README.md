# walk2field

Turns the tracks of people walking around farms into simple field outlines. It drops pauses, jumps,
small loops, second laps and the walk from the road, recognizes repeat surveys of one field, and
lists overlaps and the plots that have to be walked again. It tells real disputes and changes from
GPS drift, and makes a short list of where to send someone.

    stet build
    tmp/main examples/village.csv --out tmp/village

That prints:

    walks read:     4
    fields:         2
    rough outlines: 0
    overlaps:       1
    to walk again:  1
    disputes:       0
    duplicates:     0
    changed:        0
    unsure:         0

## Input
Give it one or more UTF-8 CSV files, with a row for each fix, in any order:

    farmer,walk,time,latitude,longitude,accuracy
    amina,march,2026-03-14T09:30:00+03:00,-0.300226,36.069731,4

`accuracy`, in meters, is optional. `lat`, `lon` and `lng` work as headings too, and other columns
are ignored. No two columns may have the same name.

Rows with the same farmer and walk are one walk, across all files, until there's a break of more than
six hours between them. That begins another walk, with the same name and its own `walked_at`. A row
with no coordinates or poor accuracy still counts as a row. To walk a plot again within six hours,
use a new name, or it's read as a second lap and the old outline is kept.

| Option | Default | |
|-|-|-|
| `--max-corners` | 12 | The most corners that an outline may have |
| `--max-gap` | 15 m | The longest unrecorded distance that may be closed, from 3 to 1000 |
| `--tolerance` | 3 m | How far a side may stray from the track to save a corner |
| `--min-area` | 200 m² | A smaller loop is removed, so lower this for smaller plots |
| `--max-accuracy` | 20 m | A fix whose accuracy is worse is dropped |
| `--max-drift` | 8 m | The deepest overlap or change that may be taken for drift, from 1 to 100 |
| `--decimals` | 7 | How many decimals of a degree each corner keeps, from 4 to 7 |

## Output
| File | What it has |
|-|-|
| fields.geojson | Each field's latest outline, its area in m² and acres, the fields that it overlaps and is in dispute with, and its newest change |
| surveys.csv | Each usable walk, with the change in area from simplifying and rounding, and since the previous survey, its accuracy, and its change since its baseline |
| overlaps.csv | Each pair of fields that overlap, largest first, with the depth and kind |
| walk-again.csv | Each walk that couldn't be used, with why, where its gap is, and whether it has been redone |
| to-visit.csv | Each overlap that isn't `drift`, and each field whose newest survey isn't `same`, with a place and advice |

It exits with 0 once these are written, even if there are overlaps or plots to walk again. It exits
with 2 for a bad option or row, having changed none of them, and with 3 if it can't write them. Each
file is replaced whole, but a run that's cut short may leave some old and some new, so run it again.

An area is only as good as the GPS. In simulated walks with 2 m of drift, areas were within 4% for a
field of 3 hectares, 20% for a quarter of a hectare, and 45% for a 20 m plot or a 12 m strip.
A pause rounds off a corner within 8 m of it. Stopping for half a minute at every corner takes about
10% off a 20 m plot, and 1% off one of 80 by 50 m. With 2 m of drift, about a quarter of repeats of a
16 m plot or an 8 m strip become a second field, whose overlap with the first is listed.
2,000 walks take about 3 seconds. One walk's time grows with the square of its length, and is about
5 seconds for a 40 km boundary.

## Fewer decimals
For a database that keeps fewer than seven decimals, pass `--decimals`. Each survey's corners are
rounded to the nearest, with halves going away from zero, and fields.geojson has exactly that many
decimals. Areas, shifts, roughness, repeats, overlaps and changes all go by the rounded outlines.
`walked_area_m2` and gaps don't, and the places in the lists keep seven decimals.

**With five decimals a corner can move 0.8 m, and with four, 7.9 m.** That's 0.56 m or 5.6 m both
east and north, at the equator. The smaller the plot, the more that does to its area.
test/decimals.py rounds 500 plots of each shape, and their areas change by this much:

| Plot | Five decimals, usually | At most | Four decimals, usually | At most |
|-|-|-|-|-|
| 100 by 100 m | 0.3% | 1.2% | 3% | 16% |
| 50 by 50 m | 0.6% | 3.4% | 6% | 32% |
| 20 by 20 m | 1.6% | 7% | 19% | 63% |
| 60 by 8 m | 2.7% | 15% | 34% | 126% |

So use five if you can. Four also has these costs:

- **About 4 in 10 outlines are rough,** since rounding alone can move them over twice the default
  `--tolerance`. Their disputes and changes are then only `unsure`. The advice is more corners, but
  it takes more decimals, or a larger `--tolerance`.
- **A corner's places are 11 m apart,** which is over the default `--max-drift`. So drift
  is often listed as a dispute or a change, and a repeat survey may become a second field.
- **A narrow plot may not be exported.** If its rounded sides cross or touch, or have no ground
  between them, its walk is in walk-again.csv as `needs_decimals`. It isn't a survey, so it has no
  overlaps, and an older outline of the field may be exported. That happened to 31 of the 500 strips
  above, and to none with five decimals. Run again with more, rather than sending someone.

A corner that's no longer a turn once it's rounded is left out, as when two become one. So is an arm
or a notch that's left with no width.

## Disputes, changes and drift
Two outlines have shared ground, and ground that only one has. Such ground's **depth** is the
greatest distance from a place in it to the farther of the two boundaries. So a hedge that's moved
10 m gives 10, and a thin strip that's cut 25 m shorter gives 25. Depths are rounded up to tenths,
and are up to 0.3 too great.

A survey's **accuracy** is the median of its fixes', leaving out those worse than `--max-accuracy`,
or 0 if they give none. Ground is **in doubt** if either outline is rough, or it's no deeper than the
two accuracies together. An overlap gets the first kind that fits:

| Kind | |
|-|-|
| `drift` | It's no deeper than `--max-drift`, and at most half of the smaller field |
| `unsure` | It's in doubt |
| `duplicate` | Both fields are one farmer's |
| `dispute` | Any other |

Each later survey is compared with its field's **baseline**. Ground that's gained or lost counts if
it's deeper than `--max-drift` and not in doubt, and the change is `grown`, `shrunk`, or `moved` for
both. If neither counts, it's `unsure` when either is that deep, and otherwise `same`. The baseline
is the first survey, so that a hedge can't creep unnoticed. A later one takes its place if it's
`grown`, `shrunk` or `moved`, or if it's `unsure` and more accurate. So a change leaves the list once
another walk finds the field the same. A survey that's too unlike its field, as when 40% of the
ground is lost, is read as a second field, and is usually listed as a `duplicate`.

to-visit.csv has disputes first, then duplicates, changes and unsure rows, each with the largest
first. Its place is where the depth is reached. The summary's last four lines count its rows.

test/hedges.py walks 1,000 plots of about 60 by 50 m twice each. They share 1,935 hedges. With the
default options, and no hedge moved, drift is taken for these:

| Drift | Accuracy given | Disputes | Changes, of 1,000 | `unsure` rows |
|-|-|-|-|-|
| 1 m | none | none | none | none |
| 2 m | none | 12 | 75 | none |
| 2 m | 5 m | 1 | 10 | 76 |
| 3 m | none | 119 | 489 | none |
| 3 m | 7 m | 1 | 18 | 589 |

Then 500 of the farmers push a hedge 15 m into the next plot, which should give a dispute and a
change for each:

| Drift | Accuracy given | Disputes missed | Changes missed | Only `unsure`, of all 1,000 |
|-|-|-|-|-|
| 1 m | none | none | none | none |
| 2 m | none | 1 | 1 | none |
| 2 m | 5 m | 1 | 1 | 10 |
| 3 m | none | 12 | 11 | none |
| 3 m | 7 m | 12 | 11 | 247 |

The drift is a standard deviation both east and north, and wanders over about 100 seconds. A longer
boundary gives it more chances to pass the limit. With 3 m of it the list is no longer short, and
raising `--max-drift` shortens it at the cost of more misses.

## Losing the signal
A gap is measured from the last fix before it to the first one after. Under trees, the signal may be
lost on one side of a narrow field and found on the other, less than `--max-gap` away. That's sent
back as `missing_side`, if there was time to have walked farther. The time alone never sends a walk
back. There are limits:

- **Drift can hide it.** With 2 m of drift, about 1 in 10 such walks of a 10 m strip is exported
  without its end, and up to 4 in 10 of a 7 m strip. With 1 m, that's none and 3 in 100.
- **Ground behind a short neck is lost,** if the signal goes and comes back at the neck.
- **A phone that only records every few meters** can look the same, if the agent waits at the corner
  of a strip that's under twice that wide. The walk may then be sent back.

## Going straight over the way in
An agent who crosses the field and never finishes the lap may meet their way in, and so close a
piece of the field. If both passes are straight for 12 m before and after the crossing, and no later
lap closes the same ground in another way, the walk is sent back as `unfinished`. A whole lap can
make the same track, so agents should stop or turn where they began. These are the sound walks that
it costs:

| Of 500 sound walks that | Are `unfinished` | With 1.5 m of drift |
|-|-|-|
| make a whole lap, and stop or leave as they came | 1 | 2 |
| do so, but stop 3 to 12 m short | 6 | 4 |
| make a whole lap, and leave in any direction | 14 | 20 |
| do so, but stop 3 to 12 m short | 41 | 48 |
| double back, and leave in any direction | 6 | 6 |
| come straight over a hollow | 13 | 19 |
| go on past their start, and then leave | 1 | 1 |

A piece of a field is still exported in these cases:

- **Either pass begins, ends or turns within 12 m of the crossing,** or the walk stops within
  `--max-gap` before it. A turn is about 30 degrees or more. Drift blurs these limits by a few
  meters.
- **The passes look like laps that drift over each other.** That's if they run the same way and are
  within 8 m of each other 24 m on. It's also if they cross at under 20 degrees, and don't stay
  straight until they're 8 m apart on both sides, or at under about 7 degrees in any case.

## Crossing the field
The way in and the way out are no part of the boundary, even where they cross the field. They're
taken off, and the lap is judged without them. A track doesn't say where its lap began, so there are
limits:

- **A way within 4 m of the boundary is taken for the boundary,** and the strip beyond it is lost.
  That's 8 m if the way bends or begins less than 12 m outside the field, and 12 m if it first follows
  the boundary, or meets it at a glancing angle.
- **A walk that crosses the field and stops more than `--max-gap` short** is sent back if the ground
  beyond the crossing is large beside the opening: over twice its square, plus an allowance for
  drift. Otherwise it's read as a lap of the part that it did close, and a way out, which is
  exported unless it's `unfinished`. If its ways meet inside the field, it's read as a field with a
  notch.
- **A way in that follows the boundary for over 20 m and then crosses** looks like a first lap that
  left ground out. If the walk goes on to close another loop, it's sent back as `two_circuits`.
- **Two plots that are walked as one lap would be,** in along one facing side and out along the
  other, are read as one field. That takes sides within 8 m, or `--max-gap` after a straight way in.
- **A way across a hollow in the boundary** can look like the boundary. If it begins, ends or turns
  there, the walk may be sent back, or the hollow may be counted in the field.
- **A path just outside an unrecorded side can be taken for that side,** and the walk is then
  exported in spite of its gap.

These limits aren't all rare. In exact walks around six shapes, with the road in any direction:

| Of 500 walks that | Sent back | Exported wrongly |
|-|-|-|
| make a whole lap | 3 | none off by 15% |
| make a whole lap, coming straight over a hollow | 94 | 96 too large |
| have a gap of over 22 m | all | none |
| have such a gap, coming straight over a hollow | 472 | 28 |
| stop over 22 m short | 436 | 64, and 7 of those as under half of the field |

## Doubling back
An agent may follow the hedge to the farmer, turn round, and start the lap back the same way. The
way in then ends at the turn, and the lap is judged without it. A stretch that's walked out and back
is boundary if the walk goes around the field and comes back to it, and otherwise it's a spur. A lap
that doubles back and doesn't close has to finish within 8 m of its turn, or `--max-gap` if that's
less. Otherwise it's a `gap`. These are the sound walks that this costs:

| Of 500 sound walks that | Are sent back for it | With 1.5 m of drift |
|-|-|-|
| double back, and stop 3 to 12 m short | 130 | 133 |
| double back and make a whole lap | none | 1 |
| do so, and leave in any direction | none | 4 |
| come straight from the road, and stop 3 to 12 m short | 7 | 6 |
| do so, and leave in any direction | 12 | 13 |

The last two are ways that run close beside the lap's first side. Some tracks could be a lap or a
spur, so there are limits:

- **A lap that ends at a corner and goes straight on** looks like a larger field with a spur across
  it. It's read that way if the ways in and out run side by side, or draw together. So it's sent back
  as a `gap`, or if they meet, the ground between them is counted in the field.
- **A spur that ends where a lap could** is taken for boundary. That takes a tip within 8 m of a
  place where the walk stops or turns. So a spur beside an unwalked side can stand in for it, and one
  that reaches the far side near a corner can cut the field short or make `two_circuits`. A gap can
  be measured from a spur's tip too.
- **A spur near the end of a walk** looks like a lap that stops short and goes home along the hedge.
  That isn't held to 8 m, so its tip only has to be within `--max-gap` of the start.
- **A spur that comes within `--max-gap` of earlier track** can cut a field short too, if the walk
  never finishes its lap. So can one that the walk runs into, however far from its tip.
- **A lap that's small beside the ground between its ways** is read as a part that a spur cut off,
  and sent back as a `gap`. That takes over half as much ground again if the ways draw together, or
  over twice as much if they run side by side. It goes for a way out that doubles back as well.
- **A way in that goes farther around than the lap** is judged in its place.
- **A turn is placed about a meter short,** which adds that much to a gap beside it. If the agent
  lingers there for 45 seconds, it's placed at the middle of the pause.

In exact walks around the same shapes:

| Of 500 walks that | Sent back | Exported wrongly |
|-|-|-|
| double back and make a whole lap | 3 | none off by 15% |
| do so, and leave in any direction | 27 | 2 too large |
| make a whole lap, with a spur in any direction | 9 | none off by 15% |
| stop over 22 m short, with such a spur near the start | 487 | 13, and 3 of those as under half |
| double back, and stop over 22 m short | 481 | 19, and 12 of those as under half |

The way from the road may cross the field in these. test/visits.py has the figures with drift.

## What's proved, and what's tested
The proofs about output end at the rows of each list and the features of fields.geojson. Turning
those into CSV and JSON, and saving them, is only tested, by reading the files back. So is passing
the options on from the command line.

- **Outlines are closed, never cross themselves, and keep to the corner limit.** Each is checked on
  every run, in the exact coordinates that are written, and one that fails is not exported. It's
  proved that no outline skips the check, that sides which pass it meet only at their shared
  corners, and that all of a run's outlines keep to its limit. It's also proved that each field's
  feature has the outline of its last survey, as a closed ring. That simplifying finds an outline is
  only tested.
- **No corner has more decimals than were asked for.** It's proved that every survey's outline has
  the run's decimals and no more, and that a feature's ring has its outline's. It's proved that each
  corner is one of the simplified outline's, rounded to the nearest with halves away from zero, and
  that seven decimals leave an outline as it was. Only tested are that exactly that many digits are
  written, that leaving corners out changes no ground, and that no sound outline is refused.
- **A field's area is that of its outline as written.** It's proved that a feature's `area_m2` and
  `area_acres` are measured from the corners of its ring. The measuring is only tested, as is that
  the lists go by the rounded outlines.
- **A field's exported outline is that of its newest survey.** It's proved that a field's surveys are
  in the order that their walks began, so none is newer than the last, whose outline is exported.
  The `exported` column of surveys.csv and the change in area are only tested.
- **A gap beyond the allowed distance is never closed.** It's proved that dropping jumps adds and
  changes no fix, that each gap between the remaining fixes is still a single step of the cleaned
  path, and that a circuit has only that path's points. It's checked on every run that a circuit has
  no longer step, and proved that no survey skips that check. Only tested are that fixes are put on
  flat ground correctly, that only jumps are dropped, and that the points filled in between gaps
  stay near the fixes. So is that the circuit is the whole boundary, and doesn't get around a gap by
  a way, a spur or a short step across a strip. That has the limits above.
- **A second lap never doubles the area.** An outline that went around twice would cross itself, so
  it can't be exported. That one lap is found, and has the right area, is only tested.
- **A way across the field doesn't cut it short, or stand in for a gap.** This is only tested,
  within the limits above.
- **A loop that's closed only by going straight over the way in is never exported.** This is only
  tested, within the limits above.
- **A lap that doubles back is judged without its way in, and walking a stretch twice closes no
  gap.** This is only tested, within the limits above. For this rule and the two before it,
  test/visits.py makes 20,000 walks, half of them with drift, and fails if any kind of mistake
  becomes commoner than it is today.
- **Different farmers' fields are never merged.** It's proved that all of a field's surveys have its
  farmer. Recognizing a repeat survey is only tested.
- **Overlaps are flagged.** It's proved that two exported outlines whose bounding boxes meet, and
  whose measured overlap is at least 0.01 m², have a row of overlaps.csv and name each other in
  their features. The measuring is only tested, against a model that shares no code with it.
- **An overlap deeper than `--max-drift` is never `drift`, and is always in to-visit.csv.** It's
  proved that if the measured depth of two exported outlines' overlap is over the limit, its row of
  overlaps.csv doesn't say `drift`, and a row of to-visit.csv names both fields. It's also proved
  that a `dispute` is between two farmers, neither of whose outlines is rough.
- **A newest survey that gained or lost ground deeper than `--max-drift` is never `same`.** It's
  proved that the baseline follows the rule above, and that a survey is `same` just when neither
  measured depth is over the limit. If one is, for a newest survey, it's proved that the field's
  feature doesn't say `same` and that to-visit.csv has a row for the field. That each row of
  surveys.csv gets its own survey's change is only tested.
- **Measuring a depth is only tested,** against a model that shares no code with it. So are its
  place, comparing it with a limit, accuracy and doubt, the choice among the other kinds, and the
  order and counts of to-visit.csv. test/hedges.py fails if a mistake under "Disputes, changes and
  drift" becomes commoner.
- **No walk disappears.** It's proved that a row of input which is accepted is kept, that the fix of
  each row that's kept is in a walk with its farmer and name, and that no walk is made twice. It's
  proved that each walk has exactly one row of surveys.csv and walk-again.csv together, with its
  farmer, name and `walked_at`. Splitting the input into rows, reading their times and places, and
  passing each of them on, is only tested.
- **Rows on either side of a break of over six hours are never one walk.** It's proved that every
  walk is made from rows with no such break between them. That rows are parted nowhere else is proved
  of the splitting itself, and tested from the input on, against a plain model.

All tests use simulated walks. None has used a real phone's track.
