# walk2field

walk2field is a command for a farming service whose field agents record plots by walking around them
with a phone. It turns those GPS tracks into simple outlines with few corners, ready for a database.
On the way it drops pauses, jumps, small loops, second laps and the walk from the road, and it
recognizes repeat surveys of one field. It also tells you which plots have to be walked again, and
where a dispute or a change is worth sending someone to see.

Start with the example and [what to do with each file](#what-to-do-with-each-file). After those come
[the input](#the-input-and-the-options), [advice for field agents](#advice-for-field-agents) and
[what's proved](#whats-proved-and-whats-tested). The [limits](#limits) are at the end.

## Try it
From the top of this project, build the command and run it on the sample tracks:

    stet build
    tmp/main examples/village.csv --out tmp/village

The second command writes five files in tmp/village, and prints this:

    walks read:     4
    fields:         2
    rough outlines: 0
    overlaps:       1
    to walk again:  1
    disputes:       0
    duplicates:     0
    changed:        0
    unsure:         0

Amina's field was walked twice and Otieno's once, so there are two fields. They overlap by 6 m,
which GPS drift can explain, so that isn't a dispute. The walk around Wanjiru's plot has a 36 m gap,
and has to be done again.

The command remembers nothing between runs. When new tracks arrive, run it on the old and new files
together.

## What to do with each file
- **Load fields.geojson into the database,** or open it on a map. It has each field's newest
  outline, its area in m² and acres, the fields that it overlaps and is in dispute with, and its
  newest change.
- **Give walk-again.csv to the field agents.** It has each walk that couldn't be used, with the
  reason, some advice, and the place of any gap. Skip the rows whose `redone` is `yes`, since later
  walks have made up for those.
- **Send someone to the places in to-visit.csv,** starting from the top. It has each overlap and
  each change that's too large to put down to drift, with a place and advice. A row that's `unsure`
  may only need another run, and its advice says so.
- **Look in overlaps.csv before you rely on a shared boundary.** It has every pair of fields that
  overlap, largest first, with the depth and the kind. Those that are `drift` need no visit.
- **Keep surveys.csv as each field's history.** It has every usable walk, with its accuracy, and how
  much simplifying and rounding changed its area. It also shows how the field has changed since the
  previous survey, and since its baseline.

An outline is **rough** if it's anywhere more than twice `--tolerance` from the lap that was walked.
It's still exported. Walking again wouldn't help, but more corners or more decimals may.

These are the reasons that walk-again.csv gives:

| Reason | What it means |
|-|-|
| `no_signal` | The walk has no fix that's accurate enough. |
| `no_circuit` | The track doesn't go around a field. |
| `gap` | More than `--max-gap` of the boundary wasn't recorded, or a lap that doubled back stopped short. |
| `missing_side` | The part that wasn't recorded is short, but it stands for a whole side. |
| `unfinished` | The loop only closes because the track runs straight over its own way in. |
| `too_narrow` | The field is too narrow to measure with a phone. |
| `two_circuits` | The track goes around two different areas. |
| `tangled` | The track is too tangled to outline. |
| `needs_decimals` | Rounding spoils the outline. Run again with more decimals, and send nobody. |

The command exits with 0 once the files are written, even if there are overlaps or plots to walk
again. It exits with 2 for a bad option or row, having changed none of them, and with 3 if it can't
write them. Each file is replaced whole, but a run that's cut short may leave some old and some new,
so run it again.

## The input and the options
Give the command one or more UTF-8 CSV files. Each row is a **fix**, which is one position that a
phone recorded, and the rows may be in any order:

    farmer,walk,time,latitude,longitude,accuracy
    amina,march,2026-03-14T09:30:00+03:00,-0.300226,36.069731,4

A time needs its offset from UTC, and is reported in UTC. `accuracy`, in meters, is optional. `lat`,
`lon` and `lng` work as headings too, and other columns are ignored. No two columns may have the
same name.

Rows with the same farmer and walk are one walk, across all files, until there's a break of more
than six hours between them. That begins another walk, with the same name and its own `walked_at`. A
row with no coordinates or poor accuracy still counts as a row.

| Option | Default | What it sets |
|-|-|-|
| `--max-corners` | 12 | The most corners that an outline may have |
| `--max-gap` | 15 m | The longest unrecorded distance that may be closed, from 3 to 1000 |
| `--tolerance` | 3 m | How far a side may stray from the track to save a corner |
| `--min-area` | 200 m² | A smaller loop is removed, so lower this for smaller plots |
| `--max-accuracy` | 20 m | A fix whose accuracy is worse is dropped |
| `--max-drift` | 8 m | The deepest overlap or change that may be taken for drift, from 1 to 100 |
| `--decimals` | 7 | How many decimals of a degree each corner keeps, from 4 to 7 |

## Advice for field agents
- **Record one plot in each walk, with one phone.** A walk around two plots is sent back, and two
  phones that share a walk's name lose a plot.
- **Spell the farmer's name the same way each time.** "Amina" and "amina" are two farmers.
- **Use a new name to walk a plot again within six hours.** Otherwise it's read as a second lap, and
  the old outline is kept.
- **Check the phone's date, and wait for a good signal before you start.**
- **Start recording on the boundary if you can.** If you record the way from the road, keep it
  outside the field and its hollows, and go back the same way.
- **Walk the whole boundary once, steadily, and back to where you began.** Don't wait at the
  corners, since a pause rounds them off, and don't leave the boundary partway.
- **Stop or turn where you began.** If you go straight on over your way in, the walk is sent back.
- **If you turned round to start the lap, finish where you turned,** or at least within 8 m of it.
- **If the signal was lost, walk the lap again.** Take most care at the ends of a narrow strip under
  trees, where the loss may go unnoticed.

## What's proved, and what's tested
*Proved* means that it holds for every input. *Checked* means that the program tests its own answer
on every run. *Tested* means that it held on simulated walks. No test has used a real phone's track.

These are only tested, and every rule below depends on some of them:

- **Reading and writing:** reading the options and the CSV, and writing the results as CSV and JSON.
- **Finding the boundary:** that an outline follows the field that was walked, and is found whenever
  it can be. That has the limits below.
- **Measuring:** putting fixes on flat ground, and measuring areas, overlaps and depths. Overlaps
  and depths are compared with separate models.

These are the rules, with what is proved and what is only tested of each:

- **Outlines are closed, never cross themselves, and keep to the corner limit.** Each outline is
  checked in the exact coordinates that are written, and isn't exported if it fails. It's proved
  that none skips the check, that one which passes can't cross or touch itself, and that its ring is
  closed.
- **No corner has more decimals than were asked for.** It's proved that each corner is rounded to
  the nearest, with halves away from zero, and that seven decimals change nothing. It's only tested
  that leaving out a corner that's no longer a turn changes no ground.
- **A field's area is that of its outline as written.** It's proved that `area_m2` and `area_acres`
  in fields.geojson are measured from the corners there. It's only tested that the lists use the
  same rounded outlines.
- **A field's exported outline is that of its newest survey.** This is proved for fields.geojson. A
  walk that's sent back isn't a survey, so an older outline may be exported though there's a newer
  walk. The `exported` column of surveys.csv and the change in area are only tested.
- **A gap beyond the allowed distance is never closed.** Each lap is checked for a step longer than
  `--max-gap`. It's proved that no survey skips the check, that dropping jumps adds or moves no fix,
  and that cleaning the track leaves each gap as one step. It's only tested that nothing but jumps
  is dropped, and that the cleaned track stays near the fixes. So is that a path, a spur or a step
  across a strip doesn't stand in for the missing boundary, which has the limits below.
- **A second lap never doubles the area.** An outline that went around twice would cross itself, so
  it can't be exported. Picking out one lap is only tested.
- **The way in is no part of the boundary.** A way across the field, in or out, doesn't cut it
  short, and a loop that's closed only by going straight over the way in isn't exported. A lap that
  doubles back is judged without its way in, and walking a stretch twice closes no gap. All of this
  is only tested, within the limits below. test/laps.py makes 24,000 walks, half of them with
  drift, and fails if any kind of mistake becomes commoner.
- **Different farmers' fields are never merged.** It's proved that all of a field's surveys have the
  same farmer. Recognizing a repeat survey is only tested.
- **Overlaps are flagged.** It's proved that two exported outlines whose overlap measures at least
  0.01 m² have a row in overlaps.csv, and name each other in fields.geojson. Older outlines, and
  walks that are sent back, aren't compared.
- **An overlap deeper than `--max-drift` is never `drift`, and is always in to-visit.csv.** This is
  proved, for the depth as it's measured. It's also proved that an overlap is only judged a
  `dispute` between two farmers, neither of whose outlines is rough. The rest of choosing between
  `dispute`, `duplicate` and `unsure` is only tested, as is that each file shows the kind that was
  chosen.
- **A newest survey that gained or lost ground deeper than `--max-drift` is never `same`.** It's
  proved that fields.geojson doesn't say `same` for it, and that the field is in to-visit.csv. The
  depth is measured against the baseline, which is proved to be chosen as described below. Choosing
  between `grown`, `shrunk`, `moved` and `unsure` is only tested. So are the changes in surveys.csv,
  and the order, places and counts of to-visit.csv. test/hedges.py fails if drift is taken for a
  dispute or a change more often, or a real one is missed more often.
- **No walk disappears.** It's proved that every fix that's read goes into a walk with its farmer
  and name, and that each walk has exactly one row, in either surveys.csv or walk-again.csv. That's
  about walks, and not plots. Noticing a second plot in a walk, and whether a walk is `redone`, are
  only tested, within the limits below.
- **A gap doesn't make a wide field `too_narrow`, and a pointed plot keeps its area.** These are
  only tested too. test/plots.py fails if a mistake with them, or with two plots, becomes commoner.
- **Rows on either side of a break of over six hours are never one walk.** This is proved. It's also
  proved that the step which splits a walk's rows does so nowhere else.

## How disputes and changes are judged
Two outlines have shared ground, and ground that only one has. Such ground's **depth** is the
greatest distance from a place in it to the farther of the two boundaries. So a hedge that's moved
10 m gives 10, and a thin strip that's cut 25 m shorter gives 25. Depths are rounded up to tenths,
and are up to 0.3 too great.

A survey's **accuracy** is the median of its fixes', leaving out those worse than `--max-accuracy`,
or 0 if they give none. Ground is **in doubt** if either outline is rough, or it's no deeper than
the two accuracies together. An overlap gets the first kind that fits:

| Kind | When it's given |
|-|-|
| `drift` | It's no deeper than `--max-drift`, and at most half of the smaller field |
| `unsure` | It's in doubt |
| `duplicate` | Both fields are one farmer's |
| `dispute` | Any other |

Each later survey is compared with its field's **baseline**. Ground that's gained or lost counts if
it's deeper than `--max-drift` and not in doubt, and the change is `grown`, `shrunk`, or `moved` for
both. If neither counts, it's `unsure` when either is that deep, and otherwise `same`. The baseline
is the first survey, so that a hedge can't creep unnoticed. A later one takes its place if it's
`grown`, `shrunk` or `moved`, or if it's `unsure` and more accurate. So a change leaves the list
once another walk finds the field the same. A survey that's too unlike its field, as when 40% of the
ground is lost, is read as a second field, and is usually listed as a `duplicate`.

to-visit.csv has disputes first, then duplicates, changes and unsure rows, each with the largest
first. Its place is where the depth is reached. The summary's last four lines count its rows.

## Fewer decimals
For a database that keeps fewer than seven decimals, pass `--decimals`. Each survey's corners are
rounded to the nearest, with halves going away from zero, and fields.geojson has exactly that many
decimals. Areas, shifts, roughness, repeats, overlaps and changes all go by the rounded outlines.
`walked_area_m2` and gaps don't, and the places in the lists keep seven decimals.

**With five decimals a corner can move 0.8 m, and with four, 7.9 m.** That's 0.56 m or 5.6 m both
east and north, at the equator. The smaller the plot, the more that does to its area.
test/decimals.py rounds 500 plots of each shape, and their areas change by this much:

| Plot | Five decimals, usually | At most | Four decimals, usually | At most |
|-|-|-|-|-|
| 100 by 100 m | 0.3% | 1.2% | 3% | 16% |
| 50 by 50 m | 0.6% | 3.4% | 6% | 32% |
| 20 by 20 m | 1.6% | 7% | 19% | 63% |
| 60 by 8 m | 2.7% | 15% | 34% | 126% |

So use five if you can. Four also has these costs:

- **About 4 in 10 outlines are rough,** since rounding alone can move them over twice the default
  `--tolerance`. Their disputes and changes are then only `unsure`. The advice is more corners or
  more decimals. A larger `--tolerance` works too.
- **A corner's places are 11 m apart,** which is over the default `--max-drift`. So drift
  is often listed as a dispute or a change, and a repeat survey may become a second field.
- **A narrow plot may not be exported.** If its rounded sides cross or touch, or have no ground
  between them, its walk is in walk-again.csv as `needs_decimals`. It isn't a survey, so it has no
  overlaps, and an older outline of the field may be exported. That happened to 31 of the 500 strips
  above, and to none with five decimals. Run again with more, rather than sending someone.

A corner that's no longer a turn once it's rounded is left out, as when two become one. So is an arm
or a notch that's left with no width.

## For programmers
`stet prove` proves the claims, and `stet test --scripts` runs the tests and the scripts. NOTES.md
has the rules that the program has to keep.

src/survey.stet takes one walk from its fixes to an outline. Within that, src/circuit.stet chooses
the lap, and src/objections.stet lists the reasons for sending a walk back, in their order.
src/batch.stet then gathers the surveys into fields, overlaps and changes.

Each module's tests are beside it, and those in src/command/ run the whole command, with a file for
each subject. The scripts in test/ run the built program on thousands of simulated walks, and give
most of the counts below.

## Limits
A track doesn't say what the agent meant, and a phone's position drifts. So some sound walks are
sent back, and a few flawed ones are exported. The **way in** is the part of a walk before its lap,
and the **way out** is the part after it. A **spur** is a stretch that's walked out and back. An
**exact** walk is a simulated one with no drift.

### Areas and speed
An area is only as good as the GPS. In simulated walks with 2 m of drift, areas were within 4% for a
field of 3 hectares, 20% for a quarter of a hectare, and 45% for a 20 m plot or a 12 m strip. A
pause rounds off a corner within 8 m of it. Stopping for half a minute at every corner takes about
10% off a 20 m plot, and 1% off one of 80 by 50 m. With 2 m of drift, about a quarter of repeats of
a 16 m plot or an 8 m strip become a second field, whose overlap with the first is listed.

2,000 walks take about 3 seconds. One walk's time grows with the square of its length, and is about
5 seconds for a 40 km boundary. A phone that's left on for a four-hour drive can take 20.

### Drift that's taken for a dispute or a change
test/hedges.py walks 1,000 plots of about 60 by 50 m twice each. They share 1,935 hedges. With the
default options, and no hedge moved, drift is taken for these:

| Drift | Accuracy given | Disputes | Changes, of 1,000 | `unsure` rows |
|-|-|-|-|-|
| 1 m | none | none | none | none |
| 2 m | none | 12 | 75 | none |
| 2 m | 5 m | 1 | 10 | 76 |
| 3 m | none | 119 | 489 | none |
| 3 m | 7 m | 1 | 18 | 589 |

Then 500 of the farmers push a hedge 15 m into the next plot, which should give a dispute and a
change for each:

| Drift | Accuracy given | Disputes missed | Changes missed | Only `unsure`, of all 1,000 |
|-|-|-|-|-|
| 1 m | none | none | none | none |
| 2 m | none | 1 | 1 | none |
| 2 m | 5 m | 1 | 1 | 10 |
| 3 m | none | 12 | 11 | none |
| 3 m | 7 m | 12 | 11 | 247 |

The drift is a standard deviation both east and north, and wanders over about 100 seconds. A longer
boundary gives it more chances to pass the limit. With 3 m of it the list is no longer short, and
raising `--max-drift` shortens it at the cost of more misses.

### Losing the signal
A gap is measured from the last fix before it to the first one after. Under trees, the signal may be
lost on one side of a narrow field and found on the other, less than `--max-gap` away. That's sent
back as `missing_side`, if there was time to have walked farther. The time alone never sends a walk
back. There are limits:

- **Drift can hide it.** With 2 m of drift, about 1 in 10 such walks of a 10 m strip is exported
  without its end, and up to 4 in 10 of a 7 m strip. With 1 m, that's none and 3 in 100.
- **Ground behind a short neck is lost,** if the signal goes and comes back at the neck.
- **A phone that only records every few meters** can look the same, if the agent waits at the corner
  of a strip that's under twice that wide. The walk may then be sent back.

### Going straight over the way in
An agent who crosses the field and never finishes the lap may meet their way in, and so close a
piece of the field. If both passes are straight for 12 m before and after the crossing, and no later
lap closes the same ground in another way, the walk is sent back as `unfinished`. A whole lap can
make the same track, and these are the sound walks that it costs:

| Of 500 sound walks that | Are `unfinished` | With 1.5 m of drift |
|-|-|-|
| make a whole lap, and stop or leave as they came | 1 | 2 |
| do so, but stop 3 to 12 m short | 6 | 4 |
| make a whole lap, and leave in any direction | 14 | 20 |
| do so, but stop 3 to 12 m short | 41 | 48 |
| double back, and leave in any direction | 6 | 6 |
| come straight over a hollow | 12 | 18 |
| go on past their start, and then leave | 1 | 1 |

A piece of a field is still exported in these cases:

- **Either pass begins, ends or turns within 12 m of the crossing,** or the walk stops within
  `--max-gap` before it. A turn is about 30 degrees or more. Drift blurs these limits by a few
  meters.
- **The passes look like laps that drift over each other.** That's if they run the same way and are
  within 8 m of each other 24 m on. It's also if they cross at under 20 degrees, and don't stay
  straight until they're 8 m apart on both sides, or at under about 7 degrees in any case.

### Crossing the field
The way in and the way out are no part of the boundary, even where they cross the field. They're
taken off, and the lap is judged without them. A track doesn't say where its lap began, so there are
limits:

- **A way within 4 m of the boundary is taken for the boundary,** and the strip beyond it is lost.
  That's 8 m if the way bends or begins less than 12 m outside the field, and 12 m if it first
  follows the boundary, or meets it at a glancing angle.
- **A walk that crosses the field and stops more than `--max-gap` short** is sent back if the ground
  beyond the crossing is large beside the opening: over twice its square, plus an allowance for
  drift. Otherwise it's read as a lap of the part that it did close, and a way out, which is
  exported unless it's `unfinished`. If its ways meet inside the field, it's read as a field with a
  notch.
- **A way in that follows the boundary for over 20 m and then crosses** looks like a first lap that
  left ground out. If the walk goes on to close another loop, it's sent back as `two_circuits`.
- **Two plots that are walked as one lap would be,** in along one facing side and out along the
  other, are read as one field. That takes sides within 8 m, or `--max-gap` after a straight way in.
- **A way across a hollow in the boundary** can look like the boundary. If it begins, ends or turns
  there, the walk may be sent back, or the hollow may be counted in the field.
- **A way that cuts across the field and comes near the boundary again** could be a side itself. Of
  the two routes between those places, the longer is taken for the boundary. If the track can still
  be read two ways, and the longer lap reaches over 12 m outside the other, it's sent back as
  `two_circuits`. That costs about 1 in 1,000 whole laps whose ways begin, end or turn anywhere in
  the field. A way that bends, or begins on the boundary, is still taken for a side now and then:
  in 2 of 16,500 such walks, and 9 with 1.5 m of drift.
- **A path just outside an unrecorded side can be taken for that side,** and the walk is then
  exported in spite of its gap.

These limits aren't all rare. In exact walks around six shapes, with the road in any direction:

| Of 500 walks that | Sent back | Exported wrongly |
|-|-|-|
| make a whole lap | 3 | none off by 15% |
| make a whole lap, coming straight over a hollow | 92 | 95 too large |
| make a whole lap, and begin and end inside the field | 10 | 4 too large |
| make a whole lap, and turn inside the field on both ways | 22 | 2 too large |
| have a gap of over 22 m | all | none |
| have such a gap, coming straight over a hollow | 472 | 28 |
| stop over 22 m short | 436 | 64, and 7 of those as under half of the field |

### Doubling back
An agent may follow the hedge to the farmer, turn round, and start the lap back the same way. The
way in then ends at the turn, and the lap is judged without it. A stretch that's walked out and back
is boundary if the walk goes around the field and comes back to it, and otherwise it's a spur. A lap
that doubles back and doesn't close has to finish within 8 m of its turn, or `--max-gap` if that's
less. Otherwise it's a `gap`. These are the sound walks that this costs:

| Of 500 sound walks that | Are sent back for it | With 1.5 m of drift |
|-|-|-|
| double back, and stop 3 to 12 m short | 130 | 133 |
| double back and make a whole lap | none | 1 |
| do so, and leave in any direction | none | 4 |
| come straight from the road, and stop 3 to 12 m short | 7 | 6 |
| do so, and leave in any direction | 12 | 13 |

The last two are ways that run close beside the lap's first side. Some tracks could be a lap or a
spur, so there are limits:

- **A lap that ends at a corner and goes straight on** looks like a larger field with a spur across
  it. It's read that way if the ways in and out run side by side, or draw together. So it's sent
  back as a `gap`, or if they meet, the ground between them is counted in the field.
- **A spur that ends where a lap could** is taken for boundary. That takes a tip within 8 m of a
  place where the walk stops or turns. So a spur beside an unwalked side can stand in for it, and
  one that reaches the far side near a corner can cut the field short or make `two_circuits`. A gap
  can be measured from a spur's tip too.
- **A spur near the end of a walk** looks like a lap that stops short and goes home along the hedge.
  That isn't held to 8 m, so its tip only has to be within `--max-gap` of the start.
- **A spur that comes within `--max-gap` of earlier track** can cut a field short too, if the walk
  never finishes its lap. So can one that the walk runs into, however far from its tip.
- **A lap that's small beside the ground between its ways** is read as a part that a spur cut off,
  and sent back as a `gap`. That takes over half as much ground again if the ways draw together, or
  over twice as much if they run side by side. It goes for a way out that doubles back as well.
- **A way in that goes farther around than the lap** is judged in its place.
- **A turn is placed about a meter short,** which adds that much to a gap beside it. If the agent
  lingers there for 45 seconds, it's placed at the middle of the pause.

In exact walks around the same shapes:

| Of 500 walks that | Sent back | Exported wrongly |
|-|-|-|
| double back and make a whole lap | 3 | none off by 15% |
| do so, and leave in any direction | 27 | 2 too large |
| make a whole lap, with a spur in any direction | 9 | none off by 15% |
| stop over 22 m short, with such a spur near the start | 487 | 13, and 3 of those as under half |
| double back, and stop over 22 m short | 481 | 19, and 12 of those as under half |

The way from the road may cross the field in these. test/laps.py has the figures with drift.

### Two plots in one walk
A walk that goes around other ground is `two_circuits`, in either order, and is only `redone` once
later outlines cover 70% of each plot. A **plot** is a loop of at least `--min-area` that's over 8 m
wide. It may be open by half its width, or by as much as a lap that's exported. There are limits:

- **A plot that's thinner or more open than that may go unmentioned.** A strip of 7.5 m is taken
  for a path, though it's exported if it's walked alone. So is a plot within 12 m of the other.
- **Plots that touch, or nearly do, may be joined,** with ground that's in neither. And with drift,
  a small plot behind a long neck is sometimes cut off with it, or forgotten once the large one is
  redone.
- **Ground between the ways can pass for a plot.** The walk then stays on the list until it's taken
  out of the input. That happens to about 1 in 8 of the sound walks that are sent back.
- **A loop under 8 m wide isn't judged consistently,** in a walk that also doubles back or goes
  around ground between its ways. It may or may not count among the plots that have to be covered.
  That was so for about 1 in 10,000 random tracks.

### Narrow and pointed plots
A field that's under 6 m wide on average is `too_narrow`. So is one under 12 m whose walk goes out
and back beyond an end, since drift may have closed a longer strip there. A thin loop between the
ways in and out is only a path, so a wide field with a gap is a `gap`.

A circuit stops where a tip is 3 m wide. The plot counts as **pointed** if both sides run straight
to that tip for 24 m or more, from where it's 12 m wide, and it then ends where they would meet.
Straight means within 0.4 m of a line, on average. A looser rule would cut more strips short. The
tip keeps two corners if one would make the outline rough, or change its area by over 4%, and
`--max-corners` has room. There are limits:

- **A plot that's nowhere 12 m wide isn't pointed,** and a long one is refused.
- **Drift bends the sides,** and a way across the thin part can cut it. test/plots.py walks
  triangles that are 100 to 200 m long and 14 to 20 m wide:

  | Of 300 triangles | Sent back | With 1.5 m of drift |
  |-|-|-|
  | with no way in | none | 150 |
  | with the road in any direction | 10 | 162 |

- **A lap that stops far short and comes back beside itself** can look like a bent strip. With
  drift, about 1 in 40 such walks is `too_narrow`, and 1 in 20 is exported as that strip.

### Other limits
- **A change can skip to-visit.csv.** An `unsure` survey that's more accurate becomes the baseline,
  so if another arrives before the next run, the field is `same`.
- **A small plot's change goes by depth alone,** so a 20 m plot can lose a third and be `same`. A
  fuller second lap that's within 12 m of the first is ignored too.
- **A divided field keeps its old outline,** with a `duplicate` and a `dispute`, until the old walk
  is taken out of the input.
- **A jump that lasts over a minute** is usually sent back, but may be exported as a smaller field.
- **Two phones with one farmer and walk** lose one plot as jumps. Only `dropped_fixes` shows it.
- **A date in the future isn't refused,** so that survey stays the exported one.
- **A bend in the road can be taken for boundary** when a side is missing. The gap is then
  misplaced, and the walk may never be `redone`.
- **Names that look alike may be two farmers,** as when ũ is stored as one character or as two.
- **An outline's shift isn't measured along its sides.** With a
  large `--tolerance` and few corners, a side across a hollow may not be marked as rough.
