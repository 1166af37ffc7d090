// These tests run the real main on a simulated machine.
import json { Json }
import server/scenarios { CommandResult, check_concurrent, read_file, run_command, write_file }
import ./cleaning { Sample }
import ./command/runs { Summary, are_near, csv_of, output, sheet, with_input, with_run }
import ./earth { Position }
import ./figures
import ./phone { record, stroll, walk_of, with_hole }
import ./plane { Point }
import ./shapes { around, laps, points, rectangle }
import ./survey { Reason }

// Amina's field is walked twice and overlaps Otieno's. The walk around Wanjiru's has a 30 m gap.
fn village() -> List<Walk> {
  [
    walk_of("amina", 1, record(around(0, 0, 50, 40))),
    walk_of("otieno", 2, record(around(50, 0, 90, 40))),
    walk_of("amina", 3, record(around(0, 0, 55, 40))),
    walk_of("wanjiru", 4, with_hole(record(around(0, 100, 50, 150)), 11, 29)),
  ]
}

test "the outlines are written as GeoJSON, with a summary" with scenarios {
  with_run(village(), Summary { fields: 2, overlaps: 1, to_walk_again: 1 }, () => {
    expect output("fields.geojson") == village_geojson
  })
}

const village_geojson: Str = embed "../test/expected/fields.geojson"

test "the lists have each survey, overlap and plot to walk again" with scenarios {
  with_input(village(), () => {
    expect run_command("in.csv --out out").exit_code == 0
    expect sheet("surveys.csv").lines() == [
      "amina-1,amina,w1,2026-01-01T08:00:00Z,no,1994.9,1991.0,-0.2,,4,0.9,no,0,0.0,,,,,",
      "amina-1,amina,w3,2026-01-03T08:00:00Z,yes,2194.8,2190.4,-0.2,10.0,4,0.9,no,0,0.0,"
        + "2026-01-01T08:00:00Z,199.6,0.2,5.1,same",
      "otieno-1,otieno,w2,2026-01-02T08:00:00Z,yes,1594.3,1591.2,-0.2,,4,0.7,no,0,0.0,,,,,",
    ]
    expect sheet("overlaps.csv").lines()
      == ["amina-1,amina,otieno-1,otieno,no,193.8,8.8,12.2,5.0,drift"]
    expect sheet("walk-again.csv").lines()
      == ["wanjiru,w4,2026-01-04T08:00:00Z,no,gap,30.0,-0.2990956,36.0702246,{Reason.gap.advice}"]
  })
}

test "to-visit.csv has what drift doesn't explain" with scenarios {
  with_input(village(), () => {
    header = "\u{feff}kind,field,farmer,other_field,other_farmer,area_m2,depth_m,latitude,"
      + "longitude,advice\n"
    expect run_command("in.csv --out out").exit_code == 0
    expect output("to-visit.csv") == header

    expect run_command("in.csv --out out --max-drift 4").exit_code == 0
    expect sheet("to-visit.csv").lines() == [
      "dispute,amina-1,amina,otieno-1,otieno,193.8,5.0,-0.2998194,36.0704496,"
        + visits.Reason.dispute.advice,
      "grown,amina-1,amina,,,199.8,5.1,-0.2996391,36.0704940," + visits.Reason.grown.advice,
    ]
  })
}

test "a plot that has been walked again is no longer asked for" with scenarios {
  with_input(village(), () => {
    write_file("later.csv", csv_of([walk_of("wanjiru", 5, record(around(2, 102, 52, 152)))]))
    expect run_command("later.csv in.csv --out out").stdout.contains("to walk again:  0")
    expect sheet("walk-again.csv").lines()
      == ["wanjiru,w4,2026-01-04T08:00:00Z,yes,gap,30.0,-0.2990956,36.0702246,"]
  })
}

test "a farmer's name can't run as a formula in a spreadsheet" with scenarios {
  with_input(village(), () => {
    write_file("in.csv", csv_of(village()).replace("wanjiru", "=1+1"))
    expect run_command("in.csv --out out").exit_code == 0
    expect sheet("walk-again.csv").lines()[0].contains("'=1+1")

    write_file("in.csv", csv_of(village()).replace("otieno", "=1+1"))
    expect run_command("in.csv --out out --max-drift 1").exit_code == 0
    expect sheet("to-visit.csv").lines()[0].starts_with("dispute,amina-1,amina,'=1+1-1,'=1+1,")
  })
}

test "the options reach the rules" with scenarios {
  with_input(village(), () => {
    expect run_command("in.csv -o out --max-gap 31").stdout.contains("fields:         3")
    expect run_command("in.csv -o out --min-area 1800").stdout.contains("fields:         1")
    expect run_command("in.csv -o out --max-corners 3").stdout.contains("rough outlines: 2")
    expect output("fields.geojson").count(`"corners":3,`) == 2
    expect run_command("in.csv -o out --tolerance 50").exit_code == 0
    expect output("fields.geojson").count(`"corners":3,`) == 2

    expect run_command("in.csv -o out --max-drift 1").exit_code == 0
    expect sheet("overlaps.csv").of("amina").column("kind") == ["dispute"]
    expect sheet("surveys.csv").of("amina").column("change") == ["", "grown"]
    expect output("fields.geojson").contains(`"overlaps":["otieno-1"],"disputes":["otieno-1"]`)
    expect output("fields.geojson").contains(`"overlaps":["amina-1"],"disputes":["amina-1"]`)
    expect run_command("in.csv -o out --max-drift 100").exit_code == 0
    expect sheet("overlaps.csv").of("amina").column("kind") == ["drift"]

    write_file(
      "poor.csv",
      csv_of(village()).replace("\n", ",25\n").replace("lon,25", "lon,accuracy"),
    )
    expect run_command("poor.csv -o out").stdout.contains("fields:         0")
    expect run_command("poor.csv -o out --max-accuracy 25").stdout.contains("fields:         2")
  })
}

test "any accuracy that's allowed can be written" with scenarios {
  with_input(village(), () => {
    text = csv_of(village()).replace("\n", ",1e20\n").replace("lon,1e20", "lon,accuracy")
    write_file("poor.csv", text)
    expect run_command("poor.csv -o out --max-accuracy 1e20").exit_code == 0
    expect sheet("surveys.csv").of("amina").column("accuracy_m")[0] == "100000000000000000000.0"
  })
}

test "bad options and bad input exit with 2, and write nothing" with scenarios {
  with_input(village(), () => {
    write_file("bad.csv", "farmer,walk,time,lat,lon\n,1,2026-01-01T08:00:00Z,0,36\n")
    expect run_command("in.csv bad.csv -o out")
      == CommandResult { exit_code: 2, stderr: "walk2field: bad.csv:2: the farmer is blank\n" }
    expect run_command("x.csv -o out")
      == CommandResult { exit_code: 2, stderr: "walk2field: x.csv: no such file or folder\n" }
    for option in [
      "--max-corners 2", "--max-gap 2", "--max-gap nan", "--tolerance 0", "--min-area 0",
      "--max-drift 0.9", "--max-drift 100.1", "--max-drift nan", "--max-drift far",
    ] {
      expect run_command("in.csv -o out {option}").exit_code == 2
    }

    expect read_file("out/fields.geojson") is none
  })
}

test "an input is never overwritten" with scenarios {
  with_input(village(), () => {
    name = each(Output.all).file_name
    write_file(name, csv_of(village()))
    expect run_command("{name} -o .") == CommandResult {
      exit_code: 2,
      stderr: "walk2field: {name} would be overwritten, so choose another --out\n",
    }

    expect read_file(name) == csv_of(village())
  })
}

test "output that can't be written exits with 3" with scenarios {
  with_input(village(), () => expect run_command("in.csv -o in.csv/out").exit_code == 3)
}

test "two runs at once leave the files of one of them" with scenarios {
  with_input(village(), () => check_concurrent("in.csv -o out", "in.csv -o out --max-gap 31"))
}

// From the road, across a field of 4,000 square meters, and once around it.
fn across_and_around() -> List<Point> {
  points([(40, 90), (40, 0), (80, 0), (80, 50), (0, 50), (0, 0), (40, 0)])
}

fn has_whole_field() -> Bool {
  sheet("surveys.csv").of("amina").column("corners").all(corners => corners == "4")
    and are_near(sheet("surveys.csv").of("amina").column("outline_area_m2"), 4000, 2)
}

fn expect_overlap_of_whole_field() {
  expect has_whole_field()
    and are_near(sheet("overlaps.csv").of("amina").column("overlap_m2"), 400, 5)
}

test "a walk that crosses the field gives all of it, and its overlap" with scenarios {
  neighbor = walk_of("otieno", 2, stroll(around(-30, 5, 10, 45)))
  walk = walk_of("amina", 1, stroll(across_and_around()))
  with_run([walk, neighbor], Summary { fields: 2, overlaps: 1, disputes: 1 }, () => {
    expect_overlap_of_whole_field()
  })
}

test "a walk that crosses the field repeats its earlier survey" with scenarios {
  earlier = walk_of("amina", 1, stroll(around(0, 0, 80, 50)))
  later = each(
    walk_of("amina", 2, stroll(points([
      (-30, 60),
      (30, 0),
      (0, 0),
      (0, 50),
      (80, 50),
      (80, 0),
      (30, 0),
    ]))),
    walk_of("amina", 2, stroll(across_and_around() + across_and_around()[..1])),
    walk_of("amina", 2, stroll(across_and_around() + across_and_around()[2..])),
    walk_of("amina", 2, stroll(points([
      (40, 0),
      (80, 0),
      (80, 50),
      (0, 50),
      (0, 0),
      (35, 0),
      (35, 90),
    ]))),
  )

  with_run([earlier, later], Summary { fields: 1 }, () => { expect has_whole_field() })
}

test "a walk that crosses the field is sent back for a gap in its lap" with scenarios {
  // Nothing is recorded from (0, 40) to (0, 10).
  var walk = walk_of("amina", 1, stroll(across_and_around()))
  walk.fixes.remove_range(55, 60)
  with_run([walk], Summary { to_walk_again: 1 }, () => {
    expect sheet("walk-again.csv").lines()
      == ["amina,w1,2026-01-01T08:00:00Z,no,gap,30.0,-0.2997740,36.0700000,{Reason.gap.advice}"]
  })
}

test "a figure of eight, or a return by another route, is two circuits" with scenarios {
  walk = each(
    walk_of("amina", 1, stroll(points([(0, 0), (80, 50), (80, 0), (0, 50), (0, 0)]))),
    walk_of("amina", 1, stroll(points([
      (0, -80),
      (0, 0),
      (80, 0),
      (80, 50),
      (0, 50),
      (0, 0),
      (40, 0),
      (40, -80),
      (0, -80),
    ]))),
  )

  with_run([walk], Summary { to_walk_again: 1 }, () => {
    expect sheet("walk-again.csv").of("amina").column("reason") == ["two_circuits"]
  })
}

// From the road, along the hedge to the farmer, and from there once around the way that it came.
fn back_along_the_hedge() -> List<Point> {
  points([(0, -60), (0, 0), (40, 0), (0, 0), (0, 50), (80, 50), (80, 0), (40, 0)])
}

test "a lap that doubles back along its way in repeats its earlier survey" with scenarios {
  earlier = walk_of("amina", 1, stroll(around(0, 0, 80, 50)))
  later = each(
    walk_of("amina", 2, stroll(back_along_the_hedge())),
    walk_of("amina", 2, stroll(points([
      (0, -60),
      (0, 50),
      (80, 50),
      (0, 50),
      (0, 0),
      (80, 0),
      (80, 50),
    ]))),
    walk_of("amina", 2, stroll(points([
      (0, 0),
      (30, 0),
      (0, 0),
      (0, 50),
      (80, 50),
      (80, 0),
      (30, 0),
    ]))),
  )

  with_run([earlier, later], Summary { fields: 1 }, () => { expect has_whole_field() })
}

test "a lap that doubles back along a whole side gives the field and its overlap" with scenarios {
  walk =
    walk_of("amina", 1, stroll(points([(0, -60), (0, 50), (0, 0), (80, 0), (80, 50), (0, 50)])))
  neighbor = walk_of("otieno", 2, stroll(around(-30, 5, 10, 45)))
  with_run([walk, neighbor], Summary { fields: 2, overlaps: 1, disputes: 1 }, () => {
    expect_overlap_of_whole_field()
  })
}

// Expects that the walk is sent back for a gap of this many meters, whose middle is at this place.
fn expect_gap(walk: Walk, meters: F64, middle: Point) {
  place = shapes.nakuru().position(middle) else panic("a test's walk is near Nakuru")
  with_run([walk], Summary { to_walk_again: 1 }, () => {
    expect sheet("walk-again.csv").of("amina").column("reason") == ["gap"]
    expect are_near(sheet("walk-again.csv").of("amina").column("gap_m"), meters, 1)
    expect sheet("walk-again.csv").of("amina").column("gap_latitude")
      == ["{figures.degrees(place.latitude)}"]
    expect sheet("walk-again.csv").of("amina").column("gap_longitude")
      == ["{figures.degrees(place.longitude)}"]
  })
}

test "a lap that doubles back is sent back for the gap that it really has" with scenarios {
  // Nothing is recorded from (25, 50) to (55, 50).
  var walk = walk_of("amina", 1, stroll(back_along_the_hedge()))
  walk.fixes.remove_range(44, 49)
  expect_gap(walk, 30, Point { x: 40, y: 50 })
}

test "a lap that doubles back and stops short is sent back for what's left" with scenarios {
  walk = walk_of("amina", 1, stroll(back_along_the_hedge()[..7] + points([(70, 0)])))
  expect_gap(walk, 30, Point { x: 55, y: 0 })
}

test "a second plot isn't left out because its lap doubles back" with scenarios {
  first = points([(-60, 0), (-140, 0), (-140, 50), (-60, 50), (-60, 0)])
  second = points([(0, 0), (0, 50), (80, 50), (0, 50), (0, 0), (80, 0), (80, 50)])
  with_run([walk_of("amina", 1, stroll(first + second))], Summary { to_walk_again: 1 }, () => {
    expect sheet("walk-again.csv").of("amina").column("reason") == ["two_circuits"]
  })
}

test "three sides that are walked out and back still have a gap" with scenarios {
  walk = walk_of("amina", 1, stroll(points([
    (0, 0),
    (80, 0),
    (80, 50),
    (0, 50),
    (80, 50),
    (80, 0),
    (0, 0),
  ])))
  expect_gap(walk, 50, Point { x: 0, y: 25 })
}

// Plots are 30 m squares. Those that are a step apart overlap, and those two steps apart don't.
type Step = Int where 0 <= it <= 2
type Flaw = sound | has_gap | no_signal
data Job { farmer: Step, east: Step, north: Step, flaw: Flaw }
type Jobs = List<Job> where it.size <= 6

// The second has to be quoted, and the third is the id of the first one's first field.
const farmers: List<Text> = ["amina", "Wanjirũ \"Shiro\", of Molo", "amina-1"]

// The walk is named after its day.
fn Job.rows(self, day: Int) -> List<Text> {
  lap = record(laps(rectangle(F64(20 * @east), F64(20 * @north), 30, 30), 1))
  walk = walk_of("", day, if @flaw is :has_gap { with_hole(lap, 35, 20) } else { lap })
  farmer = "\"{farmers[@farmer].replace("\"", "\"\"")}\""
  walk.fixes.map(fix => {
    place = "{figures.degrees(fix.position.latitude)},{figures.degrees(fix.position.longitude)}"
    "{farmer},{day},{fix.time},{if @flaw is :no_signal { "," } else { place }}\n"
  })
}

fn Job.is_same_field(self, other: Job) -> Bool {
  other.flaw is :sound and (@farmer, @east, @north) == (other.farmer, other.east, other.north)
}

// A plot has nine squares of 10 m, and seven of them are over 70%.
fn Job.is_covered_by(self, later: [Job]) -> Bool {
  own = later.filter(other => other.flaw is :sound and other.farmer == @farmer)
  squares = List.filled_by(9, at => (2 * @east + at % 3, 2 * @north + at / 3))
  squares.count(((x, y)) => {
    own.any(other => 0 <= x - 2 * other.east < 3 and 0 <= y - 2 * other.north < 3)
  }) >= 7
}

data Listed { farmer: Text, walk: Text, overlaps: List<Text>, disputes: List<Text>, change: Text? }
data WrittenFeature { id: Text, properties: Listed }
data WrittenCollection { features: List<WrittenFeature> }
WrittenCollection is Json

test "the files have each walk, field and overlap that a plain model has" (jobs: Jobs)
    with scenarios {
  var rows = List<Text>(), surveys = List<List<Text>>(), rejections = List<List<Text>>()

  // Each field's id, with the day of its latest walk.
  var plots = List<(Text, Job, Int)>()
  for day, job in jobs {
    rows.extend(job.rows(day + 1))
    farmer = farmers[job.farmer]
    if job.flaw is not :sound {
      is_redone = job.flaw is :has_gap and job.is_covered_by(jobs[day..])
      reason = if job.flaw is :has_gap { "gap" } else { "no_signal" }
      rejections.push([farmer, "{day + 1}", if is_redone { "yes" } else { "no" }, reason])
      continue
    }

    if not plots.any(plot => job.is_same_field(plot.1)) {
      plots.push(("{farmer}-{plots.count(plot => plot.1.farmer == job.farmer) + 1}", job, 0))
    }

    edit plot = plots.first_where(plot => job.is_same_field(plot.1)) else panic("it was added")
    plot.2 = day + 1
    surveys.push([plot.0, farmer, "{day + 1}"])
  }

  expected = plots.map(((id, job, day)) => {
    near = plots.filter(((other_id, other, _)) => {
      other_id != id and max((other.east - job.east).abs(), (other.north - job.north).abs()) <= 1
    })

    properties = Listed {
      farmer: farmers[job.farmer],
      walk: "{day}",
      overlaps: near.map(plot => plot.0),
      disputes: near.filter(plot => plot.1.farmer != job.farmer).map(plot => plot.0),
      change: if surveys.count(row => row[0] == id) > 1 { "same" } else { none },
    }

    WrittenFeature { id, properties }
  })

  // Every walk is split between the two files, and the second runs backward.
  (even, odd) = (
    List.filled_by(rows.size.ceil_div(2), at => rows[2 * at]),
    List.filled_by(rows.size / 2, at => rows[2 * at + 1]),
  )
  with_input([], () => {
    write_file("a.csv", csv_of([]) + even.join(""))
    write_file("b.csv", csv_of([]) + odd.reversed().join(""))
    expect run_command("a.csv b.csv -o out").exit_code == 0

    expect sheet("surveys.csv").cells(["field", "farmer", "walk"]).sorted() == surveys.sorted()
    expect sheet("walk-again.csv").cells(["farmer", "walk", "redone", "reason"]).sorted()
      == rejections.sorted()
    expect json.decode<WrittenCollection>(output("fields.geojson")).features == expected
    listed = sheet("overlaps.csv").cells(["field_a", "field_b"])
      + sheet("overlaps.csv").cells(["field_b", "field_a"])
    pairs = expected.flat_map(one => one.properties.overlaps.map(other => "{one.id} {other}"))
    expect listed.map(pair => pair.join(" ")).sorted() == pairs.sorted()

    // Each overlap is at least 10 m deep, and no field changes.
    kinds = expected.flat_map(one => one.properties.overlaps.map(other => {
      kind = if one.properties.disputes.has(other) { "dispute" } else { "duplicate" }
      "{kind} {one.id} {other}"
    }))

    to_visit = sheet("to-visit.csv").cells(["kind", "field", "other_field"])
      + sheet("to-visit.csv").cells(["kind", "other_field", "field"])
    expect to_visit.map(row => row.join(" ")).sorted() == kinds.sorted()
  })
}

test "a strip isn't cut short at the trees that took its signal" with scenarios {
  lap = record(around(0, 0, 120, 12))
  walk = walk_of("amina", 1, lap.filter(sample => sample.point.x <= 60))
  with_run([walk], Summary { to_walk_again: 1 }, () => {
    expect sheet("walk-again.csv").of("amina").column("reason") == ["missing_side"]
    expect sheet("walk-again.csv").of("amina").column("gap_m") == ["12.0"]
  })
}

test "a small plot keeps its area when it's walked slowly" with scenarios {
  // A fix every meter, at 0.4 m a second.
  lap = record(around(0, 0, 20, 20))
  slow = lap.map(sample => Sample { ..sample, seconds: 2.5 * sample.seconds })
  with_run([walk_of("amina", 1, slow)], Summary { fields: 1 }, () => {
    expect are_near(sheet("surveys.csv").of("amina").column("outline_area_m2"), 400, 3)
  })
}

test "a wild first fix doesn't send a sound lap back" with scenarios {
  // A second after it, the phone is 25 m away. The lap ends 6 m from its start.
  lap = record(points([(0, 0), (80, 0), (80, 50), (0, 50), (0, 6)]))
  samples = [Sample { seconds: -1, point: Point { x: 0, y: 25 } }] + lap
  with_run([walk_of("amina", 1, samples)], Summary { fields: 1 }, () => {
    expect has_whole_field() and sheet("surveys.csv").of("amina").column("dropped_fixes") == ["1"]
  })
}

test "a ride to the field and back doesn't send its lap back for a gap" with scenarios {
  // On the road the fixes are 40 m apart. The lap ends 6 m short, and the agent returns to the
  // bike.
  road = points([(-59, -37)]) + List.filled_by(30, at => Point { x: -85, y: F64(-72 - 40 * at) })
  on_foot = points([(-25, -16), (0, 0), (80, 0), (80, 50), (0, 50), (0, 6), (-25, -16)])
  samples = phone.record_ride(road.reversed() + shapes.path_through(on_foot) + road)
  with_run([walk_of("amina", 1, samples)], Summary { fields: 1 }, () => {
    expect are_near(sheet("surveys.csv").of("amina").column("outline_area_m2"), 4000, 3)
  })
}

test "a walk around two plots and the neck between them is redone once each is" with scenarios {
  south = points([(0, 0), (40, 0), (40, 17), (60, 17), (60, 0), (100, 0)])
  both = south + south.reversed().map(point => Point { x: point.x, y: 40 - point.y })
  walks = [
    walk_of("amina", 1, record(laps(both, 1))),
    walk_of("amina", 2, record(around(0, 0, 40, 40))),
    walk_of("amina", 3, record(around(60, 0, 100, 40))),
  ]

  with_run(walks, Summary { fields: 2 }, () => {
    expect sheet("walk-again.csv").of("amina").column("redone") == ["yes"]
  })
}

// Expects that Amina's walk is sent back as unfinished, with advice and no gap.
fn expect_unfinished() {
  expect sheet("walk-again.csv").of("amina").column("reason") == ["unfinished"]
  expect sheet("walk-again.csv").of("amina").column("advice") != [""]
  for heading in ["gap_m", "gap_latitude", "gap_longitude"] {
    expect sheet("walk-again.csv").of("amina").column(heading) == [""]
  }
}

test "the corner that a way in cuts off an unfinished field isn't exported" with scenarios {
  walk =
    walk_of("amina", 1, stroll(points([(1, 128), (80, 16), (80, 41), (0, 41), (0, 0), (6, 0)])))
  with_run([walk], Summary { to_walk_again: 1 }, () => { expect_unfinished() })
}

test "half of a surveyed field isn't a new field, and is redone by a later lap" with scenarios {
  half = walk_of("amina", 2, stroll(across_and_around()[..6] + points([(10, 0)])))
  with_run(
    [walk_of("amina", 1, record(around(0, 0, 80, 50))), half],
    Summary { fields: 1, to_walk_again: 1 },
    () => {
      expect_unfinished()
      write_file("later.csv", csv_of([walk_of("amina", 3, record(around(0, 0, 80, 50)))]))
      expect run_command("in.csv later.csv --out out").stdout.contains("to walk again:  0")
      expect sheet("walk-again.csv").of("amina").column("redone") == ["yes"]
    },
  )
}

test "a whole lap that goes straight over its way in is sent back, unless it turns" with scenarios {
  turns =
    walk_of("otieno", 1, stroll(points([(0, -60), (0, 50), (80, 50), (80, 0), (0, 0), (-30, 40)])))
  straight =
    walk_of("amina", 2, stroll(points([(300, -60), (300, 50), (380, 50), (380, 0), (260, 0)])))
  with_run([turns, straight], Summary { fields: 1, to_walk_again: 1 }, () => {
    expect_unfinished()
  })
}

test "a spur doesn't stand in for a side because the walk ends 10 m from its tip" with scenarios {
  walk = walk_of("amina", 1, stroll(points([
    (2, 0),
    (24, 0),
    (5, 37),
    (24, 0),
    (45, 0),
    (45, 37),
    (15, 37),
  ])))
  with_run([walk], Summary { to_walk_again: 1 }, () => {
    expect sheet("walk-again.csv").of("amina").column("reason") == ["gap"]
  })
}

test "a lap that doubles back may stop 5 m short of its turn" with scenarios {
  near = walk_of("amina", 1, stroll(back_along_the_hedge()[..7] + points([(45, 0)])))
  with_run([near], Summary { fields: 1 }, () => { expect has_whole_field() })
}

test "a lap that doubles back and stops 12 m short is sent back for those 12 m" with scenarios {
  walk = walk_of("amina", 1, stroll(back_along_the_hedge()[..7] + points([(52, 0)])))
  expect_gap(walk, 12, Point { x: 46, y: 0 })
}

// Amina's field shrinks by a quarter between March and June, and then no longer overlaps Otieno's.
fn shrinking_field(in_march: Str, in_june: Str) -> List<Walk> {
  [
    walk_of("amina", 73, record(around(0, 0, 80, 50)), name: in_march),
    walk_of("otieno", 74, record(around(70, 5, 110, 45)), name: "march"),
    walk_of("amina", 165, record(around(0, 0, 60, 50)), name: in_june),
  ]
}

fn expect_junes_outline() {
  expect sheet("surveys.csv").of("amina").column("walked_at")
    == ["2026-03-14T08:00:00Z", "2026-06-14T08:00:00Z"]
  expect sheet("surveys.csv").of("amina").column("exported") == ["no", "yes"]
  expect are_near(sheet("surveys.csv").of("amina").column("outline_area_m2")[1..], 3000, 1)
  expect sheet("surveys.csv").of("amina").column("change_since_previous_pct")[1].starts_with("-25.")
  expect output("fields.geojson").contains(`"walked_at":"2026-06-14T08:00:00Z"`)
}

test "a name that's used again months later is a new survey" with scenarios {
  with_run(shrinking_field("plot", "plot"), Summary { fields: 2, changed: 1 }, () => {
    expect_junes_outline()
  })
}

test "the newest survey is exported, whatever the walks are called" with scenarios {
  (in_march, in_june) = each(("march", "june"), ("a", "b"))
  walks = shrinking_field(in_march, in_june)
  with_run(walks, Summary { fields: 2, changed: 1 }, () => { expect_junes_outline() })
}

// The agent takes a break halfway around a field of 4,000 square meters.
fn with_break(farmer: Str, west: F64, seconds: F64) -> Walk {
  lap = record(laps(rectangle(west, 0, 80, 50), 1))
  rest = lap[130..].map(sample => Sample { ..sample, seconds: sample.seconds + seconds })
  walk_of(farmer, 1, lap[..131] + rest, name: "june")
}

test "a break of six hours is one walk, and a second more makes two" with scenarios {
  with_input([with_break("amina", 0, 21_600), with_break("otieno", 300, 21_601)], () => {
    expect run_command("in.csv --out out").stdout.starts_with("walks read:     3\n")
    expect are_near(sheet("surveys.csv").of("amina").column("outline_area_m2"), 4000, 2)
    expect sheet("walk-again.csv").cells(["farmer", "walk", "walked_at"]).sorted()
      == [["otieno", "june", "2026-01-01T08:00:00Z"], ["otieno", "june", "2026-01-01T14:02:11Z"]]
  })
}

// Returns the kind and the fields of each row of to-visit.csv.
fn to_visit() -> List<Text> {
  sheet("to-visit.csv").cells(["kind", "field", "other_field"]).map(row => "{row.join(" ").trim()}")
}

// Simplifying moves a hedge a little, so the depths are rounded to meters.
fn depths_to_visit() -> List<F64> {
  sheet("to-visit.csv").column("depth_m").filter_map(text => text.to_float()).map(m => m.round())
}

test "an overlap of 7 m is drift and one of 9 m is a dispute, unless less is allowed"
    with scenarios {
  walks = [
    walk_of("amina", 1, stroll(around(0, 0, 80, 50))),
    walk_of("otieno", 1, stroll(around(73, 5, 113, 45))),
    walk_of("wanjiru", 1, stroll(around(-31, 5, 9, 45))),
  ]

  if each(true, false) {
    with_run(walks, Summary { fields: 3, overlaps: 2, disputes: 1 }, () => {
      expect to_visit() == ["dispute amina-1 wanjiru-1"]
      expect sheet("overlaps.csv").column("kind") == ["dispute", "drift"]
        and depths_to_visit() == [9]
      expect output("fields.geojson")
        .contains(`"overlaps":["otieno-1","wanjiru-1"],"disputes":["wanjiru-1"],"change":null`)
    })
  } else {
    with_run(walks, Summary { fields: 3, overlaps: 2, disputes: 2 }, "--max-drift 5", () => {
      expect to_visit() == ["dispute amina-1 wanjiru-1", "dispute amina-1 otieno-1"]
      expect depths_to_visit() == [9, 7]
    })
  }
}

test "a thin strip that reaches far in, and a small plot that's claimed twice, are disputes"
    with scenarios {
  walks = [
    walk_of("amina", 1, stroll(around(0, 0, 80, 50))),
    walk_of("otieno", 1, stroll(around(50, 20, 150, 27))),
    walk_of("wanjiru", 1, stroll(around(300, 0, 320, 14))),
    walk_of("kamau", 1, stroll(around(300, 0, 320, 14))),
  ]

  with_run(walks, Summary { fields: 4, overlaps: 2, disputes: 2 }, () => {
    expect to_visit() == ["dispute kamau-1 wanjiru-1", "dispute amina-1 otieno-1"]
    expect depths_to_visit() == [7, 25]
  })
}

test "half of a farmer's own field is a duplicate" with scenarios {
  walks = [
    walk_of("amina", 1, stroll(around(0, 0, 80, 50))),
    walk_of("amina", 91, stroll(around(0, 0, 40, 50))),
  ]
  with_run(walks, Summary { fields: 2, overlaps: 1, duplicates: 1 }, () => {
    expect to_visit() == ["duplicate amina-1 amina-2"]
    expect output("fields.geojson").count(`"disputes":[]`) == 2
  })
}

test "a hedge that moves 12 m is a change, and one that moves 5 m isn't" with scenarios {
  walks = [
    walk_of("amina", 1, stroll(around(0, 0, 80, 50))),
    walk_of("amina", 91, stroll(around(0, 0, 68, 50))),
    walk_of("otieno", 1, stroll(around(300, 0, 380, 50))),
    walk_of("otieno", 91, stroll(around(300, 0, 375, 50))),
    walk_of("wanjiru", 1, stroll(around(600, 0, 680, 50))),
    walk_of("wanjiru", 91, stroll(around(612, 0, 692, 50))),
    walk_of("kamau", 1, stroll(around(900, 0, 1000, 7))),
    walk_of("kamau", 91, stroll(around(900, 0, 975, 7))),
  ]

  with_run(walks, Summary { fields: 4, changed: 3 }, () => {
    expect to_visit() == ["moved wanjiru-1", "shrunk amina-1", "shrunk kamau-1"]
    expect depths_to_visit() == [12, 12, 25]
    expect are_near(sheet("to-visit.csv").column("area_m2")[..1], 1200, 2)
    expect are_near(sheet("surveys.csv").of("amina").column("lost_m2")[1..], 600, 2)
  })
}

test "a hedge that creeps is listed, and a change that has been walked again isn't" with scenarios {
  walks = [
    walk_of("amina", 1, stroll(around(0, 0, 80, 50))),
    walk_of("amina", 91, stroll(around(0, 0, 85, 50))),
    walk_of("amina", 181, stroll(around(0, 0, 90, 50))),
    walk_of("otieno", 1, stroll(around(300, 0, 380, 50))),
    walk_of("otieno", 91, stroll(around(300, 0, 392, 50))),
    walk_of("otieno", 181, stroll(around(300, 0, 392, 50))),
  ]

  with_run(walks, Summary { fields: 2, changed: 1 }, () => {
    expect to_visit() == ["grown amina-1"]
    expect sheet("surveys.csv").column("change") == ["", "same", "grown", "", "grown", "same"]
    (january, april) = ("2026-01-01T08:00:00Z", "2026-04-01T08:00:00Z")
    expect sheet("surveys.csv").column("baseline_walked_at")
      == ["", january, january, "", january, april]
  })
}

test "a poor signal makes an overlap or a change unsure, until there's a better one"
    with scenarios {
  walks = [
    walk_of("amina", 1, stroll(around(0, 0, 80, 50)), accuracy: 7),
    walk_of("otieno", 1, stroll(around(68, 5, 108, 45)), accuracy: 7),
    walk_of("wanjiru", 1, stroll(around(-28, 5, 12, 45)), accuracy: 3),
    walk_of("kamau", 1, stroll(around(300, 0, 380, 50)), accuracy: 3),
    walk_of("kamau", 91, stroll(around(300, 0, 368, 50)), accuracy: 12),
    walk_of("njeri", 1, stroll(around(600, 0, 680, 50)), accuracy: 3),
    walk_of("njeri", 91, stroll(around(600, 0, 668, 50)), accuracy: 12),
    walk_of("njeri", 181, stroll(around(600, 0, 668, 50)), accuracy: 3),
    walk_of("baraka", 1, stroll(around(900, 0, 980, 50)), accuracy: 12),
    walk_of("baraka", 91, stroll(around(900, 0, 968, 50)), accuracy: 3),
    walk_of("baraka", 181, stroll(around(900, 0, 968, 50)), accuracy: 3),
  ]

  expected: List<Text> = [
    "dispute amina-1 wanjiru-1",
    "shrunk njeri-1",
    "unsure kamau-1",
    "unsure amina-1 otieno-1",
  ]

  with_run(walks, Summary { fields: 6, overlaps: 2, disputes: 1, changed: 1, unsure: 2 }, () => {
    expect to_visit() == expected
    expect sheet("to-visit.csv")
      .column("advice")[2..]
      .all(advice => advice.contains("better signal"))
    expect sheet("surveys.csv").of("amina").column("accuracy_m") == ["7.0"]
  })
}

fn large_l() -> List<Point> {
  points([(0, 0), (120, 0), (120, 40), (50, 40), (50, 100), (0, 100), (0, 0)])
}

test "an overlap with a rough outline is unsure, and asks for more corners" with scenarios {
  walks = [
    walk_of("amina", 1, stroll(large_l())),
    walk_of("otieno", 1, stroll(around(50, 40, 120, 100))),
  ]
  with_run(
    walks,
    Summary { fields: 2, rough: 1, overlaps: 1, unsure: 1 },
    "--max-corners 4",
    () => {
      expect to_visit() == ["unsure amina-1 otieno-1"]
      expect sheet("to-visit.csv").column("advice")[0].contains("more corners")
    },
  )
}

test "a change from a rough baseline asks for more corners, though the newest isn't rough"
    with scenarios {
  notched =
    walk_of("amina", 1, stroll(points([(0, 0), (90, 0), (90, 70), (45, 40), (0, 70), (0, 0)])))
  walks = [notched] + [2, 3].map(day => walk_of("amina", day, stroll(around(0, 0, 90, 70))))
  with_run(walks, Summary { fields: 1, unsure: 1 }, "--max-corners 4", () => {
    expect to_visit() == ["unsure amina-1"]
    expect sheet("surveys.csv").of("amina").column("rough") == ["yes", "no", "no"]
    expect sheet("to-visit.csv").column("advice")[0].contains("more corners")
  })
}

test "the list goes by kind, then by area, then by the two fields" with scenarios {
  // The plots that are walked first have the names that sort last.
  walks = [
    walk_of("z", 1, stroll(around(0, 0, 40, 40))),
    walk_of("y", 2, stroll(around(0, 0, 40, 40))),
    walk_of("x", 3, stroll(around(0, 0, 40, 40))),
    walk_of("d", 4, stroll(around(200, 0, 300, 50))),
    walk_of("d", 5, stroll(around(200, 0, 250, 50))),
    walk_of("c", 6, stroll(around(400, 0, 600, 100))),
    walk_of("c", 7, stroll(around(400, 0, 630, 100))),
    walk_of("e", 8, stroll(around(700, 0, 900, 100))),
    walk_of("e", 9, stroll(around(700, 0, 860, 100))),
    walk_of("a", 10, stroll(around(1000, 0, 1200, 200)), accuracy: 20),
    walk_of("b", 11, stroll(around(1170, 0, 1400, 200)), accuracy: 20),
  ]

  expected: List<Text> = [
    "dispute y-1 x-1",
    "dispute z-1 x-1",
    "dispute z-1 y-1",
    "duplicate d-1 d-2",
    "shrunk e-1",
    "grown c-1",
    "unsure a-1 b-1",
  ]

  with_run(
    walks,
    Summary { fields: 9, overlaps: 5, disputes: 3, duplicates: 1, changed: 2, unsure: 1 },
    () => { expect to_visit() == expected },
  )
}

// Returns the ring of each feature, as it's written.
fn written_rings() -> List<Text> {
  output("fields.geojson").lines().filter_map(line => {
    "{(try line.cut_text(`"coordinates":[[`).1).cut_text("]]}").0}"
  })
}

test "corners are written with exactly as many decimals as were asked for" with scenarios {
  (decimals, expected) = each(
    (4, "[36.0700,-0.3000],[36.0705,-0.3000],[36.0705,-0.2996],[36.0700,-0.2996],"),
    (5, "[36.07000,-0.30000],[36.07049,-0.30000],[36.07049,-0.29964],[36.07000,-0.29964],"),
    (6, "[36.069999,-0.300000],[36.070492,-0.300000],[36.070494,-0.299639],[36.070002,-0.299638],"),
  )

  with_input(village(), () => {
    expect run_command("in.csv -o out --decimals {decimals}").exit_code == 0
    expect written_rings()[0].starts_with(expected)
  })
}

test "seven decimals change nothing" with scenarios {
  with_input(village(), () => {
    expect run_command("in.csv -o out --decimals 7").exit_code == 0
    expect output("fields.geojson") == village_geojson
  })
}

test "--decimals has to be a whole number from 4 to 7" with scenarios {
  with_input(village(), () => {
    result = run_command("in.csv -o out --decimals {each("3", "8", "-5", "5.5", "five")}")
    expect result.exit_code == 2 and result.stdout == "" and result.stderr.contains("--decimals")
    expect read_file("out/fields.geojson") is none
  })
}

test "a plot that rounding flattens is reported, and not exported" with scenarios {
  // With four decimals, both of the strip's long sides go to one line.
  strip = walk_of("amina", 1, record(around(0, -4, 100, 4)))
  with_run([strip], Summary { fields: 1 }, () => {
    expect run_command("in.csv -o out --decimals 4").stdout.contains("to walk again:  1")
    expect written_rings().is_empty() and sheet("surveys.csv").lines().is_empty()
    expect sheet("walk-again.csv").lines()
      == ["amina,w1,2026-01-01T08:00:00Z,no,needs_decimals,,,,{Reason.needs_decimals.advice}"]

    write_file("later.csv", csv_of([walk_of("amina", 2, record(around(0, -8, 100, 8)))]))
    expect run_command("in.csv later.csv -o out --decimals 4").exit_code == 0
    expect sheet("walk-again.csv").of("amina").column("redone") == ["yes"]
  })
}

// One lap of a rectangle whose hedges are in 1e-7 degrees, from 36 east on the equator.
fn around_lines(west: Int, south: Int, east: Int, north: Int) -> List<Point> {
  [(west, south), (east, south), (east, north), (west, north), (west, south)].map(((x, y)) => {
    shapes.nakuru().point(Position { longitude: 360_000_000 + x, latitude: y })
  })
}

test "a sliver of overlap goes when both hedges round to one line" with scenarios {
  walks = [
    walk_of("amina", 1, stroll(around_lines(0, -6000, 7030, -1000))),
    walk_of("otieno", 1, stroll(around_lines(6970, -6000, 12_000, -1000))),
  ]

  (decimals, overlaps) = each((7, 1), (5, 0))
  with_run(walks, Summary { fields: 2, overlaps }, "--decimals {decimals}", () => {})
}

test "areas go by the rounded outline, but fixes and places aren't rounded" with scenarios {
  lap = around_lines(0, -6000, 7000, -1000)
  var stops_short = walk_of("wanjiru", 1, stroll(around_lines(30_000, -6000, 37_000, -1000)))
  stops_short.fixes.truncate(47)
  walks = [
    walk_of("amina", 1, stroll(lap + lap[1..])),
    walk_of("otieno", 1, stroll(around_lines(5600, -5500, 12_000, -1500))),
    stops_short,
  ]

  with_run(
    walks,
    Summary { fields: 2, overlaps: 1, to_walk_again: 1, disputes: 1 },
    "--decimals 5",
    () => {
      // These are 0.0007 by 0.0005 degrees, 0.00064 by 0.0004, and 0.00014 by 0.0004.
      expect sheet("surveys.csv").column("outline_area_m2") == ["4308.2", "3151.1"]
      expect sheet("overlaps.csv").column("overlap_m2") == ["689.3"]
      expect output("fields.geojson").contains(`"area_m2":4308.2,`)
      places = sheet("to-visit.csv").column("latitude") + sheet("to-visit.csv").column("longitude")
      expect places.map(place => place.cut('.').1?.size) == [7, 7]

      (walked, gaps) = (sheet("surveys.csv").column("walked_area_m2"), output("walk-again.csv"))
      expect run_command("in.csv --out out").exit_code == 0
      expect sheet("surveys.csv").column("walked_area_m2") == walked
        and output("walk-again.csv") == gaps
    },
  )
}

test "disputes and changes go by the rounded outlines, older ones too" with scenarios {
  walks = [
    walk_of("amina", 1, stroll(around_lines(0, -6000, 7070, -1000))),
    walk_of("otieno", 1, stroll(around_lines(6620, -5500, 12_000, -1500))),
    walk_of("kamau", 1, stroll(around_lines(30_000, -6000, 37_030, -1000))),
    walk_of("kamau", 91, stroll(around_lines(30_000, -6000, 37_470, -1000))),
  ]

  (decimals, deep) = each((6, 0), (5, 1))
  options = "--decimals {decimals} --max-drift 5.4"
  with_run(
    walks,
    Summary { fields: 3, overlaps: 1, disputes: deep, changed: deep },
    options,
    () => {},
  )
}

test "an outline that rounding moves far is rough" with scenarios {
  walks = [
    walk_of("amina", 1, stroll(around_lines(100, -6100, 7100, -1100))),
    walk_of("otieno", 1, stroll(around_lines(30_460, -5540, 37_460, -540))),
  ]

  with_run(walks, Summary { fields: 2, rough: 1 }, "--decimals 4", () => {
    expect sheet("surveys.csv").column("rough") == ["no", "yes"]
  })
}

fn expect_whole_field_in_dispute(walk: Walk, area: F64, neighbor: [Point]) {
  with_run(
    [walk, walk_of("otieno", 1, record(neighbor))],
    Summary { fields: 2, overlaps: 1, disputes: 1 },
    () => {
      expect are_near(sheet("surveys.csv").of("amina").column("outline_area_m2"), area, 1)
    },
  )
}

test "a walk that begins and ends inside its field gives all of it" with scenarios {
  walk = walk_of("amina", 1, record(points([
    (66, 58),
    (43, 80),
    (0, 80),
    (0, 0),
    (120, 0),
    (120, 80),
    (43, 80),
    (18, 13),
  ])))
  expect_whole_field_in_dispute(walk, 9600, around(-20, 60, 20, 100))
}

test "a way out across an L isn't one of its sides" with scenarios {
  lap = points([(0, 20), (0, 100), (60, 100), (60, 50), (120, 50), (120, 0), (0, 0), (0, 20)])
  walk = walk_of("amina", 1, record(lap + points([(30, 70), (220, 20)])))
  expect_whole_field_in_dispute(walk, 9000, around(-20, 80, 20, 120))
}

test "a small plot that's 5 m short isn't left out for a larger one" with scenarios {
  small = points([(200, 0), (220, 0), (220, 20), (200, 20), (200, 5)])
  large = points([(80, 0), (80, 50), (0, 50), (0, 0), (80, 0)])
  with_run(
    [walk_of("amina", 1, record(each(small + large, large + small)))],
    Summary { to_walk_again: 1 },
    () => {
      expect sheet("walk-again.csv").of("amina").column("reason") == ["two_circuits"]
    },
  )
}

test "a walk isn't redone until its second plot is, though that lap was 5 m short" with scenarios {
  first = points([(80, 0), (80, 50), (0, 50), (0, 0), (80, 0)])
  second = points([(200, 0), (260, 0), (260, 40), (200, 40), (200, 5)])
  walks = [
    walk_of("amina", 1, record(first + second)),
    walk_of("amina", 2, record(first)),
    walk_of("amina", 3, record(second)),
  ]
  (count, left, redone) = each((2, 1, "no"), (3, 0, "yes"))
  with_run(walks[..count], Summary { fields: count - 1, to_walk_again: left }, () => {
    expect sheet("walk-again.csv").of("amina").column("redone") == [redone]
  })
}

test "a wide field has a gap, and is then redone, though its ways are 4 m apart" with scenarios {
  way_back = points([(-10, 4), (-140, 4), (-150, 0)])
  samples = record(points([(-150, 0)]) + around(0, 0, 80, 50) + way_back)
  walk = walk_of("amina", 1, with_hole(samples, 171, 39))
  if each(true, false) { return expect_gap(walk, 40, Point { x: 40, y: 0 }) }

  with_run([walk, walk_of("amina", 2, record(around(0, 0, 80, 50)))], Summary { fields: 1 }, () => {
    expect sheet("walk-again.csv").of("amina").column("redone") == ["yes"]
  })
}

test "simplifying doesn't shrink a pointed plot" with scenarios {
  with_run(
    [walk_of("amina", 1, record(points([(0, 0), (60, 0), (0, 15), (0, 0)])))],
    Summary { fields: 1 },
    () => {
      expect are_near(sheet("surveys.csv").of("amina").column("walked_area_m2"), 431, 1)
      expect are_near(sheet("surveys.csv").of("amina").column("outline_area_m2"), 431, 5)
    },
  )
}

test "a long pointed plot is exported, and a 5 m strip isn't" with scenarios {
  walks = [
    walk_of("amina", 1, record(points([(0, 0), (200, 10), (0, 20), (0, 0)]))),
    walk_of("otieno", 1, record(around(0, 100, 100, 105))),
  ]

  with_run(walks, Summary { fields: 1, to_walk_again: 1 }, () => {
    expect sheet("surveys.csv").of("amina").column("outline_area_m2")[0].to_float() is some(area)
      and 1850 <= area <= 2000
    expect sheet("walk-again.csv").column("reason") == ["too_narrow"]
  })
}

test "the advice for a rough outline mentions decimals, just if there are fewer than seven"
    with scenarios {
  (decimals, more) = each((7, ""), (6, " or more decimals"), (4, " or more decimals"))
  walks = [
    walk_of("amina", 1, stroll(large_l())),
    walk_of("otieno", 1, stroll(around(50, 40, 120, 100))),
  ]
  with_run(
    walks,
    Summary { fields: 2, rough: 1, overlaps: 1, unsure: 1 },
    "--max-corners 4 --decimals {decimals}",
    () => {
      expect to_visit() == ["unsure amina-1 otieno-1"]
      expect sheet("to-visit.csv").column("advice")
        == ["An outline is rough. Run again with more corners{more}."]
    },
  )
}

test "an overlap with an outline that only rounding made rough asks for more decimals"
    with scenarios {
  walks = [
    walk_of("amina", 1, record(around_lines(460, 460, 7460, 5460))),
    walk_of("otieno", 1, stroll(around_lines(5100, 1100, 12_100, 4100))),
  ]

  with_run(walks, Summary { fields: 2, rough: 1, overlaps: 1, unsure: 1 }, "--decimals 4", () => {
    expect sheet("to-visit.csv").column("advice")
      == ["An outline is rough. Run again with more corners or more decimals."]
  })
}
