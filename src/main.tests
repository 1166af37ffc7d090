// These tests run the real main on a simulated machine.
import csv
import json { Json }
import server/scenarios { CommandResult, check_concurrent, read_file, run_command, write_file }
import ./cleaning { Sample }
import ./earth { Position }
import ./figures
import ./phone { record, walk_of, with_hole }
import ./plane { Point }
import ./shapes { is_within_percent, laps, points, rectangle }
import ./survey { Reason }
import ./tracks { WalkId }

fn csv_of(walks: [Walk]) -> Text {
  var text = "farmer,walk,time,lat,lon\n"
  for walk in walks {
    for fix in walk.fixes {
      place = "{figures.degrees(fix.position.latitude)},{figures.degrees(fix.position.longitude)}"
      text.add("{walk.id.farmer},{walk.id.name},{fix.time},{place}\n")
    }
  }

  text
}

// The walk is named after its day.
fn lap_of(farmer: Str, day: Int, corners: [Point]) -> Walk {
  walk_of(farmer, "w{day}", day, record(laps(corners, 1)))
}

// Amina's field is walked twice and overlaps Otieno's. The walk around Wanjiru's has a 30 m gap.
fn village() -> List<Walk> {
  [
    lap_of("amina", 1, rectangle(0, 0, 50, 40)),
    lap_of("otieno", 2, rectangle(50, 0, 40, 40)),
    lap_of("amina", 3, rectangle(0, 0, 55, 40)),
    walk_of("wanjiru", "w4", 4, with_hole(record(laps(rectangle(0, 100, 50, 50), 1)), 11, 29)),
  ]
}

fn with_village(scene: fn()) {
  scenarios.run(main, autostart: false, () => {
    write_file("in.csv", csv_of(village()))
    scene()
  })
}

fn output(name: Str) -> Text { read_file("out/{name}") else panic("{name} wasn't written") }

test "the outlines are written as GeoJSON, with a summary" with scenarios {
  with_village(() => {
    expect run_command("in.csv --out out") == CommandResult {
      stdout: """
        walks read:     4
        fields:         2
        rough outlines: 0
        overlaps:       1
        to walk again:  1
        disputes:       0
        duplicates:     0
        changed:        0
        unsure:         0

        """,
    }

    expect output("fields.geojson") == village_geojson
  })
}

const village_geojson: Str = embed "../test/expected/fields.geojson"

// Returns a list's rows, without the header or any quotes.
fn rows_of(name: Str) -> List<Text> {
  rows = csv.rows(output(name), ',')
  expect rows.all(row => row.size == rows[0].size)
  rows[1..].map(row => row.join(","))
}

test "the lists have each survey, overlap and plot to walk again" with scenarios {
  with_village(() => {
    expect run_command("in.csv --out out").exit_code == 0
    expect rows_of("surveys.csv") == [
      "amina-1,amina,w1,2026-01-01T08:00:00Z,no,1994.9,1991.0,-0.2,,4,0.9,no,0,0.0,,,,,",
      "amina-1,amina,w3,2026-01-03T08:00:00Z,yes,2194.8,2190.4,-0.2,10.0,4,0.9,no,0,0.0,"
        + "2026-01-01T08:00:00Z,199.6,0.2,5.1,same",
      "otieno-1,otieno,w2,2026-01-02T08:00:00Z,yes,1594.3,1591.2,-0.2,,4,0.7,no,0,0.0,,,,,",
    ]
    expect rows_of("overlaps.csv") == ["amina-1,amina,otieno-1,otieno,no,193.8,8.8,12.2,5.0,drift"]
    expect rows_of("walk-again.csv")
      == ["wanjiru,w4,2026-01-04T08:00:00Z,no,gap,30.0,-0.2990956,36.0702246,{Reason.gap.advice}"]
  })
}

test "to-visit.csv has what drift doesn't explain" with scenarios {
  with_village(() => {
    header = "\u{feff}kind,field,farmer,other_field,other_farmer,area_m2,depth_m,latitude,"
      + "longitude,advice\n"
    expect run_command("in.csv --out out").exit_code == 0
    expect output("to-visit.csv") == header

    expect run_command("in.csv --out out --max-drift 4").exit_code == 0
    expect rows_of("to-visit.csv") == [
      "dispute,amina-1,amina,otieno-1,otieno,193.8,5.0,-0.2998194,36.0704496,"
        + visits.Reason.dispute.advice,
      "grown,amina-1,amina,,,199.8,5.1,-0.2996391,36.0704940," + visits.Reason.grown.advice,
    ]
  })
}

test "a plot that has been walked again is no longer asked for" with scenarios {
  with_village(() => {
    write_file("later.csv", csv_of([lap_of("wanjiru", 5, rectangle(2, 102, 50, 50))]))
    expect run_command("later.csv in.csv --out out").stdout.contains("to walk again:  0")
    expect rows_of("walk-again.csv")
      == ["wanjiru,w4,2026-01-04T08:00:00Z,yes,gap,30.0,-0.2990956,36.0702246,"]
  })
}

test "a farmer's name can't run as a formula in a spreadsheet" with scenarios {
  with_village(() => {
    write_file("in.csv", csv_of(village()).replace("wanjiru", "=1+1"))
    expect run_command("in.csv --out out").exit_code == 0
    expect rows_of("walk-again.csv")[0].contains("'=1+1")

    write_file("in.csv", csv_of(village()).replace("otieno", "=1+1"))
    expect run_command("in.csv --out out --max-drift 1").exit_code == 0
    expect rows_of("to-visit.csv")[0].starts_with("dispute,amina-1,amina,'=1+1-1,'=1+1,")
  })
}

test "the options reach the rules" with scenarios {
  with_village(() => {
    expect run_command("in.csv -o out --max-gap 31").stdout.contains("fields:         3")
    expect run_command("in.csv -o out --min-area 1800").stdout.contains("fields:         1")
    expect run_command("in.csv -o out --max-corners 3").stdout.contains("rough outlines: 2")
    expect output("fields.geojson").count(`"corners":3,`) == 2
    expect run_command("in.csv -o out --tolerance 50").exit_code == 0
    expect output("fields.geojson").count(`"corners":3,`) == 2

    expect run_command("in.csv -o out --max-drift 1").exit_code == 0
    expect aminas("overlaps.csv", "kind") == ["dispute"]
    expect aminas("surveys.csv", "change") == ["", "grown"]
    expect output("fields.geojson").contains(`"overlaps":["otieno-1"],"disputes":["otieno-1"]`)
    expect output("fields.geojson").contains(`"overlaps":["amina-1"],"disputes":["amina-1"]`)
    expect run_command("in.csv -o out --max-drift 100").exit_code == 0
    expect aminas("overlaps.csv", "kind") == ["drift"]

    write_file(
      "poor.csv",
      csv_of(village()).replace("\n", ",25\n").replace("lon,25", "lon,accuracy"),
    )
    expect run_command("poor.csv -o out").stdout.contains("fields:         0")
    expect run_command("poor.csv -o out --max-accuracy 25").stdout.contains("fields:         2")
  })
}

test "any accuracy that's allowed can be written" with scenarios {
  with_village(() => {
    text = csv_of(village()).replace("\n", ",1e20\n").replace("lon,1e20", "lon,accuracy")
    write_file("poor.csv", text)
    expect run_command("poor.csv -o out --max-accuracy 1e20").exit_code == 0
    expect aminas("surveys.csv", "accuracy_m")[0] == "100000000000000000000.0"
  })
}

test "bad options and bad input exit with 2, and write nothing" with scenarios {
  with_village(() => {
    write_file("bad.csv", "farmer,walk,time,lat,lon\n,1,2026-01-01T08:00:00Z,0,36\n")
    expect run_command("in.csv bad.csv -o out")
      == CommandResult { exit_code: 2, stderr: "walk2field: bad.csv:2: the farmer is blank\n" }
    expect run_command("x.csv -o out")
      == CommandResult { exit_code: 2, stderr: "walk2field: x.csv: no such file or folder\n" }
    for option in [
      "--max-corners 2", "--max-gap 2", "--max-gap nan", "--tolerance 0", "--min-area 0",
      "--max-drift 0.9", "--max-drift 100.1", "--max-drift nan", "--max-drift far",
    ] {
      expect run_command("in.csv -o out {option}").exit_code == 2
    }

    expect read_file("out/fields.geojson") is none
  })
}

test "an input is never overwritten" with scenarios {
  with_village(() => {
    name = each(Output.all).file_name
    write_file(name, csv_of(village()))
    expect run_command("{name} -o .") == CommandResult {
      exit_code: 2,
      stderr: "walk2field: {name} would be overwritten, so choose another --out\n",
    }

    expect read_file(name) == csv_of(village())
  })
}

test "output that can't be written exits with 3" with scenarios {
  with_village(() => expect run_command("in.csv -o in.csv/out").exit_code == 3)
}

test "two runs at once leave the files of one of them" with scenarios {
  with_village(() => check_concurrent("in.csv -o out", "in.csv -o out --max-gap 31"))
}

// A walk with a fix every 5 m or so, and every 4 seconds.
fn stroll(farmer: Str, day: Int, waypoints: [(F64, F64)]) -> Walk {
  corners = points(waypoints)
  var samples: List<Sample> = [Sample { seconds: 0, point: corners[0] }]
  for side in plane.sides(corners)[..corners.size - 1] {
    steps = (side.length() / 5).round().to_int() else panic("a test's walk is short")
    for step in 1..=steps {
      point = plane.between(side.start, side.end, F64(step) / F64(steps))
      samples.push(Sample { seconds: F64(4 * samples.size), point })
    }
  }

  walk_of(farmer, "w{day}", day, samples)
}

// From the road, across a field of 4,000 square meters, and once around it.
const across_and_around: List<(F64, F64)> = [
  (40, 90),
  (40, 0),
  (80, 0),
  (80, 50),
  (0, 50),
  (0, 0),
  (40, 0),
]

// The summary's last four lines.
data ToVisit { disputes: Int = 0, duplicates: Int = 0, changed: Int = 0, unsure: Int = 0 }

fn ToVisit.lines(self) -> Text {
  """
    disputes:       {@disputes}
    duplicates:     {@duplicates}
    changed:        {@changed}
    unsure:         {@unsure}
    """
}

fn with_results(
  walks: [Walk],
  fields: Int,
  overlaps: Int,
  to_walk_again: Int,
  scene: fn(),
  to_visit: ToVisit = ToVisit {},
) {
  scenarios.run(main, autostart: false, () => {
    write_file("in.csv", csv_of(walks))
    expect run_command("in.csv --out out") == CommandResult {
      stdout: """
        walks read:     {walks.size}
        fields:         {fields}
        rough outlines: 0
        overlaps:       {overlaps}
        to walk again:  {to_walk_again}
        {to_visit.lines()}

        """,
    }

    scene()
  })
}

// Returns a column of a list, from the rows that name Amina.
fn aminas(name: Str, heading: Str) -> List<Text> {
  rows = csv.rows(output(name), ',')
  column = rows[0].find(heading) else panic("{name} has no {heading}")
  rows.filter(row => row.has("amina")).map(row => row[column])
}

fn are_near(figures: [Text], expected: F64, percent: F64) -> Bool {
  not figures.is_empty() and figures.all(text => {
    text.to_float() is some(actual) and is_within_percent(actual, expected, percent)
  })
}

fn has_whole_field() -> Bool {
  aminas("surveys.csv", "corners").all(corners => corners == "4")
    and are_near(aminas("surveys.csv", "outline_area_m2"), 4000, 2)
}

const one_dispute = ToVisit { disputes: 1 }

fn expect_overlap_of_whole_field() {
  expect has_whole_field() and are_near(aminas("overlaps.csv", "overlap_m2"), 400, 5)
}

test "a walk that crosses the field gives all of it, and its overlap" with scenarios {
  neighbor = stroll("otieno", 2, [(-30, 5), (10, 5), (10, 45), (-30, 45), (-30, 5)])
  walk = stroll("amina", 1, across_and_around)
  with_results([walk, neighbor], 2, 1, 0, () => expect_overlap_of_whole_field(), one_dispute)
}

test "a walk that crosses the field repeats its earlier survey" with scenarios {
  earlier = stroll("amina", 1, [(0, 0), (80, 0), (80, 50), (0, 50), (0, 0)])
  later = each(
    stroll("amina", 2, [(-30, 60), (30, 0), (0, 0), (0, 50), (80, 50), (80, 0), (30, 0)]),
    stroll("amina", 2, across_and_around + across_and_around[..1]),
    stroll("amina", 2, across_and_around + across_and_around[2..]),
    stroll("amina", 2, [(40, 0), (80, 0), (80, 50), (0, 50), (0, 0), (35, 0), (35, 90)]),
  )

  with_results([earlier, later], 1, 0, 0, () => expect has_whole_field())
}

test "a walk that crosses the field is sent back for a gap in its lap" with scenarios {
  // Nothing is recorded from (0, 40) to (0, 10).
  var walk = stroll("amina", 1, across_and_around)
  walk.fixes.remove_range(55, 60)
  with_results([walk], 0, 0, 1, () => {
    expect rows_of("walk-again.csv")
      == ["amina,w1,2026-01-01T08:00:00Z,no,gap,30.0,-0.2997740,36.0700000,{Reason.gap.advice}"]
  })
}

test "a figure of eight, or a return by another route, is two circuits" with scenarios {
  walk = each(
    stroll("amina", 1, [(0, 0), (80, 50), (80, 0), (0, 50), (0, 0)]),
    stroll("amina", 1, [
      (0, -80),
      (0, 0),
      (80, 0),
      (80, 50),
      (0, 50),
      (0, 0),
      (40, 0),
      (40, -80),
      (0, -80),
    ]),
  )

  with_results([walk], 0, 0, 1, () => expect aminas("walk-again.csv", "reason") == ["two_circuits"])
}

// From the road, along the hedge to the farmer, and from there once around the way that it came.
const back_along_the_hedge: List<(F64, F64)> = [
  (0, -60),
  (0, 0),
  (40, 0),
  (0, 0),
  (0, 50),
  (80, 50),
  (80, 0),
  (40, 0),
]

test "a lap that doubles back along its way in repeats its earlier survey" with scenarios {
  earlier = stroll("amina", 1, [(0, 0), (80, 0), (80, 50), (0, 50), (0, 0)])
  later = each(
    stroll("amina", 2, back_along_the_hedge),
    stroll("amina", 2, [(0, -60), (0, 50), (80, 50), (0, 50), (0, 0), (80, 0), (80, 50)]),
    stroll("amina", 2, [(0, 0), (30, 0), (0, 0), (0, 50), (80, 50), (80, 0), (30, 0)]),
  )

  with_results([earlier, later], 1, 0, 0, () => expect has_whole_field())
}

test "a lap that doubles back along a whole side gives the field and its overlap" with scenarios {
  walk = stroll("amina", 1, [(0, -60), (0, 50), (0, 0), (80, 0), (80, 50), (0, 50)])
  neighbor = stroll("otieno", 2, [(-30, 5), (10, 5), (10, 45), (-30, 45), (-30, 5)])
  with_results([walk, neighbor], 2, 1, 0, () => expect_overlap_of_whole_field(), one_dispute)
}

// Expects that the walk is sent back for a gap of this many meters, whose middle is at this place.
fn expect_gap(walk: Walk, meters: F64, middle: Point) {
  place = shapes.nakuru().position(middle) else panic("a test's walk is near Nakuru")
  with_results([walk], 0, 0, 1, () => {
    expect aminas("walk-again.csv", "reason") == ["gap"]
    expect are_near(aminas("walk-again.csv", "gap_m"), meters, 1)
    expect aminas("walk-again.csv", "gap_latitude") == ["{figures.degrees(place.latitude)}"]
    expect aminas("walk-again.csv", "gap_longitude") == ["{figures.degrees(place.longitude)}"]
  })
}

test "a lap that doubles back is sent back for the gap that it really has" with scenarios {
  // Nothing is recorded from (25, 50) to (55, 50).
  var walk = stroll("amina", 1, back_along_the_hedge)
  walk.fixes.remove_range(44, 49)
  expect_gap(walk, 30, Point { x: 40, y: 50 })
}

test "a lap that doubles back and stops short is sent back for what's left" with scenarios {
  walk = stroll("amina", 1, back_along_the_hedge[..7] + [(70.0, 0.0)])
  expect_gap(walk, 30, Point { x: 55, y: 0 })
}

test "a second plot isn't left out because its lap doubles back" with scenarios {
  first: List<(F64, F64)> = [(-60, 0), (-140, 0), (-140, 50), (-60, 50), (-60, 0)]
  second: List<(F64, F64)> = [(0, 0), (0, 50), (80, 50), (0, 50), (0, 0), (80, 0), (80, 50)]
  with_results([stroll("amina", 1, first + second)], 0, 0, 1, () => {
    expect aminas("walk-again.csv", "reason") == ["two_circuits"]
  })
}

test "three sides that are walked out and back still have a gap" with scenarios {
  walk = stroll("amina", 1, [(0, 0), (80, 0), (80, 50), (0, 50), (80, 50), (80, 0), (0, 0)])
  expect_gap(walk, 50, Point { x: 0, y: 25 })
}

// Plots are 30 m squares. Those that are a step apart overlap, and those two steps apart don't.
type Step = Int where 0 <= it <= 2
type Flaw = sound | has_gap | no_signal
data Job { farmer: Step, east: Step, north: Step, flaw: Flaw }
type Jobs = List<Job> where it.size <= 6

// The second has to be quoted, and the third is the id of the first one's first field.
const farmers: List<Text> = ["amina", "Wanjirũ \"Shiro\", of Molo", "amina-1"]

// The walk is named after its day.
fn Job.rows(self, day: Int) -> List<Text> {
  lap = record(laps(rectangle(F64(20 * @east), F64(20 * @north), 30, 30), 1))
  walk = walk_of("", "", day, if @flaw is :has_gap { with_hole(lap, 35, 20) } else { lap })
  farmer = "\"{farmers[@farmer].replace("\"", "\"\"")}\""
  walk.fixes.map(fix => {
    place = "{figures.degrees(fix.position.latitude)},{figures.degrees(fix.position.longitude)}"
    "{farmer},{day},{fix.time},{if @flaw is :no_signal { "," } else { place }}\n"
  })
}

fn Job.is_same_field(self, other: Job) -> Bool {
  other.flaw is :sound and (@farmer, @east, @north) == (other.farmer, other.east, other.north)
}

// A plot has nine squares of 10 m, and seven of them are over 70%.
fn Job.is_covered_by(self, later: [Job]) -> Bool {
  own = later.filter(other => other.flaw is :sound and other.farmer == @farmer)
  squares = List.filled_by(9, at => (2 * @east + at % 3, 2 * @north + at / 3))
  squares.count(((x, y)) => {
    own.any(other => 0 <= x - 2 * other.east < 3 and 0 <= y - 2 * other.north < 3)
  }) >= 7
}

// Returns these columns of each of a list's rows, in no particular order.
fn columns_of(name: Str, columns: [Size]) -> List<List<Text>> {
  csv.rows(output(name), ',')[1..].map(row => columns.map(column => row[column])).sorted()
}

data Listed { farmer: Text, walk: Text, overlaps: List<Text>, disputes: List<Text>, change: Text? }
data WrittenFeature { id: Text, properties: Listed }
data WrittenCollection { features: List<WrittenFeature> }
WrittenCollection is Json

test "the files have each walk, field and overlap that a plain model has" (jobs: Jobs)
    with scenarios {
  var rows = List<Text>(), surveys = List<List<Text>>(), rejections = List<List<Text>>()

  // Each field's id, with the day of its latest walk.
  var plots = List<(Text, Job, Int)>()
  for day, job in jobs {
    rows.extend(job.rows(day + 1))
    farmer = farmers[job.farmer]
    if job.flaw is not :sound {
      is_redone = job.flaw is :has_gap and job.is_covered_by(jobs[day..])
      reason = if job.flaw is :has_gap { "gap" } else { "no_signal" }
      rejections.push([farmer, "{day + 1}", if is_redone { "yes" } else { "no" }, reason])
      continue
    }

    if not plots.any(plot => job.is_same_field(plot.1)) {
      plots.push(("{farmer}-{plots.count(plot => plot.1.farmer == job.farmer) + 1}", job, 0))
    }

    edit plot = plots.first_where(plot => job.is_same_field(plot.1)) else panic("it was added")
    plot.2 = day + 1
    surveys.push([plot.0, farmer, "{day + 1}"])
  }

  expected = plots.map(((id, job, day)) => {
    near = plots.filter(((other_id, other, _)) => {
      other_id != id and max((other.east - job.east).abs(), (other.north - job.north).abs()) <= 1
    })

    properties = Listed {
      farmer: farmers[job.farmer],
      walk: "{day}",
      overlaps: near.map(plot => plot.0),
      disputes: near.filter(plot => plot.1.farmer != job.farmer).map(plot => plot.0),
      change: if surveys.count(row => row[0] == id) > 1 { "same" } else { none },
    }

    WrittenFeature { id, properties }
  })

  // Every walk is split between the two files, and the second runs backward.
  (even, odd) = (
    List.filled_by(rows.size.ceil_div(2), at => rows[2 * at]),
    List.filled_by(rows.size / 2, at => rows[2 * at + 1]),
  )
  scenarios.run(main, autostart: false, () => {
    write_file("a.csv", csv_of([]) + even.join(""))
    write_file("b.csv", csv_of([]) + odd.reversed().join(""))
    expect run_command("a.csv b.csv -o out").exit_code == 0

    expect columns_of("surveys.csv", [0, 1, 2]) == surveys.sorted()
    expect columns_of("walk-again.csv", [0, 1, 3, 4]) == rejections.sorted()
    expect json.decode<WrittenCollection>(output("fields.geojson")).features == expected
    listed = columns_of("overlaps.csv", [0, 2]) + columns_of("overlaps.csv", [2, 0])
    pairs = expected.flat_map(one => one.properties.overlaps.map(other => "{one.id} {other}"))
    expect listed.map(pair => pair.join(" ")).sorted() == pairs.sorted()

    // Each overlap is at least 10 m deep, and no field changes.
    kinds = expected.flat_map(one => one.properties.overlaps.map(other => {
      kind = if one.properties.disputes.has(other) { "dispute" } else { "duplicate" }
      "{kind} {one.id} {other}"
    }))

    to_visit = columns_of("to-visit.csv", [0, 1, 3]) + columns_of("to-visit.csv", [0, 3, 1])
    expect to_visit.map(row => row.join(" ")).sorted() == kinds.sorted()
  })
}

test "a strip isn't cut short at the trees that took its signal" with scenarios {
  lap = record(laps(rectangle(0, 0, 120, 12), 1))
  walk = walk_of("amina", "w1", 1, lap.filter(sample => sample.point.x <= 60))
  with_results([walk], 0, 0, 1, () => {
    expect aminas("walk-again.csv", "reason") == ["missing_side"]
    expect aminas("walk-again.csv", "gap_m") == ["12.0"]
  })
}

test "a small plot keeps its area when it's walked slowly" with scenarios {
  // A fix every meter, at 0.4 m a second.
  lap = record(laps(rectangle(0, 0, 20, 20), 1))
  slow = lap.map(sample => Sample { ..sample, seconds: 2.5 * sample.seconds })
  with_results([walk_of("amina", "w1", 1, slow)], 1, 0, 0, () => {
    expect are_near(aminas("surveys.csv", "outline_area_m2"), 400, 3)
  })
}

test "a wild first fix doesn't send a sound lap back" with scenarios {
  // A second after it, the phone is 25 m away. The lap ends 6 m from its start.
  lap = record(points([(0, 0), (80, 0), (80, 50), (0, 50), (0, 6)]))
  samples = [Sample { seconds: -1, point: Point { x: 0, y: 25 } }] + lap
  with_results([walk_of("amina", "w1", 1, samples)], 1, 0, 0, () => {
    expect has_whole_field() and aminas("surveys.csv", "dropped_fixes") == ["1"]
  })
}

test "a ride to the field and back doesn't send its lap back for a gap" with scenarios {
  // On the road the fixes are 40 m apart. The lap ends 6 m short, and the agent returns to the
  // bike.
  road = points([(-59, -37)]) + List.filled_by(30, at => Point { x: -85, y: F64(-72 - 40 * at) })
  on_foot = points([(-25, -16), (0, 0), (80, 0), (80, 50), (0, 50), (0, 6), (-25, -16)])
  samples = phone.record_ride(road.reversed() + shapes.path_through(on_foot) + road)
  with_results([walk_of("amina", "w1", 1, samples)], 1, 0, 0, () => {
    expect are_near(aminas("surveys.csv", "outline_area_m2"), 4000, 3)
  })
}

test "a walk around two plots and the neck between them is redone once each is" with scenarios {
  south = points([(0, 0), (40, 0), (40, 17), (60, 17), (60, 0), (100, 0)])
  both = south + south.reversed().map(point => Point { x: point.x, y: 40 - point.y })
  walks = [
    lap_of("amina", 1, both),
    lap_of("amina", 2, rectangle(0, 0, 40, 40)),
    lap_of("amina", 3, rectangle(60, 0, 40, 40)),
  ]

  with_results(walks, 2, 0, 0, () => expect aminas("walk-again.csv", "redone") == ["yes"])
}

// Expects that Amina's walk is sent back as unfinished, with advice and no gap.
fn expect_unfinished() {
  expect aminas("walk-again.csv", "reason") == ["unfinished"]
  expect aminas("walk-again.csv", "advice") != [""]
  for heading in ["gap_m", "gap_latitude", "gap_longitude"] {
    expect aminas("walk-again.csv", heading) == [""]
  }
}

test "the corner that a way in cuts off an unfinished field isn't exported" with scenarios {
  walk = stroll("amina", 1, [(1, 128), (80, 16), (80, 41), (0, 41), (0, 0), (6, 0)])
  with_results([walk], 0, 0, 1, () => expect_unfinished())
}

test "half of a surveyed field isn't a new field, and is redone by a later lap" with scenarios {
  half = stroll("amina", 2, across_and_around[..6] + [(10.0, 0.0)])
  with_results([lap_of("amina", 1, rectangle(0, 0, 80, 50)), half], 1, 0, 1, () => {
    expect_unfinished()
    write_file("later.csv", csv_of([lap_of("amina", 3, rectangle(0, 0, 80, 50))]))
    expect run_command("in.csv later.csv --out out").stdout.contains("to walk again:  0")
    expect aminas("walk-again.csv", "redone") == ["yes"]
  })
}

test "a whole lap that goes straight over its way in is sent back, unless it turns" with scenarios {
  turns = stroll("otieno", 1, [(0, -60), (0, 50), (80, 50), (80, 0), (0, 0), (-30, 40)])
  straight = stroll("amina", 2, [(300, -60), (300, 50), (380, 50), (380, 0), (260, 0)])
  with_results([turns, straight], 1, 0, 1, () => expect_unfinished())
}

test "a spur doesn't stand in for a side because the walk ends 10 m from its tip" with scenarios {
  walk = stroll("amina", 1, [(2, 0), (24, 0), (5, 37), (24, 0), (45, 0), (45, 37), (15, 37)])
  with_results([walk], 0, 0, 1, () => expect aminas("walk-again.csv", "reason") == ["gap"])
}

test "a lap that doubles back may stop 5 m short of its turn" with scenarios {
  near = stroll("amina", 1, back_along_the_hedge[..7] + [(45.0, 0.0)])
  with_results([near], 1, 0, 0, () => expect has_whole_field())
}

test "a lap that doubles back and stops 12 m short is sent back for those 12 m" with scenarios {
  walk = stroll("amina", 1, back_along_the_hedge[..7] + [(52.0, 0.0)])
  expect_gap(walk, 12, Point { x: 46, y: 0 })
}

fn named(name: Str, walk: Walk) -> Walk { Walk { ..walk, id: WalkId { ..walk.id, name } } }

// Amina's field shrinks by a quarter between March and June, and then no longer overlaps Otieno's.
fn shrinking_field(in_march: Str, in_june: Str) -> List<Walk> {
  [
    named(in_march, lap_of("amina", 73, rectangle(0, 0, 80, 50))),
    named("march", lap_of("otieno", 74, rectangle(70, 5, 40, 40))),
    named(in_june, lap_of("amina", 165, rectangle(0, 0, 60, 50))),
  ]
}

const one_change = ToVisit { changed: 1 }

fn expect_junes_outline() {
  expect aminas("surveys.csv", "walked_at") == ["2026-03-14T08:00:00Z", "2026-06-14T08:00:00Z"]
  expect aminas("surveys.csv", "exported") == ["no", "yes"]
  expect are_near(aminas("surveys.csv", "outline_area_m2")[1..], 3000, 1)
  expect aminas("surveys.csv", "change_since_previous_pct")[1].starts_with("-25.")
  expect output("fields.geojson").contains(`"walked_at":"2026-06-14T08:00:00Z"`)
}

test "a name that's used again months later is a new survey" with scenarios {
  with_results(shrinking_field("plot", "plot"), 2, 0, 0, () => expect_junes_outline(), one_change)
}

test "the newest survey is exported, whatever the walks are called" with scenarios {
  (in_march, in_june) = each(("march", "june"), ("a", "b"))
  walks = shrinking_field(in_march, in_june)
  with_results(walks, 2, 0, 0, () => expect_junes_outline(), one_change)
}

// The agent takes a break halfway around a field of 4,000 square meters.
fn with_break(farmer: Str, west: F64, seconds: F64) -> Walk {
  lap = record(laps(rectangle(west, 0, 80, 50), 1))
  rest = lap[130..].map(sample => Sample { ..sample, seconds: sample.seconds + seconds })
  walk_of(farmer, "june", 1, lap[..131] + rest)
}

test "a break of six hours is one walk, and a second more makes two" with scenarios {
  scenarios.run(main, autostart: false, () => {
    write_file("in.csv", csv_of([
      with_break("amina", 0, 21_600),
      with_break("otieno", 300, 21_601),
    ]))
    expect run_command("in.csv --out out").stdout.starts_with("walks read:     3\n")
    expect are_near(aminas("surveys.csv", "outline_area_m2"), 4000, 2)
    expect columns_of("walk-again.csv", [0, 1, 2])
      == [["otieno", "june", "2026-01-01T08:00:00Z"], ["otieno", "june", "2026-01-01T14:02:11Z"]]
  })
}

// A rectangle's west, south, east and north hedges.
type Hedges = (F64, F64, F64, F64)

// Returns the rows of a lap, whose fixes all give this accuracy.
fn plot(farmer: Str, day: Int, hedges: Hedges, accuracy: Str = "") -> Text {
  (west, south, east, north) = hedges
  corners = [(west, south), (east, south), (east, north), (west, north), (west, south)]
  rows_with(stroll(farmer, day, corners), accuracy)
}

fn rows_with(walk: Walk, accuracy: Str) -> Text {
  csv_of([walk]).lines()[1..].map(row => "{row},{accuracy}\n").join("")
}

// Expects that to-visit.csv has these kinds and fields in this order, and that the summary counts
// them.
fn with_visits(plots: [Text], options: Str, expected: [Text], scene: fn()) {
  scenarios.run(main, autostart: false, () => {
    write_file("in.csv", "farmer,walk,time,lat,lon,accuracy\n" + plots.join(""))
    summary = run_command("in.csv --out out {options}".trim()).stdout
    rows = csv.rows(output("to-visit.csv"), ',')[1..]
    expect rows.map(row => "{row[0]} {row[1]} {row[3]}".words().list().join(" ")) == expected

    counts = ToVisit {
      disputes: rows.count(row => row[0] == "dispute"),
      duplicates: rows.count(row => row[0] == "duplicate"),
      changed: rows.count(row => row[0] is "grown" | "shrunk" | "moved"),
      unsure: rows.count(row => row[0] == "unsure"),
    }

    expect summary.ends_with("to walk again:  0\n{counts.lines()}\n")
    scene()
  })
}

fn column_of(name: Str, heading: Str) -> List<Text> {
  rows = csv.rows(output(name), ',')
  column = rows[0].find(heading) else panic("{name} has no {heading}")
  rows[1..].map(row => row[column])
}

// Simplifying moves a hedge a little, so the depths are rounded to meters.
fn depths_to_visit() -> List<F64> {
  column_of("to-visit.csv", "depth_m").filter_map(text => text.to_float()).map(m => m.round())
}

test "an overlap of 7 m is drift and one of 9 m is a dispute, unless less is allowed"
    with scenarios {
  plots = [
    plot("amina", 1, (0, 0, 80, 50)),
    plot("otieno", 1, (73, 5, 113, 45)),
    plot("wanjiru", 1, (-31, 5, 9, 45)),
  ]

  if each(true, false) {
    with_visits(plots, "", ["dispute amina-1 wanjiru-1"], () => {
      expect column_of("overlaps.csv", "kind") == ["dispute", "drift"] and depths_to_visit() == [9]
      expect output("fields.geojson")
        .contains(`"overlaps":["otieno-1","wanjiru-1"],"disputes":["wanjiru-1"],"change":null`)
    })
  } else {
    expected: List<Text> = ["dispute amina-1 wanjiru-1", "dispute amina-1 otieno-1"]
    with_visits(plots, "--max-drift 5", expected, () => expect depths_to_visit() == [9, 7])
  }
}

test "a thin strip that reaches far in, and a small plot that's claimed twice, are disputes"
    with scenarios {
  plots = [
    plot("amina", 1, (0, 0, 80, 50)),
    plot("otieno", 1, (50, 20, 150, 27)),
    plot("wanjiru", 1, (300, 0, 320, 14)),
    plot("kamau", 1, (300, 0, 320, 14)),
  ]

  with_visits(plots, "", ["dispute kamau-1 wanjiru-1", "dispute amina-1 otieno-1"], () => {
    expect depths_to_visit() == [7, 25]
  })
}

test "half of a farmer's own field is a duplicate" with scenarios {
  plots = [plot("amina", 1, (0, 0, 80, 50)), plot("amina", 91, (0, 0, 40, 50))]
  with_visits(plots, "", ["duplicate amina-1 amina-2"], () => {
    expect output("fields.geojson").count(`"disputes":[]`) == 2
  })
}

test "a hedge that moves 12 m is a change, and one that moves 5 m isn't" with scenarios {
  plots = [
    plot("amina", 1, (0, 0, 80, 50)),
    plot("amina", 91, (0, 0, 68, 50)),
    plot("otieno", 1, (300, 0, 380, 50)),
    plot("otieno", 91, (300, 0, 375, 50)),
    plot("wanjiru", 1, (600, 0, 680, 50)),
    plot("wanjiru", 91, (612, 0, 692, 50)),
    plot("kamau", 1, (900, 0, 1000, 7)),
    plot("kamau", 91, (900, 0, 975, 7)),
  ]

  with_visits(plots, "", ["moved wanjiru-1", "shrunk amina-1", "shrunk kamau-1"], () => {
    expect depths_to_visit() == [12, 12, 25]
    expect are_near(column_of("to-visit.csv", "area_m2")[..1], 1200, 2)
    expect are_near(aminas("surveys.csv", "lost_m2")[1..], 600, 2)
  })
}

test "a hedge that creeps is listed, and a change that has been walked again isn't" with scenarios {
  plots = [
    plot("amina", 1, (0, 0, 80, 50)),
    plot("amina", 91, (0, 0, 85, 50)),
    plot("amina", 181, (0, 0, 90, 50)),
    plot("otieno", 1, (300, 0, 380, 50)),
    plot("otieno", 91, (300, 0, 392, 50)),
    plot("otieno", 181, (300, 0, 392, 50)),
  ]

  with_visits(plots, "", ["grown amina-1"], () => {
    expect column_of("surveys.csv", "change") == ["", "same", "grown", "", "grown", "same"]
    (january, april) = ("2026-01-01T08:00:00Z", "2026-04-01T08:00:00Z")
    expect column_of("surveys.csv", "baseline_walked_at")
      == ["", january, january, "", january, april]
  })
}

test "a poor signal makes an overlap or a change unsure, until there's a better one"
    with scenarios {
  plots = [
    plot("amina", 1, (0, 0, 80, 50), "7"),
    plot("otieno", 1, (68, 5, 108, 45), "7"),
    plot("wanjiru", 1, (-28, 5, 12, 45), "3"),
    plot("kamau", 1, (300, 0, 380, 50), "3"),
    plot("kamau", 91, (300, 0, 368, 50), "12"),
    plot("njeri", 1, (600, 0, 680, 50), "3"),
    plot("njeri", 91, (600, 0, 668, 50), "12"),
    plot("njeri", 181, (600, 0, 668, 50), "3"),
    plot("baraka", 1, (900, 0, 980, 50), "12"),
    plot("baraka", 91, (900, 0, 968, 50), "3"),
    plot("baraka", 181, (900, 0, 968, 50), "3"),
  ]

  expected: List<Text> = [
    "dispute amina-1 wanjiru-1",
    "shrunk njeri-1",
    "unsure kamau-1",
    "unsure amina-1 otieno-1",
  ]

  with_visits(plots, "", expected, () => {
    expect column_of("to-visit.csv", "advice")[2..].all(advice => advice.contains("better signal"))
    expect aminas("surveys.csv", "accuracy_m") == ["7.0"]
  })
}

const large_l: List<(F64, F64)> = [
  (0, 0),
  (120, 0),
  (120, 40),
  (50, 40),
  (50, 100),
  (0, 100),
  (0, 0),
]

test "an overlap with a rough outline is unsure, and asks for more corners" with scenarios {
  plots = [rows_with(stroll("amina", 1, large_l), ""), plot("otieno", 1, (50, 40, 120, 100))]
  with_visits(plots, "--max-corners 4", ["unsure amina-1 otieno-1"], () => {
    expect column_of("to-visit.csv", "advice")[0].contains("more corners")
  })
}

test "a change from a rough baseline asks for more corners, though the newest isn't rough"
    with scenarios {
  notched = stroll("amina", 1, [(0, 0), (90, 0), (90, 70), (45, 40), (0, 70), (0, 0)])
  plots = [rows_with(notched, "")] + [2, 3].map(day => plot("amina", day, (0, 0, 90, 70)))
  with_visits(plots, "--max-corners 4", ["unsure amina-1"], () => {
    expect aminas("surveys.csv", "rough") == ["yes", "no", "no"]
    expect column_of("to-visit.csv", "advice")[0].contains("more corners")
  })
}

test "the list goes by kind, then by area, then by the two fields" with scenarios {
  // The plots that are walked first have the names that sort last.
  plots = [
    plot("z", 1, (0, 0, 40, 40)),
    plot("y", 2, (0, 0, 40, 40)),
    plot("x", 3, (0, 0, 40, 40)),
    plot("d", 4, (200, 0, 300, 50)),
    plot("d", 5, (200, 0, 250, 50)),
    plot("c", 6, (400, 0, 600, 100)),
    plot("c", 7, (400, 0, 630, 100)),
    plot("e", 8, (700, 0, 900, 100)),
    plot("e", 9, (700, 0, 860, 100)),
    plot("a", 10, (1000, 0, 1200, 200), "20"),
    plot("b", 11, (1170, 0, 1400, 200), "20"),
  ]

  expected: List<Text> = [
    "dispute y-1 x-1",
    "dispute z-1 x-1",
    "dispute z-1 y-1",
    "duplicate d-1 d-2",
    "shrunk e-1",
    "grown c-1",
    "unsure a-1 b-1",
  ]

  with_visits(plots, "", expected, () => {})
}

// Returns the ring of each feature, as it's written.
fn written_rings() -> List<Text> {
  output("fields.geojson").lines().filter_map(line => {
    "{(try line.cut_text(`"coordinates":[[`).1).cut_text("]]}").0}"
  })
}

test "corners are written with exactly as many decimals as were asked for" with scenarios {
  (decimals, expected) = each(
    (4, "[36.0700,-0.3000],[36.0705,-0.3000],[36.0705,-0.2996],[36.0700,-0.2996],"),
    (5, "[36.07000,-0.30000],[36.07049,-0.30000],[36.07049,-0.29964],[36.07000,-0.29964],"),
    (6, "[36.069999,-0.300000],[36.070492,-0.300000],[36.070494,-0.299639],[36.070002,-0.299638],"),
  )

  with_village(() => {
    expect run_command("in.csv -o out --decimals {decimals}").exit_code == 0
    expect written_rings()[0].starts_with(expected)
  })
}

test "seven decimals change nothing" with scenarios {
  with_village(() => {
    expect run_command("in.csv -o out --decimals 7").exit_code == 0
    expect output("fields.geojson") == village_geojson
  })
}

test "--decimals has to be a whole number from 4 to 7" with scenarios {
  with_village(() => {
    result = run_command("in.csv -o out --decimals {each("3", "8", "-5", "5.5", "five")}")
    expect result.exit_code == 2 and result.stdout == "" and result.stderr.contains("--decimals")
    expect read_file("out/fields.geojson") is none
  })
}

test "a plot that rounding flattens is reported, and not exported" with scenarios {
  // With four decimals, both of the strip's long sides go to one line.
  strip = lap_of("amina", 1, rectangle(0, -4, 100, 8))
  with_results([strip], 1, 0, 0, () => {
    expect run_command("in.csv -o out --decimals 4").stdout.contains("to walk again:  1")
    expect written_rings().is_empty() and rows_of("surveys.csv").is_empty()
    expect rows_of("walk-again.csv")
      == ["amina,w1,2026-01-01T08:00:00Z,no,needs_decimals,,,,{Reason.needs_decimals.advice}"]

    write_file("later.csv", csv_of([lap_of("amina", 2, rectangle(0, -8, 100, 16))]))
    expect run_command("in.csv later.csv -o out --decimals 4").exit_code == 0
    expect aminas("walk-again.csv", "redone") == ["yes"]
  })
}

// A rectangle's west, south, east and north hedges, in 1e-7 degrees from 36 east on the equator.
type Lines = (Int, Int, Int, Int)

// Returns the waypoints of a lap from the southwest corner.
fn around(lines: Lines) -> List<(F64, F64)> {
  (west, south, east, north) = lines
  [(west, south), (east, south), (east, north), (west, north), (west, south)].map(((x, y)) => {
    point = shapes.nakuru().point(Position { longitude: 360_000_000 + x, latitude: y })
    (point.x, point.y)
  })
}

// Expects a summary with these numbers, in its order.
fn with_summary(walks: [Walk], options: Str, expected: [Int], scene: fn()) {
  scenarios.run(main, autostart: false, () => {
    write_file("in.csv", csv_of(walks))
    result = run_command("in.csv --out out {options}")
    expect result.exit_code == 0
    expect result.stdout.lines().filter_map(line => line.words().last()?.to_int()) == expected
    scene()
  })
}

test "a sliver of overlap goes when both hedges round to one line" with scenarios {
  walks = [
    stroll("amina", 1, around((0, -6000, 7030, -1000))),
    stroll("otieno", 1, around((6970, -6000, 12_000, -1000))),
  ]

  (decimals, overlaps) = each((7, 1), (5, 0))
  with_summary(walks, "--decimals {decimals}", [2, 2, 0, overlaps, 0, 0, 0, 0, 0], () => {})
}

test "areas go by the rounded outline, but fixes and places aren't rounded" with scenarios {
  lap = around((0, -6000, 7000, -1000))
  var stops_short = stroll("wanjiru", 1, around((30_000, -6000, 37_000, -1000)))
  stops_short.fixes.truncate(47)
  walks = [
    stroll("amina", 1, lap + lap[1..]),
    stroll("otieno", 1, around((5600, -5500, 12_000, -1500))),
    stops_short,
  ]

  with_summary(walks, "--decimals 5", [3, 2, 0, 1, 1, 1, 0, 0, 0], () => {
    // These are 0.0007 by 0.0005 degrees, 0.00064 by 0.0004, and 0.00014 by 0.0004.
    expect column_of("surveys.csv", "outline_area_m2") == ["4308.2", "3151.1"]
    expect column_of("overlaps.csv", "overlap_m2") == ["689.3"]
    expect output("fields.geojson").contains(`"area_m2":4308.2,`)
    places = column_of("to-visit.csv", "latitude") + column_of("to-visit.csv", "longitude")
    expect places.map(place => place.cut('.').1?.size) == [7, 7]

    (walked, gaps) = (column_of("surveys.csv", "walked_area_m2"), output("walk-again.csv"))
    expect run_command("in.csv --out out").exit_code == 0
    expect column_of("surveys.csv", "walked_area_m2") == walked and output("walk-again.csv") == gaps
  })
}

test "disputes and changes go by the rounded outlines, older ones too" with scenarios {
  walks = [
    stroll("amina", 1, around((0, -6000, 7070, -1000))),
    stroll("otieno", 1, around((6620, -5500, 12_000, -1500))),
    stroll("kamau", 1, around((30_000, -6000, 37_030, -1000))),
    stroll("kamau", 91, around((30_000, -6000, 37_470, -1000))),
  ]

  (decimals, deep) = each((6, 0), (5, 1))
  options = "--decimals {decimals} --max-drift 5.4"
  with_summary(walks, options, [4, 3, 0, 1, 0, deep, 0, deep, 0], () => {})
}

test "an outline that rounding moves far is rough" with scenarios {
  walks = [
    stroll("amina", 1, around((100, -6100, 7100, -1100))),
    stroll("otieno", 1, around((30_460, -5540, 37_460, -540))),
  ]

  with_summary(walks, "--decimals 4", [2, 2, 1, 0, 0, 0, 0, 0, 0], () => {
    expect column_of("surveys.csv", "rough") == ["no", "yes"]
  })
}

// A walk with a fix every meter and every second.
fn steady(farmer: Str, day: Int, waypoints: [(F64, F64)]) -> Walk {
  walk_of(farmer, "w{day}", day, record(points(waypoints)))
}

fn expect_whole_field_in_dispute(walk: Walk, area: F64, neighbor: [Point]) {
  with_summary([walk, lap_of("otieno", 1, neighbor)], "", [2, 2, 0, 1, 0, 1, 0, 0, 0], () => {
    expect are_near(aminas("surveys.csv", "outline_area_m2"), area, 1)
  })
}

test "a walk that begins and ends inside its field gives all of it" with scenarios {
  walk = steady("amina", 1, [
    (66, 58),
    (43, 80),
    (0, 80),
    (0, 0),
    (120, 0),
    (120, 80),
    (43, 80),
    (18, 13),
  ])
  expect_whole_field_in_dispute(walk, 9600, rectangle(-20, 60, 40, 40))
}

test "a way out across an L isn't one of its sides" with scenarios {
  lap: List<(F64, F64)> = [
    (0, 20),
    (0, 100),
    (60, 100),
    (60, 50),
    (120, 50),
    (120, 0),
    (0, 0),
    (0, 20),
  ]
  walk = steady("amina", 1, lap + [(30.0, 70.0), (220.0, 20.0)])
  expect_whole_field_in_dispute(walk, 9000, rectangle(-20, 80, 40, 40))
}

test "a small plot that's 5 m short isn't left out for a larger one" with scenarios {
  small: List<(F64, F64)> = [(200, 0), (220, 0), (220, 20), (200, 20), (200, 5)]
  large: List<(F64, F64)> = [(80, 0), (80, 50), (0, 50), (0, 0), (80, 0)]
  with_results([steady("amina", 1, each(small + large, large + small))], 0, 0, 1, () => {
    expect aminas("walk-again.csv", "reason") == ["two_circuits"]
  })
}

test "a walk isn't redone until its second plot is, though that lap was 5 m short" with scenarios {
  first: List<(F64, F64)> = [(80, 0), (80, 50), (0, 50), (0, 0), (80, 0)]
  second: List<(F64, F64)> = [(200, 0), (260, 0), (260, 40), (200, 40), (200, 5)]
  walks = [
    steady("amina", 1, first + second),
    steady("amina", 2, first),
    steady("amina", 3, second),
  ]
  (count, left, redone) = each((2, 1, "no"), (3, 0, "yes"))
  with_results(walks[..count], count - 1, 0, left, () => {
    expect aminas("walk-again.csv", "redone") == [redone]
  })
}

test "a wide field has a gap, and is then redone, though its ways are 4 m apart" with scenarios {
  way_back = points([(-10, 4), (-140, 4), (-150, 0)])
  samples = record(points([(-150, 0)]) + laps(rectangle(0, 0, 80, 50), 1) + way_back)
  walk = walk_of("amina", "w1", 1, with_hole(samples, 171, 39))
  if each(true, false) { return expect_gap(walk, 40, Point { x: 40, y: 0 }) }

  with_results([walk, lap_of("amina", 2, rectangle(0, 0, 80, 50))], 1, 0, 0, () => {
    expect aminas("walk-again.csv", "redone") == ["yes"]
  })
}

test "simplifying doesn't shrink a pointed plot" with scenarios {
  with_results([steady("amina", 1, [(0, 0), (60, 0), (0, 15), (0, 0)])], 1, 0, 0, () => {
    expect are_near(aminas("surveys.csv", "walked_area_m2"), 431, 1)
    expect are_near(aminas("surveys.csv", "outline_area_m2"), 431, 5)
  })
}

test "a long pointed plot is exported, and a 5 m strip isn't" with scenarios {
  walks = [
    steady("amina", 1, [(0, 0), (200, 10), (0, 20), (0, 0)]),
    lap_of("otieno", 1, rectangle(0, 100, 100, 5)),
  ]

  with_results(walks, 1, 0, 1, () => {
    expect aminas("surveys.csv", "outline_area_m2")[0].to_float() is some(area)
      and 1850 <= area <= 2000
    expect column_of("walk-again.csv", "reason") == ["too_narrow"]
  })
}

test "the advice for a rough outline mentions decimals, just if there are fewer than seven"
    with scenarios {
  (decimals, more) = each((7, ""), (6, " or more decimals"), (4, " or more decimals"))
  plots = [rows_with(stroll("amina", 1, large_l), ""), plot("otieno", 1, (50, 40, 120, 100))]
  with_visits(plots, "--max-corners 4 --decimals {decimals}", ["unsure amina-1 otieno-1"], () => {
    expect column_of("to-visit.csv", "advice")
      == ["An outline is rough. Run again with more corners{more}."]
  })
}

test "an overlap with an outline that only rounding made rough asks for more decimals"
    with scenarios {
  walks = [
    steady("amina", 1, around((460, 460, 7460, 5460))),
    stroll("otieno", 1, around((5100, 1100, 12_100, 4100))),
  ]

  with_summary(walks, "--decimals 4", [2, 2, 1, 1, 0, 0, 0, 0, 1], () => {
    expect column_of("to-visit.csv", "advice")
      == ["An outline is rough. Run again with more corners or more decimals."]
  })
}
