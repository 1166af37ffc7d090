// Compares the command's files with a plain model, on drawn batches of walks.
import json { Json }
import server/scenarios { run_command, write_file }
import ../figures
import ../phone { record, walk_of, with_hole }
import ../shapes { laps, rectangle }
import ./runs { csv_of, output, sheet, with_input }

// Plots are 30 m squares. Those that are a step apart overlap, and those two steps apart don't.
type Step = Int where 0 <= it <= 2
type Flaw = sound | has_gap | no_signal
data Job { farmer: Step, east: Step, north: Step, flaw: Flaw }
type Jobs = List<Job> where it.size <= 6

// The second has to be quoted, and the third is the id of the first one's first field.
const farmers: List<Text> = ["amina", "Wanjirũ \"Shiro\", of Molo", "amina-1"]

// The walk is named after its day.
fn Job.rows(self, day: Int) -> List<Text> {
  lap = record(laps(rectangle(F64(20 * @east), F64(20 * @north), 30, 30), 1))
  walk = walk_of("", day, if @flaw is :has_gap { with_hole(lap, 35, 20) } else { lap })
  farmer = "\"{farmers[@farmer].replace("\"", "\"\"")}\""
  walk.fixes.map(fix => {
    place = "{figures.degrees(fix.position.latitude)},{figures.degrees(fix.position.longitude)}"
    "{farmer},{day},{fix.time},{if @flaw is :no_signal { "," } else { place }}\n"
  })
}

fn Job.is_same_field(self, other: Job) -> Bool {
  other.flaw is :sound and (@farmer, @east, @north) == (other.farmer, other.east, other.north)
}

// A plot has nine squares of 10 m, and seven of them are over 70%.
fn Job.is_covered_by(self, later: [Job]) -> Bool {
  own = later.filter(other => other.flaw is :sound and other.farmer == @farmer)
  squares = List.filled_by(9, at => (2 * @east + at % 3, 2 * @north + at / 3))
  squares.count(((x, y)) => {
    own.any(other => 0 <= x - 2 * other.east < 3 and 0 <= y - 2 * other.north < 3)
  }) >= 7
}

data Listed { farmer: Text, walk: Text, overlaps: List<Text>, disputes: List<Text>, change: Text? }
data WrittenFeature { id: Text, properties: Listed }
data WrittenCollection { features: List<WrittenFeature> }
WrittenCollection is Json

test "the files have each walk, field and overlap that a plain model has" (jobs: Jobs)
    with scenarios {
  var rows = List<Text>(), surveys = List<List<Text>>(), rejections = List<List<Text>>()

  // Each field's id, with the day of its latest walk.
  var plots = List<(Text, Job, Int)>()
  for day, job in jobs {
    rows.extend(job.rows(day + 1))
    farmer = farmers[job.farmer]
    if job.flaw is not :sound {
      is_redone = job.flaw is :has_gap and job.is_covered_by(jobs[day..])
      reason = if job.flaw is :has_gap { "gap" } else { "no_signal" }
      rejections.push([farmer, "{day + 1}", if is_redone { "yes" } else { "no" }, reason])
      continue
    }

    if not plots.any(plot => job.is_same_field(plot.1)) {
      plots.push(("{farmer}-{plots.count(plot => plot.1.farmer == job.farmer) + 1}", job, 0))
    }

    edit plot = plots.first_where(plot => job.is_same_field(plot.1)) else panic("it was added")
    plot.2 = day + 1
    surveys.push([plot.0, farmer, "{day + 1}"])
  }

  expected = plots.map(((id, job, day)) => {
    near = plots.filter(((other_id, other, _)) => {
      other_id != id and max((other.east - job.east).abs(), (other.north - job.north).abs()) <= 1
    })

    properties = Listed {
      farmer: farmers[job.farmer],
      walk: "{day}",
      overlaps: near.map(plot => plot.0),
      disputes: near.filter(plot => plot.1.farmer != job.farmer).map(plot => plot.0),
      change: if surveys.count(row => row[0] == id) > 1 { "same" } else { none },
    }

    WrittenFeature { id, properties }
  })

  // Every walk is split between the two files, and the second runs backward.
  (even, odd) = (
    List.filled_by(rows.size.ceil_div(2), at => rows[2 * at]),
    List.filled_by(rows.size / 2, at => rows[2 * at + 1]),
  )
  with_input([], () => {
    write_file("a.csv", csv_of([]) + even.join(""))
    write_file("b.csv", csv_of([]) + odd.reversed().join(""))
    expect run_command("a.csv b.csv -o out").exit_code == 0

    expect sheet("surveys.csv").cells(["field", "farmer", "walk"]).sorted() == surveys.sorted()
    expect sheet("walk-again.csv").cells(["farmer", "walk", "redone", "reason"]).sorted()
      == rejections.sorted()
    expect json.decode<WrittenCollection>(output("fields.geojson")).features == expected
    listed = sheet("overlaps.csv").cells(["field_a", "field_b"])
      + sheet("overlaps.csv").cells(["field_b", "field_a"])
    pairs = expected.flat_map(one => one.properties.overlaps.map(other => "{one.id} {other}"))
    expect listed.map(pair => pair.join(" ")).sorted() == pairs.sorted()

    // Each overlap is at least 10 m deep, and no field changes.
    kinds = expected.flat_map(one => one.properties.overlaps.map(other => {
      kind = if one.properties.disputes.has(other) { "dispute" } else { "duplicate" }
      "{kind} {one.id} {other}"
    }))

    to_visit = sheet("to-visit.csv").cells(["kind", "field", "other_field"])
      + sheet("to-visit.csv").cells(["kind", "other_field", "field"])
    expect to_visit.map(row => row.join(" ")).sorted() == kinds.sorted()
  })
}
