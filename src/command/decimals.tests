// Rounding the corners with --decimals.
import server/scenarios { read_file, run_command, write_file }
import ../earth { Position }
import ../phone { record, stroll, walk_of }
import ../plane { Point }
import ../shapes { around }
import ../survey { Reason }
import ./runs { Summary, csv_of, output, sheet, with_input, with_run }
import ./samples { village, village_geojson }

// Returns the ring of each feature, as it's written.
fn written_rings() -> List<Text> {
  output("fields.geojson").lines().filter_map(line => {
    "{(try line.cut_text(`"coordinates":[[`).1).cut_text("]]}").0}"
  })
}

test "corners are written with exactly as many decimals as were asked for" with scenarios {
  (decimals, expected) = each(
    (4, "[36.0700,-0.3000],[36.0705,-0.3000],[36.0705,-0.2996],[36.0700,-0.2996],"),
    (5, "[36.07000,-0.30000],[36.07049,-0.30000],[36.07049,-0.29964],[36.07000,-0.29964],"),
    (6, "[36.069999,-0.300000],[36.070492,-0.300000],[36.070494,-0.299639],[36.070002,-0.299638],"),
  )

  with_input(village(), () => {
    expect run_command("in.csv -o out --decimals {decimals}").exit_code == 0
    expect written_rings()[0].starts_with(expected)
  })
}

test "seven decimals change nothing" with scenarios {
  with_input(village(), () => {
    expect run_command("in.csv -o out --decimals 7").exit_code == 0
    expect output("fields.geojson") == village_geojson
  })
}

test "--decimals has to be a whole number from 4 to 7" with scenarios {
  with_input(village(), () => {
    result = run_command("in.csv -o out --decimals {each("3", "8", "-5", "5.5", "five")}")
    expect result.exit_code == 2 and result.stdout == "" and result.stderr.contains("--decimals")
    expect read_file("out/fields.geojson") is none
  })
}

test "a plot that rounding flattens is reported, and not exported" with scenarios {
  // With four decimals, both of the strip's long sides go to one line.
  strip = walk_of("amina", 1, record(around(0, -4, 100, 4)))
  with_run([strip], Summary { fields: 1 }, () => {
    expect run_command("in.csv -o out --decimals 4").stdout.contains("to walk again:  1")
    expect written_rings().is_empty() and sheet("surveys.csv").lines().is_empty()
    expect sheet("walk-again.csv").lines()
      == ["amina,w1,2026-01-01T08:00:00Z,no,needs_decimals,,,,{Reason.needs_decimals.advice}"]

    write_file("later.csv", csv_of([walk_of("amina", 2, record(around(0, -8, 100, 8)))]))
    expect run_command("in.csv later.csv -o out --decimals 4").exit_code == 0
    expect sheet("walk-again.csv").of("amina").column("redone") == ["yes"]
  })
}

// One lap of a rectangle whose hedges are in 1e-7 degrees, from 36 east on the equator.
fn around_lines(west: Int, south: Int, east: Int, north: Int) -> List<Point> {
  [(west, south), (east, south), (east, north), (west, north), (west, south)].map(((x, y)) => {
    shapes.nakuru().point(Position { longitude: 360_000_000 + x, latitude: y })
  })
}

test "a sliver of overlap goes when both hedges round to one line" with scenarios {
  walks = [
    walk_of("amina", 1, stroll(around_lines(0, -6000, 7030, -1000))),
    walk_of("otieno", 1, stroll(around_lines(6970, -6000, 12_000, -1000))),
  ]

  (decimals, overlaps) = each((7, 1), (5, 0))
  with_run(walks, Summary { fields: 2, overlaps }, "--decimals {decimals}", () => {})
}

test "areas go by the rounded outline, but fixes and places aren't rounded" with scenarios {
  lap = around_lines(0, -6000, 7000, -1000)
  var stops_short = walk_of("wanjiru", 1, stroll(around_lines(30_000, -6000, 37_000, -1000)))
  stops_short.fixes.truncate(47)
  walks = [
    walk_of("amina", 1, stroll(lap + lap[1..])),
    walk_of("otieno", 1, stroll(around_lines(5600, -5500, 12_000, -1500))),
    stops_short,
  ]

  summary = Summary { fields: 2, overlaps: 1, to_walk_again: 1, disputes: 1 }
  with_run(walks, summary, "--decimals 5", () => {
    // These are 0.0007 by 0.0005 degrees, 0.00064 by 0.0004, and 0.00014 by 0.0004.
    expect sheet("surveys.csv").column("outline_area_m2") == ["4308.2", "3151.1"]
    expect sheet("overlaps.csv").column("overlap_m2") == ["689.3"]
    expect output("fields.geojson").contains(`"area_m2":4308.2,`)
    places = sheet("to-visit.csv").column("latitude") + sheet("to-visit.csv").column("longitude")
    expect places.map(place => place.cut('.').1?.size) == [7, 7]

    (walked, gaps) = (sheet("surveys.csv").column("walked_area_m2"), output("walk-again.csv"))
    expect run_command("in.csv --out out").exit_code == 0
    expect sheet("surveys.csv").column("walked_area_m2") == walked
      and output("walk-again.csv") == gaps
  })
}

test "disputes and changes go by the rounded outlines, older ones too" with scenarios {
  walks = [
    walk_of("amina", 1, stroll(around_lines(0, -6000, 7070, -1000))),
    walk_of("otieno", 1, stroll(around_lines(6620, -5500, 12_000, -1500))),
    walk_of("kamau", 1, stroll(around_lines(30_000, -6000, 37_030, -1000))),
    walk_of("kamau", 91, stroll(around_lines(30_000, -6000, 37_470, -1000))),
  ]

  (decimals, deep) = each((6, 0), (5, 1))
  options = "--decimals {decimals} --max-drift 5.4"
  summary = Summary { fields: 3, overlaps: 1, disputes: deep, changed: deep }
  with_run(walks, summary, options, () => {})
}

test "an outline that rounding moves far is rough" with scenarios {
  walks = [
    walk_of("amina", 1, stroll(around_lines(100, -6100, 7100, -1100))),
    walk_of("otieno", 1, stroll(around_lines(30_460, -5540, 37_460, -540))),
  ]

  with_run(walks, Summary { fields: 2, rough: 1 }, "--decimals 4", () => {
    expect sheet("surveys.csv").column("rough") == ["no", "yes"]
  })
}

test "an overlap with an outline that only rounding made rough asks for more decimals"
    with scenarios {
  walks = [
    walk_of("amina", 1, record(around_lines(460, 460, 7460, 5460))),
    walk_of("otieno", 1, stroll(around_lines(5100, 1100, 12_100, 4100))),
  ]

  with_run(walks, Summary { fields: 2, rough: 1, overlaps: 1, unsure: 1 }, "--decimals 4", () => {
    expect sheet("to-visit.csv").column("advice")
      == ["An outline is rough. Run again with more corners or more decimals."]
  })
}
