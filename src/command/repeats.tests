// Which rows are one walk, and which survey of a field is exported.
import server/scenarios { run_command, write_file }
import ../cleaning { Sample }
import ../figures
import ../phone { record, stroll, walk_of }
import ../shapes { around }
import ../tracks { Walk }
import ./runs { Summary, are_near, output, sheet, with_input, with_run }

// Amina's field shrinks by a quarter between March and June, and then no longer overlaps Otieno's.
fn shrinking_field(in_march: Str, in_june: Str) -> List<Walk> {
  [
    walk_of("amina", 73, record(around(0, 0, 80, 50)), name: in_march),
    walk_of("otieno", 74, record(around(70, 5, 110, 45)), name: "march"),
    walk_of("amina", 165, record(around(0, 0, 60, 50)), name: in_june),
  ]
}

fn expect_junes_outline() {
  surveys = sheet("surveys.csv").of("amina")
  expect surveys.column("walked_at") == ["2026-03-14T08:00:00Z", "2026-06-14T08:00:00Z"]
  expect surveys.column("exported") == ["no", "yes"]
  expect are_near(surveys.column("outline_area_m2")[1..], 3000, 1)
  expect surveys.column("change_since_previous_pct")[1].starts_with("-25.")
  expect output("fields.geojson").contains(`"walked_at":"2026-06-14T08:00:00Z"`)
}

test "a name that's used again months later is a new survey" with scenarios {
  with_run(shrinking_field("plot", "plot"), Summary { fields: 2, changed: 1 }, () => {
    expect_junes_outline()
  })
}

test "the newest survey is exported, whatever the walks are called" with scenarios {
  (in_march, in_june) = each(("march", "june"), ("a", "b"))
  walks = shrinking_field(in_march, in_june)
  with_run(walks, Summary { fields: 2, changed: 1 }, () => expect_junes_outline())
}

// The agent takes a break halfway around a field of 4,000 square meters.
fn with_break(farmer: Str, west: F64, seconds: F64) -> Walk {
  lap = record(around(west, 0, west + 80, 50))
  rest = lap[130..].map(sample => Sample { ..sample, seconds: sample.seconds + seconds })
  walk_of(farmer, 1, lap[..131] + rest, name: "june")
}

test "a break of six hours is one walk, and a second more makes two" with scenarios {
  with_input([with_break("amina", 0, 21_600), with_break("otieno", 300, 21_601)], () => {
    expect run_command("in.csv --out out").stdout.starts_with("walks read:     3\n")
    expect are_near(sheet("surveys.csv").of("amina").column("outline_area_m2"), 4000, 2)
    expect sheet("walk-again.csv").cells(["farmer", "walk", "walked_at"]).sorted()
      == [["otieno", "june", "2026-01-01T08:00:00Z"], ["otieno", "june", "2026-01-01T14:02:11Z"]]
  })
}

test "a walk may be spread over files of any layout, and a capital makes another farmer"
    with scenarios {
  lap = stroll(around(0, 0, 80, 50))

  // The second file has every other fix of one walk, backward, and in Kenya's time.
  var walk = walk_of("amina", 1, lap), other_file = "note,LNG,Latitude,Time,Walk,Farmer\n"
  for at in reverse 0..walk.fixes.size / 2 {
    fix = walk.fixes.remove(2 * at + 1)
    place = "{figures.degrees(fix.position.longitude)},{figures.degrees(fix.position.latitude)}"
    time = "{fix.time + 3h}".replace("Z", "+03:00")
    other_file.add("\"dry, sunny\",{place},{time},w1, amina \n")
  }

  with_input([walk_of("Amina", 2, lap), walk], () => {
    write_file("other.csv", other_file)
    summary = Summary { fields: 2, overlaps: 1, disputes: 1 }
    expect run_command("in.csv other.csv --out out") == summary.printed(2)
    surveys = sheet("surveys.csv")
    expect surveys.cells(["field", "dropped_fixes"]) == [["amina-1", "0"], ["Amina-1", "0"]]
    expect are_near(surveys.column("outline_area_m2"), 4000, 2)
  })
}
