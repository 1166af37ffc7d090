// Disputes, duplicates and changes, and the list of where to send someone.
import server/scenarios
import ../phone { stroll, walk_of }
import ../plane { Point }
import ../shapes { around, points }
import ./runs { Summary, are_near, output, sheet, with_run }

// Returns the kind and the fields of each row of to-visit.csv.
fn to_visit() -> List<Text> {
  sheet("to-visit.csv").cells(["kind", "field", "other_field"]).map(row => "{row.join(" ").trim()}")
}

// Simplifying moves a hedge a little, so the depths are rounded to meters.
fn depths_to_visit() -> List<F64> {
  sheet("to-visit.csv").column("depth_m").filter_map(text => text.to_float()).map(m => m.round())
}

test "an overlap of 7 m is drift and one of 9 m is a dispute, unless less is allowed"
    with scenarios {
  walks = [
    walk_of("amina", 1, stroll(around(0, 0, 80, 50))),
    walk_of("otieno", 1, stroll(around(73, 5, 113, 45))),
    walk_of("wanjiru", 1, stroll(around(-31, 5, 9, 45))),
  ]

  if each(true, false) {
    with_run(walks, Summary { fields: 3, overlaps: 2, disputes: 1 }, () => {
      expect to_visit() == ["dispute amina-1 wanjiru-1"]
      expect sheet("overlaps.csv").column("kind") == ["dispute", "drift"]
        and depths_to_visit() == [9]
      expect output("fields.geojson")
        .contains(`"overlaps":["otieno-1","wanjiru-1"],"disputes":["wanjiru-1"],"change":null`)
    })
  } else {
    with_run(walks, Summary { fields: 3, overlaps: 2, disputes: 2 }, "--max-drift 5", () => {
      expect to_visit() == ["dispute amina-1 wanjiru-1", "dispute amina-1 otieno-1"]
      expect depths_to_visit() == [9, 7]
    })
  }
}

test "a thin strip that reaches far in, and a small plot that's claimed twice, are disputes"
    with scenarios {
  walks = [
    walk_of("amina", 1, stroll(around(0, 0, 80, 50))),
    walk_of("otieno", 1, stroll(around(50, 20, 150, 27))),
    walk_of("wanjiru", 1, stroll(around(300, 0, 320, 14))),
    walk_of("kamau", 1, stroll(around(300, 0, 320, 14))),
  ]

  with_run(walks, Summary { fields: 4, overlaps: 2, disputes: 2 }, () => {
    expect to_visit() == ["dispute kamau-1 wanjiru-1", "dispute amina-1 otieno-1"]
    expect depths_to_visit() == [7, 25]
  })
}

test "half of a farmer's own field is a duplicate" with scenarios {
  walks = [
    walk_of("amina", 1, stroll(around(0, 0, 80, 50))),
    walk_of("amina", 91, stroll(around(0, 0, 40, 50))),
  ]

  with_run(walks, Summary { fields: 2, overlaps: 1, duplicates: 1 }, () => {
    expect to_visit() == ["duplicate amina-1 amina-2"]
    expect output("fields.geojson").count(`"disputes":[]`) == 2
  })
}

test "a hedge that moves 12 m is a change, and one that moves 5 m isn't" with scenarios {
  walks = [
    walk_of("amina", 1, stroll(around(0, 0, 80, 50))),
    walk_of("amina", 91, stroll(around(0, 0, 68, 50))),
    walk_of("otieno", 1, stroll(around(300, 0, 380, 50))),
    walk_of("otieno", 91, stroll(around(300, 0, 375, 50))),
    walk_of("wanjiru", 1, stroll(around(600, 0, 680, 50))),
    walk_of("wanjiru", 91, stroll(around(612, 0, 692, 50))),
    walk_of("kamau", 1, stroll(around(900, 0, 1000, 7))),
    walk_of("kamau", 91, stroll(around(900, 0, 975, 7))),
  ]

  with_run(walks, Summary { fields: 4, changed: 3 }, () => {
    expect to_visit() == ["moved wanjiru-1", "shrunk amina-1", "shrunk kamau-1"]
    expect depths_to_visit() == [12, 12, 25]
    expect are_near(sheet("to-visit.csv").column("area_m2")[..1], 1200, 2)
    expect are_near(sheet("surveys.csv").of("amina").column("lost_m2")[1..], 600, 2)
  })
}

test "a hedge that creeps is listed, and a change that has been walked again isn't" with scenarios {
  walks = [
    walk_of("amina", 1, stroll(around(0, 0, 80, 50))),
    walk_of("amina", 91, stroll(around(0, 0, 85, 50))),
    walk_of("amina", 181, stroll(around(0, 0, 90, 50))),
    walk_of("otieno", 1, stroll(around(300, 0, 380, 50))),
    walk_of("otieno", 91, stroll(around(300, 0, 392, 50))),
    walk_of("otieno", 181, stroll(around(300, 0, 392, 50))),
  ]

  with_run(walks, Summary { fields: 2, changed: 1 }, () => {
    expect to_visit() == ["grown amina-1"]
    expect sheet("surveys.csv").column("change") == ["", "same", "grown", "", "grown", "same"]
    (january, april) = ("2026-01-01T08:00:00Z", "2026-04-01T08:00:00Z")
    expect sheet("surveys.csv").column("baseline_walked_at")
      == ["", january, january, "", january, april]
  })
}

test "a poor signal makes an overlap or a change unsure, until there's a better one"
    with scenarios {
  walks = [
    walk_of("amina", 1, stroll(around(0, 0, 80, 50)), accuracy: 7),
    walk_of("otieno", 1, stroll(around(68, 5, 108, 45)), accuracy: 7),
    walk_of("wanjiru", 1, stroll(around(-28, 5, 12, 45)), accuracy: 3),
    walk_of("kamau", 1, stroll(around(300, 0, 380, 50)), accuracy: 3),
    walk_of("kamau", 91, stroll(around(300, 0, 368, 50)), accuracy: 12),
    walk_of("njeri", 1, stroll(around(600, 0, 680, 50)), accuracy: 3),
    walk_of("njeri", 91, stroll(around(600, 0, 668, 50)), accuracy: 12),
    walk_of("njeri", 181, stroll(around(600, 0, 668, 50)), accuracy: 3),
    walk_of("baraka", 1, stroll(around(900, 0, 980, 50)), accuracy: 12),
    walk_of("baraka", 91, stroll(around(900, 0, 968, 50)), accuracy: 3),
    walk_of("baraka", 181, stroll(around(900, 0, 968, 50)), accuracy: 3),
  ]

  expected: List<Text> = [
    "dispute amina-1 wanjiru-1",
    "shrunk njeri-1",
    "unsure kamau-1",
    "unsure amina-1 otieno-1",
  ]

  with_run(walks, Summary { fields: 6, overlaps: 2, disputes: 1, changed: 1, unsure: 2 }, () => {
    expect to_visit() == expected
    advice = sheet("to-visit.csv").column("advice")
    expect advice[2..].all(text => text.contains("better signal"))
    expect sheet("surveys.csv").of("amina").column("accuracy_m") == ["7.0"]
  })
}

fn large_l() -> List<Point> {
  points([(0, 0), (120, 0), (120, 40), (50, 40), (50, 100), (0, 100), (0, 0)])
}

test "an overlap with a rough outline is unsure, and asks for more corners" with scenarios {
  walks = [
    walk_of("amina", 1, stroll(large_l())),
    walk_of("otieno", 1, stroll(around(50, 40, 120, 100))),
  ]

  summary = Summary { fields: 2, rough: 1, overlaps: 1, unsure: 1 }
  with_run(walks, summary, "--max-corners 4", () => {
    expect to_visit() == ["unsure amina-1 otieno-1"]
    expect sheet("to-visit.csv").column("advice")[0].contains("more corners")
  })
}

test "a change from a rough baseline asks for more corners, though the newest isn't rough"
    with scenarios {
  waypoints = points([(0, 0), (90, 0), (90, 70), (45, 40), (0, 70), (0, 0)])
  notched = walk_of("amina", 1, stroll(waypoints))
  walks = [notched] + [2, 3].map(day => walk_of("amina", day, stroll(around(0, 0, 90, 70))))
  with_run(walks, Summary { fields: 1, unsure: 1 }, "--max-corners 4", () => {
    expect to_visit() == ["unsure amina-1"]
    expect sheet("surveys.csv").of("amina").column("rough") == ["yes", "no", "no"]
    expect sheet("to-visit.csv").column("advice")[0].contains("more corners")
  })
}

test "the advice for a rough outline mentions decimals, just if there are fewer than seven"
    with scenarios {
  (decimals, more) = each((7, ""), (6, " or more decimals"), (4, " or more decimals"))
  walks = [
    walk_of("amina", 1, stroll(large_l())),
    walk_of("otieno", 1, stroll(around(50, 40, 120, 100))),
  ]

  summary = Summary { fields: 2, rough: 1, overlaps: 1, unsure: 1 }
  with_run(walks, summary, "--max-corners 4 --decimals {decimals}", () => {
    expect to_visit() == ["unsure amina-1 otieno-1"]
    expect sheet("to-visit.csv").column("advice")
      == ["An outline is rough. Run again with more corners{more}."]
  })
}

test "the list goes by kind, then by area, then by the two fields" with scenarios {
  // The plots that are walked first have the names that sort last.
  walks = [
    walk_of("z", 1, stroll(around(0, 0, 40, 40))),
    walk_of("y", 2, stroll(around(0, 0, 40, 40))),
    walk_of("x", 3, stroll(around(0, 0, 40, 40))),
    walk_of("d", 4, stroll(around(200, 0, 300, 50))),
    walk_of("d", 5, stroll(around(200, 0, 250, 50))),
    walk_of("c", 6, stroll(around(400, 0, 600, 100))),
    walk_of("c", 7, stroll(around(400, 0, 630, 100))),
    walk_of("e", 8, stroll(around(700, 0, 900, 100))),
    walk_of("e", 9, stroll(around(700, 0, 860, 100))),
    walk_of("a", 10, stroll(around(1000, 0, 1200, 200)), accuracy: 20),
    walk_of("b", 11, stroll(around(1170, 0, 1400, 200)), accuracy: 20),
  ]

  expected: List<Text> = [
    "dispute y-1 x-1",
    "dispute z-1 x-1",
    "dispute z-1 y-1",
    "duplicate d-1 d-2",
    "shrunk e-1",
    "grown c-1",
    "unsure a-1 b-1",
  ]

  summary = Summary { fields: 9, overlaps: 5, disputes: 3, duplicates: 1, changed: 2, unsure: 1 }
  with_run(walks, summary, () => expect to_visit() == expected)
}
