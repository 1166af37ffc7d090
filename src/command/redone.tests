// A walk around two plots is sent back, and any walk is redone once its ground is surveyed.
import server/scenarios { run_command, write_file }
import ../phone { record, stroll, walk_of, with_hole }
import ../plane { Point }
import ../shapes { around, laps, points }
import ./runs { Summary, csv_of, sheet, with_input, with_run }
import ./samples { village }

test "a figure of eight, or a return by another route, is two circuits" with scenarios {
  waypoints = each(
    points([(0, 0), (80, 50), (80, 0), (0, 50), (0, 0)]),
    points([(0, -80), (0, 0), (80, 0), (80, 50), (0, 50), (0, 0), (40, 0), (40, -80), (0, -80)]),
  )

  walk = walk_of("amina", 1, stroll(waypoints))
  with_run([walk], Summary { to_walk_again: 1 }, () => {
    expect sheet("walk-again.csv").of("amina").column("reason") == ["two_circuits"]
  })
}

test "a small plot that's 5 m short isn't left out for a larger one" with scenarios {
  small = points([(200, 0), (220, 0), (220, 20), (200, 20), (200, 5)])
  large = points([(80, 0), (80, 50), (0, 50), (0, 0), (80, 0)])
  walks = [walk_of("amina", 1, record(each(small + large, large + small)))]
  with_run(walks, Summary { to_walk_again: 1 }, () => {
    expect sheet("walk-again.csv").of("amina").column("reason") == ["two_circuits"]
  })
}

test "a plot that has been walked again is no longer asked for" with scenarios {
  with_input(village(), () => {
    write_file("later.csv", csv_of([walk_of("wanjiru", 5, record(around(2, 102, 52, 152)))]))
    expect run_command("later.csv in.csv --out out").stdout.contains("to walk again:  0")
    expect sheet("walk-again.csv").lines()
      == ["wanjiru,w4,2026-01-04T08:00:00Z,yes,gap,30.0,-0.2990956,36.0702246,"]
  })
}

test "a walk around two plots and the neck between them is redone once each is" with scenarios {
  south = points([(0, 0), (40, 0), (40, 17), (60, 17), (60, 0), (100, 0)])
  both = south + south.reversed().map(point => Point { x: point.x, y: 40 - point.y })
  walks = [
    walk_of("amina", 1, record(laps(both, 1))),
    walk_of("amina", 2, record(around(0, 0, 40, 40))),
    walk_of("amina", 3, record(around(60, 0, 100, 40))),
  ]

  with_run(walks, Summary { fields: 2 }, () => {
    expect sheet("walk-again.csv").of("amina").column("redone") == ["yes"]
  })
}

test "a walk isn't redone until its second plot is, though that lap was 5 m short" with scenarios {
  first = points([(80, 0), (80, 50), (0, 50), (0, 0), (80, 0)])
  second = points([(200, 0), (260, 0), (260, 40), (200, 40), (200, 5)])
  walks = [
    walk_of("amina", 1, record(first + second)),
    walk_of("amina", 2, record(first)),
    walk_of("amina", 3, record(second)),
  ]

  (count, left, redone) = each((2, 1, "no"), (3, 0, "yes"))
  with_run(walks[..count], Summary { fields: count - 1, to_walk_again: left }, () => {
    expect sheet("walk-again.csv").of("amina").column("redone") == [redone]
  })
}

test "a walk with a gap is redone by two later fields that cover it together" with scenarios {
  walks = [
    walk_of("amina", 1, with_hole(record(around(0, 0, 100, 40)), 26, 29)),
    walk_of("amina", 2, stroll(around(0, 0, 48, 40))),
    walk_of("amina", 3, stroll(around(52, 0, 100, 40))),
  ]

  with_run(walks, Summary { fields: 2 }, () => {
    expect sheet("walk-again.csv").cells(["reason", "redone"]) == [["gap", "yes"]]
  })
}
