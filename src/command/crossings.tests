// A loop that's closed only by going straight over the way in is unfinished.
import server/scenarios { run_command, write_file }
import ../phone { record, stroll, walk_of }
import ../shapes { around, points }
import ./runs { Summary, csv_of, sheet, with_run }
import ./samples { across_and_around }

// Expects that Amina's walk is sent back as unfinished, with advice and no gap.
fn expect_unfinished() {
  sent_back = sheet("walk-again.csv").of("amina")
  expect sent_back.column("reason") == ["unfinished"]
  expect sent_back.column("advice") != [""]
  for heading in ["gap_m", "gap_latitude", "gap_longitude"] {
    expect sent_back.column(heading) == [""]
  }
}

test "the corner that a way in cuts off an unfinished field isn't exported" with scenarios {
  waypoints = points([(1, 128), (80, 16), (80, 41), (0, 41), (0, 0), (6, 0)])
  walk = walk_of("amina", 1, stroll(waypoints))
  with_run([walk], Summary { to_walk_again: 1 }, () => expect_unfinished())
}

test "half of a surveyed field isn't a new field, and is redone by a later lap" with scenarios {
  half = walk_of("amina", 2, stroll(across_and_around()[..6] + points([(10, 0)])))
  walks = [walk_of("amina", 1, record(around(0, 0, 80, 50))), half]
  with_run(walks, Summary { fields: 1, to_walk_again: 1 }, () => {
    expect_unfinished()
    write_file("later.csv", csv_of([walk_of("amina", 3, record(around(0, 0, 80, 50)))]))
    expect run_command("in.csv later.csv --out out").stdout.contains("to walk again:  0")
    expect sheet("walk-again.csv").of("amina").column("redone") == ["yes"]
  })
}

test "a whole lap that goes straight over its way in is sent back, unless it turns" with scenarios {
  turns = points([(0, -60), (0, 50), (80, 50), (80, 0), (0, 0), (-30, 40)])
  straight = points([(300, -60), (300, 50), (380, 50), (380, 0), (260, 0)])
  walks = [walk_of("otieno", 1, stroll(turns)), walk_of("amina", 2, stroll(straight))]
  with_run(walks, Summary { fields: 1, to_walk_again: 1 }, () => expect_unfinished())
}
