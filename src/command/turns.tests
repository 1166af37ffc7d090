// A lap may double back along its way in, but a stretch that's walked twice closes no gap.
import server/scenarios
import ../phone { stroll, walk_of }
import ../plane { Point }
import ../shapes { around, points }
import ./runs { Summary, sheet, with_run }
import ./samples { expect_gap, expect_overlap_of_whole_field, has_whole_field }

// From the road, along the hedge to the farmer, and from there once around the way that it came.
fn back_along_the_hedge() -> List<Point> {
  points([(0, -60), (0, 0), (40, 0), (0, 0), (0, 50), (80, 50), (80, 0), (40, 0)])
}

test "a lap that doubles back along its way in repeats its earlier survey" with scenarios {
  earlier = walk_of("amina", 1, stroll(around(0, 0, 80, 50)))
  waypoints = each(
    back_along_the_hedge(),
    points([(0, -60), (0, 50), (80, 50), (0, 50), (0, 0), (80, 0), (80, 50)]),
    points([(0, 0), (30, 0), (0, 0), (0, 50), (80, 50), (80, 0), (30, 0)]),
  )

  later = walk_of("amina", 2, stroll(waypoints))
  with_run([earlier, later], Summary { fields: 1 }, () => expect has_whole_field())
}

test "a lap that doubles back along a whole side gives the field and its overlap" with scenarios {
  waypoints = points([(0, -60), (0, 50), (0, 0), (80, 0), (80, 50), (0, 50)])
  walk = walk_of("amina", 1, stroll(waypoints))
  neighbor = walk_of("otieno", 2, stroll(around(-30, 5, 10, 45)))
  with_run([walk, neighbor], Summary { fields: 2, overlaps: 1, disputes: 1 }, () => {
    expect_overlap_of_whole_field()
  })
}

test "a lap that doubles back is sent back for the gap that it really has" with scenarios {
  // Nothing is recorded from (25, 50) to (55, 50).
  var walk = walk_of("amina", 1, stroll(back_along_the_hedge()))
  walk.fixes.remove_range(44, 49)
  expect_gap(walk, 30, Point { x: 40, y: 50 })
}

test "a lap that doubles back and stops short is sent back for what's left" with scenarios {
  walk = walk_of("amina", 1, stroll(back_along_the_hedge()[..7] + points([(70, 0)])))
  expect_gap(walk, 30, Point { x: 55, y: 0 })
}

test "a lap that doubles back may stop 5 m short of its turn" with scenarios {
  near = walk_of("amina", 1, stroll(back_along_the_hedge()[..7] + points([(45, 0)])))
  with_run([near], Summary { fields: 1 }, () => expect has_whole_field())
}

test "a lap that doubles back and stops 12 m short is sent back for those 12 m" with scenarios {
  walk = walk_of("amina", 1, stroll(back_along_the_hedge()[..7] + points([(52, 0)])))
  expect_gap(walk, 12, Point { x: 46, y: 0 })
}

test "a second plot isn't left out because its lap doubles back" with scenarios {
  first = points([(-60, 0), (-140, 0), (-140, 50), (-60, 50), (-60, 0)])
  second = points([(0, 0), (0, 50), (80, 50), (0, 50), (0, 0), (80, 0), (80, 50)])
  with_run([walk_of("amina", 1, stroll(first + second))], Summary { to_walk_again: 1 }, () => {
    expect sheet("walk-again.csv").of("amina").column("reason") == ["two_circuits"]
  })
}

test "three sides that are walked out and back still have a gap" with scenarios {
  waypoints = points([(0, 0), (80, 0), (80, 50), (0, 50), (80, 50), (80, 0), (0, 0)])
  walk = walk_of("amina", 1, stroll(waypoints))
  expect_gap(walk, 50, Point { x: 0, y: 25 })
}

test "a spur doesn't stand in for a side because the walk ends 10 m from its tip" with scenarios {
  waypoints = points([(2, 0), (24, 0), (5, 37), (24, 0), (45, 0), (45, 37), (15, 37)])
  walk = walk_of("amina", 1, stroll(waypoints))
  with_run([walk], Summary { to_walk_again: 1 }, () => {
    expect sheet("walk-again.csv").of("amina").column("reason") == ["gap"]
  })
}
