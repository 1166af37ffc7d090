// A way in or out that crosses the field is no part of its boundary.
import server/scenarios
import ../phone { record, stroll, walk_of }
import ../plane { Point }
import ../shapes { around, points }
import ../survey { Reason }
import ../tracks { Walk }
import ./runs { Summary, are_near, sheet, with_run }
import ./samples { across_and_around, expect_overlap_of_whole_field, has_whole_field }

test "a walk that crosses the field gives all of it, and its overlap" with scenarios {
  neighbor = walk_of("otieno", 2, stroll(around(-30, 5, 10, 45)))
  walk = walk_of("amina", 1, stroll(across_and_around()))
  with_run([walk, neighbor], Summary { fields: 2, overlaps: 1, disputes: 1 }, () => {
    expect_overlap_of_whole_field()
  })
}

test "a walk that crosses the field repeats its earlier survey" with scenarios {
  earlier = walk_of("amina", 1, stroll(around(0, 0, 80, 50)))
  waypoints = each(
    points([(-30, 60), (30, 0), (0, 0), (0, 50), (80, 50), (80, 0), (30, 0)]),
    across_and_around() + across_and_around()[..1],
    across_and_around() + across_and_around()[2..],
    points([(40, 0), (80, 0), (80, 50), (0, 50), (0, 0), (35, 0), (35, 90)]),
  )

  later = walk_of("amina", 2, stroll(waypoints))
  with_run([earlier, later], Summary { fields: 1 }, () => expect has_whole_field())
}

test "a walk that crosses the field is sent back for a gap in its lap" with scenarios {
  // Nothing is recorded from (0, 40) to (0, 10).
  var walk = walk_of("amina", 1, stroll(across_and_around()))
  walk.fixes.remove_range(55, 60)
  with_run([walk], Summary { to_walk_again: 1 }, () => {
    expect sheet("walk-again.csv").lines()
      == ["amina,w1,2026-01-01T08:00:00Z,no,gap,30.0,-0.2997740,36.0700000,{Reason.gap.advice}"]
  })
}

fn expect_whole_field_in_dispute(walk: Walk, area: F64, neighbor: [Point]) {
  walks = [walk, walk_of("otieno", 1, record(neighbor))]
  with_run(walks, Summary { fields: 2, overlaps: 1, disputes: 1 }, () => {
    expect are_near(sheet("surveys.csv").of("amina").column("outline_area_m2"), area, 1)
  })
}

test "a walk that begins and ends inside its field gives all of it" with scenarios {
  waypoints = points([(66, 58), (43, 80), (0, 80), (0, 0), (120, 0), (120, 80), (43, 80), (18, 13)])
  walk = walk_of("amina", 1, record(waypoints))
  expect_whole_field_in_dispute(walk, 9600, around(-20, 60, 20, 100))
}

test "a way out across an L isn't one of its sides" with scenarios {
  lap = points([(0, 20), (0, 100), (60, 100), (60, 50), (120, 50), (120, 0), (0, 0), (0, 20)])
  walk = walk_of("amina", 1, record(lap + points([(30, 70), (220, 20)])))
  expect_whole_field_in_dispute(walk, 9000, around(-20, 80, 20, 120))
}

test "a ride to the field and back doesn't send its lap back for a gap" with scenarios {
  // On the road the fixes are 40 m apart. The lap ends 6 m short, and the agent returns to the
  // bike.
  road = points([(-59, -37)]) + List.filled_by(30, at => Point { x: -85, y: F64(-72 - 40 * at) })
  on_foot = points([(-25, -16), (0, 0), (80, 0), (80, 50), (0, 50), (0, 6), (-25, -16)])
  samples = phone.record_ride(road.reversed() + shapes.path_through(on_foot) + road)
  with_run([walk_of("amina", 1, samples)], Summary { fields: 1 }, () => {
    expect are_near(sheet("surveys.csv").of("amina").column("outline_area_m2"), 4000, 3)
  })
}
