// Pauses, jumps and small loops don't change a field.
import server/scenarios
import ../cleaning { Sample }
import ../phone { record, record_path, stroll, walk_of }
import ../plane { Point }
import ../shapes { around, path_through, points }
import ./runs { Summary, are_near, sheet, with_run }
import ./samples { has_whole_field }

test "a small plot keeps its area when it's walked slowly" with scenarios {
  // A fix every meter, at 0.4 m a second.
  lap = record(around(0, 0, 20, 20))
  slow = lap.map(sample => Sample { ..sample, seconds: 2.5 * sample.seconds })
  with_run([walk_of("amina", 1, slow)], Summary { fields: 1 }, () => {
    expect are_near(sheet("surveys.csv").of("amina").column("outline_area_m2"), 400, 3)
  })
}

test "a wild first fix doesn't send a sound lap back" with scenarios {
  // A second after it, the phone is 25 m away. The lap ends 6 m from its start.
  lap = record(points([(0, 0), (80, 0), (80, 50), (0, 50), (0, 6)]))
  samples = [Sample { seconds: -1, point: Point { x: 0, y: 25 } }] + lap
  with_run([walk_of("amina", 1, samples)], Summary { fields: 1 }, () => {
    expect has_whole_field() and sheet("surveys.csv").of("amina").column("dropped_fixes") == ["1"]
  })
}

test "the road, a small loop, a pause, a jump and a second lap leave a field the same"
    with scenarios {
  around_a_tree = points([(40, 0), (40, -8), (32, -8), (32, 0)])
  to_the_pause = points([(-60, -40), (0, 0)]) + around_a_tree + points([(80, 0), (80, 17)])
  rest = points([(80, 17), (80, 50), (0, 50)]) + around(0, 0, 80, 50) + points([(-60, -40)])
  standing = List.filled_by(120, at => Point { x: F64(78 + at * 3 % 5), y: F64(15 + at * 2 % 5) })
  var june = record_path(path_through(to_the_pause) + standing + path_through(rest))
  for edit sample in june[380..383] { sample.point.y += 150 }

  walks = [walk_of("amina", 73, stroll(around(0, 0, 80, 50))), walk_of("amina", 165, june)]
  with_run(walks, Summary { fields: 1 }, () => {
    expect sheet("surveys.csv").cells(["corners", "dropped_fixes", "change"])[1]
      == ["4", "3", "same"]
  })
}
