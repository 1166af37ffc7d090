// Pauses, jumps and small loops don't change a field.
import server/scenarios
import ../cleaning { Sample }
import ../phone { record, walk_of }
import ../plane { Point }
import ../shapes { around, points }
import ./runs { Summary, are_near, sheet, with_run }
import ./samples { has_whole_field }

test "a small plot keeps its area when it's walked slowly" with scenarios {
  // A fix every meter, at 0.4 m a second.
  lap = record(around(0, 0, 20, 20))
  slow = lap.map(sample => Sample { ..sample, seconds: 2.5 * sample.seconds })
  with_run([walk_of("amina", 1, slow)], Summary { fields: 1 }, () => {
    expect are_near(sheet("surveys.csv").of("amina").column("outline_area_m2"), 400, 3)
  })
}

test "a wild first fix doesn't send a sound lap back" with scenarios {
  // A second after it, the phone is 25 m away. The lap ends 6 m from its start.
  lap = record(points([(0, 0), (80, 0), (80, 50), (0, 50), (0, 6)]))
  samples = [Sample { seconds: -1, point: Point { x: 0, y: 25 } }] + lap
  with_run([walk_of("amina", 1, samples)], Summary { fields: 1 }, () => {
    expect has_whole_field() and sheet("surveys.csv").of("amina").column("dropped_fixes") == ["1"]
  })
}
