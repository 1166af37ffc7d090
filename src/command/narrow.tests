// Strips and pointed plots, and wide fields that could be taken for them.
import server/scenarios
import ../phone { record, walk_of, with_hole }
import ../plane { Point }
import ../shapes { around, points }
import ./runs { Summary, are_near, sheet, with_run }
import ./samples { expect_gap }

test "a strip isn't cut short at the trees that took its signal" with scenarios {
  lap = record(around(0, 0, 120, 12))
  walk = walk_of("amina", 1, lap.filter(sample => sample.point.x <= 60))
  with_run([walk], Summary { to_walk_again: 1 }, () => {
    expect sheet("walk-again.csv").of("amina").column("reason") == ["missing_side"]
    expect sheet("walk-again.csv").of("amina").column("gap_m") == ["12.0"]
  })
}

test "a wide field has a gap, and is then redone, though its ways are 4 m apart" with scenarios {
  way_back = points([(-10, 4), (-140, 4), (-150, 0)])
  samples = record(points([(-150, 0)]) + around(0, 0, 80, 50) + way_back)
  walk = walk_of("amina", 1, with_hole(samples, 171, 39))
  if each(true, false) { return expect_gap(walk, 40, Point { x: 40, y: 0 }) }

  with_run([walk, walk_of("amina", 2, record(around(0, 0, 80, 50)))], Summary { fields: 1 }, () => {
    expect sheet("walk-again.csv").of("amina").column("redone") == ["yes"]
  })
}

test "simplifying doesn't shrink a pointed plot" with scenarios {
  walks = [walk_of("amina", 1, record(points([(0, 0), (60, 0), (0, 15), (0, 0)])))]
  with_run(walks, Summary { fields: 1 }, () => {
    expect are_near(sheet("surveys.csv").of("amina").column("walked_area_m2"), 431, 1)
    expect are_near(sheet("surveys.csv").of("amina").column("outline_area_m2"), 431, 5)
  })
}

test "a long pointed plot is exported, and a 5 m strip isn't" with scenarios {
  walks = [
    walk_of("amina", 1, record(points([(0, 0), (200, 10), (0, 20), (0, 0)]))),
    walk_of("otieno", 1, record(around(0, 100, 100, 105))),
  ]

  with_run(walks, Summary { fields: 1, to_walk_again: 1 }, () => {
    expect sheet("surveys.csv").of("amina").column("outline_area_m2")[0].to_float() is some(area)
      and 1850 <= area <= 2000
    expect sheet("walk-again.csv").column("reason") == ["too_narrow"]
  })
}
