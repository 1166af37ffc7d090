// These judge whole walks, since a loop's ends are wherever the walk first touched itself.
import ./circuit { NoCircuit }
import ./phone { record }
import ./shapes { is_within_percent, laps, points, rectangle }
import ./verdicts { area_of }

// It's 1,564 square meters without its tip.
fn wedge() -> List<Point> { points([(0, 0), (160, 0), (0, 20)]) }

test "a pointed plot's ways may pass either end, and it may be walked twice" {
  (from_tip, road) = (wedge()[1..] + wedge()[..1], points([(240, 0)]))
  walk = each(
    points([(-80, 0)]) + laps(wedge(), 1) + points([(-80, 0)]),
    road + laps(from_tip, 1) + road,
    laps(wedge(), 2),
  )

  expect is_within_percent(area_of(record(walk)), 1564, 2)
}

test "a field that narrows isn't pointed, if the walk goes on well beyond where its sides meet" {
  walk = points([(0, 0), (220, 0), (220, 2), (144, 2), (0, 20), (0, 0)])
  expect area_of(record(walk)) fails NoCircuit { fault: :too_narrow, .. }
}

test "a strip isn't pointed because its sides draw together, straight or not" {
  walk = each(
    points([(0, 0), (200, 0), (0, 11), (0, 0)]),
    points([(0, 0), (200, 0), (130, 4), (90, 11), (40, 9), (0, 14), (0, 0)]),
  )

  expect area_of(record(walk)) fails NoCircuit { fault: :too_narrow, .. }
}

test "a strip whose sides drift together isn't cut short where they touch" {
  far_end = points([(90, 0), (150, 0), (150, 10), (90, 10), (80, 2)])
  walk = points([(0, 0)]) + far_end + points([(0, 2)])
  expect area_of(record(walk)) fails NoCircuit { fault: :too_narrow, .. }

  // A path that only leads to the strip, or comes from the side, leaves no doubt.
  strip = laps(rectangle(0, 0, 150, 10), 1)
  (in_line, aside) = (points([(-80, 0)]), points([(-10, -80)]))
  expect is_within_percent(area_of(record(each(in_line + strip, aside + strip + aside))), 1500, 2)
}
