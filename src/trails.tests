import ./shapes { path_through, points }

test "a trail goes straight only where it keeps to a line for an arm on both sides" {
  trail = Trail.of(path_through(points([(0, 0), (50, 0), (50, 50)])))
  expect [12, 25, 38, 62, 88].all(at => trail.goes_straight(at))
  expect not [11, 45, 50, 55, 89].any(at => trail.goes_straight(at))
}

type Scribble = List<(u8, u8)> where 1 <= it.size <= 8

test "skipping along a trail misses nothing" (scribble: Scribble, x: u8, y: u8) {
  // The scribble's own corners come last, as steps that are as long as gaps.
  corners = scribble.map(corner => Point { x: F64(corner.0), y: F64(corner.1) })
  path = path_through(corners) + corners
  (trail, point) = (Trail.of(path), Point { x: F64(x), y: F64(y) })
  nearest = trail.nearest(Span { first: 0, last: path.size - 1 }, point, guess: 0)
  expect path.all(other => distance(other, point) > distance(nearest.point, point) - 1e-9)

  // No point is exactly this far away, so rounding can't matter.
  meters = 9.87654321
  expect trail.first_within(meters, point)
    == path.find_where(other => distance(other, point) <= meters)
}
