import ./shapes { is_within_percent, points, ring_through }

// A square of 2,500 square meters, with something added to its south side.
fn square_with(detour: [(F64, F64)]) -> List<Point> {
  ring_through(points(detour + [(50.0, 0.0), (50.0, 50.0), (0.0, 50.0), (0.0, 0.0)]))
}

test "a spur is cut off, whichever way it points and wherever the ring begins" {
  reach = each(-100.0, 30.0)
  ring = square_with([(20, 0), (20, reach), (26, reach), (26, 0)])
  start = each(0, 50, ring.size - 5)
  trimmed = without_spurs(ring[start..] + ring[..start], 15)
  expect is_within_percent(plane.area(trimmed), 2500, 1)
  expect not is_pinched(ring, 200)
}

test "a spur isn't cut by a line beyond the allowed gap" {
  ring = square_with([(20, 0), (20, -100), (26, -100), (26, 0)])
  expect without_spurs(ring, 5) == ring
}

test "squares, strips and pointed fields are left alone" {
  ring = each(
    ring_through(points([(0, 0), (50, 0), (50, 50), (0, 50)])),
    ring_through(points([(0, 0), (150, 0), (150, 7), (0, 7)])),
    ring_through(points([(0, 0), (200, 0), (200, 30)])),
    ring_through(points([(0, 0), (60, 0), (60, 35)])),
  )
  expect without_spurs(ring, 15) == ring and not is_pinched(ring, 200)
}

test "two areas that are joined by a path are pinched, and a keyhole isn't" {
  way = each(-1.0, 1.0)
  (near, far) = (10 * way, 30 * way)
  ring = square_with([
    (20, 0),
    (20, near),
    (10, near),
    (10, far),
    (35, far),
    (35, near),
    (25, near),
    (25, 0),
  ])
  expect is_pinched(ring, 200) == (way < 0)
}
