import math { pi, tau }
import ./shapes { is_within_percent, l_shape, nakuru, points, rectangle, ring_through }

fn simplified(ring: [Point], limit: CornerLimit) -> List<Point> {
  simple = simplify(ring, nakuru(), limit, 3) else panic("the ring doesn't cross itself")
  nakuru().points(simple.corners)
}

// The corners are evenly spread around the center, so the ring never crosses itself.
fn star(radii: [F64]) -> List<Point> {
  List.filled_by(radii.size, at => {
    angle = tau * F64(at) / F64(radii.size)
    Point { x: angle.cos(), y: angle.sin() }.times(radii[at])
  })
}

test "straight sides come out as just their corners, counterclockwise" {
  corners = simplified(ring_through(each(l_shape(), l_shape().reversed())), 12)
  expect corners.size == 6 and greatest_shift(corners, l_shape()) < 0.02
  expect plane.signed_area(corners) > 0
}

test "corners that were rounded off don't shrink the field" {
  rounded = points([(2, 0), (28, 0), (30, 2), (30, 28), (28, 30), (2, 30), (0, 28), (0, 2)])
  corners = simplified(ring_through(rounded), 12)
  expect corners.size == 4 and is_within_percent(plane.area(corners), 892, 1)
}

test "a blunt tip keeps both of its corners, if that matters and the limit allows" {
  blunt = points([(0, 0), (48, 0), (48, 2.9), (0, 15)])
  corners = simplified(ring_through(blunt), 4)
  expect corners.size == 4 and is_within_percent(plane.area(corners), plane.area(blunt), 2)
  expect simplified(ring_through(blunt), 3).size == 3

  on_a_field = points([(0, 0), (148, 0), (148, 2.9), (100, 15), (100, 100), (0, 100)])
  expect simplified(ring_through(on_a_field), 12).size == 5
}

test "a round field keeps about its area under a tight limit" {
  limit = each(4, 6, 8)
  corners = simplified(star(List.filled(200, 80.0)), limit)
  expect corners.size == limit and is_within_percent(plane.area(corners), pi * 80 * 80, 6)
}

test "a side isn't straightened across another" {
  // Without the dip, the south side would cut through the tip of the notch.
  notched = points([(0, 0), (50, -2.5), (100, 0), (100, 40), (60, 40), (50, -1), (40, 40), (0, 40)])
  expect simplified(notched, 12).size == 8
}

test "the shift is measured both ways" {
  (small, large) = (rectangle(0, 0, 10, 10), rectangle(0, 0, 10, 17))
  expect greatest_shift(small, large) == 7 and greatest_shift(large, small) == 7
}

type Radius = Int where 5 <= it <= 60
type Radii = List<Radius> where 3 <= it.size <= 16
type SmallLimit = Int where 3 <= it <= 12

test "a simple ring can be brought within any limit" (radii: Radii, limit: SmallLimit) {
  expect simplified(ring_through(star(radii.map(radius => F64(radius)))), limit).size <= limit
}
