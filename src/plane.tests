import ./shapes { l_shape, points, rectangle }

test "area and perimeter" {
  expect signed_area(l_shape()) == 4800 and signed_area(l_shape().reversed()) == -4800
  expect perimeter(l_shape()) == 320
  expect area([]) == 0
}

test "the distance to a segment is to its nearest point" {
  side = sides(rectangle(0, 0, 10, 10))[0]
  expect side.distance_to(Point { x: 5, y: 2 }) == 2
  expect side.distance_to(Point { x: 13, y: 4 }) == 5
  expect Segment { start: side.start, end: side.start }.distance_to(side.end) == 10
}

test "a bow tie's diagonals cross, and its neighboring sides don't" {
  bow_tie = sides(points([(0, 0), (9, 9), (9, 0), (0, 9)]))
  expect bow_tie[0].crosses(bow_tie[2])
  expect not bow_tie[0].crosses(bow_tie[1]) and not bow_tie[1].crosses(bow_tie[3])
}

test "shared area leaves out a notch and a shared side" {
  expect shared_area(l_shape(), l_shape().reversed()) == 4800
  expect shared_area(l_shape(), rectangle(40, 40, 40, 40)) == 0
  expect shared_area(l_shape(), rectangle(30, 30, 20, 20)) == 300
}

type Cell = Int where 0 <= it <= 9
type Turn = Int where 0 <= it < 360

fn turned(ring: [Point], degrees: Turn) -> List<Point> {
  (sin, cos) = (F64(degrees).to_radians().sin(), F64(degrees).to_radians().cos())
  ring.map(p => Point { x: p.x * cos - p.y * sin, y: p.x * sin + p.y * cos })
}

test "shared area agrees with counting cells, at any angle" (
  west: Cell,
  south: Cell,
  width: Cell,
  height: Cell,
  degrees: Turn,
) {
  var cells = 0
  for x in west..west + width {
    for y in south..south + height {
      if (x < 8 and y < 4) or (x < 4 and y < 8) { cells += 1 }
    }
  }

  box = rectangle(F64(west * 10), F64(south * 10), F64(width * 10), F64(height * 10))
  shared = shared_area(turned(l_shape(), degrees), turned(box, degrees))
  expect (shared - F64(cells * 100)).abs() < 1e-6
}

test "a point is inside a ring, and not in its hollow" {
  boundary = sides(l_shape())
  expect points([(20, 60), (60, 20), (40, 20)]).all(point => is_inside(point, boundary))
  expect not points([(60, 60), (40, -5), (-5, 40)]).any(point => is_inside(point, boundary))
}

test "a point in a ring's hollow is among its corners, and one beyond the hollow isn't" {
  expect points([(20, 20), (55, 55), (41, 75)]).all(point => is_among(point, l_shape()))
  expect not points([(65, 65), (40, -5), (-5, 40), (85, 20)])
    .any(point => is_among(point, l_shape()))
  expect not is_among(Point { x: 0, y: 0 }, [])
}

test "a point is deep in a ring, or beyond it, only if it's over that far from the boundary" {
  (boundary, inside, outside) = (sides(l_shape()), Point { x: 20, y: 5 }, Point { x: 20, y: -5 })
  expect is_deep(inside, boundary, 4) and not is_deep(inside, boundary, 5)
  expect is_beyond(outside, boundary, 4) and not is_beyond(outside, boundary, 5)
  expect not is_deep(outside, boundary, 4) and not is_beyond(inside, boundary, 4)
}
