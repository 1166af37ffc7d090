import ./shapes { Star, l_shape, nakuru, outline_of, points, rectangle }

fn ground_of(first: [Point], second: [Point], part: Part) -> Ground {
  measure(outline_of(first), outline_of(second), part)
}

fn Ground.meters(self) -> F64 { F64(@depth.units) / 10 }

fn Ground.has_depth(self, meters: F64) -> Bool { meters <= @meters() <= meters + 0.3 }

fn Ground.point(self) -> Point { nakuru().point(@place else panic("there's some ground")) }

test "a hedge that's moved 10 m gives 10" {
  field = rectangle(0, 0, 80, 50)
  gained = ground_of(rectangle(0, 0, 90, 50), field, :only_first)
  expect gained.has_depth(10) and gained.area.round() == 500
  expect ground_of(field, rectangle(70, 0, 80, 50), :shared).has_depth(10)
}

test "a thin strip that's cut 25 m shorter gives 25, at its old end" {
  lost = ground_of(rectangle(0, 0, 100, 7), rectangle(0, 0, 75, 7), :only_first)
  expect lost.has_depth(25) and lost.point().x.round() == 100
}

test "no ground has no depth" {
  nothing = Ground { area: 0, depth: 0, place: none }
  expect ground_of(l_shape(), l_shape(), :only_first) == nothing
  expect ground_of(rectangle(10, 10, 20, 20), l_shape(), :only_first) == nothing
  expect ground_of(l_shape(), rectangle(40, 40, 40, 40), :shared) == nothing
}

test "a field that's claimed twice is deepest in its middle, however long it is" {
  triangle = points([(0, 0), (40, 0), (0, 30)])
  shared = ground_of(triangle, triangle, :shared)
  expect shared.has_depth(10) and plane.distance(shared.point(), Point { x: 10, y: 10 }) < 0.1

  strip = each(
    rectangle(0, 0, 100_000, 14),
    rectangle(0, 0, 14, 100_000),
    points([(0, 0), (80_000, 60_000), (79_991.6, 60_011.2), (-8.4, 11.2)]),
  )

  expect ground_of(strip, strip, :shared).has_depth(7)
}

test "a spike of a few centimeters' width is as deep as its tip" {
  spiked = points([(0, 0), (50, 0), (50, 20), (80, 20.02), (50, 20.04), (50, 50), (0, 50)])
  expect ground_of(spiked, rectangle(0, 0, 50, 50), :only_first).has_depth(30)
  expect ground_of(spiked, rectangle(60, -50, 100, 150), :shared).has_depth(20)
}

test "a hollow that's filled in is deepest away from every corner" {
  hollow = points([(0, 0), (60, 0), (60, 50), (42, 50), (42, 45), (18, 45), (18, 50), (0, 50)])
  gained = ground_of(rectangle(0, 0, 60, 50), hollow, :only_first)
  expect gained.has_depth(5)

  bay = points([(0, 0), (90, 0), (90, 50), (70, 10), (20, 10), (0, 50)])
  filled = ground_of(rectangle(0, 0, 90, 50), bay, :only_first)
  expect filled.has_depth(40)
}

// The rest of this file is a plain model, which tries places one by one with its own geometry.

// Returns the distance to the ring, which is negative outside it.
fn how_far_inside(ring: [Point], x: F64, y: F64) -> F64 {
  var nearest = F64.infinity(), is_inside = false
  for at, a in ring {
    b = ring[(at + 1) % ring.size]
    (run, rise) = (b.x - a.x, b.y - a.y)
    share = (((x - a.x) * run + (y - a.y) * rise) / (run * run + rise * rise)).clamp(0, 1)
    nearest = min(nearest, (a.x + share * run - x).powi(2) + (a.y + share * rise - y).powi(2))
    if (a.y > y) != (b.y > y) and x < a.x + (y - a.y) / rise * run { is_inside = not is_inside }
  }

  if is_inside { nearest.sqrt() } else { -nearest.sqrt() }
}

// Returns none if the place is over 2 cm from the ground, which allows for rounding it.
fn depth_at(place: Point, first: [Point], second: [Point], part: Part) -> F64? {
  a = how_far_inside(first, place.x, place.y)
  b = how_far_inside(second, place.x, place.y) * if part is :shared { 1.0 } else { -1.0 }
  if min(a, b) >= -0.02 { max(a, b) } else { none }
}

// The places are on both boundaries, and all over the first ring.
fn places_to_try(first: [Point], second: [Point]) -> List<Point> {
  center = plane.mean(first)
  var places = List<Point>()
  for side in plane.sides(first) + plane.sides(second) {
    for step in 0..40 {
      places.push(plane.between(side.start, side.end, F64(step) / 40))
    }
  }

  for at in 0..2500 {
    places.push(center.plus(Point { x: F64(at % 50 - 25), y: F64(at / 50 - 25) }.times(0.5)))
  }

  places
}

// Leaves out the corners at which the star goes straight on.
fn outline_of_star(star: Star, degrees: F64) -> Outline {
  ring = star.ring(3, degrees)
  turns = List
    .filled_by(8, at => (ring[at], ring[(at + 1) % 8], ring[(at + 2) % 8]))
    .filter(((a, b, c)) => b.minus(a).cross(c.minus(b)).abs() > 0.1)
  outline_of(turns.map(turn => turn.1))
}

test "no place is deeper than the depth, and its own place is within 0.3 m of it" (
  a: Star,
  b: Star,
) {
  for (a_degrees, b_degrees) in [(0.0, 0.0), (33.0, 33.0), (0.0, 2.0)] {
    (one, other) = (outline_of_star(a, a_degrees), outline_of_star(b, b_degrees))
    (first, second) = (nakuru().points(one.corners), nakuru().points(other.corners))
    for part in Part.all {
      ground = measure(one, other, part)
      for place in places_to_try(first, second) {
        if depth_at(place, first, second, part) is some(meters) and meters > 0.02 {
          expect meters <= ground.meters()
        }
      }

      if ground.place is none {
        expect ground.depth == 0
      } else {
        expect depth_at(ground.point(), first, second, part) is some(meters)
          and ground.meters() <= meters + 0.3
      }
    }
  }
}
