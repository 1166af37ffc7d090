// Shapes that the tests of several modules use.
import ./earth { Position, Projection }
import ./outline { Outline }
import ./plane { Point }

pub fn points(pairs: [(F64, F64)]) -> List<Point> { pairs.map(((x, y)) => Point { x, y }) }

// It runs counterclockwise from its southwest corner.
pub fn rectangle(west: F64, south: F64, width: F64, height: F64) -> List<Point> {
  (east, north) = (west + width, south + height)
  points([(west, south), (east, south), (east, north), (west, north)])
}

// An L of 4,800 square meters.
pub fn l_shape() -> List<Point> {
  points([(0, 0), (80, 0), (80, 40), (40, 40), (40, 80), (0, 80)])
}

// Joins the waypoints with points a meter apart, or a little less.
pub fn path_through(waypoints: [Point]) -> List<Point> {
  var path = copy waypoints[..1]
  for i in 1..waypoints.size {
    (from, to) = (waypoints[i - 1], waypoints[i])
    steps = plane.distance(from, to).ceil().to_int() else panic("a test's walk is short")
    for step in 1..=steps { path.push(plane.between(from, to, F64(step) / F64(steps))) }
  }

  path
}

// Goes around the ring, and ends where it began.
pub fn laps(ring: [Point], count: Int) -> List<Point> {
  List.filled_by(ring.size * count + 1, i => ring[i % ring.size])
}

// One lap of a rectangle with these hedges, from its southwest corner.
pub fn around(west: F64, south: F64, east: F64, north: F64) -> List<Point> {
  points([(west, south), (east, south), (east, north), (west, north), (west, south)])
}

// Returns a point for each meter of the boundary.
pub fn ring_through(corners: [Point]) -> List<Point> { path_through(laps(corners, 1))[1..] }

pub fn is_within_percent(actual: F64, expected: F64, percent: F64) -> Bool {
  (actual - expected).abs() <= expected * percent / 100
}

// A flat map of some farmland near Nakuru.
pub fn nakuru() -> Projection {
  Projection.around([Position { longitude: 360_700_000, latitude: -3_000_000 }])
}

pub fn outline_of(corners: [Point]) -> Outline {
  positions = nakuru().positions(corners) else panic("it's near Nakuru")
  Outline.of(positions, 12) else panic("it's simple")
}

// A corner lies in each of eight directions from the center, so that two stars often share sides
// and corners. Lengths are in cells.
type Offset = Int where 0 <= it <= 6
type Spoke = Int where 1 <= it <= 5
pub data Star { x: Offset, y: Offset, spokes: [Spoke; 8], is_clockwise: Bool }

// The cells are this many meters wide, and the grid is turned by this angle.
pub fn Star.ring(self, meters: F64, degrees: F64) -> List<Point> {
  compass = [(1, 0), (1, 1), (0, 1), (-1, 1), (-1, 0), (-1, -1), (0, -1), (1, -1)]
  (sine, cosine) = (degrees.to_radians().sin(), degrees.to_radians().cos())
  corners = List.filled_by(8, at => {
    (x, y) = (F64(@x + compass[at].0 * @spokes[at]), F64(@y + compass[at].1 * @spokes[at]))
    Point { x: x * cosine - y * sine, y: x * sine + y * cosine }.times(meters)
  })

  if @is_clockwise { corners.reversed() } else { corners }
}
