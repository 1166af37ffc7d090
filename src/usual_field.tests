// The field that many tests draw walks around, and a visit to it by a way that crosses it.
import ./plane { Point }
import ./shapes { laps, path_through, rectangle }

// It's 4,000 square meters, with 260 m of boundary.
pub fn field() -> List<Point> { rectangle(0, 0, 80, 50) }

// This counts in tens of meters along the boundary.
pub type Start = Int where 0 <= it <= 25

// Returns a point for each meter of this much boundary.
pub fn boundary_from(start: Start, is_clockwise: Bool, meters: Int) -> List<Point> {
  around = path_through(laps(if is_clockwise { field().reversed() } else { field() }, 3))
  around[10 * start..10 * start + meters + 1]
}

// Returns the place that's this far beyond a point, as seen from the middle of the field.
pub fn beyond(point: Point, meters: F64) -> Point {
  heading = point.minus(plane.mean(field()))
  point.plus(heading.times(meters / heading.length()))
}

// In meters: how far along a lap the signal is first lost, and for how long.
pub type FirstGap = Int where 1 <= it <= 25
pub type GapSize = Int where 24 <= it <= 59

// These count in tens of meters, and give a place inside the field.
pub type East = Int where 1 <= it <= 7
pub type North = Int where 1 <= it <= 4
pub data Place { east: East, north: North }

pub fn Place.point(self) -> Point { Point { x: F64(10 * @east), y: F64(10 * @north) } }

// The agent comes from the road to the start, straight through a place.
pub data Visit { start: Start, is_clockwise: Bool, through: Place }

pub fn Visit.boundary(self, meters: Int) -> List<Point> {
  boundary_from(@start, @is_clockwise, meters)
}

pub fn Visit.road_beyond(self, place: Place) -> Point {
  start = @boundary(0)[0]
  heading = place.point().minus(start)
  start.plus(heading.times(120 / heading.length()))
}

pub fn Visit.road(self) -> Point { @road_beyond(@through) }

pub fn Visit.path(self, lap: [Point], leaves_for: Point?) -> List<Point> {
  end = lap[lap.size - 1]
  path_through([@road(), lap[0]]) + lap[1..] + path_through([end, leaves_for else end])[1..]
}
