// Shapes that the tests of several modules use.
import ./plane { Point }

pub fn points(pairs: [(F64, F64)]) -> List<Point> { pairs.map(((x, y)) => Point { x, y }) }

// It runs counterclockwise from its southwest corner.
pub fn rectangle(west: F64, south: F64, width: F64, height: F64) -> List<Point> {
  (east, north) = (west + width, south + height)
  points([(west, south), (east, south), (east, north), (west, north)])
}

// An L of 4,800 square meters.
pub fn l_shape() -> List<Point> {
  points([(0, 0), (80, 0), (80, 40), (40, 40), (40, 80), (0, 80)])
}
