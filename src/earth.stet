// Positions on the earth, and their conversion to and from flat ground.
import ./plane { Point }

// Positions are whole numbers of 1e-7 degrees, about a centimeter. No export is finer.
const units_per_degree = 10_000_000

pub type Longitude = Int where -180 * units_per_degree <= it <= 180 * units_per_degree
pub type Latitude = Int where -90 * units_per_degree <= it <= 90 * units_per_degree
pub data Position { longitude: Longitude, latitude: Latitude }

// Returns none if there's no such place.
pub fn Position.from_degrees(longitude: F64, latitude: F64) -> Position? {
  Position {
    longitude: try Longitude.of(try (longitude * units_per_degree).round().to_int()),
    latitude: try Latitude.of(try (latitude * units_per_degree).round().to_int()),
  }
}

// How many decimals of a degree are kept.
pub type Decimals = Int where 4 <= it <= 7, "has to be from 4 to 7"
pub const all_decimals = 7

// How many units the last decimal is worth.
table spacing(decimals: Decimals) -> Int {
  4    => 1000
  5    => 100
  6    => 10
  else => 1
}

pub fn Position.rounded(self, decimals: Decimals) -> Position {
  claim is_nearest(result.longitude, @longitude, decimals)
  claim is_nearest(result.latitude, @latitude, decimals)

  Position { longitude: nearest(@longitude, decimals), latitude: nearest(@latitude, decimals) }
}

fn nearest(units: Longitude, decimals: Decimals) -> Int {
  claim is_nearest(result, units, decimals)

  step = spacing(decimals)
  size = (units.abs() + step / 2) / step * step
  if units < 0 { -size } else { size }
}

// The number of units is a number of degrees with no more than these decimals.
pub spec fn fits(units: Int, decimals: Int) -> Bool { units % last_place(decimals) == 0 }

spec fn last_place(decimals: Int) -> Int {
  if decimals <= 4 { 1000 } else if decimals == 5 { 100 } else if decimals == 6 { 10 } else { 1 }
}

// Halves go away from zero.
spec fn is_nearest(rounded: Int, units: Int, decimals: Int) -> Bool {
  twice_the_move = 2 * (rounded - units).abs()
  fits(rounded, decimals)
    and twice_the_move <= last_place(decimals)
    and (twice_the_move < last_place(decimals) or rounded.abs() > units.abs())
}

// The WGS 84 ellipsoid, which GPS uses.
const equator_radius = 6_378_137.0
const eccentricity_squared = 0.00669437999014

// A flat map of the ground near `origin`. It only stretches longitude and latitude, so a straight
// side on the map is straight in GeoJSON too.
pub type Projection { origin: Position, meters_per_unit: Point }

// The origin is the median position, which a few wild fixes can't move far.
pub fn Projection.around(positions: [Position]) -> Projection {
  require not positions.is_empty()

  origin = Position {
    longitude: positions.map(position => position.longitude).sorted()[positions.size / 2],
    latitude: positions.map(position => position.latitude).sorted()[positions.size / 2],
  }

  radians_per_unit = (1.0 / units_per_degree).to_radians()
  latitude = F64(origin.latitude) * radians_per_unit
  squeeze = 1 - eccentricity_squared * latitude.sin().powi(2)
  radii = Point {
    x: equator_radius * latitude.cos() / squeeze.sqrt(),
    y: equator_radius * (1 - eccentricity_squared) / (squeeze * squeeze.sqrt()),
  }

  Projection { origin, meters_per_unit: radii.times(radians_per_unit) }
}

pub fn Projection.point(self, position: Position) -> Point {
  Point {
    x: F64(position.longitude - @origin.longitude) * @meters_per_unit.x,
    y: F64(position.latitude - @origin.latitude) * @meters_per_unit.y,
  }
}

pub fn Projection.points(self, positions: [Position]) -> List<Point> {
  positions.map(position => @point(position))
}

// Returns none for a point beyond a pole or the 180th meridian.
pub fn Projection.position(self, point: Point) -> Position? {
  Position.from_degrees(
    (F64(@origin.longitude) + point.x / @meters_per_unit.x) / units_per_degree,
    (F64(@origin.latitude) + point.y / @meters_per_unit.y) / units_per_degree,
  )
}

pub fn Projection.positions(self, points: [Point]) -> List<Position>? {
  var positions = List<Position>()
  for point in points { positions.push(try @position(point)) }
  positions
}

// In square meters.
pub fn area(ring: [Position]) -> F64 {
  if ring.is_empty() { return 0 }
  plane.area(Projection.around(ring).points(ring))
}

// In square meters.
pub fn shared_area(first: [Position], second: [Position]) -> F64 {
  if first.is_empty() { return 0 }
  projection = Projection.around(first)
  plane.shared_area(projection.points(first), projection.points(second))
}
