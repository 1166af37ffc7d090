// Geometry on flat ground, in meters. A ring is a list of points whose last joins its first.

// A place, or the step from one place to another. x is east and y is north.
pub data Point { x: F64, y: F64 }

pub fn Point.plus(self, other: Point) -> Point { Point { x: @x + other.x, y: @y + other.y } }
pub fn Point.minus(self, other: Point) -> Point { Point { x: @x - other.x, y: @y - other.y } }
pub fn Point.times(self, factor: F64) -> Point { Point { x: @x * factor, y: @y * factor } }
pub fn Point.dot(self, other: Point) -> F64 { @x * other.x + @y * other.y }
pub fn Point.cross(self, other: Point) -> F64 { @x * other.y - @y * other.x }
pub fn Point.length(self) -> F64 { @dot(self).sqrt() }

pub fn distance(a: Point, b: Point) -> F64 { b.minus(a).length() }

// Returns the angle between two steps, from 0 to 180.
pub fn degrees_between(a: Point, b: Point) -> F64 { a.cross(b).abs().atan2(a.dot(b)).to_degrees() }

// Returns the point that is `share` of the way from a to b.
pub fn between(a: Point, b: Point, share: F64) -> Point { a.plus(b.minus(a).times(share)) }

pub fn mean(points: [Point]) -> Point {
  require not points.is_empty()

  var total = Point { x: 0, y: 0 }
  for point in points { total = total.plus(point) }
  total.times(1 / F64(points.size))
}

pub data Segment { start: Point, end: Point }

pub fn Segment.length(self) -> F64 { distance(@start, @end) }

pub fn Segment.distance_to(self, point: Point) -> F64 {
  step = @end.minus(@start)
  if step.dot(step) == 0 { return distance(@start, point) }
  share = point.minus(@start).dot(step) / step.dot(step)
  distance(between(@start, @end, share.clamp(0, 1)), point)
}

// Segments that only touch, as neighboring sides of a ring do, don't cross.
pub fn Segment.crosses(self, other: Segment) -> Bool {
  @separates(other.start, other.end) and other.separates(@start, @end)
}

fn Segment.separates(self, a: Point, b: Point) -> Bool {
  step = @end.minus(@start)
  step.cross(a.minus(@start)) * step.cross(b.minus(@start)) < 0
}

// Returns where two segments cross or touch, to within a millimeter. Parallel ones never meet.
pub fn Segment.meeting(self, other: Segment) -> Point? {
  place = try @line().meeting(other.line())
  if max(@distance_to(place), other.distance_to(place)) <= 0.001 { place } else { none }
}

// Tests whether the other's ends are on opposite sides of this one's line, and over this far off.
pub fn Segment.has_on_either_side(self, other: Segment, meters: F64) -> Bool {
  @separates(other.start, other.end)
    and [other.start, other.end].all(end => distance(@line().nearest_to(end), end) > meters)
}

fn Segment.line(self) -> Line {
  Line { center: @start, direction: @end.minus(@start).times(1 / @length()) }
}

// `direction` has a length of 1.
pub data Line { center: Point, direction: Point }

// Returns the line with the least sum of squared distances to the points.
pub fn best_line(points: [Point]) -> Line {
  center = mean(points)
  offsets = points.map(point => point.minus(center))
  angle = offsets.sum(p => 2 * p.x * p.y).atan2(offsets.sum(p => p.x * p.x - p.y * p.y)) / 2
  Line { center, direction: Point { x: angle.cos(), y: angle.sin() } }
}

pub fn Line.at(self, along: F64) -> Point { @center.plus(@direction.times(along)) }
pub fn Line.how_far_along(self, point: Point) -> F64 { point.minus(@center).dot(@direction) }
pub fn Line.nearest_to(self, point: Point) -> Point { @at(@how_far_along(point)) }

pub fn Line.meeting(self, other: Line) -> Point? {
  sine = @direction.cross(other.direction)
  if sine == 0 {
    none
  } else {
    @at(other.center.minus(@center).cross(other.direction) / sine)
  }
}

// Returns the greatest distance from any of the points to its nearest line.
pub fn farthest_from(lines: [Segment], points: [Point]) -> F64 {
  var farthest = 0.0
  for point in points {
    var nearest = F64.infinity()
    for line in lines { nearest = min(nearest, line.distance_to(point)) }
    farthest = max(farthest, nearest)
  }

  farthest
}

pub fn sides(ring: [Point]) -> List<Segment> {
  List.filled_by(ring.size, i => Segment { start: ring[i], end: ring[(i + 1) % ring.size] })
}

pub fn perimeter(ring: [Point]) -> F64 { sides(ring).sum(side => side.length()) }

// This is positive if the ring runs counterclockwise.
pub fn signed_area(ring: [Point]) -> F64 {
  origin = ring.first() else return 0
  sides(ring).sum(side => side.start.minus(origin).cross(side.end.minus(origin))) / 2
}

pub fn area(ring: [Point]) -> F64 { signed_area(ring).abs() }

pub fn is_inside(point: Point, boundary: [Segment]) -> Bool {
  above = boundary.count(side => {
    (side.start.x <= point.x) != (side.end.x <= point.x) and side.y_at(point.x) > point.y
  })

  above % 2 == 1
}

// Tests whether the point is inside the boundary, and over this far from it.
pub fn is_deep(point: Point, boundary: [Segment], meters: F64) -> Bool {
  is_inside(point, boundary) and farthest_from(boundary, [point]) > meters
}

// Tests whether the point is outside the boundary, and over this far from it.
pub fn is_beyond(point: Point, boundary: [Segment], meters: F64) -> Bool {
  not is_inside(point, boundary) and farthest_from(boundary, [point]) > meters
}

// Tests whether a band stretched around the others would have the point inside it.
pub fn is_among(point: Point, others: [Point]) -> Bool {
  bearings = others
    .map(other => (other.y - point.y).atan2(other.x - point.x).to_degrees())
    .sorted_by(degrees => degrees)
  first = bearings.first() else return false
  around = bearings + [first + 360]
  every i in 1..around.size { around[i] - around[i - 1] < 180 }
}

// Returns the area that lies inside both rings, neither of which may cross itself.
//
// A ring's inside is the ground under its upper sides, less the ground under its lower sides. So
// the shared area is a signed sum over pairs of sides. Unlike clipping one ring by the other, this
// has no special cases for shared sides and corners.
pub fn shared_area(first: [Point], second: [Point]) -> F64 {
  floor = (first.first() else return 0).y
  second_sides = sides(second)
  var total = 0.0
  for a in sides(first) {
    for b in second_sides { total += signed_area_under_both(a, b, floor) }
  }

  total.abs()
}

fn signed_area_under_both(a: Segment, b: Segment, floor: F64) -> F64 {
  west = max(min(a.start.x, a.end.x), min(b.start.x, b.end.x))
  east = min(max(a.start.x, a.end.x), max(b.start.x, b.end.x))
  if west >= east { return 0 }

  (a_west, a_east) = (a.y_at(west), a.y_at(east))
  (b_west, b_east) = (b.y_at(west), b.y_at(east))

  // The lower of two heights is their mean, less half of the distance between them.
  mean_height = (a_west + a_east + b_west + b_east) / 4 - floor
  lower_height = mean_height - mean_magnitude(a_west - b_west, a_east - b_east) / 2
  sign = (a.end.x - a.start.x).sign() * (b.end.x - b.start.x).sign()
  sign * lower_height * (east - west)
}

pub fn Segment.y_at(self, x: F64) -> F64 {
  between(@start, @end, (x - @start.x) / (@end.x - @start.x)).y
}

// Returns the mean absolute value of a quantity that goes evenly from `first` to `last`.
fn mean_magnitude(first: F64, last: F64) -> F64 {
  if first * last >= 0 { return (first + last).abs() / 2 }
  (first * first + last * last) / (2 * (first - last).abs())
}
