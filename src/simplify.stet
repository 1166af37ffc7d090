// Turns a circuit into an outline with few corners.
import ./earth { Projection }
import ./outline { CornerLimit, Outline }
import ./plane { Point, Segment, best_line, distance, farthest_from }

// Keeps the corners that it takes to stay within `tolerance` meters of the ring, up to the limit.
// The outline runs counterclockwise, as GeoJSON asks. Returns none if the ring is too tangled.
pub fn simplify(
  ring: [Point],
  projection: Projection,
  limit: CornerLimit,
  tolerance: F64,
) -> Outline? {
  claim if result is some(simple) {
    simple.limit == limit and simple.decimals == earth.all_decimals
  }

  sides = fewest_sides(ring, limit, tolerance)
  fitted = to_outline(fitted_corners(sides), projection, limit)
  if fitted is some(simple) and is_close(projection.points(simple.corners), ring, tolerance) {
    return simple
  }

  to_outline(with_blunt_tips(sides, limit, tolerance), projection, limit)
    else fitted
    else to_outline(sides.map(side => side.points[0]), projection, limit)
}

// Returns how far either ring's points get from the other ring, in meters.
pub fn greatest_shift(first: [Point], second: [Point]) -> F64 {
  max(farthest_from(plane.sides(first), second), farthest_from(plane.sides(second), first))
}

// This is a share of the ring's area.
const most_area_change = 0.04

// Tests whether the corners keep nearly all of the ring's area, and wouldn't be rough.
fn is_close(corners: [Point], ring: [Point], tolerance: F64) -> Bool {
  (plane.area(corners) - plane.area(ring)).abs() <= most_area_change * plane.area(ring)
    and not is_rough(greatest_shift(ring, corners), tolerance)
}

pub fn is_rough(shift: F64, tolerance: F64) -> Bool { shift > 2 * tolerance }

fn to_outline(corners: [Point], projection: Projection, limit: CornerLimit) -> Outline? {
  positions = try projection.positions(corners)
  Outline.of(if plane.signed_area(corners) > 0 { positions } else { positions.reversed() }, limit)
}

// The part of the ring that one straight side stands for, including both of its ends.
data Side { points: List<Point> }

fn Side.chord(self) -> Segment {
  Segment { start: @points[0], end: @points[@points.size - 1] }
}

fn Side.heading(self) -> Point { @chord().end.minus(@chord().start) }

fn Side.error(self) -> F64 { farthest_from([@chord()], @points) }

fn joined(sides: [Side], at: Size) -> Side {
  Side { points: sides[at].points + sides[(at + 1) % sides.size].points[1..] }
}

// Joins neighboring sides, starting where that moves the boundary least.
fn fewest_sides(ring: [Point], limit: CornerLimit, tolerance: F64) -> List<Side> {
  var sides = plane.sides(ring).map(side => Side { points: [side.start, side.end] })
  var errors = List.filled_by(sides.size, at => joined(sides, at).error())
  while sides.size > 3 {
    at = best_join(sides, errors) else break
    if sides.size <= limit and errors[at] > tolerance { break }

    next = (at + 1) % sides.size
    sides[at] = joined(sides, at)
    sides.remove(next)
    errors.remove(next)

    merged = min(at, sides.size - 1)
    for changed in [merged, (merged - 1).floor_mod(sides.size)] {
      errors[changed] = joined(sides, changed).error()
    }
  }

  sides
}

// Returns the join with the least error, among those whose new side wouldn't cross another.
fn best_join(sides: [Side], errors: [F64]) -> Size? {
  var untried = copy errors
  loop {
    at = try untried.find_min_by(error => error)
    if not untried[at].is_finite() { return none }
    chord = joined(sides, at).chord()
    if not sides.any(side => side.chord().crosses(chord)) { return at }
    untried[at] = F64.infinity()
  }
}

// People and phones round corners off, so chords between points of the ring would make every field
// too small. This puts each corner where the lines that best fit its two sides meet.
fn fitted_corners(sides: [Side]) -> List<Point> {
  List.filled_by(sides.size, at => fitted_corner(sides[(at - 1).floor_mod(sides.size)], sides[at]))
}

fn fitted_corner(before: Side, after: Side) -> Point {
  (first, second, corner) = (best_line(before.points), best_line(after.points), after.points[0])

  // Lines that are nearly parallel may meet far from anywhere that was walked.
  reach = 2 * max(before.error(), after.error()) + 1
  if first.meeting(second) is some(meeting) and distance(meeting, corner) <= reach {
    return meeting
  }

  plane.mean([first.nearest_to(corner), second.nearest_to(corner)])
}

// In degrees. The ring turns by more than this at a tip.
const tip_turn = 135.0

// A ring ends where its tip is 3 m wide. One corner there would pull both long sides in, or else
// lie far beyond the ring. So each tip gets a corner for each side, as far as the limit allows.
fn with_blunt_tips(sides: [Side], limit: CornerLimit, tolerance: F64) -> List<Point> {
  var corners = List<Point>()
  for at, after in sides {
    before = sides[(at - 1).floor_mod(sides.size)]
    (first, second, tip) = (best_line(before.points), best_line(after.points), after.points[0])
    is_tip = plane.degrees_between(before.heading(), after.heading()) > tip_turn
    is_pointed = first.meeting(second) is some(meeting) and distance(meeting, tip) <= tolerance
    has_room = corners.size + sides.size - at < limit
    if is_tip and not is_pointed and has_room {
      corners.extend([first.nearest_to(tip), second.nearest_to(tip)])
    } else {
      corners.push(fitted_corner(before, after))
    }
  }

  corners
}
