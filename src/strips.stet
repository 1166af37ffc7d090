// Tells a narrow field that may go on beyond its loop from one that comes to a point.
//
// The two sides of a strip can drift together, so that the rest of it looks like a path. A pointed
// plot's sides come together too, but in straight lines, and the walk turns where those meet.
import ./loops { Loop }
import ./measures { lap_drift, touching, widest_path }
import ./plane { Line, Point, Segment, distance }
import ./trails { Trail }

// Tests whether the walk goes both out and back beyond one of a narrow loop's ends.
pub fn may_run_on(found: Loop, path: [Point]) -> Bool {
  width = found.extent().width()
  if width >= lap_drift { return false }

  axis = plane.best_line(found.ring)
  outward = [axis, Line { ..axis, direction: axis.direction.times(-1) }]
  is_pointed = outward.any(line => point_along(line, found.ring) is not none)
  outward.any(line => {
    end = point_along(line, found.ring)
      else line.how_far_along(found.ring[end_along(line, found.ring)])
    if not is_pointed { return passes_twice(path, line, end, width) }

    // A pointed plot's ways in and out may pass its ends, once each.
    [path[..found.span.last + 1], path[found.span.first..]].any(
      part => passes_twice(part, line, end, width)
    )
  })
}

// Tests whether the path goes out and back, well beyond an end that's this far along the line.
fn passes_twice(path: [Point], line: Line, end: F64, width: F64) -> Bool {
  across = Point { x: -line.direction.y, y: line.direction.x }.times(width / 2 + widest_path)
  middle = line.at(end + lap_drift)
  gate = Segment { start: middle.minus(across), end: middle.plus(across) }
  plane.sides(path)[..path.size - 1].count(step => step.crosses(gate)) >= 2
}

fn end_along(line: Line, ring: [Point]) -> Size {
  ring.find_max_by(point => line.how_far_along(point)) else panic("a ring has points")
}

// In meters. A ring is cut off at a tip that's `touching` wide, give or take a step.
const widest_tip = 1.5 * touching

// In meters. Shorter sides may be straight by chance, or be a way across a corner.
const shortest_side = 2 * lap_drift

// If the ring's sides run straight to a tip from where it's no longer narrow, this returns how far
// along the line they would meet.
fn point_along(line: Line, ring: [Point]) -> F64? {
  trail = Trail.of(ring + ring + ring)
  end = trail.marks[ring.size + end_along(line, ring)]
  half_lap = plane.perimeter(ring) / 2
  var reach = touching
  loop {
    across = (try trail.place(end.walked + reach)).minus(try trail.place(end.walked - reach))
    if across.cross(line.direction).abs() >= lap_drift { break }
    if reach > half_lap { return none }
    reach += 1
  }

  if reach < shortest_side { return none }
  before = try straight_line(trail.between(end.walked - reach, end.walked - touching))
  after = try straight_line(trail.between(end.walked + touching, end.walked + reach))
  if distance(before.nearest_to(end.point), after.nearest_to(end.point)) > widest_tip {
    return none
  }

  line.how_far_along(try before.meeting(after))
}

// In meters. Drift seldom leaves a side this near to a straight line, on average.
const most_wobble = 0.4

fn straight_line(points: [Point]) -> Line? {
  if points.size < 2 { return none }
  line = plane.best_line(points)
  wobble = points.sum(point => distance(point, line.nearest_to(point))) / F64(points.size)
  if wobble <= most_wobble { line } else { none }
}
