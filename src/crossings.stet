// Tells whether a loop is closed by the walk going straight over its own way in.
//
// An agent who finishes a lap stops or turns. One who goes straight on may just have met the way
// that they came across the field, and then the loop is only the piece that it cut off.
import ./loops { Loop }
import ./measures { arm, touching, widest_path }
import ./plane { Point, Segment, distance }
import ./trails { Trail }

pub fn is_closed_by_crossing(found: Loop, trail: Trail) -> Bool {
  (start, end) = (trail.marks[found.span.first], trail.marks[found.span.last])
  boundary = Boundary {
    sides: plane.sides(found.ring),
    may_cut_across: found.is_open() and [start, end].any(mark => trail.goes_straight(mark.at)),
  }

  // Passes that are nearer than this along the trail have only gone around a corner.
  half_lap = found.extent().perimeter / 2

  // A loop closes as soon as the passes touch, which at a shallow angle is well before they cross.
  for later in trail.marks[..trail.marks.size - 1] {
    if (later.walked - end.walked).abs() > 2 * arm { continue }
    step = step_after(trail, later.at)
    for earlier in trail.marks[..later.at] {
      if later.walked - earlier.walked < half_lap { break }

      // This only saves time. Steps that are farther apart than they're long can't meet.
      length = trail.marks[earlier.at + 1].walked - earlier.walked
      if distance(earlier.point, later.point) > length + step.length() { continue }

      place = step_after(trail, earlier.at).meeting(step) else continue
      crossing = Crossing {
        way_in: earlier.walked + distance(earlier.point, place),
        way_out: later.walked + distance(later.point, place),
      }

      if crossing.closes(trail, boundary) { return true }
    }
  }

  false
}

fn step_after(trail: Trail, at: Size) -> Segment {
  Segment { start: trail.marks[at].point, end: trail.marks[at + 1].point }
}

// An open loop whose ends aren't both turns may be just a line across the angle of a crossing. The
// passes are then inside it, and not on it.
data Boundary { sides: List<Segment>, may_cut_across: Bool }

fn Boundary.has(self, point: Point) -> Bool {
  plane.farthest_from(@sides, [point]) <= touching
    or (@may_cut_across and plane.is_inside(point, @sides))
}

// How many meters along the trail each of two passes comes to the same place.
data Crossing { way_in: F64, way_out: F64 }

// Tests whether the passes go straight over each other at a corner of the boundary, and part.
fn Crossing.closes(self, trail: Trail, boundary: Boundary) -> Bool {
  var reach = arm
  while trail.line_along(@way_in - reach, @way_in + reach, touching) is some(first)
      and trail.line_along(@way_out - reach, @way_out + reach, touching) is some(second) {
    // Laps that drift over each other cross at a shallow angle, and never get far apart.
    if first.has_on_either_side(second, min(reach / 3, widest_path))
        and not @keeps_together(trail, 2 * reach)
        and @is_at_corner(trail, boundary, reach) {
      return true
    }

    reach *= 1.1
  }

  false
}

// Tests whether the boundary begins along the first pass, and ends along the second.
fn Crossing.is_at_corner(self, trail: Trail, boundary: Boundary, reach: F64) -> Bool {
  trail.between(@way_in + reach / 2, @way_in + reach).all(point => boundary.has(point))
    and trail.between(@way_out - reach, @way_out - reach / 2).all(point => boundary.has(point))
}

// Tests whether the passes are still side by side this much farther on, as two laps are.
fn Crossing.keeps_together(self, trail: Trail, meters: F64) -> Bool {
  trail.place(@way_in + meters) is some(first)
    and trail.place(@way_out + meters) is some(second)
    and distance(first, second) <= widest_path
}
