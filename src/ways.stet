// Finds a way in that crosses the field. Read backward, a way out is a way in.
//
// A lap runs into such a way before it's finished, so the first loop that the path closes is only a
// part of the field. What gives that away is that the walk then goes around more ground and comes
// back to the part, so that it has made a lap with the way in inside it.
import ./cleaning { is_gap }
import ./loops { Loop }
import ./measures { arm, lap_drift, min_width }
import ./plane { Point, Segment }
import ./trails { Span, Trail, is_straight }
import ./trips { is_hollow, read_trip, thinnest_strip, trips_from }

// `size` counts the points that are no part of the boundary. It's 0 if the way doesn't cross the
// field, since that does no harm. Each of the `other_readings` is a wider lap that the rest might
// be read as, and `gap` may hide the end of one.
pub data WayAcross { size: Size, other_readings: List<Loop> = [], gap: Segment? = none }

// The way begins at the path's point `from`.
pub fn way_in(path: [Point], from: Size, max_gap: F64, min_area: F64) -> WayAcross {
  var way = WayAcross { size: 0 }
  loop {
    start = from + way.size
    (next, spans_hollow) = first_crossing(path[start..], max_gap, min_area)
    way.other_readings.append(next.other_readings.map(lap => lap.moved(start)))
    way.size += next.size
    way.gap = next.gap

    // A way out across the same hollow would make its sides look like more of the way in.
    if next.size == 0 or spans_hollow { return way }
  }
}

// The way ends the path, and the points before `from` are left out of the search.
pub fn way_out(path: [Point], from: Size, max_gap: F64, min_area: F64) -> WayAcross {
  way = way_in(path[from..].reversed(), 0, max_gap, min_area)
  end = path.size - 1
  other_readings =
    way.other_readings.map(lap => lap.placed(end - lap.span.last, end - lap.span.first))
  WayAcross { ..way, other_readings }
}

// In square meters. A way in can cut off a corner that's too small to be a field.
const least_corner = 25.0

// Returns the way as far as its first crossing, and whether that spans a hollow in the boundary.
fn first_crossing(path: [Point], max_gap: F64, min_area: F64) -> (WayAcross, Bool) {
  trail = Trail.of(path)

  // This closes a little early, so that reading backward misses no loop that reading forward finds.
  search = loops.Search { closing: thinnest_strip, max_opening: max_gap }
  parts = loops.find_loops(path, min(least_corner, min_area), search)
  fields = parts.filter(part => part.extent().could_be_field(min_area))
  laps = fields.filter(field => not field.is_open()).map(field => field.span)

  var other_readings = List<Loop>()
  for part in parts {
    // A way in is over by the end of the first lap, and a loop that closes is preferred.
    if laps.first() is some(lap) and (lap.last < part.span.last or part.is_open()) { continue }
    later = fields.filter(field => field.span.last > part.span.last)
    for trip in trips_from(trail, part.span, max_gap) {
      match read_trip(trail, part.span, trip, later, max_gap, min_area) {
        :lap(lap) if is_outdone(lap, fields) => {}
        :lap(lap) if lap.extent().area >= min_area => {
          way = WayAcross { size: lap.span.first, other_readings }
          return (way, is_hollow(part, lap, min_area))
        }
        :maybe_lap(lap) if trip.reach > lap_drift => other_readings.push(lap)
        :lap(_) | :maybe_lap(_) | :stray => {}
      }
    }
  }

  gap = if laps is [only] { gap_after_crossing(trail, only, max_gap) } else { none }
  (WayAcross { size: 0, other_readings, gap }, false)
}

// Tests whether the lap's way in would be the boundary of a much larger field. A way out that
// crosses a field can make a part of it look like a lap.
fn is_outdone(lap: Loop, fields: [Loop]) -> Bool {
  fields.any(field => field.span.first < lap.span.first and field.dwarfs(lap))
}

// A walk that goes straight over its own way in hasn't finished its lap. If it never closes
// another loop, this returns the first gap in which it might have.
fn gap_after_crossing(trail: Trail, part: Span, max_gap: F64) -> Segment? {
  if not (trail.goes_straight(part.first) and trail.passes_by(part, min_width)) { return none }
  if goes_back_along_way(trail, part) { return none }

  // A way out that keeps to one line, gap and all, can't have gone around anything.
  if is_straight(trail.marks[part.last..], min_width) { return none }
  rest = trail.marks[part.last..].map(mark => mark.point)
  plane.sides(rest)[..rest.size - 1].first_where(step => is_gap(step.start, step.end, max_gap))
}

// Tests whether the walk has merged into its way in, and not crossed it.
fn goes_back_along_way(trail: Trail, part: Span) -> Bool {
  ahead = trail.ahead(part.last, 2 * arm) else return false
  way = plane.sides(trail.marks[..part.first + 1].map(mark => mark.point))[..part.first]
  plane.farthest_from(way, trail.marks[part.last..ahead.at + 1].map(mark => mark.point))
    <= min_width
}
