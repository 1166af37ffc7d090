// Finds a way in that crosses the field. Read backward, a way out is a way in.
//
// A lap runs into such a way before it's finished, so the first loop that the path closes is only a
// part of the field. What gives that away is that the walk then goes around more ground and comes
// back to the part, so that it has made a lap with the way in inside it.
import ./cleaning { is_gap }
import ./extents { corner_area }
import ./loops { Loop }
import ./measures { arm, lap_drift, min_width, touching, widest_path }
import ./plane { Point, Segment, distance }
import ./trails { Mark, Span, Trail, is_straight }

// `size` counts the points that are no part of the boundary. It's 0 if the way doesn't cross the
// field, since that does no harm. Each of the `other_readings` is a wider lap that the rest might
// be read as, and `gap` may hide the end of one.
pub data WayAcross { size: Size, other_readings: List<Loop> = [], gap: Segment? = none }

pub fn way_in(path: [Point], max_gap: F64, min_area: F64) -> WayAcross {
  var way = WayAcross { size: 0 }
  loop {
    (next, spans_hollow) = first_crossing(path[way.size..], max_gap, min_area)
    way.other_readings.extend(next.other_readings)
    way.size += next.size
    way.gap = next.gap

    // A way out across the same hollow would make its sides look like more of the way in.
    if next.size == 0 or spans_hollow { return way }
  }
}

pub fn way_out(path: [Point], max_gap: F64, min_area: F64) -> WayAcross {
  way_in(path.reversed(), max_gap, min_area)
}

// In square meters. A way in can cut off a corner that's too small to be a field.
const least_corner = 25.0

// In meters. A way in that's nearer than this to the boundary is on it.
const thinnest_strip = 4.0

// Returns the way as far as its first crossing, and whether that spans a hollow in the boundary.
fn first_crossing(path: [Point], max_gap: F64, min_area: F64) -> (WayAcross, Bool) {
  trail = Trail.of(path)

  // This closes a little early, so that reading backward misses no loop that reading forward finds.
  search = loops.Search { closing: thinnest_strip, max_opening: max_gap }
  parts = loops.find_loops(path, min(least_corner, min_area), search)
  fields = parts.filter(part => part.extent().could_be_field(min_area))
  laps = fields.filter(field => not field.is_open()).map(field => field.span)

  var other_readings = List<Loop>()
  for part in parts {
    // A way in is over by the end of the first lap, and a loop that closes is preferred.
    if laps.first() is some(lap) and (lap.last < part.span.last or part.is_open()) { continue }
    later = fields.filter(field => field.span.last > part.span.last)
    for trip in trips(trail, part.span, max_gap) {
      match read_trip(trail, part.span, trip, later, max_gap, min_area) {
        :lap(lap) if is_outdone(lap, fields) => {}
        :lap(lap) if lap.extent().area >= min_area => {
          way = WayAcross { size: lap.span.first, other_readings }
          return (way, is_hollow(part, lap, min_area))
        }
        :maybe_lap(lap) if trip.reach > lap_drift => other_readings.push(lap)
        :lap(_) | :maybe_lap(_) | :stray => {}
      }
    }
  }

  gap = if laps is [only] { gap_after_crossing(trail, only, max_gap) } else { none }
  (WayAcross { size: 0, other_readings, gap }, false)
}

// Tests whether the lap's way in would be the boundary of a much larger field. A way out that
// crosses a field can make a part of it look like a lap.
fn is_outdone(lap: Loop, fields: [Loop]) -> Bool {
  fields.any(field => field.span.first < lap.span.first and field.dwarfs(lap))
}

// The walk leaves a part, gets `reach` meters from it, and comes back. The lap runs from where it
// came back to. A blind trip is a gap that begins soon after the part has closed.
data Trip { lap: Span, reach: F64, is_blind: Bool = false }

fn trips(trail: Trail, part: Span, max_gap: F64) -> List<Trip> {
  end = trail.marks[part.last]
  halfway = end.walked + (end.walked - trail.marks[part.first].walked) / 2 + min_width

  // A road that runs beside the field seems to come and go by as much as the drift.
  least_approach = if trail.goes_straight(part.first) { touching } else { widest_path }
  var found = List<Trip>(), best: Trip? = none, best_away = 0.0, reach = 0.0, nearest = end
  for mark in trail.marks[part.last + 1..] {
    nearest = trail.nearest(part, mark.point, guess: nearest.at)
    away = distance(nearest.point, mark.point)
    lap = Span { first: nearest.at, last: mark.at }
    if away > best_away + widest_path and best.take() is some(trip) {
      found.push(trip)
      reach = 0
    }

    reach = max(reach, away)
    previous = trail.marks[mark.at - 1]
    is_blind =
      is_gap(previous.point, mark.point, max_gap) and previous.walked <= end.walked + 2 * arm
    if is_blind and away <= widest_path { found.push(Trip { lap, reach, is_blind }) }

    // Beside a thin strip, a lap that stops short never gets any nearer to the way in.
    if reach > thinnest_strip and (best is none or away < best_away) {
      has_come_back = away <= touching or reach > away + least_approach
      if has_come_back or (away <= max_gap and runs_between_turns(trail, part, lap)) {
        (best, best_away) = (Trip { lap, reach }, away)
      }
    }

    if away <= touching and best.take() is some(trip) {
      found.push(trip)
      reach = 0
    }

    // Any trip after this would be on a later lap.
    if mark.walked > halfway and distance(mark.point, end.point) <= min_width { break }
  }

  if best is some(trip) { found.push(trip) }
  found
}

// A trip finishes the real lap, finishes what may be a lap, or has nothing to do with a way in.
type Reading = lap(Loop) | maybe_lap(Loop) | stray

// In meters. A way in that follows the boundary for longer than this may be a first lap.
const longest_approach = 20.0

// `later` has the possible fields that the walk goes around after the part.
fn read_trip(
  trail: Trail,
  part: Span,
  trip: Trip,
  later: [Loop],
  max_gap: F64,
  min_area: F64,
) -> Reading {
  cuts_in = trail.goes_straight(part.first)
  is_direct = is_straight_way(trail, part, trip.lap.first)

  // Nothing shows how much ground a gap went around. It may also be just the start of a second lap.
  if trip.is_blind {
    skips_way = is_direct and (later.is_empty() or not trail.goes_straight(trip.lap.first))
    return if skips_way { :lap(Loop.along(trail, trip.lap.first, trip.lap.last)) } else { :stray }
  }

  // A second lap drifts this far from the first.
  if trip.reach <= widest_path and not is_direct { return :stray }

  lap = without_notch(trail, trip.lap, part.last, max_gap)
  way = trail.marks[..lap.span.first]
  sides = plane.sides(lap.ring)
  if not way.any(mark => plane.is_deep(mark.point, sides, touching)) {
    // A way that spans a hollow closes a loop too. If it bends, that may be a plot of its own.
    if not is_hollow(Loop.along(trail, part.first, part.last), lap, min_area) { return :stray }
    if not is_direct { return :maybe_lap(lap) }
  }

  // The lap gives up the start of the part for the trip. One of those two routes is a way.
  given_up = trail.marks[part.first..lap.span.first + 1]
  taken = trail.marks[part.last..lap.span.last + 1]
  if is_way_out(taken, Loop.along(trail, part.first, part.last), given_up, sides) { return :stray }

  // A way out that spans a hollow in the field also comes back to it, but doesn't stop there. A
  // real way in runs straight into the field, and turns where the lap begins.
  if passes_by(trail, lap.span, if is_direct { lap_drift } else { min_width }) {
    turns = not trail.goes_straight(lap.span.first)
    if not (cuts_in and turns) {
      is_detour = is_straight(given_up, min_width) and not is_straight(taken, min_width)
      return if cuts_in or turns or is_detour { :maybe_lap(lap) } else { :stray }
    }
  }

  // The part may be a first lap that left ground out, or one of two plots with a lane between them.
  if later.last() is some(last) and not is_direct {
    if follows(way, sides) { return :maybe_lap(lap) }
    if not cuts_in
        and (ends_as_second_lap(trail, part, lap, last) or not lap.closes_within(widest_path)) {
      return :maybe_lap(lap)
    }
  }

  if lap.closes_within(max_gap) { :lap(lap) } else { :maybe_lap(lap) }
}

// Tests whether a route cuts across the part, where the other is more like a boundary. It is if
// it's the longer, or if it goes around ground that's well outside the lap with these sides.
fn is_way_out(route: [Mark], part: Loop, other: [Mark], sides: [Segment]) -> Bool {
  goes_around = not is_straight(other, min_width)
    and other.any(mark => plane.is_beyond(mark.point, sides, 2 * arm))
  if length(other) < length(route) and not goes_around { return false }

  part_sides = plane.sides(part.ring)
  route.any(mark => plane.is_deep(mark.point, part_sides, thinnest_strip))
}

fn length(marks: [Mark]) -> F64 { marks[marks.size - 1].walked - marks[0].walked }

// Tests whether a part that could pass for a field lies outside a larger lap, between its arms.
fn is_hollow(part: Loop, lap: Loop, min_area: F64) -> Bool {
  min_area <= part.extent().area < lap.extent().area
    and not lap.surrounds(part)
    and plane.is_among(plane.mean(part.ring), lap.ring)
}

// Tests whether the last loop is all of the lap, and the walk never gets back to the lap's start.
fn ends_as_second_lap(trail: Trail, part: Span, lap: Loop, last: Loop) -> Bool {
  last.extent().area > lap.extent().area - trail.extent(part.first, part.last).area / 2
    and trail.marks[last.span.last..].all(mark => distance(mark.point, lap.ring[0]) > lap_drift)
}

// If a lap stops short, its ways in and out may meet inside the field, and make a sharp notch. This
// moves its ends back toward `middle`, for as long as that adds more ground than a corner would.
fn without_notch(trail: Trail, lap: Span, middle: Size, max_gap: F64) -> Loop {
  var best = lap, best_worth = -F64.infinity()
  for first in lap.first..=middle {
    var last = middle
    while last <= lap.last {
      opening = distance(trail.marks[first].point, trail.marks[last].point)
      worth = trail.extent(first, last).area - corner_area(opening)
      if opening <= 2 * max_gap and worth > best_worth {
        (best, best_worth) = (Span { first, last }, worth)
      }

      last = trail.skip(last, opening - 2 * max_gap)
    }
  }

  (notched, filled) =
    (Loop.along(trail, lap.first, lap.last), Loop.along(trail, best.first, best.last))
  if notched.is_open() or filled.closes_within(max_gap) { filled } else { notched }
}

// Tests whether the way keeps to a ring for a while, before it heads into it.
fn follows(way: [Mark], sides: [Segment]) -> Bool {
  var followed = 0.0
  for at in 1..way.size {
    if plane.is_deep(way[at].point, sides, min_width) { break }
    if plane.farthest_from(sides, [way[at - 1].point, way[at].point]) <= min_width {
      followed += way[at].walked - way[at - 1].walked
    }

    if followed > longest_approach { return true }
  }

  false
}

// A walk that goes straight over its own way in hasn't finished its lap. If it never closes
// another loop, this returns the first gap in which it might have.
fn gap_after_crossing(trail: Trail, part: Span, max_gap: F64) -> Segment? {
  if not (trail.goes_straight(part.first) and passes_by(trail, part, min_width)) { return none }
  if goes_back_along_way(trail, part) { return none }

  // A way out that keeps to one line, gap and all, can't have gone around anything.
  if is_straight(trail.marks[part.last..], min_width) { return none }
  rest = trail.marks[part.last..].map(mark => mark.point)
  plane.sides(rest)[..rest.size - 1].first_where(step => is_gap(step.start, step.end, max_gap))
}

// Tests whether the walk has merged into its way in, and not crossed it.
fn goes_back_along_way(trail: Trail, part: Span) -> Bool {
  ahead = trail.ahead(part.last, 2 * arm) else return false
  way = plane.sides(trail.marks[..part.first + 1].map(mark => mark.point))[..part.first]
  plane.farthest_from(way, trail.marks[part.last..ahead.at + 1].map(mark => mark.point))
    <= min_width
}

// Tests whether the walk comes into the part in a straight line, and keeps to that as far as `at`.
fn is_straight_way(trail: Trail, part: Span, at: Size) -> Bool {
  trail.goes_straight(part.first) and is_straight(trail.marks[part.first..at + 1], min_width)
}

// Tests whether a lap runs from the end of a straight way in, to where the walk stops or turns.
fn runs_between_turns(trail: Trail, part: Span, lap: Span) -> Bool {
  not trail.goes_straight(lap.last)
    and not trail.goes_straight(lap.first)
    and is_straight_way(trail, part, lap.first)
}

// Tests whether the walk goes straight on from the end of the span, and this far away from it.
fn passes_by(trail: Trail, span: Span, meters: F64) -> Bool {
  ahead = trail.ahead(span.last, 2 * arm) else trail.marks[trail.marks.size - 1]
  trail.goes_straight(span.last)
    and is_straight(trail.marks[span.last..ahead.at + 1], touching)
    and distance(trail.nearest(span, ahead.point, guess: span.last).point, ahead.point) > meters
}
