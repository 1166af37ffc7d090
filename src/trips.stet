// Follows a walk on from a loop that it has closed, to see whether that was only a part of a lap.
//
// If a way in crosses the field, the walk closes the part on one side of it first. It then makes a
// trip around the rest, and comes back. But a second lap, a second plot or a way out can come back
// too, so each trip has to be read.
import ./cleaning { is_gap }
import ./extents { corner_area }
import ./loops { Loop }
import ./measures { arm, lap_drift, min_width, touching, widest_path }
import ./plane { Segment, distance }
import ./trails { Mark, Span, Trail, is_straight }

// In meters. A way in that's nearer than this to the boundary is on it.
pub const thinnest_strip = 4.0

// The walk leaves a part, gets `reach` meters from it, and comes back. The lap runs from where it
// came back to. A blind trip is a gap that begins soon after the part has closed.
pub data Trip { lap: Span, reach: F64, is_blind: Bool = false }

pub fn trips_from(trail: Trail, part: Span, max_gap: F64) -> List<Trip> {
  end = trail.marks[part.last]
  halfway = end.walked + (end.walked - trail.marks[part.first].walked) / 2 + min_width

  // A road that runs beside the field seems to come and go by as much as the drift.
  least_approach = if trail.goes_straight(part.first) { touching } else { widest_path }
  var found = List<Trip>(), best: Trip? = none, best_away = 0.0, reach = 0.0, nearest = end
  for mark in trail.marks[part.last + 1..] {
    nearest = trail.nearest(part, mark.point, guess: nearest.at)
    away = distance(nearest.point, mark.point)
    lap = Span { first: nearest.at, last: mark.at }
    if away > best_away + widest_path and best.take() is some(trip) {
      found.push(trip)
      reach = 0
    }

    reach = max(reach, away)
    previous = trail.marks[mark.at - 1]
    is_blind =
      is_gap(previous.point, mark.point, max_gap) and previous.walked <= end.walked + 2 * arm
    if is_blind and away <= widest_path { found.push(Trip { lap, reach, is_blind }) }

    // Beside a thin strip, a lap that stops short never gets any nearer to the way in.
    if reach > thinnest_strip and (best is none or away < best_away) {
      has_come_back = away <= touching or reach > away + least_approach
      if has_come_back or (away <= max_gap and runs_between_turns(trail, part, lap)) {
        (best, best_away) = (Trip { lap, reach }, away)
      }
    }

    if away <= touching and best.take() is some(trip) {
      found.push(trip)
      reach = 0
    }

    // Any trip after this would be on a later lap.
    if mark.walked > halfway and distance(mark.point, end.point) <= min_width { break }
  }

  if best is some(trip) { found.push(trip) }
  found
}

// Tests whether the walk comes into the part in a straight line, and keeps to that as far as `at`.
fn is_straight_way(trail: Trail, part: Span, at: Size) -> Bool {
  trail.goes_straight(part.first) and is_straight(trail.marks[part.first..at + 1], min_width)
}

// Tests whether a lap runs from the end of a straight way in, to where the walk stops or turns.
fn runs_between_turns(trail: Trail, part: Span, lap: Span) -> Bool {
  not trail.goes_straight(lap.last)
    and not trail.goes_straight(lap.first)
    and is_straight_way(trail, part, lap.first)
}

// A trip finishes the real lap, finishes what may be a lap, or has nothing to do with a way in.
pub type Reading = lap(Loop) | maybe_lap(Loop) | stray

// `later` has the possible fields that the walk goes around after the part.
pub fn read_trip(
  trail: Trail,
  part: Span,
  trip: Trip,
  later: [Loop],
  max_gap: F64,
  min_area: F64,
) -> Reading {
  is_direct = is_straight_way(trail, part, trip.lap.first)
  if trip.is_blind { return read_blind_trip(trail, trip.lap, is_direct, later) }

  // A second lap drifts this far from the first.
  if trip.reach <= widest_path and not is_direct { return :stray }

  lap = without_notch(trail, trip.lap, part.last, max_gap)
  sides = plane.sides(lap.ring)
  proposal = Proposal {
    trail,
    part: Loop.along(trail, part.first, part.last),
    lap,
    sides,
    is_direct,
  }

  // The track is checked in the order that it was walked, and the first doubt gives the reading.
  proposal.check_way_in(min_area)
    else proposal.check_trip()
    else proposal.check_way_out()
    else proposal.check_later_loops(later)
    else proposal.check_opening(max_gap)
    else :lap(proposal.lap)
}

// Nothing shows how much ground a gap went around, and it may be just the start of a second lap. So
// it only finishes a lap if it skips along a straight way in.
fn read_blind_trip(trail: Trail, lap: Span, is_direct: Bool, later: [Loop]) -> Reading {
  skips_way = is_direct and (later.is_empty() or not trail.goes_straight(lap.first))
  if skips_way { :lap(Loop.along(trail, lap.first, lap.last)) } else { :stray }
}

// If a lap stops short, its ways in and out may meet inside the field, and make a sharp notch. This
// moves its ends back toward `middle`, for as long as that adds more ground than a corner would.
fn without_notch(trail: Trail, lap: Span, middle: Size, max_gap: F64) -> Loop {
  var best = lap, best_worth = -F64.infinity()
  for first in lap.first..=middle {
    var last = middle
    while last <= lap.last {
      opening = distance(trail.marks[first].point, trail.marks[last].point)
      worth = trail.extent(first, last).area - corner_area(opening)
      if opening <= 2 * max_gap and worth > best_worth {
        (best, best_worth) = (Span { first, last }, worth)
      }

      last = trail.skip(last, opening - 2 * max_gap)
    }
  }

  (notched, filled) =
    (Loop.along(trail, lap.first, lap.last), Loop.along(trail, best.first, best.last))
  if notched.is_open() or filled.closes_within(max_gap) { filled } else { notched }
}

// The lap that a trip would finish, with its sides. `is_direct` says that the walk comes into the
// part in a straight line, as far as the lap's start. Each check returns none if it has no doubt.
data Proposal { trail: read Trail, part: Loop, lap: Loop, sides: List<Segment>, is_direct: Bool }

fn Proposal.way_in(self) -> [Mark] { @trail.marks[..@lap.span.first] }

// The lap gives up the start of the part, and takes the trip. One of those two routes is a way.
fn Proposal.given_up(self) -> [Mark] { @trail.marks[@part.span.first..@lap.span.first + 1] }
fn Proposal.taken(self) -> [Mark] { @trail.marks[@part.span.last..@lap.span.last + 1] }

// Tests whether the walk runs straight into the part, as a way across the field does.
fn Proposal.cuts_in(self) -> Bool { @trail.goes_straight(@part.span.first) }

// The way in has to cross the lap, or else span a hollow in it, which closes a loop too.
fn Proposal.check_way_in(self, min_area: F64) -> Reading? {
  if @way_in().any(mark => plane.is_deep(mark.point, @sides, touching)) { return none }
  if not is_hollow(@part, @lap, min_area) { return :stray }

  // If the way bends, the hollow may be a plot of its own.
  if @is_direct { none } else { :maybe_lap(@lap) }
}

// Tests whether a part that could pass for a field lies outside a larger lap, between its arms.
pub fn is_hollow(part: Loop, lap: Loop, min_area: F64) -> Bool {
  min_area <= part.extent().area < lap.extent().area
    and not lap.surrounds(part)
    and plane.is_among(plane.mean(part.ring), lap.ring)
}

// A trip that cuts across the part is a way out, if the route that it replaces is more like a
// boundary. That is if it's the longer, or if it goes around ground that's well outside the lap.
fn Proposal.check_trip(self) -> Reading? {
  goes_around = not is_straight(@given_up(), min_width)
    and @given_up().any(mark => plane.is_beyond(mark.point, @sides, 2 * arm))
  if length(@given_up()) < length(@taken()) and not goes_around { return none }

  part_sides = plane.sides(@part.ring)
  cuts_across = @taken().any(mark => plane.is_deep(mark.point, part_sides, thinnest_strip))
  if cuts_across { :stray } else { none }
}

fn length(marks: [Mark]) -> F64 { marks[marks.size - 1].walked - marks[0].walked }

// A way out that spans a hollow in the field also comes back to it, but doesn't stop there. So a
// walk that goes straight on needs a real way in, which cuts in and turns where the lap begins.
fn Proposal.check_way_out(self) -> Reading? {
  if not @trail.passes_by(@lap.span, if @is_direct { lap_drift } else { min_width }) { return none }
  (cuts_in, turns) = (@cuts_in(), not @trail.goes_straight(@lap.span.first))
  if cuts_in and turns { return none }

  is_detour = is_straight(@given_up(), min_width) and not is_straight(@taken(), min_width)
  if cuts_in or turns or is_detour { :maybe_lap(@lap) } else { :stray }
}

// If the walk closes more loops, the part may be a first lap that left ground out, or one of two
// plots with a lane between them. A direct way in is neither.
fn Proposal.check_later_loops(self, later: [Loop]) -> Reading? {
  last = try later.last()
  if @is_direct { return none }
  if follows(@way_in(), @sides) { return :maybe_lap(@lap) }
  if @cuts_in() { return none }
  if @ends_as_second_lap(last) or not @lap.closes_within(widest_path) {
    :maybe_lap(@lap)
  } else {
    none
  }
}

// In meters. A way in that follows the boundary for longer than this may be a first lap.
const longest_approach = 20.0

// Tests whether the way keeps to a ring for a while, before it heads into it.
fn follows(way: [Mark], sides: [Segment]) -> Bool {
  var followed = 0.0
  for at in 1..way.size {
    if plane.is_deep(way[at].point, sides, min_width) { break }
    if plane.farthest_from(sides, [way[at - 1].point, way[at].point]) <= min_width {
      followed += way[at].walked - way[at - 1].walked
    }

    if followed > longest_approach { return true }
  }

  false
}

// Tests whether the last loop is all of the lap, and the walk never gets back to the lap's start.
fn Proposal.ends_as_second_lap(self, last: Loop) -> Bool {
  part_area = @trail.extent(@part.span.first, @part.span.last).area
  last.extent().area > @lap.extent().area - part_area / 2
    and @trail.marks[last.span.last..].all(mark => distance(mark.point, @lap.ring[0]) > lap_drift)
}

// A way in is only taken off for a lap that may be closed.
fn Proposal.check_opening(self, max_gap: F64) -> Reading? {
  if @lap.closes_within(max_gap) { none } else { :maybe_lap(@lap) }
}
