// Picks the lap from a route's loops, and finds the other ground that the walk goes around.
import ./dropouts { Steps }
import ./extents { corner_area }
import ./loops { Loop }
import ./measures { lap_drift, min_width, widest_path }
import ./necks
import ./plane { Segment }
import ./plots
import ./routes { Route }

// The segments are the parts of the boundary that weren't recorded.
pub type Fault =
  | no_circuit
  | gap(Segment)
  | missing_side(Segment)
  | too_narrow
  | two_circuits
  | unfinished

// The lap is the first candidate that's sound. Failing that it's the likeliest loop, which is only
// chosen to explain the walk. The other loops here may have ground that the lap leaves out.
pub data Choice {
  route: Route,
  steps: Steps,
  lap: Loop,
  is_sound: Bool,
  other_plots: List<Loop>,     // walked before the lap begins, or after it ends
  rivals_by_turn: List<Loop>,  // found with the way to a turn
  first_rival: Loop?,          // found with the lap
}

// Returns none if the walk goes around nothing.
pub fn Choice.of(take route: Route, take steps: Steps) -> Choice? {
  max_gap = route.max_gap
  sound = copy route.candidates.first_where(found => fault_in(found, route, steps) is none)
  lap = try (sound else likeliest(route.all_loops))
  other_plots = plots.beside(route.path, lap.span, max_gap, route.min_area)
    .filter(plot => adds_ground(plot, lap, max_gap))
  rivals_by_turn = route.to_turn.laps.filter(other => adds_ground(other, lap, max_gap))
  first_rival = copy route.all_loops.first_where(other => is_rival(other, lap, max_gap))
  Choice {
    lap,
    is_sound: sound is not none,
    other_plots,
    rivals_by_turn,
    first_rival,
    route,
    steps,
  }
}

// Returns the loops that might be the real boundary.
pub fn Choice.rivals(self) -> List<Loop> {
  if @first_rival is some(rival) { @rivals_by_turn + [rival] } else { copy @rivals_by_turn }
}

// Returns what's wrong with a loop in itself. It's sound if nothing is. A gap comes first, since
// the loop's shape can't be trusted without the part that's missing.
pub fn fault_in(found: Loop, route: Route, steps: Steps) -> Fault? {
  (extent, opening) = (found.extent(), found.longest_side())
  if found.has_gap(route.max_gap) { return :gap(opening) }
  if extent.width() < min_width { return :too_narrow }
  if found.is_open() and opening.length() > extent.widest_opening() {
    return :missing_side(opening)
  }

  if steps.missed_end(found.ring) is some(side) { return :missing_side(side) }
  if necks.is_pinched(found.ring, route.min_area) { :two_circuits } else { none }
}

// Returns the loop that looks most like an attempt at a field.
pub fn likeliest(found: [Loop]) -> Loop? {
  found.filter(lap => not is_path(lap, found)).max_by(lap => lap.likelihood())
}

// Tests whether a thin loop is only a path that was walked both ways, in a walk that was meant for
// wider ground. That's a plot, or else more than a corner that the path leads to and back from.
//
// Loops from two searches are compared as if both searches began at one place. `span` would be
// sounder, but would change which ground a few rejected walks keep.
fn is_path(thin: Loop, found: [Loop]) -> Bool {
  not thin.extent().is_wider_than_path() and found.any(other => {
    (extent, opening) = (other.extent(), other.opening else 0)
    is_led_to =
      thin.span_in_search.encloses(other.span_in_search) and extent.area > corner_area(opening)
    extent.is_wider_than_path() and (extent.is_nearly_closed(opening) or is_led_to)
  })
}

// Tests whether another loop takes in so much more ground that it might be the real boundary. A
// second lap doesn't, and nor does a shortcut across the field or a path that's walked both ways.
fn is_rival(other: Loop, chosen: Loop, max_gap: F64) -> Bool {
  // The walk went on to close its loop across a gap, so the chosen line is just a way around that.
  if chosen.is_open() and not other.is_open() and other.has_gap(max_gap) { return true }
  adds_ground(other, chosen, max_gap)
}

// Tests whether the other loop has more ground outside the chosen one than drift would explain.
pub fn adds_ground(other: Loop, chosen: Loop, max_gap: F64) -> Bool {
  extent = other.extent()
  if extent.is_sliver_beside(chosen.extent()) { return false }

  // A lap that has drifted sticks out along about half of its length.
  var explained = extent.perimeter / 2 * (widest_path / 2)

  // Any winding path encloses something, if its ends are joined by a long enough line.
  if other.opening is some(opening) and opening > max_gap { explained += 2 * opening * opening }

  // The distances come first, since they rule out a second lap much sooner than the areas do.
  sides = plane.sides(chosen.ring)
  other.ring.any(point => sides.all(side => side.distance_to(point) > lap_drift))
    and extent.area - plane.shared_area(other.ring, chosen.ring) > explained
}
