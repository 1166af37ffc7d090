// Chooses the loop of a walk that goes around the field, or says why none can be trusted.
import ./cleaning { Sample, is_gap }
import ./crossings { is_closed_by_crossing }
import ./dropouts { Steps }
import ./extents { corner_area }
import ./loops { Loop }
import ./measures { lap_drift, min_width, widest_path }
import ./necks
import ./plane { Point, Segment }
import ./plots
import ./routes { Route }
import ./strips
import ./trails { Trail }
import ./turns

// One lap of a field.
pub type Circuit { pub readonly ring: List<Point>, pub readonly max_gap: F64 }
  claim has_no_gap(@ring, @max_gap)

spec fn has_no_gap(ring: [Point], max_gap: F64) -> Bool {
  ring.size >= 3
    and not is_gap(ring[ring.size - 1], ring[0], max_gap)
    and every i in 1..ring.size { not is_gap(ring[i - 1], ring[i], max_gap) }
}

fn Circuit.of(ring: [Point], max_gap: F64) -> Circuit? {
  claim if result is some(circuit) {
    identical(circuit.max_gap, max_gap) and identical(circuit.ring, ring)
  }

  if ring.size < 3 or is_gap(ring[ring.size - 1], ring[0], max_gap) { return none }
  for i in 1..ring.size {
    if is_gap(ring[i - 1], ring[i], max_gap) { return none }
  }

  Circuit { ring, max_gap }
}

// The segments are the parts of the boundary that weren't recorded.
pub type Fault =
  | no_circuit
  | gap(Segment)
  | missing_side(Segment)
  | too_narrow
  | two_circuits
  | unfinished

// `ground` has a ring for each plot that the walk seems to have been meant for.
pub data NoCircuit { fault: Fault, ground: List<List<Point>> }

// The walk is known to have gone around the `known` plots, and the rest are picked from `found`.
fn refusal(fault: Fault, found: [Loop], known: [Loop]) -> NoCircuit {
  var ground = known.map(plot => plot.ring)
  if likeliest(found) is some(lap) { ground.push(lap.ring) }
  for lap in found {
    if not lap.is_open() and lap.extent().is_wider_than_path() { ground.push(lap.ring) }
  }

  NoCircuit { fault, ground }
}

// Returns the loop that looks most like an attempt at a field.
fn likeliest(found: [Loop]) -> Loop? {
  found.filter(lap => not is_path(lap, found)).max_by(lap => lap.likelihood())
}

// Tests whether a thin loop is only a path that was walked both ways, in a walk that was meant for
// wider ground. That's a plot, or else more than a corner that the path leads to and back from.
//
// Loops from two searches are compared as if both searches began at one place. `span` would be
// sounder, but would change which ground a few rejected walks keep.
fn is_path(thin: Loop, found: [Loop]) -> Bool {
  not thin.extent().is_wider_than_path() and found.any(other => {
    (extent, opening) = (other.extent(), other.opening else 0)
    is_led_to =
      thin.span_in_search.encloses(other.span_in_search) and extent.area > corner_area(opening)
    extent.is_wider_than_path() and (extent.is_nearly_closed(opening) or is_led_to)
  })
}

// A gap on the way around a narrow loop may hide a wide field, and then that's the fault.
fn narrow_or_gap(found: Loop, path: [Point], max_gap: F64) -> Fault {
  steps = plane.sides(path)[found.span.first..found.span.last]
  widest_gap(steps, max_gap) else :too_narrow
}

// The samples have to be in order of time. Distances are in meters, and areas in square meters.
pub fn find_circuit(samples: [Sample], max_gap: F64, min_area: F64) -> Circuit {
  claim if succeeds { identical(result.max_gap, max_gap) }

  // Nothing is added to the walked path, so what isn't on that has to be crossed in one step.
  claim if succeeds {
    loops.are_from(result.ring, cleaning.walked_path(samples, max_gap, loops.path_spacing))
  }

  route = Route.of(cleaning.walked_path(samples, max_gap, loops.path_spacing), max_gap, min_area)
  Route { path: whole_path, to_turn, way_in, way_out, all_loops, candidates, .. } = route
  steps = Steps.of(samples, max_gap)
  sound = candidates.first_where(found => fault_in(found, steps, max_gap, min_area) is none)
  chosen = sound else likeliest(all_loops) else fail refusal(:no_circuit, [], [])

  other_plots = plots.beside(whole_path, chosen.span, max_gap, min_area)
    .filter(plot => adds_ground(plot, chosen, max_gap))
  known = other_plots + plots.within(chosen, all_loops, min_area)

  var rivals = to_turn.laps.filter(other => adds_ground(other, chosen, max_gap))
  ground = all_loops + rivals
  if all_loops.first_where(other => is_rival(other, chosen, max_gap)) is some(rival) {
    rivals.push(rival)
  }

  // The way between two plots can give either a gap that isn't there, so this comes first.
  if other_plots.any(plot => gap_in(plot, max_gap) is none) {
    fail refusal(:two_circuits, ground, known + rivals)
  }

  if sound is none {
    fault = fault_in(chosen, steps, max_gap, min_area) else :no_circuit
    if fault is :too_narrow {
      fail refusal(narrow_or_gap(chosen, whole_path, max_gap), all_loops, known)
    }

    fail refusal(fault, all_loops, known)
  }

  // A second plot that doubles back is in `all_loops` with a gap that isn't there, so the rival
  // that's most complete gives the reason.
  if rivals.min_by(other => other.longest_side().length()) is some(rival) {
    fail refusal(gap_in(rival, max_gap) else :two_circuits, ground, known + [rival])
  }

  detours = route.loops_between_ways()
  if detours.any(other => adds_ground(other, chosen, max_gap)) {
    fail refusal(:two_circuits, all_loops + detours, known)
  }

  for way in [way_in, way_out] {
    for rival in way.other_readings {
      if adds_ground(rival, chosen, max_gap) or cuts_short(chosen, rival, max_gap, min_area) {
        fail refusal(gap_in(rival, max_gap) else :two_circuits, all_loops, known)
      }
    }

    if way.gap is some(side) { fail refusal(:gap(side), all_loops, known) }
  }

  if other_plots.filter_map(plot => gap_in(plot, max_gap)).first() is some(gap) {
    fail refusal(gap, all_loops, known)
  }

  // If it was a lap after all, then the chosen loop is only what a way cut off it.
  if to_turn.doubtful_laps.first_where(
    lap => lap.dwarfs(chosen) and adds_ground(lap, chosen, max_gap)
  ) is some(lap) {
    fail refusal(gap_in(lap, max_gap) else :two_circuits, all_loops + [lap], known)
  }

  if turns.unfinished_field(whole_path, chosen, max_gap, min_area) is some(field) {
    fail refusal(:gap(field.longest_side()), [field], known)
  }

  if strips.may_run_on(chosen, whole_path) {
    // What runs on may be a wide field that was never finished, whose corner the way in cut off.
    if plots.unfinished(whole_path, max_gap, min_area) is some(field) and field.dwarfs(chosen) {
      fail refusal(:gap(field.longest_side()), [field], known)
    }

    fail refusal(narrow_or_gap(chosen, whole_path, max_gap), all_loops, known)
  }

  // A wide field's narrow arm may go on beyond the opening, just as a strip may.
  opening = chosen.longest_side()
  if opening.length() > widest_path and dropouts.is_end_of(opening, chosen.ring) {
    fail refusal(:missing_side(opening), all_loops, known)
  }

  trail = Trail.of(whole_path)
  if is_closed_by_crossing(chosen, trail) {
    is_closed_again = candidates.any(later => {
      is_later_lap(later, chosen)
        and fault_in(later, steps, max_gap, min_area) is none
        and not is_closed_by_crossing(later, trail)
    })

    if not is_closed_again { fail refusal(:unfinished, [chosen], known) }
  }

  if chosen.is_open() and turns.short_of_turn(trail, chosen.span, max_gap) is some(side) {
    fail refusal(:gap(side), [chosen], known)
  }

  Circuit.of(chosen.ring, max_gap) else panic("a loop with no fault has no gap")
}

fn fault_in(found: Loop, steps: Steps, max_gap: F64, min_area: F64) -> Fault? {
  if gap_in(found, max_gap) is some(fault) { return fault }
  extent = found.extent()
  if extent.width() < min_width { return :too_narrow }

  opening = found.longest_side()
  if found.is_open() and opening.length() > extent.widest_opening() {
    return :missing_side(opening)
  }

  if steps.missed_end(found.ring) is some(side) { return :missing_side(side) }

  if necks.is_pinched(found.ring, min_area) { :two_circuits } else { none }
}

fn gap_in(found: Loop, max_gap: F64) -> Fault? { widest_gap(plane.sides(found.ring), max_gap) }

fn widest_gap(steps: [Segment], max_gap: F64) -> Fault? {
  gaps = steps.filter(step => is_gap(step.start, step.end, max_gap))
  :gap(try gaps.max_by(gap => gap.length()))
}

fn is_later_lap(other: Loop, chosen: Loop) -> Bool {
  other.span.last > chosen.span.last and other.surrounds(chosen) and not chosen.dwarfs(other)
}

// Tests whether another loop takes in so much more ground that it might be the real boundary. A
// second lap doesn't, and nor does a shortcut across the field or a path that's walked both ways.
fn is_rival(other: Loop, chosen: Loop, max_gap: F64) -> Bool {
  // The walk went on to close its loop across a gap, so the chosen line is just a way around that.
  if chosen.is_open() and not other.is_open() and gap_in(other, max_gap) is not none { return true }
  adds_ground(other, chosen, max_gap)
}

fn adds_ground(other: Loop, chosen: Loop, max_gap: F64) -> Bool {
  extent = other.extent()
  if extent.is_sliver_beside(chosen.extent()) { return false }

  // A lap that has drifted sticks out along about half of its length.
  var explained = extent.perimeter / 2 * (widest_path / 2)

  // Any winding path encloses something, if its ends are joined by a long enough line.
  if other.opening is some(opening) and opening > max_gap { explained += 2 * opening * opening }

  // The distances come first, since they rule out a second lap much sooner than the areas do.
  sides = plane.sides(chosen.ring)
  other.ring.any(point => sides.all(side => side.distance_to(point) > lap_drift))
    and extent.area - plane.shared_area(other.ring, chosen.ring) > explained
}

// Tests whether the chosen loop takes a shortcut past a corner of another reading of the same lap.
// They share their other sides, so drift explains none of the difference, however small it is.
fn cuts_short(chosen: Loop, other: Loop, max_gap: F64, min_area: F64) -> Bool {
  sides = plane.sides(chosen.ring)
  routes.trimmed_loops(other.ring, max_gap, min_area).any(lap => {
    lap.closes_within(widest_path)
      and lap.extent().perimeter > chosen.extent().perimeter
      and lap.ring.any(point => plane.is_beyond(point, sides, lap_drift))
  })
}
