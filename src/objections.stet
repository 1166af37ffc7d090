// Looks for a reason to send a walk back, and says what ground then has to be walked again.
import ./choices { Choice, Fault, adds_ground, fault_in, likeliest }
import ./cleaning { is_gap }
import ./crossings { is_closed_by_crossing }
import ./dropouts
import ./loops { Loop }
import ./measures { lap_drift, widest_path }
import ./plane { Point }
import ./plots
import ./routes
import ./strips
import ./trails { Trail }
import ./turns

pub data Objection { fault: Fault, attempts: Attempts }

// A walk is only reported for its first objection, so this order decides the reason.
pub fn first_to(choice: Choice) -> Objection? {
  // The way between two plots can give either of them a gap that isn't there. So a whole second
  // plot comes before any gap, even the lap's own.
  whole_second_plot(choice)
    // All of the rest take the lap to be sound, and ask whether it's all that the walk was for.
    else unsound_lap(choice)
    // The walk goes around other ground too. Loops that it surely made come before those that only
    // its ways make, and a second plot's gap comes last, since a way may have caused it.
    else rival_lap(choice)
    else ground_between_ways(choice)
    else other_reading_of_a_way(choice)
    else second_plot_with_gap(choice)
    // The lap may be a piece that a spur or a way cut off a larger field. Such a piece may well be
    // narrow, so these come before the lap's shape is blamed.
    else larger_lap_taken_for_spur(choice)
    else field_cut_by_spur(choice)
    // The field may go on beyond a narrow end of the lap.
    else strip_that_runs_on(choice)
    else opening_across_arm(choice)
    // Only the way that the lap closes is in doubt. A whole lap can leave the same track, so these
    // are given when there's nothing surer to say.
    else closed_by_crossing(choice)
    else short_of_turn(choice)
}

// The loops that may be attempts at what a rejected walk was meant for.
pub type Attempts =
  // The loops of the judged part.
  | all_loops
  // Those, and some that came off with the ways.
  | all_loops_and(List<Loop>)
  // Those, and the rivals by a turn. The rivals that are named here are kept, however open.
  | rivals(List<Loop>)
  // One loop explains the walk, and the others are just pieces of it.
  | only(Loop)

// Returns a ring for each plot that has to be walked again. Some may come more than once.
pub fn Objection.ground(self, choice: Choice) -> List<List<Point>> {
  all_loops = choice.route.all_loops

  // Whatever the objection, the walk went around its lap and the plots beside that.
  var kept = choice.other_plots + plots.within(choice.lap, all_loops, choice.route.min_area)
  if @attempts is :rivals(rivals) { kept.extend(rivals) }

  // An attempt may be just a bend in the road, unless it's the likeliest, or it's wide and closed.
  attempts: List<Loop> = match @attempts {
    :all_loops => all_loops
    :all_loops_and(others) => all_loops + others
    :rivals(_) => all_loops + choice.rivals_by_turn
    :only(field) => [field]
  }

  if likeliest(attempts) is some(lap) { kept.push(lap) }
  kept.append(attempts.filter(lap => not lap.is_open() and lap.extent().is_wider_than_path()))
  kept.map(plot => plot.ring)
}

fn whole_second_plot(choice: Choice) -> Objection? {
  if choice.other_plots.all(plot => plot.has_gap(choice.route.max_gap)) { return none }
  Objection { fault: :two_circuits, attempts: :rivals(choice.rivals()) }
}

fn unsound_lap(choice: Choice) -> Objection? {
  if choice.is_sound { return none }
  fault = fault_in(choice.lap, choice.route, choice.steps) else :no_circuit
  Objection {
    fault: if fault is :too_narrow { narrow_or_gap(choice) } else { fault },
    attempts: :all_loops,
  }
}

// A gap on the way around a narrow lap may hide a wide field, and then that's the fault.
fn narrow_or_gap(choice: Choice) -> Fault {
  steps = plane.sides(choice.route.path)[choice.lap.span.first..choice.lap.span.last]
  gaps = steps.filter(step => is_gap(step.start, step.end, choice.route.max_gap))
  if gaps.max_by(gap => gap.length()) is some(widest) { :gap(widest) } else { :too_narrow }
}

// A second plot that doubles back is in `all_loops` with a gap that isn't there, so the rival
// that's most complete gives the reason.
fn rival_lap(choice: Choice) -> Objection? {
  rivals = choice.rivals()
  rival = try rivals.min_by(other => other.longest_side().length())
  Objection { fault: fault_for_other(rival, choice.route.max_gap), attempts: :rivals([rival]) }
}

// Other ground makes two circuits, unless its loop has a gap.
fn fault_for_other(other: Loop, max_gap: F64) -> Fault {
  if other.has_gap(max_gap) { :gap(other.longest_side()) } else { :two_circuits }
}

fn ground_between_ways(choice: Choice) -> Objection? {
  detours = choice.route.loops_between_ways()
  if not detours.any(other => adds_ground(other, choice.lap, choice.route.max_gap)) { return none }
  Objection { fault: :two_circuits, attempts: :all_loops_and(detours) }
}

// What was taken for a way across the field may be a side of a wider lap, or a gap may hide one.
fn other_reading_of_a_way(choice: Choice) -> Objection? {
  (max_gap, min_area) = (choice.route.max_gap, choice.route.min_area)
  for way in [choice.route.way_in, choice.route.way_out] {
    for other in way.other_readings {
      if adds_ground(other, choice.lap, max_gap)
          or cuts_short(choice.lap, other, max_gap, min_area) {
        return Objection { fault: fault_for_other(other, max_gap), attempts: :all_loops }
      }
    }

    if way.gap is some(side) { return Objection { fault: :gap(side), attempts: :all_loops } }
  }

  none
}

// Tests whether the chosen loop takes a shortcut past a corner of another reading of the same lap.
// They share their other sides, so drift explains none of the difference, however small it is.
fn cuts_short(chosen: Loop, other: Loop, max_gap: F64, min_area: F64) -> Bool {
  sides = plane.sides(chosen.ring)
  routes.trimmed_loops(other.ring, max_gap, min_area).any(lap => {
    lap.closes_within(widest_path)
      and lap.extent().perimeter > chosen.extent().perimeter
      and lap.ring.any(point => plane.is_beyond(point, sides, lap_drift))
  })
}

fn second_plot_with_gap(choice: Choice) -> Objection? {
  plot = try choice.other_plots.first_where(other => other.has_gap(choice.route.max_gap))
  Objection { fault: :gap(plot.longest_side()), attempts: :all_loops }
}

// If a doubtful lap was a lap after all, then the chosen one is only what a way cut off it.
fn larger_lap_taken_for_spur(choice: Choice) -> Objection? {
  max_gap = choice.route.max_gap
  larger = try choice.route.to_turn.doubtful_laps.first_where(other => {
    other.dwarfs(choice.lap) and adds_ground(other, choice.lap, max_gap)
  })

  Objection { fault: fault_for_other(larger, max_gap), attempts: :all_loops_and([larger]) }
}

fn field_cut_by_spur(choice: Choice) -> Objection? {
  route = choice.route
  gap_in_field(try turns.unfinished_field(route.path, choice.lap, route.max_gap, route.min_area))
}

fn gap_in_field(field: Loop) -> Objection {
  Objection { fault: :gap(field.longest_side()), attempts: :only(field) }
}

fn strip_that_runs_on(choice: Choice) -> Objection? {
  route = choice.route
  if not strips.may_run_on(choice.lap, route.path) { return none }

  // What runs on may be a wide field that was never finished, whose corner the way in cut off.
  if plots.unfinished(route.path, route.max_gap, route.min_area) is some(field)
      and field.dwarfs(choice.lap) {
    return gap_in_field(field)
  }

  Objection { fault: narrow_or_gap(choice), attempts: :all_loops }
}

// A wide field's narrow arm may go on beyond the opening, just as a strip may.
fn opening_across_arm(choice: Choice) -> Objection? {
  opening = choice.lap.longest_side()
  if opening.length() <= widest_path or not dropouts.is_end_of(opening, choice.lap.ring) {
    return none
  }

  Objection { fault: :missing_side(opening), attempts: :all_loops }
}

// The lap stands if a later one closes the same ground in another way.
fn closed_by_crossing(choice: Choice) -> Objection? {
  trail = Trail.of(choice.route.path)
  if not is_closed_by_crossing(choice.lap, trail) { return none }
  is_closed_again = choice.route.candidates.any(later => {
    is_later_lap(later, choice.lap)
      and fault_in(later, choice.route, choice.steps) is none
      and not is_closed_by_crossing(later, trail)
  })

  if is_closed_again {
    none
  } else {
    Objection { fault: :unfinished, attempts: :only(choice.lap) }
  }
}

fn is_later_lap(other: Loop, chosen: Loop) -> Bool {
  other.span.last > chosen.span.last and other.surrounds(chosen) and not chosen.dwarfs(other)
}

fn short_of_turn(choice: Choice) -> Objection? {
  if not choice.lap.is_open() { return none }
  trail = Trail.of(choice.route.path)
  side = try turns.short_of_turn(trail, choice.lap.span, choice.route.max_gap)
  Objection { fault: :gap(side), attempts: :only(choice.lap) }
}
