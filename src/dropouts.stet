// Finds where a narrow field may go on, unrecorded.
//
// Where a strip runs in under trees, the signal is lost on one long side and found again on the
// other. Those two fixes are close together, so only the time between them shows what was missed.
import ./cleaning { Sample }
import ./extents { side_share }
import ./measures { arm, touching, widest_path }
import ./plane { Point, Segment, degrees_between, distance }
import ./trails { Trail }

// A walk's steps from fix to fix. In a dropout, the agent had time to go well out of the way.
pub type Steps { recorded: List<Segment> = [], dropouts: List<Segment> = [] }

// In meters a second.
const usual_pace = 1.0

pub fn Steps.of(samples: [Sample], max_gap: F64) -> Steps {
  var steps = Steps {}
  for at in 1..samples.size {
    (from, to) = (samples[at - 1], samples[at])
    step = Segment { start: from.point, end: to.point }
    if usual_pace * (to.seconds - from.seconds) <= step.length() + max_gap {
      steps.recorded.push(step)
    } else if step.length() > touching {
      steps.dropouts.push(step)
    }
  }

  steps
}

// Returns a dropout that stands for an end of the ring, unless another lap recorded that end.
pub fn Steps.missed_end(self, ring: [Point]) -> Segment? {
  @dropouts.first_where(dropout => {
    gate_at_end(dropout, ring) is some(gate) and not @recorded.any(step => step.crosses(gate))
  })
}

pub fn is_end_of(step: Segment, ring: [Point]) -> Bool { gate_at_end(step, ring) is not none }

// In meters. Cleaning takes a short dropout for a pause, which can pull the path this far from it.
const reach = 12.0

// In degrees. The two sides of a strip or a wedge run about opposite ways.
const least_turn = 150.0

// If the ring goes out along one side, over by this step, and back along the other, this returns a
// line midway between those sides. Any lap that ends there crosses it, however it has drifted.
fn gate_at_end(step: Segment, ring: [Point]) -> Segment? {
  middle = plane.mean([step.start, step.end])
  nearest = try ring.find_min_by(point => distance(point, middle))
  if distance(ring[nearest], middle) > reach { return none }

  // The sides are measured from a little way back, since cleaning rounds their corners.
  (trail, at) = (Trail.of(ring + ring + ring), ring.size + nearest)
  before = try trail.behind(at, (step.length() + widest_path) / 2)
  after = try trail.ahead(at, (step.length() + widest_path) / 2)
  (arriving, leaving) = (trail.heading(before.at, -arm), trail.heading(after.at, arm))
  if degrees_between(arriving, leaving) < least_turn { return none }

  outward = arriving.minus(leaving)
  axis = plane.Line { center: middle, direction: outward.times(1 / outward.length()) }
  spanned = step.end.minus(step.start).cross(axis.direction).abs()
  width = after.point.minus(before.point).cross(axis.direction).abs()
  if spanned <= max(side_share * width, touching) { return none }
  Segment { start: axis.at(-reach), end: axis.at(reach) }
}
