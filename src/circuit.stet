// Chooses the loop of a walk that goes around the field, or says why none can be trusted.
//
// That takes three steps. routes.stet takes the ways in and out off the path, and finds its loops.
// choices.stet picks the lap from those, and objections.stet looks for a reason not to trust it.
import ./choices { Choice, Fault }
import ./cleaning { Sample, is_gap }
import ./dropouts { Steps }
import ./loops
import ./objections
import ./plane { Point }
import ./routes { Route }

// One lap of a field.
pub type Circuit { pub readonly ring: List<Point>, pub readonly max_gap: F64 }
  claim has_no_gap(@ring, @max_gap)

spec fn has_no_gap(ring: [Point], max_gap: F64) -> Bool {
  ring.size >= 3
    and not is_gap(ring[ring.size - 1], ring[0], max_gap)
    and every i in 1..ring.size { not is_gap(ring[i - 1], ring[i], max_gap) }
}

fn Circuit.of(ring: [Point], max_gap: F64) -> Circuit? {
  claim if result is some(circuit) {
    identical(circuit.max_gap, max_gap) and identical(circuit.ring, ring)
  }

  if ring.size < 3 or is_gap(ring[ring.size - 1], ring[0], max_gap) { return none }
  for i in 1..ring.size {
    if is_gap(ring[i - 1], ring[i], max_gap) { return none }
  }

  Circuit { ring, max_gap }
}

// `ground` has a ring for each plot that the walk seems to have been meant for.
pub data NoCircuit { fault: Fault, ground: List<List<Point>> }

// The samples have to be in order of time. Distances are in meters, and areas in square meters.
pub fn find_circuit(samples: [Sample], max_gap: F64, min_area: F64) -> Circuit {
  claim if succeeds { identical(result.max_gap, max_gap) }

  // Nothing is added to the walked path, so what isn't on that has to be crossed in one step.
  claim if succeeds {
    loops.are_from(result.ring, cleaning.walked_path(samples, max_gap, loops.path_spacing))
  }

  path = cleaning.walked_path(samples, max_gap, loops.path_spacing)
  choice = Choice.of(Route.of(path, max_gap, min_area), Steps.of(samples, max_gap))
    else fail NoCircuit { fault: :no_circuit, ground: [] }
  if objections.first_to(choice) is some(objection) {
    fail NoCircuit { fault: objection.fault, ground: objection.ground(choice) }
  }

  Circuit.of(choice.lap.ring, max_gap) else panic("a loop with no fault has no gap")
}
