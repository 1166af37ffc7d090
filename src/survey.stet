// Takes one walk from its fixes to an outline, or to the reason that it has none.
import ./circuit { NoCircuit }
import ./cleaning { Sample }
import ./earth { Decimals, Position, Projection }
import ./outline { CornerLimit, Outline }
import ./plane { Point, Segment }
import ./simplify
import ./tracks { Fix, Walk, WalkId }

// Distances are in meters, and areas in square meters.
pub data Rules {
  max_corners: CornerLimit,
  max_gap: F64,
  tolerance: F64,
  min_area: F64,
  max_accuracy: F64,
  max_drift: F64,
  decimals: Decimals,
}

// `walked_area` is the circuit's area before it was simplified, and `shift` is the farthest that
// simplifying and rounding moved its boundary. `accuracy` is the phone's usual estimate of its
// error.
pub data Survey {
  walk: WalkId,
  started: Moment,
  outline: Outline,
  walked_area: F64,
  shift: F64,
  is_rough: Bool,
  dropped_fixes: Int,
  accuracy: F64,
}

pub table Reason | advice: Str {
  no_signal      | "There are no usable fixes. Wait for a good signal before starting."
  no_circuit     | "The track doesn't go around a field. Walk the whole boundary."
  gap            | "Part of the boundary wasn't recorded. Walk all of it, back to the start."
  missing_side   | "One side of the field wasn't walked. Walk all of it, back to the start."
  unfinished     | "The track runs over its way in. Walk the whole boundary, and stop at the start."
  too_narrow     | "The field is too narrow to measure with a phone."
  two_circuits   | "The track goes around two different areas. Record just the one boundary."
  tangled        | "The track is too tangled to outline. Walk the boundary once, steadily."
  needs_decimals | "Rounding the corners spoils the outline. Run again with more decimals."
}

// A part of the boundary that wasn't recorded.
pub data Hole { meters: F64, middle: Position }

// `ground` has a ring for each plot that the walk seems to have been meant for. These are only good
// for telling which plots those were.
pub data Rejection {
  walk: WalkId,
  started: Moment,
  reason: Reason,
  hole: Hole? = none,
  ground: List<List<Position>> = [],
}

pub type Outcome = surveyed(Survey) | rejected(Rejection)

pub fn survey_walk(walk: Walk, rules: Rules) -> Outcome {
  claim match result {
    :surveyed(survey) => survey.walk == walk.id and survey.outline.corners.size <= rules.max_corners
    :rejected(rejection) => rejection.walk == walk.id
  }

  claim if result is :surveyed(survey) { survey.started == walk.started }
  claim if result is :surveyed(survey) { survey.outline.decimals == rules.decimals }

  // The outline is of a circuit that was held to the user's own limit on gaps, and that was found
  // in the fixes that are left once the jumps are dropped.
  claim if result is :surveyed(survey) {
    any simplify.simplify(_, _, _, _) returned some(simple) {
      simple.rounded(rules.decimals) == survey.outline
    }
  }

  claim before circuit.find_circuit(given, _, _) {
    any cleaning.without_jumps(_) returned kept { identical(kept, given) }
  }

  claim before simplify.simplify(ring, _, _, _) {
    any circuit.find_circuit(_, _, _) returned lap {
      identical(lap.ring, ring) and identical(lap.max_gap, rules.max_gap)
    }
  }

  fixes = walk.fixes.filter(fix => is_accurate(fix, rules))
  if fixes.is_empty() { return :rejected(rejection_of(walk, :no_signal)) }

  projection = Projection.around(fixes.map(fix => fix.position))
  samples = cleaning.without_jumps(fixes.map(fix => Sample {
    seconds: (fix.time - walk.started).float_seconds(),
    point: projection.point(fix.position),
  }))

  lap = circuit.find_circuit(samples, rules.max_gap, rules.min_area) catch failure {
    return :rejected(explain(walk, failure, projection))
  }

  simple = simplify.simplify(lap.ring, projection, rules.max_corners, rules.tolerance)
    else return :rejected(rejection_of(walk, :tangled))
  rounded = simple.rounded(rules.decimals) else return :rejected(Rejection {
    ..rejection_of(walk, :needs_decimals),
    ground: [simple.corners],
  })

  shift = simplify.greatest_shift(lap.ring, projection.points(rounded.corners))

  :surveyed(Survey {
    walk: walk.id,
    started: walk.started,
    outline: rounded,
    walked_area: plane.area(lap.ring),
    shift,
    is_rough: simplify.is_rough(shift, rules.tolerance),
    dropped_fixes: walk.fixes.size - samples.size,
    accuracy: median_accuracy(fixes),
  })
}

fn is_accurate(fix: Fix, rules: Rules) -> Bool {
  if fix.accuracy is some(meters) { meters <= rules.max_accuracy } else { true }
}

// Of two middle ones this takes the larger, and it's 0 if no fix gives one.
fn median_accuracy(fixes: [Fix]) -> F64 {
  given = fixes.filter_map(fix => fix.accuracy).sorted_by(meters => meters)
  if given.is_empty() { 0 } else { given[given.size / 2] }
}

fn rejection_of(walk: Walk, reason: Reason, hole: Hole? = none) -> Rejection {
  Rejection { walk: walk.id, started: walk.started, reason, hole }
}

fn explain(walk: Walk, failure: NoCircuit, projection: Projection) -> Rejection {
  rejection = match failure.fault {
    :no_circuit => rejection_of(walk, :no_circuit)
    :gap(side) => rejection_of(walk, :gap, hole_at(side, projection))
    :missing_side(side) => rejection_of(walk, :missing_side, hole_at(side, projection))
    :unfinished => rejection_of(walk, :unfinished)
    :too_narrow => rejection_of(walk, :too_narrow)
    :two_circuits => rejection_of(walk, :two_circuits)
  }

  Rejection {
    ..rejection,
    ground: failure.ground.map(ring => ring.map(point => position_of(point, projection))),
  }
}

fn hole_at(side: Segment, projection: Projection) -> Hole {
  Hole {
    meters: side.length(),
    middle: position_of(plane.mean([side.start, side.end]), projection),
  }
}

fn position_of(point: Point, projection: Projection) -> Position {
  projection.position(point) else panic("a place between two fixes is on the earth")
}
