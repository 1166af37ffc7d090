// What find_circuit makes of a whole walk, with the usual options.
import ./circuit { NoCircuit }
import ./cleaning { Sample }
import ./phone { usual_rules }
import ./plane { Point, Segment }
import ./shapes { is_within_percent }

// Fails with NoCircuit if the walk is sent back.
pub fn ring_of(samples: [Sample], max_gap: F64 = usual_rules.max_gap) -> List<Point> {
  circuit.find_circuit(samples, max_gap, usual_rules.min_area).ring
}

pub fn area_of(samples: [Sample], max_gap: F64 = usual_rules.max_gap) -> F64 {
  plane.area(ring_of(samples, max_gap))
}

// Most of the tests walk around a field of 80 by 50 m.
pub fn is_the_field(samples: [Sample]) -> Bool { is_within_percent(area_of(samples), 4000, 2) }

pub fn refusal_of(samples: [Sample]) -> NoCircuit {
  area = area_of(samples) catch refusal { return refusal }
  panic("it was exported, with {area} square meters")
}

pub fn reported_gap(samples: [Sample]) -> Segment {
  :gap(side) = refusal_of(samples).fault else panic("it was sent back for another reason")
  side
}

// Smoothing takes up to this many meters off the place where an agent turns round.
pub const rounding = 1.5

pub fn is_same_gap(a: Segment, b: Segment) -> Bool {
  plane.distance(a.start, b.start) <= rounding and plane.distance(a.end, b.end) <= rounding
}
