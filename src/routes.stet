// Takes the ways in and out off a walked path, and finds the loops in what's left.
import ./cleaning { is_gap }
import ./loops { Loop }
import ./necks
import ./plane { Point }
import ./turns { WayToTurn }
import ./ways { WayAcross }

// The path is the way to a turn, a way in, the part that's judged, and a way out, and any of them
// may be empty. Every span here counts in the whole path.
pub data Route {
  path: List<Point>,
  max_gap: F64,
  min_area: F64,
  to_turn: WayToTurn,
  way_in: WayAcross,
  way_out: WayAcross,

  // The loops of the judged part. They may reach across gaps, but that's only to see what the walk
  // was meant to enclose.
  all_loops: List<Loop>,

  // The loops that could be the lap. Those that close with no gap come first, and then open ones.
  candidates: List<Loop>,
}

pub fn Route.of(path: [Point], max_gap: F64, min_area: F64) -> Route {
  claim every lap in result.all_loops { loops.are_from(lap.ring, path) }
  claim every lap in result.candidates { loops.are_from(lap.ring, path) }

  to_turn = turns.way_to_turn(path, max_gap, min_area)
  way_in = ways.way_in(path, to_turn.size, max_gap, min_area)
  start = to_turn.size + way_in.size
  way_out = ways.way_out(path, start, max_gap, min_area)
  judged = path[start..path.size - way_out.size]
  all_loops = trimmed_loops(judged, max_gap, min_area).map(found => found.moved(start))

  // Following each recorded part alone finds a lap that begins just after a gap.
  parts = recorded_parts(judged, max_gap)
  laps = if parts.size == 1 {
    copy all_loops
  } else {
    loops_of_parts(parts, start, max_gap, min_area)
  }

  candidates = laps.filter(lap => not lap.is_open()) + all_loops.filter(found => found.is_open())

  Route { path, max_gap, min_area, to_turn, way_in, way_out, all_loops, candidates }
}

// Splits the path at its gaps.
fn recorded_parts(path: [Point], max_gap: F64) -> List<List<Point>> {
  claim every part in result { loops.are_from(part, path) }

  var paths = List<List<Point>>()
  for at, point in path {
    if at == 0 or is_gap(path[at - 1], point, max_gap) { paths.push([]) }
    paths[paths.size - 1].push(point)
  }

  paths
}

// The parts follow each other in a path, from its point `from`.
fn loops_of_parts(parts: [List<Point>], from: Size, max_gap: F64, min_area: F64) -> List<Loop> {
  claim every lap in result {
    any part in parts { loops.are_from(lap.ring, part) }
  }

  var laps = List<Loop>(), start = from
  for part in parts {
    for lap in trimmed_loops(part, max_gap, min_area) { laps.push(lap.moved(start)) }
    start += part.size
  }

  laps
}

// Returns the path's loops, without their spurs.
pub fn trimmed_loops(path: [Point], max_gap: F64, min_area: F64) -> List<Loop> {
  claim every trimmed in result { loops.are_from(trimmed.ring, path) }

  var found = loops.find_loops(path, min_area)
  for edit each_loop in found {
    // Trimming a pinched loop could take away the field and leave the other part.
    if not necks.is_pinched(each_loop.ring, min_area) {
      each_loop.ring = necks.without_spurs(each_loop.ring, max_gap)
    }
  }

  found.filter(trimmed => trimmed.extent().area >= min_area)
}

// Returns what the way in and the way out enclose between them, if either was taken off. Otherwise
// that's among `all_loops` already.
pub fn Route.loops_between_ways(self) -> List<Loop> {
  if @to_turn.size + @way_in.size + @way_out.size == 0 { return [] }
  laps = @all_loops.filter(lap => lap.closes_within(@max_gap)).map(lap => lap.span)
  start = laps.map(span => span.first).min() else return []
  end = laps.map(span => span.last).max() else return []

  // Two ways that run side by side enclose nothing.
  trimmed_loops(@path[..start] + @path[end..], @max_gap, @min_area)
    .filter(found => found.is_nearly_closed())
    .map(found => {
      ends = [found.span.first, found.span.last].map(at => if at < start {
        at
      } else {
        at + end - start
      })

      found.placed(ends[0], ends[1])
    })
}
