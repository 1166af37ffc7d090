// Finds each plot that a walk goes around, without choosing between them.
//
// The search for a field's lap takes off ways, cuts out small loops and keeps only the best of the
// open ones, so it can lose a plot. This one leaves the path whole.
import ./extents { Extent }
import ./loops { Loop }
import ./measures { lap_drift }
import ./necks
import ./plane { Point, distance }
import ./trails { Span, Trail }

// Returns the plots that are walked before a lap of the path begins, or after it ends.
pub fn beside(path: [Point], lap: Span, max_gap: F64, min_area: F64) -> List<Loop> {
  find_plots(path[..lap.first + 1], max_gap, min_area)
    + find_plots(path[lap.last..], max_gap, min_area).map(plot => plot.moved(lap.last))
}

// Returns the plots that a lap goes around, of the loops that were found. That's the lap itself,
// and each area that a neck joins. But a thin loop around another is just the ways to that and
// back.
pub fn within(lap: Loop, found: [Loop], min_area: F64) -> List<Loop> {
  if not lap.extent().is_wider_than_path() and found.any(other => lap.span.encloses(other.span)) {
    return []
  }

  [lap] + necks.pinched_parts(lap.ring, min_area).map(ring => Loop { ..lap, ring })
}

// Returns wide ground that the path goes most of the way around, and leaves a gap in.
pub fn unfinished(path: [Point], max_gap: F64, min_area: F64) -> Loop? {
  search(path, min_area, (extent, _) => extent.width() > lap_drift)
    .first_where(field => not field.closes_within(max_gap))
}

fn find_plots(path: [Point], max_gap: F64, min_area: F64) -> List<Loop> {
  search(path, min_area, (extent, opening) => extent.is_plot(opening, max_gap))
}

// Returns the loops whose extent and opening will do, and whose area is over that opening's square.
// They're in the order that they were walked, and each begins after the last has ended.
fn search(path: [Point], min_area: F64, will_do: fn(Extent, F64) -> Bool) -> List<Loop> {
  trail = Trail.of(path)
  var plots = List<Loop>(), from = 0, best: Span? = none, best_score = 0.0
  for end in trail.marks {
    var first = from
    while first < end.at {
      (extent, opening) = (trail.extent(first, end.at), distance(path[first], end.point))
      score = loops.score(extent.area, opening)
      if score > best_score
          and extent.area >= max(min_area, opening * opening)
          and will_do(extent, opening) {
        (best, best_score) = (Span { first, last: end.at }, score)
      }

      // This only saves time. A loop that's so far from closing has no plot just after it.
      is_far = opening * opening > 3 * extent.area
      first = if is_far { trail.skip(first, opening / 4) } else { first + 1 }
    }

    // A plot is finished once the walk has gone on a little, without closing it any better.
    span = best else continue
    if end.at == path.size - 1 or end.walked > trail.marks[span.last].walked + lap_drift {
      plots.push(Loop.along(trail, span.first, span.last))
      (from, best, best_score) = (span.last, none, 0)
    }
  }

  plots
}
