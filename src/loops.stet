// Finds the loops in a walked path.
//
// The path is followed like a trail of string. Whenever it comes back to the string, the loop that
// it made is cut out, and the trail goes on from there. So each lap is a loop of its own, and a
// stretch that's walked out and back is wound up as loops with next to no area.
import ./extents { Extent }
import ./measures { touching }
import ./plane { Point, Segment, distance }
import ./trails { Span, Trail }

// The path's points have to be closer than `touching`, or a crossing could slip between them.
pub const path_spacing = 2.0

// If the walk only came near its earlier track, and didn't touch it, `opening` is how near.
//
// `span` counts in the path that the caller gave. So a function that searches a piece of that path,
// or reads it backward, has to place each loop before returning it. `span_in_search` stays as it
// was found, and only `is_path` in choices.stet uses it.
pub data Loop { ring: List<Point>, span: Span, span_in_search: Span, opening: F64? }

// Returns the loop that follows the trail from `first` to `last`, and goes straight back.
pub fn Loop.along(trail: Trail, first: Size, last: Size) -> Loop {
  (from, to) = (trail.marks[first], trail.marks[last])
  opening = distance(from.point, to.point)
  span = Span { first: from.at, last: to.at }
  Loop {
    ring: trail.marks[first..last + 1].map(mark => mark.point),
    span,
    span_in_search: span,
    opening: if opening > touching { opening } else { none },
  }
}

// Places the loop in a path that has this many more points at its start.
pub fn Loop.moved(self, offset: Size) -> Loop { @placed(offset + @span.first, offset + @span.last) }

pub fn Loop.placed(self, first: Size, last: Size) -> Loop {
  Loop { ..self, span: Span { first, last } }
}

pub fn Loop.is_open(self) -> Bool { @opening is not none }

// Tests whether closing the loop takes no line that's longer than this.
pub fn Loop.closes_within(self, meters: F64) -> Bool {
  if @opening is some(opening) { opening <= meters } else { true }
}

pub fn Loop.is_nearly_closed(self) -> Bool { @extent().is_nearly_closed(@opening else 0) }

pub fn Loop.extent(self) -> Extent {
  Extent { area: plane.area(@ring), perimeter: plane.perimeter(@ring) }
}

// Tests whether the other loop is so much smaller that it can't be the same ground.
pub fn Loop.dwarfs(self, other: Loop) -> Bool { plane.area(@ring) > 1.5 * plane.area(other.ring) }

// Tests whether the other loop's middle is inside this one, as a second lap's is.
pub fn Loop.surrounds(self, other: Loop) -> Bool {
  plane.is_inside(plane.mean(other.ring), plane.sides(@ring))
}

// Where the path was recorded its steps are short, so this is the widest part that wasn't.
pub fn Loop.longest_side(self) -> Segment {
  plane.sides(@ring).max_by(side => side.length()) else panic("a loop has sides")
}

pub fn Loop.has_gap(self, max_gap: F64) -> Bool { @longest_side().length() > max_gap }

// Ranks loops by how much they look like an attempt at a field.
pub fn Loop.likelihood(self) -> F64 { score(plane.area(@ring), @longest_side().length()) }

// Ranks loops by how nearly they close, whatever gaps they have on the way.
pub fn Loop.score(self) -> F64 { score(plane.area(@ring), @opening else 0) }

// A loop scores by its area against its opening. The 10 m keep noise in a small opening from
// outweighing a difference in area.
pub fn score(area: F64, opening: F64) -> F64 { area / ((opening + 10) * (opening + 10)) }

// In meters. The path closes a loop when it comes within `closing` of itself, and a loop with more
// than `max_opening` is ignored, which makes a search much quicker.
pub data Search { closing: F64 = touching, max_opening: F64 = F64.infinity() }

// Returns the loops of at least `min_area`, in the order that they ended. Beside each loop that the
// path closes, and after the last, it gives the one that the path came nearest to closing. It
// also gives each loop that was nearly closed before the path went on to another.
pub fn find_loops(path: [Point], min_area: F64, search: Search = Search {}) -> List<Loop> {
  claim every found in result { are_from(found.ring, path) }

  var loops = List<Loop>(), trail = Trail.new(), nearest: NearLoop? = none
  for at, point in path {
    invariant every mark in trail.marks { is_from(mark.point, path) }
    invariant if nearest is some(near) { are_from(near.found.ring, path) }

    touched = trail.first_within(search.closing, point)
    trail.push(point, at)
    if touched is some(first) {
      if trail.extent(first, trail.marks.size - 1).area >= min_area {
        loops.push(Loop { ..Loop.along(trail, first, trail.marks.size - 1), opening: none })
        if nearest.take() is some(near) { loops.push(near.found) }
      }

      trail.cut_back_to(first)
      trail.push(point, at)
    }

    // A loop that was nearly closed doesn't compete with a later one on other ground.
    if nearest is some(near)
        and near.is_nearly_closed
        and near_loop(trail, near.found.span.last, min_area, search.max_opening, 0) is some(next)
        and next.is_nearly_closed
        and not near.found.surrounds(next.found) {
      loops.push(near.found)
      nearest = next
    } else if near_loop(trail, 0, min_area, search.max_opening, nearest?.score else 0)
        is some(better) {
      nearest = better
    }
  }

  if nearest is some(near) { loops.push(near.found) }
  loops
}

pub spec fn are_from(points: [Point], path: [Point]) -> Bool {
  every point in points { is_from(point, path) }
}

spec fn is_from(point: Point, path: [Point]) -> Bool {
  any other in path { identical(other, point) }
}

data NearLoop { found: Loop, score: F64, is_nearly_closed: Bool }

// Returns the best loop that a straight line from the end of the trail would close, of those that
// begin at or after the path's point `from`.
fn near_loop(
  trail: Trail,
  from: Size,
  min_area: F64,
  max_opening: F64,
  score_to_beat: F64,
) -> NearLoop? {
  last = trail.marks.size - 1
  var best: Size? = none, best_score = score_to_beat
  var first = trail.marks.partition_point(mark => mark.at < from)
  while first < last {
    opening = distance(trail.marks[first].point, trail.marks[last].point)
    if opening > max_opening {
      first = trail.skip(first, opening - max_opening)
      continue
    }

    extent = trail.extent(first, last)
    this_score = score(extent.area, opening)
    if this_score > best_score and extent.could_be_field(min_area) {
      (best, best_score) = (first, this_score)
    }

    first += 1
  }

  // A line that crosses the trail would join two turns of a spiral, and count their area twice.
  start = try best
  found = Loop.along(trail, start, last)
  opening = Segment { start: trail.marks[last].point, end: found.ring[0] }
  if plane.sides(found.ring).any(side => side.crosses(opening)) { return none }
  NearLoop {
    found: Loop { ..found, opening: opening.length() },
    score: best_score,
    is_nearly_closed: trail.extent(start, last).is_nearly_closed(opening.length()),
  }
}
