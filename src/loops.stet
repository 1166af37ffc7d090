// Finds the loops in a walked path.
//
// The path is followed like a trail of string. Whenever it comes back to the string, the loop that
// it made is cut out, and the trail goes on from there. So each lap is a loop of its own, and a
// stretch that's walked out and back is wound up as loops with next to no area.
import ./measures { min_width, touching }
import ./plane { Point, Segment, distance }

// The path's points have to be closer than `touching`, or a crossing could slip between them.
pub const path_spacing = 2.0

pub data Extent { area: F64, perimeter: F64 }

// Returns the short side of a rectangle with this area and perimeter.
pub fn Extent.width(self) -> F64 {
  square_side = @perimeter / 4
  square_side - max(square_side * square_side - @area, 0).sqrt()
}

// The part of a path from one of its points to a later one, including both.
pub data Span { first: Size, last: Size }

// Counts the span from this many points earlier.
pub fn Span.moved(self, offset: Size) -> Span {
  Span { first: offset + @first, last: offset + @last }
}

// Tests whether this span begins before the other, and ends after it.
pub fn Span.encloses(self, other: Span) -> Bool { @first < other.first and other.last < @last }

// If the walk only came near its earlier track, and didn't touch it, `opening` is how near.
pub data Loop { ring: List<Point>, span: Span, opening: F64? = none }

pub fn Loop.is_open(self) -> Bool { @opening is not none }

// Tests whether closing the loop takes no line that's longer than this.
pub fn Loop.closes_within(self, meters: F64) -> Bool {
  if @opening is some(opening) { opening <= meters } else { true }
}

pub fn Loop.extent(self) -> Extent {
  Extent { area: plane.area(@ring), perimeter: plane.perimeter(@ring) }
}

// Tests whether the other loop is so much smaller that it can't be the same ground.
pub fn Loop.dwarfs(self, other: Loop) -> Bool { plane.area(@ring) > 1.5 * plane.area(other.ring) }

// Where the path was recorded its steps are short, so this is the widest part that wasn't.
pub fn Loop.longest_side(self) -> Segment {
  plane.sides(@ring).max_by(side => side.length()) else panic("a loop has sides")
}

// Ranks loops by how much they look like an attempt at a field.
pub fn Loop.likelihood(self) -> F64 { score(plane.area(@ring), @longest_side().length()) }

// Ranks loops by how nearly they close, whatever gaps they have on the way.
pub fn Loop.score(self) -> F64 { score(plane.area(@ring), @opening else 0) }

// A line of points, with running totals that measure any part of it at once.
pub type Trail { pub readonly marks: List<Mark> = [] }

// `at` is the point's position in the path that it came from.
pub data Mark { point: Point, at: Size, walked: F64, swept: F64 }

pub fn Trail.of(points: [Point]) -> Trail {
  var trail = Trail {}
  for at, point in points { trail.push(point, at) }
  trail
}

fn Trail.push(edit self, point: Point, at: Size) {
  last = @marks.last() else Mark { point, at, walked: 0, swept: 0 }
  walked = last.walked + distance(last.point, point)
  @marks.push(Mark { point, at, walked, swept: last.swept + last.point.cross(point) / 2 })
}

// Returns the first mark that's at least this far along the trail after the one at `from`.
pub fn Trail.ahead(self, from: Size, meters: F64) -> Mark? {
  @marks[from..].first_where(mark => mark.walked >= @marks[from].walked + meters)
}

pub fn Trail.behind(self, from: Size, meters: F64) -> Mark? {
  @marks[..from].last_where(mark => mark.walked <= @marks[from].walked - meters)
}

// Returns the place that's exactly this many meters along the trail.
pub fn Trail.place(self, walked: F64) -> Point? {
  next = @marks.partition_point(mark => mark.walked <= walked)
  (before, after) = (try @marks.get(next - 1), try @marks.get(next))
  share = (walked - before.walked) / (after.walked - before.walked)
  plane.between(before.point, after.point, share)
}

// Returns the points of the marks that are between two such places.
pub fn Trail.between(self, from: F64, to: F64) -> List<Point> {
  rest = @marks[@marks.partition_point(mark => mark.walked < from)..]
  rest[..rest.partition_point(mark => mark.walked <= to)].map(mark => mark.point)
}

// Returns the line from one such place to another, if the trail keeps this near to it.
pub fn Trail.line_along(self, from: F64, to: F64, within: F64) -> Segment? {
  line = Segment { start: try @place(from), end: try @place(to) }
  if plane.farthest_from([line], @between(from, to)) <= within { line } else { none }
}

// Returns the step from a mark to the place that's exactly this far ahead along the trail, or
// behind if `meters` is negative.
pub fn Trail.step_from(self, from: Size, meters: F64) -> Point? {
  (try @place(@marks[from].walked + meters)).minus(@marks[from].point)
}

// Returns the direction of travel between a mark and that place, or else the end of the trail.
pub fn Trail.heading(self, from: Size, meters: F64) -> Point {
  end = @marks[if meters < 0 { 0 } else { @marks.size - 1 }]
  step = @step_from(from, meters) else end.point.minus(@marks[from].point)
  step.times(meters.sign())
}

// Measures the ring that follows the trail from `first` to `last`, and goes straight back.
pub fn Trail.extent(self, first: Size, last: Size) -> Extent {
  (from, to) = (@marks[first], @marks[last])
  Extent {
    area: (to.swept - from.swept + to.point.cross(from.point) / 2).abs(),
    perimeter: to.walked - from.walked + distance(from.point, to.point),
  }
}

// Returns the mark in the span that's nearest to the point. A good guess makes this quick.
pub fn Trail.nearest(self, span: Span, point: Point, guess: Size) -> Mark {
  var best = guess, least = distance(@marks[guess].point, point), at = span.first
  while at <= span.last {
    away = distance(@marks[at].point, point)
    if away < least { (best, least) = (at, away) }
    at = @skip(at, away - least)
  }

  @marks[best]
}

// Returns a later position, passing over only marks that are less than `meters` along the trail. So
// a search that's that far from its goal misses nothing by going on from there.
pub fn Trail.skip(self, from: Size, meters: F64) -> Size {
  limit = @marks[from].walked + meters
  var stride = 1
  while from + stride < @marks.size and @marks[from + stride].walked < limit { stride *= 2 }
  from + stride / 2 + 1
}

// Returns the loop that `extent` measures.
pub fn Trail.loop_of(self, first: Size, last: Size) -> Loop {
  (from, to) = (@marks[first], @marks[last])
  opening = distance(from.point, to.point)
  Loop {
    ring: @marks[first..last + 1].map(mark => mark.point),
    span: Span { first: from.at, last: to.at },
    opening: if opening > touching { opening } else { none },
  }
}

// In meters. The path closes a loop when it comes within `closing` of itself, and a loop with more
// than `max_opening` is ignored, which makes a search much quicker.
pub data Search { closing: F64 = touching, max_opening: F64 = F64.infinity() }

// Returns the loops of at least `min_area`, in the order that they ended. Beside each loop that the
// path closes, and after the last, it gives the one that the path came nearest to closing. It
// also gives each plot that was all but closed before the path went on to another.
pub fn find_loops(path: [Point], min_area: F64, search: Search = Search {}) -> List<Loop> {
  claim every found in result { are_from(found.ring, path) }

  var loops = List<Loop>(), trail = Trail {}, nearest: NearLoop? = none
  for at, point in path {
    invariant every mark in trail.marks { is_from(mark.point, path) }
    invariant if nearest is some(near) { are_from(near.found.ring, path) }

    touched = trail.first_within(search.closing, point)
    trail.push(point, at)
    if touched is some(first) {
      if trail.extent(first, trail.marks.size - 1).area >= min_area {
        loops.push(Loop { ..trail.loop_of(first, trail.marks.size - 1), opening: none })
        if nearest.take() is some(near) { loops.push(near.found) }
      }

      trail.marks.truncate(first + 1)
      trail.push(point, at)
    }

    // A plot that was all but closed doesn't compete with a later one on other ground.
    if nearest is some(near)
        and near.is_plot
        and trail.near_loop(near.found.span.last, min_area, search.max_opening, 0) is some(next)
        and next.is_plot
        and not near.found.surrounds(next.found) {
      loops.push(near.found)
      nearest = next
    } else if trail.near_loop(0, min_area, search.max_opening, nearest?.score else 0)
        is some(better) {
      nearest = better
    }
  }

  if nearest is some(near) { loops.push(near.found) }
  loops
}

pub spec fn are_from(points: [Point], path: [Point]) -> Bool {
  every point in points { is_from(point, path) }
}

spec fn is_from(point: Point, path: [Point]) -> Bool {
  any other in path { identical(other, point) }
}

fn Trail.first_within(self, meters: F64, point: Point) -> Size? {
  var at = 0
  while at < @marks.size {
    away = distance(@marks[at].point, point)
    if away <= meters { return at }
    at = @skip(at, away - meters)
  }

  none
}

// A plot is open by at most half of its width, which a bend in a road never is.
data NearLoop { found: Loop, score: F64, is_plot: Bool }

// Tests whether the other loop's middle is inside this one, as a second lap's is.
pub fn Loop.surrounds(self, other: Loop) -> Bool {
  plane.is_inside(plane.mean(other.ring), plane.sides(@ring))
}

// A loop scores by its area against its opening. The 10 m keep noise in a small opening from
// outweighing a difference in area.
pub fn score(area: F64, opening: F64) -> F64 { area / ((opening + 10) * (opening + 10)) }

// Returns the best loop that a straight line from the end of the trail would close, of those that
// begin at or after the path's point `from`.
fn Trail.near_loop(
  self,
  from: Size,
  min_area: F64,
  max_opening: F64,
  score_to_beat: F64,
) -> NearLoop? {
  last = @marks.size - 1
  var best: Size? = none, best_score = score_to_beat
  var first = @marks.partition_point(mark => mark.at < from)
  while first < last {
    opening = distance(@marks[first].point, @marks[last].point)
    if opening > max_opening {
      first = @skip(first, opening - max_opening)
      continue
    }

    extent = @extent(first, last)
    this_score = score(extent.area, opening)
    if this_score > best_score and extent.area >= min_area and extent.width() >= min_width {
      (best, best_score) = (first, this_score)
    }

    first += 1
  }

  // A line that crosses the trail would join two turns of a spiral, and count their area twice.
  start = try best
  found = @loop_of(start, last)
  opening = Segment { start: @marks[last].point, end: found.ring[0] }
  if plane.sides(found.ring).any(side => side.crosses(opening)) { return none }
  NearLoop {
    found: Loop { ..found, opening: opening.length() },
    score: best_score,
    is_plot: opening.length() <= @extent(start, last).width() / 2,
  }
}
