// Measures along a walked path: how far it goes, which way it heads, and what it goes around.
import ./extents { Extent }
import ./measures { arm, touching }
import ./plane { Point, Segment, distance }

// The part of a path from one of its points to a later one, including both.
pub data Span { first: Size, last: Size }

// Tests whether this span begins before the other, and ends after it.
pub fn Span.encloses(self, other: Span) -> Bool { @first < other.first and other.last < @last }

// A line of points, with running totals that measure any part of it at once.
pub type Trail { pub readonly marks: List<Mark> = [] }

// `at` is the point's position in the path that it came from.
pub data Mark { point: Point, at: Size, walked: F64, swept: F64 }

pub fn Trail.new() -> Trail { Trail {} }

pub fn Trail.of(points: [Point]) -> Trail {
  var trail = Trail {}
  for at, point in points { trail.push(point, at) }
  trail
}

pub fn Trail.push(edit self, point: Point, at: Size) {
  last = @marks.last() else Mark { point, at, walked: 0, swept: 0 }
  walked = last.walked + distance(last.point, point)
  @marks.push(Mark { point, at, walked, swept: last.swept + last.point.cross(point) / 2 })
}

// Drops the marks after the one at `last`.
pub fn Trail.cut_back_to(edit self, last: Size) { @marks.truncate(last + 1) }

// Returns the first mark that's at least this far along the trail after the one at `from`.
pub fn Trail.ahead(self, from: Size, meters: F64) -> Mark? {
  @marks[from..].first_where(mark => mark.walked >= @marks[from].walked + meters)
}

pub fn Trail.behind(self, from: Size, meters: F64) -> Mark? {
  @marks[..from].last_where(mark => mark.walked <= @marks[from].walked - meters)
}

// Returns the place that's exactly this many meters along the trail.
pub fn Trail.place(self, walked: F64) -> Point? {
  next = @marks.partition_point(mark => mark.walked <= walked)
  (before, after) = (try @marks.get(next - 1), try @marks.get(next))
  share = (walked - before.walked) / (after.walked - before.walked)
  plane.between(before.point, after.point, share)
}

// Returns the points of the marks that are between two such places.
pub fn Trail.between(self, from: F64, to: F64) -> List<Point> {
  rest = @marks[@marks.partition_point(mark => mark.walked < from)..]
  rest[..rest.partition_point(mark => mark.walked <= to)].map(mark => mark.point)
}

// Returns the line from one such place to another, if the trail keeps this near to it.
pub fn Trail.line_along(self, from: F64, to: F64, within: F64) -> Segment? {
  line = Segment { start: try @place(from), end: try @place(to) }
  if plane.farthest_from([line], @between(from, to)) <= within { line } else { none }
}

// Returns the step from a mark to the place that's exactly this far ahead along the trail, or
// behind if `meters` is negative.
pub fn Trail.step_from(self, from: Size, meters: F64) -> Point? {
  (try @place(@marks[from].walked + meters)).minus(@marks[from].point)
}

// Returns the direction of travel between a mark and that place, or else the end of the trail.
pub fn Trail.heading(self, from: Size, meters: F64) -> Point {
  end = @marks[if meters < 0 { 0 } else { @marks.size - 1 }]
  step = @step_from(from, meters) else end.point.minus(@marks[from].point)
  step.times(meters.sign())
}

// Tests whether the trail keeps to one line, for an arm before and after a mark.
pub fn Trail.goes_straight(self, at: Size) -> Bool {
  before = @behind(at, arm) else return false
  after = @ahead(at, arm) else return false
  is_straight(@marks[before.at..after.at + 1], touching)
}

// Tests whether the trail goes straight on from the end of the span, and this far away from it.
pub fn Trail.passes_by(self, span: Span, meters: F64) -> Bool {
  ahead = @ahead(span.last, 2 * arm) else @marks[@marks.size - 1]
  @goes_straight(span.last)
    and is_straight(@marks[span.last..ahead.at + 1], touching)
    and distance(@nearest(span, ahead.point, guess: span.last).point, ahead.point) > meters
}

// Tests whether the marks keep this near to the line from the first to the last.
pub fn is_straight(marks: [Mark], within: F64) -> Bool {
  line = Segment { start: marks[0].point, end: marks[marks.size - 1].point }
  marks.all(mark => line.distance_to(mark.point) <= within)
}

// Measures the ring that follows the trail from `first` to `last`, and goes straight back.
pub fn Trail.extent(self, first: Size, last: Size) -> Extent {
  (from, to) = (@marks[first], @marks[last])
  Extent {
    area: (to.swept - from.swept + to.point.cross(from.point) / 2).abs(),
    perimeter: to.walked - from.walked + distance(from.point, to.point),
  }
}

// Returns the mark in the span that's nearest to the point. A good guess makes this quick.
pub fn Trail.nearest(self, span: Span, point: Point, guess: Size) -> Mark {
  var best = guess, least = distance(@marks[guess].point, point), at = span.first
  while at <= span.last {
    away = distance(@marks[at].point, point)
    if away < least { (best, least) = (at, away) }
    at = @skip(at, away - least)
  }

  @marks[best]
}

// Returns the position of the first mark that's this near to the point.
pub fn Trail.first_within(self, meters: F64, point: Point) -> Size? {
  var at = 0
  while at < @marks.size {
    away = distance(@marks[at].point, point)
    if away <= meters { return at }
    at = @skip(at, away - meters)
  }

  none
}

// Returns a later position, passing over only marks that are less than `meters` along the trail. So
// a search that's that far from its goal misses nothing by going on from there.
pub fn Trail.skip(self, from: Size, meters: F64) -> Size {
  limit = @marks[from].walked + meters
  var stride = 1
  while from + stride < @marks.size and @marks[from + stride].walked < limit { stride *= 2 }
  from + stride / 2 + 1
}
