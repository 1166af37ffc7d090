// Finds a way in that the lap doubles back along.
//
// A stretch that's walked out and back is wound up as a spur, so a lap that begins by going back
// along its way in would lose that much of its boundary. What tells such a lap from a spur is that
// the walk goes around some ground and comes back to the stretch, without any other loop that
// explains it as well.
import ./cleaning { is_gap }
import ./extents { corner_area }
import ./loops { Loop }
import ./measures { arm, min_width, touching, widest_path }
import ./plane { Point, Segment, degrees_between, distance }
import ./trails { Mark, Span, Trail }

// `size` counts the points before the agent turned round. It's 0 if no lap doubles back, or if
// another lap comes first. `laps` has each lap that doubles back, and any wider loop that's lost
// with the way. A doubtful lap closes, but only by a stretch that was taken for a spur.
pub data WayToTurn { size: Size, laps: List<Loop> = [], doubtful_laps: List<Loop> = [] }

pub fn way_to_turn(path: [Point], max_gap: F64, min_area: F64) -> WayToTurn {
  var way = WayToTurn { size: 0 }
  loop {
    start = way.size
    next = first_way(path[start..], max_gap, min_area)
    way.laps.append(next.laps.map(lap => lap.moved(start)))
    way.doubtful_laps.append(next.doubtful_laps.map(lap => lap.moved(start)))
    way.size += next.size
    if next.size == 0 { return way }
  }
}

fn first_way(path: [Point], max_gap: F64, min_area: F64) -> WayToTurn {
  trail = Trail.of(path)
  turns = turning_points(trail)
  if turns.is_empty() { return WayToTurn { size: 0 } }

  found = loops.find_loops(path, min_area)
  var laps = List<Loop>(), doubtful_laps = List<Loop>()
  for at, turn in turns {
    back = retraced(trail, Span { first: turn, last: turns.get(at + 1) else path.size - 1 })
    lap = lap_from(trail, back, min_area) else continue
    if is_on_the_way(lap, found, max_gap) { continue }

    // A lap that begins after a gap owes nothing to the turn, and the gap may be in its boundary.
    if any step in turn..lap.span.first { is_gap(path[step], path[step + 1], max_gap) } { continue }

    // These would be lost with the way in. Drift can open a sliver between the way and the lap.
    lost = found.filter(other => {
      other.span.first < turn
        and not other.extent().is_sliver_beside(lap.extent())
        and not is_cut_off(trail, other, lap, max_gap)
    })

    if is_spur(trail, lap, lost.filter(other => other.span.last > back.last), max_gap) {
      if lap.closes_within(max_gap) { doubtful_laps.push(lap) }
      continue
    }

    laps.push(lap)
    if not lost.any(other => other.span.last <= back.last and comes_first(other, lap, max_gap)) {
      wider = lost.filter(other => other.extent().area > lap.extent().area)
      return WayToTurn { size: turn, laps: laps + wider, doubtful_laps }
    }
  }

  WayToTurn { size: 0, laps, doubtful_laps }
}

// Returns each place where the walk turns by more than 120 degrees.
fn turning_points(trail: Trail) -> List<Size> {
  var turns = List<Size>(), sharpest: Size? = none, least = 1.0
  for next in 1..trail.marks.size {
    // A short leg finds a turn that's soon after a corner, and a longer one finds a wide turn.
    at = next - 1
    var spread = min(spread_at(trail, at, widest_path / 2), spread_at(trail, at, widest_path))

    // If the signal is lost at a turn, only the far end of the gap shows it.
    step = trail.marks[next].walked - trail.marks[at].walked
    since_turn = trail.marks[at].walked - trail.marks[turns.last() else 0].walked
    if widest_path < step < since_turn { spread = min(spread, spread_at(trail, at, step)) }

    if spread < least { (sharpest, least) = (at, spread) }
    if spread >= 1 and sharpest.take() is some(turn) {
      turns.push(turn)
      least = 1
    }
  }

  turns
}

// Returns how far apart the walk is a leg before and after a mark, in legs.
fn spread_at(trail: Trail, at: Size, leg: F64) -> F64 {
  before = trail.step_from(at, -leg) else return F64.infinity()
  after = trail.step_from(at, leg) else return F64.infinity()
  distance(before, after) / leg
}

// Returns as much of the span as goes back along the track before it.
fn retraced(trail: Trail, span: Span) -> Span {
  var beside = trail.marks[span.first]
  for mark in trail.marks[span.first + 1..span.last + 1] {
    beside = trail.nearest(Span { first: 0, last: beside.at }, mark.point, guess: beside.at)
    if distance(beside.point, mark.point) > widest_path {
      return Span { ..span, last: mark.at - 1 }
    }
  }

  span
}

// Returns the first loop that begins on the way back and closes, or else the nearest to closing. It
// may begin after the turn, since the farmer may have been standing outside the field.
fn lap_from(trail: Trail, back: Span, min_area: F64) -> Loop? {
  turn = trail.marks[back.first]
  var best: Span? = none, best_score = 0.0, nearest = turn
  for end in trail.marks[back.first + 1..] {
    if end.at > back.last { nearest = trail.nearest(back, end.point, guess: nearest.at) }
    for start in [nearest, turn] {
      (extent, opening) = (trail.extent(start.at, end.at), distance(start.point, end.point))
      if not extent.could_be_field(min_area) { continue }
      if opening <= touching { return Loop.along(trail, start.at, end.at) }
      score = loops.score(extent.area, opening)
      if score > best_score {
        (best, best_score) = (Span { first: start.at, last: end.at }, score)
      }
    }
  }

  span = try best
  Loop.along(trail, span.first, span.last)
}

// Tests whether the lap is far from closing, and the walk has yet to begin a likelier one.
fn is_on_the_way(lap: Loop, found: [Loop], max_gap: F64) -> Bool {
  if lap.closes_within(max_gap) { return false }
  found.any(later => later.span.first > lap.span.first and later.likelihood() > lap.likelihood())
}

// Tests whether a loop is just the part of a sound lap that its way in cut off, by crossing it.
fn is_cut_off(trail: Trail, part: Loop, lap: Loop, max_gap: F64) -> Bool {
  if lap.has_gap(max_gap) or not trail.goes_straight(part.span.first) { return false }
  inside = trail.ahead(part.span.first, 2 * arm) else return false
  sides = plane.sides(lap.ring)
  trail.marks[part.span.first..inside.at].any(mark => plane.is_deep(mark.point, sides, touching))
}

// In degrees. Two headings that differ by less than this are in line.
const in_line = 20.0

// In degrees. A line that closes a lap may stand for one corner, but not for a zigzag. Drift alone
// can make it seem to turn a little one way and then back.
const sharpest_closing = 120.0
const widest_zigzag = 30.0

// Tests whether the stretch is better read as a spur. `around` has the loops that begin before it
// and end after it.
fn is_spur(trail: Trail, lap: Loop, around: [Loop], max_gap: F64) -> Bool {
  (start, end) = (trail.marks[lap.span.first], trail.marks[lap.span.last])
  (leaving, arriving) = (trail.heading(start.at, arm), trail.heading(end.at, -arm))

  // A spur's tip may just happen to be near the end of a lap that stops far short.
  is_whole = lap.closes_within(min(widest_path, max_gap))
  bend = closing_bend(trail, lap.span)
  most_bend = min(sharpest_closing, degrees_between(arriving, leaving) + 2 * widest_zigzag)
  if not is_whole and lap.closes_within(max_gap) and bend > most_bend { return true }

  other = around.first_where(each_loop => not each_loop.is_open())
    else around.max_by(each_loop => each_loop.score())
    else return false
  is_better = other.is_open() and lap.score() > other.score()
  if trail.marks[other.span.last].walked <= end.walked + touching { return not is_better }

  // A spur may reach across the field. Then the walk goes straight past it, and around more ground
  // than a corner would add.
  passes = degrees_between(arriving, trail.heading(end.at, arm)) < in_line
  if not is_whole { return passes or not is_better }
  opening = other.opening else 0
  passes
    and trail.goes_straight(end.at)
    and degrees_between(arriving, leaving) > in_line
    and other.extent().area - lap.extent().area > corner_area(opening)
}

// A stretch that's walked twice is only known to be boundary if the lap comes back to its far end.
// If an open lap begins on one and doesn't, this returns the line from the lap's end to that turn.
pub fn short_of_turn(trail: Trail, lap: Span, max_gap: F64) -> Segment? {
  (start, end) = (trail.marks[lap.first], trail.marks[lap.last])
  second_half = Span { ..lap, first: (lap.first + lap.last) / 2 }
  turn = try turning_points(trail)
    .last_where(at => at < second_half.first and doubles_back(trail, at, start))
  tip = trail.marks[turn].point
  nearest = trail.nearest(second_half, tip, guess: end.at)
  if distance(nearest.point, tip) <= min(widest_path, max_gap) { return none }
  Segment { start: end.point, end: tip }
}

// Tests whether a lap that begins at `start` sets off back along the way to the turn.
fn doubles_back(trail: Trail, turn: Size, start: Mark) -> Bool {
  // If the two passes don't touch, the lap may begin on either.
  sets_off = trail.marks[turn].walked + (start.walked - trail.marks[turn].walked).abs()
  back = retraced(trail, Span { first: turn, last: trail.marks.size - 1 })
  if trail.marks[back.last].walked < sets_off or is_wedge(trail, back) { return false }

  // Drift can part the passes by a meter in three. Any more, and they only meet at an angle.
  way = plane.sides(trail.marks[..turn + 1].map(mark => mark.point))[..turn]
  [widest_path, 2 * widest_path, 3 * widest_path].any(leg => {
    plane.farthest_from(way, trail.between(sets_off, sets_off + leg)) <= leg / 3
  })
}

// Tests whether the way there and the way back are two straight lines, which draw steadily apart.
// Passes along one stretch only part where one of them turns off it.
fn is_wedge(trail: Trail, back: Span) -> Bool {
  turn = trail.marks[back.first].walked
  length = trail.marks[back.last].walked - turn
  trail.line_along(turn - length, turn, touching / 2) is not none
    and trail.line_along(turn, turn + length, touching / 2) is not none
}

// A spur across a field can close a part of it, which then looks like a lap with a way in and a way
// out. This returns the field, if those ways look more like the rest of its boundary.
pub fn unfinished_field(path: [Point], lap: Loop, max_gap: F64, min_area: F64) -> Loop? {
  trail = Trail.of(path)
  if not may_outweigh(trail, lap) { return none }
  spurs = turning_points(trail).filter_map(turn => spur_at(trail, turn))
  if spurs.is_empty() { return none }

  rest = trail.marks.filter(mark => not spurs.any(spur => spur.from < mark.walked < spur.to))
  direct = rest.map(mark => mark.point)
  field = try loops.find_loops(direct, min_area).first_where(wider => {
    (first, last) = (rest[wider.span.first], rest[wider.span.last])
    not wider.closes_within(max_gap)
      and spurs.any(spur => first.walked <= spur.from and spur.to <= last.walked)
      and wider.surrounds(lap)
      and outweighs(Trail.of(direct), wider, lap)
  })

  field.placed(rest[field.span.first].at, rest[field.span.last].at)
}

// A stretch that's walked out and back, in meters along the trail.
data Spur { from: F64, to: F64 }

fn spur_at(trail: Trail, tip: Size) -> Spur? {
  var length = 0.0
  while spread_at(trail, tip, length + 1) * (length + 1) <= min_width { length += 1 }
  if length < arm { return none }
  Spur { from: trail.marks[tip].walked - length, to: trail.marks[tip].walked + length }
}

// Tests whether an open loop takes in too much ground beyond the lap to be just its ways in and
// out.
fn outweighs(trail: Trail, wider: Loop, lap: Loop) -> Bool {
  (area, opening) = (lap.extent().area, wider.opening else 0)
  beyond = wider.extent().area - area
  if beyond <= corner_area(opening) { return false }

  // Ways that draw together lack a corner at most, and ways that run side by side lack a side.
  bend = closing_bend(trail, wider.span)
  (bend <= sharpest_closing and beyond > area / 2) or (bend <= 180 + in_line and beyond > 2 * area)
}

// This only saves time. It's a looser test of a few spans, which spares most walks a search.
fn may_outweigh(trail: Trail, lap: Loop) -> Bool {
  area = lap.extent().area
  for last in 0..trail.marks.size by 4 {
    for first in 0..last by 4 {
      beyond = trail.extent(first, last).area - area
      closing = trail.marks[first].point.minus(trail.marks[last].point)
      if beyond <= max(area / 4, closing.dot(closing) / 5) { continue }
      if beyond > area or closing_bend(trail, Span { first, last }) <= 150 { return true }
    }
  }

  false
}

// Returns how far the walk would have to turn, in degrees, to go from the span's end to its start.
fn closing_bend(trail: Trail, span: Span) -> F64 {
  closing = trail.marks[span.first].point.minus(trail.marks[span.last].point)
  degrees_between(trail.heading(span.last, -arm), closing)
    + degrees_between(closing, trail.heading(span.first, arm))
}

// Tests whether an earlier loop is a lap in its own right, and not just part of the way in.
fn comes_first(earlier: Loop, lap: Loop, max_gap: F64) -> Bool {
  is_likelier = earlier.likelihood() > lap.likelihood()
  if not earlier.closes_within(max_gap) { return is_likelier and not lap.closes_within(max_gap) }
  if is_likelier or earlier.is_open() { return is_likelier }

  // The walk may have gone on to cover a gap in the earlier lap.
  not earlier.has_gap(max_gap) or (lap.has_gap(max_gap) and earlier.span.last <= lap.span.first)
}
