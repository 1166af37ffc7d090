// The outline that's exported for a field. Its rules are stated on the whole numbers that are
// written out, so no rounding can break them afterward.
import ./earth { Decimals, Position, all_decimals }

pub type CornerLimit = Int where it >= 3, "an outline needs at least 3 corners"

pub type Outline {
  pub readonly corners: List<Position>,
  pub readonly limit: CornerLimit,
  pub readonly decimals: Decimals,
}
  claim 3 <= @corners.size <= @limit
  claim is_simple(@corners)
  claim every corner in @corners {
    earth.fits(corner.longitude, @decimals) and earth.fits(corner.latitude, @decimals)
  }

// Returns none if the corners break a rule.
pub fn Outline.of(corners: [Position], limit: CornerLimit) -> Outline? {
  claim (result is not none) == (3 <= corners.size <= limit and is_simple(corners))
  claim if result is some(outline) { outline.corners == corners and outline.limit == limit }
  claim if result is some(outline) { outline.decimals == all_decimals }

  if corners.size < 3 or corners.size > limit { return none }
  for i in 0..corners.size {
    if not is_clear_side(corners, i) { return none }
  }

  Outline { corners, limit, decimals: all_decimals }
}

// Returns none if the rounded sides cross or touch, or have no ground between them.
pub fn Outline.rounded(self, decimals: Decimals) -> Outline? {
  claim if decimals == all_decimals { result == self }
  claim if result is some(outline) {
    outline.decimals == min(decimals, @decimals) and outline.limit == @limit
  }

  // No corner is made up, or moved to anywhere but its nearest place.
  claim if result is some(outline) and decimals < @decimals {
    every kept in outline.corners { @corners.any(corner => corner.rounded(decimals) == kept) }
  }

  if decimals >= @decimals { return self }

  turns = only_turns(@corners.map(corner => corner.rounded(decimals)))
  simple = try Outline.of(if is_clockwise(turns) { turns.reversed() } else { turns }, @limit)
  Outline { ..simple, decimals }
}

// Leaves out each corner that's in line with its neighbors, which changes no ground. It may be the
// same as one of them, on a straight side, or the tip of a spike with no width.
fn only_turns(take corners: List<Position>) -> List<Position> {
  claim every kept in result { (old corners).has(kept) }

  while corner_in_line(corners) is some(at) { corners.remove(at) }
  corners
}

fn corner_in_line(corners: [Position]) -> Size? {
  for i in 0..corners.size {
    at = next(corners, i)
    if side(corners, i).turn_to(side(corners, at).end) == 0 { return at }
  }

  none
}

// Rounding can turn a thin outline over, by moving a corner past the opposite side.
fn is_clockwise(corners: [Position]) -> Bool {
  var twice_area: i128 = 0
  for i in 0..corners.size { twice_area += side(corners, i).turn_to(corners[0]) }
  twice_area < 0
}

// Returns the corners, and then the first one again.
pub fn Outline.closed_ring(self) -> List<Position> {
  claim result.size == @corners.size + 1 and result[..@corners.size] == @corners
  claim result[result.size - 1] == result[0]

  @corners + [@corners[0]]
}

pub fn Outline.area(self) -> F64 { earth.area(@corners) }

// Every corner is a real turn, so no side folds back along its neighbor, and sides that aren't
// neighbors are apart.
spec fn is_simple(corners: [Position]) -> Bool {
  every i in 0..corners.size {
    side(corners, i).turn_to(side(corners, next(corners, i)).end) != 0 and every j in 0..i {
      next(corners, j) == i
        or next(corners, i) == j
        or are_apart(side(corners, i), side(corners, j))
    }
  }
}

// Tests that side i ends in a turn, and keeps away from the sides before it.
fn is_clear_side(corners: [Position], i: Size) -> Bool {
  if side(corners, i).turn_to(side(corners, next(corners, i)).end) == 0 { return false }
  for j in 0..i {
    are_neighbors = next(corners, j) == i or next(corners, i) == j
    if not are_neighbors and not are_apart(side(corners, i), side(corners, j)) { return false }
  }

  true
}

pub data Side { start: Position, end: Position }

fn next(corners: [Position], i: Size) -> Size {
  if i + 1 < corners.size { i + 1 } else { 0 }
}

fn side(corners: [Position], i: Size) -> Side {
  Side { start: corners[i], end: corners[next(corners, i)] }
}

// This is positive if the position is to the left of the side's line, and 0 if it's on that line.
fn Side.turn_to(self, position: Position) -> i128 {
  i128(@end.longitude - @start.longitude) * (position.latitude - @start.latitude)
    - i128(@end.latitude - @start.latitude) * (position.longitude - @start.longitude)
}

fn are_apart(a: Side, b: Side) -> Bool {
  a.line_misses(b) or b.line_misses(a) or a.is_west_or_south_of(b) or b.is_west_or_south_of(a)
}

fn Side.line_misses(self, other: Side) -> Bool {
  (first, last) = (@turn_to(other.start), @turn_to(other.end))
  (first > 0 and last > 0) or (first < 0 and last < 0)
}

fn Side.is_west_or_south_of(self, other: Side) -> Bool {
  max(@start.longitude, @end.longitude) < min(other.start.longitude, other.end.longitude)
    or max(@start.latitude, @end.latitude) < min(other.start.latitude, other.end.latitude)
}

// `is_simple` shares its tests with the code, so the lemmas below check those against geometry.

// The point that's s/n of the way along a is also t/n of the way along b.
spec fn meet_at(a: Side, b: Side, s: Int, t: Int, n: Int) -> Bool {
  n > 0
    and 0 <= s <= n
    and 0 <= t <= n
    and blend(a.start.longitude, a.end.longitude, s, n)
      == blend(b.start.longitude, b.end.longitude, t, n)
    and blend(a.start.latitude, a.end.latitude, s, n)
      == blend(b.start.latitude, b.end.latitude, t, n)
}

// n times the number that's s/n of the way from `first` to `last`.
spec fn blend(first: Int, last: Int, s: Int, n: Int) -> Int { (n - s) * first + s * last }

pub proof fn sides_that_meet_are_not_apart(a: Side, b: Side, s: Int, t: Int, n: Int) {
  require meet_at(a, b, s, t, n)
  claim not are_apart(a, b)

  meeting_is_on_the_line(a, b, s, t, n)
  meeting_is_on_the_line(b, a, t, s, n)
  blend_is_between(a.start.longitude, a.end.longitude, s, n)
  blend_is_between(b.start.longitude, b.end.longitude, t, n)
  blend_is_between(a.start.latitude, a.end.latitude, s, n)
  blend_is_between(b.start.latitude, b.end.latitude, t, n)
}

pub proof fn neighbors_meet_only_at_their_corner(a: Side, b: Side, s: Int, t: Int, n: Int) {
  require a.end == b.start, a.turn_to(b.end) != 0, meet_at(a, b, s, t, n)
  claim t == 0

  meeting_is_on_the_line(a, b, s, t, n)
}

proof fn meeting_is_on_the_line(a: Side, b: Side, s: Int, t: Int, n: Int) {
  require meet_at(a, b, s, t, n)
  claim blend(a.turn_to(b.start), a.turn_to(b.end), t, n) == 0
  claim not a.line_misses(b)
}

proof fn blend_is_between(first: Int, last: Int, s: Int, n: Int) {
  require 0 <= s <= n
  claim n * min(first, last) <= blend(first, last, s, n) <= n * max(first, last)
}
