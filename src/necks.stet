// Looks at the places where a ring nearly touches itself.
//
// The GPS drifts, so a path that's walked out and back may never touch itself, and is left on the
// ring as a spur. What tells a spur from the tip of a pointed field is that the ring opens out
// suddenly at its base.
import ./extents { Extent }
import ./loops
import ./measures { widest_path }
import ./plane { Point, distance }
import ./trails { Trail }

// Corners `first` and `last` are close together, with the lobe between them. The rest of the ring
// is the body. `last` counts on past the end of the ring.
data Neck { first: Size, last: Size, lobe: Extent, body: Extent }

// This is positive for a lobe that's thinner than `widest_path`.
fn Neck.thinness(self, ring: [Point]) -> F64 {
  across = distance(ring[@first], ring[@last % ring.size])
  (@lobe.perimeter - 2 * across) * widest_path / 2 - @lobe.area
}

fn Neck.body_of(self, ring: [Point]) -> List<Point> {
  claim loops.are_from(result, ring)

  List.filled_by(@first + ring.size + 1 - @last, at => ring[(@last + at) % ring.size])
}

// Cuts off each spur, by a line that's no longer than `max_gap`.
pub fn without_spurs(take ring: List<Point>, max_gap: F64) -> List<Point> {
  claim loops.are_from(result, old ring)

  var rest = ring
  while necks(rest, min(widest_path, max_gap)).max_by(neck => neck.thinness(rest)) is some(spur)
      and spur.thinness(rest) > 0 {
    rest = spur.body_of(rest)
  }

  rest
}

// Tests whether the ring is really two areas that are joined by a path.
pub fn is_pinched(ring: [Point], min_area: F64) -> Bool { not pinches(ring, min_area).is_empty() }

// Returns those areas. Each may come several times, cut off at slightly different places.
pub fn pinched_parts(ring: [Point], min_area: F64) -> List<List<Point>> {
  pinches(ring, min_area).map(neck => neck.body_of(ring))
}

fn pinches(ring: [Point], min_area: F64) -> List<Neck> {
  whole = plane.area(ring)

  // A lobe that points inward is ground that's left out, and makes the body larger than the whole.
  necks(ring, widest_path).filter(neck => [neck.lobe, neck.body].all(part => {
    min_area <= part.area < whole and part.is_wider_than_path()
  }))
}

fn necks(ring: [Point], max_across: F64) -> List<Neck> {
  trail = Trail.of(ring + ring)
  var found = List<Neck>()
  for first in 0..ring.size {
    var next = first + 2
    while next < first + ring.size - 1 {
      last = next
      across = distance(trail.marks[first].point, trail.marks[last].point)
      next = trail.skip(last, across - max_across)
      if across > max_across { continue }

      // A lobe that's shorter than this is just a corner.
      lobe = trail.extent(first, last)
      if lobe.perimeter < 6 * across or not opens_out(trail, last, first + ring.size) { continue }
      found.push(Neck { first, last, lobe, body: trail.extent(last, first + ring.size) })
    }
  }

  found
}

// Tests whether the two ends of this part of the trail lead well away from each other.
fn opens_out(trail: Trail, first: Size, last: Size) -> Bool {
  marks = trail.marks[first..last + 1]
  reach = 2 * widest_path
  after = marks.first_where(mark => mark.walked >= marks[0].walked + reach) else return false
  before =
    marks.last_where(mark => mark.walked <= trail.marks[last].walked - reach) else return false
  after.walked < before.walked and distance(after.point, before.point) >= reach
}
