// Finds the fields that cover the same ground, and tells which of them are in dispute.
import ./depth { Ground }
import ./doubt
import ./earth { Position }
import ./outline { Outline }
import ./survey { Survey }

// `first` and `second` are indexes of the outlines, and the area is in square meters.
pub data Overlap { first: Size, second: Size, area: F64, ground: Ground }

// Less than this, about the size of a hand, may just come from rounding a shared side.
const least_overlap = 0.01

pub fn find_overlaps(outlines: [Outline]) -> List<Overlap> {
  // Every pair that overlaps is listed, and no other.
  claim every second in 0..outlines.size { lists_overlaps(outlines, result, second, second) }
  claim every found in result {
    found.first < found.second < outlines.size
      and overlap(outlines[found.first], outlines[found.second])
      and identical(found.ground, shared_ground(outlines[found.first], outlines[found.second]))
  }

  boxes = outlines.map(box_around)
  var overlaps = List<Overlap>()
  for second in 0..outlines.size {
    invariant every done in 0..second { lists_overlaps(outlines, overlaps, done, done) }

    for first in 0..second {
      invariant every done in 0..second { lists_overlaps(outlines, overlaps, done, done) }
      invariant lists_overlaps(outlines, overlaps, second, first)

      if not boxes[first].meets(boxes[second]) { continue }
      area = earth.shared_area(outlines[first].corners, outlines[second].corners)
      if area >= least_overlap {
        ground = depth.measure(outlines[first], outlines[second], :shared)
        overlaps.push(Overlap { first, second, area, ground })
      }
    }
  }

  overlaps
}

pub spec fn overlap(a: Outline, b: Outline) -> Bool {
  box_around(a).meets(box_around(b)) and earth.shared_area(a.corners, b.corners) >= least_overlap
}

pub spec fn shared_ground(a: Outline, b: Outline) -> Ground { depth.measure(a, b, :shared) }

// The outline's overlaps with the first `count` outlines are all listed.
spec fn lists_overlaps(outlines: [Outline], overlaps: [Overlap], second: Int, count: Int) -> Bool {
  every first in 0..count {
    if overlap(outlines[first], outlines[second]) {
      any found in overlaps { found.first == first and found.second == second }
    }
  }
}

pub type Kind = drift | unsure | duplicate | dispute

// The surveys are those whose outlines overlap.
pub fn Overlap.kind(self, a: Survey, b: Survey, max_drift: F64) -> Kind {
  claim if @ground.is_deeper_than(max_drift) { result is not :drift }

  // Nobody is said to be in dispute with themselves, or on the word of a rough outline.
  claim if result is :dispute {
    a.walk.farmer != b.walk.farmer and not (a.is_rough or b.is_rough)
  }

  is_shallow = not @ground.is_deeper_than(max_drift)
  if is_shallow and @area <= min(a.outline.area(), b.outline.area()) / 2 { return :drift }
  if doubt.is_in_doubt(@ground, a, b) { return :unsure }
  if a.walk.farmer == b.walk.farmer { :duplicate } else { :dispute }
}

data Bounds { west: Int, east: Int, south: Int, north: Int }

fn box_around(shape: Outline) -> Bounds {
  claim every corner in shape.corners { result.has(corner) }

  Position { longitude, latitude } = shape.corners[0]
  var box = Bounds { west: longitude, east: longitude, south: latitude, north: latitude }
  for corner in shape.corners {
    (box.west, box.east) = (min(box.west, corner.longitude), max(box.east, corner.longitude))
    (box.south, box.north) = (min(box.south, corner.latitude), max(box.north, corner.latitude))
  }

  box
}

spec fn Bounds.has(self, position: Position) -> Bool {
  @west <= position.longitude <= @east and @south <= position.latitude <= @north
}

fn Bounds.meets(self, other: Bounds) -> Bool {
  claim every position: Position {
    if @has(position) and other.has(position) { result }
  }

  @west <= other.east and other.west <= @east and @south <= other.north and other.south <= @north
}
