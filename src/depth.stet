// Measures how deep some ground is: the greatest distance from a place in it to the farther of two
// boundaries.
import ./earth { Position, Projection }
import ./figures { Tenths }
import ./outline { Outline }
import ./overlay { Part }
import ./plane { Point, Segment }

// The area is in square meters. `place` is where the depth is reached, if there's any ground.
pub data Ground { area: F64, depth: Tenths, place: Position? }

pub fn Ground.is_deeper_than(self, meters: F64) -> Bool { F64(@depth.units) / 10 > meters }

// The search may miss this much of a depth, in meters.
const slack = 0.01

// So that a depth is never too small, this is added for the slack and for the flat map's errors.
const margin = 0.05

pub fn measure(first: Outline, second: Outline, part: Part) -> Ground {
  projection = Projection.around(first.corners)
  rings = [projection.points(first.corners), projection.points(second.corners)]
  pieces = overlay.pieces(rings[0], rings[1], part)
  if pieces.is_empty() { return Ground { area: 0, depth: 0, place: none } }

  var farthest = Farthest { meters: 0, point: pieces[0][0] }
  for ring in rings { search(pieces, plane.sides(ring), edit farthest) }
  Ground {
    area: pieces.sum(piece => plane.area(piece)),
    depth: Tenths.from_float(farthest.meters + margin, :ceiling) else panic("it's on the earth"),
    place: projection.position(farthest.point) else panic("a place in an outline is on the earth"),
  }
}

data Farthest { meters: F64, point: Point }

// Looks for a place in the convex pieces that's farther from the boundary than any so far. A piece
// is halved for as long as it could hold one, and the likeliest goes first.
fn search(pieces: [List<Point>], boundary: [Segment], edit farthest: Farthest) {
  var limits = List<(F64, Size)>()
  for at, piece in pieces {
    limits.push((try_corners(piece, boundary, edit farthest), at))
  }

  limits.sort_by(((limit, _)) => -limit)
  for (limit, at) in limits {
    if limit <= farthest.meters + slack { break }
    search(halves(pieces[at]), boundary, edit farthest)
  }
}

// Tries the piece's corners, and returns a distance that no place in it exceeds.
//
// No place is farther from the boundary than the mean of its distances to any two sides, or to one
// side twice. That mean is convex, so it's greatest at a corner. With one side alone, the middle of
// a strip would have to be cut up finely from end to end.
fn try_corners(piece: [Point], boundary: [Segment], edit farthest: Farthest) -> F64 {
  var nearest = List<Segment>()
  for point in piece {
    side = boundary.min_by(side => side.distance_to(point)) else panic("an outline has sides")
    meters = side.distance_to(point)
    if meters > farthest.meters { farthest = Farthest { meters, point } }

    // Most pieces lie along a hedge, and one side rules them out.
    reach = plane.farthest_from([side], piece)
    if reach <= farthest.meters { return reach }
    nearest.push_unique(side)
  }

  var limit = F64.infinity()
  for at, a in nearest {
    for b in nearest[at..] {
      var greatest = 0.0
      for point in piece {
        greatest = max(greatest, a.distance_to(point) + b.distance_to(point))
      }

      limit = min(limit, greatest / 2)
    }
  }

  limit
}

// Cuts across the longer side of the box around the piece, so that even a sliver soon gets small.
fn halves(piece: [Point]) -> List<List<Point>> {
  var low = piece[0], high = piece[0]
  for point in piece {
    low = Point { x: min(low.x, point.x), y: min(low.y, point.y) }
    high = Point { x: max(high.x, point.x), y: max(high.y, point.y) }
  }

  (middle, size) = (plane.between(low, high, 0.5), high.minus(low))
  along = if size.x > size.y { Point { x: 1, y: 0 } } else { Point { x: 0, y: 1 } }
  var behind = List<Point>(), ahead = List<Point>()
  for side in plane.sides(piece) {
    (from, to) = (side.start.minus(middle).dot(along), side.end.minus(middle).dot(along))
    if from <= 0 { behind.push(side.start) }
    if from >= 0 { ahead.push(side.start) }
    if from * to < 0 {
      on_cut = plane.between(side.start, side.end, from / (from - to))
      behind.push(on_cut)
      ahead.push(on_cut)
    }
  }

  [behind, ahead]
}
