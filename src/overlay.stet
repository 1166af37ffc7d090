// Lays one ring over another, and cuts the ground that they share, or don't, into convex pieces.
import ./plane { Point, Segment }

pub type Part = shared | only_first

// Neither ring may cross itself. Each piece has four corners, of which two may be the same.
//
// The ground is cut from south to north at every corner and crossing. No sides cross between two
// cuts, so there the ground between one side and the next is all of one kind.
pub fn pieces(first: [Point], second: [Point], part: Part) -> List<List<Point>> {
  (first_sides, second_sides) = (plane.sides(first), plane.sides(second))
  var cuts = (first + second).map(corner => corner.x)
  for a in first_sides {
    for b in second_sides {
      if crossing_x(a, b) is some(x) { cuts.push(x) }
    }
  }

  cuts.sort_by(x => x)
  cuts.dedup()

  var found = List<List<Point>>()
  for at in 1..cuts.size {
    (west, east) = (cuts[at - 1], cuts[at])
    var edges = List<Edge>()
    add_edges(edit edges, first_sides, west, east, is_first: true)
    add_edges(edit edges, second_sides, west, east, is_first: false)
    edges.sort_by(edge => edge.height())

    var in_first = false, in_second = false
    for above in 1..edges.size {
      (south, north) = (edges[above - 1], edges[above])
      if south.is_first { in_first = not in_first } else { in_second = not in_second }
      if in_first and in_second == (part is :shared) and south.height() < north.height() {
        found.push([south.west, south.east, north.east, north.west])
      }
    }
  }

  found
}

// The part of a side that's between two cuts.
data Edge { west: Point, east: Point, is_first: Bool }

fn Edge.height(self) -> F64 { (@west.y + @east.y) / 2 }

fn add_edges(edit edges: List<Edge>, sides: [Segment], west: F64, east: F64, is_first: Bool) {
  for side in sides {
    if (side.start.x <= west) == (side.end.x <= west) { continue }
    edges.push(Edge {
      west: Point { x: west, y: side.y_at(west) },
      east: Point { x: east, y: side.y_at(east) },
      is_first,
    })
  }
}

// Returns where one side passes from south of the other to north of it. Sides that only touch, or
// run due north, do so at a corner's cut.
fn crossing_x(a: Segment, b: Segment) -> F64? {
  west = max(min(a.start.x, a.end.x), min(b.start.x, b.end.x))
  east = min(max(a.start.x, a.end.x), max(b.start.x, b.end.x))
  if west >= east { return none }

  (before, after) = (a.y_at(west) - b.y_at(west), a.y_at(east) - b.y_at(east))
  if before * after < 0 { west + (east - west) * before / (before - after) } else { none }
}
