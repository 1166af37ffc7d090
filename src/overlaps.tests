import ./figures { Tenths }
import ./phone { survey_of }
import ./plane { Point }
import ./shapes { is_within_percent, l_shape, outline_of, points, rectangle }

fn overlaps_of(a: [Point], b: [Point]) -> List<Overlap> {
  find_overlaps([outline_of(a), outline_of(b)])
}

test "a sliver, a field inside another and a cross are all overlaps" {
  square = rectangle(0, 0, 50, 50)
  expect is_within_percent(overlaps_of(square, rectangle(49.9, 0, 50, 50))[0].area, 5, 15)
  expect is_within_percent(overlaps_of(square, rectangle(10, 10, 20, 20))[0].area, 400, 1)
  expect is_within_percent(overlaps_of(square, rectangle(20, -20, 10, 90))[0].area, 500, 1)
}

test "fields that only share a side don't overlap" {
  expect overlaps_of(l_shape(), rectangle(40, 40, 40, 40)).is_empty()
  expect overlaps_of(points([(0, 0), (70, 0), (0, 90)]), points([(70, 0), (70, 90), (0, 90)]))
    .is_empty()
}

test "an overlap gets the first kind that fits" {
  large = Survey { ..survey_of("amina", 1, rectangle(0, 0, 80, 50)), accuracy: 4 }
  small = Survey { ..survey_of("otieno", 1, rectangle(0, 0, 20, 20)), accuracy: 3 }
  (own, rough) = (Survey { ..small, walk: large.walk }, Survey { ..small, is_rough: true })
  half = small.outline.area() / 2
  cases: List<(F64, Tenths, Survey, Kind)> = [
    (half, 8.1, small, :drift),
    (half, 8.1, own, :drift),
    (half, 8.1, rough, :drift),
    (1, 8.2, small, :dispute),
    (1, 8.2, own, :duplicate),
    (1, 8.2, rough, :unsure),
    (half + 1, 7.1, small, :dispute),
    (half + 1, 7.0, small, :unsure),
    (half + 1, 7.0, own, :unsure),
  ]

  for (area, meters, other, kind) in cases {
    ground = Ground { area, depth: meters, place: none }
    found = Overlap { first: 0, second: 1, area, ground }
    expect found.kind(large, other, 8.1) == kind and found.kind(other, large, 8.1) == kind
  }
}

type Cell = Int where 0 <= it <= 5
type Length = Int where 1 <= it <= 3
data Plot { x: Cell, y: Cell, width: Length, height: Length }

fn Plot.covers(self, x: Int, y: Int) -> Bool { @x <= x < @x + @width and @y <= y < @y + @height }

test "the overlaps are those found by counting cells" (plots: List<Plot>) {
  var expected = List<(Int, Int, F64)>()
  for second in 0..plots.size {
    for first in 0..second {
      var cells = 0
      for cell in 0..64 {
        if [first, second].all(at => plots[at].covers(cell % 8, cell / 8)) { cells += 1 }
      }

      if cells > 0 { expected.push((first, second, F64(cells))) }
    }
  }

  outlines = plots.map(plot => {
    outline_of(
      rectangle(F64(plot.x * 10), F64(plot.y * 10), F64(plot.width * 10), F64(plot.height * 10))
    )
  })

  expect find_overlaps(outlines).map(o => (Int(o.first), Int(o.second), (o.area / 100).round()))
    == expected
}

// The claims measure with `shared_area`, as the code does. So the rest of this file checks it
// against a model that shares nothing with it, and cuts the outlines into triangles.

// A corner lies in each of eight directions from the center, so sides have many slopes, and are
// often shared. Lengths are in cells.
type Spoke = Int where 1 <= it <= 4
data Star { x: Cell, y: Cell, spokes: [Spoke; 8], is_clockwise: Bool }

const compass: List<(Int, Int)> = [
  (1, 0),
  (1, 1),
  (0, 1),
  (-1, 1),
  (-1, 0),
  (-1, -1),
  (0, -1),
  (1, -1),
]

fn Star.center(self) -> (Int, Int) { (2 * @x, 2 * @y) }

fn Star.corner(self, at: Int) -> (Int, Int) {
  (way, spoke) = (compass[at % 8], @spokes[at % 8])
  (@center().0 + way.0 * spoke, @center().1 + way.1 * spoke)
}

type Spot = (F64, F64)

fn spot(pair: (Int, Int)) -> Spot { (F64(pair.0), F64(pair.1)) }

// This is twice the triangle's area, and is positive if it runs counterclockwise.
fn turn(a: Spot, b: Spot, c: Spot) -> F64 { (b.0 - a.0) * (c.1 - a.1) - (b.1 - a.1) * (c.0 - a.0) }

fn Star.triangles(self) -> List<List<Spot>> {
  List.filled_by(8, at => [spot(@center()), spot(@corner(at)), spot(@corner(at + 1))])
}

// Keeps the part of a convex ring that's to the left of the line from a to b.
fn left_part(ring: [Spot], a: Spot, b: Spot) -> List<Spot> {
  var kept = List<Spot>()
  for at, from in ring {
    to = ring[(at + 1) % ring.size]
    (before, after) = (turn(a, b, from), turn(a, b, to))
    if before >= 0 { kept.push(from) }
    if before * after < 0 {
      share = before / (before - after)
      kept.push((from.0 + (to.0 - from.0) * share, from.1 + (to.1 - from.1) * share))
    }
  }

  kept
}

fn shared_cells(first: Star, second: Star) -> F64 {
  var total = 0.0
  for triangle in first.triangles() {
    for other in second.triangles() {
      var part = copy triangle
      for at in 0..3 { part = left_part(part, other[at], other[(at + 1) % 3]) }
      for at in 2..part.size { total += turn(part[0], part[at - 1], part[at]) / 2 }
    }
  }

  total
}

// A cell's side is in the units of a Position, which are about a centimeter.
fn Star.outline(self, origin: Position, cell: Int) -> Outline {
  var corners = List<Position>()
  for at in 1..=8 {
    (x, y) = @corner(at)
    if turn(spot(@corner(at - 1)), spot((x, y)), spot(@corner(at + 1))) == 0 { continue }
    corners.push(Position {
      longitude: origin.longitude + x * cell,
      latitude: origin.latitude + y * cell,
    })
  }

  Outline.of(if @is_clockwise { corners.reversed() } else { corners }, 8)
    else panic("a star is simple")
}

type East = Int where -179 <= it <= 179
type North = Int where -70 <= it <= 70

test "an overlap is found and measured as clipping triangles would, at any size and place" (
  first: Star,
  second: Star,
  east: East,
  north: North,
) {
  origin = Position { longitude: east * 10_000_000, latitude: north * 10_000_000 }
  for cell in [3, 10, 1000] {
    // A degree is 111.3 km on a round earth, whose areas are within 1% of the real one's.
    cell_area = (F64(cell) * 0.01113).powi(2) * F64(north).to_radians().cos()
    expected = shared_cells(first, second) * cell_area
    found = find_overlaps([first.outline(origin, cell), second.outline(origin, cell)])
    match found[..] {
      [] => expect expected < 0.0101
      [only] => expect expected > 0.0099 and is_within_percent(only.area, expected, 1)
      else => panic("a pair is listed once")
    }
  }
}
