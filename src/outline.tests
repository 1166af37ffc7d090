fn corners(pairs: [(Int, Int)]) -> List<Position> {
  pairs.map(((longitude, latitude)) => Position { longitude, latitude })
}

fn is_accepted(pairs: [(Int, Int)]) -> Bool { Outline.of(corners(pairs), 8) is not none }

test "an outline has from 3 corners up to the limit, and its ring is closed" {
  square = corners([(0, 0), (4, 0), (4, 4), (0, 4)])
  expect Outline.of(square, 4)?.closed_ring() == corners([(0, 0), (4, 0), (4, 4), (0, 4), (0, 0)])
  expect Outline.of(square, 3) is none and Outline.of(square[..2], 3) is none
}

test "concave outlines are accepted, even with two sides on one line" {
  expect is_accepted([(0, 0), (6, 0), (6, 4), (4, 4), (4, 2), (2, 2), (2, 4), (0, 4)])
}

test "an outline that crosses, touches or retraces itself is refused" {
  expect not is_accepted([(0, 0), (4, 4), (4, 0), (0, 4)])
  expect not is_accepted([(0, 0), (4, 0), (4, 4), (2, 0), (0, 4)])
  expect not is_accepted([(0, 0), (4, 0), (2, 0)])
  expect not is_accepted([(0, 0), (4, 0), (4, 0), (0, 4)])
  expect not is_accepted([(0, 0), (4, 0), (0, 4), (0, 0), (4, 0), (0, 4)])
}

test "the largest coordinates don't overflow" {
  (east, north) = (1_800_000_000, 900_000_000)
  expect is_accepted([(-east, -north), (east, -north), (east, north), (-east, north)])
}

// With five decimals, corners go to multiples of 100.
fn after_rounding(pairs: [(Int, Int)]) -> List<Position>? {
  exact = Outline.of(corners(pairs), 8) else panic("it's simple before it's rounded")
  exact.rounded(5)?.corners
}

test "rounding moves each corner, and keeps their order" {
  expect after_rounding([(-49, -50), (449, 12), (450, 351), (3, 420)])
    == corners([(0, -100), (400, 0), (500, 400), (0, 400)])
}

test "a corner that's no longer a turn is left out" {
  pairs: List<(Int, Int)> = each(
    [(0, 0), (380, 0), (400, 20), (400, 400), (0, 400)],   // Two corners become one.
    [(20, 0), (400, 0), (400, 400), (0, 400), (0, 20)],    // So do the last and the first.
    [(0, 0), (200, -30), (400, 0), (400, 400), (0, 400)],  // A bend is straightened.
    [(0, 0), (400, 0), (400, 180), (900, 180), (900, 220), (400, 220), (400, 400), (0, 400)],
    [(0, 0), (400, 0), (400, 180), (100, 200), (400, 220), (400, 400), (0, 400)],
  )

  expect after_rounding(pairs) == corners([(0, 0), (400, 0), (400, 400), (0, 400)])
}

test "an outline that rounding turns over still runs counterclockwise" {
  expect after_rounding([(0, 0), (200, 51), (1000, 349)])
    == corners([(1000, 300), (200, 100), (0, 0)])
}

test "an outline that rounding flattens, pinches or crosses is refused" {
  expect after_rounding([(0, 0), (40, 0), (0, 40)]) is none
  expect after_rounding([(0, -40), (900, -40), (900, 40), (0, 40)]) is none
  expect after_rounding([(0, 0), (400, 0), (400, 400), (200, 40), (0, 400)]) is none
  expect after_rounding([(0, 0), (1000, 60), (1000, 400), (300, 40), (0, 400)]) is none
}

// The corners are close together beside the 100 units that they're rounded to.
type Near = Int where -300 <= it <= 300
type Pairs = List<(Near, Near)> where 3 <= it.size <= 6

fn twice_the_area(ring: [Position]) -> Int {
  List
    .filled_by(ring.size, at => {
      (a, b) = (ring[at], ring[(at + 1) % ring.size])
      a.longitude * b.latitude - a.latitude * b.longitude
    })
    .sum()
}

test "a rounded outline has the ground between all of its rounded corners" (pairs: Pairs) {
  around = pairs.map(((x, y)) => (Int(x), Int(y))).sorted_by(((x, y)) => F64(y).atan2(F64(x)))
  exact = Outline.of(corners(around), 8) else return
  moved = exact.corners.map(corner => corner.rounded(5))
  if exact.rounded(5) is some(shape) {
    expect twice_the_area(shape.corners) == twice_the_area(moved).abs()
  } else {
    expect Outline.of(moved, 8) is none
  }
}
