fn corners(pairs: [(Int, Int)]) -> List<Position> {
  pairs.map(((longitude, latitude)) => Position { longitude, latitude })
}

fn is_accepted(pairs: [(Int, Int)]) -> Bool { Outline.of(corners(pairs), 8) is not none }

test "an outline has from 3 corners up to the limit, and its ring is closed" {
  square = corners([(0, 0), (4, 0), (4, 4), (0, 4)])
  expect Outline.of(square, 4)?.closed_ring() == corners([(0, 0), (4, 0), (4, 4), (0, 4), (0, 0)])
  expect Outline.of(square, 3) is none and Outline.of(square[..2], 3) is none
}

test "concave outlines are accepted, even with two sides on one line" {
  expect is_accepted([(0, 0), (6, 0), (6, 4), (4, 4), (4, 2), (2, 2), (2, 4), (0, 4)])
}

test "an outline that crosses, touches or retraces itself is refused" {
  expect not is_accepted([(0, 0), (4, 4), (4, 0), (0, 4)])
  expect not is_accepted([(0, 0), (4, 0), (4, 4), (2, 0), (0, 4)])
  expect not is_accepted([(0, 0), (4, 0), (2, 0)])
  expect not is_accepted([(0, 0), (4, 0), (4, 0), (0, 4)])
  expect not is_accepted([(0, 0), (4, 0), (0, 4), (0, 0), (4, 0), (0, 4)])
}

test "the largest coordinates don't overflow" {
  (east, north) = (1_800_000_000, 900_000_000)
  expect is_accepted([(-east, -north), (east, -north), (east, north), (-east, north)])
}
