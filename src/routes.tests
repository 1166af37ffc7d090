import ./shapes { laps, path_through, points, rectangle }

fn Route.every_loop(self) -> List<Loop> {
  [@all_loops, @candidates, @to_turn.laps, @to_turn.doubtful_laps, @way_in.other_readings].flat_map(
    found => found
  )
    + @way_out.other_readings
    + @loops_between_ways()
}

// Tests whether the loop's ring lies on the part of the path that its span names.
fn is_placed(found: Loop, path: [Point]) -> Bool {
  found.ring.all(point => path[found.span.first..found.span.last + 1].has(point))
}

test "a route's loops count from the start of the whole path, once its ways are off" {
  hedge = points([(0, -60), (0, 0), (40, 0)])
  lap = points([(40, 0), (0, 0), (0, 50), (80, 50), (80, 0), (40, 0)])
  path = path_through(each(hedge, points([(40, 90)])) + lap + points([(60, 90)]))
  route = Route.of(path, 15, 200)
  expect route.candidates[0].span.first >= 88
  expect route.every_loop().all(found => is_placed(found, path))
}

type Coordinate = Int where 0 <= it <= 12  // in tens of meters
type Scribble = List<(Coordinate, Coordinate)> where 1 <= it.size <= 5

test "every loop of a route is where its span says, whichever search found it" (
  before: Scribble,
  after: Scribble,
  gap_at: u8,
) {
  ends = [before, after].map(way => way.map(((x, y)) => Point { x: F64(10 * x), y: F64(10 * y) }))
  whole = path_through(ends[0] + laps(rectangle(20, 30, 80, 50), 1) + ends[1])
  for path in [whole, whole[..gap_at] + whole[min(Int(gap_at) + 20, whole.size)..]] {
    expect Route.of(path, 15, 200).every_loop().all(found => is_placed(found, path))
  }
}
