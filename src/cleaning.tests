import random
import ./phone { record_path }
import ./shapes { points }

// A walk east at a meter a second. `north` gives each fix's error.
fn eastward(size: Size, north: fn(Int) -> F64) -> List<Sample> {
  record_path(List.filled_by(size, at => Point { x: F64(at), y: north(at) }))
}

test "a jump is dropped, and nothing else" {
  (size, height) = (each(1, 5, 40), each(14.0, 300.0, 5e6))
  track = eastward(100, at => if 20 <= at < 20 + size { height } else { 0 })
  expect without_jumps(track) == track[..20] + track[20 + size..]
}

test "a jump that comes back by several leaps is dropped" {
  track = eastward(9, at => [0.0, 0.0, 0.0, 90.0, -70.0, 30.0, 0.0, 0.0, 0.0][at])
  expect without_jumps(track) == track[..3] + track[6..]
}

test "a leap that's never undone is kept" {
  track = eastward(100, at => if at < 20 { 0 } else { 50 })
  expect without_jumps(track) == track
}

test "a track is split where a step is beyond the allowed gap, and only there" {
  track = record_path(points([(0, 0), (15, 0), (30.01, 0), (40, 0), (40, 90)]))
  expect split_at_gaps(track, 15).map(stretch => stretch.samples.size) == [2, 2, 1]
  expect split_at_gaps([], 15).is_empty()
}

test "a path keeps the stretch's ends, and has no long steps" {
  track = eastward(4, _ => 0).map(s => Sample { seconds: s.seconds * 9, point: s.point.times(11) })
  path = split_at_gaps(track, 15)[0].path(2)
  expect path[0] == track[0].point and path.last() == track[3].point
  expect every i in 1..path.size { distance(path[i - 1], path[i]) <= 2 }
}

test "a long pause leaves no scribble" {
  var rng = random.new(each(0..256))
  standing = List.filled_by(600, _ => Point { x: 46 + rng.float() * 8, y: rng.float() * 8 - 4 })
  line = eastward(100, _ => 0).map(sample => sample.point)
  path = split_at_gaps(record_path(line[..50] + standing + line[50..]), 15)[0].path(2)
  expect path.all(point => point.y.abs() < 1)
}

test "jitter is averaged out" {
  path = split_at_gaps(eastward(50, at => if at % 2 == 0 { 2 } else { -2 }), 15)[0].path(2)
  expect path.filter(point => 2 <= point.x <= 47).all(point => point.y.abs() < 0.5)
}

// An agent goes some meters east and north between two fixes, at a walk, and may stand there.
type Meters = Int where -14 <= it <= 14
data Move { east: Meters, north: Meters, is_slow: Bool, pauses: Bool }

test "a path never strays from the fixes, nor leaves one of them far behind" (moves: List<Move>) {
  var track: List<Sample> = [Sample { seconds: 0, point: Point { x: 0, y: 0 } }]
  for move in moves {
    last = track[track.size - 1]
    step = Point { x: F64(move.east), y: F64(move.north) }
    seconds = last.seconds + 1 + step.length() * if move.is_slow { 4 } else { 0.5 }
    for waited in 0..if move.pauses { 60 } else { 1 } {
      track.push(Sample { seconds: seconds + F64(waited), point: last.point.plus(step) })
    }
  }

  // A pause moves a fix by up to 8 m, and smoothing by up to 2 m more.
  (fixes, path) = (track.map(sample => sample.point), walked_path(track, 15, 2))
  recorded = plane.sides(fixes)[..fixes.size - 1].filter(step => step.length() <= 15)
    + fixes.map(fix => plane.Segment { start: fix, end: fix })
  expect plane.farthest_from(recorded, path) <= 10

  // Two pauses that are side by side count as one.
  expect fixes.all(fix => path.any(point => distance(point, fix) <= 20))
}
