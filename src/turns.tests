// These judge whole walks, since what counts is the field that's left once the way is gone.
import ./circuit { NoCircuit }
import ./phone { record, record_path, with_hole, with_noise }
import ./shapes { is_within_percent, laps, path_through, points, rectangle }
import ./usual_field { FirstGap, GapSize, Start, beyond, boundary_from }
import ./verdicts { area_of, is_same_gap, is_the_field, refusal_of, reported_gap, rounding }

// From the road, and along the south side of a field of 4,000 square meters.
fn hedge() -> List<Point> { points([(0, -60), (0, 0)]) }

// It goes west from the middle of the south side.
fn lap() -> List<Point> {
  points([(40, 0), (0, 0), (0, 50), (80, 50), (80, 0), (40, 0)])
}

test "a way in ends where the agent turns round, and only counts if the lap doubles back" {
  expect way_to_turn(path_through(hedge() + lap()), 15, 200).size == 100
  expect way_to_turn(path_through(hedge() + lap().reversed()), 15, 200) == WayToTurn { size: 0 }
}

test "the agent may wander, or find the farmer outside the field" {
  way = each(
    points([(60, 0), (20, 0)]),
    points([(20, 0), (20, -20), (20, 0)]),
    points([(110, 0)]),
    points([(40, 0), (40, -25)]),
    // The way is 6 m outside the hedge.
    points([(0, -6), (40, -6)]),
  )

  expect is_the_field(record(hedge() + way + lap()))
}

test "the agent may wait for the farmer, or lose the signal on the way" {
  path = path_through(hedge() + lap())
  waiting = record_path(path[..100] + List.filled(120, path[100]) + path[100..])
  expect is_the_field(each(waiting, with_hole(record_path(path), each(20, 50, 70), 25)))
}

test "a way in may cross the field before it follows the hedge" {
  way = each(
    points([(20, 90), (20, 0)]),
    // It passes the place where it came in, and so closes a loop of its own.
    points([(-40, 15), (60, 50), (0, 50), (0, 0)]),
  )

  expect is_the_field(record(way + lap()))
}

test "a short stretch counts if little may be closed, or if it's the end of a strip" {
  short = hedge() + points([(8, 0)]) + lap()[1..5] + points([(8, 0)])
  expect is_within_percent(area_of(record(short), max_gap: 3), 4000, 2)

  strip = points([(0, -60), (0, 12)]) + laps(rectangle(0, 0, 150, 12), 1)[..4]
  expect is_within_percent(area_of(record(strip)), 1800, 2)
}

test "a gap that begins at the turn keeps its place" {
  walk = record(points([(80, 30), (80, 0), (70, 0), (80, 0), (80, 50), (0, 50), (0, 0), (70, 0)]))
  side = reported_gap(with_hole(walk, 41, 28))
  expect plane.distance(side.start, Point { x: 70, y: 0 }) < 1
  expect plane.distance(side.end, Point { x: 80, y: 19 }) < 1
}

test "a gap that ends beside a way across the field isn't a turn" {
  road = points([(-36, -9)])
  before = path_through(road + points([(80, 20), (80, 2)]))
  after = path_through(points([(22, 0), (0, 0), (0, 50), (80, 50), (80, 20)]) + road)
  samples = with_hole(record_path(before + List.filled(57, after[0]) + after), before.size, 57)
  expect area_of(samples) fails NoCircuit { fault: :gap(_), .. }
}

test "a lap that doubles back makes up for an earlier one with a gap" {
  first = laps(rectangle(0, 0, 80, 50), 1)
  expect is_the_field(with_hole(record(first + lap()), 10, 25))
}

test "a sound lap stands, though the way back along it has a gap" {
  there = hedge() + points([(80, 0), (80, 50), (0, 50), (0, each(0.0, 10.0))])
  expect is_the_field(with_hole(record(there + there.reversed()), 400, 30))
}

test "a return by another route makes two circuits, and isn't added to the field" {
  expect area_of(record(hedge() + lap() + hedge()[..1])) fails NoCircuit {
    fault: :two_circuits,
    ..,
  }
}

test "both of two plots have to be walked again" {
  first = laps(rectangle(-140, -60, 80, 50), 1)
  refusal = refusal_of(record(first + hedge() + lap()))
  expect refusal.fault is :two_circuits
  for middle in points([(-100, -35), (40, 25)]) {
    expect refusal.ground.any(ring => plane.is_inside(middle, plane.sides(ring)))
  }
}

test "a spur doesn't close a gap because its tip is near the end of the walk" {
  walk = each(
    // It points into the field, beside the 50 m that weren't walked.
    points([(0, 0), (45, 10), (0, 0), (0, 50), (80, 50), (80, 0), (50, 0)]),
    // It cuts a corner off the field.
    points([(0, 0), (0, 20), (20, 50), (0, 20), (0, 50), (80, 50), (80, 0), (45, 0)]),
    // The walk passes it just before it stops.
    points([(0, 0), (10, 0), (10, 40), (10, 0), (80, 0), (80, 50), (0, 50)]),
  )

  expect area_of(record(walk)) fails NoCircuit { fault: :gap(_), .. }
}

test "a way out may go straight on from a corner, unless it goes around more ground" {
  to_corner = hedge() + points([(80, 0)]) + lap()[1..5]
  expect is_the_field(record(points([(-60, 0)]) + to_corner[1..] + points([(80, -60)])))

  // This is also the track of three sides of a larger field, with a spur across it.
  expect area_of(record(to_corner + points([(80, -60)]))) fails NoCircuit { fault: :gap(_), .. }
}

test "a spur that closes part of an unfinished field leaves the gap as it was" {
  // Each is what comes before the spur, its tip, and what comes after it.
  (before, tip, after) = each(
    (
      points([(58, 0), (36, 0)]),
      points([(6, 35)]),
      points([(36, 0), (0, 0), (0, 42), (86, 42), (86, 22)]),
    ),
    (
      points([(102, 36), (16, 36)]),
      points([(-1, 1)]),
      points([(16, 36), (0, 36), (0, 0), (92, 0)]),
    ),
    // This one runs into the first side.
    (
      points([(0, 36), (0, 0), (16, 0)]),
      points([(0, 30)]),
      points([(16, 0), (82, 0), (82, 37), (48, 37)]),
    ),
  )

  gap = reported_gap(record(before + after)).length()
  expect is_within_percent(reported_gap(record(before + tip + after)).length(), gap, 1)
  expect is_within_percent(reported_gap(record((before + tip + after).reversed())).length(), gap, 1)
}

test "a spur that passes an end of the walk doesn't leave just the corner that it cuts off" {
  walk = each(
    points([(20, 50), (0, 50), (0, 0), (80, 0), (80, 15), (62, 61), (80, 15), (80, 50), (64, 50)]),
    points([(50, 0), (80, 0), (80, 25), (41, -2), (80, 25), (80, 50), (0, 50), (0, 0)]),
    points([(80, 0), (80, 50), (62, 50), (71, 3), (62, 50), (0, 50), (0, 0), (32, 0)]),
  )

  expect reported_gap(record(walk)).length() >= 43
}

test "a lap that may be a spur isn't exported as the part that its way in cuts off" {
  way = points([(-4, -76), (-32, 17), (0, 0)])
  triangle = points([(-58, -44), (0, 0), (-49, 25), (-58, -44)])
  expect area_of(record(way + triangle + points([(-55, -161)]))) fails NoCircuit { .. }
}

test "a small plot that doubles back stands, if its long ways in and out draw apart" {
  plot = points([(20, 0), (0, 0), (0, 20), (20, 20), (20, 0)])
  walk = points([(-70, -70), (0, 0)]) + plot + points([(90, -70)])
  expect is_within_percent(area_of(record(each(walk, walk.reversed()))), 400, 3)
}

test "a zigzag doesn't join the end of the walk to a spur's tip" {
  // The walk stops 51 m short, heading west. It would turn left to the tip, and then right.
  before = points([(0, 39), (0, 31)])
  after = points([(0, 31), (0, 0), (77, 0), (77, 52), (50, 52)])
  expect reported_gap(record(before + points([(44, 43)]) + after)).length() >= 51
}

// A lap of the field of 4,000 square meters that stops 30 to 50 m short, and so over 21 m from its
// start. It begins some tens of meters along the boundary, and has a spur in any direction.
type Shortfall = Int where 30 <= it <= 50
type Base = Int where 0 <= it <= 210
type Bearing = Int where 0 <= it < 30
type Reach = Int where 5 <= it <= 50
data ShortLap { start: Start, short: Shortfall, base: Base, bearing: Bearing, reach: Reach }

test "a spur in any direction only closes a gap if it comes near other track" (drawn: ShortLap) {
  boundary = path_through(laps(rectangle(0, 0, 80, 50), 2))[10 * drawn.start..]
  (before, after) = (boundary[..drawn.base + 1], boundary[drawn.base..261 - drawn.short])
  base = after[0]
  others = [before[0], after[after.size - 1]] + before.filter(point => distance(point, base) > 17)
  for bearing in drawn.bearing..360 by 30 {
    angle = F64(bearing).to_radians()
    tip = base.plus(Point { x: angle.cos(), y: angle.sin() }.times(F64(drawn.reach)))
    samples = record_path(before + path_through([base, tip, base])[1..] + after[1..])

    // This is the limit that README.md gives, with a little for smoothing. Such a track may also be
    // that of a lap that doubles back, but not of one so much smaller than the ground around it.
    spur = plane.Segment { start: base, end: tip }
    if others.all(point => spur.distance_to(point) > 17) {
      expect area_of(samples) fails NoCircuit { .. }
    } else {
      area = area_of(samples) catch NoCircuit { .. } { continue }
      expect area > 4000 / 4
    }
  }
}

// The agent follows the hedge for some tens of meters, and turns round where the lap starts.
type Doubled = Int where 1 <= it <= 23
data Errand { start: Start, is_clockwise: Bool, doubled: Doubled, is_from_road: Bool }

fn Errand.boundary(self, meters: Int) -> List<Point> {
  boundary_from(@start, @is_clockwise, meters)
}

// It stops a step before the lap's start.
fn Errand.way_in(self) -> List<Point> {
  hedge = @boundary(10 * @doubled)[1..].reversed()
  if @is_from_road { path_through([beyond(hedge[0], 60), hedge[0]]) + hedge[1..] } else { hedge }
}

test "a whole lap gives the field, however far it doubles back along its way in" (errand: Errand) {
  (way_in, lap) = (errand.way_in(), errand.boundary(260))
  for way_out in [
    points([]),
    way_in.reversed(),
    lap[1..],
    lap[200..260].reversed(),
    path_through([lap[0], beyond(lap[0], 60)])[1..],
  ] {
    expect is_the_field(record_path(way_in + lap + way_out))
  }
}

test "a lap that doubles back and stops a little short is closed" (errand: Errand) {
  expect is_the_field(record_path(errand.way_in() + errand.boundary(255)))
}

test "a lap that doubles back has the gap that it would have without its way in" (
  errand: Errand,
  first_gap: FirstGap,
  size: GapSize,
) {
  way_in = errand.way_in()
  walk = record_path(way_in + errand.boundary(260))
  for at in way_in.size + first_gap..=way_in.size + 200 by 50 {
    samples = with_hole(walk, at, size)
    expect is_same_gap(reported_gap(samples), reported_gap(samples[way_in.size..]))
  }
}

type FarShort = Int where 24 <= it <= 49

test "a lap that doubles back and stops far short is sent back for what nobody walked" (
  errand: Errand,
  short: FarShort,
) {
  way_in = errand.way_in()
  samples = record_path(way_in + errand.boundary(260 - short))
  gap = reported_gap(samples)

  // A way in that's nearly as long as the lap is as good an attempt at the field.
  if errand.doubled <= 17 {
    expect is_same_gap(gap, reported_gap(samples[way_in.size..]))
  }
}

test "neither of two plots is left out because its lap doubles back" (errand: Errand) {
  walk = errand.way_in() + errand.boundary(260)
  for (corner, is_first) in [(walk[0], true), (walk[walk.size - 1], false)] {
    far = beyond(corner, 100)
    other = path_through([corner] + laps(rectangle(far.x, far.y, 40, 40), 1))[1..]
    path = if is_first { other.reversed() + walk } else { walk + other }
    expect area_of(record_path(path)) fails NoCircuit { fault: :two_circuits, .. }
  }
}

test "a drifting lap that doubles back has the area that it would have without its way in" {
  errand = Errand { start: 22, is_clockwise: true, doubled: 4, is_from_road: true }
  way_in = errand.way_in()
  samples = with_noise(record_path(way_in + errand.boundary(260)), each(0..200), 1.5)
  expect is_within_percent(area_of(samples), area_of(samples[way_in.size..]), 2)
}

// These are meters along the boundary, and leave out at least 25 of its 260.
type Stop = Int where 0 <= it <= 235
type Stops = List<Stop> where it.size <= 5

test "walking to and fro never closes a gap that nobody walked" (errand: Errand, stops: Stops) {
  boundary = errand.boundary(235)
  var path = errand.way_in() + boundary[..1], at = 0
  for stop in stops + [235, 0] {
    path += if stop > at { copy boundary[at + 1..stop + 1] } else { boundary[stop..at].reversed() }
    at = stop
    expect area_of(record_path(path)) fails NoCircuit { .. }
  }
}

// A spur goes straight out from the south side or straight in, as far as the other side.
type Depth = Int where -10 <= it <= 10
type SpurEast = Int where 2 <= it <= 6

test "a spur is cut off, and never stands in for a missing side" (east: SpurEast, depth: Depth) {
  (x, y) = (F64(10 * east), F64(5 * depth))
  three_sides = points([(0, 0), (x, 0), (x, y), (x, 0), (80, 0), (80, 50), (0, 50)])
  expect is_the_field(record(three_sides + points([(0, 0)])))
  expect is_the_field(record(three_sides + points([(0, 10)])))
  expect area_of(record(three_sides + points([(0, 30)]))) fails NoCircuit { fault: :gap(_), .. }
  expect area_of(record(three_sides)) fails NoCircuit { fault: :gap(_), .. }
}

type Short = Int where 0 <= it <= 23
type AllowedGap = Int where 4 <= it <= 30

test "a lap that doubles back is exported just if it finishes near its turn" (
  errand: Errand,
  short: Short,
  allowed: AllowedGap,
) {
  lap = errand.boundary(260 - short)
  (left, limit) = (plane.distance(lap[0], lap[lap.size - 1]), F64(min(8, allowed)))
  samples = record_path(errand.way_in() + lap)
  if left > limit {
    expect area_of(samples, F64(allowed)) fails NoCircuit { fault: :gap(_), .. }
  } else if left < limit - rounding {
    expect is_within_percent(area_of(samples, F64(allowed)), 4000, 2)
  }
}

test "it's the turn that counts, wherever it is, and however wide" {
  rest = points([(0, 0), (0, 50), (80, 50)])
  walk = each(
    // The turn is 30 m beyond the corner that the walk stops short of.
    points([(0, -60), (0, 0), (110, 0)]) + rest + points([(80, each(6.0, 12.0))]),
    // The way in is 5 m outside the hedge.
    points([(0, -60), (0, -5), (40, -5), (40, 0)]) + rest + points([(80, 0), (52, 0)]),
  )

  expect area_of(record(walk)) fails NoCircuit { fault: :gap(_), .. }
}

type Approach = Int where 25 <= it <= 155
type Opening = Int where 9 <= it <= 13

test "a lap that doesn't double back may still stop as far short as is allowed" (
  approach: Approach,
  opening: Opening,
) {
  // The road is this many degrees from the way that the lap sets off.
  angle = F64(approach).to_radians()
  road = points([(40 - 60 * angle.cos(), -60 * angle.sin())])
  lap = points([(40, 0), (0, 0), (0, 50), (80, 50), (80, 0), (F64(40 + opening), 0)])
  expect is_the_field(record(road + lap))

  // The agent fetches the farmer first, or goes home back around the field.
  expect is_the_field(record(lap[..1] + points([(40, -30)]) + lap))
  expect is_the_field(record(lap + lap[2..5].reversed()))
}
