import ./phone { record, record_path, with_hole, with_noise }
import ./plane { Segment }
import ./shapes { is_within_percent, l_shape, laps, path_through, points, rectangle }
import ./usual_field { FirstGap, Start, beyond, boundary_from, field }
import ./verdicts { area_of, is_same_gap, refusal_of, reported_gap }

fn square(count: Int) -> List<Point> { laps(rectangle(0, 0, 50, 50), count) }

test "the field is found, whatever is walked before and after it" {
  road = points([(-90, -40), (-30, -50)])
  around_a_neighbor = points([(-20, -70), (-70, -70), (-70, -10), (-10, -10)])
  before = each(points([]), road, around_a_neighbor)
  after = each(
    points([]),
    before.reversed(),
    square(1),
    square(1).reversed(),
    points([(50, 0), (50, 50), (120, 90)]),
    points([(50, 0), (50, 50), (0, 0)]),
  )

  expect is_within_percent(area_of(record(before + square(1) + after)), 2500, 2)
}

test "a gap is closed up to the allowed distance, and no further" {
  lap = record(square(1))
  expect is_within_percent(area_of(with_hole(lap, 70, 14)), 2500, 2)
  expect area_of(with_hole(lap, 70, 15)) fails NoCircuit { fault: :gap(_), .. }
  expect is_within_percent(area_of(lap[..lap.size - 14]), 2500, 2)
  expect area_of(lap[..lap.size - 16]) fails NoCircuit { fault: :gap(_), .. }
}

test "a gap doesn't matter on the way from the road, or where another lap covers it" {
  from_road = record(points([(-100, 0)]) + square(1))
  lap_and_a_half = record(square(1) + points([(50, 0), (50, 50)]))
  samples = each(with_hole(from_road, 20, 40), with_hole(lap_and_a_half, 10, 30))
  expect is_within_percent(area_of(samples), 2500, 2)
}

test "a strip with a gap isn't cut short by closing it across its width" {
  strip = record(laps(rectangle(0, 0, 150, 12), 1))
  expect area_of(with_hole(strip, 220, 50)) fails NoCircuit { fault: :gap(_), .. }
  expect area_of(strip[50..]) fails NoCircuit { fault: :missing_side(_), .. }
}

test "a loop around a house doesn't stand in for a field that has a gap" {
  house = points([(0, 0), (100, 0), (100, -20), (120, -20), (120, 0), (100, 0)])
  walk = record(house + points([(100, 100), (0, 100), (0, 0)]))
  expect area_of(with_hole(walk, 300, 40)) fails NoCircuit { fault: :gap(_), .. }
  expect area_of(walk[..walk.size - 40]) fails NoCircuit { fault: :gap(_), .. }
}

test "a walk around two pieces of ground is refused" {
  figure_eight = points([(0, 0), (80, 60), (80, 0), (0, 60), (0, 0)])
  two_fields = square(1) + laps(rectangle(-70, -70, 40, 40), 1)
  expect area_of(record(each(figure_eight, two_fields))) fails NoCircuit {
    fault: :two_circuits,
    ..,
  }
}

test "a walk that encloses next to nothing is refused" {
  samples = each(
    List<Sample>(),
    record(points([(0, 0)])),
    record(points([(0, 0), (200, 0), (0, 0)])),
    record(laps(rectangle(0, 0, 10, 10), 3)),
  )

  expect area_of(samples) fails NoCircuit { fault: :no_circuit, .. }
  expect area_of(record(laps(rectangle(0, 0, 200, 5), 1))) fails NoCircuit {
    fault: :too_narrow,
    ..,
  }
}

type Laps = Int where 1 <= it <= 3

test "more laps never add area" (seed: u16, count: Laps) {
  road = points([(-60, -40)])
  samples = with_noise(record(road + laps(l_shape(), count) + road), seed, 1)
  expect is_within_percent(area_of(samples), 4800, 15)
}

type HoleStart = Int where 0 <= it <= 260
type HoleSize = Int where 28 <= it <= 60

// Even where such a hole cuts a corner, its ends are over 19 m apart before the noise.
test "a lap with a long hole in it is never used" (seed: u16, at: HoleStart, size: HoleSize) {
  samples = with_noise(with_hole(record(laps(l_shape(), 1)), at, size), seed, 0.5)
  expect area_of(samples) fails NoCircuit { fault: :gap(_), .. }
}

test "a bent path with a spur on it isn't taken for a field with a gap" {
  // It goes 20 m off the path and back, 4 m to one side.
  visit = points([(-60, -40), (-80, -40), (-80, -44), (-60, -44)])
  walk = square(1) + points([(0, -10), (-60, -10)]) + visit + points([(-60, -90)])
  expect is_within_percent(area_of(record(walk)), 2500, 2)
}

test "a pointed field with a gap at its tip isn't closed short of the tip" {
  wedge = record(laps(points([(0, 0), (120, 0), (120, 45)]), 1))
  expect area_of(with_hole(wedge, wedge.size - 36, 35)) fails NoCircuit { fault: :gap(_), .. }
}

test "a second lap may drift, but not take in a corner that the first left out" {
  drifted = laps(rectangle(6, 6, 50, 50), 1)
  expect is_within_percent(area_of(record(square(1) + drifted)), 2500, 2)

  notched = points([(0, 0), (50, 0), (50, 25), (25, 25), (25, 50), (0, 50)])
  expect area_of(record(notched + square(1))) fails NoCircuit { fault: :two_circuits, .. }
}

test "the gap that's reported is the field's, and not a bend in the road" {
  walk = record(square(1) + points([(0, -150), (-150, -150)]))
  expect is_within_percent(reported_gap(with_hole(walk, 11, 29)).length(), 30, 1)
}

// The agent rides a bending road to a place 30 m from the lap's start, and goes back the same way.
type Bend = Int where -3 <= it <= 3
type Bends = List<Bend> where 1 <= it.size <= 6
type Meters = Int where 0 <= it <= 10
data Ride { start: Start, is_clockwise: Bool, bends: Bends, short: Meters }

// It leads away from the field, with a point every 40 m.
fn Ride.road(self) -> List<Point> {
  start = boundary_from(@start, @is_clockwise, 0)[0]
  heading = beyond(start, 40).minus(start)
  var road: List<Point> = [beyond(start, 30)]
  for bend in @bends {
    aside = Point { x: -heading.y, y: heading.x }.times(F64(bend) / 5)
    road.push(road[road.size - 1].plus(heading).plus(aside))
  }

  road
}

test "gaps on the road never matter, if the agent leaves by the same road" (ride: Ride) {
  (road, lap) = (ride.road(), boundary_from(ride.start, ride.is_clockwise, 260 - ride.short))
  on_foot = path_through(road[..1] + lap + road[..1])
  samples = phone.record_ride(road[1..].reversed() + on_foot + road[1..])
  expect is_within_percent(area_of(samples), 4000, 5)
}

// The agent comes straight from the road, and goes back a few meters to one side of that way.
type WayLength = Int where 10 <= it <= 40  // in tens of meters
type Apart = Int where -7 <= it <= 7
type LostFixes = Int where 24 <= it <= 160
data Return { start: Start, is_clockwise: Bool, length: WayLength, apart: Apart }

fn Return.walk(self, lost_at: Size, lost: Size) -> List<Sample> {
  lap = boundary_from(@start, @is_clockwise, 260)
  (near, road) = (beyond(lap[0], 10), beyond(lap[0], F64(10 * @length)))
  aside = Point { x: lap[0].y - near.y, y: near.x - lap[0].x }.times(F64(@apart) / 10)
  way_in = path_through([road, lap[0]])
  way_out = path_through([lap[0], near.plus(aside), road.plus(aside), road])
  with_hole(record_path(way_in + lap[1..] + way_out[1..]), way_in.size + lost_at, lost)
}

test "the gap in a wide field is reported, however the ways in and out run beside each other" (
  trip: Return,
  first_gap: FirstGap,
  lost: LostFixes,
) {
  lap = boundary_from(trip.start, trip.is_clockwise, 260)
  at = 20 + 2 * first_gap
  gap = Segment { start: lap[at], end: lap[at + lost + 1] }
  expect is_same_gap(reported_gap(trip.walk(at, lost)), gap)
}

test "a wide field isn't too narrow because a way makes a thin loop, or a gap hides it" {
  // The way in cuts a thin corner off a field that's never finished.
  unfinished = points([(25, 84), (80, 39), (79, 58), (22, 67), (0, 0), (84, -12), (84, -7)])

  // Only 12 m of each end of the lap is recorded.
  way_back = points([(-10, 4), (-140, 4), (-150, 0)])
  hidden = with_hole(record(points([(-150, 0)]) + laps(field(), 1) + way_back), 163, 235)
  expect area_of(each(record(unfinished), hidden)) fails NoCircuit { fault: :gap(_), .. }
}

test "a narrow strip is too narrow, whatever the road does" {
  road = points([each((-100.0, 0.0), (0.0, -100.0), (100.0, -60.0))])
  walk = record(road + laps(rectangle(0, 0, 150, 5), 1) + road)
  expect area_of(each(walk, with_hole(walk, 20, 40))) fails NoCircuit { fault: :too_narrow, .. }
}

test "a thin loop between the ways may be kept as ground, beside the lap" {
  lap = points([(0, 0), (65, -66), (57, -74), (62, -69), (70, -62), (5, 5), (13, 1)])
  walk = lap + points([(46, 74), (38, 78), (10, 17), (72, -66), (6, 1), (0, 0)])
  refusal = refusal_of(record(walk))
  expect refusal.fault is :two_circuits
  expect refusal.ground.map(ring => plane.area(ring).round()) == [620, 380]
}
