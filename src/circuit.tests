import ./measures
import ./phone { record, record_path, with_hole, with_noise }
import ./plane { Segment }
import ./shapes { is_within_percent, l_shape, laps, path_through, points, rectangle }
import ./verdicts {
  area_of, is_same_gap, is_the_field, refusal_of, reported_gap, ring_of, rounding,
}

fn square(count: Int) -> List<Point> { laps(rectangle(0, 0, 50, 50), count) }

test "the field is found, whatever is walked before and after it" {
  road = points([(-90, -40), (-30, -50)])
  around_a_neighbor = points([(-20, -70), (-70, -70), (-70, -10), (-10, -10)])
  before = each(points([]), road, around_a_neighbor)
  after = each(
    points([]),
    before.reversed(),
    square(1),
    square(1).reversed(),
    points([(50, 0), (50, 50), (120, 90)]),
    points([(50, 0), (50, 50), (0, 0)]),
  )

  expect is_within_percent(area_of(record(before + square(1) + after)), 2500, 2)
}

test "a gap is closed up to the allowed distance, and no further" {
  lap = record(square(1))
  expect is_within_percent(area_of(with_hole(lap, 70, 14)), 2500, 2)
  expect area_of(with_hole(lap, 70, 15)) fails NoCircuit { fault: :gap(_), .. }
  expect is_within_percent(area_of(lap[..lap.size - 14]), 2500, 2)
  expect area_of(lap[..lap.size - 16]) fails NoCircuit { fault: :gap(_), .. }
}

test "a gap doesn't matter on the way from the road, or where another lap covers it" {
  from_road = record(points([(-100, 0)]) + square(1))
  lap_and_a_half = record(square(1) + points([(50, 0), (50, 50)]))
  samples = each(with_hole(from_road, 20, 40), with_hole(lap_and_a_half, 10, 30))
  expect is_within_percent(area_of(samples), 2500, 2)
}

test "a strip with a gap isn't cut short by closing it across its width" {
  strip = record(laps(rectangle(0, 0, 150, 12), 1))
  expect area_of(with_hole(strip, 220, 50)) fails NoCircuit { fault: :gap(_), .. }
  expect area_of(strip[50..]) fails NoCircuit { fault: :missing_side(_), .. }
}

test "a loop around a house doesn't stand in for a field that has a gap" {
  house = points([(0, 0), (100, 0), (100, -20), (120, -20), (120, 0), (100, 0)])
  walk = record(house + points([(100, 100), (0, 100), (0, 0)]))
  expect area_of(with_hole(walk, 300, 40)) fails NoCircuit { fault: :gap(_), .. }
  expect area_of(walk[..walk.size - 40]) fails NoCircuit { fault: :gap(_), .. }
}

test "a walk around two pieces of ground is refused" {
  figure_eight = points([(0, 0), (80, 60), (80, 0), (0, 60), (0, 0)])
  two_fields = square(1) + laps(rectangle(-70, -70, 40, 40), 1)
  expect area_of(record(each(figure_eight, two_fields))) fails NoCircuit {
    fault: :two_circuits,
    ..,
  }
}

test "a walk that encloses next to nothing is refused" {
  samples = each(
    List<Sample>(),
    record(points([(0, 0)])),
    record(points([(0, 0), (200, 0), (0, 0)])),
    record(laps(rectangle(0, 0, 10, 10), 3)),
  )

  expect area_of(samples) fails NoCircuit { fault: :no_circuit, .. }
  expect area_of(record(laps(rectangle(0, 0, 200, 5), 1))) fails NoCircuit {
    fault: :too_narrow,
    ..,
  }
}

type Laps = Int where 1 <= it <= 3

test "more laps never add area" (seed: u16, count: Laps) {
  road = points([(-60, -40)])
  samples = with_noise(record(road + laps(l_shape(), count) + road), seed, 1)
  expect is_within_percent(area_of(samples), 4800, 15)
}

type HoleStart = Int where 0 <= it <= 260
type HoleSize = Int where 28 <= it <= 60

// Even where such a hole cuts a corner, its ends are over 19 m apart before the noise.
test "a lap with a long hole in it is never used" (seed: u16, at: HoleStart, size: HoleSize) {
  samples = with_noise(with_hole(record(laps(l_shape(), 1)), at, size), seed, 0.5)
  expect area_of(samples) fails NoCircuit { fault: :gap(_), .. }
}

test "a bent path with a spur on it isn't taken for a field with a gap" {
  // It goes 20 m off the path and back, 4 m to one side.
  visit = points([(-60, -40), (-80, -40), (-80, -44), (-60, -44)])
  walk = square(1) + points([(0, -10), (-60, -10)]) + visit + points([(-60, -90)])
  expect is_within_percent(area_of(record(walk)), 2500, 2)
}

test "a pointed field with a gap at its tip isn't closed short of the tip" {
  wedge = record(laps(points([(0, 0), (120, 0), (120, 45)]), 1))
  expect area_of(with_hole(wedge, wedge.size - 36, 35)) fails NoCircuit { fault: :gap(_), .. }
}

test "a second lap may drift, but not take in a corner that the first left out" {
  drifted = laps(rectangle(6, 6, 50, 50), 1)
  expect is_within_percent(area_of(record(square(1) + drifted)), 2500, 2)

  notched = points([(0, 0), (50, 0), (50, 25), (25, 25), (25, 50), (0, 50)])
  expect area_of(record(notched + square(1))) fails NoCircuit { fault: :two_circuits, .. }
}

test "a strip whose sides drift together isn't cut short where they touch" {
  far_end = points([(90, 0), (150, 0), (150, 10), (90, 10), (80, 2)])
  walk = points([(0, 0)]) + far_end + points([(0, 2)])
  expect area_of(record(walk)) fails NoCircuit { fault: :too_narrow, .. }

  // A path that only leads to the strip, or comes from the side, leaves no doubt.
  strip = laps(rectangle(0, 0, 150, 10), 1)
  (in_line, aside) = (points([(-80, 0)]), points([(-10, -80)]))
  expect is_within_percent(area_of(record(each(in_line + strip, aside + strip + aside))), 1500, 2)
}

test "the gap that's reported is the field's, and not a bend in the road" {
  walk = record(square(1) + points([(0, -150), (-150, -150)]))
  expect is_within_percent(reported_gap(with_hole(walk, 11, 29)).length(), 30, 1)
}

// The tests below draw visits to this field, by ways that cross it.
fn field() -> List<Point> { rectangle(0, 0, 80, 50) }

// These count in tens of meters. A start is along the boundary, and a place is inside the field.
type Start = Int where 0 <= it <= 25
type East = Int where 1 <= it <= 7
type North = Int where 1 <= it <= 4
data Place { east: East, north: North }

fn Place.point(self) -> Point { Point { x: F64(10 * @east), y: F64(10 * @north) } }

// The agent comes from the road to the start, straight through a place.
data Visit { start: Start, is_clockwise: Bool, through: Place }

// Returns a point for each meter of this much boundary.
fn boundary_from(start: Start, is_clockwise: Bool, meters: Int) -> List<Point> {
  around = path_through(laps(if is_clockwise { field().reversed() } else { field() }, 3))
  around[10 * start..10 * start + meters + 1]
}

fn Visit.boundary(self, meters: Int) -> List<Point> { boundary_from(@start, @is_clockwise, meters) }

fn Visit.road_beyond(self, place: Place) -> Point {
  start = @boundary(0)[0]
  heading = place.point().minus(start)
  start.plus(heading.times(120 / heading.length()))
}

fn Visit.road(self) -> Point { @road_beyond(@through) }

fn Visit.path(self, lap: [Point], leaves_for: Point?) -> List<Point> {
  end = lap[lap.size - 1]
  path_through([@road(), lap[0]]) + lap[1..] + path_through([end, leaves_for else end])[1..]
}

type OneOrTwo = Int where 1 <= it <= 2

test "whole laps give the whole field, wherever the ways in and out cross it" (
  visit: Visit,
  count: OneOrTwo,
  way_out: Place,
) {
  boundary = visit.boundary(260 * count)
  expect is_the_field(record_path(visit.path(boundary, none)))
  expect is_the_field(record_path(visit.path(boundary, visit.road())))

  // A way out that ends near the way in has gone around other ground, which makes two circuits.
  if plane.distance(visit.road_beyond(way_out), visit.road()) >= 60 {
    expect is_the_field(record_path(visit.path(boundary, visit.road_beyond(way_out))))
  }
}

test "a whole lap keeps every corner, wherever in the field the walk begins and ends" (
  visit: Visit,
  end: Place,
) {
  lap = visit.boundary(260)
  path = path_through([visit.through.point(), lap[0]])
    + lap[1..]
    + path_through([lap[0], end.point()])[1..]
  ring = ring_of(record_path(path)) catch NoCircuit { .. } { return }

  // README.md lets a way this near to the boundary be taken for it.
  expect plane.farthest_from(plane.sides(ring), field()) <= 12
}

test "a lap that stops a little short is closed, wherever a way crosses it" (
  visit: Visit,
  short: OneOrTwo,
) {
  lap = visit.boundary(260 - 5 * short)
  expect is_the_field(record_path(visit.path(lap, none)))
  expect is_the_field(record_path(visit.path(lap, none).reversed()))
  expect is_the_field(record_path(visit.path(lap, visit.road())))
}

type FirstGap = Int where 1 <= it <= 25
type GapSize = Int where 24 <= it <= 59

test "a way across the field never stands in for a gap" (
  visit: Visit,
  first_gap: FirstGap,
  size: GapSize,
  goes_back: Bool,
  is_backward: Bool,
) {
  lap = visit.boundary(260)
  path = visit.path(lap, if goes_back { visit.road() } else { none })
  way_size = path_through([visit.road(), lap[0]]).size - 1
  for at in way_size + first_gap..=way_size + 200 by 25 {
    samples = if is_backward {
      with_hole(record_path(path.reversed()), path.size - at - size, size)
    } else {
      with_hole(record_path(path), at, size)
    }

    expect area_of(samples) fails NoCircuit { fault: :gap(_), .. }
  }
}

test "a drifting lap has the area that it would have without its way in" {
  visit = Visit { start: 4, is_clockwise: false, through: Place { east: 4, north: 1 } }
  samples = with_noise(record_path(visit.path(visit.boundary(260), none)), each(0..200), 1.5)
  expect is_within_percent(area_of(samples), area_of(samples[120..]), 2)
}

// The agent follows the hedge for some tens of meters, and turns round where the lap starts.
type Doubled = Int where 1 <= it <= 23
data Errand { start: Start, is_clockwise: Bool, doubled: Doubled, is_from_road: Bool }

fn Errand.boundary(self, meters: Int) -> List<Point> {
  boundary_from(@start, @is_clockwise, meters)
}

// Returns the place that's this far beyond a point, as seen from the middle of the field.
fn beyond(point: Point, meters: F64) -> Point {
  heading = point.minus(plane.mean(field()))
  point.plus(heading.times(meters / heading.length()))
}

// It stops a step before the lap's start.
fn Errand.way_in(self) -> List<Point> {
  hedge = @boundary(10 * @doubled)[1..].reversed()
  if @is_from_road { path_through([beyond(hedge[0], 60), hedge[0]]) + hedge[1..] } else { hedge }
}

test "a whole lap gives the field, however far it doubles back along its way in" (errand: Errand) {
  (way_in, lap) = (errand.way_in(), errand.boundary(260))
  for way_out in [
    points([]),
    way_in.reversed(),
    lap[1..],
    lap[200..260].reversed(),
    path_through([lap[0], beyond(lap[0], 60)])[1..],
  ] {
    expect is_the_field(record_path(way_in + lap + way_out))
  }
}

test "a lap that doubles back and stops a little short is closed" (errand: Errand) {
  expect is_the_field(record_path(errand.way_in() + errand.boundary(255)))
}

test "a lap that doubles back has the gap that it would have without its way in" (
  errand: Errand,
  first_gap: FirstGap,
  size: GapSize,
) {
  way_in = errand.way_in()
  walk = record_path(way_in + errand.boundary(260))
  for at in way_in.size + first_gap..=way_in.size + 200 by 50 {
    samples = with_hole(walk, at, size)
    expect is_same_gap(reported_gap(samples), reported_gap(samples[way_in.size..]))
  }
}

type Shortfall = Int where 24 <= it <= 49

test "a lap that doubles back and stops far short is sent back for what nobody walked" (
  errand: Errand,
  short: Shortfall,
) {
  way_in = errand.way_in()
  samples = record_path(way_in + errand.boundary(260 - short))
  gap = reported_gap(samples)

  // A way in that's nearly as long as the lap is as good an attempt at the field.
  if errand.doubled <= 17 {
    expect is_same_gap(gap, reported_gap(samples[way_in.size..]))
  }
}

test "neither of two plots is left out because its lap doubles back" (errand: Errand) {
  walk = errand.way_in() + errand.boundary(260)
  for (corner, is_first) in [(walk[0], true), (walk[walk.size - 1], false)] {
    far = beyond(corner, 100)
    other = path_through([corner] + laps(rectangle(far.x, far.y, 40, 40), 1))[1..]
    path = if is_first { other.reversed() + walk } else { walk + other }
    expect area_of(record_path(path)) fails NoCircuit { fault: :two_circuits, .. }
  }
}

test "a drifting lap that doubles back has the area that it would have without its way in" {
  errand = Errand { start: 22, is_clockwise: true, doubled: 4, is_from_road: true }
  way_in = errand.way_in()
  samples = with_noise(record_path(way_in + errand.boundary(260)), each(0..200), 1.5)
  expect is_within_percent(area_of(samples), area_of(samples[way_in.size..]), 2)
}

// These are meters along the boundary, and leave out at least 25 of its 260.
type Stop = Int where 0 <= it <= 235
type Stops = List<Stop> where it.size <= 5

test "walking to and fro never closes a gap that nobody walked" (errand: Errand, stops: Stops) {
  boundary = errand.boundary(235)
  var path = errand.way_in() + boundary[..1], at = 0
  for stop in stops + [235, 0] {
    path += if stop > at { copy boundary[at + 1..stop + 1] } else { boundary[stop..at].reversed() }
    at = stop
    expect area_of(record_path(path)) fails NoCircuit { .. }
  }
}

// A spur goes straight out from the south side or straight in, as far as the other side.
type Depth = Int where -10 <= it <= 10
type SpurEast = Int where 2 <= it <= 6

test "a spur is cut off, and never stands in for a missing side" (east: SpurEast, depth: Depth) {
  (x, y) = (F64(10 * east), F64(5 * depth))
  three_sides = points([(0, 0), (x, 0), (x, y), (x, 0), (80, 0), (80, 50), (0, 50)])
  expect is_the_field(record(three_sides + points([(0, 0)])))
  expect is_the_field(record(three_sides + points([(0, 10)])))
  expect area_of(record(three_sides + points([(0, 30)]))) fails NoCircuit { fault: :gap(_), .. }
  expect area_of(record(three_sides)) fails NoCircuit { fault: :gap(_), .. }
}

test "the first of two plots isn't left out because its lap ends 5 m from its start" {
  first = points([(-60, 0), (-140, 0), (-140, 50), (-60, 50), (-60, 5)])
  expect area_of(record(first + laps(field(), 1))) fails NoCircuit { fault: :two_circuits, .. }
}

test "neither of two plots is left out, however their laps end" (start: Start, is_clockwise: Bool) {
  first = boundary_from(start, is_clockwise, 260 - each(0, 5, 10))
  end = first[first.size - 1]

  // The second plot faces the first, so the way between them crosses neither.
  mirror = beyond(end, 50).times(2)
  second = boundary_from(start, is_clockwise, 260 - each(0, 5, 10)).map(at => mirror.minus(at))
  path = first + path_through([end, second[0]])[1..] + second[1..]
  expect area_of(record_path(path)) fails NoCircuit { fault: :two_circuits, .. }
}

// A square plot lies 200 m from the middle of the field, and its lap stops some tenths of a side
// short.
type SmallSide = Int where 18 <= it <= 36
type Tenths = Int where 0 <= it <= 4
data Neighbor { side: SmallSide, bearing: u16, start: u8, short: Tenths, is_first: Bool }

fn Neighbor.corners(self) -> List<Point> {
  angle = F64(@bearing).to_radians()

  // With whole meters, each step of its lap is exactly a meter.
  rectangle(
    (40 + 200 * angle.cos()).round(),
    (25 + 200 * angle.sin()).round(),
    F64(@side),
    F64(@side),
  )
}

// Returns a walk around both the neighbor and the field.
fn Neighbor.walk_with(self, lap: [Point]) -> List<Sample> {
  around = path_through(laps(@corners(), 2))[Int(@start) % (4 * @side)..]
  own = around[..4 * @side - @short * @side / 10 + 1]
  record(if @is_first { own + lap } else { lap + own })
}

test "a plot is never left out for a larger one, in either order, wherever it lies" (
  neighbor: Neighbor,
  start: Start,
  is_clockwise: Bool,
) {
  walk = neighbor.walk_with(boundary_from(start, is_clockwise, 260))

  // A sharp turn beside an opening is wound up like a spur, which can make that a gap.
  max_gap = max(15, F64(neighbor.short * neighbor.side / 10) + measures.touching)
  expect area_of(walk, max_gap) fails NoCircuit { fault: :two_circuits, .. }
}

test "two whole laps have no gap, though the way to the second runs beside it" {
  walk = each(
    laps(rectangle(220, 113, 18, 18), 1) + boundary_from(25, true, 260),
    laps(points([(238, 66), (238, 53), (261, 53), (261, 76), (238, 76)]), 1)
      + boundary_from(0, true, 260),
  )

  expect area_of(record(walk)) fails NoCircuit { fault: :two_circuits, .. }
}

// The agent rides a bending road to a place 30 m from the lap's start, and goes back the same way.
type Bend = Int where -3 <= it <= 3
type Bends = List<Bend> where 1 <= it.size <= 6
type Meters = Int where 0 <= it <= 10
data Ride { start: Start, is_clockwise: Bool, bends: Bends, short: Meters }

// It leads away from the field, with a point every 40 m.
fn Ride.road(self) -> List<Point> {
  start = boundary_from(@start, @is_clockwise, 0)[0]
  heading = beyond(start, 40).minus(start)
  var road: List<Point> = [beyond(start, 30)]
  for bend in @bends {
    aside = Point { x: -heading.y, y: heading.x }.times(F64(bend) / 5)
    road.push(road[road.size - 1].plus(heading).plus(aside))
  }

  road
}

test "gaps on the road never matter, if the agent leaves by the same road" (ride: Ride) {
  (road, lap) = (ride.road(), boundary_from(ride.start, ride.is_clockwise, 260 - ride.short))
  on_foot = path_through(road[..1] + lap + road[..1])
  samples = phone.record_ride(road[1..].reversed() + on_foot + road[1..])
  expect is_within_percent(area_of(samples), 4000, 5)
}

// The agent comes straight from the road, and goes back a few meters to one side of that way.
type WayLength = Int where 10 <= it <= 40  // in tens of meters
type Apart = Int where -7 <= it <= 7
type LostFixes = Int where 24 <= it <= 160
data Return { start: Start, is_clockwise: Bool, length: WayLength, apart: Apart }

fn Return.walk(self, lost_at: Size, lost: Size) -> List<Sample> {
  lap = boundary_from(@start, @is_clockwise, 260)
  (near, road) = (beyond(lap[0], 10), beyond(lap[0], F64(10 * @length)))
  aside = Point { x: lap[0].y - near.y, y: near.x - lap[0].x }.times(F64(@apart) / 10)
  way_in = path_through([road, lap[0]])
  way_out = path_through([lap[0], near.plus(aside), road.plus(aside), road])
  with_hole(record_path(way_in + lap[1..] + way_out[1..]), way_in.size + lost_at, lost)
}

test "the gap in a wide field is reported, however the ways in and out run beside each other" (
  trip: Return,
  first_gap: FirstGap,
  lost: LostFixes,
) {
  lap = boundary_from(trip.start, trip.is_clockwise, 260)
  at = 20 + 2 * first_gap
  gap = Segment { start: lap[at], end: lap[at + lost + 1] }
  expect is_same_gap(reported_gap(trip.walk(at, lost)), gap)
}

test "a wide field isn't too narrow because a way makes a thin loop, or a gap hides it" {
  // The way in cuts a thin corner off a field that's never finished.
  unfinished = points([(25, 84), (80, 39), (79, 58), (22, 67), (0, 0), (84, -12), (84, -7)])

  // Only 12 m of each end of the lap is recorded.
  way_back = points([(-10, 4), (-140, 4), (-150, 0)])
  hidden = with_hole(record(points([(-150, 0)]) + laps(field(), 1) + way_back), 163, 235)
  expect area_of(each(record(unfinished), hidden)) fails NoCircuit { fault: :gap(_), .. }
}

test "a narrow strip is too narrow, whatever the road does" {
  road = points([each((-100.0, 0.0), (0.0, -100.0), (100.0, -60.0))])
  walk = record(road + laps(rectangle(0, 0, 150, 5), 1) + road)
  expect area_of(each(walk, with_hole(walk, 20, 40))) fails NoCircuit { fault: :too_narrow, .. }
}

// Two straight passes cross at the origin, with a plot in the angle between them. The walk comes in
// along one, goes around the plot, and leaves along the other.
type Angle = Int where 25 <= it <= 135
type Tail = Int where 14 <= it <= 80
type Side = Int where 70 <= it <= 120  // A shorter one could make a plot that's too narrow.

data Knot {
  bearing: u16,
  angle: Angle,
  is_clockwise: Bool,
  side: Side,
  way_in: Tail,
  way_out: Tail,
}

// The degrees count from the plot's first side, toward its last.
fn Knot.place(self, degrees: Int, meters: Int) -> Point {
  angle = F64(Int(@bearing) + if @is_clockwise { -degrees } else { degrees }).to_radians()
  Point { x: angle.cos(), y: angle.sin() }.times(F64(meters))
}

fn Knot.plot(self) -> List<Point> {
  [@place(0, 0), @place(0, @side), @place(@angle / 2, @side + 10), @place(@angle, @side)]
}

// Each way is turned from the straight by this many degrees.
fn Knot.walk(self, count: Int, turn_in: Int = 0, turn_out: Int = 0) -> List<Point> {
  [@place(180 - turn_in, @way_in)]
    + laps(@plot(), count)
    + [@place(180 + @angle + turn_out, @way_out)]
}

fn Knot.is_exported(self, waypoints: [Point]) -> Bool {
  is_within_percent(area_of(record(waypoints)), plane.area(@plot()), 5)
}

test "a loop that only a straight crossing closes is never exported" (knot: Knot) {
  walk = knot.walk(1)
  expect area_of(record(walk)) fails NoCircuit { .. }
  expect area_of(record(walk + walk.reversed())) fails NoCircuit { .. }

  // The signal is lost on the way in, or as the walk goes over it.
  from_afar = record([knot.place(180, 150)] + walk[1..] + [knot.place(180 + knot.angle, 90)])
  expect area_of(with_hole(from_afar, 20, 40)) fails NoCircuit { .. }
  expect area_of(with_hole(from_afar, from_afar.size - 96, 25)) fails NoCircuit { .. }
}

test "a lap stands if it turns or stops at the crossing, or if another closes it" (knot: Knot) {
  once = knot.walk(1)
  for turned in [knot.walk(1, turn_in: 45), knot.walk(1, turn_out: 45)] {
    // At a wide corner that way runs beside a side, and README.md lets it be taken for the
    // boundary.
    expect knot.is_exported(turned)
      or (knot.angle > 115 and area_of(record(turned)) > plane.area(knot.plot()))
  }

  expect knot.is_exported(once[..once.size - 1] + [knot.place(180 + knot.angle, 9)])
  expect knot.is_exported([knot.place(180, 9)] + once[1..])
  expect knot.is_exported(once + laps(knot.plot(), 1))

  // Ways at a narrow angle may enclose a wedge of other ground, which makes two circuits.
  twice = area_of(record(knot.walk(2))) catch NoCircuit { fault: :two_circuits, .. } {
    expect knot.angle < 30
    return
  }

  expect is_within_percent(twice, plane.area(knot.plot()), 5)
}

test "a way out that cuts a corner off the lap hasn't closed it" {
  visit = Visit { start: 3, is_clockwise: false, through: Place { east: 1, north: 1 } }
  expect is_the_field(record_path(visit.path(visit.boundary(250), visit.road())))
}

type Offset = Int where 0 <= it <= 5
type Overlap = Int where 30 <= it <= 70

test "laps that drift over each other aren't a crossing" (offset: Offset, overlap: Overlap) {
  // The end of the lap runs beside its start, and changes sides.
  y = F64(offset) * each(1.0, -1.0)
  lap = points([(10, 0), (100, 0), (100, 50), (0, 50), (0, y), (15, y)])
  walk = lap + points([(F64(15 + overlap), -y)]) + each(points([]), points([(90, -60)]))
  expect is_within_percent(area_of(record(walk)), 5000, 6)
}

test "the ways to a narrow wedge cross too, once they're well apart" {
  y = each(8.0, 12.0, 16.0)
  walk = points([(-70, -y), (140, 2 * y), (140, -2 * y), (-70, y)])
  expect area_of(record(walk)) fails NoCircuit { .. }
}

type Short = Int where 0 <= it <= 23
type AllowedGap = Int where 4 <= it <= 30

test "a lap that doubles back is exported just if it finishes near its turn" (
  errand: Errand,
  short: Short,
  allowed: AllowedGap,
) {
  lap = errand.boundary(260 - short)
  (left, limit) = (plane.distance(lap[0], lap[lap.size - 1]), F64(min(8, allowed)))
  samples = record_path(errand.way_in() + lap)
  if left > limit {
    expect area_of(samples, F64(allowed)) fails NoCircuit { fault: :gap(_), .. }
  } else if left < limit - rounding {
    expect is_within_percent(area_of(samples, F64(allowed)), 4000, 2)
  }
}

test "it's the turn that counts, wherever it is, and however wide" {
  rest = points([(0, 0), (0, 50), (80, 50)])
  walk = each(
    // The turn is 30 m beyond the corner that the walk stops short of.
    points([(0, -60), (0, 0), (110, 0)]) + rest + points([(80, each(6.0, 12.0))]),
    // The way in is 5 m outside the hedge.
    points([(0, -60), (0, -5), (40, -5), (40, 0)]) + rest + points([(80, 0), (52, 0)]),
  )

  expect area_of(record(walk)) fails NoCircuit { fault: :gap(_), .. }
}

type Approach = Int where 25 <= it <= 155
type Opening = Int where 9 <= it <= 13

test "a lap that doesn't double back may still stop as far short as is allowed" (
  approach: Approach,
  opening: Opening,
) {
  // The road is this many degrees from the way that the lap sets off.
  angle = F64(approach).to_radians()
  road = points([(40 - 60 * angle.cos(), -60 * angle.sin())])
  lap = points([(40, 0), (0, 0), (0, 50), (80, 50), (80, 0), (F64(40 + opening), 0)])
  expect is_the_field(record(road + lap))

  // The agent fetches the farmer first, or goes home back around the field.
  expect is_the_field(record(lap[..1] + points([(40, -30)]) + lap))
  expect is_the_field(record(lap + lap[2..5].reversed()))
}

test "a thin loop between the ways may be kept as ground, beside the lap" {
  lap = points([(0, 0), (65, -66), (57, -74), (62, -69), (70, -62), (5, 5), (13, 1)])
  walk = lap + points([(46, 74), (38, 78), (10, 17), (72, -66), (6, 1), (0, 0)])
  refusal = refusal_of(record(walk))
  expect refusal.fault is :two_circuits
  expect refusal.ground.map(ring => plane.area(ring).round()) == [620, 380]
}
