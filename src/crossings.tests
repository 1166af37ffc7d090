// These judge whole walks, since a crossing only counts if no other lap closes the same ground.
import ./circuit { NoCircuit }
import ./phone { record, record_path, with_hole }
import ./shapes { is_within_percent, laps, points }
import ./usual_field { Place, Visit }
import ./verdicts { area_of, is_the_field }

// Two straight passes cross at the origin, with a plot in the angle between them. The walk comes in
// along one, goes around the plot, and leaves along the other.
type Angle = Int where 25 <= it <= 135
type Tail = Int where 14 <= it <= 80
type Side = Int where 70 <= it <= 120  // A shorter one could make a plot that's too narrow.

data Knot {
  bearing: u16,
  angle: Angle,
  is_clockwise: Bool,
  side: Side,
  way_in: Tail,
  way_out: Tail,
}

// The degrees count from the plot's first side, toward its last.
fn Knot.place(self, degrees: Int, meters: Int) -> Point {
  angle = F64(Int(@bearing) + if @is_clockwise { -degrees } else { degrees }).to_radians()
  Point { x: angle.cos(), y: angle.sin() }.times(F64(meters))
}

fn Knot.plot(self) -> List<Point> {
  [@place(0, 0), @place(0, @side), @place(@angle / 2, @side + 10), @place(@angle, @side)]
}

// Each way is turned from the straight by this many degrees.
fn Knot.walk(self, count: Int, turn_in: Int = 0, turn_out: Int = 0) -> List<Point> {
  [@place(180 - turn_in, @way_in)]
    + laps(@plot(), count)
    + [@place(180 + @angle + turn_out, @way_out)]
}

fn Knot.is_exported(self, waypoints: [Point]) -> Bool {
  is_within_percent(area_of(record(waypoints)), plane.area(@plot()), 5)
}

test "a loop that only a straight crossing closes is never exported" (knot: Knot) {
  walk = knot.walk(1)
  expect area_of(record(walk)) fails NoCircuit { .. }
  expect area_of(record(walk + walk.reversed())) fails NoCircuit { .. }

  // The signal is lost on the way in, or as the walk goes over it.
  from_afar = record([knot.place(180, 150)] + walk[1..] + [knot.place(180 + knot.angle, 90)])
  expect area_of(with_hole(from_afar, 20, 40)) fails NoCircuit { .. }
  expect area_of(with_hole(from_afar, from_afar.size - 96, 25)) fails NoCircuit { .. }
}

test "a lap stands if it turns or stops at the crossing, or if another closes it" (knot: Knot) {
  once = knot.walk(1)
  for turned in [knot.walk(1, turn_in: 45), knot.walk(1, turn_out: 45)] {
    // At a wide corner that way runs beside a side, and README.md lets it be taken for the
    // boundary.
    expect knot.is_exported(turned)
      or (knot.angle > 115 and area_of(record(turned)) > plane.area(knot.plot()))
  }

  expect knot.is_exported(once[..once.size - 1] + [knot.place(180 + knot.angle, 9)])
  expect knot.is_exported([knot.place(180, 9)] + once[1..])
  expect knot.is_exported(once + laps(knot.plot(), 1))
  knot.expect_two_laps_to_stand()
}

fn Knot.expect_two_laps_to_stand(self) {
  // Ways at a narrow angle may enclose a wedge of other ground, which makes two circuits.
  twice = area_of(record(@walk(2))) catch NoCircuit { fault: :two_circuits, .. } {
    expect @angle < 30
    return
  }

  expect is_within_percent(twice, plane.area(@plot()), 5)
}

test "two laps may be two circuits, if their ways cross at a narrow angle" {
  knot = Knot { bearing: 0, angle: 25, is_clockwise: false, side: 70, way_in: 33, way_out: 70 }
  knot.expect_two_laps_to_stand()
}

test "a way out that cuts a corner off the lap hasn't closed it" {
  visit = Visit { start: 3, is_clockwise: false, through: Place { east: 1, north: 1 } }
  expect is_the_field(record_path(visit.path(visit.boundary(250), visit.road())))
}

type Offset = Int where 0 <= it <= 5
type Overlap = Int where 30 <= it <= 70

test "laps that drift over each other aren't a crossing" (offset: Offset, overlap: Overlap) {
  // The end of the lap runs beside its start, and changes sides.
  y = F64(offset) * each(1.0, -1.0)
  lap = points([(10, 0), (100, 0), (100, 50), (0, 50), (0, y), (15, y)])
  walk = lap + points([(F64(15 + overlap), -y)]) + each(points([]), points([(90, -60)]))
  expect is_within_percent(area_of(record(walk)), 5000, 6)
}

test "the ways to a narrow wedge cross too, once they're well apart" {
  y = each(8.0, 12.0, 16.0)
  walk = points([(-70, -y), (140, 2 * y), (140, -2 * y), (-70, y)])
  expect area_of(record(walk)) fails NoCircuit { .. }
}
