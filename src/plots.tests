import ./circuit { NoCircuit }
import ./cleaning { Sample }
import ./measures { touching }
import ./phone { record, record_path }
import ./shapes { is_within_percent, laps, path_through, points, rectangle }
import ./usual_field { Start, beyond, boundary_from, field }
import ./verdicts { area_of }

fn areas_of(waypoints: [Point]) -> List<F64> {
  find_plots(path_through(waypoints), 15, 200).map(plot => (plot.extent().area / 100).round() * 100)
}

test "each lap of each plot is found, in the order walked" {
  small = points([(200, 0), (220, 0), (220, 20), (200, 20), (200, 5)])
  expect areas_of(small + laps(points([(80, 0), (80, 50), (0, 50), (0, 0)]), 2))
    == [400, 4000, 4000]
}

test "a plot is found though its way in cuts it into loops that are too small" {
  walk = points([(60, 60)]) + laps(rectangle(0, 0, 18, 18), 1)
  expect loops.find_loops(path_through(walk), 200).all(found => found.is_open())
  expect find_plots(path_through(walk), 15, 200) is [plot]
    and is_within_percent(plot.extent().area, 324, 1)
}

test "a plot may be open by half its width, or by as much as a lap that's exported" {
  (side, most) = each((20.0, 14.0), (60.0, 29.0))
  three_sides = points([(0, 0), (side, 0), (side, side), (0, side)])
  expect areas_of(three_sides + points([(0, most)])) == [side * side]
  expect areas_of(three_sides + points([(0, most + 2)])).is_empty()
}

test "a bend in the road is no plot, and nor is a path that's walked both ways" {
  expect areas_of(points([(0, 0), (100, 0), (100, 100), (0, 100)])).is_empty()
  expect areas_of(laps(rectangle(0, 0, 300, 7), 1)).is_empty()
}

test "the first of two plots isn't left out because its lap ends 5 m from its start" {
  first = points([(-60, 0), (-140, 0), (-140, 50), (-60, 50), (-60, 5)])
  expect area_of(record(first + laps(field(), 1))) fails NoCircuit { fault: :two_circuits, .. }
}

test "neither of two plots is left out, however their laps end" (start: Start, is_clockwise: Bool) {
  first = boundary_from(start, is_clockwise, 260 - each(0, 5, 10))
  end = first[first.size - 1]

  // The second plot faces the first, so the way between them crosses neither.
  mirror = beyond(end, 50).times(2)
  second = boundary_from(start, is_clockwise, 260 - each(0, 5, 10)).map(at => mirror.minus(at))
  path = first + path_through([end, second[0]])[1..] + second[1..]
  expect area_of(record_path(path)) fails NoCircuit { fault: :two_circuits, .. }
}

// A square plot lies 200 m from the middle of the field, and its lap stops some tenths of a side
// short.
type SmallSide = Int where 18 <= it <= 36
type Tenths = Int where 0 <= it <= 4
data Neighbor { side: SmallSide, bearing: u16, start: u8, short: Tenths, is_first: Bool }

fn Neighbor.corners(self) -> List<Point> {
  angle = F64(@bearing).to_radians()

  // With whole meters, each step of its lap is exactly a meter.
  rectangle(
    (40 + 200 * angle.cos()).round(),
    (25 + 200 * angle.sin()).round(),
    F64(@side),
    F64(@side),
  )
}

// Returns a walk around both the neighbor and the field.
fn Neighbor.walk_with(self, lap: [Point]) -> List<Sample> {
  around = path_through(laps(@corners(), 2))[Int(@start) % (4 * @side)..]
  own = around[..4 * @side - @short * @side / 10 + 1]
  record(if @is_first { own + lap } else { lap + own })
}

test "a plot is never left out for a larger one, in either order, wherever it lies" (
  neighbor: Neighbor,
  start: Start,
  is_clockwise: Bool,
) {
  walk = neighbor.walk_with(boundary_from(start, is_clockwise, 260))

  // A sharp turn beside an opening is wound up like a spur, which can make that a gap.
  max_gap = max(15, F64(neighbor.short * neighbor.side / 10) + touching)
  expect area_of(walk, max_gap) fails NoCircuit { fault: :two_circuits, .. }
}

test "two whole laps have no gap, though the way to the second runs beside it" {
  walk = each(
    laps(rectangle(220, 113, 18, 18), 1) + boundary_from(25, true, 260),
    laps(points([(238, 66), (238, 53), (261, 53), (261, 76), (238, 76)]), 1)
      + boundary_from(0, true, 260),
  )

  expect area_of(record(walk)) fails NoCircuit { fault: :two_circuits, .. }
}
