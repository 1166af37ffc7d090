import ./cleaning { Sample }
import ./phone { record, survey_of, usual_rules, walk_of, with_hole }
import ./shapes { laps, path_through, points, rectangle }
import ./plane { Point }

fn summary(surveys: [Survey]) -> List<Text> {
  gather(surveys).map(field => "{field.id()}: {field.surveys.map(s => s.walk.name).join(" ")}")
}

fn plot(farmer: Str, day: Int, west: F64, width: F64 = 40) -> Survey {
  survey_of(farmer, day, rectangle(west, 0, width, 40))
}

test "a repeat survey joins its field, and becomes its outline" {
  surveys = [plot("amina", 1, 0), plot("amina", 2, 40), plot("amina", 3, 4), plot("amina", 4, 37)]
  expect summary(surveys) == ["amina-1: 1 3", "amina-2: 2 4"]

  fields = gather(surveys[..3])
  expect fields[0].latest().walk.name == "3" and fields[0].previous()?.walk.name == "1"
  expect fields[1].previous() is none
}

test "the same ground under two farmers is two fields" {
  expect summary([plot("amina", 1, 0), plot("otieno", 2, 0), plot("amina", 3, 0)])
    == ["amina-1: 1 3", "otieno-1: 2"]
}

test "half of a field isn't a repeat of the whole, in either order" {
  expect summary([plot("amina", 1, 0, 80), plot("amina", 2, 0)]) == ["amina-1: 1", "amina-2: 2"]
  expect summary([plot("amina", 1, 0), plot("amina", 2, 0, 80)]) == ["amina-1: 1", "amina-2: 2"]
}

test "a survey that's like two fields joins the one that it's most like" {
  expect summary([plot("amina", 1, 0), plot("amina", 2, 22), plot("amina", 3, 14)])
    == ["amina-1: 1", "amina-2: 2 3"]
}

// Amina's walk on day 5.
fn rejection_of(samples: [Sample]) -> Rejection {
  :rejected(rejection) =
    survey.survey_walk(walk_of("amina", 5, samples), usual_rules) else panic("the walk is flawed")
  rejection
}

test "only a later survey of the same farmer and plot makes up for a rejected walk" {
  with_gap = rejection_of(with_hole(record(laps(rectangle(0, 0, 40, 40), 1)), 5, 30))
  expect is_redone(with_gap, gather([plot("amina", 6, 3)]))
  for other in [plot("amina", 4, 0), plot("otieno", 6, 0), plot("amina", 6, 40)] {
    expect not is_redone(with_gap, gather([other]))
  }

  expect not is_redone(rejection_of([]), gather([plot("amina", 6, 0)]))
}

test "a walk around two plots is redone only when both are" {
  both = rejection_of(
    record(laps(rectangle(0, 0, 40, 40), 1) + laps(rectangle(-70, 0, 40, 40).reversed(), 1))
  )
  expect not is_redone(both, gather([plot("amina", 6, 0)]))
  expect is_redone(both, gather([plot("amina", 6, 0), plot("amina", 7, -70)]))
}

// A walk goes around a field of 80 by 50 m, and a smaller square that's 30 m to the east of it.
type Side = Int where 18 <= it <= 40
type Tenths = Int where 0 <= it <= 4
type Route = small_first(short: Tenths) | small_last(short: Tenths) | hole_in_small | by_a_neck
data Pair { side: Side, route: Route }

fn large() -> List<Point> { rectangle(-80, -25, 80, 50) }
fn Pair.small(self) -> List<Point> { rectangle(30, -F64(@side) / 2, F64(@side), F64(@side)) }

fn Pair.walk(self) -> List<Sample> {
  (field, small) = (laps(large(), 1), path_through(laps(@small(), 1)))
  match @route {
    :small_first(short) => record(small[..small.size - short * @side / 10] + field)
    :small_last(short) => record(field + small[..small.size - short * @side / 10])
    :hole_in_small => record(field + small).filter(sample => sample.point.x < F64(29 + @side))
    :by_a_neck => {
      (out, back) = (points([(0, -2), (30, -2)]), points([(30, 2), (0, 2)]))
      record(large()[..2] + out + @small() + back + field[2..])
    }
  }
}

test "a walk around two plots is redone just when both are, however it went around them" (
  pair: Pair,
) {
  both = rejection_of(pair.walk())
  (first, second) = (survey_of("amina", 6, large()), survey_of("amina", 7, pair.small()))
  expect not is_redone(both, gather([first])) and not is_redone(both, gather([second]))
  expect is_redone(both, gather([first, second]))
}

// These count in 20 m, from the west end of a plot that's 100 m long.
type Edge = Int where -1 <= it <= 4
type Length = Int where 1 <= it <= 3
type Parts = List<(Edge, Length)> where it.size <= 4

test "a plot that's walked again in parts is redone once they cover it" (parts: Parts) {
  whole = rejection_of(with_hole(record(laps(rectangle(0, 0, 100, 40), 1)), 5, 30))
  later = gather(List.filled_by(parts.size, at => {
    plot("amina", 6 + at, F64(20 * parts[at].0), F64(20 * parts[at].1))
  }))

  // How many of the exported outlines have each 20 m of the ground, from -20 to 140.
  layers = List.filled_by(8, at => later.count(field => {
    sides = plane.sides(shapes.nakuru().points(field.latest().outline.corners))
    plane.is_inside(Point { x: F64(20 * at - 10), y: 20 }, sides)
  }))

  fifths = layers[1..6].count(count => count > 0)
  if fifths <= 3 { expect not is_redone(whole, later) }
  if fifths >= 4 and layers.all(count => count <= 1) { expect is_redone(whole, later) }
}
