import ./phone { record, record_path, usual_rules, walk_of, with_hole, with_noise }
import ./plane { Point }
import ./shapes { is_within_percent, l_shape, laps, nakuru, path_through, points }

fn walk(samples: [Sample]) -> Walk { walk_of("amina", "1", 1, samples) }

fn surveyed(recorded: Walk, rules: Rules = usual_rules) -> Survey {
  match survey_walk(recorded, rules) {
    :surveyed(survey) => survey
    :rejected(rejection) => fail rejection
  }
}

test "a walk with a pause, a jump, a second lap and the way from the road gives the field" {
  road = points([(-60, -40)])
  path = path_through(road + laps(l_shape(), 2) + road)
  var samples =
    with_noise(record_path(path[..120] + List.filled(180, path[120]) + path[120..]), each(0..20), 1)
  for edit sample in samples[350..353] { sample.point.x += 200 }

  survey = surveyed(walk(samples))
  expect is_within_percent(survey.outline.area(), 4800, 8)
  expect is_within_percent(survey.outline.area(), survey.walked_area, 1)
  expect simplify.greatest_shift(nakuru().points(survey.outline.corners), l_shape()) < 6
  expect survey.outline.corners.size <= 8 and survey.dropped_fixes == 3 and not survey.is_rough
}

test "an outline that the corner limit distorts is marked as rough" {
  survey = surveyed(walk(record(laps(l_shape(), 1))), Rules { ..usual_rules, max_corners: 4 })
  expect survey.outline.corners.size == 4 and survey.is_rough
}

test "a rejection says where the gap is" {
  outcome = survey_walk(walk(with_hole(record(laps(l_shape(), 1)), 21, 39)), usual_rules)
  :rejected(Rejection { reason: :gap, hole: some(hole), .. }) = outcome else panic("it has a gap")
  expect is_within_percent(hole.meters, 40, 1)
  expect plane.distance(nakuru().point(hole.middle), Point { x: 40, y: 0 }) < 0.1
}

test "inaccurate fixes aren't used, even if that leaves a gap" {
  var recorded = walk(record(laps(l_shape(), 1)))
  for edit fix in recorded.fixes { fix.accuracy = 20 }
  expect surveyed(recorded).dropped_fixes == 0

  for edit fix in recorded.fixes[20..60] { fix.accuracy = 21 }
  expect surveyed(recorded) fails Rejection { reason: :gap, .. }

  for edit fix in recorded.fixes { fix.accuracy = 21 }
  expect surveyed(recorded) fails Rejection { reason: :no_signal, .. }
}

type Coordinate = Int where 0 <= it <= 60
type Scribble = List<(Coordinate, Coordinate)> where 1 <= it.size <= 12

test "no scribble, however often it's repeated, encloses more than the box around it" (
  scribble: Scribble,
) {
  corners = scribble.map(((x, y)) => Point { x: F64(x), y: F64(y) })
  if survey_walk(walk(record(laps(corners, 2))), usual_rules) is :surveyed(survey) {
    width = (scribble.map(p => p.0).max() else 0) - (scribble.map(p => p.0).min() else 0)
    height = (scribble.map(p => p.1).max() else 0) - (scribble.map(p => p.1).min() else 0)
    expect survey.outline.area() <= F64(width * height) * 1.02
  }
}

test "fixes anywhere on the earth don't cause a panic" (positions: List<Position>) {
  fixes = positions.map(position => Fix { time: Moment.epoch(), position })
  _ = survey_walk(Walk { ..walk([]), started: Moment.epoch(), fixes }, usual_rules)
}

// These count in fixes, which are a meter apart, along the 320 m of the L's boundary.
type Place = Int where 0 <= it < 320
type HoleSize = Int where 1 <= it <= 40
type Spacing = Int where 1 <= it <= 5
type AllowedGap = Int where 8 <= it <= 30
data Dropout { at: Place, size: HoleSize, pauses_before: Bool, pauses_after: Bool }

// One lap of the L, with a fix every few meters, and the dropout somewhere in it.
fn lap_with(start: Place, spacing: Spacing, dropout: Dropout) -> List<Sample> {
  boundary = path_through(laps(l_shape(), 2))[start..start + 321]
  (first, last) = (dropout.at, dropout.at + dropout.size + 1)
  var samples = List<Sample>(), seconds = 0.0
  for at, point in boundary {
    seconds += 1
    if first < at < last or (at % spacing != 0 and at != first and at != last and at != 320) {
      continue
    }

    samples.push(Sample { seconds, point })
    if (at == first and dropout.pauses_before) or (at == last and dropout.pauses_after) {
      for _ in 0..60 {
        seconds += 1
        samples.push(Sample { seconds, point })
      }
    }
  }

  samples
}

// This goes by the fixes themselves, and not by the path that's filled in between them.
test "a lap is exported just if its fixes leave no gap, whatever cleaning makes of them" (
  start: Place,
  spacing: Spacing,
  dropout: Dropout,
  allowed: AllowedGap,
) {
  samples = lap_with(start, spacing, dropout)
  widest = plane.sides(samples.map(sample => sample.point))
      .map(step => step.length())
      .max_by(meters => meters)
    else panic("a lap has fixes")
  rules = Rules { ..usual_rules, max_gap: F64(allowed) }

  // Positions are rounded to a centimeter.
  if widest > rules.max_gap + 0.05 {
    expect surveyed(walk(samples), rules) fails Rejection { reason: :gap, .. }
  } else if widest < rules.max_gap - 0.05 {
    expect is_within_percent(surveyed(walk(samples), rules).outline.area(), 4800, 8)
  }
}
