import ./phone { record, record_path, usual_rules, walk_of, with_hole, with_noise }
import ./plane { Point }
import ./shapes { is_within_percent, l_shape, laps, nakuru, path_through, points }

fn walk(samples: [Sample]) -> Walk { walk_of("amina", 1, samples) }

fn surveyed(recorded: Walk, rules: Rules = usual_rules) -> Survey {
  match survey_walk(recorded, rules) {
    :surveyed(survey) => survey
    :rejected(rejection) => fail rejection
  }
}

test "a walk with a pause, a jump, a second lap and the way from the road gives the field" {
  road = points([(-60, -40)])
  path = path_through(road + laps(l_shape(), 2) + road)
  var samples =
    with_noise(record_path(path[..120] + List.filled(180, path[120]) + path[120..]), each(0..20), 1)
  for edit sample in samples[350..353] { sample.point.x += 200 }

  survey = surveyed(walk(samples))
  expect is_within_percent(survey.outline.area(), 4800, 8)
  expect is_within_percent(survey.outline.area(), survey.walked_area, 1)
  expect simplify.greatest_shift(nakuru().points(survey.outline.corners), l_shape()) < 6
  expect survey.outline.corners.size <= 8 and survey.dropped_fixes == 3 and not survey.is_rough
}

test "an outline that the corner limit distorts is marked as rough" {
  survey = surveyed(walk(record(laps(l_shape(), 1))), Rules { ..usual_rules, max_corners: 4 })
  expect survey.outline.corners.size == 4 and survey.is_rough
}

test "a rejection says where the gap is" {
  outcome = survey_walk(walk(with_hole(record(laps(l_shape(), 1)), 21, 39)), usual_rules)
  :rejected(Rejection { reason: :gap, hole: some(hole), .. }) = outcome else panic("it has a gap")
  expect is_within_percent(hole.meters, 40, 1)
  expect plane.distance(nakuru().point(hole.middle), Point { x: 40, y: 0 }) < 0.1
}

test "inaccurate fixes aren't used, even if that leaves a gap" {
  var recorded = walk(record(laps(l_shape(), 1)))
  for edit fix in recorded.fixes { fix.accuracy = 20 }
  expect surveyed(recorded).dropped_fixes == 0

  for edit fix in recorded.fixes[20..60] { fix.accuracy = 21 }
  expect surveyed(recorded) fails Rejection { reason: :gap, .. }

  for edit fix in recorded.fixes { fix.accuracy = 21 }
  expect surveyed(recorded) fails Rejection { reason: :no_signal, .. }
}

// The walk's first fixes give these accuracies, and the rest give none.
fn accuracy_of(given: [F64], rules: Rules = usual_rules) -> F64 {
  var recorded = walk(record(laps(l_shape(), 1)))
  for at, meters in given { recorded.fixes[at].accuracy = meters }
  surveyed(recorded, rules).accuracy
}

test "a survey's accuracy is the median of those that are given and good enough" {
  expect accuracy_of([]) == 0 and accuracy_of([25]) == 0
  expect accuracy_of([19, 2, 3.5]) == 3.5
  expect accuracy_of([9, 2, 20, 4]) == 9
  expect accuracy_of([30, 3, 21, 5, 4]) == 4
  expect accuracy_of([30, 3, 21, 5, 4], Rules { ..usual_rules, max_accuracy: 30 }) == 5
}

type Coordinate = Int where 0 <= it <= 60
type Scribble = List<(Coordinate, Coordinate)> where 1 <= it.size <= 12

test "no scribble, however often it's repeated, encloses more than the box around it" (
  scribble: Scribble,
) {
  corners = scribble.map(((x, y)) => Point { x: F64(x), y: F64(y) })
  if survey_walk(walk(record(laps(corners, 2))), usual_rules) is :surveyed(survey) {
    width = (scribble.map(p => p.0).max() else 0) - (scribble.map(p => p.0).min() else 0)
    height = (scribble.map(p => p.1).max() else 0) - (scribble.map(p => p.1).min() else 0)
    expect survey.outline.area() <= F64(width * height) * 1.02
  }
}

test "fixes anywhere on the earth don't cause a panic" (positions: List<Position>) {
  fixes = positions.map(position => Fix { time: Moment.epoch(), position })
  _ = survey_walk(Walk { ..walk([]), started: Moment.epoch(), fixes }, usual_rules)
}

// These count in fixes, which are a meter apart, along the 320 m of the L's boundary.
type Place = Int where 0 <= it < 320
type HoleSize = Int where 1 <= it <= 40
type Spacing = Int where 1 <= it <= 5
type AllowedGap = Int where 8 <= it <= 30
data Dropout { at: Place, size: HoleSize, pauses_before: Bool, pauses_after: Bool }

// One lap of the L, with a fix every few meters, and the dropout somewhere in it.
fn lap_with(start: Place, spacing: Spacing, dropout: Dropout) -> List<Sample> {
  boundary = path_through(laps(l_shape(), 2))[start..start + 321]
  (first, last) = (dropout.at, dropout.at + dropout.size + 1)
  var samples = List<Sample>(), seconds = 0.0
  for at, point in boundary {
    seconds += 1
    if first < at < last or (at % spacing != 0 and at != first and at != last and at != 320) {
      continue
    }

    samples.push(Sample { seconds, point })
    if (at == first and dropout.pauses_before) or (at == last and dropout.pauses_after) {
      for _ in 0..60 {
        seconds += 1
        samples.push(Sample { seconds, point })
      }
    }
  }

  samples
}

// This goes by the fixes themselves, and not by the path that's filled in between them.
test "a lap is exported just if its fixes leave no gap, whatever cleaning makes of them" (
  start: Place,
  spacing: Spacing,
  dropout: Dropout,
  allowed: AllowedGap,
) {
  samples = lap_with(start, spacing, dropout)
  widest = plane.sides(samples.map(sample => sample.point))
      .map(step => step.length())
      .max_by(meters => meters)
    else panic("a lap has fixes")
  rules = Rules { ..usual_rules, max_gap: F64(allowed) }

  // Positions are rounded to a centimeter.
  if widest > rules.max_gap + 0.05 {
    expect surveyed(walk(samples), rules) fails Rejection { reason: :gap, .. }
  } else if widest < rules.max_gap - 0.05 {
    expect is_within_percent(surveyed(walk(samples), rules).outline.area(), 4800, 8)
  }
}

// A narrow part of a field runs east, and there's no signal beyond a line of trees.
type Breadth = Int where 7 <= it <= 14
type TreeLine = Int where 70 <= it <= 100
type Narrowing = strip | wedge | arm
data Shaded { shape: Narrowing, breadth: Breadth, trees: TreeLine, start: u8, is_clockwise: Bool }

// At the trees it's half a meter over its breadth, since rounding decides if 8 m is a neck.
fn Shaded.corners(self) -> List<Point> {
  y = F64(@breadth) + 0.5
  match @shape {
    :strip => points([(0, 0), (120, 0), (120, y), (0, y)])
    :wedge => points([(0, 0), (160, 0), (0, y * 160 / F64(160 - @trees))])
    :arm => points([(0, 0), (120, 0), (120, y), (40, y), (40, 50), (0, 50)])
  }
}

// Each lap starts in the open, on the south side.
fn Shaded.lap(self) -> List<Point> {
  start = [Point { x: F64(@start % 60), y: 0 }]
  lap = start + @corners()[1..] + @corners()[..1] + start
  if @is_clockwise { lap.reversed() } else { lap }
}

fn Shaded.is_in_the_open(self, sample: Sample) -> Bool { sample.point.x <= F64(@trees) }

test "a field is never exported without an end that the phone missed" (
  field: Shaded,
  goes_twice: Bool,
  has_poor_fixes: Bool,
) {
  samples = record(if goes_twice { field.lap() + field.lap()[1..] } else { field.lap() })
  var recorded = walk(samples.filter(sample => has_poor_fixes or field.is_in_the_open(sample)))
  if has_poor_fixes {
    for at, sample in samples {
      if not field.is_in_the_open(sample) { recorded.fixes[at].accuracy = 30 }
    }
  }

  // An arm this thin may be cut off as a spur, even if it's all recorded.
  is_spur = field.shape is :arm and field.breadth < 8
  if is_spur and survey_walk(recorded, usual_rules) is :surveyed(survey) {
    expect is_within_percent(survey.outline.area(), 40 * 50, 3)
    return
  }

  expect surveyed(recorded) fails Rejection { reason: :missing_side | :gap, .. }
}

test "a thin strip isn't cut short by trees that cross it at a slant" {
  (trees, slant) = (each(60.0, 63.0, 66.0), each(-0.5, -0.3, 0.3, 0.5))
  lap = record(laps(points([(0, 0), (120, 0), (120, 7), (0, 7)]), 1))
  seen = lap.filter(sample => sample.point.x <= trees + slant * sample.point.y)
  expect surveyed(walk(seen)) fails Rejection { reason: :missing_side, .. }
}

test "a narrow arm isn't closed across, where the walk stops short of its end" {
  (breadth, x) = (each(9.0, 14.0), each(70.0, 100.0))
  lap = points([(x, breadth), (40, breadth), (40, 50), (0, 50), (0, 0), (x, 0)])
  expect surveyed(walk(record(lap))) fails Rejection { reason: :missing_side, .. }
}

test "an end that one lap missed is taken from another" (field: Shaded, first_misses: Bool) {
  half = F64(record(field.lap()).size)
  both = record(field.lap() + field.lap()[1..])
  seen =
    both.filter(sample => field.is_in_the_open(sample) or (sample.seconds < half) != first_misses)

  // The thinnest of these fields are too narrow to measure on any walk.
  :surveyed(expected) = survey_walk(walk(both), usual_rules) else return
  expect is_within_percent(surveyed(walk(seen)).outline.area(), expected.outline.area(), 8)
}

type Stride = Int where 1 <= it <= 5

// Some phones only record once they've moved a few meters.
test "waiting with no fixes doesn't lose a narrow field" (field: Shaded, at: u16, stride: Stride) {
  var samples = record(field.lap()).filter(sample => sample.seconds % F64(stride) == 0)
  for edit sample in samples[Int(at) % samples.size..] { sample.seconds += 20 }

  // With this much gap allowed, the wait is too short to matter.
  :surveyed(expected) = survey_walk(walk(samples), Rules { ..usual_rules, max_gap: 25 }) else return
  expect is_within_percent(surveyed(walk(samples)).outline.area(), expected.outline.area(), 1)
}

type PlotSide = Int where 16 <= it <= 40
type CentimetersASecond = Int where 25 <= it <= 100
type SecondsApart = Int where 1 <= it <= 5

test "an agent who never stops gets the whole plot, at any pace" (
  width: PlotSide,
  height: PlotSide,
  start: u8,
  pace: CentimetersASecond,
  interval: SecondsApart,
) {
  // The points of this boundary are a decimeter apart.
  corners = shapes.rectangle(0, 0, F64(10 * width), F64(10 * height))
  boundary = path_through(laps(corners, 2)).map(point => point.times(0.1))[start..]
  samples = List.filled_by(200 * (width + height) / (pace * interval) + 1, at => Sample {
    seconds: F64(at * interval),
    point: boundary[at * interval * pace / 10],
  })

  // Fixes that are far apart miss the corners, whatever the pace.
  recorded = plane.area(samples.map(sample => sample.point))
  expect is_within_percent(surveyed(walk(samples)).outline.area(), recorded, 8)
}

type Leap = Int where 20 <= it <= 400
type WildFixes = Int where 1 <= it <= 5
type Shortfall = Int where 0 <= it <= 8
type When = first | last | both_ends | midway(Place)
data Jump { when: When, size: WildFixes, meters: Leap, degrees: u16 }

fn Jump.has(self, at: Int, fixes: Int) -> Bool {
  match @when {
    :first => at < @size
    :last => at >= fixes - @size
    :both_ends => at < @size or at >= fixes - @size
    :midway(place) => place <= at < place + @size
  }
}

test "a walk with a jump gives what it would without those fixes, wherever they fall" (
  start: Place,
  short: Shortfall,
  jump: Jump,
) {
  lap = record_path(path_through(laps(l_shape(), 2))[start..start + 321 - short])
  angle = F64(jump.degrees).to_radians()
  offset = Point { x: angle.cos(), y: angle.sin() }.times(F64(jump.meters))
  var wild = copy lap, sound = List<Sample>()
  for at, sample in lap {
    if jump.has(at, lap.size) {
      wild[at].point = sample.point.plus(offset)
    } else {
      sound.push(sample)
    }
  }

  :surveyed(expected) = survey_walk(walk(sound), usual_rules) else {
    expect surveyed(walk(wild)) fails Rejection { reason: :gap, .. }
    return
  }

  survey = surveyed(walk(wild))
  expect is_within_percent(survey.outline.area(), expected.outline.area(), 1)
  expect survey.dropped_fixes == wild.size - sound.size
}

// A plot comes to a point in the east, and may in the west too. Its lap starts anywhere.
type Base = Int where 14 <= it <= 60
type Length = Int where 35 <= it <= 200
type Quarters = Int where 0 <= it <= 4
type WestEnd = square | pointed | with_a_body

data Pointed {
  base: Base,
  length: Length,
  tip_at: Quarters,
  west: WestEnd,
  bearing: u16,
  start: u16,
  is_clockwise: Bool,
}

fn Pointed.corners(self) -> List<Point> {
  (base, length) = (F64(@base), F64(@length))
  west = match @west {
    :square => points([])
    :pointed => points([(-50, base / 2)])
    :with_a_body => points([(-30, base), (-30, 0)])
  }

  (sine, cosine) = (F64(@bearing).to_radians().sin(), F64(@bearing).to_radians().cos())
  (points([(0, 0), (length, base * F64(@tip_at) / 4), (0, base)]) + west).map(at => Point {
    x: at.x * cosine - at.y * sine,
    y: at.x * sine + at.y * cosine,
  })
}

fn Pointed.walk(self) -> Walk {
  ring = path_through(laps(@corners(), 1))[1..]
  start = Int(@start) % ring.size
  lap = ring[start..] + ring[..start + 1]
  walk(record_path(if @is_clockwise { lap.reversed() } else { lap }))
}

test "a pointed plot's outline has its circuit's area, and isn't rough" (plot: Pointed) {
  :surveyed(survey) = survey_walk(plot.walk(), usual_rules) else return
  expect is_within_percent(survey.outline.area(), survey.walked_area, 5) and not survey.is_rough
}

test "a pointed plot is exported, less at most the tips that are under 3 m wide" (plot: Pointed) {
  // A tip's width grows evenly, so its first 3 m are this share of its triangle.
  share = (3 / F64(plot.base)).powi(2)
  tips = share * F64(plot.base * (plot.length + if plot.west is :pointed { 50 } else { 0 })) / 2

  // Smoothing rounds the other corners a little.
  whole = plane.area(plot.corners())
  expect 0.97 * (whole - tips) <= surveyed(plot.walk()).walked_area <= whole
}

test "a tip isn't left rough by the centimeter that writing it moves it" {
  plot = Pointed {
    base: 15,
    length: 35,
    tip_at: 4,
    west: :with_a_body,
    bearing: 2,
    start: 1,
    is_clockwise: true,
  }

  expect not surveyed(plot.walk()).is_rough
}
