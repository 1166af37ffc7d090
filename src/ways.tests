// These judge whole walks, since what counts is the field that's left once the ways are gone.
import ./circuit { NoCircuit }
import ./phone { record, record_path, with_hole, with_noise }
import ./shapes { is_within_percent, l_shape, laps, path_through, points, rectangle }
import ./usual_field { FirstGap, GapSize, Place, Visit, field }
import ./verdicts { area_of, is_the_field, ring_of }

fn gives(waypoints: [Point], area: F64) -> Bool {
  is_within_percent(area_of(record(waypoints)), area, 2)
}

// A lap of a field of 4,000 square meters, from the middle of its south side.
fn lap() -> List<Point> {
  points([(40, 0), (80, 0), (80, 50), (0, 50), (0, 0), (40, 0)])
}

fn road() -> List<Point> { points([(40, 90)]) }

test "a way in ends where the lap begins, and only counts if it crosses the field" {
  expect 88 <= way_in(path_through(road() + lap()), 0, 15, 200).size <= 92
  expect way_in(path_through(points([(40, -90)]) + lap()), 0, 15, 200) == WayAcross { size: 0 }
}

test "a way in may bend, begin on the boundary or follow it" {
  way = each(
    points([(10, 90), (10, 35), (60, 25)]),
    points([(40, 50)]),
    points([(70, 90), (70, 50), (40, 50)]),
  )

  expect gives(way + lap(), 4000)
}

test "a road beside the field is enough for a second lap or a way back" {
  way = points([(40, 54)])
  expect gives(way + lap() + each(lap()[1..], way), 4000)
}

test "the agent may wait for the farmer, or lose the signal on the way" {
  path = path_through(road() + lap() + road())
  waiting = record_path(path[..90] + List.filled(120, path[90]) + path[90..])
  samples = each(waiting, with_hole(record_path(path), each(10, 30, 55), 25))
  expect is_within_percent(area_of(samples), 4000, 2)
}

test "a gap isn't blamed, if it's on straight ways that only cross each other" {
  walk = record(points([(-100, 0)]) + laps(rectangle(0, 0, 80, 50), 1) + points([(0, -100)]))
  expect area_of(with_hole(walk, each(30, 400), 30)) fails NoCircuit { fault: :unfinished, .. }
}

test "a second lap covers a gap in the first" {
  samples = with_hole(record(road() + lap() + lap()[1..]), each(100, 275), 30)
  expect is_within_percent(area_of(samples), 4000, 2)
}

test "a gap can hide all of the ground beyond the way in, or the end of the lap" {
  // The lap is over the way in at fix 220, and finished at fix 350.
  walk = record(road() + lap() + points([(40, -100)]))
  samples = each(with_hole(walk[..351], 221, 129), with_hole(walk, 290, 160))
  expect area_of(samples) fails NoCircuit { fault: :gap(_), .. }
}

test "a way that cuts a corner doesn't stand in for a gap around that corner" {
  way = points([(107.3, -33.7)])
  around = points([(0, 20), (0, 0), (80, 0), (80, 50), (0, 50), (0, 20)])

  // Nothing is recorded from (0, 17) to (35, 0).
  samples = with_hole(record(way + around + way), path_through(way + around[..1]).size + 3, 51)
  expect area_of(samples) fails NoCircuit { fault: :gap(_), .. }
}

test "a walk that crosses the field and stops well short is sent back" {
  walk = road() + lap()[..5] + points([(20, 0)])
  expect area_of(record(walk)) fails NoCircuit { fault: :gap(_), .. }

  // With the way back, each half has been walked around.
  expect area_of(record(walk + road())) fails NoCircuit { fault: :two_circuits, .. }
}

test "a way that crosses a hollow doesn't add it to the field" {
  u_shape =
    points([(90, 50), (90, 70), (60, 70), (60, 30), (30, 30), (30, 70), (0, 70), (0, 0), (90, 0)])
  around = each(laps(u_shape, 1), laps(u_shape, 1).reversed())
  expect gives(points([(-40, 50)]) + around, 5100)

  from_the_arm =
    points([(70, 40), (40, 40), (40, 80), (0, 80), (0, 0), (80, 0), (80, 40), (70, 40)])
  expect gives(from_the_arm + points([(-20, 100)]), plane.area(l_shape()))
}

test "a way that grazes one arm and crosses the hollow doesn't leave just the hollow" {
  l_lap = points([(50, 65), (50, 38), (85, 38), (85, 0), (0, 0), (0, 65), (50, 65)])
  walk = points([(135, -13)]) + l_lap
  expect gives(each(walk, walk.reversed(), walk + walk[..1], walk + l_lap[1..]), 4580)

  // The way runs along the end of one arm.
  u_lap = points([(27, 56), (27, 31), (71, 31), (71, 56), (101, 56), (101, 0), (0, 0), (0, 56)])
  way = points([(130, 57)])
  expect gives(way + laps(u_lap, 1) + each(points([]), way), 4556)
}

test "a whole lap isn't taken for the way in to a part that its way out cuts off" {
  // Each field is a U. The first two laps end 5 m from their starts.
  wide = points([(55, 35), (101, 35), (101, 85), (131, 85), (131, 0), (0, 0), (0, 85), (25, 85)])
  expect gives(wide + points([(25, 35), (50, 35), (-3, -21)]), 7335)

  deep = points([(100, 53), (26, 55), (26, 92), (0, 92), (0, 0), (130, 0), (130, 92), (105, 92)])
  expect gives(deep + points([(105, 55), (152, 96)]), 9037)

  low = points([(103, 61), (103, 66), (127, 66), (127, 0), (0, 0), (0, 66), (26, 66), (26, 30)])
  expect gives(points([(77, 47)]) + low + points([(103, 30), (103, 61), (-18, 66)]), 5610)
}

test "a hollow doesn't stand in for a field that has a gap" {
  walk =
    record(points([(135, -13), (50, 65), (50, 38), (85, 38), (85, 0), (0, 0), (0, 65), (50, 65)]))
  expect area_of(with_hole(walk, each(220, 280, 330), 30)) fails NoCircuit { fault: :gap(_), .. }
}

test "a small plot that's walked first isn't taken for a way, beside a field or in its hollow" {
  walk = each(
    points([(-20, 60)])
      + laps(points([(-20, 20), (-20, 0), (0, 0), (0, 20)]), 1)
      + points([(0, 20), (0, 50), (80, 50), (80, 0), (0, 0)]),
    laps(points([(50, 70), (50, 50), (70, 50), (70, 70)]), 1)
      + points([(40, 80), (0, 80), (0, 0), (80, 0), (80, 40), (40, 40), (40, 80)]),
  )

  expect area_of(record(walk)) fails NoCircuit { .. }
}

test "a road that runs beside the field isn't its boundary" {
  beside = each(-6.0, -10.0, -14.0)
  walk = laps(rectangle(0, 0, 80, 50), 1) + points([(0, beside), (150, beside)])
  expect gives(each(walk, walk.reversed()), 4000)
}

test "other ground still makes two circuits" {
  walk = each(
    // A return by another route
    road() + lap() + points([(5, 50), (5, 90)]) + road(),
    // A first lap that left out the west half, and began on the boundary or across the field
    points([(40, 0), (80, 0), (80, 50), (40, 50)]) + lap(),
    points([(40, 50), (40, 0), (80, 0), (80, 50), (40, 50), (0, 50), (0, 0)])
      + lap()[1..3]
      + points([(40, 50)]),
    // Two plots with a lane between them
    laps(rectangle(0, 0, 40, 50), 1) + laps(rectangle(50, 0, 40, 50), 1),
    laps(rectangle(50, 0, 40, 50), 1).reversed()
      + points([(40, 0), (0, 0), (0, 50), (40, 50), (40, 0)]),
  )

  expect area_of(record(walk)) fails NoCircuit { fault: :two_circuits, .. }
}

test "a lap is sent back, and not cut short, if its way in could be a side" {
  // Each way in begins on the boundary. What the first would cut off is small beside the field.
  walk = each(
    points([(0, 19), (20, 0), (80, 0), (80, 48), (0, 48), (0, 0), (20, 0), (47, 15), (38, 69)]),
    points([(16, 2), (100, 50), (120, 50), (120, 0), (0, 0), (0, 100), (60, 100), (60, 50)])
      + points([(100, 50), (169, 98)]),
  )

  expect area_of(record(walk)) fails NoCircuit { fault: :two_circuits, .. }
}

test "a thin arm that's cut off isn't ground that another reading of the lap adds" {
  once = points([(0, 0), (120, 0), (120, 7.5), (40, 7.5), (40, 50), (0, 50), (0, 0)])
  walk = record(once + once[1..])
  seen = walk.filter(sample => sample.point.x <= 70 or sample.seconds < F64(walk.size / 2))
  expect is_within_percent(area_of(seen), 2000, 3)
}

test "a way across the second of two plots isn't a side that joins them" {
  first = points([(80, -6), (0, -6), (0, -56), (80, -56), (80, -6)])
  walk = first + points([(0, 50), (0, 0), (80, 0), (80, 50), (0, 50)])
  expect area_of(record(walk)) fails NoCircuit { fault: :two_circuits, .. }
}

type OneOrTwo = Int where 1 <= it <= 2

test "whole laps give the whole field, wherever the ways in and out cross it" (
  visit: Visit,
  count: OneOrTwo,
  way_out: Place,
) {
  boundary = visit.boundary(260 * count)
  expect is_the_field(record_path(visit.path(boundary, none)))
  expect is_the_field(record_path(visit.path(boundary, visit.road())))

  // A way out that ends near the way in has gone around other ground, which makes two circuits.
  if plane.distance(visit.road_beyond(way_out), visit.road()) >= 60 {
    expect is_the_field(record_path(visit.path(boundary, visit.road_beyond(way_out))))
  }
}

test "a whole lap keeps every corner, wherever in the field the walk begins and ends" (
  visit: Visit,
  end: Place,
) {
  lap = visit.boundary(260)
  path = path_through([visit.through.point(), lap[0]])
    + lap[1..]
    + path_through([lap[0], end.point()])[1..]
  ring = ring_of(record_path(path)) catch NoCircuit { .. } { return }

  // README.md lets a way this near to the boundary be taken for it.
  expect plane.farthest_from(plane.sides(ring), field()) <= 12
}

test "a lap that stops a little short is closed, wherever a way crosses it" (
  visit: Visit,
  short: OneOrTwo,
) {
  lap = visit.boundary(260 - 5 * short)
  expect is_the_field(record_path(visit.path(lap, none)))
  expect is_the_field(record_path(visit.path(lap, none).reversed()))
  expect is_the_field(record_path(visit.path(lap, visit.road())))
}

test "a way across the field never stands in for a gap" (
  visit: Visit,
  first_gap: FirstGap,
  size: GapSize,
  goes_back: Bool,
  is_backward: Bool,
) {
  lap = visit.boundary(260)
  path = visit.path(lap, if goes_back { visit.road() } else { none })
  way_size = path_through([visit.road(), lap[0]]).size - 1
  for at in way_size + first_gap..=way_size + 200 by 25 {
    samples = if is_backward {
      with_hole(record_path(path.reversed()), path.size - at - size, size)
    } else {
      with_hole(record_path(path), at, size)
    }

    expect area_of(samples) fails NoCircuit { fault: :gap(_), .. }
  }
}

test "a drifting lap has the area that it would have without its way in" {
  visit = Visit { start: 4, is_clockwise: false, through: Place { east: 4, north: 1 } }
  samples = with_noise(record_path(visit.path(visit.boundary(260), none)), each(0..200), 1.5)
  expect is_within_percent(area_of(samples), area_of(samples[120..]), 2)
}
