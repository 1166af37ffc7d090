// A square of a thousandth of a degree.
fn cell(latitude: F64) -> List<Position> {
  corners: List<(F64, F64)> = [(0, 0), (0.001, 0), (0.001, 0.001), (0, 0.001)]
  corners.filter_map(((east, north)) => Position.from_degrees(36 + east, latitude + north))
}

// From published tables: a degree is 111,319.5 by 110,574.3 m at the equator, and 55,800.0 by
// 111,412.3 m at 60 degrees.
test "areas agree with the published lengths of a degree" {
  expect (area(cell(0)) - 111.3195 * 110.5743).abs() < 0.1
  expect (area(cell(-60)) - 55.8 * 111.4123).abs() < 0.2
  expect (shared_area(cell(0), cell(0.0005)) - area(cell(0)) / 2).abs() < 0.1
}

test "only real places are positions" {
  expect Position.from_degrees(180, -90) is not none
  expect Position.from_degrees(180.1, 0) is none and Position.from_degrees(0, 90.1) is none
  expect Position.from_degrees(F64.nan(), 0) is none and Position.from_degrees(0, 1e300) is none
}

test "a position comes back from any map unchanged" (origin: Position, position: Position) {
  projection = Projection.around([origin])
  expect projection.position(projection.point(position)) == position
}

test "a position is rounded to the nearest, and halves go away from zero" {
  (units, decimals, expected) = each(
    (3_000_050, 5, 3_000_100),
    (3_000_049, 5, 3_000_000),
    (3_000_150, 5, 3_000_200),
    (3_000_499, 4, 3_000_000),
    (3_000_500, 4, 3_001_000),
    (3_000_005, 6, 3_000_010),
    (3_000_005, 7, 3_000_005),
    (49, 5, 0),
    (899_999_999, 4, 900_000_000),
  )

  sign = each(1, -1)
  expect Position { longitude: sign * units, latitude: -sign * units }.rounded(decimals)
    == Position { longitude: sign * expected, latitude: -sign * expected }
}
