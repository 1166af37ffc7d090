test "a rectangle's width is its short side" {
  expect Extent { area: 1000, perimeter: 220 }.width() == 10
}

fn strip(width: F64) -> Extent { Extent { area: 100 * width, perimeter: 200 + 2 * width } }

test "a strip of 6 to 8 m could be a field, though it's no wider than a path" {
  expect not strip(5.5).could_be_field(200) and not strip(6).could_be_field(601)
  expect [6.0, 8.0].all(m => strip(m).could_be_field(600) and not strip(m).is_wider_than_path())
  expect strip(8.5).is_wider_than_path()
}

test "less is a sliver beside a thin lap than beside a wide one" {
  expect strip(8).is_sliver_beside(strip(50)) and not strip(8.5).is_sliver_beside(strip(50))
  expect strip(5).is_sliver_beside(strip(10)) and not strip(5.5).is_sliver_beside(strip(10))
}

test "a plot is wider than a path, and is nearly closed or as open as a lap may be" {
  expect not strip(8).is_plot(0, 15)
  expect strip(60).is_plot(30, 15) and not strip(60).is_plot(31, 15)
  expect strip(20).is_plot(15, 30) and not strip(20).is_plot(16, 30)
  expect not strip(20).is_plot(15, 14)
}
