import ./shapes { is_within_percent, laps, path_through, points, rectangle }

fn areas_of(waypoints: [Point]) -> List<F64> {
  find_plots(path_through(waypoints), 15, 200).map(plot => (plot.extent().area / 100).round() * 100)
}

test "each lap of each plot is found, in the order walked" {
  small = points([(200, 0), (220, 0), (220, 20), (200, 20), (200, 5)])
  expect areas_of(small + laps(points([(80, 0), (80, 50), (0, 50), (0, 0)]), 2))
    == [400, 4000, 4000]
}

test "a plot is found though its way in cuts it into loops that are too small" {
  walk = points([(60, 60)]) + laps(rectangle(0, 0, 18, 18), 1)
  expect loops.find_loops(path_through(walk), 200).all(found => found.is_open())
  expect find_plots(path_through(walk), 15, 200) is [plot]
    and is_within_percent(plot.extent().area, 324, 1)
}

test "a plot may be open by half its width, or by as much as a lap that's exported" {
  (side, most) = each((20.0, 14.0), (60.0, 29.0))
  three_sides = points([(0, 0), (side, 0), (side, side), (0, side)])
  expect areas_of(three_sides + points([(0, most)])) == [side * side]
  expect areas_of(three_sides + points([(0, most + 2)])).is_empty()
}

test "a bend in the road is no plot, and nor is a path that's walked both ways" {
  expect areas_of(points([(0, 0), (100, 0), (100, 100), (0, 100)])).is_empty()
  expect areas_of(laps(rectangle(0, 0, 300, 7), 1)).is_empty()
}
