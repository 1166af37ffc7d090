import ./shapes { Star, l_shape, points, rectangle }

fn area_of(first: [Point], second: [Point], part: Part) -> F64 {
  pieces(first, second, part).sum(piece => plane.area(piece))
}

test "two squares have the ground that they share, and the rest" {
  (first, second) = (rectangle(0, 0, 50, 50), rectangle(40, 30, 50, 50))
  expect pieces(first, second, :shared) == [rectangle(40, 30, 10, 20)]
  expect area_of(first, second, :only_first) == 2300
}

test "a shared side is no ground" {
  expect pieces(l_shape(), rectangle(40, 40, 40, 40), :shared).is_empty()
  triangle = points([(0, 0), (70, 10), (5, 90)])
  expect pieces(triangle, triangle, :only_first).is_empty()
}

test "the pieces lie in their ground, and add up to it" (a: Star, b: Star) {
  for degrees in [0.0, 0.001, 33] {
    (first, second) = (a.ring(10, degrees), b.ring(10, degrees))
    both = plane.shared_area(first, second)
    expect (area_of(first, second, :shared) - both).abs() < 1e-6
    expect (area_of(first, second, :only_first) - (plane.area(first) - both)).abs() < 1e-6
    for part in Part.all {
      for piece in pieces(first, second, part) {
        in_second = if part is :shared { plane.area(piece) } else { 0 }
        expect (plane.shared_area(piece, first) - plane.area(piece)).abs() < 1e-6
        expect (plane.shared_area(piece, second) - in_second).abs() < 1e-6
      }
    }
  }
}
