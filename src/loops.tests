import ./shapes { is_within_percent, laps, path_through, points, rectangle }

fn loops_of(waypoints: [Point]) -> List<Loop> { find_loops(path_through(waypoints), 200) }

fn is_the_square(found: Loop) -> Bool { is_within_percent(found.extent().area, 2500, 1) }

test "each lap is a loop of its own" {
  count = each(1, 2, 5)
  loops = loops_of(laps(rectangle(0, 0, 50, 50), count))
  expect loops.count(found => not found.is_open()) == count and loops.all(is_the_square)
}

test "the walk from the road and back isn't part of the loop" {
  road = points([(-80, -60)])
  loops = loops_of(road + laps(rectangle(0, 0, 50, 50), 1) + road)
  expect not loops.is_empty() and loops.all(is_the_square)
}

test "a small loop on the way is cut out" {
  around_a_tree = points([(30, 0), (30, -8), (22, -8), (22, 0)])
  loops = loops_of(points([(0, 0)]) + around_a_tree + points([(50, 0), (50, 50), (0, 50), (0, 0)]))
  expect not loops.is_empty() and loops.all(is_the_square)
}

test "a walk that stops short is an open loop, even if it then turns back" {
  short = points([(0, 0), (50, 0), (50, 50), (0, 50), (0, 10)])
  loops = loops_of(each(short, short + short.reversed()))
  expect loops.size == 1 and loops[0].is_open() and is_the_square(loops[0])
  expect is_within_percent(loops[0].longest_side().length(), 10, 1)
}

test "a spiral that never touches itself counts its ground once" {
  outer = points([(0, 0), (50, 0), (50, 50), (0, 50), (0, 5)])
  inner = points([(45, 5), (45, 45), (5, 45), (5, 10)])
  loops = loops_of(outer + inner)
  expect loops.size == 1 and is_the_square(loops[0])
}

test "a straight walk has no loop" {
  expect loops_of(points([(0, 0), (300, 0), (0, 0)])).is_empty()
}

test "a loop knows which part of the path made it" {
  path = path_through(points([(0, -40)]) + laps(rectangle(0, 0, 50, 50), each(1, 2)))
  for found in find_loops(path, 200) {
    expect path[found.span.first] == found.ring[0] and found.ring.last() == path[found.span.last]
    expect found.span.last - found.span.first >= 190
  }
}

test "a search can close loops sooner, and ignore wide openings" {
  path = path_through(points([(0, 0), (50, 0), (50, 50), (0, 50), (0, 10)]))
  expect find_loops(path, 200, Search { max_opening: 11 }) == find_loops(path, 200)
  expect find_loops(path, 200, Search { max_opening: 9 }).is_empty()
  expect not find_loops(path, 200, Search { closing: 11 })[0].is_open()
}
