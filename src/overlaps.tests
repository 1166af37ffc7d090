import ./plane { Point }
import ./shapes { is_within_percent, l_shape, nakuru, points, rectangle }

fn outline_of(corners: [Point]) -> Outline {
  positions = nakuru().positions(corners) else panic("it's near Nakuru")
  Outline.of(positions, 12) else panic("it's simple")
}

fn overlaps_of(a: [Point], b: [Point]) -> List<Overlap> {
  find_overlaps([outline_of(a), outline_of(b)])
}

test "a sliver, a field inside another and a cross are all overlaps" {
  square = rectangle(0, 0, 50, 50)
  expect is_within_percent(overlaps_of(square, rectangle(49.9, 0, 50, 50))[0].area, 5, 15)
  expect is_within_percent(overlaps_of(square, rectangle(10, 10, 20, 20))[0].area, 400, 1)
  expect is_within_percent(overlaps_of(square, rectangle(20, -20, 10, 90))[0].area, 500, 1)
}

test "fields that only share a side don't overlap" {
  expect overlaps_of(l_shape(), rectangle(40, 40, 40, 40)).is_empty()
  expect overlaps_of(points([(0, 0), (70, 0), (0, 90)]), points([(70, 0), (70, 90), (0, 90)]))
    .is_empty()
}

type Cell = Int where 0 <= it <= 5
type Length = Int where 1 <= it <= 3
data Plot { x: Cell, y: Cell, width: Length, height: Length }

fn Plot.covers(self, x: Int, y: Int) -> Bool { @x <= x < @x + @width and @y <= y < @y + @height }

test "the overlaps are those found by counting cells" (plots: List<Plot>) {
  var expected = List<(Int, Int, F64)>()
  for second in 0..plots.size {
    for first in 0..second {
      var cells = 0
      for cell in 0..64 {
        if [first, second].all(at => plots[at].covers(cell % 8, cell / 8)) { cells += 1 }
      }

      if cells > 0 { expected.push((first, second, F64(cells))) }
    }
  }

  outlines = plots.map(plot => {
    outline_of(
      rectangle(F64(plot.x * 10), F64(plot.y * 10), F64(plot.width * 10), F64(plot.height * 10))
    )
  })

  expect find_overlaps(outlines).map(o => (Int(o.first), Int(o.second), (o.area / 100).round()))
    == expected
}
