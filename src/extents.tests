test "a rectangle's width is its short side" {
  expect Extent { area: 1000, perimeter: 220 }.width() == 10
}
