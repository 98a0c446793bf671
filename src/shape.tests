fn point(x: Coordinate, y: Coordinate) -> Point { Point { x, y } }

test "a shape touches the axes, and its longer side spans the grid" {
  expect shape_of([point(-3, 10), point(-2, 14), point(-1, 11)])
    == [Spot { x: 0, y: 0 }, Spot { x: grid / 4, y: grid }, Spot { x: grid / 2, y: grid / 4 }]
}

test "points that are all in one place have no shape" {
  expect shape_of([]) is none
  expect shape_of([point(2, 5), point(2, 5)]) is none
}

test "the smallest drawing and the largest have the same shape" {
  smallest = shape_of([point(0, 0), point(0.000001, 0.000001)])
  expect smallest is not none
  expect shape_of([point(-1_000_000, -1_000_000), point(1_000_000, 1_000_000)]) == smallest
}
