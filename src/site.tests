fn at(x_m: Coordinate, y_m: Coordinate) -> Point { Point { x_m, y_m } }

test "an exact reach isn't rounded" {
  expect reach(at(1, -2), at(-2, 2)) == 5
  expect reach(at(7, 7), at(7, 7)) == 0
}

test "a reach that is a hair over a millimetre is rounded up" {
  expect reach(at(0, 0), at(10, 0.001)) == 10.001
}

test "opposite corners of the largest site don't overflow" {
  expect reach(at(-1_000_000, -1_000_000), at(1_000_000, 1_000_000)) == 2_828_427.125
}
