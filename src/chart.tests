fn row(radius_m: Radius, capacity_kg: PositiveWeight) -> Row { Row { radius_m, capacity_kg } }

test "a reach between two rows gets the longer one's capacity, in whatever order they're listed" {
  chart = Chart([row(20, 600), row(5, 2000), row(10, 1200)])
  expect chart.capacity_at(5) == 2000
  expect chart.capacity_at(5.001) == 1200
  expect chart.capacity_at(10) == 1200
  expect chart.capacity_at(19.999) == 600
  expect chart.capacity_at(20) == 600
}

test "the first row covers shorter reaches, and nothing covers those past the last" {
  chart = Chart([row(5, 2000), row(10, 2000)])
  expect chart.capacity_at(0) == 2000
  expect chart.capacity_at(10.001) is none
}

test "a chart that is empty, ambiguous or rising is refused" {
  expect Chart([]) fails :empty
  expect Chart([row(5, 900), row(8, 700), row(5, 800)]) fails :repeated(5)
  expect Chart([row(5, 900), row(8, 900.1)]) fails :rises(8)
}
