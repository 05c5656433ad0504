test "the van only goes one way round" {
  route = Route.new([30, 10, 20, 40])
  expect route.stops(10, 10) == 0
  expect route.stops(10, 20) == 1
  expect route.stops(20, 10) == 3
  expect route.stops(40, 30) == 1
}

expect Route.new([]) fails :empty
expect Route.new([1, 2, 1]) fails :repeated_branch
