import ./geometry { point }

test "a route waits, goes at its speed, and then stays where it ends" {
  var route = Route(point(0.0, 0.0), 10)
  route.wait_until(20)
  route.go(point(30.0, 40.0), 5.0)
  expect route.end_tick() == 30
  expect [0.0, 15.0, 25.0, 99.0].map(time => route.place_at(time))
    == [point(0.0, 0.0), point(0.0, 0.0), point(15.0, 20.0), point(30.0, 40.0)]
  expect route.way_ahead(25.0) == [point(15.0, 20.0), point(30.0, 40.0)]
}

test "going nowhere, or waiting for the past, takes no time" {
  var route = Route(point(1.0, 2.0), 10)
  route.go(point(1.0, 2.0), 5.0)
  route.wait_until(3)
  expect route.end_tick() == 10 and route.place_at(10.0) == point(1.0, 2.0)
}
