import ./geometry { point }

const thrower = Person.athlete(0)
const walker = Person.athlete(1)
const in_the_circle = Route(point(245.0, 165.0), 0)
const throw = Closure { field: :hammer, athlete: thrower, until: 30 }

// A walk down across the hammer's sector, which it reaches 11 ticks after setting off.
fn crossing(sets_off: Tick) -> Route {
  var route = Route(point(350.0, 70.0), 0)
  route.wait_until(sets_off)
  route.go(point(350.0, 370.0), 10.0)
  route
}

fn ground_with(take walk: Route) -> Ground {
  var routes = Map<Person, Route>()
  routes[thrower] = in_the_circle
  routes[walker] = walk
  Ground(routes)
}

test "an attempt is held while someone is in its area, and goes once they've left" {
  var ground = ground_with(crossing(0))
  for _ in 0..15 { ground.tick() }
  expect ground.obstacle_to(throw, in_the_circle) == :inside(walker)
  expect not ground.begin(throw, in_the_circle)
  for _ in 0..10 { ground.tick() }
  expect ground.begin(throw, in_the_circle)
}

test "an attempt is held for someone who'd arrive on its last tick, but not on the next" {
  expect ground_with(crossing(19)).obstacle_to(throw, in_the_circle) == :due_through(walker)
  expect ground_with(crossing(20)).obstacle_to(throw, in_the_circle) is none
}

test "nobody can be sent through an attempt that's under way" {
  var ground = ground_with(crossing(999))
  expect ground.begin(throw, in_the_circle)
  expect not ground.send(walker, crossing(19))
  expect ground.send(walker, crossing(20))
}

test "the javelin waits for the hammer to land, but the high jump needn't" {
  var ground = ground_with(crossing(999))
  aside = Route(point(850.0, 240.0), 0)
  javelin = Closure { field: :javelin, athlete: walker, until: 60 }
  expect ground.begin(throw, in_the_circle)
  expect ground.obstacle_to(Closure { ..javelin, field: :high_jump }, aside) is none
  for _ in 0..30 { ground.tick() }
  expect ground.obstacle_to(javelin, aside) == :attempt_at(:hammer)
  ground.tick()
  expect ground.obstacle_to(javelin, aside) is none
}
