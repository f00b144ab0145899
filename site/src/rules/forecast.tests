import ./geometry { point }
import ./ground { Closure, Person }
import ./route { Route }

test "the forecast has each crossing, and any attempt on shared ground" {
  // This goes down across the javelin's run-up and back, at 10 units a tick.
  var walk = Route(point(840.0, 240.0), 0)
  walk.wait_until(20)
  walk.go(point(840.0, 340.0), 10.0)
  walk.go(point(840.0, 240.0), 10.0)
  var routes = Map<Person, Route>()
  routes[:athlete(0)] = walk
  var ground = Ground(routes)
  expect ground.begin(
    Closure { field: :hammer, athlete: :athlete(1), until: 9 },
    Route(point(245.0, 165.0), 0),
  )

  expect busy_spells(ground, :javelin, 100).map(spell => (spell.from, spell.until))
    == [(0, 10), (24, 27), (34, 37)]
  expect busy_spells(ground, :javelin, 25).last() == Spell { from: 24, until: 25 }
  expect busy_spells(ground, :high_jump, 100) == []
}
