// Fetching athletes, and warming them up.
import ../fixtures { draw_3, hammer, high_jump, javelin, quarter_mile, wait }

test "an athlete with two events is fetched across the infield, which holds the hammer" {
  var meet = draw_3(:county)
  expect meet.id_on(javelin, 0) == meet.id_on(high_jump, 2)
  expect not meet.give(:fetch(javelin, 0))
  expect meet.give(:fetch(high_jump, 2))
  expect not meet.give(:fetch(high_jump, 2)) and not meet.give(:fetch(javelin, 0))
  expect meet.hold_for(:hammer, 0) == :blocked(:due_through(:athlete(meet.id_on(javelin, 0))))
  expect meet.next_up(:javelin) == 1 and not meet.is_present(high_jump, 2)
  wait(edit meet, 6 * second)
  expect meet.is_present(high_jump, 2) and not meet.is_present(javelin, 0)
}

test "nobody is fetched in the middle of an attempt, or for a race that's far off" {
  var meet = draw_3(:county)
  expect meet.give(:wave_in(:javelin)) and not meet.give(:fetch(high_jump, 2))
  wait(edit meet, 70 * second - 1)
  expect not meet.can_fetch(quarter_mile, 3)
  meet.tick()
  expect meet.can_fetch(quarter_mile, 3)
}

test "an athlete whose peak has passed can warm up to another" {
  var meet = draw_3(:county)
  expect not meet.give(:rewarm(hammer, 0))
  wait(edit meet, 20 * second)
  expect meet.give(:rewarm(hammer, 0)) and not meet.give(:rewarm(hammer, 0))
  wait(edit meet, 6 * second - 1)
  expect meet.timing_of(meet.id_on(hammer, 0)) == :early
  meet.tick()
  expect meet.timing_of(meet.id_on(hammer, 0)) == :peak
}
