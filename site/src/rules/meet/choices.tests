// Choosing who goes next in a field event.
import ../fixtures {
  draw_3, fifteen_seconds_from, goes_cold, hammer, high_jump, javelin, wait, wait_for_withdrawal,
  wait_until,
}

// The Grand Final's javelin has Chen, Castro, Tam and Lund, and Chen is also last in the high jump.
test "a choice replaces the last one, and choosing the same athlete drops it" {
  var meet = draw_3(:grand_final, at: 32 * second)
  expect meet.next_up(:javelin) == 2
  expect meet.give(:choose(:javelin, 3)) and meet.next_up(:javelin) == 3
  expect meet.give(:choose(:javelin, 1)) and meet.next_up(:javelin) == 1
  expect meet.give(:choose(:javelin, 1)) and meet.next_up(:javelin) == 2
}

test "a choice can be made during another's attempt, and lasts through its measuring" {
  var meet = draw_3(:county)
  expect meet.give(:wave_in(:hammer))
  expect not meet.give(:choose(:hammer, 0)) and meet.give(:choose(:hammer, 1))
  expect not meet.give(:wave_in(:hammer))
  wait(edit meet, 10 * second)
  expect not meet.give(:choose(:hammer, 0))
  expect meet.give(:measure(:hammer)) and meet.give(:choose(:hammer, 2))
  wait(edit meet, 6 * second)
  expect meet.give(:wave_in(:hammer)) and meet.choice_in(hammer) is none
  expect meet.cards[hammer].entries.map(entry => entry.attempts.size) == [1, 0, 1]
}

test "a choice ends when its athlete is fetched away, and doesn't come back with them" {
  var meet = draw_3(:grand_final)
  expect meet.give(:choose(:javelin, 0)) and meet.give(:choose(:high_jump, 1))
  expect meet.give(:fetch(high_jump, 3))
  expect meet.choice_in(javelin) is none and meet.choice_in(high_jump) == 1
  expect not meet.give(:choose(:javelin, 0)) and not meet.give(:choose(:high_jump, 3))
  wait(edit meet, 8 * second)
  expect meet.give(:fetch(javelin, 0)) and meet.choice_in(high_jump) == 1
  wait(edit meet, 8 * second)
  expect meet.is_present(javelin, 0) and meet.choice_in(javelin) is none
}

test "a choice doesn't put off its athlete's withdrawal, and ends with it" {
  var meet = draw_3(:county)
  expect meet.give(:choose(:hammer, 0))
  wait_until(edit meet, fifteen_seconds_from(goes_cold(meet, hammer, 0)) - 1)
  expect meet.choice_in(hammer) == 0
  meet.tick()
  expect meet.cards[hammer].entries[0].has_withdrawn and meet.choice_in(hammer) is none
  expect not meet.give(:choose(:hammer, 0))
}

test "a choice outlasts its athlete's withdrawal from their other event" {
  var meet = draw_3(:county)
  expect meet.give(:wave_in(:javelin))

  // Her second round in the javelin comes late, so her high jump's fifteen seconds end first.
  wait(edit meet, 10 * second)
  while not meet.give(:choose(:javelin, 0)) {
    expect not meet.cards[high_jump].entries[2].has_withdrawn
    if meet.now() > goes_cold(meet, javelin, 0) - 5 * second { _ = meet.give(:wave_in(:javelin)) }
    _ = meet.give(:measure(:javelin))
    meet.tick()
  }

  _ = wait_for_withdrawal(edit meet, high_jump, 2)
  expect meet.choice_in(javelin) == 0
}

test "nobody can be chosen who isn't on the card" {
  var meet = draw_3(:club_night)
  expect not meet.give(:choose(:long_jump, 0))
  expect not meet.give(:choose(:hammer, -1)) and not meet.give(:choose(:hammer, 3))
}
