// Waving in a throw or a jump, and measuring it.
import ../fixtures { draw_3, hammer, high_jump, wait }

test "a throw at the athlete's peak gets its full mark, once it's measured" {
  var meet = draw_3(:county, at: 3 * second)
  expect meet.give(:wave_in(:hammer))
  expect not meet.give(:measure(:hammer))
  wait(edit meet, 10 * second)
  expect meet.cards[hammer].best(0) is none and not meet.give(:wave_in(:hammer))
  expect meet.give(:measure(:hammer)) and not meet.give(:measure(:hammer))
  wait(edit meet, 4 * second)
  expect meet.cards[hammer].best(0)?.mark == meet.cards[hammer].entries[0].efforts[0].potential
  expect meet.next_up(:hammer) == 1
}

test "a throw that's rushed falls short" {
  var meet = draw_3(:county)
  expect meet.give(:wave_in(:hammer))
  entry = meet.cards[hammer].entries[0]
  expect entry.attempts[0].timing == :early
  expect (entry.attempts[0].mark else 0) < (entry.efforts[0].potential else 0)
}

test "the javelin is held for the hammer, and then for its measurer" {
  var meet = draw_3(:county)
  expect meet.give(:wave_in(:hammer))
  expect meet.hold_for(:javelin, 0) == :blocked(:attempt_at(:hammer))
    and not meet.give(:wave_in(:javelin))
  wait(edit meet, 5 * second)
  expect meet.hold_for(:javelin, 0) is none
  expect meet.give(:measure(:hammer))
  expect meet.hold_for(:javelin, 0) == :blocked(:due_through(:official(:hammer)))
  wait(edit meet, 1 * second)
  expect meet.hold_for(:javelin, 0) == :blocked(:inside(:official(:hammer)))
  wait(edit meet, 4 * second)
  expect meet.give(:wave_in(:javelin))
}

test "a measurer who's sent out under a throw waits for it to land" {
  var meet = draw_3(:county)
  expect meet.give(:wave_in(:hammer))
  wait(edit meet, 5 * second)
  expect meet.give(:wave_in(:javelin)) and meet.give(:measure(:hammer))
  wait(edit meet, 2 * second)
  expect meet.ground.place_of(:official(:hammer)) == stadium.post(:hammer)
  wait(edit meet, 5 * second)
  expect meet.cards[hammer].best(0) is not none
}

test "a high jump needs no measurer" {
  var meet = draw_3(:county, at: 11 * second)
  expect meet.give(:wave_in(:high_jump))
  wait(edit meet, 5 * second)
  expect meet.cards[high_jump].best(0) is not none
}

test "of two athletes at their peaks, the one with less of it left goes first" {
  var meet = draw_3(:county, at: 25 * second)

  // This brings the first thrower to a peak while the third is still at hers.
  expect meet.give(:rewarm(hammer, 0))
  wait(edit meet, 6 * second)
  (first, third) = (meet.id_on(hammer, 0), meet.id_on(hammer, 2))
  expect meet.timing_of(first) == :peak and meet.timing_of(third) == :peak
  expect meet.next_up(:hammer) == 2
}

test "an event that isn't on the programme takes no orders" {
  var meet = Meet(:club_night, 1)
  expect not meet.give(:wave_in(:long_jump)) and not meet.give(:measure(:long_jump))
}
