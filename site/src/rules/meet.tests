import ./warm_up { second }

const hammer = Event.field(:hammer)

// In this draw, nobody's first attempt is bound to be a foul.
fn county_meet() -> Meet { Meet(:county, 3) }

fn Meet.wait(edit self, ticks: Tick) {
  for _ in 0..ticks { @tick() }
}

test "the draw that these tests use opens without a foul" {
  for _, card in county_meet().cards {
    expect card.entries.all(entry => entry.efforts[0].potential is not none)
  }
}

test "a throw at the athlete's peak gets its full mark, once it's measured" {
  var meet = county_meet()
  meet.wait(3 * second)
  expect meet.give(:wave_in(:hammer))
  expect not meet.give(:measure(:hammer))
  meet.wait(10 * second)
  expect meet.cards[hammer].best_mark(0) is none and not meet.give(:wave_in(:hammer))
  expect meet.give(:measure(:hammer)) and not meet.give(:measure(:hammer))
  meet.wait(4 * second)
  expect meet.cards[hammer].best_mark(0) == meet.cards[hammer].entries[0].efforts[0].potential
  expect meet.next_up(:hammer) == 1
}

test "a throw that's rushed falls short" {
  var meet = county_meet()
  expect meet.give(:wave_in(:hammer))
  entry = meet.cards[hammer].entries[0]
  expect entry.attempts[0].timing == :early
  expect (entry.attempts[0].mark else 0) < (entry.efforts[0].potential else 0)
}

test "the javelin is held for the hammer, and then for its measurer" {
  var meet = county_meet()
  expect meet.give(:wave_in(:hammer))
  expect meet.hold_for(:javelin, 0) == :attempt_at(:hammer) and not meet.give(:wave_in(:javelin))
  meet.wait(5 * second)
  expect meet.hold_for(:javelin, 0) is none
  expect meet.give(:measure(:hammer))
  expect meet.hold_for(:javelin, 0) == :due_through(:official(:hammer))
  meet.wait(1 * second)
  expect meet.hold_for(:javelin, 0) == :inside(:official(:hammer))
  meet.wait(4 * second)
  expect meet.give(:wave_in(:javelin))
}

test "a measurer who's sent out under a throw waits for it to land" {
  var meet = county_meet()
  expect meet.give(:wave_in(:hammer))
  meet.wait(5 * second)
  expect meet.give(:wave_in(:javelin)) and meet.give(:measure(:hammer))
  meet.wait(2 * second)
  expect meet.ground.place_of(:official(:hammer)) == stadium.post(:hammer)
  meet.wait(5 * second)
  expect meet.cards[hammer].best_mark(0) is not none
}

test "a high jump needs no measurer" {
  var meet = county_meet()
  meet.wait(11 * second)
  expect meet.give(:wave_in(:high_jump))
  meet.wait(5 * second)
  expect meet.cards[:field(:high_jump)].best_mark(0) is not none
}

test "an event that isn't on the programme takes no orders" {
  var meet = Meet(:club_night, 1)
  expect not meet.give(:wave_in(:long_jump)) and not meet.give(:measure(:long_jump))
}
