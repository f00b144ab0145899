// What the storm holds up. Whether a race beats it is tested in races.tests.
import ../fixtures { draw_3, hammer, high_jump, javelin, wait_for_withdrawal, wait_until }
import ../ground { Person }
import ../stadium
import ../warm_up { second }

test "a throw that would be over before the storm goes, and its measurer waits for the end" {
  var meet = draw_3(:club_night, weather: :stormy, at: 449)
  expect meet.give(:choose(:hammer, 2)) and meet.give(:wave_in(:hammer))
  wait_until(edit meet, 500)
  expect meet.give(:measure(:hammer))
  wait_until(edit meet, 640)
  expect meet.ground.place_of(:official(:hammer)) == stadium.post(:hammer)
  meet.tick()
  expect meet.ground.place_of(:official(:hammer)) != stadium.post(:hammer)
  wait_until(edit meet, 658)
  expect meet.cards[hammer].best(2) is none
  meet.tick()
  expect meet.cards[hammer].best(2)?.mark == 6080
}

test "a throw that wouldn't is held until the storm has passed, and stays chosen" {
  var meet = draw_3(:club_night, weather: :stormy, at: 450)
  expect meet.give(:choose(:hammer, 2))
  while meet.now() < 640 {
    expect meet.hold_for(:hammer, 2) == :lightning and not meet.give(:wave_in(:hammer))
    meet.tick()
  }

  expect meet.choice_in(hammer) == 2 and meet.give(:wave_in(:hammer))
}

test "a measurer or an athlete who's sent just before the storm carries on" {
  var meet = draw_3(:club_night, weather: :stormy, at: 400)
  expect meet.give(:choose(:hammer, 2)) and meet.give(:wave_in(:hammer))
  wait_until(edit meet, 489)
  expect meet.give(:measure(:hammer)) and meet.give(:fetch(high_jump, 2))
  wait_until(edit meet, 560)
  expect meet.cards[hammer].best(2) is not none and meet.is_present(high_jump, 2)
}

test "an athlete who's fetched in the storm sets off when it ends, and other orders work" {
  var meet = draw_3(:club_night, weather: :stormy, at: 490)
  chen = Person.athlete(meet.id_on(javelin, 0))
  expect meet.give(:fetch(high_jump, 2))
  expect meet.give(:choose(:hammer, 1)) and meet.give(:rewarm(hammer, 1))
  expect meet.give(:hold_race) and meet.give(:release_race)
  wait_until(edit meet, 550)
  expect meet.timing_of(meet.id_on(hammer, 1)) == :peak
  wait_until(edit meet, 640)
  expect meet.timing_of(meet.id_on(hammer, 1)) == :cooling
  expect meet.ground.place_of(chen) == stadium.seat(javelin, 0)
  meet.tick()
  expect meet.ground.place_of(chen) != stadium.seat(javelin, 0)
}

test "the storm puts off a race, a withdrawal and closing time" {
  var meet = draw_3(:club_night, weather: :stormy)
  expect meet.closes() == 105 * second
  while meet.now() < 640 {
    expect meet.track == :waiting and meet.expected_gun() == 670
    if meet.now() >= 490 { expect meet.seconds_to_withdrawal(hammer, 0) == 4 }
    meet.tick()
  }

  wait_until(edit meet, 670)
  expect meet.track is :running(670, _) and wait_for_withdrawal(edit meet, hammer, 0) == 672
  var fair = draw_3(:club_night)
  expect wait_for_withdrawal(edit fair, hammer, 0) == 522
}
