import ./fixtures {
  draw_3, fifteen_seconds_from, goes_cold, gun_times, half_mile, hammer, high_jump, is_at_bench,
  javelin, long_jump, mile, quarter_mile, see_measured, wait, wait_for_result, wait_for_withdrawal,
  wait_until,
}

test "a throw at the athlete's peak gets its full mark, once it's measured" {
  var meet = draw_3(:county, at: 3 * second)
  expect meet.give(:wave_in(:hammer))
  expect not meet.give(:measure(:hammer))
  wait(edit meet, 10 * second)
  expect meet.cards[hammer].best_mark(0) is none and not meet.give(:wave_in(:hammer))
  expect meet.give(:measure(:hammer)) and not meet.give(:measure(:hammer))
  wait(edit meet, 4 * second)
  expect meet.cards[hammer].best_mark(0) == meet.cards[hammer].entries[0].efforts[0].potential
  expect meet.next_up(:hammer) == 1
}

test "a throw that's rushed falls short" {
  var meet = draw_3(:county)
  expect meet.give(:wave_in(:hammer))
  entry = meet.cards[hammer].entries[0]
  expect entry.attempts[0].timing == :early
  expect (entry.attempts[0].mark else 0) < (entry.efforts[0].potential else 0)
}

test "the javelin is held for the hammer, and then for its measurer" {
  var meet = draw_3(:county)
  expect meet.give(:wave_in(:hammer))
  expect meet.hold_for(:javelin, 0) == :attempt_at(:hammer) and not meet.give(:wave_in(:javelin))
  wait(edit meet, 5 * second)
  expect meet.hold_for(:javelin, 0) is none
  expect meet.give(:measure(:hammer))
  expect meet.hold_for(:javelin, 0) == :due_through(:official(:hammer))
  wait(edit meet, 1 * second)
  expect meet.hold_for(:javelin, 0) == :inside(:official(:hammer))
  wait(edit meet, 4 * second)
  expect meet.give(:wave_in(:javelin))
}

test "a measurer who's sent out under a throw waits for it to land" {
  var meet = draw_3(:county)
  expect meet.give(:wave_in(:hammer))
  wait(edit meet, 5 * second)
  expect meet.give(:wave_in(:javelin)) and meet.give(:measure(:hammer))
  wait(edit meet, 2 * second)
  expect meet.ground.place_of(:official(:hammer)) == stadium.post(:hammer)
  wait(edit meet, 5 * second)
  expect meet.cards[hammer].best_mark(0) is not none
}

test "a high jump needs no measurer" {
  var meet = draw_3(:county, at: 11 * second)
  expect meet.give(:wave_in(:high_jump))
  wait(edit meet, 5 * second)
  expect meet.cards[high_jump].best_mark(0) is not none
}

test "of two athletes at their peaks, the one with less of it left goes first" {
  var meet = draw_3(:county, at: 25 * second)

  // This brings the first thrower to a peak while the third is still at hers.
  expect meet.give(:rewarm(hammer, 0))
  wait(edit meet, 6 * second)
  (first, third) = (meet.id_on(hammer, 0), meet.id_on(hammer, 2))
  expect meet.timing_of(first) == :peak and meet.timing_of(third) == :peak
  expect meet.next_up(:hammer) == 2
}

test "an event that isn't on the programme takes no orders" {
  var meet = Meet(:club_night, 1)
  expect not meet.give(:wave_in(:long_jump)) and not meet.give(:measure(:long_jump))
}

test "a race goes off on time by itself, and its times count once everyone is home" {
  var meet = draw_3(:county, at: 30 * second - 1)
  expect meet.track is :on_marks(300, _)
  wait(edit meet, 20 * second)
  expect meet.track is :running(300, _)
    and meet.cards[half_mile].places() == [none, none, none, none]
  wait(edit meet, 8 * second)
  expect meet.cards[half_mile].is_complete() and meet.current_start()?.race == :one_lap
}

test "a race ends when its slowest runner is home, and each runner recovers from their finish" {
  var meet = Meet(:county, each(0..8)), last_home = 0
  wait(edit meet, 30 * second)
  for line, entry in meet.cards[half_mile].entries {
    time = entry.attempts[0].mark else panic("no time")

    // A typical 800 m of 2:03.00 is shown in 24 seconds.
    home = 30 * second + (time * 24 * second).ceil_div(12_300)
    runner = meet.athlete_on(half_mile, line)
    expect runner.warm_up.peak_from == home + runner.recovery
    last_home = max(last_home, home)
  }

  wait_until(edit meet, last_home - 1)
  expect meet.cards[half_mile].places() == [none, none, none, none]
  meet.tick()
  expect meet.cards[half_mile].is_complete()
}

test "the runners cross the line in the order of their times" {
  var meet = draw_3(:county), home = List<Int>()
  wait(edit meet, 50 * second)
  card = copy meet.cards[half_mile]
  for moment in 5000..6000 {
    for line, entry in card.entries {
      place = meet.ground.routes[:athlete(entry.athlete)].place_at(F64(moment) / 10.0)
      if place.x > 700.0 and not home.has(line) { home.push(line) }
    }
  }

  expect home.size == 4 and home.is_sorted_by(line => card.entries[line].attempts[0].mark else 0)
}

test "the javelin is held for runners who are still on their marks" {
  var meet = draw_3(:county, at: 29 * second)
  expect meet.hold_for(:javelin, 0) is some(:due_through(:athlete(_)))
}

test "holding a race calls its runners back and frees the run-up, and releasing it starts it" {
  var meet = draw_3(:county, at: 29 * second)
  expect meet.give(:hold_race) and not meet.give(:hold_race)
  expect meet.hold_for(:javelin, 0) is none
  wait(edit meet, 5 * second)
  expect meet.track == :held and meet.missing_runners(:two_laps) == []
  expect meet.give(:release_race) and not meet.give(:release_race)
  wait(edit meet, countdown + 1)
  expect meet.track is :running(371, _) and not meet.give(:hold_race)
}

test "a race waits for a runner who's at another event" {
  var meet = draw_3(:county, at: 60 * second)
  expect meet.missing_runners(:one_lap) == [3]
  wait(edit meet, 37 * second)
  expect meet.track == :waiting
}

test "an athlete with two events is fetched across the infield, which holds the hammer" {
  var meet = draw_3(:county)
  expect meet.id_on(javelin, 0) == meet.id_on(high_jump, 2)
  expect not meet.give(:fetch(javelin, 0))
  expect meet.give(:fetch(high_jump, 2))
  expect not meet.give(:fetch(high_jump, 2)) and not meet.give(:fetch(javelin, 0))
  expect meet.hold_for(:hammer, 0) == :due_through(:athlete(meet.id_on(javelin, 0)))
  expect meet.next_up(:javelin) == 1 and not meet.is_present(high_jump, 2)
  wait(edit meet, 6 * second)
  expect meet.is_present(high_jump, 2) and not meet.is_present(javelin, 0)
}

test "nobody is fetched in the middle of an attempt, or for a race that's far off" {
  var meet = draw_3(:county)
  expect meet.give(:wave_in(:javelin)) and not meet.give(:fetch(high_jump, 2))
  wait(edit meet, 70 * second - 1)
  expect not meet.can_fetch(quarter_mile, 3)
  meet.tick()
  expect meet.can_fetch(quarter_mile, 3)
}

test "an athlete whose peak has passed can warm up to another" {
  var meet = draw_3(:county)
  expect not meet.give(:rewarm(hammer, 0))
  wait(edit meet, 20 * second)
  expect meet.give(:rewarm(hammer, 0)) and not meet.give(:rewarm(hammer, 0))
  wait(edit meet, 6 * second - 1)
  expect meet.timing_of(meet.id_on(hammer, 0)) == :early
  meet.tick()
  expect meet.timing_of(meet.id_on(hammer, 0)) == :peak
}

test "an athlete withdraws after fifteen seconds of being stone cold on their turn" {
  var meet = draw_3(:county)
  wait(edit meet, meet.athlete_on(hammer, 0).warm_up.peak_until + 40 * second - 2)
  expect not meet.cards[hammer].entries[0].has_withdrawn
  meet.tick()
  expect meet.cards[hammer].entries[0].has_withdrawn
}

test "a runner on their marks can't warm up again, until the race is held" {
  var meet = draw_3(:county)
  expect meet.give(:hold_race)
  wait(edit meet, 45 * second)
  expect meet.can_rewarm(half_mile, 0) and meet.give(:release_race)
  meet.tick()
  expect meet.track is :on_marks(_, _) and not meet.give(:rewarm(half_mile, 0))

  // That's no reason for anybody else not to.
  expect meet.give(:rewarm(hammer, 0))
  expect meet.give(:hold_race) and meet.give(:rewarm(half_mile, 0))
}

test "a runner on their marks can't warm up for their other event either" {
  var meet = draw_3(:county, at: 50 * second)
  expect meet.give(:rewarm(long_jump, 0))
  wait_until(edit meet, 80 * second)
  expect meet.give(:fetch(quarter_mile, 3))
  wait_until(edit meet, 95 * second - countdown - 1)
  expect meet.can_rewarm(long_jump, 0)
  meet.tick()
  expect meet.track is :on_marks(_, _)
  expect not meet.give(:rewarm(long_jump, 0)) and not meet.give(:fetch(long_jump, 0))
}

test "a hold ends with its race, if every runner withdraws" {
  var meet = draw_3(:county)
  expect meet.give(:hold_race)
  wait(edit meet, 90 * second)
  expect meet.cards[half_mile].entries.all(entry => entry.has_withdrawn) and meet.track == :waiting
}

test "a meet that's left alone still ends, and its clock stops" {
  var meet = draw_3(:county, at: 200 * second)
  expect meet.is_over() and meet.now() < 200 * second
}

test "a fresh warm-up restarts the fifteen seconds" {
  var meet = draw_3(:county)
  wait_until(edit meet, goes_cold(meet, hammer, 0) + 14 * second)
  expect meet.give(:rewarm(hammer, 0))
  cold = goes_cold(meet, hammer, 0)
  expect wait_for_withdrawal(edit meet, hammer, 0) == fifteen_seconds_from(cold)
}

test "an attempt restarts the fifteen seconds" {
  var meet = draw_3(:county)
  wait_until(edit meet, goes_cold(meet, hammer, 0) + 14 * second)
  expect meet.next_up(:hammer) == 0 and meet.give(:wave_in(:hammer))
  cold = goes_cold(meet, hammer, 0)
  expect wait_for_withdrawal(edit meet, hammer, 0) == fifteen_seconds_from(cold)
}

test "the fifteen seconds don't run while the rest of the round is still to go" {
  var meet = draw_3(:county)
  expect meet.give(:wave_in(:hammer))

  // The last thrower is kept warm, so the first round goes on long after the first is stone cold.
  wait_until(edit meet, goes_cold(meet, hammer, 2))
  expect meet.give(:rewarm(hammer, 2))
  round_ends = wait_for_withdrawal(edit meet, hammer, 2)
  expect goes_cold(meet, hammer, 0) + 15 * second < round_ends
  expect not meet.cards[hammer].entries[0].has_withdrawn
  expect wait_for_withdrawal(edit meet, hammer, 0) == round_ends + 15 * second
}

test "the fifteen seconds stop while an athlete is being fetched, and then go on" {
  var meet = draw_3(:county), ticks_on_the_way = 0
  cold = goes_cold(meet, javelin, 0)
  wait_until(edit meet, cold + 14 * second)
  expect meet.give(:fetch(high_jump, 2))
  meet.tick()
  while not meet.is_present(high_jump, 2) {
    ticks_on_the_way += 1
    meet.tick()
  }

  expect ticks_on_the_way > 5 * second
  expect wait_for_withdrawal(edit meet, high_jump, 2)
    == fifteen_seconds_from(cold) + ticks_on_the_way
}

test "an athlete who withdraws from one event stays in another, until it's their turn there" {
  var meet = draw_3(:county)
  expect meet.id_on(long_jump, 0) == meet.id_on(quarter_mile, 3)
  cold = goes_cold(meet, long_jump, 0)
  expect wait_for_withdrawal(edit meet, long_jump, 0) == fifteen_seconds_from(cold)

  // It's a runner's turn once the gun is due.
  expect wait_for_withdrawal(edit meet, quarter_mile, 3) == fifteen_seconds_from(95 * second)
}

test "time spent waiting for one event doesn't count against an athlete in another" {
  var meet = draw_3(:county, at: 50 * second)
  expect meet.give(:rewarm(long_jump, 0))

  // She goes cold on her turn in the long jump, a few seconds before her race is due.
  cold = goes_cold(meet, long_jump, 0)
  expect 85 * second < cold < 95 * second
  expect wait_for_withdrawal(edit meet, long_jump, 0) == fifteen_seconds_from(cold)
  expect wait_for_withdrawal(edit meet, quarter_mile, 3) == fifteen_seconds_from(95 * second)
}

test "an athlete who's left cold on their turn in two events withdraws from both" {
  var meet = draw_3(:county)
  cold = goes_cold(meet, javelin, 0)
  expect wait_for_withdrawal(edit meet, javelin, 0) == fifteen_seconds_from(cold)
  expect meet.cards[high_jump].entries[2].has_withdrawn
}

test "it isn't a runner's turn while the race before theirs is still to be run" {
  var meet = draw_3(:county)
  expect meet.give(:hold_race)
  while meet.now() < 150 * second {
    _ = meet.give(:rewarm(half_mile, 0))
    meet.tick()
  }

  expect meet.timing_of(meet.id_on(quarter_mile, 3)) == :cold
  expect meet.cards[quarter_mile].due_lines() == [0, 1, 2, 3]
}

test "one who has withdrawn from a race can warm up while the others are on their marks" {
  var meet = draw_3(:county)
  wait_until(edit meet, meet.athlete_on(long_jump, 0).warm_up.peak_from)
  expect meet.give(:wave_in(:long_jump))
  wait_until(edit meet, 70 * second)
  expect meet.give(:fetch(quarter_mile, 3)) and meet.give(:hold_race)

  // Another jumper is kept warm, so that her own turn in the long jump doesn't come round.
  expect meet.give(:rewarm(long_jump, 2))
  _ = wait_for_withdrawal(edit meet, quarter_mile, 3)
  expect meet.can_rewarm(long_jump, 0) and meet.give(:release_race)
  meet.tick()
  expect meet.track is :on_marks(_, _)
  expect meet.give(:rewarm(long_jump, 0))
}

// The Grand Final's javelin has Chen, Castro, Tam and Lund, and Chen is also last in the high jump.
test "a choice replaces the last one, and choosing the same athlete drops it" {
  var meet = draw_3(:grand_final, at: 32 * second)
  expect meet.next_up(:javelin) == 2
  expect meet.give(:choose(:javelin, 3)) and meet.next_up(:javelin) == 3
  expect meet.give(:choose(:javelin, 1)) and meet.next_up(:javelin) == 1
  expect meet.give(:choose(:javelin, 1)) and meet.next_up(:javelin) == 2
}

test "a choice can be made during another's attempt, and lasts through its measuring" {
  var meet = draw_3(:county)
  expect meet.give(:wave_in(:hammer))
  expect not meet.give(:choose(:hammer, 0)) and meet.give(:choose(:hammer, 1))
  expect not meet.give(:wave_in(:hammer))
  wait(edit meet, 10 * second)
  expect not meet.give(:choose(:hammer, 0))
  expect meet.give(:measure(:hammer)) and meet.give(:choose(:hammer, 2))
  wait(edit meet, 6 * second)
  expect meet.give(:wave_in(:hammer)) and meet.choice_in(hammer) is none
  expect meet.cards[hammer].entries.map(entry => entry.attempts.size) == [1, 0, 1]
}

test "a choice ends when its athlete is fetched away, and doesn't come back with them" {
  var meet = draw_3(:grand_final)
  expect meet.give(:choose(:javelin, 0)) and meet.give(:choose(:high_jump, 1))
  expect meet.give(:fetch(high_jump, 3))
  expect meet.choice_in(javelin) is none and meet.choice_in(high_jump) == 1
  expect not meet.give(:choose(:javelin, 0)) and not meet.give(:choose(:high_jump, 3))
  wait(edit meet, 8 * second)
  expect meet.give(:fetch(javelin, 0)) and meet.choice_in(high_jump) == 1
  wait(edit meet, 8 * second)
  expect meet.is_present(javelin, 0) and meet.choice_in(javelin) is none
}

test "a choice doesn't put off its athlete's withdrawal, and ends with it" {
  var meet = draw_3(:county)
  expect meet.give(:choose(:hammer, 0))
  wait_until(edit meet, fifteen_seconds_from(goes_cold(meet, hammer, 0)) - 1)
  expect meet.choice_in(hammer) == 0
  meet.tick()
  expect meet.cards[hammer].entries[0].has_withdrawn and meet.choice_in(hammer) is none
  expect not meet.give(:choose(:hammer, 0))
}

test "a choice outlasts its athlete's withdrawal from their other event" {
  var meet = draw_3(:county)
  expect meet.give(:wave_in(:javelin))

  // Her second round in the javelin comes late, so her high jump's fifteen seconds end first.
  wait(edit meet, 10 * second)
  while not meet.give(:choose(:javelin, 0)) {
    expect not meet.cards[high_jump].entries[2].has_withdrawn
    if meet.now() > goes_cold(meet, javelin, 0) - 5 * second { _ = meet.give(:wave_in(:javelin)) }
    _ = meet.give(:measure(:javelin))
    meet.tick()
  }

  _ = wait_for_withdrawal(edit meet, high_jump, 2)
  expect meet.choice_in(javelin) == 0
}

test "nobody can be chosen who isn't on the card" {
  var meet = draw_3(:club_night)
  expect not meet.give(:choose(:long_jump, 0))
  expect not meet.give(:choose(:hammer, -1)) and not meet.give(:choose(:hammer, 3))
}

test "a javelin that's waved in on a gust's last tick loses 2%, and on the next it doesn't" {
  (time, mark, is_record) = each((329, 5670, false), (330, 5785, true))
  var meet = draw_3(:grand_final, weather: :windy, at: time)
  expect meet.give(:wave_in(:javelin))
  see_measured(edit meet, :javelin)
  expect meet.athlete_on(javelin, 2).surname == "Tam" and meet.cards[javelin].best_mark(2) == mark
  expect meet.cards[javelin].has_personal_best(2) == is_record
}

test "a gust gives a long jumper the lead, and costs her a personal best" {
  (time, mark, place, is_aided) = each((320, 647, 1, true), (330, 635, 2, false))
  var meet = draw_3(:grand_final, weather: :windy, at: 230)
  expect meet.give(:rewarm(long_jump, 0))
  wait_until(edit meet, 250)
  expect meet.give(:wave_in(:long_jump))
  wait_until(edit meet, 280)
  expect meet.give(:measure(:long_jump))
  wait_until(edit meet, time)
  expect meet.give(:wave_in(:long_jump))
  see_measured(edit meet, :long_jump)

  // Diallo was waved in before the gust, and it makes no difference that she was measured in it.
  card = meet.cards[long_jump]
  expect card.best_mark(1) == 639 and not card.is_best_wind_aided(1)
  expect card.entries[0].personal_best == 629 and card.best_mark(0) == mark
  expect card.places()[0] == place and card.is_best_wind_aided(0) == is_aided
  expect card.has_personal_best(0) == not is_aided
}

test "the same orders in Windy differ from Fair by a gust's 2%, and by nothing else" {
  seed = each(0..10)
  var fair = Meet(:grand_final, seed), windy = Meet(:grand_final, seed, weather: :windy)
  var gusted = 0
  while not fair.is_over() and fair.now() < 900 {
    is_gusting = (fair.now() + 120) % (170 + 10 * seed) < 50 and fair.now() >= 50 + 10 * seed
    field = Field.all[fair.now() / 7 % 4]

    // Each wave is tried on copies, since another landing would give the measurer another walk.
    var (calm, blown) = (copy fair, copy windy)
    if calm.give(:wave_in(field)) and blown.give(:wave_in(field)) {
      :in_use(line, _) = calm.pitches[field] else panic("nobody was waved in")
      expected = calm.cards[:field(field)].entries[line].attempts[0].mark.map(mark => match field {
        :javelin if is_gusting => mark - mark * 2 / 100
        :long_jump if is_gusting => mark + mark * 2 / 100
        else => mark
      })

      expect blown.cards[:field(field)].entries[line].attempts[0].mark == expected
      if is_gusting { gusted += 1 }
    }

    fair.tick()
    windy.tick()
    expect windy.cards == fair.cards and windy.news == fair.news
  }

  expect gusted > 0
}

test "a throw that would be over before the storm goes, and its measurer waits for the end" {
  var meet = draw_3(:club_night, weather: :stormy, at: 449)
  expect meet.give(:choose(:hammer, 2)) and meet.give(:wave_in(:hammer))
  wait_until(edit meet, 500)
  expect meet.give(:measure(:hammer))
  wait_until(edit meet, 640)
  expect meet.ground.place_of(:official(:hammer)) == stadium.post(:hammer)
  meet.tick()
  expect meet.ground.place_of(:official(:hammer)) != stadium.post(:hammer)
  wait_until(edit meet, 658)
  expect meet.cards[hammer].best_mark(2) is none
  meet.tick()
  expect meet.cards[hammer].best_mark(2) == 6080
}

test "a throw that wouldn't is held until the storm has passed, and stays chosen" {
  var meet = draw_3(:club_night, weather: :stormy, at: 450)
  expect meet.give(:choose(:hammer, 2))
  while meet.now() < 640 {
    expect meet.hold_for(:hammer, 2) == :lightning and not meet.give(:wave_in(:hammer))
    meet.tick()
  }

  expect meet.choice_in(hammer) == 2 and meet.give(:wave_in(:hammer))
}

test "a measurer or an athlete who's sent just before the storm carries on" {
  var meet = draw_3(:club_night, weather: :stormy, at: 400)
  expect meet.give(:choose(:hammer, 2)) and meet.give(:wave_in(:hammer))
  wait_until(edit meet, 489)
  expect meet.give(:measure(:hammer)) and meet.give(:fetch(high_jump, 2))
  wait_until(edit meet, 560)
  expect meet.cards[hammer].best_mark(2) is not none and meet.is_present(high_jump, 2)
}

test "an athlete who's fetched in the storm sets off when it ends, and other orders work" {
  var meet = draw_3(:club_night, weather: :stormy, at: 490)
  chen = Person.athlete(meet.id_on(javelin, 0))
  expect meet.give(:fetch(high_jump, 2))
  expect meet.give(:choose(:hammer, 1)) and meet.give(:rewarm(hammer, 1))
  expect meet.give(:hold_race) and meet.give(:release_race)
  wait_until(edit meet, 550)
  expect meet.timing_of(meet.id_on(hammer, 1)) == :peak
  wait_until(edit meet, 640)
  expect meet.timing_of(meet.id_on(hammer, 1)) == :cooling
  expect meet.ground.place_of(chen) == stadium.seat(javelin, 0)
  meet.tick()
  expect meet.ground.place_of(chen) != stadium.seat(javelin, 0)
}

test "the storm puts off a race, a withdrawal and closing time" {
  var meet = draw_3(:club_night, weather: :stormy)
  expect meet.closes() == 105 * second
  while meet.now() < 640 {
    expect meet.track == :waiting and meet.expected_gun() == 670
    if meet.now() >= 490 { expect meet.seconds_to_withdrawal(hammer, 0) == 4 }
    meet.tick()
  }

  wait_until(edit meet, 670)
  expect meet.track is :running(670, _) and wait_for_withdrawal(edit meet, hammer, 0) == 672
  var fair = draw_3(:club_night)
  expect wait_for_withdrawal(edit fair, hammer, 0) == 522
}

test "a race whose last runner is fetched in time is over before the storm" {
  var meet = draw_3(:grand_final, weather: :stormy, at: 290)
  expect meet.give(:fetch(quarter_mile, 3)) and meet.expected_gun() == 361
  wait_until(edit meet, 486)
  expect meet.track == :running(361, 487)
  meet.tick()
  expect meet.cards[quarter_mile].is_complete()
}

test "a race whose last runner is fetched a second later waits, and so does the next" {
  var meet = draw_3(:grand_final, weather: :stormy, at: 300)
  expect meet.give(:fetch(quarter_mile, 3)) and meet.expected_gun() == 670
  wait_until(edit meet, 900)
  expect gun_times(meet) == [670, 833]
}

test "a runner's seconds stop for a race that the storm keeps back, but not for her other event" {
  meet = draw_3(:grand_final, weather: :stormy, at: 485)
  expect meet.seconds_to_withdrawal(long_jump, 0) == 14
  expect meet.seconds_to_withdrawal(quarter_mile, 3) is none
  expect draw_3(:grand_final, weather: :windy, at: 485).seconds_to_withdrawal(quarter_mile, 3) == 14
}

fn Meet.is_runner_at(self, event: Event, line: Int, laps: F64) -> Bool {
  place = @ground.place_of(:athlete(@id_on(event, line)))
  (place - stadium.track_point(line, laps)).length() < 0.01
}

// The surnames of those who are on a lap of honour.
fn Meet.lapping(self) -> List<Text> {
  var names = List<Text>()
  for id, athlete in @athletes {
    if @is_on_lap(id) { names.push(athlete.surname) }
  }

  names
}

test "a race's winner goes to the line, once round in her lane, and back to her seat" {
  var meet = draw_3(:club_night, at: 520)
  tam = Person.athlete(meet.id_on(quarter_mile, 0))
  from = meet.ground.routes[tam].place_at(521.0)
  expect meet.lapping() == [] and wait_for_result(edit meet, quarter_mile) == 521
  expect meet.lapping() == ["Tam"] and meet.ground.place_of(tam) == from
  result = copy meet.cards[quarter_mile]
  for (time, laps) in [(531, 0.0), (566, 0.25), (601, 0.5), (671, 1.0)] {
    wait_until(edit meet, time - 1)
    expect not meet.is_runner_at(quarter_mile, 0, laps) and meet.lapping() == ["Tam"]
    meet.tick()
    expect meet.is_runner_at(quarter_mile, 0, laps)
    if time > 531 {
      expect [1, 2, 3].all(line => is_at_bench(meet, quarter_mile, line))
    }
  }

  expect meet.lapping() == []
  wait_until(edit meet, 690)
  expect is_at_bench(meet, quarter_mile, 0) and meet.cards[quarter_mile] == result
  expect result.entries[0].attempts.map(attempt => attempt.mark) == [5183]
}

test "the hammer goes on during a lap of honour" {
  var meet = draw_3(:club_night, at: 500)
  expect meet.athlete_on(hammer, 2).surname == "Ortiz" and meet.give(:rewarm(hammer, 2))
  wait_until(edit meet, 570)
  expect meet.give(:wave_in(:hammer))
  wait_until(edit meet, 601)
  expect meet.is_runner_at(quarter_mile, 0, 0.5)
  wait_until(edit meet, 620)
  expect meet.give(:measure(:hammer))
  wait_until(edit meet, 671)
  expect meet.news.has(News { time: 639, what: :attempt(hammer, 2, 0) })
  expect meet.cards[hammer].best_mark(2) == 6469 and meet.is_runner_at(quarter_mile, 0, 1.0)
}

test "a lap of honour holds the javelin and then the high jump, until she's past each" {
  var meet = draw_3(:club_night, at: 521)
  tam = Person.athlete(meet.id_on(quarter_mile, 0))
  expect meet.hold_for(:javelin, 2) == :due_through(tam) and not meet.give(:wave_in(:javelin))
  wait_until(edit meet, 551)
  expect meet.hold_for(:javelin, 2) == :inside(tam)
  wait_until(edit meet, 600)
  expect meet.give(:wave_in(:javelin))
  expect meet.hold_for(:high_jump, 1) == :due_through(tam) and not meet.give(:wave_in(:high_jump))
  wait_until(edit meet, 640)
  expect meet.give(:wave_in(:high_jump))
}

test "runners who share first place each take the lap, in their own lanes" {
  var meet = Meet(:club_night, 174)
  expect wait_for_result(edit meet, quarter_mile) == 526 and meet.lapping() == ["Diallo", "Marsh"]
  for (time, laps) in [(536, 0.0), (606, 0.5), (676, 1.0)] {
    wait_until(edit meet, time)
    expect [1, 2].all(line => meet.is_runner_at(quarter_mile, line, laps))
  }

  expect [1, 2].all(line => meet.cards[quarter_mile].best_mark(line) == 5270)
}

test "the 800 m's winner takes one lap, and a winner with long jumps to come takes none" {
  var meet = draw_3(:county, at: 500)
  expect meet.give(:rewarm(long_jump, 0))
  expect wait_for_result(edit meet, half_mile) == 547 and meet.lapping() == ["Diallo"]
  wait_until(edit meet, 720)
  expect [0, 1, 2, 3].all(line => is_at_bench(meet, half_mile, line))
  wait_until(edit meet, 850)
  expect meet.give(:fetch(quarter_mile, 3))
  wait_until(edit meet, 880)
  expect meet.give(:rewarm(quarter_mile, 3))
  expect wait_for_result(edit meet, quarter_mile) == 1073
    and meet.cards[quarter_mile].places()[3] == 1

  // Nor does she take it once she has withdrawn from the long jump.
  wait_until(edit meet, 3000)
  expect meet.laps.keys() == [:two_laps] and is_at_bench(meet, quarter_mile, 3)
  expect meet.news.filter(news => news.what is :lap(_))
    == [News { time: 547, what: :lap(:two_laps) }]
}

test "the mile's winner takes her lap" {
  var meet = draw_3(:grand_final, at: 290)
  expect meet.give(:fetch(quarter_mile, 3))
  expect wait_for_result(edit meet, mile) == 1251 and meet.lapping() == ["Haddad"]
  lane = meet.laps[:mile].lines[0]
  for (time, laps) in [(1261, 0.0), (1331, 0.5), (1401, 1.0)] {
    wait_until(edit meet, time - 1)
    expect meet.lapping() == ["Haddad"]
    meet.tick()
    expect meet.is_runner_at(mile, lane, laps)
  }

  expect meet.lapping() == []
}

test "a winner who has withdrawn from her other event takes her lap" {
  var meet = draw_3(:county, at: 850)
  expect meet.cards[long_jump].entries[0].has_withdrawn and meet.give(:fetch(quarter_mile, 3))
  wait_until(edit meet, 880)
  expect meet.give(:rewarm(quarter_mile, 3))
  expect wait_for_result(edit meet, quarter_mile) == 1073 and meet.lapping() == ["Moreau"]
}

test "a winner who wouldn't be round before the storm takes no lap, before it or after it" {
  var meet = draw_3(:grand_final, weather: :stormy, at: 290)
  expect meet.give(:fetch(quarter_mile, 3)) and wait_for_result(edit meet, quarter_mile) == 487
  wait_until(edit meet, 510)
  while meet.now() < 900 {
    expect [0, 1, 2, 3].all(line => is_at_bench(meet, quarter_mile, line)) and meet.laps.is_empty()
    meet.tick()
  }

  expect meet.news.all(news => news.what is not :lap(_))
}

// Tam would be on the javelin's run-up from 55.1 s, and Chen's throw closes it for 4.1 s.
test "a winner waits at the line for a javelin that's under way, and for no longer than she must" {
  (wave, wait) = each((509, 0), (510, 1), (520, 11))
  var meet = draw_3(:club_night, at: wave)
  tam = Person.athlete(meet.id_on(quarter_mile, 0))
  expect meet.give(:wave_in(:javelin))
  while meet.pitches[:javelin] is :in_use(_, _) {
    expect not stadium.is_in_danger_area(:javelin, meet.ground.place_of(tam))
    expect meet.is_runner_at(quarter_mile, 0, 0.0) == (531 <= meet.now() <= 531 + wait)
    meet.tick()
  }

  wait_until(edit meet, 670 + wait)
  expect meet.lapping() == ["Tam"]
  meet.tick()
  expect meet.lapping() == [] and meet.is_runner_at(quarter_mile, 0, 1.0)
}

test "winners who share a lap wait for a javelin together" {
  var meet = Meet(:club_night, 174)
  wait_until(edit meet, 525)
  expect meet.give(:wave_in(:javelin))
  wait_until(edit meet, 687)
  expect [1, 2].all(line => meet.is_runner_at(quarter_mile, line, 1.0))
}

// Draw 9's storm begins at 67 s. Chen's javelin, a tick before the result, costs the winner 1.1 s.
test "there's a lap if she'd be round a tick before the storm, and none if just as it begins" {
  (has_javelin, length) = each((false, 150), (true, 161))
  var held = Meet(:grand_final, 9, weather: :stormy), tried = Set<Tick>()
  wait_until(edit held, 200)
  expect held.give(:fetch(quarter_mile, 3)) and held.give(:hold_race)
  for release in 335..375 {
    wait_until(edit held, release)
    var meet = copy held
    expect meet.give(:release_race)
    meet.tick()
    :on_marks(_, result) = copy meet.track else panic("the race wasn't called")
    wait_until(edit meet, result - 1)
    if has_javelin {
      expect meet.give(:choose(:javelin, 0)) and meet.give(:wave_in(:javelin))
    }

    meet.tick()
    round = result + length
    expect meet.laps.get(:one_lap)?.ends == if round < 670 { some(round) } else { none }
    tried.add(round)
  }

  expect tried.has(669) and tried.has(670)
}

test "no gun waits for a lap of honour" {
  var meet = draw_3(:grand_final, weather: :stormy, at: 300)
  expect meet.give(:fetch(quarter_mile, 3)) and wait_for_result(edit meet, quarter_mile) == 802
  wait_until(edit meet, 951)
  expect meet.lapping() == ["Rossi"] and gun_times(meet) == [670, 833]
  meet.tick()
  expect meet.lapping() == []
}

test "the end of the meet doesn't wait for a lap of honour" {
  var meet = draw_3(:club_night, weather: :stormy)
  expect wait_for_result(edit meet, quarter_mile) == 802 and meet.lapping() == ["Novak"]
  wait_until(edit meet, 1000)
  expect meet.is_over() and meet.now() == 808
}
