const hammer = Event.field(:hammer)

// In this draw, nobody's first attempt is bound to be a foul.
fn county_meet() -> Meet { Meet(:county, 3) }

fn Meet.wait(edit self, ticks: Tick) {
  for _ in 0..ticks { @tick() }
}

test "the draw that these tests use opens without a foul" {
  for _, card in county_meet().cards {
    expect card.entries.all(entry => entry.efforts[0].potential is not none)
  }
}

test "a throw at the athlete's peak gets its full mark, once it's measured" {
  var meet = county_meet()
  meet.wait(3 * second)
  expect meet.give(:wave_in(:hammer))
  expect not meet.give(:measure(:hammer))
  meet.wait(10 * second)
  expect meet.cards[hammer].best_mark(0) is none and not meet.give(:wave_in(:hammer))
  expect meet.give(:measure(:hammer)) and not meet.give(:measure(:hammer))
  meet.wait(4 * second)
  expect meet.cards[hammer].best_mark(0) == meet.cards[hammer].entries[0].efforts[0].potential
  expect meet.next_up(:hammer) == 1
}

test "a throw that's rushed falls short" {
  var meet = county_meet()
  expect meet.give(:wave_in(:hammer))
  entry = meet.cards[hammer].entries[0]
  expect entry.attempts[0].timing == :early
  expect (entry.attempts[0].mark else 0) < (entry.efforts[0].potential else 0)
}

test "the javelin is held for the hammer, and then for its measurer" {
  var meet = county_meet()
  expect meet.give(:wave_in(:hammer))
  expect meet.hold_for(:javelin, 0) == :attempt_at(:hammer) and not meet.give(:wave_in(:javelin))
  meet.wait(5 * second)
  expect meet.hold_for(:javelin, 0) is none
  expect meet.give(:measure(:hammer))
  expect meet.hold_for(:javelin, 0) == :due_through(:official(:hammer))
  meet.wait(1 * second)
  expect meet.hold_for(:javelin, 0) == :inside(:official(:hammer))
  meet.wait(4 * second)
  expect meet.give(:wave_in(:javelin))
}

test "a measurer who's sent out under a throw waits for it to land" {
  var meet = county_meet()
  expect meet.give(:wave_in(:hammer))
  meet.wait(5 * second)
  expect meet.give(:wave_in(:javelin)) and meet.give(:measure(:hammer))
  meet.wait(2 * second)
  expect meet.ground.place_of(:official(:hammer)) == stadium.post(:hammer)
  meet.wait(5 * second)
  expect meet.cards[hammer].best_mark(0) is not none
}

test "a high jump needs no measurer" {
  var meet = county_meet()
  meet.wait(11 * second)
  expect meet.give(:wave_in(:high_jump))
  meet.wait(5 * second)
  expect meet.cards[:field(:high_jump)].best_mark(0) is not none
}

test "of two athletes at their peaks, the one with less of it left goes first" {
  var meet = county_meet()
  meet.wait(25 * second)

  // This brings the first thrower to a peak while the third is still at hers.
  expect meet.give(:rewarm(hammer, 0))
  meet.wait(6 * second)
  (first, third) = (meet.id_on(hammer, 0), meet.id_on(hammer, 2))
  expect meet.timing_of(first) == :peak and meet.timing_of(third) == :peak
  expect meet.next_up(:hammer) == 2
}

test "an event that isn't on the programme takes no orders" {
  var meet = Meet(:club_night, 1)
  expect not meet.give(:wave_in(:long_jump)) and not meet.give(:measure(:long_jump))
}

const half_mile = Event.race(:two_laps)

test "a race goes off on time by itself, and its times count once everyone is home" {
  var meet = county_meet()
  meet.wait(30 * second - 1)
  expect meet.track is :on_marks(300, _)
  meet.wait(20 * second)
  expect meet.track is :running(300, _)
    and meet.cards[half_mile].places() == [none, none, none, none]
  meet.wait(8 * second)
  expect meet.cards[half_mile].is_complete() and meet.current_start()?.race == :one_lap
}

test "a race ends when its slowest runner is home, and each runner recovers from their finish" {
  var meet = Meet(:county, each(0..8)), last_home = 0
  meet.wait(30 * second)
  for line, entry in meet.cards[half_mile].entries {
    time = entry.attempts[0].mark else panic("no time")

    // A typical 800 m of 2:03.00 is shown in 24 seconds.
    home = 30 * second + (time * 24 * second).ceil_div(12_300)
    runner = meet.athlete_on(half_mile, line)
    expect runner.warm_up.peak_from == home + runner.recovery
    last_home = max(last_home, home)
  }

  meet.wait_until(last_home - 1)
  expect meet.cards[half_mile].places() == [none, none, none, none]
  meet.tick()
  expect meet.cards[half_mile].is_complete()
}

test "the runners cross the line in the order of their times" {
  var meet = county_meet(), home = List<Int>()
  meet.wait(50 * second)
  card = copy meet.cards[half_mile]
  for moment in 5000..6000 {
    for line, entry in card.entries {
      place = meet.ground.routes[:athlete(entry.athlete)].place_at(F64(moment) / 10.0)
      if place.x > 700.0 and not home.has(line) { home.push(line) }
    }
  }

  expect home.size == 4 and home.is_sorted_by(line => card.entries[line].attempts[0].mark else 0)
}

test "the javelin is held for runners who are still on their marks" {
  var meet = county_meet()
  meet.wait(29 * second)
  expect meet.hold_for(:javelin, 0) is some(:due_through(:athlete(_)))
}

test "holding a race calls its runners back and frees the run-up, and releasing it starts it" {
  var meet = county_meet()
  meet.wait(29 * second)
  expect meet.give(:hold_race) and not meet.give(:hold_race)
  expect meet.hold_for(:javelin, 0) is none
  meet.wait(5 * second)
  expect meet.track == :held and meet.missing_runners(:two_laps) == []
  expect meet.give(:release_race) and not meet.give(:release_race)
  meet.wait(countdown + 1)
  expect meet.track is :running(371, _) and not meet.give(:hold_race)
}

test "a race waits for a runner who's at another event" {
  var meet = county_meet()
  meet.wait(60 * second)
  expect meet.missing_runners(:one_lap) == [3]
  meet.wait(37 * second)
  expect meet.track == :waiting
}

const javelin = Event.field(:javelin)
const high_jump = Event.field(:high_jump)

test "an athlete with two events is fetched across the infield, which holds the hammer" {
  var meet = county_meet()
  expect meet.id_on(javelin, 0) == meet.id_on(high_jump, 2)
  expect not meet.give(:fetch(javelin, 0))
  expect meet.give(:fetch(high_jump, 2))
  expect not meet.give(:fetch(high_jump, 2)) and not meet.give(:fetch(javelin, 0))
  expect meet.hold_for(:hammer, 0) == :due_through(:athlete(meet.id_on(javelin, 0)))
  expect meet.next_up(:javelin) == 1 and not meet.is_present(high_jump, 2)
  meet.wait(6 * second)
  expect meet.is_present(high_jump, 2) and not meet.is_present(javelin, 0)
}

test "nobody is fetched in the middle of an attempt, or for a race that's far off" {
  var meet = county_meet()
  expect meet.give(:wave_in(:javelin)) and not meet.give(:fetch(high_jump, 2))
  meet.wait(70 * second - 1)
  expect not meet.can_fetch(:race(:one_lap), 3)
  meet.tick()
  expect meet.can_fetch(:race(:one_lap), 3)
}

test "an athlete whose peak has passed can warm up to another" {
  var meet = county_meet()
  expect not meet.give(:rewarm(hammer, 0))
  meet.wait(20 * second)
  expect meet.give(:rewarm(hammer, 0)) and not meet.give(:rewarm(hammer, 0))
  meet.wait(6 * second - 1)
  expect meet.timing_of(meet.id_on(hammer, 0)) == :early
  meet.tick()
  expect meet.timing_of(meet.id_on(hammer, 0)) == :peak
}

test "an athlete withdraws after fifteen seconds of being stone cold on their turn" {
  var meet = county_meet()
  meet.wait(meet.athlete_on(hammer, 0).warm_up.peak_until + 40 * second - 2)
  expect not meet.cards[hammer].entries[0].has_withdrawn
  meet.tick()
  expect meet.cards[hammer].entries[0].has_withdrawn
}

test "a runner on their marks can't warm up again, until the race is held" {
  var meet = county_meet()
  expect meet.give(:hold_race)
  meet.wait(45 * second)
  expect meet.can_rewarm(half_mile, 0) and meet.give(:release_race)
  meet.tick()
  expect meet.track is :on_marks(_, _) and not meet.give(:rewarm(half_mile, 0))

  // That's no reason for anybody else not to.
  expect meet.give(:rewarm(hammer, 0))
  expect meet.give(:hold_race) and meet.give(:rewarm(half_mile, 0))
}

test "a runner on their marks can't warm up for their other event either" {
  var meet = county_meet()
  meet.wait(50 * second)
  expect meet.give(:rewarm(long_jump, 0))
  meet.wait_until(80 * second)
  expect meet.give(:fetch(quarter_mile, 3))
  meet.wait_until(95 * second - countdown - 1)
  expect meet.can_rewarm(long_jump, 0)
  meet.tick()
  expect meet.track is :on_marks(_, _)
  expect not meet.give(:rewarm(long_jump, 0)) and not meet.give(:fetch(long_jump, 0))
}

test "a hold ends with its race, if every runner withdraws" {
  var meet = county_meet()
  expect meet.give(:hold_race)
  meet.wait(90 * second)
  expect meet.cards[half_mile].entries.all(entry => entry.has_withdrawn) and meet.track == :waiting
}

test "a meet that's left alone still ends, and its clock stops" {
  var meet = county_meet()
  meet.wait(200 * second)
  expect meet.is_over() and meet.now() < 200 * second
}

// The tick at which the athlete on this line goes stone cold, as their warm-up stands.
fn Meet.goes_cold(self, event: Event, line: Int) -> Tick {
  @athlete_on(event, line).warm_up.peak_until + 25 * second
}

fn Meet.wait_until(edit self, time: Tick) { @wait(time - @now()) }

// Lets the clock run until the athlete on this line withdraws, and returns when that is.
fn Meet.wait_for_withdrawal(edit self, event: Event, line: Int) -> Tick {
  while not @cards[event].entries[line].has_withdrawn {
    expect @now() < 300 * second and not @is_over()
    @tick()
  }

  @now()
}

// The tick that's the last of fifteen seconds which begin with this one.
fn fifteen_seconds_from(first: Tick) -> Tick { first + 15 * second - 1 }

test "a fresh warm-up restarts the fifteen seconds" {
  var meet = county_meet()
  meet.wait_until(meet.goes_cold(hammer, 0) + 14 * second)
  expect meet.give(:rewarm(hammer, 0))
  cold = meet.goes_cold(hammer, 0)
  expect meet.wait_for_withdrawal(hammer, 0) == fifteen_seconds_from(cold)
}

test "an attempt restarts the fifteen seconds" {
  var meet = county_meet()
  meet.wait_until(meet.goes_cold(hammer, 0) + 14 * second)
  expect meet.next_up(:hammer) == 0 and meet.give(:wave_in(:hammer))
  cold = meet.goes_cold(hammer, 0)
  expect meet.wait_for_withdrawal(hammer, 0) == fifteen_seconds_from(cold)
}

test "the fifteen seconds don't run while the rest of the round is still to go" {
  var meet = county_meet()
  expect meet.give(:wave_in(:hammer))

  // The last thrower is kept warm, so the first round goes on long after the first is stone cold.
  meet.wait_until(meet.goes_cold(hammer, 2))
  expect meet.give(:rewarm(hammer, 2))
  round_ends = meet.wait_for_withdrawal(hammer, 2)
  expect meet.goes_cold(hammer, 0) + 15 * second < round_ends
  expect not meet.cards[hammer].entries[0].has_withdrawn
  expect meet.wait_for_withdrawal(hammer, 0) == round_ends + 15 * second
}

test "the fifteen seconds stop while an athlete is being fetched, and then go on" {
  var meet = county_meet(), ticks_on_the_way = 0
  cold = meet.goes_cold(javelin, 0)
  meet.wait_until(cold + 14 * second)
  expect meet.give(:fetch(high_jump, 2))
  meet.tick()
  while not meet.is_present(high_jump, 2) {
    ticks_on_the_way += 1
    meet.tick()
  }

  expect ticks_on_the_way > 5 * second
  expect meet.wait_for_withdrawal(high_jump, 2) == fifteen_seconds_from(cold) + ticks_on_the_way
}

const long_jump = Event.field(:long_jump)
const quarter_mile = Event.race(:one_lap)

test "an athlete who withdraws from one event stays in another, until it's their turn there" {
  var meet = county_meet()
  expect meet.id_on(long_jump, 0) == meet.id_on(quarter_mile, 3)
  cold = meet.goes_cold(long_jump, 0)
  expect meet.wait_for_withdrawal(long_jump, 0) == fifteen_seconds_from(cold)

  // It's a runner's turn once the gun is due.
  expect meet.wait_for_withdrawal(quarter_mile, 3) == fifteen_seconds_from(95 * second)
}

test "time spent waiting for one event doesn't count against an athlete in another" {
  var meet = county_meet()
  meet.wait(50 * second)
  expect meet.give(:rewarm(long_jump, 0))

  // She goes cold on her turn in the long jump, a few seconds before her race is due.
  cold = meet.goes_cold(long_jump, 0)
  expect 85 * second < cold < 95 * second
  expect meet.wait_for_withdrawal(long_jump, 0) == fifteen_seconds_from(cold)
  expect meet.wait_for_withdrawal(quarter_mile, 3) == fifteen_seconds_from(95 * second)
}

test "an athlete who's left cold on their turn in two events withdraws from both" {
  var meet = county_meet()
  cold = meet.goes_cold(javelin, 0)
  expect meet.wait_for_withdrawal(javelin, 0) == fifteen_seconds_from(cold)
  expect meet.cards[high_jump].entries[2].has_withdrawn
}

test "it isn't a runner's turn while the race before theirs is still to be run" {
  var meet = county_meet()
  expect meet.give(:hold_race)
  while meet.now() < 150 * second {
    _ = meet.give(:rewarm(half_mile, 0))
    meet.tick()
  }

  expect meet.timing_of(meet.id_on(quarter_mile, 3)) == :cold
  expect meet.cards[quarter_mile].due_lines() == [0, 1, 2, 3]
}

test "one who has withdrawn from a race can warm up while the others are on their marks" {
  var meet = county_meet()
  meet.wait_until(meet.athlete_on(long_jump, 0).warm_up.peak_from)
  expect meet.give(:wave_in(:long_jump))
  meet.wait_until(70 * second)
  expect meet.give(:fetch(quarter_mile, 3)) and meet.give(:hold_race)

  // Another jumper is kept warm, so that her own turn in the long jump doesn't come round.
  expect meet.give(:rewarm(long_jump, 2))
  _ = meet.wait_for_withdrawal(quarter_mile, 3)
  expect meet.can_rewarm(long_jump, 0) and meet.give(:release_race)
  meet.tick()
  expect meet.track is :on_marks(_, _)
  expect meet.give(:rewarm(long_jump, 0))
}

// The javelin has Chen, Castro, Tam and Lund, and Chen is also last on the high jump's card.
fn grand_final_at(time: Tick) -> Meet {
  var meet = Meet(:grand_final, 3)
  meet.wait(time)
  meet
}

test "a choice replaces the last one, and choosing the same athlete drops it" {
  var meet = grand_final_at(32 * second)
  expect meet.next_up(:javelin) == 2
  expect meet.give(:choose(:javelin, 3)) and meet.next_up(:javelin) == 3
  expect meet.give(:choose(:javelin, 1)) and meet.next_up(:javelin) == 1
  expect meet.give(:choose(:javelin, 1)) and meet.next_up(:javelin) == 2
}

test "a choice can be made during another's attempt, and lasts through its measuring" {
  var meet = county_meet()
  expect meet.give(:wave_in(:hammer))
  expect not meet.give(:choose(:hammer, 0)) and meet.give(:choose(:hammer, 1))
  expect not meet.give(:wave_in(:hammer))
  meet.wait(10 * second)
  expect not meet.give(:choose(:hammer, 0))
  expect meet.give(:measure(:hammer)) and meet.give(:choose(:hammer, 2))
  meet.wait(6 * second)
  expect meet.give(:wave_in(:hammer)) and meet.choice_in(hammer) is none
  expect meet.cards[hammer].entries.map(entry => entry.attempts.size) == [1, 0, 1]
}

test "a choice ends when its athlete is fetched away, and doesn't come back with them" {
  var meet = grand_final_at(0)
  expect meet.give(:choose(:javelin, 0)) and meet.give(:choose(:high_jump, 1))
  expect meet.give(:fetch(high_jump, 3))
  expect meet.choice_in(javelin) is none and meet.choice_in(high_jump) == 1
  expect not meet.give(:choose(:javelin, 0)) and not meet.give(:choose(:high_jump, 3))
  meet.wait(8 * second)
  expect meet.give(:fetch(javelin, 0)) and meet.choice_in(high_jump) == 1
  meet.wait(8 * second)
  expect meet.is_present(javelin, 0) and meet.choice_in(javelin) is none
}

test "a choice doesn't put off its athlete's withdrawal, and ends with it" {
  var meet = county_meet()
  expect meet.give(:choose(:hammer, 0))
  meet.wait_until(fifteen_seconds_from(meet.goes_cold(hammer, 0)) - 1)
  expect meet.choice_in(hammer) == 0
  meet.tick()
  expect meet.cards[hammer].entries[0].has_withdrawn and meet.choice_in(hammer) is none
  expect not meet.give(:choose(:hammer, 0))
}

test "a choice outlasts its athlete's withdrawal from their other event" {
  var meet = county_meet()
  expect meet.give(:wave_in(:javelin))

  // Her second round in the javelin comes late, so her high jump's fifteen seconds end first.
  meet.wait(10 * second)
  while not meet.give(:choose(:javelin, 0)) {
    expect not meet.cards[high_jump].entries[2].has_withdrawn
    if meet.now() > meet.goes_cold(javelin, 0) - 5 * second { _ = meet.give(:wave_in(:javelin)) }
    _ = meet.give(:measure(:javelin))
    meet.tick()
  }

  _ = meet.wait_for_withdrawal(high_jump, 2)
  expect meet.choice_in(javelin) == 0
}

test "nobody can be chosen who isn't on the card" {
  var meet = Meet(:club_night, 3)
  expect not meet.give(:choose(:long_jump, 0))
  expect not meet.give(:choose(:hammer, -1)) and not meet.give(:choose(:hammer, 3))
}

// Draw 3 has gusts from 8 to 13 s, 28 to 33 s and so on, and its storm is from 49 to 64 s.
fn draw_3_at(programme: Programme, weather: Weather, time: Tick) -> Meet {
  var meet = Meet(programme, 3, weather: weather)
  meet.wait(time)
  meet
}

// Lets an attempt end, and has it measured.
fn Meet.see_measured(edit self, field: Field) {
  while @pitches[field] is not :open {
    _ = @give(:measure(field))
    @tick()
  }
}

test "a javelin that's waved in on a gust's last tick loses 2%, and on the next it doesn't" {
  (time, mark, is_record) = each((329, 5670, false), (330, 5785, true))
  var meet = draw_3_at(:grand_final, :windy, time)
  expect meet.give(:wave_in(:javelin))
  meet.see_measured(:javelin)
  expect meet.athlete_on(javelin, 2).surname == "Tam" and meet.cards[javelin].best_mark(2) == mark
  expect meet.cards[javelin].has_personal_best(2) == is_record
}

test "a gust gives a long jumper the lead, and costs her a personal best" {
  (time, mark, place, is_aided) = each((320, 647, 1, true), (330, 635, 2, false))
  var meet = draw_3_at(:grand_final, :windy, 230)
  expect meet.give(:rewarm(long_jump, 0))
  meet.wait_until(250)
  expect meet.give(:wave_in(:long_jump))
  meet.wait_until(280)
  expect meet.give(:measure(:long_jump))
  meet.wait_until(time)
  expect meet.give(:wave_in(:long_jump))
  meet.see_measured(:long_jump)

  // Diallo was waved in before the gust, and it makes no difference that she was measured in it.
  card = meet.cards[long_jump]
  expect card.best_mark(1) == 639 and not card.is_best_wind_aided(1)
  expect card.entries[0].personal_best == 629 and card.best_mark(0) == mark
  expect card.places()[0] == place and card.is_best_wind_aided(0) == is_aided
  expect card.has_personal_best(0) == not is_aided
}

test "the same orders in Windy differ from Fair by a gust's 2%, and by nothing else" {
  seed = each(0..10)
  var fair = Meet(:grand_final, seed), windy = Meet(:grand_final, seed, weather: :windy)
  var gusted = 0
  while not fair.is_over() and fair.now() < 900 {
    is_gusting = (fair.now() + 120) % (170 + 10 * seed) < 50 and fair.now() >= 50 + 10 * seed
    field = Field.all[fair.now() / 7 % 4]

    // Each wave is tried on copies, since another landing would give the measurer another walk.
    var (calm, blown) = (copy fair, copy windy)
    if calm.give(:wave_in(field)) and blown.give(:wave_in(field)) {
      :in_use(line, _) = calm.pitches[field] else panic("nobody was waved in")
      expected = calm.cards[:field(field)].entries[line].attempts[0].mark.map(mark => match field {
        :javelin if is_gusting => mark - mark * 2 / 100
        :long_jump if is_gusting => mark + mark * 2 / 100
        else => mark
      })

      expect blown.cards[:field(field)].entries[line].attempts[0].mark == expected
      if is_gusting { gusted += 1 }
    }

    fair.tick()
    windy.tick()
    expect windy.cards == fair.cards and windy.news == fair.news
  }

  expect gusted > 0
}

test "a throw that would be over before the storm goes, and its measurer waits for the end" {
  var meet = draw_3_at(:club_night, :stormy, 449)
  expect meet.give(:choose(:hammer, 2)) and meet.give(:wave_in(:hammer))
  meet.wait_until(500)
  expect meet.give(:measure(:hammer))
  meet.wait_until(640)
  expect meet.ground.place_of(:official(:hammer)) == stadium.post(:hammer)
  meet.tick()
  expect meet.ground.place_of(:official(:hammer)) != stadium.post(:hammer)
  meet.wait_until(658)
  expect meet.cards[hammer].best_mark(2) is none
  meet.tick()
  expect meet.cards[hammer].best_mark(2) == 6080
}

test "a throw that wouldn't is held until the storm has passed, and stays chosen" {
  var meet = draw_3_at(:club_night, :stormy, 450)
  expect meet.give(:choose(:hammer, 2))
  while meet.now() < 640 {
    expect meet.hold_for(:hammer, 2) == :lightning and not meet.give(:wave_in(:hammer))
    meet.tick()
  }

  expect meet.choice_in(hammer) == 2 and meet.give(:wave_in(:hammer))
}

test "a measurer or an athlete who's sent just before the storm carries on" {
  var meet = draw_3_at(:club_night, :stormy, 400)
  expect meet.give(:choose(:hammer, 2)) and meet.give(:wave_in(:hammer))
  meet.wait_until(489)
  expect meet.give(:measure(:hammer)) and meet.give(:fetch(high_jump, 2))
  meet.wait_until(560)
  expect meet.cards[hammer].best_mark(2) is not none and meet.is_present(high_jump, 2)
}

test "an athlete who's fetched in the storm sets off when it ends, and other orders work" {
  var meet = draw_3_at(:club_night, :stormy, 490)
  chen = Person.athlete(meet.id_on(javelin, 0))
  expect meet.give(:fetch(high_jump, 2))
  expect meet.give(:choose(:hammer, 1)) and meet.give(:rewarm(hammer, 1))
  expect meet.give(:hold_race) and meet.give(:release_race)
  meet.wait_until(550)
  expect meet.timing_of(meet.id_on(hammer, 1)) == :peak
  meet.wait_until(640)
  expect meet.timing_of(meet.id_on(hammer, 1)) == :cooling
  expect meet.ground.place_of(chen) == stadium.seat(javelin, 0)
  meet.tick()
  expect meet.ground.place_of(chen) != stadium.seat(javelin, 0)
}

test "the storm puts off a race, a withdrawal and closing time" {
  var meet = draw_3_at(:club_night, :stormy, 0)
  expect meet.closes() == 105 * second
  while meet.now() < 640 {
    expect meet.track == :waiting and meet.expected_gun() == 670
    if meet.now() >= 490 { expect meet.seconds_to_withdrawal(hammer, 0) == 4 }
    meet.tick()
  }

  meet.wait_until(670)
  expect meet.track is :running(670, _) and meet.wait_for_withdrawal(hammer, 0) == 672
  var fair = draw_3_at(:club_night, :fair, 0)
  expect fair.wait_for_withdrawal(hammer, 0) == 522
}

fn Meet.guns(self) -> List<Tick> {
  @news.filter(news => news.what is :gun(_)).map(news => news.time)
}

test "a race whose last runner is fetched in time is over before the storm" {
  var meet = draw_3_at(:grand_final, :stormy, 290)
  expect meet.give(:fetch(quarter_mile, 3)) and meet.expected_gun() == 361
  meet.wait_until(486)
  expect meet.track == :running(361, 487)
  meet.tick()
  expect meet.cards[quarter_mile].is_complete()
}

test "a race whose last runner is fetched a second later waits, and so does the next" {
  var meet = draw_3_at(:grand_final, :stormy, 300)
  expect meet.give(:fetch(quarter_mile, 3)) and meet.expected_gun() == 670
  meet.wait_until(900)
  expect meet.guns() == [670, 833]
}

test "a runner's seconds stop for a race that the storm keeps back, but not for her other event" {
  meet = draw_3_at(:grand_final, :stormy, 485)
  expect meet.seconds_to_withdrawal(long_jump, 0) == 14
  expect meet.seconds_to_withdrawal(quarter_mile, 3) is none
  expect draw_3_at(:grand_final, :windy, 485).seconds_to_withdrawal(quarter_mile, 3) == 14
}

fn Meet.is_runner_at(self, event: Event, line: Int, laps: F64) -> Bool {
  place = @ground.place_of(:athlete(@id_on(event, line)))
  (place - stadium.track_point(line, laps)).length() < 0.01
}

fn Meet.is_seated(self, event: Event, line: Int) -> Bool {
  way = @ground.routes[:athlete(@id_on(event, line))].way_ahead(F64(@now()))
  way == [stadium.seat(event, line)]
}

// The surnames of those who are on a lap of honour.
fn Meet.lapping(self) -> List<Text> {
  var names = List<Text>()
  for id, athlete in @athletes {
    if @is_on_lap(id) { names.push(athlete.surname) }
  }

  names
}

// Lets the clock run until an event has its result, and returns when that is.
fn Meet.wait_for_result(edit self, event: Event) -> Tick {
  while not @cards[event].is_complete() { @tick() }
  @now()
}

test "a race's winner goes to the line, once round in her lane, and back to her seat" {
  var meet = draw_3_at(:club_night, :fair, 520)
  tam = Person.athlete(meet.id_on(quarter_mile, 0))
  from = meet.ground.routes[tam].place_at(521.0)
  expect meet.lapping() == [] and meet.wait_for_result(quarter_mile) == 521
  expect meet.lapping() == ["Tam"] and meet.ground.place_of(tam) == from
  result = copy meet.cards[quarter_mile]
  for (time, laps) in [(531, 0.0), (566, 0.25), (601, 0.5), (671, 1.0)] {
    meet.wait_until(time - 1)
    expect not meet.is_runner_at(quarter_mile, 0, laps) and meet.lapping() == ["Tam"]
    meet.tick()
    expect meet.is_runner_at(quarter_mile, 0, laps)
    if time > 531 {
      expect [1, 2, 3].all(line => meet.is_seated(quarter_mile, line))
    }
  }

  expect meet.lapping() == []
  meet.wait_until(690)
  expect meet.is_seated(quarter_mile, 0) and meet.cards[quarter_mile] == result
  expect result.entries[0].attempts.map(attempt => attempt.mark) == [5183]
}

test "the hammer goes on during a lap of honour" {
  var meet = draw_3_at(:club_night, :fair, 500)
  expect meet.athlete_on(hammer, 2).surname == "Ortiz" and meet.give(:rewarm(hammer, 2))
  meet.wait_until(570)
  expect meet.give(:wave_in(:hammer))
  meet.wait_until(601)
  expect meet.is_runner_at(quarter_mile, 0, 0.5)
  meet.wait_until(620)
  expect meet.give(:measure(:hammer))
  meet.wait_until(671)
  expect meet.news.has(News { time: 639, what: :attempt(hammer, 2, 0) })
  expect meet.cards[hammer].best_mark(2) == 6469 and meet.is_runner_at(quarter_mile, 0, 1.0)
}

test "a lap of honour holds the javelin and then the high jump, until she's past each" {
  var meet = draw_3_at(:club_night, :fair, 521)
  tam = Person.athlete(meet.id_on(quarter_mile, 0))
  expect meet.hold_for(:javelin, 2) == :due_through(tam) and not meet.give(:wave_in(:javelin))
  meet.wait_until(551)
  expect meet.hold_for(:javelin, 2) == :inside(tam)
  meet.wait_until(600)
  expect meet.give(:wave_in(:javelin))
  expect meet.hold_for(:high_jump, 1) == :due_through(tam) and not meet.give(:wave_in(:high_jump))
  meet.wait_until(640)
  expect meet.give(:wave_in(:high_jump))
}

test "runners who share first place each take the lap, in their own lanes" {
  var meet = Meet(:club_night, 174)
  expect meet.wait_for_result(quarter_mile) == 526 and meet.lapping() == ["Diallo", "Marsh"]
  for (time, laps) in [(536, 0.0), (606, 0.5), (676, 1.0)] {
    meet.wait_until(time)
    expect [1, 2].all(line => meet.is_runner_at(quarter_mile, line, laps))
  }

  expect [1, 2].all(line => meet.cards[quarter_mile].best_mark(line) == 5270)
}

test "the 800 m's winner takes one lap, and a winner with long jumps to come takes none" {
  var meet = draw_3_at(:county, :fair, 500)
  expect meet.give(:rewarm(long_jump, 0))
  expect meet.wait_for_result(half_mile) == 547 and meet.lapping() == ["Diallo"]
  meet.wait_until(720)
  expect [0, 1, 2, 3].all(line => meet.is_seated(half_mile, line))
  meet.wait_until(850)
  expect meet.give(:fetch(quarter_mile, 3))
  meet.wait_until(880)
  expect meet.give(:rewarm(quarter_mile, 3))
  expect meet.wait_for_result(quarter_mile) == 1073 and meet.cards[quarter_mile].places()[3] == 1

  // Nor does she take it once she has withdrawn from the long jump.
  meet.wait_until(3000)
  expect meet.laps.keys() == [:two_laps] and meet.is_seated(quarter_mile, 3)
  expect meet.news.filter(news => news.what is :lap(_))
    == [News { time: 547, what: :lap(:two_laps) }]
}

test "the mile's winner takes her lap" {
  mile = Event.race(:mile)
  var meet = draw_3_at(:grand_final, :fair, 290)
  expect meet.give(:fetch(quarter_mile, 3))
  expect meet.wait_for_result(mile) == 1251 and meet.lapping() == ["Haddad"]
  lane = meet.laps[:mile].lines[0]
  for (time, laps) in [(1261, 0.0), (1331, 0.5), (1401, 1.0)] {
    meet.wait_until(time - 1)
    expect meet.lapping() == ["Haddad"]
    meet.tick()
    expect meet.is_runner_at(mile, lane, laps)
  }

  expect meet.lapping() == []
}

test "a winner who has withdrawn from her other event takes her lap" {
  var meet = draw_3_at(:county, :fair, 850)
  expect meet.cards[long_jump].entries[0].has_withdrawn and meet.give(:fetch(quarter_mile, 3))
  meet.wait_until(880)
  expect meet.give(:rewarm(quarter_mile, 3))
  expect meet.wait_for_result(quarter_mile) == 1073 and meet.lapping() == ["Moreau"]
}

test "a winner who wouldn't be round before the storm takes no lap, before it or after it" {
  var meet = draw_3_at(:grand_final, :stormy, 290)
  expect meet.give(:fetch(quarter_mile, 3)) and meet.wait_for_result(quarter_mile) == 487
  meet.wait_until(510)
  while meet.now() < 900 {
    expect [0, 1, 2, 3].all(line => meet.is_seated(quarter_mile, line)) and meet.laps.is_empty()
    meet.tick()
  }

  expect meet.news.all(news => news.what is not :lap(_))
}

// Tam would be on the javelin's run-up from 55.1 s, and Chen's throw closes it for 4.1 s.
test "a winner waits at the line for a javelin that's under way, and for no longer than she must" {
  (wave, wait) = each((509, 0), (510, 1), (520, 11))
  var meet = draw_3_at(:club_night, :fair, wave)
  tam = Person.athlete(meet.id_on(quarter_mile, 0))
  expect meet.give(:wave_in(:javelin))
  while meet.pitches[:javelin] is :in_use(_, _) {
    expect not stadium.is_in_danger_area(:javelin, meet.ground.place_of(tam))
    expect meet.is_runner_at(quarter_mile, 0, 0.0) == (531 <= meet.now() <= 531 + wait)
    meet.tick()
  }

  meet.wait_until(670 + wait)
  expect meet.lapping() == ["Tam"]
  meet.tick()
  expect meet.lapping() == [] and meet.is_runner_at(quarter_mile, 0, 1.0)
}

test "winners who share a lap wait for a javelin together" {
  var meet = Meet(:club_night, 174)
  meet.wait_until(525)
  expect meet.give(:wave_in(:javelin))
  meet.wait_until(687)
  expect [1, 2].all(line => meet.is_runner_at(quarter_mile, line, 1.0))
}

// Draw 9's storm begins at 67 s. Chen's javelin, a tick before the result, costs the winner 1.1 s.
test "there's a lap if she'd be round a tick before the storm, and none if just as it begins" {
  (has_javelin, length) = each((false, 150), (true, 161))
  var held = Meet(:grand_final, 9, weather: :stormy), tried = Set<Tick>()
  held.wait_until(200)
  expect held.give(:fetch(quarter_mile, 3)) and held.give(:hold_race)
  for release in 335..375 {
    held.wait_until(release)
    var meet = copy held
    expect meet.give(:release_race)
    meet.tick()
    :on_marks(_, result) = copy meet.track else panic("the race wasn't called")
    meet.wait_until(result - 1)
    if has_javelin {
      expect meet.give(:choose(:javelin, 0)) and meet.give(:wave_in(:javelin))
    }

    meet.tick()
    round = result + length
    expect meet.laps.get(:one_lap)?.ends == if round < 670 { some(round) } else { none }
    tried.add(round)
  }

  expect tried.has(669) and tried.has(670)
}

test "no gun waits for a lap of honour" {
  var meet = draw_3_at(:grand_final, :stormy, 300)
  expect meet.give(:fetch(quarter_mile, 3)) and meet.wait_for_result(quarter_mile) == 802
  meet.wait_until(951)
  expect meet.lapping() == ["Rossi"] and meet.guns() == [670, 833]
  meet.tick()
  expect meet.lapping() == []
}

test "the end of the meet doesn't wait for a lap of honour" {
  var meet = draw_3_at(:club_night, :stormy, 0)
  expect meet.wait_for_result(quarter_mile) == 802 and meet.lapping() == ["Novak"]
  meet.wait_until(1000)
  expect meet.is_over() and meet.now() == 808
}
