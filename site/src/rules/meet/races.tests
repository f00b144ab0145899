// Starting, holding and timing a race, in any weather. A runner's fifteen seconds are tested in
// withdrawals.tests, and a winner's lap in laps.tests.
import random
import ../fixtures {
  any_order, draw_3, gun_times, half_mile, hammer, long_jump, quarter_mile, wait,
  wait_for_withdrawal, wait_until,
}
import ../onlooker {
  expect_no_play_in_the_storm, expect_runs_to_match_times, storm_begins, would_race_meet_the_storm,
}

test "a race goes off on time by itself, and its times count once everyone is home" {
  var meet = draw_3(:county, at: 30 * second - 1)
  expect meet.track is :on_marks(300, _)
  wait(edit meet, 20 * second)
  expect meet.track is :running(300, _)
    and meet.cards[half_mile].places() == [none, none, none, none]
  wait(edit meet, 8 * second)
  expect meet.cards[half_mile].is_complete() and meet.current_start()?.race == :one_lap
}

test "a race ends when its slowest runner is home, and each runner recovers from their finish" {
  var meet = Meet(:county, each(0..8)), last_home = 0
  wait(edit meet, 30 * second)
  for line, entry in meet.cards[half_mile].entries {
    time = entry.attempts[0].mark else panic("no time")

    // A typical 800 m of 2:03.00 is shown in 24 seconds.
    home = 30 * second + (time * 24 * second).ceil_div(12_300)
    runner = meet.athlete_on(half_mile, line)
    expect runner.warm_up.peak_from == home + runner.recovery
    last_home = max(last_home, home)
  }

  wait_until(edit meet, last_home - 1)
  expect meet.cards[half_mile].places() == [none, none, none, none]
  meet.tick()
  expect meet.cards[half_mile].is_complete()
}

test "the runners cross the line in the order of their times" {
  var meet = draw_3(:county), home = List<Int>()
  wait(edit meet, 50 * second)
  card = copy meet.cards[half_mile]
  for moment in 5000..6000 {
    for line, entry in card.entries {
      place = meet.ground.routes[:athlete(entry.athlete)].place_at(F64(moment) / 10.0)
      if place.x > 700.0 and not home.has(line) { home.push(line) }
    }
  }

  expect home.size == 4 and home.is_sorted_by(line => card.entries[line].attempts[0].mark else 0)
}

test "the javelin is held for runners who are still on their marks" {
  var meet = draw_3(:county, at: 29 * second)
  expect meet.hold_for(:javelin, 0) is some(:blocked(:due_through(:athlete(_))))
}

test "holding a race calls its runners back and frees the run-up, and releasing it starts it" {
  var meet = draw_3(:county, at: 29 * second)
  expect meet.give(:hold_race) and not meet.give(:hold_race)
  expect meet.hold_for(:javelin, 0) is none
  wait(edit meet, 5 * second)
  expect meet.track == :held and meet.missing_runners(:two_laps) == []
  expect meet.give(:release_race) and not meet.give(:release_race)
  wait(edit meet, time_on_marks + 1)
  expect meet.track is :running(371, _) and not meet.give(:hold_race)
}

test "a hold ends with its race, if every runner withdraws" {
  var meet = draw_3(:county)
  expect meet.give(:hold_race)
  wait(edit meet, 90 * second)
  expect meet.cards[half_mile].entries.all(entry => entry.has_withdrawn) and meet.track == :waiting
}

test "a race waits for a runner who's at another event" {
  var meet = draw_3(:county, at: 60 * second)
  expect meet.missing_runners(:one_lap) == [3]
  wait(edit meet, 37 * second)
  expect meet.track == :waiting
}

test "a runner on their marks can't warm up again, until the race is held" {
  var meet = draw_3(:county)
  expect meet.give(:hold_race)
  wait(edit meet, 45 * second)
  expect meet.can_rewarm(half_mile, 0) and meet.give(:release_race)
  meet.tick()
  expect meet.track is :on_marks(_, _) and not meet.give(:rewarm(half_mile, 0))

  // That's no reason for anybody else not to.
  expect meet.give(:rewarm(hammer, 0))
  expect meet.give(:hold_race) and meet.give(:rewarm(half_mile, 0))
}

test "a runner on their marks can't warm up for their other event either" {
  var meet = draw_3(:county, at: 50 * second)
  expect meet.give(:rewarm(long_jump, 0))
  wait_until(edit meet, 80 * second)
  expect meet.give(:fetch(quarter_mile, 3))
  wait_until(edit meet, 95 * second - time_on_marks - 1)
  expect meet.can_rewarm(long_jump, 0)
  meet.tick()
  expect meet.track is :on_marks(_, _)
  expect not meet.give(:rewarm(long_jump, 0)) and not meet.give(:fetch(long_jump, 0))
}

test "one who has withdrawn from a race can warm up while the others are on their marks" {
  var meet = draw_3(:county)
  wait_until(edit meet, meet.athlete_on(long_jump, 0).warm_up.peak_from)
  expect meet.give(:wave_in(:long_jump))
  wait_until(edit meet, 70 * second)
  expect meet.give(:fetch(quarter_mile, 3)) and meet.give(:hold_race)

  // Another jumper is kept warm, so that her own turn in the long jump doesn't come round.
  expect meet.give(:rewarm(long_jump, 2))
  _ = wait_for_withdrawal(edit meet, quarter_mile, 3)
  expect meet.can_rewarm(long_jump, 0) and meet.give(:release_race)
  meet.tick()
  expect meet.track is :on_marks(_, _)
  expect meet.give(:rewarm(long_jump, 0))
}

test "a race whose last runner is fetched in time is over before the storm" {
  var meet = draw_3(:grand_final, weather: :stormy, at: 290)
  expect meet.give(:fetch(quarter_mile, 3)) and meet.expected_gun() == 361
  wait_until(edit meet, 486)
  expect meet.track == :running(361, 487)
  meet.tick()
  expect meet.cards[quarter_mile].is_complete()
}

test "a race whose last runner is fetched a second later waits, and so does the next" {
  var meet = draw_3(:grand_final, weather: :stormy, at: 300)
  expect meet.give(:fetch(quarter_mile, 3)) and meet.expected_gun() == 670
  wait_until(edit meet, 900)
  expect gun_times(meet) == [670, 833]
}

test "however late a race is let go, it's called just when it would be over before the storm" {
  set_time_limit(120s)
  seed = each(0..20)
  programme = each(Programme.club_night, Programme.county, Programme.grand_final)
  start = starts(programme)[0]
  event = Event.race(start.race)
  var meet = Meet(programme, seed, weather: :stormy)
  expect meet.give(:hold_race)
  while meet.now() < storm_begins(meet) + 160 and not meet.cards[event].is_complete() {
    _ = meet.give(:fetch(event, 3))
    if meet.now() >= start.time - 31 and meet.missing_runners(start.race).is_empty() {
      var released = copy meet
      expect released.give(:release_race)
      released.tick()
      expect (released.track is :on_marks(_, _)) == not would_race_meet_the_storm(released, event)
    }

    meet.tick()
  }
}

test "however a marshal meddles with a race, the run that's drawn is the time on the sheet" {
  seed = each(0..12)
  var meet = Meet(:grand_final, seed, weather: each(Weather.fair, Weather.stormy))
  var rng = random.new(seed), guns = 0
  while meet.current_start() is some(start) {
    expect meet.now() < 6000

    // Holding a race lets its runners cool, so that they'd gain by warming up at the last moment.
    _ = meet.give(if meet.now() < start.time + seed * 20 { :hold_race } else { :release_race })
    for event, card in copy meet.cards {
      for line in 0..card.entries.size {
        if event == :race(start.race) { _ = meet.give(:fetch(event, line)) }
        if meet.track is :on_marks(_, _) {
          _ = meet.give(:fetch(event, line))
          _ = meet.give(:rewarm(event, line))
        } else if rng.chance(0.005) {
          _ = meet.give(:rewarm(event, line))
        }
      }
    }

    meet.tick()
    if meet.track is :running(gun, _) and gun == meet.now() { guns += 1 }
    expect_runs_to_match_times(meet)
    expect_no_play_in_the_storm(meet)
  }

  expect guns == 3
}

// When the gun really goes, if the marshal lets the race go now and gives no other order.
fn gun_if_left_alone(meet: Meet) -> Int {
  var later = copy meet
  _ = later.give(:release_race)
  loop {
    if later.track is :running(gun, _) { return gun }
    later.tick()
  }
}

test "the gun goes when it's expected, once every runner is at the race or on the way" {
  set_time_limit(120s)
  seed = each(0..10)
  var meet = Meet(:grand_final, seed, weather: each(Weather.fair, Weather.stormy))
  var rng = random.new(seed), forecasts = 0
  while meet.current_start() is some(start) {
    expect meet.now() < 6000
    event = Event.race(start.race)

    // This marshal dithers over each race, and leaves it late to fetch its runners.
    if meet.now() > start.time - 60 {
      if rng.chance(0.15) {
        _ = meet.give(if rng.chance(0.3) { :hold_race } else { :release_race })
      }

      if rng.chance(0.2) { _ = meet.give(any_order(meet, edit rng)) }
      if rng.chance(0.1) { _ = meet.give(:fetch(event, 3)) }
    }

    lines = meet.cards[event].due_lines()
    if lines.all(line => meet.athlete_on(event, line).venue == event) and rng.chance(0.1) {
      expect meet.expected_gun() == gun_if_left_alone(meet)
      forecasts += 1
    }

    meet.tick()
  }

  expect forecasts > 0 and meet.expected_gun() is none
}

// The county's 800 m takes about 24 s, and these draws' storm begins at 58 s. So its last chance
// comes while some of its runners are still reaching their peaks.
test "a gun that only beats the storm by waiting for a runner's peak is expected then" {
  set_time_limit(120s)
  var waits = 0
  for seed in 6..200 by 10 {
    var meet = Meet(:county, seed, weather: :stormy)
    expect meet.give(:hold_race)
    while meet.now() < 320 {
      if meet.now() >= 290 {
        gun = gun_if_left_alone(meet)
        expect meet.expected_gun() == gun
        if meet.now() + 31 < gun < 580 { waits += 1 }
      }

      meet.tick()
    }
  }

  expect waits > 0
}
