// These play whole meets, and watch them from outside.
import random
import ./fixtures { is_at_bench }
import ./geometry { Point }
import ./ground { Person }
import ./meet { Pitch }
import ./moves
import ./programme { Programme, starts }
import ./stadium
import ./weather { Weather }

test "every timetable can be kept, with nobody lost and most best efforts made" {
  programme = each(Programme.club_night, Programme.county, Programme.grand_final)
  var meet = Meet(programme, each(0..20))
  while not meet.is_over() and meet.now() < programme.closes { play_tick(edit meet) }
  expect meet.is_over()

  entries = meet.cards.values().flat_map(card => card.entries)
  expect entries.all(entry => entry.attempts.size == entry.efforts.size)
  made = entries.count(entry => entry.attempts[entry.best_round].timing == :peak)
  expect made * 5 >= entries.size * 4
}

test "a slow marshal doesn't hold a race for ever, waiting for all its runners to peak" {
  var meet = Meet(:club_night, 0)
  while not meet.is_over() and meet.now() < 2000 { play_tick(edit meet, ticks_between_orders: 22) }
  expect meet.is_over()
}

fn any_order(meet: Meet, edit rng: random.Rng) -> Order {
  field = Field.all[rng.below(Field.all.size)]
  event = meet.cards.keys()[rng.below(meet.cards.size)]
  match rng.below(10) {
    0..=2 => :wave_in(field)
    3 => :measure(field)
    4 => :hold_race
    5 => :release_race
    6 => :rewarm(event, rng.below(5))
    else => :fetch(event, rng.below(5))
  }
}

fn places(meet: Meet) -> Map<Person, Point> {
  Map.of(meet.ground.routes.keys(), person => (person, meet.ground.place_of(person)))
}

// Goes by what the pitches say is happening, and not by the ground's own list of closures.
fn expect_nobody_in_danger(meet: Meet) {
  for field, pitch in meet.pitches {
    :in_use(line, _) = pitch else continue
    for person, place in places(meet) {
      is_competing = person == :athlete(meet.id_on(:field(field), line))
      expect is_competing or not stadium.is_in_danger_area(field, place)
    }
  }
}

// Jumpers walk back over ground that's open again, and they mustn't meet a race there.
fn expect_nobody_in_a_runners_way(meet: Meet) {
  if meet.track is not :running(_, _) { return }
  event = Event.race(meet.current_start()?.race else panic("a race is being run"))
  card = meet.cards[event]
  runners = card.entries.filter(entry => not entry.has_withdrawn).map(entry => entry.athlete)
  for runner in runners {
    here = meet.ground.place_of(:athlete(runner))
    if not Field.all.any(field => stadium.is_in_danger_area(field, here)) { continue }
    for person, place in places(meet) {
      expect (person is :athlete(id) and runners.has(id)) or (place - here).length() > 10.0
    }
  }
}

test "a marshal who gives orders at random harms nobody, and the meet can still be finished" {
  set_time_limit(120s)
  programme = each(Programme.club_night, Programme.county, Programme.grand_final)
  seed = each(0..12)
  var meet = Meet(programme, seed, weather: each(Weather.fair, Weather.stormy))
  var rng = random.new(seed)
  while not meet.is_over() {
    expect meet.now() < 6000
    before = places(meet)
    pitches = copy meet.pitches
    if meet.now() < 1500 {
      for _ in 0..rng.below(seed % 4 + 2) { _ = meet.give(any_order(meet, edit rng)) }
      meet.tick()
    } else {
      play_tick(edit meet)
    }

    expect_nobody_in_danger(meet)
    expect_nobody_in_a_runners_way(meet)
    expect_runs_to_match_times(meet)
    expect_marks_to_be_measured(meet, pitches)
    expect_no_play_in_the_storm(meet)
    expect_laps_to_be_winners(meet)

    // Nobody gets anywhere without crossing the ground in between.
    for person, place in places(meet) { expect (place - before[person]).length() < 30.0 }
  }

  for event, card in meet.cards {
    allotted = if event is :race(_) { 1 } else { programme.attempts }
    for entry in card.entries {
      expect entry.has_withdrawn == (entry.attempts.size != allotted)
    }
  }
}

// The storm's first tick, going by the rules as they're written. The draw's number is positive.
fn storm_begins(meet: Meet) -> Int { 400 + 30 * (meet.seed % 10) }

fn is_storming(meet: Meet) -> Bool {
  meet.sky.weather == :stormy and 0 <= meet.now() - storm_begins(meet) < 150
}

fn expect_no_play_in_the_storm(meet: Meet) {
  if not is_storming(meet) { return }
  expect meet.track is :waiting | :held and meet.ground.closures.is_empty()
  expect meet.pitches.all((_, pitch) => pitch is not :in_use(_, _))
  expect meet.news.all(news => news.time < storm_begins(meet) or news.what is not :withdrawal(_, _))
}

// Whoever is on a lap of honour has a race's best time and nothing to come, and is where an even 14
// seconds in her lane would put her.
fn expect_laps_to_be_winners(meet: Meet) {
  for race, lap in meet.laps {
    if meet.now() > lap.ends { continue }
    expect not is_storming(meet)
    entries = meet.cards[:race(race)].entries
    best = entries.filter_map(entry => entry.attempts.first()?.mark).min()
    for lane in lap.lines {
      winner = entries[lane]
      expect winner.attempts.map(attempt => attempt.mark) == [best]
      expect not meet.has_more_to_do(winner.athlete)
      to_go = F64(lap.ends - meet.now()) / 140.0
      if to_go > 1.0 { continue }
      place = meet.ground.place_of(:athlete(winner.athlete))
      expect (place - stadium.track_point(lane, 1.0 - to_go)).length() < 2.0
    }
  }
}

// Whether a race that was called now would run into the storm, going by what its runners have in
// them.
fn would_race_meet_the_storm(meet: Meet, event: Event) -> Bool {
  :race(race) = event else return false
  if meet.sky.weather != :stormy or meet.now() >= storm_begins(meet) + 150 { return false }
  gun = meet.now() + 30
  meet.cards[event].entries.any(entry => {
    warmth = meet.athletes[entry.athlete].warm_up.warmth(gun)
    time = entry.efforts[0].mark(event, warmth) else panic("no time")
    finish = F64(gun) + moves.running_time(race, time)
    not entry.has_withdrawn and finish > F64(storm_begins(meet) - 1)
  })
}

test "however late a race is let go, it's called just when it would be over before the storm" {
  set_time_limit(120s)
  seed = each(0..20)
  programme = each(Programme.club_night, Programme.county, Programme.grand_final)
  start = starts(programme)[0]
  event = Event.race(start.race)
  var meet = Meet(programme, seed, weather: :stormy)
  expect meet.give(:hold_race)
  while meet.now() < storm_begins(meet) + 160 and not meet.cards[event].is_complete() {
    _ = meet.give(:fetch(event, 3))
    if meet.now() >= start.time - 31 and meet.missing_runners(start.race).is_empty() {
      var released = copy meet
      expect released.give(:release_race)
      released.tick()
      expect (released.track is :on_marks(_, _)) == not would_race_meet_the_storm(released, event)
    }

    meet.tick()
  }
}

// A valid throw or long jump comes to count only with its measurer standing where it landed.
fn expect_marks_to_be_measured(meet: Meet, pitches_before: Map<Field, Pitch>) {
  for field, pitch in pitches_before {
    (line, trial) = match pitch {
      :open => continue
      :in_use(line, trial) | :unmeasured(line, trial) | :measuring(line, trial, _) => (line, trial)
    }

    attempt = meet.cards[:field(field)].entries[line].attempts.last() else panic("no attempt")
    if not attempt.is_official { continue }
    expect meet.now() > trial.lands
    if field != :high_jump and attempt.mark is not none {
      expect (meet.ground.place_of(:official(field)) - trial.landing).length() < 10.0
    }
  }
}

// At the moment that stands for each runner's time on the card, they're on the finish line.
fn expect_runs_to_match_times(meet: Meet) {
  :running(gun, ends) = meet.track else return
  race = meet.current_start()?.race else panic("a race is being run")
  for lane, entry in meet.cards[:race(race)].entries {
    if entry.has_withdrawn { continue }
    finish = F64(gun) + moves.running_time(race, entry.attempts[0].mark else panic("no time"))
    expect finish <= F64(ends)
    if finish < F64(meet.now()) { continue }
    place = meet.ground.routes[:athlete(entry.athlete)].place_at(finish)
    expect (place - stadium.track_point(lane, 0.0)).length() < 0.01
  }
}

test "however a marshal meddles with a race, the run that's drawn is the time on the sheet" {
  seed = each(0..12)
  var meet = Meet(:grand_final, seed, weather: each(Weather.fair, Weather.stormy))
  var rng = random.new(seed), guns = 0
  while meet.current_start() is some(start) {
    expect meet.now() < 6000

    // Holding a race lets its runners cool, so that they'd gain by warming up at the last moment.
    _ = meet.give(if meet.now() < start.time + seed * 20 { :hold_race } else { :release_race })
    for event, card in copy meet.cards {
      for line in 0..card.entries.size {
        if event == :race(start.race) { _ = meet.give(:fetch(event, line)) }
        if meet.track is :on_marks(_, _) {
          _ = meet.give(:fetch(event, line))
          _ = meet.give(:rewarm(event, line))
        } else if rng.chance(0.005) {
          _ = meet.give(:rewarm(event, line))
        }
      }
    }

    meet.tick()
    if meet.track is :running(gun, _) and gun == meet.now() { guns += 1 }
    expect_runs_to_match_times(meet)
    expect_no_play_in_the_storm(meet)
  }

  expect guns == 3
}

// When the gun really goes, if the marshal lets the race go now and gives no other order.
fn gun_if_left_alone(meet: Meet) -> Int {
  var later = copy meet
  _ = later.give(:release_race)
  loop {
    if later.track is :running(gun, _) { return gun }
    later.tick()
  }
}

test "the gun goes when it's expected, once every runner is at the race or on the way" {
  set_time_limit(120s)
  seed = each(0..10)
  var meet = Meet(:grand_final, seed, weather: each(Weather.fair, Weather.stormy))
  var rng = random.new(seed), forecasts = 0
  while meet.current_start() is some(start) {
    expect meet.now() < 6000
    event = Event.race(start.race)

    // This marshal dithers over each race, and leaves it late to fetch its runners.
    if meet.now() > start.time - 60 {
      if rng.chance(0.15) {
        _ = meet.give(if rng.chance(0.3) { :hold_race } else { :release_race })
      }

      if rng.chance(0.2) { _ = meet.give(any_order(meet, edit rng)) }
      if rng.chance(0.1) { _ = meet.give(:fetch(event, 3)) }
    }

    lines = meet.cards[event].due_lines()
    if lines.all(line => meet.athlete_on(event, line).venue == event) and rng.chance(0.1) {
      expect meet.expected_gun() == gun_if_left_alone(meet)
      forecasts += 1
    }

    meet.tick()
  }

  expect forecasts > 0 and meet.expected_gun() is none
}

// The county's 800 m takes about 24 s, and these draws' storm begins at 58 s. So its last chance
// comes while some of its runners are still reaching their peaks.
test "a gun that only beats the storm by waiting for a runner's peak is expected then" {
  set_time_limit(120s)
  var waits = 0
  for seed in 6..200 by 10 {
    var meet = Meet(:county, seed, weather: :stormy)
    expect meet.give(:hold_race)
    while meet.now() < 320 {
      if meet.now() >= 290 {
        gun = gun_if_left_alone(meet)
        expect meet.expected_gun() == gun
        if meet.now() + 31 < gun < 580 { waits += 1 }
      }

      meet.tick()
    }
  }

  expect waits > 0
}

// Whether an entrant is the next to be called on, going by the cards and the timetable alone.
fn is_their_turn(meet: Meet, event: Event, line: Int, now: Int) -> Bool {
  card = meet.cards[event]
  taken = card.entries[line].attempts.size
  if taken == card.allotted { return false }
  :race(race) =
    event else return card.entries.all(rival => rival.has_withdrawn or rival.attempts.size >= taken)

  to_be_run = starts(meet.programme).filter(it => not meet.cards[:race(it.race)].is_complete())
  start = starts(meet.programme).first_where(it => it.race == race) else panic("no such race")
  now >= start.time and to_be_run.all(it => it.time >= start.time)
}

// An entrant's wait, in ticks. The one in which their turn comes may count or not.
data Stopwatch { at_least: Int = 0, at_most: Int = 0 }

test "under a neglectful marshal, athletes withdraw just when a stopwatch says that they should" {
  set_time_limit(120s)
  programme = each(Programme.club_night, Programme.county, Programme.grand_final)
  seed = each(0..12)
  var meet = Meet(programme, seed, weather: each(Weather.fair, Weather.stormy))
  var rng = random.new(seed), withdrawals = 0
  var watches = Map<(Event, Int), Stopwatch>()
  while not meet.is_over() {
    expect meet.now() < 9000
    before = copy meet

    // This marshal mostly forgets to wave anyone in, and sometimes does little else.
    order = any_order(meet, edit rng)
    if rng.below(if order is :wave_in(_) { 100 } else { 3 + seed * 3 }) == 0 {
      _ = meet.give(order)
    }

    ordered = copy meet
    meet.tick()
    for event, card in meet.cards {
      for line, entry in card.entries {
        if before.cards[event].entries[line].has_withdrawn {
          expect entry.has_withdrawn
          continue
        }

        edit watch = watches.get_or_insert((event, line), Stopwatch {})
        warm_up = meet.athletes[entry.athlete].warm_up

        // The stopwatch goes by the warm-up, so the clock mustn't alter that, except at a gun.
        has_just_started = meet.track is :running(gun, _)
          and gun == meet.now()
          and meet.athletes[entry.athlete].venue is :race(_)
        expect has_just_started or warm_up == ordered.athletes[entry.athlete].warm_up

        if meet.now() < warm_up.peak_until + 250 {
          watch = Stopwatch {}
        } else if meet.ground.is_at_rest(:athlete(entry.athlete))
            and not is_storming(meet)
            and not would_race_meet_the_storm(meet, event) {
          if is_their_turn(ordered, event, line, meet.now()) { watch.at_least += 1 }
          if is_their_turn(meet, event, line, meet.now()) { watch.at_most += 1 }
        }

        expect if entry.has_withdrawn { watch.at_most >= 150 } else { watch.at_least < 150 }
        expect watch.at_most - watch.at_least <= 1
        if entry.has_withdrawn { withdrawals += 1 }

        // The countdown is the stopwatch's, in whole seconds.
        readings = [watch.at_least, watch.at_most].map(ticks => {
          if 0 < ticks < 150 { some(15 - ticks / 10) } else { none }
        })

        expect readings.has(meet.seconds_to_withdrawal(event, line))
      }
    }
  }

  expect withdrawals > 0
  expect meet.news.count(news => news.what is :withdrawal(_, _)) == withdrawals
}

// A number that stands for all of a meet's news and when it came, and every attempt on its cards.
// The recordings are older than the lap of honour, which is announced just after a result.
fn fingerprint(meet: Meet) -> Int {
  var figures = meet.news.filter(news => news.what is not :lap(_)).map(news => news.time)
  for _, card in meet.cards {
    for entry in card.entries {
      figures.push(if entry.has_withdrawn { 1 } else { 2 })
      for attempt in entry.attempts { figures.extend([attempt.mark else 0, Int(attempt.timing)]) }
    }
  }

  var sum = 0
  for figure in figures { sum = (sum * 31 + figure) % 1_000_000_007 }
  sum
}

fn has_race_result(meet: Meet) -> Bool { meet.news.any(news => news.what is :finish(:race(_))) }

// These meets are as they were before the marshal could choose who goes next.
test "with no choice made, a meet goes as it always has, as far as its first race's result" {
  var fingerprints = List<Int>()
  for programme in Programme.all {
    for seed in 0..3 {
      var meet = Meet(programme, seed), rng = random.new(seed)
      while not has_race_result(meet) {
        if rng.below(1 + seed * 4) == 0 { _ = meet.give(any_order(meet, edit rng)) }
        meet.tick()
      }

      fingerprints.push(fingerprint(meet))
    }
  }

  expect fingerprints == [
    250890893, 901065874, 994185364, 569429106, 40782968, 220950399, 794691026, 518793369,
    244477389,
  ]
}

// These meets are as they were before there was weather.
test "in fair weather, a meet goes as it always has, as far as its first race's result" {
  var fingerprints = List<Int>()
  for programme in Programme.all {
    for seed in [3, 10, 19] {
      var meet = Meet(programme, seed), rng = random.new(seed)
      while not has_race_result(meet) {
        if rng.chance(0.05) {
          _ = meet.give(:choose(Field.all[rng.below(4)], rng.below(4)))
        }

        if rng.chance(0.05) { _ = meet.give(any_order(meet, edit rng)) }
        play_tick(edit meet, ticks_between_orders: 5 + seed)
      }

      fingerprints.push(fingerprint(meet))
    }
  }

  expect fingerprints == [
    833145029, 23209087, 225461122, 635441698, 13690421, 493835281, 919169625, 881921942,
    420463116,
  ]
}

fn can_be_chosen(meet: Meet, field: Field, line: Int) -> Bool {
  entry = meet.cards.get(:field(field))?.entries.get(line) else return false
  not entry.has_withdrawn
    and is_their_turn(meet, :field(field), line, meet.now())
    and is_at_bench(meet, :field(field), line)
}

test "under a marshal who chooses at random, the choices are those on a plain notepad" {
  set_time_limit(120s)
  programme = each(Programme.club_night, Programme.county, Programme.grand_final)
  seed = each(0..8)
  var meet = Meet(programme, seed), rng = random.new(seed), chosen_attempts = 0
  var notepad = Map<Field, Int>()
  while not meet.is_over() {
    expect meet.now() < 9000
    before = copy meet
    order: Order = if rng.chance(0.25) {
      :choose(Field.all[rng.below(Field.all.size)], rng.below(5))
    } else {
      any_order(meet, edit rng)
    }

    is_given = rng.below(1 + seed) == 0
    is_taken = is_given and meet.give(order)
    match order {
      :choose(field, line) if is_given => {
        expect is_taken == can_be_chosen(before, field, line)
        expect meet.athletes == before.athletes and meet.cards == before.cards
        if is_taken and notepad.swap_remove(field) != line { notepad[field] = line }
      }
      :wave_in(field) if is_given and notepad.get(field) is some(line) => {
        expect is_taken == (before.pitches[field] is :open and before.hold_for(field, line) is none)
        if is_taken {
          expect meet.pitches[field] is :in_use(went, _) and went == line
          _ = notepad.swap_remove(field)
          chosen_attempts += 1
        }
      }
      :fetch(event, line) if is_taken => {
        notepad.retain(
          (field, chosen) => meet.id_on(:field(field), chosen) != meet.id_on(event, line)
        )
      }
      else => {}
    }

    meet.tick()
    notepad.retain((field, line) => not meet.cards[:field(field)].entries[line].has_withdrawn)
    expect meet.choices == notepad
    expect notepad.all((field, line) => can_be_chosen(meet, field, line))
    expect_nobody_in_danger(meet)
  }

  expect chosen_attempts > 0
}
