// An onlooker's checks on a meet that's being played. They go by the rules as they're written and
// by what can be seen, so they mustn't be replaced by calls to the code that they judge.
import ./events { Event, Field }
import ./geometry { Point }
import ./ground { Person }
import ./meet { Meet, Pitch }
import ./moves
import ./programme { starts }
import ./stadium

pub fn places(meet: Meet) -> Map<Person, Point> {
  Map.of(meet.ground.routes.keys(), person => (person, meet.ground.place_of(person)))
}

// The storm's first tick, going by the rules as they're written. The draw's number is positive.
pub fn storm_begins(meet: Meet) -> Int { 400 + 30 * (meet.seed % 10) }

pub fn is_storming(meet: Meet) -> Bool {
  meet.sky.weather == :stormy and 0 <= meet.now() - storm_begins(meet) < 150
}

// Whether a race that was called now would run into the storm, going by what its runners have in
// them.
pub fn would_race_meet_the_storm(meet: Meet, event: Event) -> Bool {
  :race(race) = event else return false
  if meet.sky.weather != :stormy or meet.now() >= storm_begins(meet) + 150 { return false }
  gun = meet.now() + 30
  meet.cards[event].entries.any(entry => {
    warmth = meet.athletes[entry.athlete].warm_up.warmth(gun)
    time = entry.efforts[0].mark(event, warmth) else panic("no time")
    finish = F64(gun) + moves.running_time(race, time)
    not entry.has_withdrawn and finish > F64(storm_begins(meet) - 1)
  })
}

// Whether an entrant is the next to be called on, going by the cards and the timetable alone.
pub fn is_their_turn(meet: Meet, event: Event, line: Int, now: Int) -> Bool {
  card = meet.cards[event]
  taken = card.entries[line].attempts.size
  if taken == card.allotted { return false }
  :race(race) =
    event else return card.entries.all(rival => rival.has_withdrawn or rival.attempts.size >= taken)

  to_be_run = starts(meet.programme).filter(it => not meet.cards[:race(it.race)].is_complete())
  start = starts(meet.programme).first_where(it => it.race == race) else panic("no such race")
  now >= start.time and to_be_run.all(it => it.time >= start.time)
}

// Goes by what the pitches say is happening, and not by the ground's own list of closures.
pub fn expect_nobody_in_danger(meet: Meet) {
  for field, pitch in meet.pitches {
    :in_use(line, _) = pitch else continue
    for person, place in places(meet) {
      is_competing = person == :athlete(meet.id_on(:field(field), line))
      expect is_competing or not stadium.is_in_danger_area(field, place)
    }
  }
}

// Jumpers walk back over ground that's open again, and they mustn't meet a race there.
pub fn expect_nobody_in_a_runners_way(meet: Meet) {
  if meet.track is not :running(_, _) { return }
  event = Event.race(meet.current_start()?.race else panic("a race is being run"))
  card = meet.cards[event]
  runners = card.entries.filter(entry => not entry.has_withdrawn).map(entry => entry.athlete)
  for runner in runners {
    here = meet.ground.place_of(:athlete(runner))
    if not Field.all.any(field => stadium.is_in_danger_area(field, here)) { continue }
    for person, place in places(meet) {
      expect (person is :athlete(id) and runners.has(id)) or (place - here).length() > 10.0
    }
  }
}

// At the moment that stands for each runner's time on the card, they're on the finish line.
pub fn expect_runs_to_match_times(meet: Meet) {
  :running(gun, ends) = meet.track else return
  race = meet.current_start()?.race else panic("a race is being run")
  for lane, entry in meet.cards[:race(race)].entries {
    if entry.has_withdrawn { continue }
    finish = F64(gun) + moves.running_time(race, entry.attempts[0].mark else panic("no time"))
    expect finish <= F64(ends)
    if finish < F64(meet.now()) { continue }
    place = meet.ground.routes[:athlete(entry.athlete)].place_at(finish)
    expect (place - stadium.track_point(lane, 0.0)).length() < 0.01
  }
}

// A valid throw or long jump comes to count only with its measurer standing where it landed.
pub fn expect_marks_to_be_measured(meet: Meet, pitches_before: Map<Field, Pitch>) {
  for field, pitch in pitches_before {
    (line, trial) = match pitch {
      :open => continue
      :in_use(line, trial) | :unmeasured(line, trial) | :measuring(line, trial, _) => (line, trial)
    }

    attempt = meet.cards[:field(field)].entries[line].attempts.last() else panic("no attempt")
    if not attempt.is_official { continue }
    expect meet.now() > trial.lands
    if field != :high_jump and attempt.mark is not none {
      expect (meet.ground.place_of(:official(field)) - trial.landing).length() < 10.0
    }
  }
}

pub fn expect_no_play_in_the_storm(meet: Meet) {
  if not is_storming(meet) { return }
  expect meet.track is :waiting | :held and meet.ground.closures.is_empty()
  expect meet.pitches.all((_, pitch) => pitch is not :in_use(_, _))
  expect meet.news.all(news => news.time < storm_begins(meet) or news.what is not :withdrawal(_, _))
}

// Whoever is on a lap of honour has a race's best time and nothing to come, and is where an even 14
// seconds in her lane would put her.
pub fn expect_laps_to_be_winners(meet: Meet) {
  for race, lap in meet.laps {
    if meet.now() > lap.ends { continue }
    expect not is_storming(meet)
    entries = meet.cards[:race(race)].entries
    best = entries.filter_map(entry => entry.attempts.first()?.mark).min()
    for lane in lap.lines {
      winner = entries[lane]
      expect winner.attempts.map(attempt => attempt.mark) == [best]
      expect not meet.has_more_to_do(winner.athlete)
      to_go = F64(lap.ends - meet.now()) / 140.0
      if to_go > 1.0 { continue }
      place = meet.ground.place_of(:athlete(winner.athlete))
      expect (place - stadium.track_point(lane, 1.0 - to_go)).length() < 2.0
    }
  }
}
