// What the tests of a meet share: names for its events, a draw, ways to pass the time, and orders
// at random.
import random
import ./events { Event, Field }
import ./meet { Meet, Order }
import ./programme { Programme }
import ./stadium
import ./warm_up { Tick, second }
import ./weather { Weather }

pub const hammer = Event.field(:hammer)
pub const javelin = Event.field(:javelin)
pub const high_jump = Event.field(:high_jump)
pub const long_jump = Event.field(:long_jump)
pub const quarter_mile = Event.race(:one_lap)
pub const half_mile = Event.race(:two_laps)
pub const mile = Event.race(:mile)

// A meet on draw 3, left alone until the tick `at`. This draw's gusts are from 8 to 13 s, 28 to
// 33 s and so on, and its storm is from 49 to 64 s.
pub fn draw_3(programme: Programme, weather: Weather = :fair, at: Tick = 0) -> Meet {
  var meet = Meet(programme, 3, weather: weather)
  wait(edit meet, at)
  meet
}

test "the draw that these tests use opens without a foul" {
  for _, card in draw_3(:county).cards {
    expect card.entries.all(entry => entry.efforts[0].potential is not none)
  }
}

pub fn wait(edit meet: Meet, ticks: Tick) {
  for _ in 0..ticks { meet.tick() }
}

pub fn wait_until(edit meet: Meet, time: Tick) { wait(edit meet, time - meet.now()) }

// Lets the clock run until an event has its result, and returns when that is.
pub fn wait_for_result(edit meet: Meet, event: Event) -> Tick {
  while not meet.cards[event].is_complete() { meet.tick() }
  meet.now()
}

// Lets the clock run until the athlete on this line withdraws, and returns when that is.
pub fn wait_for_withdrawal(edit meet: Meet, event: Event, line: Int) -> Tick {
  while not meet.cards[event].entries[line].has_withdrawn {
    expect meet.now() < 300 * second and not meet.is_over()
    meet.tick()
  }

  meet.now()
}

// Lets an attempt end, and has it measured.
pub fn see_measured(edit meet: Meet, field: Field) {
  while meet.pitches[field] is not :open {
    _ = meet.give(:measure(field))
    meet.tick()
  }
}

// The tick at which the athlete on this line goes stone cold, as their warm-up stands.
pub fn goes_cold(meet: Meet, event: Event, line: Int) -> Tick {
  meet.athlete_on(event, line).warm_up.peak_until + 25 * second
}

// The tick that's the last of fifteen seconds which begin with this one.
pub fn fifteen_seconds_from(first: Tick) -> Tick { first + 15 * second - 1 }

// Goes by where the athlete is standing, and not by the meet's idea of who's present.
pub fn is_at_bench(meet: Meet, event: Event, line: Int) -> Bool {
  route = meet.ground.routes[:athlete(meet.id_on(event, line))]
  route.way_ahead(F64(meet.now())) == [stadium.seat(event, line)]
}

pub fn gun_times(meet: Meet) -> List<Tick> {
  meet.news.filter(news => news.what is :gun(_)).map(news => news.time)
}

// It never chooses an athlete. The recorded meets were played with this, so it has to stay as it
// is.
pub fn any_order(meet: Meet, edit rng: random.Rng) -> Order {
  field = Field.all[rng.below(Field.all.size)]
  event = meet.cards.keys()[rng.below(meet.cards.size)]
  match rng.below(10) {
    0..=2 => :wave_in(field)
    3 => :measure(field)
    4 => :hold_race
    5 => :release_race
    6 => :rewarm(event, rng.below(5))
    else => :fetch(event, rng.below(5))
  }
}
