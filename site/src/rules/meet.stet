// A meet in progress. The marshal gives orders, and the clock does the rest.
import ./athlete { Athlete, rewarming_time }
import ./draw
import ./events { Event, Field, Mark, Race }
import ./ground { Closure, Ground, Obstacle, Person, keeps_ground }
import ./moves { Trial }
import ./programme { Programme, Start, fields, starts }
import ./route { Route }
import ./scorecard {
  AthleteId, Attempt, Entry, Scorecard, is_earned, is_in_round, keeps_card, place_earned,
}
import ./stadium
import ./warm_up { Tick, Timing, cooling_time, second }
import ./weather { Sky, Weather, in_wind, is_clear_of_storm, is_in_gust, is_in_storm, storm_length }

part meet/athletes, meet/choices, meet/field_events, meet/laps, meet/races, meet/withdrawal_rules

// An athlete is named by an event and their line on its card.
pub type Order =
  | choose(Field, line: Int)
  | wave_in(Field)
  | measure(Field)
  | hold_race
  | release_race
  | fetch(Event, line: Int)
  | rewarm(Event, line: Int)

pub type Happening =
  | attempt(Event, line: Int, round: Int)
  | withdrawal(Event, line: Int)
  | gun(Race)
  | finish(Event)
  | lap(Race)
  | suspension
  | resumption

pub data News { time: Tick, what: Happening }

pub type Meet {
  pub readonly programme: Programme,
  pub readonly seed: Int,
  pub readonly sky: Sky,
  pub readonly athletes: List<Athlete>,
  pub readonly cards: Map<Event, Scorecard>,
  pub readonly ground: Ground,
  pub readonly pitches: Map<Field, Pitch>,
  pub readonly choices: Map<Field, Int> = Map(),
  pub readonly track: Track = :waiting,
  pub readonly laps: Map<Race, Lap> = Map(),
  pub readonly news: List<News> = [],
}
  // Each event is ranked by its own card.
  claim every event, card in @cards { card.event == event }

  // No order or tick gets round the ground's rules or a card's, as it could by replacing one.
  claim every method { keeps_ground(old @ground, @ground) }
  claim every method { keeps_cards(old @cards, @cards) }

  // A throw or a jump that's under way has its area closed, and goes on until it's over.
  claim every field, pitch in @pitches { is_protected(field, pitch, @cards, @ground) }
  claim every method { keeps_trials(old @pitches, @pitches, @ground.now) }

  // A throw or a jump gets onto a card only by way of being waved in.
  claim every method except [give, wave_in] { adds_no_field_attempt(old @cards, @cards) }

  // A choice is the line of someone who's at that event, and whose turn it is.
  claim every field, line in @choices { is_waiting_to_go(field, line, @cards, @athletes) }

  // Apart from the orders that `give` accounts for, only a withdrawal alters a choice.
  claim every method except [give, choose, wave_in, fetch, drop_choice_in] {
    keeps_choices(old @choices, self)
  }

  // No order withdraws anybody, or adds to their fifteen seconds. A fresh warm-up restarts those.
  claim every method except [tick, tend_athletes, tend_athlete, keep_waiting] {
    withdraws_nobody(old @cards, @cards) and adds_no_wait(old @athletes, @athletes)
  }

  // A run is planned at "on your marks" and timed at the gun, and both go by the runner's warm-up.
  claim every pub method { keeps_runners_as_they_were(old self, self) }

  // The weather is fixed.
  claim every method { @sky == old @sky }

  // Until the storm has passed, whatever has been waved in or called is over before it begins.
  claim every _, pitch in @pitches {
    if pitch is :in_use(_, trial) { is_clear_of_storm(@sky, @ground.now, trial.ends) }
  }

  claim if @track is :on_marks(_, ends) | :running(_, ends) {
    is_clear_of_storm(@sky, @ground.now, ends)
  }

  // Only a runner who's placed first in a race takes its lap of honour, and she's on it once.
  claim every race, lap in @laps { is_winners_lap(@cards, race, lap) }

  // A lap begins with its race's result or never, and is never begun again.
  claim every method { keeps_laps(old @laps, @laps) }
  claim every method except [begin_lap] { begins_laps_in_time(old self, self) }

  // Only a tick moves the clock.
  claim every method except [tick] { @ground.now == old @ground.now }

spec fn keeps_cards(before: Map<Event, Scorecard>, after: Map<Event, Scorecard>) -> Bool {
  (every event, card in before { after.has(event) and keeps_card(card, after[event]) })
    and every event, _ in after { before.has(event) }
}

proof fn cards_stay_kept(
  first: Map<Event, Scorecard>,
  then: Map<Event, Scorecard>,
  last: Map<Event, Scorecard>,
) {
  require keeps_cards(first, then) and keeps_cards(then, last)
  claim keeps_cards(first, last)
}

// The harm that the storm's hold is there to prevent.
pub proof fn nothing_is_under_way_in_the_storm(meet: Meet) {
  require is_in_storm(meet.sky, meet.now())
  claim every _, pitch in meet.pitches {
    if pitch is :in_use(_, trial) { trial.lands < meet.now() and trial.ends < meet.now() }
  }

  claim if meet.track is :on_marks(_, ends) | :running(_, ends) { ends < meet.now() }
}

pub fn Meet.new(programme: Programme, seed: Int, weather: Weather = :fair) -> Meet {
  claim result.sky == Sky(weather, seed)
  claim every athlete in result.athletes { athlete.kept_waiting.is_empty() }

  lineup = draw.lineup(programme, seed)
  var routes = Map<Person, Route>()
  for card in lineup.cards {
    for line, entry in card.entries {
      if lineup.athletes[entry.athlete].venue != card.event { continue }
      routes[:athlete(entry.athlete)] = Route(stadium.seat(card.event, line), 0)
    }
  }

  for field in fields(programme) { routes[:official(field)] = Route(stadium.post(field), 0) }
  Meet {
    programme,
    seed,
    sky: Sky(weather, seed),
    athletes: lineup.athletes,
    cards: Map.of(lineup.cards, card => (card.event, card)),
    ground: Ground(routes),
    pitches: Map.of(fields(programme), field => (field, Pitch.open)),
  }
}

pub fn Meet.now(self) -> Tick { @ground.now }

// Closing time is put back by as long as a storm lasts.
pub fn Meet.closes(self) -> Tick {
  @programme.closes + if @sky.weather.has_storm { storm_length } else { 0 }
}

// How far the stadium's clock is past closing time. It's negative until then.
pub fn Meet.minutes_late(self) -> Int { @now() / second - @closes() / second }

pub fn Meet.is_suspended(self) -> Bool { @sky.has_storm_at(@now()) }

// Whether someone has been sent during the storm, and is waiting for it to end.
pub fn Meet.is_sheltering(self, person: Person) -> Bool {
  @is_suspended() and @ground.routes[person].start_time() > F64(@now())
}

// What's on at each station: the field events, and the race that's next or else was last.
pub fn Meet.events_in_view(self) -> List<Event> {
  start = @current_start() else starts(@programme).last() else panic("every meet has a race")
  fields(@programme).map(field => Event.field(field)) + [Event.race(start.race)]
}

pub fn Meet.id_on(self, event: Event, line: Int) -> AthleteId {
  @cards[event].entries[line].athlete
}

pub fn Meet.athlete_on(self, event: Event, line: Int) -> read Athlete {
  @athletes[@id_on(event, line)]
}

pub fn Meet.timing_of(self, id: AthleteId) -> Timing { @athletes[id].warm_up.timing(@now()) }

// Whether the athlete on this line is waiting at the event's bench.
pub fn Meet.is_present(self, event: Event, line: Int) -> Bool {
  @athlete_on(event, line).venue == event and @ground.is_at_rest(:athlete(@id_on(event, line)))
}

pub fn Meet.attempts_to_come(self) -> Int {
  var total = 0
  for _, card in @cards {
    total += card.entries.sum(entry => if entry.has_withdrawn {
      0
    } else {
      card.allotted - entry.attempts.size
    })
  }

  total
}

pub fn Meet.is_over(self) -> Bool {
  // No meet ends while anybody who's still in is short of an attempt.
  claim if result {
    every _, card in @cards {
      every entry in card.entries { entry.has_withdrawn or entry.attempts.size == card.allotted }
    }
  }

  @cards.all((_, card) => card.is_complete())
}

// Carries out an order. Returns false, and changes nothing, if that can't be done now.
pub fn Meet.give(edit self, order: Order) -> Bool {
  claim result or identical(self, old self)
  claim match order {
    :wave_in(field) if result => was_waved_in(old self, self, field)
    else => adds_no_field_attempt(old @cards, @cards)
  }

  claim match order {
    :choose(field, line) if result => was_chosen(old self, self, field, line)
    :wave_in(field) if result => ends_choice_in(old self, self, field)
    :fetch(event, line) if result => ends_choice_of(old self, self, (old self).id_on(event, line))
    else => @choices == old @choices
  }

  // A choice, a wave and a warm-up are refused only when the rules say so.
  claim if order is :choose(field, line) { result == may_choose(old self, field, line) }
  claim if order is :wave_in(field) { result == may_wave_in(old self, field) }
  claim if order is :rewarm(event, line) { result == may_warm_up(old self, event, line) }

  match order {
    :choose(field, line) => @choose(field, line)
    :wave_in(field) => @wave_in(field)
    :measure(field) => @send_measurer(field)
    :hold_race => @hold_race()
    :release_race => @release_race()
    :fetch(event, line) => @fetch(event, line)
    :rewarm(event, line) => @rewarm(event, line)
  }
}

// The clock stops when the meet is over.
pub fn Meet.tick(edit self) {
  claim if (old self).is_over() { identical(self, old self) } else { @now() == old @now() + 1 }
  claim counts_fairly(old @athletes, self, @athletes.size)
  claim withdraws_fairly(old @cards, self)

  // In the storm nobody withdraws, and nobody's fifteen seconds run.
  claim if is_in_storm(@sky, @now()) {
    withdraws_nobody(old @cards, @cards) and adds_no_wait(old @athletes, @athletes)
  }

  if @is_over() { return }
  @ground.tick()
  for field in fields(@programme) {
    invariant keeps_cards(old @cards, @cards)
    invariant withdraws_nobody(old @cards, @cards) and adds_no_wait(old @athletes, @athletes)
    invariant keeps_choices(old @choices, self)

    @tend_pitch(field)
  }

  spec before_track = @cards
  @tend_track()
  @announce_storm()
  proof cards_stay_kept(old @cards, before_track, @cards)
  prove begins_laps_in_time(old self, self)

  spec before_athletes = @cards
  if not @is_suspended() { @tend_athletes() }
  proof cards_stay_kept(old @cards, before_athletes, @cards)
}

// What the athlete on this line would do with their next attempt, if they began it at `time`.
fn Meet.next_attempt(self, event: Event, line: Int, time: Tick) -> Attempt {
  spec entrant = @cards[event].entries[line]
  claim is_earned(event, entrant.efforts, entrant.attempts.size, result)
  claim not result.is_official and result.timing == @athletes[entrant.athlete].warm_up.timing(time)
  claim is_wind_of(@sky, event, time, result)
  claim is_mark_of(event, entrant, @athletes[entrant.athlete].warm_up.warmth(time), result)

  entry = @cards[event].entries[line]
  warm_up = @athletes[entry.athlete].warm_up
  mark = entry.efforts[entry.attempts.size].mark(event, warm_up.warmth(time))
  wind = @sky.wind_for(event, time)
  Attempt { mark: mark.map(it => wind.carry(it)), timing: warm_up.timing(time), wind }
}

// A gust is against a javelin and behind a long jumper. Anything else is made in calm.
spec fn is_wind_of(sky: Sky, event: Event, time: Tick, attempt: Attempt) -> Bool {
  (attempt.wind == :against) == (event == :field(:javelin) and is_in_gust(sky, time))
    and (attempt.wind == :behind) == (event == :field(:long_jump) and is_in_gust(sky, time))
}

// The wind acts on the mark that the athlete would have had in calm, and a foul stays a foul.
spec fn is_mark_of(event: Event, entry: Entry, warmth: Int, attempt: Attempt) -> Bool {
  effort = entry.efforts.get(entry.attempts.size) else return false
  in_calm = effort.mark(event, warmth) else return attempt.mark is none
  attempt.mark == in_wind(attempt.wind, in_calm)
}

// An attempt takes it out of an athlete, who starts to warm up for the next.
fn Meet.begin_recovery(edit self, id: AthleteId, from: Tick) {
  edit athlete = @athletes[id]
  athlete.peak_again(from + athlete.recovery)
}

fn Meet.announce(edit self, what: Happening) { @news.push(News { time: @now(), what }) }

fn Meet.announce_storm(edit self) {
  storm = @sky.storm() else return
  if @now() == storm.from { @announce(:suspension) }
  if @now() == storm.until { @announce(:resumption) }
}

fn Meet.announce_if_finished(edit self, event: Event) {
  if @cards[event].is_complete() { @announce(:finish(event)) }
}

// Sends someone off as soon as it's safe, and returns when that is. The storm and every closure
// end, so it's soon.
fn Meet.send_when_safe(edit self, person: Person, route_from: fn(Tick) -> Route) -> Tick {
  claim result >= @sky.after_any_storm(@now())

  var sets_off = @sky.after_any_storm(@now())
  while not @ground.send(person, route_from(sets_off)) { sets_off += 1 }
  sets_off
}
