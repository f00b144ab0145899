// Looking after the athletes: fetching them, warming them up again, and losing them to the cold.
part of meet

// How long an athlete stays stone cold, when it's their turn in an event, before they withdraw
// from it.
pub const patience = 15 * second

// How long before its gun a race can send for its runners.
const first_call = 25 * second

pub fn Meet.events_of(self, id: AthleteId) -> List<Event> {
  @cards.keys().filter(event => @cards[event].line_of(id) is not none)
}

pub fn Meet.has_more_to_do(self, id: AthleteId) -> Bool {
  @cards.any((_, card) => card.line_of(id) is some(line) and card.is_owed(line))
}

pub fn Meet.can_fetch(self, event: Event, line: Int) -> Bool {
  if event is :race(race) and not @is_upon_us(race, within: first_call) { return false }
  @cards[event].is_owed(line)
    and @athlete_on(event, line).venue != event
    and @ground.is_at_rest(:athlete(@id_on(event, line)))
}

fn Meet.is_upon_us(self, race: Race, within: Tick) -> Bool {
  @current_start() is some(start) and start.race == race and @now() >= start.time - within
}

fn Meet.fetch(edit self, event: Event, line: Int) -> Bool {
  if not @has_line(event, line) or not @can_fetch(event, line) { return false }
  id = @id_on(event, line)
  from = @ground.place_of(:athlete(id))
  _ = @send_when_safe(:athlete(id), tick => moves.walk(from, stadium.seat(event, line), tick))
  leaving = @athletes[id].venue
  if @choice_in(leaving) is some(chosen) and @id_on(leaving, chosen) == id {
    @drop_choice_in(leaving)
  }

  @athletes[id].venue = event
  true
}

// An athlete can warm up again once their peak has passed, unless they're on their marks.
pub fn Meet.can_rewarm(self, event: Event, line: Int) -> Bool {
  claim result == may_warm_up(self, event, line)

  id = @id_on(event, line)
  @cards[event].is_owed(line) and @timing_of(id) is :cooling | :cold and not @is_on_marks(id)
}

// One who has withdrawn from a race may still be at its bench, but isn't called with the others.
fn Meet.is_on_marks(self, id: AthleteId) -> Bool {
  :race(race) = @athletes[id].venue else return false
  @track is :on_marks(_, _)
    and @current_start()?.race == race
    and @cards[:race(race)].entries.any(entry => entry.athlete == id and not entry.has_withdrawn)
}

fn Meet.rewarm(edit self, event: Event, line: Int) -> Bool {
  if not @has_line(event, line) or not @can_rewarm(event, line) { return false }
  id = @id_on(event, line)
  @athletes[id].peak_again(@ground.now + rewarming_time)
  true
}

fn Meet.has_line(self, event: Event, line: Int) -> Bool {
  @cards.get(event) is some(card) and 0 <= line < card.entries.size
}

// How many seconds, rounded up, the athlete on this line has left before they withdraw from this
// event. It's none unless their fifteen seconds have begun.
pub fn Meet.seconds_to_withdrawal(self, event: Event, line: Int) -> Int? {
  spec counted = @athlete_on(event, line).waited_for(event)
  claim (result is none) == (counted == 0 or not @cards[event].is_owed(line))
  claim if result is some(left) { (left - 1) * second < 15 * second - counted <= left * second }

  waited = @athlete_on(event, line).waited_for(event)
  if waited == 0 or not @cards[event].is_owed(line) { return none }
  (patience - waited).ceil_div(second)
}

fn Meet.tend_athletes(edit self) {
  claim counts_fairly(old @athletes, self, @athletes.size) and withdraws_fairly(old @cards, self)
  claim every id, athlete in old @athletes { @athletes.get(id)?.warm_up == athlete.warm_up }

  for id in 0..@athletes.size {
    invariant keeps_cards(old @cards, @cards)
    invariant counts_fairly(old @athletes, self, id) and withdraws_fairly(old @cards, self)
    invariant keeps_choices(old @choices, self)

    @tend_athlete(id)
  }
}

fn Meet.tend_athlete(edit self, id: AthleteId) {
  claim only_waits(old self, self, id)
  claim every event: Event {
    @athletes[id].waited_for(event)
      <= (old @athletes)[id].waited_for(event) + tick_owed(self, id, event)
  }

  claim withdraws_fairly(old @cards, self)

  if @timing_of(id) != :cold or not @ground.is_at_rest(:athlete(id)) { return }
  turns = @turns_of(id)
  for at, (event, line) in turns {
    invariant keeps_cards(old @cards, @cards)
    invariant only_waits(old self, self, id)
    invariant withdraws_fairly(old @cards, self)
    invariant every (turn, its_line) in turns { is_turn(self, id, turn, its_line) }
    invariant every it: Event {
      is_counted = any done in 0..at { turns[done].0 == it }
      @athletes[id].waited_for(it)
        <= (old @athletes)[id].waited_for(it) + if is_counted { 1 } else { 0 }
    }

    @keep_waiting(event, line)
  }
}

// Counts a tick of an athlete's turn against them, in that event alone.
fn Meet.keep_waiting(edit self, event: Event, line: Int) {
  spec waiter = (old self).id_on(event, line)
  proved require is_left_cold(self, @id_on(event, line), event)
  claim only_waits(old self, self, waiter)
  claim every it: Event {
    @athletes[waiter].waited_for(it)
      == (old @athletes)[waiter].waited_for(it) + if it == event { 1 } else { 0 }
  }

  claim withdraws_fairly(old @cards, self)

  id = @id_on(event, line)
  waited = @athletes[id].waited_for(event) + 1
  @athletes[id].kept_waiting[event] = waited
  if waited < patience { return }
  if @choice_in(event) == line { @drop_choice_in(event) }
  @cards[event].withdraw(line)

  // If that was a race's last runner, the hold on it mustn't pass to the next race.
  if event is :race(_) and @cards[event].is_complete() { @track = :waiting }
  @announce(:withdrawal(event, line))
  @announce_if_finished(event)
}

// The events in which it's this athlete's turn, each with their line on its card. A race doesn't
// count while the storm would keep it from being called.
fn Meet.turns_of(self, id: AthleteId) -> List<(Event, Int)> {
  claim every (event, line) in result { is_turn(self, id, event, line) }
  claim every later in 0..result.size {
    every earlier in 0..later { result[earlier].0 != result[later].0 }
  }

  var turns = List<(Event, Int)>()
  for event, card in @cards {
    line = card.line_of(id) else continue
    if event is :race(race) {
      if not @is_upon_us(race, within: 0) or @is_stormbound(race, @now()) { continue }
    }

    if card.is_due(line) { turns.push((event, line)) }
  }

  turns
}
