// Races. The starter sends each one off on time, unless the marshal holds it, a runner is
// missing or the storm is too near.
part of meet

// The time from "on your marks" to the gun.
pub const time_on_marks = 3 * second

// A race ends when its slowest runner is home, which is known from the call.
pub type Track = waiting | held | on_marks(gun: Tick, ends: Tick) | running(gun: Tick, ends: Tick)

// Between "on your marks" and the gun, none of the runners gets a new warm-up.
spec fn keeps_runners_as_they_were(before: Meet, after: Meet) -> Bool {
  :on_marks(gun, _) = before.track else return true
  every id, athlete in before.athletes {
    if is_called_runner(before, id) and after.ground.now < gun {
      after.athletes.get(id)?.warm_up == athlete.warm_up
    }
  }
}

// The athlete is at the race that has been called to its marks, and hasn't withdrawn from it.
spec fn is_called_runner(meet: Meet, id: AthleteId) -> Bool {
  some(:race(race)) = meet.athletes.get(id)?.venue else return false
  card = meet.cards.get(:race(race)) else return false
  meet.track is :on_marks(_, _)
    and is_next_race(meet, race)
    and any entry in card.entries { entry.athlete == id and not entry.has_withdrawn }
}

spec fn is_next_race(meet: Meet, race: Race) -> Bool {
  timetable = starts(meet.programme)
  any i, start in timetable {
    start.race == race
      and not is_run(meet, race)
      and every earlier in 0..i { is_run(meet, timetable[earlier].race) }
  }
}

spec fn is_run(meet: Meet, race: Race) -> Bool {
  meet.cards.get(:race(race)) is some(card) and card.is_complete()
}

// The race that's being run, or else the next one.
pub fn Meet.current_start(self) -> Start? {
  starts(@programme).first_where(start => not @cards[:race(start.race)].is_complete())
}

// The lines of the runners that a race is still waiting for.
pub fn Meet.missing_runners(self, race: Race) -> List<Int> {
  @cards[:race(race)].due_lines().filter(line => not @is_present(:race(race), line))
}

// When the gun goes, as things stand. While a race is held, that's if it were released now, and a
// runner who's still to be fetched will make it later. It's none once every race is over.
pub fn Meet.expected_gun(self) -> Tick? {
  if @track is :on_marks(gun, _) | :running(gun, _) { return gun }
  start = try @current_start()
  var call = @earliest_call(start)
  storm = @sky.storm() else return call + time_on_marks

  // A slightly later call can still beat the storm, if a runner has come to a peak by then.
  last_chance = storm.from - time_on_marks - @length_at_best(start.race)
  while @is_stormbound(start.race, call) {
    call = if call < last_chance { call + 1 } else { storm.until }
  }

  call + time_on_marks
}

// How long a race would take with every runner at a peak.
fn Meet.length_at_best(self, race: Race) -> Tick {
  card = @cards[:race(race)]
  slowest = card.due_lines().filter_map(line => card.entries[line].efforts[0].potential).max()
  moves.running_time(race, slowest else 0).ceil().to_int_clamped()
}

// Whether the storm is why the next race won't be called as soon as it could be.
pub fn Meet.is_gun_put_off(self) -> Bool {
  @track is :waiting | :held
    and @current_start() is some(start)
    and @is_stormbound(start.race, @earliest_call(start))
}

// The starter calls the runners on a later tick, and waits for those who are walking to the bench.
fn Meet.earliest_call(self, start: Start) -> Tick {
  event = Event.race(start.race)
  var call = max(@now() + 1, start.time - time_on_marks)
  for line in @cards[event].due_lines() {
    if @athlete_on(event, line).venue != event { continue }
    call = max(call, @ground.routes[:athlete(@id_on(event, line))].end_tick())
  }

  call
}

// Whether the storm would keep a race from being called at this tick.
fn Meet.is_stormbound(self, race: Race, call: Tick) -> Bool {
  @sky.weather.has_storm and @sky.has_storm_during(call, @last_finish(race, call + time_on_marks))
}

fn Meet.last_finish(self, race: Race, gun: Tick) -> Tick {
  claim every line in 0..@cards[:race(race)].entries.size {
    if @cards[:race(race)].is_due(line) { @finish_of(race, line, gun) <= result }
  }

  @cards[:race(race)].due_lines().map(line => @finish_of(race, line, gun)).max() else gun
}

// The tick by which the runner on this line would be home.
fn Meet.finish_of(self, race: Race, line: Int, gun: Tick) -> Tick {
  gun + moves.running_time(race, @time_of(race, line, gun)).ceil().to_int_clamped()
}

fn Meet.time_of(self, race: Race, line: Int, gun: Tick) -> Mark {
  @next_attempt(:race(race), line, gun).mark else panic("nobody fouls in a race")
}

fn Meet.hold_race(edit self) -> Bool {
  start = @current_start() else return false
  match @track {
    :waiting => {}
    :on_marks(_, _) => @stand_runners_down(start.race)
    :held | :running(_, _) => return false
  }

  @track = :held
  true
}

fn Meet.release_race(edit self) -> Bool {
  if @track != :held { return false }
  @track = :waiting
  true
}

fn Meet.stand_runners_down(edit self, race: Race) {
  event = Event.race(race)
  for line in @cards[event].due_lines() {
    runner = Person.athlete(@id_on(event, line))
    from = @ground.place_of(runner)
    _ = @send_when_safe(runner, tick => moves.walk(from, stadium.seat(event, line), tick))
  }
}

fn Meet.tend_track(edit self) {
  start = @current_start() else return
  match @track {
    :waiting if @now() >= start.time - time_on_marks => @call_to_marks(start.race)
    :on_marks(gun, ends) if @now() >= gun => @fire_gun(start.race, ends)
    :running(_, ends) if @now() >= ends => @settle_race(start.race)
    else => {}
  }
}

// From here on the runners have their routes, so they're due to run through the run-ups.
fn Meet.call_to_marks(edit self, race: Race) {
  if not @missing_runners(race).is_empty() or @is_stormbound(race, @now()) { return }
  gun = @now() + time_on_marks
  ends = @last_finish(race, gun)
  runs = @cards[:race(race)].due_lines().map(line => (line, @plan_run(race, line, gun)))
  if runs.any(((_, route)) => @ground.crossed_by(route) is not none) { return }

  for (line, route) in runs {
    runner = Person.athlete(@id_on(:race(race), line))
    if not @ground.send(runner, route) { panic("every run was found to be safe") }
  }

  @track = :on_marks(gun, ends)
}

fn Meet.plan_run(self, race: Race, line: Int, gun: Tick) -> Route {
  moves.run(race, line, @now(), gun, @time_of(race, line, gun))
}

fn Meet.fire_gun(edit self, race: Race, ends: Tick) {
  proved require is_clear_of_storm(@sky, @ground.now, ends)

  event = Event.race(race)
  for line in @cards[event].due_lines() {
    attempt = @next_attempt(event, line, @now())
    finish = @finish_of(race, line, @now())
    if not @cards[event].record(line, attempt) { panic("these are the runners who are due") }
    @begin_recovery(@id_on(event, line), finish)
  }

  @track = :running(@now(), ends)
  @announce(:gun(race))
}

fn Meet.settle_race(edit self, race: Race) {
  proved require not is_run(self, race)

  event = Event.race(race)
  for line in 0..@cards[event].entries.size {
    invariant keeps_cards(old @cards, @cards) and withdraws_nobody(old @cards, @cards)

    @cards[event].make_official(line)
  }

  @track = :waiting
  @announce_if_finished(event)
  if @cards[event].is_complete() { @begin_lap(race) }
}
