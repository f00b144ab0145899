// Throws and jumps: waving an athlete in, and measuring what they did.
part of meet

// What's going on at a field event. The Int is the athlete's line on the card.
pub type Pitch =
  | open
  | in_use(Int, Trial)
  | unmeasured(Int, Trial)
  | measuring(Int, Trial, done: Tick)

// Why an attempt has to wait.
pub type Hold = lightning | blocked(Obstacle)

// An attempt's area is closed to everyone but the athlete who's making it, until after it lands.
spec fn is_protected(
  field: Field,
  pitch: Pitch,
  cards: Map<Event, Scorecard>,
  ground: Ground,
) -> Bool {
  :in_use(line, trial) = pitch else return true
  entry = cards.get(:field(field))?.entries.get(line) else return false
  closure = Closure { field, athlete: :athlete(entry.athlete), until: trial.ends }
  trial.lands < trial.ends and (trial.ends < ground.now or ground.closures.has(closure))
}

// The harm that closing an area is there to prevent.
pub proof fn nobody_else_is_in_danger(meet: Meet, field: Field, line: Int, trial: Trial) {
  require meet.pitches.get(field) is some(pitch) and identical(pitch, Pitch.in_use(line, trial))
  require meet.now() <= trial.lands
  claim every person, _ in meet.ground.routes {
    person == :athlete(meet.id_on(:field(field), line))
      or not stadium.is_in_danger_area(field, meet.ground.place_of(person))
  }
}

spec fn keeps_trials(before: Map<Field, Pitch>, after: Map<Field, Pitch>, now: Tick) -> Bool {
  every field, pitch in before {
    if pitch is :in_use(_, trial) and now <= trial.ends { identical(after.get(field), some(pitch)) }
  }
}

spec fn adds_no_field_attempt(before: Map<Event, Scorecard>, after: Map<Event, Scorecard>) -> Bool {
  every event, card in before {
    every line, entry in card.entries {
      event is :race(_) or attempts_on(after, event, line) == entry.attempts.size
    }
  }
}

spec fn attempts_on(cards: Map<Event, Scorecard>, event: Event, line: Int) -> Int {
  cards.get(event)?.entries.get(line)?.attempts.size else 0
}

// An athlete who's next up at an open pitch is held by nothing but the storm and the ground.
spec fn may_wave_in(meet: Meet, field: Field) -> Bool {
  meet.pitches.get(field) is some(:open)
    and meet.next_up(field) is some(line)
    and meet.hold_for(field, line) is none
}

// One athlete, who was due and at the bench, is let in, and nobody goes in place of one who's
// chosen. The area is closed to everyone else for the whole of their attempt, which is the only one
// that's written down. It has the warm-up and the wind of the wave, and doesn't count yet.
spec fn was_waved_in(before: Meet, after: Meet, field: Field) -> Bool {
  event = Event.field(field)
  some(:in_use(line, trial)) = after.pitches.get(field) else return false
  entry = after.cards.get(event)?.entries.get(line) else return false
  athlete = Person.athlete(entry.athlete)
  before.cards.get(event) is some(card)
    and 0 <= line < card.entries.size
    and card.is_due(line)
    and (if before.choices.get(field) is some(chosen) and may_choose(before, field, chosen) {
      line == chosen
    })
    and before.athletes.get(entry.athlete)?.venue == event
    and before.ground.routes.get(athlete) is some(route)
    and route.end_tick() <= before.ground.now
    and after.ground.closures
      == before.ground.closures + [Closure { field, athlete, until: trial.ends }]
    and identical(after.ground.routes.get(athlete), some(trial.route))
    and entry.attempts.last() is some(attempt)
    and not attempt.is_official
    and attempt.timing == before.athletes[entry.athlete].warm_up.timing(before.ground.now)
    and is_wind_of(before.sky, event, before.ground.now, attempt)
    and is_mark_of(
      event,
      card.entries[line],
      before.athletes[entry.athlete].warm_up.warmth(before.ground.now),
      attempt,
    )
    and every other_event, other_card in before.cards {
      every other_line, other in other_card.entries {
        attempts_on(after.cards, other_event, other_line)
          == other.attempts.size + if (other_event, other_line) == (event, line) { 1 } else { 0 }
      }
    }
}

// Who goes next, of those who are due and here. It's the marshal's choice, or else the one whose
// peak ends first if anyone is at their peak, and otherwise the one who was or will be ready first.
pub fn Meet.next_up(self, field: Field) -> Int? {
  spec card = @cards[:field(field)]
  claim (result is none) == every line in 0..card.entries.size {
    not (card.is_due(line) and @is_present(:field(field), line))
  }

  claim if @choices.get(field) is some(line) and @is_present(:field(field), line) { result == line }

  event = Event.field(field)
  here = @cards[event].due_lines().filter(line => @is_present(event, line))
  if @choices.get(field) is some(line) and here.has(line) { return line }
  here.min_by(line => {
    warm_up = @athlete_on(event, line).warm_up
    if warm_up.timing(@now()) == :peak { (0, warm_up.peak_until) } else { (1, warm_up.peak_from) }
  })
}

// Why the athlete on this line can't be waved in, if the sky or the ground isn't clear.
pub fn Meet.hold_for(self, field: Field, line: Int) -> Hold? {
  spec planned = @plan_trial(field, line)
  claim if is_clear_of_storm(@sky, @now(), planned.ends) {
    obstacle = @ground.obstacle_to(@closure_for(field, line, planned), planned.route)
    result == obstacle.map(it => Hold.blocked(it))
  } else {
    result == :lightning
  }

  trial = @plan_trial(field, line)
  if @sky.has_storm_during(@now(), trial.ends) { return :lightning }
  :blocked(try @ground.obstacle_to(@closure_for(field, line, trial), trial.route))
}

fn Meet.plan_trial(self, field: Field, line: Int) -> Trial {
  event = Event.field(field)
  mark = @next_attempt(event, line, @now()).mark

  // The direction of a throw is only for show, so any scatter will do.
  drift = F64((line * 3 + @cards[event].round() * 4) % 7 - 3) / 3.0
  moves.trial(field, stadium.seat(event, line), @now(), mark, drift)
}

fn Meet.closure_for(self, field: Field, line: Int, trial: Trial) -> Closure {
  Closure { field, athlete: :athlete(@id_on(:field(field), line)), until: trial.ends }
}

fn Meet.wave_in(edit self, field: Field) -> Bool {
  claim if result { was_waved_in(old self, self, field) } else { identical(self, old self) }
  claim result == may_wave_in(old self, field)
  claim if result { ends_choice_in(old self, self, field) }

  if @pitches.get(field) is not some(:open) { return false }
  event = Event.field(field)
  line = @next_up(field) else return false

  // The prover is slow to find this for itself.
  prove @cards[event].is_due(line) and @is_present(event, line)

  trial = @plan_trial(field, line)
  attempt = @next_attempt(event, line, @now())
  if @sky.has_storm_during(@now(), trial.ends) { return false }
  if not @ground.begin(@closure_for(field, line, trial), trial.route) { return false }

  @drop_choice_in(event)
  if not @cards[event].record(line, attempt) { panic("whoever is next up is due") }
  @begin_recovery(@id_on(event, line), @now())
  @pitches[field] = :in_use(line, trial)
  true
}

fn Meet.send_measurer(edit self, field: Field) -> Bool {
  some(:unmeasured(line, trial)) = copy @pitches.get(field) else return false
  from = @ground.place_of(:official(field))
  sets_off =
    @send_when_safe(:official(field), tick => moves.measuring(field, from, trial.landing, tick).0)
  (_, done) = moves.measuring(field, from, trial.landing, sets_off)
  @pitches[field] = :measuring(line, trial, done)
  true
}

fn Meet.tend_pitch(edit self, field: Field) {
  match copy @pitches[field] {
    :in_use(line, trial) if @now() > trial.ends => {
      is_valid = @cards[:field(field)].entries[line].attempts.last()?.mark is not none
      if is_valid and field.is_measured {
        @pitches[field] = :unmeasured(line, trial)
      } else {
        @settle_attempt(field, line)
      }
    }
    :measuring(line, _, done) if @now() >= done => @settle_attempt(field, line)
    else => {}
  }
}

fn Meet.settle_attempt(edit self, field: Field, line: Int) {
  proved require if @pitches.get(field) is some(:in_use(_, trial)) { @ground.now > trial.ends }

  event = Event.field(field)
  @cards[event].make_official(line)
  @pitches[field] = :open
  @announce(:attempt(event, line, @cards[event].entries[line].attempts.size - 1))
  @announce_if_finished(event)
}
