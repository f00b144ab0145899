// Throws and jumps: waving an athlete in, and measuring what they did.
part of meet

// What's going on at a field event. The Int is the athlete's line on the card.
pub type Pitch =
  | open
  | in_use(Int, Trial)
  | unmeasured(Int, Trial)
  | measuring(Int, Trial, done: Tick)

// Who goes next: of those who are due and here, the one whose peak ends first if anyone is at their
// peak, and otherwise the one who was or will be ready first.
pub fn Meet.next_up(self, field: Field) -> Int? {
  event = Event.field(field)
  here = @cards[event].due_lines().filter(line => @is_present(event, line))
  here.min_by(line => {
    warm_up = @athlete_on(event, line).warm_up
    if warm_up.timing(@now()) == :peak { (0, warm_up.peak_until) } else { (1, warm_up.peak_from) }
  })
}

// Why the athlete on this line can't be waved in, if the ground isn't clear.
pub fn Meet.hold_for(self, field: Field, line: Int) -> Hold? {
  trial = @plan_trial(field, line)
  @ground.hold_for(@closure_for(field, line, trial), trial.route)
}

fn Meet.plan_trial(self, field: Field, line: Int) -> Trial {
  event = Event.field(field)
  mark = @next_attempt(event, line, @now()).mark

  // The direction of a throw is only for show, so any scatter will do.
  drift = F64((line * 3 + @cards[event].round() * 4) % 7 - 3) / 3.0
  moves.trial(field, stadium.seat(event, line), @now(), mark, drift)
}

fn Meet.closure_for(self, field: Field, line: Int, trial: Trial) -> Closure {
  Closure { field, athlete: :athlete(@id_on(:field(field), line)), until: trial.ends }
}

fn Meet.wave_in(edit self, field: Field) -> Bool {
  // No attempt is made, or written down, unless its area has been closed for it.
  claim if result {
    @ground.closures.size == (old @ground.closures.size) + 1
      and @ground.closures.last()?.field == field
  } else {
    identical(self, old self)
  }

  if @pitches.get(field) is not some(:open) { return false }
  event = Event.field(field)
  line = @next_up(field) else return false
  trial = @plan_trial(field, line)
  attempt = @next_attempt(event, line, @now())
  if not @ground.begin(@closure_for(field, line, trial), trial.route) { return false }

  if not @cards[event].record(line, attempt) { panic("whoever is next up is due") }
  @begin_recovery(@id_on(event, line), @now())
  @pitches[field] = :in_use(line, trial)
  true
}

fn Meet.send_measurer(edit self, field: Field) -> Bool {
  some(:unmeasured(line, trial)) = copy @pitches.get(field) else return false
  from = @ground.place_of(:official(field))
  sets_off =
    @send_when_safe(:official(field), tick => moves.measuring(field, from, trial.landing, tick).0)
  (_, done) = moves.measuring(field, from, trial.landing, sets_off)
  @pitches[field] = :measuring(line, trial, done)
  true
}

fn Meet.tend_pitch(edit self, field: Field) {
  match copy @pitches[field] {
    :in_use(line, trial) if @now() > trial.ends => {
      is_valid = @cards[:field(field)].entries[line].attempts.last()?.mark is not none
      if is_valid and field.is_measured {
        @pitches[field] = :unmeasured(line, trial)
      } else {
        @settle_attempt(field, line)
      }
    }
    :measuring(line, _, done) if @now() >= done => @settle_attempt(field, line)
    else => {}
  }
}

fn Meet.settle_attempt(edit self, field: Field, line: Int) {
  event = Event.field(field)
  @cards[event].make_official(line)
  @pitches[field] = :open
  @announce(:attempt(event, line, @cards[event].entries[line].attempts.size - 1))
  @announce_if_finished(event)
}
