// The marshal's choice of who goes next in a field event.
part of meet

// It's the turn of the athlete on this line, and they haven't gone to another event.
spec fn is_waiting_to_go(
  field: Field,
  line: Int,
  cards: Map<Event, Scorecard>,
  athletes: [Athlete],
) -> Bool {
  card = cards.get(:field(field)) else return false
  is_in_round(card, line)
    and not card.entries[line].has_withdrawn
    and athletes.get(card.entries[line].athlete)?.venue == :field(field)
}

// Whatever is going on at the pitch, the marshal can choose anyone at its bench whose turn it is.
spec fn may_choose(meet: Meet, field: Field, line: Int) -> Bool {
  is_waiting_to_go(field, line, meet.cards, meet.athletes)
    and meet.ground.routes.get(:athlete(meet.id_on(:field(field), line))) is some(route)
    and route.end_tick() <= meet.ground.now
}

// The athlete becomes that event's choice, or stops being it, and nothing else changes at all.
spec fn was_chosen(before: Meet, after: Meet, field: Field, line: Int) -> Bool {
  after.choices.get(field) == (if before.choices.get(field) == line { none } else { some(line) })
    and (every other: Field {
      other == field or after.choices.get(other) == before.choices.get(other)
    })
    and identical(after, Meet { ..before, choices: after.choices })
}

// No choice is made, and each lasts just until its athlete has an attempt, leaves or withdraws.
spec fn keeps_choices(before: Meet, after: Meet) -> Bool {
  every field: Field {
    after.choices.get(field)
      == if before.choices.get(field) is some(line) and has_stayed(before, after, field, line) {
        some(line)
      } else {
        none
      }
  }
}

spec fn has_stayed(before: Meet, after: Meet, field: Field, line: Int) -> Bool {
  event = Event.field(field)
  entry = after.cards.get(event)?.entries.get(line) else return false
  entry.attempts.size == attempts_on(before.cards, event, line)
    and after.athletes.get(entry.athlete)?.venue == event
    and not entry.has_withdrawn
}

// The line of the athlete who's chosen. A race never has one.
pub fn Meet.choice_in(self, event: Event) -> Int? {
  :field(field) = event else return none
  @choices.get(field)
}

pub fn Meet.can_choose(self, field: Field, line: Int) -> Bool {
  claim result == may_choose(self, field, line)

  @cards[:field(field)].is_due(line) and @is_present(:field(field), line)
}

// Choosing the athlete who's already chosen drops the choice.
fn Meet.choose(edit self, field: Field, line: Int) -> Bool {
  if not @has_line(:field(field), line) or not @can_choose(field, line) { return false }
  if @choices.get(field) == line { _ = @choices.swap_remove(field) } else { @choices[field] = line }
  true
}

// Drops an event's choice, if it's this athlete.
fn Meet.end_choice_of(edit self, id: AthleteId, event: Event) {
  :field(field) = event else return
  if @choices.get(field) is some(line) and @id_on(event, line) == id {
    _ = @choices.swap_remove(field)
  }
}
