// The marshal's choice of who goes next in a field event.
part of meet

// It's the turn of the athlete on this line, and they haven't gone to another event.
spec fn is_waiting_to_go(
  field: Field,
  line: Int,
  cards: Map<Event, Scorecard>,
  athletes: [Athlete],
) -> Bool {
  card = cards.get(:field(field)) else return false
  is_in_round(card, line)
    and not card.entries[line].has_withdrawn
    and athletes.get(card.entries[line].athlete)?.venue == :field(field)
}

// Whatever is going on at the pitch, the marshal can choose anyone at its bench whose turn it is.
spec fn may_choose(meet: Meet, field: Field, line: Int) -> Bool {
  is_waiting_to_go(field, line, meet.cards, meet.athletes)
    and meet.ground.routes.get(:athlete(meet.id_on(:field(field), line))) is some(route)
    and route.end_tick() <= meet.ground.now
}

// The athlete becomes that event's choice, or stops being it, and nothing else changes at all.
spec fn was_chosen(before: Meet, after: Meet, field: Field, line: Int) -> Bool {
  after.choices.get(field) == (if before.choices.get(field) == line { none } else { some(line) })
    and (every other: Field {
      other == field or after.choices.get(other) == before.choices.get(other)
    })
    and identical(after, Meet { ..before, choices: after.choices })
}

// No choice is made, and one ends only if its athlete has withdrawn from that event.
spec fn keeps_choices(before: Map<Field, Int>, after: Meet) -> Bool {
  (every field, line in after.choices { before.get(field) == line })
    and every field, line in before {
      after.choices.has(field) or has_withdrawn(after.cards, :field(field), line)
    }
}

// This event is left with no choice, and the others keep theirs.
spec fn ends_choice_in(before: Meet, after: Meet, field: Field) -> Bool {
  every it: Field {
    after.choices.get(it) == if it == field { none } else { before.choices.get(it) }
  }
}

// This athlete is no longer chosen anywhere, and everyone else who was still is.
spec fn ends_choice_of(before: Meet, after: Meet, id: AthleteId) -> Bool {
  every field: Field {
    is_theirs = before.choices.get(field) is some(line) and before.id_on(:field(field), line) == id
    after.choices.get(field) == if is_theirs { none } else { before.choices.get(field) }
  }
}

// The line of the athlete who's chosen. A race never has one.
pub fn Meet.choice_in(self, event: Event) -> Int? {
  :field(field) = event else return none
  @choices.get(field)
}

pub fn Meet.can_choose(self, field: Field, line: Int) -> Bool {
  claim result == may_choose(self, field, line)

  @cards[:field(field)].is_due(line) and @is_present(:field(field), line)
}

// Choosing the athlete who's already chosen drops the choice.
fn Meet.choose(edit self, field: Field, line: Int) -> Bool {
  claim result == may_choose(old self, field, line)
  claim if result { was_chosen(old self, self, field, line) } else { identical(self, old self) }

  if not @has_line(:field(field), line) or not @can_choose(field, line) { return false }
  if @choices.get(field) == line { _ = @choices.swap_remove(field) } else { @choices[field] = line }
  true
}

fn Meet.drop_choice_in(edit self, event: Event) {
  if event is :field(field) { _ = @choices.swap_remove(field) }
}
