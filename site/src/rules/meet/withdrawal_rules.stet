// When an athlete may withdraw, as the meet's claims put it. None of this runs.
part of meet

// It's an athlete's turn when the round has come to them, and in a race when the gun is due too.
spec fn is_turn(meet: Meet, id: AthleteId, event: Event, line: Int) -> Bool {
  card = meet.cards.get(event) else return false
  is_in_round(card, line)
    and card.entries[line].athlete == id
    and if event is :race(race) { is_gun_due(meet.programme, race, meet.ground.now) }
}

spec fn is_gun_due(programme: Programme, race: Race, now: Tick) -> Bool {
  any start in starts(programme) { start.race == race and now >= start.time }
}

// The athlete is stone cold and standing still, and it's their turn in this event.
spec fn is_left_cold(meet: Meet, id: AthleteId, event: Event) -> Bool {
  athlete = meet.athletes.get(id) else return false
  route = meet.ground.routes.get(:athlete(id)) else return false
  meet.ground.now >= athlete.warm_up.peak_until + cooling_time
    and route.end_tick() <= meet.ground.now
    and any line: Int { is_turn(meet, id, event, line) }
}

// The marshal can save anyone who has an attempt to come and is past their peak, by warming them
// up, unless they're about to run.
spec fn may_warm_up(meet: Meet, event: Event, line: Int) -> Bool {
  card = meet.cards.get(event) else return false
  entry = card.entries.get(line) else return false
  athlete = meet.athletes.get(entry.athlete) else return false
  not entry.has_withdrawn
    and entry.attempts.size < card.allotted
    and meet.ground.now >= max(athlete.warm_up.peak_from, athlete.warm_up.peak_until)
    and not is_called_runner(meet, entry.athlete)
}

spec fn tick_owed(meet: Meet, id: AthleteId, event: Event) -> Int {
  if is_left_cold(meet, id, event) { 1 } else { 0 }
}

// What's left of an athlete's wait, which is nothing once they have a new warm-up.
spec fn wait_carried(before: Athlete, after: Athlete, event: Event) -> Int {
  if after.warm_up == before.warm_up { before.waited_for(event) } else { 0 }
}

spec fn adds_no_wait(before: [Athlete], after: [Athlete]) -> Bool {
  after.size == before.size and every id, athlete in after {
    every event: Event {
      athlete.waited_for(event) <= wait_carried(before[id], athlete, event)
    }
  }
}

// A wait grows by one tick at most, and only for one of the first `tended` athletes who's left
// cold.
spec fn counts_fairly(before: [Athlete], after: Meet, tended: Int) -> Bool {
  after.athletes.size == before.size and every id, athlete in after.athletes {
    every event: Event {
      athlete.waited_for(event)
        <= wait_carried(before[id], athlete, event)
          + if id < tended { tick_owed(after, id, event) } else { 0 }
    }
  }
}

spec fn has_withdrawn(cards: Map<Event, Scorecard>, event: Event, line: Int) -> Bool {
  cards.get(event)?.entries.get(line)?.has_withdrawn else false
}

spec fn withdraws_nobody(before: Map<Event, Scorecard>, after: Map<Event, Scorecard>) -> Bool {
  every event, card in after {
    every line, entry in card.entries {
      if entry.has_withdrawn { has_withdrawn(before, event, line) }
    }
  }
}

// Whoever has just withdrawn from an event has waited the whole fifteen seconds for that one.
spec fn withdraws_fairly(before: Map<Event, Scorecard>, after: Meet) -> Bool {
  every event, card in after.cards {
    every line, entry in card.entries {
      if entry.has_withdrawn and not has_withdrawn(before, event, line) {
        after.athletes.get(entry.athlete) is some(athlete)
          and athlete.waited_for(event) >= 15 * second
      }
    }
  }
}

// Nothing happens but that one athlete's waits grow, and so nobody's turn ends.
spec fn only_waits(before: Meet, after: Meet, id: AthleteId) -> Bool {
  identical(after.ground, before.ground)
    and after.programme == before.programme
    and after.athletes.size == before.athletes.size
    and (every other, athlete in before.athletes {
      after.athletes[other].warm_up == athlete.warm_up and every event: Event {
        waited = after.athletes[other].waited_for(event)
        if other == id {
          waited >= athlete.waited_for(event)
        } else {
          waited == athlete.waited_for(event)
        }
      }
    })
    and every event, card in before.cards {
      every line in 0..card.entries.size {
        if is_in_round(card, line) {
          after.cards.get(event) is some(later) and is_in_round(later, line)
        }
      }
    }
}
