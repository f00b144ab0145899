test "every event is full, and nobody is in it twice or shares a surname" (
  programme: Programme,
  seed: Int,
) {
  drawn = lineup(programme, seed)
  expect Set.of(drawn.athletes.map(athlete => athlete.surname)).size == drawn.athletes.size
  for card in drawn.cards {
    (entrants, attempts) = if card.event is :race(_) {
      (4, 1)
    } else {
      (programme.entrants, programme.attempts)
    }

    expect Set.of(card.entries.map(entry => entry.athlete)).size == entrants
    expect card.entries.size == entrants and card.allotted == attempts
    expect card.entries.all(entry => entry.efforts.size == attempts)
  }
}

test "the county meet has two athletes with two events each" (seed: Int) {
  drawn = lineup(:county, seed)
  var busy = List<List<Text>>()
  for id, athlete in drawn.athletes {
    events = drawn.cards.filter(card => card.line_of(id) is not none).map(card => card.event)
    expect events.has(athlete.venue)
    if events.size > 1 { busy.push(events.map(event => event.title())) }
  }

  expect busy == [["Javelin", "High jump"], ["Long jump", "400 m"]]
}

test "a personal best comes of the best effort at a peak, and of nothing else" (seed: Int) {
  for card in lineup(:grand_final, seed).cards {
    for entry in card.entries {
      for round, effort in entry.efforts {
        expect effort.warmth_needed <= 100
        for warmth in [0, 60, 99, 100] {
          is_record = effort.mark(card.event, warmth) is some(mark)
            and card.event.merit(mark) > card.event.merit(entry.personal_best)
          expect is_record == (round == entry.best_round and warmth == 100)
        }
      }
    }
  }
}
