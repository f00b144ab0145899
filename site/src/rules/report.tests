import ./assistant
import ./programme { Programme }

const hammer = Event.field(:hammer)

// Draw 3 of Club Night, in which the first throw is rushed and the assistant does the rest. That
// throw is Moreau's best effort, of 65.28 m.
fn rushed_opening() -> Meet {
  var meet = Meet(:club_night, 3)
  expect meet.give(:wave_in(:hammer))
  while not meet.is_over() { assistant.play_tick(edit meet) }
  meet
}

test "a mistimed best effort loses its place, and the report says whose it was" {
  meet = rushed_opening()
  expect standings(meet, hammer).map(row => (row.place, row.name, row.fate))
    == [(1, "Nia Holm", :made), (2, "Luz Ortiz", :made), (3, "Vera Moreau", :mistimed(:early))]
  expect standings(meet, hammer)[2].best_effort == 6528
  expect denied_winners(meet, hammer) == ["Vera Moreau"]
  expect denied_winners(meet, :field(:javelin)) == []
  expect review(meet).best_efforts == 12
    and review(meet).entries == 13
    and review(meet).stars() == 3
}

test "a meet that's left alone earns no stars, though its race goes well" {
  var meet = Meet(:club_night, 3)
  while not meet.is_over() { meet.tick() }
  expect standings(meet, hammer).all(row => row.place is none and row.fate == :never_taken)
  expect review(meet).withdrawals == 9 and review(meet).best_efforts == 3
  expect review(meet).minutes_late < 0 and review(meet).stars() == 0
}

test "the goals are met right up to their limits" {
  just = Review { entries: 13, best_efforts: 10, withdrawals: 0, minutes_late: 0 }
  expect just.stars() == 3
  expect not Review { ..just, best_efforts: 9 }.meets(:best_efforts)
  expect not Review { ..just, minutes_late: 1 }.meets(:on_schedule)
  expect Review { ..just, withdrawals: 1 }.stars() == 1
}

// A row's valid marks, from the best down, in a form that `>` compares as the rules do.
fn series_of(row: Result, event: Event) -> List<Int> {
  marks = row.attempts.filter_map(attempt => attempt.mark).sorted()
  if event is :race(_) { marks.map(time => -time) } else { marks.reversed() }
}

test "the sheet has each entrant once, in the place that their own marks earn" {
  programme = each(Programme.club_night, Programme.county, Programme.grand_final)
  seed = each(0..6)

  // The slower assistants let athletes foul and withdraw.
  var meet = Meet(programme, seed)
  while not meet.is_over() {
    assistant.play_tick(edit meet, ticks_between_orders: 7 + seed * 20)
  }

  for event, card in meet.cards {
    rows = standings(meet, event)
    expect rows.size == card.entries.size
    for line, entry in card.entries {
      [row] = rows.filter(it => it.name == meet.athlete_on(event, line).name()) else panic("no row")
      expect row.attempts == entry.attempts and row.has_withdrawn == entry.has_withdrawn
      own = series_of(row, event)
      ahead = rows.count(rival => series_of(rival, event) > own)
      expect row.place == if own.is_empty() { none } else { some(ahead + 1) }
      expect row.best == own.first().map(best => best.abs())
    }

    expect rows.is_sorted_by(row => row.place else 99)
  }
}
