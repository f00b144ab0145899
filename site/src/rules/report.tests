import ./assistant
import ./events { Field }
import ./fixtures { draw_3, hammer, javelin }
import ./programme { Programme, fields }
import ./weather { Weather }

// Draw 3 of Club Night, in which the first throw is rushed and the assistant does the rest. That
// throw is Moreau's best effort, of 65.28 m.
fn rushed_opening() -> Meet {
  var meet = draw_3(:club_night)
  expect meet.give(:wave_in(:hammer))
  while not meet.is_over() { assistant.play_tick(edit meet) }
  meet
}

test "a mistimed best effort loses its place, and the report says whose it was" {
  meet = rushed_opening()
  expect standings(meet, hammer).map(row => (row.place, row.name, row.fate))
    == [(1, "Nia Holm", :made), (2, "Luz Ortiz", :made), (3, "Vera Moreau", :mistimed(:early))]
  expect standings(meet, hammer)[2].best_effort == unaided(6528)
  expect denied_winners(meet, hammer) == ["Vera Moreau"]
  expect denied_winners(meet, javelin) == []
  expect review(meet).best_efforts == 12
    and review(meet).entries == 13
    and review(meet).stars() == 3
}

test "a meet that's left alone earns no stars, though its race goes well" {
  var meet = draw_3(:club_night)
  while not meet.is_over() { meet.tick() }
  expect standings(meet, hammer).all(row => row.place is none and row.fate == :never_taken)
  expect review(meet).withdrawals == 9 and review(meet).best_efforts == 3
  expect review(meet).minutes_late < 0 and review(meet).stars() == 0
}

test "the goals are met right up to their limits" {
  just = Review { entries: 13, best_efforts: 10, withdrawals: 0, minutes_late: 0 }
  expect just.stars() == 3
  expect not Review { ..just, best_efforts: 9 }.meets(:best_efforts)
  expect not Review { ..just, minutes_late: 1 }.meets(:on_schedule)
  expect Review { ..just, withdrawals: 1 }.stars() == 1
}

// A row's valid marks, from the best down, in a form that `>` compares as the rules do.
fn series_of(row: Result, event: Event) -> List<Int> {
  marks = row.attempts.filter_map(attempt => attempt.mark).sorted()
  if event is :race(_) { marks.map(time => -time) } else { marks.reversed() }
}

test "the sheet has each entrant once, in the place that their own marks earn" {
  programme = each(Programme.club_night, Programme.county, Programme.grand_final)
  seed = each(0..6)

  // The slower assistants let athletes foul and withdraw.
  var meet = Meet(programme, seed, weather: each(Weather.fair, Weather.stormy))
  while not meet.is_over() {
    assistant.play_tick(edit meet, ticks_between_orders: 7 + seed * 20)
  }

  for event, card in meet.cards {
    rows = standings(meet, event)
    expect rows.size == card.entries.size
    for line, entry in card.entries {
      [row] = rows.filter(it => it.name == meet.athlete_on(event, line).name()) else panic("no row")
      expect row.attempts == entry.attempts and row.has_withdrawn == entry.has_withdrawn
      own = series_of(row, event)
      ahead = rows.count(rival => series_of(rival, event) > own)
      expect row.place == if own.is_empty() { none } else { some(ahead + 1) }
      expect row.best?.mark == own.first().map(best => best.abs())
    }

    expect rows.is_sorted_by(row => row.place else 99)

    // A row is in a tie that was settled just when another has the same best and other marks.
    expect settled_ties(rows).flat_map(tied => tied) == rows.filter(row => {
      rows.any(
        rival => rival.best?.mark == row.best?.mark
          and series_of(rival, event) != series_of(row, event)
      )
    })
  }
}

// The series that an entrant would have had with every attempt at a peak, in the same form.
fn perfect_series(entry: Entry, event: Event) -> List<Int> {
  marks = entry.efforts.filter_map(effort => effort.potential).sorted()
  if event is :race(_) { marks.map(time => -time) } else { marks.reversed() }
}

test "the sheet credits just the best efforts that came at a peak in calm, and names who lost a win" {
  programme = each(Programme.club_night, Programme.county, Programme.grand_final)
  seed = each(0..8)

  // Partway through, the assistant gives up everything but measuring, which the meet would wait
  // for. So some withdraw with their best effort made.
  var meet = Meet(programme, seed, weather: each(Weather.fair, Weather.windy))
  var credited = Set<(Event, Text)>()
  while not meet.is_over() {
    expect meet.now() < 6000
    if meet.now() < 300 + seed * 200 {
      // Now and then, someone is waved in whether they're ready or not.
      if meet.now() % 50 == 0 { _ = meet.give(:wave_in(Field.all[meet.now() / 50 % 4])) }
      assistant.play_tick(edit meet, ticks_between_orders: 7 + seed % 3 * 20)
    } else {
      for field in fields(programme) { _ = meet.give(:measure(field)) }
      meet.tick()
    }
  }

  for event, card in meet.cards {
    rows = standings(meet, event)
    var denied = List<Text>()
    for line, entry in card.entries {
      name = meet.athlete_on(event, line).name()
      row = rows.first_where(it => it.name == name) else panic("no row")
      perfect = perfect_series(entry, event)
      expect row.best_effort == unaided(perfect[0].abs())
      expect entry.efforts[row.best_round].potential == row.best_effort.mark

      fate: Fate = match entry.attempts.get(row.best_round)?.timing {
        none => :never_taken
        some(:peak) => match entry.attempts[row.best_round].wind {
          :calm => :made
          wind => :gusted(wind)
        }
        some(timing) => :mistimed(timing)
      }

      expect row.fate == fate
      if fate == :made { credited.add((event, name)) }
      is_favorite = card.entries.all(rival => perfect_series(rival, event) <= perfect)
      if is_favorite and row.place != 1 { denied.push(name) }
    }

    expect denied_winners(meet, event) == denied
  }

  thanked = best_efforts_made(meet).map(((event, row)) => (event, row.name))
  expect Set.of(thanked) == credited and thanked.size == credited.size
  expect review(meet).best_efforts == credited.size
}

fn stars_earned(take meet: Meet, ticks_between_orders: Int) -> Int {
  while not meet.is_over() {
    expect meet.now() < 6000
    assistant.play_tick(edit meet, ticks_between_orders: ticks_between_orders)
  }

  review(meet).stars()
}

// The assistant doesn't plan ahead, so in some draws it's only on time at a quicker pace.
test "three stars can be earned in each meet in each weather, whatever the draw's last digit" {
  set_time_limit(120s)
  programme = each(Programme.club_night, Programme.county, Programme.grand_final)
  weather = each(Weather.fair, Weather.windy, Weather.stormy)
  meet = Meet(programme, each(0..20), weather: weather)
  expect [7, 6, 5, 4, 3].any(pace => stars_earned(meet, pace) == 3)
}
