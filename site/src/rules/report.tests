import ./assistant

const hammer = Event.field(:hammer)

// Draw 3 of Club Night, in which the first throw is rushed and the assistant does the rest. That
// throw is Moreau's best effort, of 65.28 m.
fn rushed_opening() -> Meet {
  var meet = Meet(:club_night, 3)
  expect meet.give(:wave_in(:hammer))
  while not meet.is_over() { assistant.play_tick(edit meet) }
  meet
}

test "a mistimed best effort loses its place, and the report says whose it was" {
  meet = rushed_opening()
  expect standings(meet, hammer).map(row => (row.place, row.name, row.fate))
    == [(1, "Nia Holm", :made), (2, "Luz Ortiz", :made), (3, "Vera Moreau", :mistimed(:early))]
  expect standings(meet, hammer)[2].best_effort == 6528
  expect denied_winners(meet, hammer) == ["Vera Moreau"]
  expect denied_winners(meet, :field(:javelin)) == []
  expect review(meet).best_efforts == 12
    and review(meet).entries == 13
    and review(meet).stars() == 3
}

test "a meet that's left alone earns no stars, though its race goes well" {
  var meet = Meet(:club_night, 3)
  while not meet.is_over() { meet.tick() }
  expect standings(meet, hammer).all(row => row.place is none and row.fate == :never_taken)
  expect review(meet).withdrawals == 9 and review(meet).best_efforts == 3
  expect review(meet).minutes_late < 0 and review(meet).stars() == 0
}

test "the goals are met right up to their limits" {
  just = Review { entries: 13, best_efforts: 10, withdrawals: 0, minutes_late: 0 }
  expect just.stars() == 3
  expect not Review { ..just, best_efforts: 9 }.meets(:best_efforts)
  expect not Review { ..just, minutes_late: 1 }.meets(:on_schedule)
  expect Review { ..just, withdrawals: 1 }.stars() == 1
}
