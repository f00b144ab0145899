import ./programme { Programme }

test "every timetable can be kept, with nobody lost and most best efforts made" {
  programme = each(Programme.club_night, Programme.county, Programme.grand_final)
  var meet = Meet(programme, each(0..20))
  while not meet.is_over() and meet.now() < programme.closes { play_tick(edit meet) }
  expect meet.is_over()

  entries = meet.cards.values().flat_map(card => card.entries)
  expect entries.all(entry => entry.attempts.size == entry.efforts.size)
  made = entries.count(entry => entry.attempts[entry.best_round].timing == :peak)
  expect made * 5 >= entries.size * 4
}

test "a slow marshal doesn't hold a race for ever, waiting for all its runners to peak" {
  var meet = Meet(:club_night, 0)
  while not meet.is_over() and meet.now() < 2000 { play_tick(edit meet, ticks_between_orders: 22) }
  expect meet.is_over()
}
