// What a gust does to a mark. When the gusts come is tested in ../weather.tests.
import ../events { Field, unaided }
import ../fixtures { draw_3, javelin, long_jump, see_measured, wait_until }
import ../meet { Meet }

test "a javelin that's waved in on a gust's last tick loses 2%, and on the next it doesn't" {
  (time, mark, is_record) = each((329, 5670, false), (330, 5785, true))
  var meet = draw_3(:grand_final, weather: :windy, at: time)
  expect meet.give(:wave_in(:javelin))
  see_measured(edit meet, :javelin)
  expect meet.athlete_on(javelin, 2).surname == "Tam" and meet.cards[javelin].best(2)?.mark == mark
  expect meet.cards[javelin].has_personal_best(2) == is_record
}

test "a gust gives a long jumper the lead, and costs her a personal best" {
  (time, mark, place, is_aided) = each((320, 647, 1, true), (330, 635, 2, false))
  var meet = draw_3(:grand_final, weather: :windy, at: 230)
  expect meet.give(:rewarm(long_jump, 0))
  wait_until(edit meet, 250)
  expect meet.give(:wave_in(:long_jump))
  wait_until(edit meet, 280)
  expect meet.give(:measure(:long_jump))
  wait_until(edit meet, time)
  expect meet.give(:wave_in(:long_jump))
  see_measured(edit meet, :long_jump)

  // Diallo was waved in before the gust, and it makes no difference that she was measured in it.
  card = meet.cards[long_jump]
  expect card.best(1) == unaided(639)
  expect card.entries[0].personal_best == 629 and card.best(0)?.mark == mark
  expect card.places()[0] == place and card.best(0)?.is_wind_aided == is_aided
  expect card.has_personal_best(0) == not is_aided
}

test "the same orders in Windy differ from Fair by a gust's 2%, and by nothing else" {
  seed = each(0..10)
  var fair = Meet(:grand_final, seed), windy = Meet(:grand_final, seed, weather: :windy)
  var gusted = 0
  while not fair.is_over() and fair.now() < 900 {
    is_gusting = (fair.now() + 120) % (170 + 10 * seed) < 50 and fair.now() >= 50 + 10 * seed
    field = Field.all[fair.now() / 7 % 4]

    // Each wave is tried on copies, since another landing would give the measurer another walk.
    var (calm, blown) = (copy fair, copy windy)
    if calm.give(:wave_in(field)) and blown.give(:wave_in(field)) {
      :in_use(line, _) = calm.pitches[field] else panic("nobody was waved in")
      expected = calm.cards[:field(field)].entries[line].attempts[0].mark.map(mark => match field {
        :javelin if is_gusting => mark - mark * 2 / 100
        :long_jump if is_gusting => mark + mark * 2 / 100
        else => mark
      })

      expect blown.cards[:field(field)].entries[line].attempts[0].mark == expected
      if is_gusting { gusted += 1 }
    }

    fair.tick()
    windy.tick()
    expect windy.cards == fair.cards and windy.news == fair.news
  }

  expect gusted > 0
}
