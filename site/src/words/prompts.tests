import ../rules/assistant
import ../rules/fixtures { draw_3, half_mile, hammer, javelin, long_jump, quarter_mile, wait }
import ../rules/programme { Programme }
import ../rules/weather { Weather }

fn says(meet: Meet, event: Event) -> Text {
  "{prompt(meet, event).label} | {prompt(meet, event).note}"
}

test "a throw's prompts follow it from the warm-up to the measuring" {
  var meet = draw_3(:county)
  (thrower, rival) = (surname(meet, hammer, 0), surname(meet, javelin, 0))
  expect says(meet, hammer) == "Wave in {thrower} | Too soon: peaks in 3 s"
  wait(edit meet, 3 * second)
  expect prompt(meet, hammer).mood == :go and meet.give(:wave_in(:hammer))
  expect says(meet, hammer) == "{thrower} is throwing | The ground is closed"
  expect says(meet, javelin) == "{rival} is held | The hammer has the ground"
  wait(edit meet, 5 * second)
  expect says(meet, hammer) == "Send the measurer | {thrower}'s mark is waiting"
  expect meet.give(:measure(:hammer))
  expect says(meet, javelin) == "{rival} is held | The hammer measurer is due through"
  wait(edit meet, second)
  expect says(meet, javelin) == "{rival} is held | The hammer measurer is in the way"
}

test "a race counts down, and then asks for a runner who's missing" {
  var meet = draw_3(:county)
  expect says(meet, half_mile) == "Hold the 800 m | Gun in 30 s"
  wait(edit meet, 28 * second)
  expect says(meet, half_mile) == "Hold the 800 m | On their marks: gun in 2 s"
  wait(edit meet, 52 * second)
  runner = surname(meet, quarter_mile, 3)
  expect says(meet, quarter_mile) == "Fetch {runner} | Away at the long jump"
  expect meet.give(:fetch(quarter_mile, 3))
  expect says(meet, quarter_mile) == "Waiting for {runner} | On the way"
}

test "whatever order a prompt offers is accepted, and a held attempt is refused" {
  weather = each(Weather.fair, Weather.stormy)
  var meet = Meet(each(Programme.club_night, Programme.grand_final), each(0..2), weather: weather)
  while not meet.is_over() {
    for event in meet.events_in_view() {
      var trial = copy meet
      if prompt(meet, event).order is some(order) {
        expect trial.give(order)
      } else if event is :field(field) {
        expect not trial.give(:wave_in(field))
      }
    }

    assistant.play_tick(edit meet)
  }
}

test "in a gust the javelin and the long jump still wave, but aren't gold" {
  var meet = draw_3(:grand_final, weather: :windy, at: 320)
  expect says(meet, javelin) == "Wave in Tam | Gust has 1 s left. At a peak"
  expect prompt(meet, javelin).mood == :gusty and prompt(meet, javelin).order == :wave_in(:javelin)
  expect says(meet, long_jump) == "Wave in Diallo | Gust has 1 s left. At a peak"
  expect prompt(meet, hammer).mood == :go
  wait(edit meet, 9)
  expect says(meet, javelin) == "Wave in Tam | Gust has 1 s left. At a peak"
  wait(edit meet, 1)
  expect prompt(meet, javelin).mood == :go
}

test "a note about a gust also says how the athlete's warm-up stands" {
  (time, field, note) = each(
    (90, Field.long_jump, "Gust has 4 s left. Too soon"),
    (300, Field.javelin, "Gust has 3 s left. Cooling"),
    (500, Field.long_jump, "Gust has 3 s left. Stone cold"),
  )

  var meet = draw_3(:grand_final, weather: :windy, at: time)
  expect prompt(meet, :field(field)).note == note
}

test "the buttons name the lightning, for as long as it's what holds them" {
  var meet = draw_3(:club_night, weather: :stormy, at: 449)
  expect says(meet, quarter_mile) == "Hold the 400 m | Lightning: gun in 23 s"
  expect meet.give(:choose(:hammer, 2)) and prompt(meet, hammer).label == "Wave in Ortiz"
  wait(edit meet, 1)
  expect says(meet, hammer) == "Ortiz is held | Lightning: all clear in 19 s"
  wait(edit meet, 189)
  expect says(meet, hammer) == "Ortiz is held | Lightning: all clear in 1 s"
  wait(edit meet, 1)
  expect prompt(meet, hammer).label == "Wave in Ortiz"
  expect says(meet, quarter_mile) == "Hold the 400 m | On their marks: gun in 3 s"
}

test "a race names the lightning when it's held or short of a runner too" {
  var meet = draw_3(:grand_final, weather: :stormy, at: 290)
  expect says(meet, quarter_mile) == "Fetch Moreau | Away at the long jump"
  wait(edit meet, 110)
  expect says(meet, quarter_mile) == "Fetch Moreau | Lightning holds the race"
  expect meet.give(:hold_race)
  expect says(meet, quarter_mile) == "Release the 400 m | Held by you, and for lightning"
}

test "a measurer is said to wait for the lightning only if they were sent in the storm" {
  (sent, note) = each((489, "The tape is going out"), (490, "Lightning: all clear in 14 s"))
  var meet = draw_3(:club_night, weather: :stormy, at: 400)
  expect meet.give(:choose(:hammer, 2)) and meet.give(:wave_in(:hammer))
  wait(edit meet, sent - 400)
  expect meet.give(:measure(:hammer))
  wait(edit meet, 500 - sent)
  expect says(meet, hammer) == "Measuring… | {note}"
}

test "a win with a wind-aided jump is written as one" {
  var meet = draw_3(:grand_final, weather: :windy, at: 320)
  expect meet.give(:wave_in(:long_jump))
  while not meet.cards[long_jump].is_complete() {
    _ = meet.give(:measure(:long_jump))
    meet.tick()
  }

  expect says(meet, long_jump) == "Finished | Won by Diallo with 6.51w"
}
