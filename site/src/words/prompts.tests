import ../rules/assistant
import ../rules/programme { Programme }
import ../rules/weather { Weather }

const hammer = Event.field(:hammer)
const javelin = Event.field(:javelin)

fn wait(edit meet: Meet, ticks: Tick) {
  for _ in 0..ticks { meet.tick() }
}

fn says(meet: Meet, event: Event) -> Text {
  "{prompt(meet, event).label} | {prompt(meet, event).note}"
}

test "a throw's prompts follow it from the warm-up to the measuring" {
  var meet = Meet(:county, 3)
  (thrower, rival) = (surname(meet, hammer, 0), surname(meet, javelin, 0))
  expect says(meet, hammer) == "Wave in {thrower} | Too soon: peaks in 3 s"
  wait(edit meet, 3 * second)
  expect prompt(meet, hammer).mood == :go and meet.give(:wave_in(:hammer))
  expect says(meet, hammer) == "{thrower} is throwing | The ground is closed"
  expect says(meet, javelin) == "{rival} is held | The hammer has the ground"
  wait(edit meet, 5 * second)
  expect says(meet, hammer) == "Send the measurer | {thrower}'s mark is waiting"
  expect meet.give(:measure(:hammer))
  expect says(meet, javelin) == "{rival} is held | The hammer measurer is due through"
  wait(edit meet, second)
  expect says(meet, javelin) == "{rival} is held | The hammer measurer is in the way"
}

test "a race counts down, and then asks for a runner who's missing" {
  var meet = Meet(:county, 3)
  expect says(meet, :race(:two_laps)) == "Hold the 800 m | Gun in 30 s"
  wait(edit meet, 28 * second)
  expect says(meet, :race(:two_laps)) == "Hold the 800 m | On their marks: gun in 2 s"
  wait(edit meet, 52 * second)
  runner = surname(meet, :race(:one_lap), 3)
  expect says(meet, :race(:one_lap)) == "Fetch {runner} | Away at the long jump"
  expect meet.give(:fetch(:race(:one_lap), 3))
  expect says(meet, :race(:one_lap)) == "Waiting for {runner} | On the way"
}

test "whatever order a prompt offers is accepted, and a held attempt is refused" {
  weather = each(Weather.fair, Weather.stormy)
  var meet = Meet(each(Programme.club_night, Programme.grand_final), each(0..2), weather: weather)
  while not meet.is_over() {
    for event in meet.events_in_view() {
      var trial = copy meet
      if prompt(meet, event).order is some(order) {
        expect trial.give(order)
      } else if event is :field(field) {
        expect not trial.give(:wave_in(field))
      }
    }

    assistant.play_tick(edit meet)
  }
}

test "in a gust the javelin and the long jump still wave, but aren't gold" {
  var meet = Meet(:grand_final, 3, weather: :windy)
  wait(edit meet, 320)
  expect says(meet, javelin) == "Wave in Tam | Gust has 1 s left. At a peak"
  expect prompt(meet, javelin).mood == :gusty and prompt(meet, javelin).order == :wave_in(:javelin)
  expect says(meet, :field(:long_jump)) == "Wave in Diallo | Gust has 1 s left. At a peak"
  expect prompt(meet, hammer).mood == :go
  wait(edit meet, 9)
  expect says(meet, javelin) == "Wave in Tam | Gust has 1 s left. At a peak"
  wait(edit meet, 1)
  expect prompt(meet, javelin).mood == :go
}

test "a note about a gust also says how the athlete's warm-up stands" {
  (time, field, note) = each(
    (90, Field.long_jump, "Gust has 4 s left. Too soon"),
    (300, Field.javelin, "Gust has 3 s left. Cooling"),
    (500, Field.long_jump, "Gust has 3 s left. Stone cold"),
  )

  var meet = Meet(:grand_final, 3, weather: :windy)
  wait(edit meet, time)
  expect prompt(meet, :field(field)).note == note
}

test "the buttons name the lightning, for as long as it's what holds them" {
  race = Event.race(:one_lap)
  var meet = Meet(:club_night, 3, weather: :stormy)
  wait(edit meet, 449)
  expect says(meet, race) == "Hold the 400 m | Lightning: gun in 23 s"
  expect meet.give(:choose(:hammer, 2)) and prompt(meet, hammer).label == "Wave in Ortiz"
  wait(edit meet, 1)
  expect says(meet, hammer) == "Ortiz is held | Lightning: all clear in 19 s"
  wait(edit meet, 189)
  expect says(meet, hammer) == "Ortiz is held | Lightning: all clear in 1 s"
  wait(edit meet, 1)
  expect prompt(meet, hammer).label == "Wave in Ortiz"
  expect says(meet, race) == "Hold the 400 m | On their marks: gun in 3 s"
}

test "a race names the lightning when it's held or short of a runner too" {
  race = Event.race(:one_lap)
  var meet = Meet(:grand_final, 3, weather: :stormy)
  wait(edit meet, 290)
  expect says(meet, race) == "Fetch Moreau | Away at the long jump"
  wait(edit meet, 110)
  expect says(meet, race) == "Fetch Moreau | Lightning holds the race"
  expect meet.give(:hold_race)
  expect says(meet, race) == "Release the 400 m | Held by you, and for lightning"
}

test "a measurer is said to wait for the lightning only if they were sent in the storm" {
  (sent, note) = each((489, "The tape is going out"), (490, "Lightning: all clear in 14 s"))
  var meet = Meet(:club_night, 3, weather: :stormy)
  wait(edit meet, 400)
  expect meet.give(:choose(:hammer, 2)) and meet.give(:wave_in(:hammer))
  wait(edit meet, sent - 400)
  expect meet.give(:measure(:hammer))
  wait(edit meet, 500 - sent)
  expect says(meet, hammer) == "Measuring… | {note}"
}

test "a win with a wind-aided jump is written as one" {
  long_jump = Event.field(:long_jump)
  var meet = Meet(:grand_final, 3, weather: :windy)
  wait(edit meet, 320)
  expect meet.give(:wave_in(:long_jump))
  while not meet.cards[long_jump].is_complete() {
    _ = meet.give(:measure(:long_jump))
    meet.tick()
  }

  expect says(meet, long_jump) == "Finished | Won by Diallo with 6.51w"
}
