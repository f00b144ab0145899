import ../rules/assistant
import ../rules/programme { Programme }

const hammer = Event.field(:hammer)
const javelin = Event.field(:javelin)

fn wait(edit meet: Meet, ticks: Tick) {
  for _ in 0..ticks { meet.tick() }
}

fn says(meet: Meet, event: Event) -> Text {
  "{prompt(meet, event).label} | {prompt(meet, event).note}"
}

test "a throw's prompts follow it from the warm-up to the measuring" {
  var meet = Meet(:county, 3)
  (thrower, rival) = (surname(meet, hammer, 0), surname(meet, javelin, 0))
  expect says(meet, hammer) == "Wave in {thrower} | Too soon: peaks in 3 s"
  wait(edit meet, 3 * second)
  expect prompt(meet, hammer).mood == :go and meet.give(:wave_in(:hammer))
  expect says(meet, hammer) == "{thrower} is throwing | The ground is closed"
  expect says(meet, javelin) == "{rival} is held | The hammer has the ground"
  wait(edit meet, 5 * second)
  expect says(meet, hammer) == "Send the measurer | {thrower}'s mark is waiting"
  expect meet.give(:measure(:hammer))
  expect says(meet, javelin) == "{rival} is held | The hammer measurer is due through"
  wait(edit meet, second)
  expect says(meet, javelin) == "{rival} is held | The hammer measurer is in the way"
}

test "a race counts down, and then asks for a runner who's missing" {
  var meet = Meet(:county, 3)
  expect says(meet, :race(:two_laps)) == "Hold the 800 m | Gun in 30 s"
  wait(edit meet, 28 * second)
  expect says(meet, :race(:two_laps)) == "Hold the 800 m | On their marks: gun in 2 s"
  wait(edit meet, 52 * second)
  runner = surname(meet, :race(:one_lap), 3)
  expect says(meet, :race(:one_lap)) == "Fetch {runner} | Away at the long jump"
  expect meet.give(:fetch(:race(:one_lap), 3))
  expect says(meet, :race(:one_lap)) == "Waiting for {runner} | On the way"
}

test "whatever order a prompt offers is accepted, and a held attempt is refused" {
  var meet = Meet(each(Programme.club_night, Programme.grand_final), each(0..2))
  while not meet.is_over() {
    for event in meet.events_in_view() {
      var trial = copy meet
      if prompt(meet, event).order is some(order) {
        expect trial.give(order)
      } else if event is :field(field) {
        expect not trial.give(:wave_in(field))
      }
    }

    assistant.play_tick(edit meet)
  }
}
