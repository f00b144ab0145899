import random
import ./fixtures { draw_3, hammer, wait_until }
import ./programme { Programme }

test "each station has the letters that are under its number on the keyboard" {
  columns = [1, 2, 3, 4, 5].map(number => Letter.all.map(letter => letter.key(number)).join(""))
  expect columns == ["qaz", "wsx", "edc", "rfv", "tgb"]
}

// Reads down the card, and passes over an athlete only for one who plainly comes first.
fn warm_up_by_eye(meet: Meet, event: Event) -> Order? {
  card = meet.cards[event]
  for wants_turn in [true, false] {
    var found: Int? = none, earliest = meet.now() + 1
    for line in 0..card.entries.size {
      ended = meet.athlete_on(event, line).warm_up.peak_until
      if meet.can_rewarm(event, line) and card.is_due(line) == wants_turn and ended < earliest {
        found = line
        earliest = ended
      }
    }

    if found is some(line) { return :rewarm(event, line) }
  }

  none
}

fn fetch_by_eye(meet: Meet, event: Event) -> Order? {
  for line in 0..meet.cards[event].entries.size {
    if meet.can_fetch(event, line) { return :fetch(event, line) }
  }

  none
}

// From wherever the choice is, presses go through all who are lower, and then drop it.
fn expect_steps_down_the_card(meet: Meet, event: Event) {
  var later = copy meet
  first = meet.choice_in(event).map(line => line + 1) else 0
  for line in first..meet.cards[event].entries.size {
    if event is :race(_) or not meet.cards[event].is_due(line) { continue }
    if not meet.is_present(event, line) { continue }
    expect Letter.middle.order(later, event) is some(order) and later.give(order)
    expect later.choice_in(event) == line
  }

  last = Letter.middle.order(later, event)
  expect (last is none) == (later.choice_in(event) is none)
  if last is some(order) { expect later.give(order) and later.choice_in(event) is none }
}

test "in a meet that's played by keys at random, each letter is for the right athlete" {
  set_time_limit(120s)
  seed = each(0..4)
  var meet = Meet(each(Programme.club_night, Programme.grand_final), seed), rng = random.new(seed)
  while not meet.is_over() and meet.now() < 2000 {
    events = meet.events_in_view()
    event = events[rng.below(events.size)]
    expect Letter.top.order(meet, event) == warm_up_by_eye(meet, event)
    expect Letter.bottom.order(meet, event) == fetch_by_eye(meet, event)
    expect_steps_down_the_card(meet, event)

    if rng.chance(0.08) and Letter.all[rng.below(3)].order(meet, event) is some(order) {
      expect meet.give(order)
    }

    if event is :field(field) and rng.chance(0.05) {
      _ = meet.give(:measure(field)) or meet.give(:wave_in(field))
    }

    meet.tick()
  }
}

test "of two whose peaks ended together, the higher on the card is warmed up first" {
  var meet = draw_3(:club_night, at: 250)

  // Holm's peaks are 14 ticks shorter than Moreau's.
  expect meet.give(:rewarm(hammer, 0))
  wait_until(edit meet, 264)
  expect meet.give(:rewarm(hammer, 1))
  wait_until(edit meet, 410)
  expect meet.give(:rewarm(hammer, 2))
  expect meet.athlete_on(hammer, 0).warm_up.peak_until
    == meet.athlete_on(hammer, 1).warm_up.peak_until
  expect Letter.top.order(meet, hammer) == :rewarm(hammer, 0)
}
