// The meet as a whole. Each of its subjects, such as races or choices, has its own tests in meet/.
import random
import ./assistant { play_tick }
import ./fixtures { any_order, draw_3 }
import ./onlooker {
  expect_laps_to_be_winners, expect_marks_to_be_measured, expect_no_play_in_the_storm,
  expect_nobody_in_a_runners_way, expect_nobody_in_danger, expect_runs_to_match_times, places,
}

test "a marshal who gives orders at random harms nobody, and the meet can still be finished" {
  set_time_limit(120s)
  programme = each(Programme.club_night, Programme.county, Programme.grand_final)
  seed = each(0..12)
  var meet = Meet(programme, seed, weather: each(Weather.fair, Weather.stormy))
  var rng = random.new(seed)
  while not meet.is_over() {
    expect meet.now() < 6000
    before = places(meet)
    pitches = copy meet.pitches
    if meet.now() < 1500 {
      for _ in 0..rng.below(seed % 4 + 2) { _ = meet.give(any_order(meet, edit rng)) }
      meet.tick()
    } else {
      play_tick(edit meet)
    }

    expect_nobody_in_danger(meet)
    expect_nobody_in_a_runners_way(meet)
    expect_runs_to_match_times(meet)
    expect_marks_to_be_measured(meet, pitches)
    expect_no_play_in_the_storm(meet)
    expect_laps_to_be_winners(meet)

    // Nobody gets anywhere without crossing the ground in between.
    for person, place in places(meet) { expect (place - before[person]).length() < 30.0 }
  }

  for event, card in meet.cards {
    allotted = if event is :race(_) { 1 } else { programme.attempts }
    for entry in card.entries {
      expect entry.has_withdrawn == (entry.attempts.size != allotted)
    }
  }
}

test "a meet that's left alone still ends, and its clock stops" {
  var meet = draw_3(:county, at: 200 * second)
  expect meet.is_over() and meet.now() < 200 * second
}

// A number that stands for all of a meet's news and when it came, and every attempt on its cards.
// The recordings are older than the lap of honour, which is announced just after a result.
fn fingerprint(meet: Meet) -> Int {
  var figures = meet.news.filter(news => news.what is not :lap(_)).map(news => news.time)
  for _, card in meet.cards {
    for entry in card.entries {
      figures.push(if entry.has_withdrawn { 1 } else { 2 })
      for attempt in entry.attempts { figures.extend([attempt.mark else 0, Int(attempt.timing)]) }
    }
  }

  var sum = 0
  for figure in figures { sum = (sum * 31 + figure) % 1_000_000_007 }
  sum
}

fn has_race_result(meet: Meet) -> Bool { meet.news.any(news => news.what is :finish(:race(_))) }

// These meets are as they were before the marshal could choose who goes next.
test "with no choice made, a meet goes as it always has, as far as its first race's result" {
  var fingerprints = List<Int>()
  for programme in Programme.all {
    for seed in 0..3 {
      var meet = Meet(programme, seed), rng = random.new(seed)
      while not has_race_result(meet) {
        if rng.below(1 + seed * 4) == 0 { _ = meet.give(any_order(meet, edit rng)) }
        meet.tick()
      }

      fingerprints.push(fingerprint(meet))
    }
  }

  expect fingerprints == [
    250890893, 901065874, 994185364, 569429106, 40782968, 220950399, 794691026, 518793369,
    244477389,
  ]
}

// These meets are as they were before there was weather.
test "in fair weather, a meet goes as it always has, as far as its first race's result" {
  var fingerprints = List<Int>()
  for programme in Programme.all {
    for seed in [3, 10, 19] {
      var meet = Meet(programme, seed), rng = random.new(seed)
      while not has_race_result(meet) {
        if rng.chance(0.05) {
          _ = meet.give(:choose(Field.all[rng.below(4)], rng.below(4)))
        }

        if rng.chance(0.05) { _ = meet.give(any_order(meet, edit rng)) }
        play_tick(edit meet, ticks_between_orders: 5 + seed)
      }

      fingerprints.push(fingerprint(meet))
    }
  }

  expect fingerprints == [
    833145029, 23209087, 225461122, 635441698, 13690421, 493835281, 919169625, 881921942,
    420463116,
  ]
}
