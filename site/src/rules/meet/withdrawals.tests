// The fifteen seconds that lead to a withdrawal.
import random
import ../events { Event }
import ../fixtures {
  any_order, draw_3, fifteen_seconds_from, goes_cold, half_mile, hammer, high_jump, javelin,
  long_jump, quarter_mile, wait, wait_for_withdrawal, wait_until,
}
import ../meet { Meet }
import ../onlooker { is_storming, is_their_turn, would_race_meet_the_storm }
import ../programme { Programme }
import ../warm_up { second }
import ../weather { Weather }

test "an athlete withdraws after fifteen seconds of being stone cold on their turn" {
  var meet = draw_3(:county)
  wait(edit meet, meet.athlete_on(hammer, 0).warm_up.peak_until + 40 * second - 2)
  expect not meet.cards[hammer].entries[0].has_withdrawn
  meet.tick()
  expect meet.cards[hammer].entries[0].has_withdrawn
}

test "a fresh warm-up restarts the fifteen seconds" {
  var meet = draw_3(:county)
  wait_until(edit meet, goes_cold(meet, hammer, 0) + 14 * second)
  expect meet.give(:rewarm(hammer, 0))
  cold = goes_cold(meet, hammer, 0)
  expect wait_for_withdrawal(edit meet, hammer, 0) == fifteen_seconds_from(cold)
}

test "an attempt restarts the fifteen seconds" {
  var meet = draw_3(:county)
  wait_until(edit meet, goes_cold(meet, hammer, 0) + 14 * second)
  expect meet.next_up(:hammer) == 0 and meet.give(:wave_in(:hammer))
  cold = goes_cold(meet, hammer, 0)
  expect wait_for_withdrawal(edit meet, hammer, 0) == fifteen_seconds_from(cold)
}

test "the fifteen seconds don't run while the rest of the round is still to go" {
  var meet = draw_3(:county)
  expect meet.give(:wave_in(:hammer))

  // The last thrower is kept warm, so the first round goes on long after the first is stone cold.
  wait_until(edit meet, goes_cold(meet, hammer, 2))
  expect meet.give(:rewarm(hammer, 2))
  round_ends = wait_for_withdrawal(edit meet, hammer, 2)
  expect goes_cold(meet, hammer, 0) + 15 * second < round_ends
  expect not meet.cards[hammer].entries[0].has_withdrawn
  expect wait_for_withdrawal(edit meet, hammer, 0) == round_ends + 15 * second
}

test "the fifteen seconds stop while an athlete is being fetched, and then go on" {
  var meet = draw_3(:county), ticks_on_the_way = 0
  cold = goes_cold(meet, javelin, 0)
  wait_until(edit meet, cold + 14 * second)
  expect meet.give(:fetch(high_jump, 2))
  meet.tick()
  while not meet.is_present(high_jump, 2) {
    ticks_on_the_way += 1
    meet.tick()
  }

  expect ticks_on_the_way > 5 * second
  expect wait_for_withdrawal(edit meet, high_jump, 2)
    == fifteen_seconds_from(cold) + ticks_on_the_way
}

test "an athlete who withdraws from one event stays in another, until it's their turn there" {
  var meet = draw_3(:county)
  expect meet.id_on(long_jump, 0) == meet.id_on(quarter_mile, 3)
  cold = goes_cold(meet, long_jump, 0)
  expect wait_for_withdrawal(edit meet, long_jump, 0) == fifteen_seconds_from(cold)

  // It's a runner's turn once the gun is due.
  expect wait_for_withdrawal(edit meet, quarter_mile, 3) == fifteen_seconds_from(95 * second)
}

test "time spent waiting for one event doesn't count against an athlete in another" {
  var meet = draw_3(:county, at: 50 * second)
  expect meet.give(:rewarm(long_jump, 0))

  // She goes cold on her turn in the long jump, a few seconds before her race is due.
  cold = goes_cold(meet, long_jump, 0)
  expect 85 * second < cold < 95 * second
  expect wait_for_withdrawal(edit meet, long_jump, 0) == fifteen_seconds_from(cold)
  expect wait_for_withdrawal(edit meet, quarter_mile, 3) == fifteen_seconds_from(95 * second)
}

test "an athlete who's left cold on their turn in two events withdraws from both" {
  var meet = draw_3(:county)
  cold = goes_cold(meet, javelin, 0)
  expect wait_for_withdrawal(edit meet, javelin, 0) == fifteen_seconds_from(cold)
  expect meet.cards[high_jump].entries[2].has_withdrawn
}

test "it isn't a runner's turn while the race before theirs is still to be run" {
  var meet = draw_3(:county)
  expect meet.give(:hold_race)
  while meet.now() < 150 * second {
    _ = meet.give(:rewarm(half_mile, 0))
    meet.tick()
  }

  expect meet.timing_of(meet.id_on(quarter_mile, 3)) == :cold
  expect meet.cards[quarter_mile].due_lines() == [0, 1, 2, 3]
}

test "a runner's seconds stop for a race that the storm keeps back, but not for her other event" {
  meet = draw_3(:grand_final, weather: :stormy, at: 485)
  expect meet.seconds_to_withdrawal(long_jump, 0) == 14
  expect meet.seconds_to_withdrawal(quarter_mile, 3) is none
  expect draw_3(:grand_final, weather: :windy, at: 485).seconds_to_withdrawal(quarter_mile, 3) == 14
}

// An entrant's wait, in ticks. The one in which their turn comes may count or not.
data Stopwatch { at_least: Int = 0, at_most: Int = 0 }

test "under a neglectful marshal, athletes withdraw just when a stopwatch says that they should" {
  set_time_limit(120s)
  programme = each(Programme.club_night, Programme.county, Programme.grand_final)
  seed = each(0..12)
  var meet = Meet(programme, seed, weather: each(Weather.fair, Weather.stormy))
  var rng = random.new(seed), withdrawals = 0
  var watches = Map<(Event, Int), Stopwatch>()
  while not meet.is_over() {
    expect meet.now() < 9000
    before = copy meet

    // This marshal mostly forgets to wave anyone in, and sometimes does little else.
    order = any_order(meet, edit rng)
    if rng.below(if order is :wave_in(_) { 100 } else { 3 + seed * 3 }) == 0 {
      _ = meet.give(order)
    }

    ordered = copy meet
    meet.tick()
    for event, card in meet.cards {
      for line, entry in card.entries {
        if before.cards[event].entries[line].has_withdrawn {
          expect entry.has_withdrawn
          continue
        }

        edit watch = watches.get_or_insert((event, line), Stopwatch {})
        warm_up = meet.athletes[entry.athlete].warm_up

        // The stopwatch goes by the warm-up, so the clock mustn't alter that, except at a gun.
        has_just_started = meet.track is :running(gun, _)
          and gun == meet.now()
          and meet.athletes[entry.athlete].venue is :race(_)
        expect has_just_started or warm_up == ordered.athletes[entry.athlete].warm_up

        if meet.now() < warm_up.peak_until + 250 {
          watch = Stopwatch {}
        } else if meet.ground.is_at_rest(:athlete(entry.athlete))
            and not is_storming(meet)
            and not would_race_meet_the_storm(meet, event) {
          if is_their_turn(ordered, event, line, meet.now()) { watch.at_least += 1 }
          if is_their_turn(meet, event, line, meet.now()) { watch.at_most += 1 }
        }

        expect if entry.has_withdrawn { watch.at_most >= 150 } else { watch.at_least < 150 }
        expect watch.at_most - watch.at_least <= 1
        if entry.has_withdrawn { withdrawals += 1 }

        // The countdown is the stopwatch's, in whole seconds.
        readings = [watch.at_least, watch.at_most].map(ticks => {
          if 0 < ticks < 150 { some(15 - ticks / 10) } else { none }
        })

        expect readings.has(meet.seconds_to_withdrawal(event, line))
      }
    }
  }

  expect withdrawals > 0
  expect meet.news.count(news => news.what is :withdrawal(_, _)) == withdrawals
}
