// The fifteen seconds that lead to a withdrawal.
import ../fixtures {
  draw_3, fifteen_seconds_from, goes_cold, half_mile, hammer, high_jump, javelin, long_jump,
  quarter_mile, wait, wait_for_withdrawal, wait_until,
}
import ../warm_up { second }

test "an athlete withdraws after fifteen seconds of being stone cold on their turn" {
  var meet = draw_3(:county)
  wait(edit meet, meet.athlete_on(hammer, 0).warm_up.peak_until + 40 * second - 2)
  expect not meet.cards[hammer].entries[0].has_withdrawn
  meet.tick()
  expect meet.cards[hammer].entries[0].has_withdrawn
}

test "a fresh warm-up restarts the fifteen seconds" {
  var meet = draw_3(:county)
  wait_until(edit meet, goes_cold(meet, hammer, 0) + 14 * second)
  expect meet.give(:rewarm(hammer, 0))
  cold = goes_cold(meet, hammer, 0)
  expect wait_for_withdrawal(edit meet, hammer, 0) == fifteen_seconds_from(cold)
}

test "an attempt restarts the fifteen seconds" {
  var meet = draw_3(:county)
  wait_until(edit meet, goes_cold(meet, hammer, 0) + 14 * second)
  expect meet.next_up(:hammer) == 0 and meet.give(:wave_in(:hammer))
  cold = goes_cold(meet, hammer, 0)
  expect wait_for_withdrawal(edit meet, hammer, 0) == fifteen_seconds_from(cold)
}

test "the fifteen seconds don't run while the rest of the round is still to go" {
  var meet = draw_3(:county)
  expect meet.give(:wave_in(:hammer))

  // The last thrower is kept warm, so the first round goes on long after the first is stone cold.
  wait_until(edit meet, goes_cold(meet, hammer, 2))
  expect meet.give(:rewarm(hammer, 2))
  round_ends = wait_for_withdrawal(edit meet, hammer, 2)
  expect goes_cold(meet, hammer, 0) + 15 * second < round_ends
  expect not meet.cards[hammer].entries[0].has_withdrawn
  expect wait_for_withdrawal(edit meet, hammer, 0) == round_ends + 15 * second
}

test "the fifteen seconds stop while an athlete is being fetched, and then go on" {
  var meet = draw_3(:county), ticks_on_the_way = 0
  cold = goes_cold(meet, javelin, 0)
  wait_until(edit meet, cold + 14 * second)
  expect meet.give(:fetch(high_jump, 2))
  meet.tick()
  while not meet.is_present(high_jump, 2) {
    ticks_on_the_way += 1
    meet.tick()
  }

  expect ticks_on_the_way > 5 * second
  expect wait_for_withdrawal(edit meet, high_jump, 2)
    == fifteen_seconds_from(cold) + ticks_on_the_way
}

test "an athlete who withdraws from one event stays in another, until it's their turn there" {
  var meet = draw_3(:county)
  expect meet.id_on(long_jump, 0) == meet.id_on(quarter_mile, 3)
  cold = goes_cold(meet, long_jump, 0)
  expect wait_for_withdrawal(edit meet, long_jump, 0) == fifteen_seconds_from(cold)

  // It's a runner's turn once the gun is due.
  expect wait_for_withdrawal(edit meet, quarter_mile, 3) == fifteen_seconds_from(95 * second)
}

test "time spent waiting for one event doesn't count against an athlete in another" {
  var meet = draw_3(:county, at: 50 * second)
  expect meet.give(:rewarm(long_jump, 0))

  // She goes cold on her turn in the long jump, a few seconds before her race is due.
  cold = goes_cold(meet, long_jump, 0)
  expect 85 * second < cold < 95 * second
  expect wait_for_withdrawal(edit meet, long_jump, 0) == fifteen_seconds_from(cold)
  expect wait_for_withdrawal(edit meet, quarter_mile, 3) == fifteen_seconds_from(95 * second)
}

test "an athlete who's left cold on their turn in two events withdraws from both" {
  var meet = draw_3(:county)
  cold = goes_cold(meet, javelin, 0)
  expect wait_for_withdrawal(edit meet, javelin, 0) == fifteen_seconds_from(cold)
  expect meet.cards[high_jump].entries[2].has_withdrawn
}

test "it isn't a runner's turn while the race before theirs is still to be run" {
  var meet = draw_3(:county)
  expect meet.give(:hold_race)
  while meet.now() < 150 * second {
    _ = meet.give(:rewarm(half_mile, 0))
    meet.tick()
  }

  expect meet.timing_of(meet.id_on(quarter_mile, 3)) == :cold
  expect meet.cards[quarter_mile].due_lines() == [0, 1, 2, 3]
}

test "a runner's seconds stop for a race that the storm keeps back, but not for her other event" {
  meet = draw_3(:grand_final, weather: :stormy, at: 485)
  expect meet.seconds_to_withdrawal(long_jump, 0) == 14
  expect meet.seconds_to_withdrawal(quarter_mile, 3) is none
  expect draw_3(:grand_final, weather: :windy, at: 485).seconds_to_withdrawal(quarter_mile, 3) == 14
}
